// Checks what the library says about the outlets, and makes a layout of it.
import ./names { Name }
import ./phases { Amps, Phase }
import ./wiring { Branch }

// An outlet's branch as the library reports it, before it's checked.
pub data ReportedBranch { strip: Text, branch: Text, phase: Text, rating: Amps }

// The branch of every outlet, by the outlet's name.
pub type Layout = Map<Text, Branch>

pub data Unavailable { reason: Text }

// The layout has just the library's outlets, each on the branch that the library gave it.
pub spec fn says_the_same(branches: Layout, reported: Map<Text, ReportedBranch>) -> Bool {
  every name: Text { branches.get(name).map(as_reported) == reported.get(name) }
}

spec fn as_reported(branch: Branch) -> ReportedBranch {
  ReportedBranch {
    strip: branch.strip,
    branch: branch.name,
    phase: branch.phase.label,
    rating: branch.rating,
  }
}

// All the outlets of a branch agree on its phase and its rating.
pub spec fn is_consistent(branches: Layout) -> Bool {
  every _, one in branches {
    every _, other in branches {
      if one.strip == other.strip and one.name == other.name { one == other }
    }
  }
}

// No two strips' names differ only in the case of the letters A to Z, and nor do two branches'
// names on one strip.
pub spec fn has_one_spelling(branches: Layout) -> Bool {
  every _, one in branches {
    every _, other in branches {
      if one.strip.lower_ascii() == other.strip.lower_ascii() {
        one.strip == other.strip
          and if one.name.lower_ascii() == other.name.lower_ascii() { one.name == other.name }
      }
    }
  }
}

pub fn check(reported: Map<Text, ReportedBranch>) -> Layout {
  claim if succeeds {
    says_the_same(result, reported) and is_consistent(result) and has_one_spelling(result)
  }

  var branches: Layout = Map()
  for outlet, given in reported {
    invariant every name: Text {
      branches.get(name).map(as_reported) == if _rest.has(name) { none } else { reported.get(name) }
    }

    branches[outlet] = branch_of(outlet, given)
  }

  check_consistent(branches)
  check_spellings(branches)
  branches
}

fn branch_of(outlet: Str, given: ReportedBranch) -> Branch {
  phase = Phase.from_label(given.phase) else panic("the guarded claim has checked the phase")
  (some(strip), some(name)) = (Name.of(given.strip), Name.of(given.branch)) else fail Unavailable {
    reason: "the name of outlet {outlet}'s strip or branch has a character that can't be seen",
  }

  Branch { strip, name, phase, rating: given.rating }
}

// Otherwise one breaker would count as two, and each would seem to carry only part of its load.
fn check_consistent(branches: Layout) {
  claim succeeds == is_consistent(branches)

  var first = Map<(Text, Text), Branch>()
  for _, branch in branches {
    invariant every outlet, done in branches {
      if not _rest.has(outlet) { first.get((done.strip, done.name)) == done }
    }

    invariant every key, kept in first {
      key == (kept.strip, kept.name) and any _, given in branches { given == kept }
    }

    if first.get_or_insert((branch.strip, branch.name), branch) != branch {
      fail Unavailable {
        reason: "the library gave {branch.describe()} more than one phase or rating",
      }
    }
  }
}

// The library refuses such a file itself, and can name the line. This covers any answer.
fn check_spellings(branches: Layout) {
  claim succeeds == has_one_spelling(branches)

  var strips = Map<Text, Name>(), names = Map<(Text, Text), Name>()
  for _, branch in branches {
    invariant every outlet, done in branches {
      if not _rest.has(outlet) {
        strips.get(done.strip.lower_ascii()) == done.strip
          and names.get((done.strip, done.name.lower_ascii())) == done.name
      }
    }

    invariant every key, kept in strips {
      key == kept.lower_ascii() and any _, given in branches { given.strip == kept }
    }

    invariant every key, kept in names {
      key.1 == kept.lower_ascii()
        and any _, given in branches { given.strip == key.0 and given.name == kept }
    }

    strip = strips.get_or_insert(branch.strip.lower_ascii(), branch.strip)
    name = names.get_or_insert((branch.strip, branch.name.lower_ascii()), branch.name)
    if strip != branch.strip or name != branch.name {
      fail Unavailable { reason: "the library also gave {branch.describe()} with other capitals" }
    }
  }
}
