// Asks the Python library for the strips' layout. outlet_map.py answers the port.
import glue
import grants
import reopen
import tasks
import ./names { Name }
import ./phases { Amps, Phase }
import ./wiring { Branch }

pub foreign type OutletMap

// What the library says that an outlet feeds.
pub data Feed { strip: Text, branch: Text, phase: Text, rating: Amps }

// A folder's full path, as it's read, and with its links resolved, as the sandbox is granted it.
pub data Location { path: List<u8>, real_path: List<u8> }

pub port MapLibrary {
  // Fails if the path is relative, and the working folder has been removed.
  locate(folder: grants.Readable) readonly -> Location fails glue.LibraryError

  // This doesn't read the file, since a crash here couldn't be caught. `feeds` does, each time.
  open(location: Location) -> OutletMap

  // One call answers for every outlet, so that an edit can't mix two versions of the map.
  OutletMap.feeds(self) readonly within 5s -> ok(Map<Text, Feed>) | failed(glue.LibraryError)
    guarded claim if result is :ok(feeds) {
      every _, feed in feeds { Phase.from_label(feed.phase) is not none }
    }

  // The sandbox only lets a process read the folder that was at the path as it started. This ends
  // the process if another is there now, and fails as `feeds` would if none is.
  OutletMap.exit_if_shut_out(self) within 5s -> ok | failed(glue.LibraryError)
}

// The branch of every outlet, by the outlet's name.
pub type Layout = Map<Text, Branch>

pub data Unavailable { reason: Text }

// The handle outlives a crash of the library, whose next process loads the file afresh. The
// folder is located just once, since the working folder may be renamed.
pub fn open(folder: grants.Readable) -> OutletMap {
  location = MapLibrary.locate(folder)
  reopen.after_crash(() => MapLibrary.open(location))
}

// A restart is wasted if the folder is replaced again during it, so one call may need several.
const max_restarts = 20

// Whether the folder was there at the start. If not, the sandbox never lets the library into one.
pub fn has_folder(map: OutletMap) -> Bool {
  // It may be missing for a moment, as it's replaced.
  for _ in 0..max_restarts {
    is_restarted = restart_if_shut_out(map) catch Unavailable(_) {
      _ = tasks.sleep(50ms)
      continue
    }

    if not is_restarted { return true }
  }

  false
}

// The layout has just the library's outlets, each on the branch that the library gave it.
pub spec fn says_the_same(branches: Layout, feeds: Map<Text, Feed>) -> Bool {
  every name: Text { branches.get(name).map(as_feed) == feeds.get(name) }
}

spec fn as_feed(branch: Branch) -> Feed {
  Feed {
    strip: branch.strip,
    branch: branch.name,
    phase: branch.phase.label,
    rating: branch.rating,
  }
}

// All the outlets of a branch agree on its phase and its rating.
pub spec fn is_consistent(branches: Layout) -> Bool {
  every _, one in branches {
    every _, other in branches {
      if one.strip == other.strip and one.name == other.name { one == other }
    }
  }
}

// No two strips' names differ only in the case of the letters A to Z, and nor do two branches'
// names on one strip.
pub spec fn has_one_spelling(branches: Layout) -> Bool {
  every _, one in branches {
    every _, other in branches {
      if one.strip.lower_ascii() == other.strip.lower_ascii() {
        one.strip == other.strip
          and if one.name.lower_ascii() == other.name.lower_ascii() { one.name == other.name }
      }
    }
  }
}

pub fn layout(map: OutletMap) -> Layout {
  claim if succeeds { is_consistent(result) and has_one_spelling(result) }
  claim if succeeds {
    any MapLibrary.feeds(_) returned answer {
      answer is :ok(feeds) and says_the_same(result, feeds)
    }
  }

  // A crash during the call is a panic, and so is an answer that breaks the guarded claim.
  tasks.isolated(() => ask_library(map)) catch tasks.StopReport(_) {
    fail Unavailable { reason: "the library crashed, or gave an impossible answer" }
  }
}

fn ask_library(map: OutletMap) -> Layout {
  claim if succeeds { is_consistent(result) and has_one_spelling(result) }
  claim if succeeds {
    any MapLibrary.feeds(_) returned answer {
      answer is :ok(feeds) and says_the_same(result, feeds)
    }
  }

  for _ in 0..max_restarts {
    match map.feeds() {
      :ok(feeds) => return layout_of(feeds)
      :failed(error) => if not restart_if_shut_out(map) {
        fail Unavailable { reason: error.message }
      }
      :malformed => fail Unavailable { reason: "the library gave an impossible answer" }
      :timed_out | :canceled => fail Unavailable { reason: "the library didn't answer in time" }
    }
  }

  fail Unavailable { reason: "its folder keeps being replaced" }
}

// Returns whether the library's process has ended. Fails if there's no folder.
fn restart_if_shut_out(map: OutletMap) -> Bool {
  answer = tasks.isolated(() => map.exit_if_shut_out()) catch tasks.StopReport(_) { return true }
  if answer is :failed(error) { fail Unavailable { reason: error.message } }
  false
}

fn layout_of(feeds: Map<Text, Feed>) -> Layout {
  claim if succeeds {
    says_the_same(result, feeds) and is_consistent(result) and has_one_spelling(result)
  }

  var branches: Layout = Map()
  for outlet, feed in feeds {
    invariant every name: Text {
      branches.get(name).map(as_feed) == if _rest.has(name) { none } else { feeds.get(name) }
    }

    branches[outlet] = branch_of(outlet, feed)
  }

  check_consistent(branches)
  check_spellings(branches)
  branches
}

fn branch_of(outlet: Str, feed: Feed) -> Branch {
  phase = Phase.from_label(feed.phase) else panic("the guarded claim has checked the phase")
  (some(strip), some(name)) = (Name.of(feed.strip), Name.of(feed.branch)) else fail Unavailable {
    reason: "the name of outlet {outlet}'s strip or branch has a character that can't be seen",
  }

  Branch { strip, name, phase, rating: feed.rating }
}

// Otherwise one breaker would count as two, and each would seem to carry only part of its load.
fn check_consistent(branches: Layout) {
  claim succeeds == is_consistent(branches)

  var first = Map<(Text, Text), Branch>()
  for _, branch in branches {
    invariant every outlet, done in branches {
      if not _rest.has(outlet) { first.get((done.strip, done.name)) == done }
    }

    invariant every key, kept in first {
      key == (kept.strip, kept.name) and any _, given in branches { given == kept }
    }

    if first.get_or_insert((branch.strip, branch.name), branch) != branch {
      fail Unavailable {
        reason: "the library gave {branch.describe()} more than one phase or rating",
      }
    }
  }
}

// The library refuses such a file itself, and can name the line. This covers any answer.
fn check_spellings(branches: Layout) {
  claim succeeds == has_one_spelling(branches)

  var strips = Map<Text, Name>(), names = Map<(Text, Text), Name>()
  for _, branch in branches {
    invariant every outlet, done in branches {
      if not _rest.has(outlet) {
        strips.get(done.strip.lower_ascii()) == done.strip
          and names.get((done.strip, done.name.lower_ascii())) == done.name
      }
    }

    invariant every key, kept in strips {
      key == kept.lower_ascii() and any _, given in branches { given.strip == kept }
    }

    invariant every key, kept in names {
      key.1 == kept.lower_ascii()
        and any _, given in branches { given.strip == key.0 and given.name == kept }
    }

    strip = strips.get_or_insert(branch.strip.lower_ascii(), branch.strip)
    name = names.get_or_insert((branch.strip, branch.name.lower_ascii()), branch.name)
    if strip != branch.strip or name != branch.name {
      fail Unavailable { reason: "the library also gave {branch.describe()} with other capitals" }
    }
  }
}
