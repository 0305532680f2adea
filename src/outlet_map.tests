import sim
import ./wiring { Branch }

test "the real library gives each outlet's branch and phase" {
  outlets = layout(open(grants.readable("testdata/l3_rated_12_8")))
  expect outlets.keys() == ["A1", "A2", "A3", "A4", "A5", "A6"]
  expect outlets.get("A5") == Branch { strip: "A", name: "B3", phase: :l3, rating: 12.8 }
}

test "a map with a mistake is unavailable" {
  map = open(grants.readable("testdata/bad_phase"))
  expect layout(map) fails Unavailable {
    reason: "MapError: line 1: the phase has to be L1, L2 or L3",
  }
}

test "the map is unavailable only until the library answers again" {
  map = open(grants.readable("testdata/plain"))
  MapLibrary.branches.answer_next(each(:timed_out, :canceled, :malformed))
  expect layout(map) fails Unavailable { .. }
  expect layout(map).size == 6
}

// test/faulty_library.py does this from Python, and also tries ratings that no Amps can hold.
test "one phase that isn't among the three makes the map unavailable" {
  sim.allow_panics(1)
  map = open(grants.readable("testdata/plain"))
  good = ReportedBranch { strip: "A", branch: "B1", phase: "L1", rating: 16 }
  bad = ReportedBranch { ..good, branch: "B2", phase: each("L4", "l1", "") }
  MapLibrary.branches.answer_next(:ok(Map.of_pairs([("A1", good), ("A2", bad)])))
  expect layout(map) fails Unavailable {
    reason: "the library crashed, or gave an impossible answer",
  }

  expect layout(map).size == 6
}

test "a branch with two ratings or two phases makes the map unavailable" {
  map = open(grants.readable("testdata/plain"))
  one = ReportedBranch { strip: "A", branch: "B3", phase: "L3", rating: 5 }
  other = each(ReportedBranch { ..one, rating: 5.5 }, ReportedBranch { ..one, phase: "L1" })
  MapLibrary.branches.answer_next(:ok(Map.of_pairs([("A5", one), ("A6", other)])))
  expect layout(map) fails Unavailable {
    reason: "the library gave branch B3 of strip A more than one phase or rating",
  }

  // Another strip's B3 is another branch.
  MapLibrary.branches.answer_next(:ok(Map.of_pairs([
    ("A5", one),
    ("B6", ReportedBranch { ..other, strip: "B" }),
  ])))
  expect layout(map).size == 2
}

// The real library refuses these first.
test "an answer that spells a strip or a branch in two ways makes the map unavailable" {
  map = open(grants.readable("testdata/plain"))
  one = ReportedBranch { strip: "A", branch: "B3", phase: "L3", rating: 5 }
  other =
    each(ReportedBranch { ..one, strip: "a", branch: "B2" }, ReportedBranch { ..one, branch: "b3" })
  MapLibrary.branches.answer_next(:ok(Map.of_pairs([("A5", one), ("A6", other)])))
  expect layout(map) fails Unavailable {
    reason: "the library also gave branch {other.branch} of strip {other.strip} with other capitals",
  }
}
