test "the real library gives each outlet's branch and phase" {
  outlets = layout(open(grants.readable("testdata/hall")))
  expect outlets.keys() == ["A1", "A2", "A3", "A4", "A5", "A6"]
  expect outlets.get("A5")
    == Outlet { name: "A5", branch: Branch { strip: "A", name: "B3", phase: :l3, rating: 12.8 } }
}

test "a map with a mistake is unavailable" {
  map = open(grants.readable("testdata/bad_phase"))
  expect layout(map) fails Unavailable {
    reason: "MapError: line 1: the phase has to be L1, L2 or L3",
  }
}

test "the map is unavailable only until the library answers again" {
  map = open(grants.readable("testdata/hall"))
  MapLibrary.feeds.answer_next(each(:timed_out, :malformed))
  expect layout(map) fails Unavailable { .. }
  expect layout(map).size == 6
}
