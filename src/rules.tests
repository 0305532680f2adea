import ./samples { cord, outlet, wired }

// Whether the first cord may go to the outlet.
fn may_move(cords: [Cord], to: Str) -> Bool {
  Judge.new(wired(cords)).allows(Move { cord: 0, to: outlet(to) })
}

test "the peak has to fall, if only by a milliamp" {
  expect may_move([cord("web", "A1x", 3), cord("db", "A1y", 0.001)], "A2x")
  expect not may_move([cord("web", "A1x", 3)], "A2x")
  expect not may_move([cord("web", "A1x", 0), cord("db", "A1y", 3)], "A2x")
  expect not may_move([cord("web", "A1x", 3), cord("db", "A1y", 3)], "A4x")
}

test "no move helps when two phases share the peak" {
  cords = [cord("web", "A1x", 0.1), cord("db", "A1y", 0.2), cord("app", "A2x", 0.3)]
  expect not may_move(cords, "A3x")
}

test "a cord stays on its strip" {
  expect not may_move([cord("web", "A1x", 3), cord("db", "A1y", 3)], "B2x")
}

test "a cord can't join its server's other cord, even an idle one on another strip" {
  cords = [cord("web", "A1x", 3), cord("db", "A1y", 3), cord("web", each("A2y", "B2y"), each(0, 1))]
  expect not may_move(cords, "A2x")
  expect may_move(cords, "A3x")
}

test "a branch may be filled to its rating, and no further" {
  busy = [cord("db", "A1y", 6), cord("app", "A4x", 6)]
  expect may_move([cord("web", "A1x", 3), cord("mail", "A2y", 7)] + busy, "A2x")
  expect not may_move([cord("web", "A1x", 3), cord("mail", "A2y", 7.001)] + busy, "A2x")
}

test "a move has to relieve every overloaded branch" {
  expect may_move([cord("web", "A1x", 3), cord("db", "A1y", 10)], "A2x")
  expect not may_move([cord("web", "A1x", 3), cord("db", "A1y", 10.001)], "A2x")
  expect not may_move([cord("web", "A1x", 3), cord("db", "A1y", 3), cord("app", "B1x", 11)], "A2x")
}

// Whether it's worth moving the first cord to A3x.
fn is_worth(cords: [Cord], least_gain: Amps) -> Bool {
  Judge.new(wired(cords)).recommends(Move { cord: 0, to: outlet("A3x") }, least_gain)
}

test "the gain is that of the higher of the two phases, to the milliamp" {
  cords: List<Cord> = each(
    [cord("web", "A1x", 0.3), cord("db", "A1y", 4)],
    [cord("web", "A1x", 4), cord("db", "A1y", 0.4), cord("app", "A3y", 0.1)],
    [cord("web", "A1x", 0.3), cord("db", "A1y", 4), cord("app", "A2x", 4.299)],
  )
  expect is_worth(cords, 0.3)
  expect not is_worth(cords, 0.301)
}

test "any gain will do while a branch is over its rating" {
  expect is_worth([cord("web", "A1x", 0.001), cord("db", "A1y", 10)], 1000)
  expect not is_worth([cord("web", "A1x", 0.001), cord("db", "A1y", 9.999)], 1000)
}

// Whether moving the first cord to the outlet is a split.
fn would_split(cords: [Cord], to: Str) -> Bool {
  Judge.new(wired(cords)).splits(Move { cord: 0, to: outlet(to) })
}

test "a split takes one of several cords off the phase that has them all" {
  web = [cord("web", "A1x", 3), cord("web", each("A1y", "A4x", "B1x"), each(0, 1))]
  expect would_split(web + [cord("db", "A2y", 1)], "A3x")
  expect would_split(web + [cord("web", "B1y", 1)], "A3x")
  expect not would_split(web, "A4y")
  expect not would_split(web + [cord("web", each("A2y", "B2y"), each(0, 1))], "A3x")
}

test "a server's only cord can't be split" {
  expect not would_split([cord("web", "A1x", 3), cord("db", "A1y", 3)], "A3x")
}

test "the currents after a move" {
  hall = wired([cord("web", "A1x", 3), cord("db", "A1y", 4), cord("app", "A3x", 1)])
  expect currents_after(hall, Move { cord: 0, to: outlet("A3y") })
    == PhaseCurrents { l1: 4000, l3: 4000 }
}
