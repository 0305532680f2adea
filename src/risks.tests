import ./samples { cord, outlet, wired }

// The risks of unplugging the first cord.
fn risks(cords: [Cord]) -> List<Risk> {
  hall = wired(cords)
  Supplies.of(hall).risks_of_unplugging(hall, cords[0])
}

expect risks([cord("web", "A1x", 3), cord("db", "A2x", 3)]) == [:powers_off]

test "the other cord's branch has to carry both cords' current" {
  web = [cord("web", "A1x", 3), cord("web", "B2x", 3)]
  expect risks(web + [cord("db", "B2y", 4)]).is_empty()
  expect risks(web + [cord("db", "B2y", 4.001)]) == [:overloads(outlet("B2x").branch)]
}

test "a branch that has both cords gains nothing" {
  expect risks([cord("web", "A1x", 5), cord("web", "A1y", 5)]).is_empty()
}

test "one of the other cords has to draw current, if only a milliamp" {
  web = [cord("web", "A1x", 3), cord("web", "A2x", 0), cord("db", "A3x", 1)]
  expect risks(web) == [:others_idle]
  expect risks(web + [cord("web", "B2x", 0)]) == [:others_idle]
  expect risks(web + [cord("web", "B2x", 0.001)]).is_empty()
}
