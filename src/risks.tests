import ./samples { cord, outlet, wired }

// The risk of unplugging the first cord.
fn risk(cords: [Cord]) -> Risk? {
  hall = wired(cords)
  Supplies.of(hall).risk_of_unplugging(hall, cords[0])
}

expect risk([cord("web", "A1x", 3), cord("db", "A2x", 3)]) == :powers_off

test "the other cord's branch has to carry both cords' current" {
  web = [cord("web", "A1x", 3), cord("web", "B2x", 3)]
  expect risk(web + [cord("db", "B2y", 4)]) is none
  expect risk(web + [cord("db", "B2y", 4.001)]) == :overloads(outlet("B2x").branch)
}

test "a branch that has both cords gains nothing" {
  expect risk([cord("web", "A1x", 5), cord("web", "A1y", 5)]) is none
}
