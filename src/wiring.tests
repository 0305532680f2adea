import ./samples { cord, outlet, wired }

test "each strip's cords add up by phase and by branch" {
  hall = wired([
    cord("web", "A1x", 2.5),
    cord("db", "A4x", 3),
    cord("db", "A2x", 1),
    cord("web", "B3x", 7),
  ])

  expect hall.currents("A") == PhaseCurrents { l1: 5500, l2: 1000 }
  expect hall.currents("B") == PhaseCurrents { l3: 7000 }
  expect hall.load(outlet("A1y").branch) == 2500
  expect hall.load(outlet("B1x").branch) == 0
}

test "a server's cords are found on any strip" {
  hall = wired([cord("web", "A1x", 1), cord("web", "B3x", 0), cord("db", "A2x", 1)])
  expect Phase.all.filter(phase => hall.has_cord_on("web", phase)) == [:l1, :l3]
}

test "a branch is overloaded only above its rating" {
  hall = wired([cord("web", "A1x", 10), cord("db", "A2x", 10), cord("app", "A2y", 0.001)])
  expect hall.overloaded() == [outlet("A2x").branch]
}
