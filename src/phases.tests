expect Phase.from_label("L2") == :l2
expect Phase.from_label("L4") is none
expect Phase.from_label("l1") is none

test "currents add and subtract phase by phase" {
  currents = PhaseCurrents { l1: 9000, l2: 4000, l3: 2000 }
  moved = currents - PhaseCurrents.only(:l1, 2.5) + PhaseCurrents.only(:l3, 2.5)
  expect moved == PhaseCurrents { l1: 6500, l2: 4000, l3: 4500 }
  expect moved.highest() == 6500 and moved.lowest() == 4000
}

test "tenths of an amp add up exactly" {
  expect PhaseCurrents.only(:l1, 0.1) + PhaseCurrents.only(:l1, 0.2) == PhaseCurrents.only(:l1, 0.3)
}
