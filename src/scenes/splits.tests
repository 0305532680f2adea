// Moves that split a server's cords when they're all on one phase.
import server/scenarios
import ./common { expect_answers, move_db, move_web, move_web_to_a6, others_idle, splits_l1 }

test "it's only a split if all of a server's cords are on one phase" with scenarios {
  expect_answers("testdata/a7_on_l1", [
    (
      "A1 1 web, A2 1 web, A7 3 db, A3 1 web, A4 1 db, A5 0, A6 0",
      "move db from A7 (branch B1, L1) to A5 (branch B3, L3): strip A goes from 5/2/0 A to 2/2/3 A",
    ),
    (
      "A1 1 web, A2 2 web, A7 1.5 web, A3 1 db, A4 0, A5 0, A6 0",
      "move web from A2 (branch B1, L1) to A5 (branch B3, L3): "
        + "strip A goes from 4.5/1/0 A to 2.5/1/2 A. {splits_l1}",
    ),
  ])
}

test "a split comes before a move that evens out the load better" with scenarios {
  expect_answers("testdata/a7_on_l1", [
    (
      "A1 1 web, A2 1 web, A7 4 db, A3 2 db, A4 0, A5 0, A6 0",
      "{move_web} 6/2/0 A to 5/2/1 A. {splits_l1}",
    ),
    (
      "A1 0, A2 1 web, A7 4 db, A3 2 db, A4 0, A5 1 web, A6 0",
      "move web from A2 (branch B1, L1) to A4 (branch B2, L2): "
        + "strip A goes from 5/2/1 A to 4/3/1 A",
    ),
  ])
}

test "a split comes before a busier strip's move, and may span strips" with scenarios {
  expect_answers("testdata/strips_a_and_c", [
    (
      "A1 4 db, A2 4 log, A3 1 db, A4 1 log, A5 0, A6 0, C1 0.5 fan, C2 1 web, C3 1.5 web, C4 0",
      "move web from C2 (branch B2, L2) to C4 (branch B3, L3): "
        + "strip C goes from 0.5/2.5/0 A to 0.5/1.5/1 A. "
        + "This splits its cords, which are all on L2",
    ),
    (
      "A1 1 web, A2 4 db, A3 1 db, A4 0, A5 0, A6 0, C1 1 web, C2 0.5 fan, C3 0.5 tape, C4 0.5 disk",
      "{move_web} 5/1/0 A to 4/1/1 A. {splits_l1}",
    ),
  ])
}

test "a split with a caution gets no preference" with scenarios {
  expect_answers("testdata/one_outlet_on_c", [
    ("A1 1 web, A2 3 db, A3 1 db, A4 0, A5 0, A6 0, C1 0 web", "{move_db} 4/1/0 A to 1/1/3 A"),
    (
      "A1 1 web, A2 3 db, A3 1 db, A4 0.5 log, A5 2 fan, A6 0, C1 0 web",
      "{move_web_to_a6} 4/1.5/2 A to 3/1.5/3 A. {splits_l1}. {others_idle}",
    ),
  ])
}
