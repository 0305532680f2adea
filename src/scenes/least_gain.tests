// Which moves --least-gain skips.
import server/scenarios
import ./common {
  evened, expect_answers, move_db, move_web, none_gains, none_lowers, only_cord, splits_l1, uneven,
}

test "a move has to gain enough, unless a branch is over its rating" with scenarios {
  expect_answers("--least-gain 0.50 testdata/a7_on_l1_rated_8", [
    (
      "A1 0.5 web, A2 4 db, A7 0, A3 1 web, A4 1 db, A5 0, A6 0",
      "{move_web} 4.5/2/0 A to 4/2/0.5 A",
    ),
    ("A1 0.499 web, A2 4 db, A7 0, A3 1 web, A4 1 db, A5 0, A6 0", none_gains("0.5")),
    (
      "A1 0.2 web, A2 7.9 db, A7 0, A3 1 web, A4 1 db, A5 0, A6 0",
      "{move_web} 8.1/2/0 A to 7.9/2/0.2 A",
    ),
    (
      "A1 0.2 web, A2 2 db, A7 2 log, A3 1 web, A4 0, A5 0, A6 0",
      "{move_db} 4.2/1/0 A to 2.2/1/2 A. {only_cord}",
    ),
    (
      "A1 2 web, A2 2.1 db, A7 0, A3 2 web, A4 2 db, A5 0, A6 0",
      "{move_web} 4.1/4/0 A to 2.1/4/2 A",
    ),
    ("A1 2 web, A2 2 db, A7 0, A3 2 web, A4 2 db, A5 0, A6 0", none_gains("0.5")),
  ])
}

test "while a branch is over its rating, a move has to leave none over" with scenarios {
  expect_answers("--least-gain 5 testdata/a7_on_l1_and_strip_c", [
    (
      "A1 9 web, A2 8 db, A7 0, A3 0, A4 0, A5 0, A6 0, C1 0, C2 0, C3 16.001 log, C4 0",
      "no move: OVER THE BREAKER RATING: branch B1 of strip A, branch B2 of strip C",
    ),
    (
      "A1 9 web, A2 8 db, A7 0, A3 1 db, A4 0, A5 0, A6 0, C1 0, C2 0, C3 16 log, C4 0",
      "{move_db} 17/1/0 A to 9/1/8 A",
    ),
    (
      "{uneven}, A7 0, C1 0, C2 0, C3 16.001 log, C4 0",
      "no move: OVER THE BREAKER RATING: branch B2 of strip C",
    ),
  ])
}

test "a least gain of 0 changes nothing" with scenarios {
  expect_answers("--least-gain 0.000 testdata/plain", [
    (
      "A1 0.001 web, A2 4 db, A3 1 web, A4 1 db, A5 0, A6 0",
      "{move_web} 4.001/2/0 A to 4/2/0.001 A",
    ),
    (evened, none_lowers),
  ])
}

test "a least gain keeps the zeros of a whole number" with scenarios {
  expect_answers("--least-gain 100 testdata/plain", [(uneven, none_gains("100"))])
}

test "a split is suggested however little it gains" with scenarios {
  expect_answers("--least-gain 1 testdata/a7_on_l1", [
    (
      "A1 0.2 web, A2 0.3 web, A7 4 db, A3 2 db, A4 0, A5 0, A6 0",
      "move web from A2 (branch B1, L1) to A5 (branch B3, L3): "
        + "strip A goes from 4.5/2/0 A to 4.2/2/0.3 A. {splits_l1}",
    ),
    ("A1 0.2 web, A2 0, A7 4 db, A3 2 db, A4 0, A5 0.3 web, A6 0", none_gains("1")),
  ])
}

test "a split with a caution has to gain enough" with scenarios {
  expect_answers("--least-gain 1 testdata/a7_on_l1", [
    ("A1 0.5 web, A2 0 web, A7 4 db, A3 2 db, A4 0, A5 0, A6 0", none_gains("1")),
  ])
}
