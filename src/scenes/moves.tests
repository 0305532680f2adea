// Which move is suggested, and with which cautions.
import server/scenarios
import ./common { expect_answers, move_db, move_web, only_cord, others_idle, suggested, uneven }

test "moves are ranked by their cautions and currents, and then by the map's order" with scenarios {
  expect_answers("testdata/a7_on_l1_and_strip_c", [
    (
      "C4 0, C3 0, C2 3 fan, C1 3 log, A6 0, A5 0, A4 0, A3 0, A7 0, A2 2 db, A1 2 web",
      "move log from C1 (branch B1, L1) to C3 (branch B2, L2): "
        + "strip C goes from 6/0/0 A to 3/3/0 A. {only_cord}",
    ),
    (
      "C4 0, C3 0, C2 0, C1 0, A6 0, A5 0, A4 0, A3 9 fan, A7 4 log, A2 4 db, A1 2 web",
      "{move_db} 10/9/0 A to 6/9/4 A. {only_cord}",
    ),
    (
      "C4 0, C3 0, C2 3 fan, C1 3 log, A6 0, A5 0, A4 0, A3 1 web, A7 0, A2 2 db, A1 2 web",
      "{move_web} 4/1/0 A to 2/1/2 A",
    ),
  ])
}

test "without --follow, a better move replaces the last" with scenarios {
  expect_answers("testdata/plain", [
    (uneven, suggested),
    (
      "A1 4.2 web, A2 4 db, A3 1 web, A4 1 db, A5 0, A6 0.5 log",
      "{move_db} 8.2/2/0.5 A to 4.2/2/4.5 A",
    ),
  ])
}

test "a server whose other cord is idle is moved last, and with a caution" with scenarios {
  expect_answers("testdata/plain", [
    ("A1 3 web, A2 4 db, A3 0 web, A4 2 db, A5 0, A6 0", "{move_db} 7/2/0 A to 3/2/4 A"),
    (
      "A1 3 web, A2 4 db, A3 0.001 web, A4 2 db, A5 0, A6 0",
      "{move_web} 7/2.001/0 A to 4/2.001/3 A",
    ),
    (
      "A1 3 web, A2 4 db, A3 0 web, A4 0 db, A5 0, A6 0",
      "{move_web} 7/0/0 A to 4/0/3 A. {others_idle}",
    ),
  ])
}

test "one other cord that draws current is enough, on any strip" with scenarios {
  expect_answers("testdata/one_outlet_on_b", [
    ("A1 3 web, A2 4 db, A3 0 web, A4 2 db, A5 0, A6 0, B1 1 web", suggested),
  ])
}

test "both cautions are given, and count the same as one" with scenarios {
  expect_answers("testdata/l2_rated_4", [
    (
      "A1 3 web, A2 4 db, A3 0 web, A4 2 log, A5 0, A6 0",
      "{suggested}. {others_idle}. "
        + "CAUTION: while it's unplugged, branch B2 of strip A may exceed its rating",
    ),
  ])
}
