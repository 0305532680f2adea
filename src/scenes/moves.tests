// Which move is suggested, and with which cautions.
import server/scenarios
import ./common { expect_answers, move_db, move_web, others_idle, suggested, uneven }

test "without --follow, a better move replaces the last" with scenarios {
  expect_answers("testdata/plain", [
    (uneven, suggested),
    (
      "A1 4.2 web, A2 4 db, A3 1 web, A4 1 db, A5 0, A6 0.5 log",
      "{move_db} 8.2/2/0.5 A to 4.2/2/4.5 A",
    ),
  ])
}

test "a server whose other cord is idle is moved last, and with a caution" with scenarios {
  expect_answers("testdata/plain", [
    ("A1 3 web, A2 4 db, A3 0 web, A4 2 db, A5 0, A6 0", "{move_db} 7/2/0 A to 3/2/4 A"),
    (
      "A1 3 web, A2 4 db, A3 0.001 web, A4 2 db, A5 0, A6 0",
      "{move_web} 7/2.001/0 A to 4/2.001/3 A",
    ),
    (
      "A1 3 web, A2 4 db, A3 0 web, A4 0 db, A5 0, A6 0",
      "{move_web} 7/0/0 A to 4/0/3 A. {others_idle}",
    ),
  ])
}

test "one other cord that draws current is enough, on any strip" with scenarios {
  expect_answers("testdata/one_outlet_on_b", [
    ("A1 3 web, A2 4 db, A3 0 web, A4 2 db, A5 0, A6 0, B1 1 web", suggested),
  ])
}

test "both cautions are given, and count the same as one" with scenarios {
  expect_answers("testdata/l2_rated_4", [
    (
      "A1 3 web, A2 4 db, A3 0 web, A4 2 log, A5 0, A6 0",
      "{suggested}. {others_idle}. "
        + "CAUTION: while it's unplugged, branch B2 of strip A may exceed its rating",
    ),
  ])
}
