// With --follow, a cord that's plugged in again gets `done` or `stop`.
import server/scenarios
import ./common {
  evened, expect_answers, move_db, move_web, none_lowers, only_cord, plug_into_a5, suggested,
  uneven,
}

test "a move is seen through, whatever the capitals and the bad readings" with scenarios {
  expect_answers("--follow testdata/plain", [
    ("A1 3 web, A2 4 db, A3 1 web, A4 1 db, A5 0, A6 0.5 log", "{move_web} 7/2/0.5 A to 4/2/3.5 A"),
    (
      "A1 4.2 web, A2 4 db, A3 1 web, A4 1 db, A5 0, A6 0.5 log",
      "{move_web} 8.2/2/0.5 A to 4/2/4.7 A",
    ),
    ("A1 0, A2 4 db, A3 4 web, A4 1 db, A5 0, A6 0.5 log", plug_into_a5),
    ("A2 4 db, A3 4 web, A4 1 db, A5 0, A6 0.5 log", "no advice: outlet A1 isn't in the reading"),
    ("A1 0, A2 4 db, A3 4 Web, A4 1 db, A5 0, A6 0.5 log", plug_into_a5),
    ("A1 0, A2 4 db, A3 1 WEB, A4 1 db, A5 3 WEB, A6 0.5 log", "done: web is in A5; {none_lowers}"),
    ("A1 0, A2 4 db, A3 1 web, A4 1 db, A5 3 web, A6 0.5 log", none_lowers),
  ])
}

test "the new outlet is the one that was asked for, or else the map's first" with scenarios {
  (reading, outlet) = each(
    ("A1 0, A2 1 web, A3 1 web, A4 0, A5 1 web, A6 0", "A5"),
    ("A1 0, A2 0, A3 0, A4 0, A5 1 web, A6 0", "A5"),
    ("A6 1 web, A5 0, A4 0, A3 1 web, A2 1 web, A1 0", "A2, not A5"),
    ("A1 1 db, A2 0, A3 1 web, A4 0, A5 0, A6 1 web", "A6, not A5"),
  )
  expect_answers("--follow testdata/plain", [
    (uneven, suggested),
    (reading, "done: web is in {outlet}; {none_lowers}"),
  ])
}

test "the move that comes with `done` is followed next" with scenarios {
  expect_answers("--follow testdata/single_cords", [
    (
      "A1 2 web, A2 2 db, A3 2 log, A4 0, A5 0",
      "move web from A1 (branch B1, L1) to A4 (branch B2, L2): "
        + "strip A goes from 6/0/0 A to 4/2/0 A. {only_cord}",
    ),
    (
      "A1 0, A2 2 db, A3 2 log, A4 0, A5 0",
      "waiting: web is out of A1: plug it into A4 (branch B2, L2)",
    ),
    (
      "A1 0, A2 2 db, A3 2 log, A4 2 web, A5 0",
      "done: web is in A4; {move_db} 4/2/0 A to 2/2/2 A. {only_cord}",
    ),
    ("A1 0, A2 0, A3 2 log, A4 2 web, A5 2 db", "done: db is in A5; {none_lowers}"),
  ])
}

test "a cord on the wrong phase is stopped until it's moved again" with scenarios {
  stop = "with another of its cords"
  expect_answers("--follow testdata/plain", [
    (uneven, suggested),
    ("A1 0, A2 4 db, A3 1 WEB, A4 3 WEB, A5 0, A6 0", "stop: web in A4 shares L2 {stop}"),
    (
      "A1 0, A2 17 db, A3 0, A4 17 db, A5 3 web, A6 1 web",
      "stop: web in A5 shares L3 {stop}; "
        + "OVER THE BREAKER RATING: branch B1 of strip A, branch B2 of strip A",
    ),
    (evened, "done: web is in A5; {none_lowers}"),
    (evened, none_lowers),
  ])
}

test "a cord that's stopped can be put back, and moved again" with scenarios {
  expect_answers("--follow testdata/a7_on_l2", [
    ("A1 3 web, A2 4 db, A3 1 web, A4 1 db, A7 0, A5 0, A6 0", suggested),
    (
      "A1 0, A2 4 db, A3 1 web, A4 1 db, A7 3 web, A5 0, A6 0",
      "stop: web in A7 shares L2 with another of its cords",
    ),
    ("A1 0, A2 4 db, A3 4 web, A4 1 db, A7 0, A5 0, A6 0", plug_into_a5),
    ("A1 3 web, A2 4 db, A3 1 web, A4 1 db, A7 0, A5 0, A6 0", suggested),
    (
      "A1 0, A2 4 db, A3 1 web, A4 1 db, A7 0, A5 0, A6 3 web",
      "done: web is in A6, not A5; {none_lowers}",
    ),
  ])
}
