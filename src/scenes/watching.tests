// With --follow, a withdrawn move is watched, in case its cord is pulled all the same.
import server/scenarios
import ./common {
  expect_answers, move_db, move_web, move_web_to_a6, none_gains, none_lowers, plug_back,
  plug_into_a5, plug_into_a6, suggested, uneven, web_backup_idle, withdrawn_for_db,
}

test "a cord that's pulled just after its move is withdrawn is waited for" with scenarios {
  expect_answers("--follow testdata/plain", [
    (
      "A1 3 web, A2 1 log, A3 1 web, A4 2.999 db, A5 0, A6 0",
      "{move_web} 4/3.999/0 A to 1/3.999/3 A",
    ),
    (
      "A1 3 web, A2 1 log, A3 1 web, A4 3 db, A5 0, A6 0",
      "withdrawn: web from A1 to A5; {none_lowers}",
    ),
    ("A1 0, A2 1 log, A3 4 web, A4 3 db, A5 0, A6 0", plug_into_a5),
    (
      "A1 0, A2 1 log, A3 1 web, A4 3 db, A5 3 web, A6 0",
      "done: web is in A5; move web from A3 (branch B2, L2) to A1 (branch B1, L1): "
        + "strip A goes from 1/4/3 A to 2/3/3 A",
    ),
  ])
}

test "a watched move outlasts a bad reading, and replaces the move in hand" with scenarios {
  expect_answers("--follow testdata/plain", [
    (uneven, suggested),
    (web_backup_idle, withdrawn_for_db),
    (uneven, "{move_db} 7/2/0 A to 3/2/4 A"),
    ("A1 3 web, A2 4 db, A3 1 web, A4 1 db, A5 0", "no advice: outlet A6 isn't in the reading"),
    ("A1 0, A2 4 db, A3 4 web, A4 1 db, A5 1 log, A6 0", plug_back),
    (
      "A1 3 web, A2 4 db, A3 1 web, A4 1 db, A5 1 log, A6 0",
      "withdrawn: web from A1 to A5; {move_web_to_a6} 7/2/1 A to 4/2/4 A",
    ),
  ])
}

test "the move in hand is waited for first, and the watched one before `done`" with scenarios {
  expect_answers("--follow testdata/plain", [
    (uneven, suggested),
    (web_backup_idle, withdrawn_for_db),
    (
      "A1 0, A2 0, A3 4 web, A4 5 db, A5 0, A6 0",
      "waiting: db is out of A2: plug it into A5 (branch B3, L3)",
    ),
    ("A1 0, A2 0, A3 4 web, A4 1 db, A5 4 db, A6 0", plug_back),
    (
      "A1 0, A2 0, A3 1 web, A4 1 db, A5 4 db, A6 3 web",
      "done: web is in A6, not A5; move db from A5 (branch B3, L3) to A1 (branch B1, L1): "
        + "strip A goes from 0/2/7 A to 4/2/3 A",
    ),
  ])
}

test "`stop` for the move in hand comes first, and the watch goes on" with scenarios {
  expect_answers("--follow testdata/a7_on_l2", [
    ("{uneven}, A7 0", suggested),
    ("{web_backup_idle}, A7 0", withdrawn_for_db),
    (
      "A1 0, A2 0, A3 4 web, A4 1 db, A7 12 db, A5 0, A6 0",
      "stop: db in A7 shares L2 with another of its cords; "
        + "OVER THE BREAKER RATING: branch B2 of strip A",
    ),
    ("A1 0, A2 0, A3 4 web, A4 1 db, A7 0, A5 0, A6 4 db", plug_into_a5),
    (
      "A1 0, A2 0, A3 1 web, A4 1 db, A7 0, A5 3 web, A6 4 db",
      "done: web is in A5; move web from A5 (branch B3, L3) to A1 (branch B1, L1): "
        + "strip A goes from 0/2/7 A to 3/2/4 A",
    ),
  ])
}

test "the latest withdrawn move is the one that's watched" with scenarios {
  expect_answers("--follow testdata/plain", [
    (uneven, suggested),
    (web_backup_idle, withdrawn_for_db),
    (
      "A1 3 web, A2 4 db, A3 1 web, A4 1 db, A5 0.5 log, A6 0",
      "withdrawn: db from A2 to A5; {move_web_to_a6} 7/2/0.5 A to 4/2/3.5 A",
    ),
    (
      "A1 3 web, A2 0, A3 1 web, A4 5 db, A5 0.5 log, A6 0",
      "waiting: db is out of A2: plug it back into A2 (branch B1, L1)",
    ),
  ])
}

test "the watch ends with `done`" with scenarios {
  expect_answers("--follow testdata/plain", [
    (uneven, suggested),
    (web_backup_idle, withdrawn_for_db),
    ("A1 3 web, A2 0, A3 1 web, A4 1 db, A5 4 db, A6 0", "done: db is in A5; {none_lowers}"),
    (
      "A1 0, A2 0, A3 4 web, A4 1 db, A5 4 db, A6 0",
      "move db from A4 (branch B2, L2) to A1 (branch B1, L1): strip A goes from 0/5/4 A to 1/4/4 A",
    ),
  ])
}

test "a move from the watched outlet takes its place, and is watched in turn" with scenarios {
  expect_answers("--follow --least-gain 1 testdata/plain", [
    (uneven, suggested),
    (
      "A1 0 web, A2 4 db, A3 1 web, A4 1 db, A5 0, A6 0",
      "withdrawn: web from A1 to A5; {none_gains("1")}",
    ),
    (
      "A1 2 web, A2 4 db, A3 1 web, A4 1 db, A5 0.5 log, A6 0",
      "{move_web_to_a6} 6/2/0.5 A to 4/2/2.5 A",
    ),
    (
      "A1 2 web, A2 4 db, A3 1 web, A4 1 db, A5 0.5 log, A6 0.5 fan",
      "withdrawn: web from A1 to A6; {none_gains("1")}",
    ),
    ("A1 0, A2 4 db, A3 3 web, A4 1 db, A5 0.5 log, A6 0", plug_into_a6),
  ])
}
