// With --follow, a move whose cord hasn't been pulled is repeated or withdrawn.
import server/scenarios
import ./common {
  bad_line, expect_answers, move_db, move_web, move_web_to_a6, no_server, none_gains, none_lowers,
  others_idle, splits_l1, suggested, uneven, web_backup_idle, withdrawn_for_db,
}

test "a move is repeated until it's forbidden, or another has no caution" with scenarios {
  expect_answers("--follow testdata/plain", [
    (uneven, suggested),
    (web_backup_idle, withdrawn_for_db),
    (
      "A1 3 web, A2 4 db, A3 0 web, A4 0 db, A5 0, A6 0",
      "{move_db} 7/0/0 A to 3/0/4 A. {others_idle}",
    ),
    (
      "A1 3 web, A2 4 db, A3 1 web, A4 1 db, A5 0.5 log, A6 0",
      "withdrawn: db from A2 to A5; {move_web_to_a6} 7/2/0.5 A to 4/2/3.5 A",
    ),
    (
      "A1 3 web, A2 0 db, A3 1 web, A4 1 db, A5 0.5 log, A6 0",
      "withdrawn: web from A1 to A6; {none_lowers}",
    ),
  ])
}

test "a move is repeated however little it gains" with scenarios {
  expect_answers("--follow --least-gain 1 testdata/plain", [
    ("A1 0.9 web, A2 4 db, A3 1 web, A4 1 db, A5 0, A6 0", none_gains("1")),
    ("A1 1 web, A2 4 db, A3 1 web, A4 1 db, A5 0, A6 0", "{move_web} 5/2/0 A to 4/2/1 A"),
    ("A1 0.1 web, A2 4 db, A3 1 web, A4 1 db, A5 0, A6 0", "{move_web} 4.1/2/0 A to 4/2/0.1 A"),
    (
      "A1 0 web, A2 4 db, A3 1 web, A4 1 db, A5 0, A6 0",
      "withdrawn: web from A1 to A5; {none_gains("1")}",
    ),
  ])
}

test "a reading with no advice forgets nothing, and a repeat has the new spelling" with scenarios {
  expect_answers("--follow testdata/plain", [
    (uneven, suggested),
    ("A1 3", bad_line(8, no_server)),
    ("A9 0", "no advice: outlet A9 isn't in the map"),
    (
      "A1 1 Web, A2 4 db, A3 1 Web, A4 1 db, A5 0, A6 0",
      "{move_web.replace("web", "Web")} 5/2/0 A to 4/2/1 A",
    ),
    (
      "A1 3 WEB, A2 0, A3 1 WEB, A4 1 db, A5 0, A6 0",
      "withdrawn: Web from A1 to A5; {none_lowers}",
    ),
    ("A1 3 WEB, A2 0, A3 1 WEB, A4 1 db, A5 0, A6 0", none_lowers),
  ])
}

test "a split waits until the move in hand is done" with scenarios {
  expect_answers("--follow testdata/a7_on_l1", [
    (
      "A1 2.5 web, A2 0, A7 3 db, A3 0, A4 1 db, A5 0, A6 0",
      "move db from A7 (branch B1, L1) to A5 (branch B3, L3): "
        + "strip A goes from 5.5/1/0 A to 2.5/1/3 A",
    ),
    (
      "A1 2.5 web, A2 2 web, A7 3 db, A3 0, A4 1 db, A5 0, A6 0",
      "move db from A7 (branch B1, L1) to A5 (branch B3, L3): "
        + "strip A goes from 7.5/1/0 A to 4.5/1/3 A",
    ),
    (
      "A1 2.5 web, A2 2 web, A7 0, A3 0, A4 1 db, A5 3 db, A6 0",
      "done: db is in A5; move web from A2 (branch B1, L1) to A3 (branch B2, L2): "
        + "strip A goes from 4.5/1/3 A to 2.5/3/3 A. {splits_l1}",
    ),
  ])
}

test "a repeated move says that it splits only while it does" with scenarios {
  expect_answers("--follow testdata/a7_on_l1", [
    (
      "A1 1 web, A2 1 web, A7 4 db, A3 2 db, A4 0, A5 0, A6 0",
      "{move_web} 6/2/0 A to 5/2/1 A. {splits_l1}",
    ),
    (
      "A1 1.1 web, A2 1 web, A7 4 db, A3 2 db, A4 0, A5 0, A6 0",
      "{move_web} 6.1/2/0 A to 5/2/1.1 A. {splits_l1}",
    ),
    (
      "A1 1.1 web, A2 0, A7 4 db, A3 2 db, A4 1 web, A5 0, A6 0",
      "{move_web} 5.1/3/0 A to 4/3/1.1 A",
    ),
  ])
}
