// With --follow, when a cord counts as out, and which outlet it's offered.
import server/scenarios
import ./common {
  expect_answers, move_web, move_web_to_a6, neither_is_safe, none_lowers, only_cord, plug_back,
  plug_into_a5, plug_into_a6, splits_l1, suggested, uneven,
}

test "a cord that's pulled by mistake doesn't lower the count" with scenarios {
  expect_answers("--follow testdata/plain", [
    ("A1 3 web, A2 4 db, A3 1 web, A4 1 log, A5 0, A6 0", suggested),
    ("A1 4 web, A2 4 db, A3 0, A4 1 log, A5 0, A6 0", "{move_web} 8/1/0 A to 4/1/4 A. {only_cord}"),
    ("A1 0, A2 4 db, A3 4 web, A4 1 log, A5 0, A6 0", plug_into_a5),
    (
      "A1 0, A2 4 db, A3 1 web, A4 1 log, A5 0, A6 3 web",
      "done: web is in A6, not A5; {none_lowers}",
    ),
  ])
}

test "of the readings with the most cords, the latest says which outlet is new" with scenarios {
  expect_answers("--follow testdata/a7_on_l2", [
    (
      "A1 3 web, A2 4 db, A3 0, A4 1 log, A7 0, A5 0, A6 0",
      "{move_web} 7/1/0 A to 4/1/3 A. {only_cord}",
    ),
    ("A1 3 web, A2 4 db, A3 1 web, A4 1 log, A7 0, A5 0, A6 0", suggested),
    ("A1 3 web, A2 4 db, A3 0, A4 1 log, A7 1 web, A5 0, A6 0", suggested),
    (
      "A1 3 web, A2 4 db, A3 0, A4 1 log, A7 0, A5 0, A6 0",
      "{move_web} 7/1/0 A to 4/1/3 A. {only_cord}",
    ),
    ("A1 0, A2 4 db, A3 0, A4 1 log, A7 4 web, A5 0, A6 0", plug_into_a5),
    (
      "A1 0, A2 4 db, A3 0, A4 1 log, A7 1 web, A5 0, A6 3 web",
      "done: web is in A6, not A5; {none_lowers}",
    ),
  ])
}

test "fresh advice starts the count again, even for the same server" with scenarios {
  expect_answers("--follow testdata/plain", [
    ("A1 3 web, A2 4 db, A3 1 web, A4 1 log, A5 0, A6 0", suggested),
    (
      "A1 3 web, A2 4 db, A3 0, A4 1 log, A5 0 fan, A6 0",
      "withdrawn: web from A1 to A5; {move_web_to_a6} 7/1/0 A to 4/1/3 A. {only_cord}",
    ),
    (
      "A1 0, A2 4 db, A3 3 web, A4 1 log, A5 0 fan, A6 0",
      "done: web is in A3, not A6; {none_lowers}",
    ),
  ])
}

test "a cord that's out is only sent where its latest current fits" with scenarios {
  expect_answers("--follow testdata/rated_8_5_4", [
    (uneven, suggested),
    (
      "A1 3.5 web, A2 4 db, A3 0.5 web, A4 1 db, A5 0, A6 0",
      "{move_web} 7.5/1.5/0 A to 4/1.5/3.5 A",
    ),
    (
      "A1 0, A2 4 db, A3 4.5 web, A4 1 db, A5 0, A6 0.5 log",
      "{plug_into_a5}; OVER THE BREAKER RATING: branch B2 of strip A",
    ),
    ("A1 0, A2 4.5 db, A3 4 web, A4 1 db, A5 0, A6 0.501 log", plug_back),
    ("A1 0, A2 4.501 db, A3 4 web, A4 1 db, A5 0 log, A6 0", plug_into_a6),
    ("A1 0, A2 4.501 db, A3 4 web, A4 1 db, A5 0.501 log, A6 0", neither_is_safe),
  ])
}

test "the current and the spelling are the latest, even if it showed fewer cords" with scenarios {
  expect_answers("--follow testdata/rated_8_5_4", [
    ("A1 3 web, A2 4 db, A3 1 web, A4 1 log, A5 0, A6 0", suggested),
    (
      "A1 4 Web, A2 4 db, A3 0, A4 1 log, A5 0, A6 0",
      "{move_web.replace("web", "Web")} 8/1/0 A to 4/1/4 A. {only_cord}",
    ),
    (
      "A1 0, A2 4 db, A3 4 WEB, A4 1 log, A5 0, A6 0.5 fan",
      "waiting: Web is out of A1: plug it back into A1 (branch B1, L1)",
    ),
  ])
}

test "a split's cord isn't sent back to the phase of its server's other cord" with scenarios {
  expect_answers("--follow testdata/plain", [
    (
      "A1 1 web, A2 2 web, A3 1 db, A4 1 log, A5 0, A6 0",
      "{move_web} 3/2/0 A to 2/2/1 A. {splits_l1}",
    ),
    ("A1 0, A2 3 web, A3 1 db, A4 1 log, A5 0, A6 0", plug_into_a5),
    ("A1 0, A2 3 web, A3 1 db, A4 1 log, A5 1 fan, A6 0", plug_into_a6),
    ("A1 0, A2 3 web, A3 1 db, A4 1 log, A5 1 fan, A6 1 fan", neither_is_safe),
  ])
}

test "a cord that's out is offered another outlet when neither of its own is safe" with scenarios {
  expect_answers("--follow testdata/spare_outlets", [
    (
      "A1 1 web, A2 1 web, A7 4 db, A3 2 db, A4 0, A5 0, A6 0, A8 0, C1 0",
      "{move_web} 6/2/0 A to 5/2/1 A. {splits_l1}",
    ),
    ("A1 0, A2 2 web, A7 4 db, A3 2 db, A4 0, A5 1 log, A6 0, A8 0, C1 0", plug_into_a6),
    (
      "A1 0, A2 2 web, A7 4 db, A3 2 db, A4 0, A5 1 log, A6 1 mail, A8 0, C1 0",
      "waiting: web is out of A1: plug it into A4 (branch B2, L2)",
    ),
    (
      "A1 0, A2 2 web, A7 4 db, A3 2 db, A4 1 dns, A5 1 log, A6 1 mail, A8 0, C1 0",
      neither_is_safe,
    ),
    (
      "A1 0, A2 1 web, A7 4 db, A3 2 db, A4 1 web, A5 1 log, A6 1 mail, A8 0, C1 0",
      "done: web is in A4, not A5; {none_lowers}",
    ),
  ])
}
