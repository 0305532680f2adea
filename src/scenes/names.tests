// A server, a strip or a branch has to be spelled one way, with characters that can be seen.
import server/scenarios
import ./common { bad_line, expect_answers, suggested, unavailable, uneven }

const other_capitals = "the server is already in this reading, with other capitals"
const unseen = "a name has a character that can't be seen"

const unseen_in_map =
  "{unavailable} the name of outlet A5's strip or branch has a character that can't be seen"

test "a capital letter doesn't hide a server's other cord" with scenarios {
  expect_answers("testdata/plain", [
    ("A1 3 web, A2 4 db, A3 2 log, A4 0, A5 0.5 Web, A6 0", bad_line(5, other_capitals)),
    (uneven.replace("web", "Web"), suggested.replace("web", "Web")),
  ])
}

test "other capitals come after a line's other mistakes, and before a later line's" with scenarios {
  expect_answers("testdata/plain", [
    (
      "A1 3 web, A2 4 db, A3 x WEB, A4 1 db, A5 0, A6 0",
      bad_line(3, "the current has to be 0 to 1000 A, with at most 3 decimals"),
    ),
    ("A1 3 web, A2 4 db, A3 1 web, A4 0 DB, A5 x, A6 0", bad_line(11, other_capitals)),
  ])
}

test "a capital letter doesn't split a strip or a branch in two" with scenarios {
  (folder, reason) = each(
    ("strip_capitals", "strip a is also spelled A"),
    ("branch_capitals", "strip A already has a branch b1"),
  )
  expect_answers("testdata/{folder}", [(uneven, "{unavailable} MapError: line 3: {reason}")])
}

test "outlets, and branches of different strips, may differ only in capitals" with scenarios {
  expect_answers("testdata/two_strips", [
    (
      "A1 3 web, A2 4 db, A3 0, a1 1 web, a2 1 db",
      "move web from A1 (branch B1, L1) to A3 (branch B2, L2): "
        + "strip A goes from 7/0/0 A to 4/3/0 A",
    ),
  ])
}

// Text that's pasted from a spreadsheet or a web page often has one of these.
test "a character that can't be seen doesn't hide a server's other cord" with scenarios {
  blank = each("\u{a0}", "\u{200b}", "\u{b}")
  expect_answers("testdata/plain", [
    ("A1 3 web, A2 4 db, A3 1 app, A4 4 app, A5 1 web{blank}, A6 0", bad_line(5, unseen)),
  ])
}

test "a symbol or a mark that's drawn blank doesn't hide a server's other cord" with scenarios {
  expect_answers("testdata/plain", [
    ("A1 3 web, A2 4 db, A3 2 log, A4 1 web, A5 0.5 web\u{2800}, A6 0", bad_line(5, unseen)),
    ("A1 3 web, A2 4 db, A3 2 log, A4 1 web, A5 0.5 web\u{fffc}, A6 0", bad_line(12, unseen)),
    ("A1 3 web, A2 4 db, A3 2 log, A4 1 web, A5 0.5 web\u{16fe4}, A6 0", bad_line(19, unseen)),
    ("A1 3 web, A2 4 db, A3 2 log, A4 1 web, A5 0.5 web\u{1d159}, A6 0", bad_line(26, unseen)),
    (uneven, suggested),
  ])
}

// Joining two files leaves the second one's byte-order mark at the start of a line.
test "a character that can't be seen doesn't split a strip in two" with scenarios {
  expect_answers("testdata/joined", [
    ("A1 3 web, A2 4 db, A3 1 web, A4 1 db, A5 9 app, A6 0", unseen_in_map),
  ])
}

test "a branch's name can't have a symbol that's drawn blank" with scenarios {
  expect_answers("testdata/blank_branch", [(uneven, unseen_in_map)])
}
