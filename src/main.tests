// These run the real main, with the real Python library, on a simulated machine.
import server/scenarios { CommandResult, becomes_true, run_command, start_command }

// Readings of testdata/plain, with commas between their lines.
const uneven = "A1 3 web, A2 4 db, A3 1 web, A4 1 db, A5 0, A6 0"
const evened = "A1 0, A2 4 db, A3 1 web, A4 1 db, A5 3 web, A6 0"
const web_backup_idle = "A1 3 web, A2 4 db, A3 0 web, A4 1 db, A5 0, A6 0"

// The starts of moves' lines, which go on with the currents.
const move_web = "move web from A1 (branch B1, L1) to A5 (branch B3, L3): strip A goes from"
const move_web_to_a6 = "move web from A1 (branch B1, L1) to A6 (branch B3, L3): strip A goes from"
const move_db = "move db from A2 (branch B1, L1) to A5 (branch B3, L3): strip A goes from"

// The sentences that may end a move's line.
const splits_l1 = "This splits its cords, which are all on L1"
const only_cord = "CAUTION: this is its only cord, so it will lose power"
const others_idle = "CAUTION: no other cord of it draws current, so it may lose power"

// The answers to `uneven` and `evened`.
const suggested = "{move_web} 7/2/0 A to 4/2/3 A"
const none_lowers = "no move: none lowers a strip's highest phase within the rules"

// With --follow, the answers that may come after `suggested`. The first is for `web_backup_idle`.
const withdrawn_for_db = "withdrawn: web from A1 to A5; {move_db} 7/1/0 A to 3/1/4 A"
const plug_into_a5 = "waiting: web is out of A1: plug it into A5 (branch B3, L3)"
const plug_into_a6 = "waiting: web is out of A1: plug it into A6 (branch B3, L3)"
const plug_back = "waiting: web is out of A1: plug it back into A1 (branch B1, L1)"
const neither_is_safe = "waiting: web is out of A1: neither A5 nor A1 is safe"

const unavailable = "no advice: the outlet map is unavailable:"
const no_server = "the outlet draws current, but names no server"

const other_capitals = "the server is already in this reading, with other capitals"
const unseen = "a name has a character that can't be seen"

const unseen_in_map =
  "{unavailable} the name of outlet A5's strip or branch has a character that can't be seen"

fn none_gains(amps: Str) -> Text { "no move: none gains {amps} A within the rules" }

fn bad_line(number: Int, mistake: Str) -> Text { "no advice: line {number} of the feed: {mistake}" }

fn as_feed(reading: Str) -> Text { "{reading.replace(", ", "\n")}\nend\n" }

fn with_tool(scene: fn()) { scenarios.run(main, autostart: false, scene) }

// Each pair is a reading, and the answer to it.
fn expect_answers(arguments: Str, turns: [(Str, Text)]) {
  var input = "", stdout = ""
  for at, (reading, answer) in turns {
    input.add(as_feed(reading))
    stdout.add("reading {at + 1}: {answer}\n")
  }

  with_tool(() => {
    expect run_command(arguments, input: input) == CommandResult { stdout }
  })
}

test "each reading is answered as it arrives" with scenarios {
  with_tool(() => {
    advisor = start_command("testdata/plain")
    advisor.type_text(as_feed(uneven))
    expect becomes_true(1s, () => advisor.stdout() == "reading 1: {suggested}\n")

    advisor.type_text(as_feed(evened))
    advisor.close_input()
    expect advisor.wait_for_exit(10s) == 0
    expect advisor.stdout().lines()[1] == "reading 2: {none_lowers}"
  })
}

test "a bad reading doesn't stop the advisor" with scenarios {
  expect_answers("testdata/plain", [
    ("A1 3", bad_line(1, no_server)),
    ("\u{1b}[2J 0", "no advice: outlet \u{fffd}[2J isn't in the map"),
    (uneven, suggested),
  ])
}

test "nothing is suggested without the map" with scenarios {
  expect_answers("testdata/bad_phase", [
    (uneven, "{unavailable} MapError: line 1: the phase has to be L1, L2 or L3"),
  ])
}

test "a reading that's cut off gets no advice" with scenarios {
  with_tool(() => {
    expect run_command("testdata/plain", input: as_feed(uneven).trim_suffix("end\n"))
      == CommandResult {
        exit_code: 1,
        stderr: "advisor: the feed stopped partway through a reading\n",
      }
  })
}

test "the folder is required" with scenarios {
  with_tool(() => { expect run_command("").exit_code == 2 })
}

// Text that's pasted from a spreadsheet or a web page often has one of these.
test "a character that can't be seen doesn't hide a server's other cord" with scenarios {
  blank = each("\u{a0}", "\u{200b}", "\u{b}")
  expect_answers("testdata/plain", [
    ("A1 3 web, A2 4 db, A3 1 app, A4 4 app, A5 1 web{blank}, A6 0", bad_line(5, unseen)),
  ])
}

// Joining two files leaves the second one's byte-order mark at the start of a line.
test "a character that can't be seen doesn't split a strip in two" with scenarios {
  expect_answers("testdata/joined", [
    ("A1 3 web, A2 4 db, A3 1 web, A4 1 db, A5 9 app, A6 0", unseen_in_map),
  ])
}

test "a symbol or a mark that's drawn blank doesn't hide a server's other cord" with scenarios {
  expect_answers("testdata/plain", [
    ("A1 3 web, A2 4 db, A3 2 log, A4 1 web, A5 0.5 web\u{2800}, A6 0", bad_line(5, unseen)),
    ("A1 3 web, A2 4 db, A3 2 log, A4 1 web, A5 0.5 web\u{fffc}, A6 0", bad_line(12, unseen)),
    ("A1 3 web, A2 4 db, A3 2 log, A4 1 web, A5 0.5 web\u{16fe4}, A6 0", bad_line(19, unseen)),
    ("A1 3 web, A2 4 db, A3 2 log, A4 1 web, A5 0.5 web\u{1d159}, A6 0", bad_line(26, unseen)),
    (uneven, suggested),
  ])
}

test "a branch's name can't have a symbol that's drawn blank" with scenarios {
  expect_answers("testdata/blank_branch", [(uneven, unseen_in_map)])
}

// A test's library is given an empty folder for a missing one, so test/folder_changes.py tries
// that.
test "a file in place of the folder is a wrong command line" with scenarios {
  with_tool(() => {
    expect run_command("testdata/plain/outlets.map", input: as_feed(uneven)) == CommandResult {
      exit_code: 2,
      stderr: "advisor: FOLDER has to be a folder that exists (see --help)\n",
    }
  })
}

test "a capital letter doesn't hide a server's other cord" with scenarios {
  expect_answers("testdata/plain", [
    ("A1 3 web, A2 4 db, A3 2 log, A4 0, A5 0.5 Web, A6 0", bad_line(5, other_capitals)),
    (uneven.replace("web", "Web"), suggested.replace("web", "Web")),
  ])
}

test "other capitals come after a line's other mistakes, and before a later line's" with scenarios {
  expect_answers("testdata/plain", [
    (
      "A1 3 web, A2 4 db, A3 x WEB, A4 1 db, A5 0, A6 0",
      bad_line(3, "the current has to be 0 to 1000 A, with at most 3 decimals"),
    ),
    ("A1 3 web, A2 4 db, A3 1 web, A4 0 DB, A5 x, A6 0", bad_line(11, other_capitals)),
  ])
}

test "a capital letter doesn't split a strip or a branch in two" with scenarios {
  (folder, reason) = each(
    ("strip_capitals", "strip a is also spelled A"),
    ("branch_capitals", "strip A already has a branch b1"),
  )
  expect_answers("testdata/{folder}", [(uneven, "{unavailable} MapError: line 3: {reason}")])
}

test "outlets, and branches of different strips, may differ only in capitals" with scenarios {
  expect_answers("testdata/two_strips", [
    (
      "A1 3 web, A2 4 db, A3 0, a1 1 web, a2 1 db",
      "move web from A1 (branch B1, L1) to A3 (branch B2, L2): "
        + "strip A goes from 7/0/0 A to 4/3/0 A",
    ),
  ])
}

test "a server whose other cord is idle is moved last, and with a caution" with scenarios {
  expect_answers("testdata/plain", [
    ("A1 3 web, A2 4 db, A3 0 web, A4 2 db, A5 0, A6 0", "{move_db} 7/2/0 A to 3/2/4 A"),
    (
      "A1 3 web, A2 4 db, A3 0.001 web, A4 2 db, A5 0, A6 0",
      "{move_web} 7/2.001/0 A to 4/2.001/3 A",
    ),
    (
      "A1 3 web, A2 4 db, A3 0 web, A4 0 db, A5 0, A6 0",
      "{move_web} 7/0/0 A to 4/0/3 A. {others_idle}",
    ),
  ])
}

test "both cautions are given, and count the same as one" with scenarios {
  expect_answers("testdata/l2_rated_4", [
    (
      "A1 3 web, A2 4 db, A3 0 web, A4 2 log, A5 0, A6 0",
      "{suggested}. {others_idle}. "
        + "CAUTION: while it's unplugged, branch B2 of strip A may exceed its rating",
    ),
  ])
}

test "one other cord that draws current is enough, on any strip" with scenarios {
  expect_answers("testdata/one_outlet_on_b", [
    ("A1 3 web, A2 4 db, A3 0 web, A4 2 db, A5 0, A6 0, B1 1 web", suggested),
  ])
}

test "a move has to gain enough, unless a branch is over its rating" with scenarios {
  expect_answers("--least-gain 0.50 testdata/a7_on_l1_rated_8", [
    (
      "A1 0.5 web, A2 4 db, A7 0, A3 1 web, A4 1 db, A5 0, A6 0",
      "{move_web} 4.5/2/0 A to 4/2/0.5 A",
    ),
    ("A1 0.499 web, A2 4 db, A7 0, A3 1 web, A4 1 db, A5 0, A6 0", none_gains("0.5")),
    (
      "A1 0.2 web, A2 7.9 db, A7 0, A3 1 web, A4 1 db, A5 0, A6 0",
      "{move_web} 8.1/2/0 A to 7.9/2/0.2 A",
    ),
    (
      "A1 0.2 web, A2 2 db, A7 2 log, A3 1 web, A4 0, A5 0, A6 0",
      "{move_db} 4.2/1/0 A to 2.2/1/2 A. {only_cord}",
    ),
    (
      "A1 2 web, A2 2.1 db, A7 0, A3 2 web, A4 2 db, A5 0, A6 0",
      "{move_web} 4.1/4/0 A to 2.1/4/2 A",
    ),
    ("A1 2 web, A2 2 db, A7 0, A3 2 web, A4 2 db, A5 0, A6 0", none_gains("0.5")),
  ])
}

test "the least gain is written as a current in the feed is" with scenarios {
  word = each(
    "0.0005",
    "0.5000",
    "1000.001",
    "-1",
    "1e1",
    "1,5",
    "1_0",
    "3A",
    "NaN",
    ".5",
    "5.",
    "+1",
    "-0",
    "0",
    "007",
    "1000",
  )
  with_tool(() => {
    ended = run_command("--least-gain={word} testdata/plain")
    expect ended.exit_code == if phases.read_amps(word) is none { 2 } else { 0 }
    expect ended.stdout == ""
  })
}

test "a least gain that's too fine, or is missing, is a wrong command line" with scenarios {
  arguments = each("--least-gain 0.0005 testdata/plain", "testdata/plain --least-gain")
  with_tool(() => {
    ended = run_command(arguments, input: as_feed(uneven))
    expect ended.exit_code == 2 and ended.stdout == ""
  })
}

test "a least gain of 0 changes nothing" with scenarios {
  expect_answers("--least-gain 0.000 testdata/plain", [
    (
      "A1 0.001 web, A2 4 db, A3 1 web, A4 1 db, A5 0, A6 0",
      "{move_web} 4.001/2/0 A to 4/2/0.001 A",
    ),
    (evened, none_lowers),
  ])
}

test "a least gain keeps the zeros of a whole number" with scenarios {
  expect_answers("--least-gain 100 testdata/plain", [(uneven, none_gains("100"))])
}

test "a move is repeated until it's forbidden, or another has no caution" with scenarios {
  expect_answers("--follow testdata/plain", [
    (uneven, suggested),
    (web_backup_idle, withdrawn_for_db),
    (
      "A1 3 web, A2 4 db, A3 0 web, A4 0 db, A5 0, A6 0",
      "{move_db} 7/0/0 A to 3/0/4 A. {others_idle}",
    ),
    (
      "A1 3 web, A2 4 db, A3 1 web, A4 1 db, A5 0.5 log, A6 0",
      "withdrawn: db from A2 to A5; {move_web_to_a6} 7/2/0.5 A to 4/2/3.5 A",
    ),
    (
      "A1 3 web, A2 0 db, A3 1 web, A4 1 db, A5 0.5 log, A6 0",
      "withdrawn: web from A1 to A6; {none_lowers}",
    ),
  ])
}

test "a move is repeated however little it gains" with scenarios {
  expect_answers("--follow --least-gain 1 testdata/plain", [
    ("A1 0.9 web, A2 4 db, A3 1 web, A4 1 db, A5 0, A6 0", none_gains("1")),
    ("A1 1 web, A2 4 db, A3 1 web, A4 1 db, A5 0, A6 0", "{move_web} 5/2/0 A to 4/2/1 A"),
    ("A1 0.1 web, A2 4 db, A3 1 web, A4 1 db, A5 0, A6 0", "{move_web} 4.1/2/0 A to 4/2/0.1 A"),
    (
      "A1 0 web, A2 4 db, A3 1 web, A4 1 db, A5 0, A6 0",
      "withdrawn: web from A1 to A5; {none_gains("1")}",
    ),
  ])
}

test "without --follow, a better move replaces the last" with scenarios {
  expect_answers("testdata/plain", [
    (uneven, suggested),
    (
      "A1 4.2 web, A2 4 db, A3 1 web, A4 1 db, A5 0, A6 0.5 log",
      "{move_db} 8.2/2/0.5 A to 4.2/2/4.5 A",
    ),
  ])
}

test "a reading with no advice forgets nothing, and a repeat has the new spelling" with scenarios {
  expect_answers("--follow testdata/plain", [
    (uneven, suggested),
    ("A1 3", bad_line(8, no_server)),
    ("A9 0", "no advice: outlet A9 isn't in the map"),
    (
      "A1 1 Web, A2 4 db, A3 1 Web, A4 1 db, A5 0, A6 0",
      "{move_web.replace("web", "Web")} 5/2/0 A to 4/2/1 A",
    ),
    (
      "A1 3 WEB, A2 0, A3 1 WEB, A4 1 db, A5 0, A6 0",
      "withdrawn: Web from A1 to A5; {none_lowers}",
    ),
    ("A1 3 WEB, A2 0, A3 1 WEB, A4 1 db, A5 0, A6 0", none_lowers),
  ])
}

test "a cord on the wrong phase is stopped until it's moved again" with scenarios {
  stop = "with another of its cords"
  expect_answers("--follow testdata/plain", [
    (uneven, suggested),
    ("A1 0, A2 4 db, A3 1 WEB, A4 3 WEB, A5 0, A6 0", "stop: web in A4 shares L2 {stop}"),
    (
      "A1 0, A2 17 db, A3 0, A4 17 db, A5 3 web, A6 1 web",
      "stop: web in A5 shares L3 {stop}; "
        + "OVER THE BREAKER RATING: branch B1 of strip A, branch B2 of strip A",
    ),
    (evened, "done: web is in A5; {none_lowers}"),
    (evened, none_lowers),
  ])
}

test "the new outlet is the one that was asked for, or else the map's first" with scenarios {
  (reading, outlet) = each(
    ("A1 0, A2 1 web, A3 1 web, A4 0, A5 1 web, A6 0", "A5"),
    ("A1 0, A2 0, A3 0, A4 0, A5 1 web, A6 0", "A5"),
    ("A6 1 web, A5 0, A4 0, A3 1 web, A2 1 web, A1 0", "A2, not A5"),
    ("A1 1 db, A2 0, A3 1 web, A4 0, A5 0, A6 1 web", "A6, not A5"),
  )
  expect_answers("--follow testdata/plain", [
    (uneven, suggested),
    (reading, "done: web is in {outlet}; {none_lowers}"),
  ])
}

test "a move is seen through, whatever the capitals and the bad readings" with scenarios {
  expect_answers("--follow testdata/plain", [
    ("A1 3 web, A2 4 db, A3 1 web, A4 1 db, A5 0, A6 0.5 log", "{move_web} 7/2/0.5 A to 4/2/3.5 A"),
    (
      "A1 4.2 web, A2 4 db, A3 1 web, A4 1 db, A5 0, A6 0.5 log",
      "{move_web} 8.2/2/0.5 A to 4/2/4.7 A",
    ),
    ("A1 0, A2 4 db, A3 4 web, A4 1 db, A5 0, A6 0.5 log", plug_into_a5),
    ("A2 4 db, A3 4 web, A4 1 db, A5 0, A6 0.5 log", "no advice: outlet A1 isn't in the reading"),
    ("A1 0, A2 4 db, A3 4 Web, A4 1 db, A5 0, A6 0.5 log", plug_into_a5),
    ("A1 0, A2 4 db, A3 1 WEB, A4 1 db, A5 3 WEB, A6 0.5 log", "done: web is in A5; {none_lowers}"),
    ("A1 0, A2 4 db, A3 1 web, A4 1 db, A5 3 web, A6 0.5 log", none_lowers),
  ])
}

test "a cord that's stopped can be put back, and moved again" with scenarios {
  expect_answers("--follow testdata/a7_on_l2", [
    ("A1 3 web, A2 4 db, A3 1 web, A4 1 db, A7 0, A5 0, A6 0", suggested),
    (
      "A1 0, A2 4 db, A3 1 web, A4 1 db, A7 3 web, A5 0, A6 0",
      "stop: web in A7 shares L2 with another of its cords",
    ),
    ("A1 0, A2 4 db, A3 4 web, A4 1 db, A7 0, A5 0, A6 0", plug_into_a5),
    ("A1 3 web, A2 4 db, A3 1 web, A4 1 db, A7 0, A5 0, A6 0", suggested),
    (
      "A1 0, A2 4 db, A3 1 web, A4 1 db, A7 0, A5 0, A6 3 web",
      "done: web is in A6, not A5; {none_lowers}",
    ),
  ])
}

test "a cord that's out is only sent where its latest current fits" with scenarios {
  expect_answers("--follow testdata/rated_8_5_4", [
    (uneven, suggested),
    (
      "A1 3.5 web, A2 4 db, A3 0.5 web, A4 1 db, A5 0, A6 0",
      "{move_web} 7.5/1.5/0 A to 4/1.5/3.5 A",
    ),
    (
      "A1 0, A2 4 db, A3 4.5 web, A4 1 db, A5 0, A6 0.5 log",
      "{plug_into_a5}; OVER THE BREAKER RATING: branch B2 of strip A",
    ),
    ("A1 0, A2 4.5 db, A3 4 web, A4 1 db, A5 0, A6 0.501 log", plug_back),
    ("A1 0, A2 4.501 db, A3 4 web, A4 1 db, A5 0 log, A6 0", plug_into_a6),
    ("A1 0, A2 4.501 db, A3 4 web, A4 1 db, A5 0.501 log, A6 0", neither_is_safe),
  ])
}

test "the move that comes with `done` is followed next" with scenarios {
  expect_answers("--follow testdata/single_cords", [
    (
      "A1 2 web, A2 2 db, A3 2 log, A4 0, A5 0",
      "move web from A1 (branch B1, L1) to A4 (branch B2, L2): "
        + "strip A goes from 6/0/0 A to 4/2/0 A. {only_cord}",
    ),
    (
      "A1 0, A2 2 db, A3 2 log, A4 0, A5 0",
      "waiting: web is out of A1: plug it into A4 (branch B2, L2)",
    ),
    (
      "A1 0, A2 2 db, A3 2 log, A4 2 web, A5 0",
      "done: web is in A4; {move_db} 4/2/0 A to 2/2/2 A. {only_cord}",
    ),
    ("A1 0, A2 0, A3 2 log, A4 2 web, A5 2 db", "done: db is in A5; {none_lowers}"),
  ])
}

test "a split comes before a move that evens out the load better" with scenarios {
  expect_answers("testdata/a7_on_l1", [
    (
      "A1 1 web, A2 1 web, A7 4 db, A3 2 db, A4 0, A5 0, A6 0",
      "{move_web} 6/2/0 A to 5/2/1 A. {splits_l1}",
    ),
    (
      "A1 0, A2 1 web, A7 4 db, A3 2 db, A4 0, A5 1 web, A6 0",
      "move web from A2 (branch B1, L1) to A4 (branch B2, L2): "
        + "strip A goes from 5/2/1 A to 4/3/1 A",
    ),
  ])
}

test "a split is suggested however little it gains" with scenarios {
  expect_answers("--least-gain 1 testdata/a7_on_l1", [
    (
      "A1 0.2 web, A2 0.3 web, A7 4 db, A3 2 db, A4 0, A5 0, A6 0",
      "move web from A2 (branch B1, L1) to A5 (branch B3, L3): "
        + "strip A goes from 4.5/2/0 A to 4.2/2/0.3 A. {splits_l1}",
    ),
    ("A1 0.2 web, A2 0, A7 4 db, A3 2 db, A4 0, A5 0.3 web, A6 0", none_gains("1")),
  ])
}

test "a split comes before a busier strip's move, and may span strips" with scenarios {
  expect_answers("testdata/strips_a_and_c", [
    (
      "A1 4 db, A2 4 log, A3 1 db, A4 1 log, A5 0, A6 0, C1 0.5 fan, C2 1 web, C3 1.5 web, C4 0",
      "move web from C2 (branch B2, L2) to C4 (branch B3, L3): "
        + "strip C goes from 0.5/2.5/0 A to 0.5/1.5/1 A. "
        + "This splits its cords, which are all on L2",
    ),
    (
      "A1 1 web, A2 4 db, A3 1 db, A4 0, A5 0, A6 0, C1 1 web, C2 0.5 fan, C3 0.5 tape, C4 0.5 disk",
      "{move_web} 5/1/0 A to 4/1/1 A. {splits_l1}",
    ),
  ])
}

test "a split with a caution gets no preference" with scenarios {
  expect_answers("testdata/one_outlet_on_c", [
    ("A1 1 web, A2 3 db, A3 1 db, A4 0, A5 0, A6 0, C1 0 web", "{move_db} 4/1/0 A to 1/1/3 A"),
    (
      "A1 1 web, A2 3 db, A3 1 db, A4 0.5 log, A5 2 fan, A6 0, C1 0 web",
      "{move_web_to_a6} 4/1.5/2 A to 3/1.5/3 A. {splits_l1}. {others_idle}",
    ),
  ])
}

test "it's only a split if all of a server's cords are on one phase" with scenarios {
  expect_answers("testdata/a7_on_l1", [
    (
      "A1 1 web, A2 1 web, A7 3 db, A3 1 web, A4 1 db, A5 0, A6 0",
      "move db from A7 (branch B1, L1) to A5 (branch B3, L3): strip A goes from 5/2/0 A to 2/2/3 A",
    ),
    (
      "A1 1 web, A2 2 web, A7 1.5 web, A3 1 db, A4 0, A5 0, A6 0",
      "move web from A2 (branch B1, L1) to A5 (branch B3, L3): "
        + "strip A goes from 4.5/1/0 A to 2.5/1/2 A. {splits_l1}",
    ),
  ])
}

test "a split waits until the move in hand is done" with scenarios {
  expect_answers("--follow testdata/a7_on_l1", [
    (
      "A1 2.5 web, A2 0, A7 3 db, A3 0, A4 1 db, A5 0, A6 0",
      "move db from A7 (branch B1, L1) to A5 (branch B3, L3): "
        + "strip A goes from 5.5/1/0 A to 2.5/1/3 A",
    ),
    (
      "A1 2.5 web, A2 2 web, A7 3 db, A3 0, A4 1 db, A5 0, A6 0",
      "move db from A7 (branch B1, L1) to A5 (branch B3, L3): "
        + "strip A goes from 7.5/1/0 A to 4.5/1/3 A",
    ),
    (
      "A1 2.5 web, A2 2 web, A7 0, A3 0, A4 1 db, A5 3 db, A6 0",
      "done: db is in A5; move web from A2 (branch B1, L1) to A3 (branch B2, L2): "
        + "strip A goes from 4.5/1/3 A to 2.5/3/3 A. {splits_l1}",
    ),
  ])
}

test "a repeated move says that it splits only while it does" with scenarios {
  expect_answers("--follow testdata/a7_on_l1", [
    (
      "A1 1 web, A2 1 web, A7 4 db, A3 2 db, A4 0, A5 0, A6 0",
      "{move_web} 6/2/0 A to 5/2/1 A. {splits_l1}",
    ),
    (
      "A1 1.1 web, A2 1 web, A7 4 db, A3 2 db, A4 0, A5 0, A6 0",
      "{move_web} 6.1/2/0 A to 5/2/1.1 A. {splits_l1}",
    ),
    (
      "A1 1.1 web, A2 0, A7 4 db, A3 2 db, A4 1 web, A5 0, A6 0",
      "{move_web} 5.1/3/0 A to 4/3/1.1 A",
    ),
  ])
}

test "a split with a caution has to gain enough" with scenarios {
  expect_answers("--least-gain 1 testdata/a7_on_l1", [
    ("A1 0.5 web, A2 0 web, A7 4 db, A3 2 db, A4 0, A5 0, A6 0", none_gains("1")),
  ])
}

test "a cord that's pulled by mistake doesn't lower the count" with scenarios {
  expect_answers("--follow testdata/plain", [
    ("A1 3 web, A2 4 db, A3 1 web, A4 1 log, A5 0, A6 0", suggested),
    ("A1 4 web, A2 4 db, A3 0, A4 1 log, A5 0, A6 0", "{move_web} 8/1/0 A to 4/1/4 A. {only_cord}"),
    ("A1 0, A2 4 db, A3 4 web, A4 1 log, A5 0, A6 0", plug_into_a5),
    (
      "A1 0, A2 4 db, A3 1 web, A4 1 log, A5 0, A6 3 web",
      "done: web is in A6, not A5; {none_lowers}",
    ),
  ])
}

test "of the readings with the most cords, the latest says which outlet is new" with scenarios {
  expect_answers("--follow testdata/a7_on_l2", [
    (
      "A1 3 web, A2 4 db, A3 0, A4 1 log, A7 0, A5 0, A6 0",
      "{move_web} 7/1/0 A to 4/1/3 A. {only_cord}",
    ),
    ("A1 3 web, A2 4 db, A3 1 web, A4 1 log, A7 0, A5 0, A6 0", suggested),
    ("A1 3 web, A2 4 db, A3 0, A4 1 log, A7 1 web, A5 0, A6 0", suggested),
    (
      "A1 3 web, A2 4 db, A3 0, A4 1 log, A7 0, A5 0, A6 0",
      "{move_web} 7/1/0 A to 4/1/3 A. {only_cord}",
    ),
    ("A1 0, A2 4 db, A3 0, A4 1 log, A7 4 web, A5 0, A6 0", plug_into_a5),
    (
      "A1 0, A2 4 db, A3 0, A4 1 log, A7 1 web, A5 0, A6 3 web",
      "done: web is in A6, not A5; {none_lowers}",
    ),
  ])
}

test "the current and the spelling are the latest, even if it showed fewer cords" with scenarios {
  expect_answers("--follow testdata/rated_8_5_4", [
    ("A1 3 web, A2 4 db, A3 1 web, A4 1 log, A5 0, A6 0", suggested),
    (
      "A1 4 Web, A2 4 db, A3 0, A4 1 log, A5 0, A6 0",
      "{move_web.replace("web", "Web")} 8/1/0 A to 4/1/4 A. {only_cord}",
    ),
    (
      "A1 0, A2 4 db, A3 4 WEB, A4 1 log, A5 0, A6 0.5 fan",
      "waiting: Web is out of A1: plug it back into A1 (branch B1, L1)",
    ),
  ])
}

test "fresh advice starts the count again, even for the same server" with scenarios {
  expect_answers("--follow testdata/plain", [
    ("A1 3 web, A2 4 db, A3 1 web, A4 1 log, A5 0, A6 0", suggested),
    (
      "A1 3 web, A2 4 db, A3 0, A4 1 log, A5 0 fan, A6 0",
      "withdrawn: web from A1 to A5; {move_web_to_a6} 7/1/0 A to 4/1/3 A. {only_cord}",
    ),
    (
      "A1 0, A2 4 db, A3 3 web, A4 1 log, A5 0 fan, A6 0",
      "done: web is in A3, not A6; {none_lowers}",
    ),
  ])
}

test "a split's cord isn't sent back to the phase of its server's other cord" with scenarios {
  expect_answers("--follow testdata/plain", [
    (
      "A1 1 web, A2 2 web, A3 1 db, A4 1 log, A5 0, A6 0",
      "{move_web} 3/2/0 A to 2/2/1 A. {splits_l1}",
    ),
    ("A1 0, A2 3 web, A3 1 db, A4 1 log, A5 0, A6 0", plug_into_a5),
    ("A1 0, A2 3 web, A3 1 db, A4 1 log, A5 1 fan, A6 0", plug_into_a6),
    ("A1 0, A2 3 web, A3 1 db, A4 1 log, A5 1 fan, A6 1 fan", neither_is_safe),
  ])
}

test "a cord that's pulled just after its move is withdrawn is waited for" with scenarios {
  expect_answers("--follow testdata/plain", [
    (
      "A1 3 web, A2 1 log, A3 1 web, A4 2.999 db, A5 0, A6 0",
      "{move_web} 4/3.999/0 A to 1/3.999/3 A",
    ),
    (
      "A1 3 web, A2 1 log, A3 1 web, A4 3 db, A5 0, A6 0",
      "withdrawn: web from A1 to A5; {none_lowers}",
    ),
    ("A1 0, A2 1 log, A3 4 web, A4 3 db, A5 0, A6 0", plug_into_a5),
    (
      "A1 0, A2 1 log, A3 1 web, A4 3 db, A5 3 web, A6 0",
      "done: web is in A5; move web from A3 (branch B2, L2) to A1 (branch B1, L1): "
        + "strip A goes from 1/4/3 A to 2/3/3 A",
    ),
  ])
}

test "a watched move outlasts a bad reading, and replaces the move in hand" with scenarios {
  expect_answers("--follow testdata/plain", [
    (uneven, suggested),
    (web_backup_idle, withdrawn_for_db),
    (uneven, "{move_db} 7/2/0 A to 3/2/4 A"),
    ("A1 3 web, A2 4 db, A3 1 web, A4 1 db, A5 0", "no advice: outlet A6 isn't in the reading"),
    ("A1 0, A2 4 db, A3 4 web, A4 1 db, A5 1 log, A6 0", plug_back),
    (
      "A1 3 web, A2 4 db, A3 1 web, A4 1 db, A5 1 log, A6 0",
      "withdrawn: web from A1 to A5; {move_web_to_a6} 7/2/1 A to 4/2/4 A",
    ),
  ])
}

test "the move in hand is waited for first, and the watched one before `done`" with scenarios {
  expect_answers("--follow testdata/plain", [
    (uneven, suggested),
    (web_backup_idle, withdrawn_for_db),
    (
      "A1 0, A2 0, A3 4 web, A4 5 db, A5 0, A6 0",
      "waiting: db is out of A2: plug it into A5 (branch B3, L3)",
    ),
    ("A1 0, A2 0, A3 4 web, A4 1 db, A5 4 db, A6 0", plug_back),
    (
      "A1 0, A2 0, A3 1 web, A4 1 db, A5 4 db, A6 3 web",
      "done: web is in A6, not A5; move db from A5 (branch B3, L3) to A1 (branch B1, L1): "
        + "strip A goes from 0/2/7 A to 4/2/3 A",
    ),
  ])
}

test "the watch ends with `done`" with scenarios {
  expect_answers("--follow testdata/plain", [
    (uneven, suggested),
    (web_backup_idle, withdrawn_for_db),
    ("A1 3 web, A2 0, A3 1 web, A4 1 db, A5 4 db, A6 0", "done: db is in A5; {none_lowers}"),
    (
      "A1 0, A2 0, A3 4 web, A4 1 db, A5 4 db, A6 0",
      "move db from A4 (branch B2, L2) to A1 (branch B1, L1): strip A goes from 0/5/4 A to 1/4/4 A",
    ),
  ])
}

test "the latest withdrawn move is the one that's watched" with scenarios {
  expect_answers("--follow testdata/plain", [
    (uneven, suggested),
    (web_backup_idle, withdrawn_for_db),
    (
      "A1 3 web, A2 4 db, A3 1 web, A4 1 db, A5 0.5 log, A6 0",
      "withdrawn: db from A2 to A5; {move_web_to_a6} 7/2/0.5 A to 4/2/3.5 A",
    ),
    (
      "A1 3 web, A2 0, A3 1 web, A4 5 db, A5 0.5 log, A6 0",
      "waiting: db is out of A2: plug it back into A2 (branch B1, L1)",
    ),
  ])
}

test "a cord that's out is offered another outlet when neither of its own is safe" with scenarios {
  expect_answers("--follow testdata/spare_outlets", [
    (
      "A1 1 web, A2 1 web, A7 4 db, A3 2 db, A4 0, A5 0, A6 0, A8 0, C1 0",
      "{move_web} 6/2/0 A to 5/2/1 A. {splits_l1}",
    ),
    ("A1 0, A2 2 web, A7 4 db, A3 2 db, A4 0, A5 1 log, A6 0, A8 0, C1 0", plug_into_a6),
    (
      "A1 0, A2 2 web, A7 4 db, A3 2 db, A4 0, A5 1 log, A6 1 mail, A8 0, C1 0",
      "waiting: web is out of A1: plug it into A4 (branch B2, L2)",
    ),
    (
      "A1 0, A2 2 web, A7 4 db, A3 2 db, A4 1 dns, A5 1 log, A6 1 mail, A8 0, C1 0",
      neither_is_safe,
    ),
    (
      "A1 0, A2 1 web, A7 4 db, A3 2 db, A4 1 web, A5 1 log, A6 1 mail, A8 0, C1 0",
      "done: web is in A4, not A5; {none_lowers}",
    ),
  ])
}
