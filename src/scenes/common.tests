// What the end-to-end tests share. They run the real main, with the real Python library, on a
// simulated machine.
import server/scenarios { CommandResult, run_command }
import /src/main

// Readings of testdata/plain, with commas between their lines.
pub const uneven = "A1 3 web, A2 4 db, A3 1 web, A4 1 db, A5 0, A6 0"
pub const evened = "A1 0, A2 4 db, A3 1 web, A4 1 db, A5 3 web, A6 0"
pub const web_backup_idle = "A1 3 web, A2 4 db, A3 0 web, A4 1 db, A5 0, A6 0"

// The starts of moves' lines, which go on with the currents.
pub const move_web = "move web from A1 (branch B1, L1) to A5 (branch B3, L3): strip A goes from"

pub const move_web_to_a6 =
  "move web from A1 (branch B1, L1) to A6 (branch B3, L3): strip A goes from"

pub const move_db = "move db from A2 (branch B1, L1) to A5 (branch B3, L3): strip A goes from"

// The sentences that may end a move's line.
pub const splits_l1 = "This splits its cords, which are all on L1"
pub const only_cord = "CAUTION: this is its only cord, so it will lose power"
pub const others_idle = "CAUTION: no other cord of it draws current, so it may lose power"

// The answers to `uneven` and `evened`.
pub const suggested = "{move_web} 7/2/0 A to 4/2/3 A"
pub const none_lowers = "no move: none lowers a strip's highest phase within the rules"

// With --follow, the answers that may come after `suggested`. The first is for `web_backup_idle`.
pub const withdrawn_for_db = "withdrawn: web from A1 to A5; {move_db} 7/1/0 A to 3/1/4 A"
pub const plug_into_a5 = "waiting: web is out of A1: plug it into A5 (branch B3, L3)"
pub const plug_into_a6 = "waiting: web is out of A1: plug it into A6 (branch B3, L3)"
pub const plug_back = "waiting: web is out of A1: plug it back into A1 (branch B1, L1)"
pub const neither_is_safe = "waiting: web is out of A1: neither A5 nor A1 is safe"

pub const unavailable = "no advice: the outlet map is unavailable:"
pub const no_server = "the outlet draws current, but names no server"

pub fn none_gains(amps: Str) -> Text { "no move: none gains {amps} A within the rules" }

pub fn bad_line(number: Int, mistake: Str) -> Text {
  "no advice: line {number} of the feed: {mistake}"
}

pub fn as_feed(reading: Str) -> Text { "{reading.replace(", ", "\n")}\nend\n" }

pub fn with_tool(scene: fn()) { scenarios.run(main.main, autostart: false, scene) }

// Each pair is a reading, and the answer to it.
pub fn expect_answers(arguments: Str, turns: [(Str, Text)]) {
  var input = "", stdout = ""
  for at, (reading, answer) in turns {
    input.add(as_feed(reading))
    stdout.add("reading {at + 1}: {answer}\n")
  }

  with_tool(() => {
    expect run_command(arguments, input: input) == CommandResult { stdout }
  })
}
