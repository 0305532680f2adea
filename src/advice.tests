import random
import ./drawn_halls { DrawnHall, draw_amps }
import ./model
import ./names { Name }
import ./phases { Amps, Phase }
import ./samples { outlet }
import ./wording

fn reading_of(lines: [Text]) -> Reading {
  var parser = readings.Parser.new()
  for line in lines { _ = parser.add(line) }
  some(:complete(reading)) = parser.add("end") else panic("the test's reading is valid")
  reading
}

// The advice for a reading, given as lines with commas between them.
fn advice_for(outlets: Str, lines: Str) -> Text {
  layout = Map.of(outlets.words().list(), name => (copy name, outlet(name).branch))
  wording.of_advice(advise(layout, reading_of(lines.split(',').map(line => copy line)), 0))
}

expect advice_for("A1x A1y A2x A2y A3x", "A3x 0, A1x 2.5 web, A1y 4.125 db, A2x 1 web, A2y 1 db")
  == "move web from A1x (branch 1, L1) to A3x (branch 3, L3): "
    + "strip A goes from 6.625/2/0 A to 4.125/2/2.5 A"

expect advice_for("A1x A2x", "A1x 2 web, A2x 0")
  == "no move: none lowers a strip's highest phase within the rules"

expect advice_for("A1x A2x B2x", "A1x 11 web, A2x 0, B2x 12 web")
  == "no move: OVER THE BREAKER RATING: branch 1 of strip A, branch 2 of strip B"

test "an outlet with an idle cord isn't free" {
  expect advice_for("A1x A1y A2x", "A1x 2 web, A1y 2 db, A2x 0 app").starts_with("no move")
}

test "a reading has to match the map" {
  expect advice_for("A1x A1y A2x A2y", "A1x 2 web, A1y 2 db, A2x 0")
    == "no advice: outlet A2y isn't in the reading"
  expect advice_for("A1x A1y A2x", "A1x 2 web, A1y 2 db, A2x 0, B2x 1 web")
    == "no advice: outlet B2x isn't in the map"
}

test "a move that's risky while the cord is out says so" {
  expect advice_for("A1x A1y A2x", "A1x 2 web, A1y 2 db, A2x 0")
    .ends_with("2/2/0 A. CAUTION: this is its only cord, so it will lose power")
  expect advice_for("A1x A1y A2x B3x", "A1x 2 web, A1y 2 db, A2x 0, B3x 9 web")
    .ends_with("2/2/0 A. CAUTION: while it's unplugged, branch 3 of strip B may exceed its rating")
}

test "a split names the phase that it leaves, before any caution" {
  expect advice_for("A2x A2y A3x B2x", "A2x 2 web, A2y 5 db, A3x 0, B2x 1 web")
    .ends_with("0/5/2 A. This splits its cords, which are all on L2")
  expect advice_for("A1x A1y A2x B1x", "A1x 2 web, A1y 2 db, A2x 0, B1x 9 web").ends_with(
    "2/2/0 A. This splits its cords, which are all on L1. "
      + "CAUTION: while it's unplugged, branch 1 of strip B may exceed its rating"
  )
}

fn draw_hall(edit rng: random.Rng) -> DrawnHall {
  // Both cautions at once take an idle cord on a branch that's nearly full.
  is_frail = rng.below(2) == 0

  // The two strips have the same names for their branches, but not the same phases or ratings.
  var branches = List<Branch>()
  for strip in ["A", "B"] {
    for name in ["B1", "B2", "B3", "B4"] {
      rating = if is_frail { draw_amps(edit rng, 2, 12) } else { draw_amps(edit rng, 7, 17) }
      branches.push(Branch { strip, name, phase: Phase.all[rng.below(3)], rating })
    }
  }

  var outlets = List<(Outlet, Usage)>()
  for number in reverse 0..rng.below(24) {
    at = Outlet { name: "o{number}", branch: branches[rng.below(branches.size)] }
    if rng.below(4) == 0 {
      outlets.push((at, :free))
    } else {
      server = Name("s{rng.below(8)}")
      current: Amps = if is_frail and rng.below(2) == 0 { 0 } else { draw_amps(edit rng, 0, 6) }
      outlets.push((at, :powers(server, current)))
    }
  }

  DrawnHall.of(edit rng, outlets)
}

fn feed_lines(hall: DrawnHall) -> List<Text> {
  hall.reading.map((name, usage) => match usage {
    :powers(server, current) => "{name} {model.amps_text(current.units)} {server}"
    :free => "{name} 0"
  })
}

// Goes from the feed's text to the line that's printed, and returns that.
fn expect_same_as_model(hall: DrawnHall, least_gain: Amps = 0) -> Text {
  line = wording.of_advice(advise(hall.layout, reading_of(feed_lines(hall)), least_gain))
  expect line == model.advice(hall.cords, hall.free, least_gain.units)
  line
}

test "the advice is the model's, word for word" (seed: u64) {
  var rng = random.new(seed)
  _ = expect_same_as_model(draw_hall(edit rng))
}

test "the drawn halls reach every kind of advice" {
  var rng = random.new(1), lines = List<Text>()
  for _ in 0..4000 { lines.push(expect_same_as_model(draw_hall(edit rng))) }
  for ending in [
    " A", "will lose power", "may lose power", "exceed its rating", "within the rules",
    "of strip B", "all on L1", "all on L2", "all on L3",
  ] {
    expect lines.count(line => line.ends_with(ending)) >= 20
  }

  expect lines.count(line => line.contains("may lose power. CAUTION: while")) >= 5
  expect lines.count(line => line.contains("splits") and line.contains("CAUTION")) >= 20
}

test "with a least gain, the advice is the model's too" {
  var rng = random.new(2), other_moves = 0, no_moves = 0
  for _ in 0..6000 {
    hall = draw_hall(edit rng)
    line = expect_same_as_model(hall, draw_amps(edit rng, 0, 4))
    if line == expect_same_as_model(hall) { continue }
    if line.starts_with("move") { other_moves += 1 } else { no_moves += 1 }
  }

  expect other_moves >= 20 and no_moves >= 20
}

test "a reading with any one line left out gets no advice" (seed: u64) {
  var rng = random.new(seed)
  hall = draw_hall(edit rng)
  var lines = feed_lines(hall)
  lost = lines.pop() else return
  expect advise(hall.layout, reading_of(lines), 0) == :mismatch(:missing_outlet(lost.cut(' ').0))
}
