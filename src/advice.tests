import ./samples { outlet }

// The advice for a reading, given as lines with commas between them.
fn advice_for(outlets: Str, lines: Str) -> Text {
  layout = Map.of(outlets.words().list(), name => (copy name, outlet(name).branch))
  var parser = readings.Parser.new()
  for line in lines.split(',') { _ = parser.add(line) }
  some(:complete(reading)) = parser.add("end") else panic("the test's reading is valid")
  advise(layout, reading).describe()
}

expect advice_for("A1x A1y A2x A2y A3x", "A3x 0, A1x 2.5 web, A1y 4.125 db, A2x 1 web, A2y 1 db")
  == "move web from A1x (branch 1, L1) to A3x (branch 3, L3): "
    + "strip A goes from 6.625/2/0 A to 4.125/2/2.5 A"

expect advice_for("A1x A2x", "A1x 2 web, A2x 0")
  == "no move: none lowers a strip's highest phase within the rules"

expect advice_for("A1x A2x B2x", "A1x 11 web, A2x 0, B2x 12 web")
  == "no move: OVER THE BREAKER RATING: branch 1 of strip A, branch 2 of strip B"

test "an outlet with an idle cord isn't free" {
  expect advice_for("A1x A1y A2x", "A1x 2 web, A1y 2 db, A2x 0 app").starts_with("no move")
}

test "a reading has to match the map" {
  expect advice_for("A1x A1y A2x A2y", "A1x 2 web, A1y 2 db, A2x 0")
    == "no advice: outlet A2y isn't in the reading"
  expect advice_for("A1x A1y A2x", "A1x 2 web, A1y 2 db, A2x 0, B2x 1 web")
    == "no advice: outlet B2x isn't in the map"
}

test "a move that's risky while the cord is out says so" {
  expect advice_for("A1x A1y A2x", "A1x 2 web, A1y 2 db, A2x 0")
    .ends_with("2/2/0 A. CAUTION: this is its only cord, so it will lose power")
  expect advice_for("A1x A1y A2x B3x", "A1x 2 web, A1y 2 db, A2x 0, B3x 9 web")
    .ends_with("2/2/0 A. CAUTION: while it's unplugged, branch 3 of strip B may exceed its rating")
}
