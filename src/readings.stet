// Reads the meter's feed. A reading is a line for each outlet, and then the line `end`.
import ./phases { Amps }

pub type Usage = free | powers(server: Text, current: Amps)

// What each outlet draws, by the outlet's name.
pub type Reading = Map<Text, Usage>

pub table Mistake | message: Str {
  not_utf8        | "it isn't UTF-8"
  wrong_words     | "expected OUTLET AMPS SERVER, or OUTLET 0 for a free outlet"
  bad_current     | "the current has to be 0 to 1000 A, with at most 3 decimals"
  no_server       | "the outlet draws current, but names no server"
  repeated_outlet | "the outlet is already in this reading"
}

// One bad line spoils its whole reading, since it may have been a server's other cord.
pub type Outcome = complete(Reading) | spoiled(line: Int, Mistake)

pub type Parser { line_number: Int = 0, pending: Outcome? = none }

pub fn Parser.new() -> Parser { Parser {} }

pub fn Parser.is_mid_reading(self) -> Bool { @pending is not none }

// Returns the reading that this line ends, if it ends one.
pub fn Parser.add(edit self, line: [u8]) -> Outcome? {
  @line_number += 1
  content = line.trim()
  if content.is_empty() { return none }

  var outcome = @pending.take() else :complete(Map())
  if content == "end" { return outcome }

  if edit outcome is :complete(reading) {
    add_outlet(edit reading, content) catch mistake { outcome = :spoiled(@line_number, mistake) }
  }

  @pending = outcome
  none
}

fn add_outlet(edit reading: Reading, line: [u8]) {
  text = line.utf8() else fail Mistake.not_utf8
  words = text.words().list()
  if words.size is not 2 | 3 { fail Mistake.wrong_words }
  if reading.has(words[0]) { fail Mistake.repeated_outlet }

  current = phases.read_amps(words[1]) else fail Mistake.bad_current
  reading[words[0]] = match words.get(2) {
    some(server) => :powers(server, current)
    none if current == 0 => :free
    none => fail Mistake.no_server
  }
}
