// Reads the meter's feed. A reading is a line for each outlet, and then the line `end`.
import ./names { Name }
import ./phases { Amps }

pub type Usage = free | powers(server: Name, current: Amps)

// What each outlet draws, by the outlet's name.
pub type Reading = Map<Text, Usage>

// No two of its servers' names differ only in the case of the letters A to Z.
pub spec fn has_one_spelling(reading: Reading) -> Bool {
  every _, first in reading {
    every _, second in reading {
      if first is :powers(one, _) and second is :powers(other, _) {
        if one.lower_ascii() == other.lower_ascii() { one == other }
      }
    }
  }
}

pub table Mistake  | message: Str {
  not_utf8         | "it isn't UTF-8"
  wrong_words      | "expected OUTLET AMPS SERVER, or OUTLET 0 for a free outlet"
  bad_current      | "the current has to be 0 to 1000 A, with at most 3 decimals"
  no_server        | "the outlet draws current, but names no server"
  unseen_character | "a name has a character that can't be seen"
  repeated_outlet  | "the outlet is already in this reading"
  other_capitals   | "the server is already in this reading, with other capitals"
}

// One bad line spoils its whole reading, since it may have been a server's other cord.
pub type Outcome = complete(Reading) | spoiled(line: Int, Mistake)

// How a reading spells each of its servers, by the name in lowercase.
type Spellings = Map<Text, Name>

spec fn is_spelled_as(reading: Reading, spellings: Spellings) -> Bool {
  every _, usage in reading {
    if usage is :powers(server, _) { spellings.get(server.lower_ascii()) == server }
  }
}

pub type Parser { line_number: Int = 0, pending: Outcome? = none, spellings: Spellings = Map() }
  claim if @pending is some(:complete(reading)) { is_spelled_as(reading, @spellings) }

pub fn Parser.new() -> Parser { Parser {} }

pub fn Parser.is_mid_reading(self) -> Bool { @pending is not none }

// Returns the reading that this line ends, if it ends one.
pub fn Parser.add(edit self, line: [u8]) -> Outcome? {
  spec so_far = (old @pending) else :complete(Map())
  claim if result is some(:complete(reading)) { has_one_spelling(reading) }
  claim if line.trim().is_empty() {
    result is none and @pending == old @pending
  } else if line.trim() == "end" {
    result == so_far and @pending is none
  } else {
    result is none and match @pending {
      some(:complete(now)) => so_far is :complete(was) and gains(was, line.trim(), now)
      some(:spoiled(_, _)) => true
      none => false
    }
  }

  @line_number += 1
  content = line.trim()
  if content.is_empty() { return none }

  var outcome = @pending.take() else :complete(Map())
  if content == "end" {
    @spellings.clear()
    return outcome
  }

  if edit outcome is :complete(reading) {
    add_outlet(edit reading, edit @spellings, content) catch mistake {
      outcome = :spoiled(@line_number, mistake)
    }
  }

  @pending = outcome
  none
}

// The words of a line give this outlet this usage. It's only free if they name no server.
spec fn says(words: [List<u8>], outlet: Text, usage: Usage) -> Bool {
  words.size >= 2 and words[0] == outlet.bytes and words[1].utf8() is some(amps) and match usage {
    :free => words.size == 2 and phases.read_amps(amps) == 0
    :powers(server, current) =>
      words.size == 3 and phases.read_amps(amps) == current and words[2] == server.bytes
  }
}

// The reading has gained the line's outlet, and has lost or changed nothing.
spec fn gains(was: Reading, line: [u8], now: Reading) -> Bool {
  now.size == was.size + 1
    and (every outlet, usage in was { now.get(outlet) == usage })
    and every outlet, usage in now { was.has(outlet) or says(line.word_list(), outlet, usage) }
}

fn add_outlet(edit reading: Reading, edit spellings: Spellings, line: [u8]) {
  proved require is_spelled_as(reading, spellings)
  claim if succeeds {
    gains(old reading, line, reading) and is_spelled_as(reading, spellings)
  }

  text = line.utf8() else fail Mistake.not_utf8
  words = text.words().list()
  if words.size is not 2 | 3 { fail Mistake.wrong_words }
  if reading.has(words[0]) { fail Mistake.repeated_outlet }

  current = phases.read_amps(words[1]) else fail Mistake.bad_current
  usage: Usage = match words.get(2) {
    some(server) => :powers(Name.of(server) else fail Mistake.unseen_character, current)
    none if current == 0 => :free
    none => fail Mistake.no_server
  }

  if usage is :powers(server, _) {
    if spellings.get_or_insert(server.lower_ascii(), server) != server {
      fail Mistake.other_capitals
    }
  }

  reading[words[0]] = usage
}
