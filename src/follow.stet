// Sees the last suggested move through, from one reading to the next.
import ./advice { Advice, Suggestion, Survey }
import ./outlet_map { Layout }
import ./phases { Amps }
import ./readings { Reading }
import ./rules { Move }

// The move that was last suggested, and the latest reading that gave it.
pub data Memory { move: Suggestion, reading: Reading }

// The Suggestion in a case is the remembered one.
pub type Reply = plain(Advice) | withdrawn(Suggestion, fresh: Advice)

// Two readings may spell a server with different capitals.
fn has_server(reading: Reading, outlet: Text, server: Text) -> Bool {
  reading.get(outlet) is some(:powers(name, _)) and name.lower_ascii() == server.lower_ascii()
}

pub fn reply(layout: Layout, reading: Reading, least_gain: Amps, memory: Memory?) -> Reply {
  proved require outlet_map.has_one_spelling(layout), readings.has_one_spelling(reading)

  some(last) = memory else return :plain(advice.advise(layout, reading, least_gain))
  found = advice.survey(layout, reading) catch mismatch { return :plain(mismatch) }
  cord = last.move.cord
  if has_server(reading, cord.outlet.name, cord.server) {
    return repeat_or_withdraw(found, least_gain, last.move)
  }

  :plain(advice.suggest(found, least_gain))
}

fn repeat_or_withdraw(found: Survey, least_gain: Amps, last: Suggestion) -> Reply {
  fresh = advice.suggest(found, least_gain)
  again = judge_again(found, last) else return :withdrawn(last, fresh)
  if not again.risks.is_empty() and fresh is :move(other) and other.risks.is_empty() {
    return :withdrawn(last, fresh)
  }

  :plain(:move(again))
}

// The move between the same two outlets, if the rules still allow it. Only the outlets' names are
// taken from the last one, since the map may have changed.
fn judge_again(found: Survey, last: Suggestion) -> Suggestion? {
  move = Move {
    cord: try found.judge.hall.cords.find_where(cord => cord.outlet.name == last.cord.outlet.name),
    to: try found.free.first_where(outlet => outlet.name == last.to.name),
  }

  if found.judge.allows(move) { Suggestion.of(found, move) } else { none }
}

// The advice that's printed as part of this reply.
pub fn Reply.advice(self) -> Advice? {
  match self {
    :plain(given) | :withdrawn(_, given) => given
  }
}

// Any move that's printed is remembered, and only `no move` leaves nothing to follow.
pub fn remember(edit memory: Memory?, given: Reply, reading: Reading) {
  match given.advice() {
    some(:move(move)) => memory = Memory { move, reading }
    some(:no_move(_, _)) => memory = none
    else => {}
  }
}

pub fn Reply.describe(self) -> Text {
  match self {
    :plain(given) => given.describe()
    :withdrawn(last, fresh) =>
      "withdrawn: {last.cord.server} from {last.cord.outlet.name} to {last.to.name}; "
        + fresh.describe()
  }
}
