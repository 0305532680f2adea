// Sees the last suggested move through, from one reading to the next.
import ./advice { Advice, Suggestion, Survey }
import ./outlet_map { Layout }
import ./phases { Amps }
import ./readings { Reading, Usage }
import ./rules { Move }
import ./wiring { Branch, Outlet }

// The move that was last suggested, and the latest reading that gave it.
pub data Memory { move: Suggestion, reading: Reading }

// The Suggestion in a case is the remembered one.
pub type Reply =
  | plain(Advice)
  | withdrawn(Suggestion, fresh: Advice)
  | done(Suggestion, plugged: Outlet, fresh: Advice)
  | stop(Suggestion, plugged: Outlet, overloaded: List<Branch>)
  | waiting(Suggestion, safe: Outlet?, overloaded: List<Branch>)

// Two readings may spell a server with different capitals.
fn is_server(usage: Usage, server: Text) -> Bool {
  usage is :powers(name, _) and name.lower_ascii() == server.lower_ascii()
}

fn has_server(reading: Reading, outlet: Text, server: Text) -> Bool {
  reading.get(outlet) is some(usage) and is_server(usage, server)
}

fn cord_count(reading: Reading, server: Text) -> Int {
  reading.count((_, usage) => is_server(usage, server))
}

// The outlets that have this server, in the map's order.
fn outlets_of(layout: Layout, reading: Reading, server: Text) -> List<Outlet> {
  var outlets = List<Outlet>()
  for name, branch in layout {
    if has_server(reading, name, server) { outlets.push(Outlet { name, branch }) }
  }

  outlets
}

pub fn reply(layout: Layout, reading: Reading, least_gain: Amps, memory: Memory?) -> Reply {
  proved require outlet_map.has_one_spelling(layout), readings.has_one_spelling(reading)

  some(last) = memory else return :plain(advice.advise(layout, reading, least_gain))
  found = advice.survey(layout, reading) catch mismatch { return :plain(mismatch) }
  cord = last.move.cord
  if has_server(reading, cord.outlet.name, cord.server) {
    return repeat_or_withdraw(found, least_gain, last.move)
  }

  outlets = outlets_of(layout, reading, cord.server)
  plugged = new_outlet(reading, outlets, last) else {
    safe = safe_outlet(found, outlets, last.move.to, cord.current)
      else safe_outlet(found, outlets, cord.outlet, cord.current)
    return :waiting(last.move, safe, found.judge.overloaded)
  }

  if outlets.any(other => other != plugged and other.branch.phase == plugged.branch.phase) {
    :stop(last.move, plugged, found.judge.overloaded)
  } else {
    :done(last.move, plugged, advice.suggest(found, least_gain))
  }
}

// Which of its server's outlets a cord has gone to, once it has left its old one. None if it's out.
fn new_outlet(reading: Reading, outlets: [Outlet], last: Memory) -> Outlet? {
  server = last.move.cord.server
  if outlets.first_where(outlet => outlet.name == last.move.to.name) is some(asked) { return asked }
  if cord_count(reading, server) < cord_count(last.reading, server) { return none }

  outlets.first_where(outlet => not has_server(last.reading, outlet.name, server))
    else panic("the server has left one outlet and has no fewer cords, so it has a new one")
}

// The outlet as the map now has it, if it's safe for a cord whose server is still in `others`.
fn safe_outlet(found: Survey, others: [Outlet], was: Outlet, current: Amps) -> Outlet? {
  outlet = try found.free.first_where(free => free.name == was.name)
  branch = outlet.branch
  is_safe = branch.strip == was.branch.strip
    and branch.phase == was.branch.phase
    and others.all(other => other.branch.phase != branch.phase)
    and found.judge.hall.load(branch) + current.units <= branch.rating.units
  if is_safe { outlet } else { none }
}

fn repeat_or_withdraw(found: Survey, least_gain: Amps, last: Suggestion) -> Reply {
  fresh = advice.suggest(found, least_gain)
  again = judge_again(found, last) else return :withdrawn(last, fresh)
  if not again.risks.is_empty() and fresh is :move(other) and other.risks.is_empty() {
    return :withdrawn(last, fresh)
  }

  :plain(:move(again))
}

// The move between the same two outlets, if the rules still allow it. Only the outlets' names are
// taken from the last one, since the map may have changed.
fn judge_again(found: Survey, last: Suggestion) -> Suggestion? {
  move = Move {
    cord: try found.judge.hall.cords.find_where(cord => cord.outlet.name == last.cord.outlet.name),
    to: try found.free.first_where(outlet => outlet.name == last.to.name),
  }

  if found.judge.allows(move) { Suggestion.of(found, move) } else { none }
}

// The advice that's printed as part of this reply.
pub fn Reply.advice(self) -> Advice? {
  match self {
    :plain(given) | :withdrawn(_, given) | :done(_, _, given) => given
    :stop(_, _, _) | :waiting(_, _, _) => none
  }
}

// Any move that's printed is remembered, and only `no move` leaves nothing to follow.
pub fn remember(edit memory: Memory?, given: Reply, reading: Reading) {
  match given.advice() {
    some(:move(move)) => memory = Memory { move, reading }
    some(:no_move(_, _)) => memory = none
    else => {}
  }
}

pub fn Reply.describe(self) -> Text {
  match self {
    :plain(given) => given.describe()
    :withdrawn(last, fresh) =>
      "withdrawn: {last.cord.server} from {last.cord.outlet.name} to {last.to.name}; "
        + fresh.describe()
    :done(last, plugged, fresh) => {
      instead = if plugged.name == last.to.name { "" } else { ", not {last.to.name}" }
      "done: {last.cord.server} is in {plugged.name}{instead}; {fresh.describe()}"
    }
    :stop(last, plugged, overloaded) =>
      "stop: {last.cord.server} in {plugged.name} shares {plugged.branch.phase.label} "
        + "with another of its cords{any_warning(overloaded)}"
    :waiting(last, safe, overloaded) =>
      "waiting: {last.cord.server} is out of {last.cord.outlet.name}: "
        + "{where_to_plug(last, safe)}{any_warning(overloaded)}"
  }
}

fn where_to_plug(last: Suggestion, safe: Outlet?) -> Text {
  match safe {
    some(outlet) if outlet.name == last.to.name => "plug it into {advice.place(outlet)}"
    some(outlet) => "plug it back into {advice.place(outlet)}"
    none => "neither {last.to.name} nor {last.cord.outlet.name} is safe"
  }
}

fn any_warning(overloaded: [Branch]) -> Text {
  if overloaded.is_empty() { "" } else { "; {advice.overload_warning(overloaded)}" }
}
