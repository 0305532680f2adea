// Puts replies and advice into the words that are printed.
import ./advice { Advice, Suggestion }
import ./follow { Reply }
import ./phases { PhaseCurrents }
import ./risks { Risk }
import ./wiring { Branch, Outlet }

pub fn of_reply(reply: Reply) -> Text {
  match reply {
    :plain(given) => of_advice(given)
    :repeat(move) => of_move(move)
    :withdrawn(last, fresh) =>
      "withdrawn: {last.cord.server} from {last.cord.outlet.name} to {last.to.name}; "
        + of_advice(fresh)
    :done(last, plugged, fresh) => {
      instead = if plugged.name == last.to.name { "" } else { ", not {last.to.name}" }
      "done: {last.cord.server} is in {plugged.name}{instead}; {of_advice(fresh)}"
    }
    :stop(last, plugged, overloaded) =>
      "stop: {last.cord.server} in {plugged.name} shares {plugged.branch.phase.label} "
        + "with another of its cords{any_warning(overloaded)}"
    :waiting(last, _, offer, overloaded) =>
      "waiting: {last.cord.server} is out of {last.cord.outlet.name}: "
        + "{where_to_plug(last, offer)}{any_warning(overloaded)}"
  }
}

pub fn of_advice(given: Advice) -> Text {
  match given {
    :move(move) => of_move(move)
    :no_move([], least_gain) if least_gain > 0 =>
      "no move: none gains {least_gain.text().without_trailing_zeros()} A within the rules"
    :no_move([], _) => "no move: none lowers a strip's highest phase within the rules"
    :no_move(overloaded, _) => "no move: {overload_warning(overloaded)}"
    :map_unavailable(reason) => "no advice: the outlet map is unavailable: {reason}"
    :bad_line(number, mistake) => "no advice: line {number} of the feed: {mistake.message}"
    :mismatch(:unknown_outlet(name)) => "no advice: outlet {name} isn't in the map"
    :mismatch(:missing_outlet(name)) => "no advice: outlet {name} isn't in the reading"
  }
}

fn of_move(move: Suggestion) -> Text {
  from = move.cord.outlet.branch.phase
  split = if move.is_split { ". This splits its cords, which are all on {from.label}" } else { "" }
  cautions = move.risks.map(risk => ". CAUTION: {caution(risk)}").join("")
  "move {move.cord.server} from {place(move.cord.outlet)} to {place(move.to)}: "
    + "strip {move.to.branch.strip} goes from {in_amps(move.now)} to {in_amps(move.after)}"
    + "{split}{cautions}"
}

fn caution(risk: Risk) -> Text {
  match risk {
    :powers_off => "this is its only cord, so it will lose power"
    :others_idle => "no other cord of it draws current, so it may lose power"
    :overloads(branch) => "while it's unplugged, {branch.describe()} may exceed its rating"
  }
}

fn where_to_plug(last: Suggestion, offer: Outlet?) -> Text {
  match offer {
    some(outlet) if outlet.name == last.cord.outlet.name => "plug it back into {place(outlet)}"
    some(outlet) => "plug it into {place(outlet)}"
    none => "neither {last.to.name} nor {last.cord.outlet.name} is safe"
  }
}

fn any_warning(overloaded: [Branch]) -> Text {
  if overloaded.is_empty() { "" } else { "; {overload_warning(overloaded)}" }
}

fn overload_warning(overloaded: [Branch]) -> Text {
  "OVER THE BREAKER RATING: {overloaded.map(branch => branch.describe()).join(", ")}"
}

fn place(outlet: Outlet) -> Text {
  "{outlet.name} (branch {outlet.branch.name}, {outlet.branch.phase.label})"
}

fn in_amps(currents: PhaseCurrents) -> Text {
  amps = currents / 1000
  [amps.l1, amps.l2, amps.l3].map(each => each.to_fixed(3).without_trailing_zeros()).join("/")
    + " A"
}
