// Sees the last suggested move through, from one reading to the next, and watches a withdrawn one.
import ./advice { Advice, Suggestion }
import ./offers
import ./outlet_map { Layout }
import ./phases { Amps }
import ./readings { Reading }
import ./rules { Move }
import ./surveys { Survey, cords_of }
import ./tracking {
  Followed, cords_shown, has_phase_to_itself, has_server, is_in, shares_phase, shows_cord_out,
}
import ./wiring { Branch, Outlet }

// `watched` is the latest move that was withdrawn, since its cord may be pulled all the same.
pub data Memory { in_hand: Followed? = none, watched: Followed? = none }

// The Suggestion in a case is the remembered one.
pub type Reply =
  | plain(Advice)
  | withdrawn(Suggestion, fresh: Advice)
  | done(Suggestion, plugged: Outlet, fresh: Advice)
  | stop(Suggestion, plugged: Outlet, overloaded: List<Branch>)
  | waiting(Suggestion, safe: Outlet?, overloaded: List<Branch>)

spec fn is_same_move(one: Suggestion, other: Suggestion) -> Bool {
  one.cord.server.lower_ascii() == other.cord.server.lower_ascii()
    and one.cord.outlet.name == other.cord.outlet.name
    and one.to.name == other.to.name
}

pub fn reply(layout: Layout, reading: Reading, least_gain: Amps, memory: Memory) -> Reply {
  proved require outlet_map.has_one_spelling(layout), readings.has_one_spelling(reading)

  // No move is suggested while either cord is out.
  claim if shows_cord_out(reading, memory.in_hand) or shows_cord_out(reading, memory.watched) {
    result.advice() is not some(:move(_))
  }

  // A cord that's being waited for belongs to the move that `remember` then has in hand.
  claim if result is :waiting(move, _, _) {
    followed = if shows_cord_out(reading, memory.in_hand) { memory.in_hand } else { memory.watched }
    followed is some(last) and identical(last.move, move) and shows_cord_out(reading, last)
  }

  // Wherever a cord is sent, it neither joins another of its server's nor overloads a branch.
  claim if result is :waiting(move, some(outlet), _) {
    offers.can_take(layout, reading, outlet, move.cord)
  }

  // The watched move only takes over if its cord is out, and nothing else comes first.
  claim identical(result, {
    given = see_through(layout, reading, least_gain, memory.in_hand)
    comes_first =
      not surveys.matches(layout, reading) or given is :waiting(_, _, _) | :stop(_, _, _)
    if shows_cord_out(reading, memory.watched) and not comes_first {
      see_through(layout, reading, least_gain, memory.watched)
    } else {
      given
    }
  })

  given = see_through(layout, reading, least_gain, memory.in_hand)
  if given.advice() is some(:move(_) | :no_move(_, _))
      and memory.watched is some(watched)
      and watched.has_cord_out(reading) {
    return see_through(layout, reading, least_gain, memory.watched)
  }

  given
}

// The reply if this were the only move to follow.
fn see_through(layout: Layout, reading: Reading, least_gain: Amps, followed: Followed?) -> Reply {
  proved require outlet_map.has_one_spelling(layout), readings.has_one_spelling(reading)

  // All advice that isn't a repeat is what the reading would get without `--follow`.
  claim if followed is none or not surveys.matches(layout, reading) {
    result is :plain(given) and identical(given, advice.advise(layout, reading, least_gain))
  }

  claim if result is :withdrawn(_, fresh) | :done(_, _, fresh) {
    identical(fresh, advice.advise(layout, reading, least_gain))
  }

  // A repeat is the same move, and keeps all the rules on this reading and this map.
  claim if followed is some(last) and surveys.matches(layout, reading) and result is :plain(given) {
    given is :move(again) and is_same_move(again, last.move) and again.is_sound(layout, reading)
  }

  // `waiting` has no advice in it, so no move is suggested while the cord is out.
  claim if followed is some(last) and surveys.matches(layout, reading) {
    (result is :waiting(_, _, _)) == shows_cord_out(reading, last)
  }

  claim if result is :waiting(move, safe, _) {
    followed is some(last)
      and identical(last.move, move)
      and offers.is_best_offer(layout, reading, move, safe)
  }

  claim if result is :done(move, plugged, _) | :stop(move, plugged, _) {
    followed is some(last)
      and identical(last.move, move)
      and layout.get(plugged.name) == plugged.branch
      and is_in(reading, move.cord.server, plugged.name)
      and (result is :done(_, _, _))
        == has_phase_to_itself(layout, reading, move.cord.server, plugged)
  }

  claim if result is :waiting(_, _, overloaded) | :stop(_, _, overloaded) {
    wiring.are_the_overloaded(overloaded, cords_of(layout, reading))
  }

  some(last) = followed else return :plain(advice.advise(layout, reading, least_gain))
  found = surveys.survey(layout, reading) catch mismatch { return :plain(:mismatch(mismatch)) }
  cord = last.move.cord
  if has_server(reading, cord.outlet.name, cord.server) {
    return repeat_or_withdraw(found, least_gain, last.move)
  }

  if last.has_cord_out(reading) {
    safe = offers.offer(layout, reading, found, last.move)
    return :waiting(last.move, safe, found.judge.overloaded)
  }

  plugged = last.new_outlet(layout, reading)
  if shares_phase(layout, reading, cord.server, plugged) {
    :stop(last.move, plugged, found.judge.overloaded)
  } else {
    :done(last.move, plugged, advice.suggest(found, least_gain))
  }
}

fn repeat_or_withdraw(found: Survey, least_gain: Amps, last: Suggestion) -> Reply {
  proved require found.supplies.is_of(found.judge.hall.cords)

  fresh = advice.suggest(found, least_gain)
  again = judge_again(found, last) else return :withdrawn(last, fresh)
  if not again.risks.is_empty() and fresh is :move(other) and other.risks.is_empty() {
    return :withdrawn(last, fresh)
  }

  :plain(:move(again))
}

// The move between the same two outlets, if the rules still allow it. Only the outlets' names are
// taken from the last one, since the map may have changed.
fn judge_again(found: Survey, last: Suggestion) -> Suggestion? {
  proved require found.supplies.is_of(found.judge.hall.cords)

  move = Move {
    cord: try found.judge.hall.cords.find_where(cord => cord.outlet.name == last.cord.outlet.name),
    to: try found.free.first_where(outlet => outlet.name == last.to.name),
  }

  if found.judge.allows(move) { Suggestion.of(found, move) } else { none }
}

// The advice that's printed as part of this reply.
fn Reply.advice(self) -> Advice? {
  match self {
    :plain(given) | :withdrawn(_, given) | :done(_, _, given) => given
    :stop(_, _, _) | :waiting(_, _, _) => none
  }
}

// This reading, unless the remembered one showed the move's server with more cords.
spec fn fuller(in_hand: Followed?, reading: Reading) -> Reading {
  some(last) = in_hand else return reading
  server = last.move.cord.server
  if cords_shown(last.fullest, server) > cords_shown(reading, server) {
    last.fullest
  } else {
    reading
  }
}

pub fn remember(edit memory: Memory, given: Reply, reading: Reading) {
  // A `waiting` that isn't for the move in hand is for the watched one, which replaces it.
  spec is_taken_up = given is :waiting(_, _, _) and not shows_cord_out(reading, old memory.in_hand)
  spec latest = if given is :withdrawn(_, _) { old memory.in_hand } else { old memory.watched }
  spec is_suggested_again =
    given.advice() is some(:move(move)) and latest?.move.cord.outlet.name == move.cord.outlet.name

  claim if is_taken_up or given is :done(_, _, _) or is_suggested_again {
    memory.watched is none
  } else {
    identical(memory.watched, latest)
  }

  // Any move that's printed is in hand, and only `no move` leaves none.
  claim match given {
    :plain(:move(move)) => memory.in_hand is some(now)
      and identical(now.move, move)
      and identical(now.fullest, fuller(old memory.in_hand, reading))
    :withdrawn(_, :move(move)) | :done(_, _, :move(move)) =>
      memory.in_hand is some(now) and identical(now.move, move) and identical(now.fullest, reading)
    :plain(:no_move(_, _)) | :withdrawn(_, :no_move(_, _)) | :done(_, _, :no_move(_, _)) =>
      memory.in_hand is none
    else =>
      identical(memory.in_hand, if is_taken_up { old memory.watched } else { old memory.in_hand })
  }

  match given {
    :withdrawn(_, _) => memory.watched = memory.in_hand
    :done(_, _, _) => memory.watched = none
    :waiting(_, _, _) if not (memory.in_hand is some(last) and last.has_cord_out(reading)) =>
      memory.in_hand = memory.watched.take()
    else => {}
  }

  match given.advice() {
    some(:move(move)) => {
      if memory.watched?.move.cord.outlet.name == move.cord.outlet.name { memory.watched = none }

      // While a move is in hand, a plain one is its repeat.
      if given is :plain(_)
          and edit memory.in_hand is some(last)
          and last.has_lost_a_cord(reading) {
        last.move = move
      } else {
        memory.in_hand = Followed { move, fullest: reading }
      }
    }
    some(:no_move(_, _)) => memory.in_hand = none
    else => {}
  }
}
