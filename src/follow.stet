// Sees the last suggested move through, from one reading to the next, and watches a withdrawn one.
import ./advice { Advice, Suggestion }
import ./layouts { Layout }
import ./offers
import ./phases { Amps }
import ./readings { Reading }
import ./rules { Move }
import ./surveys { Survey, cords_of }
import ./tracking {
  Followed, cords_shown, has_phase_to_itself, has_server, is_in, shares_phase, shows_cord_out,
}
import ./wiring { Branch, Outlet }

// `watched` is the latest move that was withdrawn, since its cord may be pulled all the same.
pub data Memory { in_hand: Followed? = none, watched: Followed? = none }

// Which of the two remembered moves is meant.
pub type Role = in_hand | watched

// `plain` has what the reading would get without `--follow`, and `repeat` has the move in hand as
// this reading gives it. The Suggestion in any other case is the remembered one.
pub type Reply =
  | plain(Advice)
  | repeat(Suggestion)
  | withdrawn(Suggestion, fresh: Advice)
  | done(Suggestion, plugged: Outlet, fresh: Advice)
  | stop(Suggestion, plugged: Outlet, overloaded: List<Branch>)
  | waiting(Suggestion, Role, offer: Outlet?, overloaded: List<Branch>)

spec fn is_same_move(one: Suggestion, other: Suggestion) -> Bool {
  one.cord.server.lower_ascii() == other.cord.server.lower_ascii()
    and one.cord.outlet.name == other.cord.outlet.name
    and one.to.name == other.to.name
}

pub fn reply(layout: Layout, reading: Reading, least_gain: Amps, memory: Memory) -> Reply {
  proved require layouts.has_one_spelling(layout), readings.has_one_spelling(reading)

  // No move is suggested while either cord is out.
  claim if shows_cord_out(reading, memory.in_hand) or shows_cord_out(reading, memory.watched) {
    result.advice() is not some(:move(_))
  }

  // `waiting` is for the move in hand if its cord is out, and otherwise for the watched one.
  claim if result is :waiting(move, role, _, _) {
    followed = if role is :in_hand { memory.in_hand } else { memory.watched }
    (role is :in_hand) == shows_cord_out(reading, memory.in_hand)
      and shows_cord_out(reading, followed)
      and followed is some(last)
      and identical(last.move, move)
  }

  // Wherever a cord is sent, it neither joins another of its server's nor overloads a branch.
  claim if result is :waiting(move, _, some(outlet), _) {
    offers.can_take(layout, reading, outlet, move.cord)
  }

  // The watched move only takes over if its cord is out, and nothing else comes first.
  claim identical(result, {
    given = see_through(layout, reading, least_gain, memory.in_hand, :in_hand)
    comes_first =
      not surveys.matches(layout, reading) or given is :waiting(_, _, _, _) | :stop(_, _, _)
    if shows_cord_out(reading, memory.watched) and not comes_first {
      see_through(layout, reading, least_gain, memory.watched, :watched)
    } else {
      given
    }
  })

  given = see_through(layout, reading, least_gain, memory.in_hand, :in_hand)
  if given.advice() is some(:move(_) | :no_move(_, _))
      and memory.watched is some(watched)
      and watched.has_cord_out(reading) {
    return see_through(layout, reading, least_gain, memory.watched, :watched)
  }

  given
}

// The reply if this were the only move to follow.
fn see_through(
  layout: Layout,
  reading: Reading,
  least_gain: Amps,
  followed: Followed?,
  role: Role,
) -> Reply {
  proved require layouts.has_one_spelling(layout), readings.has_one_spelling(reading)
  claim (result is :plain(_)) == (followed is none or not surveys.matches(layout, reading))

  // All advice that isn't a repeat is what the reading would get without `--follow`.
  claim if result is :plain(fresh) | :withdrawn(_, fresh) | :done(_, _, fresh) {
    identical(fresh, advice.advise(layout, reading, least_gain))
  }

  // A repeat is the same move, and keeps all the rules on this reading and this map.
  claim if result is :repeat(again) {
    followed is some(last) and is_same_move(again, last.move) and again.is_sound(layout, reading)
  }

  // `waiting` has no advice in it, so no move is suggested while the cord is out.
  claim if surveys.matches(layout, reading) {
    (result is :waiting(_, _, _, _)) == shows_cord_out(reading, followed)
  }

  claim if result is :waiting(move, its_role, offer, _) {
    followed is some(last)
      and identical(last.move, move)
      and its_role == role
      and offers.is_best_offer(layout, reading, move, offer)
  }

  claim if result is :done(move, plugged, _) | :stop(move, plugged, _) {
    followed is some(last)
      and identical(last.move, move)
      and layout.get(plugged.name) == plugged.branch
      and is_in(reading, move.cord.server, plugged.name)
      and (result is :done(_, _, _))
        == has_phase_to_itself(layout, reading, move.cord.server, plugged)
  }

  claim if result is :waiting(_, _, _, overloaded) | :stop(_, _, overloaded) {
    wiring.are_the_overloaded(overloaded, cords_of(layout, reading))
  }

  some(last) = followed else return :plain(advice.advise(layout, reading, least_gain))
  found = surveys.survey(layout, reading) catch mismatch { return :plain(:mismatch(mismatch)) }
  cord = last.move.cord
  if has_server(reading, cord.outlet.name, cord.server) {
    return repeat_or_withdraw(found, least_gain, last.move)
  }

  if last.has_cord_out(reading) {
    offer = offers.offer(layout, reading, found, last.move)
    return :waiting(last.move, role, offer, found.judge.overloaded)
  }

  plugged = last.new_outlet(layout, reading)
  if shares_phase(layout, reading, cord.server, plugged) {
    :stop(last.move, plugged, found.judge.overloaded)
  } else {
    :done(last.move, plugged, advice.suggest(found, least_gain))
  }
}

fn repeat_or_withdraw(found: Survey, least_gain: Amps, last: Suggestion) -> Reply {
  proved require found.supplies.is_of(found.judge.hall.cords)

  fresh = advice.suggest(found, least_gain)
  again = judge_again(found, last) else return :withdrawn(last, fresh)
  if not again.risks.is_empty() and fresh is :move(other) and other.risks.is_empty() {
    return :withdrawn(last, fresh)
  }

  :repeat(again)
}

// The move between the same two outlets, if the rules still allow it. Only the outlets' names are
// taken from the last one, since the map may have changed.
fn judge_again(found: Survey, last: Suggestion) -> Suggestion? {
  proved require found.supplies.is_of(found.judge.hall.cords)

  move = Move {
    cord: try found.judge.hall.cords.find_where(cord => cord.outlet.name == last.cord.outlet.name),
    to: try found.free.first_where(outlet => outlet.name == last.to.name),
  }

  if found.judge.allows(move) { Suggestion.of(found, move) } else { none }
}

// The advice that's printed as part of this reply.
fn Reply.advice(self) -> Advice? {
  match self {
    :plain(given) | :withdrawn(_, given) | :done(_, _, given) => given
    :repeat(move) => :move(move)
    :stop(_, _, _) | :waiting(_, _, _, _) => none
  }
}

// This reading, unless the remembered one showed the move's server with more cords.
spec fn fuller(in_hand: Followed?, reading: Reading) -> Reading {
  some(last) = in_hand else return reading
  server = last.move.cord.server
  if cords_shown(last.fullest, server) > cords_shown(reading, server) {
    last.fullest
  } else {
    reading
  }
}

pub fn remember(edit memory: Memory, given: Reply, reading: Reading) {
  // The watched move replaces the one in hand once it's waited for.
  spec is_taken_up = given is :waiting(_, :watched, _, _)
  spec latest = if given is :withdrawn(_, _) { old memory.in_hand } else { old memory.watched }
  spec is_suggested_again =
    given.advice() is some(:move(move)) and latest?.move.cord.outlet.name == move.cord.outlet.name

  claim if is_taken_up or given is :done(_, _, _) or is_suggested_again {
    memory.watched is none
  } else {
    identical(memory.watched, latest)
  }

  // Any move that's printed is in hand, and only `no move` leaves none.
  claim match given {
    :repeat(move) => memory.in_hand is some(now)
      and identical(now.move, move)
      and identical(now.fullest, fuller(old memory.in_hand, reading))
    :plain(:move(move)) | :withdrawn(_, :move(move)) | :done(_, _, :move(move)) =>
      memory.in_hand is some(now) and identical(now.move, move) and identical(now.fullest, reading)
    :plain(:no_move(_, _)) | :withdrawn(_, :no_move(_, _)) | :done(_, _, :no_move(_, _)) =>
      memory.in_hand is none
    else =>
      identical(memory.in_hand, if is_taken_up { old memory.watched } else { old memory.in_hand })
  }

  match given {
    :withdrawn(_, _) => memory.watched = memory.in_hand
    :done(_, _, _) => memory.watched = none
    :waiting(_, :watched, _, _) => memory.in_hand = memory.watched.take()
    else => {}
  }

  match given.advice() {
    some(:move(move)) => {
      if memory.watched?.move.cord.outlet.name == move.cord.outlet.name { memory.watched = none }

      if given is :repeat(_)
          and edit memory.in_hand is some(last)
          and last.has_lost_a_cord(reading) {
        last.move = move
      } else {
        memory.in_hand = Followed { move, fullest: reading }
      }
    }
    some(:no_move(_, _)) => memory.in_hand = none
    else => {}
  }
}
