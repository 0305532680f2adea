// Decides whether a move may be suggested.
import ./phases { Amps, Phase, PhaseCurrents }
import ./wiring { Branch, Cord, Outlet, Wiring, branch_load, cords_on, phase_load }

// `cord` is a position in the wiring's cords.
pub data Move { cord: Size, to: Outlet }

// The cords as they'd be once a technician has made the move.
pub spec fn moved(cords: [Cord], move: Move) -> [Cord] {
  cords.with_item_at(move.cord, Cord { ..cords[move.cord], outlet: move.to })
}

pub spec fn peak(cords: [Cord], strip: Text) -> Int {
  max(
    phase_load(cords, strip, :l1),
    max(phase_load(cords, strip, :l2), phase_load(cords, strip, :l3)),
  )
}

// The spec's rules, in terms of the hall before and after the move.
pub spec fn keeps_rules(cords: [Cord], move: Move) -> Bool {
  if move.cord >= cords.size { return false }
  cord = cords[move.cord]
  strip = cord.outlet.branch.strip
  after = moved(cords, move)

  move.to.branch.strip == strip
    and peak(after, strip) < peak(cords, strip)
    and cords_on(after, cord.server, move.to.branch.phase) == 1
    and every branch: Branch { branch_load(after, branch) <= branch.rating.units }
}

spec fn higher_load(cords: [Cord], strip: Text, a: Phase, b: Phase) -> Int {
  max(phase_load(cords, strip, a), phase_load(cords, strip, b))
}

// How many milliamps the move takes off the higher of the two phases that it touches.
spec fn gain(cords: [Cord], move: Move) -> Int {
  if move.cord >= cords.size { return 0 }
  strip = move.to.branch.strip
  from = cords[move.cord].outlet.branch.phase
  to = move.to.branch.phase
  higher_load(cords, strip, from, to) - higher_load(moved(cords, move), strip, from, to)
}

// The rules allow it, and either it gains enough or some branch is over its rating.
pub spec fn is_worth_making(cords: [Cord], move: Move, least_gain: Amps) -> Bool {
  keeps_rules(cords, move)
    and (gain(cords, move) >= least_gain.units
      or any branch: Branch { branch_load(cords, branch) > branch.rating.units })
}

// Its server's cords are all on one phase, and it takes one of them to another.
pub spec fn is_split(cords: [Cord], move: Move) -> Bool {
  if move.cord >= cords.size { return false }
  from = cords[move.cord].outlet.branch.phase
  wiring.are_all_on(cords, cords[move.cord].server, from) and move.to.branch.phase != from
}

// Judges moves in one wiring, each in a few lookups.
pub type Judge { pub readonly hall: Wiring, pub readonly overloaded: List<Branch> }
  claim wiring.are_the_overloaded(@overloaded, @hall.cords)

pub fn Judge.new(take hall: Wiring) -> Judge {
  claim result.hall.cords == hall.cords

  overloaded = hall.overloaded()
  Judge { hall, overloaded }
}

pub fn Judge.allows(self, move: Move) -> Bool {
  require move.cord < @hall.cords.size
  claim result == keeps_rules(@hall.cords, move)

  cord = @hall.cords[move.cord]
  move.to.branch.strip == cord.outlet.branch.strip
    and @lowers_peak(move)
    and not @hall.has_cord_on(cord.server, move.to.branch.phase)
    and @keeps_ratings(move)
}

pub fn Judge.recommends(self, move: Move, least_gain: Amps) -> Bool {
  require move.cord < @hall.cords.size
  claim result == is_worth_making(@hall.cords, move, least_gain)

  prove if @overloaded.first() is some(branch) {
    branch_load(@hall.cords, branch) > branch.rating.units
  }

  @allows(move) and (least_gain == 0 or not @overloaded.is_empty() or @gains(move, least_gain))
}

// Whether the move would split its server's cords, allowed or not.
pub fn Judge.splits(self, move: Move) -> Bool {
  require move.cord < @hall.cords.size
  claim result == is_split(@hall.cords, move)

  cord = @hall.cords[move.cord]
  from = cord.outlet.branch.phase
  move.to.branch.phase != from and @hall.has_all_cords_on(cord.server, from)
}

fn Judge.gains(self, move: Move, least_gain: Amps) -> Bool {
  require move.cord < @hall.cords.size
  require move.to.branch.strip == @hall.cords[move.cord].outlet.branch.strip
  claim result == (gain(@hall.cords, move) >= least_gain.units)

  from = @hall.cords[move.cord].outlet.branch.phase
  to = move.to.branch.phase
  now = @hall.currents(move.to.branch.strip)
  after = currents_after(@hall, move)
  spec was = higher_load(@hall.cords, move.to.branch.strip, from, to)
  spec will_be = higher_load(moved(@hall.cords, move), move.to.branch.strip, from, to)
  proof higher_is_exact(now, @hall.cords, move.to.branch.strip, from, to)
  proof higher_is_exact(after, moved(@hall.cords, move), move.to.branch.strip, from, to)
  proof phases.subtracting_is_exact(was, will_be)
  max(now.on(from), now.on(to)) - max(after.on(from), after.on(to)) >= F64(least_gain.units)
}

proof fn higher_is_exact(currents: PhaseCurrents, cords: [Cord], strip: Text, a: Phase, b: Phase) {
  require cords.size <= wiring.max_cords
  require every phase: Phase { currents.on(phase) == F64(phase_load(cords, strip, phase)) }
  claim 0 <= higher_load(cords, strip, a, b) <= 1_000_000 * wiring.max_cords
  claim max(currents.on(a), currents.on(b)) == F64(higher_load(cords, strip, a, b))
}

fn Judge.lowers_peak(self, move: Move) -> Bool {
  require move.cord < @hall.cords.size
  require move.to.branch.strip == @hall.cords[move.cord].outlet.branch.strip
  claim result
    == (peak(moved(@hall.cords, move), move.to.branch.strip)
      < peak(@hall.cords, move.to.branch.strip))

  strip = move.to.branch.strip
  now = @hall.currents(strip)
  after = currents_after(@hall, move)
  proof highest_is_peak(now, @hall.cords, strip)
  proof highest_is_peak(after, moved(@hall.cords, move), strip)
  after.highest() < now.highest()
}

fn Judge.keeps_ratings(self, move: Move) -> Bool {
  require move.cord < @hall.cords.size
  claim result == every branch: Branch {
    branch_load(moved(@hall.cords, move), branch) <= branch.rating.units
  }

  // Any other branch is within its rating now, and gains nothing.
  fits_after(@hall, move, move.to.branch)
    and @overloaded.all(branch => fits_after(@hall, move, branch))
}

fn fits_after(hall: Wiring, move: Move, branch: Branch) -> Bool {
  require move.cord < hall.cords.size
  claim result == (branch_load(moved(hall.cords, move), branch) <= branch.rating.units)

  cord = hall.cords[move.cord]
  lost = if branch == cord.outlet.branch { cord.current.units } else { 0 }
  gained = if branch == move.to.branch { cord.current.units } else { 0 }
  hall.load(branch) - lost + gained <= branch.rating.units
}

// The currents of the move's strip once it's made.
pub fn currents_after(hall: Wiring, move: Move) -> PhaseCurrents {
  require move.cord < hall.cords.size
  require move.to.branch.strip == hall.cords[move.cord].outlet.branch.strip
  claim every phase: Phase {
    result.on(phase) == F64(phase_load(moved(hall.cords, move), move.to.branch.strip, phase))
  }

  cord = hall.cords[move.cord]
  strip = move.to.branch.strip
  from = cord.outlet.branch.phase
  to = move.to.branch.phase
  proof wiring.loads_are_bounded(hall.cords, strip)
  proof wiring.loads_are_bounded(hall.cords.without(move.cord), strip)
  prove every phase: Phase {
    phase_load(moved(hall.cords, move), strip, phase)
      == phase_load(hall.cords, strip, phase)
        - (if phase == from { cord.current.units } else { 0 })
        + (if phase == to { cord.current.units } else { 0 })
  }

  unplugged = hall.currents(strip) - PhaseCurrents.only(from, cord.current)
  proof phases.subtracting_is_exact(phase_load(hall.cords, strip, from), cord.current.units)
  prove every phase: Phase {
    unplugged.on(phase) == F64(phase_load(hall.cords.without(move.cord), strip, phase))
  } by {
    cases phase
  }

  plugged = unplugged + PhaseCurrents.only(to, cord.current)
  proof phases.adding_is_exact(
    phase_load(hall.cords.without(move.cord), strip, to),
    cord.current.units,
  )
  prove every phase: Phase {
    plugged.on(phase) == F64(phase_load(moved(hall.cords, move), strip, phase))
  } by {
    cases phase
  }

  plugged
}

proof fn highest_is_peak(currents: PhaseCurrents, cords: [Cord], strip: Text) {
  require cords.size <= wiring.max_cords
  require every phase: Phase { currents.on(phase) == F64(phase_load(cords, strip, phase)) }
  claim 0 <= peak(cords, strip) <= 1_000_000 * wiring.max_cords
  claim currents.highest() == F64(peak(cords, strip))
}

spec fn total(cords: [Cord], strip: Text) -> Int {
  phase_load(cords, strip, :l1) + phase_load(cords, strip, :l2) + phase_load(cords, strip, :l3)
}

pub proof fn no_current_is_gained_or_lost(cords: [Cord], move: Move, strip: Text) {
  require keeps_rules(cords, move)
  claim total(moved(cords, move), strip) == total(cords, strip)
}

// The server has cords on two or more phases. That doesn't promise power if one phase fails, since
// another cord's supply may be dead, or its breaker may have no room.
spec fn is_on_several_phases(cords: [Cord], server: Text) -> Bool {
  l1 = cords_on(cords, server, :l1)
  l2 = cords_on(cords, server, :l2)
  l3 = cords_on(cords, server, :l3)
  l1 + l2 > 0 and l1 + l3 > 0 and l2 + l3 > 0
}

pub proof fn no_server_ends_up_on_one_phase(cords: [Cord], move: Move, server: Text) {
  require keeps_rules(cords, move), is_on_several_phases(cords, server)
  claim is_on_several_phases(moved(cords, move), server)
}

// A move is a split just if it takes its server from one phase to several.
pub proof fn a_split_spreads_its_server(cords: [Cord], move: Move) {
  require keeps_rules(cords, move)

  spec server = cords[move.cord].server
  claim is_split(cords, move)
    == (not is_on_several_phases(cords, server)
      and is_on_several_phases(moved(cords, move), server))
}

pub proof fn no_strip_is_worse_off(cords: [Cord], move: Move, strip: Text) {
  require keeps_rules(cords, move)
  claim peak(moved(cords, move), strip) <= peak(cords, strip)
}

pub proof fn a_least_gain_of_zero_changes_nothing(cords: [Cord], move: Move) {
  claim is_worth_making(cords, move, 0) == keeps_rules(cords, move)
}

pub proof fn only_the_branch_matters(
  cords: [Cord],
  cord: Size,
  one: Outlet,
  other: Outlet,
  least_gain: Amps,
) {
  require one.branch == other.branch
  claim keeps_rules(cords, Move { cord, to: one }) == keeps_rules(cords, Move { cord, to: other })
  claim is_worth_making(cords, Move { cord, to: one }, least_gain)
    == is_worth_making(cords, Move { cord, to: other }, least_gain)
}
