// Works out the advice for a layout and a reading.
import ./outlet_map { Layout }
import ./phases { Amps, PhaseCurrents }
import ./readings { Mistake, Reading, Usage }
import ./risks { Risk }
import ./rules { Move }
import ./search
import ./surveys { Mismatch, Survey, cords_in, cords_of, is_free, matches }
import ./wiring { Branch, Cord, Outlet, branch_load, phase_load }

// `now` and `after` are the currents of the cord's strip.
pub data Suggestion {
  cord: Cord,
  to: Outlet,
  now: PhaseCurrents,
  after: PhaseCurrents,
  is_split: Bool,
  risks: List<Risk>,
}

pub type Advice =
  | move(Suggestion)
  | no_move(overloaded: List<Branch>, least_gain: Amps)
  | map_unavailable(reason: Text)
  | bad_line(number: Int, Mistake)
  | mismatch(Mismatch)

// It moves one of these cords by the rules, and shows the strip's true currents before and after.
// It says that it's a split just if it is one.
pub spec fn Suggestion.is_right_for(self, cords: [Cord]) -> Bool {
  any at in 0..cords.size {
    move = Move { cord: at, to: @to }
    cords[at] == @cord
      and rules.keeps_rules(cords, move)
      and @is_split == rules.is_split(cords, move)
      and are_currents_of(@now, cords, @to.branch.strip)
      and are_currents_of(@after, rules.moved(cords, move), @to.branch.strip)
  }
}

pub spec fn Suggestion.is_worth_making(self, cords: [Cord], least_gain: Amps) -> Bool {
  any at in 0..cords.size {
    cords[at] == @cord and rules.is_worth_making(cords, Move { cord: at, to: @to }, least_gain)
  }
}

// This names the fields that are printed, and doesn't trust `PhaseCurrents.on` to pick them.
spec fn are_currents_of(shown: PhaseCurrents, cords: [Cord], strip: Text) -> Bool {
  shown.l1 == F64(phase_load(cords, strip, :l1))
    and shown.l2 == F64(phase_load(cords, strip, :l2))
    and shown.l3 == F64(phase_load(cords, strip, :l3))
}

pub spec fn Suggestion.is_split_with_no_caution(self) -> Bool { @is_split and @risks.is_empty() }

pub spec fn Suggestion.warns_of_power(self) -> Bool {
  @risks.has(:powers_off) or @risks.has(:others_idle)
}

// The reading shows this cord's server drawing current from another outlet.
pub spec fn has_other_power(reading: Reading, cord: Cord) -> Bool {
  any outlet, usage in reading {
    outlet != cord.outlet.name
      and usage is :powers(server, current)
      and server == cord.server
      and current > 0
  }
}

pub fn advise(layout: Layout, reading: Reading, least_gain: Amps) -> Advice {
  // Names are compared exactly from here on.
  proved require outlet_map.has_one_spelling(layout), readings.has_one_spelling(reading)
  claim (result is :move(_) | :no_move(_, _)) == matches(layout, reading)
  claim if result is :move(suggestion) {
    suggestion.is_right_for(cords_of(layout, reading)) and is_free(layout, reading, suggestion.to)
  }

  claim if result is :move(suggestion) {
    suggestion.warns_of_power() == not has_other_power(reading, suggestion.cord)
  }

  claim if result is :move(suggestion) {
    suggestion.risks.is_empty() == risks.has_no_risk(cords_of(layout, reading), suggestion.cord)
  }

  claim if result is :move(suggestion) {
    suggestion.is_worth_making(cords_of(layout, reading), least_gain)
      or suggestion.is_split_with_no_caution()
  }

  // No split without a caution is passed by, except for another.
  claim if matches(layout, reading) {
    (result is :move(suggestion) and suggestion.is_split_with_no_caution()) or every move: Move {
      not (search.is_preferred(cords_of(layout, reading), move)
        and is_free(layout, reading, move.to))
    }
  }

  claim if result is :no_move(_, _) {
    every move: Move {
      not (rules.is_worth_making(cords_of(layout, reading), move, least_gain)
        and is_free(layout, reading, move.to))
    }
  }

  claim if result is :no_move(overloaded, _) {
    every branch: Branch {
      overloaded.has(branch)
        == (branch_load(cords_of(layout, reading), branch) > branch.rating.units)
    }
  }

  found = surveys.survey(layout, reading) catch mismatch { return :mismatch(mismatch) }
  proof backups_are_in_the_reading(layout, reading)
  suggest(found, least_gain)
}

// A server draws more than one of its cords does just when another of its outlets shows a current.
pub proof fn backups_are_in_the_reading(layout: Layout, reading: Reading) {
  require matches(layout, reading)

  spec cords = cords_of(layout, reading)
  claim every cord in cords {
    risks.has_backup(cords, cord) == has_other_power(reading, cord)
  } by {
    backup_is_in_the_reading(layout, reading, cord)
  }
}

proof fn backup_is_in_the_reading(layout: Layout, reading: Reading, cord: Cord) {
  require matches(layout, reading), cords_of(layout, reading).has(cord)

  spec cords = cords_of(layout, reading)
  claim risks.has_backup(cords, cord) == has_other_power(reading, cord)

  no_outlet_has_two_cords(layout.entry_list(), reading, cord.outlet.name)
  if cords.find(cord) is some(at) {
    others = cords.without(at)

    // The rest are in other outlets, and carry whatever else the server draws.
    prove others.count(other => other.outlet.name == cord.outlet.name) == 0
    prove wiring.server_load(cords, cord.server)
      == wiring.server_load(others, cord.server) + cord.current.units
    prove risks.has_backup(cords, cord)
      == any other in others { other.server == cord.server and other.current > 0 }
    prove every other in others { other.outlet.name != cord.outlet.name and cords.has(other) }
  }
}

proof fn no_outlet_has_two_cords(outlets: [MapEntry<Text, Branch>], reading: Reading, name: Text) {
  claim cords_in(outlets, reading).count(cord => cord.outlet.name == name)
    <= outlets.count(entry => entry.key == name)
}

pub fn suggest(found: Survey, least_gain: Amps) -> Advice {
  spec cords = found.judge.hall.cords
  proved require found.supplies.is_of(cords)
  claim result is :move(_) | :no_move(_, _)
  claim if result is :move(suggestion) {
    suggestion.is_right_for(cords) and found.free.has(suggestion.to)
  }

  claim if result is :move(suggestion) {
    suggestion.warns_of_power() == not risks.has_backup(cords, suggestion.cord)
  }

  claim if result is :move(suggestion) {
    suggestion.risks.is_empty() == risks.has_no_risk(cords, suggestion.cord)
  }

  claim if result is :move(suggestion) {
    suggestion.is_worth_making(cords, least_gain) or suggestion.is_split_with_no_caution()
  }

  claim (result is :move(suggestion) and suggestion.is_split_with_no_caution())
    or every cord in 0..cords.size { search.has_no_preferred_move(cords, cord, found.free) }

  claim if result is :no_move(overloaded, _) { overloaded == found.judge.overloaded }
  claim if result is :no_move(_, _) {
    every cord in 0..cords.size { search.has_no_move(cords, cord, found.free, least_gain) }
  }

  match search.best_move(found.judge, found.supplies, found.free, least_gain) {
    some(move) => :move(Suggestion.of(found, move))
    none => :no_move(found.judge.overloaded, least_gain)
  }
}

pub fn Suggestion.of(found: Survey, move: Move) -> Suggestion {
  spec cords = found.judge.hall.cords
  proved require found.supplies.is_of(cords), rules.keeps_rules(cords, move)
  claim result.cord == cords[move.cord] and result.to == move.to and result.is_right_for(cords)
  claim result.warns_of_power() == not risks.has_backup(cords, result.cord)
  claim result.risks.is_empty() == risks.has_no_risk(cords, result.cord)
  claim result.is_split == rules.is_split(cords, move)

  hall = found.judge.hall
  cord = hall.cords[move.cord]
  Suggestion {
    cord,
    to: move.to,
    now: hall.currents(move.to.branch.strip),
    after: rules.currents_after(hall, move),
    is_split: found.judge.splits(move),
    risks: found.supplies.risks_of_unplugging(hall, cord),
  }
}

// What these claim is read straight from the map and the reading, so that a slip in `cords_of` or
// in the rules would show.

pub proof fn the_cord_is_where_it_says(layout: Layout, reading: Reading, suggestion: Suggestion) {
  require suggestion.is_right_for(cords_of(layout, reading))

  spec cord = suggestion.cord
  claim layout.get(cord.outlet.name) == cord.outlet.branch
  claim reading.get(cord.outlet.name) == Usage.powers(cord.server, cord.current)
}

// No outlet on the new phase, on any strip, has a cord of the same server, whatever its capitals.
pub proof fn no_server_doubles_up(
  layout: Layout,
  reading: Reading,
  suggestion: Suggestion,
  outlet: Text,
) {
  require suggestion.is_right_for(cords_of(layout, reading))
  require readings.has_one_spelling(reading)
  require reading.get(outlet) is some(:powers(server, _))
    and server.lower_ascii() == suggestion.cord.server.lower_ascii()
  claim layout.get(outlet)?.phase != suggestion.to.branch.phase

  if layout.get(outlet) is some(branch) and reading.get(outlet) is some(:powers(server, current)) {
    cords = cords_of(layout, reading)

    // This outlet's cord is among those that the rules count, so its phase has one of the server's.
    prove cords.has(Cord { server, outlet: Outlet { name: outlet, branch }, current })
    prove wiring.cords_on(cords, server, branch.phase) > 0

    // The server has none on the new phase, so the two differ.
    prove wiring.cords_on(cords, server, suggestion.to.branch.phase) == 0
  }
}

// The reading gives this cord's server another outlet, and the map has none of them on another
// phase.
spec fn shares_its_only_phase(layout: Layout, reading: Reading, cord: Cord) -> Bool {
  has_other_cord(reading, cord) and every outlet, usage in reading {
    if usage is :powers(server, _) and server == cord.server {
      layout.get(outlet)?.phase == cord.outlet.branch.phase
    }
  }
}

spec fn has_other_cord(reading: Reading, cord: Cord) -> Bool {
  any outlet, usage in reading {
    outlet != cord.outlet.name and usage is :powers(server, _) and server == cord.server
  }
}

pub proof fn a_move_says_whether_it_splits(
  layout: Layout,
  reading: Reading,
  suggestion: Suggestion,
) {
  require matches(layout, reading), suggestion.is_right_for(cords_of(layout, reading))

  spec cord = suggestion.cord
  claim suggestion.is_split == shares_its_only_phase(layout, reading, cord)
  claim suggestion.to.branch.phase != cord.outlet.branch.phase

  cords = cords_of(layout, reading)
  prove suggestion.to.branch.phase != cord.outlet.branch.phase
  prove suggestion.is_split == wiring.are_all_on(cords, cord.server, cord.outlet.branch.phase)
  other_cord_is_in_the_reading(layout, reading, cord)
}

proof fn other_cord_is_in_the_reading(layout: Layout, reading: Reading, cord: Cord) {
  require matches(layout, reading), cords_of(layout, reading).has(cord)

  spec cords = cords_of(layout, reading)
  claim (cords.count(each => each.server == cord.server) >= 2) == has_other_cord(reading, cord)

  no_outlet_has_two_cords(layout.entry_list(), reading, cord.outlet.name)
  if cords.find(cord) is some(at) {
    others = cords.without(at)
    prove others.count(other => other.outlet.name == cord.outlet.name) == 0
    prove (cords.count(each => each.server == cord.server) >= 2)
      == any other in others { other.server == cord.server }
    prove every other in others { other.outlet.name != cord.outlet.name and cords.has(other) }
  }
}

// The milliamps through a breaker, which a technician knows by its strip and its name alone, in
// any capitals.
spec fn breaker_load(cords: [Cord], strip: Text, name: Text) -> Int {
  cords.sum(cord => {
    branch = cord.outlet.branch
    is_on_it = branch.strip.lower_ascii() == strip.lower_ascii()
      and branch.name.lower_ascii() == name.lower_ascii()
    if is_on_it { cord.current.units } else { 0 }
  })
}

// After a move, no breaker carries more than the rating that the map gives any of its outlets.
pub proof fn no_breaker_trips(layout: Layout, reading: Reading, move: Move, outlet: Text) {
  require outlet_map.is_consistent(layout), outlet_map.has_one_spelling(layout)
  require rules.keeps_rules(cords_of(layout, reading), move), is_free(layout, reading, move.to)

  spec after = rules.moved(cords_of(layout, reading), move)
  claim if layout.get(outlet) is some(branch) {
    breaker_load(after, branch.strip, branch.name) <= branch.rating.units
  }
}
