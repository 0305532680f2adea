// What follows for any move that `advise` or `follow.reply` gives. These claims are read straight
// from the map and the reading, so that a slip in `cords_of` or in the rules would show.
part of advice

pub proof fn the_cord_is_where_it_says(layout: Layout, reading: Reading, suggestion: Suggestion) {
  require suggestion.is_right_for(cords_of(layout, reading))

  spec cord = suggestion.cord
  claim layout.get(cord.outlet.name) == cord.outlet.branch
  claim reading.get(cord.outlet.name) == Usage.powers(cord.server, cord.current)
}

// No outlet on the new phase, on any strip, has a cord of the same server, whatever its capitals.
pub proof fn no_server_doubles_up(
  layout: Layout,
  reading: Reading,
  suggestion: Suggestion,
  outlet: Text,
) {
  require suggestion.is_right_for(cords_of(layout, reading))
  require readings.has_one_spelling(reading)
  require reading.get(outlet) is some(:powers(server, _))
    and server.lower_ascii() == suggestion.cord.server.lower_ascii()
  claim layout.get(outlet)?.phase != suggestion.to.branch.phase

  if layout.get(outlet) is some(branch) and reading.get(outlet) is some(:powers(server, current)) {
    cords = cords_of(layout, reading)

    // This outlet's cord is among those that the rules count, so its phase has one of the server's.
    prove cords.has(Cord { server, outlet: Outlet { name: outlet, branch }, current })
    prove wiring.cords_on(cords, server, branch.phase) > 0

    // The server has none on the new phase, so the two differ.
    prove wiring.cords_on(cords, server, suggestion.to.branch.phase) == 0
  }
}

// The reading shows this cord's server drawing current from another outlet.
spec fn has_other_power(reading: Reading, cord: Cord) -> Bool {
  any outlet, usage in reading {
    outlet != cord.outlet.name
      and usage is :powers(server, current)
      and server == cord.server
      and current > 0
  }
}

pub proof fn a_move_says_whether_it_may_cut_power(
  layout: Layout,
  reading: Reading,
  suggestion: Suggestion,
) {
  require matches(layout, reading), suggestion.is_sound(layout, reading)

  spec cord = suggestion.cord
  claim suggestion.warns_of_power() == not has_other_power(reading, cord)

  backup_is_in_the_reading(layout, reading, cord)
}

// A server draws more than one of its cords does just when another of its outlets shows a current.
proof fn backup_is_in_the_reading(layout: Layout, reading: Reading, cord: Cord) {
  require matches(layout, reading), cords_of(layout, reading).has(cord)

  spec cords = cords_of(layout, reading)
  claim risks.has_backup(cords, cord) == has_other_power(reading, cord)

  no_outlet_has_two_cords(layout.entry_list(), reading, cord.outlet.name)
  if cords.find(cord) is some(at) {
    others = cords.without(at)

    // The rest are in other outlets, and carry whatever else the server draws.
    prove others.count(other => other.outlet.name == cord.outlet.name) == 0
    prove wiring.server_load(cords, cord.server)
      == wiring.server_load(others, cord.server) + cord.current.units
    prove risks.has_backup(cords, cord)
      == any other in others { other.server == cord.server and other.current > 0 }
    prove every other in others { other.outlet.name != cord.outlet.name and cords.has(other) }
  }
}

// The reading gives this cord's server another outlet, and the map has none of them on another
// phase.
spec fn shares_its_only_phase(layout: Layout, reading: Reading, cord: Cord) -> Bool {
  has_other_cord(reading, cord) and every outlet, usage in reading {
    if usage is :powers(server, _) and server == cord.server {
      layout.get(outlet)?.phase == cord.outlet.branch.phase
    }
  }
}

spec fn has_other_cord(reading: Reading, cord: Cord) -> Bool {
  any outlet, usage in reading {
    outlet != cord.outlet.name and usage is :powers(server, _) and server == cord.server
  }
}

pub proof fn a_move_says_whether_it_splits(
  layout: Layout,
  reading: Reading,
  suggestion: Suggestion,
) {
  require matches(layout, reading), suggestion.is_right_for(cords_of(layout, reading))

  spec cord = suggestion.cord
  claim suggestion.is_split == shares_its_only_phase(layout, reading, cord)
  claim suggestion.to.branch.phase != cord.outlet.branch.phase

  cords = cords_of(layout, reading)
  prove suggestion.to.branch.phase != cord.outlet.branch.phase
  prove suggestion.is_split == wiring.are_all_on(cords, cord.server, cord.outlet.branch.phase)
  other_cord_is_in_the_reading(layout, reading, cord)
}

proof fn other_cord_is_in_the_reading(layout: Layout, reading: Reading, cord: Cord) {
  require matches(layout, reading), cords_of(layout, reading).has(cord)

  spec cords = cords_of(layout, reading)
  claim (cords.count(each => each.server == cord.server) >= 2) == has_other_cord(reading, cord)

  no_outlet_has_two_cords(layout.entry_list(), reading, cord.outlet.name)
  if cords.find(cord) is some(at) {
    others = cords.without(at)
    prove others.count(other => other.outlet.name == cord.outlet.name) == 0
    prove (cords.count(each => each.server == cord.server) >= 2)
      == any other in others { other.server == cord.server }
    prove every other in others { other.outlet.name != cord.outlet.name and cords.has(other) }
  }
}

proof fn no_outlet_has_two_cords(outlets: [MapEntry<Text, Branch>], reading: Reading, name: Text) {
  claim cords_in(outlets, reading).count(cord => cord.outlet.name == name)
    <= outlets.count(entry => entry.key == name)
}

// The milliamps through a breaker, which a technician knows by its strip and its name alone, in
// any capitals.
spec fn breaker_load(cords: [Cord], strip: Text, name: Text) -> Int {
  cords.sum(cord => {
    branch = cord.outlet.branch
    is_on_it = branch.strip.lower_ascii() == strip.lower_ascii()
      and branch.name.lower_ascii() == name.lower_ascii()
    if is_on_it { cord.current.units } else { 0 }
  })
}

// After a move, no breaker carries more than the rating that the map gives any of its outlets.
pub proof fn no_breaker_trips(layout: Layout, reading: Reading, move: Move, outlet: Text) {
  require layouts.is_consistent(layout), layouts.has_one_spelling(layout)
  require rules.keeps_rules(cords_of(layout, reading), move), is_free(layout, reading, move.to)

  spec after = rules.moved(cords_of(layout, reading), move)
  claim if layout.get(outlet) is some(branch) {
    breaker_load(after, branch.strip, branch.name) <= branch.rating.units
  }
}
