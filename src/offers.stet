// Chooses the outlet to offer a cord that's out.
import ./advice { Suggestion }
import ./layouts { Layout }
import ./phases { Phase }
import ./readings { Reading }
import ./surveys { Survey, cords_of, is_free }
import ./tracking { has_phase_to_itself, has_server }
import ./wiring { Cord, Outlet, Wiring, branch_load }

// It's free, on a phase with none of the cord's server, and on a branch with room for the cord.
pub spec fn can_take(layout: Layout, reading: Reading, outlet: Outlet, cord: Cord) -> Bool {
  is_free(layout, reading, outlet)
    and has_phase_to_itself(layout, reading, cord.server, outlet)
    and branch_load(cords_of(layout, reading), outlet.branch) + cord.current.units
      <= outlet.branch.rating.units
}

// It's the move's new outlet if that's safe, its old one if only that is, and otherwise a spare.
pub spec fn is_best_offer(
  layout: Layout,
  reading: Reading,
  move: Suggestion,
  offer: Outlet?,
) -> Bool {
  if is_safe(layout, reading, move.to, move.cord) {
    offer == on_map(layout, move.to.name)
  } else if is_safe(layout, reading, move.cord.outlet, move.cord) {
    offer == on_map(layout, move.cord.outlet.name)
  } else {
    is_best_spare(layout, reading, move, offer)
  }
}

// The map still has this remembered outlet on the same strip and phase, and it can take the cord.
spec fn is_safe(layout: Layout, reading: Reading, was: Outlet, cord: Cord) -> Bool {
  on_map(layout, was.name) is some(now)
    and now.branch.strip == was.branch.strip
    and now.branch.phase == was.branch.phase
    and can_take(layout, reading, now, cord)
}

// The outlet of this name, on the branch that the map now gives it.
spec fn on_map(layout: Layout, name: Text) -> Outlet? {
  layout.get(name).map(branch => Outlet { name, branch })
}

// An outlet of the map, other than the move's own two, that could take its cord.
spec fn is_spare(layout: Layout, reading: Reading, move: Suggestion, outlet: Outlet) -> Bool {
  outlet.name != move.to.name
    and outlet.name != move.cord.outlet.name
    and outlet.branch.strip == move.to.branch.strip
    and can_take(layout, reading, outlet, move.cord)
}

// It's a spare outlet, on the move's new phase if any is, and it's only none if there isn't one.
spec fn is_best_spare(layout: Layout, reading: Reading, move: Suggestion, offer: Outlet?) -> Bool {
  (if offer is some(outlet) { is_spare(layout, reading, move, outlet) }) and every other: Outlet {
    if is_spare(layout, reading, move, other) {
      offer is some(outlet)
        and if other.branch.phase == move.to.branch.phase {
          outlet.branch.phase == other.branch.phase
        }
    }
  }
}

// `move` is as it's remembered, and the result is as the map now has it.
pub fn offer(layout: Layout, reading: Reading, found: Survey, move: Suggestion) -> Outlet? {
  proved require found.is_of(layout, reading)
  claim is_best_offer(layout, reading, move, result)

  taken = Phase.all.filter(phase => layout.any((name, branch) => {
    branch.phase == phase and has_server(reading, name, move.cord.server)
  }))

  // So the code's one test agrees with the spec's.
  prove every outlet: Outlet {
    (found.free.has(outlet) and suits(found.judge.hall, taken, move.cord, outlet))
      == can_take(layout, reading, outlet, move.cord)
  }

  own_outlet(found, taken, move.cord, move.to)
    else own_outlet(found, taken, move.cord, move.cord.outlet)
    else spare_outlet(found, taken, move)
}

// One of the move's own two outlets, if it's safe.
fn own_outlet(found: Survey, taken: [Phase], cord: Cord, was: Outlet) -> Outlet? {
  now = try found.free.first_where(outlet => outlet.name == was.name)
  is_unchanged = now.branch.strip == was.branch.strip and now.branch.phase == was.branch.phase
  if is_unchanged and suits(found.judge.hall, taken, cord, now) { now } else { none }
}

fn spare_outlet(found: Survey, taken: [Phase], move: Suggestion) -> Outlet? {
  spares = found.free.filter(outlet => {
    outlet.name != move.to.name
      and outlet.name != move.cord.outlet.name
      and outlet.branch.strip == move.to.branch.strip
      and suits(found.judge.hall, taken, move.cord, outlet)
  })

  spares.first_where(outlet => outlet.branch.phase == move.to.branch.phase) else spares.first()
}

// Whether a free outlet can take the cord. `taken` has the phases of its server's other cords.
fn suits(hall: Wiring, taken: [Phase], cord: Cord, outlet: Outlet) -> Bool {
  not taken.has(outlet.branch.phase)
    and hall.load(outlet.branch) + cord.current.units <= outlet.branch.rating.units
}
