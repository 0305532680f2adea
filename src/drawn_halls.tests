// What the tests that compare random halls with the model share.
import random
import ./layouts { Layout }
import ./phases { Amps }
import ./readings { Reading, Usage }
import ./wiring { Cord, Outlet }

// One hall in two forms. The advisor is given `layout` and `reading`, and the model the rest.
pub data DrawnHall { layout: Layout, reading: Reading, cords: List<Cord>, free: List<Outlet> }

// The outlets are in the map's order, and the reading has them in a random one.
pub fn DrawnHall.of(edit rng: random.Rng, outlets: [(Outlet, Usage)]) -> DrawnHall {
  var lines = outlets.map(((outlet, usage)) => (outlet.name, usage))
  rng.shuffle(edit lines)

  var hall = DrawnHall { layout: Map(), reading: Map.of_pairs(lines), cords: [], free: [] }
  for (outlet, usage) in outlets {
    hall.layout[outlet.name] = outlet.branch
    match usage {
      :powers(server, current) => hall.cords.push(Cord { server, outlet, current })
      :free => hall.free.push(outlet)
    }
  }

  hall
}

// Mostly whole amps, so that ties, idle cords and branches that are just full are common.
pub fn draw_amps(edit rng: random.Rng, least: Int, below: Int) -> Amps {
  whole = least + rng.below(below - least)
  milliamps = if rng.below(6) == 0 { [1, 250, 999][rng.below(3)] } else { 0 }
  Amps(phases.Thousandths.units(1000 * whole + milliamps))
}
