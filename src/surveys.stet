// Lays a reading over the map, to find which cord is on which branch, and which outlets are free.
import ./layouts { Layout }
import ./readings { Reading }
import ./risks { Supplies }
import ./rules { Judge }
import ./wiring { Branch, Cord, Outlet, Wiring }

// The reading has an outlet that the map doesn't, or lacks one that it has.
pub type Mismatch = unknown_outlet(Text) | missing_outlet(Text)

// The reading has a line for every outlet in the map, and for no other.
pub spec fn matches(layout: Layout, reading: Reading) -> Bool {
  every name: Text { layout.has(name) == reading.has(name) }
}

// Every cord in the reading, idle or not, on the branch that the map gives its outlet.
pub spec fn cords_of(layout: Layout, reading: Reading) -> [Cord] {
  cords_in(layout.entry_list(), reading)
}

pub spec fn cords_in(outlets: [MapEntry<Text, Branch>], reading: Reading) -> [Cord] {
  outlets.filter_map(entry => match reading.get(entry.key) {
    some(:powers(server, current)) => Cord {
      server,
      outlet: Outlet { name: entry.key, branch: entry.value },
      current,
    }
    some(:free) | none => none
  })
}

// The map has this outlet on this branch, and the reading shows no cord in it.
pub spec fn is_free(layout: Layout, reading: Reading, outlet: Outlet) -> Bool {
  layout.get(outlet.name) == outlet.branch and reading.get(outlet.name) is some(:free)
}

// The cords and the free outlets are in the map's order.
pub data Survey { judge: Judge, supplies: Supplies, free: List<Outlet> }

pub spec fn Survey.is_of(self, layout: Layout, reading: Reading) -> Bool {
  @judge.hall.cords == cords_of(layout, reading)
    and @supplies.is_of(@judge.hall.cords)
    and every outlet: Outlet { @free.has(outlet) == is_free(layout, reading, outlet) }
}

pub fn survey(layout: Layout, reading: Reading) -> Survey {
  claim if matches(layout, reading) {
    succeeds and result.is_of(layout, reading)
  } else {
    fails Mismatch.unknown_outlet(_) or fails Mismatch.missing_outlet(_)
  }

  for name, _ in reading {
    if not layout.has(name) { fail Mismatch.unknown_outlet(name) }
  }

  var hall = Wiring.new(), free = List<Outlet>()
  for name, branch in layout {
    invariant hall.cords + cords_in(_rest.entry_list(), reading) == cords_of(layout, reading)
    invariant every outlet in free { is_free(layout, reading, outlet) }

    invariant every outlet: Outlet {
      if is_free(layout, reading, outlet) and not _rest.has(outlet.name) { free.has(outlet) }
    }

    outlet = Outlet { name, branch }
    match reading.get(name) {
      some(:powers(server, current)) => hall.plug(Cord { server, outlet, current })
      some(:free) => free.push(outlet)
      // It may hold a server's other cord, or a load that its branch has to carry.
      none => fail Mismatch.missing_outlet(name)
    }
  }

  prove hall.cords == cords_of(layout, reading)
  supplies = Supplies.of(hall)
  Survey { judge: Judge.new(hall), supplies, free }
}
