// A small hall for the tests.
import ./phases { Amps, Phase }
import ./wiring { Branch, Cord, Outlet, Wiring }

// An outlet's name is its strip, its branch and a letter, as in A1x. Branches 1 and 4 are on L1, 2
// is on L2 and 3 is on L3. Every breaker is rated 10 A.
pub fn outlet(name: Str) -> Outlet {
  phase: Phase = match name[1] {
    '2' => :l2
    '3' => :l3
    else => :l1
  }

  Outlet { name, branch: Branch { strip: name[..1], name: name[1..2], phase, rating: 10 } }
}

pub fn cord(server: Str, at: Str, current: Amps) -> Cord {
  Cord { server, outlet: outlet(at), current }
}

pub fn wired(cords: [Cord]) -> Wiring {
  var result = Wiring.new()
  for each in cords { result.plug(each) }
  result
}
