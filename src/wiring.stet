// Where each cord is plugged in, and the load that this puts on each phase and branch.
import ./names { Name }
import ./phases { Amps, Phase, PhaseCurrents }

pub data Branch { strip: Name, name: Name, phase: Phase, rating: Amps }
pub data Outlet { name: Text, branch: Branch }
pub data Cord { server: Name, outlet: Outlet, current: Amps }

pub fn Branch.describe(self) -> Text { "branch {@name} of strip {@strip}" }

// More than would fit in memory. It's what keeps every total within Milliamps.
pub const max_cords = 1_000_000_000

// The totals are kept beside the cords, so that a move can be judged without adding them up again.
pub type Wiring {
  pub readonly cords: List<Cord> = [],
  by_strip: Map<Text, PhaseCurrents> = Map(),
  by_branch: Map<Branch, Int> = Map(),
  by_server: Map<(Text, Phase), Int> = Map(),
  server_loads: Map<Text, Int> = Map(),
}
  claim @cords.size <= max_cords
  claim every strip: Text, phase: Phase {
    (@by_strip.get(strip) else PhaseCurrents {}).on(phase) == F64(phase_load(@cords, strip, phase))
  }
  claim every branch: Branch {
    (@by_branch.get(branch) else 0) == branch_load(@cords, branch)
  }
  claim every server: Text, phase: Phase {
    (@by_server.get((server, phase)) else 0) == cords_on(@cords, server, phase)
  }
  claim every server: Text {
    (@server_loads.get(server) else 0) == server_load(@cords, server)
  }

// The milliamps on one phase of a strip.
pub spec fn phase_load(cords: [Cord], strip: Text, phase: Phase) -> Int {
  cords.sum(cord => {
    branch = cord.outlet.branch
    if branch.strip == strip and branch.phase == phase { cord.current.units } else { 0 }
  })
}

// The milliamps through a branch's breaker.
pub spec fn branch_load(cords: [Cord], branch: Branch) -> Int {
  cords.sum(cord => if cord.outlet.branch == branch { cord.current.units } else { 0 })
}

// These are just the branches that draw more than their breakers are rated for.
pub spec fn are_the_overloaded(branches: [Branch], cords: [Cord]) -> Bool {
  every branch: Branch {
    branches.has(branch) == (branch_load(cords, branch) > branch.rating.units)
  }
}

// The milliamps that a server draws through all of its cords.
pub spec fn server_load(cords: [Cord], server: Text) -> Int {
  cords.sum(cord => if cord.server == server { cord.current.units } else { 0 })
}

// How many of a server's cords are on a phase, on any strip.
pub spec fn cords_on(cords: [Cord], server: Text, phase: Phase) -> Int {
  cords.count(cord => cord.server == server and cord.outlet.branch.phase == phase)
}

// The server has two or more cords, and all of them are on this phase.
pub spec fn are_all_on(cords: [Cord], server: Text, phase: Phase) -> Bool {
  cords.count(cord => cord.server == server) >= 2 and every cord in cords {
    if cord.server == server { cord.outlet.branch.phase == phase }
  }
}

pub fn Wiring.new() -> Wiring { Wiring {} }

pub fn Wiring.plug(edit self, cord: Cord) {
  require @cords.size < max_cords
  claim @cords == old @cords + [cord]

  branch = cord.outlet.branch
  proof loads_are_bounded(@cords, branch.strip)
  proof phases.adding_is_exact(phase_load(@cords, branch.strip, branch.phase), cord.current.units)
  currents = @currents(branch.strip) + PhaseCurrents.only(branch.phase, cord.current)
  prove every phase: Phase {
    currents.on(phase) == F64(phase_load(@cords + [cord], branch.strip, phase))
  } by {
    cases phase
  }

  @by_strip[branch.strip] = currents
  @by_branch.get_or_insert(branch, 0) += cord.current.units
  @by_server.increment((cord.server, branch.phase))
  @server_loads.get_or_insert(cord.server, 0) += cord.current.units
  @cords.push(cord)
}

pub fn Wiring.currents(self, strip: Text) -> PhaseCurrents {
  claim every phase: Phase { result.on(phase) == F64(phase_load(@cords, strip, phase)) }

  @by_strip.get(strip) else PhaseCurrents {}
}

// In milliamps.
pub fn Wiring.load(self, branch: Branch) -> Int {
  claim result == branch_load(@cords, branch)

  @by_branch.get(branch) else 0
}

// In milliamps.
pub fn Wiring.draw(self, server: Text) -> Int {
  claim result == server_load(@cords, server)

  @server_loads.get(server) else 0
}

pub fn Wiring.has_cord_on(self, server: Text, phase: Phase) -> Bool {
  claim result == (cords_on(@cords, server, phase) > 0)

  (@by_server.get((server, phase)) else 0) > 0
}

pub fn Wiring.has_all_cords_on(self, server: Text, phase: Phase) -> Bool {
  claim result == are_all_on(@cords, server, phase)

  (@by_server.get((server, phase)) else 0) >= 2
    and Phase.all.all(other => other == phase or not @has_cord_on(server, other))
}

pub fn Wiring.overloaded(self) -> List<Branch> {
  claim are_the_overloaded(result, @cords)

  @by_branch.keys().filter(branch => @load(branch) > branch.rating.units)
}

pub proof fn loads_are_bounded(cords: [Cord], strip: Text) {
  claim every phase: Phase {
    0 <= phase_load(cords, strip, phase) <= 1_000_000 * cords.size
  }
}
