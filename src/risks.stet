// What can go wrong while a cord is unplugged. The rules only speak of the hall after a move.
import ./wiring { Branch, Cord, Wiring }

pub type Risk =
  | powers_off         // It's the server's only cord.
  | others_idle        // None of its other cords draws current, so their supplies may be dead.
  | overloads(Branch)  // The branch of another of its cords can't take over the current.

// The branch of each of a server's cords.
pub type Supplies { by_server: Map<Text, List<Branch>> }

pub spec fn Supplies.is_of(self, cords: [Cord]) -> Bool {
  every server: Text, branch: Branch {
    (@by_server.get(server) is some(branches) and branches.has(branch))
      == any cord in cords { cord.server == server and cord.outlet.branch == branch }
  }
}

pub fn Supplies.of(hall: Wiring) -> Supplies {
  claim result.is_of(hall.cords)

  var by_server = Map<Text, List<Branch>>()
  for cord in hall.cords {
    by_server.get_or_insert(cord.server, []).push(cord.outlet.branch)
  }

  Supplies { by_server }
}

// The cord's server draws more than this cord carries.
pub spec fn has_backup(cords: [Cord], cord: Cord) -> Bool {
  wiring.server_load(cords, cord.server) > cord.current.units
}

// It has a backup, and any other branch that feeds its server has room for its current.
pub spec fn has_no_risk(cords: [Cord], cord: Cord) -> Bool {
  has_backup(cords, cord) and every other in cords {
    branch = other.outlet.branch
    if other.server == cord.server and branch != cord.outlet.branch {
      wiring.branch_load(cords, branch) + cord.current.units <= branch.rating.units
    }
  }
}

// Assumes the worst, which is that one other cord takes over all of the current.
pub fn Supplies.risks_of_unplugging(self, hall: Wiring, cord: Cord) -> List<Risk> {
  claim (result.has(:powers_off) or result.has(:others_idle)) == not has_backup(hall.cords, cord)
  claim if @is_of(hall.cords) { result.is_empty() == has_no_risk(hall.cords, cord) }

  branches = @by_server.get(cord.server) else panic("the cord is one of the hall's")
  var risks = List<Risk>()
  if hall.draw(cord.server) <= cord.current.units {
    risks.push(if branches.size == 1 { :powers_off } else { :others_idle })
  }

  overloaded = branches.first_where(branch => {
    branch != cord.outlet.branch and hall.load(branch) + cord.current.units > branch.rating.units
  })

  if overloaded is some(branch) { risks.push(:overloads(branch)) }
  risks
}
