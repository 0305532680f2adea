// What can go wrong while a cord is unplugged. The rules only speak of the hall after a move.
import ./wiring { Branch, Cord, Wiring }

pub type Risk =
  | powers_off         // It's the server's only cord.
  | overloads(Branch)  // The branch of another of its cords can't take over the current.

// The branch of each of a server's cords.
pub type Supplies { by_server: Map<Text, List<Branch>> }

pub fn Supplies.of(hall: Wiring) -> Supplies {
  var by_server = Map<Text, List<Branch>>()
  for cord in hall.cords {
    by_server.get_or_insert(cord.server, []).push(cord.outlet.branch)
  }

  Supplies { by_server }
}

// Assumes the worst, which is that one other cord takes over all of the current.
pub fn Supplies.risk_of_unplugging(self, hall: Wiring, cord: Cord) -> Risk? {
  branches = @by_server.get(cord.server) else panic("the cord is one of the hall's")
  if branches.size == 1 { return :powers_off }

  :overloads(try branches.first_where(branch => {
    branch != cord.outlet.branch and hall.load(branch) + cord.current.units > branch.rating.units
  }))
}
