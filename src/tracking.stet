// Finds where the cord of a remembered move is now. Two readings may spell its server with
// different capitals.
import ./advice { Suggestion }
import ./layouts { Layout }
import ./readings { Reading, Usage }
import ./surveys
import ./wiring { Outlet }

// The move as it was last suggested. Of the readings that have given it since it was fresh advice,
// `fullest` is the latest of those that showed its server with the most cords.
pub data Followed { move: Suggestion, fullest: Reading }

// The reading shows this server in this outlet, whatever its capitals.
pub spec fn is_in(reading: Reading, server: Text, outlet: Text) -> Bool {
  reading.get(outlet) is some(:powers(name, _)) and name.lower_ascii() == server.lower_ascii()
}

pub spec fn cords_shown(reading: Reading, server: Text) -> Int {
  reading.count((_, usage) => {
    usage is :powers(name, _) and name.lower_ascii() == server.lower_ascii()
  })
}

// The server is in neither outlet of the move, if there is one, and has fewer cords than it had.
pub spec fn shows_cord_out(reading: Reading, followed: Followed?) -> Bool {
  some(last) = followed else return false
  server = last.move.cord.server
  not is_in(reading, server, last.move.cord.outlet.name)
    and not is_in(reading, server, last.move.to.name)
    and cords_shown(reading, server) < cords_shown(last.fullest, server)
}

// No outlet on this one's phase, on any strip, has the server, unless it's this one.
pub spec fn has_phase_to_itself(
  layout: Layout,
  reading: Reading,
  server: Text,
  outlet: Outlet,
) -> Bool {
  every name, branch in layout {
    if name != outlet.name and is_in(reading, server, name) { branch.phase != outlet.branch.phase }
  }
}

pub fn Followed.has_cord_out(self, reading: Reading) -> Bool {
  claim result == shows_cord_out(reading, self)

  server = @move.cord.server
  not has_server(reading, @move.cord.outlet.name, server)
    and not has_server(reading, @move.to.name, server)
    and @has_lost_a_cord(reading)
}

pub fn Followed.has_lost_a_cord(self, reading: Reading) -> Bool {
  cord_count(reading, @move.cord.server) < cord_count(@fullest, @move.cord.server)
}

// Where the cord has been plugged in: the move's own outlet if that has the server, and otherwise
// the map's first that didn't have it before.
pub fn Followed.new_outlet(self, layout: Layout, reading: Reading) -> Outlet {
  proved require surveys.matches(layout, reading), not shows_cord_out(reading, self)
  proved require not is_in(reading, @move.cord.server, @move.cord.outlet.name)
  claim layout.get(result.name) == result.branch and is_in(reading, @move.cord.server, result.name)

  server = @move.cord.server
  asked = @move.to.name
  if layout.get(asked) is some(branch) and has_server(reading, asked, server) {
    return Outlet { name: asked, branch }
  }

  for name, branch in layout {
    if has_server(reading, name, server) and not has_server(@fullest, name, server) {
      return Outlet { name, branch }
    }
  }

  panic("the server has left one outlet and has no fewer cords, so it has a new one")
}

pub fn shares_phase(layout: Layout, reading: Reading, server: Text, outlet: Outlet) -> Bool {
  claim result == not has_phase_to_itself(layout, reading, server, outlet)

  layout.any((name, branch) => {
    branch.phase == outlet.branch.phase
      and name != outlet.name
      and has_server(reading, name, server)
  })
}

pub fn has_server(reading: Reading, outlet: Text, server: Text) -> Bool {
  reading.get(outlet) is some(usage) and is_server(usage, server)
}

fn cord_count(reading: Reading, server: Text) -> Int {
  reading.count((_, usage) => is_server(usage, server))
}

fn is_server(usage: Usage, server: Text) -> Bool {
  claim result == (usage is :powers(name, _) and name.lower_ascii() == server.lower_ascii())

  usage is :powers(name, _) and name.equals_no_case_ascii(server)
}
