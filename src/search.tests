import random
import ./model
import ./phases
import ./samples { cord, outlet, wired }
import ./wiring { Cord }

fn search(cords: [Cord], free: [Outlet]) -> Move? {
  hall = wired(cords)
  best_move(Judge.new(hall), Supplies.of(hall), free, 0)
}

// The best move, as the names of its two outlets.
fn best(cords: [Cord], free: [Str]) -> Text {
  move = search(cords, free.map(name => outlet(name))) else return "none"
  "{cords[move.cord].outlet.name} {move.to.name}"
}

test "there's no move without a cord and a free outlet" {
  expect best([], ["A2x"]) == "none"
  expect best([cord("web", "A1x", 3), cord("db", "A1y", 3)], []) == "none"
}

test "the lowest peak wins" {
  cords = [cord("web", "A1x", 1), cord("db", "A1y", 3), cord("app", "A1z", 2)]
  expect best(cords, ["A2x", "A2y"]) == "A1y A2x"
}

test "of moves with the same peak, the one that lifts the lowest phase most wins" {
  cords = [
    cord("web", "A1x", 2),
    cord("db", "A1y", 4),
    cord("app", "A1z", 4),
    cord("mail", "A2x", 9),
  ]
  expect best(cords, ["A3x"]) == "A1y A3x"
}

test "the busiest strip that can be helped comes first" {
  cords = [cord("a", "A1x", 1), cord("b", "A1y", 1), cord("c", "B1x", 4), cord("d", "B1y", 4)]
  expect best(cords, ["A2x", "B2x"]) == "B1x B2x"
  expect best(cords, ["A2x"]) == "A1x A2x"
}

test "a full branch is passed over for another on the same phase" {
  cords = [cord("web", "A2x", 4), cord("db", "A2y", 10), cord("app", "A1x", 7)]

  expect best(cords, ["A1y"]) == "none"
  expect best(cords, ["A1y", "A4x"]) == "A2x A4x"
}

test "a move with no risk comes before a better one that powers a server off" {
  cords = [
    cord("db", "A1x", 3),
    cord("app", "A1y", 3),
    cord("web", "A1z", 1),
    cord("web", "B2x", 1),
  ]
  expect best(cords, ["A3x"]) == "A1z A3x"
}

test "of several splits, the one on the busiest strip comes first" {
  cords = [cord("web", "A1x", 2), cord("web", "A1y", 2), cord("db", "B1x", 1), cord("db", "B1y", 4)]
  expect best(cords, ["A2x", "B2x"]) == "B1x B2x"
  expect best(cords, ["A2x"]) == "A1x A2x"
}

test "a split has to lower its strip's peak" {
  web = [cord("web", "A1x", 1), cord("web", "A1y", 1)]
  expect best(web + [cord("db", "A2x", 1.999)], ["A3x"]) == "A1x A3x"
  expect best(web + [cord("db", "A2x", each(2, 5))], ["A3x"]) == "none"
  expect best([cord("web", "A1x", 0), cord("web", "A1y", 3)], ["A3x"]) == "none"
}

test "a split has to leave every branch within its rating" {
  cords = [cord("web", "A1x", 3), cord("web", "A1y", 3), cord("db", "A4x", 9)]
  expect best(cords + [cord("app", "A2x", 7)], ["A2y"]) == "A1x A2y"
  expect best(cords + [cord("app", "A2x", 7.001)], ["A2y"]) == "none"
  expect best(cords + [cord("app", "B1x", 11)], ["A2y"]) == "none"
}

// Few of each, so that ties, shared servers and full branches are common.
type Digit = Int where 1 <= it <= 4
type Server = Int where 0 <= it <= 7
type Load = Int where 0 <= it <= 5
data Socket { on_second_strip: Bool, branch: Digit, plugged: (Server, Load)? }

fn expect_same_as_model(sockets: [Socket]) {
  var cords = List<Cord>(), free = List<Outlet>()
  for at, socket in sockets {
    name = "{if socket.on_second_strip { "B" } else { "A" }}{socket.branch}-{at}"
    match socket.plugged {
      some((server, load)) => cords.push(cord("s{server}", name, phases.Amps(load)))
      none => free.push(outlet(name))
    }
  }

  expect search(cords, free).map(move => (Int(move.cord), move.to))
    == model.best_move(cords, free, 0)
}

test "the search agrees with the model" (sockets: List<Socket>) { expect_same_as_model(sockets) }

// Generated lists are mostly too short to fill a branch.
test "the search agrees with the model in busy halls" {
  var rng = random.new(1)
  for _ in 0..2000 {
    var sockets = List<Socket>()
    for _ in 0..16 {
      plugged: (Server, Load)? = if rng.below(4) == 0 { none } else { (rng.below(8), rng.below(6)) }
      sockets.push(Socket { on_second_strip: rng.below(4) == 0, branch: 1 + rng.below(4), plugged })
    }

    expect_same_as_model(sockets)
  }
}
