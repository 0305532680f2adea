import random
import ./model
import ./phases
import ./samples { cord, outlet, wired }
import ./wiring { Cord }

fn search(cords: [Cord], free: [Outlet]) -> Move? {
  hall = wired(cords)
  best_move(Judge.new(hall), Supplies.of(hall), free, 0)
}

// The best move, as the names of its two outlets.
fn best(cords: [Cord], free: [Str]) -> Text {
  move = search(cords, free.map(name => outlet(name))) else return "none"
  "{cords[move.cord].outlet.name} {move.to.name}"
}

test "there's no move without a cord and a free outlet" {
  expect best([], ["A2x"]) == "none"
  expect best([cord("web", "A1x", 3), cord("db", "A1y", 3)], []) == "none"
}

test "the lowest peak wins" {
  cords = [cord("web", "A1x", 1), cord("db", "A1y", 3), cord("app", "A1z", 2)]
  expect best(cords, ["A2x", "A2y"]) == "A1y A2x"
}

test "of moves with the same peak, the one that lifts the lowest phase most wins" {
  cords = [
    cord("web", "A1x", 2),
    cord("db", "A1y", 4),
    cord("app", "A1z", 4),
    cord("mail", "A2x", 9),
  ]
  expect best(cords, ["A3x"]) == "A1y A3x"
}

test "the busiest strip that can be helped comes first" {
  cords = [cord("a", "A1x", 1), cord("b", "A1y", 1), cord("c", "B1x", 4), cord("d", "B1y", 4)]
  expect best(cords, ["A2x", "B2x"]) == "B1x B2x"
  expect best(cords, ["A2x"]) == "A1x A2x"
}

test "a full branch is passed over for another on the same phase" {
  cords = [cord("web", "A2x", 4), cord("db", "A2y", 10), cord("app", "A1x", 7)]

  expect best(cords, ["A1y"]) == "none"
  expect best(cords, ["A1y", "A4x"]) == "A2x A4x"
}

test "a move with no risk comes before a better one that powers a server off" {
  cords = [
    cord("db", "A1x", 3),
    cord("app", "A1y", 3),
    cord("web", "A1z", 1),
    cord("web", "B2x", 1),
  ]
  expect best(cords, ["A3x"]) == "A1z A3x"
}

// Few of each, so that ties, shared servers and full branches are common.
type Digit = Int where 1 <= it <= 4
type Server = Int where 0 <= it <= 7
type Load = Int where 0 <= it <= 5
data Socket { on_second_strip: Bool, branch: Digit, plugged: (Server, Load)? }

fn expect_same_as_model(sockets: [Socket]) {
  var cords = List<Cord>(), free = List<Outlet>()
  for at, socket in sockets {
    name = "{if socket.on_second_strip { "B" } else { "A" }}{socket.branch}-{at}"
    match socket.plugged {
      some((server, load)) => cords.push(cord("s{server}", name, phases.Amps(load)))
      none => free.push(outlet(name))
    }
  }

  var scores = List<(Bool, Int, Int, Int)>()
  for index in 0..cords.size {
    scores.append(free.filter_map(to => model.score(cords, index, to)))
  }

  match search(cords, free) {
    some(move) =>
      expect not scores.is_empty() and model.score(cords, move.cord, move.to) == scores.min()
    none => expect scores.is_empty()
  }
}

test "the search agrees with the model" (sockets: List<Socket>) { expect_same_as_model(sockets) }

// Generated lists are mostly too short to fill a branch.
test "the search agrees with the model in busy halls" {
  var rng = random.new(1)
  for _ in 0..2000 {
    var sockets = List<Socket>()
    for _ in 0..16 {
      plugged: (Server, Load)? = if rng.below(4) == 0 { none } else { (rng.below(8), rng.below(6)) }
      sockets.push(Socket { on_second_strip: rng.below(4) == 0, branch: 1 + rng.below(4), plugged })
    }

    expect_same_as_model(sockets)
  }
}
