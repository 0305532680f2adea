// Picks the best of the moves that the rules allow.
import ./risks { Supplies }
import ./rules { Judge, Move }
import ./wiring { Branch, Outlet }

pub fn best_move(judge: Judge, supplies: Supplies, free: [Outlet]) -> Move? {
  claim if result is some(move) {
    rules.keeps_rules(judge.hall.cords, move) and free.has(move.to)
  }

  targets = targets_by_strip(free)
  var best: Move? = none
  for index, cord in judge.hall.cords {
    outlets = targets.get(cord.outlet.branch.strip) else continue
    for at in outlets {
      move = Move { cord: index, to: free[at] }
      if not judge.allows(move) { continue }
      if best is some(rival) and rank(judge, supplies, rival) <= rank(judge, supplies, move) {
        continue
      }

      best = move
    }
  }

  best
}

// The position of each branch's first free outlet. Its other outlets would do no better.
fn targets_by_strip(free: [Outlet]) -> Map<Text, List<Size>> {
  var targets = Map<Text, List<Size>>(), seen = Set<Branch>()
  for at, outlet in free {
    if seen.add(outlet.branch) { targets.get_or_insert(outlet.branch.strip, []).push(at) }
  }

  targets
}

// Lower is better: a move with no risk, then the busiest strip, then the lowest peak, and then the
// most even phases.
fn rank(judge: Judge, supplies: Supplies, move: Move) -> (Bool, F64, F64, F64) {
  is_risky = supplies.risk_of_unplugging(judge.hall, judge.hall.cords[move.cord]) is not none
  now = judge.hall.currents(move.to.branch.strip)
  after = rules.currents_after(judge.hall, move)
  (is_risky, -now.highest(), after.highest(), -after.lowest())
}
