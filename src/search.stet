// Picks the best of the moves that the rules allow, and that are worth making or are preferred.
import ./phases { Amps }
import ./risks { Supplies }
import ./rules { Judge, Move }
import ./wiring { Branch, Cord, Outlet }

// It's worth moving this cord to none of these outlets.
pub spec fn has_no_move(cords: [Cord], cord: Size, free: [Outlet], least_gain: Amps) -> Bool {
  every to in free {
    not rules.is_worth_making(cords, Move { cord, to }, least_gain)
  }
}

// It's a split that the rules allow, and that has no risk.
pub spec fn is_preferred(cords: [Cord], move: Move) -> Bool {
  rules.keeps_rules(cords, move)
    and rules.is_split(cords, move)
    and risks.has_no_risk(cords, cords[move.cord])
}

pub spec fn has_no_preferred_move(cords: [Cord], cord: Size, free: [Outlet]) -> Bool {
  every to in free { not is_preferred(cords, Move { cord, to }) }
}

pub fn best_move(judge: Judge, supplies: Supplies, free: [Outlet], least_gain: Amps) -> Move? {
  spec cords = judge.hall.cords
  proved require supplies.is_of(cords)
  claim if result is some(move) {
    (rules.is_worth_making(cords, move, least_gain) or is_preferred(cords, move))
      and free.has(move.to)
  }

  claim (result is some(move) and is_preferred(cords, move))
    or every cord in 0..cords.size { has_no_preferred_move(cords, cord, free) }

  claim if result is none {
    every cord in 0..cords.size { has_no_move(cords, cord, free, least_gain) }
  }

  targets = targets_by_strip(free)

  // The rank's first part stays true until a preferred move is found.
  var best: Move? = none, best_rank = (true, true, 0.0, 0.0, 0.0)
  for index, cord in judge.hall.cords {
    invariant if best is none {
      every done in 0..index { has_no_move(cords, done, free, least_gain) }
    }

    invariant (not best_rank.0) == (best is some(move) and is_preferred(cords, move))
    invariant if best_rank.0 {
      every done in 0..index { has_no_preferred_move(cords, done, free) }
    }

    outlets = targets.get(cord.outlet.branch.strip) else continue
    for tried, at in outlets {
      invariant if best is none {
        every done in 0..index { has_no_move(cords, done, free, least_gain) }
      }

      invariant if best is none {
        every done in outlets[..tried] {
          done < free.size
            and not rules.is_worth_making(cords, Move { cord: index, to: free[done] }, least_gain)
        }
      }

      invariant (not best_rank.0) == (best is some(move) and is_preferred(cords, move))
      invariant if best_rank.0 {
        every done in 0..index { has_no_preferred_move(cords, done, free) }
      }

      invariant if best_rank.0 {
        every done in outlets[..tried] {
          done < free.size and not is_preferred(cords, Move { cord: index, to: free[done] })
        }
      }

      move = Move { cord: index, to: free[at] }
      is_split = judge.splits(move)
      is_eligible = if is_split { judge.allows(move) } else { judge.recommends(move, least_gain) }
      if not is_eligible { continue }

      // Finding the risks visits all of a server's cords, so skip a move that would lose anyway.
      if best is not none and best_rank <= rank(judge, move, is_split, is_risky: false) { continue }
      is_risky = not supplies.risks_of_unplugging(judge.hall, cord).is_empty()

      // Only a split with no risk is let off the least gain.
      if is_risky and not judge.recommends(move, least_gain) { continue }
      move_rank = rank(judge, move, is_split, is_risky)
      if best is none or move_rank < best_rank {
        best = move
        best_rank = move_rank
      }
    }

    prove every to in free {
      (if best is none {
        not rules.is_worth_making(cords, Move { cord: index, to }, least_gain)
      }) and (if best_rank.0 { not is_preferred(cords, Move { cord: index, to }) })
    } by {
      if outlets.first_where(at => at < free.size and free[at].branch == to.branch) is some(at) {
        rules.only_the_branch_matters(cords, index, free[at], to, least_gain)
      }
    }
  }

  best
}

// The position of each branch's first free outlet. Its other outlets would do no better.
fn targets_by_strip(free: [Outlet]) -> Map<Text, List<Size>> {
  claim every outlet in free {
    result.get(outlet.branch.strip) is some(positions)
      and any at in positions { at < free.size and free[at].branch == outlet.branch }
  }

  var targets = Map<Text, List<Size>>(), seen = Set<Branch>()
  for at, outlet in free {
    if seen.add(outlet.branch) { targets.get_or_insert(outlet.branch.strip, []).push(at) }
  }

  targets
}

// Lower is better: a split with no risk, then any move with none, then the busiest strip, then the
// lowest peak, and then the most even phases.
fn rank(judge: Judge, move: Move, is_split: Bool, is_risky: Bool) -> (Bool, Bool, F64, F64, F64) {
  now = judge.hall.currents(move.to.branch.strip)
  after = rules.currents_after(judge.hall, move)
  (is_risky or not is_split, is_risky, -now.highest(), after.highest(), -after.lowest())
}
