// Picks the best of the moves that the rules allow, and that are worth making or are preferred.
import ./phases { Amps }
import ./risks { Supplies }
import ./rules { Judge, Move }
import ./wiring { Branch, Cord, Outlet }

// The groups that moves fall into, best first. A preferred move is a split with no risk.
type Group = preferred | no_risk | risky

// The currents are those of the move's strip: its highest phase now, and its highest and lowest
// after the move.
data Rank { group: Group, peak: F64, new_peak: F64, new_lowest: F64 }

data Candidate { move: Move, rank: Rank }

// The order of preference. A tie goes to the best so far, whose outlets come first in the map.
fn Rank.beats(self, best: Candidate?) -> Bool {
  other = best?.rank else return true
  if @group != other.group { return Int(@group) < Int(other.group) }
  if @peak != other.peak { return @peak > other.peak }
  if @new_peak != other.new_peak { return @new_peak < other.new_peak }
  @new_lowest > other.new_lowest
}

// None if the move can't be suggested. Only a preferred move is let off the least gain.
fn rank_of(judge: Judge, move: Move, least_gain: Amps, is_risky: Bool) -> Rank? {
  group: Group = if is_risky { :risky } else if judge.splits(move) { :preferred } else { :no_risk }
  is_eligible = if group is :preferred {
    judge.allows(move)
  } else {
    judge.recommends(move, least_gain)
  }

  if not is_eligible { return none }

  now = judge.hall.currents(move.to.branch.strip)
  after = rules.currents_after(judge.hall, move)
  Rank { group, peak: now.highest(), new_peak: after.highest(), new_lowest: after.lowest() }
}

// It's worth moving this cord to none of these outlets.
pub spec fn has_no_move(cords: [Cord], cord: Size, free: [Outlet], least_gain: Amps) -> Bool {
  every to in free {
    not rules.is_worth_making(cords, Move { cord, to }, least_gain)
  }
}

// It's a split that the rules allow, and that has no risk.
pub spec fn is_preferred(cords: [Cord], move: Move) -> Bool {
  rules.keeps_rules(cords, move)
    and rules.is_split(cords, move)
    and risks.has_no_risk(cords, cords[move.cord])
}

pub spec fn has_no_preferred_move(cords: [Cord], cord: Size, free: [Outlet]) -> Bool {
  every to in free { not is_preferred(cords, Move { cord, to }) }
}

// Giving `best` in place of this move doesn't miss the only move worth making, or a preferred one.
spec fn covers(best: Candidate?, cords: [Cord], move: Move, least_gain: Amps) -> Bool {
  (if rules.is_worth_making(cords, move, least_gain) { best is not none })
    and if is_preferred(cords, move) { best?.rank.group is some(:preferred) }
}

pub fn best_move(judge: Judge, supplies: Supplies, free: [Outlet], least_gain: Amps) -> Move? {
  spec cords = judge.hall.cords
  proved require supplies.is_of(cords)
  claim if result is some(move) {
    (rules.is_worth_making(cords, move, least_gain) or is_preferred(cords, move))
      and free.has(move.to)
  }

  claim (result is some(move) and is_preferred(cords, move))
    or every cord in 0..cords.size { has_no_preferred_move(cords, cord, free) }

  claim if result is none {
    every cord in 0..cords.size { has_no_move(cords, cord, free, least_gain) }
  }

  targets = targets_by_strip(free)
  var best: Candidate? = none
  for index, cord in judge.hall.cords {
    invariant if best is some(leader) {
      (leader.rank.group is :preferred) == is_preferred(cords, leader.move)
    }

    invariant every done in 0..index {
      every to in free { covers(best, cords, Move { cord: done, to }, least_gain) }
    }

    outlets = targets.get(cord.outlet.branch.strip) else continue
    for tried, at in outlets {
      invariant if best is some(leader) {
        (leader.rank.group is :preferred) == is_preferred(cords, leader.move)
      }

      invariant every done in 0..index {
        every to in free { covers(best, cords, Move { cord: done, to }, least_gain) }
      }

      invariant every done in outlets[..tried] {
        done < free.size and covers(best, cords, Move { cord: index, to: free[done] }, least_gain)
      }

      // Finding the risks visits all of a server's cords, so skip a move that would lose with none.
      move = Move { cord: index, to: free[at] }
      at_best = rank_of(judge, move, least_gain, is_risky: false) else continue
      if not at_best.beats(best) { continue }

      is_risky = not supplies.risks_of_unplugging(judge.hall, cord).is_empty()
      rank = rank_of(judge, move, least_gain, is_risky) else continue
      if rank.beats(best) { best = Candidate { move, rank } }
    }

    prove every to in free { covers(best, cords, Move { cord: index, to }, least_gain) } by {
      if outlets.first_where(at => at < free.size and free[at].branch == to.branch) is some(at) {
        rules.only_the_branch_matters(cords, index, free[at], to, least_gain)
      }
    }
  }

  best?.move
}

// The position of each branch's first free outlet. Its other outlets would do no better.
fn targets_by_strip(free: [Outlet]) -> Map<Text, List<Size>> {
  claim every outlet in free {
    result.get(outlet.branch.strip) is some(positions)
      and any at in positions { at < free.size and free[at].branch == outlet.branch }
  }

  var targets = Map<Text, List<Size>>(), seen = Set<Branch>()
  for at, outlet in free {
    if seen.add(outlet.branch) { targets.get_or_insert(outlet.branch.strip, []).push(at) }
  }

  targets
}
