// Works out the advice for a layout and a reading.
part advice_lemmas

import ./layouts { Layout }
import ./phases { Amps, PhaseCurrents }
import ./readings { Mistake, Reading, Usage }
import ./risks { Risk }
import ./rules { Move }
import ./search
import ./surveys { Mismatch, Survey, cords_in, cords_of, is_free, matches }
import ./wiring { Branch, Cord, Outlet, phase_load }

// `now` and `after` are the currents of the cord's strip.
pub data Suggestion {
  cord: Cord,
  to: Outlet,
  now: PhaseCurrents,
  after: PhaseCurrents,
  is_split: Bool,
  risks: List<Risk>,
}

pub type Advice =
  | move(Suggestion)
  | no_move(overloaded: List<Branch>, least_gain: Amps)
  | map_unavailable(reason: Text)
  | bad_line(number: Int, Mistake)
  | mismatch(Mismatch)

// What's claimed of every move that's printed, whether it's new or repeated.
pub spec fn Suggestion.is_sound(self, layout: Layout, reading: Reading) -> Bool {
  @is_right_for(cords_of(layout, reading))
    and @has_right_cautions(cords_of(layout, reading))
    and is_free(layout, reading, @to)
}

// It moves one of these cords by the rules, and shows the strip's true currents before and after.
// It says that it's a split just if it is one.
pub spec fn Suggestion.is_right_for(self, cords: [Cord]) -> Bool {
  any at in 0..cords.size {
    move = Move { cord: at, to: @to }
    cords[at] == @cord
      and rules.keeps_rules(cords, move)
      and @is_split == rules.is_split(cords, move)
      and are_currents_of(@now, cords, @to.branch.strip)
      and are_currents_of(@after, rules.moved(cords, move), @to.branch.strip)
  }
}

// It warns of power just if its server has no backup, and has no caution just if there's no risk.
pub spec fn Suggestion.has_right_cautions(self, cords: [Cord]) -> Bool {
  @warns_of_power() == not risks.has_backup(cords, @cord)
    and @risks.is_empty() == risks.has_no_risk(cords, @cord)
}

spec fn Suggestion.is_worth_making(self, cords: [Cord], least_gain: Amps) -> Bool {
  any at in 0..cords.size {
    cords[at] == @cord and rules.is_worth_making(cords, Move { cord: at, to: @to }, least_gain)
  }
}

// This names the fields that are printed, and doesn't trust `PhaseCurrents.on` to pick them.
spec fn are_currents_of(shown: PhaseCurrents, cords: [Cord], strip: Text) -> Bool {
  shown.l1 == F64(phase_load(cords, strip, :l1))
    and shown.l2 == F64(phase_load(cords, strip, :l2))
    and shown.l3 == F64(phase_load(cords, strip, :l3))
}

spec fn Suggestion.is_split_with_no_caution(self) -> Bool { @is_split and @risks.is_empty() }

spec fn Suggestion.warns_of_power(self) -> Bool {
  @risks.has(:powers_off) or @risks.has(:others_idle)
}

pub fn advise(layout: Layout, reading: Reading, least_gain: Amps) -> Advice {
  // Names are compared exactly from here on.
  proved require layouts.has_one_spelling(layout), readings.has_one_spelling(reading)
  claim (result is :move(_) | :no_move(_, _)) == matches(layout, reading)
  claim if result is :move(suggestion) { suggestion.is_sound(layout, reading) }
  claim if result is :move(suggestion) {
    suggestion.is_worth_making(cords_of(layout, reading), least_gain)
      or suggestion.is_split_with_no_caution()
  }

  // No split without a caution is passed by, except for another.
  claim if matches(layout, reading) {
    (result is :move(suggestion) and suggestion.is_split_with_no_caution()) or every move: Move {
      not (search.is_preferred(cords_of(layout, reading), move)
        and is_free(layout, reading, move.to))
    }
  }

  claim if result is :no_move(_, _) {
    every move: Move {
      not (rules.is_worth_making(cords_of(layout, reading), move, least_gain)
        and is_free(layout, reading, move.to))
    }
  }

  claim if result is :no_move(overloaded, _) {
    wiring.are_the_overloaded(overloaded, cords_of(layout, reading))
  }

  found = surveys.survey(layout, reading) catch mismatch { return :mismatch(mismatch) }
  suggest(found, least_gain)
}

pub fn suggest(found: Survey, least_gain: Amps) -> Advice {
  spec cords = found.judge.hall.cords
  proved require found.supplies.is_of(cords)
  claim result is :move(_) | :no_move(_, _)
  claim if result is :move(suggestion) {
    suggestion.is_right_for(cords)
      and suggestion.has_right_cautions(cords)
      and found.free.has(suggestion.to)
  }

  claim if result is :move(suggestion) {
    suggestion.is_worth_making(cords, least_gain) or suggestion.is_split_with_no_caution()
  }

  claim (result is :move(suggestion) and suggestion.is_split_with_no_caution())
    or every cord in 0..cords.size { search.has_no_preferred_move(cords, cord, found.free) }

  claim if result is :no_move(overloaded, _) { overloaded == found.judge.overloaded }
  claim if result is :no_move(_, _) {
    every cord in 0..cords.size { search.has_no_move(cords, cord, found.free, least_gain) }
  }

  match search.best_move(found.judge, found.supplies, found.free, least_gain) {
    some(move) => :move(Suggestion.of(found, move))
    none => :no_move(found.judge.overloaded, least_gain)
  }
}

pub fn Suggestion.of(found: Survey, move: Move) -> Suggestion {
  spec cords = found.judge.hall.cords
  proved require found.supplies.is_of(cords), rules.keeps_rules(cords, move)
  claim result.cord == cords[move.cord] and result.to == move.to
  claim result.is_right_for(cords) and result.has_right_cautions(cords)
  claim result.is_split == rules.is_split(cords, move)

  hall = found.judge.hall
  cord = hall.cords[move.cord]
  Suggestion {
    cord,
    to: move.to,
    now: hall.currents(move.to.branch.strip),
    after: rules.currents_after(hall, move),
    is_split: found.judge.splits(move),
    risks: found.supplies.risks_of_unplugging(hall, cord),
  }
}
