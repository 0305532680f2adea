// The three phases, and the currents on them.

pub table Phase | label: Str {
  l1            | "L1"
  l2            | "L2"
  l3            | "L3"
}

pub fn Phase.from_label(label: Str) -> Phase? {
  Phase.all.first_where(phase => phase.label == label)
}

pub type Thousandths = Decimal(3)

// What a cord draws, or a breaker allows. The limit is far above any strip's, and keeps sums exact.
pub type Amps = Thousandths where 0 <= it <= 1000

pub fn read_amps(word: Str) -> Amps? { Amps.of(try Thousandths.read(word)) }

// A sum of currents. An F64 holds every whole number in this range exactly.
pub type Milliamps = Int where 0 <= it <= 1_000_000_000_000_000

// Each part is a whole number of milliamps, so adding and subtracting never round. In amps, a
// rounding error could pass for a lower peak.
pub data PhaseCurrents { l1: F64 = 0, l2: F64 = 0, l3: F64 = 0 }
pub PhaseCurrents is vector

// The currents of a single cord on `phase`.
pub fn PhaseCurrents.only(phase: Phase, current: Amps) -> PhaseCurrents {
  claim every other: Phase {
    result.on(other) == F64(if other == phase { current.units } else { 0 })
  }

  milliamps = F64(current.units)
  match phase {
    :l1 => PhaseCurrents { l1: milliamps }
    :l2 => PhaseCurrents { l2: milliamps }
    :l3 => PhaseCurrents { l3: milliamps }
  }
}

pub fn PhaseCurrents.on(self, phase: Phase) -> F64 {
  match phase {
    :l1 => @l1
    :l2 => @l2
    :l3 => @l3
  }
}

pub fn PhaseCurrents.highest(self) -> F64 { max(@l1, max(@l2, @l3)) }

pub fn PhaseCurrents.lowest(self) -> F64 { min(@l1, min(@l2, @l3)) }

pub proof fn adding_is_exact(a: Milliamps, b: Milliamps) { claim F64(a) + F64(b) == F64(a + b) }

pub proof fn subtracting_is_exact(a: Milliamps, b: Milliamps) {
  claim F64(a) - F64(b) == F64(a - b)
}
