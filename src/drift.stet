// The arithmetic of a jar's health: its baseline, its drift from that, and the flag for a drift.

pub type MicroOhms = Int where it >= 1, "has to be at least 1"

// A drift in whole permille. It's wide enough for any reading against any baseline.
pub type Permille = i128

// How many of a jar's first readings set its baseline.
pub const baseline_readings = 3

pub table Flag | severity: Int {
  ok           | 0
  warning      | 1
  failure      | 2
}

// The drifts, in permille, at which a jar is flagged.
pub data Levels { warning: Int, failure: Int } where 0 < warning < failure

pub const default_levels = Levels { warning: 200, failure: 500 }

// Returns the lowest of a jar's first readings, since a failing jar and a poor probe contact both
// read high.
pub fn baseline(first: [MicroOhms]) -> MicroOhms {
  require 1 <= first.size <= baseline_readings

  claim first.has(result)
  claim every reading in first { result <= reading }

  first.min() else panic("there's at least one reading")
}

// Returns how far the reading is above the baseline, with any fraction of a permille dropped.
pub fn permille(reading: MicroOhms, baseline: MicroOhms) -> Permille {
  spec rise = 1000 * (reading - baseline)
  claim if rise >= 0 { result * baseline <= rise < (result + 1) * baseline }
  claim if rise <= 0 { (result - 1) * baseline < rise <= result * baseline }

  i128(reading - baseline) * 1000 / baseline
}

pub fn Levels.flag(self, drift: Permille) -> Flag {
  claim (result == :failure) == (drift >= @failure)
  claim (result == :ok) == (drift < @warning)

  if drift >= @failure { :failure } else if drift >= @warning { :warning } else { :ok }
}

pub proof fn flag_never_falls_as_drift_grows(levels: Levels, less: Permille, more: Permille) {
  require less <= more

  claim levels.flag(less).severity <= levels.flag(more).severity
}

// Rounding neither hides a jar that's past a level nor flags one that's short of it.
pub proof fn flag_matches_the_exact_drift(levels: Levels, reading: MicroOhms, base: MicroOhms) {
  spec flag = levels.flag(permille(reading, base))
  claim (flag == :failure) == (1000 * reading >= (1000 + levels.failure) * base)
  claim (flag == :ok) == (1000 * reading < (1000 + levels.warning) * base)
}
