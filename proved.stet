// The spec's promises, proved of what `Bands.read` returns. They're worded apart from the rules
// that the code follows, so that a mistake in a rule can't hide in both.

import ./bands { Bands, Bound, Number, Options, Step }
import ./src/coverage
import ./src/grid { is_on_step }

// An end that's left to inference is included if no other band starts or stops across from it.
pub proof fn lone_ends_are_included(labels: [Text], step: Step, options: Options, at: Int) {
  require 0 <= at < labels.size

  claim if Bands.read(labels, step, options) returns found
      and found.bands[at].low is some(low)
      and low.reason != :stated
      and every other, band in found.bands { other == at or band.high?.value != low.value } {
    found.bands[at].holds(low.value)
  }

  claim if Bands.read(labels, step, options) returns found
      and found.bands[at].high is some(high)
      and high.reason != :stated
      and every other, band in found.bands { other == at or band.low?.value != high.value } {
    found.bands[at].holds(high.value)
  }
}

// So "18–24" and "25–34" include their ends. Two such bands leave a gap for every step finer than
// 1, and none for a step of 1.
pub proof fn only_finer_steps_leave_a_gap(found: Bands) {
  require found.bands.size == 2
  require is_closed(found.bands[0].low, 18) and is_closed(found.bands[0].high, 24)
  require is_closed(found.bands[1].low, 25) and is_closed(found.bands[1].high, 34)

  claim if found.step == Number(1) { found.gaps.is_empty() }
  claim if found.step < Number(1) { not found.gaps.is_empty() }

  step = found.step
  if step < Number(1) {
    lower = Number { units: Number(24).units - Number(24).units.floor_mod(step.units) }
    between = Number { units: lower.units + step.units }
    higher = Number { units: Number(34).units - Number(34).units.floor_mod(step.units) }
    prove coverage.is_held(found.bands, step, lower) and coverage.is_held(found.bands, step, higher)
    prove coverage.falls_between(found.bands, step, between)
  }

  if found.gaps.first() is some(gap) {
    prove gap.holds(gap.first) and coverage.falls_between(found.bands, step, gap.first)
  }
}

spec fn is_closed(settled: Bound?, whole: Int) -> Bool {
  settled is some(bound) and bound.is_included and bound.value.units == whole * 10.power(18)
}
