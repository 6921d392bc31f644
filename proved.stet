// The spec's promises, proved of what `Bands.read` returns. They're worded apart from the rules
// that the code follows, so that a mistake in a rule can't hide in both.

import ./bands { Band, Bands, Bound, Choice, Inference, Number, Options, Step, Width }
import ./src/checks
import ./src/conversion { Conversion, excess }
import ./src/coverage
import ./src/endpoints
import ./src/grid { is_on_step }
import ./src/measures { Measure }
import ./src/reading { unscaled }
import ./src/scales { Scales }
import ./src/spaces
import ./src/syntax { Label, Limit }

// An end that's left to inference is included if no other band starts or stops across from it.
pub proof fn lone_ends_are_included(labels: [Text], step: Step, options: Options, at: Int) {
  require 0 <= at < labels.size

  claim if Bands.read(labels, step, options) returns found
      and found.bands[at].low is some(low)
      and low.reason != :stated
      and every other, band in found.bands { other == at or band.high?.value != low.value } {
    found.bands[at].holds(low.value)
  }

  claim if Bands.read(labels, step, options) returns found
      and found.bands[at].high is some(high)
      and high.reason != :stated
      and every other, band in found.bands { other == at or band.low?.value != high.value } {
    found.bands[at].holds(high.value)
  }

  if Bands.read(labels, step, options) returns found
      and reading.read_all(
        labels,
        step,
        options.decimal_mark,
        options.letters,
        options.target(),
      ) returns written {
    settled = endpoints.settle(written.ranges, options.tie_break)
    prove spaces.are_ascending(settled)
    lone_ends_survive_closing(settled, found.bands, options.widest_space, at)
  }
}

proof fn lone_ends_survive_closing(settled: [Band], closed: [Band], widest: Width?, at: Int) {
  require 0 <= at < settled.size, closed.size == settled.size, spaces.are_ascending(settled)
  require every other, band in settled { spaces.is_closed_as(band, closed[other], settled, widest) }
  require includes_lone_ends(settled, at)

  claim includes_lone_ends(closed, at)
}

spec fn includes_lone_ends(bands: [Band], at: Int) -> Bool {
  own = bands.get(at) else return false
  (if own.low is some(low)
      and low.reason != :stated
      and every other, band in bands { other == at or band.high?.value != low.value } {
    own.holds(low.value)
  })
    and if own.high is some(high)
        and high.reason != :stated
        and every other, band in bands { other == at or band.low?.value != high.value } {
          own.holds(high.value)
        }
}

// So "18–24" and "25–34" include their ends. Two such bands leave a gap for every step finer than
// 1, and none for a step of 1.
pub proof fn only_finer_steps_leave_a_gap(found: Bands) {
  require found.bands.size == 2
  require is_closed(found.bands[0].low, 18) and is_closed(found.bands[0].high, 24)
  require is_closed(found.bands[1].low, 25) and is_closed(found.bands[1].high, 34)

  claim if found.step == Number(1) { found.gaps.is_empty() }
  claim if found.step < Number(1) { not found.gaps.is_empty() }

  step = found.step
  if step < Number(1) {
    lower = Number { units: Number(24).units - Number(24).units.floor_mod(step.units) }
    between = Number { units: lower.units + step.units }
    higher = Number { units: Number(34).units - Number(34).units.floor_mod(step.units) }
    prove coverage.is_held_on_step(found.bands, step, lower)
      and coverage.is_held_on_step(found.bands, step, higher)
    prove coverage.falls_between(found.bands, step, between)
  }

  if found.gaps.first() is some(gap) {
    prove gap.holds(gap.first) and coverage.falls_between(found.bands, step, gap.first)
  }
}

spec fn is_closed(settled: Bound?, whole: Int) -> Bool {
  settled is some(bound) and bound.is_included and bound.value.units == whole * 10.power(18)
}

// Closing spaces moves no value that has a band, and gives a band nothing that's far from it.
pub proof fn closing_only_fills_spaces(
  labels: [Text],
  step: Step,
  options: Options,
  value: Number,
) {
  spec unclosed = Options { ..options, widest_space: none }

  claim if Bands.read(labels, step, unclosed) returns before
      and Bands.read(labels, step, options) returns after {
    every at, band in before.bands {
      after.bands[at].holds(value) == band.holds(value)
        or (not before.bands.any(other => other.holds(value))
          and band.high is some(end)
          and options.widest_space is some(widest)
          and 0 < value.units - end.value.units <= widest.units)
    }
  }

  if Bands.read(labels, step, unclosed) returns before
      and Bands.read(labels, step, options) returns after {
    spaces.only_unheld_values_move(before.bands, after.bands, options.widest_space, value)
  }
}

// A band that closing changes in any way is listed with both ends, and no longer with its old one.
pub proof fn stretches_are_listed(labels: [Text], step: Step, options: Options, at: Int) {
  spec unclosed = Options { ..options, widest_space: none }

  require 0 <= at < labels.size

  claim if Bands.read(labels, step, unclosed) returns before
      and Bands.read(labels, step, options) returns after
      and after.bands[at] != before.bands[at] {
    after.bands[at].low == before.bands[at].low
      and before.bands[at].high is some(old_end)
      and after.bands[at].high is some(new_end)
      and after.inferences.has(Inference { band: at, choice: :stretched(old_end.value, new_end) })
      and not after.inferences.has(Inference { band: at, choice: :high(old_end) })
  }

  if Bands.read(labels, step, unclosed) returns before
      and Bands.read(labels, step, options) returns after
      and reading.read_all(
        labels,
        step,
        options.decimal_mark,
        options.letters,
        options.target(),
      ) returns written
      and after.bands[at] != before.bands[at] {
    closing_comes_last(labels, step, options)
    prove before.bands == endpoints.settle(written.ranges, options.tie_break)
    prove every choice in written.choices[at] { choice is not :high(_) }
  }
}

// The option changes nothing in how the labels are read, or in how their endpoints are settled.
proof fn closing_comes_last(labels: [Text], step: Step, options: Options) {
  spec unclosed = Options { ..options, widest_space: none }

  claim if Bands.read(labels, step, unclosed) returns before
      and Bands.read(labels, step, options) returns after {
    spaces.are_ascending(before.bands) and every at, band in before.bands {
      spaces.is_closed_as(band, after.bands[at], before.bands, options.widest_space)
    }
  }
}

// In a label with no multiplier, a stated bound is the quantity that's written there, whatever the
// other labels say.
pub proof fn stated_quantities_stand(labels: [Text], step: Step, options: Options, at: Int) {
  require 0 <= at < labels.size

  claim if Bands.read(labels, step, options) returns found
      and options.target() returns target
      and target.measure is some(mine)
      and checks.parse_all(labels, options.decimal_mark, target) returns parsed
      and Scales(parsed, step, options.letters, target) returns scales
      and has_no_multiplier(parsed[at].low, scales)
      and has_no_multiplier(parsed[at].high, scales) {
    is_converted(parsed[at].low, found.bands[at].low, mine, found.inferences, at)
      and is_converted(parsed[at].high, found.bands[at].high, mine, found.inferences, at)
  }

  if Bands.read(labels, step, options) returns found
      and options.target() returns target
      and target.measure is some(mine)
      and checks.parse_all(labels, options.decimal_mark, target) returns parsed
      and Scales(parsed, step, options.letters, target) returns scales
      and has_no_multiplier(parsed[at].low, scales)
      and has_no_multiplier(parsed[at].high, scales)
      and reading.read_all(
        labels, step, options.decimal_mark, options.letters, target,
      ) returns written {
    (label, band, choices) = (parsed[at], found.bands[at], written.choices[at])
    prove written.is_true_to(parsed, scales)
    prove every choice in choices { found.inferences.has(Inference { band: at, choice }) }
    prove reading.lists_conversions(choices, label, written.scaled[at], scales)
    prove written.scaled[at] == unscaled(label)
    one_quantity_stands(scales, label, label.low, band.low, choices, found.inferences, at)
    one_quantity_stands(scales, label, label.high, band.high, choices, found.inferences, at)
  }
}

proof fn one_quantity_stands(
  scales: Scales,
  label: Label,
  written: Limit?,
  settled: Bound?,
  choices: [Choice],
  inferences: [Inference],
  band: Int,
) {
  spec needed = scales.sources.conversion(label, written)

  require written == label.low or written == label.high, has_no_multiplier(written, scales)
  require reading.lists_conversions(choices, label, unscaled(label), scales)
  require every choice in choices { inferences.has(Inference { band, choice }) }
  require if written is some(limit) and limit.wording is :included | :excluded {
    settled is some(bound)
      and bound.is_included == (limit.wording == :included)
      and excess(needed, limit.amount.number, bound.value) == 0
  }

  claim if scales.target().measure is some(mine) {
    is_converted(written, settled, mine, inferences, band)
  }

  if written is some(limit) and settled is some(bound) and needed is some(change) {
    conversion.sizes_decide(change, limit.amount.number, bound.value)
  }
}

spec fn has_no_multiplier(written: Limit?, scales: Scales) -> Bool {
  if written is some(limit) { scales.multipliers().zeros(limit.amount) == 0 }
}

// It's as much as was written, it's included or excluded as stated, and a change of unit is listed.
spec fn is_converted(
  written: Limit?,
  settled: Bound?,
  mine: Measure,
  inferences: [Inference],
  band: Int,
) -> Bool {
  if written is some(Limit { amount, wording })
      and wording is :included | :excluded
      and measures.named_by(amount.words) is some(theirs)
      and theirs.measure.dimension == mine.dimension {
    settled is some(bound)
      and bound.value.units * mine.size == amount.number.units * theirs.measure.size
      and bound.is_included == (wording == :included)
      and (theirs.measure == mine or inferences.has(Inference {
        band,
        choice: :converted(amount.number, theirs.text, bound.value),
      }))
  }
}

// A quantity is below, at or above a converted bound, whichever of two units they're both put in.
pub proof fn comparisons_ignore_my_unit(
  to_mine: Conversion,
  other: Measure,
  written: Number,
  value: Number,
) {
  spec to_other = Conversion { ..to_mine, target: other }
  spec between = Conversion { ..to_other, source: to_mine.target }

  claim if to_mine.apply(written) is some(bound)
      and to_other.apply(written) is some(other_bound)
      and between.apply(value) is some(other_value) {
    (value < bound) == (other_value < other_bound)
      and (value == bound) == (other_value == other_bound)
  }

  if to_mine.apply(written) is some(bound)
      and to_other.apply(written) is some(other_bound)
      and between.apply(value) is some(other_value) {
    conversion.keeps_order(between, value, other_value, bound, other_bound)
  }
}
