// Converts a number from one measure to another, exactly or not at all.

import big { Integer }
import ./measures { Measure }
import ./number { Number, Units }

pub type DaysInYear = Number where it.units > 0

// `source_text` is the source as it was written. Without the days in a year, the two measures have
// to be of one dimension.
pub data Conversion {
  source_text: Text,
  source: Measure,
  target: Measure,
  days_in_year: DaysInYear?,
}

// Returns none if the result would have to be rounded, or is too large.
pub fn Conversion.apply(self, written: Number) -> Number? {
  claim every value: Number { (result == value) == (excess(self, written, value) == 0) }

  exact_quotient(@quantity(written.units, @source), @quantity(1, @target))
}

fn exact_quotient(dividend: Integer, divisor: Integer) -> Number? {
  proved require divisor.value() > 0

  claim every value: Number {
    (result == value) == (dividend.value() == value.units * divisor.value())
  }

  division = try dividend.div_rem_floor(divisor)
  if not division.remainder.is_zero() { return none }
  Number { units: try Units.of(try division.quotient.to_i128()) }
}

// Whether `written` is the same quantity as `value`, or is above it by no more than `stride`. Only
// `value` is in the target measure.
pub fn Conversion.is_just_above(self, written: Number, value: Number, stride: Number) -> Bool {
  claim result == (0 <= excess(self, written, value) <= stride.units * source_size(self))

  (start, below) = (@quantity(written.units, @source), @quantity(value.units, @target))
  start.compare(below) >= 0 and start.compare(below.add(@quantity(stride.units, @source))) <= 0
}

// Returns a count of a measure, on a scale that's fine enough for every quantity to be whole. That
// can take over 80 digits.
fn Conversion.quantity(self, count: i128, measure: Measure) -> Integer {
  claim result.value() == count * @size_of(measure)

  in_dimension = Integer.from_i128(count).mul_int(measure.size)
  days = @days_in_year else return in_dimension
  if measure.dimension == :calendar {
    in_dimension.mul(Integer.from_i128(days.units)).mul_int(Measure.day.size)
  } else {
    in_dimension.mul(Integer.from_i128(Number(1).units)).mul_int(Measure.year.size)
  }
}

// How far a written number is above a value in the caller's unit. It's zero if they're the same
// quantity. Here and below, none stands for a number that's in the caller's unit already.
pub spec fn excess(needed: Conversion?, written: Number, value: Number) -> Int {
  opaque

  written.units * source_size(needed) - value.units * target_size(needed)
}

pub spec fn source_size(needed: Conversion?) -> Int {
  claim result > 0

  if needed is some(change) { change.size_of(change.source) } else { 1 }
}

pub spec fn target_size(needed: Conversion?) -> Int {
  claim result > 0

  if needed is some(change) { change.size_of(change.target) } else { 1 }
}

// A month is a twelfth of the year's days. So that nothing is divided, the other measures are
// multiplied by twelve instead.
spec fn Conversion.size_of(self, measure: Measure) -> Int {
  claim result > 0

  days = @days_in_year else return measure.size
  measure.size
    * if measure.dimension == :calendar { days.units * 86_400_000 } else { 12 * 10.power(18) }
}

// The days in a year make no difference within a dimension.
pub proof fn sizes_decide(change: Conversion, written: Number, value: Number) {
  claim if change.source.dimension == change.target.dimension
      and excess(change, written, value) == 0 {
    written.units * change.source.size == value.units * change.target.size
  }
}

pub proof fn keeps_order(
  change: Conversion,
  one: Number,
  one_value: Number,
  other: Number,
  other_value: Number,
) {
  require excess(change, one, one_value) == 0, excess(change, other, other_value) == 0

  claim (one < other) == (one_value < other_value) and (one == other) == (one_value == other_value)
}
