// Converts a number from one measure to another, exactly or not at all.

import big { Integer }
import ./measures { Measure }
import ./number { Number, Units }

pub type DaysInYear = Number where it.units > 0

// `name` is the source as it was written. Without the days in a year, the two measures have to be
// of one dimension.
pub data Conversion { name: Text, source: Measure, target: Measure, days_in_year: DaysInYear? }

// Returns none if the result would have to be rounded, or is too large.
pub fn Conversion.apply(self, written: Number) -> Number? {
  claim every value: Number { (result == value) == @is_same_quantity(written, value) }

  division = try @quantity(written.units, @source).div_rem_floor(@quantity(1, @target))
  if not division.remainder.is_zero() { return none }
  Number { units: try Units.of(try division.quotient.to_i128()) }
}

// Whether `written` is the same quantity as `value`, or is above it by no more than `stride`. Only
// `value` is in the target measure.
pub fn Conversion.is_just_above(self, written: Number, value: Number, stride: Number) -> Bool {
  claim result == (0 <= @excess(written, value) <= stride.units * @size_of(@source))

  excess = @quantity(written.units, @source).sub(@quantity(value.units, @target))
  excess.sign() >= 0 and excess.compare(@quantity(stride.units, @source)) <= 0
}

// Returns a count of a measure, on a scale that's fine enough for every quantity to be whole. That
// can take over 80 digits.
fn Conversion.quantity(self, count: i128, measure: Measure) -> Integer {
  claim result.value() == count * @size_of(measure)

  in_dimension = Integer.from_i128(count).mul_int(measure.size)
  days = @days_in_year else return in_dimension
  if measure.dimension == :calendar {
    in_dimension.mul(Integer.from_i128(days.units)).mul_int(Measure.day.size)
  } else {
    in_dimension.mul(Integer.from_i128(Number(1).units)).mul_int(Measure.year.size)
  }
}

pub spec fn Conversion.is_same_quantity(self, written: Number, value: Number) -> Bool {
  written.units * @size_of(@source) == value.units * @size_of(@target)
}

spec fn Conversion.excess(self, written: Number, value: Number) -> Int {
  written.units * @size_of(@source) - value.units * @size_of(@target)
}

// A month is a twelfth of the year's days. So that nothing is divided, the other measures are
// multiplied by twelve instead.
spec fn Conversion.size_of(self, measure: Measure) -> Int {
  claim result > 0

  days = @days_in_year else return measure.size
  measure.size
    * if measure.dimension == :calendar { days.units * 86_400_000 } else { 12 * 10.power(18) }
}
