// Exact decimal numbers, in one type that's wide enough for every Int and every Decimal.

import decimal

const places = 18
const units_in_one: i128 = 1_000_000_000_000_000_000
internal const max_units: i128 = 99_999_999_999_999_999_999_999_999_999_999_999_999

// A count of 10^-18, which is the finest place that a Decimal can have.
pub type Units = i128 where -max_units <= it <= max_units

// An exact number with up to 20 digits before the point and 18 after it.
pub data Number { units: Units }

pub Number is Ordered

pub Number is Shown {
  fn text(self) -> Text { decimal.text(@units, places).without_trailing_zeros() }
}

pub type NumberError = not_a_number | too_many_digits

pub NumberError is Shown {
  fn text(self) -> Text {
    match self {
      :not_a_number => "that isn't a number"
      :too_many_digits => "a number can have at most 20 digits before the point and 18 after it"
    }
  }
}

pub fn Number.new(whole: Int) -> Number {
  claim result.units == whole * 10.power(18)

  Number { units: i128(whole) * units_in_one }
}

pub fn Number.from_decimal<D: Decimal>(value: D) -> Number {
  claim result.units == value.units * 10.power(18 - D.places)

  Number { units: i128(value.units) * Int(10).pow(places - D.places) }
}

// Reads a number as a program writes it, such as "-12.5" or "1e6". It never rounds.
pub fn Number.parse(text: Str) -> Number fails NumberError {
  written = decimal.split(text) else fail :not_a_number
  (digits, exponent) = written.significant()
  if digits.is_empty() { return Number(0) }

  magnitude = i128.parse(digits) catch _ { fail :too_many_digits }
  units = shifted(magnitude, exponent + places) else fail :too_many_digits
  Number { units: if written.is_negative { -units } else { units } }
}

// Returns none if the number isn't whole, or is too large for an Int.
pub fn Number.to_int(self) -> Int? {
  if @units % units_in_one == 0 { Int.of(@units / units_in_one) } else { none }
}

// Returns none if the number has more places than D, or is too large for it.
pub fn Number.to_decimal<D: Decimal>(self) -> D? { D.read(@text()) }

// Returns none if the product is too large.
internal fn Number.times_ten_to(self, exponent: Size) -> Number? {
  Number { units: try shifted(@units, exponent) }
}

// Appends zeros to a count. Returns none if that's too large, or if it would have to drop digits.
fn shifted(count: i128, zeros: Int) -> Units? {
  if zeros < 0 { return none }
  var product = count
  for _ in 0..zeros { product = try product.checked_mul(10) }
  Units.of(product)
}
