// Exact decimal numbers, in one type that's wide enough for every Int and every Decimal.

part proofs/number

import decimal

internal const places = 18
const max_digits = 38
const units_in_one: i128 = 1_000_000_000_000_000_000
internal const max_units: i128 = 99_999_999_999_999_999_999_999_999_999_999_999_999

// A count of 10^-18, which is the finest place that a Decimal can have.
pub type Units = i128 where -max_units <= it <= max_units

// An exact number with up to 20 digits before the point and 18 after it.
pub data Number { units: Units }

pub Number is Ordered

pub Number is Shown {
  fn text(self) -> Text { decimal.text(@units, places).without_trailing_zeros() }
}

pub type NumberError = not_a_number | too_many_digits

pub NumberError is Shown {
  fn text(self) -> Text {
    match self {
      :not_a_number => "that isn't a number"
      :too_many_digits => "a number can have at most 20 digits before the point and 18 after it"
    }
  }
}

pub fn Number.new(whole: Int) -> Number {
  claim result.units == whole * 10.power(18)

  Number { units: i128(whole) * units_in_one }
}

pub fn Number.from_decimal<D: Decimal>(value: D) -> Number {
  claim result.units == value.units * 10.power(18 - D.places)

  Number { units: i128(value.units) * Int(10).pow(places - D.places) }
}

// Reads a number as a program writes it, such as "-12.5" or "1e6". It never rounds.
pub fn Number.parse(text: Str) -> Number fails NumberError {
  claim if succeeds { spells(text, '.', result) }

  written = decimal.split(text) else fail :not_a_number
  number = of_written(written) else fail :too_many_digits
  proof parts_spell_the_same(text, written, number)
  number
}

fn of_written(written: decimal.Written) -> Number? {
  proved require is_all_digits(written.whole) and is_all_digits(written.fraction)

  claim if result is some(number) { equals_written(number, written) }

  (digits, exponent) = written.significant()
  proof zeros_only_scale(written, digits, exponent)
  if digits.is_empty() { return Number(0) }

  zeros = exponent + places
  if zeros < 0 or digits.size + zeros > max_digits { return none }

  proof few_digits_fit(digits)
  magnitude = i128.parse(digits) catch _ { return none }
  units = try shifted(magnitude, zeros)
  proof shifts_combine(magnitude, exponent - written.scale(), written.scale() + places)
  Number { units: if written.is_negative { -units } else { units } }
}

// Returns none if the number isn't whole, or is too large for an Int.
pub fn Number.to_int(self) -> Int? {
  claim every whole: Int { (result == whole) == (@units == whole * 10.power(18)) }

  if @units % units_in_one == 0 { Int.of(@units / units_in_one) } else { none }
}

// Returns none if the number has more places than D, or is too large for it.
pub fn Number.to_decimal<D: Decimal>(self) -> D? { D.read(@text()) }

// Returns none if the product is too large.
internal fn Number.times_ten_to(self, exponent: Size) -> Number? {
  claim if result is some(product) { product.units == @units * 10.power(exponent) }
  claim (result is not none) == (-(10.power(38)) < @units * 10.power(exponent) < 10.power(38))

  Number { units: try shifted(@units, exponent) }
}

// Appends zeros to a count. Returns none if that's too large, or if it would have to drop digits.
fn shifted(count: i128, zeros: Int) -> Units? {
  claim if result is some(units) { units == count * 10.power(zeros) }
  claim (result is not none) == (zeros >= 0 and -max_units <= count * 10.power(zeros) <= max_units)

  if zeros < 0 { return none }
  var product = count
  for done in 0..zeros {
    // These two steps keep the search short enough for an importer's `stet prove`.
    invariant product == count * 10.power(done)

    // A product that overflows now would only grow.
    proof more_zeros_only_grow(count, done + 1, zeros)
    product = try product.checked_mul(10)
  }

  Units.of(product)
}

// Whether a numeral, such as "-1,250.5e3", stands for exactly this number. Of the two powers of
// ten, the one with a negative exponent is 1, so nothing is divided.
internal spec fn spells(numeral: [u8], mark: u8, number: Number) -> Bool {
  end = numeral.find_where(byte => byte is 'e' | 'E') else numeral.size
  exponent = if end < numeral.size { parsed_int(numeral[end + 1..]) else 0 } else { 0 }
  mantissa = numeral[..end]
  fraction = mantissa[mantissa.find_where(byte => byte == mark) else end..]
  magnitude = value_of_digits(digits_in(mantissa), 10)
  signed = if numeral.starts_with("-") { -magnitude } else { magnitude }
  zeros = 18 + exponent - digits_in(fraction).size
  number.units * 10.power(-zeros) == signed * 10.power(zeros)
}

internal spec fn digits_in(text: [u8]) -> [u8] { text.filter(byte => '0' <= byte <= '9') }
