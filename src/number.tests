type Whole = Decimal(0)
type Usd = Decimal(2)
type Finest = Decimal(18)

fn reprinted(text: Str) -> Text { Number.parse(text).text() }

test reprinted {
  "0"      => "0"
  "-0.0"   => "0"
  "100"    => "100"
  "-12.50" => "-12.5"
  ".5"     => "0.5"
  "1e6"    => "1000000"
  "1e-18"  => "0.000000000000000001"
}

test "the widest number is kept exactly" {
  widest = "{each("", "-")}99999999999999999999.999999999999999999"
  expect reprinted(widest) == widest
}

test "a number that doesn't fit is refused, and not rounded" {
  text = each("1e20", "-1e20", "1e-19", "1.0000000000000000001", "1e99999999999", "1e-99999999999")
  expect Number.parse(text) fails :too_many_digits
}

expect Number.parse("7".repeat(50)) fails :too_many_digits

test "other text isn't a number" {
  expect Number.parse(each("", " 1", "1,000", "inf", "1.2.3")) fails :not_a_number
}

test "every Int converts both ways, and keeps its order" (a: Int, b: Int) {
  expect Number(a).to_int() == a
  expect Number.parse("{a}") == Number(a)
  expect (Number(a) < Number(b)) == (a < b)
}

test "every Decimal converts both ways" (price: Usd, fine: Finest) {
  expect Number.from_decimal(price).to_decimal<Usd>() == price
  expect Number.from_decimal(fine).units == fine.units
}

test "a conversion that would lose digits gives none" {
  expect Number.parse(each("1.5", "1e19")).to_int() is none
  expect Number.parse("1.005").to_decimal<Usd>() is none
}

test "what's printed reads back the same" (number: Number) {
  expect Number.parse("{number}") == number
}

test "the extremes of a Decimal fit, however many places it has" {
  units = each(Int.min_value(), -1, Int.max_value())
  expect Number.from_decimal(Whole.units(units)) == Number(units)
  expect Number.from_decimal(Usd.units(units)) == Number.parse("{units}e-2")
  expect Number.from_decimal(Finest.units(units)) == Number.parse("{units}e-18")
}

type Padding = Int where 0 <= it <= 45

test "a number that fits is accepted, wherever its point is and however it's padded" (
  number: Number,
  leading: Padding,
  trailing: Padding,
  point: Padding,
) {
  digits = "0".repeat(leading) + number.units.abs().text() + "0".repeat(trailing)
  fraction = digits.last_bytes(point)
  whole = digits.first_bytes(digits.size - fraction.size)
  sign = if number.units < 0 { "-" } else { "" }
  expect Number.parse("{sign}{whole}.{fraction}e{fraction.size - trailing - 18}") == number
}
