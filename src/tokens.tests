fn keys(label: Str, mark: DecimalMark = :point) -> Text {
  split(label, mark)
    .map(token => match token.kind {
      :number(value) => value.text()
      :currency => "¤{token.key}"
      :word | :symbol => token.key
    })
    .join("|")
}

test keys {
  ""                      => ""
  " Under 18 "            => "under|18"
  "25 to <40"             => "25|to|<|40"
  "−5—−1 °C"              => "-|5|-|-|1|°c"
  "≥ US$1,250.50"         => ">=|¤us$|1250.5"
  "Rs.1,00,000 & above"   => "¤rs|100000|and|above"
  "10\u{202f}000–20’000€" => "10000|-|20000|¤€"
  "１８〜２４"            => "18|~|24"
  "1..5"                  => "1|~|5"
  ".5-1e-3"               => "0.5|-|0.001"
  "5-year-olds"           => "5|-|year|olds"
  "None or one"           => "0|or|1"
  "10³"                   => "10|³"
  "\u{feff}max. 5"        => "max|5"
}

expect keys("1.250,50–2 000", :comma) == "1250.5|-|2000"

test "a number that was written with the other decimal mark is refused" {
  numeral =
    each("1,5", "0,500", "1,2345", "1.000,50", "1.000.000", "1234,567", "10 20", "1 234,567")
  expect keys(numeral) fails :bad_number(_)
  expect keys("18.5", :comma) fails :bad_number("18.5")
}

expect keys("1e30") fails :too_many_digits

test "an exponent doesn't count toward a group of three digits" {
  expect keys(each("1,2e3", "10,5E1")) fails :bad_number(_)
  expect keys("1.2e3", :comma) fails :bad_number("1.2e3")
  expect keys("1,2e3", :comma) == "1200" and keys("1,000e3") == "1000000"
}

test "a number reads back however its digits are grouped" (signed: Number) {
  value = Number { units: signed.units.abs() }
  (mark, separator) = each((DecimalMark.point, ","), (:point, "'"), (:comma, "."), (:comma, " "))
  grouped = value.text().with_commas().replace(",", "_").replace(".", mark.symbol)
  expect keys(grouped.replace("_", separator), mark) == value.text()
}
