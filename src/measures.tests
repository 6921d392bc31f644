fn measure_in(unit: Str) -> Text {
  named_by(tokens.split(unit, :point))?.measure.name else "unlisted"
}

test measure_in {
  "KG"                 => "kilogram"
  "mL"                 => "milliliter"
  "MIN"                => "minute"
  "MM"                 => "millimeter"
  "Metric Tons a year" => "tonne"
  "hours per week"     => "hour"
  "miles an hour"      => "mile"
  "m/s"                => "meter"
  "oz. of flour"       => "ounce"
  "years ago"          => "year"
}

test "a unit isn't listed if its size is in doubt" {
  unit =
    each("", "ton", "metric", "ML", "MG", "MS", "feet squared", "m²", "fl oz", "pounds sterling")
  expect measure_in(unit) == "unlisted"
}
