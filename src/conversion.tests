fn converted(written: Str, source: Measure, target: Measure, days: Str = "0") -> Text {
  conversion = Conversion {
    source_text: "",
    source,
    target,
    days_in_year: DaysInYear.of(Number.parse(days)),
  }

  conversion.apply(Number.parse(written)).map(value => value.text()) else "refused"
}

// Each measure is defined by another, apart from the table of sizes.
test converted {
  "1", :gram, :milligram        => "1000"
  "1", :kilogram, :gram         => "1000"
  "1", :tonne, :kilogram        => "1000"
  "1", :pound, :gram            => "453.59237"
  "1", :pound, :ounce           => "16"
  "1", :stone, :pound           => "14"
  "1", :centimeter, :millimeter => "10"
  "1", :meter, :centimeter      => "100"
  "1", :kilometer, :meter       => "1000"
  "1", :inch, :centimeter       => "2.54"
  "1", :foot, :inch             => "12"
  "1", :yard, :foot             => "3"
  "1", :mile, :yard             => "1760"
  "1", :centiliter, :milliliter => "10"
  "1", :liter, :centiliter      => "100"
  "1", :second, :millisecond    => "1000"
  "1", :minute, :second         => "60"
  "1", :hour, :minute           => "60"
  "1", :day, :hour              => "24"
  "1", :week, :day              => "7"
  "1", :year, :month            => "12"
}

test "a number is never rounded" {
  expect converted("-45", :minute, :hour) == "-0.75"
  expect converted(each("20", "-20"), :minute, :hour) == "refused"
  expect converted("1e-15", :gram, :kilogram) == "0.000000000000000001"
  expect converted("1e-16", :gram, :kilogram) == "refused"
}

const largest = "99999999999999999999.999999999999999999"

test "only the result has to fit in a number" {
  expect converted("99999999999999999.999", :kilogram, :gram) == "99999999999999999999"
  expect converted(each("1e17", "-1e17", largest), :kilogram, :gram) == "refused"
  expect converted(largest, :day, :year, days: largest) == "1"
  expect converted("12", :month, :day, days: "1e-18") == "0.000000000000000001"
}

test "a month is a twelfth of the year's days" {
  expect converted("1", :month, :day, days: "365.25") == "30.4375"
  expect converted("1", :month, :day, days: "365") == "refused"
  expect converted("730", :hour, :month, days: "365") == "1"
  expect converted("1", :year, :month, days: "365") == "12"
  expect converted("1", :week, :day, days: "365") == "7"
}
