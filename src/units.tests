fn common(texts: [Str]) -> Text {
  var unit = Unit {}
  for text in texts { unit = unit.merge(of_label(syntax.parse(text, :point))) }
  unit.text
}

test common {
  ["1–2"]                                     => ""
  ["1–2 kg", "2+"]                            => "kg"
  ["10%–20"]                                  => "%"
  ["under 1 year", "1–2 Years", "3+ yrs old"] => "year"
  ["1 child", "2–3 children"]                 => "child"
  ["1 lb", "2–3 lbs"]                         => "lb"
  ["under €10", "10–20 €"]                    => "€"
  ["under $10", "$10–20 a day", "$20+/day"]   => "$ a day"
  ["under $10", "$10–20 CAD", "$20–$30 CAD"]  => "$ CAD"
  ["1 hour to under 2 hours per week"]        => "hours per week"
  ["€10–20 € a day"]                          => "€ a day"
  ["(-inf, inf)"]                             => ""
  ["<18.5 kg/m²"]                             => "kg/m²"
}

test "different units in one label are refused" {
  expect common(["500 g–1 kg"]) fails :mixed_units("g", "kg")
  expect common([each("50p–£1", "$1–2€", "$1–€2", "EUR 1–2 USD", "5 ms–1 m")]) fails :mixed_units(
    _, _,
  )
}

test "ago or of after the second unit covers the first" {
  words = each("ago", "ago per visit", "of experience", "of work a decade")
  label = each("1 year to 2 years", "2 yr–1 years", "under 2 years but over 1 years")
  expect common(["{label} {words}"]) == "years {words}"
}

expect common(["10% to 20% of income"]) == "% of income"
expect common(["$5 to $10 of sales"]) == "$ of sales"
expect common(["1 hour a day to 2 hours a day of TV"]) == "hours a day of TV"

test "ago and of don't reach forward, to another unit or to another label" {
  words = each("ago", "of experience")
  labels: List<Str> = each(
    ["1 year {words} to 2 years"],
    ["under 2 years {words} but over 1 year"],
    ["6 months to 1 year {words}"],
    ["1 year of study to 2 years {words}"],
    ["1–2 years {words}", "3–4 years"],
    ["3–4 years", "1 year to 2 years {words}"],
  )
  expect common(labels) fails :mixed_units(_, _)
}

test "no other word covers the first unit" {
  expect common(["1 year to 2 years {each("hence", "ago roughly")}"]) fails :mixed_units(_, _)
}

test "different units in two labels are refused" {
  expect common(["under 6 months", "1–2 years"]) fails :mixed_units("months", "years")
  expect common(["under $500", "$1–5 mil"]) fails :mixed_units("$", "$ mil")
  expect common(["under 5 mW", "5+ MW"]) fails :mixed_units("mW", "MW")
  expect common(["under 5 mWh", "5+ MWh"]) fails :mixed_units("mWh", "MWh")
  expect common(["under 5 V", "5+ V A"]) fails :mixed_units("V", "V A")
}

const spellings: List<Text> = [
  "y yr yrs year years",
  "mo mos month months",
  "wk wks week weeks",
  "day days",
  "h hr hrs hour hours",
  "min mins minute minutes",
  "sec secs second seconds",
  "mi mile miles",
  "ft foot feet",
  "in inch inches",
  "% percent pct",
  "child children",
  "person persons people",
  "time times",
  // These have each kind of regular plural, and some look like each other.
  "box boxes",
  "glass glasses",
  "bus buses",
  "dose doses",
  "match matches",
  "dish dishes",
  "waltz waltzes",
  "potato potatoes",
  "photo photos",
  "shoe shoes",
  "copy copies",
  "calorie calories",
  "key keys",
  "CPU CPUs",
  "mil mils",
  "car cars",
  "care cares",
  "m",
  "ms",
]

test "two spellings match exactly when they're of the same unit" {
  (one, other) = (each(spellings), each(spellings))
  for first in one.words() {
    for second in other.words() {
      found = common(["1 {first}", "2 {second}"]) catch :mixed_units(_, _) { "" }
      expect (found == first) == (one == other)
    }
  }
}

expect common(["1 glass", "2–3 glasses"]) == "glass"
expect common(["1 country", "2–5 countries"]) == "country"
