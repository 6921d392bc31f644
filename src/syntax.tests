// A stated end has its bracket, a bare one has none, and an implied one has a tilde.
fn sketch(text: Str) -> Text {
  label = parse(text, :point)
  low = label.low.map(limit => ["(", "", "~", "["][Int(limit.wording)] + spelled(limit.amount))
  high = label.high.map(limit => spelled(limit.amount) + [")", "", "~", "]"][Int(limit.wording)])
  "{low else ""}..{high else ""}"
}

fn spelled(amount: Amount) -> Text {
  words = amount.words.map(word => " {word.text}").join("")
  "{amount.currency?.text else ""}{amount.number}{words}"
}

test "a label with one bound" {
  expect sketch(each("under 18", "<18", "Less than 18", "under-18", "under age 18")) == "..18)"
  expect sketch(each("≤ 18", "at most 18", "18 or younger", "no more than 18", "18 max")) == "..18]"
  expect sketch(each("over 65", "> 65", "in excess of 65", "aged over 65")) == "(65.."
  expect sketch(each("65+", "65-plus", "65 & up", "not under 65", "from 65 onward")) == "[65.."
  expect sketch("greater than or equal to 65") == "[65.."
  expect sketch("up to 5") == "..5~" and sketch("from 5") == "~5.."
}

test "a range that states neither end" {
  text =
    each("18–24", "18 -24", "18-to-24", "Ages 18 to 24", "between 18 and 24", "from 18 up to 24")
  expect sketch(text) == "18..24"
}

test "a range that leaves out its upper end" {
  text = each("25 to <40", "25-<40", "25 and under 40", "25 to but not including 40")
  expect sketch(text) == "25..40)"
}

test sketch {
  "3"                                 => "[3..3]"
  "None"                              => "[0..0]"
  "18 through 24"                     => "18..24]"
  "$10 and under $20"                 => "$10..$20)"
  "-10 and under -5"                  => "-10..-5)"
  "over 10 up to 20"                  => "(10..20"
  "under 20, but at least 10"         => "[10..20)"
  "10 or more but less than 20"       => "[10..20)"
  "min 10, max 20"                    => "[10..20]"
  "Over $11,000 but not over $44,725" => "($11000..$44725]"
  "-10--5"                            => "-10..-5"
  "-5 to +5"                          => "-5..5"
  "below -$5"                         => "..$-5)"
  "10–20 min"                         => "10..20 min"
  "$10–20k a year"                    => "$10..20 k a year"
  "3 or more times"                   => "[3 times.."
  "65 years of age and over"          => "[65 years.."
  "18-24-year-olds"                   => "18..24 year"
  "5–9 per 1,000"                     => "5..9 per 1,000"
  "<18.5 kg/m2"                       => "..18.5 kg / m 2)"
}

test "a label that could mean something else is refused" {
  expect sketch(each("", "under", "65-", "65 kg-", "65<", "between 5")) fails :incomplete
  expect sketch(each("50–100+", "over 65+", "under 5 to 10", "10 > 5")) fails :conflicting_bounds
  expect sketch("about 20") fails :unexpected("about")
}

test "no part of a label is skipped" {
  text = each(
    "5 or so",
    "5 and 10",
    "5+ to 10",
    "1-2-3",
    "5 ft 6",
    "1/2",
    "9:00–10:00",
    "not 5",
    "not up to 5",
    "10³",
    "-9 to-5",
    "below-5",
    "5+ but excluding 10",
    "never < 5",
    "[1 or so, 2]",
  )
  expect sketch(text) fails :unexpected(_)
}

test "an inequality may have a name, on either side" {
  expect sketch(each("18 ≤ age < 25", "25 > x >= 18", "BMI >= 18 and BMI < 25")) == "[18..25)"
  expect sketch(each("18 < x", "body mass > 18")) == "(18.."
}

test "a remark states the ends that say nothing themselves" {
  expect sketch("10–20 inclusive") == "[10..20]"
  expect sketch("between 10 and 20 (exclusive)") == "(10..20)"
  expect sketch("10 (incl.) to 20 (excl.)") == "[10..20)"
  expect sketch("over 10 to 20 inclusive") == "(10..20]"
  expect sketch("up to 20 inclusive") == "..20]"
  expect sketch("under 20 inclusive") fails :conflicting_bounds
}

test "interval notation states both ends" {
  expect sketch(each("(100,200]", "]100; 200]", " (1e+02, 200] ")) == "(100..200]"
  expect sketch("[1,000, 2,000) kg") == "[1000 kg..2000 kg)"
  expect sketch("(-Inf, -5]") == "..-5]" and sketch("[5, +∞)") == "[5.."
  expect sketch(
    each("[1, 2", "[1,000,2,000]", "(18–24)", "(inf, 5)", "[1, 2) 500")
  ) fails :unexpected(_)
}

expect sketch("more than 5 and less than 10") == "(5..10)"
expect sketch("over 5 and up to 10") == "(5..10"

test "two stated bounds mean the same together as apart, whatever their phrases" {
  stated = vocabulary.prefixes.filter(phrase => phrase.comparison.wording.is_stated)
  joint = each(" and ", " but ", ", ")
  for low in stated.filter(phrase => phrase.comparison.edge == :low) {
    for high in stated.filter(phrase => phrase.comparison.edge == :high) {
      label = parse("{low.words.join(" ")} 5{joint}{high.words.join(" ")} 10", :point)
      expect label.low?.wording == low.comparison.wording
      expect label.high?.wording == high.comparison.wording
    }
  }
}

test "an article is a number only where it can't be anything else" {
  expect sketch("Less than a year") == "..1 year)"
  expect sketch("an hour or more a day") == "[1 hour a day.."
  expect sketch("more than a few") fails :unexpected("a")
}

test "a dash that may be just punctuation isn't taken for a minus" {
  text = each("18--24", "18 -- 24", "Below - 20", "Age - 18 to 24", "- 18–24")
  expect sketch(text) fails :unexpected("-")
}

test "a number in words isn't lost in a unit" {
  expect sketch("500 and under a thousand") == "500..1 thousand)"
  expect sketch("$500k–a million") == "$500 k..1 million"
  expect sketch("ten and under fifteen") fails :unexpected("fifteen")
  expect sketch("under one hundred fifty") fails :unexpected("fifty")
  expect sketch("less than one-half") fails :unexpected("half")
}

test "a range that ends in \"or less\" isn't read without those words" {
  expect sketch(each("1–2 times a week or less", "18–24 and under")) fails :conflicting_bounds
}

test "bounds on two different things aren't made into one range" {
  expect sketch(each("age > 18 and BMI < 25", "over 18 years, BMI < 25")) fails :unexpected("BMI")
}

expect sketch("12–3pm") fails :unexpected("pm")
expect sketch("9.30 a.m.–10.30 a.m.") fails :unexpected("a")
