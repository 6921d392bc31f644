// Comparisons that may describe what's counted, as in "3 or more children under 5".

import bands { Options }
import ./english { Relation }
import ./outcomes { alone, complaint, expect_refused }

test "a comparison that describes what's counted isn't taken for a bound" {
  expect_refused("3 or more children under 5", ["0", "1", "2"])
  expect_refused(each("1 child under 18", "3+ children <5", "3 days within 7 days"))
  expect_refused("3 days within a week", options: Options { unit: "days" })
}

expect complaint(["1 child under 18"]).starts_with("its second number may describe what's counted")

test alone {
  "over 1 kg up to 2 kg"           => "(1, 2]"
  "$5,000 under $10,000"           => "[5000, 10000)"
  "over 7 days but within 30 days" => "(7, 30]"
  "18 years and under 25"          => "[18, 25)"
  "18 years to under 25"           => "[18, 25)"
  "18 years, under 25"             => "[18, 25)"
}

// Returns each comparison that can come before an upper bound. One that starts with "to" has its
// own joining word, and the "maximum" of "3 maximum of 5" goes with the 3.
fn upper_prefixes() -> List<Text> {
  stated = Relation.less.prefixes() + Relation.at_most.prefixes()
  stated.filter(phrase => not phrase.starts_with("to ") and phrase != "maximum of _")
    + ["≤_", "not over _", "no older than _", "up to _", "upto _", "until _", "within _"]
}

// Returns the band that a comparison would end, if it starts at 3.
fn from_three(bound: Str) -> Text { alone(bound).replace("(-∞", "[3") }

test "a comparison straight after a unit is a bound only if its number has a unit too" {
  (start, unit) = each(
    ("3 children", "children"),
    ("3 or more children", "children"),
    ("3+ children aged", "children"),
    ("at least 3 yrs.", "yrs"),
    ("3 years old", "years"),
    ("0.003k part-timers", "part-timers"),
    ("3%", "%"),
    ("3m", "m"),
    ("3 €", "€"),
    ("3 kg/m²", "kg/m²"),
  )
  for phrase in upper_prefixes() {
    expect_refused("{start} {phrase.replace("_", "5")}", ["0", "1–2"])

    bound = phrase.replace("_", "5 {unit}")
    if phrase == "within _" {
      expect_refused("{start} {bound}", ["0", "1–2"])
    } else {
      expect (bound, alone("{start} {bound}")) == (bound, from_three(bound))
    }
  }
}

test "that holds for either end, and a multiplier isn't a unit" {
  expect_refused(each("under 9 children over 5", "3 children under 5k", "3 cars under $5 million"))
  expect alone("under 9 kg over 5 kg") == "(5, 9)"
  expect alone("3 € under €5") == "[3, 5)"
}

test "a comparison is a bound after a joining word, a dash, a comma or anything but a unit" {
  start = each(
    "3 years and ",
    "3 years but ",
    "3 years, ",
    "3 years to ",
    "3 years - ",
    "3 years–",
    "3 yrs.-",
    "3+ years-",
    "3 years or more ",
    "3 years (incl.) ",
    "3 ",
    "$3 ",
    "0.003k ",
    "$0.000003m ",
  )
  for phrase in upper_prefixes() {
    // After a suffix, a dash only joins two words.
    if start == "3+ years-" and not phrase.bytes[0].is_letter() { continue }
    bound = phrase.replace("_", "5")
    expect (bound, alone(start + bound)) == (bound, from_three(bound))
  }
}

expect alone("3 years to but not including 5") == "[3, 5)"
expect alone("3 years ≤ age < 5") == "[3, 5)"

test "a second bound isn't blamed on a label that it only makes doubtful" {
  expect_refused("3 days within a week", ["0–2"], Options { unit: "days" })
  expect_refused("3 children under 7", ["under 5", "at least 5 but under 10k"])
}
