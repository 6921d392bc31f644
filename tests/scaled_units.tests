// Labels that are read in a unit which has a multiplier of its own, such as "millions".

import bands { Letters, Options }
import ./outcomes { complaint, expect_refused, outcome }

test "a label's multiplier is refused if my unit has one" {
  expect_refused("1–5 million", ["under 1"], Options { unit: "millions" })
  expect_refused("5–10 lakh", options: Options { unit: "lakh" })
  expect_refused("10–20k", options: Options { unit: "thousands of people" })
  expect_refused("1–5 million", options: Options { unit: "$m" })
  expect_refused("2700–3000K", options: Options { unit: "K" })
}

expect complaint([each("1–5 million", "1–5 million people")], Options { unit: "millions" })
  == `"million" is a multiplier, and the unit "millions" has one too, so write the numbers in that unit`

test "labels are read if only they or only my unit have a multiplier" {
  expect outcome(["under 1", "1–5", "over 5"], Options { unit: "millions" })
    == "(-∞, 1) [1, 5] (5, ∞)"
  expect outcome(["1–5k"], Options { unit: each("parts per million", "m") }) == "[1000, 5000]"
  expect outcome(["2700–3000K"], Options { unit: "K", letters: :units }) == "[2700, 3000]"
}

test "only \"per\" and \"/\" start a divisor in my unit" {
  expect outcome(["1–5k"], Options { unit: "cases per million" }) == "[1000, 5000]"
  expect_refused("1–5k", options: Options { unit: "cases a million" })
}

test "an M is found in my unit only after its currency" {
  expect_refused("1–5M", options: Options { unit: "€M" })

  // This is one of the README's known faults.
  expect outcome(["1–5M"], Options { unit: "M€" }) == "[1000000, 5000000]"
}

const words = "hundred hundreds thousand thousands lakh lakhs lac lacs million millions mn mns mln "
  + "mio crore crores cr billion billions bn bns bln trillion trillions tn trn"

const slang = "mil mils mill bil thou grand"

// Each of these has a multiplier.
fn scaled_units() -> List<Text> {
  var units: List<Text> = ["k€", "kEUR", "EURk", "USDbn", "£'m", "USD (m)", "$1m", "a million"]
  for word in "{words} {slang} k".words() {
    for shape in ["_", "$_", "_ of people", "kg of _", "_ per year", "_/h", "euros (in _, 0,5)"] {
      units.extend([shape.replace("_", word), shape.replace("_", word.upper_ascii())])
    }
  }

  for letter in "m mm b t M MM B T".words() {
    for shape in ["$_", "€ _", "US$_ a year", "GBP _", "SEK_", "sales in £_"] {
      units.push(shape.replace("_", letter))
    }
  }

  units
}

test "in a unit that has a multiplier, a number is never multiplied" {
  (letters, multiplier) = (each(Letters.all), each(" hundred", " lakh", "bn", "k", "M"))
  for unit in scaled_units() {
    options = Options { unit, letters }
    expect (unit, outcome(["under 1", "1–5"], options)) == (unit, "(-∞, 1) [1, 5]")
    for shape in ["1–5_", "1_–5", "[1, 5]_"] {
      label = shape.replace("_", multiplier)
      found = outcome(["0", label], options)
      is_kept = letters == :units and multiplier.size == 1 and found == "[0, 0] [1, 5]"
      expect (unit, found) == (unit, if is_kept { found } else { "refused 1: {label}" })
    }
  }
}

test "a unit that only looks as if it has a multiplier still takes a label's" {
  unit = each(
    "m",
    "M",
    "mm",
    "b",
    "t",
    "km",
    "kWh",
    "rpm",
    "RMB",
    "USDT",
    "$",
    "$ per t",
    "$/m",
    "$ a m",
    "m per $",
    "cases per 100k",
    "cases/100k",
    "deaths PER Million",
    "millionaires",
    "dozen",
  )
  expect outcome(["1–5k", "6 lakh+"], Options { unit }) == "[1000, 5000] [600000, ∞)"
}

test "a multiplier isn't blamed on a label that it only makes doubtful" {
  expect_refused("6–9 million", ["under 1 mil", "1–5 mil"], Options { unit: "mil" })
}
