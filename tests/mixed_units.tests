// Labels that are read in a unit which the caller names.

import bands { Bands, LabelError, Letters, Number, Options }
import ./outcomes { complaint, outcome, refusal, summary }

fn read_in(unit: Str, labels: [Text], step: Str = "1") -> Bands {
  Bands.read(labels, Number.parse(step), Options { unit })
}

fn bands_in(unit: Str, labels: [Text]) -> Text { summary(read_in(unit, labels)) }

// Returns what was inferred, apart from the endpoints.
fn choices_in(unit: Str, labels: [Text]) -> List<Text> {
  read_in(unit, labels).inferences
    .filter(made => made.choice is not :low(_) | :high(_))
    .map(made => "{made.band} {made.choice}")
}

fn refusal_in(unit: Str, label: Str, others: [Text] = []) -> Text {
  refusal(label, others, Options { unit })
}

test "a survey in months and years" {
  labels: List<Text> = [
    "Less than 6 months", "6 months to 1 year", "1–2 years", "More than 2 years",
  ]
  expect bands_in("months", labels) == "(-∞, 6) [6, 12) [12, 24] (24, ∞)"
  expect read_in("months", labels).classify(Number(18)) == :band(2)
  expect choices_in("months", labels) == [
    "1 converts 1 year to 12",
    "2 converts 1 years to 12",
    "2 converts 2 years to 24",
    "2 takes years as the unit of all its numbers",
    "3 converts 2 years to 24",
  ]

  expect summary(read_in("years", labels, step: "0.5")) == "(-∞, 0.5) [0.5, 1) [1, 2] (2, ∞)"
  expect Bands.read(labels, Number(1)) fails LabelError {
    index: 1,
    problem: :mixed_units(_, _),
    ..,
  }
}

test "parcel rates" {
  expect bands_in("grams", ["up to 500 g", "500 g–1 kg", "1–2 kg", "over 2 kilograms"])
    == "(-∞, 500] (500, 1000] (1000, 2000] (2000, ∞)"
  expect bands_in("grams", ["under 1 lb", "450 g or more"])
    == "(-∞, 453.59237) [450, ∞) overlap 450..453"
}

test "a label with no unit takes the one that the others use, or else mine" {
  expect bands_in("months", ["under 1", "1–2 years"]) == "(-∞, 12) [12, 24]"
  expect bands_in("months", ["under 1", "1 yr–2 years"]) == "(-∞, 12) [12, 24]"
  expect bands_in("months", ["under 6", "6+"]) == "(-∞, 6) [6, ∞)"
  expect choices_in("months", ["6+"]) == ["0 takes months as the unit of all its numbers"]
  expect choices_in("g", ["0", "1 kg"]) == [
    "0 converts 0 kg to 0",
    "0 takes kg as the unit of all its numbers",
    "1 converts 1 kg to 1000",
  ]
}

test "among several units, only a zero may have none" {
  expect bands_in("months", ["None", "1–11 months", "1–2 years", "3–5 years"])
    == "[0, 0] [1, 11] [12, 24] [36, 60] gap 25..35"
  others: List<Text> = each(["under 6 months", "over 1 year"], ["18 months to 2 years"])
  expect refusal_in("months", each("6–12", "0–6", "6"), others)
    == "it has no unit, and the other labels use several"
}

test "a label is refused if its unit doesn't convert to mine" {
  others: List<Text> = ["under 1", "1–2 kg"]
  expect refusal_in("grams", "1–2 litres", others) == `"litres" doesn't convert to "grams"`
  expect refusal_in("grams", "$5–10", others) == `"$" doesn't convert to "grams"`
  expect refusal_in("grams", "$5 kg", others) == `"$ kg" doesn't convert to "grams"`
  expect read_in("grams", [each("1–2 litres", "$5–10")]) fails LabelError { index: 0, .. }
  expect refusal_in("inches", "10–20 feet squared") == `"feet squared" doesn't convert to "inches"`
  expect refusal_in("m", "10–20 m²") == `"m²" doesn't convert to "m"`
  expect refusal_in("m²", "10–20 cm²") == `"cm²" doesn't convert to "m²"`
  expect refusal_in("$", "€5+", ["under $5"]) == `"€" doesn't convert to "$"`
  expect refusal_in("kg (net)", "5 kg") == `"kg" doesn't convert to "kg (net)"`
}

test "a label is refused if my unit can't hold a bound exactly" {
  expect refusal_in("hours", "under 20 minutes", ["1 hour or more"])
    .starts_with(`20 minutes can't be written exactly in "hours"`)
  expect read_in("mg", ["1e11 tonnes+"]) fails LabelError {
    problem: :inexact(_, "tonnes", "mg"),
    ..,
  }
}

test "the words after a unit aren't converted" {
  labels: List<Text> = [
    "under 20 minutes a day",
    "20 minutes to under 1 hour a day",
    "1 hour or more a day",
  ]
  expect bands_in("minutes", labels) == "(-∞, 20) [20, 60) [60, ∞)"
  expect read_in("minutes", labels).unit == "minutes a day"
  expect choices_in("min", ["1–2 hours a day"]).last()
    == "0 takes hours a day as the unit of all its numbers"
}

fn unit_of(unit: Str, labels: [Text]) -> Text {
  found = read_in(unit, labels) catch LabelError(error) { return "{error.index}: {error.problem}" }
  found.unit else "no unit"
}

test unit_of {
  "kg", []                                       => "kg"
  "kg", ["1 kilo", "2+"]                         => "kg"
  "kg", ["5 metric tons/day"]                    => "kg/day"
  "km", ["5 miles per $"]                        => "km per $"
  "g", ["1 lb of flour"]                         => "g of flour"
  "months", ["1–2 years ago"]                    => "months ago"
  "months old", ["1 year old", "2 years of age"] => "months"
  "min a day", ["1 hour", "2 hours per day"]     => "min a day"
  "$", ["$10–20 a day"]                          => "$ a day"
  "rooms", ["1 room", "2+"]                      => "rooms"
  "kg (net)", ["1–2"]                            => "kg (net)"
  " ", ["1–2"]                                   => "no unit"
}

test "the words after a unit have to agree" {
  expect unit_of("h", ["1 h a day", "60 min a week"])
    == `1: "h a day" and "h a week" are different units`
  expect unit_of("mo", ["6 months", "1 year ago"]) == `1: "mo" and "mo ago" are different units`
  expect unit_of("mo", ["6 months ago to 1 year"]) == `0: "mo ago" and "mo" are different units`
  expect refusal_in("km/h", "5 m/s", ["1 km/h"]) == `"m/s" doesn't convert to "km/h"`
  expect refusal_in("months ago", "1 year") == `"year" doesn't convert to "months ago"`
}

test "without my unit, only some spellings of a listed unit match" {
  expect outcome(["1 mo", "2–3 months"]) == "[1, 1] [2, 3]"
  expect Bands.read(["1 mo", "2–3 months"], Number(1)).unit == "mo"

  (short, long) =
    each(("mth", "months"), ("kg", "kilos"), ("d", "days"), ("s", "seconds"), ("ins", "inches"))
  labels: List<Text> = ["1 {short}", "2–3 {long}"]
  expect outcome(labels) == "refused 1: 2–3 {long}"
  expect complaint(labels) == "\"{short}\" and \"{long}\" are different units"
  expect bands_in(long, labels) == "[1, 1] [2, 3]"
}

test "ago after the second unit covers the first" {
  labels: List<Text> = ["less than 6 months ago", "6 months to 1 year ago", "1–2 years ago"]
  mine = each("months", "months ago")
  expect bands_in(mine, labels) == "(-∞, 6) [6, 12) [12, 24]"
  expect unit_of(mine, labels) == "months ago"
  expect choices_in(mine, labels[..2])
    == ["1 converts 1 year to 12", "1 takes months ago as the unit of all its numbers"]
}

test "words that cover the first unit make it agree with mine" {
  label = each("500 g to 2k kg", "at most 2k kg but at least 500 g", "2k kg–500 g")
  expect bands_in("kg of flour", ["{label} of flour"]) == "[0.5, 2000]"
  expect bands_in("% of pay", ["10% to 20% of pay"]) == "[10, 20]"
}

test "a number that no such words cover still has to agree with mine" {
  others: List<Text> = ["under 6 months ago"]
  for label in ["1 year to 2", "1 year to 2 years", "6 months ago to 1 year"] {
    expect refusal_in("months ago", label, others) == `"year" doesn't convert to "months ago"`
  }

  expect refusal_in("months ago", "1 kg to 2 years ago", others)
    == `"kg" doesn't convert to "months ago"`
  expect refusal_in("g of salt", "500 g to 1 kg of flour")
    == `"kg of flour" doesn't convert to "g of salt"`
}

expect bands_in("°C", ["10–20°C"]) == "[10, 20]"

fn in_days(days_in_year: Str, labels: [Text]) -> Text {
  summary(Bands.read(labels, Number(1), Options {
    unit: "days",
    days_in_year: Number.parse(days_in_year),
  }))
}

test "time and the calendar convert only by my days in a year" {
  labels: List<Text> = ["less than a week", "1–4 weeks", "1–6 months"]
  expect refusal_in("days", labels[2], labels[..2])
    == `"months" doesn't convert to "days" without the days in a year`
  expect read_in("years", labels) fails LabelError {
    problem: :needs_days_in_year("week", "years"),
    ..,
  }

  expect in_days("360", labels) == "(-∞, 7) [7, 28] [30, 180] gap 29..29"
  expect in_days("365.25", labels) == "(-∞, 7) [7, 28] [30.4375, 182.625] gap 29..30"
  expect in_days("365", labels) fails LabelError { index: 2, problem: :inexact(_, _, _), .. }
  expect in_days("360", ["1 kg"]) fails LabelError { problem: :unconvertible("kg", "days"), .. }
}

test "a range's direction goes by its quantities" {
  expect bands_in("grams", ["2 kg–500 g"]) == "[500, 2000]"
  expect choices_in("grams", ["2 kg–500 g"])
    == ["0 converts 2 kg to 2000", "0 is read from its second number up to its first"]
  expect bands_in("grams", ["1000 g–1 kg"]) == "[1000, 1000]"
  label = each("at least 2 kg but under 500 g", "1 kg to under 1000 g")
  expect refusal_in("grams", label) == "no number is within both of its bounds"
}

test "among several units, a range with one unit isn't turned around" {
  expect refusal_in("minutes", each("30–1 hour", "30 hours–1"), ["under 30 minutes"])
    == "it may run downward, or its numbers may be in different units"
  expect bands_in("minutes", ["30–1 hour"]) == "[60, 1800]"
  expect bands_in("minutes", ["under 60 minutes", "30 hours–1 hour"]) == "(-∞, 60) [60, 1800]"
}

test "numbers in different units don't share a multiplier, and neither is shortened" {
  expect bands_in("kg", ["500 g–2k kg"]) == "[0.5, 2000]"
  expect bands_in("kg", [each("1 g–2k kg", "at least 1 g to 2k kg")]) == "[0.001, 2000]"
  expect bands_in("kg", ["10k g–20 kg"]) == "[10, 20]"
  expect bands_in("kg", ["100k g–90 kg"]) == "[90, 100]"
  expect bands_in("g", [each("2010 g–1 kg", "2.01 kg–1000 g")]) == "[1000, 2010]"
  expect bands_in("g", ["2 kg–50 g"]) == "[50, 2000]"
  expect bands_in("kg", ["1 gram–2k g"]) == "[1, 2]"
}

test "a number may be shortened only as it's written" {
  expect refusal_in(each("g", "kg"), each("2010–15 g", "100k–90 g"))
    .ends_with("short for a longer one")
  expect bands_in("g", ["2.01–0.015 kg"]) == "[15, 2010]"
}

test "the band below shows a multiplier, whatever its unit" {
  expect bands_in("kg", ["under 2 tonnes", "2–5k kg"]) == "(-∞, 2000) [2000, 5000]"
  expect bands_in("kg", ["under 2000 g", "2–5k kg"]) == "(-∞, 2) [2, 5000]"
  expect bands_in("tonnes", ["under 2 tonnes", "at least 2 but under 5k kg"]) == "(-∞, 2) [2, 5)"
}

test "a number follows on from the band below by my step, or by a round number of its own unit" {
  expect bands_in("months", ["under 13 months", "2–5k years"]).starts_with("(-∞, 13) [24, ")
  expect bands_in("months", ["under 20 months", "2.5–5k years"]).starts_with("(-∞, 20) [30000, ")
  expect bands_in("months", ["under 29 months", "2.5–5k years"]).starts_with("(-∞, 29) [30, ")
}

test "a number doesn't take a multiplier just because my unit can't hold it without" {
  expect refusal_in("hours", "1–3k minutes", ["0"])
    .starts_with("1 minutes can't be written exactly")
}

test "an inexact bound isn't blamed on the label above it" {
  expect refusal_in("hours", "under 29 minutes", ["at least 30 but under 60k minutes"])
    .starts_with("29 minutes")
}

test "nor is a unit that doesn't match mine" {
  expect refusal_in("$", "under €7", ["under $5", "at least $5 but under $10k"])
    == `"€" doesn't convert to "$"`
  expect refusal_in("g", "under 7 l", ["under 5 g", "at least 5 but under 10k g"])
    == `"l" doesn't convert to "g"`
}

test "m and mm are units if mine is a length, and t is if mine is a mass" {
  expect bands_in("metres", ["under 100m", "100–500m", "500m–1k", "over 1 km"])
    == "(-∞, 100) [100, 500) [500, 1000] (1000, ∞)"
  expect bands_in("cm", [each("10mm–1k m", "10MM–1k M", "10 Mm–1000M")]) == "[1, 100000]"
  expect bands_in("kg", [each("1t–2k kg", "1T–2k kg")]) == "[1000, 2000]"
  expect choices_in("m", ["5M+"]) == ["0 reads M as a unit, and not as a multiplier"]
}

test "M is meters in a length, and otherwise a million unless letters are units" {
  expect outcome(["5M"], Options { unit: "km", letters: each(Letters.inferred, :units) })
    == "[0.005, 0.005]"
  expect outcome(["5M"], Options { unit: "kg" }) == "[5000000, 5000000]"
  expect refusal("5M", options: Options { unit: "kg", letters: :units })
    == `"M" doesn't convert to "kg"`
}

test "other letters are read as they are without my unit" {
  expect bands_in("kg", [each("1k–1m kg", "1000 kg–1000k", "1k–1M")]) == "[1000, 1000000]"
  expect bands_in("m", ["1k–1t"]) == "[1000, 1000000000000]"
  expect refusal_in("m", "1t", ["5M"]) == `"t" doesn't convert to "m"`
  expect refusal_in(each("minutes", "months"), "6m").starts_with(`"m" doesn't convert`)
}

test "asking for letters as multipliers still wins" {
  (unit, label) = each(("m", "5m"), ("km", "5M"), ("m", "5mm"), ("m", "5M m"), ("kg", "0.000005t"))
  found = Bands.read(["{label}"], Number(1), Options { unit, letters: :multipliers })
  expect summary(found) == "[5000000, 5000000]"
}

test "equal numbers in different units aren't taken for a decade" {
  expect bands_in("seconds", ["30s–30 min"]) == "[30, 1800]"
  expect refusal_in("seconds", each("30s", "30s–30", "30s–30 sec"))
    == "it may be a decade or a number of seconds"
  expect Bands.read(["30s–30 min"], Number(1)) fails LabelError { problem: :decade_or_seconds, .. }
}

test "other refusals stay" {
  expect refusal_in("inches", "5 ft 6 in") == `"6" isn't understood there`
  expect read_in("minutes", ["30 minutes and under an hour"]) fails LabelError {
    problem: :range_or_rate,
    ..,
  }
}
