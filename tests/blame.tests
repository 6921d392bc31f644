// Which label is blamed when several are at fault, each in its own way.

import bands { Options }
import ./outcomes { complaint, outcome }

// The first label is blamed ahead of the second, in either order.
fn expect_blamed_ahead(label: Text, other: Text, unit: Text? = none, rest: [Text] = []) {
  options = Options { unit }
  expect outcome([label, other] + rest, options) == "refused 0: {label}"
  expect outcome([other, label] + rest, options) == "refused 1: {label}"
  expect outcome([other] + rest, options) == "refused 0: {other}"
}

// Whichever of the two comes first is blamed.
fn expect_blamed_in_turn(one: Text, other: Text, unit: Text? = none) {
  expect outcome([one, other], Options { unit }) == "refused 0: {one}"
  expect outcome([other, one], Options { unit }) == "refused 0: {other}"
}

test "a decade is found as the labels are parsed" {
  expect_blamed_in_turn("20s", "Not sure")
  expect_blamed_ahead("20s", "1–5 K-cups")
  expect complaint(["1–5 K-cups", "20s"]) == "it may be a decade or a number of seconds"
}

test "a doubtful multiplier or second bound comes before a unit that doesn't convert" {
  expect_blamed_in_turn("3 children under 5", "1–5 K-cups")
  expect_blamed_ahead("1–5 K-cups", "1–2 litres", "grams")
  expect complaint(["1–2 litres", "1–5 K-cups"], Options { unit: "grams" })
    == `"K" may be a multiplier or a unit`
}

test "a unit that doesn't convert comes before an inexact upper end" {
  expect_blamed_ahead("1–2 kg", "under 20 minutes", "hours")
}

test "an inexact upper end comes before a name's unit, unless that label's is converted too" {
  expect_blamed_ahead("under 20 minutes", "days < 5 hours", "hours")
  expect complaint(["days < 5 hours", "under 20 minutes"], Options { unit: "hours" })
    .starts_with(`20 minutes can't be written exactly in "hours"`)
  expect_blamed_in_turn("days < 30 minutes", "under 20 minutes", "hours")
}

test "a name's unit comes before a mix of names, and both before a word about time" {
  expect outcome(["minutes < 30 min", "hours ≥ 2", "days < 5 hours"]) == "refused 2: days < 5 hours"
  expect outcome(["5 or earlier", "years ago < 4", "days < 2"]) == "refused 2: days < 2"

  labels: List<Text> = ["5 or earlier", "1–2 years ago", "age in days < 5"]
  expect outcome(labels, Options { unit: "months" }) == "refused 2: age in days < 5"
  expect complaint(labels, Options { unit: "months" }).starts_with(`its name says "days"`)
}

test "what's found in reading the numbers comes next, and a doubtful unit last" {
  expect_blamed_ahead("until 2 years ago", "5 to <5")
  expect_blamed_ahead("5 to <5", "65 und älter", rest: ["18–64"])
}
