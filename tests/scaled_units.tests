// Labels that are read in a unit which has a multiplier of its own, such as "millions".

import bands { Options }
import ./outcomes { expect_refused, outcome }

test "a label's multiplier is refused if my unit has one" {
  expect_refused("1–5 million", ["under 1"], Options { unit: "millions" })
  expect_refused("5–10 lakh", options: Options { unit: "lakh" })
  expect_refused("10–20k", options: Options { unit: "thousands of people" })
  expect_refused("1–5 million", options: Options { unit: "$m" })
  expect_refused("2700–3000K", options: Options { unit: "K" })
}

test "labels are read if only they or only my unit have a multiplier" {
  expect outcome(["under 1", "1–5", "over 5"], Options { unit: "millions" })
    == "(-∞, 1) [1, 5] (5, ∞)"
  expect outcome(["1–5k"], Options { unit: each("parts per million", "m") }) == "[1000, 5000]"
  expect outcome(["2700–3000K"], Options { unit: "K", letters: :units }) == "[2700, 3000]"
}
