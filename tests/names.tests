// Labels whose name gives a unit, as "age in years < 5" does.

import bands { Options }
import ./outcomes { expect_refused, outcome }

test "a number isn't taken in my unit if its name gives another" {
  expect_refused(each("age in years < 5", "1 ≤ years < 5"), options: Options { unit: "months" })
  expect_refused("weight in kg < 5", options: Options { unit: "grams" })
  expect_refused("height in m < 2", options: Options { unit: "cm" })
}

test "names whose units differ are a mix" {
  expect outcome(["minutes < 30", "hours ≥ 2"]) == "refused 1: hours ≥ 2"
}

test "a name is read if it gives no unit, or the one that its numbers are in" {
  expect outcome(["age in years < 5", "age in years ≥ 5"], Options {
    unit: each(none, some("years")),
  }) == "(-∞, 5) [5, ∞)"

  expect outcome(["age in years < 5 years"], Options { unit: "months" }) == "(-∞, 60)"
  expect outcome(["time in post < 5"], Options { unit: "months" }) == "(-∞, 5)"
  expect outcome(["150 ≤ h < 160"], Options { unit: "cm" }) == "[150, 160)"
  expect outcome(["hours per week < 40"], Options { unit: "hours" }) == "(-∞, 40)"
}
