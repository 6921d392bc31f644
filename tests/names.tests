// Labels whose name gives a unit, as "age in years < 5" does.

import bands { Number, Options }
import ./outcomes { complaint, expect_refused, outcome }

test "a number isn't taken in my unit if its name gives another" {
  expect_refused(each("age in years < 5", "1 ≤ years < 5"), options: Options { unit: "months" })
  expect_refused("weight in kg < 5", options: Options { unit: "grams" })
  expect_refused("height in m < 2", options: Options { unit: "cm" })
}

expect complaint(["age in years < 5"], Options { unit: "months" })
  == `its name says "years", but it would be read in "months", so write the unit after the number`

test "names whose units differ are a mix" {
  expect complaint(["minutes < 30", "hours ≥ 2"]) == `"minutes" and "hours" are different units`
  expect outcome(["minutes < 30", "hours ≥ 2"]) == "refused 1: hours ≥ 2"
}

test "a name is read if it gives no unit, or the one that its numbers are in" {
  expect outcome(["age in years < 5", "age in years ≥ 5"], Options {
    unit: each(none, some("years")),
  }) == "(-∞, 5) [5, ∞)"

  expect outcome(["age in years < 5 years"], Options { unit: "months" }) == "(-∞, 60)"
  expect outcome(["time in post < 5"], Options { unit: "months" }) == "(-∞, 5)"
  expect outcome(["150 ≤ h < 160"], Options { unit: "cm" }) == "[150, 160)"
  expect outcome(["hours per week < 40"], Options { unit: "hours" }) == "(-∞, 40)"
}

// Each has a spelling for after a number, another for a name, and a size in grams.
const masses: List<(Text, Text, Int)> = [
  ("g", "Grams", 1),
  ("kg", "kilos", 1000),
  ("tonnes", "metric tons", 1_000_000),
]

type Mass = Int where 0 <= it <= 2

fn spelled(mass: Mass?) -> Text { mass.map(at => " {masses[at].0}") else "" }

test "a number is read in the unit of its name, or else its label is refused" {
  choices: List<Mass?> = [none, 0, 1, 2]
  (named, mine, written) = (each(masses), each(choices), each(choices))
  options = Options { unit: mine.map(at => masses[at].0) }
  for (shape, is_own) in [
    ("2 ≤ N < 5U", true),
    ("2U ≤ N < 5", true),
    ("N < 5U and N ≥ 2", true),
    ("N < 5 but 2U ≤ N", true),
    ("2 ≤ N < 0.005kU", true),
    ("2 ≤ N < 5", false),
  ] {
    others: List<Text> = ["under 2{if is_own { "" } else { spelled(written) }}", "0"]
    label = shape.replace("N", "weight in {named.1}").replace("U", spelled(written))
    if (written else mine) is some(taken) and masses[taken] != named {
      expect_refused(label, others, options)
    } else {
      (size, own_size) = (named.2, mine.map(at => masses[at].2) else named.2)
      (low, high) = (
        Number.parse("{2_000_000 * size / own_size}e-6"),
        Number.parse("{5_000_000 * size / own_size}e-6"),
      )
      expect (label, outcome([label] + others, options))
        == (label, "[{low}, {high}) (-∞, {low}) [0, 0]")
    }
  }
}

test "two names are a mix exactly when their units differ, unless I name mine" {
  (one, other) = (each(masses), each(masses))
  labels: List<Text> = ["mass in {one.0} < 5", "5", "5 < {other.1}"]
  bands = "(-∞, 5) [5, 5] (5, ∞)"
  expect outcome(labels) == if one == other { bands } else { "refused 2: {labels[2]}" }
  expect outcome(labels, Options { unit: "points" }) == bands
}

// Returns which of a few units a name can be read in.
fn unit_given_by(name: Str) -> Text {
  units: List<Text> = ["hours", "weeks", "m", "inches", "mg"]
  accepted = units.filter(unit => outcome(["{name} < 5"], Options { unit }) == "(-∞, 5)")
  if accepted == units { "any" } else { accepted.join(", ") }
}

test unit_given_by {
  "hours per week"       => "hours"
  "Weeks of long hours"  => "weeks"
  "time in h"            => "hours"
  "h in m"               => "m"
  "height-in-inches"     => "inches"
  "dose in mg"           => "mg"
  "age in years"         => ""
  "h"                    => "any"
  "vitamin d"            => "any"
  "height in in"         => "any"
  "dose in MG"           => "any"
  "hourly pay in a post" => "any"
}

test "a name is checked against each number, even a zero" {
  months = Options { unit: "months" }
  expect_refused("6 months ≤ age in years < 5 years", options: months)
  expect_refused("age in years > 0", ["6 months to 1 year"], months)
}

test "a name's unit isn't blamed on a label whose band below it hides" {
  expect_refused("age in years < 7", ["under 5 months", "at least 5 but under 10k months"])
}

expect complaint(["days < 20", "30 minutes or more"], Options { unit: "hours" })
  .ends_with("write the unit after the number")
