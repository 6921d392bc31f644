// Words such as "earlier" and "until", in units that count back in time.

import bands { Bands, Number, Options }
import ./outcomes { expect_refused, outcome }

test "earlier is longer ago" {
  labels: List<Text> = ["less than 1 year ago", "1–4 years ago", "5 years ago or earlier"]
  expect outcome(labels) == "(-∞, 1) [1, 4] [5, ∞)"

  found = Bands.read(labels, Number(1))
  expect found.is_seamless() and found.classify(Number(7)) == :band(2)
  expect outcome(["5 years ago or earlier", "later than 5 years ago"], Options { unit: "months" })
    == "[60, ∞) (-∞, 60)"
}

fn alone(label: Str) -> Text { outcome([label]) }

test alone {
  "before 2 years ago"                       => "(2, ∞)"
  "2 years ago or later"                     => "(-∞, 2]"
  "no earlier than 2 years ago"              => "(-∞, 2]"
  "after 5 years ago but before 2 years ago" => "(2, 5)"
}

test "earlier is refused in a label that only gets ago from elsewhere" {
  expect_refused("5 or earlier", ["1–4 years ago"])
  expect_refused("5 or earlier", options: Options { unit: "years ago" })
}

test "until and onwards are refused with ago, and earlier with BC" {
  expect_refused(each("until 2 years ago", "2 years ago onwards"))
  expect_refused(each("before 500 BC", "before 500 B.C.", "500 BCE or earlier"))
}

test "years that count forward, and other words, need no such care" {
  expect outcome(["before 1950", "1950–1979", "1980 or later"])
    == "(-∞, 1950) [1950, 1979] [1980, ∞)"
  expect alone("up to 2 years ago") == "(-∞, 2]"
}
