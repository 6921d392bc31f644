// Comparisons that may describe what's counted, as in "3 or more children under 5".

import bands { Options }
import ./outcomes { expect_refused, outcome }

test "a comparison that describes what's counted isn't taken for a bound" {
  expect_refused("3 or more children under 5", ["0", "1", "2"])
  expect_refused(each("1 child under 18", "3+ children <5", "3 days within 7 days"))
  expect_refused("3 days within a week", options: Options { unit: "days" })
}

fn alone(label: Str) -> Text { outcome([label]) }

test alone {
  "over 1 kg up to 2 kg"           => "(1, 2]"
  "$5,000 under $10,000"           => "[5000, 10000)"
  "over 7 days but within 30 days" => "(7, 30]"
  "18 years and under 25"          => "[18, 25)"
  "18 years to under 25"           => "[18, 25)"
  "18 years, under 25"             => "[18, 25)"
}
