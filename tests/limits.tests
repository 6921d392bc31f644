// The README's limits, as they are today. Mending a known fault changes its line here and there.

import bands { Bands, Number, Options }
import ./outcomes { alone, expect_refused, intervals, outcome }

fn with_unit(label: Str) -> Text {
  "{alone(label)} {Bands.read([label], Number(1)).unit else "with no unit"}"
}

// These are known faults.
test with_unit {
  "3 children or more under 5" => "[3, 5) children"
  "₹50 lakh and under a crore" => "(-∞, 5000000] ₹ a crore"
  "over−5°C"                   => "(5, ∞) °C"
  "$500–a grand"               => "[500, 500] $a grand"
  "up to 17 and from 65"       => "[17, 65] with no unit"
  ">0.5 mg L−1"                => "(0.5, 1] mg L"
  "more than 1-in-100"         => "(1, 100] in"
  "1 per 1,000–10,000"         => "[1, 10000] per 1,000"
  "1h30 max"                   => "[1, 30] h"
  "1–2 points per $"           => "[1, 2] $ points per"
}

test "the known faults that take my unit or another label" {
  expect intervals(["under 30 mn"], Options { unit: "minutes" }) == "(-∞, 30000000)"
  expect intervals(["500k–250k", "500–1M"]) == "[250000, 500000] [500, 1000000]"
  expect intervals(["5–10 MΩ"], Options { unit: "mΩ" }) == "[5, 10]"
  expect outcome(["at least 0.2 but under 1 million", "under 2 hundred thousand"])
    .starts_with("refused 0")
}

// These follow the rules.
test with_unit {
  "100–90k"                  => "[100, 90000] with no unit"
  "-5 to -10k"               => "[-10000, -5] with no unit"
  "1k–500"                   => "[1000, 500000] with no unit"
  "-500 to 1k"               => "[-500000, 1000] with no unit"
  "$0.01–$10k"               => "[10, 10000] $"
  "£10–20,000"               => "[10, 20000] £"
  "18 min"                   => "[18, 18] min"
  "20s–30s"                  => "[20, 30] s"
  "20-something"             => "[20, 20] something"
  "1–5 dozen"                => "[1, 5] dozen"
  "at least 2–3 times"       => "[2, 3] times"
  "£10 plus VAT"             => "[10, ∞) £ VAT"
  "up to $100 GST exclusive" => "(-∞, 100) $ GST"
  "+65"                      => "[65, 65] with no unit"
  "65-None"                  => "[0, 65] with no unit"
  "1–2 100ml glasses"        => "[1, 2100] ml glasses"
  "18\u{ad}24"               => "[1824, 1824] with no unit"
}

test "the limits that take my unit or another label" {
  expect intervals(["under $5", "at least $1 but less than $10k"]) == "(-∞, 5) [1000, 10000)"
  expect intervals(["100–500k", "600–2M"]) == "[100000, 500000] [600, 2000000]"
  expect intervals(["500–999 m²", "1k+"]) == "[500000000, 999000000] [1000, ∞)"
  expect intervals(["1–5 Mg"], Options { unit: "kg" }) == "[0.000001, 0.000005]"
  expect intervals(["under 5 Gb", "5–10 GB"]) == "(-∞, 5) [5, 10]"
  expect intervals(["5 ft-6 in"], Options { unit: "in" }) == "[6, 60]"
}

test "a label that's needlessly refused is read as the README rewrites it" {
  (label, rewritten, band) = each(
    ("US$10k–US$20k", "US$10k – US$20k", "[10000, 20000]"),
    ("Rs 5 lakh–Rs 10 lakh", "Rs 5 lakh – Rs 10 lakh", "[500000, 1000000]"),
    ("one–two years", "one – two years", "[1, 2]"),
    ("$50,000–$74,999 annually", "$50,000–$74,999 a year", "[50000, 74999]"),
    ("£500–600 pcm", "£500–600 per month", "[500, 600]"),
    ("£500–600 pm", "£500–600 per month", "[500, 600]"),
  )
  expect_refused(label)
  expect alone(rewritten) == band
}
