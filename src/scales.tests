// Applies multipliers to the last of the labels.
fn applied(texts: [Str], letters: Letters = :inferred) -> (Label, List<Choice>) {
  labels = texts.map(text => syntax.parse(text, :point))
  var label = labels[labels.size - 1]
  choices = Scales(labels, Number(1), letters).apply(edit label)
  (label, choices)
}

fn numbers(texts: [Str], letters: Letters = :inferred) -> Text {
  applied(texts, letters).0.amounts().map(amount => amount.number.text()).join(" ")
}

fn numbers_alone(text: Str) -> Text { numbers([text]) }

test numbers_alone {
  "1 crore–2 trillion" => "10000000 2000000000000"
  "$5B–$1T"            => "5000000000 1000000000000"
  "10–20k"             => "10000 20000"
  "10K–20"             => "10000 20000"
  "10k–19,999"         => "10000 19999"
  "10k–10,000"         => "10000 10000"
  "10k–10"             => "10000 10"
  "1–5M"               => "1000000 5000000"
  "500–1k"             => "500 1000"
  "1–1k"               => "1 1000"
  "750k–1.5M"          => "750000 1500000"
  "-10 to -5k"         => "-10000 -5000"
  "1 to <2.5 million"  => "1000000 2500000"
  "₹5–10 lakh"         => "500000 1000000"
  "1+ bn"              => "1000000000"
}

test "the band below shows which multiplier a number has" {
  expect numbers(["250–500k", "500–1M"]) == "500000 1000000"
  expect numbers(["250–500k", "501–1M"]) == "501000 1000000"
  expect numbers(["under 100", "100–500k"]) == "100 500000"
  expect numbers(["0", "1–5k"]) == "1 5000"
}

test "the band below never shrinks a range to a single value" {
  expect numbers(["under 999k", "1–1M"]) == "1 1000000"
}

test "only the nearest band below counts" {
  expect numbers(["1–9", "10–999", "1–9k", "10–99k"]) == "10000 99000"
}

test "m is million beside money or another multiplier, and otherwise a unit" {
  expect numbers([each("$50", "50 €", "500k"), "1–5m"]) == "1000000 5000000"
  expect numbers(["1–5m"]) == "1 5"
  expect numbers(["1k m²", "1–5 m²"]) == "1 5"
}

test "the caller can say what letters mean" {
  expect numbers(["1–5m"], :multipliers) == "1000000 5000000"
  expect numbers(["2700–3000K"], :units) == "2700 3000"
  expect applied(["1m–5m"], each(Letters.units, Letters.multipliers)).1.is_empty()
}

fn listed(text: Str) -> List<Text> { applied([text]).1.map(choice => choice.text()) }

test listed {
  "10k–20k" => []
  "0–20k"   => []
  "10–20k"  => ["reads 10 as 10000"]
  "500–1k"  => ["doesn't spread its multiplier to 500"]
  "1m–2m"   => ["reads m as a unit, and not as a multiplier"]
  "$1m–$2m" => ["reads m as a multiplier, and not as a unit"]
}

expect numbers_alone("2 hundred thousand") fails :unexpected("thousand")
expect numbers_alone("1e10 trillion") fails :too_many_digits

test "a number that's only near the band below still takes its own range's multiplier" {
  expect numbers(["0", "0.5–1M"]) == "500000 1000000"
}
