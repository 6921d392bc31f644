import ./tests/outcomes { alone, intervals }

test "the labels of the spec" {
  ages = Bands.read(["under 18", "18–24", "25 to <40", "65+"], step: Number(1))
  placements = [17, 18, 24, 25, 39, 40, 64, 65].map(age => ages.classify(Number(age)))
  expect placements == [:band(0), :band(1), :band(1), :band(2), :band(2), :gap, :gap, :band(3)]
  expect ages.gaps == [Gap { first: Number(40), last: Number(64) }]
  expect ages.overlaps.is_empty() and ages.unit is none and not ages.is_seamless()
}

test "18–24 and 25–34 leave a gap only for steps finer than 1" {
  whole = Bands.read(["18–24", "25–34"], Number(1))
  expect whole.is_seamless()
  expect whole.classify(Number.parse("24.5")) == :off_step
  expect whole.classify(Number(each(17, 35))) == :outside

  tenths = Bands.read(["18–24", "25–34"], Number.parse("0.1"))
  expect tenths.gaps == [Gap { first: Number.parse("24.1"), last: Number.parse("24.9") }]
  expect tenths.classify(Number.parse("24.5")) == :gap
}

test "stated bounds stand, even where they leave a gap or an overlap" {
  expect Bands.read(["under 5", "over 5"], Number(1)).classify(Number(5)) == :gap
  expect Bands.read(["5 or less", "5+"], Number(1)).classify(Number(5)) == :overlap([0, 1])
}

test "ranges that share more than an endpoint overlap" {
  labels: List<Text> = each(["0–10", "5–15"], ["0–10", "0–10"], ["up to 10", "up to 20"])
  expect Bands.read(labels, Number(1)).classify(Number(each(5, 10))) == :overlap([0, 1])
}

test "every choice is listed, with its reason" {
  pay = Bands.read(["under $10k", "10–20k", "$20k–$30k"], Number(1))
  expect pay.unit == "$"
  expect pay.inferences.map(made => "{made.band} {made.choice}") == [
    "1 reads 10 as 10000",
    "1 takes $ as the unit of all its numbers",
    "1 includes 10000, because of how the labels that meet there are worded",
    "1 leaves out 20000, because the other shared endpoints go the same way",
    "2 includes 20000, because the other shared endpoints go the same way",
    "2 includes 30000, because no other label meets it there",
  ]
}

test "a band whose neighbors take all its values is listed as empty" {
  found = Bands.read(["5 or less", "5–6", "6+"], Number(1))
  expect found.empty_bands == [1] and not found.is_seamless()
}

test "the options reach the labels" {
  expect intervals(["0–1", "1–2"], Options { tie_break: :lower }) == "[0, 1] (1, 2]"
  expect intervals(["0,5–1.000"], Options { decimal_mark: :comma }) == "[0.5, 1000]"
  expect intervals(["2700–3000K"], Options { letters: :units }) == "[2700, 3000]"
}

test "an endpoint that a single value wins sets no pattern" {
  labels: List<Text> = ["0", "0–10", "10–20", "20–30"]
  expect intervals(labels) == "[0, 0] (0, 10) [10, 20) [20, 30]"
  expect intervals(labels, Options { tie_break: :lower }) == "[0, 0] (0, 10] (10, 20] (20, 30]"
}

test "a rate card" {
  card: List<Text> = ["Up to 1 kg", "1–2 kg", "2–5 kg", "Over 5 kg"]
  expect intervals(card) == "(-∞, 1] (1, 2] (2, 5] (5, ∞)"
}

test "a grading table" {
  expect intervals(["100–90%", "89–80%", "Below 80%"]) == "[90, 100] [80, 89] (-∞, 80)"
}

test "a survey" {
  answers: List<Text> = ["None", "1 time a week", "2-3 times a week", "4 or more times a week"]
  expect intervals(answers) == "[0, 0] [1, 1] [2, 3] [4, ∞)"
}

test "ago and of cover a whole range, but no other label" {
  found = Bands.read(["1 year to 2 years of experience"], Number(1))
  expect found.bands[0].text() == "[1, 2]" and found.unit == "years of experience"
  expect found.inferences.has(Inference { band: 0, choice: :unit("years of experience") })
  expect intervals(["1–2 years ago", "3–4 years"]) fails LabelError {
    index: 1,
    problem: :mixed_units("years ago", "years"),
    ..,
  }
}

test "with no labels, everything is outside" {
  expect Bands.read([], Number(1)).classify(Number(0)) == :outside
}

test "the widest numbers work with the finest and the coarsest step" {
  top = "99999999999999999999.999999999999999999"
  found =
    Bands.read(["under -{top}", "-{top} to {top}", "over {top}"], Number.parse(each("1e-18", top)))
  expect found.empty_bands == [0, 2] and found.gaps.is_empty()
  expect found.classify(Number.parse(top)) == :band(1)
}

// These are the README's examples.
test alone {
  "between 18 and 24"       => "[18, 24]"
  "-10 to -5"               => "[-10, -5]"
  "up to 5"                 => "(-∞, 5]"
  "from 5"                  => "[5, ∞)"
  "at least 65"             => "[65, ∞)"
  "≥ 65"                    => "[65, ∞)"
  "5 or fewer"              => "(-∞, 5]"
  "not over 5"              => "(-∞, 5]"
  "1–5 inclusive"           => "[1, 5]"
  "3"                       => "[3, 3]"
  "<18"                     => "(-∞, 18)"
  "more than 65"            => "(65, ∞)"
  "exceeding 65"            => "(65, ∞)"
  "less than a year"        => "(-∞, 1)"
  "over 10 but not over 20" => "(10, 20]"
  "18 ≤ age < 25"           => "[18, 25)"
  "[10, 20)"                => "[10, 20)"
  "(-inf, 0]"               => "(-∞, 0]"
  "10–20k"                  => "[10000, 20000]"
  "750k–1.5M"               => "[750000, 1500000]"
  "1 to 2 billion"          => "[1000000000, 2000000000]"
  "₹5–10 lakh"              => "[500000, 1000000]"
  "$10–20 a day"            => "[10, 20]"
  "10–20%"                  => "[10, 20]"
  "18-24 years old"         => "[18, 24]"
  "3 or more times a week"  => "[3, ∞)"
  "1 year to 2 years ago"   => "[1, 2]"
}

// These are what the README says to write in place of a label that's refused.
test alone {
  "over 500 BC"              => "(500, ∞)"
  "500 B.C.E. or more"       => "[500, ∞)"
  "2 years ago or more"      => "[2, ∞)"
  "500 BC or less"           => "(-∞, 500]"
  "20–30 MPH"                => "[20, 30]"
  "$10k per year"            => "[10000, 10000]"
  "3 or more children"       => "[3, ∞)"
  "18 years and up to 25"    => "[18, 25]"
  "3 days a week"            => "[3, 3]"
  "3 days but within 7 days" => "[3, 7]"
}

expect intervals(["2700–3000"], Options { unit: "K" }) == "[2700, 3000]"
expect intervals(["age < 5 years"], Options { unit: "months" }) == "(-∞, 60)"
expect intervals(["< 30 minutes", "≥ 2 hours"], Options { unit: "min" }) == "(-∞, 30) [120, ∞)"

expect Step.of(Number(0)) is none and Step.of(Number(5)) == Number(5)
expect DaysInYear.of(Number(each(0, -360))) is none and DaysInYear.of(Number(360)) == Number(360)
