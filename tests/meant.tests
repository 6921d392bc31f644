// Writes labels from a known answer, in ways that people do. Where the text could mean something
// else it may be refused, but it's never read as any other band.

import bands { Bands, Number }
import ./english { Relation }
import ./outcomes { intervals }

fn expect_meant_or_refused(label: Text, meant: Str) {
  found = intervals([label]) catch _ { return }
  expect (label, found) == (label, "{meant}")
}

type Value = Int where -30 <= it <= 30
type Width = Int where 1 <= it <= 30

test "a number is negative only if it was written with a minus" (low: Value, width: Width) {
  high = low + width
  for dash in ["-", "–", "—", "--", "---"] {
    for lead in ["", "{dash} ", "Ages {dash} ", "from {dash} "] {
      for joint in [dash, " {dash}", "{dash} ", " {dash} ", " to {dash} "] {
        // That would be "-10--5", which is how a range of two negative numbers is written.
        if low < 0 <= high and joint.trim_start() == "--" { continue }
        expect_meant_or_refused("{lead}{low}{joint}{high}", "[{low}, {high}]")
      }
    }

    expect_meant_or_refused("Below {dash} {high}", "(-∞, {high})")
    expect_meant_or_refused("Above {dash} {low}", "({low}, ∞)")
  }
}

test "a minus is read wherever it can't be anything else" (low: Value, width: Width) {
  minus = each("-", "–", "−", "− ", "−\u{2009}")
  (first, second) = (low.text().replace("-", minus), (low + width).text().replace("-", minus))
  for joint in ["-", "–", " - ", " to "] {
    expect intervals(["{first}{joint}{second}"]) == "[{low}, {low + width}]"
  }

  expect intervals(["{second} to {first}"]) == "[{low}, {low + width}]"
  expect intervals(["< {first}", "over {second}"]) == "(-∞, {low}) ({low + width}, ∞)"
}

// Returns numbers in words, with their values.
fn numbers_in_words() -> List<(Text, Int)> {
  small = "zero one two three four five six seven eight nine ten eleven twelve thirteen fourteen "
    + "fifteen sixteen seventeen eighteen nineteen"
  tens = "twenty thirty forty fifty sixty seventy eighty ninety"

  var numbers = List<(Text, Int)>()
  for value, name in small.words().list() { numbers.push((name, value)) }
  for at, name in tens.words().list() {
    numbers.extend([(name, at * 10 + 20), ("{name}-five", at * 10 + 25)])
  }

  numbers + [
    ("a hundred", 100),
    ("one hundred fifty", 150),
    ("two hundred and ten", 210),
    ("a thousand", 1000),
    ("two thousand twenty", 2020),
    ("a million", 1_000_000),
    ("a billion", 1_000_000_000),
  ]
}

test "a number in words has its whole value, wherever it stands" {
  (joint, closing) = each(("–", "]"), ("-", "]"), (" to ", "]"), (" and under ", ")"), (" < ", ")"))
  for (words, value) in numbers_in_words() {
    expect_meant_or_refused("under {words}", "(-∞, {value})")
    if value > 0 {
      expect_meant_or_refused("0{joint}{words}", "[0, {value}{closing}")
    }

    if value > 2000 {
      expect_meant_or_refused("2k{joint}{words}", "[2000, {value}{closing}")
    }
  }
}

test "a fraction in words is refused" {
  part = each(
    "half",
    "third",
    "quarter",
    "fourth",
    "fifth",
    "eighth",
    "tenth",
    "twelfth",
    "sixteenth",
    "hundredth",
  )
  fraction = each("one {part}", "one-{part}", "three {part}s", "a {part}", "two and a {part}")
  expect intervals([each("under {fraction}", "0 to {fraction}", "{fraction} or more")]) fails _
}

test "a range that's left open at its end never stops at its two numbers" {
  range = each("10–20", "10 to 20", "between 10 and 20", "$10–$20 a day")
  for phrase in Relation.all.flat_map(relation => relation.suffixes()) {
    if phrase.starts_with("_ or ") or phrase.starts_with("_ and ") {
      expect intervals([phrase.replace("_", range)]) fails _
    }
  }
}

test "a range may state its upper end after the number, where that can't leave it open" {
  expect intervals([each("10–20 max", "10 to 20 at most", "from 10 to 20 or less")]) == "[10, 20]"
  expect intervals([each("over 10 to 20 or less", "10 (excl.) to 20 or less")]) == "(10, 20]"
}

test "two inequalities are one range exactly when they name the same thing" {
  names: List<Text> = ["x", "age", "BMI", "systolic BP", "diastolic BP"]
  (one, other) = (each(names), each(names))
  for lower in ["{one} > 18", "18 < {one}"] {
    for upper in ["{other} ≤ 25", "25 ≥ {other.upper_ascii()}"] {
      for label in ["{lower} and {upper}", "{upper}, {lower}"] {
        found = intervals([label]) catch _ { "refused" }
        expect (label, found) == (label, if one == other { "(18, 25]" } else { "refused" })
      }
    }
  }
}

test "a time of day is refused, however it's written" {
  mark =
    each("am", "pm", " AM", " PM", " a.m.", " P.M.", " noon", " midday", " midnight", " o'clock")
  shape = each("12–3_", "12_–3_", "12_ to 3", "before 9.30_", "5_ or later", "[9, 11)_")
  expect intervals([shape.replace("_", mark)]) fails _
}

test "pm is per month after money or a multiplier" {
  expect intervals([each("under £5000 pm", "under 5k p.m.")]) == "(-∞, 5000)"
}

type Tenths = Int where 2 <= it <= 400

test "a range keeps its multiplier when it doesn't follow on from the band below" (tenths: Tenths) {
  // "1–50k" does follow on from "0".
  if tenths == 10 { return }

  start = Number.parse("{tenths}e-1")
  for step in [Number.parse("0.01"), Number(1), Number(100), Number(1000)] {
    found = Bands.read(["0", "{start}–50k"], step)
    written_out = Bands.read(["0", "{tenths}00–50000"], step)
    expect found.bands == written_out.bands and found.gaps == written_out.gaps
  }
}

test "a range that starts on the next number follows on from the band below" {
  (below, label, step, start) = each(
    ("0", "0.01–10k", "1", "0.01"),
    ("0", "1–10k", "100", "1"),
    ("0–95", "100–500k", "5", "100"),
    ("0–9.5", "10–20k", "0.01", "10"),
    ("0–250.5k", "251–1M", "1", "251000"),
    ("0–1.5k", "1.6–2M", "1", "1600"),
  )
  found = Bands.read(["{below}", "{label}"], Number.parse(step))
  expect found.bands[1].low?.value == Number.parse(start)
}
