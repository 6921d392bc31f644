// Sets of labels whose narrow spaces are closed.

import bands { Bands, Number, Options, Placement, Width }
import ./outcomes { summary }

fn closing(widest: Str, step: Str, labels: [Text], unit: Text? = none) -> Bands {
  Bands.read(labels, Number.parse(step), Options { unit, widest_space: Number.parse(widest) })
}

fn stretches(found: Bands) -> List<Text> {
  found.inferences.filter_map(made => match made.choice {
    :stretched(before, after) => some("{made.band} from {before} to {after.value}")
    else => none
  })
}

fn choices_of(found: Bands, band: Int) -> List<Text> {
  found.inferences.filter(made => made.band == band).map(made => made.choice.text())
}

fn place(found: Bands, value: Str) -> Placement { found.classify(Number.parse(value)) }

test "incomes with cents" {
  labels: List<Text> = [
    "Less than $10,000", "$10,000 to $14,999", "$15,000 to $24,999", "$25,000 or more",
  ]
  found = closing("1", step: "0.01", labels)
  expect summary(found) == "(-∞, 10000) [10000, 15000) [15000, 25000) [25000, ∞)"
  expect place(found, "14999.50") == :band(1)
  expect stretches(found) == ["1 from 14999 to 15000", "2 from 24999 to 25000"]
  expect place(Bands.read(labels, Number.parse("0.01")), "14999.50") == :gap
}

test "a space is closed only if it's no wider than my option" {
  labels: List<Text> = ["30 and above", "25–29.9", "18.5–24.9", "below 18.5"]
  closed = closing("0.1", step: "0.01", labels)
  expect summary(closed) == "[30, ∞) [25, 30) [18.5, 25) (-∞, 18.5)"
  expect place(closed, "24.95") == :band(2)

  open = closing("0.09", step: "0.01", labels)
  expect summary(open)
    == "[30, ∞) [25, 29.9] [18.5, 24.9] (-∞, 18.5) gap 24.91..24.99 gap 29.91..29.99"
  expect stretches(open).is_empty()
}

test "widths and stretches are in my unit" {
  labels: List<Text> = ["0–11 months", "1–4 years", "5–14 years", "20–24 years"]
  found = closing("12", step: "1", labels, unit: "months")
  expect summary(found) == "[0, 12) [12, 60) [60, 168] [240, 288] gap 169..239"
  expect stretches(found) == ["0 from 11 to 12", "1 from 48 to 60"]
  expect place(found, "50") == :band(1) and place(found, "289") == :outside
  expect choices_of(found, 1).has("converts 4 years to 48")
}

test "spaces are closed in a unit that counts back" {
  labels: List<Text> = ["later than 1 year ago", "1–4 years ago", "5 years ago or earlier"]
  found = closing("12", step: "1", labels, unit: "months")
  expect summary(found) == "(-∞, 12) [12, 60) [60, ∞)" and found.unit == "months ago"
  expect place(found, "59") == :band(1) and place(found, "60") == :band(2)
}

test "spaces are closed among converted numbers with decimal commas" {
  labels: List<Text> = ["under 1,5 kg", "1,5–2,5 kg", "2.600 g or more"]
  (widest, expected) = each(
    (100, "(-∞, 1500) [1500, 2600) [2600, ∞)"),
    (99, "(-∞, 1500) [1500, 2500] [2600, ∞) gap 2501..2599"),
  )
  options = Options { unit: "grams", decimal_mark: :comma, widest_space: Number(widest) }
  expect summary(Bands.read(labels, Number(1), options)) == expected
}

test "a band takes the upper edge of a space only if no other holds it" {
  found = closing("1", step: "0.5", ["up to 9", "10–19", "over 20"])
  expect summary(found) == "(-∞, 10) [10, 20] (20, ∞)"
  expect place(found, "20") == :band(1)
  expect choices_of(found, 1).last() == "is stretched from 19 to 20, which it includes"
}

fn closing_one(labels: [Text]) -> Text { summary(closing("1", step: "0.5", labels)) }

test closing_one {
  ["0–10", "10–20", "21–30"]      => "[0, 10) [10, 21) [21, 30]"
  ["0–9", "5–9", "10–19"]         => "[0, 10) [5, 10) [10, 19] overlap 5..9.5"
  ["0–9", "5–20", "10–19"]        => "[0, 9] [5, 20] [10, 19] overlap 5..9 overlap 10..19"
  ["0–9", "10", "over 10"]        => "[0, 10) [10, 10] (10, ∞)"
  ["0–9", "over 10", "10"]        => "[0, 10) (10, ∞) [10, 10]"
  ["0–9", "over 9 to 9.5", "10+"] => "[0, 9] (9, 10) [10, ∞)"
  ["0–9", "9", "10–19"]           => "[0, 9) [9, 9] [10, 19] gap 9.5..9.5"
  ["100–90", "89–80"]             => "[90, 100] [80, 90)"
  ["-10 to -1", "0+"]             => "[-10, 0) [0, ∞)"
  []                              => ""
}

test "a stretch replaces the choice that was listed for the old end" {
  found = closing("1", step: "1", ["18–24", "25–34"])
  expect summary(found) == "[18, 25) [25, 34]"
  expect choices_of(found, 0) == [
    "includes 18, because no other label meets it there",
    "is stretched from 24 to 25, which it leaves out",
  ]
}

test "a stated bound isn't stretched" {
  label = each("9 or less", "under 9", "1 to <9", "1–9 inclusive", "1 through 9", "[1, 9]", "9")
  found = closing("1", step: "0.5", [label, "10–19"])
  expect found.bands == Bands.read([label, "10–19"], Number(1)).bands
  expect place(found, "9.5") == :gap and stretches(found).is_empty()
}

expect closing_one(["under 10", "over 10"]) == "(-∞, 10) (10, ∞) gap 10..10"
expect closing_one(["at most 9", "8–9", "10+"]) == "(-∞, 9] [8, 10) [10, ∞) overlap 8..9"

test "a band with no multiple of the step borders a space, and can gain one" {
  labels: List<Text> = ["-5 to 0", "0.2–0.4", "over 1"]
  expect Bands.read(labels, Number(1)).empty_bands == [1]

  found = closing("1", step: "1", labels)
  expect summary(found) == "[-5, 0.2) [0.2, 1] (1, ∞)" and found.is_seamless()
}

test "a space can be wider than any number" {
  top = "99999999999999999999.999999999999999999"
  expect stretches(closing(top, step: "1", ["up to -{top}", "from {top}"])).is_empty()
  expect stretches(closing(top, step: "1", ["up to 0", "from {top}"])) == ["0 from 0 to {top}"]
}

expect Width.of(Number(each(0, -1))) is none and Width.of(Number(1)) == Number(1)
