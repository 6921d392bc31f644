// Tries every phrase, multiplier and number word from its text to the band that a user gets.

import bands { Bands, LabelError, Number, Options, Side }
import ./english { Relation }
import ./outcomes { intervals }

// Each is a number as a label writes it, and its value.
const amounts: List<(Text, Text)> = [
  ("18", "18"),
  ("−2.5 °C", "-2.5"),
  ("$1,250.50", "1250.5"),
  ("€1.5m", "1500000"),
  ("20k miles a year", "20000"),
  ("two hundred people", "200"),
]

test "every phrase that states a bound means what it says, whatever its neighbor says" {
  relation = each(Relation.all)
  (amount, written_value) = each(amounts)
  bound = Number.parse(written_value).units
  rivals = if relation.is_upper_bound() {
    ["from", "at least", "over"]
  } else {
    ["up to", "at most", "under"]
  }

  for phrase in relation.phrases() {
    for rival in rivals {
      label = phrase.replace("_", amount)
      band = Bands.read([label, "{rival} {amount}"], Number(1)).bands[0]
      expect (label, (band.low else band.high)?.reason) == (label, some(:stated))
      for units in [bound - 1, bound, bound + 1] {
        expect (label, band.holds(Number { units })) == (label, relation.holds(units, bound))
      }
    }
  }
}

test "a phrase that only implies a bound yields to a stated one, and beats a bare one" {
  options = Options { tie_break: each(Side.all) }
  upper = "{each("up to", "upto", "until", "within")} 5"
  expect intervals([upper, "5+"], options) == "(-∞, 5) [5, ∞)"
  expect intervals([upper, "5–9"], options) == "(-∞, 5] (5, 9]"
  expect intervals(["5 or less", "from 5"], options) == "(-∞, 5] (5, ∞)"
  expect intervals(["1–5", "from 5"], options) == "[1, 5) [5, ∞)"
}

test "every remark and bracket states its end" {
  expect intervals(["1–5 {each("inclusive", "(inclusive)", "(incl)")}", "5+"]) == "[1, 5] [5, ∞)"
  expect intervals(["1–5 {each("exclusive", "(exclusive)", "(excl)")}"]) == "(1, 5)"

  (opening, closing) = (each("[", "("), each("]", ")"))
  expect intervals(["{opening}1, 5{closing} k", "1k", "5k"])
    .starts_with("{opening}1000, 5000{closing}")
}

test "every multiplier moves the point, and loses no digit" {
  (names, zeros) = each(
    ("hundred", 2),
    ("k K thousand thousands", 3),
    ("lakh lakhs lac lacs", 5),
    ("m M mm MM mn mln mio million millions", 6),
    ("crore crores", 7),
    ("b B bn bln billion billions", 9),
    ("t T tn trillion trillions", 12),
  )
  digits = each("-1", "0.000000000000000001", "99999999.999999999999999999")
  for name in names.words() {
    found = Bands.read(["over ${digits} {name}"], Number(1))
    expect found.bands[0].low?.value == Number.parse("{digits}e{zeros}") and found.unit == "$"
  }
}

test "a number that doesn't fit is refused, with or without a multiplier" {
  label = each("100000000 trillion+", "1–100000000 trillion", "1e20+", "0.0000000000000000001+")
  expect intervals([label]) fails LabelError { problem: :too_many_digits, .. }
}

test "every number that's a word has its value" {
  names = "zero one two three four five six seven eight nine ten eleven twelve".words().list()
  for value, name in names { expect intervals(["over {name}"]) == "({value}, ∞)" }
}

test "a word that states or denies a bound isn't taken for a unit or a name" {
  label = each(
    "1–5 {each("non-inclusive", "noninclusive", "excluded", "exclusively", "exc.")}",
    "up to 5 {each("included", "inclusively", "inc.")}",
    "{each("cannot be", "neither", "nor", "nothing", "unless")} < 5",
  )
  expect intervals([label, "5–9"]) fails LabelError { index: 0, problem: :unexpected(_), .. }
}
