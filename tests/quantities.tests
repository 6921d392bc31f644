// Reads generated labels in several units. The sizes are written apart from the package's own.

import bands { Bands, Bound, Choice, Inference, Number, Options }

// Each has three units, with their sizes in the first. A year has 360 days.
const families: [[(Text, Int); 3]; 5] = [
  [("g", 1), ("kg", 1000), ("tonnes", 1_000_000)],
  [("oz", 1), ("lb", 16), ("st", 224)],
  [("mm", 1), ("cm", 10), ("m", 1000)],
  [("min", 1), ("hours", 60), ("days", 1440)],
  [("days", 1), ("months", 30), ("years", 360)],
]

type Which = Int where 0 <= it <= 2

fn read_in(unit: Str, labels: [Text], step: Int, widest: Int? = none) -> Bands {
  widest_space = widest.map(width => Number(width))
  Bands.read(labels, Number(step), Options { unit, days_in_year: Number(360), widest_space })
}

// These often meet, or nearly meet, in different units.
const counts = [0, 1, 2, 3, 10, 12, 14, 16, 24, 30, 60, 61, 500, 1000, 2000, 2010]

type Pick = Int where 0 <= it < 16

data Amount { pick: Pick, unit: Which }

fn Amount.count(self) -> Int { counts[@pick] }

table Shape | pattern: Str {
  single    | "A"
  under     | "under A"
  up_to     | "up to A"
  at_least  | "A or more"
  range     | "A–B"
  half_open | "A to under B"
  stated    | "over A but not over B"
  interval  | "[A, B)"
}

data Row { shape: Shape, first: Amount, second: Amount }

fn Row.label(self, first: Str, second: Str) -> Text {
  @shape.pattern.replace("A", first).replace("B", second)
}

type Rows = List<Row> where it.size <= 5

test "converted labels read as if they'd been rewritten by hand, and each conversion is listed" (
  rows: Rows,
) {
  family = each(families)
  var mixed = List<Text>(), by_hand = List<Text>(), expected = List<Inference>()
  for row in rows {
    amounts = if row.shape.pattern.has('B') {
      [row.first, row.second]
    } else {
      [row.first, row.first]
    }

    written = amounts.map(amount => "{amount.count()} {family[amount.unit].0}")
    values = amounts.map(amount => amount.count() * family[amount.unit].1)
    label = row.label(written[0], written[1])

    is_shortened =
      row.first.unit == row.second.unit and row.first.count() > 1000 and row.second.count() < 100
    is_refused = if row.shape == :range {
      is_shortened
    } else {
      row.shape.pattern.has('B') and values[0] >= values[1]
    }

    if is_refused {
      expect read_in(family[0].0, [label], 1) fails _
      continue
    }

    for at, amount in amounts {
      choice = Choice.converted(Number(amount.count()), family[amount.unit].0, Number(values[at]))
      if amount.unit > 0 { expected.push_unique(Inference { band: mixed.size, choice }) }
    }

    mixed.push(label)
    by_hand.push(row.label("{min(values[0], values[1])}", "{max(values[0], values[1])}"))
  }

  (found, plain) = (read_in(family[0].0, mixed, 1), Bands.read(by_hand, Number(1)))
  expect (found.bands, found.gaps, found.overlaps) == (plain.bands, plain.gaps, plain.overlaps)
  expect found.inferences.filter(made => made.choice is :converted(_, _, _)) == expected
}

fn in_smallest(end: Bound?, size: Int) -> Bound? {
  end.map(bound => Bound { ..bound, value: Number { units: bound.value.units * size } })
}

// In every unit that can hold their bounds, the labels give the same bands or the same refusal.
fn expect_one_reading(labels: [Text], family: [(Text, Int); 3], closes_spaces: Bool = false) {
  var outcomes = List<Text>()
  for (unit, size) in family {
    step = family[2].1 / size
    found = read_in(
      unit,
      labels,
      step,
      widest: if closes_spaces { step } else { none },
    ) catch error {
      if size == 1 or error.problem is not :inexact(_, _, _) { outcomes.push_unique(error.text()) }
      continue
    }

    bounds = found.bands.map(band => (in_smallest(band.low, size), in_smallest(band.high, size)))
    outcomes.push_unique("{bounds}")
  }

  expect (labels, outcomes) == (labels, outcomes[..1])
}

// What follows a number, where U is its unit.
table Ending | pattern: Str {
  unit       | " U"
  both       | "k U"
  multiplier | "k"
  bare       | ""
}

fn has_word(label: Str, word: Str) -> Bool {
  label.replace("–", " ").split_in(ascii_set(" ,)")).has(word)
}

type LooseRows = List<(Row, Ending, Ending)> where it.size <= 4

test "the bands don't depend on the unit that I name" (rows: LooseRows) {
  family = each(families)
  labels = rows.map(((row, first_ending, second_ending)) => {
    written = [(row.first, first_ending), (row.second, second_ending)].map(((amount, ending)) => {
      "{amount.count()}{ending.pattern.replace("U", family[amount.unit].0)}"
    })

    row.label(written[0], written[1])
  })

  // Labels that have no unit at all are in mine, so they do depend on it.
  first = labels.find_where(label => family.any(unit => has_word(label, unit.0))) else return
  for last in first..labels.size { expect_one_reading(labels[..last + 1], family) }
  expect_one_reading(labels, family, closes_spaces: true)
}

test "nor does the multiplier that the band below shows" {
  (family, below, above) = (each(families), each(0..3), each(0..3))
  for end in counts {
    for start in [1, 2, 30, 61] {
      for shape in [Shape.range, :interval] {
        range = shape.pattern.replace("A", "{start}").replace("B", "100k {family[above].0}")
        expect_one_reading(["under {end} {family[below].0}", range], family)
      }
    }
  }
}

// These are the README's.
const spellings: List<Text> = [
  "mg mgs milligram milligrams milligramme milligrammes",
  "g gm gms gram grams gramme grammes",
  "kg kgs kilo kilos kilogram kilograms kilogramme kilogrammes",
  "t tonne tonnes metric-ton metric-tons metric-tonne metric-tonnes",
  "oz ozs ounce ounces",
  "lb lbs pound pounds",
  "st stone stones",
  "mm mms millimeter millimeters millimetre millimetres",
  "cm cms centimeter centimeters centimetre centimetres",
  "m mtr mtrs meter meters metre metres",
  "km kms kilometer kilometers kilometre kilometres",
  "in ins inch inches",
  "ft foot feet",
  "yd yds yard yards",
  "mi mile miles",
  "ml mls milliliter milliliters millilitre millilitres",
  "cl cls centiliter centiliters centilitre centilitres",
  "l ltr ltrs liter liters litre litres",
  "ms msec msecs millisecond milliseconds",
  "s sec secs second seconds",
  "min mins minute minutes",
  "h hr hrs hour hours",
  "d day days",
  "wk wks week weeks",
  "mo mos mth mths month months",
  "y yr yrs year years",
]

test "every spelling names its unit, in a label or in my option" {
  names = each(spellings).words().list()
  for name in names {
    for (unit, written) in [(names[0], name), (name, names[names.size - 1])] {
      found = read_in(unit, ["3 {written}"], 1)
      expect found.bands[0].text() == "[3, 3]"
      expect found.inferences.size == Int(written is "m" | "mm" | "t")
    }
  }
}
