// The units that can be converted, with their exact sizes and their spellings.

import ./tokens { Token }
import ./units
import ./vocabulary

pub type Dimension = mass | length | volume | time | calendar

// A size is in nanograms, micrometers, milliliters, milliseconds or months.
pub table Measure | dimension: Dimension | size: Int             | spellings: Str {
  milligram       | :mass                | 1_000_000             | "milligram* milligramme* mg*"
  gram            | :mass                | 1_000_000_000         | "gram* gramme* g gm*"
  kilogram        | :mass                | 1_000_000_000_000     | "kilogram* kilogramme* kilo* kg*"
  tonne           | :mass                | 1_000_000_000_000_000 | "tonne* t"
  ounce           | :mass                | 28_349_523_125        | "ounce* oz*"
  pound           | :mass                | 453_592_370_000       | "pound* lb*"
  stone           | :mass                | 6_350_293_180_000     | "stone* st"
  millimeter      | :length              | 1_000                 | "millimeter* millimetre* mm*"
  centimeter      | :length              | 10_000                | "centimeter* centimetre* cm*"
  meter           | :length              | 1_000_000             | "meter* metre* m mtr*"
  kilometer       | :length              | 1_000_000_000         | "kilometer* kilometre* km*"
  inch            | :length              | 25_400                | "inch inches in*"
  foot            | :length              | 304_800               | "foot feet ft"
  yard            | :length              | 914_400               | "yard* yd*"
  mile            | :length              | 1_609_344_000         | "mile* mi"
  milliliter      | :volume              | 1                     | "milliliter* millilitre* ml*"
  centiliter      | :volume              | 10                    | "centiliter* centilitre* cl*"
  liter           | :volume              | 1_000                 | "liter* litre* l ltr*"
  millisecond     | :time                | 1                     | "millisecond* ms msec*"
  second          | :time                | 1_000                 | "second* s sec*"
  minute          | :time                | 60_000                | "minute* min*"
  hour            | :time                | 3_600_000             | "hour* h hr*"
  day             | :time                | 86_400_000            | "day* d"
  week            | :time                | 604_800_000           | "week* wk*"
  month           | :calendar            | 1                     | "month* mo* mth*"
  year            | :calendar            | 12                    | "year* y yr*"
}

// Returns every spelling, with the standard one first. One with a star may also end in s.
pub fn Measure.forms(self) -> List<Text> {
  "{@spellings.replace("*", "")} {@spellings.replace("*", "s")}".words().map(word => "{word}")
}

const by_spelling: Map<Text, Measure> =
  Map.of_pairs(Measure.all.flat_map(measure => measure.forms().map(form => (form, measure))))

// A measure as it's written, in one word or two.
pub data Named { measure: Measure, text: Text, word_count: Size }

// Returns the measure that a unit's words name. Any words after it have to leave its size
// alone, as "a day", "of flour" and "ago" do, and "squared" doesn't.
pub fn named_by(words: [Token]) -> Named? {
  claim if result is some(named) { named.word_count <= words.size }

  named = try leading_measure(words)
  next = words.get(named.word_count) else return named
  if vocabulary.may_be_per(next.key) or next.key is "of" | "ago" { named } else { none }
}

// Returns the first measure in a label's name, such as "age in years". A lone letter more often
// stands for the value, as in "h < 160", so it only counts after "in".
pub fn in_name(words: [Token]) -> Named? {
  for at, word in words {
    if word.key == "in" or (word.key.size == 1 and words.get(at - 1)?.key != "in") { continue }
    if leading_measure(words[at..]) is some(named) { return named }
  }

  none
}

fn leading_measure(words: [Token]) -> Named? {
  claim if result is some(named) { named.word_count <= words.size }

  first = try words.first()
  if first.key == "metric"
      and words.get(1) is some(ton)
      and ton.key.trim_suffix("s") is "ton" | "tonne" {
    return Named { measure: :tonne, text: "metric tons", word_count: 2 }
  }

  measure = try by_spelling.get(first.key)
  if units.may_be_mega(first) and measure is :milligram | :milliliter | :millisecond { return none }
  Named { measure, text: first.text, word_count: 1 }
}
