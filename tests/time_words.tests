// Words such as "earlier" and "until", in units that count back in time.

import bands { Bands, Number, Options }
import ./english { Relation }
import ./outcomes { alone, complaint, expect_refused, outcome }

test "earlier is longer ago" {
  labels: List<Text> = ["less than 1 year ago", "1–4 years ago", "5 years ago or earlier"]
  expect outcome(labels) == "(-∞, 1) [1, 4] [5, ∞)"

  found = Bands.read(labels, Number(1))
  expect found.is_seamless() and found.classify(Number(7)) == :band(2)
  expect outcome(["5 years ago or earlier", "later than 5 years ago"], Options { unit: "months" })
    == "[60, ∞) (-∞, 60)"
}

test alone {
  "before 2 years ago"                       => "(2, ∞)"
  "2 years ago or later"                     => "(-∞, 2]"
  "no earlier than 2 years ago"              => "(-∞, 2]"
  "after 5 years ago but before 2 years ago" => "(2, 5)"
}

test "earlier is refused in a label that only gets ago from elsewhere" {
  expect_refused("5 or earlier", ["1–4 years ago"])
  expect_refused("5 or earlier", options: Options { unit: "years ago" })
}

test "until and onwards are refused with ago, and earlier with BC" {
  expect_refused(each("until 2 years ago", "2 years ago onwards"))
  expect_refused(each("before 500 BC", "before 500 B.C.", "500 BCE or earlier"))
}

expect complaint(["Before 500 BC"])
  == `"Before" is unclear in a unit that counts back in time, so write "more" or "less"`

test "years that count forward, and other words, need no such care" {
  expect outcome(["before 1950", "1950–1979", "1980 or later"])
    == "(-∞, 1950) [1950, 1979] [1980, ∞)"
  expect alone("up to 2 years ago") == "(-∞, 2]"
}

fn all_phrases() -> List<Text> {
  Relation.all.flat_map(relation => relation.phrases())
    + ["up to _", "upto _", "until _", "within _", "from _"]
}

fn has_any(phrase: Str, words: Str) -> Bool { words.words().any(word => phrase.contains(word)) }

fn tells_order(phrase: Str) -> Bool { has_any(phrase, "earlier later before after") }

fn runs_forward(phrase: Str) -> Bool { has_any(phrase, "until onward") }

test "a phrase about order holds just the dates that it describes" {
  (now, relation) = (2000, each(Relation.all))
  amount = each("5 years ago", "five yrs AGO", "0.005k years ago per visit")
  for phrase in relation.phrases().filter(tells_order) {
    label = phrase.replace("_", amount)
    band = Bands.read([label], Number(1)).bands[0]
    for age in 4..=6 {
      expect (label, band.holds(Number(age))) == (label, relation.holds(now - age, now - 5))
    }
  }
}

// Returns the same label in words about size.
fn by_size(label: Str) -> Text {
  label
    .replace("earlier", "more")
    .replace("later", "less")
    .replace("or before", "or more")
    .replace("before", "over")
    .replace("after", "under")
}

fn bands_or_none(label: Text, options: Options) -> Text? {
  found = Bands.read([label, "0–2"], Number(1), options) catch _ { return none }
  "{found.bands} {found.inferences}"
}

test "with ago, earlier gives the same band as more, and later the same as less" {
  options = Options { unit: each(none, some("months")) }
  shape = each(
    "A years ago",
    "A but under 9 years ago",
    "over 1 year but A years ago",
    "from A years ago",
    "A years ago or more",
    "years ago > 1 and A",
    "1–A years ago",
  )
  for phrase in all_phrases().filter(tells_order) {
    label = shape.replace("A", phrase.replace("_", "2"))
    expect (label, bands_or_none(label, options)) == (label, bands_or_none(by_size(label), options))
  }
}

test "a unit that counts back refuses just the phrases about time, wherever it comes from" {
  unit = each("years ago", "BC", "B.C.", "bce", "B.C.E.", "years BC")
  sources: List<(List<Text>, Text?)> = [
    (["1–4 {unit}", "0"], none),
    (["[1, 4] {unit}"], none),
    (["{unit} < 4"], none),
    ([], unit),
    (["1–4"], "{unit} (to 0,5)"),
  ]
  for phrase in all_phrases() {
    label = phrase.replace("_", "5")
    for (others, mine) in sources {
      if tells_order(phrase) or runs_forward(phrase) {
        expect_refused(label, others, Options { unit: mine })
      } else {
        expect outcome([label] + others, Options { unit: mine }).starts_with(alone(label))
      }
    }

    own = phrase.replace("_", "5 {unit}")
    if runs_forward(phrase) or (tells_order(phrase) and unit != "years ago") {
      expect_refused(own, ["1–4 {unit}"])
    } else if not tells_order(phrase) {
      expect (own, alone(own)) == (own, alone(label))
    }
  }
}

test "a word about time isn't blamed on a label whose band below it hides" {
  expect_refused("7000 or earlier", ["under 5 years ago", "at least 5 but under 10k years ago"])
}
