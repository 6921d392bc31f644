// The English words and the symbols that make a number into a bound.

import ./endpoints { Wording }
import ./tokens { Token }

pub type Edge = low | high

internal fn Edge.opposite(self) -> Edge {
  if self == :low { :high } else { :low }
}

pub data Comparison { edge: Edge, wording: Wording }

internal data Phrase { words: List<Text>, comparison: Comparison }

const smaller = "less, fewer, lower, younger, smaller, shorter, lighter, earlier"
const larger = "more, greater, higher, older, larger, bigger, longer, taller, heavier, later"

// Phrases that come before their number.
internal const prefixes: List<Phrase> = [
  phrases(
    :high,
    :excluded,
    "<, under, below, before, up to but not including, up to but excluding",
  ),
  phrases(:high, :excluded, "to but not including, to but excluding"),
  phrases(:high, :included, "<=, at most, at or below, at or under, max, maximum, maximum of"),
  phrases(:high, :included, "up to and including, to and including, through, thru"),
  phrases(:high, :implied, "up to, upto, until, within"),
  comparatives(:high, :excluded, "_ than", smaller),
  comparatives(:high, :included, "_ than or equal to, equal to or _ than", smaller),
  phrases(:low, :excluded, ">, over, above, after, beyond, exceeding, in excess of"),
  phrases(:low, :included, ">=, at least, at or above, at or over, min, minimum, minimum of"),
  phrases(:low, :included, "from and including"),
  phrases(:low, :implied, "from"),
  comparatives(:low, :excluded, "_ than", larger),
  comparatives(:low, :included, "_ than or equal to, equal to or _ than", larger),
].flat_map(group => group)

// Phrases that follow their number. "min" isn't one, since there it means minutes.
internal const suffixes: List<Phrase> = [
  phrases(:high, :included, "max, maximum, at most, or before"),
  comparatives(:high, :included, "or _, and _", smaller + ", under, below"),
  phrases(:low, :included, "+, plus, - plus, onward, onwards, upward, upwards, minimum, at least"),
  comparatives(:low, :included, "or _, and _", larger + ", over, above, after, beyond"),
  comparatives(:low, :included, "or _, and _", "up, upward, upwards"),
].flat_map(group => group)

// The same phrases in a label that says "ago", where an earlier time is a larger number.
internal const prefixes_with_ago: List<Phrase> = prefixes.map(with_ago)
internal const suffixes_with_ago: List<Phrase> = suffixes.map(with_ago)

fn with_ago(phrase: Phrase) -> Phrase {
  if not phrase.words.any(word => tells_order(word)) { return phrase }
  Phrase {
    ..phrase,
    comparison: Comparison { ..phrase.comparison, edge: phrase.comparison.edge.opposite() },
  }
}

internal fn says_ago(words: [Token]) -> Bool { words.any(word => word.key == "ago") }

internal fn tells_order(word: Str) -> Bool { word is "earlier" | "before" | "later" | "after" }

// Which end one of these bounds depends on which way its unit counts.
internal fn is_about_time(word: Str) -> Bool {
  tells_order(word) or word is "until" | "onward" | "onwards"
}

// Phrases that change nothing, as in "aged 65" and "65 years old".
internal const fillers: List<List<Text>> = word_lists("age, ages, aged, of age, old, olds")

// What joins the ends of a range, and what joins two bounds that could each stand alone.
internal const range_connectors: List<List<Text>> = word_lists("-, ~, to, - to -")

internal const conjunctions: List<List<Text>> = [
  ["and"],
  ["but"],
  [","],
  [",", "and"],
  [",", "but"],
]

internal const inclusive_marks: List<List<Text>> = word_lists("inclusive, ( inclusive ), ( incl )")
internal const exclusive_marks: List<List<Text>> = word_lists("exclusive, ( exclusive ), ( excl )")

const grammar_words: Set<Text> = Set.of(
  (prefixes + suffixes).flat_map(phrase => phrase.words)
    + ["no", "never", "between", "inclusive", "exclusive", "incl", "excl", "except"]
    + unread_words.words().map(word => "{word}")
    + unread_numbers.words().map(word => "{word}")
)

// These state or deny a bound in ways that aren't read, as in "1–5 non-inclusive".
const unread_words = "cannot neither non nor nothing strictly unless "
  + "inc included inclusively noninclusive exc excluded exclusively"

// These aren't read either, and would pass for the unit of "one hundred fifty".
const unread_numbers = "thirteen fourteen fifteen sixteen seventeen eighteen nineteen "
  + "twenty thirty forty fifty sixty seventy eighty ninety"

// A word of the grammar is never taken for a unit, since the bound that it states would be lost.
internal fn is_reserved(word: Str) -> Bool {
  grammar_words.has(word) and word is not "min" | "in" | "of"
}

// What follows one of these in a unit is a divisor, as in "per day" and "kg/m2".
internal fn is_per(word: Str) -> Bool { word is "per" | "/" }

// An article means "per" in "3 times a week", but 1 in "under a week" and "a million". So it's
// taken for "per" only where no number could be meant.
internal fn is_article(word: Str) -> Bool { word is "a" | "an" }

internal fn may_be_per(word: Str) -> Bool { is_per(word) or is_article(word) }

// "A" means 1 before these, as it doesn't in "a few" or "a quarter".
internal fn is_counted(word: Str) -> Bool {
  word is "minute" | "hour" | "day" | "week" | "month" | "year" | "mile" or is_large_number(word)
}

internal fn is_large_number(word: Str) -> Bool {
  word is "hundred" | "thousand" | "million" | "billion"
}

internal fn is_denominator(word: Str) -> Bool { denominators.words().has(word.trim_suffix("s")) }

const denominators = "half third quarter fourth fifth sixth seventh eighth ninth tenth "
  + "eleventh twelfth sixteenth twentieth hundredth thousandth millionth"

fn word_lists(list: Str) -> List<List<Text>> {
  list.split(',').map(phrase => phrase.words().map(word => "{word}"))
}

fn phrases(edge: Edge, wording: Wording, list: Str) -> List<Phrase> {
  word_lists(list).map(words => Phrase { words, comparison: Comparison { edge, wording } })
}

// Puts each adjective in the place of the patterns' underscores.
fn comparatives(edge: Edge, wording: Wording, patterns: Str, adjectives: Str) -> List<Phrase> {
  adjectives.split(',').list().flat_map(word => phrases(edge, wording, patterns.replace("_", word)))
}
