// Finds the one unit that a set of labels shares. Any that convert have been renamed by then.

import ./measures { Measure }
import ./problem { Problem }
import ./syntax { Amount, Label }
import ./tokens { Token }
import ./vocabulary

// `keys` has a standard spelling of each word, with the currency first. It's empty for no unit.
// A familiar unit has only currencies and words that are known to be units.
pub data Unit { text: Text = "", keys: List<Text> = [], is_familiar: Bool = true }

// Returns the unit of a label whose multipliers have been applied.
pub fn of_label(label: Label) -> Unit fails Problem {
  match label.amounts() {
    [only] => of_amount(only)
    [low, high] => of_range(low, high, label.is_high_first)
    else => Unit {}
  }
}

// In "$10–20 a day", the currency reaches forward, and the words reach back.
fn of_range(low: Amount, high: Amount, is_high_first: Bool) -> Unit {
  has_own_currency = high.currency is not none
    or high.words.any(word => word.kind == :currency and not names_a_dollar(word.key))
  currency = if has_own_currency { high.currency } else { low.currency }
  (lower, upper) = (of_amount(low), of_amount(Amount { ..high, currency }))
  if is_high_first and lower.reaches_back_to(upper) { return lower }
  if not is_high_first and upper.reaches_back_to(lower) { upper } else { lower.merge(upper) }
}

pub fn of_amount(amount: Amount) -> Unit { of_words(amount.currency, amount.words) }

// Returns the unit of a number, from the currency before it and the words after it.
pub fn of_words(before: Token?, after: [Token]) -> Unit {
  claim result.keys.size == after.size + Int(before is not none)

  var words = after.sorted_by(word => word.kind != :currency)
  if before is some(currency) { words.insert(0, currency) }

  var unit = Unit {}
  for at, word in words {
    if at > 0 and not word.is_attached { unit.text.push(' ') }
    unit.text.add(word.text)

    synonym = synonyms.get(word.key)
    if word.kind != :currency and synonym is none { unit.is_familiar = false }

    // With nothing after it to divide by, the A of "V A" is only a letter.
    is_per = vocabulary.may_be_per(word.key) and at + 1 < words.size
    unit.keys.push(if is_per { "per" } else { synonym else standard_spelling(word) })
  }

  unit
}

// Returns the fuller of two units that agree.
pub fn Unit.merge(self, other: Unit) -> Unit fails Problem {
  claim if succeeds { result == self or result == other }
  claim if succeeds {
    @keys.is_prefix_of(result.keys) and other.keys.is_prefix_of(result.keys)
  }

  claim if @keys.is_empty() or other.keys.is_empty() or @keys == other.keys { succeeds }

  if @covers(other) { return self }
  if other.covers(self) { other } else { fail :mixed_units(@text, other.text) }
}

// "$ per hour" and "$ CAD" cover "$". "$ mil" doesn't, since an unknown word may change the size of
// the number.
fn Unit.covers(self, other: Unit) -> Bool {
  if other.keys.is_empty() { return true }
  if @keys.first_items(other.keys.size) != other.keys { return false }
  extra = @keys.get(other.keys.size) else return true
  extra == "per" or (other.keys is ["$"] and names_a_dollar(extra))
}

// Whether this only adds "ago" or "of" words to a unit that's written earlier in its label. Across
// labels they have to agree, since "1 year" and "1 year ago" may measure different things.
pub fn Unit.reaches_back_to(self, earlier: Unit) -> Bool {
  @keys.first_items(earlier.keys.size) == earlier.keys
    and @keys[earlier.keys.size..] is ["ago"] | ["ago", "per", ..] | ["of", ..]
}

fn names_a_dollar(key: Str) -> Bool { key is "usd" | "cad" | "aud" | "nzd" | "hkd" | "sgd" | "mxn" }

fn standard_spelling(word: Token) -> Text {
  if may_be_mega(word) { return word.text }
  if word.key.size > 2 { stem(word.key) } else { word.key }
}

// Case is ignored, except where it tells MW from mW, or MB from Mb.
pub fn may_be_mega(word: Token) -> Bool {
  word.text.size <= 3 and word.text.bytes is ['M', 'A'..='Z', ..]
}

// Returns what a noun and its regular plural have in common. That needn't be a word, since nothing
// shows that "buses" is "bus" but "doses" is "dose".
fn stem(noun: Str) -> Text {
  base = noun.trim_suffix("s")
  if base.strip_suffix("ie") is some(start) { return "{start}y" }

  may_add_e = ["se", "xe", "ze", "che", "she", "oe"].any(ending => base.ends_with(ending))
  (if may_add_e { base.trim_suffix("e") } else { base }).trim_suffix("ss").trim_suffix("s")
}

// Each spelling that's known to be a unit, with the standard one that it matches.
const synonyms: Map<Text, Text> =
  Map.of_pairs(spelling_groups().flat_map(group => group.map(spelling => (spelling, group[0]))))

// The table of measures has more units and spellings than are taken from it here. That's a limit,
// which README.md gives: the rest match only if the caller names a listed unit, to which they're
// all renamed.
fn spelling_groups() -> List<List<Text>> {
  matched = [Measure.second, :minute, :hour, :day, :week, :month, :year, :inch, :foot, :mile]
  listed = matched.map(measure => {
    measure.forms().filter(form => form is not "s" | "d" | "mth" | "mths" | "ins")
  })

  listed + [
    ["%", "percent", "pct"],
    ["child", "children"],
    ["person", "persons", "people"],
    ["time", "times"],
  ]
}
