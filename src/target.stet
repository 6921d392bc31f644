// The caller's own unit, and how a label's unit has to agree with it.

import ./conversion { Conversion, DaysInYear }
import ./measures { Dimension, Measure, Named }
import ./number { Number }
import ./numerals { DecimalMark }
import ./problem { Problem }
import ./syntax { Amount, Label }
import ./tokens { Token }
import ./units { Unit }

pub data Target {
  // What the labels' units have to agree with. It's empty if the caller names none.
  unit: Unit = Unit {},
  // Every word and symbol that the caller wrote, even if no label could have such a unit. They're
  // searched for a multiplier, and for words such as "ago".
  tokens: List<Token> = [],
  // The listed unit that numbers are converted to. Without one, nothing is converted.
  measure: Measure? = none,
  // The words that spell that measure, as "minutes" does in "minutes a day".
  measure_words: List<Token> = [],
  days_in_year: DaysInYear? = none,
}

pub fn Target.new(named: Text?, days_in_year: DaysInYear?, mark: DecimalMark) -> Target {
  claim if named is none { result.measure is none and result.unit.keys.is_empty() }
  claim if result.measure is not none { result.days_in_year == days_in_year }

  text = named else return Target {}
  written = tokens.split_without_digits(text)

  // No label can be in "kg (net)", but labels that have no unit can still take it.
  words = syntax.parse_unit(text, mark).words catch _ {
    return Target { unit: Unit { text, keys: [text] }, tokens: written }
  }

  listed = measures.named_by(words)
    else return Target { unit: units.of_words(none, words), tokens: written }
  unit = units.of_words(none, as_plain_words(words))
  Target {
    unit,
    tokens: written,
    measure: listed.measure,
    measure_words: words.first_items(listed.word_count),
    days_in_year,
  }
}

pub fn Target.is_named(self) -> Bool { not @unit.keys.is_empty() }

pub fn Target.dimension(self) -> Dimension? { @measure?.dimension }

// Fails unless a number with this currency and these words can be converted, if any are to be.
// `last_words` are those of the number that's written last in its label.
pub fn Target.check_converts(self, currency: Token?, words: [Token], last_words: [Token])
    fails Problem {
  wanted = @dimension() else return
  if currency is none and words.is_empty() { return }

  written = units.of_words(currency, words).text
  refusal = Problem.unconvertible(written, @unit.text)
  if currency is not none { fail refusal }

  found = measures.named_by(words)?.measure.dimension else fail refusal
  if (found, wanted) is (:time, :calendar) | (:calendar, :time) {
    if @days_in_year is none { fail :needs_days_in_year(written, @unit.text) }
  } else if found != wanted {
    fail refusal
  }

  // The "ago" of "6 months to 1 year ago" is checked with the second number, for them both.
  own = @unit_of_words(none, words)
  _ = @unit_to_match().merge(own) catch _ {
    if not @unit_of_words(none, last_words).reaches_back_to(own) { fail refusal }
  }
}

// An unlisted unit isn't converted, so a label's has to match it.
pub fn Target.check_matches(self, written: Unit) fails Problem {
  _ = @unit.merge(written) catch _ { fail :unconvertible(written.text, @unit.text) }
}

// A measure alone, such as "years", leaves any further words, such as "ago", to the labels.
pub fn Target.unit_to_match(self) -> Unit {
  if @unit.keys.size > @measure_words.size { @unit } else { Unit {} }
}

// Returns the unit that a label is in once it's converted. Its multipliers have been applied.
pub fn Target.unit_of(self, written: Label) -> Unit fails Problem {
  if @measure is none { return units.of_label(written) }

  var label = copy written
  if edit label.low is some(low) { low.amount.words = @renamed(low.amount.words) }
  if edit label.high is some(high) { high.amount.words = @renamed(high.amount.words) }
  units.of_label(label)
}

// The same for one number.
pub fn Target.unit_of_words(self, currency: Token?, words: [Token]) -> Unit {
  claim if @measure is none { result == units.of_words(currency, words) }

  if @measure is none { return units.of_words(currency, words) }
  units.of_words(currency, @renamed(words))
}

// For a caller in minutes, "hours a day" becomes "minutes a day".
fn Target.renamed(self, words: [Token]) -> List<Token> {
  named = measures.named_by(words) else return words
  @measure_words + as_plain_words(words[named.word_count..])
}

// Undoes that, since the 1 of "1–2 hours a day" is taken as hours a day for any caller.
pub fn Target.as_written(self, unit: Unit, source: Text?) -> Text {
  claim if source is none { result == unit.text }

  spelling = source else return unit.text
  spelling + unit.text.trim_prefix(units.of_words(none, @measure_words).text)
}

// Returns none if there's nothing to convert.
pub fn Target.conversion_from(self, source: Named) -> Conversion? {
  target = try @measure
  if source.measure == target { return none }
  Conversion {
    source_text: source.text,
    source: source.measure,
    target,
    days_in_year: @days_in_year,
  }
}

pub fn Target.convert(self, written: Number, change: Conversion) -> Number fails Problem {
  change.apply(written) else fail :inexact(written, change.source_text, @unit.text)
}

// A currency would be moved to the front of its unit, and that of "miles per $" has to stay.
fn as_plain_words(words: [Token]) -> List<Token> {
  words.map(word => Token { ..word, kind: :word })
}

// Nothing is converted except to the caller's unit, and by the caller's year.
pub spec fn Target.may_use(self, needed: Conversion?) -> Bool {
  if needed is some(change) {
    @measure == change.target and @days_in_year == change.days_in_year
  }
}
