// Decides which unit each number is converted from.

import ./conversion { Conversion }
import ./measures { Named }
import ./multipliers { Multipliers }
import ./number { Number }
import ./syntax { Amount, Label, Limit }
import ./target { Target }

// The listed units that a set of labels is written in. A number's unit comes after its multiplier,
// so it takes the set's multipliers to find one.
pub type Sources {
  pub readonly target: Target,
  pub readonly multipliers: Multipliers,
  measures_in_use: List<Named> = [],
}

pub fn Sources.new(
  amounts: [Amount],
  take multipliers: Multipliers,
  take target: Target,
) -> Sources {
  claim result.multipliers == old multipliers and result.target == old target

  var sources = Sources { target, multipliers }
  sources.measures_in_use = sources.distinct_measures(amounts)
  sources
}

// Returns the conversion that one of a label's limits takes, or none if it's in the caller's unit.
pub fn Sources.conversion(self, label: Label, limit: Limit?) -> Conversion? {
  claim @target.may_use(result)

  // A unit that's written with a number is never overridden.
  claim if limit?.amount is some(amount)
      and measures.named_by(amount.words[min(@multipliers.zeros(amount), 1)..]) is some(named) {
    result == @target.conversion_from(named)
  }

  @target.conversion_from(try @written_measure(label, try limit))
}

// Returns the listed unit that the labels give a number. Failing that, it's in the caller's.
pub fn Sources.written_measure(self, label: Label, limit: Limit) -> Named? {
  of_the_set = if @measures_in_use is [only] { some(only) } else { none }
  @measure_at(limit) else @measure_at(label.low) else @measure_at(label.high) else of_the_set
}

// Returns the name of the unit that a label is converted from, if there's just one.
pub fn Sources.source_of(self, label: Label) -> Text? {
  if @mixes_units(label) {
    none
  } else {
    @conversion(label, label.high else label.low)?.source_text
  }
}

// Whether the label's two numbers are written in different units.
pub fn Sources.mixes_units(self, label: Label) -> Bool {
  claim if @target.measure is none { not result }

  @target.measure is not none
    and @measure_at(label.low) is some(low)
    and @measure_at(label.high) is some(high)
    and low.measure != high.measure
}

// Whether the label could be in any of several units. Zero is the same in all of them.
pub fn Sources.is_missing_unit(self, label: Label) -> Bool {
  @converts_several()
    and label.amounts().all(amount => @measure_of(amount) is none)
    and label.amounts().any(amount => amount.number != Number(0))
}

// Whether a number that has no unit may be in any of several, as the 30 of "30–1 hour" may.
pub fn Sources.may_mix_units(self, label: Label) -> Bool {
  @converts_several() and (@measure_at(label.low) is none or @measure_at(label.high) is none)
}

// Units are only converted if the caller's is a listed one.
fn Sources.converts_several(self) -> Bool {
  @target.measure is not none and @measures_in_use.size > 1
}

// Returns the first spelling of each.
fn Sources.distinct_measures(self, amounts: [Amount]) -> List<Named> {
  var found = List<Named>()
  for amount in amounts {
    named = @measure_of(amount) else continue
    if not found.any(other => other.measure == named.measure) { found.push(named) }
  }

  found
}

fn Sources.measure_at(self, limit: Limit?) -> Named? { @measure_of((try limit).amount) }

fn Sources.measure_of(self, amount: Amount) -> Named? {
  measures.named_by(@multipliers.unit_words(amount))
}
