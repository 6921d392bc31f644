// Multiplies out a label's numbers, and spreads a multiplier across a range, as in "10–20k".

import ./conversion { Conversion, excess, source_size, target_size }
import ./grid { Step, is_on_step }
import ./inference { Choice }
import ./multipliers { Letters, Multipliers, Zeros }
import ./number { Number }
import ./problem { Problem }
import ./sources { Sources }
import ./syntax { Amount, Label, Limit }
import ./target { Target }

// What it takes to tell which multiplier a number has, if it's written without one.
pub type Scales {
  step: Step,
  pub readonly sources: Sources,
  upper_ends: List<Number> = [],  // in the caller's unit
}

pub fn Scales.new(
  labels: [Label],
  step: Step,
  letters: Letters,
  take target: Target = Target {},
) -> Scales {
  claim result.target() == old target
  claim result.multipliers().is_for(letters, old target)

  amounts = labels.flat_map(label => label.amounts())
  multipliers = Multipliers(amounts, letters, target)
  var scales = Scales { step, sources: Sources(amounts, multipliers, target) }
  scales.upper_ends = labels.filter_map(label => {
    converted(try scales.upper_end(label), scales.sources.conversion(label, label.high))
  })

  scales
}

pub fn Scales.target(self) -> read Target { @sources.target }

pub fn Scales.multipliers(self) -> read Multipliers { @sources.multipliers }

// Returns a number in the caller's unit, or none if that can't hold it.
fn converted(written: Number, needed: Conversion?) -> Number? {
  claim if result is some(value) { excess(needed, written, value) == 0 }

  if needed is some(change) { change.apply(written) } else { written }
}

// Multiplies out the label's numbers, so that the words that are left are its unit.
pub fn Scales.apply(self, edit label: Label) -> List<Choice> fails Problem {
  spec written = old label

  claim if succeeds {
    @is_rewritten(written, written.low, label.low)
      and @is_rewritten(written, written.high, label.high)
  }

  claim if succeeds {
    @keeps_stated_start(written, label.low?.amount.number, label.high?.amount.number)
  }

  // A choice is listed exactly when it was made.
  claim if succeeds {
    every choice: Choice {
      result.has(choice)
        == (@chose(choice, written, written.low, label.low?.amount.number)
          or @chose(choice, written, written.high, label.high?.amount.number))
    }
  }

  low_value = @lower_end(label)
  high_value = @upper_end(label)
  has_multiplier = label.amounts().any(amount => @multipliers().zeros(amount) > 0)
  prove has_multiplier == @multipliers().is_multiplied(label)

  var choices = List<Choice>()
  if edit label.low is some(low) {
    @rewrite(edit low.amount, low_value, has_multiplier, edit choices)
  }

  if edit label.high is some(high) {
    @rewrite(edit high.amount, high_value, has_multiplier, edit choices)
  }

  choices
}

fn Scales.rewrite(
  self,
  edit amount: Amount,
  scaled: Number?,
  has_multiplier: Bool,
  edit choices: List<Choice>,
) {
  value = scaled else fail Problem.too_many_digits
  is_multiplied = @multipliers().zeros(amount) > 0
  if @multipliers().letter_in_doubt(amount) is some(letter) {
    choices.push_unique(
      if is_multiplied { :letter_as_multiplier(letter) } else { :letter_as_unit(letter) }
    )
  }

  if has_multiplier and not is_multiplied and value != Number(0) {
    choices.push(:scale(amount.number, value))
  }

  if is_multiplied { amount.words.remove(0) }
  amount.number = value

  // A multiplier that's left over, as in "2 hundred thousand", would pass for a unit.
  if amount.words.first_where(word => word.kind != :currency) is some(word)
      and @multipliers().spelling_of(word) is some(:word | :letter) {
    fail Problem.unexpected(word.text)
  }
}

// This and the two below return none if there's no such number, or it's too large.
fn Scales.own_value(self, amount: Amount) -> Number? {
  amount.number.times_ten_to(@multipliers().zeros(amount))
}

// A multiplier spreads forward only to put a range in order, as in "10k–20" but not "10k–19,999".
pub fn Scales.upper_end(self, label: Label) -> Number? {
  claim if result is some(value) {
    label.high is some(high) and @may_read(label, high.amount, value)
  }

  high = (try label.high).amount
  own = try @own_value(high)
  if label.low is some(low)
      and @multipliers().zeros(high) == 0
      and not @sources.mixes_units(label)
      and @own_value(low.amount) is some(start)
      and high.number.times_ten_to(@multipliers().zeros(low.amount)) is some(spread)
      and own < start < spread {
    return spread
  }

  own
}

// A multiplier spreads backward unless the band below shows otherwise, or the range would be out of
// order, as "500–1k" would.
fn Scales.lower_end(self, label: Label) -> Number? {
  claim if succeeds and result is some(value) {
    label.low is some(low) and @may_read(label, low.amount, value)
  }

  claim if succeeds and result is not none { @keeps_stated_start(label, result, @upper_end(label)) }

  Limit { amount: low, wording } = try label.low
  shared_zeros = label.high.map(high => @multipliers().zeros(high.amount)) else 0
  if @multipliers().zeros(low) > 0 or shared_zeros == 0 or @sources.mixes_units(label) {
    return @own_value(low)
  }

  end = try @upper_end(label)
  needed = @sources.conversion(label, label.high)
  if @reading_that_meets_neighbor(low.number, end, needed) is some(start) { return start }

  // "At least 1 but under 10k" ascends from 1 and from 1,000, and a wrong guess would override it.
  ascends_either_way = low.number < end and low.number < (try label.high).amount.number
  if wording.is_stated and low.number != Number(0) and ascends_either_way {
    fail Problem.doubtful_lower_bound
  }

  if low.number.times_ten_to(shared_zeros) is some(spread) and spread < end {
    spread
  } else {
    low.number
  }
}

// Finds the multiplier with which a range starts where the band below it ends, or just after. So
// after "250–500k", both "500–1M" and "501–1M" start in the thousands.
fn Scales.reading_that_meets_neighbor(
  self,
  written: Number,
  end: Number,
  needed: Conversion?,
) -> Number? {
  claim if result is some(value) { has_zeros_added(written, value) }
  claim if result is some(start) {
    start < end and @is_shown_by_band_below(written, start, end, needed)
  }

  top = try converted(end, needed)
  previous = try @upper_ends.filter(other => other < top).max()
  prove every other in @upper_ends { other <= previous or excess(needed, end, other) <= 0 }

  readings = @multipliers().zeros_in_use.filter_map(zeros => {
    start = try written.times_ten_to(zeros)
    if start < end and @follows_on(previous, start, zeros, needed) { some(start) } else { none }
  })

  prove every start in readings { @starts_just_after(previous, written, start, needed) }
  readings.min()
}

// Whether `start` is `previous` or the next number after it, counting in steps or in any power of
// ten up to its multiplier. So 1 and 0.01 follow on from 0, but 0.5 does only if that's the step.
// Steps are in the caller's unit, as `previous` is. The powers of ten are in that of `start`, or
// else the reading would depend on which unit the caller names.
fn Scales.follows_on(
  self,
  previous: Number,
  start: Number,
  zeros: Zeros,
  needed: Conversion?,
) -> Bool {
  claim if result { @is_near(previous, start, zeros, needed) }

  if converted(start, needed) is some(value) and is_next(previous, value, @step, none) {
    prove excess(needed, start, previous) == (value.units - previous.units) * target_size(needed)
    return true
  }

  var strides = List<Step>()
  for exponent in 0..=number.places + zeros {
    invariant every stride in strides { stride.units <= 10.power(18 + zeros) }

    // A guard that the power is above zero would take an importer's `stet prove` a minute to
    // remove.
    if Number { units: 1 }.times_ten_to(exponent) is some(power)
        and Step.of(power) is some(stride) {
      strides.push(stride)
    }
  }

  prove every stride in strides {
    stride.units * source_size(needed) <= 10.power(18 + zeros) * source_size(needed)
  }

  strides.any(stride => is_next(previous, start, stride, needed))
}

fn is_next(previous: Number, start: Number, stride: Step, needed: Conversion?) -> Bool {
  claim if result {
    0 <= excess(needed, start, previous) <= stride.units * source_size(needed)
  }

  if not is_on_step(start, stride) { return false }
  if needed is some(change) { return change.is_just_above(start, previous, stride) }
  start.units.checked_sub(previous.units) is some(distance) and 0 <= distance <= stride.units
}

// A number is multiplied by exactly its own multiplier. One that has none can only gain zeros, and
// only if the other number in its label has one, and isn't in another unit.
pub spec fn Scales.may_read(self, label: Label, amount: Amount, value: Number) -> Bool {
  claim if result { has_zeros_added(amount.number, value) }

  if @multipliers().zeros(amount) > 0 {
    return value.units == amount.number.units * 10.power(@multipliers().zeros(amount))
  }

  if @multipliers().is_multiplied(label) and not @sources.mixes_units(label) {
    has_zeros_added(amount.number, value)
  } else {
    value == amount.number
  }
}

pub spec fn has_zeros_added(written: Number, value: Number) -> Bool {
  any zeros: Zeros { value.units == written.units * 10.power(zeros) }
}

// A lower bound that's stated with no multiplier keeps its number, unless the range ascends only
// with one, or the band below shows which it has.
pub spec fn Scales.keeps_stated_start(self, label: Label, low: Number?, high: Number?) -> Bool {
  limit = label.low else return true
  written = limit.amount.number
  if limit.wording is :included | :excluded
      and @multipliers().zeros(limit.amount) == 0
      and low != written {
    low is some(start)
      and high is some(end)
      and start < end
      and (written >= end
        or @is_shown_by_band_below(written, start, end, @sources.conversion(label, label.high)))
  }
}

spec fn Scales.is_shown_by_band_below(
  self,
  written: Number,
  start: Number,
  end: Number,
  needed: Conversion?,
) -> Bool {
  any previous in @upper_ends {
    @starts_just_after(previous, written, start, needed)
      and every other in @upper_ends { other <= previous or excess(needed, end, other) <= 0 }
  }
}

spec fn Scales.starts_just_after(
  self,
  previous: Number,
  written: Number,
  start: Number,
  needed: Conversion?,
) -> Bool {
  any zeros: Zeros {
    start.units == written.units * 10.power(zeros) and @is_near(previous, start, zeros, needed)
  }
}

// It's later by at most a step, or by 1 in the number as it's written, as 501k is after 500k.
spec fn Scales.is_near(
  self,
  previous: Number,
  start: Number,
  zeros: Zeros,
  needed: Conversion?,
) -> Bool {
  0
    <= excess(needed, start, previous)
    <= max(@step.units * target_size(needed), 10.power(18 + zeros) * source_size(needed))
}

// Whether it took this choice to read one of a label's limits as that value. Zero takes none, since
// it's the same with any multiplier.
pub spec fn Scales.chose(
  self,
  choice: Choice,
  label: Label,
  limit: Limit?,
  value: Number?,
) -> Bool {
  amount = limit?.amount else return false
  has_own = @multipliers().zeros(amount) > 0
  match choice {
    :scale(written, scaled) => written == amount.number
      and value == scaled
      and scaled.units != 0
      and @multipliers().is_multiplied(label)
      and not has_own
    :letter_as_multiplier(letter) => @multipliers().is_in_doubt(amount, letter) and has_own
    :letter_as_unit(letter) => @multipliers().is_in_doubt(amount, letter) and not has_own
    :low(_) | :high(_) | :unit(_) | :reversed | :converted(_, _, _) | :stretched(_, _) => false
  }
}

// Only the number has changed, and its multiplier is gone.
pub spec fn Scales.is_rewritten(self, label: Label, written: Limit?, rewritten: Limit?) -> Bool {
  before = written else return rewritten is none
  after = rewritten else return false
  after.wording == before.wording
    and @may_read(label, before.amount, after.amount.number)
    and after.amount.currency == before.amount.currency
    and after.amount.words == before.amount.words[min(@multipliers().zeros(before.amount), 1)..]
}
