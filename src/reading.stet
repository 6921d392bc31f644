// Reads a list of labels into ranges of plain numbers in one unit.

part proofs/reading

import ./checks { blame, parse_all }
import ./conversion { Conversion, excess }
import ./endpoints { End, Range }
import ./grid { Step }
import ./inference { Choice }
import ./multipliers { Letters }
import ./numerals { DecimalMark }
import ./problem { LabelError, Problem }
import ./scales { Scales, has_zeros_added }
import ./syntax { Label, Limit }
import ./target { Target }
import ./units { Unit }
import ./number { Number }

// A label's numbers once they have their multipliers, but before they're converted or put in order.
pub data Scaled { low: Number?, high: Number? }

// `choices` has a list for each range, of what was inferred in reading it.
pub data Reading {
  ranges: List<Range>,
  choices: List<List<Choice>>,
  unit: Unit,
  scaled: ProofOnly<List<Scaled>>,
} where choices.size == ranges.size

// `label` has its multipliers applied, and `range` and `unit` are converted too. `source` names the
// unit that they were converted from, if there's just one.
data Draft { label: Label, range: Range, unit: Unit, source: Text?, choices: List<Choice> }

pub fn read_all(
  texts: [Text],
  step: Step,
  mark: DecimalMark,
  letters: Letters,
  target: Target = Target {},
) -> Reading fails LabelError {
  claim if succeeds { result.ranges.size == texts.size }
  claim if succeeds { parse_all(texts, mark, target) succeeds }
  claim if succeeds and parse_all(texts, mark, target) returns parsed {
    result.is_true_to(parsed, Scales(parsed, step, letters, target))
  }

  claim if succeeds and parse_all(texts, mark, target) returns parsed {
    checks.agree_with_names(parsed, Scales(parsed, step, letters, target).sources)
  }

  // If the caller's unit has a multiplier, no number is multiplied.
  claim if succeeds
      and multipliers.is_in_unit(target)
      and parse_all(texts, mark, target) returns parsed {
    every at, label in parsed { result.scaled[at] == unscaled(label) }
  }

  claim if succeeds {
    every at, text in texts {
      syntax.parse(text, mark) returns label
        and keeps_stated_limits(result.ranges[at], label, target)
    }
  }

  labels = parse_all(texts, mark, target)
  scales = Scales(labels, step, letters, target)
  checks.check_together(texts, labels, scales)
  read_together(texts, labels, scales)
}

// What this refuses makes up the last two rounds of those in checks.stet.
fn read_together(texts: [Text], labels: [Label], scales: Scales) -> Reading {
  require labels.size == texts.size

  claim if succeeds { result.ranges.size == texts.size }
  claim if succeeds { result.is_true_to(labels, scales) }
  claim if succeeds {
    every at, label in labels {
      keeps_stated_limits(result.ranges[at], label, scales.target())
    }
  }

  var drafts = List<Draft>(), unit = scales.target().unit_to_match()
  for at, label in labels {
    invariant drafts.size == at
    invariant every done, draft in drafts { draft.is_true_to(labels[done], scales) }

    draft = draft_of(label, scales) catch problem { fail blame(texts, at, problem) }
    unit = unit.merge(draft.unit) catch problem { fail blame(texts, at, problem) }
    drafts.push(draft)
  }

  // Words that agree with the caller's unit aren't in doubt.
  if not scales.target().is_named() and find_doubtful_unit(drafts) is some(at) {
    fail blame(texts, at, :doubtful_unit(unit.text))
  }

  if unit.keys.is_empty() { unit = scales.target().unit }

  Reading {
    ranges: drafts.map(draft => draft.range),
    choices: drafts.map(draft => draft.choices_under(unit, scales.target())),
    unit,
    scaled: proof_only(drafts.map(draft => draft.scaled())),
  }
}

fn draft_of(written: Label, scales: Scales) -> Draft fails Problem {
  claim if succeeds { result.is_true_to(written, scales) }

  var label = written
  var choices = scales.apply(edit label)
  prove every choice: Choice {
    if choice is :converted(_, _, _) | :unit(_) | :reversed { not choices.has(choice) }
  }

  sources = scales.sources
  target = sources.target
  unit = target.unit_of(label)
  doubt = doubt_of_turning(written, label, choices, scales)
  prove if may_end_higher(written, scales) { doubt is not none }
  low = end_of(label.low, sources.conversion(written, written.low), target, edit choices)
  high = end_of(label.high, sources.conversion(written, written.high), target, edit choices)
  range = in_order(Range { low, high }, doubt, edit choices)
  Draft { label, range, unit, source: sources.source_of(written), choices }
}

// Returns a limit in the caller's unit, and lists its conversion if it takes one.
fn end_of(limit: Limit?, needed: Conversion?, target: Target, edit choices: List<Choice>) -> End?
    fails Problem {
  claim if succeeds { result?.wording == limit?.wording }
  claim if succeeds and limit is some(written) {
    result is some(end) and excess(needed, written.amount.number, end.value) == 0
  }

  claim if succeeds {
    every choice: Choice {
      choices.has(choice)
        == ((old choices).has(choice) or reports(choice, limit?.amount.number, needed))
    }
  }

  Limit { amount, wording } = try limit
  change = needed else return End { value: amount.number, wording }
  value = target.convert(amount.number, change)
  choices.push_unique(:converted(amount.number, change.source_text, value))
  End { value, wording }
}

// Grading tables write "100–90". But turning "over 100 to 90" around would override what it states.
fn in_order(range: Range, doubt: Problem?, edit choices: List<Choice>) -> Range fails Problem {
  claim if succeeds and range.low is some(end) and end.wording.is_stated { result.low == end }
  claim if succeeds and range.high is some(end) and end.wording.is_stated { result.high == end }

  (some(low), some(high)) = (range.low, range.high) else return range
  if low.value < high.value { return range }

  if low.value == high.value {
    if low.wording == :excluded or high.wording == :excluded { fail :holds_nothing }
    only = End { value: low.value, wording: :included }
    return Range { low: only, high: only }
  }

  if low.wording.is_stated or high.wording.is_stated { fail :holds_nothing }
  if doubt is some(problem) { fail problem }
  choices.push(:reversed)
  Range { low: high, high: low }
}

// Returns why a range that seems to descend may not. `scaled` has its multipliers applied, but is
// still in its own unit, so that the answer doesn't depend on the caller's.
fn doubt_of_turning(written: Label, scaled: Label, choices: [Choice], scales: Scales) -> Problem? {
  if scales.sources.mixes_units(written) { return none }
  if scales.sources.may_mix_units(written) { return :doubtful_direction }

  // The 1 of "500k–1 mil" only looks smaller because it got no multiplier.
  (first, second) = (try scaled.low?.amount.number, try scaled.high?.amount.number)
  lacks_multiplier = choices.any(choice => choice is :scale(_, value) and value == second)
  if lacks_multiplier or may_be_shortened(first, second) { :shortened_number } else { none }
}

// "2010–15" is far more likely to be a span of years than to run from 15 up to 2010.
fn may_be_shortened(first: Number, second: Number) -> Bool {
  first.to_int() is some(1001..=9999) and second.to_int() is some(0..=99)
}

// Words that follow one lone number, and that no other label has, may be a bound in a phrase that
// isn't known. Taking "65 und älter" as exactly 65, in a unit that all share, would hide that.
fn find_doubtful_unit(drafts: [Draft]) -> Int? {
  claim if result is some(at) { 0 <= at < drafts.size }

  if drafts.size < 2 or drafts.count(draft => not draft.unit.keys.is_empty()) > 1 { return none }
  drafts.find_where(draft => not draft.unit.is_familiar and draft.range.low == draft.range.high)
}

fn Draft.choices_under(self, unit: Unit, target: Target) -> List<Choice> {
  claim result
    == if lacks(@label, unit, target) {
      @choices + [:unit(target.as_written(unit, @source))]
    } else {
      @choices
    }

  is_written_out = @label.amounts()
    .all(amount => target.unit_of_words(amount.currency, amount.words).keys == unit.keys)
  if is_written_out { @choices } else { @choices + [:unit(target.as_written(unit, @source))] }
}

pub spec fn unscaled(label: Label) -> Scaled {
  Scaled { low: label.low?.amount.number, high: label.high?.amount.number }
}

pub spec fn keeps_stated_limits(range: Range, label: Label, target: Target) -> Bool {
  keeps_if_stated(range.low, label.low, target) and keeps_if_stated(range.high, label.high, target)
}

spec fn keeps_if_stated(found: End?, written: Limit?, target: Target) -> Bool {
  if written is some(limit) and limit.wording is :included | :excluded {
    found is some(end)
      and end.wording == limit.wording
      and may_become(limit.amount.number, end.value, target)
  }
}

// A number changes only by a multiplier's zeros, and then by an exact conversion to the caller's
// unit.
pub spec fn may_become(written: Number, value: Number, target: Target) -> Bool {
  any scaled: Number {
    has_zeros_added(written, scaled) and any needed: Conversion? {
      target.may_use(needed) and excess(needed, scaled, value) == 0
    }
  }
}

// Each range is what its label says, and its choices are exactly those that it took to read it so.
pub spec fn Reading.is_true_to(self, labels: [Label], scales: Scales) -> Bool {
  @ranges.size == labels.size and @scaled.size == labels.size and every at, label in labels {
    is_read_as(label, @scaled[at], @ranges[at], @choices[at].has(:reversed), scales)
      and lists_scaling(@choices[at], label, @scaled[at], scales)
      and lists_conversions(@choices[at], label, @scaled[at], scales)
      and every text: Text {
        @choices[at].has(:unit(text))
          == (text == scales.target().as_written(@unit, scales.sources.source_of(label))
            and (lacks_unit(label.low, @unit, scales) or lacks_unit(label.high, @unit, scales)))
      }
  }
}

// A range is always in order, so it's reversed exactly when its label's quantities aren't.
pub spec fn is_read_as(
  label: Label,
  scaled: Scaled,
  range: Range,
  is_reversed: Bool,
  scales: Scales,
) -> Bool {
  is_single = range.low == range.high
  (first, second) = if is_reversed { (range.high, range.low) } else { (range.low, range.high) }
  becomes(label, label.low, scaled.low, first, is_single, scales)
    and becomes(label, label.high, scaled.high, second, is_single, scales)
    and scales.keeps_stated_start(label, scaled.low, scaled.high)
    and if range.low is some(low) and range.high is some(high) and not is_single {
      low.value < high.value
        and not (is_reversed and (low.wording.is_stated or high.wording.is_stated))
        and not (is_reversed and may_end_higher(label, scales))
    } else {
      not is_reversed
    }
}

// Whether the second number may stand for a larger one, since only the first has a multiplier.
spec fn may_end_higher(label: Label, scales: Scales) -> Bool {
  (some(first), some(second)) = (label.low?.amount, label.high?.amount) else return false
  if scales.sources.mixes_units(label) { return false }
  scales.multipliers().zeros(first) > 0
    and scales.multipliers().zeros(second) == 0
    and second.number.units != 0
}

// A limit keeps its wording, except that both ends of a single value, such as "5–5", are included.
spec fn becomes(
  label: Label,
  written: Limit?,
  scaled: Number?,
  found: End?,
  is_single: Bool,
  scales: Scales,
) -> Bool {
  limit = written else return found is none and scaled is none
  (some(value), some(end)) = (scaled, found) else return false
  scales.may_read(label, limit.amount, value)
    and excess(scales.sources.conversion(label, written), value, end.value) == 0
    and if is_single {
      end.wording == :included and limit.wording != :excluded
    } else {
      end.wording == limit.wording
    }
}

spec fn lists_scaling(choices: [Choice], label: Label, scaled: Scaled, scales: Scales) -> Bool {
  every choice: Choice {
    if choice is not :unit(_) | :reversed | :converted(_, _, _) {
      choices.has(choice)
        == (scales.chose(choice, label, label.low, scaled.low)
          or scales.chose(choice, label, label.high, scaled.high))
    }
  }
}

pub spec fn lists_conversions(
  choices: [Choice],
  label: Label,
  scaled: Scaled,
  scales: Scales,
) -> Bool {
  every choice: Choice {
    if choice is :converted(_, _, _) {
      choices.has(choice)
        == (reports(choice, scaled.low, scales.sources.conversion(label, label.low))
          or reports(choice, scaled.high, scales.sources.conversion(label, label.high)))
    }
  }
}

// Whether the choice has this number, the unit that it's converted from, and what it becomes.
spec fn reports(choice: Choice, scaled: Number?, needed: Conversion?) -> Bool {
  choice is :converted(written, source, value)
    and scaled == written
    and needed?.source_text == source
    and excess(needed, written, value) == 0
}

// Whether what's written beside a number, apart from its multiplier, is less than the whole unit.
spec fn lacks_unit(limit: Limit?, unit: Unit, scales: Scales) -> Bool {
  amount = limit?.amount else return false
  words = amount.words[min(scales.multipliers().zeros(amount), 1)..]
  scales.target().unit_of_words(amount.currency, words).keys != unit.keys
}
