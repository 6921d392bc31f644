// Reads a list of labels into ranges of plain numbers in one unit.

import ./endpoints { End, Range }
import ./grid { Step }
import ./inference { Choice }
import ./multipliers { Letters, Scales }
import ./numerals { DecimalMark }
import ./problem { LabelError, Problem }
import ./syntax { Label, Limit }
import ./units { Unit }
import ./number { Number }

// `choices` has a list for each range, of what was inferred in reading it.
pub data Reading { ranges: List<Range>, choices: List<List<Choice>>, unit: Text }
  where choices.size == ranges.size

data Draft { label: Label, range: Range, unit: Unit, choices: List<Choice> }

pub fn read_all(texts: [Text], step: Step, mark: DecimalMark, letters: Letters) -> Reading
    fails LabelError {
  claim if succeeds { result.ranges.size == texts.size }

  var labels = List<Label>()
  for at, text in texts {
    labels.push(syntax.parse(text, mark) catch problem { fail blame(texts, at, problem) })
  }

  scales = Scales(labels, step, letters)
  var drafts = List<Draft>(), unit = Unit {}
  for at, label in labels {
    draft = draft_of(label, scales) catch problem { fail blame(texts, at, problem) }
    unit = unit.merge(draft.unit) catch problem { fail blame(texts, at, problem) }
    drafts.push(draft)
  }

  if find_doubtful_unit(drafts) is some(at) { fail blame(texts, at, :doubtful_unit(unit.text)) }

  Reading {
    ranges: drafts.map(draft => draft.range),
    choices: drafts.map(draft => draft.choices_under(unit)),
    unit: unit.text,
  }
}

fn blame(texts: [Text], index: Int, take problem: Problem) -> LabelError {
  require 0 <= index < texts.size

  LabelError { index, label: texts[index], problem }
}

fn draft_of(take label: Label, scales: Scales) -> Draft fails Problem {
  var choices = scales.apply(edit label)
  unit = units.of_label(label)
  range = in_order(Range { low: label.low.map(end_of), high: label.high.map(end_of) }, edit choices)
  Draft { label, range, unit, choices }
}

fn end_of(limit: Limit) -> End { End { value: limit.amount.number, wording: limit.wording } }

// Grading tables write "100–90". But turning "over 100 to 90" around would override what it states.
fn in_order(range: Range, edit choices: List<Choice>) -> Range fails Problem {
  claim if succeeds and range.low is some(end) and end.wording.is_stated { result.low == end }
  claim if succeeds and range.high is some(end) and end.wording.is_stated { result.high == end }

  (some(low), some(high)) = (range.low, range.high) else return range
  if low.value < high.value { return range }

  if low.value == high.value {
    if low.wording == :excluded or high.wording == :excluded { fail :holds_nothing }
    only = End { value: low.value, wording: :included }
    return Range { low: only, high: only }
  }

  if low.wording.is_stated or high.wording.is_stated { fail :holds_nothing }
  if may_be_shortened(low.value, high.value) { fail :shortened_number }
  choices.push(:reversed)
  Range { low: high, high: low }
}

// "2010–15" is far more likely to be a span of years than to run from 15 up to 2010.
fn may_be_shortened(first: Number, second: Number) -> Bool {
  first.to_int() is some(1001..=9999) and second.to_int() is some(0..=99)
}

// Words that follow one lone number, and that no other label has, may be a bound in a phrase that
// isn't known. Taking "65 und älter" as exactly 65, in a unit that all share, would hide that.
fn find_doubtful_unit(drafts: [Draft]) -> Int? {
  claim if result is some(at) { 0 <= at < drafts.size }

  if drafts.size < 2 or drafts.count(draft => not draft.unit.keys.is_empty()) > 1 { return none }
  drafts.find_where(draft => not draft.unit.is_familiar and draft.range.low == draft.range.high)
}

fn Draft.choices_under(self, unit: Unit) -> List<Choice> {
  is_written_out = @label.amounts().all(amount => units.of_amount(amount).keys == unit.keys)
  if is_written_out { @choices } else { @choices + [:unit(unit.text)] }
}
