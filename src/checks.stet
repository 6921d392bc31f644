// Refuses labels that could be misread, and decides which one is blamed.
//
// The checks run in the numbered rounds below. Each round goes through the labels in order, and the
// first to fail is blamed, so moving a check to another round changes what a user is told. A fault
// in one label can make a good one look wrong, as when it changes which band is below that one. So
// each round comes before those that its faults could mislead.

import ./measures { Named }
import ./multipliers { Multipliers, is_slang }
import ./numerals { DecimalMark }
import ./past
import ./problem { LabelError, Problem }
import ./scales { Scales }
import ./sources { Sources }
import ./syntax { Amount, Label, Limit }
import ./target { Target }
import ./units

pub fn parse_all(texts: [Text], mark: DecimalMark, target: Target) -> List<Label> fails LabelError {
  claim if succeeds { result.size == texts.size }
  claim if succeeds {
    every at, text in texts {
      syntax.parse(text, mark) returns label and label == result[at]
    }
  }

  // 1. What's wrong with a label whatever the others say. Nothing is known of the set until every
  // label is parsed.
  var labels = List<Label>()
  for at, text in texts {
    label = syntax.parse(text, mark) catch problem { fail blame(texts, at, problem) }
    if syntax.may_be_decade(label) and not spans_two_times(label, target) {
      fail blame(texts, at, :decade_or_seconds)
    }

    labels.push(label)
  }

  labels
}

pub fn check_together(texts: [Text], labels: [Label], scales: Scales) fails LabelError {
  require labels.size == texts.size

  claim if succeeds { agree_with_names(labels, scales.sources) }
  claim if succeeds and scales.multipliers().unit_has_multiplier {
    every label in labels { not scales.multipliers().is_multiplied(label) }
  }

  sources = scales.sources
  multipliers = sources.multipliers
  target = sources.target

  // 2. Words that may not be a multiplier or a bound at all. The K of "K-cups" would make the "mil"
  // of another label doubtful, and the "week" of "3 days within a week" would pass for a unit.
  check_each(texts, labels, label => {
    check_multipliers(label, multipliers, target)
    check_second_bound(label, multipliers)
  })

  // 3. The unit beside each number. One that doesn't convert would still count among the set's
  // units, and so get a label that has none refused.
  check_each(texts, labels, label => {
    if label.low is some(low) { check_unit(low.amount, label, multipliers, target) }
    if label.high is some(high) { check_unit(high.amount, label, multipliers, target) }
  })

  // 4. Upper ends that can't be put in the caller's unit, since a label's multiplier may depend on
  // where the band below it ends.
  check_each(texts, labels, label => {
    check_unlisted_unit(label, multipliers, target)
    if sources.is_missing_unit(label) { fail Problem.missing_unit }
    if sources.conversion(label, label.high) is some(change)
        and scales.upper_end(label) is some(end) {
      // Such a label has its name checked now, and not in the next round. It's no help to be told
      // that a number is inexact in a unit that it was never meant to have.
      check_name(label, sources)
      _ = target.convert(end, change)
    }
  })

  // 5. A name that disagrees with the unit of its numbers, which the last two rounds have settled.
  check_each(texts, labels, label => check_name(label, sources))

  // 6. Names that disagree with each other, if the caller names no unit. Either of the two may be
  // the wrong one, so this waits until no name is wrong by itself.
  if not target.is_named()
      and labels.filter_map(label => measures.in_name(label.name)).first() is some(first) {
    check_each(texts, labels, label => check_same_name(label, first))
  }

  // 7. Words about time in a set that counts back. Any label's unit or name can make it count back,
  // so those are checked first. Looking for the words before `of_set` is only for speed.
  if labels.any(label => not label.time_words.is_empty())
      and past.of_set(labels, target.tokens) is some(way) {
    check_each(texts, labels, label => way.check(label))
  }

  // The last two rounds need the numbers to be read, so `reading.read_together` runs them.
  // 8. A number that's in doubt or doesn't fit, a range that holds nothing, and a unit that differs
  // from those before it. Only this round looks at the band below, so it follows all those above.
  // It finds "2 hundred thousand" too late to spare another label, which is a known fault.
  // 9. Unknown words that only one label has, which takes every label's unit to tell.
}

fn check_each(texts: [Text], labels: [Label], check: pure fn(Label) fails Problem)
    fails LabelError {
  require labels.size == texts.size

  claim if succeeds {
    every label in labels { check(label) succeeds }
  }

  for at, label in labels {
    check(label) catch problem { fail blame(texts, at, problem) }
  }
}

pub fn blame(texts: [Text], index: Int, take problem: Problem) -> LabelError {
  require 0 <= index < texts.size

  LabelError { index, label: texts[index], problem }
}

// Once it's converted, "30s–30 min" isn't a single value.
fn spans_two_times(label: Label, target: Target) -> Bool {
  target.measure is not none and label.amounts().any(amount => {
    measures.named_by(amount.words) is some(named) and named.measure != :second
  })
}

// Fails if the label has a multiplier that it may be wrong to apply.
fn check_multipliers(label: Label, multipliers: Multipliers, target: Target) fails Problem {
  claim if succeeds and multipliers.unit_has_multiplier { not multipliers.is_multiplied(label) }

  if label.low is some(low) { check_multiplier(low.amount, multipliers, target) }
  if label.high is some(high) { check_multiplier(high.amount, multipliers, target) }
}

fn check_multiplier(amount: Amount, multipliers: Multipliers, target: Target) fails Problem {
  word = amount.words.first() else return
  if multipliers.zeros(amount) == 0 { return }
  if multipliers.unit_has_multiplier { fail :two_multipliers(word.text, target.unit.text) }
  if amount.starts_with_compound and multipliers.spelling_of(word) != :word {
    fail :multiplier_or_unit(word.text)
  }
}

// Fails if the second number may describe what the first counts, as in "3 children under 5" or
// "3 days within a week".
fn check_second_bound(label: Label, multipliers: Multipliers) fails Problem {
  comparison = label.unjoined else return
  (some(first), some(second)) = (label.written_first(), label.written_last()) else return
  if multipliers.unit_words(first.amount).is_empty() { return }

  has_unit =
    second.amount.currency is not none or not multipliers.unit_words(second.amount).is_empty()
  if comparison == :time_frame or not has_unit { fail :bound_or_description }
}

// Fails if a word that would pass for the amount's unit may change what its number is, or if its
// unit can't be converted.
fn check_unit(amount: Amount, label: Label, multipliers: Multipliers, target: Target)
    fails Problem {
  unit = multipliers.unit_words(amount)

  // "5e-10e" may be 5 to 10 euros.
  if amount.has_exponent and unit.first()?.key == "e" { fail :exponent_or_unit }

  for at, word in unit {
    follows_number = at == 0 or unit[at - 1].kind is :number(_)
    if follows_number and multipliers.are_in_use() and is_slang(word.key) {
      fail :multiplier_or_unit(word.text)
    }
  }

  last = label.written_last()?.amount else amount
  target.check_converts(amount.currency, unit, multipliers.unit_words(last))
}

// Fails if the caller's unit isn't a listed one, and the label's doesn't match it.
fn check_unlisted_unit(written: Label, multipliers: Multipliers, target: Target) fails Problem {
  if not target.is_named() or target.measure is not none { return }

  var label = copy written
  if edit label.low is some(low) { low.amount.words = multipliers.unit_words(low.amount) }
  if edit label.high is some(high) { high.amount.words = multipliers.unit_words(high.amount) }
  target.check_matches(units.of_label(label))
}

// Fails if the label's name gives a listed unit, and one of its numbers would be taken in another.
fn check_name(label: Label, sources: Sources) fails Problem {
  claim if succeeds {
    agrees_with_name(label, label.low, sources) and agrees_with_name(label, label.high, sources)
  }

  named = measures.in_name(label.name) else return
  if label.low is some(low) {
    check_taken_in(named, sources.written_measure(label, low), sources.target)
  }

  if label.high is some(high) {
    check_taken_in(named, sources.written_measure(label, high), sources.target)
  }
}

fn check_taken_in(named: Named, written: Named?, target: Target) fails Problem {
  if (written?.measure else target.measure) is some(taken) and taken != named.measure {
    fail :unit_in_name(named.text, written?.text else target.unit.text)
  }
}

// Fails if the label's name gives a listed unit other than that of the first name to give one.
fn check_same_name(label: Label, first: Named) fails Problem {
  if measures.in_name(label.name) is some(other) and other.measure != first.measure {
    fail :mixed_units(first.text, other.text)
  }
}

pub spec fn agree_with_names(labels: [Label], sources: Sources) -> Bool {
  every label in labels {
    agrees_with_name(label, label.low, sources) and agrees_with_name(label, label.high, sources)
  }
}

// If the label's name gives a listed unit, this limit isn't written in another, converted from
// another, or left in the caller's if that's another.
spec fn agrees_with_name(label: Label, limit: Limit?, sources: Sources) -> Bool {
  (some(named), some(amount)) = (measures.in_name(label.name), limit?.amount) else return true
  (if measures.named_by(amount.words[min(sources.multipliers.zeros(amount), 1)..]) is some(own) {
    own.measure == named.measure
  })
    and if sources.target.measure is some(mine) {
      (sources.conversion(label, limit)?.source else mine) == named.measure
    }
}
