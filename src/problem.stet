// Why a label is refused.

import ./number { Number, NumberError }

pub type Problem =
  | unexpected(Text)
  | incomplete
  | bad_number(Text)
  | too_many_digits
  | conflicting_bounds
  | holds_nothing
  | shortened_number
  | mixed_units(Text, Text)
  | doubtful_unit(Text)
  | doubtful_lower_bound
  | range_or_rate
  | decade_or_seconds
  | multiplier_or_unit(Text)
  | exponent_or_unit
  | unconvertible(Text, Text)       // the label's unit, and the caller's
  | needs_days_in_year(Text, Text)  // the same two
  | inexact(Number, Text, Text)     // a number, its unit, and the caller's
  | missing_unit
  | doubtful_direction
  | backward_time(Text)
  | two_multipliers(Text, Text)  // the label's multiplier, and the caller's unit
  | unit_in_name(Text, Text)     // the name's unit, and a number's
  | bound_or_description

pub Problem is Shown {
  fn text(self) -> Text {
    match self {
      :unexpected(part) => "\"{part}\" isn't understood there"
      :incomplete => "a number is missing"
      :bad_number(digits) => "the separators in {digits} don't fit the decimal mark"
      :too_many_digits => NumberError.too_many_digits.text()
      :conflicting_bounds => "it bounds the same end in two ways"
      :holds_nothing => "no number is within both of its bounds"
      :shortened_number => "its second number may be short for a longer one"
      :mixed_units(one, other) => "\"{one}\" and \"{other}\" are different units"
      :doubtful_unit(words) => "no other label shows that \"{words}\" is a unit"
      :doubtful_lower_bound =>
        "its lower bound may or may not share the multiplier, so write both numbers in full"
      :range_or_rate => "its \"a\" or \"an\" may mean \"one\" or \"per\""
      :decade_or_seconds => "it may be a decade or a number of seconds"
      :multiplier_or_unit(word) => "\"{word}\" may be a multiplier or a unit"
      :exponent_or_unit => "an \"e\" within a number may be an exponent or a unit"
      :unconvertible(unit, target) => "\"{unit}\" doesn't convert to \"{target}\""
      :needs_days_in_year(unit, target) =>
        "\"{unit}\" doesn't convert to \"{target}\" without the days in a year"
      :inexact(written, unit, target) => "{written} {unit} can't be written exactly in \"{target}\", since {NumberError.too_many_digits}"
      :missing_unit => "it has no unit, and the other labels use several"
      :doubtful_direction => "it may run downward, or its numbers may be in different units"
      :backward_time(word) =>
        "\"{word}\" is unclear in a unit that counts back in time, so write \"more\" or \"less\""
      :two_multipliers(word, target) => "\"{word}\" is a multiplier, and the unit \"{target}\" has one too, so write the numbers in that unit"
      :unit_in_name(named, taken) => "its name says \"{named}\", but it would be read in \"{taken}\", so write the unit after the number"
      :bound_or_description => "its second number may describe what's counted, so leave it out, or join two bounds with \"but\""
    }
  }
}

pub data LabelError { index: Int, label: Text, problem: Problem }

pub LabelError is Shown {
  fn text(self) -> Text { "can't read the label \"{@label}\": {@problem}" }
}
