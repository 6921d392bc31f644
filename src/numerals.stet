// Reads numbers as people write them, such as 1,250.50 or 1.250,50.

part proofs/numerals

import ./number { Number, digits_in, spells }
import ./problem { Problem }

pub table DecimalMark | symbol: Str {
  point               | "."
  comma               | ","
}

internal fn DecimalMark.byte(self) -> Ascii {
  claim @symbol.bytes == [result]

  if self == :point { '.' } else { ',' }
}

const exponent_marks = ascii_set("eE")
internal const digits = ascii_set("0123456789")
const separators = ascii_set(".,' ")

// Returns the numeral that the text starts with, if there is one. It takes every separator that's
// between digits, so that a misplaced one is refused and doesn't split a number in two.
internal fn leading(text: Str, mark: DecimalMark) -> Str? {
  claim if result is some(numeral) { text.starts_with(numeral) and not numeral.starts_with("-") }

  if not is_digit_at(text.trim_prefix(mark.symbol), 0) { return none }

  var size = 0
  while size < text.size and is_in_numeral(text, size) { size += 1 }
  text.first_bytes(size + exponent_size(text.bytes[size..]))
}

fn is_in_numeral(text: [u8], at: Size) -> Bool {
  require at < text.size

  text[at].is_digit() or (separators.has(text[at]) and is_digit_at(text, at + 1))
}

// Without exponents, "1e-3" would be a range from 1 to 3.
fn exponent_size(text: [u8]) -> Size {
  match text {
    ['e' | 'E', '0'..='9', ..] => text.skip(1, digits)
    ['e' | 'E', '+' | '-', '0'..='9', ..] => text.skip(2, digits)
    else => 0
  }
}

internal fn has_exponent(text: [u8]) -> Bool {
  text.find_in(exponent_marks) is some(at) and exponent_size(text[at..]) > 0
}

fn is_digit_at(text: [u8], at: Int) -> Bool { text.get(at) is some('0'..='9') }

internal fn value_of(numeral: Str, mark: DecimalMark) -> Number fails Problem {
  proved require not numeral.starts_with("-")

  claim if succeeds { spells(numeral, mark.byte(), result) }

  // The exponent is cut off first, or the "2e3" of "1,2e3" would pass for a group of three digits.
  (mantissa, _) = numeral.cut_in(exponent_marks)
  (whole, fraction) = mantissa.cut(mark.byte())
  groups = whole.split_in(separators)
  is_mixed = Set.of(whole.bytes.filter(byte => separators.has(byte))).size > 1
  if is_mixed or not is_well_grouped(groups) { fail :bad_number(numeral) }

  ungrouped = whole.bytes.filter(byte => byte.is_digit())
  exponent = numeral.bytes[mantissa.size..]
  plain =
    concat([ungrouped, ".", fraction else "", exponent]).into_text() else fail :bad_number(numeral)
  value = Number.parse(plain) catch error {
    match error {
      :not_a_number => fail :bad_number(numeral)
      :too_many_digits => fail :too_many_digits
    }
  }

  prove ungrouped == digits_in(whole)
  proof plain_spells_the_same(numeral, mark.byte(), mantissa.size, whole.size, plain, value)
  value
}

// Groups are in threes, or in twos and then a three as in India. Anything else, such as "1,5" or
// "0,500", was likely written with the other decimal mark, and would be read far too large.
fn is_well_grouped(groups: [Str]) -> Bool {
  if groups.size < 2 { return true }
  middle = groups[1..groups.size - 1]
  1 <= groups[0].size <= 3
    and not groups[0].starts_with("0")
    and groups[groups.size - 1].size == 3
    and (middle.all(group => group.size == 3) or middle.all(group => group.size == 2))
}
