// Interval notation, in which brackets state both ends.

part of syntax

fn is_interval(text: Str) -> Bool { text.get(0) is some('[' | '(' | ']') }

// Reads "[10, 20)", or "]10; 20]" as the French write it. It's cut in two before its numbers are
// read, since "(100,200]" would otherwise have just one.
fn interval(text: Str, mark: DecimalMark) -> Label fails Problem {
  opening = text.first_bytes(1)
  body = text.trim_prefix(opening)
  (inside, after) = body.cut_in(closing_brackets)
  unit = parse_unit(after else fail :unexpected(opening), mark)

  separator = if inside.has(';') { ";" } else if inside.contains(", ") { ", " } else { "," }
  [low, high] = inside.split_text(separator) else fail :unexpected(opening)

  is_closed = body.get(inside.size) == ']'
  Label {
    low: if is_infinity(low, "-") { none } else { interval_end(low, unit, opening == "[", mark) },
    high: if is_infinity(high, "") or is_infinity(high, "+") {
      none
    } else {
      interval_end(high, unit, is_closed, mark)
    },
  }
}

const closing_brackets = ascii_set(")][")

fn is_infinity(text: Str, sign: Str) -> Bool {
  text.trim().lower_ascii().strip_prefix(sign) is some("∞" | "inf" | "infinity")
}

fn interval_end(text: Str, unit: WordRun, is_included: Bool, mark: DecimalMark) -> Limit {
  var parser = Parser { tokens: tokens.split(text, mark) }
  var amount = parser.amount()
  parser.finish()
  amount.append(unit)
  Limit { amount, wording: if is_included { :included } else { :excluded } }
}
