// Splits a label into numbers, words, currencies and symbols.

import unicode
import ./number { Number }
import ./numerals { DecimalMark }
import ./problem { Problem }

pub type Kind = number(Number) | word | currency | symbol

// `key` is the same for every spelling of a token. An attached token has no space before it.
// It has a link if nothing but a period or a hyphen is between it and the word before it.
pub data Token { kind: Kind, text: Text, key: Text, is_attached: Bool, link: Link? }

pub table Link | symbol: Str {
  period       | "."
  hyphen       | "-"
}

const small_numbers: List<Text> = [
  "zero", "one", "two", "three", "four", "five", "six", "seven", "eight", "nine", "ten", "eleven",
  "twelve",
]

const currency_codes =
  "aed aud brl cad chf cny czk dkk eur gbp hkd huf idr ils inr jpy kč kes kr krw mxn "
    + "myr ngn nok nzd php pln rm rmb ron rp rs sek sgd thb usd zar zł"

const dollars: List<Text> = [
  "US$", "A$", "AU$", "C$", "CA$", "HK$", "MX$", "NT$", "NZ$", "R$", "S$",
]

const long_symbols: List<Text> = ["<=", ">=", "=<", "=>", "...", ".."]

pub fn split(label: Str, mark: DecimalMark) -> List<Token> fails Problem {
  claim if succeeds {
    every token in result { is_exact(token.kind, token.text, mark) }
  }

  plain = simplify(label)
  var tokens = List<Token>(), rest = plain.trim(), is_attached = false, link: Link? = none
  while not rest.is_empty() {
    decreases rest.size

    (kind, text) = leading_token(rest, mark)
    tokens.push(Token { kind, text, key: key_of(text), is_attached, link })

    after = rest.trim_prefix(text)
    punctuation = punctuation_between(text, after)
    beyond = if punctuation is some(found) { after.trim_prefix(found.symbol) } else { after }
    next = beyond.trim_start()

    // No token is empty. If one ever were, its label would be refused, and not read forever.
    if next.size >= rest.size { fail :unexpected(rest) }

    has_space = next.size < beyond.size
    is_attached = punctuation is none and not has_space
    link = if has_space { none } else { punctuation }
    rest = next
  }

  tokens
}

// Returns the tokens of any text, apart from its numerals. Without digits, splitting can't fail.
pub fn split_without_digits(text: Str) -> List<Token> {
  split(simplify(text).split_in(numerals.digits).join(" "), :point) catch _ { [] }
}

// Unicode's own compatibility form isn't used, since it turns 10³ into 103.
pub fn simplify(label: Str) -> Text {
  var plain = "", follows_minus = false
  for char in label.chars {
    // Unlike a dash, the sign of "− 5" can't be punctuation, so it's moved up to its number.
    if unicode.is_default_ignorable(char) or (follows_minus and plain_char(char) == ' ') {
      continue
    }

    plain.push_char(plain_char(char))
    follows_minus = char == '−'
  }

  plain
}

fn plain_char(char: Char) -> Char {
  match (char, unicode.category(char)) {
    ('！'..='～', _) => Char(u8(Int(char) - Int('！') + Int('!')))
    ('〜' | '…', _) => '~'
    ('’', _) => '\''
    ('−', _) | (_, :dash_punctuation) => '-'
    (_, :space_separator) => ' '
    else => char
  }
}

fn leading_token(text: Str, mark: DecimalMark) -> (Kind, Text) {
  claim if succeeds { is_exact(result.0, result.1, mark) }

  if numerals.leading(text, mark) is some(numeral) {
    return (:number(numerals.value_of(numeral, mark)), numeral)
  }

  if dollars.first_where(sign => text.starts_with(sign)) is some(sign) { return (:currency, sign) }
  if long_symbols.first_where(sign => text.starts_with(sign)) is some(sign) {
    return (:symbol, sign)
  }

  (word, _) = unicode.split_prefix_where(text, is_in_word)
  if not word.is_empty() { return (kind_of_word(word), word) }

  sign = text.first_chars(1)
  is_currency = sign.char_list().all(char => unicode.category(char) == :currency_symbol)
  (if is_currency { :currency } else { :symbol }, sign)
}

fn is_in_word(char: Char) -> Bool {
  unicode.is_letter(char)
    or unicode.category(char) is :nonspacing_mark | :spacing_mark
    or char is '%' | '‰' | '°' | '℃' | '℉'
}

fn kind_of_word(word: Str) -> Kind {
  key = unicode.lower(word)
  if small_numbers.find(key) is some(value) { return :number(Number(value)) }
  if key == "none" { return :number(Number(0)) }
  if currency_codes.words().has(key) { :currency } else { :word }
}

// Returns the "k" of "kEUR" and the "m" of "USDm", where a word starts or ends with a three-letter
// code. USDT is a currency of its own.
pub fn around_currency_code(key: Str) -> (Text, Text) {
  var before = "", after = ""
  for code in currency_codes.words() {
    if code.size != 3 or key == "usdt" { continue }
    if key.strip_suffix(code) is some(start) { before = start }
    if key.strip_prefix(code) is some(end) { after = end }
  }

  (before, after)
}

// Finds the period of "max." or "Rs.500", and the hyphen of "year-olds" or "pack-a-day", which
// aren't tokens of their own. The dash of "500k–a million" is one.
fn punctuation_between(previous: Str, rest: Str) -> Link? {
  if not starts_with_letter(previous) or rest.starts_with("..") { return none }
  if rest.strip_prefix("-") is some(after) and starts_with_letter(after) {
    return if starts_with_article(after) { none } else { :hyphen }
  }

  // "No." is short for "number". Without its period, it would negate the "< 5" that follows it.
  if rest.starts_with(".") and key_of(previous) != "no" { :period } else { none }
}

fn starts_with_article(text: Str) -> Bool {
  text.first_bytes(3).lower_ascii().cut(' ') is ("a" | "an", some(_))
}

fn starts_with_letter(text: Str) -> Bool { text.first_chars(1).char_list().any(unicode.is_letter) }

fn key_of(text: Str) -> Text {
  match text {
    "≤" | "≦" | "⩽" | "=<" => "<="
    "≥" | "≧" | "⩾" | "=>" => ">="
    ".." | "..." => "~"
    "&" => "and"
    else => unicode.lower(text)
  }
}

// A number is just what its numeral spells, unless it's a word such as "two".
spec fn is_exact(kind: Kind, text: Str, mark: DecimalMark) -> Bool {
  if kind is :number(value) and kind != kind_of_word(text) {
    number.spells(text, mark.byte(), value)
  }
}
