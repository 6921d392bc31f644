// Parses one label into the bounds that it writes. Multipliers and units are left as words, since
// their meaning can depend on the other labels.

part doubts, intervals

import ./endpoints { Wording }
import ./grid { Step, is_on_step }
import ./number { Number }
import ./numerals { DecimalMark }
import ./problem { Problem }
import ./tokens { Token }
import ./vocabulary { Comparison, Phrase }

// A number, with the currency before it and the words after it. It starts with a compound if the
// first of those was written as only the start of a longer word, as in "M.P.H." or "K-cups".
pub data Amount {
  number: Number,
  has_exponent: Bool,
  currency: Token?,
  words: List<Token>,
  starts_with_compound: Bool,
}

pub fn Amount.is_money(self) -> Bool {
  @currency is not none or @words.any(word => word.kind == :currency)
}

// A run of words that may be a multiplier and a unit.
pub data WordRun { words: List<Token>, starts_with_compound: Bool }

// Adds words that come later in the label, as in "3 or more times" and "[1, 2) kg".
fn Amount.append(edit self, take later: WordRun) {
  if @words.is_empty() { @starts_with_compound = later.starts_with_compound }
  @words.append(take later.words)
}

pub data Limit { amount: Amount, wording: Wording }

// A comparison that comes straight after the first number's words, with nothing to join it on.
pub type Unjoined =
  | size        // the "under" of "3 children under 5"
  | time_frame  // the "within" of "3 days within a week"

// A single value, such as "3", is both limits. The high one is first in "under 9 but over 5".
// `name` is the "BMI" of "BMI < 25", and `time_words` are those such as "before" and "until".
pub data Label {
  low: Limit?,
  high: Limit?,
  is_high_first: Bool = false,
  name: List<Token> = [],
  time_words: List<Token> = [],
  unjoined: Unjoined? = none,
}

pub fn Label.amounts(self) -> List<Amount> { [@low, @high].filter_map(limit => limit?.amount) }

// Returns the words of the label's name, multipliers and units.
pub fn Label.words(self) -> List<Token> { @name + @amounts().flat_map(amount => amount.words) }

pub fn Label.written_first(self) -> Limit? {
  if @is_high_first { @high } else { @low }
}

pub fn Label.written_last(self) -> Limit? {
  if @is_high_first { @low } else { @high }
}

pub fn parse(text: Str, mark: DecimalMark) -> Label fails Problem {
  simplified = tokens.simplify(text)
  plain = simplified.trim()
  label = if is_interval(plain) { interval(plain, mark) } else { worded(plain, mark) }
  for amount in label.amounts() {
    if clock_word(amount) is some(word) { fail :unexpected(word) }
  }

  label
}

// Returns the words of a unit that stands alone, as they'd be read after a number.
pub fn parse_unit(text: Str, mark: DecimalMark) -> WordRun fails Problem {
  var parser = Parser { tokens: tokens.split(text, mark) }
  run = parser.word_run()
  parser.finish()
  run
}

fn worded(text: Str, mark: DecimalMark) -> Label fails Problem {
  written = tokens.split(text, mark)
  var parser = Parser { says_ago: vocabulary.says_ago(written), tokens: written }
  var label = parser.label()
  parser.finish()
  for token in parser.tokens {
    if vocabulary.is_about_time(token.key) { label.time_words.push(token) }
  }

  is_money = label.amounts().any(amount => amount.is_money())
  if may_end_at_one_unit(parser.tokens, is_money) { fail :range_or_rate }
  label
}

// An amount with the comparison that's written beside it, as in "under 18" or "65+".
// `remark` is an "inclusive" or "exclusive" after it. An open-ended suffix is one like "or less".
// `ends_in_words` is true if nothing follows the words of its multiplier or unit.
data Clause {
  amount: Amount,
  comparison: Comparison?,
  name: List<Token>,
  has_suffix: Bool = false,
  is_open_ended: Bool = false,
  remark: Wording? = none,
  ends_in_words: Bool = false,
}

type Parser { tokens: List<Token>, at: Size = 0, says_ago: Bool = false } where at <= tokens.size

fn Parser.label(edit self) -> Label {
  claim if succeeds { Parser.clause returned _ }
  claim if succeeds {
    every Parser.clause returned clause { carries(result, clause) }
  }

  if @leading_name().is_empty() { _ = @skip_any(vocabulary.fillers) }
  is_between = @skip("between")
  first = @clause()
  if @next() is none and not is_between { return Label { ..one_sided(first), name: first.name } }

  unjoined = if first.ends_in_words { @unjoined_comparison() } else { none }

  // "5+ to 10" often means "over 5", and "5 and 10" may be a list, so neither is a range.
  is_range = (is_between and @skip("and"))
    or (not first.has_suffix and not @starts_prefix() and @skip_any(vocabulary.range_connectors))
  if not is_range { _ = @skip_any(vocabulary.conjunctions) }

  // "18--24" is more often a dash that's typed as two hyphens than a range down to -24.
  refusal = @refusal()
  if first.amount.number >= Number(0) and @is_within_double_dash() { fail refusal }

  second = @clause()
  if not is_range and second.comparison is none { fail refusal }
  if other_name(first, second) is some(word) { fail Problem.unexpected(word) }
  name = if first.name.is_empty() { second.name } else { first.name }
  Label { ..two_sided(first, second), name, unjoined }
}

// Returns the kind of comparison that comes next, unless a dash or its own "to" joins it on.
fn Parser.unjoined_comparison(self) -> Unjoined? {
  token = try @next()
  is_comparison = @starts_prefix() or token.key is "not" | "no"
  if not is_comparison or token.key == "to" or token.link == :hyphen { return none }
  if token.key == "within" { :time_frame } else { :size }
}

// Returns the "BMI" of "age > 18 and BMI < 25" or "18+ and BMI < 25", which bound two things. The
// letter in "18+ and x < 25" only stands for the value.
fn other_name(first: Clause, second: Clause) -> Text? {
  (named, renamed) = (first.name.map(word => word.key), second.name.map(word => word.key))
  is_placeholder = named.is_empty() and renamed is [letter] and letter.char_count() == 1
  if named == renamed or is_placeholder { none } else { second.name.first()?.text }
}

fn Parser.clause(edit self) -> Clause {
  // A comparison that's stated on either side of the number is never dropped or changed.
  claim if succeeds {
    (every Parser.prefix returned said { is_kept(said, result.comparison) })
      and (every Parser.suffix returned said { is_kept(said, result.comparison) })
      and (every Parser.comparison_to_name returned said { is_kept(said, result.comparison) })
      and every Parser.amount returned found { result.amount.number == found.number }
  }

  name = @leading_name()
  @at += name.size
  prefix = @prefix()
  var amount = @amount()
  if prefix is none and @comparison_to_name() is some(comparison) {
    trailing_name = @next_words()
    @at += trailing_name.size
    return Clause { amount, comparison, name: trailing_name, has_suffix: true }
  }

  is_open_ended = @next()?.key is some("or" | "and")
  suffix = @suffix() else {
    remark = @remark()
    ends_in_words = remark is none and not amount.words.is_empty()
    return Clause { amount, comparison: prefix, name, remark, ends_in_words }
  }

  // "From 65 onward" says one thing twice, but "over 65 or more" says two.
  if prefix is some(said)
      and (said.edge != suffix.edge or (said.wording.is_stated and said != suffix)) {
    fail Problem.conflicting_bounds
  }

  later = @word_run()
  ends_in_words = not later.words.is_empty()
  amount.append(later)
  Clause { amount, comparison: suffix, name, has_suffix: true, is_open_ended, ends_in_words }
}

// Returns the "BMI" of "BMI < 25", if that comes next.
fn Parser.leading_name(self) -> List<Token> {
  claim result.size <= @tokens.size - @at

  words = @next_words()
  if @tokens.get(@at + words.size) is some(symbol) and inequality(symbol) is not none {
    words
  } else {
    []
  }
}

fn Parser.next_words(self) -> List<Token> {
  claim result.size <= @tokens.size - @at

  rest = @tokens[@at..]
  copy rest[..rest.find_where(token => not is_plain_word(token)) else rest.size]
}

// Reads the "≤" of "18 ≤ x", where the symbol faces the other way from that of "≤ 18".
fn Parser.comparison_to_name(edit self) -> Comparison? {
  [symbol, word, ..] = @tokens[@at..] else return none
  written = try inequality(symbol)
  if not is_plain_word(word) or vocabulary.is_article(word.key) { return none }

  @at += 1
  Comparison { ..written, edge: written.edge.opposite() }
}

fn inequality(token: Token) -> Comparison? {
  match token.key {
    "<" => Comparison { edge: :high, wording: :excluded }
    "<=" => Comparison { edge: :high, wording: :included }
    ">" => Comparison { edge: :low, wording: :excluded }
    ">=" => Comparison { edge: :low, wording: :included }
    else => none
  }
}

fn Parser.remark(edit self) -> Wording? {
  if @skip_any(vocabulary.inclusive_marks) { return :included }
  if @skip_any(vocabulary.exclusive_marks) { :excluded } else { none }
}

fn Parser.prefix(edit self) -> Comparison? {
  spec is_denied = (old self).next()?.key is some("not" | "no")

  claim if succeeds {
    every Parser.phrase returned said {
      if is_denied { are_complements(said, result) } else { result == said }
    }
  }

  refusal = @refusal()
  is_negated = @skip("not") or @skip("no")
  comparison = @phrase(if @says_ago { vocabulary.prefixes_with_ago } else { vocabulary.prefixes })

  // The hyphen of "under-18" isn't a minus sign. That of "below-5" may be, so it's refused.
  if @is_joined_to_word() and @tokens.get(@at - 1)?.key is some("under" | "over") { _ = @skip("-") }
  if not is_negated { return comparison }
  if comparison is some(said) and said.wording.is_stated { negated(said) } else { fail refusal }
}

fn Parser.starts_prefix(self) -> Bool { vocabulary.prefixes.any(phrase => @is_at(phrase.words)) }

fn Parser.suffix(edit self) -> Comparison? {
  start = @at
  comparison = @phrase(if @says_ago { vocabulary.suffixes_with_ago } else { vocabulary.suffixes })
  if not @starts_amount() and @next()?.key is not some("than" | "to") { return comparison }

  // In "10 and under 20" or "10 and up to 20", the words belong to the next number.
  @at = start
  none
}

fn Parser.amount(edit self) -> Amount {
  // The number is that of one of the tokens, but for its sign.
  claim if succeeds {
    any token in old @tokens {
      match token.kind {
        :number(value) => result.number.units == value.units or result.number.units == -value.units
        else =>
          token.key is "a" | "an" and (result.number == Number(1) or result.number == Number(-1))
      }
    }
  }

  _ = @skip_any(vocabulary.fillers)
  has_outer_minus = not @is_joined_to_word() and @skip_sign()
  currency = if @next() is some(token) and token.kind == :currency { some(token) } else { none }
  if currency is not none { @at += 1 }
  is_negative = has_outer_minus or (currency is not none and @skip_sign())

  magnitude = @next_number() else fail @refusal()
  has_exponent = @next() is some(token) and numerals.has_exponent(token.text)
  @at += 1
  if @is_within_fraction() { fail @refusal() }

  number = if is_negative { Number { units: -magnitude.units } } else { magnitude }
  WordRun { words, starts_with_compound } = @word_run()
  Amount { number, has_exponent, currency, words, starts_with_compound }
}

fn Parser.next_number(self) -> Number? {
  token = try @next()
  if token.kind is :number(value) { return value }

  noun = try @tokens.get(@at + 1)
  is_one = vocabulary.is_article(token.key) and vocabulary.is_counted(noun.key)
  if is_one { Number(1) } else { none }
}

fn Parser.starts_amount(self) -> Bool {
  rest = @tokens[@at..]
  start = rest.find_where(token => token.kind != :currency and token.key != "-") else return false
  rest[start].kind is :number(_) or starts_large_number(rest[start..])
}

// "A day" may mean "per day", but "a million" is always a number.
fn starts_large_number(rest: [Token]) -> Bool {
  rest is [article, noun, ..] and article.key == "a" and vocabulary.is_large_number(noun.key)
}

// "Three quarters" is a fraction, but the last word of "3 quarters" is a unit.
fn Parser.is_within_fraction(self) -> Bool {
  @tokens[..@at].last() is some(numerator)
    and numerator.text.bytes.all(byte => byte.is_letter())
    and @next() is some(token)
    and vocabulary.is_denominator(token.key)
}

fn Parser.word_run(edit self) -> WordRun {
  // A word that states a bound is never lost in a unit.
  claim every word in result.words {
    not (word.kind == :word and vocabulary.is_reserved(word.key))
  }

  // The second hyphen of "18-24-year-olds" only joins the unit to its number.
  if @tokens.get(@at + 1) is some(token)
      and token.is_attached
      and is_plain_word(token)
      and not starts_large_number(@tokens[@at + 1..]) {
    _ = @skip("-")
  }

  var words = List<Token>(), starts_with_compound = false, follows_filler = false
  while @next() is some(token) {
    decreases @tokens.size - @at

    if @skip_any(vocabulary.fillers) {
      follows_filler = true
      continue
    }

    if not continues_unit(words, token) or starts_large_number(@tokens[@at..]) { break }

    // The "timers" of "2k old-timers" is linked to the filler, and not to the k.
    if words.size == 1 and not follows_filler {
      starts_with_compound = token.link is not none and token.kind != :symbol
    }

    words.push(token)
    follows_filler = false
    @at += 1
  }

  WordRun { words, starts_with_compound }
}

// A unit has a number only as a divisor, as in "per 1,000" or "kg/m2", so "5 ft 6" is refused.
fn continues_unit(words: [Token], token: Token) -> Bool {
  match token.kind {
    :word => is_plain_word(token)
    :currency => true
    :symbol => token.key == "/" or (token.key is "²" | "³" and not words.is_empty())
    :number(_) => takes_number(words)
  }
}

// An article doesn't count as "per" here, since it comes before a word and not before digits.
fn takes_number(words: [Token]) -> Bool {
  match words.last_items(2) {
    [only] => only.key == "per"  // A "/" with no word before it is a fraction's, as in "1/2".
    [before, last] => vocabulary.is_per(last.key) or (before.key == "/" and last.key == "m")
    else => false
  }
}

fn is_plain_word(token: Token) -> Bool {
  token.kind == :word and not vocabulary.is_reserved(token.key)
}

// Reads the longest of the phrases that comes next.
fn Parser.phrase(edit self, phrases: [Phrase]) -> Comparison? {
  spec start = old self

  claim every phrase in phrases {
    if start.is_at(phrase.words) { phrase.words.size <= @at - start.at }
  }

  claim if result is some(said) {
    any phrase in phrases {
      start.is_at(phrase.words)
        and phrase.words.size == @at - start.at
        and phrase.comparison == said
    }
  } else {
    @at == start.at
  }

  var longest: Comparison? = none, size = 0
  for phrase in phrases {
    if phrase.words.size > size and @is_at(phrase.words) {
      longest = phrase.comparison
      size = phrase.words.size
    }
  }

  @at += size
  longest
}

fn Parser.skip_any(edit self, phrases: [List<Text>]) -> Bool {
  claim @tokens.size == old @tokens.size
  claim if result { @at > old @at } else { @at == old @at }

  var size = 0
  for words in phrases {
    if @is_at(words) { size = max(size, words.size) }
  }

  @at += size
  size > 0
}

fn Parser.skip(edit self, key: Str) -> Bool {
  is_next = @next() is some(token) and token.key == key
  if is_next { @at += 1 }
  is_next
}

// Returns true for a minus. A dash with a space after it, as in "Below - 20", may be punctuation.
fn Parser.skip_sign(edit self) -> Bool {
  not @skip("+") and @tokens.get(@at + 1)?.is_attached == true and @skip("-")
}

fn Parser.is_at(self, words: [Text]) -> Bool {
  claim if result { words.size <= @tokens.size - @at }

  words.size <= @tokens.size - @at
    and every offset, word in words { @tokens[@at + offset].key == word }
}

fn Parser.is_joined_to_word(self) -> Bool {
  @next()?.is_attached == true and @tokens.get(@at - 1)?.kind == :word
}

fn Parser.is_within_double_dash(self) -> Bool {
  @next() is some(Token { key: "-", is_attached: true, .. }) and @tokens.get(@at - 1)?.key == "-"
}

fn Parser.next(self) -> Token? {
  claim if result is not none { @at < @tokens.size }

  @tokens.get(@at)
}

fn Parser.finish(self) {
  if @next() is not none { fail @refusal() }
}

fn Parser.refusal(self) -> Problem {
  if @next() is some(token) { :unexpected(token.text) } else { :incomplete }
}

fn one_sided(clause: Clause) -> Label {
  wording = stated_wording(clause)
    else if clause.comparison is none { Wording.included } else { Wording.implied }
  limit = Limit { amount: clause.amount, wording }
  match clause.comparison?.edge {
    none => Label { low: limit, high: limit }
    some(:low) => Label { low: limit, high: none }
    some(:high) => Label { low: none, high: limit }
  }
}

// In "from 10 up to 20", the words only join the numbers, and say no more than "10–20" does. A
// remark at the end, as in "10–20 inclusive", covers both numbers.
fn two_sided(first: Clause, second: Clause) -> Label {
  // "1–2 times or less" may well take in 0, as "50–100+" may take in 200.
  if second.is_open_ended and first.comparison is none and first.remark is none {
    fail Problem.conflicting_bounds
  }

  left = Limit {
    amount: first.amount,
    wording: stated_wording(first) else second.remark else :bare,
  }

  right = Limit { amount: second.amount, wording: stated_wording(second) else :bare }
  match (first.comparison?.edge, second.comparison?.edge) {
    (none | some(:low), none | some(:high)) => Label { low: left, high: right }
    (some(:high), some(:low)) => Label { low: right, high: left, is_high_first: true }
    else => fail Problem.conflicting_bounds
  }
}

fn stated_wording(clause: Clause) -> Wording? {
  said = clause.comparison else return clause.remark
  if not said.wording.is_stated { return clause.remark }
  if clause.remark is some(remark) and remark != said.wording { fail Problem.conflicting_bounds }
  said.wording
}

// "Not under 18" is "at least 18".
fn negated(comparison: Comparison) -> Comparison {
  wording: Wording = if comparison.wording == :included { :excluded } else { :included }
  Comparison { edge: comparison.edge.opposite(), wording }
}

// The label has the clause's number on the side that it bounds, and with any wording that it
// states.
spec fn carries(label: Label, clause: Clause) -> Bool {
  match clause.comparison?.edge {
    some(:low) => is_limit_of(label.low, clause)
    some(:high) => is_limit_of(label.high, clause)
    none => is_limit_of(label.low, clause) or is_limit_of(label.high, clause)
  }
}

spec fn is_limit_of(found: Limit?, clause: Clause) -> Bool {
  limit = found else return false
  limit.amount == clause.amount
    and (if clause.remark is some(remark) { limit.wording == remark })
    and if clause.comparison is some(said) and said.wording is :included | :excluded {
      limit.wording == said.wording
    }
}

spec fn is_kept(written: Comparison?, kept: Comparison?) -> Bool {
  if written is some(said) and said.wording is :included | :excluded { kept == said }
}

// Both are stated, and each value satisfies exactly one of them.
spec fn are_complements(one: Comparison?, other: Comparison?) -> Bool {
  one?.edge != other?.edge
    and (one?.wording, other?.wording) is (some(:included), some(:excluded))
      | (some(:excluded), some(:included))
}
