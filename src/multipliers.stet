// Tells which words are multipliers, such as k and million, and which belong to a unit.

import ./measures { Dimension }
import ./syntax { Amount, Label }
import ./target { Target }
import ./tokens { Token }
import ./vocabulary

// What a letter after a number stands for, as m may be million or meters.
pub type Letters = inferred | multipliers | units

// A word is always a multiplier, and a letter is one unless the caller says otherwise. A doubtful
// letter is as often a unit, so it takes a hint from the labels. A unit's letter is a doubtful one
// that could be converted to the caller's unit, so it's a multiplier only if the caller says so.
pub table Spelling | is_doubtful: Bool {
  word             | false
  letter           | false
  doubtful_letter  | true
  unit_letter      | true
}

// The largest multiplier is a trillion.
pub type Zeros = Int where 0 <= it <= 12

data Multiplier { zeros: Zeros, spelling: Spelling }

// `wanted` is the dimension of the caller's unit. M is meters in a length, and otherwise million.
fn multiplier_of(token: Token, wanted: Dimension?) -> Multiplier? {
  named = try multiplier_named(token.key)
  spelling: Spelling = match (token.key, wanted) {
    ("m" | "mm", some(:length)) | ("t", some(:mass)) => :unit_letter
    ("m", _) if token.text == "M" => :letter
    else => named.spelling
  }

  Multiplier { ..named, spelling }
}

fn multiplier_named(key: Str) -> Multiplier? {
  (zeros, spelling): (Zeros, Spelling) = match key {
    "hundred" => (2, :word)
    "thousand" | "thousands" => (3, :word)
    "k" => (3, :letter)
    "lakh" | "lakhs" | "lac" | "lacs" => (5, :word)
    "million" | "millions" | "mn" | "mln" | "mio" => (6, :word)
    "m" | "mm" => (6, :doubtful_letter)
    "crore" | "crores" => (7, :word)
    "billion" | "billions" | "bn" | "bln" => (9, :word)
    "b" => (9, :doubtful_letter)
    "trillion" | "trillions" | "tn" => (12, :word)
    "t" => (12, :doubtful_letter)
    else => return none
  }

  Multiplier { zeros, spelling }
}

// Whether the caller's unit has a multiplier, as "millions" and "$m" do and "per million" doesn't.
// An article doesn't count as "per" here, since "a million" is a number.
pub fn is_in_unit(target: Target) -> Bool {
  end = target.tokens.find_where(token => vocabulary.is_per(token.key)) else target.tokens.size
  words = target.tokens[..end].filter(token => token.kind != :symbol)
  any at, word in words {
    (before, after) = tokens.around_currency_code(word.key)
    scales_unit(word.key, follows_currency: words.get(at - 1)?.kind == :currency)
      or scales_unit(before, follows_currency: false)
      or scales_unit(after, follows_currency: true)
  }
}

// This takes in spellings that aren't multipliers in a label, since a wrong guess only refuses one.
fn scales_unit(key: Str, follows_currency: Bool) -> Bool {
  if multiplier_named(key) is some(found) {
    return found.spelling != :doubtful_letter or follows_currency
  }

  singular = key.trim_suffix("s")
  multiplier_named(singular)?.spelling == :word or is_slang(singular) or singular is "cr" | "trn"
}

// Which words are multipliers in one set of labels.
pub type Multipliers {
  accepted: List<Spelling>,
  infers_letters: Bool,
  wanted: Dimension?,  // that of the caller's unit
  pub readonly zeros_in_use: List<Zeros> = [0],
  pub readonly unit_has_multiplier: Bool,
}

pub fn Multipliers.new(amounts: [Amount], letters: Letters, target: Target) -> Multipliers {
  claim result.is_for(letters, target)

  wanted = target.dimension()
  accepted: List<Spelling> = match letters {
    :units => [:word]
    :inferred if not hints_at_multipliers(amounts, wanted) => [:word, :letter]
    :inferred => [:word, :letter, :doubtful_letter]
    :multipliers => [:word, :letter, :doubtful_letter, :unit_letter]
  }

  var found = Multipliers {
    accepted,
    infers_letters: letters == :inferred,
    wanted,
    unit_has_multiplier: is_in_unit(target),
  }

  for amount in amounts { found.zeros_in_use.push_unique(found.zeros(amount)) }
  found
}

// Money and other multipliers suggest that m is million, unless it follows one, as in "5k m". The
// letter of "M.P.H." suggests nothing, or "m.p.h." in another label would be refused in its place.
fn hints_at_multipliers(amounts: [Amount], wanted: Dimension?) -> Bool {
  is_money = amounts.any(amount => amount.is_money())
  scaled = amounts.filter(amount => match spelling_at(amount, 0, wanted) {
    some(:word) => true
    some(:letter) => not amount.starts_with_compound
    some(:doubtful_letter | :unit_letter) | none => false
  })

  (is_money or not scaled.is_empty())
    and scaled.all(amount => spelling_at(amount, 1, wanted)?.is_doubtful != true)
}

fn spelling_at(amount: Amount, at: Int, wanted: Dimension?) -> Spelling? {
  multiplier_of(try amount.words.get(at), wanted)?.spelling
}

// These are never read as multipliers, since a mil or a thou is also a length.
pub fn is_slang(key: Str) -> Bool { key is "mil" | "mill" | "bil" | "thou" | "grand" }

fn Multipliers.accept(self, token: Token) -> Multiplier? {
  multiplier = try multiplier_of(token, @wanted)
  if @accepted.has(multiplier.spelling) { multiplier } else { none }
}

// Returns none if the word isn't a multiplier in this set.
pub fn Multipliers.spelling_of(self, word: Token) -> Spelling? { @accept(word)?.spelling }

// Whether any label in the set has a multiplier.
pub fn Multipliers.are_in_use(self) -> Bool { @zeros_in_use.any(zeros => zeros > 0) }

// Returns the zeros that the amount's own multiplier adds.
pub fn Multipliers.zeros(self, amount: Amount) -> Zeros {
  claim if result > 0 { not amount.words.is_empty() }

  word = amount.words.first() else return 0
  @accept(word)?.zeros else 0
}

// Returns the words after the amount's multiplier, or all of them if it has none.
pub fn Multipliers.unit_words(self, amount: Amount) -> [Token] {
  from amount

  if @zeros(amount) > 0 { amount.words[1..] } else { amount.words[..] }
}

// Returns the doubtful letter that follows the amount's number, unless the caller says what it is.
pub fn Multipliers.letter_in_doubt(self, amount: Amount) -> Text? {
  is_doubtful = @infers_letters and spelling_at(amount, 0, @wanted)?.is_doubtful == true
  if is_doubtful { amount.words.first()?.text } else { none }
}

pub spec fn Multipliers.is_for(self, letters: Letters, target: Target) -> Bool {
  @infers_letters == (letters == :inferred)
    and @wanted == target.dimension()
    and @unit_has_multiplier == is_in_unit(target)
}

pub spec fn Multipliers.is_multiplied(self, label: Label) -> Bool {
  (label.low is some(low) and @zeros(low.amount) > 0)
    or (label.high is some(high) and @zeros(high.amount) > 0)
}

pub spec fn Multipliers.is_in_doubt(self, amount: Amount, letter: Str) -> Bool {
  @infers_letters
    and amount.words.first() is some(word)
    and word.text == letter
    and word.key is "m" | "mm" | "b" | "t"
    and (word.key != "m" or letter != "M" or @wanted == :length)
}
