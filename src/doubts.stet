// Finds labels that fit the grammar, but may be a decade, a time of day or a rate.

part of syntax

const decade: Step = Number(10)

// "20s" may be all of 20 to 29, or exactly 20 seconds.
pub fn may_be_decade(label: Label) -> Bool {
  label.low?.amount.number == label.high?.amount.number and label.amounts().any(amount => {
    is_on_step(amount.number, decade)
      and amount.words.first() is some(Token { key: "s", is_attached: true, .. })
  })
}

// Returns the word that makes an amount a time of day, which isn't a plain number: 12 pm comes
// before 3 pm, and 9.30 isn't 9.3. After money, "pm" means per month.
fn clock_word(amount: Amount) -> Text? {
  keys = amount.words.first_items(2).map(word => word.key)
  is_time = keys is ["am" | "pm" | "noon" | "midday" | "midnight", ..] | ["a" | "p", "m"]
  if is_time and amount.currency is none { amount.words.first()?.text } else { none }
}

// "30 minutes and under an hour" may end at one hour, or be at most 30 minutes per hour. A sum of
// money can only end at another, as in "50¢ and under a dollar".
fn may_end_at_one_unit(written: [Token], is_money: Bool) -> Bool {
  words = written.filter(token => token.key != "-")
  any at in 0..words.size {
    words[at..] is [joint, comparison, article, noun, ..]
      and (joint.key, comparison.key, article.key) is ("and", "under" | "below", "a" | "an")
      and continues_unit([article], noun)
      and not starts_large_number([article, noun])
      and (not is_money or noun.key is "dollar" | "euro" | "grand")
  }
}
