# Notes

## Rules that must always hold
README.md lists the known faults, where a label still breaks one of these.

1. A bound that my label states outright, such as "at least" or "less than", is never overridden. It
   stays included or excluded when it's converted, and it's never stretched to close a space.
2. A lower bound that I state keeps the number that I wrote, unless the band below shows its
   multiplier, or the range ascends only with one. It's then converted, if I name another unit.
3. A value that two bands hold is never given to just one of them.
4. An endpoint that two neighbors share goes to exactly one of them, unless both state otherwise.
5. Every gap and overlap is listed, and none is made up. They're judged at my step, so 18–24 and
   25–34 leave no gap for whole numbers, and do leave one for finer steps.
6. Every choice that was inferred for me is listed, and so is every conversion and every stretch.
7. My numbers are never rounded. A converted bound is exactly the quantity that was written, unless
   it's then stretched.
8. A label that can't be understood is refused. A refusal names the label at fault, whatever the order
   of my labels. Where several are, as when two units differ, it names one of them.
9. No label crashes or hangs my program.
10. If my labels have units, which band holds a quantity never depends on the unit that I name, so long
    as the set is read and my step and my widest space are the same quantities.
11. A value that has a band when no space is closed has exactly the same bands when some are.
12. In a label that says "ago", "earlier" gives the same band as "more", and "later" the same as "less".
13. If my unit has a multiplier, no label's multiplier is ever applied.
14. If a name gives a listed unit, no number in its label is taken in another, not even a zero.

## Other rules

### Multipliers
- A multiplier doesn't spread to a label that has none. So after "under 10", "10–20k" starts at 10, and
  after "0", "0.1–0.5M" starts at 0.1.
- In a range such as "500–1M", the first number takes whichever multiplier in the set, or none, makes
  it start where the band below ends. It may also start on the next multiple of the step, or on the
  next round number, as "501–1M" does after 500k and "0.01–10k" does after 0. "0.5–1M" doesn't.
- Failing that, it takes the second number's multiplier, unless that puts it out of order ("500–1k").
  But if it's a stated bound other than 0, and the range ascends either way, the label is refused.
  That covers "at least 1 but under 10k", "[1, 10k)" and "1–10k inclusive".
- A multiplier spreads forward only to put a range in order: "10k–20", but not "10k–19,999".
- By default k, K and M are multipliers. So are m, mm, b and t if the set has a currency or another
  multiplier, and otherwise they're units. They have to come straight after the number, so "5 €m" is 5,
  in the unit "€m". An M that's taken for meters is listed, as an m is.
- Any dash counts as a hyphen that joins a letter to a unit. So "1–5 K–cups" is refused.
- "Mil", "mill", "bil", "thou" and "grand" are units, in any letter case. But if any label in the set
  has a multiplier, one that follows a number is refused, even in "5+ mil" or "a hundred grand".

### Units and names
- A unit spreads to every label. Units match their regular plurals, and children and people match too.
  Case is ignored, except in a unit of up to three letters that starts with M and a capital, so MW isn't
  mW, and MPH isn't mph.
- A unit matches the same unit "per" something, so "mg" matches "mg/kg". "$" also matches "$ CAD".
- When "ago" or "of" words cover both numbers of a range, that's listed. Only "per" words may follow
  such an "ago".
- A set counts back in time if "ago", BC or BCE is anywhere in my unit, or in any label's unit or name.
  So "5 or earlier" is refused beside "years ago < 4", and in "years BC (approx.)".
- If only one of several labels has unknown words for a unit, and it's a single value, as "65 und älter"
  is, it's refused, unless it matches a unit that I name.
- A label whose second bound names something new is refused, as "age > 18 and BMI < 25" and "18+ and
  BMI < 25" are. "18+ and x < 25" is one range.
- Any spelling of a name's unit agrees, so "kilos < 5" is read beside "kg ≥ 5".
- "Pm" straight after a number makes it a time of day. In "£500 pm" or "5k pm", it's a unit.
- "Min" is minimum before a number, and minutes after one.

### Bounds
- "Inclusive" or "exclusive" after a range covers both ends, apart from one that's already stated.
  "Through" includes its end.
- A label is refused if it states or denies a bound with a word that isn't read, as "1–5 excluded",
  "1–5 non-inclusive" and "cannot be < 5" do. Only a fixed list of such words is noticed, and it also
  catches "under £10 inc VAT". "Strictly" is refused anywhere.
- "No" negates a comparison, unless it has a period.
- A range that runs downward is refused if an end is stated, or if its second number may be short for a
  larger one, as in "2010–15", "100k–90" and "50 lakh–1 Cr".
- "65-", "50–100+", "1–2 or less", "5+ to 10" and "1 or 2" are refused, since each has two readings.
- "And under" or "and below" before "a" or "an" and a unit is read as a rate only after money. That
  takes a currency sign or code in the same label, so "$10 and under an hour" is at most $10, and
  "10 dollars and under an hour" is refused. Before "dollar", "euro" or "grand", it's refused even then.
- "Aged" or "old" doesn't join two bounds, and nor does "through", so "3 children aged under 5" and
  "1 year through 5" are refused. The "to" of "to but not including" does.
- A band that holds no multiple of my step still borders a space, and may be stretched.

### Numbers
- Only a single value that's a multiple of ten, with an s or S attached, may be a decade. So "1990s
  cohort" is refused, and "15s" and "under 30s" are read.
- A dash is a minus only if it touches its number, so "Below - 20" is refused. A true "−" needn't
  touch. "18--24" is refused too, but "-10--5" runs from -10 to -5.
- Numbers in words are read up to twelve, and "a million" is always a number, never "per million". A
  label with "fifteen", "fifty" or "three quarters" is refused.
- Digits are grouped in threes, or as in India. "1,5" and "1,2e3" are refused unless the decimal
  mark is a comma.
- A number with an exponent is refused if its unit starts with the word "e", as in "5e-10e a day".
- A period straight after a word belongs to the word, so "max.5" and "under.5" both have a 5.

### When I name my unit
- My unit is read as a label's is, so "years old" is "years". A blank one names nothing. One that no
  label could have, such as "kg (net)", is unlisted, and suits only labels without units.
- In my unit, "mil", "mill", "bil", "thou", "grand", "cr" and "trn" count as multipliers too. Digits,
  punctuation and spaces make no difference, so "£'m", "$1m", "USDm" and "kEUR" have one. "USDT" doesn't.
- Two spellings of a listed unit are one unit, so "kilos" to "kg" isn't a conversion.
- A number that's given a unit is listed with that unit, and not mine: "years" for the 1 of "1–2 years".
- A conversion is listed with its multiplier applied, and only once for a single value. A zero is
  listed like any other number, unless it has no unit and stands among several.
- Whether a number is round, or short for a longer one, is judged in its own unit. So "2010–15 g" is
  refused in kg, and "2.01–0.015 kg" is turned around in grams.
