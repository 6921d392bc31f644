# Notes

## Open questions
- **Who owns 20 in "10–20, 20–30" when no label gives a hint?** The spec doesn't say. The higher
  band does, the choice is listed as a tie-break, and the caller can ask for the lower one.
- **Are "65+" and "up to 10" stated outright?** "65+" is taken to be, as "at least 65". "Up to 10"
  isn't, since people use it both ways, so it gives 10 away to "10 or more".
- **Are "up to 1 kg, up to 2 kg" tiers, each starting where the last one ends?** They're read as
  written, so they overlap. Reading them as tiers would pick one of two overlapping bands.
- **Should units be converted, as in "500 g–1 kg"?** The spec only speaks of spreading them, and the
  step has no unit, so labels in different units are refused.
- **Does a multiplier spread to labels that have none, as in "0–10, 10–20, 20–30k"?** It doesn't,
  since "1–10, 11–999, 1k+" means what it says. So after "under 10", "10–20k" starts at 10, and after
  "0", "0.1–0.5M" starts at 0.1. A unit does spread to every label.
- **What should a multiplier do in a range that may run downward, or that starts below zero?** It
  keeps the range ascending, and that's listed. So "100–90k" is 100 to 90,000, "1k–500" is 1,000 to
  500,000, and "-500 to 1k" starts at -500,000. Refusing those would also refuse "500–1k", "10k–20" and
  "-5 to 5k", unless a neighbor decides.
- **Should an unknown word be taken for a unit?** It is, since "2–3 rooms" has to be read.
  Only `unit` shows it. The caller could be made to name the unit instead.
- **Should a unit match the same unit "per" something?** It does, for the sake of "under $10, $10–20 a
  day". But then "mg" matches "mg/kg". It could be allowed for money alone.
- **Does "at least 2–3 times a week" stop at 3?** It does, as "≥2 to 3" does. It could be refused, as
  "2–3 or more" is.
- **Should the number of labels be limited?** It isn't, and 10,000 that all overlap take 1.3 GB.
- **Is reading "5–5" as the single value 5 an inferred choice?** It's taken to state 5, as "5" does,
  since it would otherwise hold nothing. So it isn't listed, and it overlaps "5+".

## Rules that must always hold
1. A bound that my label states outright, such as "at least" or "less than", is never overridden.
2. A value that two bands hold is never given to just one of them.
3. An endpoint that two neighbors share goes to exactly one of them, unless both state otherwise.
4. Every gap and overlap is listed, and none is made up. They're judged at my step, so 18–24 and
   25–34 leave no gap for whole numbers, and do leave one for finer steps.
5. Every choice that was inferred for me is listed.
6. My numbers are never rounded, and a label that can't be understood is refused.
7. No label crashes or hangs my program.
8. A lower bound that I state keeps the number that I wrote, unless the band below shows its
   multiplier, or the range ascends only with one.

## Other rules
- In a range such as "500–1M", the first number takes whichever multiplier in the set, or none, makes
  it start where the band below ends. It may also start on the next multiple of the step, or on the
  next round number, as "501–1M" does after 500k and "0.01–10k" does after 0. "0.5–1M" doesn't.
- Failing that, it takes the second number's multiplier, unless that puts it out of order ("500–1k").
  But if it's a stated bound other than 0, and the range ascends either way, the label is refused.
  That covers "at least 1 but under 10k", "[1, 10k)" and "1–10k inclusive".
- A multiplier spreads forward only to put a range in order: "10k–20", but not "10k–19,999".
- k, K and M are multipliers. So are m, mm, b and t if the set has a currency or another multiplier,
  and otherwise they're units. Either reading of those four is listed. They have to come straight
  after the number, so "5 €m" is 5, in the unit "€m".
- "Mil", "mill", "bil", "thou" and "grand" are units, in any letter case. But if any label in the set
  has a multiplier, one that follows a number is refused, even in "5+ mil" or "a hundred grand".
- Units match their regular plurals, and children, people and feet match too. Case is ignored, except
  in a unit of up to three letters that starts with M and a capital, so MW isn't mW, and MPH isn't mph.
- "$" matches "$ per hour" and "$ CAD".
- Unknown words after a number are its unit. If only one of several labels has any, and it's a single
  value, as "65 und älter" is, it's refused.
- A single value that's a multiple of ten with an s or S attached, such as "20s" or "1990s cohort", is
  refused. "15s", "30 s" and "under 30s" are read.
- "Inclusive" or "exclusive" after a range covers both ends, apart from one that's already stated.
  "Through" includes its end.
- A label is refused if it states or denies a bound with a word that isn't read, as "1–5 excluded",
  "1–5 non-inclusive" and "cannot be < 5" do. Only a fixed list of such words is noticed, and it also
  catches "under £10 inc VAT". "Strictly" is refused anywhere.
- "No." with its period is refused, as in "No. < 5". Without one, "no" negates a comparison.
- "100–90" is turned around, and that's listed. It's refused if an end is stated, or if its second
  number may be short for a larger one, as in "2010–15", "100k–90" and "50 lakh–1 Cr". "5–5" is the
  single value 5.
- "65-", "50–100+", "1–2 or less", "5+ to 10" and "1 or 2" are refused, since each has two readings.
- "And under" or "and below" before "a" or "an" and a unit is refused, as in "30 minutes and under an
  hour", unless the number is money. That takes a currency sign or code in the same label, so "$10 and
  under an hour" is at most $10, and "10 dollars and under an hour" is refused.
- A dash is a minus only if it touches its number, so "Below - 20" is refused. A true "−" needn't
  touch. "18--24" is refused too, but "-10--5" runs from -10 to -5.
- Numbers in words are read up to twelve, and "a million" is always a number, never "per million". A
  label with "fifteen", "fifty" or "three quarters" is refused.
- A name in an inequality, as in "BMI < 25", is ignored. But a label whose second bound names
  something new is refused, as "age > 18 and BMI < 25" and "18+ and BMI < 25" are. "18+ and x < 25" is
  one range.
- "Pm" straight after a number makes it a time of day, which is refused. In "£500 pm" or "5k pm", it's
  a unit.
- "Min" is minimum before a number, and minutes after one.
- Digits are grouped in threes, or as in India. "1,5" and "1,2e3" are refused unless the decimal
  mark is a comma.
- A number with an exponent is refused if its unit starts with the word "e", as in "5e-10e a day".
- A period straight after a word belongs to the word, so "max.5" and "under.5" both have a 5.
