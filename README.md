# bands
Surveys, rate cards and grading tables describe their brackets in words, such as `under 18`, `18–24`,
`25 to <40` and `65+`. This Stet package reads such labels as one set of bands with exact bounds, and tells
you which band a value is in. It also lists each gap and overlap, and the choices that it made where a
label left something unsaid, such as whether `10–20` or `20–30` gets 20.

## Reading labels and classifying a value
Add the package to your project with `stet add PATH/TO/THIS/FOLDER local/bands`. Then give `Bands.read` your
labels and the smallest step that your values can take, and give `classify` a value. If you save this as
src/main.stet, `stet run src/main.stet` prints the lines below it.

```stet
import local/bands { Bands, Number }

fn main() {
  // Values are multiples of the step. For cents, it would be Number.parse("0.01").
  ages = Bands.read(["under 18", "18–24", "25 to <40", "65+"], step: Number(1))

  for gap in ages.gaps { Console.print("no band has {gap.first} to {gap.last}") }
  for overlap in ages.overlaps { Console.print("bands {overlap.bands} overlap") }
  for made in ages.inferences { Console.print("{ages.labels[made.band]} {made.choice}") }

  Console.print(match ages.classify(Number(24)) {
    :band(at) => "24 is in {ages.labels[at]}"
    :overlap(owners) => "24 is in each of the bands {owners}"
    :gap | :outside => "24 is in no band"
    :off_step => "24 isn't a multiple of the step"
  })
}
```
```text
no band has 40 to 64
18–24 includes 18, because of how the labels that meet there are worded
18–24 includes 24, because no other label meets it there
25 to <40 includes 25, because no other label meets it there
24 is in 18–24
```
demo/main.stet is a longer example, which checks a rate card. Before you rely on labels that you didn't
write, read "Limits" below, since a few kinds are silently misread.

## What you get
Labels may come in any order, and a band is named by the index of its label. `Bands.read` fails with
a `LabelError` if it can't understand one, so leave out answers such as "Prefer not to say". It
doesn't fail for a gap or an overlap. The `Bands` that it returns has these members.

| On `Bands` | |
|-|-|
| `classify(value)` | The one band that holds the value, or why there isn't one |
| `bands` | Each band's bounds, whether it includes them, and why. One prints as `[25, 40)` |
| `unit` | The unit of every bound, if any: yours, or else the one that the labels share |
| `inferences` | Each choice that was made about an endpoint, a multiplier, a unit or a range's direction, and each conversion and stretch |
| `gaps` | The runs of values between bands. What's beyond all the bands is `:outside`, not a gap |
| `overlaps` | The runs of values that several bands hold, and which bands those are |
| `empty_bands` | The bands that hold no multiple of the step |
| `is_seamless()` | Whether those last three lists are all empty |

A `Number` has up to 20 digits before the point and 18 after, so every Int and Decimal fits. Make one
with `Number(5)`, `Number.from_decimal(price)` or `Number.parse("2.5")`, and go back with `to_int()`
or `to_decimal<Usd>()`. None of those rounds. A step has to be above zero, so check one that comes
from outside with `Step.of(number)`.

`Bands.read` also takes `Options`:

| Option | Default | Change it |
|-|-|-|
| `tie_break` | `:higher` | to `:lower`, to give 20 to the first of `10–20` and `20–30` when no label decides |
| `decimal_mark` | `:point` | to `:comma`, for `1.000–2.499,99`. With `:point`, `1.000` is one |
| `letters` | `:inferred` | to `:units` if `3000K` is kelvins, or to `:multipliers` if a plain `5m` is millions |
| `unit` | none | to the unit of your values and your step, such as `"kg"`, to read labels that mix units |
| `days_in_year` | none | to a number such as 360 or 365.25, to convert between time and the calendar. Check one from outside with `DaysInYear.of(number)` |
| `widest_space` | none | to a number in the unit of your step, to close the spaces between bands that are no wider. Check one from outside with `Width.of(number)` |

## Labels that it reads
| Kind | Examples |
|-|-|
| Ends left to inference | `18–24`, `between 18 and 24`, `-10 to -5`, `100–90`, `up to 5`, `from 5` |
| Stated as included | `65+`, `at least 65`, `≥ 65`, `5 or fewer`, `not over 5`, `1–5 inclusive`, `3`, `none` |
| Stated as excluded | `under 18`, `<18`, `more than 65`, `exceeding 65`, `less than a year` |
| Two bounds | `25 to <40`, `over 10 but not over 20`, `18 ≤ age < 25`, `[10, 20)`, `(-inf, 0]` |
| Multipliers | `10–20k`, `750k–1.5M`, `1 to 2 billion`, `₹5–10 lakh` |
| Units | `$10–20 a day`, `10–20%`, `18-24 years old`, `3 or more times a week`, `1 year to 2 years ago` |
| Time ago | `5 years ago or earlier` and `before 2 years ago`, which mean more, and `2 years ago or later`, which means less |

The words have to be English. It refuses fractions, times of day such as `9:00` and `3pm`, a name
beside the range as in `A: 90–100`, and a mix of units, unless you name your own.

It also refuses these, since they could be misread:

| Refused | Write instead |
|-|-|
| `at least $1 but less than $10k`, unless the band below decides | `at least $1 but less than $10,000` |
| `30 minutes and under an hour` | `30 to under 60 minutes` |
| `50¢ and under a dollar`, `$500 and under a grand` | `$0.50 to under $1`, `$500 to under $1,000` |
| `20s`, `1990s` | `20–29`, or `20 s` for seconds |
| `1–5 mil` or `10–20 grand`, if any label has a multiplier | `1–5 million`, `10–20k` |
| `20–30 M.P.H.`, `1–5 K-cups`, `$10k-per-year`, where a period or a hyphen joins what would be a multiplier's letter to the unit | `20–30 MPH`, `$10k per year`, or set `letters` to `:units` |
| `3 or more children under 5`, `18 years up to 25`, where a comparison comes straight after a unit, and its number has none | `3 or more children`, `18 years and up to 25` |
| `3 days within a week`, where "within" comes straight after a unit | `3 days a week`, or for a range `3 days but within 7 days` |
| `No. < 5`, `up to 5 strictly` | `< 5` |
| `5e-10e` | `5–10 €` |
| `5 or earlier`, if only another label or your unit says "ago". So too later, before and after | `5 years ago or earlier`, `5 or more` |
| `before 500 BC`, `500 B.C.E. or earlier`. So too later and after | `over 500 BC`, `500 B.C.E. or more` |
| `until 2 years ago`, `500 BC onwards` | `2 years ago or more`, `500 BC or less` |
| `1–5 million`, if your unit has a multiplier too, as "millions" and "$m" do | `1–5`, in your unit |
| `2700–3000K`, if your unit is "K" | `2700–3000`, or set `letters` to `:units` |
| `age in years < 5`, if the 5 would be taken in another listed unit, such as your "months" | `age < 5 years` |
| `minutes < 30` beside `hours ≥ 2`, if you name no unit | `< 30 minutes` and `≥ 2 hours`, and name your unit |

## Labels that mix units
Name the unit of your values and your step, and every bound, gap and overlap is in it.

```stet
rates = Bands.read(["up to 500 g", "500 g–1 kg", "over 1 kg"], Number(1), Options { unit: "grams" })
// The bands are (-∞, 500], (500, 1000] and (1000, ∞), and the last two list "converts 1 kg to 1000".
```

These units convert within each row, by their exact definitions. A pound is 453.59237 g, and an inch
is 2.54 cm. Letter case is ignored, except that `MG`, `ML` and `MS` aren't taken for milli-units.

| Kind | Spellings, with a semicolon between units |
|-|-|
| Mass | milligram(s), milligramme(s), mg(s); gram(s), gramme(s), g, gm(s); kilogram(s), kilogramme(s), kilo(s), kg(s); tonne(s), metric ton(s), metric tonne(s), t; ounce(s), oz(s); pound(s), lb(s); stone(s), st |
| Length | millimeter(s), millimetre(s), mm(s); centimeter(s), centimetre(s), cm(s); meter(s), metre(s), m, mtr(s); kilometer(s), kilometre(s), km(s); inch(es), in(s); foot, feet, ft; yard(s), yd(s); mile(s), mi |
| Volume | milliliter(s), millilitre(s), ml(s); centiliter(s), centilitre(s), cl(s); liter(s), litre(s), l, ltr(s) |
| Time | millisecond(s), ms, msec(s); second(s), s, sec(s); minute(s), min(s); hour(s), h, hr(s); day(s), d; week(s), wk(s) |
| Calendar | month(s), mo(s), mth(s); year(s), y, yr(s) |

Time and the calendar convert to each other only if you give `days_in_year`. A month is always a
twelfth of a year. Any other unit, such as `$`, `°C` or `m²`, has to match yours.

- A number is in the unit that's written with it, or else in that of the other number in its label. A
  label with no unit takes the one that the others use, or yours if they have none.
- A name's unit, as in `age in years < 5`, is the first listed one in it. The word "in" doesn't count,
  and a single letter counts only after "in". Numbers don't take that unit, but can't be in another
  listed one.
- Words after a unit that begin with "per", "a", "an", "/", "of" or "ago" aren't converted. They have to
  agree among the labels, and with yours if it has any. In minutes, `1 hour a day` is 60 "minutes a day".
  In a range, those after the second unit cover the first too, as in `6 months to 1 year ago`.
- Numbers are compared as quantities, and two in different units never share a multiplier.
- If your unit is a length, m and mm are units in either case. If it's a mass, t is. To change that, set
  `letters` to `:multipliers`. An m never means minutes or months.
- If your unit has a multiplier, no label may have one. It has one if, before any "per" or "/", it has a
  word such as "thousands" or "bn", a k or K, or a currency followed by m, mm, b or t in either case.

| Refused | Because |
|-|-|
| `1–2 litres` or `$5–10`, in grams | Its unit doesn't convert to yours |
| `under 20 minutes`, in hours | A `Number` can't hold it exactly |
| `6–12`, among months and years | It could be in either. A lone zero, such as `None`, is read |
| `30–1 hour`, among minutes and hours | It may run down from 30 hours, or up from 30 minutes |
| `6 months ago to 1 year` | "Ago" and "of" words only reach back, so write `6 months to 1 year ago` |
| `5 ft 6 in` | A bound has to be one number |

## Who owns an endpoint
1. A bound that's stated stands, even if that leaves a gap or an overlap.
2. An end that no other label meets is included. So `18–24` and `25–34` leave no gap for a step of 1,
   and leave 24.1 to 24.9 for a step of 0.1.
3. Where labels meet, their wording decides. `10–20` takes 10 from `under 10`, and leaves it to
   `10 or less` or `up to 10`.
4. Where they're worded alike, the endpoint goes the way that all those under rule 3 went. So
   beside `over 20`, both `0–10` and `10–20` keep their upper ends. The exception is that an endpoint
   that a single value wins sets no pattern. So among `0`, `0–10` and `10–20`, rule 5 decides who gets 10.
5. If there are none of those, or they went both ways, `tie_break` decides.

Ranges that share more than an endpoint are left as an overlap, as `up to 1 kg` and `up to 2 kg` are.

## Closing small spaces
A table that goes from `$10,000 to $14,999` to `$15,000 to $24,999` has no band for $14,999.50. Give
`widest_space`, and that goes to the lower one.

```stet
labels: List<Text> = ["$10,000 to $14,999", "$15,000 to $24,999"]
incomes = Bands.read(labels, Number.parse("0.01"), Options { widest_space: Number(1) })
// The first band is [10000, 15000), and lists "is stretched from 14999 to 15000, which it leaves out".
```

- A space is a run of numbers that no band holds, with a band on each side, whatever the step. Its width
  is its upper edge less its lower edge, so `18–24` and `25–34` leave one of width 1.
- Once endpoints are settled, each band that reaches a narrow enough space from below is stretched to
  hold all of it, and nothing more. So before `over 20`, `10–19` becomes `[10, 20]`.
- **A stated bound isn't stretched.** So `9 or less`, `1 through 9` or a lone `9` still leaves a space
  before `10–19`. Write `up to 9` or `1–9` to have it closed.
- Gaps, overlaps, empty bands and `classify` all go by the stretched bands.
- A stretch is listed as `:stretched(old_end, new_bound)`, in place of the `:high` choice for the old end.
  The new bound's reason is `:stretched`.

## Limits
Look at `inferences` and `unit` if your labels are unusual. A **known fault** breaks a rule that this page or
NOTES.md gives. The rule stands, and the package falls short of it.

### Labels that are silently misread
These known faults put values in the wrong band.

| Kind | Labels | How they're read | Rule in NOTES.md |
|-|-|-|-|
| Bounds | `3 children or more under 5` | It's 3 to under 5. | 1 |
| | `₹50 lakh and under a crore`, and so too "a lakh" or "a trillion" | It's at most ₹50 lakh. | 1 |
| | `over−5°C`, with a true minus and no space | It's over 5. | 2 |
| | `₹50,000–a lakh`, `$500–a grand` | Each is just its first number. | 8 |
| | `up to 17 and from 65` | It's 17 to 65. | 8 |
| False ranges | `>0.5 mg L−1`, `≥ 1 W m−2`, `5 mg kg-1` | The exponent becomes an end, so the first stops at 1. | 8 |
| | `more than 1-in-100`, `1 per 1,000–10,000` | They run from 1 to 100, and from 1 to 10,000. | 8 |
| | `1h30 max`, `5 ft 6 max`, `1m80 max` | The two parts become ends, so the first is 1 to 30 hours. | 8 |
| Multipliers | `1–5M`, in the unit "M€" or "m USD" | It's multiplied, since your M comes before its currency. | 13 |
| | `1–5 tn` in tonnes, `under 30 mn` in minutes, `under 5k` in km | The unit is taken for a multiplier, and that isn't listed. | 6 |
| | `500–1M`, beside `500k–250k`, or beside both `250–500k` and `750–900k` | It starts at 500, since the band below is missed. | The one on the band below |
| Units | `5–10 MΩ`, in "mΩ" or beside it | Megohms and milliohms are one unit. | The one on letter case |

These follow the rules, but may not be read as you meant them.

| Kind | Labels | How they're read |
|-|-|-|
| Multipliers | `100–90k`, `-5 to -10k` | The k isn't spread, so they're 100 to 90,000, and -10,000 to -5. |
| | `1k–500`, `1M–500,000`, `-500 to 1k`, `$0.01–$10k` | It's spread, so the first ends at 500,000, and the last starts at $10. |
| | `at least $1 but less than $10k`, after `under $5` | It starts at 1,000, since 1k is the next round number after 5. |
| | `600–2M`, after `100–500k` | It starts at 600, and not 600,000. |
| | `£10–20,000`, even after `under £10,000` | It starts at £10. |
| | `500–999 m²`, beside `1k+` | The m is a million, and the unit is "²". |
| Units | `1–5 Mg` in kg, or `5–10 GB` beside `under 5 Gb` | Case is ignored, so Mg is milligrams, and bytes are bits. So too MBps and Mbps. |
| | `18 min`, even beside `17 max` | It's exactly 18 minutes. |
| | `20s–30s`, `20-something` | They're 20 to 30 in the unit "s", and exactly 20. |
| | `1–5 dozen`, or any other unknown word | The word is a unit, so that's 1 to 5. |
| Bounds | `at least 2–3 times` | It's 2 to 3, so 4 is outside. |
| | `£10 plus VAT`, `up to $100 GST exclusive` | They're £10 or more, and under $100. |
| | `+65`, `-17`, `65-None` | They're exactly 65, exactly -17, and 0 to 65. |
| Numbers | `1–2 100ml glasses`, or 18 and 24 with a soft hyphen between them | The digits run together, as 2,100 and 1,824. |
| | `5 ft-6 in`, if you name a length | It's 6 inches to 5 feet. |
| Spaces | `$9,999 or less` before `$10,000 to $14,999`, or `1 year` before `2–4 years` | The end is stated, so `widest_space` leaves $9,999.50 or 18 months in a gap. |

### Answers that are reported wrongly
- A unit that ends in a currency comes back scrambled, so "points per $" is "$ points per". The bounds are
  right. This is a known fault, since `unit` should be yours or the labels'.
- A refusal can name a good label. If `at least 0.2 but under 1 million` comes before the faulty `under 2
  hundred thousand`, it's blamed instead. This is a known fault, which breaks NOTES.md's rule 8.

### Labels that are needlessly refused
- A range is refused if its dash has a letter on both sides, as in `US$10k–US$20k`, `Rs 5 lakh–Rs 10 lakh`
  and `one–two years`. Put spaces around the dash.
- A range of money is refused if it ends in a word for its rate, as in `$50,000–$74,999 annually`,
  `$10 to $20 each`, `£500–600 pcm` and `£500–600 pm`. Write "a year" or "per month" instead.
- Unless you name a listed unit, two spellings of one may be refused as a mix, as `1 kg` and `2–3 kilos`
  are. Most regular plurals match. So do the listed spellings of inches, feet, miles and each unit of time
  from seconds to years, apart from "ins", "s", "d", "mth" and "mths".
- The unit "cases a million" counts as having a multiplier, so `1–5k` is refused in it. Write "cases per
  million".

## What's proved, and what's only tested
Stet's compiler proves some of the package's promises for every possible input. The rest are tested, on
examples and on generated labels.

In short, **the arithmetic of the bands is proved, and the reading of the English is only tested.** It's
proved that no label crashes or hangs your program, and that no number in a label is rounded. It's proved
that a bound which is found to be stated, such as "at least 5", stays included or excluded whatever the
other labels say, and that shared endpoints go by the rules above. It's proved that the gaps and overlaps
are exactly those of the bands, and that a value in two bands is never given to just one.

It's only tested that each phrase, unit and multiplier is recognized and given its usual meaning, that a
number without a unit or a multiplier takes the right one, and that the right labels are refused.
"Limits" has some cases where those go wrong.

### What's proved
These hold for any labels, step and options. They start from the numbers, comparisons and words that are
found in a label, and finding those is the parser's job.
- **No label crashes or hangs the caller,** short of running out of memory. A program that says
  `must not panic` and `must terminate` can use the package.
- **A stated bound stands.** Once the parser has found that a label states one, no neighbor,
  multiplier, conversion or reversal changes which end it is, or whether it's included. It's never
  stretched.
- **A stated lower bound keeps its number,** until it's converted. It gains a multiplier only if its
  range wouldn't ascend without one, or if it then starts at or just after the end of the band below.
  "Just after" means within a step, or within 1,000 for k, a million for M, and so on. So after
  `under 500`, `at least 1 but under 10k` can start at 1k. A stated upper bound can still take the lower
  one's multiplier, as in `10k to under 20`.
- **Numbers aren't rounded.** `Number.parse`, and each numeral in a label, gives exactly what its
  digits say, or fails. A multiplier adds exactly its zeros. A number with no multiplier can only
  gain zeros, and only if the other number in its label has a multiplier.
- **No number is multiplied if your unit is found to have a multiplier.** Finding it is only tested.
- **A converted bound is exactly the quantity that was written,** by the package's table of sizes,
  until it's stretched. Nothing is converted unless you name a unit. A number that's followed by a
  listed unit is converted from that one, and to yours.
- **If a name gives a listed unit, no number in its label is written in another,** converted from
  another, or left in yours if that's another. Finding the name and its unit is only tested. So is a
  number that takes its unit from a neighbor when you name none.
- **Converting keeps the order.** Whether a quantity is below, at or above one bound doesn't depend on
  which unit they're both converted to.
- **Endpoints go by the five rules above,** and each gives the right reason.
- **Two bands that meet don't both keep the endpoint, and some band does,** unless both ends are stated.
  This and the five rules apply before any stretch.
- **A band is stretched exactly when** it includes an upper end that isn't stated, and a space no wider
  than `widest_space` starts there. It then ends at the top of that space, and includes that number only
  if no band held it. Nothing else about a band changes.
- **A value that has a band without `widest_space` has exactly the same bands with it.** Any other value
  can only join a band that ended below it, by no more than that width.
- **Every stretch is listed,** with the old end and the new one, and the choice for the old end isn't.
- **`inferences` has each choice of these kinds, and no other:** an end that isn't stated, a
  multiplier that's spread or withheld, an m, mm, b or t straight after a number (unless `letters`
  says what it is), a unit that's spread, a number that's converted, a range that's turned around, and a
  stretch. It doesn't list taking k, K, M, mn or tn for a multiplier, ignoring the name in `BMI < 25`, the
  0 of `0–20k`, or `5–5` as the stated value 5.
- **`classify`** gives a multiple of the step to a band exactly when that band alone holds it. If
  several do, it names them all.
- **Gaps and overlaps are exact.** A multiple of the step is in a listed overlap exactly when two bands
  hold it. It's in a listed gap exactly when no band holds it, and the bands hold multiples on both
  sides of it. Both lists are in order, and no entry is empty, repeated, split in two or off the step.
  `[18, 24]` and `[25, 34]` leave no gap at a step of 1, and leave one at every finer step.
- **`empty_bands` and `is_seamless()`** mean exactly what "What you get" says.

### What's only tested
The way from a label's text to its bounds is proved in pieces, and not as a whole. The parser takes the
longest phrase that fits, negates it exactly, and gives each stated comparison that it finds to the
end that its list of phrases names. Each number comes from one of the label's words or numerals. No word
of those phrases is taken for a unit, except "min", "in" and "of", so `18 min` is 18 minutes.

These are only tested:
- That a good label, or a number that fits, is accepted. The proofs would allow refusing it.
- What each phrase, multiplier and number word means. Each is tried against a list that's written apart
  from the package's own, and each stated phrase with units, multipliers and negations.
- That with "ago", "earlier" gives the same band as "more", and "later" the same as "less", and that
  words about time are otherwise refused in a unit that counts back.
- Splitting a label into words and numerals, minus signs, interval notation, and telling a comparison
  after one number from one before the next.
- That a label with two readings, a fraction or a time of day is refused, and that the error names
  the label at fault. That includes `20–30 M.P.H.` and `3 or more children under 5`, and which label is
  blamed when several are at fault.
- Whether m, mm, b or t is a multiplier, where the band below ends, and which multiplier a number
  without one takes.
- Which spellings are the same unit, how large each is, and that a mix of units is refused unless they
  all convert to yours.
- Reading the name of your unit, which unit a number without one takes, and that the words after a
  unit agree or cover a whole range.
- That time and the calendar are converted to each other when you give `days_in_year`.
- That which band holds a quantity doesn't depend on the unit that you name.
- That `inferences` is in order with no repeats, printing, and converting to and from Decimals.
- That a program which says `must not panic` needn't prove any of the package's claims again.

That a step, a width and the days in a year are above zero is checked at run time in your own code, which
panics if they aren't. `Step.of`, `Width.of` and `DaysInYear.of` return none instead.

## Speed
Classifying looks at every band, and reading compares every pair of labels. These times are from a shared
machine with four cores, and vary from run to run. With 10 labels, a value takes about 40 ns. Reading 1,000
labels takes about 25 ms. 10,000 take 1.3 to 2 seconds, or up to 2.4 if they have multipliers and units.
One label of a megabyte takes up to about two seconds. Each overlap names all its bands, so 10,000 labels that
all overlap take over a gigabyte. The package sets no limit on the number of labels, so set your own if the
list comes from outside.
