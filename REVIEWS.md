# Reviews

## 2027-01-08, at e982ac4
I called the package from a throwaway program, with about 120 sets written by hand: odd wordings, named
units, "ago" and "of", ties, duplicates, the largest numbers and every limit in README.md. I also built
30,000 sets from known bounds, with mixed units, shared endpoints, overlaps and widths at the limit. All
matched a separate model of settling and closing. That model takes the program's side on bug 4 and on
stated bounds, and gives each number its own unit or multiplier. Nothing panicked. 10,000 labels took 2
to 3 s, with or without closing, and a megabyte label took 1 s.

### Bugs, worst first
The step is 1, options are the defaults unless they're given, and bands count from 0.

1. **With "ago", the words earlier, later, before and after bound the wrong end.**
   - Input: {"less than 1 year ago", "1–4 years ago", "5 years ago or earlier"}.
   - Right: the last band is [5, ∞) years ago, so 7 is in band 2, since an earlier time is longer ago.
     Refusing the label would also meet NOTES.md's rules 1 and 6.
   - Seen: it's (-∞, 5]. So 7 is outside, and 3 is in an overlap of bands 1 and 2.
   - {"5 years ago or earlier", "later than 5 years ago"} gives (-∞, 5] and (5, ∞), with no gap, overlap
     or inference, so every value but 5 silently gets the wrong band. "Earlier than 2 years ago", "before
     2 years ago", "after 2 years ago" and "until 2 years ago" are backward too, as is "before 500 BC".
2. **If my unit is a multiplier, the bounds aren't in it, though `unit` says that they are.**
   - Input: {"under 1 million", "1–5 million", "over 5 million"}, with `unit: "millions"`, and the value 3.
   - Right: (-∞, 1), [1, 5] and (5, ∞), with 3 in band 1, or a refusal, as "$ million" gets for
     "under $1 million". README.md says "Name the unit of your values and your step, and every bound, gap
     and overlap is in it".
   - Seen: (-∞, 1000000), [1000000, 5000000] and (5000000, ∞) in the unit "millions", and 3 is in band 0.
     The same goes for "5–10 lakh" in "lakh", and "10–20k" in "thousands".
3. **A unit that's written before an inequality sign is dropped, and mine is put in its place.**
   - Input: {"age in years < 5", "age in years ≥ 5"}, with `unit: "months"`, and the value 24.
   - Right: (-∞, 60) and [60, ∞), with 24 in band 0, as "age < 5 years" gives, or a refusal. NOTES.md says
     that a name is ignored, but README.md says "A number is in the unit that's written with it", and a
     two-year-old isn't 5 or over.
   - Seen: (-∞, 5) and [5, ∞) months, and 24 is in band 1. Each lists "takes months as the unit of all its
     numbers". The same goes for "1 ≤ years < 5" in months, and "weight in kg < 5" in grams. With no unit
     named, {"minutes < 30", "hours ≥ 2"} isn't refused as a mix, and has a false overlap.
4. **An endpoint that a single value wins sets no pattern.**
   - Input: {"0", "0–10", "10–20", "20–30"}, and the value 10.
   - Right: [0, 0], (0, 10], (10, 20] and (20, 30], with 10 in band 1, as "0 or less" gives. Wording gave
     0 to the lower band, and README.md's endpoint rule 4 says that ties then go the same way.
   - Seen: [0, 0], (0, 10), [10, 20) and [20, 30], and 10 is in band 2. The 0 is listed as decided by
     wording, but the 10 and the 20 by the tie-break. {"None", "0–25%", "25–50%", "50–75%"} is alike.
5. **A range is refused if its dash has a letter on both sides.**
   - Input: "US$10k–US$20k", "USD 10k–USD 20k", "Rs 5 lakh–Rs 10 lakh", "RM2k-RM4k" or "one–two years".
   - Right: [10000, 20000] for the first, and so on. Each has one reading and only parts that the package
     reads. "US$10k – US$20k", "US$10,000–US$20,000" and "$10k–$20k" are all read.
   - Seen: each is refused, the first with `"20" isn't understood there`.
6. **A range of divisors is read as a range of values.**
   - Input: "1 per 1,000–10,000" or "1 per 1,000 to 10,000", as a table of risks has.
   - Right: a refusal, as "1 per 2–3 weeks" gets. It means 0.1 to 1 per 1,000.
   - Seen: [1, 10000] in the unit "per 1,000".

### For the owner to decide
These follow README.md or NOTES.md, or nearly do, but could hurt a user. I ran each.

| Input | What happens |
|-|-|
| {"$9,999 or less", "$10,000 to $14,999"}, step 0.01, closing 1 | 9,999.50 stays in a gap. The ticket has no exception for a stated bound. It's NOTES.md's open question |
| {"under 1 year", "1 year", "2–4 years"}, in months, closing 12 | For the same reason, a child of 18 months gets no band |
| {"$0.01–$10k", "$10k–$20k"}, step 0.01 | The first starts at $10, so $5 is outside. That's listed |
| {"under $5", "at least $1 but less than $10k"} | The stated $1 becomes $1,000 |
| "100–90k", "-5 to -10k", "-500 to 1k" | 100 to 90,000; -10,000 to -5; and -500,000 to 1,000 |
| "1k–500", "1M–500,000" | They aren't turned around, and end at 500,000 and 500,000,000,000 |
| "£10–20,000" | It starts at £10, even after "under £10,000" |
| "1–5 tn" in tonnes, "under 30 mn" in minutes, "under 5k" in km, "2700–3000K" in K | Each is taken for a multiplier, and that choice isn't listed |
| "1–5 Mg", in kg | Megagrams are read as milligrams |
| {"17 max", "18 min"} | The second is exactly 18 minutes, so 30 is outside |
| "£10 plus VAT" | It's £10 or more, in the unit "£ VAT" |
| "at least 2–3 times", "20s–30s" | 4 is outside the first, and 35 the second |
| "1–2 100ml glasses", "1–5 dozen", and in days "3 days within a week" | 1 to 2,100; 1 to 5; and 3 to 7 |

## 2027-01-08, at e76d7a7
The code is as it was in the review above, so I don't repeat its findings. From a throwaway program, I
tried about 130 sets by hand: ordinary words and units that resemble a bound, a dash or a multiplier, one
band inside another, interval notation, decimal commas, Unicode, and Decimals at their limits.

These held. I built 20,000 shuffled tables from known bounds, with a bare first number in each range, as
in "750–1.5M", and half with decimal commas. All gave those bounds. Of 40,000 random sets, 14,541 were
read, and shuffling never changed a band, or whether a set was refused. Nothing panicked. 10,000 labels
took about 1 s, and 40,000 took 11 to 15 s.

### Bugs, worst first
The step is 1, options are the defaults unless they're given, and bands count from 0.

1. **The first letter of a dotted or hyphenated unit is taken for a multiplier.**
   - Input: {"under 20 M.P.H.", "20–30 M.P.H.", "over 30 M.P.H."}, and the value 70.
   - Right: (-∞, 20), [20, 30] and (30, ∞), with 70 in band 2, as "MPH" gives, or a refusal. The M is part
     of a word, and NOTES.md's rule 8 keeps the stated 30.
   - Seen: the bounds are 20,000,000 and 30,000,000 in the unit "P H", with no gap or overlap, and 70 is
     in band 0. So too "30–50 k.p.h." starts at 30,000, "1–5 K-cups" at 1,000 "cups", and "5–10 M.T.",
     with `unit: "tonnes"`, at 5,000,000 tonnes.
2. **"And under a lakh", "a crore" or "a trillion" makes the lower bound an upper one.**
   - Input: {"₹50 lakh and under a crore", "₹1 crore or more"}, and the values 7,500,000 and 10.
   - Right: band 0 is [5000000, 10000000), as "and under 1 crore" gives, or a refusal, as "and under a
     grand" gets. "$500 million and under a billion" is read correctly.
   - Seen: it's (-∞, 5000000], in the unit "₹ a crore". So 7,500,000 is in a gap, and 10 is in band 0.
     "₹50,000 and under a lakh" and "$500 billion and under a trillion" are alike. With a dash,
     "₹50,000–a lakh" and "$500–a grand" become the single values 50,000 and 500.
3. **A comparison that describes what's counted becomes a bound on the count.**
   - Input: {"0", "1", "2", "3 or more children under 5"}, and the value 5.
   - Right: band 3 is [3, ∞), or a refusal, as "1–2 children under 18" gets. The 5 is an age, and
     NOTES.md's rule 1 says that the stated "3 or more" stands.
   - Seen: it's [3, 5) "children", with no gap or overlap, and 5 is outside. "1 child under 18" is
     [1, 18). README.md's "3 days within a week" is similar, but is only said to apply if I name a time.
4. **A unit's negative exponent is read as the end of a range.**
   - Input: ">0.5 mg L−1", with a true minus or a hyphen, at a step of 0.1, and the value 2.
   - Right: (0.5, ∞), as ">0.5 mg/L" gives, or a refusal, as ">0.5 mg L⁻¹" gets.
   - Seen: (0.5, 1] in the unit "mg L", and 2 is outside. "≥ 1 W m−2" is [1, 2], and "5 mg kg-1" is
     [1, 5]. "More than 1-in-100" is (1, 100] too, though README.md says that fractions are refused.
5. **Megohms and milliohms are one unit.**
   - Input: "5–10 MΩ", with `unit: "mΩ"`, and the value 7.
   - Right: a refusal, as "5–10 MW" gets in "mW". NOTES.md says that case counts "in a unit of up to
     three letters that starts with M and a capital".
   - Seen: [5, 10] "mΩ", which is a billion times too small, and 7 is in it. With no unit named,
     {"under 500 mΩ", "500 mΩ–1 MΩ"} isn't refused as a mix, and band 1 is turned around to [1, 500].
6. **A bound in two parts becomes a range if "max" or "at most" follows it.**
   - Input: "1h30 max", with `unit: "minutes"`, and the values 45 and 600.
   - Right: a refusal, as "max 1h30" gets, since README.md says "A bound has to be one number".
   - Seen: [60, 1800], so 45 is outside and 600 is in it. "5 ft 6 max" is [60, 72] in inches, and
     "1m80 max" is [100, 8000] in cm.
7. **The band below is missed if it runs downward, or if another band lies inside this one.**
   - Input: {"500k–250k", "500–1M"} or {"250–500k", "500–1M", "750–900k"}, and the value 1,000.
   - Right: band 1 starts at 500,000, as it does in {"250k–500k", "500–1M"}, and 1,000 is outside.
     NOTES.md says that it takes whichever multiplier "makes it start where the band below ends".
   - Seen: it starts at 500, holds 1,000, and has a false overlap with band 0. That choice is listed.
8. **"Up to" and "from" can swap ends.**
   - Input: "up to 17 and from 65", as a table of reduced fares has.
   - Right: a refusal, as "under 18 and over 64" gets, since one band can't hold both runs.
   - Seen: [17, 65], listed as turned around. So 40 is in it, and 10 and 70 are outside.
9. **A refusal can name a good label, depending on the order.**
   - Input: {"at least 0.2 but under 1 million", "under 2 hundred thousand"}.
   - Right: label 1 is named, by NOTES.md's rule 9. Label 0 is read beside "under 200 thousand".
   - Seen: label 0 is named, for a doubtful lower bound. In the other order, the right one is.
10. **A unit that ends in a currency comes back scrambled.**
    - Input: {"1–2 points per $", "3+ points per $"}, or {"1–2", "3+"} with `unit: "points per $"`.
    - Right: `unit` is "points per $", which is mine or the one that the labels share.
    - Seen: it's "$ points per". The bounds are right.

### For the owner to decide
These may be meant, but could hurt a user. I ran each.

| Input | What happens |
|-|-|
| "$50,000–$74,999 annually", "$10 to $20 each", "£500–600 pcm" | Each is refused as a mix, such as of "$" and "$ annually". "Under $50,000 annually" and "50,000–74,999 annually" are read |
| "£500–600 pm" | It's refused, though NOTES.md makes "pm" a unit in "£500 pm" |
| {"under 500 m²", "500–999 m²", "1k+"} | The m is a million, and the unit is "²", so 700 is in band 0. That's listed |
| "up to $100 GST exclusive" | It leaves out $100, in the unit "$ GST" |
| {"under 5 Gb", "5–10 GB"}, {"under 100 Mbps", "100–200 MBps"} | Bits and bytes are one unit |
| "65-None", as a program prints a missing end | It's turned around to [0, 65] |
| "+65" and "-17", beside "18–64" | They're the single values 65 and -17 |
| "20-something" | It's exactly 20, where "20s" is refused |
| "over−5°C", with a true minus and no space | It's over 5, and not over -5 |
| 18 and 24 with a soft hyphen (U+00AD) between them | It's the single value 1,824 |
