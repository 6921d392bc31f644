# Reviews

## 2027-01-08, at e982ac4
I called the package from a throwaway program, with about 120 sets written by hand: odd wordings, named
units, "ago" and "of", ties, duplicates, the largest numbers and every limit in README.md. I also built
30,000 sets from known bounds, with mixed units, shared endpoints, overlaps and widths at the limit. All
matched a separate model of settling and closing. That model takes the program's side on bug 4 and on
stated bounds, and gives each number its own unit or multiplier. Nothing panicked. 10,000 labels took 2
to 3 s, with or without closing, and a megabyte label took 1 s.

### Bugs, worst first
The step is 1, options are the defaults unless they're given, and bands count from 0.

1. **With "ago", the words earlier, later, before and after bound the wrong end.**
   - Input: {"less than 1 year ago", "1–4 years ago", "5 years ago or earlier"}.
   - Right: the last band is [5, ∞) years ago, so 7 is in band 2, since an earlier time is longer ago.
     Refusing the label would also meet NOTES.md's rules 1 and 6.
   - Seen: it's (-∞, 5]. So 7 is outside, and 3 is in an overlap of bands 1 and 2.
   - {"5 years ago or earlier", "later than 5 years ago"} gives (-∞, 5] and (5, ∞), with no gap, overlap
     or inference, so every value but 5 silently gets the wrong band. "Earlier than 2 years ago", "before
     2 years ago", "after 2 years ago" and "until 2 years ago" are backward too, as is "before 500 BC".
2. **If my unit is a multiplier, the bounds aren't in it, though `unit` says that they are.**
   - Input: {"under 1 million", "1–5 million", "over 5 million"}, with `unit: "millions"`, and the value 3.
   - Right: (-∞, 1), [1, 5] and (5, ∞), with 3 in band 1, or a refusal, as "$ million" gets for
     "under $1 million". README.md says "Name the unit of your values and your step, and every bound, gap
     and overlap is in it".
   - Seen: (-∞, 1000000), [1000000, 5000000] and (5000000, ∞) in the unit "millions", and 3 is in band 0.
     The same goes for "5–10 lakh" in "lakh", and "10–20k" in "thousands".
3. **A unit that's written before an inequality sign is dropped, and mine is put in its place.**
   - Input: {"age in years < 5", "age in years ≥ 5"}, with `unit: "months"`, and the value 24.
   - Right: (-∞, 60) and [60, ∞), with 24 in band 0, as "age < 5 years" gives, or a refusal. NOTES.md says
     that a name is ignored, but README.md says "A number is in the unit that's written with it", and a
     two-year-old isn't 5 or over.
   - Seen: (-∞, 5) and [5, ∞) months, and 24 is in band 1. Each lists "takes months as the unit of all its
     numbers". The same goes for "1 ≤ years < 5" in months, and "weight in kg < 5" in grams. With no unit
     named, {"minutes < 30", "hours ≥ 2"} isn't refused as a mix, and has a false overlap.
4. **An endpoint that a single value wins sets no pattern.**
   - Input: {"0", "0–10", "10–20", "20–30"}, and the value 10.
   - Right: [0, 0], (0, 10], (10, 20] and (20, 30], with 10 in band 1, as "0 or less" gives. Wording gave
     0 to the lower band, and README.md's endpoint rule 4 says that ties then go the same way.
   - Seen: [0, 0], (0, 10), [10, 20) and [20, 30], and 10 is in band 2. The 0 is listed as decided by
     wording, but the 10 and the 20 by the tie-break. {"None", "0–25%", "25–50%", "50–75%"} is alike.
5. **A range is refused if its dash has a letter on both sides.**
   - Input: "US$10k–US$20k", "USD 10k–USD 20k", "Rs 5 lakh–Rs 10 lakh", "RM2k-RM4k" or "one–two years".
   - Right: [10000, 20000] for the first, and so on. Each has one reading and only parts that the package
     reads. "US$10k – US$20k", "US$10,000–US$20,000" and "$10k–$20k" are all read.
   - Seen: each is refused, the first with `"20" isn't understood there`.
6. **A range of divisors is read as a range of values.**
   - Input: "1 per 1,000–10,000" or "1 per 1,000 to 10,000", as a table of risks has.
   - Right: a refusal, as "1 per 2–3 weeks" gets. It means 0.1 to 1 per 1,000.
   - Seen: [1, 10000] in the unit "per 1,000".

### For the owner to decide
These follow README.md or NOTES.md, or nearly do, but could hurt a user. I ran each.

| Input | What happens |
|-|-|
| {"$9,999 or less", "$10,000 to $14,999"}, step 0.01, closing 1 | 9,999.50 stays in a gap. The ticket has no exception for a stated bound. It's NOTES.md's open question |
| {"under 1 year", "1 year", "2–4 years"}, in months, closing 12 | For the same reason, a child of 18 months gets no band |
| {"$0.01–$10k", "$10k–$20k"}, step 0.01 | The first starts at $10, so $5 is outside. That's listed |
| {"under $5", "at least $1 but less than $10k"} | The stated $1 becomes $1,000 |
| "100–90k", "-5 to -10k", "-500 to 1k" | 100 to 90,000; -10,000 to -5; and -500,000 to 1,000 |
| "1k–500", "1M–500,000" | They aren't turned around, and end at 500,000 and 500,000,000,000 |
| "£10–20,000" | It starts at £10, even after "under £10,000" |
| "1–5 tn" in tonnes, "under 30 mn" in minutes, "under 5k" in km, "2700–3000K" in K | Each is taken for a multiplier, and that choice isn't listed |
| "1–5 Mg", in kg | Megagrams are read as milligrams |
| {"17 max", "18 min"} | The second is exactly 18 minutes, so 30 is outside |
| "£10 plus VAT" | It's £10 or more, in the unit "£ VAT" |
| "at least 2–3 times", "20s–30s" | 4 is outside the first, and 35 the second |
| "1–2 100ml glasses", "1–5 dozen", and in days "3 days within a week" | 1 to 2,100; 1 to 5; and 3 to 7 |
