# bands
A Stet package that reads labels such as `under 18`, `18–24`, `25 to <40` and `65+` as one set of
bands. It gives you a classifier for exact numbers, and lists every gap, overlap and inferred choice.

Add it to your project with `stet add PATH/TO/THIS/FOLDER local/bands`.

```stet
import local/bands { Bands, Number }

fn main() {
  // Values are multiples of the step. For cents, it would be Number.parse("0.01").
  ages = Bands.read(["under 18", "18–24", "25 to <40", "65+"], step: Number(1))

  for gap in ages.gaps { Console.print("no band has {gap.first} to {gap.last}") }
  for overlap in ages.overlaps { Console.print("bands {overlap.bands} overlap") }
  for made in ages.inferences { Console.print("{ages.labels[made.band]} {made.choice}") }

  Console.print(match ages.classify(Number(24)) {
    :band(at) => "24 is in {ages.labels[at]}"
    :overlap(owners) => "24 is in each of the bands {owners}"
    :gap | :outside => "24 is in no band"
    :off_step => "24 isn't a multiple of the step"
  })
}
```
```text
no band has 40 to 64
18–24 includes 18, because of how the labels that meet there are worded
18–24 includes 24, because no other label meets it there
25 to <40 includes 25, because no other label meets it there
24 is in 18–24
```
demo/main.stet is a longer example, which checks a rate card.

## What you get
Labels may come in any order, and a band is named by the index of its label. `Bands.read` fails with
a `LabelError` if it can't understand one, so leave out answers such as "Prefer not to say". It
doesn't fail for a gap or an overlap.

| On `Bands` | |
|-|-|
| `classify(value)` | The one band that holds the value, or why there isn't one |
| `bands` | Each band's bounds, whether it includes them, and why. One prints as `[25, 40)` |
| `unit` | The unit that the labels share, if any |
| `inferences` | Each choice that was made about an endpoint, a multiplier or a unit |
| `gaps` | The runs of values between bands. What's beyond all the bands is `:outside`, not a gap |
| `overlaps` | The runs of values that several bands hold, and which bands those are |
| `empty_bands` | The bands that hold no multiple of the step |
| `is_seamless()` | Whether those last three lists are all empty |

A `Number` has up to 20 digits before the point and 18 after, so every Int and Decimal fits. Make one
with `Number(5)`, `Number.from_decimal(price)` or `Number.parse("2.5")`, and go back with `to_int()`
or `to_decimal<Usd>()`. None of those rounds. A step has to be above zero, so check one that comes
from outside with `Step.of(number)`.

`Bands.read` also takes `Options`:

| Option | Default | Change it |
|-|-|-|
| `tie_break` | `:higher` | to `:lower`, to give 20 to the first of `10–20` and `20–30` when no label decides |
| `decimal_mark` | `:point` | to `:comma`, for `1.000–2.499,99`. With `:point`, `1.000` is one |
| `letters` | `:inferred` | to `:units` if `3000K` is kelvins, or to `:multipliers` if a plain `5m` is millions |

## Labels that it reads
| Kind | Examples |
|-|-|
| Ends left to inference | `18–24`, `between 18 and 24`, `-10 to -5`, `100–90`, `up to 5`, `from 5` |
| Stated as included | `65+`, `at least 65`, `≥ 65`, `5 or fewer`, `not over 5`, `1–5 inclusive`, `3`, `none` |
| Stated as excluded | `under 18`, `<18`, `more than 65`, `exceeding 65`, `less than a year` |
| Two bounds | `25 to <40`, `over 10 but not over 20`, `18 ≤ age < 25`, `[10, 20)`, `(-inf, 0]` |
| Multipliers | `10–20k`, `750k–1.5M`, `1 to 2 billion`, `₹5–10 lakh` |
| Units | `$10–20 a day`, `10–20%`, `18-24 years old`, `3 or more times a week` |

The words have to be English. It refuses fractions, times of day, a name beside the range as in
`A: 90–100`, and a mix of units, which it never converts.

## Who owns an endpoint
1. A bound that's stated stands, even if that leaves a gap or an overlap.
2. An end that no other label meets is included. So `18–24` and `25–34` leave no gap for a step of 1,
   and leave 24.1 to 24.9 for a step of 0.1.
3. Where labels meet, their wording decides. `10–20` takes 10 from `under 10`, and leaves it to
   `10 or less` or `up to 10`.
4. Where they're worded alike, the endpoint goes the way that all those under rule 3 went. So
   beside `over 20`, both `0–10` and `10–20` keep their upper ends.
5. If there are none of those, or they went both ways, `tie_break` decides.

Ranges that share more than an endpoint are left as an overlap.

## What's proved
Once the labels have been read into numbers and wordings, these are proved for every set and step:
- Settling endpoints moves no bound, and never overrides a stated one.
- Where two bands meet, they don't both keep the endpoint, and some band does, unless both ends are
  stated.
- Every end that isn't stated is in `inferences`.
- `classify` gives a multiple of the step to a band exactly when that band alone holds it. If several
  do, it names them all.
- A multiple of the step is in a listed overlap exactly when two bands hold it. It's in a listed gap
  exactly when no band holds it, and the bands hold multiples on both sides of it.

Reading the labels is only tested. That covers their words and numbers, multipliers and units, and
listing the choices about those. Also only tested are which neighbor gets an endpoint (rules 2 to 5),
`empty_bands`, the order of the lists, and converting Numbers.

Classifying looks at every band, and reading compares every pair of labels. With 10 labels, a value
takes about 20 ns. Reading 1,000 labels takes about 10 ms, and 10,000 take about a second.
