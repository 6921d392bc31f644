// Units whose first letter could pass for a multiplier, as that of "M.P.H." could.

import bands { Letters, Options }
import ./outcomes { complaint, expect_refused, outcome }

test "the first letter of a dotted or hyphenated unit isn't taken for a multiplier" {
  expect_refused(each("20–30 M.P.H.", "30–50 k.p.h.", "30k.p.h.", "1–5 K-cups"))
  expect_refused("5–10 M.T.", options: Options { unit: "tonnes" })
}

expect complaint(["1–5 K-cups"]) == `"K" may be a multiplier or a unit`

test "a letter is read if it's a unit, or isn't joined to one" {
  expect outcome(["20–30 M.P.H."], Options { letters: :units }) == "[20, 30]"
  expect outcome(["20–30 m.p.h."]) == "[20, 30]"
  expect outcome(["10K-plus"]) == "[10000, ∞)"
  expect outcome(["10k-under 20k"]) == "[10000, 20000)"
  expect outcome(["$10k p.a."]) == "[10000, 10000]"
}

// Each has a label, and its band in the unit that takes the place of the underscore.
const shapes: List<(Text, Text)> = [
  ("2–3_", "[2, 3]"),
  ("2 _ to 3", "[2, 3]"),
  ("over 2 _", "(2, ∞)"),
  ("2 or more _", "[2, ∞)"),
  ("2-3-_", "[2, 3]"),
  ("[2, 3) _", "[2, 3)"),
]

test "a unit that starts with a joined letter never changes its number" {
  (letter, letters) = (each("k", "K", "M", "m", "mm", "b", "B", "t", "T"), each(Letters.all))
  (options, has_money) = (Options { letters }, each(false, true))
  is_multiplier =
    letters == :multipliers or (letters == :inferred and (has_money or letter is "k" | "K" | "M"))
  for tail in [".P.H.", "-cups", "–cups", "‑Cups a day", "．p", "-per-day"] {
    for (shape, band) in shapes {
      label = shape.replace("_", letter + tail + if has_money { " per $" } else { "" })
      if is_multiplier {
        expect_refused(label, ["0", "5–9"], options)
      } else {
        expect (label, outcome([label], options)) == (label, band)
      }
    }
  }
}

test "a multiplier is applied if it's a word, or isn't joined to a word of the unit" {
  label = each(
    "2k+ cups",
    "2k cups+",
    "2k. cups or more",
    "2k-plus cups",
    "2k-plus-cups",
    "2k-or-more-cups",
    "2k old-timers+",
    "2k part-timers+",
    "2k./year+",
    "2 thousand-cups+",
    "0.002 mn.cups+",
  )
  expect outcome([label]) == "[2000, ∞)"
}

test "a joined letter isn't blamed on a label that it only makes doubtful" {
  expect_refused("20–30 M.P.H.", ["under 20 m.p.h."])
  expect_refused("5–9 K-cups", ["1–5 mil"])
}
