// Units whose first letter could pass for a multiplier, as that of "M.P.H." could.

import bands { Options }
import ./outcomes { expect_refused, outcome }

test "the first letter of a dotted or hyphenated unit isn't taken for a multiplier" {
  expect_refused(each("20–30 M.P.H.", "30–50 k.p.h.", "30k.p.h.", "1–5 K-cups"))
  expect_refused("5–10 M.T.", options: Options { unit: "tonnes" })
}

test "a letter is read if it's a unit, or isn't joined to one" {
  expect outcome(["20–30 M.P.H."], Options { letters: :units }) == "[20, 30]"
  expect outcome(["20–30 m.p.h."]) == "[20, 30]"
  expect outcome(["10K-plus"]) == "[10000, ∞)"
  expect outcome(["10k-under 20k"]) == "[10000, 20000)"
  expect outcome(["$10k p.a."]) == "[10000, 10000]"
}
