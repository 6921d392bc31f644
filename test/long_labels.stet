// Proofs show that reading ends, but not how soon. Each of these labels is a megabyte long, so work
// that grew with the square of its size would take minutes.

import bands { Bands, Number, Options }

const label_size = 1_000_000
const time_limit = 15s

// Each has a start, a part that's repeated, and an end.
const shapes: List<(Text, Text, Text)> = [
  ("", "1", ""),
  ("", "0", ""),
  ("0.", "0", "1e1000000"),
  ("1e", "9", ""),
  ("0e", "9", ""),
  ("1", ",000", ""),
  ("", "-", "5"),
  ("", "x ", "< 5"),
  ("5 <", " x", ""),
  ("5 ", "long ", "ago or earlier"),
  ("5k ", "long-", "tons under 9"),
  ("5", " ", "kg"),
  ("5 ", "x", ""),
  ("5 ", "kg ", ""),
  ("5 ", "old ", ""),
  ("5 ", "per 1 ", ""),
  ("5 ", "or more ", ""),
  ("5", "$", ""),
  ("5 Σ", "\u{301}", ""),
  ("[", "1,", "]"),
  ("[1, 2)", " x", ""),
  ("1 lb–2 kg", " per x", ""),
  ("[1 lb, 2 kg)", " of $", ""),
]

fn main() -> u8 {
  for (start, middle, end) in shapes {
    repeated = middle.repeat(label_size / middle.size)
    label = start + repeated + end
    units: List<Text?> = [none, "g", "g per " + repeated]
    for unit in units {
      began = Clock.monotonic()
      _ = Bands.read([label], Number(1), Options { unit }) catch _ {}
      took = Clock.monotonic() - began
      if took > time_limit {
        Console.print("{start}{middle}{middle}…{end} took {took}")
        return 1
      }
    }
  }

  0
}
