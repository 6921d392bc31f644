import ./band { Bound }

fn positions(low: Str, high: Str, is_included: Bool, step: Str) -> (i128, i128) {
  band = Band {
    low: Bound { value: Number.parse(low), is_included, reason: :stated },
    high: Bound { value: Number.parse(high), is_included, reason: :stated },
  }

  span = span_of(band, Number.parse(step))
  (span.start, span.stop)
}

test positions {
  "18", "24", true, "1"      => (18, 25)
  "18", "24", false, "1"     => (19, 24)
  "18", "24", false, "0.1"   => (181, 240)
  "18", "24", true, "5"      => (4, 5)
  "-2.5", "-0.5", true, "1"  => (-2, 0)
  "-2.5", "-0.5", false, "1" => (-2, 0)
  "0.2", "0.8", true, "1"    => (1, 1)
}

expect value_at(-3, Number(5)) == Number(-15)
expect is_on_step(Number(-15), Number(5)) and not is_on_step(Number(-14), Number(5))
