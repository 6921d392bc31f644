import ./band { Bound }

fn bound(value: Int) -> Bound {
  Bound { value: Number(value), is_included: true, reason: :stated }
}

fn closed(low: Int?, high: Int?) -> Band { Band { low: low.map(bound), high: high.map(bound) } }

fn gaps_at(step: Str) -> List<Text> {
  found = survey([closed(18, 24), closed(25, 34)], Number.parse(step))
  found.gaps.map(gap => "{gap.first} to {gap.last}")
}

test gaps_at {
  "1"    => []
  "5"    => []
  "0.5"  => ["24.5 to 24.5"]
  "0.3"  => ["24.3 to 24.9"]
  "0.01" => ["24.01 to 24.99"]
}

test "an overlap names all its bands, and may go on forever" {
  found = survey([closed(90, none), closed(80, none), closed(70, none)], Number(1))
  expect found.overlaps == [
    Overlap { first: Number(80), last: Number(89), bands: [1, 2] },
    Overlap { first: Number(90), last: none, bands: [0, 1, 2] },
  ]
}

test "bands that share no allowed value don't overlap" {
  bands = [closed(0, 12), closed(11, 20)]
  expect survey(bands, Number(1)).overlaps.size == 1
  expect survey(bands, Number(5)).overlaps.is_empty()
}

test "a band that the step jumps over is empty, and doesn't split the gap around it" {
  bands = [closed(none, 0), closed(11, 14), closed(25, none)]
  expect find_empty(bands, Number(5)) == [1]
  expect survey(bands, Number(5)).gaps == [Gap { first: Number(5), last: Number(20) }]
}

test "an overlap may have no start, and ends on the step" {
  found = survey([closed(none, 7), closed(none, 12)], Number(5))
  expect found.overlaps == [Overlap { first: none, last: Number(5), bands: [0, 1] }]
}
