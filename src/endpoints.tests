fn end(value: Int, wording: Wording = :bare) -> End { End { value: Number(value), wording } }

fn below(value: Int, wording: Wording) -> Range { Range { low: none, high: end(value, wording) } }

fn above(value: Int, wording: Wording) -> Range { Range { low: end(value, wording), high: none } }

fn bare(low: Int, high: Int) -> Range { Range { low: end(low), high: end(high) } }

fn settled(ranges: [Range], tie_break: Side = :higher) -> Text {
  settle(ranges, tie_break).map(band => band.text()).join(" ")
}

test "a range keeps the ends that nobody shares" {
  expect settled([bare(18, 24), bare(25, 34)]) == "[18, 24] [25, 34]"
}

fn meeting(lower: Wording, higher: Wording) -> Text { settled([below(5, lower), above(5, higher)]) }

test meeting {
  :excluded, :excluded => "(-∞, 5) (5, ∞)"
  :excluded, :bare     => "(-∞, 5) [5, ∞)"
  :bare, :excluded     => "(-∞, 5] (5, ∞)"
  :bare, :included     => "(-∞, 5) [5, ∞)"
  :implied, :bare      => "(-∞, 5] (5, ∞)"
  :implied, :implied   => "(-∞, 5) [5, ∞)"
  :implied, :included  => "(-∞, 5) [5, ∞)"
  :included, :bare     => "(-∞, 5] (5, ∞)"
  :included, :included => "(-∞, 5] [5, ∞)"
}

test "a tie follows the endpoints that wording decided" {
  tie_break = each(Side.all)
  downward = [bare(0, 10), bare(10, 20), above(20, :excluded)]
  upward = [below(0, :excluded), bare(0, 10), bare(10, 20)]
  expect settled(downward, tie_break) == "[0, 10] (10, 20] (20, ∞)"
  expect settled(upward, tie_break) == "(-∞, 0) [0, 10) [10, 20]"
  expect settle(downward, tie_break)[0].high?.reason == :pattern
}

test "with no pattern, the tie-break decides" {
  ranges = [bare(10, 20), bare(0, 10)]
  expect settled(ranges, :higher) == "[10, 20] [0, 10)"
  expect settled(ranges, :lower) == "(10, 20] [0, 10]"
}

test "endpoints that go both ways are no pattern" {
  ranges = [below(0, :excluded), bare(0, 10), bare(10, 20), above(20, :excluded)]
  expect settled(ranges) == "(-∞, 0) [0, 10) [10, 20] (20, ∞)"
  expect settle(ranges, :higher)[1].high?.reason == :tie_break
}

test "a single value is taken from the ranges on both sides of it" {
  zero = Range { low: end(0, :included), high: end(0, :included) }
  expect settled([bare(-5, 0), zero, bare(0, 5)]) == "[-5, 0) [0, 0] (0, 5]"
}
