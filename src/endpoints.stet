// Decides which band owns each endpoint, from the wording of all the labels that meet there.

import ./band { Band, Bound, Reason }
import ./number { Number }

// What a label says about one of its endpoints. The stronger wording wins a shared one.
pub table Wording | strength: Int | is_stated: Bool {
  excluded        | 1             | true   // "under 10"
  bare            | 2             | false  // "5–10"
  implied         | 3             | false  // "up to 10"
  included        | 4             | true   // "10 or less"
}

pub data End { value: Number, wording: Wording }

// What a label says by itself, before its neighbors are looked at.
pub data Range { low: End?, high: End? }

// One of the two bands that meet at an endpoint.
pub type Side = lower | higher

// Who gets an endpoint that both sides word alike.
data Convention { owner: Side, is_from_pattern: Bool }

pub fn settle(ranges: [Range], tie_break: Side) -> List<Band> {
  // No bound moves, and one that's stated is never overridden.
  claim result.size == ranges.size
  claim every at, range in ranges {
    respects(result[at].low, range.low) and respects(result[at].high, range.high)
  }

  // Two bands that meet both keep the endpoint only if both labels insist on it.
  claim every below in result {
    every above in result {
      if below.high is some(high) and above.low is some(low) and high.value == low.value {
        if high.is_included and low.is_included { high.reason == :stated and low.reason == :stated }
      }
    }
  }

  // An endpoint where two bands meet is left to nobody only if both labels refuse it.
  claim every below in result {
    every above in result {
      if below.high is some(high) and above.low is some(low) and high.value == low.value {
        (high.reason == :stated and low.reason == :stated) or is_owned(result, low.value)
      }
    }
  }

  convention = find_convention(ranges, tie_break)
  ranges.map(range => Band {
    low: range.low.map(end => settle_end(ranges, end, :higher, convention)),
    high: range.high.map(end => settle_end(ranges, end, :lower, convention)),
  })
}

// `side` is the side of the endpoint that the end's own band lies on.
fn settle_end(ranges: [Range], end: End, side: Side, convention: Convention) -> Bound {
  value = end.value
  if end.wording.is_stated {
    return Bound { value, is_included: end.wording == :included, reason: :stated }
  }

  match contest(ranges, value) {
    :unshared => Bound { value, is_included: true, reason: :unshared }
    :won_by(owner) => Bound { value, is_included: owner == side, reason: :neighbor }
    :kept_by_both => Bound { value, is_included: false, reason: :neighbor }
    :tied => {
      reason: Reason = if convention.is_from_pattern { :pattern } else { :tie_break }
      Bound { value, is_included: convention.owner == side, reason }
    }
  }
}

// Ties follow the endpoints that wording decided, if those all went the same way.
fn find_convention(ranges: [Range], tie_break: Side) -> Convention {
  contests = ranges.filter_map(range => range.high.map(end => contest(ranges, end.value)))
  match (contests.has(:won_by(:lower)), contests.has(:won_by(:higher))) {
    (true, false) => Convention { owner: :lower, is_from_pattern: true }
    (false, true) => Convention { owner: :higher, is_from_pattern: true }
    else => Convention { owner: tie_break, is_from_pattern: false }
  }
}

type Contest = unshared | won_by(Side) | kept_by_both | tied

fn contest(ranges: [Range], value: Number) -> Contest {
  lower = strongest(ranges, value, :lower)
  higher = strongest(ranges, value, :higher)
  if lower == 0 or higher == 0 { return :unshared }
  if min(lower, higher) == Wording.included.strength { return :kept_by_both }
  if lower == higher { return :tied }
  :won_by(if lower > higher { :lower } else { :higher })
}

// Returns the strongest wording with which a label on this side ends at the value, or 0 for none.
fn strongest(ranges: [Range], value: Number, side: Side) -> Int {
  claim every range in ranges { range.strength_at(value, side) <= result }
  claim result == 0 or any range in ranges { range.strength_at(value, side) == result }

  var best = 0
  for range in ranges { best = max(best, range.strength_at(value, side)) }
  best
}

fn Range.strength_at(self, value: Number, side: Side) -> Int {
  facing = if side == :lower { @high } else { @low }
  if facing is some(end) and end.value == value { end.wording.strength } else { 0 }
}

spec fn respects(settled: Bound?, written: End?) -> Bool {
  end = written else return settled is none
  bound = settled else return false
  bound.value == end.value and match end.wording {
    :included => bound.reason == :stated and bound.is_included
    :excluded => bound.reason == :stated and not bound.is_included
    :bare | :implied => bound.reason != :stated
  }
}

spec fn is_owned(bands: [Band], value: Number) -> Bool {
  any band in bands { includes(band.low, value) or includes(band.high, value) }
}

spec fn includes(settled: Bound?, value: Number) -> Bool {
  settled is some(bound) and bound.value == value and bound.is_included
}
