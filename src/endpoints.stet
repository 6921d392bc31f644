// Decides which band owns each endpoint, from the wording of all the labels that meet there.

import ./band { Band, Bound, Reason }
import ./number { Number }

// What a label says about one of its endpoints. The stronger wording wins a shared one.
pub table Wording | strength: Int | is_stated: Bool {
  excluded        | 1             | true   // "under 10"
  bare            | 2             | false  // "5–10"
  implied         | 3             | false  // "up to 10"
  included        | 4             | true   // "10 or less"
}

pub data End { value: Number, wording: Wording }

// What a label says by itself, before its neighbors are looked at.
pub data Range { low: End?, high: End? }

// One of the two bands that meet at an endpoint.
pub type Side = lower | higher

// Who gets an endpoint that both sides word alike.
data Convention { owner: Side, is_from_pattern: Bool }

pub fn settle(ranges: [Range], tie_break: Side) -> List<Band> {
  // No bound moves, and one that's stated is never overridden.
  claim result.size == ranges.size
  claim every at, range in ranges {
    respects(result[at].low, range.low) and respects(result[at].high, range.high)
  }

  // Every other end goes where the README's rules put it, and gives that rule as its reason.
  claim every band in result {
    follows_rules(band.low, ranges, :higher, tie_break)
      and follows_rules(band.high, ranges, :lower, tie_break)
  }

  // Inference only ever takes an endpoint from a band so that a band across it can have it.
  claim every band in result {
    (if band.low is some(low) and low.reason != :stated and not low.is_included {
      any below in result { includes(below.high, low.value) }
    })
      and if band.high is some(high) and high.reason != :stated and not high.is_included {
        any above in result { includes(above.low, high.value) }
      }
  }

  // Two bands that meet both keep the endpoint only if both labels insist on it.
  claim every below in result {
    every above in result {
      if below.high is some(high) and above.low is some(low) and high.value == low.value {
        if high.is_included and low.is_included { high.reason == :stated and low.reason == :stated }
      }
    }
  }

  // An endpoint where two bands meet is left to nobody only if both labels refuse it.
  claim every below in result {
    every above in result {
      if below.high is some(high) and above.low is some(low) and high.value == low.value {
        (high.reason == :stated and low.reason == :stated) or is_owned(result, low.value)
      }
    }
  }

  convention = find_convention(ranges, tie_break)
  ranges.map(range => Band {
    low: range.low.map(end => settle_end(ranges, end, :higher, convention)),
    high: range.high.map(end => settle_end(ranges, end, :lower, convention)),
  })
}

// `side` is the side of the endpoint that the end's own band lies on.
fn settle_end(ranges: [Range], end: End, side: Side, convention: Convention) -> Bound {
  value = end.value
  if end.wording.is_stated {
    return Bound { value, is_included: end.wording == :included, reason: :stated }
  }

  match contest(ranges, value) {
    :unshared => Bound { value, is_included: true, reason: :unshared }
    :won_by(owner) => Bound { value, is_included: owner == side, reason: :neighbor }
    :kept_by_both => Bound { value, is_included: false, reason: :neighbor }
    :tied => {
      reason: Reason = if convention.is_from_pattern { :pattern } else { :tie_break }
      Bound { value, is_included: convention.owner == side, reason }
    }
  }
}

// Ties follow the endpoints that wording decided, if those all went the same way.
fn find_convention(ranges: [Range], tie_break: Side) -> Convention {
  claim result.is_from_pattern == (wins_any(ranges, :lower) != wins_any(ranges, :higher))
  claim if result.is_from_pattern {
    wins_any(ranges, result.owner)
  } else {
    result.owner == tie_break
  }

  contests = ranges.filter_map(range => range.high.map(end => contest(ranges, end.value)))
  match (contests.has(:won_by(:lower)), contests.has(:won_by(:higher))) {
    (true, false) => Convention { owner: :lower, is_from_pattern: true }
    (false, true) => Convention { owner: :higher, is_from_pattern: true }
    else => Convention { owner: tie_break, is_from_pattern: false }
  }
}

type Contest = unshared | won_by(Side) | kept_by_both | tied

fn contest(ranges: [Range], value: Number) -> Contest {
  lower = strongest(ranges, value, :lower)
  higher = strongest(ranges, value, :higher)
  if lower == 0 or higher == 0 { return :unshared }
  if min(lower, higher) == Wording.included.strength { return :kept_by_both }
  if lower == higher { return :tied }
  :won_by(if lower > higher { :lower } else { :higher })
}

// Returns the strongest wording with which a label on this side ends at the value, or 0 for none.
fn strongest(ranges: [Range], value: Number, side: Side) -> Int {
  claim every range in ranges { range.strength_at(value, side) <= result }
  claim result == 0 or any range in ranges { range.strength_at(value, side) == result }
  claim result == firmness(ranges, value, side)

  var best = 0
  for range in ranges { best = max(best, range.strength_at(value, side)) }
  best
}

fn Range.strength_at(self, value: Number, side: Side) -> Int {
  facing = if side == :lower { @high } else { @low }
  if facing is some(end) and end.value == value { end.wording.strength } else { 0 }
}

spec fn respects(settled: Bound?, written: End?) -> Bool {
  end = written else return settled is none
  bound = settled else return false
  bound.value == end.value and match end.wording {
    :included => bound.reason == :stated and bound.is_included
    :excluded => bound.reason == :stated and not bound.is_included
    :bare | :implied => bound.reason != :stated
  }
}

spec fn is_owned(bands: [Band], value: Number) -> Bool {
  any band in bands { includes(band.low, value) or includes(band.high, value) }
}

spec fn includes(settled: Bound?, value: Number) -> Bool {
  settled is some(bound) and bound.value == value and bound.is_included
}

// The README's rules 2 to 5, for an end whose band lies on this side of it. These share nothing
// with the code above, so that one slip can't change both.
spec fn follows_rules(settled: Bound?, ranges: [Range], side: Side, tie_break: Side) -> Bool {
  Bound { value, is_included, reason } = settled else return true
  if reason == :stated { return true }

  rival = across(side)
  if not meets(ranges, value, rival) { return is_included and reason == :unshared }
  if wins(ranges, value, side) { return is_included and reason == :neighbor }
  if wins(ranges, value, rival) or insists(ranges, value, rival) {
    return not is_included and reason == :neighbor
  }

  if wins_any(ranges, side) != wins_any(ranges, rival) {
    is_included == wins_any(ranges, side) and reason == :pattern
  } else {
    is_included == (tie_break == side) and reason == :tie_break
  }
}

spec fn across(side: Side) -> Side {
  if side == :lower { :higher } else { :lower }
}

// Whether a label on this side of the value ends there, with this wording.
spec fn says(ranges: [Range], value: Number, side: Side, wording: Wording) -> Bool {
  match side {
    :lower => any range in ranges { range.high == End { value, wording } }
    :higher => any range in ranges { range.low == End { value, wording } }
  }
}

spec fn insists(ranges: [Range], value: Number, side: Side) -> Bool {
  says(ranges, value, side, :included)
}

// How firmly the labels on this side ask for the value. It's 0 if none of them ends there.
spec fn firmness(ranges: [Range], value: Number, side: Side) -> Int {
  if says(ranges, value, side, :included) { return 4 }
  if says(ranges, value, side, :implied) { return 3 }
  if says(ranges, value, side, :bare) { return 2 }
  if says(ranges, value, side, :excluded) { 1 } else { 0 }
}

spec fn meets(ranges: [Range], value: Number, side: Side) -> Bool {
  firmness(ranges, value, side) > 0
}

spec fn wins(ranges: [Range], value: Number, side: Side) -> Bool {
  firmness(ranges, value, side) > firmness(ranges, value, across(side)) > 0
}

spec fn wins_any(ranges: [Range], side: Side) -> Bool {
  any range in ranges { range.high is some(end) and wins(ranges, end.value, side) }
}
