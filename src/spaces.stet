// Closes the narrow spaces between bands. A space is a run of numbers that no band holds, with a
// band on each side. Unlike a gap, it doesn't depend on the step.

import ./band { Band, Bound }
import ./number { Number }

pub type Width = Number where it.units > 0

// Stretches each band over the space above it, if that's no wider than `widest`.
pub fn close(bands: [Band], widest: Width?) -> List<Band> {
  claim result.size == bands.size
  claim if widest is none { result == bands }

  // Only an upper end that isn't stated ever moves.
  claim every at, band in bands {
    result[at].low == band.low
      and (result[at].high == band.high
        or (band.high is some(end) and end.reason != :stated and result[at].high is not none))
  }

  // As a `proved require`, this condition would make an importer prove the package's claims again.
  claim if are_ascending(bands) {
    every at, band in bands { is_closed_as(band, result[at], bands, widest) }
  }

  limit = widest else return bands
  bands.map(band => Band { ..band, high: stretched_end(band, bands, limit) else band.high })
}

// Returns none if the band stays as it is.
fn stretched_end(band: Band, bands: [Band], widest: Width) -> Bound? {
  claim if are_ascending(bands) {
    is_closed_as(band, Band { ..band, high: result else band.high }, bands, widest)
  }

  end = try band.high

  // A stated bound is never overridden. An end that's left out is another band's, so that band lies
  // between this one and any space.
  if end.reason == :stated or not end.is_included { return none }

  next = try next_start(bands, end.value)

  // A width that overflows is more than any Number.
  width = try next.value.units.checked_sub(end.value.units)
  if width > widest.units { return none }
  Bound { value: next.value, is_included: not next.is_included, reason: :stretched }
}

// Returns the lower bound that ends the space above an edge, or none if there's no space there.
fn next_start(bands: [Band], edge: Number) -> Bound? {
  claim if are_ascending(bands) {
    every top: Number { is_space(bands, edge, top) == (result?.value == top) }
  }

  claim if are_ascending(bands) and result is some(low) {
    low.is_included == is_held(bands, low.value)
  }

  var nearest: Bound? = none
  for at, band in bands {
    invariant if nearest is some(low) {
      edge < low.value and any done in bands[..at] { done.low == low }
    }

    invariant every done in bands[..at] {
      (done.high is some(high) and high.value <= edge)
        or (done.low is some(low)
          and nearest is some(best)
          and best.value <= low.value
          and (best.value < low.value or best.is_included or not low.is_included))
    }

    if band.high is some(high) and high.value <= edge { continue }

    low = try band.low
    if low.value <= edge { return none }
    if nearest is some(other) and not starts_by(low, other) { continue }
    nearest = low
  }

  nearest
}

fn starts_by(low: Bound, other: Bound) -> Bool {
  low.value < other.value or (low.value == other.value and low.is_included)
}

// A band loses no value, and gains only those just above it that no band held.
pub proof fn only_unheld_values_move(bands: [Band], closed: [Band], widest: Width?, value: Number) {
  require closed.size == bands.size, are_ascending(bands)
  require every at, band in bands { is_closed_as(band, closed[at], bands, widest) }

  claim every at, band in bands {
    closed[at].holds(value) == band.holds(value)
      or (not is_held(bands, value)
        and band.high is some(end)
        and widest is some(limit)
        and 0 < value.units - end.value.units <= limit.units)
  }
}

// A band changes exactly when a space that it may close lies above it. It then ends at the top of
// that space, which it takes unless another band holds it.
pub spec fn is_closed_as(before: Band, after: Band, bands: [Band], widest: Width?) -> Bool {
  after.low == before.low
    and if after == before {
      every top: Number { not may_close(before, top, bands, widest) }
    } else {
      after.high is some(end)
        and may_close(before, end.value, bands, widest)
        and end.is_included != is_held(bands, end.value)
        and end.reason == :stretched
    }
}

spec fn may_close(band: Band, top: Number, bands: [Band], widest: Width?) -> Bool {
  (some(end), some(limit)) = (band.high, widest) else return false
  end.is_included
    and end.reason != :stated
    and is_space(bands, end.value, top)
    and top.units - end.value.units <= limit.units
}

// A band starts at the top, and none has any part between the two edges.
spec fn is_space(bands: [Band], bottom: Number, top: Number) -> Bool {
  bottom < top and (any band in bands { band.low?.value == top }) and every band in bands {
    (band.high is some(high) and high.value <= bottom)
      or (band.low is some(low) and top <= low.value)
  }
}

pub spec fn is_held(bands: [Band], value: Number) -> Bool {
  any band in bands { band.holds(value) }
}

// Each band runs upward, or is a single value that it holds.
pub spec fn are_ascending(bands: [Band]) -> Bool {
  every band in bands {
    if band.low is some(low) and band.high is some(high) {
      low.value < high.value or (low.value == high.value and low.is_included and high.is_included)
    }
  }
}
