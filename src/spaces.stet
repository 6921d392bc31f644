// Closes the narrow spaces between bands. A space is a run of numbers that no band holds, with a
// band on each side. Unlike a gap, it doesn't depend on the step.

import ./band { Band, Bound }
import ./number { Number }

pub type Width = Number where it.units > 0

// Stretches each band over the space above it, if that's no wider than `widest`.
pub fn close(bands: [Band], widest: Width?) -> List<Band> {
  claim result.size == bands.size

  limit = widest else return bands
  bands.map(band => Band { ..band, high: stretched_end(band, bands, limit) else band.high })
}

// Returns none if the band stays as it is.
fn stretched_end(band: Band, bands: [Band], widest: Width) -> Bound? {
  end = try band.high

  // A stated bound is never overridden. An end that's left out is another band's, so that band lies
  // between this one and any space.
  if end.reason == :stated or not end.is_included { return none }

  next = try next_start(bands, end.value)

  // A width that overflows is more than any Number.
  width = try next.value.units.checked_sub(end.value.units)
  if width > widest.units { return none }
  Bound { value: next.value, is_included: not next.is_included, reason: :stretched }
}

// Returns the lower bound that ends the space above an edge, or none if there's no space there.
fn next_start(bands: [Band], edge: Number) -> Bound? {
  var nearest: Bound? = none
  for band in bands {
    if band.high is some(high) and high.value <= edge { continue }

    low = try band.low
    if low.value <= edge { return none }
    if nearest is some(other) and not starts_by(low, other) { continue }
    nearest = low
  }

  nearest
}

fn starts_by(low: Bound, other: Bound) -> Bool {
  low.value < other.value or (low.value == other.value and low.is_included)
}
