// Finds the gaps and overlaps of a set of bands, and which of them hold a value.

part proofs/coverage

import ./band { Band }
import ./grid { Span, Step, is_on_step, is_within_grid, last_position, position_of, value_at }
import ./number { Number }
import ./number_line { Piece }

// A run of values between two bands that no band holds. `first` and `last` are both in it.
pub data Gap { first: Number, last: Number }

// A run of values that all of `bands` hold. `first` and `last` are both in it, and each is none if
// the run goes on forever that way.
pub data Overlap { first: Number?, last: Number?, bands: List<Int> }

pub data Coverage { gaps: List<Gap>, overlaps: List<Overlap> }

pub fn Gap.holds(self, value: Number) -> Bool { @first <= value <= @last }

pub fn Overlap.holds(self, value: Number) -> Bool {
  (@first else value) <= value <= (@last else value)
}

pub fn survey(bands: [Band], step: Step) -> Coverage {
  claim are_the_gaps(result.gaps, bands, step)
  claim are_the_overlaps(result.overlaps, bands, step)
  claim gaps_are_whole(result.gaps, step)
  claim overlaps_are_whole(result.overlaps, step)

  spans = bands.map(band => grid.span_of(band, step))
  pieces = number_line.cut(spans)
  proof no_cut_is_needless(pieces, spans)
  gaps = gaps_among(pieces, step)
  overlaps = overlaps_among(pieces, step)

  proof gaps_are_exact(gaps, pieces, spans, bands, step)
  proof overlaps_are_exact(overlaps, pieces, spans, bands, step)
  Coverage { gaps, overlaps }
}

fn gaps_among(pieces: [Piece], step: Step) -> List<Gap> {
  proved require every piece in pieces { is_within_grid(piece.span, step) }
  proved require are_distinct(pieces)

  claim gaps_match(result, pieces, step)
  claim gaps_are_whole(result, step)

  unheld = pieces.filter(piece => piece.holders.is_empty())
  prove every later in 0..unheld.size {
    every earlier in 0..later { unheld[earlier].span.stop < unheld[later].span.start }
  }

  unheld.map(piece => gap_over(piece, step))
}

fn overlaps_among(pieces: [Piece], step: Step) -> List<Overlap> {
  proved require every piece in pieces { is_within_grid(piece.span, step) }
  proved require are_distinct(pieces)

  claim overlaps_match(result, pieces, step)
  claim overlaps_are_whole(result, step)

  contested = pieces.filter(piece => piece.holders.size > 1)
  overlaps = contested.map(piece => overlap_over(piece, step))

  // Without this the search is so long that an importer's `stet prove` gives up.
  proof overlaps_keep_order(overlaps, contested, step)
  overlaps
}

fn gap_over(piece: Piece, step: Step) -> Gap {
  proved require is_within_grid(piece.span, step)

  claim result.first.units == piece.span.start * step.units
  claim result.last.units + step.units == piece.span.stop * step.units
  claim every value: Number {
    if is_on_step(value, step) {
      result.holds(value) == piece.span.has(position_of(value, step))
    }
  }

  Span { start, stop } = piece.span
  Gap { first: value_at(start, step), last: value_at(stop - 1, step) }
}

fn overlap_over(piece: Piece, step: Step) -> Overlap {
  proved require is_within_grid(piece.span, step)

  claim result.bands == piece.holders
  claim has_ends_of(result, piece, step)
  claim every value: Number {
    if is_on_step(value, step) {
      result.holds(value) == piece.span.has(position_of(value, step))
    }
  }

  Span { start, stop } = piece.span
  Overlap {
    first: if start > -last_position(step) { value_at(start, step) } else { none },
    last: if stop <= last_position(step) { value_at(stop - 1, step) } else { none },
    bands: piece.holders,
  }
}

// Returns the index of each band that holds no multiple of the step.
pub fn find_empty(bands: [Band], step: Step) -> List<Int> {
  claim are_the_empty_bands(result, bands, step)

  var empty = List<Int>()
  for at, band in bands {
    if is_empty(band, step) { empty.push(at) }
  }

  empty
}

fn is_empty(band: Band, step: Step) -> Bool {
  claim result == holds_nothing(band, step)

  span = grid.span_of(band, step)
  prove span.is_empty() or band.holds(value_at(span.start, step))
  span.is_empty()
}

// Returns the index of each band that holds the value.
pub fn find_holders(bands: [Band], value: Number) -> List<Int> {
  claim are_the_holders(result, bands, value)

  var holders = List<Int>()
  for at, band in bands {
    if band.holds(value) { holders.push(at) }
  }

  holders
}

// The list has every band that holds the value and no other, in order and without repeats.
pub spec fn are_the_holders(holders: [Int], bands: [Band], value: Number) -> Bool {
  (every at in holders { 0 <= at < bands.size and bands[at].holds(value) })
    and (every at, band in bands {
      if band.holds(value) { holders.has(at) }
    })
    and every at in 1..holders.size { holders[at - 1] < holders[at] }
}

// A value that the step allows is in a listed gap exactly when it falls between the bands.
pub spec fn are_the_gaps(gaps: [Gap], bands: [Band], step: Step) -> Bool {
  every value: Number {
    if is_on_step(value, step) {
      gaps.any(gap => gap.holds(value)) == falls_between(bands, step, value)
    }
  }
}

// No band holds the value, though the bands hold an allowed value on each side of it.
pub spec fn falls_between(bands: [Band], step: Step, value: Number) -> Bool {
  not is_held_on_step(bands, step, value)
    and (any lower: Number { lower < value and is_held_on_step(bands, step, lower) })
    and any higher: Number { value < higher and is_held_on_step(bands, step, higher) }
}

pub spec fn is_held_on_step(bands: [Band], step: Step, value: Number) -> Bool {
  is_on_step(value, step) and any band in bands { band.holds(value) }
}

// A value that the step allows is in a listed overlap exactly when two bands hold it, and that
// overlap names all the bands that do.
pub spec fn are_the_overlaps(overlaps: [Overlap], bands: [Band], step: Step) -> Bool {
  every value: Number {
    if is_on_step(value, step) {
      overlaps.any(overlap => overlap.holds(value)) == is_held_twice(bands, value)
        and every overlap in overlaps {
          if overlap.holds(value) { are_the_holders(overlap.bands, bands, value) }
        }
    }
  }
}

pub spec fn is_held_twice(bands: [Band], value: Number) -> Bool {
  any second in 0..bands.size {
    any first in 0..second { bands[first].holds(value) and bands[second].holds(value) }
  }
}

// Each gap holds something and ends on the step. They're in order, and no two touch, so none is
// repeated or split.
pub spec fn gaps_are_whole(gaps: [Gap], step: Step) -> Bool {
  (every gap in gaps { is_run(gap.first, gap.last, step) }) and every later in 0..gaps.size {
    every earlier in 0..later {
      gaps[earlier].last.units + step.units < gaps[later].first.units
    }
  }
}

// The same goes for overlaps, except that two may touch if they're of different bands.
pub spec fn overlaps_are_whole(overlaps: [Overlap], step: Step) -> Bool {
  (every overlap in overlaps { is_run(overlap.first, overlap.last, step) })
    and every later in 0..overlaps.size {
      every earlier in 0..later { comes_before(overlaps[earlier], overlaps[later], step) }
    }
}

spec fn is_run(first: Number?, last: Number?, step: Step) -> Bool {
  (if first is some(start) { is_on_step(start, step) })
    and (if last is some(end) { is_on_step(end, step) })
    and if first is some(start) and last is some(end) { start <= end }
}

spec fn comes_before(earlier: Overlap, later: Overlap, step: Step) -> Bool {
  earlier.last is some(end)
    and later.first is some(start)
    and end < start
    and (end.units + step.units < start.units or earlier.bands != later.bands)
}

// The list has every band that holds no allowed value and no other, in order and without repeats.
pub spec fn are_the_empty_bands(empty: [Int], bands: [Band], step: Step) -> Bool {
  (every at in empty { 0 <= at < bands.size })
    and (every at, band in bands { empty.has(at) == holds_nothing(band, step) })
    and every at in 1..empty.size { empty[at - 1] < empty[at] }
}

pub spec fn holds_nothing(band: Band, step: Step) -> Bool {
  every value: Number { not (is_on_step(value, step) and band.holds(value)) }
}
