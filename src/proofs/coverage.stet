// Carries what's proved about positions and pieces over to values and bands.

part of coverage

spec fn spans_match(spans: [Span], bands: [Band], step: Step) -> Bool {
  spans.size == bands.size and every at, span in spans {
    is_within_grid(span, step) and every value: Number {
      if is_on_step(value, step) { bands[at].holds(value) == span.has(position_of(value, step)) }
    }
  }
}

spec fn gaps_match(gaps: [Gap], pieces: [Piece], step: Step) -> Bool {
  every value: Number {
    if is_on_step(value, step) {
      gaps.any(gap => gap.holds(value)) == any piece in pieces {
        piece.holders.is_empty() and piece.span.has(position_of(value, step))
      }
    }
  }
}

spec fn overlaps_match(overlaps: [Overlap], pieces: [Piece], step: Step) -> Bool {
  (every overlap in overlaps {
    any piece in pieces { piece.holders.size > 1 and stands_for(overlap, piece, step) }
  })
    and every piece in pieces {
      if piece.holders.size > 1 {
        any overlap in overlaps { stands_for(overlap, piece, step) }
      }
    }
}

spec fn stands_for(overlap: Overlap, piece: Piece, step: Step) -> Bool {
  overlap.bands == piece.holders and every value: Number {
    if is_on_step(value, step) {
      overlap.holds(value) == piece.span.has(position_of(value, step))
    }
  }
}

proof fn gaps_are_exact(gaps: [Gap], pieces: [Piece], spans: [Span], bands: [Band], step: Step) {
  require spans_match(spans, bands, step), number_line.is_cut_of(pieces, spans)
  require gaps_match(gaps, pieces, step)

  claim are_the_gaps(gaps, bands, step)

  prove every value: Number {
    if is_on_step(value, step) {
      gaps.any(gap => gap.holds(value)) == falls_between(bands, step, value)
    }
  } by {
    position = position_of(value, step)
    prove is_held_on_step(bands, step, value) == any span in spans { span.has(position) }
    prove gaps.any(gap => gap.holds(value))
      == (number_line.is_enclosed(spans, position) and not any span in spans { span.has(position) })
    enclosed_is_between(spans, bands, step, value)
  }
}

proof fn enclosed_is_between(spans: [Span], bands: [Band], step: Step, value: Number) {
  require spans_match(spans, bands, step), is_on_step(value, step)

  claim if not is_held_on_step(bands, step, value) {
    number_line.is_enclosed(spans, position_of(value, step)) == falls_between(bands, step, value)
  }

  position = position_of(value, step)
  if spans.first_where(span => not span.is_empty() and span.start <= position) is some(below) {
    lower = value_at(below.start, step)
    prove is_held_on_step(bands, step, lower)
    held_value_is_witness(bands, step, value, lower)
  }

  if spans.first_where(span => not span.is_empty() and position < span.stop) is some(above) {
    higher = value_at(above.stop - 1, step)
    prove is_held_on_step(bands, step, higher)
    held_value_is_witness(bands, step, value, higher)
  }
}

proof fn held_value_is_witness(bands: [Band], step: Step, value: Number, held: Number) {
  require is_held_on_step(bands, step, held)

  claim if held < value {
    any lower: Number { lower < value and is_held_on_step(bands, step, lower) }
  }

  claim if value < held {
    any higher: Number { value < higher and is_held_on_step(bands, step, higher) }
  }
}

proof fn overlaps_are_exact(
  overlaps: [Overlap],
  pieces: [Piece],
  spans: [Span],
  bands: [Band],
  step: Step,
) {
  require spans_match(spans, bands, step), number_line.is_cut_of(pieces, spans)
  require overlaps_match(overlaps, pieces, step)

  claim are_the_overlaps(overlaps, bands, step)

  prove every value: Number {
    if is_on_step(value, step) {
      every piece in pieces {
        if piece.span.has(position_of(value, step)) {
          are_the_holders(piece.holders, bands, value)
            and (piece.holders.size > 1) == is_held_twice(bands, value)
        }
      }
    }
  } by {
    prove every piece in pieces {
      if piece.span.has(position_of(value, step)) {
        are_the_holders(piece.holders, bands, value)
          and (piece.holders.size > 1) == is_held_twice(bands, value)
      }
    } by {
      prove number_line.are_holders(piece.holders, spans, position_of(value, step))
      two_holders(piece.holders, bands, value)
    }
  }

  prove every value: Number {
    if is_on_step(value, step) and is_held_twice(bands, value) {
      overlaps.any(overlap => overlap.holds(value))
    }
  } by {
    prove number_line.is_enclosed(spans, position_of(value, step))
  }
}

proof fn two_holders(holders: [Int], bands: [Band], value: Number) {
  require are_the_holders(holders, bands, value)

  claim (holders.size > 1) == is_held_twice(bands, value)
}

spec fn are_distinct(pieces: [Piece]) -> Bool {
  every later in 0..pieces.size {
    every earlier in 0..later { is_before(pieces[earlier], pieces[later]) }
  }
}

spec fn is_before(earlier: Piece, later: Piece) -> Bool {
  earlier.span.stop < later.span.start
    or (earlier.span.stop == later.span.start and earlier.holders != later.holders)
}

// A span starts or stops at each cut, so it holds the piece on just one side of it.
proof fn no_cut_is_needless(pieces: [Piece], spans: [Span]) {
  require number_line.is_cut_of(pieces, spans), number_line.are_in_order(pieces)
  require every piece in pieces { number_line.is_edge(spans, piece.span.start) }

  claim are_distinct(pieces)

  prove every piece in pieces {
    number_line.are_holders(piece.holders, spans, piece.span.start)
      and number_line.are_holders(piece.holders, spans, piece.span.stop - 1)
  }
}

// An overlap lacks an end only where there are no more Numbers on the step.
spec fn has_ends_of(overlap: Overlap, piece: Piece, step: Step) -> Bool {
  Span { start, stop } = piece.span
  (overlap.first is none) == (start == -last_position(step))
    and (overlap.last is none) == (stop == last_position(step) + 1)
    and (if overlap.first is some(first) { first.units == start * step.units })
    and if overlap.last is some(end) { end.units + step.units == stop * step.units }
}

proof fn overlaps_keep_order(overlaps: [Overlap], pieces: [Piece], step: Step) {
  require overlaps.size == pieces.size, are_distinct(pieces)
  require every at, piece in pieces {
    is_within_grid(piece.span, step)
      and overlaps[at].bands == piece.holders
      and has_ends_of(overlaps[at], piece, step)
  }

  claim every later in 0..overlaps.size {
    every earlier in 0..later { comes_before(overlaps[earlier], overlaps[later], step) }
  }
}

// Each listed run holds a value, so a list that isn't empty shows a real fault.
pub proof fn listed_faults_are_real(gaps: [Gap], overlaps: [Overlap], bands: [Band], step: Step) {
  require are_the_gaps(gaps, bands, step), gaps_are_whole(gaps, step)
  require are_the_overlaps(overlaps, bands, step), overlaps_are_whole(overlaps, step)

  claim gaps.is_empty() or any value: Number {
    is_on_step(value, step) and falls_between(bands, step, value)
  }

  claim overlaps.is_empty()
    or any value: Number { is_on_step(value, step) and is_held_twice(bands, value) }
}
