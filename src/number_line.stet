// Cuts the number line wherever a span starts or stops, so that nothing changes within a piece.

import ./grid { Span }

// `holders` has the index of each span that covers the piece.
internal data Piece { span: Span, holders: List<Int> } where span.start < span.stop

// Returns the pieces from the lowest position that any span has to the highest, in order.
internal fn cut(spans: [Span]) -> List<Piece> {
  claim every piece in result {
    is_edge(spans, piece.span.start) and is_edge(spans, piece.span.stop)
  }

  claim is_cut_of(result, spans)
  claim are_in_order(result)

  edges = sorted_edges(spans)
  var pieces = List<Piece>()
  for at in 1..edges.size {
    invariant every piece in pieces {
      every position: i128 {
        if piece.span.has(position) { are_holders(piece.holders, spans, position) }
      }
    }

    invariant every position: i128 {
      if edges.size > 0 and edges[0] <= position < edges[at - 1] {
        any piece in pieces { piece.span.has(position) }
      }
    }

    invariant are_in_order(pieces)
    invariant every piece in pieces { edges.size > 0 and piece.span.stop <= edges[at - 1] }

    span = Span { start: edges[at - 1], stop: edges[at] }
    if not span.is_empty() {
      prove every other in spans {
        every position: i128 {
          if span.has(position) { other.has(position) == other.has(span.start) }
        }
      }

      pieces.push(Piece { span, holders: holders_at(spans, span.start) })
    }
  }

  pieces
}

fn sorted_edges(spans: [Span]) -> List<i128> {
  claim result.is_sorted()
  claim every edge in result { is_edge(spans, edge) }
  claim every span in spans {
    span.is_empty() or (result.has(span.start) and result.has(span.stop))
  }

  var edges = List<i128>()
  for span in spans {
    if not span.is_empty() { edges.extend([span.start, span.stop]) }
  }

  edges.sort()
  edges
}

fn holders_at(spans: [Span], position: i128) -> List<Int> {
  claim are_holders(result, spans, position)

  var holders = List<Int>()
  for at, span in spans {
    if span.has(position) { holders.push(at) }
  }

  holders
}

// Each piece names the holders of all its positions, and the pieces leave nothing out.
internal spec fn is_cut_of(pieces: [Piece], spans: [Span]) -> Bool {
  every position: i128 {
    is_enclosed(spans, position) == pieces.any(piece => piece.span.has(position))
      and every piece in pieces {
        if piece.span.has(position) { are_holders(piece.holders, spans, position) }
      }
  }
}

internal spec fn are_in_order(pieces: [Piece]) -> Bool {
  every later in 0..pieces.size {
    every earlier in 0..later { pieces[earlier].span.stop <= pieces[later].span.start }
  }
}

internal spec fn are_holders(holders: [Int], spans: [Span], position: i128) -> Bool {
  (every at in holders { 0 <= at < spans.size and spans[at].has(position) })
    and (every at, span in spans {
      if span.has(position) { holders.has(at) }
    })
    and every at in 1..holders.size { holders[at - 1] < holders[at] }
}

internal spec fn is_edge(spans: [Span], position: i128) -> Bool {
  any span in spans {
    not span.is_empty() and (position == span.start or position == span.stop)
  }
}

// Whether some span has a position at or below this one, and some span has one at or above it.
internal spec fn is_enclosed(spans: [Span], position: i128) -> Bool {
  (any span in spans { not span.is_empty() and span.start <= position })
    and any span in spans { not span.is_empty() and position < span.stop }
}
