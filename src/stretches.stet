// Cuts the number line wherever a span starts or stops, so that nothing changes within a piece.

import ./grid { Span }

// `holders` has the index of each span that covers the stretch.
internal data Stretch { span: Span, holders: List<Int> } where span.start < span.stop

// Returns the stretches from the lowest position that any span has to the highest, in order.
internal fn cut(spans: [Span]) -> List<Stretch> {
  claim every stretch in result {
    is_edge(spans, stretch.span.start) and is_edge(spans, stretch.span.stop)
  }

  claim is_cut_of(result, spans)
  claim are_in_order(result)

  edges = sorted_edges(spans)
  var stretches = List<Stretch>()
  for at in 1..edges.size {
    invariant every stretch in stretches {
      every position: i128 {
        if stretch.span.has(position) { are_holders(stretch.holders, spans, position) }
      }
    }

    invariant every position: i128 {
      if edges.size > 0 and edges[0] <= position < edges[at - 1] {
        any stretch in stretches { stretch.span.has(position) }
      }
    }

    invariant are_in_order(stretches)
    invariant every stretch in stretches { edges.size > 0 and stretch.span.stop <= edges[at - 1] }

    span = Span { start: edges[at - 1], stop: edges[at] }
    if not span.is_empty() {
      prove every other in spans {
        every position: i128 {
          if span.has(position) { other.has(position) == other.has(span.start) }
        }
      }

      stretches.push(Stretch { span, holders: holders_at(spans, span.start) })
    }
  }

  stretches
}

fn sorted_edges(spans: [Span]) -> List<i128> {
  claim result.is_sorted()
  claim every edge in result { is_edge(spans, edge) }
  claim every span in spans {
    span.is_empty() or (result.has(span.start) and result.has(span.stop))
  }

  var edges = List<i128>()
  for span in spans {
    if not span.is_empty() { edges.extend([span.start, span.stop]) }
  }

  edges.sort()
  edges
}

fn holders_at(spans: [Span], position: i128) -> List<Int> {
  claim are_holders(result, spans, position)

  var holders = List<Int>()
  for at, span in spans {
    if span.has(position) { holders.push(at) }
  }

  holders
}

// Each stretch names the holders of all its positions, and the stretches leave nothing out.
internal spec fn is_cut_of(stretches: [Stretch], spans: [Span]) -> Bool {
  every position: i128 {
    is_enclosed(spans, position) == stretches.any(stretch => stretch.span.has(position))
      and every stretch in stretches {
        if stretch.span.has(position) { are_holders(stretch.holders, spans, position) }
      }
  }
}

internal spec fn are_in_order(stretches: [Stretch]) -> Bool {
  every later in 0..stretches.size {
    every earlier in 0..later { stretches[earlier].span.stop <= stretches[later].span.start }
  }
}

internal spec fn are_holders(holders: [Int], spans: [Span], position: i128) -> Bool {
  (every at in holders { 0 <= at < spans.size and spans[at].has(position) })
    and (every at, span in spans {
      if span.has(position) { holders.has(at) }
    })
    and every at in 1..holders.size { holders[at - 1] < holders[at] }
}

internal spec fn is_edge(spans: [Span], position: i128) -> Bool {
  any span in spans {
    not span.is_empty() and (position == span.start or position == span.stop)
  }
}

// Whether some span has a position at or below this one, and some span has one at or above it.
internal spec fn is_enclosed(spans: [Span], position: i128) -> Bool {
  (any span in spans { not span.is_empty() and span.start <= position })
    and any span in spans { not span.is_empty() and position < span.stop }
}
