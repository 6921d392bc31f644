// The values that a step allows, which are its multiples. Each has a position, counted in steps
// from zero, so that questions about gaps become questions about whole numbers.

import ./band { Band }
import ./number { Number, max_units }

pub type Step = Number where it.units > 0

// The positions from `start` up to, but not including, `stop`.
internal data Span { start: i128, stop: i128 }

internal fn Span.has(self, position: i128) -> Bool { @start <= position < @stop }

internal fn Span.is_empty(self) -> Bool { @start >= @stop }

pub fn is_on_step(value: Number, step: Step) -> Bool { value.units.floor_mod(step.units) == 0 }

// Returns the positions of all the values that a band holds.
internal fn span_of(band: Band, step: Step) -> Span {
  claim is_within_grid(result, step)
  claim every value: Number {
    if is_on_step(value, step) { band.holds(value) == result.has(position_of(value, step)) }
  }

  start = match band.low {
    none => -last_position(step)
    some(low) if low.is_included => position_from(low.value, step)
    some(low) => position_of(low.value, step) + 1
  }

  stop = match band.high {
    none => last_position(step) + 1
    some(high) if high.is_included => position_of(high.value, step) + 1
    some(high) => position_from(high.value, step)
  }

  Span { start, stop }
}

// Returns the position of the value, or of the nearest allowed one below it.
internal fn position_of(value: Number, step: Step) -> i128 { value.units.floor_div(step.units) }

// Returns the position of the value, or of the nearest allowed one above it.
fn position_from(value: Number, step: Step) -> i128 { -((-value.units).floor_div(step.units)) }

// Returns the position of the largest allowed value that fits in a Number.
internal fn last_position(step: Step) -> i128 { max_units / step.units }

internal fn value_at(position: i128, step: Step) -> Number {
  proved require -last_position(step) <= position <= last_position(step)

  claim never panics
  claim result.units == position * step.units
  claim is_on_step(result, step) and position_of(result, step) == position
  claim every value: Number {
    if is_on_step(value, step) {
      (result <= value) == (position <= position_of(value, step))
        and (value <= result) == (position_of(value, step) <= position)
    }
  }

  prove -last_position(step) * step.units
    <= position * step.units
    <= last_position(step) * step.units

  // The clamp is proved to change nothing. It spares the product a guard, which would count against
  // an importer that says `must not panic`.
  Number { units: position.clamp(-last_position(step), last_position(step)) * step.units }
}

internal spec fn is_within_grid(span: Span, step: Step) -> Bool {
  -last_position(step) <= span.start and span.stop <= last_position(step) + 1
}
