// A band, once it's settled whether each of its endpoints belongs to it.

import ./number { Number }

// Why an endpoint is in a band, or isn't.
pub table Reason | explanation: Str {
  stated         | "its label says so"
  unshared       | "no other label meets it there"
  neighbor       | "of how the labels that meet there are worded"
  pattern        | "the other shared endpoints go the same way"
  tie_break      | "the labels don't decide, so the tie-break did"
  stretched      | "the band is stretched to close a space"
}

pub data Bound { value: Number, is_included: Bool, reason: Reason }

// A band with no bound on one side goes on forever that way.
pub data Band { low: Bound?, high: Bound? }

// This looks at one band alone. To learn of an overlap, classify the value.
pub fn Band.holds(self, value: Number) -> Bool {
  spec is_too_low = @low is some(low)
    and (value.units < low.value.units or (value == low.value and not low.is_included))
  spec is_too_high = @high is some(high)
    and (value.units > high.value.units or (value == high.value and not high.is_included))

  claim result == not (is_too_low or is_too_high)

  @starts_by(value) and @lasts_to(value)
}

fn Band.starts_by(self, value: Number) -> Bool {
  low = @low else return true
  if low.is_included { low.value <= value } else { low.value < value }
}

fn Band.lasts_to(self, value: Number) -> Bool {
  high = @high else return true
  if high.is_included { value <= high.value } else { value < high.value }
}

// Prints in interval notation, as "[25, 40)".
pub Band is Shown {
  fn text(self) -> Text {
    opening = if @low is some(low) and low.is_included { "[" } else { "(" }
    closing = if @high is some(high) and high.is_included { "]" } else { ")" }
    start = @low.map(bound => bound.value.text()) else "-∞"
    end = @high.map(bound => bound.value.text()) else "∞"
    "{opening}{start}, {end}{closing}"
  }
}
