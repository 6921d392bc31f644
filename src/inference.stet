// The choices that are made on a label's behalf.

import ./band { Bound }
import ./number { Number }

pub type Choice =
  | low(Bound)  // whether the band includes its lower endpoint
  | high(Bound)  // whether it includes its upper one
  | scale(Number, Number)  // a number beside one with a multiplier, as written and as it was read
  | letter_as_multiplier(Text)  // the m of "$5m"
  | letter_as_unit(Text)  // the m of "5m"
  | unit(Text)  // the shared unit, given to a number that was written without it
  | reversed  // "100–90"

pub Choice is Shown {
  fn text(self) -> Text {
    match self {
      :low(bound) | :high(bound) => {
        verb = if bound.is_included { "includes" } else { "leaves out" }
        "{verb} {bound.value}, because {bound.reason.explanation}"
      }
      :scale(written, value) if written == value => "doesn't spread its multiplier to {written}"
      :scale(written, value) => "reads {written} as {value}"
      :letter_as_multiplier(letter) => "reads {letter} as a multiplier, and not as a unit"
      :letter_as_unit(letter) => "reads {letter} as a unit, and not as a multiplier"
      :unit(name) => "takes {name} as the unit of all its numbers"
      :reversed => "is read from its second number up to its first"
    }
  }
}
