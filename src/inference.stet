// The choices that are made on a label's behalf.

import ./band { Band, Bound }
import ./number { Number }

pub type Choice =
  | low(Bound)  // whether the band includes its lower endpoint
  | high(Bound)  // whether it includes its upper one
  | scale(Number, Number)  // a number beside one with a multiplier, as written and as it was read
  | letter_as_multiplier(Text)  // the m of "$5m"
  | letter_as_unit(Text)  // the m of "5m"
  | unit(Text)  // the unit that was given to a number that was written without it
  | reversed  // "100–90"
  | converted(Number, Text, Number)  // a number, its unit, and what it is in the caller's unit
  | stretched(Number, Bound)  // a band's upper end, before and after it closed a space

pub Choice is Shown {
  fn text(self) -> Text {
    match self {
      :low(bound) | :high(bound) => {
        verb = if bound.is_included { "includes" } else { "leaves out" }
        "{verb} {bound.value}, because {bound.reason.explanation}"
      }
      :scale(written, value) if written == value => "doesn't spread its multiplier to {written}"
      :scale(written, value) => "reads {written} as {value}"
      :letter_as_multiplier(letter) => "reads {letter} as a multiplier, and not as a unit"
      :letter_as_unit(letter) => "reads {letter} as a unit, and not as a multiplier"
      :unit(name) => "takes {name} as the unit of all its numbers"
      :reversed => "is read from its second number up to its first"
      :converted(written, unit, value) => "converts {written} {unit} to {value}"
      :stretched(before, after) => {
        verb = if after.is_included { "includes" } else { "leaves out" }
        "is stretched from {before} to {after.value}, which it {verb}"
      }
    }
  }
}

// A choice that was made for one band, which is named by the index of its label.
pub data Inference { band: Int, choice: Choice }

// Lists what was inferred for each band in turn: first in reading its label, and then at its ends.
// `settled` has the bands as they were before any was stretched.
pub fn list_all(settled: [Band], bands: [Band], choices: [List<Choice>]) -> List<Inference> {
  spec has_old_ends = every at, band in bands {
    band.high is none or settled.get(at)?.high is not none
  }

  require settled.size == bands.size, choices.size == bands.size

  claim if has_old_ends { lists_inferred_bounds(result, bands) }
  claim if has_old_ends {
    every made: Inference { result.has(made) == was_made(made, settled, bands, choices) }
  }

  var inferences = List<Inference>()
  for at, band in bands {
    invariant if has_old_ends {
      every made: Inference {
        inferences.has(made) == (made.band < at and was_made(made, settled, bands, choices))
      }
    }

    for choice in choices[at] { inferences.push(Inference { band: at, choice }) }
    if band.low is some(low) and low.reason != :stated {
      inferences.push(Inference { band: at, choice: :low(low) })
    }

    if band.high is some(high) and high.reason != :stated {
      choice: Choice = match settled[at].high {
        some(before) if high.reason == :stretched => :stretched(before.value, high)
        else => :high(high)
      }

      inferences.push(Inference { band: at, choice })
    }
  }

  inferences
}

pub spec fn lists_inferred_bounds(inferences: [Inference], bands: [Band]) -> Bool {
  every at, band in bands {
    (if band.low is some(low) and low.reason != :stated {
      inferences.has(Inference { band: at, choice: :low(low) })
    })
      and if band.high is some(high) and high.reason != :stated {
        if high.reason == :stretched {
          any before: Number {
            inferences.has(Inference { band: at, choice: :stretched(before, high) })
          }
        } else {
          inferences.has(Inference { band: at, choice: :high(high) })
        }
      }
  }
}

// Whether a choice was made in reading the band's label, or is one of its ends that wasn't stated.
pub spec fn was_made(
  made: Inference,
  settled: [Band],
  bands: [Band],
  choices: [List<Choice>],
) -> Bool {
  band = bands.get(made.band) else return false
  in_reading = choices.get(made.band) else return false
  in_reading.has(made.choice)
    or (made.choice is :low(low) and band.low == low and low.reason != :stated)
    or (made.choice is :high(high)
      and band.high == high
      and high.reason is not :stated | :stretched)
    or (made.choice is :stretched(before, after)
      and settled.get(made.band)?.high?.value == before
      and band.high == after
      and after.reason == :stretched)
}
