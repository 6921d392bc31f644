// Reads labels such as "under 18", "18–24", "25 to <40" and "65+" as one set of bands. It settles
// the endpoints that they share, finds their gaps and overlaps, and classifies exact numbers.
//
//     ages = Bands.read(["under 18", "18–64", "65+"], step: Number(1))
//     expect ages.classify(Number(18)) == :band(1)
//
// A band is always named by the index of its label.

pub module

// Labels come from outside, so none may crash or hang the caller.
must not panic
must terminate

import ./src/band
import ./src/conversion
import ./src/coverage
import ./src/endpoints
import ./src/grid { is_on_step }
import ./src/inference
import ./src/multipliers
import ./src/number
import ./src/numerals
import ./src/problem
import ./src/reading
import ./src/scales
import ./src/spaces
import ./src/syntax
import ./src/target { Target }

pub type Number = number.Number
pub type NumberError = number.NumberError
pub type Units = number.Units
pub type Step = grid.Step

pub type Band = band.Band
pub type Bound = band.Bound
pub type Reason = band.Reason
pub type Gap = coverage.Gap
pub type Overlap = coverage.Overlap
pub type Inference = inference.Inference
pub type Choice = inference.Choice

pub type LabelError = problem.LabelError
pub type Problem = problem.Problem

pub type Side = endpoints.Side
pub type DecimalMark = numerals.DecimalMark
pub type Letters = multipliers.Letters
pub type DaysInYear = conversion.DaysInYear
pub type Width = spaces.Width

pub data Options {
  // The band that gets a shared endpoint when nothing in the labels decides.
  tie_break: Side = :higher,
  decimal_mark: DecimalMark = :point,
  // Whether k, m, b and t after a number are multipliers or units.
  letters: Letters = :inferred,
  // The unit of the values and the step, such as "kg". Labels in other units are converted to it.
  unit: Text? = none,
  // With this, months and years convert to and from weeks, days and shorter times.
  days_in_year: DaysInYear? = none,
  // A space between bands that's no wider than this goes to the band below, unless that band's
  // label states its end. It's in the unit of the step.
  widest_space: Width? = none,
}

internal fn Options.target(self) -> Target { Target(@unit, @days_in_year, @decimal_mark) }

// Where a value falls.
pub type Placement =
  | band(Int)
  | overlap(List<Int>)  // in all of these bands
  | gap                 // between two bands
  | outside             // below every band, or above every band
  | off_step            // not a multiple of the step

pub type Bands {
  pub readonly labels: List<Text>,
  pub readonly bands: List<Band>,
  pub readonly step: Step,
  // The unit of every bound, gap and overlap, such as "kg" or "$ per hour".
  pub readonly unit: Text?,
  pub readonly inferences: List<Inference>,
  // The gaps and the overlaps are each in ascending order.
  pub readonly gaps: List<Gap>,
  pub readonly overlaps: List<Overlap>,
  // The bands that hold no multiple of the step.
  pub readonly empty_bands: List<Int>,
}
  claim @bands.size == @labels.size
  claim inference.lists_inferred_bounds(@inferences, @bands)
  claim coverage.are_the_gaps(@gaps, @bands, @step)
  claim coverage.are_the_overlaps(@overlaps, @bands, @step)
  claim coverage.gaps_are_whole(@gaps, @step)
  claim coverage.overlaps_are_whole(@overlaps, @step)
  claim coverage.are_the_empty_bands(@empty_bands, @bands, @step)

// Reads labels, which may be in any order. The values to be classified are multiples of `step`.
pub fn Bands.read(labels: [Text], step: Step, options: Options = Options {}) -> Bands
    fails LabelError {
  claim if succeeds { result.labels == labels and result.step == step }

  // Whatever the other labels say, a stated bound stands.
  claim if succeeds {
    every at, text in labels {
      syntax.parse(text, options.decimal_mark) returns label
        and stands(label.low, result.bands[at].low, options)
        and stands(label.high, result.bands[at].high, options)
    }
  }

  // So what's proved of reading labels, settling endpoints and closing spaces holds for these
  // bands.
  claim if succeeds {
    reading.read_all(
      labels,
      step,
      options.decimal_mark,
      options.letters,
      options.target(),
    ) returns parsed
      and spaces.are_ascending(endpoints.settle(parsed.ranges, options.tie_break))
      and result.bands
        == spaces.close(endpoints.settle(parsed.ranges, options.tie_break), options.widest_space)
      and (result.unit else "") == parsed.unit.text
      and every made: Inference {
        result.inferences.has(made) == inference.was_made(
          made,
          endpoints.settle(parsed.ranges, options.tie_break),
          result.bands,
          parsed.choices,
        )
      }
  }

  written = reading.read_all(labels, step, options.decimal_mark, options.letters, options.target())
  settled = endpoints.settle(written.ranges, options.tie_break)
  prove spaces.are_ascending(settled)
  bands = spaces.close(settled, options.widest_space)
  found = coverage.survey(bands, step)
  Bands {
    labels,
    bands,
    step,
    unit: if written.unit.text.is_empty() { none } else { written.unit.text },
    inferences: inference.list_all(settled, bands, written.choices),
    gaps: found.gaps,
    overlaps: found.overlaps,
    empty_bands: coverage.find_empty(bands, step),
  }
}

// A value that's off the step gets no band, since the lists of gaps and overlaps say nothing of it.
pub fn Bands.classify(self, value: Number) -> Placement {
  claim (result == :off_step) == (value.units.floor_mod(@step.units) != 0)

  // A value is given to a band only if no other band holds it.
  claim if result is :band(owner) {
    0 <= owner < @bands.size and every at, each in @bands { each.holds(value) == (at == owner) }
  }

  claim if result is :overlap(owners) {
    owners.size > 1 and coverage.are_the_holders(owners, @bands, value)
  }

  claim if result is :gap | :outside {
    not @bands.any(each => each.holds(value))
      and (result == :gap) == coverage.falls_between(@bands, @step, value)
  }

  if not is_on_step(value, @step) { return :off_step }

  holders = coverage.find_holders(@bands, value)
  match holders.size {
    0 => if @gaps.any(gap => gap.holds(value)) { :gap } else { :outside }
    1 => :band(holders[0])
    else => :overlap(holders)
  }
}

// Whether every band holds something, and they follow each other with no gap or overlap.
pub fn Bands.is_seamless(self) -> Bool {
  spec is_unbroken = every value: Number {
    if is_on_step(value, @step) {
      not coverage.falls_between(@bands, @step, value) and not coverage.is_held_twice(@bands, value)
    }
  }

  claim result == (is_unbroken and every each in @bands { not coverage.holds_nothing(each, @step) })

  proof coverage.listed_faults_are_real(@gaps, @overlaps, @bands, @step)
  prove if @empty_bands.first() is some(at) { coverage.holds_nothing(@bands[at], @step) }
  @gaps.is_empty() and @overlaps.is_empty() and @empty_bands.is_empty()
}

// A stated bound stays included or excluded, and changes only by a multiplier's zeros, unless the
// caller names a unit to convert it to.
spec fn stands(written: syntax.Limit?, settled: Bound?, options: Options) -> Bool {
  if written is some(limit) and limit.wording is :included | :excluded {
    settled is some(bound)
      and bound.reason == :stated
      and bound.is_included == (limit.wording == :included)
      and reading.may_become(limit.amount.number, bound.value, options.target())
      and if options.unit is none { scales.has_zeros_added(limit.amount.number, bound.value) }
  }
}
