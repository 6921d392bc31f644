// Writes generated labels out as text, and checks what a user gets against a value-by-value model.

import bands { Band, Bands, Choice, Number, Options, Placement, Side }
import ./english { Relation }

// With so few endpoints, labels often meet.
type Endpoint = Int where -3 <= it <= 3
type Width = Int where 1 <= it <= 3
type Tenths = Int where 1 <= it <= 20
type Widest = Int where 1 <= it <= 40  // in tenths
type Mark = plain | inclusive | exclusive

type Written =
  | only(Endpoint)
  | below(Endpoint, Mark)
  | above(Endpoint, Mark)
  | range(Endpoint, Mark, Width, Mark)

type Table = List<Written> where it.size <= 6

table Multiplier | spelling: Str | zeros: Int {
  one            | ""            | 0
  thousand       | "k"           | 3
  billion        | " billion"    | 9
}

table Unit | before: Str | after: Str {
  unnamed  | ""          | ""
  dollars  | "$"         | ""
  miles    | ""          | " miles a year"
}

// How a set of labels is worded. `phrasing` picks from all the phrases, and none keeps to plain
// ones.
data Style { phrasing: u16? = none, multiplier: Multiplier = :one, unit: Unit = :unnamed }

fn Style.amount(self, value: Int) -> Text {
  "{@unit.before}{value}{@multiplier.spelling}{@unit.after}"
}

fn Style.number(self, tenths: Int) -> Number { Number.parse("{tenths}e{@multiplier.zeros - 1}") }

// Returns none if the plain wording should be used.
fn Style.stated(self, value: Int, mark: Mark, inclusive: Relation, exclusive: Relation) -> Text? {
  if mark == :plain { return none }
  phrases = (if mark == :inclusive { inclusive } else { exclusive }).phrases()
  pick = (Int(try @phrasing) * 37 + value * 11).floor_mod(phrases.size)
  phrases[pick].replace("_", @amount(value))
}

fn Written.label(self, style: Style = Style {}) -> Text {
  match self {
    :only(value) => style.amount(value)
    :below(high, mark) => style.stated(high, mark, :at_most, :less)
      else (["up to ", "at most ", "less than "][Int(mark)] + style.amount(high))
    :above(low, mark) => style.stated(low, mark, :at_least, :more)
      else (["from ", "at least ", "more than "][Int(mark)] + style.amount(low))
    :range(low, low_mark, width, high_mark) => {
      if style.stated(low, low_mark, :at_least, :more) is some(lower)
          and style.stated(low + width, high_mark, :at_most, :less) is some(upper) {
        return if width == 1 { "{upper} but {lower}" } else { "{lower} but {upper}" }
      }

      start = ["", "≥", ">"][Int(low_mark)] + style.amount(low)
      end = ["", "≤", "<"][Int(high_mark)] + style.amount(low + width)
      "{start} to {end}"
    }
  }
}

fn Written.low(self) -> (Int, Mark)? {
  match self {
    :only(value) => (value * 10, Mark.inclusive)
    :below(_, _) => none
    :above(low, mark) | :range(low, mark, _, _) => (low * 10, mark)
  }
}

fn Written.high(self) -> (Int, Mark)? {
  match self {
    :only(value) => (value * 10, Mark.inclusive)
    :below(high, mark) => (high * 10, mark)
    :above(_, _) => none
    :range(low, _, width, mark) => ((low + width) * 10, mark)
  }
}

// Returns whether the label's own words put the value in its band, or none if they leave it open.
fn Written.says(self, tenths: Int) -> Bool? {
  if @low() is some((low, _)) and tenths < low { return false }
  if @high() is some((high, _)) and tenths > high { return false }
  for end in [@low(), @high()] {
    if end is some((value, mark)) and value == tenths {
      return if mark == :plain { none } else { mark == :inclusive }
    }
  }

  true
}

// Works from just the labels and the listed inferences, so an unlisted choice fails here.
fn holders(table: [Written], style: Style, found: Bands, tenths: Int) -> List<Int> {
  var owners = List<Int>()
  for at, written in table {
    listed = found.inferences.filter_map(made => match made.choice {
      :low(bound) | :high(bound) if made.band == at and bound.value == style.number(tenths) =>
        some(bound.is_included)
      :stretched(before, _) if made.band == at and before == style.number(tenths) => some(true)
      else => none
    })

    is_gained = found.inferences.any(made => {
      made.band == at
        and made.choice is :stretched(before, after)
        and before < style.number(tenths)
        and Band { low: none, high: after }.holds(style.number(tenths))
    })

    expect listed.size == if written.says(tenths) is none { 1 } else { 0 }
    if is_gained or (written.says(tenths) else listed[0]) { owners.push(at) }
  }

  owners
}

test "every value falls where the labels and the listed choices put it" (
  table: Table,
  style: Style,
  step: Tenths,
  tie_break: Side,
  widest: Widest,
) {
  labels = table.map(written => written.label(style))
  widest_space = each(none, some(style.number(widest)))
  found = Bands.read(labels, style.number(step), Options { tie_break, widest_space })
  values = List.filled_by(201, at => at - 100)
  held = values.filter(
    tenths => tenths % step == 0 and not holders(table, style, found, tenths).is_empty()
  )

  var reached = Set<Int>()
  for tenths in values {
    value = style.number(tenths)
    if tenths % step != 0 {
      expect found.classify(value) == :off_step
      continue
    }

    owners = holders(table, style, found, tenths)
    reached.extend(owners)
    expected: Placement = match owners {
      [] if held.any(other => other < tenths) and held.any(other => other > tenths) => :gap
      [] => :outside
      [owner] => :band(owner)
      else => :overlap(owners)
    }

    expect found.classify(value) == expected
    expect found.gaps.count(gap => gap.holds(value)) == if expected == :gap { 1 } else { 0 }
    named = found.overlaps.filter(overlap => overlap.holds(value)).map(overlap => overlap.bands)
    expect if owners.size > 1 { named == [owners] } else { named.is_empty() }
  }

  expect found.empty_bands == List.filled_by(table.size, at => at).filter(at => not reached.has(at))
  expect found.gaps.map(gap => gap.first).is_sorted()
  expect found.overlaps.filter_map(overlap => overlap.first).is_sorted()
}

// Returns the first and the last tenth of each run that no band holds, with a band on each side.
fn find_spaces(bands: [Band]) -> List<(Int, Int)> {
  var spaces = List<(Int, Int)>(), last_held: Int? = none
  for tenths in -100..=100 {
    if not bands.any(band => band.holds(Style {}.number(tenths))) { continue }
    if last_held is some(below) and below + 1 < tenths { spaces.push((below + 1, tenths - 1)) }
    last_held = tenths
  }

  spaces
}

test "each narrow space goes to the bands that reach it, unless they state their ends" (
  table: Table,
  step: Tenths,
  tie_break: Side,
  widest: Widest,
) {
  style = Style {}
  labels = table.map(written => written.label())
  plain = Bands.read(labels, style.number(step), Options { tie_break })
  options = Options { tie_break, widest_space: style.number(widest) }
  closed = Bands.read(labels, style.number(step), options)

  // A space's edges are whole numbers, which may or may not be in it.
  narrow = find_spaces(plain.bands)
    .filter(((first, last)) => last.round_up(10) - first.floor_div(10) * 10 <= widest)
  for at, band in plain.bands {
    gained = narrow.first_where(((first, _)) => {
      band.holds(style.number(first - 1)) and table[at].high() is some((_, :plain))
    })

    for tenths in -100..=100 {
      value = style.number(tenths)
      is_gained = gained is some((first, last)) and first <= tenths <= last
      expect closed.bands[at].holds(value) == (band.holds(value) or is_gained)
    }

    (before, after) = (choices_of(plain, at), choices_of(closed, at))
    if gained is some((first, _)) and closed.bands[at].high is some(end) {
      kept = before.filter(choice => choice is not :high(_))
      expect after == kept + [:stretched(style.number(first - 1), end)]
    } else {
      expect after == before and closed.bands[at] == band
    }
  }
}

fn choices_of(found: Bands, band: Int) -> List<Choice> {
  found.inferences.filter(made => made.band == band).map(made => made.choice)
}

test "the order of the labels changes no band" (table: Table) {
  labels = table.map(written => written.label())
  options = Options { widest_space: each(none, some(Number(2))) }
  expect Bands.read(labels.reversed(), Number(1), options).bands
    == Bands.read(labels, Number(1), options).bands.reversed()
}

test "plain ranges that meet are seamless, whatever the outer labels say" (
  widths: List<Width>,
  first: Mark,
  last: Mark,
  tie_break: Side,
) {
  var labels: List<Text> = [Written.below(0, first).label(), "0–2"], edge = 2
  for width in widths {
    labels.push("{edge}–{edge + width}")
    edge += width
  }

  labels.push(["from", "at least", "more than"][Int(last)] + " {edge}")
  expect Bands.read(labels, Number.parse("0.1"), Options { tie_break }).is_seamless()
}

const fragments: List<Text> = "0|5|10|2.5|1,000|9e19| | |-|–|+|<|≥| to |under | or more|not | and |k|m| bn|$|€| kg|/|x|[|)|, |.|inclusive|age ".split(
  '|'
).map(part => "{part}")

test "a jumble of a label's parts is read or refused, and never panics" (picks: List<[u8; 4]>) {
  for pick in picks {
    label = "1" + pick.map(at => fragments[Int(at) % fragments.size]).join("")
    for text in [label, label.trim_prefix("1")] {
      found = Bands.read(["under 1k", text], Number(1)) catch error {
        expect error.index == 1 and error.label == text
        continue
      }

      expect found.bands.size == 2
    }
  }
}

test "any text at all is read or refused" (labels: List<Text>, options: Options) {
  found = Bands.read(labels, Number(1), options) catch error {
    expect error.label == labels[error.index]
    return
  }

  expect found.bands.size == labels.size
}
