// Writes generated labels out as text, and checks what a user gets against a value-by-value model.

import bands { Bands, Number, Options, Placement, Side }

// With so few endpoints, labels often meet.
type Endpoint = Int where -3 <= it <= 3
type Width = Int where 1 <= it <= 3
type Tenths = Int where 1 <= it <= 20
type Mark = plain | inclusive | exclusive

type Written =
  | only(Endpoint)
  | below(Endpoint, Mark)
  | above(Endpoint, Mark)
  | range(Endpoint, Mark, Width, Mark)

type Table = List<Written> where it.size <= 6

fn Written.label(self) -> Text {
  match self {
    :only(value) => "{value}"
    :below(high, mark) => ["up to", "at most", "less than"][Int(mark)] + " {high}"
    :above(low, mark) => ["from", "at least", "more than"][Int(mark)] + " {low}"
    :range(low, low_mark, width, high_mark) =>
      ["", "≥", ">"][Int(low_mark)] + "{low} to " + ["", "≤", "<"][Int(high_mark)] + "{low + width}"
  }
}

fn Written.low(self) -> (Int, Mark)? {
  match self {
    :only(value) => (value * 10, Mark.inclusive)
    :below(_, _) => none
    :above(low, mark) | :range(low, mark, _, _) => (low * 10, mark)
  }
}

fn Written.high(self) -> (Int, Mark)? {
  match self {
    :only(value) => (value * 10, Mark.inclusive)
    :below(high, mark) => (high * 10, mark)
    :above(_, _) => none
    :range(low, _, width, mark) => ((low + width) * 10, mark)
  }
}

// Returns whether the label's own words put the value in its band, or none if they leave it open.
fn Written.says(self, tenths: Int) -> Bool? {
  if @low() is some((low, _)) and tenths < low { return false }
  if @high() is some((high, _)) and tenths > high { return false }
  for end in [@low(), @high()] {
    if end is some((value, mark)) and value == tenths {
      return if mark == :plain { none } else { mark == :inclusive }
    }
  }

  true
}

fn number(tenths: Int) -> Number { Number.parse("{tenths}e-1") }

// Works from just the labels and the listed inferences, so an unlisted choice fails here.
fn holders(table: [Written], found: Bands, tenths: Int) -> List<Int> {
  var owners = List<Int>()
  for at, written in table {
    listed = found.inferences.filter_map(made => match made.choice {
      :low(bound) | :high(bound) if made.band == at and bound.value == number(tenths) =>
        some(bound.is_included)
      else => none
    })

    expect listed.size == if written.says(tenths) is none { 1 } else { 0 }
    if written.says(tenths) else listed[0] { owners.push(at) }
  }

  owners
}

test "every value falls where the labels and the listed choices put it" (
  table: Table,
  step: Tenths,
  tie_break: Side,
) {
  found = Bands.read(table.map(written => written.label()), number(step), Options { tie_break })
  values = List.filled_by(201, at => at - 100)
  held =
    values.filter(tenths => tenths % step == 0 and not holders(table, found, tenths).is_empty())

  var reached = Set<Int>()
  for tenths in values {
    value = number(tenths)
    if tenths % step != 0 {
      expect found.classify(value) == :off_step
      continue
    }

    owners = holders(table, found, tenths)
    reached.extend(owners)
    expected: Placement = match owners {
      [] if held.any(other => other < tenths) and held.any(other => other > tenths) => :gap
      [] => :outside
      [owner] => :band(owner)
      else => :overlap(owners)
    }

    expect found.classify(value) == expected
    expect found.gaps.count(gap => gap.holds(value)) == if expected == :gap { 1 } else { 0 }
    named = found.overlaps.filter(overlap => overlap.holds(value)).map(overlap => overlap.bands)
    expect if owners.size > 1 { named == [owners] } else { named.is_empty() }
  }

  expect found.empty_bands == List.filled_by(table.size, at => at).filter(at => not reached.has(at))
  expect found.gaps.map(gap => gap.first).is_sorted()
  expect found.overlaps.filter_map(overlap => overlap.first).is_sorted()
}

test "the order of the labels changes no band" (table: Table) {
  labels = table.map(written => written.label())
  expect Bands.read(labels.reversed(), Number(1)).bands
    == Bands.read(labels, Number(1)).bands.reversed()
}

test "plain ranges that meet are seamless, whatever the outer labels say" (
  widths: List<Width>,
  first: Mark,
  last: Mark,
  tie_break: Side,
) {
  var labels: List<Text> = [Written.below(0, first).label(), "0–2"], edge = 2
  for width in widths {
    labels.push("{edge}–{edge + width}")
    edge += width
  }

  labels.push(["from", "at least", "more than"][Int(last)] + " {edge}")
  expect Bands.read(labels, number(1), Options { tie_break }).is_seamless()
}

const fragments: List<Text> = "0|5|10|2.5|1,000|9e19| | |-|–|+|<|≥| to |under | or more|not | and |k|m| bn|$|€| kg|/|x|[|)|, |.|inclusive|age ".split(
  '|'
).map(part => "{part}")

test "a jumble of a label's parts is read or refused, and never panics" (picks: List<[u8; 4]>) {
  for pick in picks {
    label = "1" + pick.map(at => fragments[Int(at) % fragments.size]).join("")
    for text in [label, label.trim_prefix("1")] {
      found = Bands.read(["under 1k", text], Number(1)) catch error {
        expect error.index == 1 and error.label == text
        continue
      }

      expect found.bands.size == 2
    }
  }
}

test "any text at all is read or refused" (labels: List<Text>, options: Options) {
  found = Bands.read(labels, Number(1), options) catch error {
    expect error.label == labels[error.index]
    return
  }

  expect found.bands.size == labels.size
}
