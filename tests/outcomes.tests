// What a user gets for a set of labels, as text. The step is 1, unless the set is already read.

import bands { Bands, LabelError, Number, Options }

// Prints the bands, and fails if the labels are refused.
pub fn intervals(labels: [Text], options: Options = Options {}) -> Text {
  Bands.read(labels, Number(1), options).bands.map(band => band.text()).join(" ")
}

// Prints the bands, or else the label that's blamed.
pub fn outcome(labels: [Text], options: Options = Options {}) -> Text {
  intervals(labels, options) catch error { blamed(error) }
}

fn blamed(error: LabelError) -> Text { "refused {error.index}: {error.label}" }

pub fn alone(label: Str) -> Text { outcome([label]) }

// Prints the bands, and then any gaps and overlaps.
pub fn summary(found: Bands) -> Text {
  gaps = found.gaps.map(gap => "gap {gap.first}..{gap.last}")
  overlaps = found.overlaps.map(overlap => "overlap {end(overlap.first)}..{end(overlap.last)}")
  (found.bands.map(band => band.text()) + gaps + overlaps).join(" ")
}

fn end(value: Number?) -> Text { value.map(number => number.text()) else "" }

// Returns why the labels are refused.
pub fn complaint(labels: [Text], options: Options = Options {}) -> Text {
  _ = Bands.read(labels, Number(1), options) catch error { return error.problem.text() }
  "accepted"
}

// Returns why the label is refused. It has to be the one that's blamed, wherever it stands among
// the others.
pub fn refusal(label: Str, others: [Text] = [], options: Options = Options {}) -> Text {
  var reasons = List<Text>()
  for order in [copy others, others.reversed()] {
    for at in 0..=order.size {
      var labels = copy order
      labels.insert(at, label)
      found = intervals(labels, options) catch error {
        reasons.push_unique(error.problem.text())
        blamed(error)
      }

      expect (labels, found) == (labels, "refused {at}: {label}")
    }
  }

  reasons.join(", or ")
}

// The same, where any reason will do.
pub fn expect_refused(label: Str, others: [Text] = [], options: Options = Options {}) {
  _ = refusal(label, others, options)
}
