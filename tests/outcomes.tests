// What a user gets for a set of labels, at a step of 1.

import bands { Bands, Number, Options }

pub fn outcome(labels: [Text], options: Options = Options {}) -> Text {
  found = Bands.read(labels, Number(1), options) catch error {
    return "refused {error.index}: {error.label}"
  }

  found.bands.map(band => band.text()).join(" ")
}

// The label is the one that's blamed, wherever it stands among the others.
pub fn expect_refused(label: Str, others: [Text] = [], options: Options = Options {}) {
  for order in [copy others, others.reversed()] {
    for at in 0..=order.size {
      var labels = copy order
      labels.insert(at, label)
      expect (labels, outcome(labels, options)) == (labels, "refused {at}: {label}")
    }
  }
}

// Returns why the labels are refused.
pub fn complaint(labels: [Text], options: Options = Options {}) -> Text {
  _ = Bands.read(labels, Number(1), options) catch error { return error.problem.text() }
  "accepted"
}
