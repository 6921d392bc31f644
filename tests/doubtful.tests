// Labels whose text can't settle their meaning are refused by name, and those that only look like
// them are still read.

import bands { Bands, Number, Options }

fn outcome(labels: [Text], options: Options = Options {}) -> Text {
  found = Bands.read(labels, Number(1), options) catch error {
    return "refused {error.index}: {error.label}"
  }

  found.bands.map(band => band.text()).join(" ")
}

// The label is the one that's blamed, wherever it stands among the others.
fn expect_refused(label: Str, others: [Text] = []) {
  for order in [copy others, others.reversed()] {
    for at in 0..=order.size {
      var labels = copy order
      labels.insert(at, label)
      expect (labels, outcome(labels)) == (labels, "refused {at}: {label}")
    }
  }
}

test "a stated lower bound isn't given a multiplier that it may not have" {
  expect_refused("At least $1 but less than $10k", ["$10k or more"])
  expect_refused(
    each("less than $10k but at least $1", "at least 1 but less than 5 million", ">10–20k")
  )
}

test "the band below still decides a stated lower bound's multiplier" {
  expect outcome(["$0", "At least $1 but less than $10k"]) == "[0, 0] [1, 10000)"
  expect outcome(["under 1 million", "at least 1 but less than 5 million"])
    == "(-∞, 1000000) [1000000, 5000000)"
}

test "a lower end is read if it isn't stated, or has just one reading" {
  expect outcome(["10 to under 20k"]) == "[10000, 20000)"
  expect outcome(["at least 500 but less than 1k"]) == "[500, 1000)"
  expect outcome(["over 0 but under 10k"]) == "(0, 10000)"
  expect outcome(["At least $1 but less than $10,000"]) == "[1, 10000)"
}
