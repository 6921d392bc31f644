fn read_plainly(texts: [Text]) -> Reading { read_all(texts, Number(1), :point, :inferred) }

test "a unit is spread to each number that lacks it, and that's listed" {
  found = read_plainly(["under 10", "10–20 kg", "20 kg–30 kg"])
  expect found.unit.text == "kg"
  expect found.choices == [[:unit("kg")], [:unit("kg")], []]
}

test "a range that's written downward is turned around, and that's listed" {
  found = read_plainly(["100–90"])
  expect found.ranges == read_plainly(["90–100"]).ranges
  expect found.choices == [[:reversed]]
}

test "a range from a number to itself is that single value" {
  (range, single) = (read_plainly(["5–5"]), read_plainly(["5"]))
  expect (range.ranges, range.choices, range.unit) == (single.ranges, single.choices, single.unit)
}

test "stated bounds that leave no room are refused" {
  text = each("over 100 to 90", "5 to <5", "under 10 and over 20", "[2, 1]")
  expect read_plainly([text]) fails LabelError { problem: :holds_nothing, .. }
}

test "unknown words after a lone number aren't spread as a unit" {
  expect read_plainly(["18–64", "65 und älter"]) fails LabelError {
    index: 1,
    problem: :doubtful_unit("und älter"),
    ..,
  }

  expect read_plainly(["1 room", "2–3 rooms", "4+"]).unit.text == "room"
  expect read_plainly(["1 year", "2–3"]).unit.text == "year"
}

fn error_text(label: Str) -> Text {
  _ = read_plainly(["1–2", label]) catch error { return error.text() }
  "accepted"
}

test error_text {
  "Not sure" => `can't read the label "Not sure": "Not" isn't understood there`
  "5 to"     => `can't read the label "5 to": a number is missing`
  "2,5"      => `can't read the label "2,5": the separators in 2,5 don't fit the decimal mark`
  "5–9+"     => `can't read the label "5–9+": it bounds the same end in two ways`
  "5 to <5"  => `can't read the label "5 to <5": no number is within both of its bounds`
  "5 g–6 kg" => `can't read the label "5 g–6 kg": "g" and "kg" are different units`
  "5 ff."    => `can't read the label "5 ff.": no other label shows that "ff" is a unit`
}

expect error_text("over 5 but under 9k").ends_with("write both numbers in full")

test "a shortened year isn't taken for a range that's written downward" {
  expect error_text(each("2010–15", "1999–00")).ends_with("may be short for a longer one")
}

expect read_plainly(["1 kg", "2", "3+ lb"]) fails LabelError {
  index: 2,
  problem: :mixed_units("kg", "lb"),
  ..,
}

test "a range whose second multiplier isn't known isn't turned around" {
  label = each("500k–1 mils", "50 lakh–1 Cr", "100k–90")
  expect read_plainly([label]) fails LabelError { problem: :shortened_number, .. }
  expect read_plainly(["500k–1 mil"]) fails LabelError { problem: :multiplier_or_unit("mil"), .. }
  expect read_plainly([each("1M–500k", "1k–0", "1,500–1k")]).choices[0].has(:reversed)
}
