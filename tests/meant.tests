// Writes labels from a known answer, in ways that people do. Where the text could mean something
// else it may be refused, but it's never read as any other band.

import bands { Bands, Number }

fn intervals(labels: [Text]) -> Text {
  Bands.read(labels, Number(1)).bands.map(band => band.text()).join(" ")
}

fn expect_meant_or_refused(label: Text, meant: Str) {
  found = intervals([label]) catch _ { return }
  expect (label, found) == (label, "{meant}")
}

type Value = Int where -30 <= it <= 30
type Width = Int where 1 <= it <= 30

test "a number is negative only if it was written with a minus" (low: Value, width: Width) {
  high = low + width
  for dash in ["-", "–", "—", "--", "---"] {
    for lead in ["", "{dash} ", "Ages {dash} ", "from {dash} "] {
      for joint in [dash, " {dash}", "{dash} ", " {dash} ", " to {dash} "] {
        // That would be "-10--5", which is how a range of two negative numbers is written.
        if low < 0 <= high and joint.trim_start() == "--" { continue }
        expect_meant_or_refused("{lead}{low}{joint}{high}", "[{low}, {high}]")
      }
    }

    expect_meant_or_refused("Below {dash} {high}", "(-∞, {high})")
    expect_meant_or_refused("Above {dash} {low}", "({low}, ∞)")
  }
}

test "a minus is read wherever it can't be anything else" (low: Value, width: Width) {
  minus = each("-", "–", "−", "− ", "−\u{2009}")
  (first, second) = (low.text().replace("-", minus), (low + width).text().replace("-", minus))
  for joint in ["-", "–", " - ", " to "] {
    expect intervals(["{first}{joint}{second}"]) == "[{low}, {low + width}]"
  }

  expect intervals(["{second} to {first}"]) == "[{low}, {low + width}]"
  expect intervals(["< {first}", "over {second}"]) == "(-∞, {low}) ({low + width}, ∞)"
}
