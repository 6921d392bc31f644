// Labels whose text can't settle their meaning are refused by name, and those that only look like
// them are still read.

import bands { Bands, Number, Options }
import ./english { Relation }
import ./outcomes { expect_refused, outcome }

test "a stated lower bound isn't given a multiplier that it may not have" {
  expect_refused("At least $1 but less than $10k", ["$10k or more"])
  expect_refused(
    each("less than $10k but at least $1", "at least 1 but less than 5 million", ">10–20k")
  )
}

test "the band below still decides a stated lower bound's multiplier" {
  expect outcome(["$0", "At least $1 but less than $10k"]) == "[0, 0] [1, 10000)"
  expect outcome(["under 1 million", "at least 1 but less than 5 million"])
    == "(-∞, 1000000) [1000000, 5000000)"
}

test "a lower end is read if it isn't stated, or has just one reading" {
  expect outcome(["10 to under 20k"]) == "[10000, 20000)"
  expect outcome(["at least 500 but less than 1k"]) == "[500, 1000)"
  expect outcome(["over 0 but under 10k"]) == "(0, 10000)"
  expect outcome(["At least $1 but less than $10,000"]) == "[1, 10000)"
}

// Returns every way to state a range's lower end.
fn with_stated_start(low: Str, high: Str) -> List<Text> {
  bounds =
    (Relation.at_least.phrases() + Relation.more.phrases()).map(phrase => phrase.replace("_", low))
  bounds.map(bound => "{bound} but under {high}")
    + bounds.map(bound => "under {high} but {bound}")
    + [">{low}–{high}", "[{low}, {high})", "{low}–{high} inclusive", "{low}–{high} exclusive"]
}

test "a stated lower bound is read only if its range ascends in just one way" {
  (multiplier, factor) = each(("k", 1000), (" million", 1_000_000))
  (low, high) = (each(-6000, -5, -1, 0, 1, 5, 500, 6000), each(-5, 5))
  end = high * factor
  starts = Set.of([low, low * factor].filter(start => start < end)).keys()
  for label in with_stated_start("{low}", "{high}{multiplier}") {
    if starts is [start] {
      found = Bands.read([label], Number(1)).bands[0]
      expect (label, found.low?.value) == (label, some(Number(start)))
    } else {
      expect_refused(label, ["{end}+"])
    }
  }
}

type Start = Int where 1 <= it <= 999

test "a stated lower bound starts where the band below ends, with a multiplier or without" (
  low: Start,
) {
  start = low * each(1, 1000)
  label = "at least {low} but under {low + 1}k"
  (below, band) = ("(-∞, {start})", "[{start}, {low + 1}000)")
  expect outcome(["under {start}", label]) == "{below} {band}"
  expect outcome([label, "under {start}"]) == "{band} {below}"
  expect_refused(label, ["under -5k"])
}

test "\"and under an hour\" isn't taken to mean \"or less, per hour\"" {
  expect_refused(
    each("30 minutes and under an hour", "6 months and below a year", "500 yards and under a mile")
  )
}

test "an article after a bound is read where it has one meaning" {
  expect outcome(["30 minutes or less a day"]) == "(-∞, 30]"
  expect outcome(["$10 and under an hour"]) == "(-∞, 10]"
  expect outcome(["500 and under a thousand"]) == "[500, 1000)"
}

test "a bound is a rate only if it can't be the start of a range" {
  (money, others): (List<Text>, List<Text>) =
    (["$30", "30 €", "USD 30", "0.03k GBP"], ["30", "30 min", "0.03k yards"])
  amount = each(money + others)
  rate = each(" an hour", " A Year", " a furlong", "-a day", "-a-day", " per hour", "/day")
  for phrase in Relation.at_most.suffixes() + ["_ & under", "_ AND BELOW"] {
    label = phrase.replace("_", amount) + rate

    // These are the phrases that can go on to an upper end, as in "30 and under 60".
    starts_range = outcome([phrase.replace("_", "30") + " 60"]) == "[30, 60)"
    if starts_range and rate is not " per hour" | "/day" and not money.has(amount) {
      expect_refused(label, ["40–50", "over 50"])
    } else {
      expect (label, outcome([label])) == (label, "(-∞, 30]")
    }
  }
}

test "money isn't taken for a rate per dollar, euro or grand" {
  expect_refused(each("50¢ and under a dollar", "$500 and under a grand"))

  (amount, noun) = (each("$30", "30 €", "USD 30", "30"), each("dollar", "Euro", "grand a month"))
  expect_refused("{amount} {each("and under", "and below", "& under")} a {noun}", ["over 50"])
  expect outcome(["{amount} or under a {noun}"]) == "(-∞, 30]"
}

expect outcome(["5 and under A"]) == "(-∞, 5]"

test "a decade isn't taken for a number of seconds" {
  expect outcome(["under 20", "20s", "30s", "40+"]) == "refused 1: 20s"
  expect_refused("20s", ["under 20", "30+"])
  expect_refused("1990s")
}

test "seconds are read where they aren't written as a lone decade is" {
  expect outcome(["under 30s", "30s–60s", "over 60s"]) == "(-∞, 30) [30, 60] (60, ∞)"
  expect outcome(["15s", "30 s"]) == "[15, 15] [30, 30]"
}

test "a single value with an s is read only if it can't name a decade" (tens: u16) {
  number = Number.parse("{tens}{each("0", "1", "5", "0.5", "000000000000000")}")
  shape = each("_s", "_S", "aged _s", "$_s", "_s cohort", "_s–_s")
  label = shape.replace("_", number.text())
  if number.text().ends_with("0") {
    expect_refused(label, ["under 10 years", "10–19 years"])
  } else {
    expect outcome([label]) == "[{number}, {number}]"
  }

  for seconds in [" s", "sec", "secs"] {
    expect outcome(["{number}{seconds}"]) == "[{number}, {number}]"
  }

  expect outcome(["{number}s+"]) == "[{number}, ∞)"
}

test "mil isn't taken for a unit beside a multiplier" {
  expect_refused("1–5 mil", ["under 500k"])
  expect_refused("10–20 Grand", ["under 10k"])
}

test "mil is a unit where no label has a multiplier" {
  expect outcome(["1–5 mil", "5–10 mil"]) == "[1, 5) [5, 10]"
  expect Bands.read(["1–5 mil", "5–10 mil"], Number(1)).unit == "mil"
}

test "slang for a multiplier is a unit only in a set that has no multiplier" {
  word = each("mil", "mill", "bil", "thou", "grand")
  shape = each("1–5 _", "1_–5", "over 5 _.", "5+ _", "[1, 5) _", "two _ a year or more")
  label = shape.replace("_", each("{word}", word.upper_ascii()))
  for other in ["under 500k", "2 million+", "under $1m", "0.5–1M people"] {
    expect_refused(label, ["{other}", "0"])
  }

  expect outcome(["under 1m", label], Options { letters: :multipliers }) == "refused 1: {label}"
  expect outcome([label, "0"]) == outcome([shape.replace("_", "kg"), "0"])
  expect outcome(["under 1k", "1–5k per {word}"]) == "(-∞, 1000) [1000, 5000]"
}

test "slang is refused beside a multiplier in its own label" {
  expect_refused(each("500k–1 mil", "1 thou–5k", "over a hundred grand", "1k+ per 100 thou"))
}

test "slang isn't blamed on a label whose band below it hides" {
  expect_refused("$10–20 grand", ["under $5", "at least $5 but less than $10k"])
}

test "the abbreviation \"No.\" doesn't negate a bound" {
  expect_refused(each("No. < 5", "no. over 5"))
  expect outcome(["no more than 5"]) == "(-∞, 5]"
}

test "\"strictly\" isn't taken for a unit" { expect_refused("up to 5 strictly") }

test "\"no\" negates a comparison only if it has no period" {
  (relation, no) = (each(Relation.all), each("no", "No", "NO"))
  for phrase in relation.prefixes() {
    bound = phrase.replace("_", "5")
    other = if relation.is_upper_bound() { "under 9" } else { "over 1" }
    for lead in ["", "{other} but "] {
      found = Bands.read(["{lead}{no} {bound}"], Number(1)).bands[0]
      for value in 4..=6 {
        expect found.holds(Number(value)) != relation.holds(value, 5)
      }

      for period in [".", ". ", "．"] {
        expect_refused("{lead}{no}{period}{bound}", ["10–20", "20+"])
      }
    }
  }
}

test "\"strictly\" is refused wherever it stands in a label" {
  word = each("strictly", "Strictly", "(strictly)")
  phrases = Relation.all.flat_map(relation => relation.phrases())
  for phrase in ["up to _", "from _", "1 to _", "_", "[1, _ ]"] + phrases {
    parts = phrase.replace("_", "5 kg").words().list()
    for at in 0..=parts.size {
      expect_refused((parts[..at] + [word] + parts[at..]).join(" "), ["10–20 kg"])
    }
  }
}

test "a range of euros isn't taken for an exponent" {
  expect_refused("5e-10e")
  expect outcome(["1e3–2e3"]) == "[1000, 2000]"
}

type Exponent = Int where 1 <= it <= 12

test "an exponent is read before any unit but e" (low: Start, high: Exponent) {
  (e, sign) = (each("e", "E"), each("-", "–", "+", ""))
  numeral = "{low}{e}{sign}{high}"
  for shape in [
    "_e", "_ E", "_e a day", "_e/h", "_k e", "under _e", "_+ e", "0 to _e", "[0, _] e",
  ] {
    expect_refused(shape.replace("_", numeral), ["under 5 €", "at least 5 but under 10k €"])
  }

  value = Number.parse(numeral.replace("–", "-"))
  for unit in ["", "eV", " €", " each"] { expect outcome([numeral + unit]) == "[{value}, {value}]" }
}

test "e is a unit after a number that has no exponent" {
  expect outcome([each("5-10e", "5e - 10e", "5e to 10e", "five e to ten e")]) == "[5, 10]"
}
