// Reads a shipping rate card that has two mistakes in it, reports on it, and prices some parcels.

import bands { Bands, Number }

type Kilograms = Decimal(1)
type Usd = Decimal(2)

data Rate { label: Text, price: Usd }

const rates: List<Rate> = [
  Rate { label: "up to 1 kg", price: 4.50 },
  Rate { label: "1–5 kg", price: 7.00 },
  Rate { label: "6–20 kg", price: 12.00 },
  Rate { label: "over 18 kg", price: 30.00 },
]

fn print_report(card: Bands) {
  for at, band in card.bands {
    Console.print("{card.labels[at]} is {band}")
    for inference in card.inferences {
      if inference.band == at { Console.print("  {inference.choice}") }
    }
  }

  for gap in card.gaps { Console.print("Gap: {gap.first} to {gap.last}") }
  for overlap in card.overlaps { Console.print("Overlap: {names(overlap.bands)}") }
}

fn quote(card: Bands, weight: Kilograms) -> Text {
  match card.classify(Number.from_decimal(weight)) {
    :band(at) => "${rates[at].price}"
    :overlap(owners) => "two rates apply, {names(owners)}"
    :gap | :outside => "no rate applies"
    :off_step => "the scale can't show that weight"
  }
}

fn names(owners: [Int]) -> Text { owners.map(at => rates[at].label).join(" and ") }

fn main() {
  card = Bands.read(rates.map(rate => rate.label), step: Number.parse("0.1"))
  print_report(card)

  weights: List<Kilograms> = [1.0, 1.1, 5.5, 19.0]
  for weight in weights { Console.print("{weight} kg: {quote(card, weight)}") }
}
