// Leaves multipliers and units out of generated ranges, or writes them downward, and checks that
// just those choices are listed, once each.

import bands { Bands, Choice, Inference, Number }

type Start = Int where 1 <= it <= 400
type Width = Int where 2 <= it <= 99

// As in "10k–20k", "10–20k", "10k–20" and "20k–10k".
type Shape = full | spread_back | spread_forward | downward

data Row { width: Width, shape: Shape, first_has_unit: Bool, second_has_unit: Bool }

type Rows = List<Row> where it.size <= 6

fn Row.label(self, low: Int) -> Text {
  high = low + @width
  (first, second) = match @shape {
    :full => ("{low}k", "{high}k")
    :spread_back => ("{low}", "{high}k")
    :spread_forward => ("{low}k", "{high}")
    :downward => ("{high}k", "{low}k")
  }

  "{first}{if @first_has_unit { " kg" } else { "" }}–{second}{if @second_has_unit { " kg" } else { "" }}"
}

fn Row.choices(self, low: Int, has_shared_unit: Bool) -> List<Choice> {
  high = low + @width
  var choices: List<Choice> = match @shape {
    :full => []
    :spread_back => [:scale(Number(low), Number(low * 1000))]
    :spread_forward => [:scale(Number(high), Number(high * 1000))]
    :downward => [:reversed]
  }

  if has_shared_unit and not (@first_has_unit and @second_has_unit) { choices.push(:unit("kg")) }
  choices
}

test "shortened labels give the same bands, and list what was filled in" (
  start: Start,
  rows: Rows,
) {
  has_shared_unit = rows.any(row => row.first_has_unit or row.second_has_unit)
  var labels = List<Text>(), written_out = List<Text>(), expected = List<Inference>()
  var low: Int = start
  for band, row in rows {
    labels.push(row.label(low))
    written_out.push("{low}000–{low + row.width}000")
    for choice in row.choices(low, has_shared_unit) { expected.push(Inference { band, choice }) }
    low += row.width
  }

  found = Bands.read(labels, Number(1))
  expect found.bands == Bands.read(written_out, Number(1)).bands
  expect found.inferences.filter(made => made.choice is not :low(_) | :high(_)) == expected
  expect if has_shared_unit { found.unit == "kg" } else { found.unit is none }
  expect Bands.read(labels.reversed(), Number(1)).bands == found.bands.reversed()
}
