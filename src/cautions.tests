import ./fraction { Positive }
import ./samples { air_of, solid, table_of }

fn table_caution(indoor: Figure, outdoor: Figure) -> Text? {
  table = table_of([(-20, 103), (0, 611), (5, 872), (10, 1227), (20, 2337)])
  about_table(table, air_of(indoor, 50), air_of(outdoor, 50))
}

test "rows that are far apart matter only at the wall's own temperatures" {
  expect table_caution(10, 0) is none
  expect table_caution(10, -1)?.starts_with("The saturation table jumps from -20 °C to 0 °C.")
    == true
  expect table_caution(0, 11)?.starts_with("The saturation table jumps from 10 °C to 20 °C.")
    == true
}

fn gap(resistance: Positive) -> Layer { Layer { ..solid(50, 1, 1), thermal: :gap(resistance) } }

test "a gap's resistance is doubted only if it's as high as still air's" {
  expect about_layer(gap(2)) is not none
  expect about_layer(gap(each(0.18, 0.66))) is none
  expect about_layer(solid(50, 0.02, 60)) is none
}

test "a gap is doubted from exactly its thickness over 0.028" {
  expect about_layer(Layer { ..gap(2), thickness: 56 }) is not none
  expect about_layer(Layer { ..gap(1.999999999), thickness: 56 }) is none
}

test "rows are doubted as soon as they're over 5 °C apart, even if both airs are between them" {
  air = air_of(2, 50)
  expect about_table(table_of([(0, 611), (5, 872)]), air, air) is none
  expect about_table(table_of([(0, 611), (5.000000001, 872)]), air, air) is not none
}
