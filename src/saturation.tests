fn row(temperature: Figure, pressure: Positive) -> Row { Row { temperature, pressure } }

fn look_up(temperature: Figure) -> Text? {
  unsorted = Table([row(10, 1228), row(-10, 260), row(0, 611)])
  unsorted.pressure_at(Fraction.from_figure(temperature)).map(pressure => pressure.to_fixed(2))
}

test "a row's own temperature gives its pressure" {
  expect look_up(-10) == "260.00"
  expect look_up(0) == "611.00"
  expect look_up(10) == "1228.00"
}

test "between rows, the pressure follows a straight line" {
  expect look_up(-5) == "435.50"
  expect look_up(2.5) == "765.25"
}

test "nothing is guessed beyond the table" {
  expect look_up(-10.000000001) is none
  expect look_up(10.000000001) is none
}

test "a table that can't be right is rejected" {
  expect Table([]) fails :too_few_rows
  expect Table([row(0, 611)]) fails :too_few_rows
  expect Table([row(0, 611), row(5, 872), row(0, 611)]) fails :repeated(0)
  expect Table([row(0, 611), row(5, 187)]) fails :falls(..)
}
