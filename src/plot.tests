fn line(mark: Char, points: [(F64, F64)]) -> Series {
  Series { mark, points: points.map(((x, y)) => Point { x, y }) }
}

fn row(label: Str, cells: Str) -> Text { "{label.pad_start(7)} |{cells.pad_end(width)}|\n" }

test "the axis has round steps" {
  expect Axis(-5.0, 10.0) == Axis { step: 1, lowest: -5, highest: 10 }
  expect Axis(-9.6, 18.6) == Axis { step: 2, lowest: -5, highest: 9 }
  expect Axis(207.0, 2154.0) == Axis { step: 200, lowest: 1, highest: 11 }
}

test "a level line takes one row" {
  expect draw([line('o', [(0.0, 20.0), (1.0, 20.0)])]) == row("20", "o".repeat(width))
}

test "a sudden fall is drawn without a break, over earlier series" {
  expect draw([line('.', [(0.0, 1.0), (0.05, 1.0)]), line('o', [(0.02, 2.0), (0.02, 0.0)])])
    == row("2", " o") + row("1", ".o..") + row("0", " o")
}
