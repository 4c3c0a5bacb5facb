// Line charts made of characters. They only illustrate, so they use floats.

pub const width = 64
const max_steps = 15  // between the lowest row and the highest
const label_width = 7

// x runs from 0 at the left edge to 1 at the right.
pub data Point { x: F64, y: F64 }

pub data Series { mark: Char, points: List<Point> }

// Each row stands for a multiple of the step.
type Axis { step: Int, lowest: Int, highest: Int }

// Chooses the smallest step of 1, 2, 5, 10, 20 and so on that fits the values.
fn Axis.new(low: F64, high: F64) -> Axis {
  var magnitude = 1
  loop {
    for step in [magnitude, 2 * magnitude, 5 * magnitude] {
      (lowest, highest) = (nearest(low / F64(step)), nearest(high / F64(step)))
      if highest - lowest <= max_steps { return Axis { step, lowest, highest } }
    }

    magnitude *= 10
  }
}

fn nearest(value: F64) -> Int {
  value.round().to_int() else panic("a plotted value fits in an Int")
}

pub fn column_of(x: F64) -> Int { (x * F64(width)).to_int_clamped(0, width - 1) }

// Draws each series over those before it. Between them, they need at least one point.
pub fn draw(all_series: [Series]) -> Text {
  values = all_series.flat_map(series => series.points.map(point => point.y))
  (some(low), some(high)) =
    (values.min_by(y => y), values.max_by(y => y)) else panic("there's a point")
  axis = Axis(low, high)
  var rows = List.filled(axis.highest - axis.lowest + 1, blank_row())
  for series in all_series {
    cells = series.points.map(
      point => (column_of(point.x), axis.highest - nearest(point.y / F64(axis.step)))
    )
    for i in 1..cells.size { join_cells(edit rows, cells[i - 1], cells[i], series.mark) }
  }

  var text = ""
  for index, row in rows {
    text.add(labeled("{(axis.highest - index) * axis.step}", row))
  }

  text
}

// Each cell is a column and a row.
fn join_cells(edit rows: List<List<Char>>, from: (Int, Int), to: (Int, Int), mark: Char) {
  (across, down) = (to.0 - from.0, to.1 - from.1)
  steps = max(max(across.abs(), down.abs()), 1)
  for step in 0..=steps {
    rows[from.1 + down * step / steps][from.0 + across * step / steps] = mark
  }
}

pub fn blank_row() -> List<Char> { List.filled(width, ' ') }

// Returns one line of a chart.
pub fn labeled(label: Str, row: [Char]) -> Text {
  var line = "{label.pad_start(label_width)} |"
  for cell in row { line.push_char(cell) }
  line + "|\n"
}
