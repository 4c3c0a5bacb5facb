// Values that are allowed, but that could make a wall look drier or warmer than it is.
import ./air_gaps
import ./fraction { Figure, Fraction, plain }
import ./saturation { Table }
import ./wall { Air, Layer, Wall }

// With rows this many degrees apart, a straight line is within about 3% of water's real curve.
const widest_table_step: Figure = 5

pub fn for_usual_report(wall: Wall) -> Text {
  lines(wall, about_table(wall.saturation, wall.indoor, wall.outdoor))
}

// The wall's own airs play no part in a year. The table is judged by the first season that earns a
// caution.
pub fn for_year_report(wall: Wall) -> Text {
  for season in wall.seasons {
    if about_table(wall.saturation, season.indoor, season.outdoor) is some(caution) {
      return lines(wall, caution)
    }
  }

  lines(wall, none)
}

// Returns a line for the table's caution, if there is one, and then for each layer's.
fn lines(wall: Wall, table_caution: Text?) -> Text {
  var text = ""
  if table_caution is some(caution) { text.add("CAUTION: {caution}\n") }
  for index, layer in wall.layers {
    if about_layer(layer) is some(caution) {
      text.add("CAUTION: {wall.layer_title(index)}: {caution}\n")
    }
  }

  text
}

// The real curve sags below the straight line between two rows. Only the rows around the two airs'
// temperatures, or between them, matter.
fn about_table(table: Table, indoor: Air, outdoor: Air) -> Text? {
  coldest = min(indoor.temperature, outdoor.temperature)
  warmest = max(indoor.temperature, outdoor.temperature)
  wide = try table.segments.first_where(segment => {
    (from, to) = (segment.colder.temperature, segment.warmer.temperature)
    step = Fraction.from_figure(to).minus(Fraction.from_figure(from))  // It may not fit a Figure.
    Fraction.from_figure(widest_table_step).is_below(step) and from < warmest and coldest < to
  })

  "The saturation table jumps from {plain(wide.colder.temperature)} °C to {plain(wide.warmer.temperature)} °C. "
    + "A straight line between such rows is too high, and can hide condensation. "
    + "Give a row at least every {plain(widest_table_step)} °C."
}

fn about_layer(layer: Layer) -> Text? {
  if not air_gaps.insulates_like_still_air(layer) { return none }
  "its resistance is as high as still air's conductivity would give. "
    + "Check that it allows for radiation and moving air."
}
