// Values that are allowed, but that could make a wall look drier or warmer than it is.
import ./air_gaps
import ./fraction { Figure, Fraction, plain }
import ./wall { Layer, Wall }

// With rows this many degrees apart, a straight line is within about 3% of water's real curve.
const widest_table_step: Figure = 5

// The real curve sags below the straight line between two rows. Only the rows around the wall's own
// temperatures matter.
pub fn about_table(wall: Wall) -> Text? {
  coldest = min(wall.indoor.temperature, wall.outdoor.temperature)
  warmest = max(wall.indoor.temperature, wall.outdoor.temperature)
  wide = try wall.saturation.segments.first_where(segment => {
    (from, to) = (segment.colder.temperature, segment.warmer.temperature)
    step = Fraction.from_figure(to).minus(Fraction.from_figure(from))  // It may not fit a Figure.
    Fraction.from_figure(widest_table_step).is_below(step) and from < warmest and coldest < to
  })

  "The saturation table jumps from {plain(wide.colder.temperature)} °C to {plain(wide.warmer.temperature)} °C. "
    + "A straight line between such rows is too high, and can hide condensation. "
    + "Give a row at least every {plain(widest_table_step)} °C."
}

pub fn about_layer(layer: Layer) -> Text? {
  if not air_gaps.insulates_like_still_air(layer) { return none }
  "its resistance is as high as still air's conductivity would give. "
    + "Check that it allows for radiation and moving air."
}
