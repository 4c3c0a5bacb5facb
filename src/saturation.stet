// The designer's table of saturation pressure by temperature.
import ./fraction { Exact, Figure, Fraction, Positive, exactly }

// A temperature in °C, and its saturation pressure in Pa.
pub data Row { temperature: Figure, pressure: Positive }

// Two neighboring rows. Between them, saturation pressure follows a straight line.
pub data Segment { colder: Row, warmer: Row }
  where colder.temperature < warmer.temperature and colder.pressure <= warmer.pressure

pub type Table { pub readonly segments: List<Segment> }
  // The table has no holes or overlaps.
  claim @segments.size > 0
  claim every i in 1..@segments.size { @segments[i - 1].warmer == @segments[i].colder }

pub type TableError = too_few_rows | repeated(temperature: Figure) | falls(colder: Row, warmer: Row)

pub spec fn Segment.covers(self, temperature: Exact) -> Bool {
  exactly(@colder.temperature).is_at_most(temperature)
    and temperature.is_at_most(exactly(@warmer.temperature))
}

pub spec fn Segment.exact_slope(self) -> Exact {
  exactly(@warmer.pressure)
    .minus(exactly(@colder.pressure))
    .over(exactly(@warmer.temperature).minus(exactly(@colder.temperature)))
}

pub spec fn Segment.line_at(self, temperature: Exact) -> Exact {
  temperature.minus(exactly(@colder.temperature))
    .times(@exact_slope())
    .plus(exactly(@colder.pressure))
}

// In Pa for each degree.
pub fn Segment.slope(self) -> Fraction {
  claim result.exact() == @exact_slope()

  rise = Fraction.from_figure(@warmer.pressure).minus(Fraction.from_figure(@colder.pressure))
  run = Fraction.from_figure(@warmer.temperature).minus(Fraction.from_figure(@colder.temperature))
  rise.over(run)
}

// Returns none if the temperature is outside this segment.
pub fn Segment.pressure_at(self, temperature: Fraction) -> Fraction? {
  claim (result is not none) == @covers(temperature.exact())
  claim if result is some(pressure) { pressure.exact() == @line_at(temperature.exact()) }

  lowest = Fraction.from_figure(@colder.temperature)
  highest = Fraction.from_figure(@warmer.temperature)
  if temperature.is_below(lowest) or highest.is_below(temperature) { return none }
  temperature.minus(lowest).times(@slope()).plus(Fraction.from_figure(@colder.pressure))
}

// The rows may come in any order.
pub fn Table.new(rows: [Row]) -> Table {
  if rows.size < 2 { fail TableError.too_few_rows }

  sorted = rows.sorted_by(row => row.temperature)
  var segments = List<Segment>()
  for i in 1..sorted.size {
    (colder, warmer) = (sorted[i - 1], sorted[i])
    if colder.temperature == warmer.temperature { fail TableError.repeated(colder.temperature) }
    if colder.pressure > warmer.pressure { fail TableError.falls(colder, warmer) }
    segments.push(Segment { colder, warmer })
  }

  Table { segments }
}

pub fn Table.lowest_temperature(self) -> Figure { @segments[0].colder.temperature }

pub fn Table.highest_temperature(self) -> Figure {
  @segments[@segments.size - 1].warmer.temperature
}

// Returns none for a temperature that's beyond the table, which is never extrapolated.
pub fn Table.pressure_at(self, temperature: Fraction) -> Fraction? {
  claim (result is not none) == any segment in @segments { segment.covers(temperature.exact()) }
  claim if result is some(pressure) {
    any segment in @segments {
      segment.covers(temperature.exact())
        and pressure.exact() == segment.line_at(temperature.exact())
    }
  }

  for segment in @segments {
    if segment.pressure_at(temperature) is some(pressure) { return pressure }
  }

  none
}
