// The designer's table of saturation pressure by temperature.
import ./fraction { Exact, Figure, Fraction, Positive, exactly }

// Water has 611 Pa at 0 °C, so a table with less than this is in another unit, such as hPa or kPa.
pub const least_pressure_from_freezing: Figure = 100

// A temperature in °C, and its saturation pressure in Pa.
pub data Row { temperature: Figure, pressure: Positive }
  where temperature < 0 or pressure >= least_pressure_from_freezing

// Two neighboring rows. Between them, saturation pressure follows a straight line.
pub data Segment { colder: Row, warmer: Row }
  where colder.temperature < warmer.temperature and colder.pressure <= warmer.pressure

pub type Table { pub readonly segments: List<Segment> }
  // The table has no holes or overlaps.
  claim @segments.size > 0
  claim every i in 1..@segments.size { @segments[i - 1].warmer == @segments[i].colder }

pub type TableError = too_few_rows | repeated(temperature: Figure) | falls(colder: Row, warmer: Row)

pub spec fn Segment.covers(self, temperature: Exact) -> Bool {
  exactly(@colder.temperature).is_at_most(temperature)
    and temperature.is_at_most(exactly(@warmer.temperature))
}

pub spec fn Segment.exact_slope(self) -> Exact {
  exactly(@warmer.pressure)
    .minus(exactly(@colder.pressure))
    .over(exactly(@warmer.temperature).minus(exactly(@colder.temperature)))
}

pub spec fn Segment.line_at(self, temperature: Exact) -> Exact {
  temperature.minus(exactly(@colder.temperature))
    .times(@exact_slope())
    .plus(exactly(@colder.pressure))
}

// In Pa for each degree.
pub fn Segment.slope(self) -> Fraction {
  claim result.exact() == @exact_slope()

  rise = Fraction.from_figure(@warmer.pressure).minus(Fraction.from_figure(@colder.pressure))
  run = Fraction.from_figure(@warmer.temperature).minus(Fraction.from_figure(@colder.temperature))
  rise.over(run)
}

// Returns none if the temperature is outside this segment.
pub fn Segment.pressure_at(self, temperature: Fraction) -> Fraction? {
  claim (result is not none) == @covers(temperature.exact())
  claim if result is some(pressure) { pressure.exact() == @line_at(temperature.exact()) }

  lowest = Fraction.from_figure(@colder.temperature)
  highest = Fraction.from_figure(@warmer.temperature)
  if temperature.is_below(lowest) or highest.is_below(temperature) { return none }
  temperature.minus(lowest).times(@slope()).plus(Fraction.from_figure(@colder.pressure))
}

pub spec fn Table.has_row(self, row: Row) -> Bool {
  any segment in @segments { segment.colder == row or segment.warmer == row }
}

// The two rows give different temperatures, and pressure doesn't fall from the colder to the other.
pub spec fn are_consistent(a: Row, b: Row) -> Bool {
  (a.temperature < b.temperature and a.pressure <= b.pressure)
    or (b.temperature < a.temperature and b.pressure <= a.pressure)
}

pub spec fn are_all_consistent(rows: [Row]) -> Bool {
  every i in 0..rows.size {
    every j in 0..i { are_consistent(rows[j], rows[i]) }
  }
}

// The rows may come in any order.
pub fn Table.new(rows: [Row]) -> Table {
  claim succeeds == (rows.size >= 2 and are_all_consistent(rows))

  // The segments end at the designer's rows, all of them and no others.
  claim if succeeds {
    every row: Row { result.has_row(row) == rows.has(row) }
  }

  // No segment passes over a row.
  claim if succeeds {
    every segment in result.segments {
      every row in rows {
        not (segment.colder.temperature < row.temperature < segment.warmer.temperature)
      }
    }
  }

  if rows.size < 2 { fail TableError.too_few_rows }

  sorted = rows.sorted_by(row => row.temperature)
  var segments = List<Segment>()
  for i in 1..sorted.size {
    invariant segments.size == i - 1
    invariant every k, segment in segments {
      segment.colder == sorted[k] and segment.warmer == sorted[k + 1]
    }

    invariant are_all_consistent(sorted[..i])

    (colder, warmer) = (sorted[i - 1], sorted[i])
    if colder.temperature == warmer.temperature { fail TableError.repeated(colder.temperature) }
    if colder.pressure > warmer.pressure { fail TableError.falls(colder, warmer) }
    segments.push(Segment { colder, warmer })
  }

  Table { segments }
}

pub fn Table.lowest_temperature(self) -> Figure { @segments[0].colder.temperature }

pub fn Table.highest_temperature(self) -> Figure {
  @segments[@segments.size - 1].warmer.temperature
}

pub spec fn Table.covers(self, temperature: Exact) -> Bool {
  any segment in @segments { segment.covers(temperature) }
}

// Whether the table covers this temperature.
pub fn Table.reaches(self, temperature: Figure) -> Bool {
  claim result == @covers(exactly(temperature))

  proof covers_its_range(self, exactly(temperature))
  @lowest_temperature() <= temperature <= @highest_temperature()
}

// It means nothing for a temperature that the table doesn't cover.
pub spec fn Table.exact_pressure(self, temperature: Exact) -> Exact {
  (@segments.first_where(segment => segment.covers(temperature)) else @segments[0]).line_at(
    temperature
  )
}

// Returns none for a temperature that's beyond the table, which is never extrapolated.
pub fn Table.pressure_at(self, temperature: Fraction) -> Fraction? {
  claim (result is not none) == @covers(temperature.exact())
  claim if result is some(pressure) {
    any segment in @segments {
      segment.covers(temperature.exact())
        and pressure.exact() == segment.line_at(temperature.exact())
    }
  }

  claim if result is some(pressure) { pressure.exact() == @exact_pressure(temperature.exact()) }

  for segment in @segments {
    if segment.pressure_at(temperature) is some(pressure) { return pressure }
  }

  none
}

// The table covers each temperature from its coldest row to its warmest, and no other.
pub proof fn covers_its_range(table: Table, temperature: Exact) {
  require temperature.denominator > 0
  claim table.covers(temperature)
    == (exactly(table.lowest_temperature()).is_at_most(temperature)
      and temperature.is_at_most(exactly(table.highest_temperature())))

  segments_ascend(table)
  covers_up_to(table, table.segments.size - 1, temperature)
}

proof fn covers_up_to(table: Table, last: Int, temperature: Exact) {
  require 0 <= last < table.segments.size
  claim if exactly(table.segments[0].colder.temperature).is_at_most(temperature)
      and temperature.is_at_most(exactly(table.segments[last].warmer.temperature)) {
    table.covers(temperature)
  }

  if last > 0 { covers_up_to(table, last - 1, temperature) }
}

proof fn segments_ascend(table: Table) {
  claim every j, later in table.segments {
    every i in 0..j {
      table.segments[i].warmer.temperature <= later.colder.temperature
    }
  }
}

// A segment's line goes through both its rows.
pub proof fn line_meets_rows(segment: Segment, temperature: Exact) {
  require temperature.denominator > 0
  claim every row in [segment.colder, segment.warmer] {
    if temperature.equals(exactly(row.temperature)) {
      segment.line_at(temperature).equals(exactly(row.pressure))
    }
  }
}

// Between its rows, a segment's pressure is at least the colder one's, and so above zero.
pub proof fn line_is_positive(segment: Segment, temperature: Exact) {
  require temperature.denominator > 0, segment.covers(temperature)
  claim exactly(segment.colder.pressure).is_at_most(segment.line_at(temperature))
  claim segment.line_at(temperature).numerator > 0 and segment.line_at(temperature).denominator > 0
}

// A temperature has one saturation pressure, even at a row that two segments share.
proof fn segments_agree(table: Table, a: Segment, b: Segment, temperature: Exact) {
  require temperature.denominator > 0, table.segments.has(a), table.segments.has(b)
  require a.covers(temperature), b.covers(temperature)
  claim a.line_at(temperature).equals(b.line_at(temperature))

  // Segments go up in temperature, so two can only overlap at a row that they share.
  segments_ascend(table)
  prove a == b or a.warmer == b.colder or b.warmer == a.colder

  line_meets_rows(a, temperature)
  line_meets_rows(b, temperature)
}

// So any segment that covers a temperature gives the table's pressure for it.
pub proof fn table_follows_segment(table: Table, segment: Segment, temperature: Exact) {
  require temperature.denominator > 0, table.segments.has(segment), segment.covers(temperature)

  pressure = table.exact_pressure(temperature)
  claim pressure.equals(segment.line_at(temperature))
  claim pressure.numerator > 0 and pressure.denominator > 0

  first = table.segments.first_where(each => each.covers(temperature)) else segment
  line_is_positive(first, temperature)
  segments_agree(table, first, segment, temperature)
}
