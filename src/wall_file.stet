// Reads a wall file. README.md describes its layout.
import ./fields { Field, Fields, Mistake, mistake }
import ./fraction { Figure, Positive, figure_scale, plain }
import ./layer_lines { Materials }
import ./saturation { Row, Table, TableError, least_pressure_from_freezing }
import ./wall {
  Air, Days, Layer, NonNegative, Percent, Season, SurfaceResistances, Wall, are_in_table,
}

// There's no line for a mistake in the file as a whole.
pub data InvalidWall { line: Int?, message: Text }

const absolute_zero: Figure = -273.15

// All that Unicode counts as the end of a line, besides LF. If one were left out, a comment could
// hide the layer that follows it. CR LF comes before CR, so that it ends just one line.
const other_line_endings: List<Text> = [
  "\r\n",
  "\r",
  "\u{b}",
  "\u{c}",
  "\u{85}",
  "\u{2028}",
  "\u{2029}",
]

// An indoor or an outdoor line.
type AirLine { air: Air, surface_resistance: NonNegative }

// What the lines so far have said.
type Draft {
  indoor: AirLine? = none,
  outdoor: AirLine? = none,
  materials: Materials = Map(),
  layers: List<Layer> = [],
  rows: List<Row> = [],
  seasons: List<Season> = [],
  water_limit: NonNegative? = none,
}

pub fn parse(text: Str) -> Wall {
  var draft = Draft {}, unified = Text(text)
  for ending in other_line_endings { unified = unified.replace(ending, "\n") }
  for index, line in unified.lines() {
    (content, _) = line.cut('#')
    draft.add(content.words().list()) catch e {
      fail InvalidWall { line: index + 1, message: e.message }
    }
  }

  draft.finish() catch e { fail InvalidWall { line: none, message: e.message } }
}

fn Draft.add(edit self, words: [Str]) {
  // No line changes a material or a layer that's above it.
  claim every name: Text {
    if (old @materials).has(name) { @materials.get(name) == (old @materials).get(name) }
  }

  claim @layers.size >= old @layers.size and @layers[..old @layers.size] == old @layers

  keyword = words.first() else return
  rest = words[1..]
  match keyword {
    "indoor" if @indoor is none => @indoor = parse_air_line(rest)
    "outdoor" if @outdoor is none => @outdoor = parse_air_line(rest)
    "indoor" | "outdoor" => fail mistake("there's already an {keyword} line")
    "material" => layer_lines.define_material(edit @materials, rest)
    "solid" => @layers.push(layer_lines.parse_layer(:solid, rest, @materials))
    "gap" => @layers.push(layer_lines.parse_layer(:gap, rest, @materials))
    "saturation" => @rows.push(parse_row(rest))
    "season" => @seasons.push(parse_season(rest))
    "limit" if @water_limit is none => @water_limit = parse_limit(rest)
    "limit" => fail mistake("there's already a limit line")
    else => fail mistake(
      "a line begins with indoor, outdoor, material, solid, gap, saturation, season or limit, "
        + "not \"{keyword}\""
    )
  }
}

fn Draft.finish(self) -> Wall {
  indoor = @indoor else fail mistake("there's no indoor line")
  outdoor = @outdoor else fail mistake("there's no outdoor line")
  if @layers.is_empty() {
    fail mistake("the wall has no layers; add a solid or a gap line")
  }

  saturation = Table(@rows) catch e { fail mistake(explain_table(e)) }
  check_seasons(@seasons, saturation)
  check_airs(indoor.air, outdoor.air, saturation)
  Wall {
    indoor: indoor.air,
    outdoor: outdoor.air,
    surfaces: SurfaceResistances {
      inner: indoor.surface_resistance,
      outer: outdoor.surface_resistance,
    },
    layers: @layers,
    saturation,
    seasons: @seasons,
    water_limit: @water_limit,
  }
}

// A file needn't have seasons, but any that it has must make up a year.
fn check_seasons(seasons: [Season], table: Table) {
  claim if succeeds {
    every season in seasons { are_in_table(season.indoor, season.outdoor, table) }
  }

  if seasons.is_empty() { return }

  days = seasons.sum(season => season.days)
  if days is not 365 | 366 { fail mistake("{rule_for_days}, but they total {days}") }
  for season in seasons {
    check_airs(season.indoor, season.outdoor, table) catch e {
      fail mistake("{e.message} in {season.name}")
    }
  }
}

fn check_airs(indoor: Air, outdoor: Air, table: Table) {
  claim succeeds == are_in_table(indoor, outdoor, table)

  if not table.reaches(indoor.temperature) { fail beyond_table(table, "indoor", indoor) }
  if not table.reaches(outdoor.temperature) { fail beyond_table(table, "outdoor", outdoor) }
}

fn parse_air_line(words: [Str]) -> AirLine {
  given = Fields.parse(words, [:temperature, :humidity, :surface_resistance])
  air = given_air(given, :temperature, :humidity)
  surface_resistance = NonNegative.of(given.required(:surface_resistance))
    else fail mistake("surface-resistance can't be negative")
  AirLine { air, surface_resistance }
}

fn given_air(given: Fields, temperature: Field, humidity: Field) -> Air {
  Air {
    temperature: given.required(temperature),
    humidity: Percent.of(given.required(humidity))
      else fail mistake("{humidity.key} must be from 0% to 100%"),
  }
}

fn parse_row(words: [Str]) -> Row {
  [degrees, pascals] =
    words else fail mistake("expected a temperature and a pressure, as in saturation 20 2337")
  temperature = fields.parse_figure(degrees)
  if temperature < absolute_zero { fail mistake("{degrees} °C is below absolute zero") }
  figure = fields.parse_figure(pascals)
  if temperature >= 0 and figure < least_pressure_from_freezing {
    fail mistake(
      "saturation pressures are in Pa, and {pascals} is too low for {degrees} °C; "
        + "water has 611 Pa at 0 °C, so check that the table isn't in hPa or kPa"
    )
  }

  pressure = Positive.of(figure) else fail mistake("a saturation pressure must be above 0")
  Row { temperature, pressure }
}

fn parse_season(words: [Str]) -> Season {
  name_end = fields.find_name_end(words)
  if name_end == 0 { fail fields.missing_name("season") }
  given =
    Fields.parse(words[name_end..], [:days, :indoor, :indoor_humidity, :outdoor, :outdoor_humidity])
  Season {
    name: words[..name_end].join(" "),
    days: whole_days(given.required(:days)) else fail mistake(rule_for_days),
    indoor: given_air(given, :indoor, :indoor_humidity),
    outdoor: given_air(given, :outdoor, :outdoor_humidity),
  }
}

fn whole_days(figure: Figure) -> Days? {
  if figure.units % figure_scale == 0 { Days.of(figure.units / figure_scale) } else { none }
}

fn parse_limit(words: [Str]) -> NonNegative {
  NonNegative.of(Fields.parse(words, [:water]).required(:water))
    else fail mistake("water can't be negative")
}

const rule_for_days = "the seasons' days must be whole, above 0, and total 365 or 366"

fn explain_table(error: TableError) -> Text {
  match error {
    :too_few_rows => "the table needs at least two saturation lines, such as saturation 20 2337"
    :repeated(temperature) => "the saturation table gives {plain(temperature)} °C twice"
    :falls(colder, warmer) => "saturation pressure rises with temperature, but the table's falls "
      + "from {plain(colder.temperature)} °C to {plain(warmer.temperature)} °C"
  }
}

fn beyond_table(table: Table, side: Str, air: Air) -> Mistake {
  (lowest, highest) = (table.lowest_temperature(), table.highest_temperature())
  mistake(
    "the saturation table runs from {plain(lowest)} °C to {plain(highest)} °C, "
      + "but it has to cover the {side} air at {plain(air.temperature)} °C"
  )
}
