// Reads a wall file. README.md describes its layout.
import ./air_gaps
import ./fields { Field, Fields, Mistake, mistake }
import ./fraction { Figure, Positive, figure_scale, plain }
import ./names
import ./saturation { Row, Table, TableError, least_pressure_from_freezing }
import ./wall {
  Air, Days, Kind, Layer, ThermalResistance, ThermalError, NonNegative, Percent, Season,
  VaporResistance, Wall, Weather,
}

// There's no line for a mistake in the file as a whole.
pub data InvalidWall { line: Int?, message: Text }

const absolute_zero: Figure = -273.15

// All that Unicode counts as the end of a line, besides LF. If one were left out, a comment could
// hide the layer that follows it. CR LF comes before CR, so that it ends just one line.
const other_line_endings: List<Text> = [
  "\r\n",
  "\r",
  "\u{b}",
  "\u{c}",
  "\u{85}",
  "\u{2028}",
  "\u{2029}",
]

const layer_fields: List<Field> = [:thickness, :conductivity, :resistance, :mu, :sd]

// The values on each material line, by its name.
type Materials = Map<Text, Fields>

// What the lines so far have said.
type Draft {
  indoor: Air? = none,
  outdoor: Air? = none,
  materials: Materials = Map(),
  layers: List<Layer> = [],
  rows: List<Row> = [],
  seasons: List<Season> = [],
  water_limit: NonNegative? = none,
}

pub fn parse(text: Str) -> Wall {
  var draft = Draft {}, unified = Text(text)
  for ending in other_line_endings { unified = unified.replace(ending, "\n") }
  for index, line in unified.lines() {
    (content, _) = line.cut('#')
    draft.add(content.words().list()) catch e {
      fail InvalidWall { line: index + 1, message: e.message }
    }
  }

  draft.finish() catch e { fail InvalidWall { line: none, message: e.message } }
}

fn Draft.add(edit self, words: [Str]) {
  // No line changes a material or a layer that's above it.
  claim every name: Text {
    if (old @materials).has(name) { @materials.get(name) == (old @materials).get(name) }
  }

  claim @layers.size >= old @layers.size and @layers[..old @layers.size] == old @layers

  keyword = words.first() else return
  rest = words[1..]
  match keyword {
    "indoor" if @indoor is none => @indoor = parse_air(rest)
    "outdoor" if @outdoor is none => @outdoor = parse_air(rest)
    "indoor" | "outdoor" => fail mistake("there's already an {keyword} line")
    "material" => define_material(edit @materials, rest)
    "solid" => @layers.push(parse_layer(:solid, rest, @materials))
    "gap" => @layers.push(parse_layer(:gap, rest, @materials))
    "saturation" => @rows.push(parse_row(rest))
    "season" => @seasons.push(parse_season(rest))
    "limit" if @water_limit is none => @water_limit = parse_limit(rest)
    "limit" => fail mistake("there's already a limit line")
    else => fail mistake(
      "a line begins with indoor, outdoor, material, solid, gap, saturation, season or limit, "
        + "not \"{keyword}\""
    )
  }
}

fn Draft.finish(self) -> Wall {
  indoor = @indoor else fail mistake("there's no indoor line")
  outdoor = @outdoor else fail mistake("there's no outdoor line")
  if @layers.is_empty() {
    fail mistake("the wall has no layers; add a solid or a gap line")
  }

  saturation = Table(@rows) catch e { fail mistake(explain_table(e)) }
  check_seasons(@seasons, saturation)
  Wall {
    indoor,
    outdoor,
    layers: @layers,
    saturation,
    seasons: @seasons,
    water_limit: @water_limit,
  }
}

// A file needn't have seasons, but any that it has must make up a year.
fn check_seasons(seasons: [Season], table: Table) {
  if seasons.is_empty() { return }

  days = seasons.sum(season => season.days)
  if days is not 365 | 366 { fail mistake("{rule_for_days}, but they total {days}") }
  for season in seasons {
    for (side, air) in [("indoor", season.indoor), ("outdoor", season.outdoor)] {
      if not (table.lowest_temperature() <= air.temperature <= table.highest_temperature()) {
        fail mistake("{explain_beyond_table(table, side, air.temperature)} in {season.name}")
      }
    }
  }
}

fn parse_air(words: [Str]) -> Air {
  given = Fields.parse(words, [:temperature, :humidity, :surface_resistance])
  temperature = given.required(:temperature)
  humidity = percent(given, :humidity)
  surface_resistance = NonNegative.of(given.required(:surface_resistance))
    else fail mistake("surface-resistance can't be negative")
  Air { temperature, humidity, surface_resistance }
}

fn percent(given: Fields, field: Field) -> Percent {
  Percent.of(given.required(field)) else fail mistake("{field.key} must be from 0% to 100%")
}

// A name is all the words before the line's first field.
fn find_name_end(words: [Str]) -> Size { words.find_where(word => word.has('=')) else words.size }

fn missing_name(keyword: Str) -> Mistake { mistake("a {keyword} needs a name before its values") }

fn define_material(edit materials: Materials, words: [Str]) {
  name_end = find_name_end(words)
  if name_end == 0 { fail missing_name("material") }
  if name_end > 1 {
    fail mistake("a material's name is one word, and each value after it needs an =")
  }

  (name, values) = (words[0], words[1..])
  if materials.has(name) { fail mistake("there's already a material named \"{name}\"") }
  if values.is_empty() {
    fail mistake("a material needs at least one value, as in mu=10")
  }

  // These are checked here as well as in each layer, since a material needn't be used.
  given = Fields.parse(values, layer_fields)
  for field in layer_fields { _ = given.positive(field) }
  _ = given_vapor_resistance(given)
  materials[name] = given
}

// The material's values and name are filled in first, so that they meet every check that a layer's
// own would.
fn parse_layer(kind: Kind, words: [Str], materials: Materials) -> Layer {
  name_end = find_name_end(words)
  (own_name, values) = (words[..name_end].join(" "), words[name_end..])
  material_name = fields.material_named_in(values)
  name = if name_end > 0 { own_name } else { Text(material_name else fail missing_name(kind.name)) }
  supplied = material_values(material_name, materials)
  if kind is :gap {
    check_gap(name, values, supplied)
    if material_name is none { check_name_for_material(name, materials) }
  }

  own = Fields.parse(values, layer_fields + [:material])
  check_name_for_replacements(own_name, own, supplied)
  given = own.filled_from(supplied)
  (conductivity, resistance) = (given.positive(:conductivity), given.positive(:resistance))
  thermal = ThermalResistance(kind, conductivity, resistance) catch e {
    fail mistake(explain_thermal(e))
  }

  layer = Layer {
    name,
    thickness: given.required_positive(:thickness),
    thermal,
    vapor: given_vapor_resistance(given) else default_vapor_resistance(kind, name),
  }

  if air_gaps.clue_to_gap(layer, material_name) is some(clue) { fail mistake(explain_clue(clue)) }

  // This comes last, so that "solid Air gap 50mm" is told about gaps and not about its thickness.
  check_name_for_lengths(own_name, own, supplied)

  layer
}

// There are none for a layer that names no material.
fn material_values(name: Str?, materials: Materials) -> Fields {
  wanted = name else return Fields.empty()
  materials.get(wanted) else fail mistake("there's no material named \"{wanted}\" above this line")
}

fn check_gap(name: Str, values: [Str], supplied: Fields) {
  // This comes before the values are read, so that nobody is asked to correct a gap's conductivity.
  conductivity = Field.conductivity
  is_own = conductivity.has_value_in(name) or values.any(word => conductivity.is_meant_by(word))
  if is_own or supplied.gives(conductivity) {
    fail mistake(explain_thermal(:gap_with_conductivity))
  }

  // A gap can do without these values, so one that lacks its = would pass as part of the name.
  for field in [Field.mu, :sd] {
    if field.has_value_in(name) { fail missing_equals(field) }
  }
}

// A value that lacks its = would pass as part of the name, and the material's would take its place.
fn check_name_for_replacements(name: Str, own: Fields, supplied: Fields) {
  for field in layer_fields {
    if is_taken(field, own, supplied) and field.has_value_in(name) { fail missing_equals(field) }
  }
}

// A length could be meant as the value that has its unit, even with no key before it.
fn check_name_for_lengths(name: Str, own: Fields, supplied: Fields) {
  for (field, meaning) in [(Field.thickness, "thickness"), (:sd, "vapor resistance")] {
    if is_taken(field, own, supplied) and names.has_length(name, field.unit) {
      fail mistake(
        "this layer's name has a length in {field.unit}, but its {meaning} comes from its material; "
          + "give {field.key} on this line, as in {field.sample()}, or take the length out of the name"
      )
    }
  }
}

// Whether a layer takes this value from its material.
fn is_taken(field: Field, own: Fields, supplied: Fields) -> Bool {
  supplied.gives(field) and not own.gives(field)
}

// A gap whose material lacks its = would get air's vapor resistance in place of the material's.
fn check_name_for_material(name: Str, materials: Materials) {
  key = Field.material.key
  if not names.has_phrase(name, key) { return }  // This spares most gaps the search.
  if materials.any((defined, _) => names.has_phrase(name, "{key} {defined}")) {
    fail missing_equals(:material)
  }
}

fn missing_equals(field: Field) -> Mistake {
  mistake("{field.key} needs an = before its value, as in {field.sample()}")
}

fn given_vapor_resistance(given: Fields) -> VaporResistance? {
  match (given.positive(:mu), given.positive(:sd)) {
    (some(_), some(_)) => fail mistake("give mu or sd, but not both")
    (some(mu), none) => :factor(mu)
    (none, some(sd)) => :stated(sd)
    (none, none) => none
  }
}

fn default_vapor_resistance(kind: Kind, name: Str) -> VaporResistance {
  match kind {
    :gap if names.has_length(name, Field.sd.unit) => fail mistake(
      "the length in this gap's name could be meant as its sd; give sd as in sd=2m, or mu=1 for air"
    )
    :gap => :factor(1)  // Mu is measured against air.
    :solid => fail mistake("a solid needs a vapor resistance, as in mu=10 or sd=2m")
  }
}

fn parse_row(words: [Str]) -> Row {
  [degrees, pascals] =
    words else fail mistake("expected a temperature and a pressure, as in saturation 20 2337")
  temperature = fields.parse_figure(degrees)
  if temperature < absolute_zero { fail mistake("{degrees} °C is below absolute zero") }
  figure = fields.parse_figure(pascals)
  if temperature >= 0 and figure < least_pressure_from_freezing {
    fail mistake(
      "saturation pressures are in Pa, and {pascals} is too low for {degrees} °C; "
        + "water has 611 Pa at 0 °C, so check that the table isn't in hPa or kPa"
    )
  }

  pressure = Positive.of(figure) else fail mistake("a saturation pressure must be above 0")
  Row { temperature, pressure }
}

fn parse_season(words: [Str]) -> Season {
  name_end = find_name_end(words)
  if name_end == 0 { fail missing_name("season") }
  given =
    Fields.parse(words[name_end..], [:days, :indoor, :indoor_humidity, :outdoor, :outdoor_humidity])
  Season {
    name: words[..name_end].join(" "),
    days: whole_days(given.required(:days)) else fail mistake(rule_for_days),
    indoor: Weather {
      temperature: given.required(:indoor),
      humidity: percent(given, :indoor_humidity),
    },
    outdoor: Weather {
      temperature: given.required(:outdoor),
      humidity: percent(given, :outdoor_humidity),
    },
  }
}

fn whole_days(figure: Figure) -> Days? {
  if figure.units % figure_scale == 0 { Days.of(figure.units / figure_scale) } else { none }
}

fn parse_limit(words: [Str]) -> NonNegative {
  NonNegative.of(Fields.parse(words, [:water]).required(:water))
    else fail mistake("water can't be negative")
}

const rule_for_days = "the seasons' days must be whole, above 0, and total 365 or 366"

const why_gaps_differ =
  "Heat also crosses a gap by radiation and moving air, so thickness divided by "
    + "conductivity would overstate its insulation."

fn explain_thermal(error: ThermalError) -> Text {
  match error {
    :gap_with_conductivity => "an air gap can't have a conductivity. {why_gaps_differ} "
      + "Remove the conductivity and state the gap's own thermal resistance, as in resistance=0.18"
    :gap_without_resistance => "an air gap needs its own thermal resistance, as in resistance=0.18"
    :solid_with_resistance => "a solid takes a conductivity, and only a gap takes a resistance"
    :solid_without_conductivity => "a solid needs a conductivity, as in conductivity=0.04"
  }
}

fn explain_clue(clue: air_gaps.Clue) -> Text {
  as_a_gap = "this solid {clue.description}, and an air gap isn't a solid. {why_gaps_differ} "
    + "Enter it as a gap with its own thermal resistance, as in resistance=0.18"
  match clue {
    // A name may only say where the layer is, and making insulation a gap can hide condensation.
    :by_name | :by_material => "{as_a_gap}. But if the space is filled, or the layer is really "
      + "solid, keep it a solid and name it, or its material, for what it's made of"
    :by_values => as_a_gap
  }
}

fn explain_table(error: TableError) -> Text {
  match error {
    :too_few_rows => "the table needs at least two saturation lines, such as saturation 20 2337"
    :repeated(temperature) => "the saturation table gives {plain(temperature)} °C twice"
    :falls(colder, warmer) => "saturation pressure rises with temperature, but the table's falls "
      + "from {plain(colder.temperature)} °C to {plain(warmer.temperature)} °C"
  }
}

pub fn explain_beyond_table(table: Table, side: Str, temperature: Figure) -> Text {
  (lowest, highest) = (table.lowest_temperature(), table.highest_temperature())
  "the saturation table runs from {plain(lowest)} °C to {plain(highest)} °C, "
    + "but it has to cover the {side} air at {plain(temperature)} °C"
}
