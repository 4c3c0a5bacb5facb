// Compares the printed report with a plain model of the spec, which uses floats and none of the
// program's arithmetic, and finds condensation by looking at many places.
import random
import ./report
import ./survey { Survey }
import ./wall_file

data Climate { temperature: F64, humidity: F64, surface: F64 }
type Heat = conductivity(F64) | resistance(F64)
type Vapor = mu(F64) | sd(F64) | unstated
data Slab { thickness: F64, heat: Heat, vapor: Vapor }

// Each row is a temperature and its pressure. They may be in any order.
data Model { indoor: Climate, outdoor: Climate, slabs: List<Slab>, rows: List<(F64, F64)> }

fn Slab.line(self) -> Text {
  heat = match @heat {
    :conductivity(value) => "solid Slab conductivity={value}"
    :resistance(value) => "gap Cavity resistance={value}"
  }

  vapor = match @vapor {
    :mu(value) => "mu={value}"
    :sd(value) => "sd={value}m"
    :unstated => ""
  }

  "{heat} {vapor} thickness={@thickness}mm\n"
}

fn Model.file(self) -> Text {
  var text = ""
  for (side, air) in [("indoor", @indoor), ("outdoor", @outdoor)] {
    text.add("{side} temperature={air.temperature} humidity={air.humidity}% ")
    text.add("surface-resistance={air.surface}\n")
  }

  for slab in @slabs { text.add(slab.line()) }
  for (temperature, pressure) in @rows { text.add("saturation {temperature} {pressure}\n") }
  text
}

fn Model.saturation_at(self, temperature: F64) -> F64 {
  rows = @rows.sorted_by(row => row.0)
  above = rows[1..].find_where(row => temperature <= row.0) else rows.size - 2
  (colder, warmer) = (rows[above], rows[above + 1])
  share = (temperature - colder.0) / (warmer.0 - colder.0)
  colder.1 * (1.0 - share) + warmer.1 * share
}

fn Model.vapor_of(self, air: Climate) -> F64 {
  @saturation_at(air.temperature) * air.humidity / 100.0
}

fn Slab.thermal_resistance(self) -> F64 {
  match @heat {
    :conductivity(value) => @thickness / 1000.0 / value
    :resistance(value) => value
  }
}

fn Slab.vapor_resistance(self) -> F64 {
  match @vapor {
    :mu(value) => @thickness / 1000.0 * value
    :sd(value) => value
    :unstated => @thickness / 1000.0
  }
}

// What lies between the indoor air and a place.
data Crossed { depth: F64, thermal: F64, vapor: F64 }

// The place is a share of the way through one slab.
fn Model.crossed(self, index: Int, share: F64) -> Crossed {
  var crossed = Crossed { depth: 0.0, thermal: @indoor.surface, vapor: 0.0 }
  for at, slab in @slabs[..index + 1] {
    part = if at < index { 1.0 } else { share }
    crossed.depth += slab.thickness * part
    crossed.thermal += slab.thermal_resistance() * part
    crossed.vapor += slab.vapor_resistance() * part
  }

  crossed
}

fn Model.total(self) -> Crossed {
  slabs = @crossed(@slabs.size - 1, 1.0)
  Crossed { ..slabs, thermal: slabs.thermal + @outdoor.surface }
}

data State { depth: F64, temperature: F64, vapor: F64, saturation: F64 }

fn State.humidity(self) -> F64 { 100.0 * @vapor / @saturation }

// Floats can't settle a tie, so a place may be neither.
fn State.is_surely_wet(self) -> Bool { @vapor - @saturation > 1e-6 }
fn State.is_surely_dry(self) -> Bool { @vapor - @saturation < -1e-6 }

fn Model.state_at(self, index: Int, share: F64) -> State {
  (crossed, total) = (@crossed(index, share), @total())
  fall = @indoor.temperature - @outdoor.temperature
  temperature = @indoor.temperature - fall * crossed.thermal / total.thermal
  (indoor, outdoor) = (@vapor_of(@indoor), @vapor_of(@outdoor))
  State {
    depth: crossed.depth,
    temperature,
    vapor: indoor - (indoor - outdoor) * crossed.vapor / total.vapor,
    saturation: @saturation_at(temperature),
  }
}

fn numbers_in(line: Str) -> List<F64> { line.words().filter_map(word => word.to_float()) }

// The printed number is right to the places that it has.
fn is_rounded(printed: F64, value: F64, places: Int) -> Bool {
  (printed - value).abs() < 0.5 / 10.0.powi(places) + 1e-6
}

fn expect_numbers(line: Str, label: Str, values: [F64], places: [Int]) {
  printed = numbers_in(line.trim().strip_prefix(label) else panic("expected {label} in {line}"))
  expect printed.size == values.size
  for i, value in values { expect is_rounded(printed[i], value, places[i]) }
}

fn Slab.title(self, index: Int) -> Text {
  "{index + 1}. {if @heat is :resistance(_) { "Cavity" } else { "Slab" }}"
}

// Returns the table's rows, without its two lines of headings.
fn table_rows(text: Str, heading: Str) -> List<Str> {
  table = text.split_text("\n\n").first_where(part => part.starts_with(heading))
    else panic("the report has no {heading}")
  copy table.lines()[2..]
}

fn expect_layer_table(rows: [Str], model: Model) {
  (count, total) = (model.slabs.size, model.total())
  expect rows.size == count + 3
  expect_numbers(rows[0], "Inner surface", [model.indoor.surface], [3])
  for index, slab in model.slabs {
    values = [slab.thickness, slab.thermal_resistance(), slab.vapor_resistance()]
    expect_numbers(rows[index + 1], slab.title(index), values, [2, 3, 3])
  }

  expect_numbers(rows[count + 1], "Outer surface", [model.outdoor.surface], [3])
  expect_numbers(rows[count + 2], "Total", [total.depth, total.thermal, total.vapor], [2, 3, 3])
}

// Humidity is rounded down, so what's printed is within 0.05 of the value less 0.05.
fn expect_air(line: Str, label: Str, air: Climate, model: Model) {
  saturation = model.saturation_at(air.temperature)
  values = [air.temperature, model.vapor_of(air), saturation, air.humidity - 0.05]
  expect_numbers(line, label, values, [2, 1, 1, 1])
}

const row_places: List<Int> = [2, 2, 1, 1, 1]

fn State.row(self) -> List<F64> {
  [@depth, @temperature, @vapor, @saturation, @humidity() - 0.05]
}

// Returns how many of the row's numbers aren't this state's.
fn misfit(printed: [F64], state: State) -> Int {
  var count = 0
  for i, value in state.row() {
    if not is_rounded(printed[i], value, row_places[i]) { count += 1 }
  }

  count
}

fn expect_place(line: Str, label: Str, state: State) {
  expect_numbers(line, label, state.row(), row_places)
  is_marked = line.ends_with("WET")
  expect if is_marked { not state.is_surely_dry() } else { not state.is_surely_wet() }
  expect is_marked == (numbers_in(line)[4] >= 100.0)
}

// Returns the states at which the slab's temperature passes a row of the table.
fn Model.bends(self, index: Int) -> List<State> {
  (inner, outer) = (@state_at(index, 0.0).temperature, @state_at(index, 1.0).temperature)
  @rows
    .filter(row => min(inner, outer) < row.0 < max(inner, outer))
    .map(row => @state_at(index, (row.0 - inner) / (outer - inner)))
}

// The states run from the inner face to the outer one.
fn expect_slab_rows(rows: [Str], states: [State], bends: [State]) {
  (inner, outer) = (states[0], states[states.size - 1])
  expect rows.size == 2 or rows.size == 3
  expect_place(rows[0], "inner face", inner)
  expect_place(rows[rows.size - 1], "outer face", outer)

  var highest = max(inner.humidity(), outer.humidity())
  if rows.size == 3 {
    // Two bends may tie, or print the same depth, so this takes the one that fits the whole row.
    printed = numbers_in(rows[1])
    peak = bends.min_by(bend => misfit(printed, bend))
      else panic("a slab with no bend is most humid at a face")
    expect_place(rows[1], "most humid", peak)
    expect peak.humidity() > highest - 1e-6
    highest = peak.humidity()
  }

  expect (states + bends).all(state => state.humidity() < highest + 1e-6)
}

// A zone as it's listed. Its ends are printed to 0.01 mm.
data Zone { from: F64, to: F64, wording: Text }

fn printed_zones(text: Str, title: Str) -> List<Zone> {
  text.lines().filter_map(line => line.strip_prefix("  {title}: ")).map(line => {
    (depths, wording) = (numbers_in(line), line.cut(',').1 else "")
    Zone { from: depths[0], to: depths[depths.size - 1], wording: wording.trim() }
  })
}

fn expect_zones(zones: [Zone], states: [State]) {
  for state in states {
    if state.is_surely_wet() {
      expect zones.any(zone => zone.from - 0.006 <= state.depth <= zone.to + 0.006)
    }

    if state.is_surely_dry() {
      expect not zones.any(zone => zone.from + 0.006 <= state.depth <= zone.to - 0.006)
    }
  }
}

// The zones go outward, and one reaches a face exactly when that face's row is marked.
fn expect_zones_match_rows(zones: [Zone], rows: [Str]) {
  expect zones.flat_map(zone => [zone.from, zone.to]).is_sorted()
  expect rows.any(row => row.ends_with("WET")) == (zones.size > 0)
  for index, zone in zones {
    reaches_inner = index == 0 and rows[0].ends_with("WET")
    reaches_outer = index == zones.size - 1 and rows[rows.size - 1].ends_with("WET")
    expect zone.wording == match (reaches_inner, reaches_outer) {
      (true, true) => "all through the layer"
      (true, false) => "reaching its inner face"
      (false, true) => "reaching its outer face"
      (false, false) => "inside the layer"
    }
  }
}

fn expect_report_agrees(model: Model) {
  text = report.write(Survey(wall_file.parse(model.file())))
  expect_layer_table(table_rows(text, "LAYERS"), model)

  rows = table_rows(text, "PROFILES")
  expect_air(rows[0], "Indoor air", model.indoor, model)
  var next = 1, zone_count = 0
  for index, slab in model.slabs {
    expect rows[next].trim() == slab.title(index)
    count = rows[next + 1..].find_where(row => not row.starts_with(" ")) else 0
    own_rows = rows[next + 1..next + 1 + count]
    next += 1 + count

    states = List.filled_by(501, step => model.state_at(index, F64(step) / 500.0))
    (bends, zones) = (model.bends(index), printed_zones(text, slab.title(index)))
    expect_slab_rows(own_rows, states, bends)
    expect_zones(zones, states + bends)
    expect_zones_match_rows(zones, own_rows)
    zone_count += zones.size
  }

  expect next == rows.size - 1
  expect_air(rows[next], "Outdoor air", model.outdoor, model)
  expect (zone_count == 0) == text.contains("NO CONDENSATION")
}

// Round numbers, with which profiles often meet a row of the table or just touch saturation.
type Degrees = Int where -10 <= it <= 30
type Humidity = Int where 40 <= it <= 100
type Millimeters = Int where 1 <= it <= 400
type Product = wool | block | concrete | cavity

fn slab_of(product: Product, millimeters: Millimeters) -> Slab {
  thickness = F64(millimeters)
  match product {
    :wool => Slab { thickness, heat: :conductivity(0.04), vapor: :mu(1.0) }
    :block => Slab { thickness, heat: :conductivity(0.125), vapor: :mu(8.0) }
    :concrete => Slab { thickness, heat: :conductivity(2.0), vapor: :mu(100.0) }
    :cavity => Slab { thickness, heat: :resistance(0.18), vapor: :unstated }
  }
}

test "the report agrees with a plain model, on walls of round numbers" (
  indoor: (Degrees, Humidity),
  outdoor: (Degrees, Humidity),
  first: (Product, Millimeters),
  rest: List<(Product, Millimeters)>,
) {
  expect_report_agrees(Model {
    indoor: Climate { temperature: F64(indoor.0), humidity: F64(indoor.1), surface: 0.13 },
    outdoor: Climate { temperature: F64(outdoor.0), humidity: F64(outdoor.1), surface: 0.04 },
    slabs: ([first] + rest.first_items(4)).map(slab => slab_of(slab.0, slab.1)),
    rows: [(-10.0, 259.0), (0.0, 611.0), (10.0, 1227.0), (20.0, 2337.0), (30.0, 4241.0)],
  })
}

// Returns a number with three decimal places, which is one of the two ends a fifth of the time.
fn draw(edit rng: random.Rng, low: F64, high: F64) -> F64 {
  share = (rng.float() * 1.25 - 0.125).clamp(0.0, 1.0)
  ((low + (high - low) * share) * 1000.0).round() / 1000.0
}

// The rows are unevenly spaced. They curve upward as water's do, but with flat stretches and
// bends the other way.
fn draw_rows(edit rng: random.Rng) -> List<(F64, F64)> {
  var rows: List<(F64, F64)> = [(draw(edit rng, -30.0, 5.0), draw(edit rng, 30.0, 800.0))]
  for i in 0..=rng.below(8) {
    (temperature, pressure) = rows[i]
    rows.push(
      (
        draw(edit rng, temperature + 0.001, temperature + 12.0),
        draw(edit rng, pressure, pressure * 2.0),
      )
    )
  }

  // A file with less than 100 Pa at 0 °C or warmer is rejected, which wall_file.tests covers.
  rows.map(
    ((degrees, pascals)) => (degrees, if degrees < 0.0 { pascals } else { max(pascals, 100.0) })
  )
}

fn draw_climate(edit rng: random.Rng, rows: [(F64, F64)]) -> Climate {
  driest = if rng.below(4) == 0 { 0.0 } else { 70.0 }
  Climate {
    temperature: draw(edit rng, rows[0].0, rows[rows.size - 1].0),
    humidity: draw(edit rng, driest, 100.0),
    surface: draw(edit rng, 0.0, 0.3),
  }
}

fn draw_slab(edit rng: random.Rng) -> Slab {
  is_gap = rng.below(3) == 0
  thickest = if rng.below(4) == 0 { 1.0 } else { 400.0 }
  Slab {
    thickness: draw(edit rng, 0.001, thickest),

    // A solid that conducts less could be taken for still air, which air_gaps.tests covers.
    heat: if is_gap {
      :resistance(draw(edit rng, 0.001, 0.7))
    } else {
      :conductivity(draw(edit rng, 0.029, 1.0))
    },
    vapor: match rng.below(if is_gap { 3 } else { 2 }) {
      0 => :mu(draw(edit rng, 0.5, 30.0))
      1 => :sd(draw(edit rng, 0.001, 5.0))
      else => :unstated
    },
  }
}

fn draw_model(seed: u64) -> Model {
  var rng = random.new(seed)
  var rows = draw_rows(edit rng), slabs = List<Slab>()
  (indoor, outdoor) = (draw_climate(edit rng, rows), draw_climate(edit rng, rows))
  for _ in 0..=rng.below(5) { slabs.push(draw_slab(edit rng)) }
  rng.shuffle(edit rows)
  Model { indoor, outdoor, slabs, rows }
}

test "the report agrees with a plain model, whatever the table and the values" (seed: u64) {
  expect_report_agrees(draw_model(seed))
}

// Its rows at 0.299 °C and 0.3 °C print alike, and only the colder is the most humid place.
test "the report agrees with a plain model where the table is very steep" {
  expect_report_agrees(Model {
    indoor: Climate { temperature: 12.0, humidity: 70.0, surface: 0.217 },
    outdoor: Climate { temperature: -10.0, humidity: 70.0, surface: 0.197 },
    slabs: [Slab { thickness: 0.001, heat: :resistance(0.277), vapor: :sd(0.848) }],
    rows: [(1.6, 2306.0), (0.3, 1288.0), (0.299, 676.0), (-18.0, 311.0), (19.0, 3905.0)],
  })
}

// The comparison would show little if nearly all of its walls were alike.
test "the drawn walls are dry, wet at a face, and wet only inside a layer" {
  reports =
    List.filled_by(100, seed => report.write(Survey(wall_file.parse(draw_model(u64(seed)).file()))))
  kind = each("NO CONDENSATION", "its inner face", "its outer face", "all through", "inside the")
  expect reports.count(text => text.contains(kind)) >= 3
}
