// Compares the printed report with a plain model of the spec, which uses floats and none of the
// program's arithmetic, and finds condensation by looking at many places.
import random
import ./report
import ./survey { Survey }
import ./wall_file

data Climate { temperature: F64, humidity: F64, surface: F64 }
type Heat = conductivity(F64) | resistance(F64)
type Vapor = mu(F64) | sd(F64) | unstated
data Slab { thickness: F64, heat: Heat, vapor: Vapor }

// Each row is a temperature and its pressure. They may be in any order.
data Model { indoor: Climate, outdoor: Climate, slabs: List<Slab>, rows: List<(F64, F64)> }

fn Slab.line(self) -> Text {
  heat = match @heat {
    :conductivity(value) => "solid Slab conductivity={value}"
    :resistance(value) => "gap Cavity resistance={value}"
  }

  vapor = match @vapor {
    :mu(value) => "mu={value}"
    :sd(value) => "sd={value}m"
    :unstated => ""
  }

  "{heat} {vapor} thickness={@thickness}mm\n"
}

fn Model.file(self) -> Text {
  var text = ""
  for (side, air) in [("indoor", @indoor), ("outdoor", @outdoor)] {
    text.add("{side} temperature={air.temperature} humidity={air.humidity}% ")
    text.add("surface-resistance={air.surface}\n")
  }

  for slab in @slabs { text.add(slab.line()) }
  for (temperature, pressure) in @rows { text.add("saturation {temperature} {pressure}\n") }
  text
}

fn Model.saturation_at(self, temperature: F64) -> F64 {
  rows = @rows.sorted_by(row => row.0)
  above = rows[1..].find_where(row => temperature <= row.0) else rows.size - 2
  (colder, warmer) = (rows[above], rows[above + 1])
  share = (temperature - colder.0) / (warmer.0 - colder.0)
  colder.1 * (1.0 - share) + warmer.1 * share
}

fn Model.vapor_of(self, air: Climate) -> F64 {
  @saturation_at(air.temperature) * air.humidity / 100.0
}

fn Slab.thermal_resistance(self) -> F64 {
  match @heat {
    :conductivity(value) => @thickness / 1000.0 / value
    :resistance(value) => value
  }
}

fn Slab.vapor_resistance(self) -> F64 {
  match @vapor {
    :mu(value) => @thickness / 1000.0 * value
    :sd(value) => value
    :unstated => @thickness / 1000.0
  }
}

// What lies between the indoor air and a place.
data Crossed { depth: F64, thermal: F64, vapor: F64 }

// The place is a share of the way through one slab.
fn Model.crossed(self, index: Int, share: F64) -> Crossed {
  var crossed = Crossed { depth: 0.0, thermal: @indoor.surface, vapor: 0.0 }
  for at, slab in @slabs[..index + 1] {
    part = if at < index { 1.0 } else { share }
    crossed.depth += slab.thickness * part
    crossed.thermal += slab.thermal_resistance() * part
    crossed.vapor += slab.vapor_resistance() * part
  }

  crossed
}

fn Model.total(self) -> Crossed {
  slabs = @crossed(@slabs.size - 1, 1.0)
  Crossed { ..slabs, thermal: slabs.thermal + @outdoor.surface }
}

data State { depth: F64, temperature: F64, vapor: F64, saturation: F64 }

fn State.humidity(self) -> F64 { 100.0 * @vapor / @saturation }

// Floats can't settle a tie, so a place may be neither.
fn State.is_surely_wet(self) -> Bool { @vapor - @saturation > 1e-6 }
fn State.is_surely_dry(self) -> Bool { @vapor - @saturation < -1e-6 }

fn Model.state_at(self, index: Int, share: F64) -> State {
  (crossed, total) = (@crossed(index, share), @total())
  fall = @indoor.temperature - @outdoor.temperature
  temperature = @indoor.temperature - fall * crossed.thermal / total.thermal
  (indoor, outdoor) = (@vapor_of(@indoor), @vapor_of(@outdoor))
  State {
    depth: crossed.depth,
    temperature,
    vapor: indoor - (indoor - outdoor) * crossed.vapor / total.vapor,
    saturation: @saturation_at(temperature),
  }
}

fn numbers_in(line: Str) -> List<F64> { line.words().filter_map(word => word.to_float()) }

// The printed number is right to the places that it has.
fn is_rounded(printed: F64, value: F64, places: Int) -> Bool {
  (printed - value).abs() < 0.5 / 10.0.powi(places) + 1e-6
}

fn expect_face(line: Str, label: Str, state: State) {
  printed = numbers_in(line)
  expect line.trim().starts_with(label)
  expect is_rounded(printed[0], state.depth, 2)
  expect is_rounded(printed[1], state.temperature, 2)
  expect is_rounded(printed[2], state.vapor, 1)
  expect is_rounded(printed[3], state.saturation, 1)
}

// Returns the depths of each zone that the report lists for this slab.
fn printed_zones(text: Str, index: Int) -> List<(F64, F64)> {
  text.lines().filter(line => line.starts_with("  {index + 1}. ")).map(line => {
    depths = numbers_in(line)[1..]  // The first number is the layer's.
    (depths[0], depths[depths.size - 1])
  })
}

// A zone's ends are printed to 0.01 mm.
fn expect_zones(zones: [(F64, F64)], states: [State]) {
  for state in states {
    if state.is_surely_wet() {
      expect zones.any(((from, to)) => from - 0.006 <= state.depth <= to + 0.006)
    }

    if state.is_surely_dry() {
      expect not zones.any(((from, to)) => from + 0.006 <= state.depth <= to - 0.006)
    }
  }
}

fn expect_report_agrees(model: Model) {
  text = report.write(Survey(wall_file.parse(model.file())))
  faces = text.lines()
    .filter(line => line.trim().starts_with("inner face") or line.trim().starts_with("outer face"))
  expect faces.size == 2 * model.slabs.size

  var zone_count = 0
  for index in 0..model.slabs.size {
    states = List.filled_by(501, step => model.state_at(index, F64(step) / 500.0))
    expect_face(faces[2 * index], "inner face", states[0])
    expect_face(faces[2 * index + 1], "outer face", states[500])
    zones = printed_zones(text, index)
    expect_zones(zones, states)
    zone_count += zones.size
  }

  expect (zone_count == 0) == text.contains("NO CONDENSATION")
}

// Round numbers, with which profiles often meet a row of the table or just touch saturation.
type Degrees = Int where -10 <= it <= 30
type Humidity = Int where 40 <= it <= 100
type Millimeters = Int where 1 <= it <= 400
type Product = wool | block | concrete | cavity

fn slab_of(product: Product, millimeters: Millimeters) -> Slab {
  thickness = F64(millimeters)
  match product {
    :wool => Slab { thickness, heat: :conductivity(0.04), vapor: :mu(1.0) }
    :block => Slab { thickness, heat: :conductivity(0.125), vapor: :mu(8.0) }
    :concrete => Slab { thickness, heat: :conductivity(2.0), vapor: :mu(100.0) }
    :cavity => Slab { thickness, heat: :resistance(0.18), vapor: :unstated }
  }
}

test "the report agrees with a plain model, on walls of round numbers" (
  indoor: (Degrees, Humidity),
  outdoor: (Degrees, Humidity),
  first: (Product, Millimeters),
  rest: List<(Product, Millimeters)>,
) {
  expect_report_agrees(Model {
    indoor: Climate { temperature: F64(indoor.0), humidity: F64(indoor.1), surface: 0.13 },
    outdoor: Climate { temperature: F64(outdoor.0), humidity: F64(outdoor.1), surface: 0.04 },
    slabs: ([first] + rest.first_items(4)).map(slab => slab_of(slab.0, slab.1)),
    rows: [(-10.0, 259.0), (0.0, 611.0), (10.0, 1227.0), (20.0, 2337.0), (30.0, 4241.0)],
  })
}

// Returns a number with three decimal places, which is one of the two ends a fifth of the time.
fn draw(edit rng: random.Rng, low: F64, high: F64) -> F64 {
  share = (rng.float() * 1.25 - 0.125).clamp(0.0, 1.0)
  ((low + (high - low) * share) * 1000.0).round() / 1000.0
}

// The rows are unevenly spaced. They curve upward as water's do, but with flat stretches and
// bends the other way.
fn draw_rows(edit rng: random.Rng) -> List<(F64, F64)> {
  var rows: List<(F64, F64)> = [(draw(edit rng, -30.0, 5.0), draw(edit rng, 30.0, 800.0))]
  for i in 0..=rng.below(8) {
    (temperature, pressure) = rows[i]
    rows.push(
      (
        draw(edit rng, temperature + 0.001, temperature + 12.0),
        draw(edit rng, pressure, pressure * 2.0),
      )
    )
  }

  rows
}

fn draw_climate(edit rng: random.Rng, rows: [(F64, F64)]) -> Climate {
  driest = if rng.below(4) == 0 { 0.0 } else { 70.0 }
  Climate {
    temperature: draw(edit rng, rows[0].0, rows[rows.size - 1].0),
    humidity: draw(edit rng, driest, 100.0),
    surface: draw(edit rng, 0.0, 0.3),
  }
}

fn draw_slab(edit rng: random.Rng) -> Slab {
  is_gap = rng.below(3) == 0
  thickest = if rng.below(4) == 0 { 1.0 } else { 400.0 }
  Slab {
    thickness: draw(edit rng, 0.001, thickest),

    // A solid that conducts less could be taken for still air, which air_gaps.tests covers.
    heat: if is_gap {
      :resistance(draw(edit rng, 0.001, 0.7))
    } else {
      :conductivity(draw(edit rng, 0.029, 1.0))
    },
    vapor: match rng.below(if is_gap { 3 } else { 2 }) {
      0 => :mu(draw(edit rng, 0.5, 30.0))
      1 => :sd(draw(edit rng, 0.001, 5.0))
      else => :unstated
    },
  }
}

fn draw_model(seed: u64) -> Model {
  var rng = random.new(seed)
  var rows = draw_rows(edit rng), slabs = List<Slab>()
  (indoor, outdoor) = (draw_climate(edit rng, rows), draw_climate(edit rng, rows))
  for _ in 0..=rng.below(5) { slabs.push(draw_slab(edit rng)) }
  rng.shuffle(edit rows)
  Model { indoor, outdoor, slabs, rows }
}

test "the report agrees with a plain model, whatever the table and the values" (seed: u64) {
  expect_report_agrees(draw_model(seed))
}

// The comparison would show little if nearly all of its walls were alike.
test "the drawn walls are dry, wet at a face, and wet only inside a layer" {
  reports =
    List.filled_by(100, seed => report.write(Survey(wall_file.parse(draw_model(u64(seed)).file()))))
  kind = each("NO CONDENSATION", "its inner face", "its outer face", "all through", "inside the")
  expect reports.count(text => text.contains(kind)) >= 3
}
