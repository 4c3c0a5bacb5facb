// Compares the printed report with a plain model of the spec, which uses floats and none of the
// program's arithmetic, and finds condensation by looking at many places.
import ./report
import ./survey { Survey }
import ./wall_file

type Degrees = Int where -10 <= it <= 30
type Humidity = Int where 40 <= it <= 100
type Millimeters = Int where 1 <= it <= 400

table Product | line: Str                              | thermal_per_meter: F64 | fixed_thermal: F64 | mu: F64 {
  wool        | "solid Wool conductivity=0.04 mu=1"    | 25.0                   | 0.0                | 1.0
  block       | "solid Block conductivity=0.125 mu=8"  | 8.0                    | 0.0                | 8.0
  concrete    | "solid Concrete conductivity=2 mu=100" | 0.5                    | 0.0                | 100.0
  cavity      | "gap Cavity resistance=0.18"           | 0.0                    | 0.18               | 1.0
}

data Slab { product: Product, thickness: Millimeters }
data Climate { temperature: Degrees, humidity: Humidity }
data Model { indoor: Climate, outdoor: Climate, slabs: List<Slab> }

// At -10 °C, and at each 10 °C above that.
const pressures: List<Int> = [259, 611, 1227, 2337, 4241]

fn saturation_at(temperature: F64) -> F64 {
  row = ((temperature + 10.0) / 10.0).to_int_clamped(0, pressures.size - 2)
  share = (temperature + 10.0) / 10.0 - F64(row)
  F64(pressures[row]) * (1.0 - share) + F64(pressures[row + 1]) * share
}

fn Climate.vapor(self) -> F64 { saturation_at(F64(@temperature)) * F64(@humidity) / 100.0 }

fn Model.file(self) -> Text {
  var text = ""
  for (side, air, surface) in [("indoor", @indoor, 0.13), ("outdoor", @outdoor, 0.04)] {
    text.add(
      "{side} temperature={air.temperature} humidity={air.humidity}% surface-resistance={surface}\n"
    )
  }

  for slab in @slabs {
    text.add("{slab.product.line} thickness={slab.thickness}mm\n")
  }

  for row, pressure in pressures { text.add("saturation {row * 10 - 10} {pressure}\n") }
  text
}

fn Model.thickness(self) -> F64 { F64(@slabs.sum(slab => Int(slab.thickness))) }

// Returns the thermal and the vapor resistance from the indoor air to this depth in mm.
fn Model.resistances_to(self, depth: F64) -> (F64, F64) {
  var thermal = 0.13, vapor = 0.0, left = depth
  for slab in @slabs {
    (product, crossed) = (slab.product, min(left, F64(slab.thickness)))
    thermal += crossed / 1000.0 * product.thermal_per_meter
      + product.fixed_thermal * crossed / F64(slab.thickness)
    vapor += crossed / 1000.0 * product.mu
    left -= crossed
  }

  (thermal, vapor)
}

// Returns the temperature and the vapor pressure at this depth.
fn Model.state_at(self, depth: F64) -> (F64, F64) {
  (thermal, vapor) = @resistances_to(depth)
  (all_thermal, all_vapor) = @resistances_to(@thickness())
  fall = F64(@indoor.temperature - @outdoor.temperature)
  (
    F64(@indoor.temperature) - fall * thermal / (all_thermal + 0.04),
    @indoor.vapor() - (@indoor.vapor() - @outdoor.vapor()) * vapor / all_vapor,
  )
}

fn numbers_in(line: Str) -> List<F64> { line.words().filter_map(word => word.to_float()) }

// Returns the depths of each zone in the report.
fn printed_zones(text: Str) -> List<(F64, F64)> {
  text.lines().filter(line => line.contains(" mm, ")).map(line => {
    depths = numbers_in(line)[1..]  // The first number is the layer's.
    (depths[0], depths[depths.size - 1])
  })
}

test "the report agrees with a plain model" (
  indoor: Climate,
  outdoor: Climate,
  first: Slab,
  rest: List<Slab>,
) {
  model = Model { indoor, outdoor, slabs: [first] + rest.first_items(4) }
  text = report.write(Survey(wall_file.parse(model.file())))

  // Each number is right to the places that are printed.
  faces = text.lines()
    .filter(line => line.trim().starts_with("inner face") or line.trim().starts_with("outer face"))
  expect faces.size == 2 * model.slabs.size
  for face in faces {
    printed = numbers_in(face)
    (temperature, vapor) = model.state_at(printed[0])
    expect (printed[1] - temperature).abs() < 0.005001
    expect (printed[2] - vapor).abs() < 0.050001
    expect (printed[3] - saturation_at(temperature)).abs() < 0.050001
  }

  // Floats can't settle a tie, and a zone's ends are printed to 0.01 mm.
  zones = printed_zones(text)
  expect zones.is_empty() == text.contains("NO CONDENSATION")
  for step in 0..=500 {
    depth = model.thickness() * F64(step) / 500.0
    (temperature, vapor) = model.state_at(depth)
    excess = vapor - saturation_at(temperature)
    if excess > 1e-6 {
      expect zones.any(((from, to)) => from - 0.006 <= depth <= to + 0.006)
    }

    if excess < -1e-6 {
      expect not zones.any(((from, to)) => from + 0.006 <= depth <= to - 0.006)
    }
  }
}
