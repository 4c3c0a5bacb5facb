import ./samples { air_of, solid, wall_of }
import ./wall { Air, Layer, Percent, SurfaceResistances }

fn zone_lines(indoor: Air, outdoor: Air, layers: [Layer]) -> List<Text> {
  text = verdict(Survey(wall_of(indoor, outdoor, layers)))
  text.lines()[1..].map(line => Text(line.trim()))
}

test "each zone says which faces of its layer it reaches" {
  layers = [solid(150, 0.1, 5), solid(50, 0.1, 5), solid(100, 0.1, 5)]
  expect zone_lines(air_of(20, 70), air_of(-10, 80), layers) == [
    "1. Solid: from 100.00 to 150.00 mm, reaching its outer face",
    "2. Solid: from 150.00 to 200.00 mm, all through the layer",
    "3. Solid: from 200.00 to 266.67 mm, reaching its inner face",
  ]
}

test "a touch is reported at one depth" {
  expect zone_lines(air_of(20, 55), air_of(-10, 80), [solid(300, 0.1, 5)])
    == ["1. Solid: at 200.00 mm, inside the layer"]
}

test "a layer's name can't control the terminal" {
  layer = Layer { ..solid(300, 0.1, 5), name: "a\u{1b}[2J" }
  expect not write(Survey(wall_of(air_of(20, 70), air_of(-10, 80), [layer]))).contains("\u{1b}")
}

// Returns each line with single spaces between its words.
fn squeezed(text: Str) -> List<Text> { text.lines().map(line => line.words().list().join(" ")) }

test "the layer table gives each resistance and the totals" {
  gap = Layer { name: "Cavity", thickness: 50, thermal: :gap(0.18), vapor: :factor(1) }
  surfaces = SurfaceResistances { inner: 0.13, outer: 0.04 }
  wall = wall_of(air_of(20, 50), air_of(0, 80), [solid(100, 0.04, 2), gap], surfaces)
  expect squeezed(layer_table(Survey(wall)))[2..] == [
    "Inner surface 0.130",
    "1. Solid solid 100.00 2.500 0.200",
    "2. Cavity gap 50.00 0.180 0.050",
    "Outer surface 0.040",
    "Total 150.00 2.850 0.250",
  ]
}

fn profile_lines(humidity: Percent) -> List<Text> {
  squeezed(profile_table(Survey(wall_of(air_of(20, humidity), air_of(-10, 80), [
    solid(300, 0.1, 5),
  ]))))
}

test "the profile table shows a wet place between dry faces" {
  expect profile_lines(70)[2..] == [
    "Indoor air 20.00 1680.0 2400.0 70.0",
    "1. Solid",
    "inner face 0.00 20.00 1680.0 2400.0 70.0",
    "most humid 200.00 0.00 720.0 600.0 120.0 WET",
    "outer face 300.00 -10.00 240.0 300.0 80.0",
    "Outdoor air -10.00 240.0 300.0 80.0",
  ]
}

test "only a wet place shows a humidity of 100" {
  expect profile_lines(55).has("most humid 200.00 0.00 600.0 600.0 100.0 WET")
  expect profile_lines(54.999).has("most humid 200.00 0.00 600.0 600.0 99.9")
}
