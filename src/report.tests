import ./samples { bare_air, solid, wall_of }
import ./wall { Air, Layer }

fn zone_lines(indoor: Air, outdoor: Air, layers: [Layer]) -> List<Text> {
  text = verdict(Survey(wall_of(indoor, outdoor, layers)))
  text.lines()[1..].map(line => Text(line.trim()))
}

test "each zone says which faces of its layer it reaches" {
  layers = [solid(150, 0.1, 5), solid(50, 0.1, 5), solid(100, 0.1, 5)]
  expect zone_lines(bare_air(20, 70), bare_air(-10, 80), layers) == [
    "1. Solid: from 100.00 to 150.00 mm, reaching its outer face",
    "2. Solid: from 150.00 to 200.00 mm, all through the layer",
    "3. Solid: from 200.00 to 266.67 mm, reaching its inner face",
  ]
}

test "a touch is reported at one depth" {
  expect zone_lines(bare_air(20, 55), bare_air(-10, 80), [solid(300, 0.1, 5)])
    == ["1. Solid: at 200.00 mm, inside the layer"]
}

test "a layer's name can't control the terminal" {
  layer = Layer { ..solid(300, 0.1, 5), name: "a\u{1b}[2J" }
  expect not write(Survey(wall_of(bare_air(20, 70), bare_air(-10, 80), [layer]))).contains("\u{1b}")
}
