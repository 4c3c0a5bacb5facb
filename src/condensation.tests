import ./fraction { Figure }
import ./profile { Profile }
import ./samples { air_of, solid, table_of, wall_of }
import ./wall { Air, Percent, Wall }

fn one_layer(indoor: Air, outdoor: Air) -> Wall { wall_of(indoor, outdoor, [solid(300, 0.1, 5)]) }

fn zones(wall: Wall) -> List<Text> {
  spans = wet_spans(Profile(wall).layer(0), wall.saturation)
  spans.map(span => "{span.from.to_fixed(4)} to {span.to.to_fixed(4)}")
}

test "a dry layer has no zones" {
  expect zones(one_layer(air_of(20, 30), air_of(-10, 80))).is_empty()
}

// Vapor pressure is 1680 - 1440x. Saturation is 2400 - 3600x, then 1800 - 1800x and then 1200 -
// 900x.
test "a layer is wet inside though both its faces are dry" {
  expect zones(one_layer(air_of(20, 70), air_of(-10, 80))) == ["0.3333 to 0.8889"]
}

test "the same is found when it's warmer outdoors" {
  expect zones(one_layer(air_of(-10, 80), air_of(20, 70))) == ["0.1111 to 0.6667"]
}

// Two thirds of the way across it's 0 °C, and vapor pressure is (1320 + 2 * 240) / 3 = 600 Pa.
test "a profile that only touches saturation counts, and one just below it doesn't" {
  expect zones(one_layer(air_of(20, 55), air_of(-10, 80))) == ["0.6667 to 0.6667"]
  expect zones(one_layer(air_of(20, 54.999999999), air_of(-10, 80))).is_empty()
}

test "with one temperature throughout, only saturated air wets the layer" {
  temperature: Figure = each(-10, 0, 5, 20)
  expect zones(one_layer(air_of(temperature, 100), air_of(temperature, 100)))
    == ["0.0000 to 1.0000"]
  expect zones(one_layer(air_of(temperature, 100), air_of(temperature, 99))) == ["0.0000 to 0.0000"]
  expect zones(one_layer(air_of(temperature, 99), air_of(temperature, 99))).is_empty()
}

test "a table that bends both ways can give two zones, which come in order" {
  saturation = table_of([(0, 100), (1, 110), (2, 290), (3, 300), (4, 500)])
  winter = Wall { ..one_layer(air_of(4, 90), air_of(0, 50)), saturation }
  summer = Wall { ..winter, indoor: winter.outdoor, outdoor: winter.indoor }
  expect zones(winter) == ["0.1250 to 0.3889", "0.6250 to 0.8611"]
  expect zones(summer) == ["0.1389 to 0.3750", "0.6111 to 0.8750"]
}
