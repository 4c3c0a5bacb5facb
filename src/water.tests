import ./samples { air_of, season_of, spring, two_layer_wall, winter }
import ./wall { Days, Season }

// Returns the total, and then the water inside the first layer, at the joint and inside the second.
fn held_after(seasons: [Season]) -> Text {
  wall = two_layer_wall()
  var water = Water.dry(Fraction(3))
  for season in seasons { water = water.after(Climate(wall, season)) }
  sites: List<Site> = [:inside(0), :joint(0), :inside(1)]
  amounts = sites.map(site => water.at(site, climate.faces(wall)).to_fixed(3))
  "{water.total().to_fixed(3)} = {amounts.join(" + ")}"
}

// The line falls by 720, 450 and 270 Pa/m, and bends at 1 m and at 1 2/3 m, which is at 0 °C.
fn frost(days: Days) -> Season { season_of(days, air_of(20, 67.5), air_of(-10, 80)) }

test "a dry wall stays dry in a mild season" {
  expect held_after([spring(100)]) == "0.000 = 0.000 + 0.000 + 0.000"
}

test "a bend gains its inflow less its outflow" {
  expect held_after([winter(100)]) == "207.360 = 0.000 + 207.360 + 0.000"
}

test "water holds the line at saturation until it has dried, and no longer" {
  expect held_after([winter(30), spring(10)]) == "31.104 = 0.000 + 31.104 + 0.000"
  expect held_after([winter(30), spring(each(20, 21, 300))]) == "0.000 = 0.000 + 0.000 + 0.000"
  expect held_after([winter(30), spring(300), winter(30)]) == held_after([winter(30)])
}

test "water gathers inside a layer, where the temperature passes a row" {
  expect held_after([frost(100)]) == "777.600 = 0.000 + 466.560 + 311.040"
}

// In spring both wet depths are at 1200 Pa. The one in the layer loses by 90 Pa/m and the joint by
// 120 Pa/m, until the first is dry after 20 days. The joint then loses by 180 Pa/m.
test "the line is redrawn when one of two depths dries in mid-season" {
  expect held_after([frost(10), spring(10)]) == "41.472 = 0.000 + 25.920 + 15.552"
  expect held_after([frost(10), spring(21)]) == "2.074 = 0.000 + 2.074 + 0.000"
}
