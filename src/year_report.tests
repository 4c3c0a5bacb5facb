import ./samples { air_of, season_of, two_layer_wall }
import ./wall { Season }

// The table has a row every 10 °C, and the wall's own airs lie between its two warmest.
fn report_for(seasons: [Season]) -> List<Text> {
  wall = Wall { ..two_layer_wall(seasons), indoor: air_of(20, 50), outdoor: air_of(10, 50) }
  write(wall, Year(wall, 1000)).lines().map(line => Text(line))
}

// Both airs are at a row, which earns no caution.
fn level(name: Str) -> Season {
  Season { ..season_of(100, air_of(10, 50), air_of(10, 50)), name }
}

test "a dry year lists only its seasons, and the wall's own airs earn no caution" {
  expect report_for([level("A"), level("A")]) == ["A: 0.0 g/m²", "A: 0.0 g/m²", "NO CONDENSATION"]
}

test "the least amount is rounded up, and sites come from indoors outward" {
  lines = report_for([season_of(1, air_of(20, 65.000000001), air_of(0, 80)), level("A")])
  expect lines[0] == "Season: 0.1 g/m², condenses"
  expect report_for([season_of(100, air_of(20, 67.5), air_of(-10, 80)), level("A")])[2..4]
    == ["Between 1. Solid and 2. Solid: up to 466.6 g/m²", "Inside 2. Solid: up to 311.1 g/m²"]
}

test "the caution about rows is for the first season that earns it, even after a wet surface" {
  fog = Season { ..season_of(65, air_of(10, 50), air_of(10, 100)), name: "Fog" }
  lines = report_for([
    fog,
    season_of(100, air_of(10, 50), air_of(0, 50)),
    season_of(200, air_of(0, 50), air_of(-10, 50)),
  ])
  expect lines.size == 2 and lines[1] == "SURFACE CONDENSATION in Fog"
  expect lines[0].starts_with("CAUTION: The saturation table jumps from 0 °C to 10 °C.")
}

test "a season's name can't control the terminal" {
  season = Season {
    ..season_of(365, air_of(10, each(50, 100)), air_of(10, 50)),
    name: "a\u{1b}[2J",
  }

  expect report_for([season]).all(line => not line.contains("\u{1b}"))
}
