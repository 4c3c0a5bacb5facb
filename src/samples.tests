// Builds walls for the tests.
import ./fraction { Figure, Positive }
import ./saturation { Row, Table }
import ./wall { Air, Days, Layer, Percent, Season, Wall, Weather }

pub fn table_of(rows: [(Figure, Positive)]) -> Table {
  Table(rows.map(((temperature, pressure)) => Row { temperature, pressure }))
}

pub fn bare_air(temperature: Figure, humidity: Percent) -> Air {
  Air { temperature, humidity, surface_resistance: 0 }
}

pub fn solid(thickness: Positive, conductivity: Positive, mu: Positive) -> Layer {
  Layer { name: "Solid", thickness, thermal: :solid(conductivity), vapor: :factor(mu) }
}

// Its table has round numbers, so that answers can be worked out by hand.
pub fn wall_of(indoor: Air, outdoor: Air, layers: [Layer]) -> Wall {
  saturation = table_of([(-10, 300), (0, 600), (10, 1200), (20, 2400)])
  Wall { indoor, outdoor, layers: copy layers, saturation }
}

pub fn season_of(days: Days, indoor: (Figure, Percent), outdoor: (Figure, Percent)) -> Season {
  Season {
    name: "Season",
    days,
    indoor: Weather { temperature: indoor.0, humidity: indoor.1 },
    outdoor: Weather { temperature: outdoor.0, humidity: outdoor.1 },
  }
}
