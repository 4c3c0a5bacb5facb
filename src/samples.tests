// Builds walls for the tests.
import ./fraction { Figure, Positive }
import ./saturation { Row, Table }
import ./wall { Air, Days, Layer, Percent, Season, SurfaceResistances, Wall }

pub fn table_of(rows: [(Figure, Positive)]) -> Table {
  Table(rows.map(((temperature, pressure)) => Row { temperature, pressure }))
}

pub fn air_of(temperature: Figure, humidity: Percent) -> Air { Air { temperature, humidity } }

pub fn solid(thickness: Positive, conductivity: Positive, mu: Positive) -> Layer {
  Layer { name: "Solid", thickness, thermal: :solid(conductivity), vapor: :factor(mu) }
}

pub const no_surfaces = SurfaceResistances { inner: 0, outer: 0 }

// Its table has round numbers, so that answers can be worked out by hand.
pub fn wall_of(
  indoor: Air,
  outdoor: Air,
  layers: [Layer],
  surfaces: SurfaceResistances = no_surfaces,
) -> Wall {
  saturation = table_of([(-10, 300), (0, 600), (10, 1200), (20, 2400)])
  Wall { indoor, outdoor, surfaces, layers: copy layers, saturation }
}

pub fn season_of(days: Days, indoor: Air, outdoor: Air) -> Season {
  Season { name: "Season", days, indoor, outdoor }
}

// The layers resist heat alike, and vapor by 1 m and 2 m. No season has the wall's own airs.
pub fn two_layer_wall(seasons: [Season] = []) -> Wall {
  wall = wall_of(air_of(5, 5), air_of(5, 5), [solid(100, 0.1, 10), solid(100, 0.1, 20)])
  Wall { ..wall, seasons: copy seasons }
}

// In the two-layer wall, the line falls by 480 Pa/m to the joint and by 360 Pa/m after it, so the
// joint gains 2.0736 g/m² a day.
pub fn winter(days: Days) -> Season { season_of(days, air_of(20, 70), air_of(0, 80)) }

// That wall's joint, if it's wet, is 120 Pa above both airs. It loses by 120 Pa/m and 60 Pa/m,
// which is 3.1104 g/m² a day.
pub fn spring(days: Days) -> Season { season_of(days, air_of(10, 90), air_of(10, 90)) }
