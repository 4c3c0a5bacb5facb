import ./fraction { Figure }
import ./samples { air_of, solid, wall_of }
import ./wall { Layer, SurfaceResistances }

fn zone_depths(survey: Survey) -> List<Text> {
  survey.layers.flat_map(layer => layer.zones.map(zone => {
    "{layer.depth.at(zone.from).to_fixed(1)} to {layer.depth.at(zone.to).to_fixed(1)}"
  }))
}

test "cutting a layer in two doesn't move its zone" {
  (indoor, outdoor) = (air_of(20, 70), air_of(-10, 80))
  uncut = Survey(wall_of(indoor, outdoor, [solid(300, 0.3, 5)]))
  cut = Survey(wall_of(indoor, outdoor, [solid(130, 0.3, 5), solid(170, 0.3, 5)]))
  expect zone_depths(uncut) == ["100.0 to 266.7"]
  expect zone_depths(cut) == ["100.0 to 130.0", "130.0 to 266.7"]
}

test "a vapor barrier keeps a wall dry on its warm side, but not on its cold side" {
  (indoor, outdoor) = (air_of(20, 70), air_of(-10, 80))
  (barrier, wool) = (solid(0.2, 0.3, 100_000), solid(200, 0.04, 1))
  expect not Survey(wall_of(indoor, outdoor, [barrier, wool])).has_condensation()
  expect Survey(wall_of(indoor, outdoor, [wool, barrier])).has_condensation()
}

test "the most humid place may be inside a layer" {
  survey = Survey(wall_of(air_of(20, 70), air_of(-10, 80), [solid(300, 0.1, 5)]))
  (layer, table) = (survey.layers[0], survey.wall.saturation)
  place = layer.most_humid_place(table) else panic("both faces are drier")
  expect layer.depth.at(place).to_fixed(1) == "200.0"
  expect layer.reading_at(place, table).humidity().to_fixed(1) == "120.0"
}

type Degrees = Int where -10 <= it <= 20
type Humidity = Int where 0 <= it <= 100

// Looks at many places in turn, which is how one would search without solving anything.
test "the zones and the most humid place agree with readings across each layer" (
  indoor: (Degrees, Humidity),
  outdoor: (Degrees, Humidity),
  layers: [Layer; 2],
) {
  survey = Survey(
    wall_of(
      air_of(Figure(indoor.0), Figure(indoor.1)),
      air_of(Figure(outdoor.0), Figure(outdoor.1)),
      layers,
      SurfaceResistances { inner: 0.13, outer: 0.04 },
    )
  )
  table = survey.wall.saturation
  for layer in survey.layers {
    peaks = [Fraction(0), Fraction(1), layer.most_humid_place(table) else Fraction(0)].map(
      place => layer.reading_at(place, table)
    )
    expect peaks.any(peak => peak.is_saturated()) == (layer.zones.size > 0)
    for step in 0..=12 {
      place = Fraction(step, 12)
      reading = layer.reading_at(place, table)
      expect reading.is_saturated()
        == layer.zones.any(zone => zone.from.is_at_most(place) and place.is_at_most(zone.to))
      expect peaks.any(peak => reading.humidity().is_at_most(peak.humidity()))
    }
  }
}
