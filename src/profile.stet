// The steady-state profiles of temperature and vapor pressure through a wall.
import ./fraction { Exact, Fraction, exactly, whole }
import ./ramp { Ramp, is_in_layer }
import ./saturation
import ./wall { Air, Wall, is_in_table }

// Temperature is in °C, and vapor pressure in Pa.
pub data LayerProfile { temperature: Ramp, vapor: Ramp }

pub data Profile {
  indoor_vapor: Fraction,
  outdoor_vapor: Fraction,
  temperatures: List<Ramp>,  // across the inner surface, each layer and the outer surface
  vapors: List<Ramp>,        // across each layer
} where temperatures.size == vapors.size + 2

pub fn Profile.layer(self, index: Size) -> LayerProfile {
  require index < @vapors.size

  LayerProfile { temperature: @temperatures[index + 1], vapor: @vapors[index] }
}

// The air's vapor pressure is its relative humidity times the saturation pressure.
pub spec fn is_vapor_pressure(pressure: Exact, air: Air, table: saturation.Table) -> Bool {
  any segment in table.segments {
    segment.covers(exactly(air.temperature))
      and pressure
        == segment.line_at(exactly(air.temperature)).times(exactly(air.humidity)).over(whole(100))
  }
}

// The table has a saturation pressure for each place in the layer.
pub spec fn is_covered(temperature: Ramp, table: saturation.Table) -> Bool {
  every place: Exact {
    if is_in_layer(place) { table.covers(temperature.exact_at(place)) }
  }
}

fn vapor_pressure(air: Air, table: saturation.Table) -> Fraction {
  proved require is_in_table(air, table)
  claim is_vapor_pressure(result.exact(), air, table)

  saturated =
    table.pressure_at(Fraction.from_figure(air.temperature)) else panic("the table covers the air")
  saturated.times(Fraction.from_figure(air.humidity)).over(Fraction(100))
}

// Heat crosses the inner surface, each layer and then the outer surface.
pub fn thermal_resistances(wall: Wall) -> List<Fraction> {
  claim result.size == wall.layers.size + 2
  claim result[0].exact() == exactly(wall.surfaces.inner)
  claim every i, layer in wall.layers { result[i + 1] == layer.thermal_resistance() }
  claim result[result.size - 1].exact() == exactly(wall.surfaces.outer)

  var resistances: List<Fraction> = [Fraction.from_figure(wall.surfaces.inner)]
  for layer in wall.layers { resistances.push(layer.thermal_resistance()) }
  resistances.push(Fraction.from_figure(wall.surfaces.outer))
  resistances
}

// The surfaces don't resist vapor.
pub fn vapor_resistances(wall: Wall) -> List<Fraction> {
  claim result.size == wall.layers.size
  claim every i, layer in wall.layers { result[i] == layer.vapor_resistance() }

  wall.layers.map(layer => layer.vapor_resistance())
}

pub fn Profile.new(wall: Wall) -> Profile {
  claim ramp.is_steady_flow(
    result.temperatures,
    exactly(wall.indoor.temperature),
    exactly(wall.outdoor.temperature),
    thermal_resistances(wall),
  )

  claim is_vapor_pressure(result.indoor_vapor.exact(), wall.indoor, wall.saturation)
    and is_vapor_pressure(result.outdoor_vapor.exact(), wall.outdoor, wall.saturation)
    and ramp.is_steady_flow(
      result.vapors,
      result.indoor_vapor.exact(),
      result.outdoor_vapor.exact(),
      vapor_resistances(wall),
    )

  // No part of the wall is warmer or colder than the air on both sides.
  claim every stretch in result.temperatures {
    stretch.stays_between(exactly(wall.indoor.temperature), exactly(wall.outdoor.temperature))
  }

  // So no place can pass as dry just because the table has nothing to say about it.
  claim every stretch in result.temperatures { is_covered(stretch, wall.saturation) }

  indoor_vapor = vapor_pressure(wall.indoor, wall.saturation)
  outdoor_vapor = vapor_pressure(wall.outdoor, wall.saturation)
  vapors = ramp.across(indoor_vapor, outdoor_vapor, vapor_resistances(wall))
  temperatures = ramp.across(
    Fraction.from_figure(wall.indoor.temperature),
    Fraction.from_figure(wall.outdoor.temperature),
    thermal_resistances(wall),
  )

  prove every stretch in temperatures { is_covered(stretch, wall.saturation) } by {
    covered_between(
      stretch,
      exactly(wall.indoor.temperature),
      exactly(wall.outdoor.temperature),
      wall.saturation,
    )
  }

  Profile { indoor_vapor, outdoor_vapor, temperatures, vapors }
}

// The table has no holes, so it covers all that lies between two temperatures that it covers.
proof fn covered_between(stretch: Ramp, from: Exact, to: Exact, table: saturation.Table) {
  require from.denominator > 0, to.denominator > 0, table.covers(from), table.covers(to)
  require stretch.stays_between(from, to)
  claim is_covered(stretch, table)

  (lowest, highest) = (exactly(table.lowest_temperature()), exactly(table.highest_temperature()))
  saturation.covers_its_range(table, from)
  saturation.covers_its_range(table, to)
  prove every face in [stretch.inner(), stretch.outer()] {
    lowest.is_at_most(face) and face.is_at_most(highest)
  } by {
    fraction.order_of_three(lowest, from, face)
    fraction.order_of_three(lowest, to, face)
    fraction.order_of_three(highest, from, face)
    fraction.order_of_three(highest, to, face)
  }

  prove every place: Exact {
    if is_in_layer(place) { table.covers(stretch.exact_at(place)) }
  } by {
    ramp.faces_bound_ramp(stretch, lowest, place)
    ramp.faces_bound_ramp(stretch, highest, place)
    saturation.covers_its_range(table, stretch.exact_at(place))
  }
}
