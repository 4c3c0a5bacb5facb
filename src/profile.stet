// The steady-state profiles of temperature and vapor pressure through a wall.
import ./fraction { Exact, Fraction, exactly, whole }
import ./ramp { Ramp }
import ./saturation
import ./wall { Air, Wall }

pub type Side = indoor | outdoor

// The saturation table doesn't reach the temperature of the air on this side.
pub data BeyondTable { side: Side }

// Temperature is in °C, and vapor pressure in Pa.
pub data LayerProfile { temperature: Ramp, vapor: Ramp }

pub data Profile {
  indoor_vapor: Fraction,
  outdoor_vapor: Fraction,
  temperatures: List<Ramp>,  // across the inner surface, each layer and the outer surface
  vapors: List<Ramp>,        // across each layer
} where temperatures.size == vapors.size + 2

pub fn Profile.layer(self, index: Size) -> LayerProfile {
  require index < @vapors.size

  LayerProfile { temperature: @temperatures[index + 1], vapor: @vapors[index] }
}

// The air's vapor pressure is its relative humidity times the saturation pressure.
pub spec fn is_vapor_pressure(pressure: Exact, air: Air, table: saturation.Table) -> Bool {
  any segment in table.segments {
    segment.covers(exactly(air.temperature))
      and pressure
        == segment.line_at(exactly(air.temperature)).times(exactly(air.humidity)).over(whole(100))
  }
}

pub spec fn is_in_table(air: Air, table: saturation.Table) -> Bool {
  any segment in table.segments { segment.covers(exactly(air.temperature)) }
}

// Returns none if the table doesn't reach the air's temperature.
fn vapor_pressure(air: Air, table: saturation.Table) -> Fraction? {
  claim (result is not none) == is_in_table(air, table)
  claim if result is some(pressure) { is_vapor_pressure(pressure.exact(), air, table) }

  saturated = try table.pressure_at(Fraction.from_figure(air.temperature))
  saturated.times(Fraction.from_figure(air.humidity)).over(Fraction(100))
}

// Heat crosses the inner surface, each layer and then the outer surface.
pub fn thermal_resistances(wall: Wall) -> List<Fraction> {
  claim result.size == wall.layers.size + 2
  claim result[0].exact() == exactly(wall.indoor.surface_resistance)
  claim every i, layer in wall.layers { result[i + 1] == layer.thermal_resistance() }
  claim result[result.size - 1].exact() == exactly(wall.outdoor.surface_resistance)

  var resistances: List<Fraction> = [Fraction.from_figure(wall.indoor.surface_resistance)]
  for layer in wall.layers { resistances.push(layer.thermal_resistance()) }
  resistances.push(Fraction.from_figure(wall.outdoor.surface_resistance))
  resistances
}

// The surfaces don't resist vapor.
pub fn vapor_resistances(wall: Wall) -> List<Fraction> {
  claim result.size == wall.layers.size
  claim every i, layer in wall.layers { result[i] == layer.vapor_resistance() }

  wall.layers.map(layer => layer.vapor_resistance())
}

pub fn Profile.new(wall: Wall) -> Profile {
  claim succeeds
    == (is_in_table(wall.indoor, wall.saturation) and is_in_table(wall.outdoor, wall.saturation))
  claim if succeeds {
    ramp.is_steady_flow(
      result.temperatures,
      exactly(wall.indoor.temperature),
      exactly(wall.outdoor.temperature),
      thermal_resistances(wall),
    )
  }

  claim if succeeds {
    is_vapor_pressure(result.indoor_vapor.exact(), wall.indoor, wall.saturation)
      and is_vapor_pressure(result.outdoor_vapor.exact(), wall.outdoor, wall.saturation)
      and ramp.is_steady_flow(
        result.vapors,
        result.indoor_vapor.exact(),
        result.outdoor_vapor.exact(),
        vapor_resistances(wall),
      )
  }

  // No part of the wall is warmer or colder than the air on both sides.
  claim if succeeds {
    every stretch in result.temperatures {
      stretch.stays_between(exactly(wall.indoor.temperature), exactly(wall.outdoor.temperature))
    }
  }

  indoor_vapor = vapor_pressure(wall.indoor, wall.saturation)
    else fail BeyondTable { side: :indoor }
  outdoor_vapor = vapor_pressure(wall.outdoor, wall.saturation)
    else fail BeyondTable { side: :outdoor }
  vapors = ramp.across(indoor_vapor, outdoor_vapor, vapor_resistances(wall))
  temperatures = ramp.across(
    Fraction.from_figure(wall.indoor.temperature),
    Fraction.from_figure(wall.outdoor.temperature),
    thermal_resistances(wall),
  )

  Profile { indoor_vapor, outdoor_vapor, temperatures, vapors }
}
