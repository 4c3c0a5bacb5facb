// What one season does to a wall, plotted against vapor resistance from the inner surface, in m.
import ./condensation
import ./curve { Curve }
import ./fraction { Fraction }
import ./point { Point }
import ./survey { Survey }
import ./wall { Days, Season, Wall, are_in_table }

// The pressures are in Pa.
pub data Climate {
  days: Days,
  indoor_vapor: Fraction,
  outdoor_vapor: Fraction,
  saturation: Curve,
  condenses: Bool,  // as the usual report would find
}

pub fn Climate.new(wall: Wall, season: Season) -> Climate {
  proved require are_in_table(season.indoor, season.outdoor, wall.saturation)
  claim any Survey.new(given) returned survey {
    given == wall.in_season(season) and result.condenses == survey.has_wet_place()
  }

  survey = Survey(wall.in_season(season))
  Climate {
    days: season.days,
    indoor_vapor: survey.profile.indoor_vapor,
    outdoor_vapor: survey.profile.outdoor_vapor,
    saturation: saturation_curve(survey),
    condenses: survey.has_condensation(),
  }
}

// The surfaces don't resist vapor, so each has its air's vapor pressure.
pub fn Climate.wets_surface(self) -> Bool {
  @saturation.first().y.is_at_most(@indoor_vapor) or @saturation.last().y.is_at_most(@outdoor_vapor)
}

// Returns the resistance up to the inner surface, each joint and the outer surface.
pub fn faces(wall: Wall) -> List<Fraction> {
  var found: List<Fraction> = [Fraction(0)]
  for index, layer in wall.layers {
    found.push(found[index].plus(layer.vapor_resistance()).reduced())
  }

  found
}

// Saturation bends only at a joint, or where the temperature passes a row of the table.
fn saturation_curve(survey: Survey) -> Curve {
  (table, starts) = (survey.wall.saturation, faces(survey.wall))
  var points = List<Point>()
  for index, layer in survey.layers {
    resistance = survey.wall.layers[index].vapor_resistance()
    var places = condensation.bends(layer.profile.temperature, table)
    places.sort_with((a, b) => a.is_below(b))
    for place in places {
      x = starts[index].plus(resistance.times(place))

      // A bend comes once for the stretch on each side of it.
      if points.last() is some(last) and x.is_at_most(last.x) { continue }
      points.push(Point { x: x.reduced(), y: layer.reading_at(place, table).saturation.reduced() })
    }
  }

  Curve { points }
}
