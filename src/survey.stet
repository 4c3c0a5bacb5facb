// All that's known about a wall: its profiles, where it's wet, and the values at any place in it.
import ./condensation { is_saturated, saturation_at }
import ./depth { exact_depth, is_depth_across, total_thickness }
import ./fraction { Exact, Fraction, whole }
import ./humidity { humidity_at, peaks_at }
import ./profile { LayerProfile, Profile, is_covered }
import ./ramp { Ramp, is_in_layer }
import ./saturation { Table }
import ./span { Span }
import ./wall { Wall }

pub data LayerSurvey {
  depth: Ramp,  // mm from the inner surface of the wall
  profile: LayerProfile,
  zones: List<Span>,  // where water condenses
}

pub type Survey {
  pub readonly wall: Wall,
  pub readonly profile: Profile,
  pub readonly layers: List<LayerSurvey>,
}
  claim @layers.size == @wall.layers.size
  claim every i, layer in @layers {
    is_depth_across(layer.depth, @wall.layers[..i], @wall.layers[i])
  }
  claim every layer in @layers { layer.has_right_zones(@wall.saturation) }
  claim every layer in @layers { is_covered(layer.profile.temperature, @wall.saturation) }

// Temperature is in °C, and the pressures are in Pa.
pub data Reading { temperature: Fraction, vapor: Fraction, saturation: Fraction }

// A place is in a zone if vapor pressure reaches saturation there, and only then.
pub spec fn LayerSurvey.has_right_zones(self, table: Table) -> Bool {
  every place: Exact {
    (any zone in @zones { zone.has(place) }) == @is_wet_at(place, table)
  }
}

pub spec fn LayerSurvey.is_wet_at(self, place: Exact, table: Table) -> Bool {
  any segment in table.segments { is_saturated(@profile, segment, place) }
}

pub fn Survey.new(wall: Wall) -> Survey {
  claim result.wall == wall and result.profile == Profile(wall)
  claim every i, layer in result.layers {
    // The first temperature ramp is the inner surface's.
    layer.profile.temperature == result.profile.temperatures[i + 1]
      and layer.profile.vapor == result.profile.vapors[i]
  }

  profile = Profile(wall)
  depths = depth.across(wall.layers)
  var layers = List<LayerSurvey>()
  for i, ramp in depths {
    zones = condensation.wet_spans(profile.layer(i), wall.saturation)
    layers.push(LayerSurvey { depth: ramp, profile: profile.layer(i), zones })
  }

  Survey { wall, profile, layers }
}

// In mm.
pub fn Survey.thickness(self) -> Fraction {
  claim result.exact() == total_thickness(@wall.layers)

  @layers[@layers.size - 1].depth.at(Fraction(1))
}

// A place is wet exactly when its depth in mm is between the depths of a zone's ends.
pub proof fn zones_hold_in_millimeters(survey: Survey, index: Size, place: Exact) {
  require index < survey.layers.size, is_in_layer(place)

  layer = survey.layers[index]
  (earlier, own) = (survey.wall.layers[..index], survey.wall.layers[index])
  claim layer.is_wet_at(place, survey.wall.saturation) == any zone in layer.zones {
    depth.reaches(layer.depth, zone, exact_depth(earlier, own, place))
  }

  prove every zone in layer.zones {
    zone.has(place) == depth.reaches(layer.depth, zone, exact_depth(earlier, own, place))
  } by {
    depth.span_keeps_its_places(layer.depth, earlier, own, zone, place)
  }
}

pub spec fn Survey.has_wet_place(self) -> Bool {
  any layer in @layers {
    any place: Exact { layer.is_wet_at(place, @wall.saturation) }
  }
}

pub fn Survey.has_condensation(self) -> Bool {
  // A wall that's passed as dry has no wet place, and one that isn't passed has one.
  claim result == @has_wet_place()

  for layer in @layers {
    if layer.zones.first() is some(zone) {
      prove zone.has(zone.from.exact())
      return true
    }
  }

  false
}

pub fn Reading.new(temperature: Fraction, vapor: Fraction, table: Table) -> Reading {
  proved require table.covers(temperature.exact())
  claim result.temperature == temperature and result.vapor == vapor
  claim result.saturation.exact() == table.exact_pressure(temperature.exact())

  saturation = table.pressure_at(temperature) else panic("the table covers the whole wall")
  Reading { temperature, vapor, saturation }
}

pub fn Reading.is_saturated(self) -> Bool { @saturation.is_at_most(@vapor) }

// In percent. It's over 100 where the profile is above saturation.
pub fn Reading.humidity(self) -> Fraction {
  claim result.exact() == @vapor.exact().times(whole(100)).over(@saturation.exact())
  claim whole(100).is_at_most(result.exact()) == @is_saturated()

  @vapor.times(Fraction(100)).over(@saturation)
}

pub fn LayerSurvey.reading_at(self, place: Fraction, table: Table) -> Reading {
  proved require is_covered(@profile.temperature, table) and is_in_layer(place.exact())
  claim result.temperature.exact() == @profile.temperature.exact_at(place.exact())
  claim result.vapor.exact() == @profile.vapor.exact_at(place.exact())
  claim result.saturation.exact() == saturation_at(@profile, table, place.exact())
  claim result.is_saturated() == @is_wet_at(place.exact(), table)

  proof condensation.lookup_agrees_with_segments(@profile, table, place.exact())
  Reading(@profile.temperature.at(place), @profile.vapor.at(place), table)
}

// Returns none unless some place inside the layer is more humid than both its faces.
pub fn LayerSurvey.most_humid_place(self, table: Table) -> Fraction? {
  proved require is_covered(@profile.temperature, table)
  claim (result is none)
    == (peaks_at(@profile, table, whole(0)) or peaks_at(@profile, table, whole(1)))
  claim if result is some(place) {
    is_in_layer(place.exact()) and peaks_at(@profile, table, place.exact())
  }

  (inner, outer) = (@humidity(Fraction(0), table), @humidity(Fraction(1), table))
  var highest = fraction.larger(inner, outer), found: Fraction? = none
  spec var peak = if highest == inner { whole(0) } else { whole(1) }

  // From one bend to the next, humidity only rises or only falls.
  bends = condensation.bends(@profile.temperature, table)
  for done, place in bends {
    invariant is_in_layer(peak) and highest.exact() == humidity_at(@profile, table, peak)
    invariant inner.exact().is_at_most(highest.exact())
      and outer.exact().is_at_most(highest.exact())
    invariant match found {
      some(inside) => peak == inside.exact()
        and not highest.exact().is_at_most(inner.exact())
        and not highest.exact().is_at_most(outer.exact())
      none => peak == whole(0) or peak == whole(1)
    }

    invariant every bend in bends[..done] {
      humidity_at(@profile, table, bend.exact()).is_at_most(highest.exact())
    }

    here = @humidity(place, table)
    if highest.is_below(here) {
      proof fraction.order_of_three(inner.exact(), highest.exact(), here.exact())
      proof fraction.order_of_three(outer.exact(), highest.exact(), here.exact())
      prove every bend in bends[..done] {
        humidity_at(@profile, table, bend.exact()).is_at_most(here.exact())
      } by {
        condensation.lookup_agrees_with_segments(@profile, table, bend.exact())
        fraction.order_of_three(
          humidity_at(@profile, table, bend.exact()),
          highest.exact(),
          here.exact(),
        )
      }

      highest = here
      found = place
      spec peak = place.exact()
    }
  }

  proof humidity.bends_bound_layer(@profile, table, bends, peak)
  found
}

fn LayerSurvey.humidity(self, place: Fraction, table: Table) -> Fraction {
  proved require is_covered(@profile.temperature, table) and is_in_layer(place.exact())
  claim result.exact() == humidity_at(@profile, table, place.exact())

  @reading_at(place, table).humidity()
}

// If a layer has any zone, its most humid place is in one.
pub proof fn zone_includes_peak(layer: LayerSurvey, table: Table, peak: Exact) {
  require is_covered(layer.profile.temperature, table),
    layer.has_right_zones(table),
    is_in_layer(peak)
  claim if peaks_at(layer.profile, table, peak) and layer.zones.size > 0 {
    any zone in layer.zones { zone.has(peak) }
  }

  if peaks_at(layer.profile, table, peak) and layer.zones.first() is some(zone) {
    humidity.peak_is_wet_first(layer.profile, table, peak, zone.from.exact())
  }
}
