// The water that a wall holds, and what a season does to it.
//
// A depth's *exposure* is its vapor pressure added up over all the days so far, in Pa·days. Vapor
// flows by the slope of the vapor line, so all that has ever passed a depth goes by the slope of
// the exposure, and the water at a depth is the exposure's bend there. Only the exposure is kept,
// so what leaves one depth can't fail to reach the next.
//
// A season needs just one step, however many depths dry in it. The vapor line only falls as they
// dry, so a depth that ends the season with water was at saturation on every day of it, and no
// depth was above. The new exposure is thus a tight string below the old one plus the season's days
// of saturation. year_model.tests redraws the line at each moment instead, and gets the same.
import ./climate { Climate }
import ./curve { Curve, is_tight_below, only_bends_up }
import ./fraction { Figure, Fraction }
import ./point { Point }

// Still air passes this many g/m² a day, for a fall of 1 Pa over 1 m.
const permeability: Figure = 0.01728

// It's plotted against vapor resistance from the inner surface.
pub type Water { exposure: Curve }
  // No depth has less than none.
  claim only_bends_up(@exposure.points)

// Layers are counted from 0.
pub type Site = inside(layer: Size) | joint(after_layer: Size)

// `resistance` is the whole wall's.
pub fn Water.dry(resistance: Fraction) -> Water {
  zero = Fraction(0)
  Water {
    exposure: Curve { points: [Point { x: zero, y: zero }, Point { x: resistance, y: zero }] },
  }
}

pub fn Water.after(self, climate: Climate) -> Water {
  require not climate.wets_surface()

  // Over the season, the vapor line is never above saturation, and is at it where water is left.
  claim is_tight_below(result.exposure, @most_exposure(climate))

  Water { exposure: @most_exposure(climate).tight_string() }
}

// Returns what the exposure would come to if the whole wall were at saturation all season, but for
// its surfaces, which have their airs' vapor pressure.
fn Water.most_exposure(self, climate: Climate) -> Curve {
  days = Fraction(climate.days)
  @exposure.plus(climate.saturation.times(days)).with_ends(
    @exposure.first().y.plus(climate.indoor_vapor.times(days)).reduced(),
    @exposure.last().y.plus(climate.outdoor_vapor.times(days)).reduced(),
  )
}

// In g/m², as are all amounts.
pub fn Water.total(self) -> Fraction { @between(@exposure.first().x, @exposure.last().x) }

// `faces` has the resistance up to each layer's inner face, and then the whole wall's.
pub fn Water.at(self, site: Site, faces: [Fraction]) -> Fraction {
  match site {
    :inside(layer) => @between(faces[layer], faces[layer + 1])
    :joint(layer) =>
      kept(@exposure.slope_before(faces[layer + 1]), @exposure.slope_after(faces[layer + 1]))
  }
}

// It leaves out any water at the two depths themselves.
fn Water.between(self, inner: Fraction, outer: Fraction) -> Fraction {
  kept(@exposure.slope_after(inner), @exposure.slope_before(outer))
}

// Returns all that has flowed into a stretch less all that has flowed out, from the exposure's
// slope on each side of it. Vapor flows down the slope.
fn kept(inner_slope: Fraction, outer_slope: Fraction) -> Fraction {
  outer_slope.minus(inner_slope).times(Fraction.from_figure(permeability))
}
