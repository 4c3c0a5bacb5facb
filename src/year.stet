// Follows the water through a year, and gives the verdict.
import ./climate { Climate }
import ./fraction { Fraction, exactly, whole }
import ./wall { NonNegative, Wall }
import ./water { Site, Water }

pub type Verdict =
  | surface_condensation(season: Text)
  | never_dries
  | over_the_limit
  | dries_out
  | no_condensation

pub fn Verdict.passes(self) -> Bool { self is :dries_out | :no_condensation }

// Amounts are in g/m².
pub data SeasonEnd { name: Text, total: Fraction, condenses: Bool }

// The most that a site has at any season's end.
pub data Peak { site: Site, amount: Fraction }

// If a surface is wet the method gives no amounts, and both lists are empty.
pub data Year {
  ends: List<SeasonEnd>,
  peaks: List<Peak>,  // from indoors outward, of the sites that have water
  verdict: Verdict,
}

pub fn Year.new(wall: Wall, limit: NonNegative) -> Year {
  require wall.seasons.size > 0
  claim if result.verdict is not :surface_condensation(_) {
    result.ends.size == wall.seasons.size and result.verdict == judge(result.ends, limit)
  }

  // A wall never passes unless it's dry at some season's end, and within the limit at them all.
  claim if result.verdict.passes() {
    (any end in result.ends { end.total.exact().is_at_most(whole(0)) })
      and every end in result.ends { end.total.exact().is_at_most(exactly(limit)) }
  }

  climates = wall.seasons.map(season => Climate(wall, season))
  if climates.find_where(season => season.wets_surface()) is some(first) {
    return Year { ends: [], peaks: [], verdict: :surface_condensation(wall.seasons[first].name) }
  }

  // A wall that's ever dry in its second year was dry then in its first, so that year repeats for
  // good. That's why the verdict doesn't depend on which season comes first.
  faces = climate.faces(wall)
  var held = Water.dry(faces[wall.layers.size])
  for season in climates { held = held.after(season) }

  var ends = List<SeasonEnd>()
  var peaks = sites(wall).map(site => Peak { site, amount: Fraction(0) })
  for index, season in climates {
    held = held.after(season)
    ends.push(SeasonEnd {
      name: wall.seasons[index].name,
      total: held.total(),
      condenses: season.condenses,
    })

    for edit peak in peaks {
      peak.amount = fraction.larger(peak.amount, held.at(peak.site, faces))
    }
  }

  Year { ends, peaks: peaks.filter(peak => is_wet(peak.amount)), verdict: judge(ends, limit) }
}

fn sites(wall: Wall) -> List<Site> {
  var found: List<Site> = [:inside(0)]
  for layer in 1..wall.layers.size { found.extend([:joint(layer - 1), :inside(layer)]) }
  found
}

fn is_wet(amount: Fraction) -> Bool { Fraction(0).is_below(amount) }

fn judge(ends: [SeasonEnd], limit: NonNegative) -> Verdict {
  spec dries = any end in ends { end.total.exact().is_at_most(whole(0)) }
  spec is_within = every end in ends { end.total.exact().is_at_most(exactly(limit)) }
  spec condenses = any end in ends { end.condenses }
  claim match result {
    :surface_condensation(_) => false
    :never_dries => not dries
    :over_the_limit => dries and not is_within
    :dries_out => dries and is_within and condenses
    :no_condensation => dries and is_within and not condenses
  }

  if ends.all(end => is_wet(end.total)) { return :never_dries }
  if ends.any(end => Fraction.from_figure(limit).is_below(end.total)) { return :over_the_limit }
  if ends.any(end => end.condenses) { :dries_out } else { :no_condensation }
}
