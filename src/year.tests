import ./samples { air_of, season_of, spring, two_layer_wall, winter }
import ./wall { Season }

fn year_of(seasons: [Season], limit: NonNegative = 1000) -> Year {
  Year(two_layer_wall(seasons), limit)
}

fn Year.totals(self) -> List<Text> { @ends.map(end => end.total.to_fixed(3)) }

test "the second year starts with what the first one left" {
  year = year_of([winter(50), spring(265), winter(50)])
  expect year.totals() == ["207.360", "0.000", "103.680"]
  expect year.ends.map(end => end.condenses) == [true, false, true]
  expect year.peaks.map(peak => (peak.site, peak.amount.to_fixed(3))) == [(:joint(0), "207.360")]
}

test "a wall that dries on the year's last day dries out" {
  expect year_of([winter(219), spring(146)]).verdict == :dries_out
  expect year_of([winter(220), spring(146)]).verdict == :never_dries
}

test "a wall that never dries is told so, whatever its limit" {
  year = year_of([winter(365)], each(0, 9000))
  expect year.totals() == ["1513.728"] and year.verdict == :never_dries
}

test "a total may reach the limit, but not pass it by any amount" {
  expect year_of([winter(100), spring(265)], 207.36).verdict == :dries_out
  expect year_of([winter(100), spring(265)], 207.359999999).verdict == :over_the_limit
}

test "a wall with no condensation meets a limit of 0" {
  year = year_of([spring(365)], 0)
  expect year.peaks.is_empty() and year.verdict == :no_condensation
}

test "a wet surface leaves no amounts, and the first such season is named" {
  fog = Season { ..season_of(5, air_of(20, 50), air_of(0, 100)), name: "Fog" }
  steam = Season { ..season_of(5, air_of(20, 100), air_of(0, 50)), name: "Steam" }
  expect year_of([winter(355), fog, steam])
    == Year { ends: [], peaks: [], verdict: :surface_condensation("Fog") }
  expect year_of([steam, winter(355), fog]).verdict == :surface_condensation("Steam")
}
