// Compares the year with a plain model of the method that README.md describes. The model keeps the
// water at each depth, and redraws the vapor line whenever one dries. It's exact, so that ties are
// compared too.
import random
import ./fraction { Figure, Fraction, Positive }
import ./profile
import ./samples { air_of, season_of, table_of }
import ./wall { Air, Layer, NonNegative, Percent, Season, SurfaceResistances, Wall }
import ./water { Site }
import ./year { Verdict, Year }

fn number(figure: Figure) -> Fraction { Fraction.from_figure(figure).reduced() }
fn same(a: Fraction, b: Fraction) -> Bool { a.is_at_most(b) and b.is_at_most(a) }
fn sum(amounts: [Fraction]) -> Fraction { fraction.total(amounts).reduced() }

// A value at a depth, which is the vapor resistance up to it, or else at a temperature.
data Knot { at: Fraction, value: Fraction }

fn fall(from: Knot, to: Knot) -> Fraction { from.value.minus(to.value).over(to.at.minus(from.at)) }
fn flow(from: Knot, to: Knot) -> Fraction { fall(from, to).times(Fraction(1728, 100_000)) }

fn look_up(knots: [Knot], at: Fraction) -> Fraction {
  end = 1 + (knots[1..].find_where(knot => at.is_at_most(knot.at)) else panic("it's in range"))
  from = knots[end - 1]
  from.value.minus(fall(from, knots[end]).times(at.minus(from.at))).reduced()
}

fn in_order(take knots: List<Knot>) -> List<Knot> {
  knots.sort_with((a, b) => a.at.is_below(b.at))
  knots.dedup()
  knots
}

fn face(wall: Wall, index: Int) -> Fraction {
  sum(wall.layers[..index].map(layer => layer.vapor_resistance()))
}

// The pressures of the two airs, and saturation wherever it bends.
data Pressures { indoor: Knot, outdoor: Knot, saturation: List<Knot> }

fn pressures(wall: Wall, season: Season) -> Pressures {
  rows = in_order(
    wall.saturation.segments
      .flat_map(segment => [segment.colder, segment.warmer])
      .map(row => Knot { at: number(row.temperature), value: number(row.pressure) })
  )
  thermal = profile.thermal_resistances(wall)
  (indoor, outdoor) = (number(season.indoor.temperature), number(season.outdoor.temperature))
  temperatures = List.filled_by(wall.layers.size + 1, i => Knot {
    at: face(wall, i),
    value: indoor.minus(indoor.minus(outdoor).times(sum(thermal[..i + 1])).over(sum(thermal))),
  })

  var knots = temperatures.map(knot => Knot { at: knot.at, value: look_up(rows, knot.value) })
  for i in 1..temperatures.size {
    ends = in_order(temperatures[i - 1..=i].map(knot => Knot { at: knot.value, value: knot.at }))
    for row in rows.filter(row => ends[0].at.is_below(row.at) and row.at.is_below(ends[1].at)) {
      knots.push(Knot { at: look_up(ends, row.at), value: row.value })
    }
  }

  Pressures {
    indoor: Knot { at: face(wall, 0), value: vapor_of(season.indoor, rows) },
    outdoor: Knot { at: face(wall, wall.layers.size), value: vapor_of(season.outdoor, rows) },
    saturation: in_order(knots),
  }
}

fn vapor_of(air: Air, rows: [Knot]) -> Fraction {
  look_up(rows, number(air.temperature)).times(number(air.humidity)).over(Fraction(100)).reduced()
}

fn Pressures.is_reached_by(self, line: [Knot], at: Fraction) -> Bool {
  look_up(@saturation, at).is_at_most(look_up(line, at))
}

// From each bend, the string heads for the next place where it's held, unless saturation is lower.
fn Pressures.vapor_line(self, water: [Knot]) -> List<Knot> {
  var line: List<Knot> = [@indoor]
  for held in water.map(depth => Knot { at: depth.at, value: look_up(@saturation, depth.at) })
      + [@outdoor] {
    while line[line.size - 1].at.is_below(held.at) {
      from = line[line.size - 1]
      var next = held
      for knot in @saturation.filter(
        knot => from.at.is_below(knot.at) and knot.at.is_below(held.at)
      ) {
        if fall(from, next).is_below(fall(from, knot)) { next = knot }
      }

      line.push(next)
    }
  }

  // The line is never above saturation, and is at saturation wherever there's water.
  expect @saturation.all(knot => look_up(line, knot.at).is_at_most(knot.value))
  expect water.all(depth => same(look_up(line, depth.at), look_up(@saturation, depth.at)))
  line
}

fn amount_where(water: [Knot], is_there: fn(Fraction) -> Bool) -> Fraction {
  sum(water.filter(depth => is_there(depth.at)).map(depth => depth.value))
}

fn total(water: [Knot]) -> Fraction { amount_where(water, _ => true) }

// Returns the days that have passed, which end early if a depth dries.
fn Pressures.run(self, edit water: List<Knot>, most_days: Fraction) -> Fraction {
  line = @vapor_line(water)
  bends = line[1..line.size - 1]
  rates = List.filled_by(
    bends.size,
    i => flow(line[i], line[i + 1]).minus(flow(line[i + 1], line[i + 2])),
  )
  amounts = bends.map(bend => amount_where(water, at => same(at, bend.at)))
  var days = most_days
  for i, rate in rates {
    if rate.is_below(Fraction(0)) {
      days = fraction.smaller(days, amounts[i].over(Fraction(0).minus(rate)).reduced())
    }
  }

  after = List.filled_by(bends.size, i => Knot {
    at: bends[i].at,
    value: amounts[i].plus(rates[i].times(days)).reduced(),
  })

  // Water is never made or lost.
  gain = flow(line[0], line[1]).minus(flow(line[line.size - 2], line[line.size - 1])).times(days)
  expect same(total(after), total(water).plus(gain))
  expect after.all(depth => Fraction(0).is_at_most(depth.value))
  water = after.filter(depth => Fraction(0).is_below(depth.value))
  days
}

// Returns the water at the end of each season of the second year.
fn second_year(wall: Wall) -> List<List<Knot>> {
  var water = List<Knot>(), ends = List<List<Knot>>()
  for season in wall.seasons + wall.seasons {
    airs = pressures(wall, season)
    var days = Fraction(season.days)
    while Fraction(0).is_below(days) { days = days.minus(airs.run(edit water, days)).reduced() }
    ends.push(water)
  }

  ends.split_off(wall.seasons.size)
}

fn expect_year_agrees(wall: Wall, limit: NonNegative) {
  year = Year(wall, limit)
  var condenses = List<Bool>()
  for season in wall.seasons {
    airs = pressures(wall, season)
    straight = [airs.indoor, airs.outdoor]
    if straight.any(air => airs.is_reached_by(straight, air.at)) {
      expect year == Year { ends: [], peaks: [], verdict: :surface_condensation(season.name) }
      return
    }

    condenses.push(airs.saturation.any(knot => airs.is_reached_by(straight, knot.at)))
  }

  ends = second_year(wall)
  expect year.ends.map(end => end.name) == wall.seasons.map(season => season.name)
  expect year.ends.map(end => end.total.reduced()) == ends.map(water => total(water))
  expect year.ends.map(end => end.condenses) == condenses

  var peaks = List<(Site, Fraction)>()
  for layer in 0..wall.layers.size {
    (inner, outer) = (face(wall, layer), face(wall, layer + 1))
    peaks.push((:inside(layer), most(ends, at => inner.is_below(at) and at.is_below(outer))))
    peaks.push((:joint(layer), most(ends, at => same(at, outer))))
  }

  expect year.peaks.map(peak => (peak.site, peak.amount.reduced()))
    == peaks.filter(peak => Fraction(0).is_below(peak.1))
  expect year.verdict
    == if ends.all(water => water.size > 0) {
      :never_dries
    } else if number(limit).is_below(most(ends, _ => true)) {
      :over_the_limit
    } else if condenses.has(true) {
      :dries_out
    } else {
      :no_condensation
    }
}

fn most(ends: [List<Knot>], is_there: fn(Fraction) -> Bool) -> Fraction {
  var found = Fraction(0)
  for water in ends {
    found = fraction.larger(found, amount_where(water, is_there))
  }

  found
}

fn pick<T: Copy>(edit rng: random.Rng, choices: [T]) -> T { choices[rng.below(choices.size)] }

// The numbers are round, so that water often lies at a row's temperature or at a joint. Heat flows
// either way, and one table has a flat stretch and bends the other way.
fn draw_wall(seed: u64) -> Wall {
  var rng = random.new(seed), layers = List<Layer>(), seasons = List<Season>()
  for _ in 0..=rng.below(5) {
    sizes: List<Positive> = [0.1, 0.5, 1, 1, 2, 7]
    layers.push(Layer {
      name: "Layer",
      thickness: 100,
      thermal: :gap(pick(edit rng, sizes)),
      vapor: :stated(pick(edit rng, sizes)),
    })
  }

  var left = 365
  while left > 0 {
    days = min(left, 1 + rng.below(150))
    (warm, cold) =
      (draw_air(edit rng, [10, 15, 20, 20]), draw_air(edit rng, [-10, -10, -3, 0, 5, 10, 20]))
    season = if rng.below(4) == 0 {
      season_of(days, cold, warm)
    } else {
      season_of(days, warm, cold)
    }

    seasons.push(Season { ..season, name: "S{seasons.size}" })
    left -= days
  }

  saturation = if rng.below(4) == 0 {
    table_of([(-10, 300), (-5, 300), (0, 800), (5, 900), (10, 1500), (20, 2000)])
  } else {
    table_of([(-10, 250), (-5, 400), (0, 600), (5, 850), (10, 1200), (15, 1700), (20, 2400)])
  }

  surfaces = SurfaceResistances { inner: pick<NonNegative>(edit rng, [0, 0.1]), outer: 0.05 }
  Wall { indoor: air_of(0, 50), outdoor: air_of(0, 50), surfaces, layers, saturation, seasons }
}

fn draw_air(edit rng: random.Rng, temperatures: [Figure]) -> Air {
  air_of(pick(edit rng, temperatures), pick<Percent>(edit rng, [40, 60, 70, 80, 85, 90, 95]))
}

test "the year agrees with a plain model" (seed: u64) { expect_year_agrees(draw_wall(seed), 300) }

// The comparison would show little if nearly all of its walls were alike.
test "the drawn walls get every verdict, and some have water at many sites" {
  years = List.filled_by(100, seed => Year(draw_wall(u64(seed)), 300))
  expect years.count(year => year.verdict is :surface_condensation(_)) >= 3
  for verdict in [Verdict.never_dries, :over_the_limit, :dries_out, :no_condensation] {
    expect years.count(year => year.verdict == verdict) >= 3
  }

  expect years.count(year => year.peaks.size >= 3) >= 10
}

// The limit is the wall's highest total, rounded either way, where the least change would show.
fn close_limit(wall: Wall, rounding: Round) -> NonNegative {
  var highest = Fraction(0)
  for end in Year(wall, 0).ends { highest = fraction.larger(highest, end.total) }
  Figure.read(highest.to_fixed(9, rounding)) else panic("a drawn wall holds less than 9 billion g")
}

test "starting the list at another season never changes the verdict" (seed: u64) {
  wall = draw_wall(seed)
  limit = close_limit(wall, each(:floor, :ceiling))
  verdict = Year(wall, limit).verdict
  for start in 1..wall.seasons.size {
    turned = Year(Wall { ..wall, seasons: wall.seasons[start..] + wall.seasons[..start] }, limit)

    // Another season may now be the first with a wet surface.
    expect if verdict is :surface_condensation(_) {
      turned.verdict is :surface_condensation(_)
    } else {
      turned.verdict == verdict
    }
  }
}

test "splitting a season in two never changes the verdict" (seed: u64, cut: u16) {
  wall = draw_wall(seed)
  limit = close_limit(wall, each(:floor, :ceiling))
  verdict = Year(wall, limit).verdict
  for index, season in wall.seasons {
    if season.days == 1 { continue }
    first_days = 1 + Int(cut) % (season.days - 1)
    var seasons = wall.seasons
    seasons[index].days = season.days - first_days
    seasons.insert(index, Season { ..season, days: first_days })
    expect Year(Wall { ..wall, seasons }, limit).verdict == verdict
  }
}
