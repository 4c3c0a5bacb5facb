// The report that --year prints.
import printf
import ./cautions
import ./fraction { Fraction }
import ./report { caution_lines, title }
import ./wall { Wall }
import ./water { Site }
import ./year { Verdict, Year }

pub fn write(wall: Wall, year: Year) -> Text {
  claim any verdict_line(given) returned ending {
    given == year.verdict and result.ends_with(ending)
  }

  var text = ""
  for end in year.ends {
    mark = if end.condenses { ", condenses" } else { "" }
    text.add("{printf.replace_control_chars(end.name)}: {grams(end.total)}{mark}\n")
  }

  for peak in year.peaks {
    text.add("{describe(wall, peak.site)}: up to {grams(peak.amount)}\n")
  }

  text + caution_lines(wall, about_table(wall)) + verdict_line(year.verdict)
}

// It's rounded up, so that a wet wall never shows 0.0.
fn grams(amount: Fraction) -> Text { "{amount.to_fixed(1, :ceiling)} g/m²" }

fn describe(wall: Wall, site: Site) -> Text {
  match site {
    :inside(layer) => "Inside {title(wall, layer)}"
    :joint(layer) => "Between {title(wall, layer)} and {title(wall, layer + 1)}"
  }
}

fn about_table(wall: Wall) -> Text? {
  for season in wall.seasons {
    if cautions.about_table(wall.in_season(season)) is some(caution) { return caution }
  }

  none
}

fn verdict_line(verdict: Verdict) -> Text {
  match verdict {
    :surface_condensation(season) =>
      "SURFACE CONDENSATION in {printf.replace_control_chars(season)}\n"
    :never_dries => "NEVER DRIES\n"
    :over_the_limit => "OVER THE LIMIT\n"
    :dries_out => "DRIES OUT\n"
    :no_condensation => "NO CONDENSATION\n"
  }
}
