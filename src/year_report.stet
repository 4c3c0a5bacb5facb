// The report that --year prints.
import printf
import ./cautions
import ./fraction { Fraction }
import ./wall { Wall }
import ./water { Site }
import ./year { Verdict, Year }

pub fn write(wall: Wall, year: Year) -> Text {
  claim any verdict_line(given) returned ending {
    given == year.verdict and result.ends_with(ending)
  }

  var text = ""
  for end in year.ends {
    mark = if end.condenses { ", condenses" } else { "" }
    text.add("{printf.replace_control_chars(end.name)}: {grams(end.total)}{mark}\n")
  }

  for peak in year.peaks {
    text.add("{describe(wall, peak.site)}: up to {grams(peak.amount)}\n")
  }

  text + cautions.for_year_report(wall) + verdict_line(year.verdict)
}

// It's rounded up, so that a wet wall never shows 0.0.
fn grams(amount: Fraction) -> Text { "{amount.to_fixed(1, :ceiling)} g/m²" }

fn describe(wall: Wall, site: Site) -> Text {
  match site {
    :inside(layer) => "Inside {wall.layer_title(layer)}"
    :joint(layer) => "Between {wall.layer_title(layer)} and {wall.layer_title(layer + 1)}"
  }
}

fn verdict_line(verdict: Verdict) -> Text {
  match verdict {
    :surface_condensation(season) =>
      "SURFACE CONDENSATION in {printf.replace_control_chars(season)}\n"
    :never_dries => "NEVER DRIES\n"
    :over_the_limit => "OVER THE LIMIT\n"
    :dries_out => "DRIES OUT\n"
    :no_condensation => "NO CONDENSATION\n"
  }
}
