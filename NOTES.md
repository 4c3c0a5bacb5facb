# Notes

## Open questions about the spec
There are none. README.md gives the limit that each of the settled ones leaves.

## Rules that must always hold
1. Wherever vapor pressure reaches saturation I'm told, even inside a layer whose faces are dry, and
   even if it only just touches.
2. No dry part of my wall is marked as wet.
3. Temperature goes from the indoor value to the outdoor one, and each surface and layer takes a
   share in proportion to its thermal resistance. For a solid, that's thickness over conductivity.
4. In the usual report, vapor pressure does the same, by each layer's vapor resistance.
5. An air gap only ever gets the thermal resistance that I state. If I give it a conductivity, the
   wall is rejected and I'm told why.
6. I never get a verdict that rests on a guess. A value that's missing, misspelled or impossible, or
   a temperature that my table doesn't cover, rejects the wall. The exceptions are the guesses about
   gaps, names, units and surface resistances that README.md lists under Limits.
7. Water is never made or lost. The wall's total changes by exactly what flows in less what flows
   out, and no depth has less than none.
8. The year's vapor line is never above saturation, and is at saturation wherever there's water.
9. Starting my list at another season, or splitting a season in two, never changes which verdict I
   get.
10. A material never changes a number. A report shows just what it would with the values written out
    on each layer's line.
11. What one layer replaces never changes another layer.
12. Putting an air gap's name and conductivity in a material never gets it past a check.

## Other rules
- The saturation table's rows may come in any order. It's rejected if it gives a temperature twice,
  or if its pressure falls as the temperature rises.
- A line may end with LF, CR LF, CR or any of Unicode's other line breaks (VT, FF, NEL, U+2028 and
  U+2029), and a file may mix them.
- A gap is rejected if its name has `mu`, `μ`, `sd`, `conductivity` or `λ` followed by a number, as
  in "Cavity sd 5m", since that's a value which lacks its `=`. So is a gap that has neither `mu` nor
  `sd`, if its name has a length in meters, which could be a misspelled `sd`.
- In a length, the space may be any of Unicode's, such as a no-break one, and the hyphen may be U+2010
  or U+2011, but not a dash. A run of ordinary spaces or tabs counts as one space.
- A layer is rejected if its own name has a key followed by a number, and it would take that value
  from its material, as in "solid Sheathing thickness 15mm material=gypsum". That's a value which
  lacks its `=`, so rule 6 comes before the ticket for materials. `mu` and `sd` count as one value.
- A gap that names no material is rejected if its name has `material` followed by the name of one
  that's defined above it, since that also lacks its `=`.
- A layer is checked with the values and the name that it takes from its material, as if they were
  on its own line. So a gap can't use a material that has a conductivity, even if it states its own
  resistance, and a solid can't use one that has a resistance. A material may have both, but then no
  layer can use it.
- Only the first mistake in a file is reported. A length in a layer's name, where its material gives
  that value, is reported after any other mistake on that line.
- A number may have at most 9 decimal places and be up to about 9 billion. One that doesn't fit is
  rejected and not rounded.
- Humidity is shown rounded down, so that a dry place never shows 100.0. Other numbers are rounded to
  the nearest. In a wet zone, humidity is shown above 100, as the straight profile gives it.
- A zone that crosses several layers is listed once for each.
- A caution never changes the verdict or the exit code. One is given for the first two rows of the
  table that are over 5 °C apart at the wall's own temperatures, and for each gap whose resistance is
  at least its thickness divided by 0.028 W/(m·K).
- A season or a limit that's wrong rejects the file for both reports, and so do seasons that don't
  total 365 or 366 days. Only the year report minds if there's no season or no limit. Both need the
  table to cover the `indoor` and `outdoor` lines' temperatures.
- Two seasons may have the same name. A whole number of days may be written as `31.0`.
- In the year report, the caution about rows goes by the seasons' temperatures alone. That includes
  the seasons after one with surface condensation.
- A wall that never dries holds more or less in its second year depending on which season comes
  first, so its amounts change with the list's start, though its verdict doesn't. So can the season
  that's named for surface condensation.
