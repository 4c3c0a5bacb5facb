# Notes

## Rules that must always hold
1. Wherever vapor pressure reaches saturation I'm told, even inside a layer whose faces are dry, and
   even if it only just touches.
2. No dry part of my wall is marked as wet.
3. Temperature goes from the indoor value to the outdoor one, and each surface and layer takes a
   share in proportion to its thermal resistance. For a solid, that's thickness over conductivity.
4. In the usual report, vapor pressure does the same, by each layer's vapor resistance.
5. An air gap only ever gets the thermal resistance that I state. If I give it a conductivity, the
   wall is rejected and I'm told why. Putting an air gap's name and conductivity in a material never
   gets it past a check.
6. I never get a verdict that rests on a guess. A value that's missing, misspelled or impossible, or
   a temperature that my table doesn't cover, rejects the wall. The exceptions are the guesses about
   gaps, names, units and surface resistances that README.md lists under Limits.
7. Water is never made or lost. The wall's total changes by exactly what flows in less what flows
   out, and no depth has less than none.
8. The year's vapor line is never above saturation, and is at saturation wherever there's water.
9. Starting my list at another season, or splitting a season in two, never changes which verdict I
   get.
10. A material never changes a number. A report shows just what it would with the values written out
    on each layer's line, so what one layer replaces never changes another layer.

## Other rules
- A line may end with LF, CR LF, CR or any of Unicode's other line breaks (VT, FF, NEL, U+2028 and
  U+2029), and a file may mix them.
- A number may have at most 9 decimal places and be up to about 9 billion. One that doesn't fit is
  rejected and not rounded. A whole number of days may be written as `31.0`.
- A layer is rejected if its name holds a value that lacks its `=`, and another value would be used
  in its place. Such a value is a key followed by a number, where `μ` counts as `mu` and `λ` as
  `conductivity`. A gap's name may have none for `mu`, `sd` or `conductivity`, as "Cavity sd 5m" does.
  A layer's own name may have none for a value that it takes from its material, as in "solid
  Sheathing thickness 15mm material=gypsum", and there `mu` and `sd` count as one value. In a gap
  that names no material, `material` followed by the name of one that's defined above counts too.
- In a length, the space may be any of Unicode's, such as a no-break one, and the hyphen may be U+2010
  or U+2011, but not a dash. A run of ordinary spaces or tabs counts as one space.
- A material may have both a conductivity and a resistance, but then no layer can use it.
- Two seasons may have the same name.
- Only the first mistake in a file is reported. A length in a layer's name, where its material gives
  that value, is reported after any other mistake on that line. A season that the table doesn't cover
  is reported before an `indoor` or `outdoor` line that it doesn't cover.
- Humidity is shown rounded down, so that a dry place never shows 100.0. The usual report rounds its
  other numbers to the nearest. In a wet zone, humidity is shown above 100, as the straight profile
  gives it.
- A zone that crosses several layers is listed once for each.
- A caution never changes the verdict or the exit code. One is given for each gap whose resistance is
  at least its thickness divided by 0.028 W/(m·K), and for the first two rows of the table that are
  over 5 °C apart at the wall's own temperatures. In the year report, those are the seasons'
  temperatures alone, including the seasons after one with surface condensation.
- A wall that never dries holds more or less in its second year depending on which season comes
  first, so its amounts change with the list's start, though its verdict doesn't. So can the season
  that's named for surface condensation.
