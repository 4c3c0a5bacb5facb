# Notes

## Open questions about the spec
- **Should the vapor profile be redrawn where water condenses?** The spec says that vapor pressure
  falls with vapor resistance, so it's drawn that way even above saturation. ISO 13788 goes on to
  bend the line along the saturation curve. That doesn't change whether a wall condenses, but its
  zones can be narrower than ours.
- **What is the saturation pressure between two rows of the table?** We take the straight line
  between them. Beyond the table we don't guess, and reject the wall. The line is above water's real
  curve, so it errs toward dry: at 61% indoors, the wall in examples/block.wall is wet with a row
  every 1 °C, but dry with no caution with one every 5 °C. With only its first and last rows, it's
  dry even at 70%, and exits with 0 after a caution. We could follow a curve between the rows, or
  reject a coarse table.
- **Do surfaces resist vapor?** We take "surface resistances" to be thermal only, as ISO 13788 does.
- **When is a layer that's entered as a solid really an air gap?** We reject it if its name has only
  English words for a gap, its sort, its size and its place, such as "Closed air gap 5 cm" or "Cavity
  behind brick". We also reject it if it has still air's values: a conductivity from 0.022 to 0.028,
  and a mu of at most 1. A gap with another name and other values passes as a solid with no warning,
  such as "Stud cavity" with a conductivity of 0.03, or "Luftschicht" with 0.025 and a mu of 1.05.
  Wider rules would also reject some real insulation.
- **Should a gap be rejected if its stated resistance looks worked out from a conductivity?** We
  can't tell where a number came from, and a thin gap between foils comes close. So a 50 mm gap with
  `resistance=2` gets a caution and a verdict, and with `resistance=1.7` no caution, though an
  ordinary one has 0.18. We could reject any gap above a limit.
- **Should a gap have to state `mu` or `sd`?** We give it air's if it has neither. So a `mu` that's
  misspelled and also lacks its `=`, as in "gap Cavity my 5", passes as part of the name. That's an
  exception to rule 6, which requiring one of them would remove.

## Rules that must always hold
1. Wherever vapor pressure reaches saturation I'm told, even inside a layer whose faces are dry, and
   even if it only just touches.
2. No dry part of my wall is marked as wet.
3. Temperature goes from the indoor value to the outdoor one, and each surface and layer takes a
   share in proportion to its thermal resistance. For a solid, that's thickness over conductivity.
4. Vapor pressure does the same, by each layer's vapor resistance.
5. An air gap only ever gets the thermal resistance that I state. If I give it a conductivity, the
   wall is rejected and I'm told why.
6. I never get a verdict that rests on a guess. A value that's missing, misspelled or impossible, or
   a temperature that my table doesn't cover, rejects the wall.

## Other rules
- The saturation table's rows may come in any order. It's rejected if it gives a temperature twice,
  or if its pressure falls as the temperature rises.
- A line may end with LF, CR LF, CR or any of Unicode's other line breaks (VT, FF, NEL, U+2028 and
  U+2029), and a file may mix them.
- A gap is rejected if its name has `mu`, `μ`, `sd`, `conductivity` or `λ` followed by a number, as
  in "Cavity sd 5m", since that's a value which lacks its `=`. So is a gap that has neither `mu` nor
  `sd`, if its name has a length in meters, which could be a misspelled `sd`.
- Only the first mistake in a file is reported.
- A number may have at most 9 decimal places and be up to about 9 billion. One that doesn't fit is
  rejected and not rounded.
- Humidity is shown rounded down, so that a dry place never shows 100.0. Other numbers are rounded to
  the nearest. In a wet zone, humidity is shown above 100, as the straight profile gives it.
- A zone that crosses several layers is listed once for each.
- A caution never changes the verdict or the exit code. One is given for the first two rows of the
  table that are over 5 °C apart at the wall's own temperatures, and for each gap whose resistance is
  at least its thickness divided by 0.028 W/(m·K).
