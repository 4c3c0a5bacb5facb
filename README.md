# Wall Condensation Profiler

Calculates temperature and vapor pressure through a layered wall by the steady-state Glaser method,
and shows where water condenses, even inside a layer whose faces are dry. It rejects an air gap
that's treated as solid material. With `--year` it follows that water through the seasons, and says
whether it dries. Rain and air leaks are left out, and materials soak up nothing.

    stet build -o tmp/wall-profiler
    tmp/wall-profiler examples/block.wall
    tmp/wall-profiler --year examples/year.wall

The usual report lists each layer's resistances, gives both profiles as a table and as charts, and ends
with the verdict:

    CONDENSATION: vapor pressure reaches saturation at these depths from the inner surface.
      2. Aerated concrete: from 138.77 to 280.23 mm, inside the layer

It exits with 0 if the wall is dry, 1 if water condenses, 2 if the file is rejected or can't be read,
and 3 if the report couldn't be written. Give `-` as the file to read standard input.

## The wall file

    # A comment runs from # to the end of the line.
    indoor   temperature=20  humidity=50%  surface-resistance=0.13
    outdoor  temperature=0   humidity=80%  surface-resistance=0.04

    # The layers, from indoors to outdoors, each with a name.
    solid  Vapor barrier  thickness=0.2mm    conductivity=0.33  sd=50m
    solid  Mineral wool   thickness=140mm    conductivity=0.04  mu=1
    gap    Cavity         thickness=50mm     resistance=0.18
    solid  Brick          thickness=102.5mm  conductivity=0.77  mu=10

    # A temperature in °C, and its saturation pressure in Pa.
    saturation   0   611
    saturation   5   872
    saturation  10  1227
    saturation  15  1704
    saturation  20  2337

| Value | Meaning |
|-|-|
| `temperature` | of the air, in °C |
| `humidity` | relative humidity, written with `%` |
| `surface-resistance` | the thermal resistance between the air and the wall, in m²K/W |
| `thickness` | written with `mm` |
| `conductivity` | in W/(m·K). A solid needs it, and a gap may not have it |
| `resistance` | thermal resistance, in m²K/W. A gap needs it, and a solid may not have it |
| `mu` | how many times more the material resists vapor than still air does |
| `sd` | in place of `mu`, the thickness of air that would resist vapor as much, written with `m` |

A solid needs `mu` or `sd`. A gap with neither has a `mu` of 1, but is rejected if its name has a
length in m, which could be meant as its `sd`. In a name, a length is a number, then perhaps a space
or a hyphen, then `mm` or `m` in any capitals, with no letter, digit, `²`, `/` or `&` straight after
it. So "Cavity 0.18 m²K/W" and "Level 2 M&E void" have none.

The table has to cover the indoor and the outdoor temperature. Saturation pressure follows a straight
line between its rows, which can hide slight condensation. So give one at least every 5 °C, and
every 1 °C if any place in the wall is over 95% humid. Pressures are in Pa, and a row at 0 °C or
warmer is rejected if it has less than 100.

## Materials

Write a material's values once, and name it in any layer below. examples/materials.wall has these:

    material  gypsum  thickness=12.5mm  conductivity=0.25  mu=8
    material  wool    conductivity=0.04  mu=1

    solid  Painted lining  material=gypsum  sd=5m
    solid  Over studs      material=wool    thickness=50mm  conductivity=0.035
    solid  Between studs   material=wool    thickness=140mm
    solid                  material=gypsum

Both reports are just what they'd be for these:

    solid  Painted lining  thickness=12.5mm  conductivity=0.25   sd=5m
    solid  Over studs      thickness=50mm    conductivity=0.035  mu=1
    solid  Between studs   thickness=140mm   conductivity=0.04   mu=1
    solid  gypsum          thickness=12.5mm  conductivity=0.25   mu=8

A material has a name of one word, and one or more of `thickness`, `conductivity`, `resistance`, `mu`
and `sd`. It can't have both `mu` and `sd`, or name another material. It needn't be used, but its line
is checked all the same. Names are compared exactly, capitals too, and each is defined only once.

A solid or a gap may name one material that's defined above it. It takes each value that its own line
doesn't give, and the material's name if it has none. Its own `mu` or `sd` replaces whichever the
material has, for that layer alone. An `sd` is taken as it stands, whatever the layer's thickness.
The layer then has to meet the usual rules, so a gap can't use a material that has a conductivity.
Nor can a solid use one that's named like an air gap, whatever its own name is.

A layer is rejected if its own name has a length in mm and it takes its thickness from its material,
or a length in m and it takes its `mu` or `sd`, even if the two agree. Give `thickness` or `sd` on its
line, or take the length out of its name.

## A year

`--year` prints a year report instead. It needs seasons, in order, and one limit. examples/year.wall
is a timber frame with these:

    season January   days=31 indoor=20 indoor-humidity=44% outdoor=-1 outdoor-humidity=85%
    season February  days=28 indoor=20 indoor-humidity=45% outdoor=0  outdoor-humidity=84%
    season March     days=31 indoor=20 indoor-humidity=49% outdoor=4  outdoor-humidity=78%
    season April     days=30 indoor=20 indoor-humidity=54% outdoor=9  outdoor-humidity=72%
    season May       days=31 indoor=20 indoor-humidity=59% outdoor=14 outdoor-humidity=68%
    season June      days=30 indoor=20 indoor-humidity=63% outdoor=18 outdoor-humidity=69%
    season July      days=31 indoor=20 indoor-humidity=64% outdoor=19 outdoor-humidity=73%
    season August    days=31 indoor=20 indoor-humidity=64% outdoor=19 outdoor-humidity=75%
    season September days=30 indoor=20 indoor-humidity=60% outdoor=15 outdoor-humidity=79%
    season October   days=31 indoor=20 indoor-humidity=55% outdoor=10 outdoor-humidity=83%
    season November  days=30 indoor=20 indoor-humidity=50% outdoor=5  outdoor-humidity=88%
    season December  days=31 indoor=20 indoor-humidity=46% outdoor=1  outdoor-humidity=88%
    limit water=500g

A season has a name and all five values. Its temperatures are in °C, and the table has to cover them.
Days are whole, above 0, and total 365 or 366. The limit is per m², and may be 0. The `indoor` and
`outdoor` lines still give the surface resistances. The usual report needs neither new line, but both
reports reject the same mistakes.

The wall starts dry and goes through the seasons twice. The report is of the second year:

    January: 35.3 g/m², condenses
    February: 45.4 g/m², condenses
    March: 7.5 g/m²
    April: 0.0 g/m²
    May: 0.0 g/m²
    June: 0.0 g/m²
    July: 0.0 g/m²
    August: 0.0 g/m²
    September: 0.0 g/m²
    October: 0.0 g/m²
    November: 0.0 g/m²
    December: 13.2 g/m², condenses
    Between 3. Mineral wool and 4. OSB: up to 45.4 g/m²
    DRIES OUT

Each season has the wall's total at its end, and "condenses" if the usual report would find
condensation in its climate. Then comes each layer's inside and each joint that has water at some
season's end, with the most that it has at any. Amounts are rounded up to 0.1, and compared unrounded.
Any cautions follow, and last the first verdict that fits:

| Verdict | Exit code | When |
|-|-|-|
| `SURFACE CONDENSATION in NAME` | 1 | vapor pressure reaches saturation at either surface, first in that season. The method then gives no amounts |
| `NEVER DRIES` | 1 | every season ends with water |
| `OVER THE LIMIT` | 1 | some season's total is above the limit |
| `DRIES OUT` | 0 | some season condenses |
| `NO CONDENSATION` | 0 | none does |

Plotted against vapor resistance, the year's vapor line runs from the indoor air to the outdoor air
like a tight string. It's never above saturation, is held there at each depth that has water, and is
otherwise straight, except where saturation presses it down. Along each piece, vapor flows at
0.01728 g/m² a day, times its fall in Pa, over its resistance in m. Each bend gains its inflow less
its outflow, and the line is redrawn the moment a depth dries.

## Limits

- **Materials soak up nothing.** Water stays at the depth where it condensed until it evaporates. It
  doesn't spread or drain, and it changes no material's values.
- **The usual report's vapor line is straight,** even where it's above saturation. ISO 13788 goes on
  to bend it along the saturation curve. That doesn't change whether a wall condenses, but its zones
  can be narrower than these. Only the year's line bends.
- **Saturation is straight between two rows.** That's above water's real curve, so it errs toward dry.
  At 61% indoors, the wall in examples/block.wall is wet with a row every 1 °C, but dry with no
  caution with one every 5 °C. With only its first and last rows it's dry even at 70%, and exits with
  0 after a caution. Rows 5 °C apart can also err toward wet, since air whose temperature is between
  two rows gets too much vapor. So a wall at 23 °C indoors can be wet with them, and dry with a row
  every 1 °C.
- **A table in the wrong unit can be missed.** It's only caught by a row at 0 °C or warmer that's
  below 100. So one in hPa is believed if it has no row from 0 °C to about 45 °C, and so is any whose
  numbers are too large, or only somewhat too small.
- **Surfaces resist heat, but not vapor,** as in ISO 13788.
- **Any surface resistance from 0 up is believed.** The wall in examples/block.wall comes out dry if
  its outdoor 0.04 is typed as 0.4, or as 25.
- **A gap that's entered as a solid can be missed.** It's rejected if its name, or its material's,
  has the words "air gap" in a row, in any capitals and whatever marks part them. That includes "Wool
  in the air gap". It's rejected if either name is made only of the few words for a gap, its sort and
  its size that src/air_gaps.stet lists, with perhaps one neighbor, as "Closed air space 5 cm" and
  "Cavity behind brick" are. It's also rejected if it has still air's values: a conductivity from
  0.022 to 0.028, and a mu of at most 1. Any other passes with no warning. With a conductivity of
  0.03, so do "Stud cavity", "Narrow air gaps", "Narrow airgap" and "Cavity between block and brick".
- **A real solid can be taken for a gap.** Wool that's named "Service cavity" is rejected. As the
  message says, if the space is filled, keep it a solid and name it, or its material, for what it's
  made of. Nothing checks which you choose. Making it a gap can hide condensation, and so can renaming
  a space that's really empty.
- **A gap's stated resistance is taken at its word,** even if it was worked out from a conductivity.
  A 50 mm gap with `resistance=2` gets a caution and a verdict, and with `resistance=1.7` no caution,
  though an ordinary one has 0.18.
- **A gap needn't state `mu` or `sd`.** So a `mu` that's misspelled and also lacks its `=`, as in
  "gap Cavity my 5", passes as part of the name, and the gap gets air's. So does such an `sd` if it
  isn't written as a length, as in "ds 5 meters" or "ds 5m/side".
- **A gap whose `material=` is mistyped can get air's vapor resistance.** With no `=`, "gap foil",
  "gap Cavity materal foil" and "gap Cavity material fiol" all pass as names. So does "gap Cavity
  material foil", unless foil is defined above it.
- **A material fills in whatever a layer's line doesn't give.** A name is only checked for a key that's
  followed by a number, as in "solid Sheathing thickness 15 material=gypsum", and for a length. So
  "Sheathing 1.5cm", "Sheathing 15mm/sheet" and "Sheathing mu-value 50" pass, and the layer gets the
  material's values. A length isn't compared with a value that the line does give, and one in a
  material's name isn't checked against the material's values.
- **Whatever reads as a length counts as one.** With `material=gypsum`, "Over 50mm battens" needs a
  `thickness`, and "3M board" and "Board 5 m³" need an `sd` or a `mu`.

## What's proved and what's tested

The calculation uses exact fractions, so a profile that only touches saturation counts as wet.

The proofs start from the values that were read from the file, and end at exact numbers, before
they're rounded and printed. So it's only tested that your file is read as you wrote it, that a good
file is accepted and a bad one rejected, and that no run crashes.

Proved of materials:
- A layer keeps each value of its own, and takes from its material exactly those that it lacks. `mu`
  and `sd` count as one value. Finding the right material, and making the layer from those values, is
  only tested.
- Reading a line never changes a material or a layer that's above it.

Proved of the saturation table:
- Once each row has passed its own checks, such as the one for 100 Pa, it's accepted exactly when it
  has at least two rows, no temperature comes twice, and pressure never falls as temperature rises.
  The rows may be in any order.
- It's made of your rows, all of them and no others, with a straight line from each to the next.
- It gives one pressure for each temperature from its coldest row to its warmest, and none beyond.
- A wall gets its profiles exactly when the table covers both airs' temperatures. The table then
  covers every place in the wall.

Proved of the profiles:
- Temperature runs from the indoor value to the outdoor one with no jumps, and each surface and layer
  takes a share in proportion to its thermal resistance. No face is warmer or colder than the air on
  both sides.
- Vapor pressure runs in the same way by each layer's vapor resistance, between the two airs'
  humidity times saturation pressure.
- A solid's thermal resistance is its thickness over its conductivity, and a gap's is the one stated.
- The check of a layer's values refuses a gap that has a conductivity. That each `gap` line's values
  reach that check is only tested.

Proved of condensation, for every place and not just for samples:
- A place in a layer is in a wet zone exactly when its vapor pressure reaches the table's saturation
  pressure for its temperature.
- The zones' depths are right: a place in a layer is wet exactly when its depth from the inner surface
  is within one of that layer's zones.
- A layer's most humid place is always found, whether it's inside the layer or at a face.
- In the table of profiles, a row is marked WET exactly when its place is in a zone. Each layer that
  has a zone gets a WET row, however thin the zone is.
- The usual report ends with the verdict, which begins with CONDENSATION if any place is wet, and
  otherwise with NO CONDENSATION. The exit code is 1 or 0 to match, or 3 if writing failed.
- A file never gets 0 or 1 unless its wall was calculated. One whose contents are rejected gets 2 and
  no report.

Proved of the year:
- No depth ends a season with less than no water. Working out its grams is only tested.
- One step in drawing the vapor line: pulling a string tight below a set of points. That those are
  the right points for your wall is only tested. So it isn't proved that the line is never above
  saturation, or that it's at saturation wherever there's water.
- Unless a surface was found to be wet, the verdict is the first that fits the seasons' totals and the
  file's limit. So a wall never passes if every total is above zero, or if any is above the limit.
  The totals themselves are only tested.
- With `--year`, the printed report ends with that verdict's line, and the exit code is 0 exactly for
  DRIES OUT and NO CONDENSATION, once the report is written. The line's words are only tested.

Only tested:
- The year's amounts, which seasons are marked as condensing, and finding a wet surface. They're
  compared exactly, on generated walls, with a separate model that redraws the line as each depth
  dries. The model checks at each step that no water is made or lost, and that its line is never above
  saturation and is at it wherever there's water.
- That starting the list at another season, or splitting a season, doesn't change the verdict.
- That a wall with materials is the same as with their values written out. It's compared for every
  mix of values on a material and a layer, and on generated walls whose layers share materials.
- Reading the file into values and rows, and the wording of each rejection.
- Recognizing a gap that's entered as a solid, by its name, its material's name or its values.
- Recognizing a value or a length in a layer's name, or a row that's in the wrong unit, and the
  cautions.
- Rounding and printing the numbers, the totals of the resistances, and the rest of the report.
  That includes listing each zone, in order, with the faces that it reaches. Both tables and the zones
  are compared with a separate, plain model on generated walls, whose saturation rows and values all
  vary.
- The charts. examples/block.report is one whole report, which the tests compare with.

NOTES.md has the rules that must always hold, and the smaller ones that aren't given here.
