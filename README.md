# Wall Condensation Profiler

This command tells a building designer whether water will condense in a layered wall. You describe
the wall and the air on each side of it in a text file. It calculates temperature and vapor pressure
through the wall by the steady-state Glaser method, and shows where water condenses, even inside a
layer whose faces are dry. It rejects an air gap that's treated as solid material. It can also follow
the water through a year, and say whether it dries. It leaves out rain and air leaks, and its
materials soak up nothing.

## An example

This is the file examples/block.wall:

    # A plastered block wall. Water condenses inside the block, though both its faces are dry.
    indoor   temperature=20   humidity=70%  surface-resistance=0.13
    outdoor  temperature=-10  humidity=80%  surface-resistance=0.04

    # The layers, from indoors to outdoors.
    solid  Plaster           thickness=15mm   conductivity=0.5   mu=10
    solid  Aerated concrete  thickness=300mm  conductivity=0.12  mu=8

    # Saturation pressure in Pa at each temperature in °C (over ice, below freezing).
    saturation  -10   259
    saturation   -5   401
    saturation    0   611
    saturation    5   872
    saturation   10  1227
    saturation   15  1704
    saturation   20  2337

Build the program, and run it on that file:

    stet build -o tmp/wall-profiler
    tmp/wall-profiler examples/block.wall

The usual report lists each layer's resistances, and gives both profiles as a table and as charts. You
can read all of this one in examples/block.report. It ends with the verdict:

    CONDENSATION: vapor pressure reaches saturation at these depths from the inner surface.
      2. Aerated concrete: from 138.77 to 280.23 mm, inside the layer

The program exits with 0 if the wall is dry, 1 if water condenses, 2 if the file is rejected or can't
be read, and 3 if the report couldn't be written. Give `-` as the file to read standard input.

## The wall file

A file has an `indoor` line, an `outdoor` line, the layers from indoors to outdoors, and a saturation
table. A comment runs from `#` to the end of the line. Each layer is a `solid` or an air `gap`, and has
a name and then its values. examples/cavity.wall has both kinds:

    solid  Vapor barrier  thickness=0.2mm    conductivity=0.33  sd=50m
    gap    Cavity         thickness=50mm     resistance=0.18

| Value | Meaning |
|-|-|
| `temperature` | of the air, in °C |
| `humidity` | relative humidity, written with `%` |
| `surface-resistance` | the thermal resistance between the air and the wall, in m²K/W |
| `thickness` | written with `mm` |
| `conductivity` | in W/(m·K). A solid needs it, and a gap may not have it |
| `resistance` | thermal resistance, in m²K/W. A gap needs it, and a solid may not have it |
| `mu` | how many times more the material resists vapor than still air does |
| `sd` | in place of `mu`, the thickness of air that would resist vapor as much, written with `m` |

A solid needs `mu` or `sd`. A gap with neither has a `mu` of 1.

Each `saturation` line is a row of the table, with a temperature in °C and its saturation pressure in
Pa. The table needs at least two rows, in any order, and has to cover the indoor and the outdoor
temperature. It's rejected if it gives a temperature twice, if its pressure falls as the temperature
rises, or if a row at 0 °C or warmer has less than 100 Pa.

Saturation pressure follows a straight line between the rows, which can hide slight condensation. So
give a row at least every 5 °C, and every 1 °C if any place in the wall is over 95% humid.

## Materials

Write a material's values once, and name it in any layer below. examples/materials.wall has these:

    material  gypsum  thickness=12.5mm  conductivity=0.25  mu=8
    material  wool    conductivity=0.04  mu=1

    solid  Painted lining  material=gypsum  sd=5m
    solid  Over studs      material=wool    thickness=50mm  conductivity=0.035
    solid  Between studs   material=wool    thickness=140mm
    solid                  material=gypsum

Both reports are just what they'd be for these:

    solid  Painted lining  thickness=12.5mm  conductivity=0.25   sd=5m
    solid  Over studs      thickness=50mm    conductivity=0.035  mu=1
    solid  Between studs   thickness=140mm   conductivity=0.04   mu=1
    solid  gypsum          thickness=12.5mm  conductivity=0.25   mu=8

A material has a name of one word, and one or more of `thickness`, `conductivity`, `resistance`, `mu`
and `sd`. It can't have both `mu` and `sd`, or name another material. It needn't be used, but its line
is checked all the same. Names are compared exactly, capitals too, and each is defined only once.

A solid or a gap may name one material that's defined above it. It takes each value that its own line
doesn't give, and the material's name if it has none. Its own `mu` or `sd` replaces whichever the
material has, for that layer alone. An `sd` is taken as it stands, whatever the layer's thickness.
The layer then has to meet the usual rules, so a gap can't use a material that has a conductivity, and
a solid can't use one that has a resistance.

## Names

A layer's name is free text, but the layer is rejected if its name suggests one of these mistakes.

- **A solid is named like an air gap.** Its name, or its material's, has the words "air gap" in a row,
  in any capitals and whatever marks part them, as even "Wool in the air gap" does. Or either name is
  made only of the few words for a gap, its sort and its size that src/air_gaps.stet lists, with
  perhaps one neighbor, as "Closed air space 5 cm" and "Cavity behind brick" are. Whatever its name, a
  solid is also rejected if it has still air's values, which are a conductivity from 0.022 to 0.028
  and a `mu` of at most 1.
- **A value that lacks its `=` has become part of the name,** so that a key is followed by a number,
  as in "gap Cavity sd 5m". NOTES.md says which keys are looked for.
- **A length in the name could be meant as a value.** A gap with neither `mu` nor `sd` can't have a
  length in m in its name. A layer's own name can't have a length in mm if it takes its thickness
  from its material, or one in m if it takes its `mu` or `sd`, even if the two agree. Give `thickness`
  or `sd` on the layer's line, or take the length out of its name.

A length is a number, then perhaps a space or a hyphen, then `mm` or `m` in any capitals, with no
letter, digit, `²`, `/` or `&` straight after it. So "Cavity 0.18 m²K/W" and "Level 2 M&E void" have
none.

## A year

With `--year`, the program prints a year report in place of the usual one:

    tmp/wall-profiler --year examples/year.wall

The file then needs seasons, in order, and one limit. That example is a timber frame with these:

    season January   days=31 indoor=20 indoor-humidity=44% outdoor=-1 outdoor-humidity=85%
    season February  days=28 indoor=20 indoor-humidity=45% outdoor=0  outdoor-humidity=84%
    season March     days=31 indoor=20 indoor-humidity=49% outdoor=4  outdoor-humidity=78%
    season April     days=30 indoor=20 indoor-humidity=54% outdoor=9  outdoor-humidity=72%
    season May       days=31 indoor=20 indoor-humidity=59% outdoor=14 outdoor-humidity=68%
    season June      days=30 indoor=20 indoor-humidity=63% outdoor=18 outdoor-humidity=69%
    season July      days=31 indoor=20 indoor-humidity=64% outdoor=19 outdoor-humidity=73%
    season August    days=31 indoor=20 indoor-humidity=64% outdoor=19 outdoor-humidity=75%
    season September days=30 indoor=20 indoor-humidity=60% outdoor=15 outdoor-humidity=79%
    season October   days=31 indoor=20 indoor-humidity=55% outdoor=10 outdoor-humidity=83%
    season November  days=30 indoor=20 indoor-humidity=50% outdoor=5  outdoor-humidity=88%
    season December  days=31 indoor=20 indoor-humidity=46% outdoor=1  outdoor-humidity=88%
    limit water=500g

A season has a name and all five values. Its temperatures are in °C, and the table has to cover them.
Days are whole, above 0, and total 365 or 366. The limit is per m², and may be 0. The `indoor` and
`outdoor` lines still give the surface resistances, and the table still has to cover their
temperatures. The usual report needs no seasons or limit, but both reports reject the same mistakes,
including any in those lines.

The wall starts dry and goes through the seasons twice. The report is of the second year:

    January: 35.3 g/m², condenses
    February: 45.4 g/m², condenses
    March: 7.5 g/m²
    April: 0.0 g/m²
    May: 0.0 g/m²
    June: 0.0 g/m²
    July: 0.0 g/m²
    August: 0.0 g/m²
    September: 0.0 g/m²
    October: 0.0 g/m²
    November: 0.0 g/m²
    December: 13.2 g/m², condenses
    Between 3. Mineral wool and 4. OSB: up to 45.4 g/m²
    DRIES OUT

Each season has the wall's total at its end, and "condenses" if the usual report would find
condensation in its climate. Then comes each layer's inside and each joint that has water at some
season's end, with the most that it has at any. Amounts are rounded up to 0.1, and compared unrounded.
Any cautions follow, and last the first verdict that fits:

| Verdict | Exit code | When |
|-|-|-|
| `SURFACE CONDENSATION in NAME` | 1 | vapor pressure reaches saturation at either surface, first in that season. The method then gives no amounts |
| `NEVER DRIES` | 1 | every season ends with water |
| `OVER THE LIMIT` | 1 | some season's total is above the limit |
| `DRIES OUT` | 0 | some season condenses |
| `NO CONDENSATION` | 0 | none does |

Plotted against vapor resistance, the year's vapor line runs from the indoor air to the outdoor air
like a tight string. It's never above saturation, is held there at each depth that has water, and is
otherwise straight, except where saturation presses it down. Along each piece, vapor flows at
0.01728 g/m² a day, times its fall in Pa, over its resistance in m. Each bend gains its inflow less
its outflow, and the line is redrawn the moment a depth dries.

## Limits

- **Materials soak up nothing.** Water stays at the depth where it condensed until it evaporates. It
  doesn't spread or drain, and it changes no material's values.
- **The usual report's vapor line is straight,** even where it's above saturation. ISO 13788 goes on
  to bend it along the saturation curve. That doesn't change whether a wall condenses, but its zones
  can be narrower than these. Only the year's line bends.
- **Saturation is straight between two rows.** That's above water's real curve, so it errs toward dry.
  At 61% indoors, the wall in examples/block.wall is wet with a row every 1 °C, but dry with no
  caution with one every 5 °C. With only its first and last rows it's dry even at 70%, and exits with
  0 after a caution. Rows 5 °C apart can also err toward wet, since air whose temperature is between
  two rows gets too much vapor. So a wall at 23 °C indoors can be wet with them, and dry with a row
  every 1 °C.
- **A table in the wrong unit can be missed.** It's only caught by a row at 0 °C or warmer that's
  below 100. So one in hPa is believed if it has no row from 0 °C to about 45 °C, and so is any whose
  numbers are too large, or only somewhat too small.
- **Surfaces resist heat, but not vapor,** as in ISO 13788.
- **Any surface resistance from 0 up is believed.** The wall in examples/block.wall comes out dry if
  its outdoor 0.04 is typed as 0.4, or as 25.
- **A gap that's entered as a solid can be missed.** Any that the rule under Names doesn't catch
  passes with no warning. With a conductivity of 0.03, "Stud cavity", "Narrow air gaps", "Narrow
  airgap" and "Cavity between block and brick" all do.
- **A real solid can be taken for a gap.** Wool that's named "Service cavity" is rejected. As the
  message says, if the space is filled, keep it a solid and name it, or its material, for what it's
  made of. Nothing checks which you choose. Making it a gap can hide condensation, and so can renaming
  a space that's really empty.
- **A gap's stated resistance is taken at its word,** even if it was worked out from a conductivity.
  A 50 mm gap with `resistance=2` gets a caution and a verdict, and with `resistance=1.7` no caution,
  though an ordinary one has 0.18.
- **A gap needn't state `mu` or `sd`.** So a `mu` that's misspelled and also lacks its `=`, as in
  "gap Cavity my 5", passes as part of the name, and the gap gets air's. So does such an `sd` if it
  isn't written as a length, as in "ds 5 meters" or "ds 5m/side".
- **A gap whose `material=` is mistyped can get air's vapor resistance.** With no `=`, "gap foil",
  "gap Cavity materal foil" and "gap Cavity material fiol" all pass as names. So does "gap Cavity
  material foil", unless foil is defined above it.
- **A material fills in whatever a layer's line doesn't give.** A value in the layer's name is only
  noticed in the forms that are given under Names. So "Sheathing 1.5cm", "Sheathing 15mm/sheet" and
  "Sheathing mu-value 50" pass, and the layer gets the material's values. A length isn't compared with
  a value that the line does give, and one in a material's name isn't checked against the material's
  values.
- **Whatever reads as a length counts as one.** With `material=gypsum`, "Over 50mm battens" needs a
  `thickness`, and "3M board" and "Board 5 m³" need an `sd` or a `mu`.

## What's proved

The calculation uses exact fractions, so a profile that only touches saturation counts as wet. The
proofs start from the values that were read from the file, and end at exact numbers, before they're
rounded and printed. `stet prove` checks them.

- **Layers.** Filling in a layer's values keeps its own, and adds exactly those of its material that
  it lacks, with `mu` and `sd` as one value. No line changes a material or a layer above it. The check
  of a layer's values refuses a gap with a conductivity. A solid's thermal resistance is its thickness
  over its conductivity, and a gap's is the one stated.
- **The table.** Rows that are each valid make a table exactly when there are two or more, no
  temperature comes twice and pressure never falls. It joins just those rows with straight lines. It's
  found to cover an air exactly when that air's temperature is within their range. If it covers both
  airs, it covers every place in the wall.
- **The profiles.** Temperature and vapor pressure run from the indoor air's to the outdoor air's with
  no jumps, and each part of the wall takes a share in proportion to its resistance.
- **Condensation.** Any place in a layer is within the depths of one of that layer's zones exactly
  when its vapor pressure reaches the table's saturation pressure. Each layer's most humid place is
  found. In the table of profiles, a place is marked WET exactly when it's in a zone, and each layer
  that has a zone gets such a mark.
- **The usual verdict.** The report ends with a verdict that begins with CONDENSATION if any place is
  wet, and otherwise with NO CONDENSATION. The exit code is 1 or 0 to match, or 3 if writing failed. A
  file whose contents are rejected gets 2 and no report.
- **The year.** No depth ends a season with less than no water, and the step that pulls a string tight
  below a set of points is right. Unless a surface was found to be wet, the verdict is the first that
  fits the seasons' totals and the limit. The report ends with that verdict's line, and once it's
  written the exit code is 0 exactly for DRIES OUT and NO CONDENSATION.

## What's only tested

`stet test --scripts` runs the tests.

- **Reading the file.** Tests check that it's read as you wrote it, that a good file is accepted and a
  bad one rejected with the right words, and that no run crashes. That includes the rules about names,
  still air's values and units, and that each gap's values reach their check.
- **Materials.** Finding a layer's material and making the layer are compared with writing the values
  out, for every mix of values and on generated walls.
- **The year's numbers.** The amounts in grams, the seasons that condense and finding a wet surface
  are compared exactly with a separate model on generated walls. It isn't proved that the string is
  pulled below the right points. So only that model checks that the line is never above saturation,
  that it's at saturation wherever there's water, and that no water is made or lost. Other tests check
  that starting at another season, or splitting one, keeps the verdict.
- **The printed reports.** Rounding, the totals and the list of zones are compared with another plain
  model on generated walls. The charts, the cautions and the words of the year's verdict are checked
  on examples.

NOTES.md has the rules that must always hold, and the smaller ones that aren't given here.
