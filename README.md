# Wall Condensation Profiler

Calculates temperature and vapor pressure through a layered wall by the steady-state Glaser method,
and shows where water condenses, even inside a layer whose faces are dry. It rejects an air gap
that's treated as solid material. Rain, air leaks and moisture storage are left out.

    stet build -o tmp/wall-profiler
    tmp/wall-profiler examples/block.wall

The report lists each layer's resistances, gives both profiles as a table and as charts, and ends
with the verdict:

    CONDENSATION: vapor pressure reaches saturation at these depths from the inner surface.
      2. Aerated concrete: from 138.77 to 280.23 mm, inside the layer

It exits with 0 if the wall is dry, 1 if water condenses, 2 if the file is rejected or can't be read,
and 3 if the report couldn't be written. Give `-` as the file to read standard input.

## The wall file

    # A comment runs from # to the end of the line.
    indoor   temperature=20  humidity=50%  surface-resistance=0.13
    outdoor  temperature=0   humidity=80%  surface-resistance=0.04

    # The layers, from indoors to outdoors, each with a name.
    solid  Vapor barrier  thickness=0.2mm    conductivity=0.33  sd=50m
    solid  Mineral wool   thickness=140mm    conductivity=0.04  mu=1
    gap    Cavity         thickness=50mm     resistance=0.18
    solid  Brick          thickness=102.5mm  conductivity=0.77  mu=10

    # A temperature in °C, and its saturation pressure in Pa.
    saturation   0   611
    saturation   5   872
    saturation  10  1227
    saturation  15  1704
    saturation  20  2337

| Value | Meaning |
|-|-|
| `temperature` | of the air, in °C |
| `humidity` | relative humidity, written with `%` |
| `surface-resistance` | the thermal resistance between the air and the wall, in m²K/W |
| `thickness` | written with `mm` |
| `conductivity` | in W/(m·K). A solid needs it, and a gap may not have it |
| `resistance` | thermal resistance, in m²K/W. A gap needs it, and a solid may not have it |
| `mu` | how many times more the material resists vapor than still air does |
| `sd` | in place of `mu`, the thickness of air that would resist vapor as much, written with `m` |

A solid needs `mu` or `sd`. A gap with neither has a `mu` of 1.

The table has to cover the indoor and the outdoor temperature. Saturation pressure follows a straight
line between its rows, which can hide slight condensation. So give one at least every 5 °C, and
every 1 °C if any place in the wall is over 95% humid.

## Limits

- **The usual report's vapor line is straight,** even where it's above saturation. ISO 13788 goes on
  to bend it along the saturation curve. That doesn't change whether a wall condenses, but its zones
  can be narrower than these.
- **Saturation is straight between two rows.** That's above water's real curve, so it errs toward dry.
  At 61% indoors, the wall in examples/block.wall is wet with a row every 1 °C, but dry with no
  caution with one every 5 °C. With only its first and last rows it's dry even at 70%, and exits with
  0 after a caution.
- **Surfaces resist heat, but not vapor,** as in ISO 13788.
- **A gap that's entered as a solid can be missed.** It's rejected if its name has only English words
  for a gap, its sort, its size and its place, such as "Closed air gap 5 cm" or "Cavity behind brick".
  It's also rejected if it has still air's values: a conductivity from 0.022 to 0.028, and a mu of at
  most 1. Any other passes with no warning, such as "Stud cavity" with a conductivity of 0.03.
- **A gap's stated resistance is taken at its word,** even if it was worked out from a conductivity.
  A 50 mm gap with `resistance=2` gets a caution and a verdict, and with `resistance=1.7` no caution,
  though an ordinary one has 0.18.
- **A gap needn't state `mu` or `sd`.** So a `mu` that's misspelled and also lacks its `=`, as in
  "gap Cavity my 5", passes as part of the name, and the gap gets air's.

## What's proved and what's tested

The calculation uses exact fractions, so a profile that only touches saturation counts as wet.

The proofs start from the values that were read from the file, and end at exact numbers, before
they're rounded and printed. They're about runs that finish: that none crashes is only tested.

Proved of the saturation table:
- It's accepted exactly when it has at least two rows, no temperature comes twice, and pressure never
  falls as temperature rises. The rows may be in any order.
- It's made of your rows, all of them and no others, with a straight line from each to the next.
- It gives one pressure for each temperature from its coldest row to its warmest, and none beyond.
- A wall gets its profiles exactly when the table covers both airs' temperatures. The table then
  covers every place in the wall.

Proved of the profiles:
- Temperature runs from the indoor value to the outdoor one with no jumps, and each surface and layer
  takes a share in proportion to its thermal resistance. No face is warmer or colder than the air on
  both sides.
- Vapor pressure runs in the same way by each layer's vapor resistance, between the two airs'
  humidity times saturation pressure.
- A solid's thermal resistance is its thickness over its conductivity, and a gap's is the one stated.
  A layer that's declared a gap is refused if a conductivity was read for it.

Proved of condensation, for every place and not just for samples:
- A place in a layer is in a wet zone exactly when its vapor pressure reaches the table's saturation
  pressure for its temperature.
- A place's depth is the thickness of the layers before it, plus its share of its own layer. It's wet
  exactly when that depth is between those of the ends of one of its layer's zones.
- No place in a layer is more humid than its most humid place. A layer has no such place exactly when
  one of its faces is as humid as any.
- A layer's row in the table of profiles is marked WET exactly when its place is in a zone, and a
  layer has such a row exactly when it has a zone.
- The printed report ends with the verdict, which begins with CONDENSATION if any place is wet, and
  otherwise with NO CONDENSATION. The exit code is 1 or 0 to match, or 3 if writing failed.
- A file never gets 0 or 1 unless its wall was calculated. One whose contents are rejected gets 2 and
  no report.

Only tested:
- Reading the file into values and rows, and the wording of each rejection.
- Recognizing a gap that's entered as a solid, or a value that's hidden in a gap's name, and the
  cautions.
- Rounding and printing the numbers, the totals of the resistances, and the rest of the report.
  That includes listing each zone, in order, with the faces that it reaches. Both tables and the zones
  are compared with a separate, plain model on generated walls, whose saturation rows and values all
  vary.
- The charts. examples/block.report is one whole report, which the tests compare with.

NOTES.md has the rules that must always hold, and the smaller ones that aren't given here.
