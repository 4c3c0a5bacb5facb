# Reviews

## 2027-01-06, of commit 710bb6e

One bug, in which names get an air gap rejected. I found none in the calculation or in materials.

### What I tried
- 4,500 generated walls against an exact model of my own, which redraws the line as each depth dries.
  They had heat flowing either way, round numbers for ties, and shuffled, flat and uneven tables. The
  zones, the year's amounts and verdicts, and the exit codes all agreed. Both reports were the same
  with materials as written out, and turning and splitting the seasons changed no verdict.
- About 90 odd lines: forms of numbers, a byte order mark, no-break spaces, control characters, a
  missing `=`, and materials that are repeated, undefined, defined too late or named like a key.
- examples/year.wall cut short at every byte, a file twice over, a link, a folder, a report piped back
  in, and a full or closed output. Nothing crashed or gave a wrong verdict.
- Long years. With 365 seasons and a row every 1 °C, the slowest took 6 s. With a row every 0.1 °C,
  a wall that never dries took 21 s. Twelve months took a second or less with either table.

### Bug: a solid that's named as a gap and its place can pass

    indoor  temperature=20 humidity=75% surface-resistance=0.13
    outdoor temperature=-5 humidity=80% surface-resistance=0.04
    solid Block thickness=100mm conductivity=1.1 sd=20m
    solid Air gap between block and brick thickness=50mm conductivity=0.03 mu=1
    solid Brick thickness=100mm conductivity=0.77 mu=10
    saturation -5 401
    saturation 0 611
    saturation 5 872
    saturation 10 1227
    saturation 15 1704
    saturation 20 2337

**Right answer:** exit 2, with the explanation about gaps. SPEC.md rejects a gap whose resistance
comes from a conductivity. README.md's limit says that such a solid is rejected "if its name has only
English words for a gap, its sort, its size and its place", and this name has nothing else.

**What it did:** gave the gap 1.667 m²K/W, printed NO CONDENSATION with no caution, and exited with 0.
Entered as a gap with `resistance=0.18`, the wall is wet from 0.00 to 11.72 mm. "Air gap behind brick
cladding", "Narrow air gap" and "External air gap" pass too, while "Air gap behind brick" is rejected.

The owner has said that the guesses about gaps need no sharpening, with their limit given in
README.md. These names are on the side of that limit that README.md says is safe.

### For the owner to decide
Each of the first five lets a failing wall exit with 0, and gives no caution.

1. **A value in a layer's name gives way to the material's** (NOTES.md's open question). Change the
   last layer of examples/materials.wall to `solid Sheathing sd-value 10m material=gypsum`, and the
   wall is dry. With `sd=10m` it's wet. The key needn't be misspelled: "thickness of 25mm" and
   "15mm thickness" get the material's 12.5 mm, as "25mm" and "thikness 25mm" do.
2. **Rows 5 °C apart understate the year's water.** examples/year.wall peaks at 45.4 g/m², but at 56.8
   with a row every 1 °C. With a limit of 50 g, that's DRIES OUT in place of OVER THE LIMIT. README.md
   asks for 1 °C rows once a place is over 95% humid, but nothing warns of it, and its example doesn't
   have them. Its case of examples/block.wall at 61% is as it says.
3. **A table in the wrong unit is taken as Pa.** With a limit of 40 g, examples/year.wall is OVER THE
   LIMIT. With its table in kPa, as in `saturation 20 2.337`, it holds 0.1 g/m² and DRIES OUT. Is
   that an impossible value, under rule 6?
4. **The settled limits about gaps can hide condensation.** The bug's wall is also dry with "Stud
   cavity" as that layer's name, or with a gap of `resistance=1.7`. Materials add a way: define
   `material air-gap conductivity=0.03 mu=1`, and use `solid Behind brick material=air-gap
   thickness=50mm`. That material is only rejected on a layer with no name of its own.
5. **A gap's `mu` can be lost in its name.** examples/cavity.wall is wet with `gap Cavity mu=500`, but
   dry with "Cavity my 500" or "Cavity mu-value 500".
6. **A harmless name can be rejected only because a material is used.** `solid Board SD 12
   material=gypsum` is rejected, though it passes with the values written out. NOTES.md chooses this,
   but it's an exception to the ticket's first rule.
