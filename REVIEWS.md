# Reviews

## 2027-01-06, of commit 710bb6e

One bug, in which names get an air gap rejected. I found none in the calculation or in materials.

### What I tried
- 4,500 generated walls against an exact model of my own, which redraws the line as each depth dries.
  They had heat flowing either way, round numbers for ties, and shuffled, flat and uneven tables. The
  zones, the year's amounts and verdicts, and the exit codes all agreed. Both reports were the same
  with materials as written out, and turning and splitting the seasons changed no verdict.
- About 90 odd lines: forms of numbers, a byte order mark, no-break spaces, control characters, a
  missing `=`, and materials that are repeated, undefined, defined too late or named like a key.
- examples/year.wall cut short at every byte, a file twice over, a link, a folder, a report piped back
  in, and a full or closed output. Nothing crashed or gave a wrong verdict.
- Long years. With 365 seasons and a row every 1 °C, the slowest took 6 s. With a row every 0.1 °C,
  a wall that never dries took 21 s. Twelve months took a second or less with either table.

### Bug: a solid that's named as a gap and its place can pass

    indoor  temperature=20 humidity=75% surface-resistance=0.13
    outdoor temperature=-5 humidity=80% surface-resistance=0.04
    solid Block thickness=100mm conductivity=1.1 sd=20m
    solid Air gap between block and brick thickness=50mm conductivity=0.03 mu=1
    solid Brick thickness=100mm conductivity=0.77 mu=10
    saturation -5 401
    saturation 0 611
    saturation 5 872
    saturation 10 1227
    saturation 15 1704
    saturation 20 2337

**Right answer:** exit 2, with the explanation about gaps. SPEC.md rejects a gap whose resistance
comes from a conductivity. README.md's limit says that such a solid is rejected "if its name has only
English words for a gap, its sort, its size and its place", and this name has nothing else.

**What it did:** gave the gap 1.667 m²K/W, printed NO CONDENSATION with no caution, and exited with 0.
Entered as a gap with `resistance=0.18`, the wall is wet from 0.00 to 11.72 mm. "Air gap behind brick
cladding", "Narrow air gap" and "External air gap" pass too, while "Air gap behind brick" is rejected.

The owner has said that the guesses about gaps need no sharpening, with their limit given in
README.md. These names are on the side of that limit that README.md says is safe.

### For the owner to decide
Each of the first five lets a failing wall exit with 0, and gives no caution.

1. **A value in a layer's name gives way to the material's** (NOTES.md's open question). Change the
   last layer of examples/materials.wall to `solid Sheathing sd-value 10m material=gypsum`, and the
   wall is dry. With `sd=10m` it's wet. The key needn't be misspelled: "thickness of 25mm" and
   "15mm thickness" get the material's 12.5 mm, as "25mm" and "thikness 25mm" do.
2. **Rows 5 °C apart understate the year's water.** examples/year.wall peaks at 45.4 g/m², but at 56.8
   with a row every 1 °C. With a limit of 50 g, that's DRIES OUT in place of OVER THE LIMIT. README.md
   asks for 1 °C rows once a place is over 95% humid, but nothing warns of it, and its example doesn't
   have them. Its case of examples/block.wall at 61% is as it says.
3. **A table in the wrong unit is taken as Pa.** With a limit of 40 g, examples/year.wall is OVER THE
   LIMIT. With its table in kPa, as in `saturation 20 2.337`, it holds 0.1 g/m² and DRIES OUT. Is
   that an impossible value, under rule 6?
4. **The settled limits about gaps can hide condensation.** The bug's wall is also dry with "Stud
   cavity" as that layer's name, or with a gap of `resistance=1.7`. Materials add a way: define
   `material air-gap conductivity=0.03 mu=1`, and use `solid Behind brick material=air-gap
   thickness=50mm`. That material is only rejected on a layer with no name of its own.
5. **A gap's `mu` can be lost in its name.** examples/cavity.wall is wet with `gap Cavity mu=500`, but
   dry with "Cavity my 500" or "Cavity mu-value 500".
6. **A harmless name can be rejected only because a material is used.** `solid Board SD 12
   material=gypsum` is rejected, though it passes with the values written out. NOTES.md chooses this,
   but it's an exception to the ticket's first rule.

## 2027-01-06, a second review, of commit fa6eaac

One small bug, which rejects a good file. I found none in either report's numbers, charts or cautions.
The code hasn't changed, so the bug above is still there. "Air gap 50mm thick" passes in its wall too.

### What I tried
- 3,000 generated walls of up to 14 layers, against a new exact model. It checked each layer's rows in
  both tables, the wet strip, the charts' temperature and vapor at each face, the cautions, and the
  year's amounts and verdict. Many values had 9 decimal places, and a third of the walls drew them from
  0.000000001 to 9 billion. Two were rejected for a solid like still air, and the rest all agreed.
- About 25 odd commands: repeated, late and misspelled options, two files, odd file names, pipes, and
  files that are empty, UTF-16 or Latin-1. Each was read properly, or refused with a clear message.
- About 50 layers with everyday names that hold units, symbols, a `#` or a material's name.
- 25 years of monthly, weekly or daily weather, on up to 9 layers. The slowest took 15 s.

### Bug: a gap is rejected for a length that isn't in its name
In examples/cavity.wall, change the gap's line to this:

    gap Cavity 0.18 m²K/W thickness=50mm resistance=0.18

**Right answer:** NO CONDENSATION and exit 0, as before. README.md says that a gap needn't state `mu`
or `sd`. NOTES.md makes an exception for a name with "a length in meters", and this name has none.

**What it did:** exited with 2, saying "the length in this gap's name could be meant as its sd". It does
the same for "Cavity, vents 500 mm2/m", "Cavity, ties 4/m²" and "Level 2 M&E void". The harm is small,
since the message suggests `mu=1`, and that works.

### For the owner to decide
Each of the first five lets a wet wall exit with 0, and gives no caution.

1. **A filled cavity is rejected with advice that hides its condensation.** In examples/cavity.wall,
   add `solid Service cavity thickness=140mm conductivity=0.04 mu=1` after the gypsum, meaning wool.
   It's rejected by its name, as README.md says. But the only advice is to enter it as a gap, "as in
   resistance=0.18", and then the wall is dry. Renamed "Service cavity wool", it's wet from 136.40 to
   152.52 mm. The message doesn't allow that the cavity may be filled.
2. **A gap can lose its material.** Put `material foil sd=25m` at the top of examples/cavity.wall. With
   `gap Cavity material=foil` it's wet. It's dry with "gap foil", "gap Cavity materal foil" or "gap
   Cavity material fiol", and with "gap Cavity material foil" if foil is defined below that line.
   README.md's limits don't mention this.
3. **A `#` inside a word can now drop a layer's values.** Change the last layer of
   examples/materials.wall to `solid material=gypsum#2 sd=10m`. The rest of the line is a comment, as
   README.md says, so it gets plain gypsum and is dry. With that `sd` it's wet. Without a material,
   a name such as "Felt #15" is rejected for its missing values.
4. **A rounded `sd` gets still air past its check.** In the first review's wall, `solid Stud cavity
   thickness=38mm conductivity=0.025` is rejected with `sd=0.038m`, but dry with `sd=0.04m`. As a gap
   of 0.18 it's wet. This is within README.md's limit.
5. **Any surface resistance from 0 up is believed.** examples/block.wall is dry if the outdoor 0.04 is
   typed as 0.4, or as 25, which is the same surface's coefficient in W/(m²K). Is 25 an impossible
   value, under rule 6?
6. **A caution doesn't reach a script that reads the exit code.** With only its first and last rows,
   examples/block.wall exits with 0 after a caution, as README.md says.
7. **Rows 5 °C apart can also err toward wet,** though README.md says only that they err toward dry.
   An indoor temperature between two rows gets too much vapor. Give examples/block.wall 23 °C and 46%
   indoors, -1 °C outdoors, `saturation 25 3166`, and a last layer `solid Render thickness=20mm
   conductivity=0.87 mu=25`. It's wet from 312.67 to 315.31 mm, but dry with a row every 1 °C.
