// These tests run the real main on a simulated machine.
import tasks
import server/scenarios { CommandResult, run_command, start_command }

const block: [u8] = embed "../examples/block.wall"
const block_report: [u8] = embed "../examples/block.report"
const cavity: [u8] = embed "../examples/cavity.wall"
const studs: [u8] = embed "../examples/materials.wall"
const twelve_months: [u8] = embed "../examples/year.wall"
const readme: [u8] = embed "../README.md"
const cautions_report: [u8] = embed "golden/cautions.report"
const cold_store_report: [u8] = embed "golden/cold_store.report"
const materials_report: [u8] = embed "golden/materials.report"

const rows = """
  saturation -10 259
  saturation -5 401
  saturation 0 611
  saturation 5 872
  saturation 10 1227
  saturation 15 1704
  saturation 20 2337
  """

const brick = "solid Brick thickness=102.5mm conductivity=0.77 mu=10"

const timber_frame = """
  solid Gypsum thickness=12.5mm conductivity=0.25 mu=8
  solid Wool thickness=140mm conductivity=0.04 mu=1
  solid OSB thickness=12mm conductivity=0.13 mu=50
  gap Cavity thickness=50mm resistance=0.18
  solid Brick thickness=102.5mm conductivity=0.77 mu=10
  """

const two_seasons = """
  season Winter days=90 indoor=20 indoor-humidity=50% outdoor=-5 outdoor-humidity=80%
  season Summer days=275 indoor=20 indoor-humidity=55% outdoor=15 outdoor-humidity=70%
  limit water=500g
  """

// Returns a file with these layers, between 20 °C indoors and -5 °C outdoors.
fn file_with(layers: Str, table: Str = rows) -> Text {
  """
    indoor temperature=20 humidity=50% surface-resistance=0.13
    outdoor temperature=-5 humidity=80% surface-resistance=0.04
    {layers}
    {table}
    """
}

fn with_tool(scene: fn()) {
  scenarios.run(
    main,
    autostart: false,
    files: [("block", block), ("cavity", cavity), ("year", twelve_months)],
    scene,
  )
}

fn rejection(message: Str) -> CommandResult {
  CommandResult { exit_code: 2, stderr: "wall-profiler: {message}\n" }
}

fn expect_year(wall: Str, year: Str, exit_code: u8, lines: [Str]) {
  with_tool(() => {
    expect run_command("--year -", input: "{wall}\n{year}".bytes)
      == CommandResult { exit_code, stdout: "{lines.join("\n")}\n" }
  })
}

// Expects both reports to reject the wall in the same way, and returns how. Only --year is given
// the year's lines.
fn rejected_by_both(wall: Str, year: Str = two_seasons) -> CommandResult {
  var usual = CommandResult { exit_code: 0 }
  with_tool(() => {
    usual = run_command("-", input: wall.bytes)
    expect usual.exit_code == 2 and usual.stdout == ""
    expect run_command("--year -", input: "{wall}\n{year}".bytes) == usual
  })

  usual
}

// Reading the file and writing the report.

test "a file that can't be read is rejected" with scenarios {
  with_tool(() => {
    expect run_command("x") == rejection("\"x\": no such file or folder")
    expect run_command("-", input: [u8(0xff)]) == rejection("the file isn't UTF-8 text")
    expect run_command("").exit_code == 2
    expect run_command("--help").stdout.contains("usage")
  })
}

test "a comment that ends with a line separator doesn't hide the next layer" with scenarios {
  with_tool(() => {
    foil = "solid Foil thickness=1mm conductivity=1 sd=900m"
    expect run_command(
      "-",
      input: cavity.replace("mu=1\n", "mu=1  # a batt\u{2028}{foil}\n"),
    ).exit_code == 1
  })
}

test "a report that nobody receives gives no verdict" with scenarios {
  with_tool(() => {
    process = start_command(each("cavity", "--year year"))
    process.close_output()
    expect process.wait_for_exit(1m) == 3
  })
}

test "both reports reject the same mistakes" with scenarios {
  (part, mistake) = each(
    ("season February", "#"),
    ("days=28", "days=28.5"),
    ("outdoor=-1 ", "outdoor=-11 "),
    ("temperature=-5", "temperature=-11"),
    ("water=500g", "water=500"),
    ("resistance=0.18", "conductivity=0.025"),
  )
  _ = rejected_by_both(twelve_months.utf8_lossy().replace(part, mistake), year: "")
}

// Changes one byte of a valid file, or truncates it there.
fn damaged(file: [u8], position: u16, new_byte: u8?) -> List<u8> {
  var input = copy file
  index = Int(position) % input.size
  if new_byte is some(byte) { input[index] = byte } else { input.truncate(index) }
  input
}

test "a damaged file doesn't crash or hang either report" (position: u16, new_byte: u8?) {
  for file in [cavity, twelve_months] {
    input = damaged(file, position, new_byte)
    _ = tasks.isolated(limits: tasks.Limits { cpu: :total(1s), memory: 1 << 28 }, () => {
      wall = read_wall(input) catch _ { return 0 }
      usual = report.write(Survey(wall))
      year = follow_year(wall) catch _ { return usual.size }
      usual.size + year_report.write(wall, year).size
    })
  }
}

// The usual report.

test "a dry wall exits with 0" with scenarios {
  with_tool(() => {
    result = run_command("cavity")
    expect result.exit_code == 0 and result.stderr == ""
    expect result.stdout.ends_with(
      "NO CONDENSATION: vapor pressure stays below saturation throughout the wall.\n"
    )
  })
}

test "condensation inside a thick layer exits with 1" with scenarios {
  with_tool(() => {
    result = run_command("block")
    expect result.exit_code == 1 and result.stderr == ""
    expect result.stdout.ends_with(
      "  2. Aerated concrete: from 138.77 to 280.23 mm, inside the layer\n"
    )
    expect run_command("-", input: block) == result
  })
}

test "the whole report, with its charts, is the one in examples/" with scenarios {
  with_tool(() => {
    expect run_command("block").stdout == block_report.utf8_lossy()
  })
}

test "the README's first example is the file in examples/, with its own verdict" {
  shown = readme.utf8_lossy().replace("\n    ", "\n")
  expect shown.contains(block.utf8_lossy())
  expect shown.contains(block_report.utf8_lossy().lines().last_items(2).join("\n"))
}

test "it may be warmer outdoors, with the table's warmest row first" with scenarios {
  wall = """
    # A cold store
    indoor temperature=-10 humidity=85% surface-resistance=0.13
    outdoor temperature=20 humidity=75% surface-resistance=0.04
    solid Aerated concrete thickness=250mm conductivity=0.12 mu=8
    solid Render thickness=15mm conductivity=0.8 mu=10
    {rows.lines().reversed().join("\n")}

    """
  with_tool(() => {
    expect run_command("-", input: wall.replace("\n", "\r\n").bytes)
      == CommandResult { exit_code: 1, stdout: cold_store_report.utf8_lossy() }
  })
}

test "the most extreme numbers give a report" with scenarios {
  (least, most) = ("0.000000001", "9223372036.854775807")
  (thickness, conductivity) = (each(least, most), each(least, most))
  with_tool(() => {
    result = run_command("-", input: """
      indoor temperature={most} humidity=100% surface-resistance={most}
      outdoor temperature=-273.15 humidity=0% surface-resistance=0
      solid A thickness={thickness}mm conductivity={conductivity} mu={most}
      gap B thickness={least}mm resistance={least} sd={least}m
      saturation -273.15 {least}
      saturation {most} {most}
      """)
    expect result.exit_code == 1 and result.stderr == ""
  })
}

test "the usual report is the same with seasons, a limit, both or neither" with scenarios {
  with_tool(() => {
    bare = run_command("-", input: twelve_months.replace("season ", "#").replace("limit ", "#"))
    expect bare.exit_code == 1 and bare.stdout.starts_with("LAYERS")
    expect run_command("year") == bare
    expect run_command("-", input: twelve_months.replace(each("season ", "limit "), "#")) == bare
  })
}

// The year report.

test "--year follows the example through its twelve months" with scenarios {
  with_tool(() => {
    expect run_command("--year year") == CommandResult {
      exit_code: 0,
      stdout: """
        January: 35.3 g/m², condenses
        February: 45.4 g/m², condenses
        March: 7.5 g/m²
        April: 0.0 g/m²
        May: 0.0 g/m²
        June: 0.0 g/m²
        July: 0.0 g/m²
        August: 0.0 g/m²
        September: 0.0 g/m²
        October: 0.0 g/m²
        November: 0.0 g/m²
        December: 13.2 g/m², condenses
        Between 3. Mineral wool and 4. OSB: up to 45.4 g/m²
        DRIES OUT

        """,
    }
  })
}

test "--year needs seasons and a limit" with scenarios {
  with_tool(() => {
    expect run_command("--year -", input: twelve_months.replace("limit ", "#"))
      == rejection("--year needs a limit line, as in limit water=500g")
    expect run_command("--year -", input: twelve_months.replace("season ", "#")) == rejection(
      "--year needs seasons that total 365 or 366 days, as in season January days=31 indoor=20 "
        + "indoor-humidity=50% outdoor=-5 outdoor-humidity=80%"
    )
  })
}

test "a year with a month missing is rejected" with scenarios {
  with_tool(() => {
    wall = twelve_months.replace("sd=2m", "sd=50m").replace("season February", "#")
    expect run_command("--year -", input: wall) == rejection(
      "the seasons' days must be whole, above 0, and total 365 or 366, but they total 337"
    )
  })
}

const lining_and_board = """
  indoor temperature=20 humidity=50% surface-resistance=0
  outdoor temperature=0 humidity=80% surface-resistance=0
  solid Lining thickness=100mm conductivity=0.1 sd=1m
  solid Board thickness=100mm conductivity=0.1 sd=2m
  saturation 0 500
  saturation 5 700
  saturation 10 1000
  saturation 15 1500
  saturation 20 2000
  """

test "water lingers after its season, and may just reach the limit" with scenarios {
  year = """
    season Winter days=100 indoor=20 indoor-humidity=70% outdoor=0 outdoor-humidity=80%
    season Early spring days=20 indoor=20 indoor-humidity=60% outdoor=0 outdoor-humidity=80%
    season Summer days=245 indoor=20 indoor-humidity=50% outdoor=20 outdoor-humidity=50%
    limit water=172.8g
    """
  expect_year(lining_and_board, year, 0, [
    "Winter: 172.8 g/m², condenses",
    "Early spring: 138.3 g/m²",
    "Summer: 0.0 g/m²",
    "Between 1. Lining and 2. Board: up to 172.8 g/m²",
    "DRIES OUT",
  ])
}

test "a season that only touches saturation condenses, and leaves no water" with scenarios {
  year = """
    season Winter days=100 indoor=20 indoor-humidity=65% outdoor=0 outdoor-humidity=80%
    season Summer days=265 indoor=20 indoor-humidity=50% outdoor=20 outdoor-humidity=50%
    limit water=0g
    """
  expect_year(lining_and_board, year, 0, [
    "Winter: 0.0 g/m², condenses",
    "Summer: 0.0 g/m²",
    "DRIES OUT",
  ])
}

test "water stays at its depth inside a layer" with scenarios {
  wall = file_with("""
    solid Plaster thickness=15mm conductivity=0.5 mu=10
    solid Aerated concrete thickness=300mm conductivity=0.12 mu=8
    """)
  year = """
    season Frost days=60 indoor=20 indoor-humidity=70% outdoor=-10 outdoor-humidity=80%
    season Thaw days=30 indoor=20 indoor-humidity=65% outdoor=-4 outdoor-humidity=85%
    season Spring days=5 indoor=20 indoor-humidity=60% outdoor=2 outdoor-humidity=80%
    season Summer days=270 indoor=20 indoor-humidity=55% outdoor=15 outdoor-humidity=70%
    limit water=500g
    """
  expect_year(wall, year, 0, [
    "Frost: 109.2 g/m², condenses",
    "Thaw: 41.1 g/m²",
    "Spring: 3.3 g/m²",
    "Summer: 0.0 g/m²",
    "Inside 2. Aerated concrete: up to 109.2 g/m²",
    "DRIES OUT",
  ])
}

test "each joint has its own peak, and the limit is on the total" with scenarios {
  wall = file_with("""
    solid Gypsum thickness=12.5mm conductivity=0.25 mu=8
    solid Retarder thickness=0.2mm conductivity=0.33 sd=5m
    solid Wool thickness=140mm conductivity=0.04 mu=1
    solid OSB thickness=12mm conductivity=0.13 mu=50
    gap Cavity thickness=50mm resistance=0.18
    solid Tiles thickness=20mm conductivity=1 sd=6m
    """)
  year = """
    season Winter days=120 indoor=20 indoor-humidity=55% outdoor=-8 outdoor-humidity=85%
    season Spring days=25 indoor=20 indoor-humidity=50% outdoor=12 outdoor-humidity=70%
    season Summer days=100 indoor=20 indoor-humidity=55% outdoor=17 outdoor-humidity=70%
    season Autumn days=121 indoor=20 indoor-humidity=50% outdoor=10 outdoor-humidity=80%
    limit water=300g
    """
  expect_year(wall, year, 1, [
    "Winter: 337.2 g/m², condenses",
    "Spring: 280.0 g/m²",
    "Summer: 0.0 g/m²",
    "Autumn: 0.0 g/m²",
    "Between 3. Wool and 4. OSB: up to 185.5 g/m²",
    "Between 5. Cavity and 6. Tiles: up to 154.7 g/m²",
    "OVER THE LIMIT",
  ])
}

test "surface condensation takes the place of the amounts" with scenarios {
  wall = file_with("""
    solid Concrete thickness=150mm conductivity=2.3 mu=100
    """)
  year = """
    season Summer days=200 indoor=20 indoor-humidity=50% outdoor=15 outdoor-humidity=70%
    season Autumn days=65 indoor=20 indoor-humidity=70% outdoor=0 outdoor-humidity=80%
    season Winter days=100 indoor=20 indoor-humidity=70% outdoor=-10 outdoor-humidity=80%
    limit water=500g
    """
  expect_year(wall, year, 1, ["SURFACE CONDENSATION in Autumn"])
}

// The example has this wall and these months, but for its vapor barrier.
test "a year that begins in January carries December's water" with scenarios {
  wall =
    twelve_months.utf8_lossy().replace("solid  Vapor barrier", "#").replace("Mineral wool", "Wool")
  expect_year(wall, "", 1, [
    "January: 1666.4 g/m², condenses",
    "February: 2266.7 g/m², condenses",
    "March: 2670.2 g/m², condenses",
    "April: 2579.4 g/m²",
    "May: 1744.2 g/m²",
    "June: 155.9 g/m²",
    "July: 0.0 g/m²",
    "August: 0.0 g/m²",
    "September: 0.0 g/m²",
    "October: 0.0 g/m²",
    "November: 324.1 g/m², condenses",
    "December: 944.6 g/m², condenses",
    "Between 2. Wool and 3. OSB: up to 2670.2 g/m²",
    "OVER THE LIMIT",
  ])
}

test "the most extreme numbers give a year report" with scenarios {
  (least, most) = ("0.000000001", "9223372036.854775807")
  (thickness, resistance) = (each(least, most), each(least, most))
  with_tool(() => {
    result = run_command("--year -", input: """
      indoor temperature=0 humidity=0% surface-resistance=0
      outdoor temperature=0 humidity=0% surface-resistance=0
      gap A thickness={thickness}mm resistance={most} mu={resistance}
      gap B thickness={thickness}mm resistance={least} mu={resistance}
      saturation -273.15 {least}
      saturation {most} {most}
      season All days=366 indoor={most} indoor-humidity=99% outdoor=-273.15 outdoor-humidity=0%
      limit water={most}g
      """)
    expect result.exit_code == 1 and result.stdout.ends_with("\nNEVER DRIES\n")
  })
}

// Cautions.

test "doubtful values get a caution, and still a verdict" with scenarios {
  with_tool(() => {
    expect not run_command("cavity").stdout.contains("CAUTION")
    doubtful = cavity.replace("resistance=0.18", "resistance=2").replace("saturation   10", "#")
    result = run_command("-", input: doubtful)
    expect result.exit_code == 0
    expect result.stdout.contains("\nCAUTION: The saturation table jumps from 5 °C to 15 °C.")
    expect result.stdout.contains("\nCAUTION: 4. Cavity: its resistance is as high as still air's")
  })
}

test "a dry wall gets both kinds of caution, just above its verdict" with scenarios {
  layers = """
    solid Gypsum thickness=12.5mm conductivity=0.25 mu=8
    solid Barrier thickness=0.2mm conductivity=0.33 sd=50m
    solid Wool thickness=140mm conductivity=0.04 mu=1
    gap Cavity thickness=56mm resistance=2
    solid Brick thickness=102.5mm conductivity=0.77 mu=10
    """
  wall = file_with(layers, rows.replace("saturation 10 1227\n", ""))
  with_tool(() => {
    expect run_command("-", input: wall.bytes)
      == CommandResult { exit_code: 0, stdout: cautions_report.utf8_lossy() }
  })
}

test "a wall that never dries gets its cautions before the verdict" with scenarios {
  wall = file_with(
    """
      solid Gypsum thickness=12.5mm conductivity=0.25 mu=8
      solid Wool thickness=140mm conductivity=0.04 mu=1
      gap Void thickness=25mm resistance=1
      solid Steel thickness=1mm conductivity=50 sd=1500m
      """,
    rows.replace("saturation -5 401\n", ""),
  )
  year = """
    season Summer days=165 indoor=20 indoor-humidity=55% outdoor=12 outdoor-humidity=70%
    season Winter days=200 indoor=20 indoor-humidity=50% outdoor=-5 outdoor-humidity=80%
    limit water=100000g
    """
  expect_year(wall, year, 1, [
    "Summer: 7973.0 g/m²",
    "Winter: 17441.4 g/m², condenses",
    "Between 3. Void and 4. Steel: up to 17441.4 g/m²",
    "CAUTION: The saturation table jumps from -10 °C to 0 °C. A straight line between such rows "
      + "is too high, and can hide condensation. Give a row at least every 5 °C.",
    "CAUTION: 3. Void: its resistance is as high as still air's conductivity would give. "
      + "Check that it allows for radiation and moving air.",
    "NEVER DRIES",
  ])
}

test "a year with no condensation gets no caution for rows that no season reaches" with scenarios {
  layers = """
    solid Plaster thickness=15mm conductivity=0.5 mu=10
    solid Concrete thickness=200mm conductivity=2.3 mu=100
    solid EPS thickness=160mm conductivity=0.035 mu=30
    solid Render thickness=20mm conductivity=0.8 mu=20
    """
  table = rows.replace("saturation -5 401\n", "")
  wall = file_with(layers, table).replace("temperature=-5", "temperature=-10")
  year = """
    season Winter days=121 indoor=20 indoor-humidity=50% outdoor=0 outdoor-humidity=85%
    season Mild days=92 indoor=20 indoor-humidity=55% outdoor=10 outdoor-humidity=75%
    season Summer days=61 indoor=20 indoor-humidity=60% outdoor=18 outdoor-humidity=70%
    season Mild days=92 indoor=20 indoor-humidity=55% outdoor=10 outdoor-humidity=75%
    limit water=0g
    """
  expect_year(wall, year, 0, [
    "Winter: 0.0 g/m²",
    "Mild: 0.0 g/m²",
    "Summer: 0.0 g/m²",
    "Mild: 0.0 g/m²",
    "NO CONDENSATION",
  ])
}

// The saturation table.

test "air that's beyond the saturation table is rejected" with scenarios {
  with_tool(() => {
    table_range = "the saturation table runs from -10 °C to 20 °C, but it has to cover the"
    expect run_command("-", input: cavity.replace("=20 ", "=21 "))
      == rejection("{table_range} indoor air at 21 °C")
    expect run_command("-", input: cavity.replace("=-5 ", "=-10.5 "))
      == rejection("{table_range} outdoor air at -10.5 °C")
  })
}

test "a season that's beyond the table is reported before the outdoor line" with scenarios {
  wall = file_with(brick).replace("temperature=-5", "temperature=-12")
  seasons = """
    season Winter days=355 indoor=20 indoor-humidity=50% outdoor=0 outdoor-humidity=80%
    season Heatwave days=10 indoor=20 indoor-humidity=50% outdoor=30 outdoor-humidity=50%
    """
  expect rejected_by_both("{wall}\n{seasons}", year: "").stderr
    .contains("outdoor air at 30 °C in Heatwave")
}

test "a table in hPa is rejected" with scenarios {
  wall = file_with(timber_frame, """
    saturation -10 2.59
    saturation -5 4.01
    saturation 0 6.11
    saturation 5 8.72
    saturation 10 12.27
    saturation 15 17.04
    saturation 20 23.37
    """)
  example = twelve_months.utf8_lossy()
  months = example.lines().filter(line => line.starts_with("season ")).join("\n")
  expect rejected_by_both(wall, year: "{months}\nlimit water=500g").stderr.contains("Pa")
}

test "a table may have just 100 Pa at 0 °C, and less below that" with scenarios {
  wall = file_with(timber_frame, """
    saturation -10 42
    saturation -5 66
    saturation 0 100
    saturation 5 143
    saturation 10 201
    saturation 15 279
    saturation 20 382
    """)
  expect_year(wall, two_seasons, 1, [
    "Winter: 661.8 g/m², condenses",
    "Summer: 0.0 g/m²",
    "Between 2. Wool and 3. OSB: up to 661.8 g/m²",
    "OVER THE LIMIT",
  ])
}

// Materials.

test "the README's example of materials gives the report of its values written out" with scenarios {
  written_out = file_with("""
    solid  Painted lining  thickness=12.5mm  conductivity=0.25   sd=5m
    solid  Over studs      thickness=50mm    conductivity=0.035  mu=1
    solid  Between studs   thickness=140mm   conductivity=0.04   mu=1
    solid  gypsum          thickness=12.5mm  conductivity=0.25   mu=8
    """)
  with_tool(() => {
    result = run_command("-", input: studs)
    expect result.exit_code == 0 and result == run_command("-", input: written_out.bytes)
  })
}

test "the usual report shows the values and names that layers take from materials" with scenarios {
  wall = file_with("""
    material gypsum thickness=12.5mm conductivity=0.25 mu=8
    material wool conductivity=0.04 mu=1
    material steel conductivity=50 sd=1500m
    solid material=gypsum
    solid Over studs thickness=50mm material=wool conductivity=0.035
    solid Between studs thickness=140mm material=wool
    solid Sheathing material=gypsum thickness=15mm
    """)
  with_tool(() => {
    expect run_command("-", input: wall.bytes)
      == CommandResult { exit_code: 1, stdout: materials_report.utf8_lossy() }
  })
}

test "the year follows layers whose mu or sd replaces their material's" with scenarios {
  wall = file_with("""
    material board thickness=12mm conductivity=0.13 mu=50
    solid Painted lining material=board sd=1.5m
    material wool conductivity=0.04 sd=0.2m
    solid Inner batt thickness=60mm material=wool mu=1
    solid thickness=100mm material=wool
    solid material=board
    """)
  expect_year(wall, two_seasons, 0, [
    "Winter: 359.5 g/m², condenses",
    "Summer: 0.0 g/m²",
    "Between 3. wool and 4. board: up to 359.5 g/m²",
    "DRIES OUT",
  ])
}

test "a gap may name a material, and two materials may differ only by a capital" with scenarios {
  wall = file_with("""
    material Block conductivity=0.5 mu=8
    material block conductivity=0.77 mu=10
    material foil-faced resistance=0.44
    solid thickness=100mm material=Block
    solid Wool thickness=100mm conductivity=0.035 mu=1
    gap Cavity thickness=25mm material=foil-faced
    solid thickness=100mm material=block
    """)
  expect_year(wall, two_seasons, 1, [
    "Winter: 1013.7 g/m², condenses",
    "Summer: 0.0 g/m²",
    "Between 3. Cavity and 4. block: up to 1013.7 g/m²",
    "OVER THE LIMIT",
  ])
}

test "both reports reject a mistake in a material or its use" with scenarios {
  rockwool = "material rockwool conductivity=0.04 mu=1"
  batt = "solid Batt thickness=140mm"
  (lines, message) = each(
    (
      "{rockwool}\n{batt} conductivity=0.04 mu=1 material=Rockwool",
      "line 4: there's no material named \"Rockwool\" above this line",
    ),
    (
      "{batt} material=rockwool\n{rockwool}",
      "line 3: there's no material named \"rockwool\" above this line",
    ),
    (
      "{rockwool}\n{rockwool}\n{batt} material=rockwool",
      "line 4: there's already a material named \"rockwool\"",
    ),
    (
      "material foam conductivity=0 mu=30\n{batt} conductivity=0.04 mu=1",
      "line 3: conductivity must be above 0",
    ),
    (
      "{rockwool}\nsolid Batt material=rockwool",
      "line 4: thickness is missing, as in thickness=100mm",
    ),
  )
  expect rejected_by_both(file_with(lines)) == rejection(message)
}

// Air gaps.

test "an air gap with a conductivity gets an explanation and no report" with scenarios {
  with_tool(() => {
    expect run_command("-", input: cavity.replace("resistance=0.18", "conductivity=0.025"))
      == rejection(
        "line 9: an air gap can't have a conductivity. Heat also crosses a gap by radiation and "
          + "moving air, so thickness divided by conductivity would overstate its insulation. Remove "
          + "the conductivity and state the gap's own thermal resistance, as in resistance=0.18"
      )
  })
}

test "an air gap can't pass as a solid by a longer name, or by a material" with scenarios {
  (material, gap) = each(
    ("", "solid Air gap between block and brick thickness=50mm conductivity=0.03 mu=1"),
    (
      "material air-gap conductivity=0.03 mu=1",
      "solid Behind brick thickness=50mm material=air-gap",
    ),
  )
  wall = file_with("""
    {material}
    solid Block thickness=100mm conductivity=1.1 sd=20m
    {gap}
    solid Brick thickness=100mm conductivity=0.77 mu=10
    """)
  expect rejected_by_both(wall.replace("50%", "75%")).stderr.contains("radiation")
}

test "a cavity that's rejected as a solid may be a filled one" with scenarios {
  wall = file_with("""
    solid Gypsum board thickness=12.5mm conductivity=0.25 mu=8
    solid Service cavity thickness=140mm conductivity=0.04 mu=1
    solid Vapor barrier thickness=0.2mm conductivity=0.33 sd=50m
    solid Mineral wool thickness=140mm conductivity=0.04 mu=1
    gap Cavity thickness=50mm resistance=0.18
    solid Brick thickness=102.5mm conductivity=0.77 mu=10
    """)
  expect rejected_by_both(wall).stderr.contains("filled")

  // Following that advice shows the condensation.
  with_tool(() => {
    expect run_command("-", input: wall.replace("Service cavity", "Wool").bytes).stdout.ends_with(
      "2. Wool: from 136.40 to 152.50 mm, reaching its outer face\n"
        + "  3. Vapor barrier: from 152.50 to 152.52 mm, reaching its inner face\n"
    )
  })
}

// Values and lengths in a layer's name.

test "names may have numbers and units that make no length, or one that's given" with scenarios {
  wall = file_with("""
    material gypsum thickness=12.5mm conductivity=0.25 mu=8
    material film thickness=0.2mm conductivity=0.33 sd=50m
    material cavity-wool conductivity=0.04 mu=1
    material osb-12mm thickness=12mm conductivity=0.13 mu=50
    solid Lining 15mm material=gypsum thickness=15mm
    gap Level 2 M&E void thickness=25mm resistance=0.18
    solid Retarder 2 m material=film sd=2m
    solid Stud cavity wool 5 kg/m² material=cavity-wool thickness=140mm
    solid material=osb-12mm
    gap Cavity 0.18 m²K/W thickness=50mm resistance=0.18
    solid Brick thickness=102.5mm conductivity=0.77 mu=10
    """)
  name = each("Cavity 0.18 m²K/W", "Cavity, vents 500 mm2/m", "Cavity, ties 4/m²")
  expect_year(wall.replace("Cavity 0.18 m²K/W", name), two_seasons, 0, [
    "Winter: 273.6 g/m², condenses",
    "Summer: 0.0 g/m²",
    "Between 4. Stud cavity wool 5 kg/m² and 5. osb-12mm: up to 273.6 g/m²",
    "DRIES OUT",
  ])
}

test "a length in a layer's name doesn't give way to its material's value" with scenarios {
  (name, key) = each(("Sheathing 15mm", "thickness"), ("Sheathing sd-value 10m", "sd"))
  wall = file_with("""
    material gypsum thickness=12.5mm conductivity=0.25 mu=8
    material wool conductivity=0.04 mu=1
    solid Painted lining material=gypsum sd=5m
    solid Over studs material=wool thickness=50mm conductivity=0.035
    solid Between studs material=wool thickness=140mm
    solid {name} material=gypsum
    """)
  expect rejected_by_both(wall).stderr.contains(key)
}

test "a gap's material isn't lost for want of its =" with scenarios {
  wall = file_with("""
    material foil-faced resistance=0.44 sd=50m
    gap Cavity material foil-faced thickness=25mm resistance=0.44
    {brick}
    """)
  expect rejected_by_both(wall).stderr.contains("material=")
}

test "of two mistakes in a layer, the one about a gap or a key is reported" with scenarios {
  (material, layer, words) = each(
    (
      "material still conductivity=0.025",
      "gap Cavity thickness=50 resistance=0.18 material=still",
      "radiation",
    ),
    (
      "material luft thickness=40mm conductivity=0.025 mu=1",
      "solid Luftschicht 40mm material=luft",
      "radiation",
    ),
    (
      "material gypsum thickness=12.5mm conductivity=0.25 mu=8",
      "solid Sheathing 15mm conductivity 0.3 material=gypsum",
      "conductivity",
    ),
  )
  expect rejected_by_both(file_with("{material}\n{layer}\n{brick}")).stderr.contains(words)
}
