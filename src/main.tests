// These tests run the real main on a simulated machine.
import tasks
import server/scenarios { CommandResult, run_command, start_command }

const block: [u8] = embed "../examples/block.wall"
const block_report: [u8] = embed "../examples/block.report"
const cavity: [u8] = embed "../examples/cavity.wall"
const twelve_months: [u8] = embed "../examples/year.wall"

fn with_tool(scene: fn()) {
  scenarios.run(
    main,
    autostart: false,
    files: [("block", block), ("cavity", cavity), ("year", twelve_months)],
    scene,
  )
}

fn rejection(message: Str) -> CommandResult {
  CommandResult { exit_code: 2, stderr: "wall-profiler: {message}\n" }
}

test "a dry wall exits with 0" with scenarios {
  with_tool(() => {
    result = run_command("cavity")
    expect result.exit_code == 0 and result.stderr == ""
    expect result.stdout.ends_with(
      "NO CONDENSATION: vapor pressure stays below saturation throughout the wall.\n"
    )
  })
}

test "condensation inside a thick layer exits with 1" with scenarios {
  with_tool(() => {
    result = run_command("block")
    expect result.exit_code == 1 and result.stderr == ""
    expect result.stdout.ends_with(
      "  2. Aerated concrete: from 138.77 to 280.23 mm, inside the layer\n"
    )
    expect run_command("-", input: block) == result
  })
}

test "the whole report, with its charts, is the one in examples/" with scenarios {
  with_tool(() => {
    expect run_command("block").stdout == block_report.utf8_lossy()
  })
}

test "an air gap with a conductivity gets an explanation and no report" with scenarios {
  with_tool(() => {
    expect run_command("-", input: cavity.replace("resistance=0.18", "conductivity=0.025"))
      == rejection(
        "line 9: an air gap can't have a conductivity. Heat also crosses a gap by radiation and "
          + "moving air, so thickness divided by conductivity would overstate its insulation. Remove "
          + "the conductivity and state the gap's own thermal resistance, as in resistance=0.18"
      )
  })
}

test "a comment that ends with a line separator doesn't hide the next layer" with scenarios {
  with_tool(() => {
    foil = "solid Foil thickness=1mm conductivity=1 sd=900m"
    expect run_command(
      "-",
      input: cavity.replace("mu=1\n", "mu=1  # a batt\u{2028}{foil}\n"),
    ).exit_code == 1
  })
}

test "doubtful values get a caution, and still a verdict" with scenarios {
  with_tool(() => {
    expect not run_command("cavity").stdout.contains("CAUTION")
    doubtful = cavity.replace("resistance=0.18", "resistance=2").replace("saturation   10", "#")
    result = run_command("-", input: doubtful)
    expect result.exit_code == 0
    expect result.stdout.contains("\nCAUTION: The saturation table jumps from 5 °C to 15 °C.")
    expect result.stdout.contains("\nCAUTION: 4. Cavity: its resistance is as high as still air's")
  })
}

test "the most extreme numbers give a report" with scenarios {
  (least, most) = ("0.000000001", "9223372036.854775807")
  (thickness, conductivity) = (each(least, most), each(least, most))
  with_tool(() => {
    result = run_command("-", input: """
      indoor temperature={most} humidity=100% surface-resistance={most}
      outdoor temperature=-273.15 humidity=0% surface-resistance=0
      solid A thickness={thickness}mm conductivity={conductivity} mu={most}
      gap B thickness={least}mm resistance={least} sd={least}m
      saturation -273.15 {least}
      saturation {most} {most}
      """)
    expect result.exit_code == 1 and result.stderr == ""
  })
}

test "air that's beyond the saturation table is rejected" with scenarios {
  with_tool(() => {
    table_range = "the saturation table runs from -10 °C to 20 °C, but it has to cover the"
    expect run_command("-", input: cavity.replace("=20 ", "=21 "))
      == rejection("{table_range} indoor air at 21 °C")
    expect run_command("-", input: cavity.replace("=-5 ", "=-10.5 "))
      == rejection("{table_range} outdoor air at -10.5 °C")
  })
}

test "a file that can't be read is rejected" with scenarios {
  with_tool(() => {
    expect run_command("x") == rejection("\"x\": no such file or folder")
    expect run_command("-", input: [u8(0xff)]) == rejection("the file isn't UTF-8 text")
    expect run_command("").exit_code == 2
    expect run_command("--help").stdout.contains("usage")
  })
}

test "a report that nobody receives gives no verdict" with scenarios {
  with_tool(() => {
    process = start_command(each("cavity", "--year year"))
    process.close_output()
    expect process.wait_for_exit(1m) == 3
  })
}

// Changes one byte of a valid file, or truncates it there.
test "a damaged file doesn't crash or hang the program" (position: u16, new_byte: u8?) {
  var input = copy cavity
  index = Int(position) % input.size
  if new_byte is some(byte) { input[index] = byte } else { input.truncate(index) }
  _ = tasks.isolated(limits: tasks.Limits { cpu: :total(1s), memory: 1 << 28 }, () => {
    survey = survey_file(input) catch _ { return 0 }
    report.write(survey).size
  })
}

test "--year follows the example through its twelve months" with scenarios {
  with_tool(() => {
    expect run_command("--year year") == CommandResult {
      exit_code: 0,
      stdout: """
        January: 35.3 g/m², condenses
        February: 45.4 g/m², condenses
        March: 7.5 g/m²
        April: 0.0 g/m²
        May: 0.0 g/m²
        June: 0.0 g/m²
        July: 0.0 g/m²
        August: 0.0 g/m²
        September: 0.0 g/m²
        October: 0.0 g/m²
        November: 0.0 g/m²
        December: 13.2 g/m², condenses
        Between 3. Mineral wool and 4. OSB: up to 45.4 g/m²
        DRIES OUT

        """,
    }
  })
}

test "the usual report is the same with seasons, a limit, both or neither" with scenarios {
  with_tool(() => {
    bare = run_command("-", input: twelve_months.replace("season ", "#").replace("limit ", "#"))
    expect bare.exit_code == 1 and bare.stdout.starts_with("LAYERS")
    expect run_command("year") == bare
    expect run_command("-", input: twelve_months.replace(each("season ", "limit "), "#")) == bare
  })
}

test "--year needs seasons and a limit" with scenarios {
  with_tool(() => {
    expect run_command("--year -", input: twelve_months.replace("limit ", "#"))
      == rejection("--year needs a limit line, as in limit water=500g")
    expect run_command("--year -", input: twelve_months.replace("season ", "#")) == rejection(
      "--year needs seasons that total 365 or 366 days, as in season January days=31 indoor=20 "
        + "indoor-humidity=50% outdoor=-5 outdoor-humidity=80%"
    )
  })
}

test "both reports reject the same mistakes" with scenarios {
  (part, mistake) = each(
    ("season February", "#"),
    ("days=28", "days=28.5"),
    ("outdoor=-1 ", "outdoor=-11 "),
    ("temperature=-5", "temperature=-11"),
    ("water=500g", "water=500"),
    ("resistance=0.18", "conductivity=0.025"),
  )
  with_tool(() => {
    usual = run_command("-", input: twelve_months.replace(part, mistake))
    expect usual.exit_code == 2 and usual.stdout == ""
    expect run_command("--year -", input: twelve_months.replace(part, mistake)) == usual
  })
}
