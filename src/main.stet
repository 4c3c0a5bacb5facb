// wall-profiler [--year] FILE
//
// Reads a wall file, and prints its profiles and where water condenses in it, or how much water it
// holds through a year.
import cli
import io
import system
import ./report
import ./survey { Survey }
import ./wall { Wall }
import ./wall_file { InvalidWall }
import ./year { Year }
import ./year_report

// Shows temperature and vapor pressure through a layered wall, and where water condenses in it.
// Exits with 0 if the wall is dry, 1 if water condenses, and 2 if the file is rejected.
// With --year, 0 also means that the wall dries out and stays within its limit.
data Options {
  year: Bool,            // follow the water through the file's seasons
  file: cli.FileOrDash,  // the wall file, or - for standard input
}

Options is cli.Cli { file as "FILE" }

// A wall passes if it's dry or, with --year, if it dries out and stays within its limit.
table Outcome | exit_code: u8 {
  wall_passes | 0
  wall_fails  | 1
  rejected    | 2
  output_lost | 3
}

fn read_wall(contents: [u8]) -> Wall {
  claim if succeeds {
    any wall_file.parse(_) returned wall { result == wall }
  }

  text = contents.utf8() else fail InvalidWall { line: none, message: "the file isn't UTF-8 text" }
  wall_file.parse(text)
}

fn follow_year(wall: Wall) -> Year {
  claim if succeeds {
    any Year.new(given, most) returned year {
      given == wall and wall.water_limit == most and result == year
    }
  }

  if wall.seasons.is_empty() {
    fail InvalidWall {
      line: none,
      message: "--year needs seasons that total 365 or 366 days, as in season January days=31 "
        + "indoor=20 indoor-humidity=50% outdoor=-5 outdoor-humidity=80%",
    }
  }

  limit = wall.water_limit else fail InvalidWall {
    line: none,
    message: "--year needs a limit line, as in limit water=500g",
  }

  Year(wall, limit)
}

// Prints the message on standard error, with any control characters escaped.
fn stop(outcome: Outcome, message: Str) -> u8 {
  claim result == outcome.exit_code

  io.report(outcome.exit_code, "wall-profiler: {system.unquoted_line(message)}")
}

fn reject(error: InvalidWall) -> u8 {
  stop(
    :rejected,
    if error.line is some(line) { "line {line}: {error.message}" } else { error.message },
  )
}

fn print(text: Str, verdict: Outcome) -> u8 {
  io.write_stdout(text) catch e { return stop(:output_lost, "the report is incomplete: {e}") }
  verdict.exit_code
}

fn main() -> u8 {
  // A file that's rejected gets no report, and never the exit code of a verdict.
  claim if read_wall failed _ or follow_year failed _ {
    result == 2 and io.write_stdout never called
  }

  // The exit code gives the verdict, but only once the report has been written.
  claim every read_wall(_) returned wall {
    verdict = if Survey(wall).has_wet_place() { 1 } else { 0 }
    if follow_year never called {
      result == if io.write_stdout returned _ { verdict } else { 3 }
    }
  }

  claim every follow_year(_) returned year {
    verdict = if year.verdict is :dries_out | :no_condensation { 0 } else { 1 }
    result == if io.write_stdout returned _ { verdict } else { 3 }
  }

  // The year is followed exactly when it's asked for.
  claim every cli.read<Options>(_) returned options {
    if read_wall returned _ { options.year == follow_year called }
  }

  // No file passes as dry, or as wet, unless its wall was read. Only --help exits with 0 otherwise.
  claim if cli.report never called and result <= 1 { read_wall returned _ }

  // The report that's printed is that of the wall's survey, or of its year.
  claim before io.write_stdout(printed) {
    any read_wall(_) returned wall {
      if follow_year never called {
        any report.write(given) returned text { given == Survey(wall) and printed == text.bytes }
      } else {
        any follow_year(followed) returned year {
          any year_report.write(reported, given) returned text {
            followed == wall and reported == wall and given == year and printed == text.bytes
          }
        }
      }
    }
  }

  options = cli.read<Options>("wall-profiler") catch e { return cli.report(e) }
  contents = io.reader_or_stdin(options.file.path()).read_all() catch e {
    return stop(:rejected, "{e}")
  }

  // Both reports start from this, so that they reject the same mistakes.
  wall = read_wall(contents) catch e { return reject(e) }
  if options.year {
    year = follow_year(wall) catch e { return reject(e) }
    print(
      year_report.write(wall, year),
      if year.verdict.passes() { :wall_passes } else { :wall_fails },
    )
  } else {
    survey = Survey(wall)
    print(report.write(survey), if survey.has_condensation() { :wall_fails } else { :wall_passes })
  }
}
