// wall-profiler FILE
//
// Reads a wall file, and prints its profiles and where water condenses in it.
import cli
import io
import system
import ./report
import ./survey { Survey }
import ./wall_file { InvalidWall }

// Shows temperature and vapor pressure through a layered wall, and where water condenses in it.
// Exits with 0 if the wall is dry, 1 if water condenses, and 2 if the file is rejected.
data Options {
  file: cli.FileOrDash,  // the wall file, or - for standard input
}

Options is cli.Cli { file as "FILE" }

table Outcome | exit_code: u8 {
  dry         | 0
  wet         | 1
  rejected    | 2
  output_lost | 3
}

fn survey_file(contents: [u8]) -> Survey {
  claim if succeeds {
    any wall_file.parse(_) returned wall { result.wall == wall }
  }

  text = contents.utf8() else fail InvalidWall { line: none, message: "the file isn't UTF-8 text" }
  wall = wall_file.parse(text)
  Survey(wall) catch beyond {
    air = match beyond.side {
      :indoor => wall.indoor
      :outdoor => wall.outdoor
    }

    message = wall_file.explain_beyond_table(wall.saturation, beyond.side.name, air.temperature)
    fail InvalidWall { line: none, message }
  }
}

// Prints the message on standard error, with any control characters escaped.
fn stop(outcome: Outcome, message: Str) -> u8 {
  claim result == outcome.exit_code

  io.report(outcome.exit_code, "wall-profiler: {system.unquoted_line(message)}")
}

fn main() -> u8 {
  // A file that's rejected gets no report, and never the exit code of a verdict.
  claim if survey_file failed _ { result == 2 and io.write_stdout never called }

  // The exit code gives the verdict, but only once the report has been written.
  claim every survey_file(_) returned survey {
    verdict = if survey.has_wet_place() { 1 } else { 0 }
    result == if io.write_stdout returned _ { verdict } else { 3 }
  }

  // No file passes as dry, or as wet, without being surveyed. Only --help exits with 0 otherwise.
  claim if cli.report never called and result <= 1 { survey_file returned _ }

  // The report that's printed is that survey's.
  claim before io.write_stdout(printed) {
    any survey_file(_) returned survey {
      any report.write(given) returned text { given == survey and printed == text.bytes }
    }
  }

  options = cli.read<Options>("wall-profiler") catch e { return cli.report(e) }
  contents = io.reader_or_stdin(options.file.path()).read_all() catch e {
    return stop(:rejected, "{e}")
  }

  survey = survey_file(contents) catch e {
    return stop(
      :rejected,
      if e.line is some(line) { "line {line}: {e.message}" } else { e.message },
    )
  }

  io.write_stdout(report.write(survey)) catch e {
    return stop(:output_lost, "the report is incomplete: {e}")
  }

  if survey.has_condensation() { Outcome.wet.exit_code } else { Outcome.dry.exit_code }
}
