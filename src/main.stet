// talks [FILE] [--json]
//
// Reads a season as JSON, and prints its plan. The library does the work, starting from
// conference_talks.stet.
import cli
import conference_talks { Season }
import io
import json
import system

// Assigns a season's conference talks. Reads the season as JSON, from FILE or standard input.
data Options {
  file: cli.File?,
  json: Bool,  // print the plan as JSON, with the parts of each score
}

Options is cli.Cli { file as "FILE" }

fn read_input(file: cli.File?) -> List<u8> { io.reader_or_stdin(file?.path()).read_all() }

fn render_plan(input: [u8], as_json: Bool) -> Text {
  // A misspelled field has to be refused, or its member would lose the points without a word.
  season = json.decode_strict<Season>(input)
  described = conference_talks.describe(season, conference_talks.assign(season))
  if as_json { json.pretty(json.encode(described)) + "\n" } else { described.tables() }
}

fn report_error(exit_code: u8, message: Str) -> u8 {
  io.report(exit_code, "talks: {system.unquoted_line(message)}")
}

fn main() -> u8 {
  options = cli.read<Options>("talks") catch e { return cli.report(e) }
  input = read_input(options.file) catch e { return report_error(2, "{e}") }
  output = render_plan(input, options.json) catch e { return report_error(1, "{e}") }
  io.with_stdout(add => add(output)) catch e {
    return report_error(3, "the output is incomplete: {e}")
  }

  0
}
