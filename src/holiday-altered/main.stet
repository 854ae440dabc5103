// Reads a dossier in JSON, and prints its assessment.
import cli
import holiday_altered { Dossier, assess }
import io
import json
import system
import ./report { describe }

// Says what travelers are owed when a booked holiday's suppliers change.
data Arguments {
  file: cli.FileOrDash?,  // the dossier, which by default is on standard input
  as_json: Bool,          // print JSON in place of a report
}

Arguments is cli.Cli { file as "FILE", as_json as "--json" }

// Reading is strict, since a misspelled "needs" would otherwise drop a traveler's rights unseen.
fn answer(input: [u8], as_json: Bool) -> Text {
  entered = json.decode_strict<Dossier>(input)
  assessed = assess(entered)
  if as_json { json.pretty(json.encode(assessed)) + "\n" } else { describe(entered, assessed) }
}

fn report_error(exit_code: u8, message: Str) -> u8 {
  io.report(exit_code, "holiday-altered: {system.unquoted_line(message)}")
}

fn main() -> u8 {
  arguments = cli.read<Arguments>("holiday-altered") catch e { return cli.report(e) }
  input = io.reader_or_stdin(arguments.file?.path()).read_all() catch e {
    return report_error(2, "{e}")
  }

  output = answer(input, arguments.as_json) catch e { return report_error(1, "{e}") }
  io.write_stdout(output) catch e { return report_error(3, "the output is incomplete: {e}") }
  0
}
