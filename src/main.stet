// The command, which reads a release as JSON and prints its awards.
import cli
import io
import json
import system
import ./awards
import ./release { Release }
import ./report

// Awards map blocks among the exploration applications in FILE, or in standard input.
data Options {
  file: cli.File?,
  json: Bool,  // print JSON in place of the report
}

Options is cli.Cli { file as "FILE" }

const bad_records: u8 = 1
const unreadable_input: u8 = 2
const lost_output: u8 = 3

fn report_error(exit_code: u8, message: Str) -> u8 {
  io.report(exit_code, "claims: {system.unquoted_line(message)}")
}

fn main() -> u8 {
  options = cli.read<Options>("claims") catch e { return cli.report(e) }
  input = io.reader_or_stdin(options.file?.path()).read_all() catch e {
    return report_error(unreadable_input, "{e}")
  }

  // A misspelled "excluded" would otherwise be skipped, and its land granted.
  records = json.decode_strict<Release>(input) catch e { return report_error(bad_records, "{e}") }
  awarded = awards.award(records) catch problem {
    return report_error(bad_records, problem.message())
  }

  output = if options.json { json.encode(awarded) + "\n" } else { report.text_of(awarded) }
  io.with_stdout(add => add(output)) catch e {
    return report_error(lost_output, "the output is incomplete: {e}")
  }

  0
}
