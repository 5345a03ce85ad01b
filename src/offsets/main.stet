// offsets [--json] [FILE]
//
// Reads a case as JSON, from the file or else from standard input, and prints its statement.

must only panic explicitly

import cli
import io
import json
import offsets { Case }
import ./report

// Recalculates disability payments after a backdated award. Reads a case as JSON, from FILE or
// standard input.
data Options {
  file: cli.File?,
  is_json: Bool,  // print the statement as JSON
}

Options is cli.Cli { file as "FILE", is_json as "--json" }

fn main() -> u8 {
  options = cli.read<Options>("offsets") catch e { return cli.report(e) }
  input = io.reader_or_stdin(options.file?.path()).read_all() catch e {
    return io.report(2, "offsets: {e}")
  }

  // Strict, because a misspelled "legal_fees" would otherwise count as no fees.
  case = json.decode_strict<Case>(input) catch e { return io.report(1, "offsets: {e}") }
  statement = offsets.recalculate(case) catch e { return io.report(1, "offsets: {e}") }

  output = if options.is_json {
    json.pretty(json.encode(statement)) + "\n"
  } else {
    report.text(statement, case)
  }

  io.write_stdout(output) catch e {
    return io.report(3, "offsets: the output is incomplete: {e}")
  }

  0
}
