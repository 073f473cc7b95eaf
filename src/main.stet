// The command that drives the library. It reads a book as JSON, and prints its settlement.
import cli
import io
import json
import system
import time
import /redrawn { Book, Settlement, settle }
import ./report

// Settles fees and compensation between waste collectors whose routes were redrawn.
data Options {
  book: cli.FileOrDash,  // the cooperative's records as JSON, or - for standard input
  on: time.Date,         // the last day to settle, as in 2026-04-30
  details: Bool,         // also show who earned each payment, and what each household owes
  as_json: Bool,         // print everything as JSON
}

Options is cli.Cli { book as "BOOK", on as "--on DATE", as_json as "--json" }

fn output_for(settlement: Settlement, options: Options) -> Text {
  if options.as_json { return json.encode(settlement) + "\n" }
  details = if options.details { report.details(settlement) } else { "" }
  report.summary(settlement) + details
}

// Prints the message on standard error, with any control characters escaped, and returns the code.
fn report_error(exit_code: u8, message: Str) -> u8 {
  io.report(exit_code, "redrawn: {system.unquoted_line(message)}")
}

fn main() -> u8 {
  options = cli.read<Options>("redrawn") catch e { return cli.report(e) }
  input = io.reader_or_stdin(options.book.path()).read_all() catch e {
    return report_error(2, "{e}")
  }

  // A misspelled field is refused, since a rule that was silently skipped would change the sums.
  book = json.decode_strict<Book>(input) catch e { return report_error(1, "{e}") }
  settlement = settle(book, options.on) catch mistake { return report_error(1, mistake.text()) }
  output = output_for(settlement, options)
  io.with_stdout(print => print(output)) catch e {
    return report_error(3, "the output is incomplete: {e}")
  }

  0
}
