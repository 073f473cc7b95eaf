// The command that drives the library. It reads a book as JSON, and prints its settlement or slips.
import cli
import io
import json
import system
import time
import /redrawn { Book, Period, Settlement, Slip, settle, slips_for }
import ./report
import ./slip_report

// Settles fees and compensation between waste collectors whose routes were redrawn.
data Options {
  book: cli.FileOrDash,  // the cooperative's records as JSON, or - for standard input
  on: time.Date,         // the last day to settle, as in 2026-04-30
  details: Bool,         // also show who earned each payment, and what each household owes
  as_json: Bool,         // print everything as JSON
  slips: Bool,           // print a slip for each collector in place of the settlement
  collector: Text?,      // print only this collector's slip
  since: time.Date?,     // the last settlement's day, after which the slips begin
}
  where slips or collector is none, "--collector needs --slips",
    slips or since is none, "--since needs --slips"

Options is cli.Cli {
  book as "BOOK",
  on as "--on DATE",
  as_json as "--json",
  collector as "--collector NAME",
  since as "--since DATE"
}

fn output_for(settlement: Settlement, options: Options) -> Text {
  if options.as_json { return json.encode(settlement) + "\n" }
  details = if options.details { report.details(settlement) } else { "" }
  report.summary(settlement) + details
}

fn slips_output(slips: [Slip], options: Options) -> Text {
  if options.as_json { return json.encode(slips) + "\n" }
  slips.map(slip => slip_report.text_of(slip, with_round: options.details)).join("\n")
}

// Prints the message on standard error, with any control characters escaped, and returns the code.
fn report_error(exit_code: u8, message: Str) -> u8 {
  io.report(exit_code, "redrawn: {system.unquoted_line(message)}")
}

fn main() -> u8 {
  options = cli.read<Options>("redrawn") catch e { return cli.report(e) }
  period = Period(options.on, options.since) catch e { return report_error(2, "--since: {e}") }
  input = io.reader_or_stdin(options.book.path()).read_all() catch e {
    return report_error(2, "{e}")
  }

  // A misspelled field is refused, since a rule that was silently skipped would change the sums.
  book = json.decode_strict<Book>(input) catch e { return report_error(1, "{e}") }
  output = if options.slips {
    var slips = slips_for(book, period) catch mistake { return report_error(1, mistake.text()) }
    if options.collector is some(name) {
      slips.retain(slip => slip.collector == name)
      if slips.is_empty() { return report_error(2, "--collector: '{name}' isn't listed") }
    }

    slips_output(slips, options)
  } else {
    settlement = settle(book, options.on) catch mistake { return report_error(1, mistake.text()) }
    output_for(settlement, options)
  }

  io.with_stdout(print => print(output)) catch e {
    return report_error(3, "the output is incomplete: {e}")
  }

  0
}
