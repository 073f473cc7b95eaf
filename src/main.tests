// These tests run the real main on a simulated machine.
import tasks
import server/scenarios { CommandResult, run_command, start_command }
import ./helpers { date }

const ward: Str = embed "../examples/ward.json"
const ward_report: Str = embed "../test/ward.out"

fn with_tool(scene: fn()) {
  scenarios.run(main, autostart: false, files: [("ward", ward)], scene)
}

// Settles the example after replacing some of its text.
fn run_changed(before: Str, after: Str) -> CommandResult {
  run_command("- --on 2026-04-30", input: ward.replace(before, after))
}

fn refusal(message: Str) -> CommandResult {
  CommandResult { exit_code: 1, stderr: "redrawn: {message}\n" }
}

test "the example is reported, with or without its details" with scenarios {
  with_tool(() => {
    expect run_command("ward --on 2026-04-30 --details") == CommandResult { stdout: ward_report }
    (summary, _) = ward_report.cut_text("\nPayments\n")
    expect run_command("- --on 2026-04-30", input: ward) == CommandResult { stdout: summary }
  })
}

test "the JSON is the library's whole settlement" with scenarios {
  with_tool(() => {
    output = run_command("ward --on 2026-04-30 --json").stdout
    expect output.starts_with(
      `{"on":"2026-04-30","transfers":[{"from":"Asha","to":"Bina","rupees":58}`
    )
    expect json.decode<Settlement>(output) == settle(json.decode<Book>(ward), date("2026-04-30"))
  })
}

test "the report says when there's nothing to hand over, and what the fund owes" with scenarios {
  with_tool(() => {
    expect run_command("ward --on 2026-01-31").stdout.contains("\nNo transfers are needed.\n")
    expect run_changed(`"gainers"`, `"fund"`).stdout
      .contains("\nOwed by the cooperative's fund\nTo    Rupees\nAsha     142\n")
  })
}

test "a mistake in the book ends with 1, and says where it is" with scenarios {
  with_tool(() => {
    expect run_changed(`"to": "Bina", "on": "2026-04-01"`, `"to": "Beena", "on": "2026-04-01"`)
      == refusal("redraw 'April redraw' names collector 'Beena', which isn't listed")
    expect run_changed("1200", "-1200") == refusal(`"payments[0].rupees": must be 0 to 100000000`)
    expect run_changed("floor_percents", "floors")
      == refusal(`"rules": line 2: the name at column 40 isn't allowed here`)
    expect run_changed("2026-02-13", "2026-02-08") == refusal(`"covers[0]": ends before it begins`)
  })
}

test "a wrong command line or a missing file ends with 2" with scenarios {
  with_tool(() => {
    expect run_command("x --on 2026-04-30")
      == CommandResult { exit_code: 2, stderr: "redrawn: \"x\": no such file or folder\n" }
    expect run_command(each("ward", "ward --on 2026-02-30")).exit_code == 2
  })
}

test "a name can't send control codes to the terminal" with scenarios {
  with_tool(() => {
    output = run_changed("Devi", `De\u001bvi`).stdout
    expect output.contains("De\u{fffd}vi") and not output.has('\u{1b}')
  })
}

// Changes one byte of the example, or truncates it there.
test "damaged input doesn't hang or crash the program" (position: u16, new_byte: u8?) {
  var input = copy ward.bytes
  index = Int(position) % input.size
  if new_byte is some(byte) { input[index] = byte } else { input.truncate(index) }
  _ = tasks.isolated(limits: tasks.Limits { cpu: :total(20s), memory: 1 << 28 }, () => {
    book = json.decode_strict<Book>(input) catch _ { return 0 }
    settlement = settle(book, date("2026-04-30")) catch _ { return 0 }
    report.summary(settlement).size + report.details(settlement).size
  })
}

test "a reader that goes away ends the tool with 141" with scenarios {
  with_tool(() => {
    process = start_command("ward --on 2026-04-30")
    process.close_output()
    expect process.wait_for_exit(1m) == 141
  })
}

const ward_april: Str = embed "../test/slips/ward_april.out"
const ward_bina: Str = embed "../test/slips/ward_bina.out"
const ward_no_days: Str = embed "../test/slips/ward_no_days.out"
const handed_on: Str = embed "../test/slips/handed_on.json"
const handed_on_slips: Str = embed "../test/slips/handed_on.out"
const covered: Str = embed "../test/slips/covered.json"
const covered_slips: Str = embed "../test/slips/covered.out"
const month_end: Str = embed "../test/slips/month_end.json"
const month_end_slips: Str = embed "../test/slips/month_end.out"

fn expect_slips(book: Str, options: Str, stdout: Str) {
  expect run_command("- --slips {options}", input: book) == CommandResult { stdout }
}

test "the example's slips are printed for a month, the whole book or no days" with scenarios {
  with_tool(() => {
    expect_slips(ward, "--on 2026-04-30 --since 2026-03-31", ward_april)
    expect_slips(ward, "--on 2026-04-25 --collector Bina --details", ward_bina)
    expect_slips(
      ward,
      "--on 2026-04-30 --since 2026-04-30 --collector Asha --details",
      ward_no_days,
    )
  })
}

test "slips show how prepaid fees are divided again after a handover or a cover" with scenarios {
  with_tool(() => {
    expect_slips(handed_on, "--on 2026-05-31 --since 2026-04-15", handed_on_slips)
    expect_slips(covered, "--on 2026-02-28 --since 2026-02-10 --details", covered_slips)
  })
}

test "month-end slips send whoever has the building the next day" with scenarios {
  with_tool(() => {
    expect_slips(month_end, "--on 2026-04-30 --since 2026-03-31 --details", month_end_slips)
  })
}

test "the JSON is the library's slips, with their rounds" with scenarios {
  with_tool(() => {
    slips = slips_for(json.decode<Book>(ward), Period(date("2026-04-30"), date("2026-03-31")))
    command = "ward --on 2026-04-30 --since 2026-03-31 --slips --json"
    expect json.decode<List<Slip>>(run_command(command).stdout) == slips
    expect json.decode<List<Slip>>(run_command("{command} --collector Bina").stdout) == [slips[1]]
    expect slips[1].round.size == 2
  })
}

test "a wrong request for slips ends with 2, and names what's wrong" with scenarios {
  with_tool(() => {
    for (options, message) in [
      ("--slips --collector Zoya", "--collector: 'Zoya' isn't listed"),
      ("--slips --collector asha --json", "--collector: 'asha' isn't listed"),
      ("--slips --since 2026-05-01", "--since: the last settlement, on 2026-05-01, is later"),
      ("--collector Asha", "--collector needs --slips"),
      ("--since 2026-03-31", "--since needs --slips"),
    ] {
      outcome = run_command("ward --on 2026-04-30 {options}")
      expect outcome.exit_code == 2 and outcome.stdout == "" and outcome.stderr.contains(message)
    }
  })
}

test "a mistaken book gets no slips, and one with no collectors has none" with scenarios {
  with_tool(() => {
    expect run_command("- --on 2026-04-30 --slips", input: ward.replace("A-2", "A-1"))
      == refusal("receipt 'A-1' is listed twice")
    expect_slips(`{"collectors": [], "buildings": []}`, "--on 2026-04-30", "")
  })
}

test "no name on a slip can send control codes to the terminal" with scenarios {
  with_tool(() => {
    name = each("Devi", "Lotus", "Neem", "April", "A-2")
    input = ward.replace(name, name + `\u001b\u202e`)
    output = run_command("- --on 2026-04-30 --slips --details", input: input).stdout
    expect output.contains("{name}\u{fffd}\u{fffd}")
    expect not output.has('\u{1b}') and not output.contains("\u{202e}")
  })
}

test "on the calendar's last day, a round has no month that's still open" with scenarios {
  with_tool(() => {
    input = ward.replace("2026", "9999").replace("1200", "1100")
    expect run_command("- --on 9999-12-31 --slips --collector Bina --details", input: input).stdout
      .ends_with("""
        Building     Household  Next due  Arrears  Own share
        Lotus Court  Lotus 1    9999-12       100     100.00
        Lotus Court  Lotus 2    9999-03       900     800.00

        """)
  })
}

const two_months: Str = embed "../test/floors/two_months.json"
const two_months_report: Str = embed "../test/floors/two_months.out"
const mid_month: Str = embed "../test/floors/mid_month.json"
const mid_month_report: Str = embed "../test/floors/mid_month.out"
const two_losers: Str = embed "../test/floors/two_losers.json"
const two_losers_report: Str = embed "../test/floors/two_losers.out"
const overlapping: Str = embed "../test/floors/overlapping.json"
const overlapping_report: Str = embed "../test/floors/overlapping.out"
const from_fund: Str = embed "../test/floors/from_fund.json"
const from_fund_report: Str = embed "../test/floors/from_fund.out"
const no_percents: Str = embed "../test/floors/no_percents.json"
const no_percents_report: Str = embed "../test/floors/no_percents.out"

test "settlements, forecasts and slips follow a floor in rupees" with scenarios {
  with_tool(() => {
    for (book, options, stdout) in [
      (two_months, "--on 2026-06-30", two_months_report),
      (mid_month, "--on 2026-05-15", mid_month_report),
      (two_losers, "--on 2026-04-30", two_losers_report),
      (overlapping, "--on 2026-06-30", overlapping_report),
      (from_fund, "--on 2026-05-31 --slips --since 2026-04-30 --collector Asha", from_fund_report),
      (no_percents, "--on 2026-04-30", no_percents_report),
    ] {
      expect run_command("- {options}", input: book) == CommandResult { stdout }
    }
  })
}

test "a floor in rupees is whole, and from 0 to ten crore" with scenarios {
  with_tool(() => {
    for (floor, reason) in [
      ("-1", "must be 0 to 100000000"),
      ("100000001", "must be 0 to 100000000"),
      ("3500.5", "must be a whole number"),
      (`"3500"`, "must be a whole number"),
      ("null", "is null"),
    ] {
      expect run_command("- --on 2026-04-30", input: two_months.replace("3500", floor))
        == refusal(`"rules.floor_rupees": ` + reason)
    }

    expect run_command("- --on 2026-04-30", input: two_months.replace("3500", "100000000")).stdout
      .contains("\nBina  Asha    3000\n")
  })
}

test "a floor of 0 rupees changes nothing that's printed" with scenarios {
  with_tool(() => {
    form = each("--details", "--json", "--slips", "--slips --json")
    options = "--on 2026-04-30 {form}"
    input = ward.replace(`"floor_percents"`, `"floor_rupees": 0, "floor_percents"`)
    expect run_command("- {options}", input: input) == run_command("ward {options}")
  })
}

test "JSON has the month's percentage, and no field for the floor in rupees" with scenarios {
  with_tool(() => {
    command = each("- --on 2026-05-31 --json", "- --on 2026-05-31 --json --slips")
    expect run_command(command, input: two_months).stdout.contains(
      `{"collector":"Asha","old_route":5000,"income":2000,"floor_percent":60,"contributes":false},`
        + `"from_collectors":1500,`
    )
  })
}

const joint_names: Str = embed "../test/redraws/joint_names.json"
const joint_names_report: Str = embed "../test/redraws/joint_names.out"

test "a joint redraw of four has a short name, on slips and in JSON too" with scenarios {
  with_tool(() => {
    expect run_command("- --on 2026-04-30", input: joint_names)
      == CommandResult { stdout: joint_names_report }
    for form in ["--json", "--slips", "--slips --json"] {
      output = run_command("- --on 2026-04-30 {form}", input: joint_names).stdout
      expect output.contains("East + 3 more") and not output.contains("North")
    }
  })
}

const short_loan: Str = embed "../test/redraws/short_loan.json"
const short_loan_report: Str = embed "../test/redraws/short_loan.out"
const long_loan: Str = embed "../test/redraws/long_loan.json"
const long_loan_report: Str = embed "../test/redraws/long_loan.out"
const second_loan: Str = embed "../test/redraws/second_loan.json"
const second_loan_report: Str = embed "../test/redraws/second_loan.out"

test "an old route follows returns, and the returns of those" with scenarios {
  with_tool(() => {
    for (book, day, stdout) in [
      (short_loan, "2026-07-31", short_loan_report),
      (long_loan, "2026-07-31", long_loan_report),
      (second_loan, "2026-05-31", second_loan_report),
    ] {
      expect run_command("- --on {day}", input: book) == CommandResult { stdout }
    }
  })
}

const undone_in_turn: Str = embed "../test/redraws/undone_in_turn.json"
const undone_in_turn_report: Str = embed "../test/redraws/undone_in_turn.out"
const undone_too_late: Str = embed "../test/redraws/undone_too_late.json"
const undone_too_late_report: Str = embed "../test/redraws/undone_too_late.out"

test "handovers may be undone in turn, while their terms are running" with scenarios {
  with_tool(() => {
    expect run_command("- --on 2026-07-31", input: undone_in_turn)
      == CommandResult { stdout: undone_in_turn_report }
    expect run_command("- --on 2026-06-30", input: undone_too_late)
      == CommandResult { stdout: undone_too_late_report }
  })
}
