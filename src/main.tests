// These tests run the real main on a simulated machine. The first runs the worked examples of every
// rule, and the rest are about the command itself: what it reads, prints and refuses.
import tasks
import server/scenarios { CommandResult, run_command, start_command }
import ./examples { Example, example, example_file, example_names, ward }
import ./helpers { date }

fn with_tool(scene: fn()) {
  scenarios.run(main, autostart: false, files: [("ward", ward)], scene)
}

// Settles the example after replacing some of its text.
fn run_changed(before: Str, after: Str) -> CommandResult {
  run_command("- --on 2026-04-30", input: ward.replace(before, after))
}

fn refusal(message: Str) -> CommandResult {
  CommandResult { exit_code: 1, stderr: "redrawn: {message}\n" }
}

test "each worked example prints just what its file has" with scenarios {
  Example { book, options, output } = example(each(example_names()))
  with_tool(() => {
    expect run_command("- {options}", input: book) == CommandResult { stdout: output }
  })
}

// What it prints as text.

test "a book is read from a file or standard input, and details have to be asked for"
    with scenarios {
  with_tool(() => {
    stdout = example("settlements/ward.out").output
    expect run_command("ward --on 2026-04-30 --details") == CommandResult { stdout }
    (summary, _) = stdout.cut_text("\nPayments\n")
    expect run_command("- --on 2026-04-30", input: ward) == CommandResult { stdout: summary }
  })
}

test "the report says when there's nothing to hand over, and what the fund owes" with scenarios {
  with_tool(() => {
    expect run_command("ward --on 2026-01-31").stdout.contains("\nNo transfers are needed.\n")
    expect run_changed(`"gainers"`, `"fund"`).stdout
      .contains("\nOwed by the cooperative's fund\nTo    Rupees\nAsha     142\n")
  })
}

test "on the calendar's last day, a round has no month that's still open" with scenarios {
  with_tool(() => {
    input = ward.replace("2026", "9999").replace("1200", "1100")
    expect run_command("- --on 9999-12-31 --slips --collector Bina --details", input: input).stdout
      .ends_with("""
        Building     Household  Next due  Arrears  Own share
        Lotus Court  Lotus 1    9999-12       100     100.00
        Lotus Court  Lotus 2    9999-03       900     800.00

        """)
  })
}

test "a floor of 0 rupees changes nothing that's printed" with scenarios {
  with_tool(() => {
    form = each("--details", "--json", "--slips", "--slips --json")
    options = "--on 2026-04-30 {form}"
    input = ward.replace(`"floor_percents"`, `"floor_rupees": 0, "floor_percents"`)
    expect run_command("- {options}", input: input) == run_command("ward {options}")
  })
}

test "a name can't send control codes to the terminal" with scenarios {
  with_tool(() => {
    output = run_changed("Devi", `De\u001bvi`).stdout
    expect output.contains("De\u{fffd}vi") and not output.has('\u{1b}')
  })
}

test "no name on a slip can send control codes to the terminal" with scenarios {
  with_tool(() => {
    name = each("Devi", "Lotus", "Neem", "April", "A-2")
    input = ward.replace(name, name + `\u001b\u202e`)
    output = run_command("- --on 2026-04-30 --slips --details", input: input).stdout
    expect output.contains("{name}\u{fffd}\u{fffd}")
    expect not output.has('\u{1b}') and not output.contains("\u{202e}")
  })
}

test "a reader that goes away ends the tool with 141" with scenarios {
  with_tool(() => {
    process = start_command("ward --on 2026-04-30")
    process.close_output()
    expect process.wait_for_exit(1m) == 141
  })
}

// What it prints as JSON.

test "the JSON is the library's whole settlement" with scenarios {
  with_tool(() => {
    output = run_command("ward --on 2026-04-30 --json").stdout
    expect output.starts_with(
      `{"on":"2026-04-30","transfers":[{"from":"Asha","to":"Bina","rupees":58}`
    )
    expect json.decode<Settlement>(output) == settle(json.decode<Book>(ward), date("2026-04-30"))
  })
}

test "the JSON is the library's slips, with their rounds" with scenarios {
  with_tool(() => {
    slips = slips_for(json.decode<Book>(ward), Period(date("2026-04-30"), date("2026-03-31")))
    command = "ward --on 2026-04-30 --since 2026-03-31 --slips --json"
    expect json.decode<List<Slip>>(run_command(command).stdout) == slips
    expect json.decode<List<Slip>>(run_command("{command} --collector Bina").stdout) == [slips[1]]
    expect slips[1].round.size == 2
  })
}

test "JSON has the month's percentage, and no field for the floor in rupees" with scenarios {
  with_tool(() => {
    command = each("- --on 2026-05-31 --json", "- --on 2026-05-31 --json --slips")
    expect run_command(command, input: example_file("floors/two_months.json")).stdout.contains(
      `{"collector":"Asha","old_route":5000,"income":2000,"floor_percent":60,"contributes":false},`
        + `"from_collectors":1500,`
    )
  })
}

test "a settlement or a slip that's read back from JSON has lost its floor in rupees" {
  book = json.decode<Book>(example_file("floors/two_months.json"))
  settlement = settle(book, date("2026-04-30"))
  read_back = json.decode<Settlement>(json.encode(settlement))
  expect settlement.compensation[0].lines[0].standing.floor_rupees == 3500
  expect read_back.compensation[0].lines[0].standing.floor_rupees == 0

  slip = slips_for(book, Period(settlement.on))[0]
  slip_read_back = json.decode<Slip>(json.encode(slip))
  expect slip.activity.compensation[0].line.standing.floor_rupees == 3500
  expect slip_read_back.activity.compensation[0].line.standing.floor_rupees == 0
}

test "a joint redraw's short name is on slips and in JSON too" with scenarios {
  with_tool(() => {
    input = example_file("joint_redraws/joint_names.json")
    for form in ["--json", "--slips", "--slips --json"] {
      output = run_command("- --on 2026-04-30 {form}", input: input).stdout
      expect output.contains("East + 3 more") and not output.contains("North")
    }
  })
}

// What it refuses.

test "a mistake in the book ends with 1, and says where it is" with scenarios {
  with_tool(() => {
    expect run_changed(`"to": "Bina", "on": "2026-04-01"`, `"to": "Beena", "on": "2026-04-01"`)
      == refusal("redraw 'April redraw' names collector 'Beena', which isn't listed")
    expect run_changed("1200", "-1200") == refusal(`"payments[0].rupees": must be 0 to 100000000`)
    expect run_changed("floor_percents", "floors")
      == refusal(`"rules": line 2: the name at column 40 isn't allowed here`)
    expect run_changed("2026-02-13", "2026-02-08") == refusal(`"covers[0]": ends before it begins`)
  })
}

test "a mistake is refused even if it's dated after the settlement" with scenarios {
  with_tool(() => {
    input = `{"rules": {"floor_percents": []}, "collectors": ["Asha", "Bina", "Devi"],`
      + `"buildings": [{"name": "Lotus Court", "first_collector": "Asha", "households": [`
      + `{"name": "Lotus society", "fees": [{"from": "2026-01", "rupees": 300}]}]}],`
      + `"redraws": [], "covers": [`
      + `{"substitute": "Bina", "buildings": ["Lotus Court"],`
      + `"from": "2026-06-01", "through": "2026-06-10"},`
      + `{"substitute": "Devi", "buildings": ["Lotus Court"],`
      + `"from": "2026-06-10", "through": "2026-06-12"}]}`
    expect run_command("- --on 2026-04-30", input: input)
      == refusal("building 'Lotus Court' has two substitutes on 2026-06-10")
  })
}

test "a floor in rupees is whole, and from 0 to ten crore" with scenarios {
  with_tool(() => {
    book = example_file("floors/two_months.json")
    for (floor, reason) in [
      ("-1", "must be 0 to 100000000"),
      ("100000001", "must be 0 to 100000000"),
      ("3500.5", "must be a whole number"),
      (`"3500"`, "must be a whole number"),
      ("null", "is null"),
    ] {
      expect run_command("- --on 2026-04-30", input: book.replace("3500", floor))
        == refusal(`"rules.floor_rupees": ` + reason)
    }

    expect run_command("- --on 2026-04-30", input: book.replace("3500", "100000000")).stdout
      .contains("\nBina  Asha    3000\n")
  })
}

test "a mistaken book gets no slips, and one with no collectors has none" with scenarios {
  with_tool(() => {
    expect run_command("- --on 2026-04-30 --slips", input: ward.replace("A-2", "A-1"))
      == refusal("receipt 'A-1' is listed twice")
    expect run_command("- --on 2026-04-30 --slips", input: `{"collectors": [], "buildings": []}`)
      == CommandResult {}
  })
}

// Changes one byte of the example, or truncates it there.
test "damaged input doesn't hang or crash the program" (position: u16, new_byte: u8?) {
  var input = copy ward.bytes
  index = Int(position) % input.size
  if new_byte is some(byte) { input[index] = byte } else { input.truncate(index) }
  _ = tasks.isolated(limits: tasks.Limits { cpu: :total(20s), memory: 1 << 28 }, () => {
    book = json.decode_strict<Book>(input) catch _ { return 0 }
    settlement = settle(book, date("2026-04-30")) catch _ { return 0 }
    report.summary(settlement).size + report.details(settlement).size
  })
}

test "a wrong command line or a missing file ends with 2" with scenarios {
  with_tool(() => {
    expect run_command("missing.json --on 2026-04-30") == CommandResult {
      exit_code: 2,
      stderr: "redrawn: \"missing.json\": no such file or folder\n",
    }

    expect run_command(each("ward", "ward --on 2026-02-30")).exit_code == 2
  })
}

test "a wrong request for slips ends with 2, and names what's wrong" with scenarios {
  with_tool(() => {
    for (options, message) in [
      ("--slips --collector Zoya", "--collector: 'Zoya' isn't listed"),
      ("--slips --collector asha --json", "--collector: 'asha' isn't listed"),
      ("--slips --since 2026-05-01", "--since: the last settlement, on 2026-05-01, is later"),
      ("--collector Asha", "--collector needs --slips"),
      ("--since 2026-03-31", "--since needs --slips"),
    ] {
      outcome = run_command("ward --on 2026-04-30 {options}")
      expect outcome.exit_code == 2 and outcome.stdout == "" and outcome.stderr.contains(message)
    }
  })
}
