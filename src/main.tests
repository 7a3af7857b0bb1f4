// These tests run the real main on a simulated machine.
import server/scenarios { CommandResult, run_command, write_file }

const tuesday: [u8] = embed "../examples/tuesday.txt"

const tuesday_plan = """
  Visits 4 of 6 sites, for a priority of 24 out of 34.

  Leave the office at 08:00.
    arrive  start  finish  site    priority  window
    08:15   08:15  09:15   school         8  08:00-09:00  mandatory
    09:30   09:30  10:00   sewer          2  any
    10:05   10:05  10:50   duplex         9  any
    11:05   11:05  11:35   bakery         5  10:30-11:30
  Back at the office at 11:45.

  Postponed:
    hotel      priority 7
    hotel-spa  priority 3  has to follow hotel

  """

fn with_tool(scene: fn()) { scenarios.run(main, autostart: false, scene) }

// A day with one site, which is ten minutes from the office.
fn one_site(name: Str, details: Str) -> Text {
  "day 8:00-10:00\nsite {name} {details}\nto office {name}\nfrom office 0 10\nfrom {name} 10 0\n"
}

test "the day comes from a file or from standard input" with scenarios {
  with_tool(() => {
    write_file("tuesday.txt", tuesday)
    expected = CommandResult { stdout: tuesday_plan }
    expect run_command("tuesday.txt") == expected
    expect run_command("", input: tuesday.utf8_lossy()) == expected
    expect run_command("-", input: tuesday.utf8_lossy()) == expected
  })
}

test "a wait shows as a start after the arrival" with scenarios {
  expected = """
    Visits 1 of 1 site, for a priority of 2 out of 2.

    Leave the office at 08:00.
      arrive  start  finish  site  priority  window
      08:10   09:00  09:30   café         2  09:00-09:15
    Back at the office at 09:40.

    Nothing is postponed.

    """
  input = one_site("café", "priority 2 takes 30 window 9:00-9:15")
  with_tool(() => {
    expect run_command("", input: input) == CommandResult { stdout: expected }
  })
}

test "if nothing fits, everything is postponed" with scenarios {
  expected = """
    Visits 0 of 1 site, for a priority of 0 out of 2.

    Stay at the office.

    Postponed:
      mill  priority 2

    """
  input = one_site("mill", "priority 2 takes 101")
  with_tool(() => {
    expect run_command("", input: input) == CommandResult { stdout: expected }
  })
}

test "mandatory visits that can't all fit give no itinerary, and exit with 1" with scenarios {
  expected = """
    The mandatory visits cannot all fit, so there is no itinerary.
    At best, the day holds 2 of 3, leaving out:
      hotel

    """
  input = tuesday.utf8_lossy()
    .replace("takes 120", "takes 120 mandatory")
    .replace("takes 45", "takes 45 mandatory")
  with_tool(() => {
    expect run_command("", input: input) == CommandResult { exit_code: 1, stdout: expected }
  })
}

fn refusal(message: Str) -> CommandResult {
  CommandResult { exit_code: 2, stderr: "best-day: {message}\n" }
}

test "bad input exits with 2" with scenarios {
  with_tool(() => {
    write_file("binary", [u8(0xff)])
    expect run_command("binary") == refusal("the input isn't UTF-8 text")
    expect run_command("missing") == refusal("\"missing\": no such file or folder")
    expect run_command("", input: "") == refusal("there's no 'day' line")
    expect run_command("", input: one_site("mill", "priority 2"))
      == refusal("line 2: the site needs 'takes MINUTES'")
  })
}

test "a name can't send control characters to the terminal" with scenarios {
  details = each("takes 5", "takes 500", "takes 500 mandatory", "takes 5 after \u{1b}x")
  with_tool(() => {
    result = run_command("", input: one_site("\u{1b}[2J", "priority 1 {details}"))
    printed = result.stdout + result.stderr
    expect printed.size > 0 and not printed.has(0x1b)
  })
}
