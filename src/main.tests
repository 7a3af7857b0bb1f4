// These tests run the real main on a simulated machine, and cover its input and its help. Those in
// command/ cover the rest by topic, with the helpers here.
import server/scenarios { CommandResult, run_command, write_file }

with scenarios

pub const tuesday: [u8] = embed "../examples/tuesday.txt"

pub const tuesday_plan = """
  Visits 4 of 6 sites, for a priority of 24 out of 34.

  Leave the office at 08:00.
    arrive  start  finish  site    priority  window
    08:15   08:15  09:15   school         8  08:00-09:00  mandatory
    09:30   09:30  10:00   sewer          2  any
    10:05   10:05  10:50   duplex         9  any
    11:05   11:05  11:35   bakery         5  10:30-11:30
  Back at the office at 11:45.

  Postponed:
    hotel      priority 7
    hotel-spa  priority 3  has to follow hotel

  """

pub fn tuesday_with_lunch() -> Text {
  tuesday.utf8_lossy().replace("13:00", "13:30\nbreak lunch takes 30 window 11:30-12:00")
}

// A day with one site, which is ten minutes from the office.
pub fn one_site(name: Str, details: Str) -> Text {
  "day 8:00-10:00\nsite {name} {details}\nto office {name}\nfrom office 0 10\nfrom {name} 10 0\n"
}

pub fn with_tool(scene: fn()) { scenarios.run(main, autostart: false, scene) }

pub fn expect_result(input: [u8], expected: CommandResult, arguments: Str = "") {
  with_tool(() => { expect run_command(arguments, input: input) == expected })
}

pub fn planned(output: Str) -> CommandResult { CommandResult { stdout: output } }

pub fn refused(output: Str) -> CommandResult { CommandResult { exit_code: 1, stdout: output } }

pub fn bad_input(message: Str) -> CommandResult {
  CommandResult { exit_code: 2, stderr: "best-day: {message}\n" }
}

test "the day comes from a file or from standard input" {
  with_tool(() => {
    write_file("tuesday.txt", tuesday)
    expected = planned(tuesday_plan)
    expect run_command("tuesday.txt") == expected
    expect run_command("", input: tuesday.utf8_lossy()) == expected
    expect run_command("-", input: tuesday.utf8_lossy()) == expected
  })
}

test "the help has an example that can be planned" {
  with_tool(() => {
    help = run_command(each("--help", "-h"))
    expect help.exit_code == 0 and help.stderr == ""
    expect help.stdout.starts_with("usage: best-day [options] [FILE]\n")
    expect help.stdout.contains("--skip NAME")

    example = help.stdout.lines()
      .filter(line => line.cut(' ').0 is "day" | "break" | "site" | "to" | "from")
    printed = run_command("", input: example.join("\n")).stdout
    expect printed.starts_with("Visits 2 of 2 sites") and printed.contains("Take lunch")
  })
}

test "a comment doesn't hide the sites below it when lines end in CR" {
  input = tuesday.utf8_lossy().replace("13:00", "13:00  # A half day.").replace("\n", "\r")
  expect_result(input, planned(tuesday_plan))
}

test "a file from Windows can have a split table, and a # in a name" {
  input = """
    # A split table, from Windows.
    day 8:00-12:00
    site unit#4 takes 20 after main priority 3  # mandatory
    site main priority 1 takes 30
    to main office
    from office 10 0
    from unit#4 35 25
    from main 0 15
    to unit#4
    from office 40
    from main 5
    """
  expected = """
    Visits 2 of 2 sites, for a priority of 4 out of 4.

    Leave the office at 08:00.
      arrive  start  finish  site    priority  window
      08:10   08:10  08:40   main           1  any
      08:45   08:45  09:05   unit#4         3  any
    Back at the office at 09:30.

    Nothing is postponed.

    """
  expect_result((input + "\n").replace("\n", "\r\n"), planned(expected))
}

test "bad input exits with 2" {
  with_tool(() => {
    write_file("binary", [u8(0xff)])
    expect run_command("binary") == bad_input("the input isn't UTF-8 text")
    expect run_command("--unknown").exit_code == 2
    expect run_command("missing") == bad_input("\"missing\": no such file or folder")
    expect run_command("", input: "") == bad_input("there's no 'day' line")
    expect run_command("", input: one_site("mill", "priority 2"))
      == bad_input("line 2: the site needs 'takes MINUTES'")
  })
}

test "breaks that can't fit are bad input" {
  input = """
    day 08:00-16:00
    break lunch takes 60 window 12:00-13:00
    break coffee takes 15 window 10:00-12:59
    """
  reason = "doesn't fit in the day after the breaks above it, even with no visits"
  expect_result(input, bad_input("line 3: the break 'coffee' {reason}"))
}

test "a trip past the office is only made if its time is given, as the help says" {
  input = """
    day 08:00-16:00
    site north priority 5 takes 30 mandatory
    site south priority 5 takes 30 mandatory
    to office north south
    from office 0 10 10
    from north 10 0 9999
    from south 10 9999 0
    """
  with_tool(() => {
    expect run_command("", input: input).exit_code == 1
    expect run_command("", input: input.replace("9999", "20")).stdout
      .contains("Back at the office at 09:40.")
    expect run_command("--help").stdout.words().list().join(" ").contains("the quickest way round")
  })
}
