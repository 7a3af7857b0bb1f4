// These tests run the real main on a simulated machine.
import random
import server/scenarios { CommandResult, run_command, write_file }
import ./day { Place, SiteId, Window, office }
import ./model
import ./printed { Printed, read_itinerary, read_refusal, sites_left }
import ./samples { extreme_day, ordinary_day, random_day, with_breaks, with_skips }
import ./written { as_in_a_file, file_of }

with scenarios

const tuesday: [u8] = embed "../examples/tuesday.txt"

const tuesday_plan = """
  Visits 4 of 6 sites, for a priority of 24 out of 34.

  Leave the office at 08:00.
    arrive  start  finish  site    priority  window
    08:15   08:15  09:15   school         8  08:00-09:00  mandatory
    09:30   09:30  10:00   sewer          2  any
    10:05   10:05  10:50   duplex         9  any
    11:05   11:05  11:35   bakery         5  10:30-11:30
  Back at the office at 11:45.

  Postponed:
    hotel      priority 7
    hotel-spa  priority 3  has to follow hotel

  """

fn tuesday_with_lunch() -> Text {
  tuesday.utf8_lossy().replace("13:00", "13:30\nbreak lunch takes 30 window 11:30-12:00")
}

// A day with one site, which is ten minutes from the office.
fn one_site(name: Str, details: Str) -> Text {
  "day 8:00-10:00\nsite {name} {details}\nto office {name}\nfrom office 0 10\nfrom {name} 10 0\n"
}

fn with_tool(scene: fn()) { scenarios.run(main, autostart: false, scene) }

fn expect_result(input: [u8], expected: CommandResult, arguments: Str = "") {
  with_tool(() => { expect run_command(arguments, input: input) == expected })
}

fn planned(output: Str) -> CommandResult { CommandResult { stdout: output } }

fn refused(output: Str) -> CommandResult { CommandResult { exit_code: 1, stdout: output } }

fn bad_input(message: Str) -> CommandResult {
  CommandResult { exit_code: 2, stderr: "best-day: {message}\n" }
}

test "the day comes from a file or from standard input" {
  with_tool(() => {
    write_file("tuesday.txt", tuesday)
    expected = planned(tuesday_plan)
    expect run_command("tuesday.txt") == expected
    expect run_command("", input: tuesday.utf8_lossy()) == expected
    expect run_command("-", input: tuesday.utf8_lossy()) == expected
  })
}

test "the help has an example that can be planned" {
  with_tool(() => {
    help = run_command(each("--help", "-h"))
    expect help.exit_code == 0 and help.stderr == ""
    expect help.stdout.starts_with("usage: best-day [options] [FILE]\n")
    expect help.stdout.contains("--skip NAME")

    example = help.stdout.lines()
      .filter(line => line.cut(' ').0 is "day" | "break" | "site" | "to" | "from")
    printed = run_command("", input: example.join("\n")).stdout
    expect printed.starts_with("Visits 2 of 2 sites") and printed.contains("Take lunch")
  })
}

test "if nothing fits, everything is postponed" {
  expected = """
    Visits 0 of 1 site, for a priority of 0 out of 2.

    Stay at the office.

    Postponed:
      mill  priority 2

    """
  input = one_site("mill", "priority 2 takes 101")
  expect_result(input, planned(expected))
}

test "mandatory visits that can't all fit give no itinerary, and exit with 1" {
  expected = """
    The mandatory visits cannot all fit, so there is no itinerary.
    At best, the day holds 2 of 3, leaving out:
      hotel

    """
  input = tuesday.utf8_lossy()
    .replace("takes 120", "takes 120 mandatory")
    .replace("takes 45", "takes 45 mandatory")
  expect_result(input, refused(expected))
}

test "a comment doesn't hide the sites below it when lines end in CR" {
  input = tuesday.utf8_lossy().replace("13:00", "13:00  # A half day.").replace("\n", "\r")
  expect_result(input, planned(tuesday_plan))
}

test "bad input exits with 2" {
  with_tool(() => {
    write_file("binary", [u8(0xff)])
    expect run_command("binary") == bad_input("the input isn't UTF-8 text")
    expect run_command("--unknown").exit_code == 2
    expect run_command("missing") == bad_input("\"missing\": no such file or folder")
    expect run_command("", input: "") == bad_input("there's no 'day' line")
    expect run_command("", input: one_site("mill", "priority 2"))
      == bad_input("line 2: the site needs 'takes MINUTES'")
  })
}

test "a name can't send control characters to the terminal" {
  details = each("takes 5", "takes 500", "takes 500 mandatory", "takes 5 after \u{1b}x")
  with_tool(() => {
    result = run_command("", input: one_site("\u{1b}[2J", "priority 1 {details}"))
    printed = result.stdout + result.stderr
    expect printed.size > 0 and not printed.has(0x1b)
  })
}

test "lunch is taken on arriving, before the visit" {
  input = """
    day 10:00-14:30
    break lunch takes 30 window 11:30-12:30
    site school priority 8 takes 80 window 10:00-10:30 mandatory
    site hotel priority 7 takes 120
    site sewer priority 2 takes 45
    site duplex priority 4 takes 45 after sewer
    to office school hotel sewer duplex
    from office 0 15 20 25 25
    from school 15 0 20 15 15
    from hotel 20 20 0 40 40
    from sewer 25 15 40 0 5
    from duplex 25 15 40 5 0
    """
  expected = """
    Visits 3 of 4 sites, for a priority of 14 out of 21.

    Leave the office at 10:00.
      arrive  start  finish  site    priority  window
      10:15   10:15  11:35   school         8  10:00-10:30  mandatory
              11:50  12:20   lunch             11:30-12:30  break at sewer
      11:50   12:20  13:05   sewer          2  any
      13:10   13:10  13:55   duplex         4  any
    Back at the office at 14:20.

    Postponed:
      hotel  priority 7

    """
  expect_result(input, planned(expected))
}

test "lunch comes before the drive if its window would close" {
  input = """
    day 09:00-15:00
    site mill priority 5 takes 140 window 09:00-10:00
    site farm priority 4 takes 30
    break lunch window 11:30-12:00 takes 45
    to office mill farm
    from office 0 40 50
    from mill 40 0 25
    from farm 50 25 0
    """
  expected = """
    Visits 2 of 2 sites, for a priority of 9 out of 9.

    Leave the office at 09:00.
      arrive  start  finish  site   priority  window
      09:40   09:40  12:00   mill          5  09:00-10:00
              12:00  12:45   lunch            11:30-12:00  break at mill
      13:10   13:10  13:40   farm          4  any
    Back at the office at 14:30.

    Nothing is postponed.

    """
  expect_result(input, planned(expected))
}

test "breaks at the office come before leaving and after returning" {
  input = """
    day 08:00-16:00
    break briefing takes 20 window 08:00-08:00
    break lunch takes 30 window 11:30-12:30
    break reports takes 45 window 15:15-15:30
    site school priority 8 takes 120 window 08:00-09:00
    site bakery priority 5 takes 60 window 12:15-13:00
    to office school bakery
    from office 0 15 10
    from school 15 0 20
    from bakery 10 25 0
    """
  expected = """
    Visits 2 of 2 sites, for a priority of 13 out of 13.

    Take briefing at the office, 08:00-08:20.
    Leave the office at 08:20.
      arrive  start  finish  site    priority  window
      08:35   08:35  10:35   school         8  08:00-09:00
              11:30  12:00   lunch             11:30-12:30  break at bakery
      10:55   12:15  13:15   bakery         5  12:15-13:00
    Back at the office at 13:25.
    Take reports at the office, 15:15-16:00.

    Nothing is postponed.

    """
  expect_result(input, planned(expected))
}

test "one break can come before a drive, and the next after it" {
  input = """
    day 08:00-13:00
    break call takes 10 window 09:00-09:20
    break coffee takes 15 window 08:30-10:00
    site pool priority 3 takes 60 window 08:00-08:30
    site gym priority 3 takes 60
    to office pool gym
    from office 0 10 20
    from pool 10 0 30
    from gym 20 30 0
    """
  expected = """
    Visits 2 of 2 sites, for a priority of 6 out of 6.

    Leave the office at 08:00.
      arrive  start  finish  site    priority  window
      08:10   08:10  09:10   pool           3  08:00-08:30
              09:10  09:20   call              09:00-09:20  break at pool
              09:50  10:05   coffee            08:30-10:00  break at gym
      09:50   10:05  11:05   gym            3  any
    Back at the office at 11:25.

    Nothing is postponed.

    """
  expect_result(input, planned(expected))
}

test "she takes her breaks even if she stays at the office" {
  input = """
    day 08:00-16:00
    break lunch takes 30 window 11:30-12:30
    site plant priority 9 takes 300
    to office plant
    from office 0 10
    from plant 10 0
    """
  expected = """
    Visits 0 of 1 site, for a priority of 0 out of 9.

    Stay at the office.
    Take lunch at the office, 11:30-12:00.

    Postponed:
      plant  priority 9

    """
  expect_result(input, planned(expected))
}

test "a refusal says if the visits would fit without the breaks" {
  input = """
    day 11:00-14:00
    break lunch takes 30 window 12:00-13:00
    site clinic priority 6 takes 70 mandatory
    site diner priority 4 takes 70 mandatory
    to office clinic diner
    from office 0 10 10
    from clinic 10 0 10
    from diner 10 10 0
    """
  expected = """
    The mandatory visits cannot all fit, so there is no itinerary.
    At best, the day holds 1 of 2, leaving out:
      diner
    They would all fit without the breaks.

    """
  expect_result(input, refused(expected))
}

test "a refusal doesn't blame the breaks if the visits wouldn't fit anyway" {
  input = """
    day 11:00-14:00
    break lunch takes 30 window 12:00-13:00
    site clinic priority 6 takes 70 mandatory
    site diner priority 4 takes 81 mandatory
    to office clinic diner
    from office 0 10 10
    from clinic 10 0 10
    from diner 10 10 0
    """
  expected = """
    The mandatory visits cannot all fit, so there is no itinerary.
    At best, the day holds 1 of 2, leaving out:
      diner

    """
  expect_result(input, refused(expected))
}

test "breaks that can't fit are bad input" {
  input = """
    day 08:00-16:00
    break lunch takes 60 window 12:00-13:00
    break coffee takes 15 window 10:00-12:59
    """
  reason = "doesn't fit in the day after the breaks above it, even with no visits"
  expect_result(input, bad_input("line 3: the break 'coffee' {reason}"))
}

test "a break's name can't send control characters, wherever it's taken" {
  window = each("8:00-8:00", "8:10-8:10", "9:00-9:00", "7:00-7:00")
  input = one_site("\u{1b}[2J", "priority 1 takes 5") + "break \u{1b}x takes 5 window {window}"
  with_tool(() => {
    result = run_command("", input: input)
    printed = result.stdout + result.stderr
    expect printed.size > 0 and not printed.has(0x1b)
  })
}

test "a skipped site's time goes to other visits" {
  expected = """
    Visits 3 of 6 sites, for a priority of 18 out of 34.

    Leave the office at 08:00.
      arrive  start  finish  site       priority  window
      08:15   08:15  09:15   school            8  08:00-09:00  mandatory
      09:50   09:50  11:50   hotel             7  09:00-12:00
      11:50   11:50  12:10   hotel-spa         3  any
    Back at the office at 12:45.

    Postponed:
      bakery  priority 5
      sewer   priority 2
      duplex  priority 9  skipped

    """
  with_tool(() => {
    write_file("tuesday.txt", tuesday)
    expect run_command("tuesday.txt --skip duplex") == planned(expected)
    expect run_command("--skip duplex -", input: tuesday) == planned(expected)
    expect run_command("--skip duplex tuesday.txt --skip bakery --skip duplex")
      == planned(expected.replace("priority 5\n", "priority 5  skipped\n"))
  })
}

test "'skipped' takes the place of any other remark" {
  expected = tuesday_plan.replace("has to follow hotel", "skipped")
  expect_result(tuesday, planned(expected), "--skip hotel-spa")
}

test "a site that has to follow a skipped one is postponed, and says so" {
  expected = """
    Postponed:
      bakery  priority 5
      sewer   priority 2  skipped
      duplex  priority 9  has to follow sewer

    """
  with_tool(() => {
    expect run_command("--skip sewer", input: tuesday).stdout.ends_with(expected)
  })
}

test "the breaks are planned afresh too" {
  expected = """
    Visits 3 of 6 sites, for a priority of 18 out of 34.

    Leave the office at 08:00.
      arrive  start  finish  site       priority  window
      08:15   08:15  09:15   school            8  08:00-09:00  mandatory
      09:50   09:50  11:50   hotel             7  09:00-12:00
              11:50  12:20   lunch                11:30-12:00  break at hotel-spa
      11:50   12:20  12:40   hotel-spa         3  any
    Back at the office at 13:15.

    Postponed:
      bakery  priority 5
      sewer   priority 2
      duplex  priority 9  skipped

    """
  expect_result(tuesday_with_lunch(), planned(expected), "--skip duplex")
}

test "every site can be skipped, even one that takes no time" {
  input = """
    day 08:00-16:00
    break lunch takes 30 window 11:30-13:00
    site cafe priority 4 takes 30
    site depot priority 0 takes 0
    to office cafe depot
    from office 0 10 0
    from cafe 10 0 10
    from depot 0 10 0
    """
  expected = """
    Visits 0 of 2 sites, for a priority of 0 out of 4.

    Stay at the office.
    Take lunch at the office, 11:30-12:00.

    Postponed:
      cafe   priority 4  skipped
      depot  priority 0  skipped

    """
  expect_result(input, planned(expected), "--skip depot --skip cafe")
}

test "skipping a mandatory site gives no itinerary" {
  expected = """
    The mandatory visits cannot all fit, so there is no itinerary.
    At best, the day holds 0 of 1, leaving out:
      school  skipped

    """
  input = each(tuesday.utf8_lossy(), tuesday_with_lunch())
  expect_result(input, refused(expected), "--skip school")
}

test "a refusal names the skipped site that a visit has to follow" {
  input = """
    day 08:00-16:00
    site school priority 8 takes 30
    site sewer priority 2 takes 30
    site duplex priority 9 takes 45 after sewer mandatory
    to office school sewer duplex
    from office 0 15 25 25
    from school 15 0 15 15
    from sewer 25 15 0 5
    from duplex 25 15 5 0
    """
  expected = """
    The mandatory visits cannot all fit, so there is no itinerary.
    At best, the day holds 0 of 1, leaving out:
      duplex  has to follow sewer (skipped)

    """
  expect_result(input, refused(expected), "--skip sewer")
}

test "a refusal names every skip behind a visit, in the order of the sites" {
  input = """
    day 08:00-16:00
    site trench priority 1 takes 15
    site meter priority 1 takes 15
    site sewer priority 2 takes 30 after trench
    site duplex priority 9 takes 45 after meter after sewer mandatory
    site school priority 8 takes 30 after meter mandatory
    site clinic priority 6 takes 30 mandatory
    site plant priority 7 takes 500 mandatory
    to office trench meter sewer duplex school clinic plant
    from office 0 10 10 10 10 10 10 10
    from trench 10 0 10 10 10 10 10 10
    from meter 10 10 0 10 10 10 10 10
    from sewer 10 10 10 0 10 10 10 10
    from duplex 10 10 10 10 0 10 10 10
    from school 10 10 10 10 10 0 10 10
    from clinic 10 10 10 10 10 10 0 10
    from plant 10 10 10 10 10 10 10 0
    """
  expected = """
    The mandatory visits cannot all fit, so there is no itinerary.
    At best, the day holds 1 of 4, leaving out:
      duplex  has to follow trench (skipped), meter (skipped)
      school  skipped
      plant

    """
  expect_result(input, refused(expected), "--skip school --skip meter --skip trench")
}

test "only a site's exact name can be skipped" {
  name = each("Duplex", "office", "lunch", "hot", "")
  expected = bad_input("there's no site called '{name}' to skip")
  input = each(tuesday.utf8_lossy(), tuesday_with_lunch())
  expect_result(input, expected, "{each("", "--skip sewer")} --skip '{name}'")
}

test "a name that only lacks an invisible mark is refused, and spelled out" {
  hint = "'deli' and the site 'deli<U+200E>' differ only by invisible characters"
  expected = bad_input("there's no site called 'deli' to skip: {hint}")
  expect_result(one_site("deli\u{200e}", "priority 1 takes 30"), expected, "--skip deli")
}

// Each is a name's part as it's typed, and as it's spelled out.
const invisible_parts: List<(Text, Text)> = [
  ("", ""),
  ("\u{ad}", "<U+00AD>"),
  ("\u{200b}\u{200b}", "<U+200B><U+200B>"),
  ("\u{200e}", "<U+200E>"),
  ("\u{202e}\u{feff}", "<U+202E><U+FEFF>"),
  ("\u{3164}", "<U+3164>"),
  ("\u{fe0f}", "<U+FE0F>"),
  ("\u{e0001}", "<U+E0001>"),
]

// Returns a name that looks like "café", and how it's spelled out.
fn pasted_name(edit rng: random.Rng) -> (Text, Text) {
  [a, b, c] = List.filled_by(3, _ => invisible_parts[rng.below(invisible_parts.size)])
    else panic("there are three")
  ("{a.0}ca{b.0}fé{c.0}", "{a.1}ca{b.1}fé{c.1}")
}

fn sites_called(names: [Text]) -> Text {
  var text = "day 8:00-16:00\nto office {names.join(" ")}\n"
  for name in names { text.add("site {name} priority 1 takes 5\n") }
  for name in ["office"] + names { text.add("from {name}{" 0".repeat(names.size + 1)}\n") }
  text
}

test "wherever a site is named, the first that looks the same is spelled out" (seed: u64) {
  var rng = random.new(seed)
  [typed, first, second] =
    List.filled_by(3, _ => pasted_name(edit rng)) else panic("there are three")
  if Set.of([typed.0, first.0, second.0]).size < 3 { return }

  input = sites_called(["cafe", first.0, second.0])
  hint = ": '{typed.1}' and the site '{first.1}' differ only by invisible characters\n"
  with_tool(() => {
    for result in [
      run_command("--skip '{typed.0}'", input: input),
      run_command("", input: input + "site mill priority 1 takes 5 after {typed.0}"),
      run_command("", input: input + "to {typed.0}"),
      run_command("", input: input + "from {typed.0} 0"),
    ] {
      expect result.exit_code == 2 and result.stdout == "" and result.stderr.ends_with(hint)
    }

    expect run_command("--skip '{second.0}'", input: input).exit_code == 0
  })
}

test "a name that differs in any other way isn't said to look the same" {
  name = each("Deli", "del", "deli\u{a0}", "deli\u{fffd}x")
  input = sites_called(["deli\u{200e}"])
  expect_result(input, bad_input("there's no site called '{name}' to skip"), "--skip '{name}'")
}

test "a name that isn't UTF-8 looks like no site's" {
  input = sites_called(["\u{fffd}\u{200e}"])
  arguments = "--skip {system.decode_file_name([u8(0xff)])}"
  expect_result(input, bad_input("there's no site called '\u{fffd}' to skip"), arguments)
}

test "a wrong name can't send control characters to the terminal" {
  with_tool(() => {
    result = run_command("--skip '\u{1b}[2J'", input: tuesday)
    expect result.exit_code == 2 and result.stderr.contains("[2J") and not result.stderr.has(0x1b)
  })
}

// The last is one of the characters that stand for an argument's invalid bytes.
test "a site can be skipped whatever it's called" {
  name = each("-annex", "--help", "a,b", "café", "\u{10fe80}")
  with_tool(() => {
    arguments = "--skip {system.decode_file_name(name)}"
    result = run_command(arguments, input: one_site(name, "priority 1 takes 5"))
    expect result.exit_code == 0 and result.stdout.ends_with("  priority 1  skipped\n")
  })
}

test "a skipped site still needs its travel times" {
  expected = bad_input("the travel time from 'office' to 'mill' is missing")
  expect_result("day 8:00-10:00\nsite mill priority 1 takes 5", expected, "--skip mill")
}

test "a window outside the day gets a remark, unless it touches either end" {
  input = """
    day 8:00-16:00
    site school priority 9 takes 30 window 1:00-3:00
    site bakery priority 5 takes 30 window 07:00-08:00
    site diner priority 4 takes 30 window 16:00-17:00
    site bar priority 3 takes 30 window 16:01-17:00 after school
    site club priority 2 takes 30 window 22:00-23:00
    site gym priority 1 takes 30 after school
    site hotel priority 7 takes 60
    to office school bakery diner bar club gym hotel
    from office 0 10 10 10 10 10 10 10
    from school 10 0 10 10 10 10 10 10
    from bakery 10 10 0 10 10 10 10 10
    from diner 10 10 10 0 10 10 10 10
    from bar 10 10 10 10 0 10 10 10
    from club 10 10 10 10 10 0 10 10
    from gym 10 10 10 10 10 10 0 10
    from hotel 10 10 10 10 10 10 10 0
    """
  expected = """
    Visits 1 of 7 sites, for a priority of 7 out of 31.

    Leave the office at 08:00.
      arrive  start  finish  site   priority  window
      08:10   08:10  09:10   hotel         7  any
    Back at the office at 09:20.

    Postponed:
      school  priority 9  window 01:00-03:00 is outside the day
      bakery  priority 5
      diner   priority 4
      bar     priority 3  window 16:01-17:00 is outside the day
      club    priority 2  skipped
      gym     priority 1  has to follow school

    """
  expect_result(input, planned(expected), "--skip club")
}

test "in a refusal, a window outside the day comes before another site's skip" {
  input = """
    day 08:00-16:00
    site sewer priority 2 takes 30
    site school priority 9 takes 30 window 06:00-07:59 after sewer mandatory
    to office sewer school
    from office 0 10 10
    from sewer 10 0 10
    from school 10 10 0
    """
  expected = """
    The mandatory visits cannot all fit, so there is no itinerary.
    At best, the day holds 0 of 1, leaving out:
      school  window 06:00-07:59 is outside the day

    """
  expect_result(input, refused(expected), "--skip sewer")
}

// The name has more bytes than letters, and its column still has to line up.
test "she leaves just in time for her first visit" {
  expected = """
    Visits 1 of 1 site, for a priority of 2 out of 2.

    Leave the office at 08:50.
      arrive  start  finish  site  priority  window
      09:00   09:00  09:30   café         2  09:00-09:15
    Back at the office at 09:40.

    Nothing is postponed.

    """
  expect_result(one_site("café", "priority 2 takes 30 window 9:00-9:15"), planned(expected))
}

test "she takes her first breaks at the office, and still waits at later sites" {
  input = """
    day 08:00-16:00
    break briefing takes 20 window 08:00-09:00
    break lunch takes 30 window 11:30-13:00
    site school priority 9 takes 30 window 13:00-13:30
    site bakery priority 5 takes 30 window 15:00-15:10
    to office school bakery
    from office 0 10 15
    from school 10 0 20
    from bakery 15 20 0
    """
  expected = """
    Visits 2 of 2 sites, for a priority of 14 out of 14.

    Take briefing at the office, 08:00-08:20.
    Take lunch at the office, 11:30-12:00.
    Leave the office at 12:50.
      arrive  start  finish  site    priority  window
      13:00   13:00  13:30   school         9  13:00-13:30
      13:50   15:00  15:30   bakery         5  15:00-15:10
    Back at the office at 15:45.

    Nothing is postponed.

    """
  expect_result(input, planned(expected))
}

test "she leaves just in time for a break that has to be at the site" {
  input = """
    day 08:00-16:00
    break coffee takes 15 window 09:30-10:30
    break lunch takes 30 window 11:30-11:45
    site mill priority 5 takes 60 window 12:10-12:30
    to office mill
    from office 0 20
    from mill 20 0
    """
  expected = """
    Visits 1 of 1 site, for a priority of 5 out of 5.

    Take coffee at the office, 09:30-09:45.
    Leave the office at 11:10.
      arrive  start  finish  site   priority  window
              11:30  12:00   lunch            11:30-11:45  break at mill
      11:30   12:10  13:10   mill          5  12:10-12:30
    Back at the office at 13:30.

    Nothing is postponed.

    """
  expect_result(input, planned(expected))
}

test "a trip past the office is only made if its time is given, as the help says" {
  input = """
    day 08:00-16:00
    site north priority 5 takes 30 mandatory
    site south priority 5 takes 30 mandatory
    to office north south
    from office 0 10 10
    from north 10 0 9999
    from south 10 9999 0
    """
  with_tool(() => {
    expect run_command("", input: input).exit_code == 1
    expect run_command("", input: input.replace("9999", "20")).stdout
      .contains("Back at the office at 09:40.")
    expect run_command("--help").stdout.words().list().join(" ").contains("the quickest way round")
  })
}

// Runs the command on the day's file, and checks every word that it prints.
fn printed_order(day: Day, seed: u64) -> Printed {
  skips = day.sites.filter(site => site.is_skipped).map(site => "--skip '{site.name}'")
  result = run_command(skips.join(" "), input: file_of(day, seed))
  expect result.stderr == ""
  expect result.exit_code is 0 | 1
  if result.exit_code == 1 { return read_refusal(day, result.stdout) }
  read_itinerary(day, result.stdout)
}

test "what's printed is true of the day in the file" (seed: u64, site_count: Place) {
  set_time_limit(120s)
  with_tool(() => {
    for day in [random_day(seed, site_count), extreme_day(seed, min(site_count, 14))] {
      _ = printed_order(as_in_a_file(day, seed), seed)
    }
  })
}

test "no order is better than the one that's printed" (seed: u64) {
  with_tool(() => {
    for drawn in [random_day(seed, 8), ordinary_day(seed, 6), extreme_day(seed, 6)] {
      day = as_in_a_file(drawn, seed)
      routes = model.feasible_routes(day)
      mandatory_count = day.sites.count(site => site.is_mandatory)
      match printed_order(day, seed) {
        :visits(order) => {
          found = routes.first_where(route => route.order == order) else panic("not feasible")
          expect routes.all(route => {
            route.mandatory_count < mandatory_count or route.priority <= found.priority
          })
        }
        :leaves_out(sites) => {
          most = mandatory_count - sites.size
          expect routes.all(route => route.mandatory_count <= most)
          expect routes.any(route => {
            route.mandatory_count == most and sites.all(id => not route.order.has(id))
          })
        }
      }
    }
  })
}

test "skipping sites gives the same order as cutting them out of the file" (seed: u64) {
  set_time_limit(120s)
  with_tool(() => {
    for drawn in [random_day(seed, 8), ordinary_day(seed, 10), extreme_day(seed, 9)] {
      day = as_in_a_file(with_skips(drawn, seed), seed)
      kept = sites_left(day)
      printed = printed_order(day, seed)
      lost = List
        .filled_by(day.sites.size, id => id)
        .filter(id => day.sites[id].is_mandatory and not kept.has(id))
      match printed_order(as_in_a_file(with_only(day, kept), seed), seed) {
        :visits(order) if lost.is_empty() => expect printed == :visits(order.map(id => kept[id]))
        :visits(_) => expect printed == :leaves_out(lost)
        :leaves_out(sites) =>
          expect printed == :leaves_out((lost + sites.map(id => kept[id])).sorted())
      }
    }
  })
}

// A day lists the most rows when all of its visits are mandatory, or none is.
test "every remark is true, and none is missing" (seed: u64) {
  set_time_limit(120s)
  with_tool(() => {
    for drawn in [random_day(seed, 10), extreme_day(seed, 7)] {
      var day = as_in_a_file(with_skips(drawn, seed), seed)
      for is_mandatory in [true, false] {
        for edit site in day.sites { site.is_mandatory = is_mandatory }
        _ = printed_order(day, seed)
      }
    }
  })
}

fn with_only(day: Day, kept: [Int]) -> Day {
  var cut = Day { ..day, sites: [] }
  for at, id in kept {
    prerequisites =
      day.sites[id].prerequisites.map(first => SiteId(kept.find(first) else panic("it's kept")))
    cut.sites.push(Site { ..day.sites[id], prerequisites })
    cut.travel[office][at] = day.travel[office][id]
    cut.travel[at][office] = day.travel[id][office]
    for to, other in kept { cut.travel[at][to] = day.travel[id][other] }
  }

  cut
}

test "a timetable with breaks is one of the model's, word for word" (seed: u64) {
  with_tool(() => {
    for drawn in [random_day(seed, 5), ordinary_day(seed, 3)] {
      var day = as_in_a_file(with_breaks(drawn, seed), seed)
      for edit site in day.sites { site.is_mandatory = false }
      expect printed_order(day, seed) is :visits(_)
    }
  })
}
