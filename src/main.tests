// These tests run the real main on a simulated machine.
import server/scenarios { CommandResult, run_command, write_file }
import ./day { Place, office }
import ./model
import ./samples { extreme_day, ordinary_day, random_day }
import ./written { as_in_a_file, file_of }

const tuesday: [u8] = embed "../examples/tuesday.txt"

const tuesday_plan = """
  Visits 4 of 6 sites, for a priority of 24 out of 34.

  Leave the office at 08:00.
    arrive  start  finish  site    priority  window
    08:15   08:15  09:15   school         8  08:00-09:00  mandatory
    09:30   09:30  10:00   sewer          2  any
    10:05   10:05  10:50   duplex         9  any
    11:05   11:05  11:35   bakery         5  10:30-11:30
  Back at the office at 11:45.

  Postponed:
    hotel      priority 7
    hotel-spa  priority 3  has to follow hotel

  """

fn with_tool(scene: fn()) { scenarios.run(main, autostart: false, scene) }

// A day with one site, which is ten minutes from the office.
fn one_site(name: Str, details: Str) -> Text {
  "day 8:00-10:00\nsite {name} {details}\nto office {name}\nfrom office 0 10\nfrom {name} 10 0\n"
}

test "the day comes from a file or from standard input" with scenarios {
  with_tool(() => {
    write_file("tuesday.txt", tuesday)
    expected = CommandResult { stdout: tuesday_plan }
    expect run_command("tuesday.txt") == expected
    expect run_command("", input: tuesday.utf8_lossy()) == expected
    expect run_command("-", input: tuesday.utf8_lossy()) == expected
  })
}

test "the help has an example that can be planned" with scenarios {
  with_tool(() => {
    help = run_command(each("--help", "-h"))
    expect help.exit_code == 0 and help.stderr == ""
    expect help.stdout.starts_with("usage: best-day [FILE]\n")

    example = help.stdout.lines().filter(line => line.cut(' ').0 is "day" | "site" | "to" | "from")
    expect run_command("", input: example.join("\n")).stdout.starts_with("Visits 2 of 2 sites")
  })
}

test "a wait shows as a start after the arrival" with scenarios {
  expected = """
    Visits 1 of 1 site, for a priority of 2 out of 2.

    Leave the office at 08:00.
      arrive  start  finish  site  priority  window
      08:10   09:00  09:30   café         2  09:00-09:15
    Back at the office at 09:40.

    Nothing is postponed.

    """
  input = one_site("café", "priority 2 takes 30 window 9:00-9:15")
  with_tool(() => {
    expect run_command("", input: input) == CommandResult { stdout: expected }
  })
}

test "if nothing fits, everything is postponed" with scenarios {
  expected = """
    Visits 0 of 1 site, for a priority of 0 out of 2.

    Stay at the office.

    Postponed:
      mill  priority 2

    """
  input = one_site("mill", "priority 2 takes 101")
  with_tool(() => {
    expect run_command("", input: input) == CommandResult { stdout: expected }
  })
}

test "mandatory visits that can't all fit give no itinerary, and exit with 1" with scenarios {
  expected = """
    The mandatory visits cannot all fit, so there is no itinerary.
    At best, the day holds 2 of 3, leaving out:
      hotel

    """
  input = tuesday.utf8_lossy()
    .replace("takes 120", "takes 120 mandatory")
    .replace("takes 45", "takes 45 mandatory")
  with_tool(() => {
    expect run_command("", input: input) == CommandResult { exit_code: 1, stdout: expected }
  })
}

test "a comment doesn't hide the sites below it when lines end in CR" with scenarios {
  input = tuesday.utf8_lossy().replace("13:00", "13:00  # A half day.").replace("\n", "\r")
  with_tool(() => {
    expect run_command("", input: input) == CommandResult { stdout: tuesday_plan }
  })
}

fn refusal(message: Str) -> CommandResult {
  CommandResult { exit_code: 2, stderr: "best-day: {message}\n" }
}

test "bad input exits with 2" with scenarios {
  with_tool(() => {
    write_file("binary", [u8(0xff)])
    expect run_command("binary") == refusal("the input isn't UTF-8 text")
    expect run_command("--unknown").exit_code == 2
    expect run_command("missing") == refusal("\"missing\": no such file or folder")
    expect run_command("", input: "") == refusal("there's no 'day' line")
    expect run_command("", input: one_site("mill", "priority 2"))
      == refusal("line 2: the site needs 'takes MINUTES'")
  })
}

test "a name can't send control characters to the terminal" with scenarios {
  details = each("takes 5", "takes 500", "takes 500 mandatory", "takes 5 after \u{1b}x")
  with_tool(() => {
    result = run_command("", input: one_site("\u{1b}[2J", "priority 1 {details}"))
    printed = result.stdout + result.stderr
    expect printed.size > 0 and not printed.has(0x1b)
  })
}

test "what's printed is true of the day in the file" (seed: u64, site_count: Place) with scenarios {
  set_time_limit(120s)
  with_tool(() => {
    for day in [random_day(seed, site_count), extreme_day(seed, min(site_count, 14))] {
      _ = printed_order(as_in_a_file(day, seed), seed)
    }
  })
}

test "no order is better than the one that's printed" (seed: u64) with scenarios {
  with_tool(() => {
    for drawn in [random_day(seed, 8), ordinary_day(seed, 6), extreme_day(seed, 6)] {
      day = as_in_a_file(drawn, seed)
      routes = model.feasible_routes(day)
      mandatory_count = day.sites.count(site => site.is_mandatory)
      match printed_order(day, seed) {
        :visits(order) => {
          found = routes.first_where(route => route.order == order) else panic("not feasible")
          expect routes.all(route => {
            route.mandatory_count < mandatory_count or route.priority <= found.priority
          })
        }
        :leaves_out(sites) => {
          most = mandatory_count - sites.size
          expect routes.all(route => route.mandatory_count <= most)
          expect routes.any(route => {
            route.mandatory_count == most and sites.all(id => not route.order.has(id))
          })
        }
      }
    }
  })
}

type Printed = visits(List<Int>) | leaves_out(List<Int>)

// Runs the command, and takes only the names from its output. Every other word has to follow from
// those and the day.
fn printed_order(day: Day, seed: u64) -> Printed {
  result = run_command("", input: file_of(day, seed))
  lines = result.stdout.lines().map(line => line.words().list())
  expect result.stderr == ""
  expect result.exit_code is 0 | 1
  if result.exit_code == 1 {
    left_out = lines[2..].map(words => id_of(day, words[0]))
    expect lines.map(words => words.join(" ")) == overbooked_lines(day, left_out)
    return :leaves_out(left_out)
  }

  visit_rows = lines.filter(words => words.size >= 6 and words[1].contains(":"))
  order = visit_rows.map(words => id_of(day, words[3]))
  expect lines.map(words => words.join(" ")) == planned_lines(day, order)
  :visits(order)
}

fn id_of(day: Day, name: Str) -> Int {
  day.sites.find_where(site => site.name == name) else panic("no site is called {name}")
}

fn clock(time: Int) -> Text { "{(time / 60).zero_pad(2)}:{(time % 60).zero_pad(2)}" }

fn overbooked_lines(day: Day, left_out: [Int]) -> List<Text> {
  expect left_out.size > 0 and Set.of(left_out).size == left_out.size
  expect left_out.all(id => day.sites[id].is_mandatory)
  count = day.sites.count(site => site.is_mandatory)
  heading: List<Text> = [
    "The mandatory visits cannot all fit, so there is no itinerary.",
    "At best, the day holds {count - left_out.size} of {count}, leaving out:",
  ]
  heading + left_out.map(id => day.sites[id].name)
}

fn planned_lines(day: Day, order: [Int]) -> List<Text> {
  achieved = order.sum(id => Int(day.sites[id].priority))
  requested = day.sites.sum(site => Int(site.priority))
  sites = if day.sites.size == 1 { "1 site" } else { "{day.sites.size} sites" }
  var lines: List<Text> = [
    "Visits {order.size} of {sites}, for a priority of {achieved} out of {requested}.",
    "",
  ]
  if order.is_empty() {
    lines.push("Stay at the office.")
  } else {
    lines.append(timetable_lines(day, order))
  }

  lines.push("")
  lines.push(if order.size == day.sites.size { "Nothing is postponed." } else { "Postponed:" })
  for id, site in day.sites {
    if order.has(id) { continue }
    expect not site.is_mandatory
    waits_for = site.prerequisites.filter(first => not order.has(first))
    names = waits_for.map(first => day.sites[first].name).join(", ")
    reason = if waits_for.is_empty() { "" } else { " has to follow {names}" }
    lines.push("{site.name} priority {site.priority}{reason}")
  }

  lines
}

fn timetable_lines(day: Day, order: [Int]) -> List<Text> {
  var now: Int = day.hours.opens, place = office
  var lines: List<Text> = [
    "Leave the office at {clock(now)}.",
    "arrive start finish site priority window",
  ]
  for at, id in order {
    site = day.sites[id]
    (opens, closes) = (site.window.opens, site.window.closes)
    arrives = now + day.travel[place][id]
    starts = max(arrives, opens)
    (now, place) = (starts + site.duration, id)
    expect starts <= closes and not order[..at].has(id)
    expect site.prerequisites.all(first => order[..at].has(first))

    times = "{clock(arrives)} {clock(starts)} {clock(now)}"
    window = if closes - opens == 24 * 60 { "any" } else { "{clock(opens)}-{clock(closes)}" }
    mark = if site.is_mandatory { " mandatory" } else { "" }
    lines.push("{times} {site.name} {site.priority} {window}{mark}")
  }

  returns = now + day.travel[place][office]
  expect returns <= day.hours.closes
  lines + ["Back at the office at {clock(returns)}."]
}
