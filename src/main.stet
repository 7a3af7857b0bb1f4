// best-day [--skip NAME]... [FILE]
//
// Reads a day's requested visits, and prints the best itinerary and the visits that are postponed.
import cli
import io
import system
import ./day { Day, Site }
import ./day_file
import ./lookalikes
import ./plan
import ./report

const exit_success: u8 = 0
const exit_overbooked: u8 = 1
const exit_bad_input: u8 = 2
const exit_output_lost: u8 = 3

// Chooses and orders a day's site visits, for the highest total priority.
//
// FILE, or else standard input, has up to 20 sites in lines like these. Durations and travel times
// are in minutes, and times of day are on the 24-hour clock. A site's window, after and mandatory
// may be left out.
//
// There can also be up to 3 breaks. Each is taken whole, in the order of their lines, and starts
// within its window. The visits are chosen around them, and none interrupts a trip or a visit.
//
//   day 08:00-16:00
//   break lunch takes 30 window 11:30-13:00
//   site school priority 5 takes 45 window 09:00-11:00 mandatory
//   site bakery priority 3 takes 30 after school
//   to          office school bakery
//   from office      0     15     10
//   from school     15      0     20
//   from bakery     10     25      0
//
// A trip is never routed by way of another place, so each travel time has to be for the quickest
// way round. Give 9999 only for a trip with no way at all.
//
// The itinerary leaves the office just in time for the first site, after as many of the breaks
// before that visit as can be taken at the office without delaying it.
//
// A skipped site is postponed, along with any that has to follow it, and the day is planned without
// them. If one of those is mandatory, there is no itinerary. NAME has to be spelled exactly. If it
// differs from a site's name only by invisible characters, the error spells out both.
//
// A site that isn't visited gets a remark if it's skipped, if its window is outside the day, or if
// it has to follow a postponed site. A refusal names the skipped sites that a visit has to follow.
data Options {
  file: cli.FileOrDash?,
  skip: List<cli.AnyText>,  // don't visit this site
}

Options is cli.Cli { file as "FILE", skip as "--skip NAME" }

type BadInput { message: Text }

fn read_day(file: cli.FileOrDash?) -> Day {
  bytes = io.reader_or_stdin(file?.path()).read_all() catch e { fail BadInput { message: "{e}" } }
  text = bytes.utf8() else fail BadInput { message: "the input isn't UTF-8 text" }
  day_file.parse(text) catch e {
    fail BadInput {
      message: if e.line_number is some(number) { "line {number}: {e.message}" } else { e.message },
    }
  }
}

fn skip_sites(take day: Day, names: [List<u8>]) -> Day {
  claim succeeds == every name in names {
    any site in (old day).sites { site.name.bytes == name }
  }

  // Just the sites that are named are skipped, and nothing else changes.
  claim if succeeds {
    result == Day { ..old day, sites: result.sites }
      and result.sites.size == (old day).sites.size
      and every id, site in (old day).sites {
        result.sites[id]
          == Site { ..site, is_skipped: any name in names { site.name.bytes == name } }
      }
  }

  for name in names {
    if not day.sites.any(site => site.name.bytes == name) {
      site_names = day.sites.map(site => site.name[..])
      hint = name.utf8().map(text => lookalikes.hint(text, site_names)) else ""
      fail BadInput { message: "there's no site called '{name.utf8_lossy()}' to skip{hint}" }
    }
  }

  for edit site in day.sites { site.is_skipped = names.any(name => site.name.bytes == name) }
  day
}

fn main() -> u8 {
  options = cli.read<Options>("best-day", prints_help: false) catch e {
    if e.reason is not :help { return cli.report(e) }
    return print(e.help.map(line => "{line}\n").join(""), exit_success)
  }

  names = options.skip.map(name => system.raw_name_bytes(name.text()))
  day = skip_sites(read_day(options.file), names) catch e {
    return io.report(exit_bad_input, "best-day: {system.unquoted_line(e.message)}")
  }

  match plan.plan_day(day) {
    :planned(best, postponed) => print(report.planned(day, best, postponed), exit_success)
    :overbooked(left_out, fits) => print(report.overbooked(day, left_out, fits), exit_overbooked)
  }
}

// Returns `exit_code`, unless the output is lost.
fn print(output: Str, exit_code: u8) -> u8 {
  io.write_stdout(output) catch e {
    return io.report(exit_output_lost, "best-day: the output was lost: {e}")
  }

  exit_code
}
