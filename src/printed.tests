// A model of the command's output, with a single space between words. It calls none of the
// program's functions.
import ./day { Day, Site, Window, office }
import ./model

pub type Printed = visits(List<Int>) | leaves_out(List<Int>)

// Takes only the order of the visits from an itinerary. Every other word has to follow from the day
// and one of the model's routes in that order. With no breaks, there's just one.
pub fn read_itinerary(day: Day, output: Str) -> Printed {
  lines = lines_of(output)
  order = lines.filter_map(line => site_visited(day, line))
  expect model.routes_in_order(day, order)
    .any(route => planned_lines(day, model.leaving_in_time(day, route)) == lines)
  :visits(order)
}

// Takes only the names from a refusal. Every other word has to follow from those and the day.
pub fn read_refusal(day: Day, output: Str) -> Printed {
  lines = lines_of(output)
  left_out = lines[2..].map(line => id_of(day, line.cut(' ').0))
  expect lines == overbooked_lines(day, left_out)
  :leaves_out(left_out)
}

fn lines_of(output: Str) -> List<Text> { output.lines().map(line => line.words().list().join(" ")) }

// Only a visit's row has both a start and a priority.
fn site_visited(day: Day, line: Str) -> Int? {
  [_, starts, _, name, priority, ..] = line.words().list() else return none
  if starts.contains(":") and priority.to_int() is not none { id_of(day, name) } else { none }
}

fn id_of(day: Day, name: Str) -> Int {
  day.sites.find_where(site => site.name == name) else panic("no site is called {name}")
}

fn planned_lines(day: Day, route: model.Route) -> List<Text> {
  requested = day.sites.sum(site => Int(site.priority))
  sites = if day.sites.size == 1 { "1 site" } else { "{day.sites.size} sites" }
  summary: List<Text> = [
    "Visits {route.order.size} of {sites}, for a priority of {route.priority} out of {requested}.",
  ]
  summary + [""] + timetable_lines(day, route) + [""] + postponed_lines(day, route.order)
}

fn timetable_lines(day: Day, route: model.Route) -> List<Text> {
  back = route.steps.find_last_where(step => step.activity is :drive)
  var lines = List<Text>(), arrives = 0
  for at, step in route.steps {
    (starts, ends) = (clock(step.starts), clock(step.ends))
    match step.activity {
      :drive if route.order.is_empty() => lines.push("Stay at the office.")
      :drive => {
        arrives = step.ends
        if step.place == office {
          lines.push("Leave the office at {starts}.")
          lines.push("arrive start finish site priority window")
        }

        if back == at { lines.push("Back at the office at {ends}.") }
      }
      :visit => lines.push(visit_line(day.sites[step.place], arrives, step.starts))
      :rest => {
        wanted = day.breaks[step.taken - 1]
        lines.push(match day.sites.get(step.place) {
          some(site) =>
            "{starts} {ends} {wanted.name} {window_words(wanted.window)} break at {site.name}"
          none => "Take {wanted.name} at the office, {starts}-{ends}."
        })
      }
    }
  }

  lines
}

fn visit_line(site: Site, arrives: Int, starts: Int) -> Text {
  times = "{clock(arrives)} {clock(starts)} {clock(starts + site.duration)}"
  mark = if site.is_mandatory { " mandatory" } else { "" }
  "{times} {site.name} {site.priority} {window_words(site.window)}{mark}"
}

fn postponed_lines(day: Day, order: [Int]) -> List<Text> {
  if order.size == day.sites.size { return ["Nothing is postponed."] }

  var lines: List<Text> = ["Postponed:"]
  for id, site in day.sites {
    if order.has(id) { continue }
    expect not site.is_mandatory
    waits_for = site.prerequisites.filter(first => not order.has(first))
    names = waits_for.map(first => day.sites[first].name).join(", ")
    reason = if waits_for.is_empty() { "" } else { " has to follow {names}" }
    remark = own_remark(day, site) else reason
    lines.push("{site.name} priority {site.priority}{remark}")
  }

  lines
}

fn overbooked_lines(day: Day, left_out: [Int]) -> List<Text> {
  expect left_out.size > 0 and Set.of(left_out).size == left_out.size
  expect left_out.all(id => day.sites[id].is_mandatory)
  count = day.sites.count(site => site.is_mandatory)
  heading: List<Text> = [
    "The mandatory visits cannot all fit, so there is no itinerary.",
    "At best, the day holds {count - left_out.size} of {count}, leaving out:",
  ]
  heading + left_out.map(id => day.sites[id].name + refusal_remark(day, id))
}

// A window is outside the day if they have no minute in common.
fn own_remark(day: Day, site: Site) -> Text? {
  if site.is_skipped { return " skipped" }
  if max(site.window.opens, day.hours.opens) <= min(site.window.closes, day.hours.closes) {
    return none
  }

  " window {window_words(site.window)} is outside the day"
}

fn refusal_remark(day: Day, id: Int) -> Text {
  if own_remark(day, day.sites[id]) is some(remark) { return remark }
  var causes = List<Text>()
  for other, site in day.sites {
    if site.is_skipped and is_lost_with(day, id, other) { causes.push("{site.name} (skipped)") }
  }

  if causes.is_empty() { "" } else { " has to follow {causes.join(", ")}" }
}

// Skipping the other site, and nothing else, would rule this one out.
fn is_lost_with(take day: Day, id: Int, other: Int) -> Bool {
  for at in 0..day.sites.size { day.sites[at].is_skipped = at == other }
  not sites_left(day).has(id)
}

// These aren't skipped, and don't have to follow one that is.
pub fn sites_left(day: Day) -> List<Int> {
  var left = List.filled_by(day.sites.size, id => id).filter(id => not day.sites[id].is_skipped)
  for _ in day.sites {
    left = left.filter(id => day.sites[id].prerequisites.all(first => left.has(first)))
  }

  left
}

fn window_words(window: Window) -> Text {
  (opens, closes) = (window.opens, window.closes)
  if closes - opens == 24 * 60 { "any" } else { "{clock(opens)}-{clock(closes)}" }
}

fn clock(time: Int) -> Text { "{(time / 60).zero_pad(2)}:{(time % 60).zero_pad(2)}" }
