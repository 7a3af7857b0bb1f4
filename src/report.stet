// Words a plan for the inspector. Names are only shown through format_table, which makes control
// characters harmless.
import unicode
import ./breaks { Spot, TakenBreak }
import ./clock { format_time, format_window }
import ./day { WantedBreak, Day, Site, SiteId, Window, all_day, office }
import ./itinerary { Itinerary, Visit }
import ./remarks { Remark }

pub fn planned(day: Day, best: Itinerary, postponed: [SiteId]) -> Text {
  achieved = best.visits.sum(visit => Int(day.sites[visit.site].priority))
  requested = day.sites.sum(site => Int(site.priority))
  sites = day.sites.size.with_noun("site", "sites")
  summary = "Visits {best.visits.size} of {sites}, for a priority of {achieved} out of {requested}."
  "{summary}\n\n{timetable(day, best)}\n{postponed_list(day, postponed)}"
}

fn timetable(day: Day, best: Itinerary) -> Text {
  last_breaks = office_breaks(day, best, :on_reaching(office))
  first = best.visits.first() else return "Stay at the office.\n" + last_breaks

  var rows: List<List<Text>> = [["arrive", "start", "finish", "site", "priority", "window"]]
  for visit in best.visits {
    site = day.sites[visit.site]
    rows.append(break_rows(day, best, :on_reaching(visit.site), site))
    rows.push(visit_row(site, visit))
    rows.append(break_rows(day, best, :before_leaving(visit.site), site))
  }

  office_breaks(day, best, :before_leaving(office))
    + "Leave the office at {format_time(first.leaves)}.\n"
    + indented_table(rows, [:left, :left, :left, :left, :right])
    + "Back at the office at {format_time(best.returns)}.\n"
    + last_breaks
}

fn visit_row(site: Site, visit: Visit) -> List<Text> {
  var row: List<Text> = [
    format_time(visit.arrives),
    format_time(visit.starts),
    format_time(visit.finishes),
    site.name,
    "{site.priority}",
    window_text(site.window),
  ]
  if site.is_mandatory { row.push("mandatory") }
  row
}

fn break_rows(day: Day, best: Itinerary, spot: Spot, site: Site) -> List<List<Text>> {
  var rows = List<List<Text>>()
  for id, taken in best.breaks {
    if taken.spot == spot { rows.push(break_row(day.breaks[id], taken, site)) }
  }

  rows
}

fn break_row(wanted: WantedBreak, taken: TakenBreak, site: Site) -> List<Text> {
  [
    "",
    format_time(taken.starts),
    format_time(taken.finishes),
    wanted.name,
    "",
    window_text(wanted.window),
    "break at {site.name}",
  ]
}

fn window_text(window: Window) -> Text {
  if window == all_day { "any" } else { format_window(window) }
}

fn office_breaks(day: Day, best: Itinerary, spot: Spot) -> Text {
  var lines = List<List<Text>>()
  for id, taken in best.breaks {
    if taken.spot == spot {
      times = "{format_time(taken.starts)}-{format_time(taken.finishes)}"
      lines.push(["Take {day.breaks[id].name} at the office, {times}."])
    }
  }

  unicode.format_table(lines, [])
}

fn postponed_list(day: Day, postponed: [SiteId]) -> Text {
  if postponed.is_empty() { return "Nothing is postponed.\n" }

  rows = postponed.map(id => {
    site = day.sites[id]
    remark = remarks.on_postponed(day, id, postponed)
    with_remark(day, [site.name, "priority {site.priority}"], remark)
  })

  "Postponed:\n" + indented_table(rows, [])
}

pub fn overbooked(day: Day, left_out: [SiteId], fits_without_breaks: Bool) -> Text {
  mandatory_count = day.sites.count(site => site.is_mandatory)
  rows = left_out.map(id => with_remark(day, [day.sites[id].name], remarks.on_left_out(day, id)))
  "The mandatory visits cannot all fit, so there is no itinerary.\n"
    + "At best, the day holds {mandatory_count - left_out.size} of {mandatory_count}, leaving out:\n"
    + indented_table(rows, [])
    + if fits_without_breaks { "They would all fit without the breaks.\n" } else { "" }
}

fn with_remark(day: Day, take row: List<Text>, remark: Remark?) -> List<Text> {
  if remark is some(reason) { row.push(remark_text(day, reason)) }
  row
}

fn remark_text(day: Day, remark: Remark) -> Text {
  match remark {
    :skipped => "skipped"
    :outside_the_day(window) => "window {format_window(window)} is outside the day"
    :follows_postponed(ids) => "has to follow " + ids.map(id => day.sites[id].name).join(", ")
    :follows_skipped(ids) =>
      "has to follow " + ids.map(id => "{day.sites[id].name} (skipped)").join(", ")
  }
}

fn indented_table(rows: [List<Text>], alignments: [unicode.Align]) -> Text {
  unicode.format_table(rows, alignments).lines().map(line => "  {line}\n").join("")
}
