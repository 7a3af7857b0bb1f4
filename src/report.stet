// Words a plan for the inspector. Names are only shown through format_table, which makes control
// characters harmless.
import unicode
import ./clock { format_time, format_window }
import ./day { Day, Site, SiteId, all_day }
import ./itinerary { Itinerary, Visit }

pub fn planned(day: Day, best: Itinerary, postponed: [SiteId]) -> Text {
  achieved = best.visits.sum(visit => Int(day.sites[visit.site].priority))
  requested = day.sites.sum(site => Int(site.priority))
  sites = day.sites.size.with_noun("site", "sites")
  summary = "Visits {best.visits.size} of {sites}, for a priority of {achieved} out of {requested}."
  "{summary}\n\n{timetable(day, best)}\n{postponed_list(day, postponed)}"
}

fn timetable(day: Day, best: Itinerary) -> Text {
  if best.visits.is_empty() { return "Stay at the office.\n" }

  var rows: List<List<Text>> = [["arrive", "start", "finish", "site", "priority", "window"]]
  for visit in best.visits { rows.push(visit_row(day.sites[visit.site], visit)) }

  "Leave the office at {format_time(day.hours.opens)}.\n"
    + indented_table(rows, [:left, :left, :left, :left, :right])
    + "Back at the office at {format_time(best.returns)}.\n"
}

fn visit_row(site: Site, visit: Visit) -> List<Text> {
  var row: List<Text> = [
    format_time(visit.arrives),
    format_time(visit.starts),
    format_time(visit.finishes),
    site.name,
    "{site.priority}",
    if site.window == all_day { "any" } else { format_window(site.window) },
  ]
  if site.is_mandatory { row.push("mandatory") }
  row
}

fn postponed_list(day: Day, postponed: [SiteId]) -> Text {
  if postponed.is_empty() { return "Nothing is postponed.\n" }

  var rows = List<List<Text>>()
  for id in postponed {
    site = day.sites[id]
    var row: List<Text> = [site.name, "priority {site.priority}"]
    blockers = site.prerequisites.filter(first => postponed.has(first))
    if not blockers.is_empty() {
      row.push("has to follow {blockers.map(first => day.sites[first].name).join(", ")}")
    }

    rows.push(row)
  }

  "Postponed:\n" + indented_table(rows, [])
}

pub fn overbooked(day: Day, left_out: [SiteId], fits_without_breaks: Bool) -> Text {
  mandatory_count = day.sites.count(site => site.is_mandatory)
  "The mandatory visits cannot all fit, so there is no itinerary.\n"
    + "At best, the day holds {mandatory_count - left_out.size} of {mandatory_count}, leaving out:\n"
    + indented_table(left_out.map(id => [day.sites[id].name]), [])
    + if fits_without_breaks { "They would all fit without the breaks.\n" } else { "" }
}

fn indented_table(rows: [List<Text>], alignments: [unicode.Align]) -> Text {
  unicode.format_table(rows, alignments).lines().map(line => "  {line}\n").join("")
}
