// Writes a day's file in any of the layouts that README.md allows. It calls none of the program's
// functions.
import random
import ./day { WantedBreak, Day, Site, Window, all_day, max_sites, office }

// Some of these are the file's own keywords, or differ only in case.
const names: List<Text> = [
  "day", "site", "to", "from", "priority", "takes", "window", "after", "mandatory", "Office",
  "offices", "mill", "Mill", "mill-2", "café", "学校", "unit#4", "0", "15", "08:00", "any", "a,b",
  "break",
]

// Gives the sites and breaks distinct names, and takes out what a file can't say: a repeated
// prerequisite, and a trip that goes nowhere or to a site that isn't there.
pub fn as_in_a_file(take day: Day, seed: u64) -> Day {
  var rng = random.new(seed)
  chosen = rng.sample(names, day.sites.size + day.breaks.size)
  for id, name in chosen[day.sites.size..] { day.breaks[id].name = name }
  for id, name in chosen[..day.sites.size] {
    day.sites[id].name = name
    day.sites[id].prerequisites = Set.of(day.sites[id].prerequisites).keys()
  }

  places = places_of(day)
  for from in 0..=max_sites {
    for to in 0..=max_sites {
      if from == to or not places.has(from) or not places.has(to) { day.travel[from][to] = 0 }
    }
  }

  day
}

// These are all that Unicode has.
pub const line_ends: List<Text> = [
  "\n",
  "\r\n",
  "\r",
  "\u{b}",
  "\u{c}",
  "\u{85}",
  "\u{2028}",
  "\u{2029}",
]

// A file that was pasted together may have several kinds of line end.
pub fn file_of(day: Day, seed: u64) -> Text {
  var rng = random.new(~seed)
  ends = rng.sample(line_ends, rng.between(1, 3))
  text = lines_of(day, seed).map(line => line + ends[rng.below(ends.size)]).join("")
  if rng.chance(0.5) { text.trim_end() } else { text }
}

pub fn lines_of(day: Day, seed: u64) -> List<Text> {
  var rng = random.new(seed)

  // Only the sites have to stay in order among themselves, and likewise the breaks and the table's
  // lines.
  var groups: List<List<List<Text>>> = [
    [["day", window_text(edit rng, day.hours)]],
    day.sites.map(site => site_words(edit rng, day, site)),
    day.breaks.map(wanted => break_words(edit rng, wanted)),
    table_lines(edit rng, day),
  ]

  var lines = List<Text>()
  while groups.any(group => not group.is_empty()) {
    edit group = groups[rng.below(groups.size)]
    if group.is_empty() { continue }
    if rng.chance(0.1) {
      lines.push(["", "  ", "# site ghost priority 1"][rng.below(3)])
    }

    var line = ""
    if rng.chance(0.2) { line.add(" \t") }
    for word in group.remove(0) { line.add(word + [" ", " ", "   ", "\t"][rng.below(4)]) }
    if rng.chance(0.2) { line.add("#mandatory takes 5") }
    lines.push(line)
  }

  lines
}

fn site_words(edit rng: random.Rng, day: Day, site: Site) -> List<Text> {
  var details: List<List<Text>> = [["priority", "{site.priority}"], ["takes", "{site.duration}"]]
  if site.is_mandatory { details.push(["mandatory"]) }
  if site.window != all_day or rng.chance(0.2) {
    details.push(["window", window_text(edit rng, site.window)])
  }

  rng.shuffle(edit details)
  var at = 0
  for first in site.prerequisites {
    at = rng.between(at, details.size)
    details.insert(at, ["after", name_of(day, first)])
    at += 1
  }

  details.insert(0, ["site", site.name])
  details.flat_map(words => words)
}

fn break_words(edit rng: random.Rng, wanted: WantedBreak) -> List<Text> {
  var details: List<List<Text>> = [
    ["takes", "{wanted.duration}"],
    ["window", window_text(edit rng, wanted.window)],
  ]
  rng.shuffle(edit details)
  details.insert(0, ["break", wanted.name])
  details.flat_map(words => words)
}

// The columns are split into blocks, each of which has its rows in another order.
fn table_lines(edit rng: random.Rng, day: Day) -> List<List<Text>> {
  var columns = places_of(day), rows = places_of(day), lines = List<List<Text>>()
  rng.shuffle(edit columns)
  for block in columns.chunks(rng.between(1, columns.size)) {
    lines.push(["to"] + block.map(to => name_of(day, to)))
    rng.shuffle(edit rows)
    for from in rows {
      if block == [from] and rng.chance(0.5) { continue }
      lines.push(["from", name_of(day, from)] + block.map(to => "{day.travel[from][to]}"))
    }
  }

  lines
}

fn window_text(edit rng: random.Rng, window: Window) -> Text {
  [window.opens, window.closes]
    .map(time => "{(time / 60).zero_pad(rng.between(1, 2))}:{(time % 60).zero_pad(2)}")
    .join("-")
}

fn places_of(day: Day) -> List<Int> { List.filled_by(day.sites.size, id => id) + [office] }

fn name_of(day: Day, place: Int) -> Text {
  if place == office { "office" } else { day.sites[place].name }
}
