// Reads the file that describes a day. README.md has its format.
must only panic explicitly

import unicode
import ./breaks
import ./clock
import ./day {
  WantedBreak, BreakMinutes, Breaks, Day, Minutes, Place, Site, SiteId, Sites, TravelTimes, Window,
  all_day, max_breaks, max_sites, office,
}
import ./lookalikes

// A mistake such as a missing line has no line number.
pub data Mistake { line_number: Int?, message: Text }

// What's wrong with the line that's being read.
type BadLine { message: Text }

// The parts of a day that have been read so far.
type Draft {
  names: List<Str>,
  hours: Window? = none,
  sites: Sites = [],
  breaks: Breaks = [],
  break_lines: List<Int> = [],
  columns: List<Place>? = none,  // These come from the latest `to` line.
  travel: TravelTimes = [[0; max_sites + 1]; max_sites + 1],
  is_given: [[Bool; max_sites + 1]; max_sites + 1] = [[false; max_sites + 1]; max_sites + 1],
}

pub fn parse(text: Str) -> Day {
  claim if succeeds { breaks.breaks_fit(result) }

  contents = text.trim_prefix("\u{feff}").replace("\r\n", "\n")
  lines = unicode.split_where(contents, is_line_end)

  // The names are collected first, so that a line can refer to a site that's further down.
  var draft = Draft { names: [] }, words = List<Str>()
  for index, line in lines {
    if not line.trim_start().starts_with("site") { continue }
    split_words(line, edit words)
    ["site", name, ..] = words else continue
    draft.add_name(name) catch e { fail Mistake { line_number: index + 1, message: e.message } }
  }

  for index, line in lines {
    split_words(line, edit words)
    draft.add_line(index + 1, words) catch e {
      fail Mistake { line_number: index + 1, message: e.message }
    }
  }

  draft.finish()
}

// An editor may start a new line at any of these. A comment that ran past one would hide that line.
fn is_line_end(c: Char) -> Bool {
  c is '\n' | '\r' | '\u{b}' | '\u{c}' | '\u{85}' | '\u{2028}' | '\u{2029}'
}

// Leaves out the comment, which runs from a word that begins with #.
fn split_words(line: Str, edit words: List<Str>) {
  from line

  words.clear()
  for word in line.words() {
    if word.starts_with("#") { break }
    words.push(word)
  }
}

fn Draft.add_name(edit self, name: Str) {
  from name

  if name == "office" { fail BadLine { message: "a site can't be called 'office'" } }
  if @names.has(name) {
    fail BadLine { message: "there's already a site called '{name}'" }
  }

  if @names.size == max_sites {
    fail BadLine { message: "a day can have at most {max_sites} sites" }
  }

  @names.push(name)
}

fn Draft.add_line(edit self, line_number: Int, words: [Str]) {
  match words {
    [] => {}
    ["day", hours] => {
      if @hours is not none { fail BadLine { message: "there's already a 'day' line" } }
      @hours = parse_window(hours)
    }
    ["site", name, ..] => {
      site = @parse_site(name, words[2..])
      if @sites.size == max_sites { panic("the sites were counted with their names") }
      @sites.push(site)
    }
    ["break", name, ..] => {
      if @breaks.size == max_breaks {
        fail BadLine { message: "a day can have at most {max_breaks} breaks" }
      }

      @breaks.push(@parse_break(name, words[2..]))
      @break_lines.push(line_number)
    }
    ["to", _, ..] => @columns = words[1..].map(name => @place(name))
    ["from", name, ..] => @add_trips(@place(name), words[2..])
    else => fail BadLine {
      message: "expected 'day HH:MM-HH:MM', 'site NAME ...', 'break NAME ...', 'to PLACE...' or 'from PLACE MINUTES...'",
    }
  }
}

fn Draft.parse_site(self, name: Str, words: [Str]) -> Site {
  var priority: u32? = none, duration: Minutes? = none, window: Window? = none
  var prerequisites = List<SiteId>(), is_mandatory = false, rest = words
  while rest.first() is some(key) {
    if key == "mandatory" {
      is_mandatory = true
      rest = rest[1..]
      continue
    }

    match rest {
      ["priority", value, ..] => set_once(edit priority, key, parse_number(value))
      ["takes", value, ..] => set_once(edit duration, key, parse_number(value))
      ["window", value, ..] => set_once(edit window, key, parse_window(value))
      ["after", value, ..] => prerequisites.push_unique(@site_id(value))
      ["priority" | "takes" | "window" | "after"] => fail BadLine {
        message: "'{key}' needs a value",
      }
      else => fail BadLine {
        message: "expected priority, takes, window, after or mandatory, but found '{key}'",
      }
    }

    rest = rest[2..]
  }

  Site {
    name,
    priority: priority else fail BadLine { message: "the site needs 'priority NUMBER'" },
    duration: duration else fail BadLine { message: "the site needs 'takes MINUTES'" },
    window: window else all_day,
    prerequisites,
    is_mandatory,
  }
}

fn Draft.parse_break(self, name: Str, words: [Str]) -> WantedBreak {
  if name == "office" { fail BadLine { message: "a break can't be called 'office'" } }
  if @names.has(name) {
    fail BadLine { message: "a break and a site can't both be called '{name}'" }
  }

  if @breaks.any(other => other.name == name) {
    fail BadLine { message: "there's already a break called '{name}'" }
  }

  var duration: Minutes? = none, window: Window? = none
  for pair in words.chunks(2) {
    match pair {
      ["takes", value] => set_once(edit duration, "takes", parse_number(value))
      ["window", value] => set_once(edit window, "window", parse_window(value))
      ["takes" | "window"] => fail BadLine { message: "'{pair[0]}' needs a value" }
      else => fail BadLine { message: "expected takes or window, but found '{pair[0]}'" }
    }
  }

  minutes = duration else fail BadLine { message: "the break needs 'takes MINUTES'" }
  WantedBreak {
    name,
    duration: BreakMinutes.of(minutes)
      else fail BadLine { message: "a break takes at least a minute" },
    window: window else fail BadLine { message: "the break needs 'window HH:MM-HH:MM'" },
  }
}

fn set_once<T>(edit field: T?, key: Str, take value: T) {
  if field is not none { fail BadLine { message: "'{key}' is given twice" } }
  field = value
}

fn Draft.add_trips(edit self, from: Place, words: [Str]) {
  columns = @columns else fail BadLine { message: "a 'to' line has to come before this one" }
  if words.size != columns.size {
    expected = columns.size.with_noun("travel time", "travel times")
    fail BadLine { message: "expected {expected}, but found {words.size}" }
  }

  for i, to in columns {
    minutes = parse_number(words[i])

    // This catches a row that has slipped out of line with its columns.
    if from == to and minutes != 0 {
      fail BadLine { message: "{@trip_name(from, to)} has to be 0" }
    }

    if @is_given[from][to] {
      fail BadLine { message: "{@trip_name(from, to)} is given twice" }
    }

    @travel[from][to] = minutes
    @is_given[from][to] = true
  }
}

fn Draft.finish(take self) -> Day {
  hours = @hours else fail Mistake { line_number: none, message: "there's no 'day' line" }
  var places: List<Place> = [office]
  for id in 0..@sites.size { places.push(id) }

  for from in places {
    for to in places {
      if from != to and not @is_given[from][to] {
        fail Mistake { line_number: none, message: "{@trip_name(from, to)} is missing" }
      }
    }
  }

  day = Day { hours, sites: @sites, travel: @travel, breaks: @breaks }
  id = breaks.first_misfit(day) else return day
  misfit = day.breaks.get(id) else panic("only one of the day's breaks can fail to fit")
  after = if id > 0 { " after the breaks above it" } else { "" }
  fail Mistake {
    line_number: @break_lines.get(id),
    message: "the break '{misfit.name}' doesn't fit in the day{after}, even with no visits",
  }
}

fn Draft.site_id(self, name: Str) -> SiteId {
  position = @names.find(name)
    else fail BadLine { message: "there's no site called '{name}'{lookalikes.hint(name, @names)}" }
  SiteId.of(position) else panic("add_name limits the number of names")
}

fn Draft.place(self, name: Str) -> Place {
  if name == "office" { office } else { @site_id(name) }
}

fn Draft.place_name(self, place: Place) -> Str {
  if place == office { "office" } else { @names.get(place) else panic("every site has a name") }
}

fn Draft.trip_name(self, from: Place, to: Place) -> Text {
  "the travel time from '{@place_name(from)}' to '{@place_name(to)}'"
}

fn parse_number(word: Str) -> u32 {
  if word.to_u64() is some(digits) and u32.of(digits) is some(number) { return number }
  fail BadLine {
    message: "expected a whole number from 0 to {u32.max_value()}, but found '{word}'",
  }
}

fn parse_window(word: Str) -> Window {
  clock.parse_window(word) else fail BadLine {
    message: "expected two 24-hour times in order, such as 08:00-16:30, but found '{word}'",
  }
}
