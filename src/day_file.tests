import ./samples { extreme_day, random_day, with_random_breaks }
import ./written { as_in_a_file, file_of, line_ends, lines_of }

const sample = """
  # A site can be named before its own line.
  day 8:00-16:30
  site unit#4 takes 20 after café priority 0 mandatory  # The owner has called twice.

  site café priority 7 window 09:00-11:00 takes 45
  to          café office
  from office    1      0
  from unit#4    2      3
  from café      0      4
  to unit#4
  from office 5
  from café 6
  """

test "every part of a day is read" {
  var travel = [[Minutes(0); max_sites + 1]; max_sites + 1]
  travel[office][1] = 1
  travel[0][1] = 2
  travel[0][office] = 3
  travel[1][office] = 4
  travel[office][0] = 5
  travel[1][0] = 6
  expect parse(sample) == Day {
    hours: Window { opens: 480, closes: 990 },
    sites: [
      Site { name: "unit#4", priority: 0, duration: 20, prerequisites: [1], is_mandatory: true },
      Site { name: "café", priority: 7, duration: 45, window: Window { opens: 540, closes: 660 } },
    ],
    travel,
  }
}

test "any day reads back from its file, in any layout" (seed: u64, site_count: Place) {
  odd = random_day(seed, site_count)
  for day in [odd, with_random_breaks(odd, seed), extreme_day(seed, site_count)] {
    expected = as_in_a_file(day, seed)
    expect parse(file_of(expected, seed)) == expected
  }
}

test "a file that has lost a line is refused, or lost nothing" (seed: u64) {
  day = as_in_a_file(extreme_day(seed, 4), seed)
  lines = lines_of(day, seed)
  for lost in 0..lines.size {
    found = parse((lines[..lost] + lines[lost + 1..]).join("\n")) catch _ { continue }
    expect found == day
  }
}

test "no line goes unread, and each has its own number" (seed: u64) {
  lines = lines_of(as_in_a_file(extreme_day(seed, 3), seed), seed)
  for line_end in line_ends {
    for at in 0..=lines.size {
      _ = parse((lines[..at] + ["nonsense"] + lines[at..]).join(line_end)) catch e {
        expect e.line_number == at + 1
        continue
      }

      panic("line {at + 1} wasn't read")
    }
  }
}

test "a file from Windows reads the same" {
  expect parse("\u{feff}" + sample.replace("\n", "\r\n")) == parse(sample)
}

test "a day with no sites needs no travel times" { expect parse("day 8:00-9:00").sites.is_empty() }

// Returns what's wrong with the sample once `part` has been replaced.
fn mistake_with(part: Str, replacement: Str) -> Text {
  _ = parse(sample.replace(part, replacement)) catch e {
    return if e.line_number is some(number) { "{number}: {e.message}" } else { e.message }
  }

  "nothing"
}

test "mistakes in the day's line" {
  expect mistake_with("day 8:00-16:30", "") == "there's no 'day' line"
  expect mistake_with("16:30", "16:30\nday 8:00-9:00") == "3: there's already a 'day' line"
  expect mistake_with("16:30", "4:30")
    == "2: expected two 24-hour times in order, such as 08:00-16:30, but found '8:00-4:30'"
  expect mistake_with("day", "dya").starts_with("2: expected 'day HH:MM-HH:MM', ")
}

test "mistakes in a site's line" {
  expect mistake_with("site café", "site office") == "5: a site can't be called 'office'"
  expect mistake_with("site café", "site unit#4") == "5: there's already a site called 'unit#4'"
  expect mistake_with("after café", "after cafe") == "3: there's no site called 'cafe'"
  expect mistake_with("priority 7", "") == "5: the site needs 'priority NUMBER'"
  expect mistake_with("takes 45", "") == "5: the site needs 'takes MINUTES'"
  expect mistake_with("takes 45", "takes") == "5: 'takes' needs a value"
  expect mistake_with("takes 45", "takes 45 takes 5") == "5: 'takes' is given twice"
  expect mistake_with("mandatory", "mandatroy")
    == "3: expected priority, takes, window, after or mandatory, but found 'mandatroy'"
}

test "a number has to be whole and in range" {
  word = each("-1", "1.5", "4294967296", "99999999999999999999999")
  expect mistake_with("45", word)
    == "5: expected a whole number from 0 to 4294967295, but found '{word}'"
}

test "mistakes in the travel times" {
  expect mistake_with("from café 6", "") == "the travel time from 'café' to 'unit#4' is missing"
  expect mistake_with("café 6", "café 6 7") == "12: expected 1 travel time, but found 2"
  expect mistake_with("café 6", "office 6")
    == "12: the travel time from 'office' to 'unit#4' is given twice"
  expect mistake_with("1      0", "0 1")
    == "7: the travel time from 'office' to 'office' has to be 0"
  expect mistake_with("to   ", "#") == "7: a 'to' line has to come before this one"
}

const lunch = "break lunch takes 30 window 11:30-13:00"

// Returns what's wrong with the sample once these lines have been put in, from line 2 on.
fn mistake_in(lines: [Str]) -> Text { mistake_with("day 8", lines.join("\n") + "\nday 8") }

fn mistake_in_lunch(part: Str, replacement: Str) -> Text {
  mistake_in([lunch.replace(part, replacement)])
}

test "mistakes in a break's line" {
  expect mistake_in([lunch]) == "nothing"
  expect mistake_in(["break"]).starts_with("2: expected 'day HH:MM-HH:MM', 'site NAME ...', 'break")
  expect mistake_in_lunch("takes 30", "") == "2: the break needs 'takes MINUTES'"
  expect mistake_in_lunch("window 11:30-13:00", "") == "2: the break needs 'window HH:MM-HH:MM'"
  expect mistake_in_lunch("11:30-13:00", "") == "2: 'window' needs a value"
  expect mistake_in_lunch("takes 30", "takes 0") == "2: a break takes at least a minute"
  expect mistake_in_lunch("takes", "takes 5 takes") == "2: 'takes' is given twice"
  expect mistake_in_lunch("takes", "window 9:00-9:00 takes") == "2: 'window' is given twice"

  word = each("mandatory", "priority", "after")
  expect mistake_in_lunch("13:00", "13:00 {word}")
    == "2: expected takes or window, but found '{word}'"
}

test "a break has a name of its own, which isn't a place" {
  expect mistake_in_lunch("lunch", "office") == "2: a break can't be called 'office'"
  expect mistake_in_lunch("lunch", "café") == "2: a break and a site can't both be called 'café'"
  expect mistake_in([lunch, lunch]) == "3: there's already a break called 'lunch'"

  line = each("site mill priority 1 takes 1 after lunch", "to lunch", "from lunch 5")
  expect mistake_in([lunch, line]) == "3: there's no site called 'lunch'"
}

test "a fourth break is refused" {
  lines = List.filled_by(4, i => lunch.replace("lunch", "b{i}")).join("\n")
  expect mistake_in([lines]) == "5: a day can have at most 3 breaks"
}

test "the first break that doesn't fit is named" {
  for details in [
    "takes 301 window 11:30-13:00",
    "takes 4294967295 window 8:00-9:00",
    "takes 1 window 7:00-7:59",
  ] {
    expect mistake_in(["break nap {details}"])
      == "2: the break 'nap' doesn't fit in the day, even with no visits"
  }

  expect mistake_in([
    lunch,
    "break tea takes 5 window 9:00-11:59",
    "break nap takes 5 window 9:00-9:00",
  ]) == "3: the break 'tea' doesn't fit in the day after the breaks above it, even with no visits"
}

test "a twenty-first site is refused" {
  sites = List.filled_by(21, i => "site s{i} priority 1 takes 1\n").join("")
  expect parse(sites) fails Mistake {
    line_number: some(21),
    message: "a day can have at most 20 sites",
  }
}

test "a damaged file is read or refused, with no panic" (position: u16, new_byte: u8?) {
  var input = concat([sample, each("", "\n{lunch}")])
  index = Int(position) % input.size
  if new_byte is some(byte) { input[index] = byte } else { input.truncate(index) }
  _ = parse(input.utf8_lossy()) catch _ { return }
}
