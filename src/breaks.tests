import ./day { Breaks, office }
import ./samples { break_of, day_of }

const half_an_hour = Drive { from: office, to: 0, minutes: 30 }

fn day_with(take breaks: Breaks) -> Day { Day { ..day_of([]), breaks } }

// She's free at 10:00, with half an hour to drive. Returns her arrival, and each break's start.
fn times_around_trip(take breaks: Breaks) -> (Int, List<Int>)? {
  var taken_breaks = List<TakenBreak>()
  made = try drive_first(day_with(breaks), breaks.size, 600, half_an_hour, edit taken_breaks)
  (made.arrives, taken_breaks.map(taken => Int(taken.starts)))
}

// Her day starts at 08:00, with half an hour to drive. Returns her arrival, and each break's start.
fn times_before_visit(take breaks: Breaks, opens: TimeOfDay) -> (Int, List<Int>)? {
  day = day_with(breaks)
  var taken_breaks = List<TakenBreak>()
  made = try leave_just_in_time(day, day.breaks.size, half_an_hour, opens, edit taken_breaks)
  expect made.ends == opens
  (made.arrives, taken_breaks.map(taken => Int(taken.starts)))
}

test "she drives first if the break can still start in its window's last minute" {
  expect times_around_trip([break_of(20, 600, 630)]) is some((630, [630]))
  expect times_around_trip([break_of(20, 600, 629)]) is some((650, [600]))
}

test "she waits for a break's window, on either side of the drive" {
  expect times_around_trip([break_of(20, 700, 710)]) is some((630, [700]))
  expect times_around_trip([break_of(20, 610, 620)]) is some((660, [610]))
}

test "a later break's window can keep an earlier one before the drive" {
  first = break_of(10, 600, 700)
  expect times_around_trip([first, break_of(10, 600, 640)]) is some((630, [630, 640]))
  expect times_around_trip([first, break_of(10, 600, 639)]) is some((650, [600, 610]))
}

test "the drive can come between two breaks" {
  breaks: Breaks = [break_of(10, 600, 600), break_of(10, 600, 700)]
  expect times_around_trip(breaks) is some((640, [600, 640]))
}

test "a drive that wouldn't fit between two breaks can still come before both" {
  breaks: Breaks = [break_of(10, 660, 660), break_of(10, 670, 670)]
  expect times_around_trip(breaks) is some((630, [660, 670]))
}

test "a break whose window has closed can't be taken" {
  expect times_around_trip([break_of(20, 500, 599)]) is none
}

test "a break has to fit in her hours, after those before it" {
  expect first_misfit(day_with([break_of(480, 0, 480)])) is none
  expect first_misfit(day_with([break_of(1, 0, 479)])) == 0
  expect first_misfit(day_with([break_of(each(481, u32.max_value()), 0, 480)])) == 0

  late = break_of(15, 600, 779)
  expect first_misfit(day_with([break_of(60, 720, 780), late, late])) == 1
}

test "a break is at the office unless that would delay her first visit by a minute" {
  expect times_before_visit([break_of(20, 600, 700)], 650) is some((650, [600]))
  expect times_before_visit([break_of(20, 600, 700)], 649) is some((600, [600]))
}

test "a break stays at the site if the drive wouldn't fit before the next one" {
  breaks: Breaks = [break_of(10, 660, 660), break_of(10, 670, 670)]
  expect times_before_visit(breaks, 709) is some((660, [660, 670]))
  expect times_before_visit(breaks, 710) is some((710, [660, 670]))
}

test "a break at her first site waits for the drive there" {
  breaks: Breaks = [break_of(10, 480, 700), break_of(10, 510, 700)]
  expect times_before_visit(breaks, 530) is some((520, [480, 520]))
}
