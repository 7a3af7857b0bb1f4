// When the inspector takes her breaks, given which of them fall between two stops.
import ./day { BreakCount, Day, Minutes, TimeOfDay }

// A break as she takes it. A list of them is in the order of the day's breaks, from the first.
pub data Rest { starts: TimeOfDay, finishes: TimeOfDay }

// These are the day's first breaks: whole, in order, in their windows and within her hours.
pub spec fn are_taken(day: Day, rests: [Rest]) -> Bool {
  rests.size <= day.breaks.size and every id, rest in rests {
    wanted = day.breaks[id]
    wanted.window.opens <= rest.starts <= wanted.window.closes
      and rest.finishes == rest.starts + wanted.duration
      and day.hours.opens <= rest.starts
      and rest.finishes <= day.hours.closes
      and every earlier in 0..id { rests[earlier].finishes <= rest.starts }
  }
}

// No break interrupts something that lasts from one of these times to the other.
pub spec fn is_clear(rests: [Rest], from: Int, until: Int) -> Bool {
  every rest in rests { rest.finishes <= from or until <= rest.starts }
}

pub spec fn one_ends_at(rests: [Rest], time: Int) -> Bool {
  any rest in rests { rest.finishes == time }
}

// How many breaks she has had by this time.
pub spec fn taken_by(rests: [Rest], time: Int) -> Int { rests.count(rest => rest.finishes <= time) }

// This is later than any day ends.
pub const too_late = 1 << 13

// When a break ends, if she takes it as soon as she can once she's `free`.
pub spec fn after_break(day: Day, id: Int, free: Int) -> Int {
  wanted = day.breaks.get(id) else return too_late
  starts = max(free, wanted.window.opens)
  finishes = starts + wanted.duration
  if starts <= wanted.window.closes and finishes <= day.hours.closes { finishes } else { too_late }
}

// The same, for all of the breaks from `first` up to `end`.
pub spec fn after_breaks(day: Day, first: Int, end: Int, free: Int) -> Int {
  decreases max(end - first, 0)

  if end <= first {
    free
  } else {
    after_break(day, end - 1, after_breaks(day, first, end - 1, free))
  }
}

// She could take them all if she stayed at the office.
pub spec fn breaks_fit(day: Day) -> Bool {
  after_breaks(day, 0, day.breaks.size, day.hours.opens) <= day.hours.closes
}

// Returns the first break that she couldn't take even if she stayed at the office.
pub fn first_misfit(day: Day) -> Size? {
  claim (result is none) == breaks_fit(day)

  var rests = List<Rest>()
  if take_until(day, day.breaks.size, day.hours.opens, edit rests) is none {
    rests.size
  } else {
    none
  }
}

// When she reaches a stop, and when the breaks that she takes on arriving are over.
pub data Journey { arrives: Int, ends: Int }

// Makes a trip once she's `free`, and takes breaks around it until she has had `count`. As few as
// their windows allow come before the drive. Returns none if they can't all be taken.
pub fn journey(
  day: Day,
  count: BreakCount,
  free: TimeOfDay,
  trip: Minutes,
  edit rests: List<Rest>,
) -> Journey? {
  had = rests.size
  for before_drive in had..count + 1 {
    rests.truncate(had)
    leaves = try take_until(day, before_drive, free, edit rests)
    arrives = leaves + trip
    if take_until(day, count, arrives, edit rests) is some(ends) {
      return Journey { arrives, ends }
    }
  }

  none
}

// Takes breaks in a row until she has had `count`, and returns when she's free again. Stops with
// none at one that doesn't fit.
fn take_until(day: Day, count: BreakCount, free: Int, edit rests: List<Rest>) -> Int? {
  var now = free
  for id in rests.size..count {
    rest = try next_rest(day, id, now)
    now = rest.finishes
    rests.push(rest)
  }

  now
}

fn next_rest(day: Day, id: Int, free: Int) -> Rest? {
  wanted = try day.breaks.get(id)
  starts = max(free, wanted.window.opens)
  if starts > wanted.window.closes or starts + wanted.duration > day.hours.closes { return none }
  Rest { starts, finishes: starts + wanted.duration }
}
