// When the inspector takes her breaks, given which of them fall between two stops.
part proofs/breaks

import ./day { BreakCount, Day, Minutes, Place, TimeOfDay }

// A break as she takes it. A list of them is in the order of the day's breaks, from the first.
pub data TakenBreak { starts: TimeOfDay, finishes: TimeOfDay, spot: Spot }

// Every break is at one end of a drive. A day at the office begins with a drive of no length.
pub type Spot = before_leaving(Place) | on_reaching(Place)

pub data Drive { from: Place, to: Place, minutes: Minutes }

// These are the day's first breaks: whole, in order, in their windows and within her hours.
pub spec fn are_taken(day: Day, taken_breaks: [TakenBreak]) -> Bool {
  taken_breaks.size <= day.breaks.size and every id, taken in taken_breaks {
    wanted = day.breaks[id]
    wanted.window.opens <= taken.starts <= wanted.window.closes
      and taken.finishes == taken.starts + wanted.duration
      and day.hours.opens <= taken.starts
      and taken.finishes <= day.hours.closes
      and every earlier in 0..id { taken_breaks[earlier].finishes <= taken.starts }
  }
}

// No break interrupts something that lasts from one of these times to the other.
pub spec fn is_clear(taken_breaks: [TakenBreak], from: Int, until: Int) -> Bool {
  every taken in taken_breaks { taken.finishes <= from or until <= taken.starts }
}

pub spec fn are_over(taken_breaks: [TakenBreak], time: Int) -> Bool {
  every taken in taken_breaks { taken.finishes <= time }
}

pub spec fn one_ends_at(taken_breaks: [TakenBreak], time: Int) -> Bool {
  any taken in taken_breaks { taken.finishes == time }
}

// It starts as its window opens, or as another break ends.
pub spec fn is_held_up(day: Day, taken_breaks: [TakenBreak], id: Int) -> Bool {
  starts = taken_breaks.get(id)?.starts else return false
  starts == day.breaks.get(id)?.window.opens or one_ends_at(taken_breaks, starts)
}

// How many breaks she has had by this time.
pub spec fn taken_by(taken_breaks: [TakenBreak], time: Int) -> Int {
  taken_breaks.count(taken => taken.finishes <= time)
}

// This is later than any day ends.
pub const too_late = 1 << 13

// When a break ends, if she takes it as soon as she can once she's `free`.
pub spec fn after_break(day: Day, id: Int, free: Int) -> Int {
  wanted = day.breaks.get(id) else return too_late
  starts = max(free, wanted.window.opens)
  finishes = starts + wanted.duration
  if starts <= wanted.window.closes and finishes <= day.hours.closes { finishes } else { too_late }
}

// The same, for all of the breaks from `first` up to `end`.
pub spec fn after_breaks(day: Day, first: Int, end: Int, free: Int) -> Int {
  decreases max(end - first, 0)
  claim result >= min(free, too_late)
  claim if first < end { result == too_late or result <= day.hours.closes }

  if end <= first {
    free
  } else {
    after_break(day, end - 1, after_breaks(day, first, end - 1, free))
  }
}

pub spec fn can_take(day: Day, first: Int, end: Int, free: Int) -> Bool {
  end <= first or after_breaks(day, first, end, free) != too_late
}

// She could take them all if she stayed at the office.
pub spec fn breaks_fit(day: Day) -> Bool {
  after_breaks(day, 0, day.breaks.size, day.hours.opens) <= day.hours.closes
}

// Returns the first break that she couldn't take even if she stayed at the office.
pub fn first_misfit(day: Day) -> Size? {
  claim (result is none) == breaks_fit(day)
  claim if result is some(id) {
    id < day.breaks.size
      and can_take(day, 0, id, day.hours.opens)
      and not can_take(day, 0, id + 1, day.hours.opens)
  }

  for id in 0..day.breaks.size {
    if end_of_breaks(day, 0, id + 1, day.hours.opens) is none { return id }
  }

  none
}

// What has to be done between two stops, once she's `free`: a trip, and the breaks from `had` up to
// `count`. Her only choice is how many she has had when she sets off, which is `before_drive`.
pub spec data Transfer { had: Int, count: Int, free: Int, trip: Minutes }

pub spec fn Transfer.arrives(self, day: Day, before_drive: Int) -> Int {
  after_breaks(day, @had, before_drive, @free) + @trip
}

pub spec fn Transfer.ends(self, day: Day, before_drive: Int) -> Int {
  after_breaks(day, before_drive, @count, @arrives(day, before_drive))
}

pub spec fn Transfer.allows(self, day: Day, before_drive: Int) -> Bool {
  can_take(day, @had, before_drive, @free)
    and can_take(day, before_drive, @count, @arrives(day, before_drive))
}

pub spec fn Transfer.can_keep_to(
  self,
  day: Day,
  before_drive: Int,
  arrives: Int,
  ends: Int,
) -> Bool {
  @had <= before_drive <= @count
    and @arrives(day, before_drive) <= arrives
    and after_breaks(day, before_drive, @count, arrives) <= ends
}

// The soonest that it can end, if she has had at most this many breaks when she sets off.
pub spec fn Transfer.soonest_end(self, day: Day, most: Int) -> Int {
  opaque

  decreases max(most - @had + 1, 0)
  claim result >= min(@free, too_late)
  claim every before_drive in @had..=most { result <= @ends(day, before_drive) }
  claim result == too_late or any before_drive in @had..=most { result == @ends(day, before_drive) }

  if most < @had { too_late } else { min(@soonest_end(day, most - 1), @ends(day, most)) }
}

// When she sets off for a stop, when she reaches it, and when she's ready there after any breaks.
pub data Journey { leaves: Int, arrives: Int, ends: Int }

// It has the transfer's drive, and the breaks that `taken_breaks` adds to `before`.
pub spec fn Journey.is_made(
  self,
  day: Day,
  transfer: Transfer,
  before: [TakenBreak],
  taken_breaks: [TakenBreak],
) -> Bool {
  before.is_prefix_of(taken_breaks)
    and @has_drive(transfer, taken_breaks)
    and @has_breaks(day, transfer, taken_breaks)
    and every id in before.size..taken_breaks.size {
      @starts_break_at_once(day, transfer, taken_breaks, id)
    }
}

spec fn Journey.has_drive(self, transfer: Transfer, taken_breaks: [TakenBreak]) -> Bool {
  @arrives == @leaves + transfer.trip
    and transfer.free <= @leaves <= @arrives <= @ends
    and is_clear(taken_breaks, @leaves, @arrives)
}

spec fn Journey.has_breaks(self, day: Day, transfer: Transfer, taken_breaks: [TakenBreak]) -> Bool {
  taken_breaks.size == transfer.count
    and are_taken(day, taken_breaks)
    and are_over(taken_breaks, @ends)
}

spec fn Journey.starts_break_at_once(
  self,
  day: Day,
  transfer: Transfer,
  taken_breaks: [TakenBreak],
  id: Int,
) -> Bool {
  starts = taken_breaks.get(id)?.starts else return false
  transfer.free <= starts
    and (starts == transfer.free or starts == @arrives or is_held_up(day, taken_breaks, id))
}

// Each break from `first` on says which end of the drive it's at.
pub spec fn Journey.has_spots(self, drive: Drive, first: Int, taken_breaks: [TakenBreak]) -> Bool {
  every id, taken in taken_breaks {
    id < first or match taken.spot {
      :before_leaving(place) => place == drive.from and taken.finishes <= @leaves
      :on_reaching(place) => place == drive.to and @arrives <= taken.starts
    }
  }
}

// She sets off as soon as the breaks before the drive are over.
pub spec fn Journey.leaves_at_once(self, transfer: Transfer, taken_breaks: [TakenBreak]) -> Bool {
  @leaves == transfer.free or one_ends_at(taken_breaks, @leaves)
}

// She's ready as soon as the breaks after the drive are over.
pub spec fn Journey.ends_at_once(self, taken_breaks: [TakenBreak]) -> Bool {
  @ends == @arrives or one_ends_at(taken_breaks, @ends)
}

// No choice that the windows allow has fewer breaks before the drive, or gets her on any sooner.
pub spec fn drives_first(
  day: Day,
  transfer: Transfer,
  journey: Journey?,
  taken_breaks: [TakenBreak],
) -> Bool {
  every before_drive in transfer.had..=transfer.count {
    if transfer.allows(day, before_drive) {
      journey is some(made)
        and made.arrives <= transfer.arrives(day, before_drive)
        and made.ends <= transfer.ends(day, before_drive)
        and every id in max(before_drive, 0)..taken_breaks.size {
          made.arrives <= taken_breaks[id].starts
        }
    }
  }
}

// Makes a trip once she's `free`, and takes breaks around it until she has had `count`. As few as
// their windows allow come before the drive. Returns none if they can't all be taken.
pub fn drive_first(
  day: Day,
  count: BreakCount,
  free: TimeOfDay,
  drive: Drive,
  edit taken_breaks: List<TakenBreak>,
) -> Journey? {
  spec transfer = Transfer { had: old taken_breaks.size, count, free, trip: drive.minutes }
  proved require are_taken(day, taken_breaks)
    and are_over(taken_breaks, free)
    and day.hours.opens <= free
  claim if result is some(made) { made.is_made(day, transfer, old taken_breaks, taken_breaks) }
  claim if result is some(made) { made.has_spots(drive, transfer.had, taken_breaks) }
  claim if result is some(made) { made.leaves_at_once(transfer, taken_breaks) }
  claim if result is some(made) { made.ends_at_once(taken_breaks) }
  claim drives_first(day, transfer, result, taken_breaks)
  claim if result is some(made) { transfer.soonest_end(day, count) <= made.ends }

  had = taken_breaks.size
  for before_drive in had..count + 1 {
    invariant (old taken_breaks).is_prefix_of(taken_breaks)

    // The first choice that works has the fewest breaks before the drive.
    invariant every fewer in had..before_drive { not transfer.allows(day, fewer) }

    taken_breaks.truncate(had)
    leaves = take_until(day, before_drive, free, :before_leaving(drive.from), edit taken_breaks)
      else continue
    arrives = leaves + drive.minutes
    if take_until(day, count, arrives, :on_reaching(drive.to), edit taken_breaks) is some(ends) {
      prove every more in before_drive..=count {
        arrives <= transfer.arrives(day, more) and ends <= transfer.ends(day, more)
      } by {
        // Taking more of them before the drive never gets her on any sooner.
        driving_first_is_no_worse(day, transfer, before_drive, more)
      }

      return Journey { leaves, arrives, ends }
    }
  }

  none
}

// A break starts at this time, just as its window opens.
pub spec fn one_opens_at(day: Day, taken_breaks: [TakenBreak], time: Int) -> Bool {
  any id, taken in taken_breaks {
    taken.starts == time and day.breaks.get(id)?.window.opens == time
  }
}

// Something starts as she arrives, and she only waits for a window. The visit's is from `opens`.
pub spec fn Journey.is_just_in_time(
  self,
  day: Day,
  transfer: Transfer,
  opens: Int,
  taken_breaks: [TakenBreak],
) -> Bool {
  starts_on_arrival = @arrives == @ends or any taken in taken_breaks { taken.starts == @arrives }
  arrives_as_window_opens = @arrives == @ends == opens or one_opens_at(day, taken_breaks, @arrives)
  starts_on_arrival
    and (@leaves_at_once(transfer, taken_breaks) or arrives_as_window_opens)
    and (@ends_at_once(taken_breaks) or @ends == opens)
}

// Makes the day's first trip and takes its first `count` breaks, for a visit whose window is from
// `opens`. She arrives as the next break or the visit starts, and the journey lasts until the
// visit.
pub fn leave_just_in_time(
  day: Day,
  count: BreakCount,
  drive: Drive,
  opens: TimeOfDay,
  edit taken_breaks: List<TakenBreak>,
) -> Journey? {
  spec transfer = Transfer { had: 0, count, free: day.hours.opens, trip: drive.minutes }
  proved require taken_breaks.is_empty()
  claim if result is some(made) { made.is_made(day, transfer, [], taken_breaks) }
  claim if result is some(made) { made.has_spots(drive, 0, taken_breaks) }
  claim if result is some(made) { made.is_just_in_time(day, transfer, opens, taken_breaks) }
  claim if result is some(made) { max(transfer.soonest_end(day, count), opens) <= made.ends }

  // No other choice starts the visit sooner, or as soon with more breaks at the office.
  claim every other in 0..=count {
    if transfer.allows(day, other) {
      starts = max(transfer.ends(day, other), opens)
      result is some(made)
        and made.ends <= starts
        and if made.ends == starts {
          every id in 0..other { taken_breaks[id].finishes <= made.leaves }
        }
    }
  }

  at_office = try breaks_at_office(day, count, drive.minutes, opens)
  free =
    try take_until(day, at_office, day.hours.opens, :before_leaving(drive.from), edit taken_breaks)
  ready =
    try take_until(day, count, free + drive.minutes, :on_reaching(drive.to), edit taken_breaks)
  ends = max(ready, opens)
  arrives: Int = taken_breaks.get(at_office)?.starts else ends
  Journey { leaves: arrives - drive.minutes, arrives, ends }
}

// Returns the most of those breaks that she can take at the office without delaying the visit.
fn breaks_at_office(day: Day, count: BreakCount, trip: Minutes, opens: TimeOfDay) -> BreakCount? {
  spec transfer = Transfer { had: 0, count, free: day.hours.opens, trip }
  claim is_best_start(day, transfer, opens, result, count + 1)

  var best: BreakCount? = none, soonest = 0

  // One more break at the office may not fit when two more do, so this tries every number.
  for at_office in 0..count + 1 {
    // `best` is the answer for the numbers that have been tried.
    invariant is_best_start(day, transfer, opens, best, at_office)
    invariant if best is some(chosen) { soonest == max(transfer.ends(day, chosen), opens) }

    free = end_of_breaks(day, 0, at_office, day.hours.opens) else continue
    ready = end_of_breaks(day, at_office, count, free + trip) else continue
    starts = max(ready, opens)
    if best is none or starts <= soonest { (best, soonest) = (at_office, starts) }
  }

  best
}

// Returns when she'd be free again after the breaks from `first` up to `end`, if they'd all fit.
fn end_of_breaks(day: Day, first: BreakCount, end: BreakCount, free: Int) -> Int? {
  proved require first <= end
  claim (result is not none) == can_take(day, first, end, free)
  claim if result is some(ends) { ends == after_breaks(day, first, end, free) }

  var now = free
  for id in first..end { now = (try times_of_break(day, id, now)).1 }

  now
}

// Takes breaks in a row until she has had `count`, and returns when she's free again. Stops with
// none at one that doesn't fit.
fn take_until(
  day: Day,
  count: BreakCount,
  free: Int,
  spot: Spot,
  edit taken_breaks: List<TakenBreak>,
) -> Int? {
  spec had = old taken_breaks.size
  proved require are_taken(day, taken_breaks)
    and are_over(taken_breaks, free)
    and day.hours.opens <= free
  proved require taken_breaks.size <= count
  claim (old taken_breaks).is_prefix_of(taken_breaks)
    and can_take(day, had, taken_breaks.size, free)
  claim if result is some(ends) {
    taken_breaks.size == count
      and ends == after_breaks(day, had, count, free)
      and adds_run(day, old taken_breaks, taken_breaks, free, ends)
  } else {
    taken_breaks.size < count
      and not can_take(day, had, taken_breaks.size + 1, free)
      and not can_take(day, had, count, free)
  }

  var now = free
  for id in taken_breaks.size..count {
    (starts, finishes) = try times_of_break(day, id, now)
    taken_breaks.push(TakenBreak { starts, finishes, spot })
    now = finishes
  }

  now
}

// Returns when it starts and finishes, if she takes it as soon as she can once she's `free`.
fn times_of_break(day: Day, id: Int, free: Int) -> (TimeOfDay, TimeOfDay)? {
  wanted = try day.breaks.get(id)
  starts = max(free, wanted.window.opens)
  if starts > wanted.window.closes or starts + wanted.duration > day.hours.closes { return none }
  (starts, starts + wanted.duration)
}
