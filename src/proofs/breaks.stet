// Why a journey's breaks are in order, and why driving first never makes her later.
part of breaks

// `after` adds breaks in a row to `before`, between these times and with no needless wait.
spec fn adds_run(
  day: Day,
  before: [TakenBreak],
  after: [TakenBreak],
  from: Int,
  until: Int,
) -> Bool {
  before.is_prefix_of(after)
    and are_taken(day, after)
    and are_over(after, until)
    and from <= until
    and (until == from or one_ends_at(after, until))
    and every id in before.size..after.size {
      from <= after[id].starts and (after[id].starts == from or is_held_up(day, after, id))
    }
}

// Of the numbers of breaks at the office that are less than `end`, `best` is the highest that
// starts the first visit soonest.
spec fn is_best_start(
  day: Day,
  transfer: Transfer,
  opens: Int,
  best: BreakCount?,
  end: Int,
) -> Bool {
  chosen = best else return every other in 0..end { not transfer.allows(day, other) }
  soonest = max(transfer.ends(day, chosen), opens)
  chosen < end and transfer.allows(day, chosen) and every other in 0..end {
    if transfer.allows(day, other) {
      (soonest, other) <= (max(transfer.ends(day, other), opens), chosen)
    }
  }
}

pub proof fn sooner_is_no_worse(day: Day, first: Int, end: Int, sooner: Int, later: Int) {
  require sooner <= later
  decreases max(end - first, 0)
  claim after_breaks(day, first, end, sooner) <= after_breaks(day, first, end, later)

  if end > first { sooner_is_no_worse(day, first, end - 1, sooner, later) }
}

proof fn in_two_runs(day: Day, first: Int, middle: Int, end: Int, free: Int) {
  require first <= middle <= end
  decreases end - middle
  claim after_breaks(day, first, end, free)
    == after_breaks(day, middle, end, after_breaks(day, first, middle, free))

  if end > middle { in_two_runs(day, first, middle, end - 1, free) }
}

// Breaks that can be put off at all are delayed by no more than that.
proof fn putting_off(day: Day, first: Int, end: Int, free: Int, delay: Int) {
  require delay >= 0, can_take(day, first, end, free + delay)
  decreases max(end - first, 0)
  claim after_breaks(day, first, end, free + delay) <= after_breaks(day, first, end, free) + delay

  if end > first { putting_off(day, first, end - 1, free, delay) }
}

proof fn driving_first_is_no_worse(day: Day, transfer: Transfer, fewer: Int, more: Int) {
  require transfer.had <= fewer <= more <= transfer.count,
    transfer.allows(day, fewer),
    transfer.free < too_late
  claim transfer.arrives(day, fewer) <= transfer.arrives(day, more)
  claim transfer.ends(day, fewer) <= transfer.ends(day, more)

  // The breaks that move to after the drive end at most a trip later, which is no later than she
  // would otherwise have arrived.
  leaves = after_breaks(day, transfer.had, fewer, transfer.free)
  rested = after_breaks(day, fewer, more, leaves + transfer.trip)
  in_two_runs(day, transfer.had, fewer, more, transfer.free)
  in_two_runs(day, fewer, more, transfer.count, leaves + transfer.trip)
  putting_off(day, fewer, more, leaves, transfer.trip)
  sooner_is_no_worse(day, more, transfer.count, rested, transfer.arrives(day, more))
}

// The breaks that are over by some time are the first ones.
pub proof fn first_are_taken(day: Day, taken_breaks: [TakenBreak], time: Int) {
  require are_taken(day, taken_breaks)
  decreases taken_breaks.size
  claim 0 <= taken_by(taken_breaks, time) <= taken_breaks.size
  claim every id, taken in taken_breaks {
    (id < taken_by(taken_breaks, time)) == (taken.finishes <= time)
  }

  if taken_breaks.size > 0 {
    first_are_taken(day, taken_breaks[..taken_breaks.size - 1], time)
  }
}

// However she times her breaks, taking each as soon as she can gets them over no later.
pub proof fn breaks_between(day: Day, taken_breaks: [TakenBreak], from: Int, until: Int) {
  require are_taken(day, taken_breaks), is_clear(taken_breaks, from, from), from <= until

  spec first = taken_by(taken_breaks, from)
  spec end = taken_by(taken_breaks, until)
  claim 0 <= first <= end <= taken_breaks.size and after_breaks(day, first, end, from) <= until

  first_are_taken(day, taken_breaks, from)
  first_are_taken(day, taken_breaks, until)
}

pub proof fn none_between(day: Day, taken_breaks: [TakenBreak], from: Int, until: Int) {
  require are_taken(day, taken_breaks), is_clear(taken_breaks, from, until), from <= until
  claim taken_by(taken_breaks, from) == taken_by(taken_breaks, until)
    and is_clear(taken_breaks, until, until)
}
