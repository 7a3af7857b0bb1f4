// The soonest that she can get through a given order, as a formula. `schedule` claims to keep to
// it, and no itinerary in that order beats it. None of this is compiled.
import ./breaks { Transfer, taken_by, too_late }
import ./day { BreakCount, Day, Place, TimeOfDay, office }
import ./itinerary { Itinerary, Stop, drive_time, keeps_order }
import ./merit { place_after, time_after }

pub spec fn last_place(order: [Stop]) -> Place { order.last()?.site else office }
pub spec fn breaks_had(order: [Stop]) -> BreakCount { order.last()?.breaks_before else 0 }

pub spec fn has_stop(order: [Stop], site: Int) -> Bool {
  any stop in order { stop.site == site }
}

pub spec fn may_follow(day: Day, order: [Stop], id: Int) -> Bool {
  site = day.sites.get(id) else return false
  not site.is_skipped
    and not has_stop(order, id)
    and every first in site.prerequisites { has_stop(order, first) }
}

pub spec fn transfer_after(
  day: Day,
  order: [Stop],
  free: Int,
  place: Place,
  count: Int,
) -> Transfer {
  Transfer { had: breaks_had(order), count, free, trip: drive_time(day, last_place(order), place) }
}

// When its last visit finishes, or `too_late` if it breaks a rule.
pub spec fn finish_of(day: Day, order: [Stop]) -> Int {
  opaque

  claim result == too_late or day.hours.opens <= result <= day.hours.closes

  stop = order.last() else return day.hours.opens
  earlier = order[..order.size - 1]
  free = finish_of(day, earlier)
  if free == too_late or not may_follow(day, earlier, stop.site) { return too_late }

  site = day.sites[stop.site]
  transfer = transfer_after(day, earlier, free, stop.site, stop.breaks_before)
  starts = max(transfer.soonest_end(day, transfer.count), site.window.opens)
  finishes = starts + site.duration
  if starts <= site.window.closes and finishes <= day.hours.closes { finishes } else { too_late }
}

// She can then be at the office by this time, and take the rest of her breaks.
pub spec fn can_be_back(day: Day, order: [Stop], back: Int) -> Bool {
  transfer = transfer_after(day, order, finish_of(day, order), office, day.breaks.size)
  transfer.free != too_late and any before_drive in transfer.had..=transfer.count {
    transfer.arrives(day, before_drive) <= back
      and transfer.ends(day, before_drive) <= day.hours.closes
  }
}

// One way of making the next stop shows that it can be made as soon as that.
pub proof fn one_more_stop(
  day: Day,
  order: [Stop],
  stop: Stop,
  free: TimeOfDay,
  before_drive: Int,
  arrives: Int,
  starts: Int,
) {
  require finish_of(day, order) <= free, may_follow(day, order, stop.site)

  spec site = day.sites[stop.site]
  spec transfer = transfer_after(day, order, free, stop.site, stop.breaks_before)

  require transfer.can_keep_to(day, before_drive, arrives, starts)
  require site.window.opens <= starts <= site.window.closes,
    starts + site.duration <= day.hours.closes

  claim finish_of(day, order + [stop]) <= starts + site.duration

  setting_off_sooner(day, transfer, finish_of(day, order), before_drive, arrives, starts)
}

pub proof fn going_back(day: Day, order: [Stop], free: TimeOfDay, before_drive: Int, back: Int) {
  spec transfer = transfer_after(day, order, free, office, day.breaks.size)

  require finish_of(day, order) <= free,
    transfer.can_keep_to(day, before_drive, back, day.hours.closes)

  claim can_be_back(day, order, back)

  setting_off_sooner(day, transfer, finish_of(day, order), before_drive, back, day.hours.closes)
}

proof fn setting_off_sooner(
  day: Day,
  transfer: Transfer,
  free: Int,
  before_drive: Int,
  arrives: Int,
  ends: Int,
) {
  require free <= transfer.free, transfer.can_keep_to(day, before_drive, arrives, ends)

  spec sooner = Transfer { ..transfer, free }
  claim sooner.arrives(day, before_drive) <= arrives and sooner.ends(day, before_drive) <= ends
}

proof fn keeps_up(day: Day, rival: Itinerary, order: [Stop], count: Int) {
  require keeps_order(day, rival, order), 0 <= count <= order.size
  decreases count

  spec free = time_after(day.hours.opens, rival, count)
  claim finish_of(day, order[..count]) <= free
  claim breaks_had(order[..count]) == taken_by(rival.breaks, free)
  claim last_place(order[..count]) == place_after(rival, count)

  if count > 0 {
    (earlier, visit) = (order[..count - 1], rival.visits[count - 1])
    keeps_up(day, rival, order, count - 1)
    merit.feasible_visit(day, rival, count - 1)
    merit.feasible_journey(day, rival, count - 1)
    one_more_stop(
      day,
      earlier,
      order[count - 1],
      time_after(day.hours.opens, rival, count - 1),
      taken_by(rival.breaks, visit.arrives),
      visit.arrives,
      visit.starts,
    )
  }
}

pub proof fn is_unbeaten(day: Day, rival: Itinerary, order: [Stop]) {
  require keeps_order(day, rival, order)
  claim can_be_back(day, order, rival.returns)

  keeps_up(day, rival, order, order.size)
  merit.feasible_journey(day, rival, order.size)
  going_back(
    day,
    order,
    time_after(day.hours.opens, rival, order.size),
    taken_by(rival.breaks, rival.returns),
    rival.returns,
  )
}
