// Why a schedule stays feasible and prompt as each journey and visit is added.
part of itinerary

// These are the first visits of a schedule, and the breaks up to the last of them.
spec fn is_under_way(day: Day, visits: [Visit], taken_breaks: [TakenBreak]) -> Bool {
  free = free_after(day, visits)
  day.hours.opens <= free
    and (every visit in visits { visit.arrives <= visit.finishes <= free })
    and has_leaving_times(day, visits)
    and are_taken(day, taken_breaks)
    and are_over(taken_breaks, free)
    and are_undisturbed(day, visits, taken_breaks)
    and are_visits_prompt(day, visits, taken_breaks)
    and every id in 0..taken_breaks.size { is_break_prompt(day, visits, taken_breaks, id) }
}

spec fn transfer_to(
  day: Day,
  earlier: [Visit],
  taken_breaks: [TakenBreak],
  place: Place,
  count: Int,
) -> Transfer {
  Transfer {
    had: taken_breaks.size,
    count,
    free: free_after(day, earlier),
    trip: trip_after(day, earlier, place),
  }
}

spec fn is_first_trip(earlier: [Visit], place: Place) -> Bool {
  earlier.is_empty() and place != office
}

spec fn is_journey_prompt(
  day: Day,
  earlier: [Visit],
  place: Place,
  transfer: Transfer,
  journey: Journey,
  taken_breaks: [TakenBreak],
) -> Bool {
  if not is_first_trip(earlier, place) {
    return journey.leaves_at_once(transfer, taken_breaks) and journey.ends_at_once(taken_breaks)
  }

  site = day.sites.get(place) else return false
  journey.is_just_in_time(day, transfer, site.window.opens, taken_breaks)
}

// A journey's breaks disturb nothing that came before it.
proof fn one_more_journey(
  day: Day,
  visits: [Visit],
  before: [TakenBreak],
  taken_breaks: [TakenBreak],
  place: Place,
  journey: Journey,
) {
  require is_under_way(day, visits, before)
  require journey.is_made(
    day,
    transfer_to(day, visits, before, place, taken_breaks.size),
    before,
    taken_breaks,
  )
  claim are_undisturbed(day, visits, taken_breaks) and are_visits_prompt(day, visits, taken_breaks)
  claim every id, taken in taken_breaks {
    taken.starts == journey.arrives or is_break_prompt(day, visits, taken_breaks, id)
  }
}

proof fn one_more_visit(
  day: Day,
  visits: [Visit],
  before: [TakenBreak],
  taken_breaks: [TakenBreak],
  journey: Journey,
  visit: Visit,
) {
  spec transfer = transfer_to(day, visits, before, visit.site, taken_breaks.size)

  require is_under_way(day, visits, before), ends_journey(day, journey, visit)
  require journey.is_made(day, transfer, before, taken_breaks)
  require is_journey_prompt(day, visits, visit.site, transfer, journey, taken_breaks)

  claim is_under_way(day, visits + [visit], taken_breaks)
}

spec fn ends_journey(day: Day, journey: Journey, visit: Visit) -> Bool {
  site = day.sites.get(visit.site) else return false
  visit.leaves == journey.leaves
    and visit.arrives == journey.arrives
    and visit.starts == max(journey.ends, site.window.opens)
    and visit.finishes == visit.starts + site.duration
}

// After the earlier visits, she could make this one once she's `free`, though she might have to
// wait.
spec fn is_open_after(day: Day, earlier: [Visit], id: SiteId, free: Int) -> Bool {
  site = day.sites.get(id) else return false
  starts = max(free, site.window.opens)
  starts <= site.window.closes
    and starts + site.duration <= day.hours.closes
    and not site.is_skipped
    and not is_visited(earlier, id)
    and every first in site.prerequisites { is_visited(earlier, first) }
}

proof fn next_is_open(day: Day, order: [Stop], visits: [Visit], taken_breaks: [TakenBreak]) {
  spec at = visits.size

  require at < order.size, finish_of(day, order) != too_late
  require every i in 0..at { visits[i].site == order[i].site }
  require free_after(day, visits) == finish_of(day, order[..at]),
    taken_breaks.size == breaks_had(order[..at])

  spec stop = order[at]
  spec ends = transfer_to(day, visits, taken_breaks, stop.site, stop.breaks_before)
    .soonest_end(day, stop.breaks_before)
  claim is_open_after(day, visits, stop.site, ends)
  claim day.sites.get(stop.site) is some(site)
    and finish_of(day, order[..at + 1]) == max(ends, site.window.opens) + site.duration
}
