// What makes an itinerary feasible, and the times for a given order of visits. Nothing here uses
// the search's masks or packed times, so it also serves as the check on the search's answer.
part proofs/itinerary

import ./breaks {
  Drive, Journey, Transfer, TakenBreak, are_over, are_taken, drives_first, is_clear, is_held_up,
  one_ends_at, taken_by, too_late,
}
import ./day { BreakCount, Day, Minutes, Place, SiteId, TimeOfDay, office }
import ./timing { breaks_had, can_be_back, finish_of }

// A visit in an order, and how many of the day's breaks have been taken when it starts.
pub data Stop { site: SiteId, breaks_before: BreakCount = 0 }

// She `leaves` the place before it, to drive there.
pub data Visit {
  site: SiteId,
  leaves: TimeOfDay,
  arrives: TimeOfDay,
  starts: TimeOfDay,
  finishes: TimeOfDay,
}

// The inspector is at the office as her hours begin, and gets back to it at `returns`.
pub data Itinerary { visits: List<Visit>, returns: TimeOfDay, breaks: List<TakenBreak> = [] }

pub spec fn is_feasible(day: Day, itinerary: Itinerary) -> Bool {
  visits = itinerary.visits
  (every i in 0..visits.size { can_follow(day, visits[..i], visits[i]) })
    and return_after(day, visits) <= itinerary.returns <= day.hours.closes
    and takes_breaks(day, itinerary)
}

// She gets every break, and none while she's driving or inspecting.
pub spec fn takes_breaks(day: Day, itinerary: Itinerary) -> Bool {
  opaque
  (visits, taken_breaks, back) = (itinerary.visits, itinerary.breaks, itinerary.returns)
  taken_breaks.size == day.breaks.size
    and are_taken(day, taken_breaks)
    and are_undisturbed(day, visits, taken_breaks)
    and is_clear(taken_breaks, back - trip_after(day, visits, office), back)
}

spec fn are_undisturbed(day: Day, visits: [Visit], taken_breaks: [TakenBreak]) -> Bool {
  every i, visit in visits {
    is_clear(taken_breaks, visit.arrives - trip_after(day, visits[..i], visit.site), visit.arrives)
      and is_clear(taken_breaks, visit.starts, visit.finishes)
  }
}

spec fn can_follow(day: Day, earlier: [Visit], visit: Visit) -> Bool {
  if visit.site >= day.sites.size { return false }
  site = day.sites[visit.site]
  arrival_after(day, earlier, visit.site) <= visit.arrives <= visit.starts
    and site.window.opens <= visit.starts <= site.window.closes
    and visit.finishes == visit.starts + site.duration
    and not site.is_skipped
    and not is_visited(earlier, visit.site)
    and every first in site.prerequisites { is_visited(earlier, first) }
}

spec fn arrival_after(day: Day, visits: [Visit], place: Place) -> Int {
  last = visits.last() else return day.hours.opens + day.travel[office][place]
  last.finishes + day.travel[last.site][place]
}

spec fn return_after(day: Day, visits: [Visit]) -> Int {
  if visits.is_empty() { day.hours.opens } else { arrival_after(day, visits, office) }
}

spec fn trip_after(day: Day, visits: [Visit], place: Place) -> Minutes {
  drive_time(day, visits.last()?.site else office, place)
}

pub spec fn drive_time(day: Day, from: Place, to: Place) -> Minutes {
  if from == office and to == office { 0 } else { day.travel[from][to] }
}

pub spec fn is_visited(visits: [Visit], site: Int) -> Bool {
  any visit in visits { visit.site == site }
}

spec fn free_after(day: Day, visits: [Visit]) -> TimeOfDay {
  visits.last()?.finishes else day.hours.opens
}

// Every drive, visit and break starts as its window opens, or as what comes before it ends. The
// first drive may instead end as the window opens for what comes next.
pub spec fn is_prompt(day: Day, itinerary: Itinerary) -> Bool {
  (visits, taken_breaks, back) = (itinerary.visits, itinerary.breaks, itinerary.returns)
  are_visits_prompt(day, visits, taken_breaks)
    and is_drive_prompt(day, visits, taken_breaks, office, back)
    and every id, taken in taken_breaks {
      taken.starts == back or is_break_prompt(day, visits, taken_breaks, id)
    }
}

spec fn are_visits_prompt(day: Day, visits: [Visit], taken_breaks: [TakenBreak]) -> Bool {
  every i, visit in visits {
    (is_drive_prompt(day, visits[..i], taken_breaks, visit.site, visit.arrives)
        or (i == 0 and arrives_as_window_opens(day, visit, taken_breaks)))
      and (visit.starts == visit.arrives
        or visit.starts == day.sites.get(visit.site)?.window.opens
        or one_ends_at(taken_breaks, visit.starts))
  }
}

spec fn arrives_as_window_opens(day: Day, visit: Visit, taken_breaks: [TakenBreak]) -> Bool {
  visit.arrives == visit.starts == day.sites.get(visit.site)?.window.opens
    or breaks.one_opens_at(day, taken_breaks, visit.arrives)
}

spec fn is_drive_prompt(
  day: Day,
  earlier: [Visit],
  taken_breaks: [TakenBreak],
  to: Place,
  arrives: Int,
) -> Bool {
  leaves = arrives - trip_after(day, earlier, to)
  leaves == free_after(day, earlier) or one_ends_at(taken_breaks, leaves)
}

spec fn is_break_prompt(day: Day, visits: [Visit], taken_breaks: [TakenBreak], id: Int) -> Bool {
  starts = taken_breaks.get(id)?.starts else return false
  starts == day.hours.opens
    or is_held_up(day, taken_breaks, id)
    or any visit in visits { starts == visit.arrives or starts == visit.finishes }
}

// When she reaches her first site, its visit or a break starts at once.
pub spec fn starts_on_arrival(visits: [Visit], taken_breaks: [TakenBreak]) -> Bool {
  first = visits.first() else return true
  first.starts == first.arrives or any taken in taken_breaks { taken.starts == first.arrives }
}

// The rules above go by each arrival. This says that the time for leaving agrees with it.
pub spec fn has_leaving_times(day: Day, visits: [Visit]) -> Bool {
  every i, visit in visits {
    visit.leaves == visit.arrives - trip_after(day, visits[..i], visit.site)
  }
}

pub spec fn keeps_order(day: Day, itinerary: Itinerary, order: [Stop]) -> Bool {
  is_feasible(day, itinerary)
    and itinerary.visits.size == order.size
    and every i, visit in itinerary.visits {
      visit.site == order[i].site
        and taken_by(itinerary.breaks, visit.starts) == order[i].breaks_before
    }
}

// Starts each visit as early as it can. She leaves just in time for the first, and drives first
// from then on. Returns none if the order breaks one of the day's rules.
pub fn schedule(day: Day, order: [Stop]) -> Itinerary? {
  claim if result is some(itinerary) {
    is_feasible(day, itinerary)
      and itinerary.visits.map(visit => visit.site) == order.map(stop => stop.site)
  }

  claim if result is some(itinerary) { has_leaving_times(day, itinerary.visits) }
  claim if result is some(itinerary) { is_prompt(day, itinerary) }
  claim if result is some(itinerary) { starts_on_arrival(itinerary.visits, itinerary.breaks) }

  // No feasible order is refused, and none could be back any sooner.
  claim every other: Itinerary {
    if keeps_order(day, other, order) {
      result is some(itinerary) and itinerary.returns <= other.returns
    }
  }

  claim every back: TimeOfDay {
    if can_be_back(day, order, back) { result is some(itinerary) and itinerary.returns <= back }
  }

  prove every other: Itinerary {
    if keeps_order(day, other, order) { can_be_back(day, order, other.returns) }
  } by {
    timing.is_unbeaten(day, other, order)
  }

  spec is_kept = finish_of(day, order) != too_late
  var visits = List<Visit>(), taken_breaks = List<TakenBreak>()
  for at, stop in order {
    invariant visits.size == at and every i in 0..at {
      visits[i].site == order[i].site and can_follow(day, visits[..i], visits[i])
    }

    invariant is_under_way(day, visits, taken_breaks)
      and taken_breaks.size == breaks_had(order[..at])
    invariant if is_kept { free_after(day, visits) == finish_of(day, order[..at]) }

    spec before = taken_breaks
    proof if is_kept { next_is_open(day, order, visits, taken_breaks) }
    journey = try journey_to(day, visits, stop.site, stop.breaks_before, edit taken_breaks)
    visit = try next_visit(day, visits, stop.site, journey)
    proof one_more_visit(day, visits, before, taken_breaks, journey, visit)
    visits.push(visit)
  }

  spec before_home = taken_breaks
  home = try journey_to(day, visits, office, day.breaks.size, edit taken_breaks)
  proof one_more_journey(day, visits, before_home, taken_breaks, office, home)
  if home.arrives > day.hours.closes { return none }
  Itinerary { visits, returns: home.arrives, breaks: taken_breaks }
}

// She has had `count` breaks by the journey's end. She would rather wait at the office than at her
// first site, so that trip is made just in time. On any other, she drives first.
fn journey_to(
  day: Day,
  earlier: [Visit],
  place: Place,
  count: BreakCount,
  edit taken_breaks: List<TakenBreak>,
) -> Journey? {
  spec transfer = transfer_to(day, earlier, old taken_breaks, place, count)
  spec soonest = transfer.soonest_end(day, count)
  proved require is_under_way(day, earlier, taken_breaks)
  claim if result is some(made) { made.is_made(day, transfer, old taken_breaks, taken_breaks) }
  claim if result is some(made) {
    is_journey_prompt(day, earlier, place, transfer, made, taken_breaks)
  }

  claim is_first_trip(earlier, place) or drives_first(day, transfer, result, taken_breaks)
  claim is_first_trip(earlier, place) or if soonest <= day.hours.closes { result?.ends == soonest }
  claim if day.sites.get(place) is some(site) and soonest <= day.hours.closes {
    result is some(made) and soonest <= made.ends <= max(soonest, site.window.opens)
  }

  (from, free) = match earlier.last() {
    some(last) => (Place(last.site), last.finishes)
    none => (Place(office), day.hours.opens)
  }

  stays_in = from == office and place == office
  drive = Drive { from, to: place, minutes: if stays_in { 0 } else { day.travel[from][place] } }
  if from != office or stays_in {
    return breaks.drive_first(day, count, free, drive, edit taken_breaks)
  }

  first_site = try day.sites.get(place)
  breaks.leave_just_in_time(day, count, drive, first_site.window.opens, edit taken_breaks)
}

fn next_visit(day: Day, earlier: [Visit], id: SiteId, journey: Journey) -> Visit? {
  proved require arrival_after(day, earlier, id) <= journey.arrives <= journey.ends
  claim if result is some(visit) { visit.site == id and can_follow(day, earlier, visit) }
  claim if result is some(visit) { ends_journey(day, journey, visit) }
  claim if is_open_after(day, earlier, id, journey.ends) { result is not none }

  site = try day.sites.get(id)
  if site.is_skipped or includes(earlier, id) { return none }
  if not site.prerequisites.all(first => includes(earlier, first)) { return none }

  starts = max(journey.ends, site.window.opens)
  finishes = starts + site.duration
  if starts > site.window.closes or finishes > day.hours.closes { return none }
  Visit { site: id, leaves: journey.leaves, arrives: journey.arrives, starts, finishes }
}

// The order that visits these sites before any break.
pub fn stops_at(sites: [SiteId]) -> List<Stop> { sites.map(site => Stop { site }) }

pub fn includes(visits: [Visit], site: SiteId) -> Bool {
  claim result == is_visited(visits, site)

  visits.any(visit => visit.site == site)
}
