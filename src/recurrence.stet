// The dynamic program, as a formula that settles every tie. Both searches claim to give its answer,
// which is proved here to beat every itinerary. None of it is compiled.
//
// Each time here is packed with the stop that it comes from, as packed32.stet says. `taken` is how
// many breaks she has had so far.
part proofs/recurrence

import ./breaks { after_break, after_breaks, breaks_fit, taken_by, too_late }
import ./day { BreakCount, Day, Place, SiteId, max_sites, minutes_per_day, office }
import ./itinerary { Itinerary, Stop, is_feasible }
import ./merit { done_by, place_after, place_next, time_after }
import ./packed32 { unreached }
import ./sets { SiteSet, has, set_of, with_site, without_site }
import ./timing

pub spec fn is_the_answer(day: Day, order: [Stop]) -> Bool {
  opaque
  sites = sites_of_order(order)
  is_best_below(day, sites, 1 << day.sites.size)
    and order == route(day, sites, homecoming(day, sites))
}

pub spec fn sites_of_order(order: [Stop]) -> SiteSet { set_of(order.map(stop => stop.site)) }

pub spec fn trip(day: Day, from: Place, to: Place) -> Int {
  if from == to { 0 } else { min(day.travel[from][to], minutes_per_day + 1) }
}

// A break changes the time, and not where that came from.
pub spec fn rested(day: Day, id: Int, packed: Int) -> Int {
  min(packed32.retimed(packed, after_break(day, id, packed32.time_in(packed))), unreached)
}

// When she has finished at `last`, with no break since. At the office, that's the day's start.
pub spec fn finish(day: Day, visited: SiteSet, taken: BreakCount, last: Place) -> Int {
  decreases (visited, taken, 0)
  claim result >= 0 and packed32.time_in(result) <= packed32.time_in(unreached)
  claim if result < unreached {
    packed32.place_in(result) == last
      and packed32.breaks_in(result) == taken
      and packed32.time_in(result) <= day.hours.closes
  }

  if last == office and taken == 0 { return packed32.of(day.hours.opens, office, 0) }
  if not has(visited, last) { return unreached }
  proof sets.removing(visited, last)
  packed32.of(packed32.time_in(cell(day, without_site(visited, last), taken, last)), last, taken)
}

// The earliest that she can leave `last`, perhaps after some breaks there.
pub spec fn departure(day: Day, visited: SiteSet, taken: BreakCount, last: Place) -> Int {
  opaque

  decreases (visited, taken, 1)
  claim result >= 0 and packed32.time_in(result) <= packed32.time_in(unreached)
  claim if result < unreached {
    packed32.place_in(result) == last and packed32.time_in(result) <= day.hours.closes
  }

  finished = finish(day, visited, taken, last)
  if taken == 0 { return finished }
  min(rested(day, taken - 1, departure(day, visited, taken - 1, last)), finished)
}

// The earliest arrival at a place after visiting just these sites.
pub spec fn arrival(day: Day, visited: SiteSet, taken: BreakCount, place: Place) -> Int {
  opaque

  decreases (visited, taken, max_sites + 3)
  claim 0 <= result <= unreached

  arrival_among(day, visited, taken, place, max_sites)
}

// The same, if the last of them has an id that's less than `end`.
spec fn arrival_among(
  day: Day,
  visited: SiteSet,
  taken: BreakCount,
  place: Place,
  end: Int,
) -> Int {
  require 0 <= end <= max_sites
  decreases (visited, taken, end + 2)
  claim 0 <= result <= unreached

  last = if end == 0 { office } else { end - 1 }
  others = if end == 0 { unreached } else { arrival_among(day, visited, taken, place, end - 1) }
  if not can_be_last(visited, last) { return others }
  min(others, departure(day, visited, taken, last) + packed32.delay(trip(day, last, place)))
}

pub spec fn can_be_last(visited: SiteSet, last: Int) -> Bool {
  has(visited, last) or (visited == 0 and last == office)
}

pub spec fn arrival_from(
  day: Day,
  visited: SiteSet,
  taken: BreakCount,
  last: Place,
  place: Place,
) -> Int {
  departure(day, visited, taken, last) + packed32.delay(trip(day, last, place))
}

proof fn arrival_is_least_among(
  day: Day,
  visited: SiteSet,
  taken: BreakCount,
  place: Place,
  end: Int,
) {
  require 0 <= end <= max_sites

  spec least = arrival_among(day, visited, taken, place, end)
  claim every last in 0..end {
    if has(visited, last) { least <= arrival_from(day, visited, taken, last, place) }
  }

  claim if visited == 0 {
    least == min(arrival_from(day, visited, taken, office, place), unreached)
  }

  claim if least < unreached {
    can_be_last(visited, packed32.place_in(least))
      and least == arrival_from(day, visited, taken, packed32.place_in(least), place)
  }

  if end > 0 { arrival_is_least_among(day, visited, taken, place, end - 1) }
}

pub proof fn arrival_is_least(day: Day, visited: SiteSet, taken: BreakCount, place: Place) {
  about arrival(day, visited, taken, place)

  spec least = arrival(day, visited, taken, place)
  claim every last in 0..max_sites {
    if has(visited, last) { least <= arrival_from(day, visited, taken, last, place) }
  }

  claim if visited == 0 {
    least == min(arrival_from(day, visited, taken, office, place), unreached)
  }

  claim if least < unreached {
    can_be_last(visited, packed32.place_in(least))
      and least == arrival_from(day, visited, taken, packed32.place_in(least), place)
  }

  arrival_is_least_among(day, visited, taken, place, max_sites)
}

// The earliest that she's ready to start at a place, perhaps after some breaks there.
pub spec fn ready(day: Day, visited: SiteSet, taken: BreakCount, place: Place) -> Int {
  opaque

  decreases (visited, taken, max_sites + 4)
  claim 0 <= result <= unreached

  arrives = arrival(day, visited, taken, place)
  if taken == 0 { return arrives }
  sooner(rested(day, taken - 1, ready(day, visited, taken - 1, place)), arrives)
}

// If their times are the same, it's the first.
pub spec fn sooner(first: Int, second: Int) -> Int {
  if packed32.time_in(first) <= packed32.time_in(second) { first } else { second }
}

// The state that's reached by visiting `next` after these sites.
pub spec fn cell(day: Day, before: SiteSet, taken: BreakCount, next: SiteId) -> Int {
  opaque

  decreases (before, taken, max_sites + 5)
  claim result == unreached or 0 <= packed32.time_in(result) <= day.hours.closes
  claim result >= 0

  visit_after(day, before, next, ready(day, before, taken, next))
}

pub spec fn visit_after(day: Day, before: SiteSet, next: SiteId, free: Int) -> Int {
  site = day.sites.get(next) else return unreached
  starts = max(packed32.time_in(free), site.window.opens)
  finishes = starts + site.duration
  is_ready = not site.is_skipped and every first in site.prerequisites { has(before, first) }
  is_allowed = is_ready and starts <= site.window.closes and finishes <= day.hours.closes
  if is_allowed { packed32.retimed(free, finishes) } else { unreached }
}

// The earliest return to the office that leaves time for the rest of her breaks.
pub spec fn homecoming(day: Day, visited: SiteSet) -> Int {
  homecoming_among(day, visited, day.breaks.size + 1)
}

// The same, if she has had fewer than `end` by then.
pub spec fn homecoming_among(day: Day, visited: SiteSet, end: Int) -> Int {
  opaque

  require 0 <= end <= day.breaks.size + 1
  claim 0 <= result <= unreached

  if end == 0 { return unreached }
  (others, back) = (homecoming_among(day, visited, end - 1), arrival(day, visited, end - 1, office))
  if can_end_day(day, visited, end - 1) { min(others, back) } else { others }
}

pub spec fn can_end_day(day: Day, visited: SiteSet, taken: BreakCount) -> Bool {
  back = packed32.time_in(arrival(day, visited, taken, office))
  after_breaks(day, taken, day.breaks.size, back) < too_late
}

pub spec fn back_at(day: Day, visited: SiteSet) -> Int {
  packed32.time_in(homecoming(day, visited))
}

pub spec fn is_in_time(day: Day, visited: SiteSet) -> Bool {
  back_at(day, visited) <= day.hours.closes
}

pub spec fn merit_of_set(day: Day, visited: SiteSet) -> (Int, Int, Int, Int) {
  merit.merit(day, visited, back_at(day, visited))
}

// Of sets that have the same merit, the lowest mask wins.
pub spec fn is_best_below(day: Day, best: SiteSet, end: Int) -> Bool {
  best < 1 << day.sites.size and is_in_time(day, best) and every other: SiteSet {
    if other < end and is_in_time(day, other) {
      (merit_of_set(day, other), best) <= (merit_of_set(day, best), other)
    }
  }
}

// The order that the previous stops give, going back from the one in `packed`.
pub spec fn route(day: Day, visited: SiteSet, packed: Int) -> [Stop] {
  opaque

  require packed >= 0
  decreases visited

  (last, taken) = (packed32.place_in(packed), packed32.breaks_in(packed))
  if not has(visited, last) { return [] }
  proof sets.removing(visited, last)
  before = without_site(visited, last)
  route(day, before, cell(day, before, taken, last)) + [Stop { site: last, breaks_before: taken }]
}

pub proof fn best_route_is_the_answer(day: Day, best: SiteSet) {
  require is_best_below(day, best, 1 << day.sites.size)
  claim is_the_answer(day, route(day, best, homecoming(day, best)))

  homecoming_has_origin(day, best)
  route_has_its_sites(day, best, homecoming(day, best))
}

pub proof fn answer_can_be_kept(day: Day, order: [Stop]) {
  require is_the_answer(day, order)

  spec sites = sites_of_order(order)
  claim is_in_time(day, sites) and timing.can_be_back(day, order, back_at(day, sites))

  back = homecoming(day, sites)
  homecoming_is_least(day, sites, day.breaks.size + 1)
  homecoming_has_origin(day, sites)
  route_keeps_time(day, sites, back)
  prove every taken in 0..=day.breaks.size {
    if can_end_day(day, sites, taken) and back == arrival(day, sites, taken, office) {
      timing.can_be_back(day, order, packed32.time_in(back))
    }
  } by {
    arrival_has_origin(day, sites, taken, office)
    timing.going_back(day, order, origin_time(day, sites, back), taken, packed32.time_in(back))
  }
}

pub proof fn answer_is_unbeaten(day: Day, order: [Stop], rival: Itinerary) {
  require is_the_answer(day, order), is_feasible(day, rival)
  claim merit.merit(day, merit.sites_of(rival), rival.returns)
    <= merit_of_set(day, sites_of_order(order))

  unfold is_the_answer(day, order)
  keeps_up(day, rival, rival.visits.size)
  merit.feasible_journey(day, rival, rival.visits.size)
  homecoming_is_least(day, merit.sites_of(rival), day.breaks.size + 1)
  taken = taken_by(rival.breaks, rival.returns)
  back = packed32.time_in(arrival(day, merit.sites_of(rival), taken, office))
  breaks.sooner_is_no_worse(day, taken, day.breaks.size, back, rival.returns)
  prove back_at(day, merit.sites_of(rival)) <= rival.returns
  merit.feasible_sites(day, rival, rival.visits.size)
}

pub proof fn there_is_one_answer(day: Day) {
  claim every a: List<Stop> {
    every b: List<Stop> {
      if is_the_answer(day, a) and is_the_answer(day, b) { a == b }
    }
  }
}
