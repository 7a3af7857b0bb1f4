// The dynamic program, as a formula that settles every tie. Both searches claim to give its answer,
// which is proved here to beat every itinerary. None of it is compiled.
//
// A time and a stop are packed here as `32 * time + stop`.
import ./day { Day, Place, SiteId, max_sites, minutes_per_day, office }
import ./itinerary { Itinerary, is_feasible }
import ./merit { done_by, place_after, time_after }
import ./sets { has, set_of, without_site }
import ./states { SiteSet, unreached }

pub spec fn is_the_answer(day: Day, order: [SiteId]) -> Bool {
  opaque
  is_best_below(day, set_of(order), 1 << day.sites.size)
    and order == route(day, set_of(order), office)
}

pub spec fn trip(day: Day, from: Place, to: Place) -> Int {
  if from == to { 0 } else { min(day.travel[from][to], minutes_per_day + 1) }
}

// The earliest arrival at a place after visiting just these sites.
pub spec fn arrival(day: Day, visited: SiteSet, place: Place) -> Int {
  opaque

  decreases (visited, max_sites + 1)
  claim 0 <= result <= unreached

  arrival_among(day, visited, place, max_sites)
}

// The same, if the last of them has an id that's less than `end`.
spec fn arrival_among(day: Day, visited: SiteSet, place: Place, end: Int) -> Int {
  require 0 <= end <= max_sites
  decreases (visited, end)
  claim 0 <= result <= unreached

  if end == 0 {
    return if visited == 0 { arrival_from_office(day, place) } else { unreached }
  }

  others = arrival_among(day, visited, place, end - 1)
  if not has(visited, end - 1) { return others }
  proof sets.removing(visited, end - 1)
  finishes = cell(day, without_site(visited, end - 1), end - 1) / 32
  min(others, 32 * (finishes + trip(day, end - 1, place)) + end - 1)
}

pub spec fn arrival_from_office(day: Day, place: Place) -> Int {
  32 * (day.hours.opens + trip(day, office, place)) + office
}

pub spec fn arrival_from(day: Day, visited: SiteSet, last: SiteId, place: Place) -> Int {
  32 * (cell(day, without_site(visited, last), last) / 32 + trip(day, last, place)) + last
}

// The state that's reached by visiting `next` after these sites.
pub spec fn cell(day: Day, before: SiteSet, next: SiteId) -> Int {
  opaque

  decreases (before, max_sites + 2)
  claim result == unreached or 0 <= result / 32 <= day.hours.closes
  claim result >= 0

  visit_after(day, before, next, arrival(day, before, next))
}

pub spec fn visit_after(day: Day, before: SiteSet, next: SiteId, arrives: Int) -> Int {
  site = day.sites.get(next) else return unreached
  starts = max(arrives / 32, site.window.opens)
  finishes = starts + site.duration
  is_ready = every first in site.prerequisites { has(before, first) }
  is_allowed = is_ready and starts <= site.window.closes and finishes <= day.hours.closes
  if is_allowed { 32 * finishes + arrives % 32 } else { unreached }
}

proof fn arrival_is_least_among(day: Day, visited: SiteSet, place: Place, end: Int) {
  require 0 <= end <= max_sites

  spec least = arrival_among(day, visited, place, end)
  claim every last in 0..end {
    if has(visited, last) { least <= arrival_from(day, visited, last, place) }
  }

  claim if visited == 0 { least == arrival_from_office(day, place) }
  claim if visited != 0 and least < unreached {
    has(visited, least % 32) and least == arrival_from(day, visited, least % 32, place)
  }

  if end > 0 { arrival_is_least_among(day, visited, place, end - 1) }
}

pub proof fn arrival_is_least(day: Day, visited: SiteSet, place: Place) {
  about arrival(day, visited, place)

  spec least = arrival(day, visited, place)
  claim every last in 0..max_sites {
    if has(visited, last) { least <= arrival_from(day, visited, last, place) }
  }

  claim if visited == 0 { least == arrival_from_office(day, place) }
  claim if visited != 0 and least < unreached {
    has(visited, least % 32) and least == arrival_from(day, visited, least % 32, place)
  }

  arrival_is_least_among(day, visited, place, max_sites)
}

pub spec fn is_reached(day: Day, visited: SiteSet, place: Place) -> Bool {
  arrival(day, visited, place) / 32 <= day.hours.closes
}

pub spec fn back_at(day: Day, visited: SiteSet) -> Int { arrival(day, visited, office) / 32 }

pub spec fn merit_of_set(day: Day, visited: SiteSet) -> (Int, Int, Int, Int) {
  merit.merit(day, visited, back_at(day, visited))
}

// Of sets that have the same merit, the lowest mask wins.
pub spec fn is_best_below(day: Day, best: SiteSet, end: Int) -> Bool {
  best < 1 << day.sites.size and is_reached(day, best, office) and every other: SiteSet {
    if other < end and is_reached(day, other, office) {
      (merit_of_set(day, other), best) <= (merit_of_set(day, best), other)
    }
  }
}

// The order that the previous stops give.
pub spec fn route(day: Day, visited: SiteSet, place: Place) -> [SiteId] {
  opaque

  decreases visited

  last = arrival(day, visited, place) % 32
  if not has(visited, last) { return [] }
  proof sets.removing(visited, last)
  route(day, without_site(visited, last), last) + [last]
}

pub proof fn step_back(day: Day, visited: SiteSet, place: Place) {
  require visited != 0, is_reached(day, visited, place)

  spec last = arrival(day, visited, place) % 32
  spec before = without_site(visited, last)
  claim has(visited, last) and last < day.sites.size and is_reached(day, before, last)
  claim before < visited and before.count_ones() == visited.count_ones() - 1
  claim before | (1 << last) == visited and visited & ~(1 << last) == before
  claim cell(day, before, last) % 32 == arrival(day, before, last) % 32
  claim route(day, visited, place) == route(day, before, last) + [last]

  sets.removing(visited, last)
}

pub proof fn route_has_its_sites(day: Day, visited: SiteSet, place: Place) {
  require is_reached(day, visited, place), not has(visited, place), visited != 0 or place != office
  decreases visited

  claim set_of(route(day, visited, place)) == visited

  if visited != 0 {
    last = arrival(day, visited, place) % 32
    step_back(day, visited, place)
    route_has_its_sites(day, without_site(visited, last), last)
  }
}

// The table is never behind a feasible itinerary.
proof fn keeps_up(day: Day, rival: Itinerary, count: Int, place: Place) {
  require is_feasible(day, rival), 0 <= count <= rival.visits.size
  decreases count
  claim arrival(day, done_by(rival, count), place) / 32
    <= time_after(day.hours.opens, rival, count) + trip(day, place_after(rival, count), place)

  if count > 0 {
    (before, last) = (done_by(rival, count - 1), rival.visits[count - 1].site)
    merit.feasible_visit(day, rival, count - 1)
    keeps_up(day, rival, count - 1, last)
    sets.adding(before, last)
    prove cell(day, before, last) / 32 <= rival.visits[count - 1].finishes
  }
}

pub proof fn best_route_is_the_answer(day: Day, best: SiteSet) {
  require is_best_below(day, best, 1 << day.sites.size)
  claim is_the_answer(day, route(day, best, office))

  if best != 0 { route_has_its_sites(day, best, office) } else { unfold route(day, best, office) }
}

pub proof fn answer_is_unbeaten(day: Day, order: [SiteId], rival: Itinerary) {
  require is_the_answer(day, order), is_feasible(day, rival)
  claim merit.merit(day, merit.sites_of(rival), rival.returns) <= merit_of_set(day, set_of(order))

  unfold is_the_answer(day, order)
  keeps_up(day, rival, rival.visits.size, office)
  sets.first_sites(merit.sites_of(rival), day.sites.size)
}

pub proof fn there_is_one_answer(day: Day) {
  claim every a: List<SiteId> {
    every b: List<SiteId> {
      if is_the_answer(day, a) and is_the_answer(day, b) { a == b }
    }
  }
}
