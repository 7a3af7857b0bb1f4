// The recurrence on a day that has no breaks, as the search that skips states sees it. A time and a
// stop are packed here as `32 * time + stop`. None of this is compiled.
import ./day { Day, Place, SiteId, max_sites, office }
import ./itinerary { Stop }
import ./packed32 { unreached }
import ./recurrence { homecoming, is_best_below, is_the_answer, trip }
import ./sets { SiteSet, has, without_site }

pub spec fn arrival(day: Day, visited: SiteSet, place: Place) -> Int {
  opaque

  claim 0 <= result <= unreached / 4

  recurrence.arrival(day, visited, 0, place) / 4
}

pub spec fn cell(day: Day, before: SiteSet, next: SiteId) -> Int {
  opaque

  claim result == unreached / 4 or 0 <= result / 32 <= day.hours.closes
  claim result >= 0

  recurrence.cell(day, before, 0, next) / 4
}

spec fn arrival_from(day: Day, visited: SiteSet, last: SiteId, place: Place) -> Int {
  32 * (cell(day, without_site(visited, last), last) / 32 + trip(day, last, place)) + last
}

pub proof fn arrival_is_least(day: Day, visited: SiteSet, place: Place) {
  about arrival(day, visited, place)

  spec least = arrival(day, visited, place)
  claim every last in 0..max_sites {
    if has(visited, last) { least <= arrival_from(day, visited, last, place) }
  }

  claim if visited == 0 {
    least == 32 * (day.hours.opens + trip(day, office, place)) + office
  }

  claim if visited != 0 and least < unreached / 4 {
    has(visited, least % 32) and least == arrival_from(day, visited, least % 32, place)
  }

  recurrence.arrival_is_least(day, visited, 0, place)
}

pub proof fn cell_follows_arrival(day: Day, before: SiteSet, next: SiteId) {
  claim cell(day, before, next) == visit_after(day, before, next, arrival(day, before, next))
}

spec fn visit_after(day: Day, before: SiteSet, next: SiteId, arrives: Int) -> Int {
  recurrence.visit_after(day, before, next, 4 * arrives) / 4
}

pub proof fn back_is_arrival(day: Day, visited: SiteSet) {
  require day.breaks.is_empty()
  claim homecoming(day, visited) == recurrence.arrival(day, visited, 0, office)
  claim recurrence.back_at(day, visited) == arrival(day, visited, office) / 32
}

pub spec fn is_reached(day: Day, visited: SiteSet, place: Place) -> Bool {
  arrival(day, visited, place) / 32 <= day.hours.closes
}

// The sites that the previous stops give.
pub spec fn route(day: Day, visited: SiteSet, place: Place) -> [SiteId] {
  opaque
  recurrence.route(day, visited, recurrence.arrival(day, visited, 0, place)).map(stop => stop.site)
}

pub proof fn step_back(day: Day, visited: SiteSet, place: Place) {
  require visited != 0, is_reached(day, visited, place)

  spec last = arrival(day, visited, place) % 32
  spec before = without_site(visited, last)
  claim has(visited, last) and last < day.sites.size and is_reached(day, before, last)
  claim before < visited and before.count_ones() == visited.count_ones() - 1
  claim sets.with_site(before, last) == visited and not has(before, last)
  claim route(day, visited, place) == route(day, before, last) + [last]

  packed = recurrence.arrival(day, visited, 0, place)
  recurrence.arrival_has_origin(day, visited, 0, place)
  recurrence.step_back(day, visited, packed)
  unfold recurrence.cell(day, before, 0, last)
  (state, arrives) =
    (recurrence.cell(day, before, 0, last), recurrence.arrival(day, before, 0, last))
  recurrence.same_origin(state, arrives)
}

proof fn route_has_no_breaks(day: Day, visited: SiteSet, packed: Int) {
  require recurrence.has_origin(day, visited, packed), packed32.breaks_in(packed) == 0
  decreases visited
  claim every stop in recurrence.route(day, visited, packed) { stop.breaks_before == 0 }

  if visited != 0 {
    last = packed32.place_in(packed)
    before = without_site(visited, last)
    recurrence.step_back(day, visited, packed)
    route_has_no_breaks(day, before, recurrence.cell(day, before, 0, last))
  }
}

pub proof fn best_route_is_the_answer(day: Day, best: SiteSet) {
  require day.breaks.is_empty(), is_best_below(day, best, 1 << day.sites.size)

  spec order = route(day, best, office).map(site => Stop { site })
  claim is_the_answer(day, order)

  back_is_arrival(day, best)
  recurrence.best_route_is_the_answer(day, best)
  route_has_no_breaks(day, best, homecoming(day, best))
}
