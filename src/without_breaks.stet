// The recurrence on a day that has no breaks, as the search that skips states sees it. A name that
// ends in 16 is the recurrence's own, repacked as packed16.stet says. None of this is compiled.
import ./day { Day, Place, SiteId, max_sites, office }
import ./itinerary { Stop }
import ./packed16
import ./packed32
import ./recurrence { homecoming, is_best_below, is_the_answer, trip }
import ./sets { SiteSet, has, without_site }

pub spec fn arrival16(day: Day, visited: SiteSet, place: Place) -> Int {
  opaque

  claim 0 <= result <= packed16.unreached()

  packed16.from_packed32(recurrence.arrival(day, visited, 0, place))
}

pub spec fn cell16(day: Day, before: SiteSet, next: SiteId) -> Int {
  opaque

  claim result == packed16.unreached() or 0 <= packed16.time_in(result) <= day.hours.closes
  claim result >= 0

  packed16.from_packed32(recurrence.cell(day, before, 0, next))
}

spec fn arrival_from16(day: Day, visited: SiteSet, last: SiteId, place: Place) -> Int {
  leaves = packed16.time_in(cell16(day, without_site(visited, last), last))
  packed16.of(leaves + trip(day, last, place), last)
}

pub proof fn arrival16_is_least(day: Day, visited: SiteSet, place: Place) {
  about arrival16(day, visited, place)

  spec least = arrival16(day, visited, place)
  claim every last in 0..max_sites {
    if has(visited, last) { least <= arrival_from16(day, visited, last, place) }
  }

  claim if visited == 0 {
    least == packed16.of(day.hours.opens + trip(day, office, place), office)
  }

  claim if visited != 0 and least < packed16.unreached() {
    has(visited, packed16.place_in(least))
      and least == arrival_from16(day, visited, packed16.place_in(least), place)
  }

  recurrence.arrival_is_least(day, visited, 0, place)
}

pub proof fn cell_follows_arrival(day: Day, before: SiteSet, next: SiteId) {
  claim cell16(day, before, next) == visit_after16(day, before, next, arrival16(day, before, next))
}

spec fn visit_after16(day: Day, before: SiteSet, next: SiteId, arrives: Int) -> Int {
  packed16.from_packed32(recurrence.visit_after(day, before, next, packed16.to_packed32(arrives)))
}

pub proof fn back_is_arrival(day: Day, visited: SiteSet) {
  require day.breaks.is_empty()
  claim homecoming(day, visited) == recurrence.arrival(day, visited, 0, office)
  claim recurrence.back_at(day, visited) == packed16.time_in(arrival16(day, visited, office))
}

pub spec fn is_reached(day: Day, visited: SiteSet, place: Place) -> Bool {
  packed16.time_in(arrival16(day, visited, place)) <= day.hours.closes
}

// The sites that the previous stops give.
pub spec fn route(day: Day, visited: SiteSet, place: Place) -> [SiteId] {
  opaque
  recurrence.route(day, visited, recurrence.arrival(day, visited, 0, place)).map(stop => stop.site)
}

pub proof fn step_back(day: Day, visited: SiteSet, place: Place) {
  require visited != 0, is_reached(day, visited, place)

  spec last = packed16.place_in(arrival16(day, visited, place))
  spec before = without_site(visited, last)
  claim has(visited, last) and last < day.sites.size and is_reached(day, before, last)
  claim before < visited and before.count_ones() == visited.count_ones() - 1
  claim sets.with_site(before, last) == visited and not has(before, last)
  claim route(day, visited, place) == route(day, before, last) + [last]

  packed = recurrence.arrival(day, visited, 0, place)
  recurrence.arrival_has_origin(day, visited, 0, place)
  recurrence.step_back(day, visited, packed)
  unfold recurrence.cell(day, before, 0, last)
  (state, arrives) =
    (recurrence.cell(day, before, 0, last), recurrence.arrival(day, before, 0, last))
  recurrence.same_origin(state, arrives)
}

proof fn route_has_no_breaks(day: Day, visited: SiteSet, packed: Int) {
  require recurrence.has_origin(day, visited, packed), packed32.breaks_in(packed) == 0
  decreases visited
  claim every stop in recurrence.route(day, visited, packed) { stop.breaks_before == 0 }

  if visited != 0 {
    last = packed32.place_in(packed)
    before = without_site(visited, last)
    recurrence.step_back(day, visited, packed)
    route_has_no_breaks(day, before, recurrence.cell(day, before, 0, last))
  }
}

pub proof fn best_route_is_the_answer(day: Day, best: SiteSet) {
  require day.breaks.is_empty(), is_best_below(day, best, 1 << day.sites.size)

  spec order = route(day, best, office).map(site => Stop { site })
  claim is_the_answer(day, order)

  back_is_arrival(day, best)
  recurrence.best_route_is_the_answer(day, best)
  route_has_no_breaks(day, best, homecoming(day, best))
}
