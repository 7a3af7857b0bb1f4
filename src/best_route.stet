// The recurrence's route through a set of sites on a day with no breaks, as an itinerary. It's
// feasible, so the limits and the bounds apply to it, and a search that respects them never drops
// it. None of this is compiled.
import ./day { Day, Place, SiteId, max_sites, minutes_per_day, office }
import ./itinerary { Itinerary, Visit, is_feasible, is_visited }
import ./merit { done_by, place_after, place_next, sites_of, time_after }
import ./packed16
import ./recurrence { back_at, is_in_time }
import ./sets { SiteSet, has, with_site, without_site }
import ./without_breaks { arrival16, arrival16_is_least, cell16, is_reached, route, step_back }

pub spec fn order_of(itinerary: Itinerary) -> [SiteId] { itinerary.visits.map(visit => visit.site) }

// After `count` visits, the itinerary has the recurrence's time and stop.
pub spec fn is_on_course(day: Day, itinerary: Itinerary, count: Int) -> Bool {
  opaque

  require 0 <= count <= itinerary.visits.size

  (from, to) = (place_after(itinerary, count), place_next(itinerary, count))
  arrives = time_after(day.hours.opens, itinerary, count) + day.travel[from][to]
  arrival16(day, done_by(itinerary, count), to) == packed16.of(arrives, from)
}

pub spec fn is_quickest(day: Day, sites: SiteSet, itinerary: Itinerary) -> Bool {
  is_feasible(day, itinerary)
    and sites_of(itinerary) == sites
    and itinerary.visits.size == sites.count_ones()
    and itinerary.returns == back_at(day, sites)
    and order_of(itinerary) == route(day, sites, office)
    and every count in 0..=itinerary.visits.size { is_on_course(day, itinerary, count) }
}

pub spec fn itinerary_through(day: Day, sites: SiteSet) -> Itinerary {
  opaque
  count = sites.count_ones()
  Itinerary {
    visits: range_list(0, count).map(i => visit_at(day, rewound(day, sites, count - i))),
    returns: back_at(day, sites).clamp(0, minutes_per_day),
  }
}

// The sites that she has visited and the place that she's going to, this many steps from the end.
spec fn rewound(day: Day, sites: SiteSet, steps: Int) -> (SiteSet, Place) {
  opaque

  decreases max(steps, 0)

  if steps <= 0 { return (sites, office) }
  (visited, place) = rewound(day, sites, steps - 1)
  last = packed16.place_in(arrival16(day, visited, place))
  if has(visited, last) { (without_site(visited, last), last) } else { (0, office) }
}

// The limits here make no difference on a route that's reached. No rule reads `leaves`.
spec fn visit_at(day: Day, point: (SiteSet, Place)) -> Visit {
  opaque
  site = min(point.1, max_sites - 1)
  finishes = min(packed16.time_in(cell16(day, point.0, site)), minutes_per_day)
  duration = day.sites.get(site)?.duration else 0
  arrives = min(packed16.time_in(arrival16(day, point.0, site)), minutes_per_day)
  Visit { site, leaves: 0, arrives, starts: max(finishes - duration, 0), finishes }
}

proof fn rewinding(day: Day, sites: SiteSet, steps: Int) {
  require is_reached(day, sites, office), 0 <= steps <= sites.count_ones()
  decreases steps

  spec point = rewound(day, sites, steps)
  claim is_reached(day, point.0, point.1) and not has(point.0, point.1)
  claim point.0.count_ones() == sites.count_ones() - steps and (point.1 == office) == (steps == 0)

  if steps > 0 {
    rewinding(day, sites, steps - 1)
    step_back(day, rewound(day, sites, steps - 1).0, rewound(day, sites, steps - 1).1)
  }
}

spec fn keeps_rules(day: Day, before: SiteSet, visit: Visit) -> Bool {
  site = day.sites.get(visit.site) else return false
  visit.arrives <= visit.starts
    and site.window.opens <= visit.starts <= site.window.closes
    and visit.finishes == visit.starts + site.duration
    and not site.is_skipped
    and not has(before, visit.site)
    and every first in site.prerequisites { has(before, first) }
}

proof fn one_visit(day: Day, sites: SiteSet, steps: Int) {
  require is_reached(day, sites, office), 1 <= steps <= sites.count_ones()

  spec before = rewound(day, sites, steps)
  spec after = rewound(day, sites, steps - 1)
  spec visit = visit_at(day, before)
  claim visit.site == before.1 and after.0 == with_site(before.0, visit.site)
  claim keeps_rules(day, before.0, visit)
    and visit.arrives == packed16.time_in(arrival16(day, before.0, before.1))
  claim arrival16(day, after.0, after.1)
    == packed16.of(visit.finishes + day.travel[visit.site][after.1], visit.site)
  claim route(day, after.0, after.1) == route(day, before.0, before.1) + [visit.site]

  rewinding(day, sites, steps - 1)
  step_back(day, after.0, after.1)
  arrival16_is_least(day, after.0, after.1)
  without_breaks.cell_follows_arrival(day, before.0, before.1)
}

proof fn so_far(day: Day, sites: SiteSet, count: Int) {
  require sites != 0, is_reached(day, sites, office), 0 <= count <= sites.count_ones()
  decreases count

  spec best = itinerary_through(day, sites)
  spec point = rewound(day, sites, sites.count_ones() - count)
  claim best.visits.size == sites.count_ones()
  claim done_by(best, count) == point.0 and place_next(best, count) == point.1
  claim order_of(best)[..count] == route(day, point.0, point.1)
  claim is_on_course(day, best, count)

  steps = sites.count_ones() - count
  unfold itinerary_through(day, sites)
  rewinding(day, sites, steps)
  if count == 0 {
    prove point.0 == 0
  } else {
    so_far(day, sites, count - 1)
    one_visit(day, sites, steps + 1)
    prove best.visits[count - 1] == visit_at(day, rewound(day, sites, steps + 1))
  }
}

pub proof fn quickest_is_feasible(day: Day, sites: SiteSet) {
  require day.breaks.is_empty(), sites != 0, is_in_time(day, sites)

  spec best = itinerary_through(day, sites)
  claim is_quickest(day, sites, best)

  count = sites.count_ones()
  without_breaks.back_is_arrival(day, sites)
  so_far(day, sites, count)
  unfold rewound(day, sites, 0)
  prove every i in 0..=count { is_on_course(day, best, i) } by { so_far(day, sites, i) }
  prove every i in 0..count {
    visit = best.visits[i]
    keeps_rules(day, done_by(best, i), visit)
      and visit.arrives
        == time_after(day.hours.opens, best, i) + day.travel[place_after(best, i)][visit.site]
  } by {
    so_far(day, sites, i)
    one_visit(day, sites, count - i)
  }

  prove every i in 0..count {
    every site in 0..max_sites {
      is_visited(best.visits[..i], site) == has(done_by(best, i), site)
    }
  }

  prove is_feasible(day, best)
}
