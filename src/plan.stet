// Decides the day. The search proposes an order, and it's used only if the plain rules accept it.
// The claims here are in the spec's own terms, and everything else that's proved leads up to them.
part proofs/plan

import ./breaks
import ./day { Day, Site, SiteId }
import ./itinerary {
  Itinerary, Stop, Visit, includes, is_feasible, is_prompt, is_visited, starts_on_arrival,
}
import ./merit { mandatory_marks, priorities, sites_of }
import ./recurrence { back_at, is_the_answer, sites_of_order }
import ./search
import ./sets { has }

pub type Plan =
  | planned(Itinerary, postponed: List<SiteId>)
  // The mandatory visits can't all fit. These are the fewest that would have to be given up.
  | overbooked(left_out: List<SiteId>, fits_without_breaks: Bool)

spec fn priority_of(day: Day, itinerary: Itinerary) -> Int {
  range_list(0, day.sites.size)
    .sum(id => if is_visited(itinerary.visits, id) { Int(day.sites[id].priority) } else { 0 })
}

// The mandatory visits that an itinerary doesn't make.
spec fn missed_by(day: Day, itinerary: Itinerary) -> [Int] {
  range_list(0, day.sites.size)
    .filter(id => day.sites[id].is_mandatory and not is_visited(itinerary.visits, id))
}

// The parts are compared in order, and more is better.
spec fn worth_of(day: Day, itinerary: Itinerary) -> (Int, Int, Int, Int) {
  (
    -missed_by(day, itinerary).size,
    priority_of(day, itinerary),
    itinerary.visits.size,
    -itinerary.returns,
  )
}

spec fn has_no_better(day: Day, best: Itinerary) -> Bool {
  every rival: Itinerary {
    if is_feasible(day, rival) { worth_of(day, rival) <= worth_of(day, best) }
  }
}

spec fn is_best(day: Day, best: Itinerary) -> Bool {
  is_feasible(day, best) and has_no_better(day, best)
}

spec fn can_be_done(day: Day) -> Bool {
  any itinerary: Itinerary {
    is_feasible(day, itinerary) and missed_by(day, itinerary).is_empty()
  }
}

spec fn without_skips(day: Day) -> Day {
  Day { ..day, sites: day.sites.map(site => Site { ..site, is_skipped: false }) }
}

spec fn avoids_skipped(day: Day, itinerary: Itinerary) -> Bool {
  every id, site in day.sites {
    if site.is_skipped { not is_visited(itinerary.visits, id) }
  }
}

pub fn plan_day(day: Day) -> Plan {
  require breaks.first_misfit(day) is none

  // Every visit starts within its window and follows its prerequisites, and the day ends on time.
  // She gets every break, whole and in its window.
  claim if result is :planned(itinerary, _) { is_feasible(day, itinerary) }

  // No feasible itinerary has a higher total priority, unless it misses a mandatory visit. A tie
  // goes to the most visits, and then to the earliest return.
  claim if result is :planned(itinerary, _) { has_no_better(day, itinerary) }

  // No mandatory visit is dropped silently.
  claim if result is :planned(itinerary, _) {
    every id, site in day.sites {
      if site.is_mandatory { is_visited(itinerary.visits, id) }
    }
  }

  // If it says that the mandatory visits cannot all fit, that's so. It names the fewest to give up,
  // choosing those that leave the best day.
  claim if result is :overbooked(left_out, _) {
    left_out.size > 0
      and any best: Itinerary { is_best(day, best) and missed_by(day, best) == left_out }
  }

  // The breaks are blamed exactly when the day could be done without them.
  claim if result is :overbooked(_, fits) { fits == can_be_done(Day { ..day, breaks: [] }) }

  // The postponed visits are just those that aren't made, each listed once.
  claim if result is :planned(itinerary, postponed) {
    postponed == range_list(0, day.sites.size).filter(id => not is_visited(itinerary.visits, id))
  }

  // She only ever waits for a window to open.
  claim if result is :planned(itinerary, _) { is_prompt(day, itinerary) }

  // She's never sent to her first site just to wait there.
  claim if result is :planned(itinerary, _) {
    starts_on_arrival(itinerary.visits, itinerary.breaks)
  }

  // She's never sent to a site that she skipped.
  claim if result is :planned(itinerary, _) { avoids_skipped(day, itinerary) }

  best = best_itinerary(day)
  left_out = missed(day, best)
  if left_out.is_empty() { return :planned(best, unvisited(day, best.visits)) }
  :overbooked(
    left_out,
    not day.breaks.is_empty() and mandatory_visits_fit(Day { ..day, breaks: [] }),
  )
}

// A skip rules out only the itineraries that visit that site, so she gets the best day that's left.
pub proof fn skips_rule_out_no_more(day: Day, rival: Itinerary) {
  claim is_feasible(day, rival)
    == (is_feasible(without_skips(day), rival) and avoids_skipped(day, rival))
}

fn best_itinerary(day: Day) -> Itinerary {
  claim is_best(day, result) and is_prompt(day, result)
  claim starts_on_arrival(result.visits, result.breaks)

  order = search.best_order(day)
  scheduled = itinerary.schedule(day, order)
  proof recurrence.answer_can_be_kept(day, order)

  // The check below is a second line of defense, which this shows is never needed.
  prove scheduled is not none
  best = scheduled else panic("the search chose an order that isn't feasible")
  proof answer_is_best(day, order, best)
  best
}

fn mandatory_visits_fit(day: Day) -> Bool {
  claim result == can_be_done(day)

  missed(day, best_itinerary(day)).is_empty()
}

fn missed(day: Day, best: Itinerary) -> List<SiteId> {
  claim result == missed_by(day, best)

  postponed = unvisited(day, best.visits)
  proof missed_are_postponed(day, best, postponed, day.sites.size)
  postponed.filter(id => day.sites[id].is_mandatory)
}

fn unvisited(day: Day, visits: [Visit]) -> List<SiteId> {
  claim result == range_list(0, day.sites.size).filter(id => not is_visited(visits, id))

  var sites = List<SiteId>()
  for id in 0..day.sites.size {
    if not includes(visits, id) { sites.push(id) }
  }

  sites
}
