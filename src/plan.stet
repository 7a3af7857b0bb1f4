// Decides the day. The search proposes an order, and it's used only if the plain rules accept it.
import ./day { Day, SiteId }
import ./itinerary { Itinerary, Visit, includes, is_feasible, is_visited }
import ./search

pub type Plan =
  | planned(Itinerary, postponed: List<SiteId>)
  // The mandatory visits can't all fit. These are the fewest that would have to be given up.
  | overbooked(left_out: List<SiteId>)

pub fn plan_day(day: Day) -> Plan {
  claim if result is :planned(itinerary, _) { is_feasible(day, itinerary) }
  claim if result is :planned(itinerary, _) {
    every id, site in day.sites {
      if site.is_mandatory { is_visited(itinerary.visits, id) }
    }
  }

  claim if result is :planned(itinerary, postponed) {
    every id in 0..day.sites.size { postponed.has(id) != is_visited(itinerary.visits, id) }
  }

  claim if result is :overbooked(left_out) {
    left_out.size > 0
      and every id in left_out { id < day.sites.size and day.sites[id].is_mandatory }
  }

  best = itinerary.schedule(day, search.best_order(day))
    else panic("the search chose an order that isn't feasible")
  postponed = unvisited(day, best.visits)
  left_out = postponed.filter(id => day.sites[id].is_mandatory)
  if left_out.is_empty() { :planned(best, postponed) } else { :overbooked(left_out) }
}

fn unvisited(day: Day, visits: [Visit]) -> List<SiteId> {
  claim every id in result { id < day.sites.size }
  claim every id in 0..day.sites.size { result.has(id) != is_visited(visits, id) }

  var sites = List<SiteId>()
  for id in 0..day.sites.size {
    if not includes(visits, id) { sites.push(id) }
  }

  sites
}
