// What makes an itinerary feasible, and the times for a given order of visits. Nothing here uses
// the search's masks or packed times, so it also serves as the check on the search's answer.
import ./day { Day, Place, SiteId, TimeOfDay, office }
import ./merit

pub data Visit { site: SiteId, arrives: TimeOfDay, starts: TimeOfDay, finishes: TimeOfDay }

// The inspector leaves the office as her hours begin, and gets back to it at `returns`.
pub data Itinerary { visits: List<Visit>, returns: TimeOfDay }

pub spec fn is_feasible(day: Day, itinerary: Itinerary) -> Bool {
  visits = itinerary.visits
  (every i in 0..visits.size { can_follow(day, visits[..i], visits[i]) })
    and itinerary.returns == return_after(day, visits)
    and itinerary.returns <= day.hours.closes
}

spec fn can_follow(day: Day, earlier: [Visit], visit: Visit) -> Bool {
  if visit.site >= day.sites.size { return false }
  site = day.sites[visit.site]
  visit.arrives == arrival_after(day, earlier, visit.site)
    and visit.arrives <= visit.starts
    and site.window.opens <= visit.starts <= site.window.closes
    and visit.finishes == visit.starts + site.duration
    and not is_visited(earlier, visit.site)
    and every first in site.prerequisites { is_visited(earlier, first) }
}

spec fn arrival_after(day: Day, visits: [Visit], place: Place) -> Int {
  last = visits.last() else return day.hours.opens + day.travel[office][place]
  last.finishes + day.travel[last.site][place]
}

spec fn return_after(day: Day, visits: [Visit]) -> Int {
  if visits.is_empty() { day.hours.opens } else { arrival_after(day, visits, office) }
}

pub spec fn is_visited(visits: [Visit], site: Int) -> Bool {
  any visit in visits { visit.site == site }
}

pub spec fn is_prompt(day: Day, visit: Visit) -> Bool {
  site = day.sites.get(visit.site) else return false
  visit.starts == visit.arrives or visit.starts == site.window.opens
}

pub spec fn keeps_order(day: Day, itinerary: Itinerary, order: [SiteId]) -> Bool {
  is_feasible(day, itinerary)
    and itinerary.visits.size == order.size
    and every i, visit in itinerary.visits { visit.site == order[i] }
}

// After the earlier visits, she could make this one at its time, though she might have to wait.
spec fn is_open_after(day: Day, earlier: [Visit], visit: Visit) -> Bool {
  site = day.sites.get(visit.site) else return false
  max(arrival_after(day, earlier, visit.site), site.window.opens)
      <= visit.starts
      <= site.window.closes
    and visit.starts + site.duration <= visit.finishes <= day.hours.closes
    and not is_visited(earlier, visit.site)
    and every first in site.prerequisites { is_visited(earlier, first) }
}

// Starts each visit as early as it can. Returns none if the order breaks one of the day's rules.
pub fn schedule(day: Day, order: [SiteId]) -> Itinerary? {
  claim if result is some(itinerary) {
    is_feasible(day, itinerary) and itinerary.visits.map(visit => visit.site) == order
  }

  claim if result is some(itinerary) {
    every visit in itinerary.visits { is_prompt(day, visit) }
  }

  // No feasible order is refused, and none could be back any sooner.
  claim every other: Itinerary {
    if keeps_order(day, other, order) {
      result is some(itinerary) and itinerary.returns <= other.returns
    }
  }

  var visits = List<Visit>()
  for at, site in order {
    invariant visits.size == at and every i in 0..at {
      visits[i].site == order[i] and can_follow(day, visits[..i], visits[i])
    }

    invariant every other: Itinerary {
      if keeps_order(day, other, order) and at > 0 {
        visits[at - 1].finishes <= other.visits[at - 1].finishes
      }
    }

    prove every other: Itinerary {
      if keeps_order(day, other, order) { is_open_after(day, visits, other.visits[at]) }
    } by {
      merit.feasible_visit(day, other, at)
    }

    visits.push(try next_visit(day, visits, site))
  }

  returns = if visits.is_empty() { day.hours.opens } else { arrival(day, visits, office) }
  if returns > day.hours.closes { return none }
  Itinerary { visits, returns }
}

fn next_visit(day: Day, earlier: [Visit], id: SiteId) -> Visit? {
  claim if result is some(visit) { visit.site == id and can_follow(day, earlier, visit) }
  claim if result is some(visit) { is_prompt(day, visit) }
  claim every other: Visit {
    if other.site == id and is_open_after(day, earlier, other) {
      result is some(visit) and visit.finishes <= other.finishes
    }
  }

  site = try day.sites.get(id)
  if includes(earlier, id) { return none }
  if not site.prerequisites.all(first => includes(earlier, first)) { return none }

  arrives = arrival(day, earlier, id)
  starts = max(arrives, site.window.opens)
  finishes = starts + site.duration
  if starts > site.window.closes or finishes > day.hours.closes { return none }
  Visit { site: id, arrives, starts, finishes }
}

fn arrival(day: Day, earlier: [Visit], place: Place) -> Int {
  match earlier.last() {
    some(last) => last.finishes + day.travel[last.site][place]
    none => day.hours.opens + day.travel[office][place]
  }
}

pub fn includes(visits: [Visit], site: SiteId) -> Bool {
  claim result == is_visited(visits, site)

  visits.any(visit => visit.site == site)
}
