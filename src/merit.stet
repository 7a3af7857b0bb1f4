// How itineraries are compared, and their rules in terms of sets. None of this is compiled.
import ./breaks { Transfer, breaks_between, none_between, taken_by }
import ./day { Day, Place, max_sites, office }
import ./itinerary { Itinerary, drive_time, is_feasible }
import ./sets { SiteSet, has, total, with_site }

// The parts are compared in order, and more is better.
pub spec fn merit(day: Day, sites: SiteSet, back_at: Int) -> (Int, Int, Int, Int) {
  (total(sites, mandatory_marks(day)), total(sites, priorities(day)), sites.count_ones(), -back_at)
}

pub spec fn mandatory_marks(day: Day) -> [Int] { day.sites.map(site => Int(site.is_mandatory)) }
pub spec fn priorities(day: Day) -> [Int] { day.sites.map(site => Int(site.priority)) }

pub spec fn sites_of(itinerary: Itinerary) -> SiteSet { done_by(itinerary, itinerary.visits.size) }

// The sites of the first `count` visits.
pub spec fn done_by(itinerary: Itinerary, count: Int) -> SiteSet {
  require 0 <= count <= itinerary.visits.size
  claim every i in 0..count { has(result, itinerary.visits[i].site) }
  claim every site in 0..max_sites {
    if has(result, site) {
      any i in 0..count { itinerary.visits[i].site == site }
    }
  }

  if count == 0 { return 0 }
  with_site(done_by(itinerary, count - 1), itinerary.visits[count - 1].site)
}

// Where she is after `count` visits.
pub spec fn place_after(itinerary: Itinerary, count: Int) -> Place {
  require 0 <= count <= itinerary.visits.size

  if count == 0 { office } else { itinerary.visits[count - 1].site }
}

// When she has finished there.
pub spec fn time_after(opens: Int, itinerary: Itinerary, count: Int) -> Int {
  require 0 <= count <= itinerary.visits.size

  if count == 0 { opens } else { itinerary.visits[count - 1].finishes }
}

// Where she goes after `count` visits.
pub spec fn place_next(itinerary: Itinerary, count: Int) -> Place {
  if itinerary.visits.get(count) is some(visit) { visit.site } else { office }
}

// When she gets there.
pub spec fn next_arrival(itinerary: Itinerary, count: Int) -> Int {
  itinerary.visits.get(count)?.arrives else itinerary.returns
}

// The rules for one visit, in the searches' terms.
pub proof fn feasible_visit(day: Day, rival: Itinerary, i: Int) {
  require is_feasible(day, rival), 0 <= i < rival.visits.size

  spec visit = rival.visits[i]
  spec site = day.sites[visit.site]
  claim visit.site < day.sites.size and not has(done_by(rival, i), visit.site)
  claim time_after(day.hours.opens, rival, i) + day.travel[place_after(rival, i)][visit.site]
    <= visit.starts
  claim site.window.opens <= visit.starts <= site.window.closes
  claim visit.finishes == visit.starts + site.duration
  claim not site.is_skipped
  claim every first in site.prerequisites { has(done_by(rival, i), first) }
  claim visit.finishes <= rival.returns <= day.hours.closes

  decreases rival.visits.size - i

  if i + 1 < rival.visits.size { feasible_visit(day, rival, i + 1) }
}

// The rules for the trip and the breaks that come after `count` visits.
pub proof fn feasible_journey(day: Day, rival: Itinerary, count: Int) {
  require is_feasible(day, rival), 0 <= count <= rival.visits.size

  spec taken_breaks = rival.breaks
  spec free = time_after(day.hours.opens, rival, count)
  spec arrives = next_arrival(rival, count)
  spec ends = rival.visits.get(count)?.starts else day.hours.closes
  spec trip = drive_time(day, place_after(rival, count), place_next(rival, count))
  spec transfer = Transfer {
    had: taken_by(taken_breaks, free),
    count: taken_by(taken_breaks, ends),
    free,
    trip,
  }

  claim transfer.can_keep_to(day, taken_by(taken_breaks, arrives), arrives, ends)
  claim 0 <= transfer.had
    and transfer.count <= day.breaks.size
    and if count == 0 { transfer.had == 0 }
  claim transfer.count
    == if rival.visits.get(count) is some(visit) {
      taken_by(taken_breaks, visit.finishes)
    } else {
      day.breaks.size
    }

  // No break is during either visit or the trip, so each falls just before the trip or just after.
  if count > 0 {
    feasible_visit(day, rival, count - 1)
    none_between(day, taken_breaks, rival.visits[count - 1].starts, free)
  }

  // This is the visit after the trip, unless she's going home.
  if rival.visits.get(count) is some(visit) {
    feasible_visit(day, rival, count)
    none_between(day, taken_breaks, visit.starts, visit.finishes)
  }

  breaks_between(day, taken_breaks, free, arrives - trip)
  none_between(day, taken_breaks, arrives - trip, arrives)
  breaks_between(day, taken_breaks, arrives, ends)  // These are the breaks after the trip.
}

pub proof fn feasible_sites(day: Day, rival: Itinerary, count: Int) {
  require is_feasible(day, rival), 0 <= count <= rival.visits.size
  decreases count
  claim done_by(rival, count) < 1 << day.sites.size
  claim done_by(rival, count).count_ones() == count and count <= day.sites.size

  if count > 0 {
    feasible_sites(day, rival, count - 1)
    sets.adding(done_by(rival, count - 1), rival.visits[count - 1].site)
  }

  sets.first_sites(done_by(rival, count), day.sites.size)
}

// Which of the first `count` visits is to this site.
pub spec fn position_of(itinerary: Itinerary, count: Int, site: Int) -> Int {
  require 0 <= count <= itinerary.visits.size, has(done_by(itinerary, count), site)
  claim 0 <= result < count and itinerary.visits[result].site == site

  if itinerary.visits[count - 1].site == site {
    count - 1
  } else {
    position_of(itinerary, count - 1, site)
  }
}
