// Why the first set that has a route is the one that the recurrence would choose.
part of search

spec fn Search.can_route(self, sites: SiteSet) -> Bool { sites != 0 and @limits.are_met_by(sites) }

spec fn value_of_set(day: Day, sites: SiteSet) -> Int { total(sites, values_of(day)) }

// The parts are compared in order, and more is better.
spec fn standing(day: Day, sites: SiteSet) -> (Int, Int, Int) {
  (value_of_set(day, sites), -back_at(day, sites), -sites)
}

spec fn fits(day: Day, sites: SiteSet) -> Bool { sites != 0 and is_in_time(day, sites) }

// What a search for these sites has to return, and what it may do to the deadline.
spec fn is_outcome(
  route: Route?,
  day: Day,
  sites: SiteSet,
  deadline: Int,
  new_deadline: Int,
) -> Bool {
  back = back_at(day, sites)
  match route {
    some(found) => found.is_through(day, sites) and back <= new_deadline <= deadline
    none => back > deadline and new_deadline == deadline
  }
}

// None of these sets that meets the deadline stands higher.
spec fn leads(day: Day, sites: SiteSet, band: [Candidate], deadline: Int) -> Bool {
  every other in band {
    if back_at(day, other.sites) <= deadline { standing(day, other.sites) <= standing(day, sites) }
  }
}

proof fn has_a_path_in_time(limits: Limits, legs: Legs, deadline: TimeOfDay, sites: SiteSet) {
  require limits.are_right(), legs.are_for(limits, deadline), sites != 0
  require back_at(limits.day, sites) <= deadline <= limits.closes
  claim is_subset(sites, limits.possible)
  claim any path: List<SiteId> {
    is_path(path, sites)
      and legs.first[path[0]] + ticks_of(legs, path) <= (deadline - limits.opens) * ticks_per_minute
  }

  best = best_route.itinerary_through(limits.day, sites)
  best_route.quickest_is_feasible(limits.day, sites)
  sites_are_possible(limits, best)
  is_a_path_in_time(legs, limits, deadline, best, 0)
  path = best_route.order_of(best)[0..]
  prove is_path(path, sites)
}

proof fn passes_screen(search: Search, trees: Trees, extras: Extras, lane: Int, sites: SiteSet) {
  require 0 <= lane < batch_size, trees.are_bounds(extras, lane, sites)
  require trees.graph.legs == search.legs, trees.sites == search.limits.possible
  require sites != 0, back_at(search.limits.day, sites) <= search.deadline
  claim trees.bound_from_office(extras, lane, sites.count_ones()) <= search.available()

  has_a_path_in_time(search.limits, search.legs, search.deadline, sites)
}

// The first `end` candidates that meet the deadline are among the first `kept` of the band.
spec fn are_kept(
  band: [Candidate],
  kept: Int,
  all: [Candidate],
  end: Int,
  day: Day,
  deadline: Int,
) -> Bool {
  0 <= kept <= end <= all.size
    and band.size == all.size
    and (every at in end..all.size { band[at] == all[at] })
    and (every at in 0..kept { all.has(band[at]) })
    and every at in 0..end {
      if all[at].sites != 0 and back_at(day, all[at].sites) <= deadline {
        any i in 0..kept { band[i] == all[at] }
      }
    }
}

proof fn fits_is_an_itinerary(limits: Limits, sites: SiteSet) {
  require limits.are_right(), fits(limits.day, sites)

  spec best = best_route.itinerary_through(limits.day, sites)
  claim limits.allow(best) and best.visits.size > 0 and sites_of(best) == sites

  best_route.quickest_is_feasible(limits.day, sites)
}

// A value has the three counts of a merit in it, and none carries into the next.
proof fn value_has_merit(day: Day, sites: SiteSet) {
  require sites < 1 << day.sites.size
  decreases sites

  spec count = sites.count_ones()
  spec mandatory = total(sites, mandatory_marks(day))
  spec priority = total(sites, priorities(day))
  claim value_of_set(day, sites) == candidates.value_from(mandatory, priority, count)
  claim 0 <= mandatory and 0 <= priority <= count * u32.max_value() and count <= max_sites

  sets.first_sites(sites, day.sites.size)
  if sites != 0 {
    sets.lowest_member(sites)
    site = sites.trailing_zeros()
    sets.removing(sites, site)
    value_has_merit(day, without_site(sites, site))
    sets.total_with(without_site(sites, site), site, values_of(day))
    sets.total_with(without_site(sites, site), site, mandatory_marks(day))
    sets.total_with(without_site(sites, site), site, priorities(day))
  }
}

// The empty set stands in for a day on which no other fits.
proof fn leader_is_the_answer(day: Day, best: SiteSet) {
  require day.breaks.is_empty(), best == 0 or fits(day, best)
  require every other: SiteSet {
    if fits(day, other) { best != 0 and standing(day, other) <= standing(day, best) }
  }

  claim is_the_answer(day, without_breaks.route(day, best, office).map(site => Stop { site }))
  claim if best == 0 { without_breaks.route(day, best, office) == [] }

  if best != 0 {
    best_route.quickest_is_feasible(day, best)
    rival = best_route.itinerary_through(day, best)
    merit.feasible_sites(day, rival, rival.visits.size)
  }

  recurrence.staying_at_the_office(day)
  value_has_merit(day, best)
  prove every other: SiteSet {
    if other < 1 << day.sites.size and is_in_time(day, other) {
      (merit_of_set(day, other), best) <= (merit_of_set(day, best), other)
    }
  } by {
    value_has_merit(day, other)
  }

  without_breaks.best_route_is_the_answer(day, best)
}
