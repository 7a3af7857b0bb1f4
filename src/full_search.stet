// Finds the best order of visits by dynamic programming over sets of sites. This is the plain
// version, which fills in every state, and so takes about the same time on any day.
//
// The inspector may wait, so of two routes that visit the same sites and end at the same one, the
// one that finishes earlier can go on in every way that the other can. So only that one is kept.
// Nothing is dropped for being too far from the office, since a detour can be the quicker way back.
part proofs/full_search

import ./day { Day, Place, Site, SiteId, max_sites, minutes_per_day, office }
import ./merit { mandatory_marks, priorities }
import ./recurrence {
  arrival, arrival_from, arrival_from_office, arrival_is_least, cell, is_best_below, is_reached,
  is_the_answer, merit_of_set, route, step_back, trip, visit_after,
}
import ./sets { below, has, set_of, total, with_site, without_site }
import ./states {
  Packed, SiteSet, States, each_site, is_state, only, pack, stop_of, time_of, unreached,
}

// There's a lane for each place, rounded up to a whole number of vectors.
const lanes = 24
type ByPlace = [Packed; lanes]

// Fields are compared in order, and more is better. Mandatory visits are counted, and not required,
// so that a day that can't hold them all still shows how many it can.
data Rank { mandatory_count: Int, priority: Int, visit_count: Int, spare_minutes: Int }

Rank is Ordered

spec fn Rank.merit(self, day: Day) -> (Int, Int, Int, Int) {
  (@mandatory_count, @priority, @visit_count, @spare_minutes - day.hours.closes)
}

type Search {
  day: read Day,
  trips: [ByPlace; max_sites + 1],
  prerequisites: [SiteSet; max_sites],
  states: States,
}
  claim @states.site_count() == @day.sites.size
  claim has_trips(@trips, @day) and has_prerequisites(@prerequisites, @day, @day.sites.size)

spec fn has_trips(trips: [ByPlace; max_sites + 1], day: Day) -> Bool {
  every from in 0..=max_sites {
    every to in 0..=max_sites { trips[from][to] == 32 * trip(day, from, to) }
  }
}

spec fn has_prerequisites(masks: [SiteSet; max_sites], day: Day, count: Int) -> Bool {
  require count <= day.sites.size

  every id in 0..count {
    every first in 0..max_sites {
      has(masks[id], first) == day.sites[id].prerequisites.has(first)
    }
  }
}

// Returns the feasible order that has the highest Rank. There always is one, as it may be empty.
pub fn best_order(day: Day) -> List<SiteId> {
  claim is_the_answer(day, result)

  var search = Search.new(day)
  (visited, last) = search.run()
  proof recurrence.best_route_is_the_answer(day, visited)
  search.route_to(visited, last)
}

fn Search.new(day: Day) -> Search {
  claim result.day == day and is_filled(result.states, day, 0, 0)

  var prerequisites: [SiteSet; max_sites] = [0; max_sites]
  for id, site in day.sites { prerequisites[id] = mask_of(site.prerequisites) }

  Search { day, trips: packed_trips(day), prerequisites, states: States.new(day.sites.size) }
}

fn mask_of(sites: [SiteId]) -> SiteSet {
  claim result == set_of(sites)

  var mask: SiteSet = 0
  for site in sites { mask |= only(site) }

  mask
}

// A trip is packed with a stop of 0, so adding it to a packed time leaves that one's stop alone.
fn packed_trips(day: Day) -> [ByPlace; max_sites + 1] {
  claim has_trips(result, day)

  var trips = [[Packed(0); lanes]; max_sites + 1]
  for from, row in day.travel {
    for to, minutes in row {
      // All trips of more than a day are equally impossible, and the longest wouldn't fit.
      if from != to { trips[from][to] = pack(min(minutes, minutes_per_day + 1), 0) }
    }
  }

  trips
}

// Fills the table, and returns the best set of sites with the stop to go back to the office from.
// A set is a larger number than its subsets, so its states are final by the time that it's reached.
simd fn Search.run(edit self) -> (SiteSet, Place) {
  proved require is_filled(@states, @day, 0, 0)
  spec day = old @day
  claim @day == day and is_filled(@states, day, 1 << day.sites.size, 0)
  claim is_best_below(day, result.0, 1 << day.sites.size)
  claim result.1 == arrival(day, result.0, office) % 32

  all_sites = (1 << @day.sites.size) - 1
  var best: (SiteSet, Place) = (0, office), best_rank = @rank(0, @day.hours.opens)
  for visited in 0..all_sites + 1 {
    invariant best.0 <= visited and best_rank.merit(day) == merit_of_set(day, best.0)

    arrivals = @arrivals_after(visited)
    if arrivals[office] >= unreached {
      proof dead_end(@states, day, visited)
      continue
    }

    returns = time_of(arrivals[office])
    if returns <= @day.hours.closes {
      rank = @rank(visited, returns)
      if rank > best_rank {
        (best, best_rank) = ((visited, stop_of(arrivals[office])), rank)
      }
    }

    @extend_all(visited, all_sites & ~visited, arrivals)
  }

  best
}

// Returns the earliest arrival at each place after visiting just these sites, and where it's from.
inline fn Search.arrivals_after(self, visited: SiteSet) -> ByPlace {
  proved require visited < 1 << @day.sites.size and is_filled(@states, @day, visited, 0)
  claim every place in 0..=max_sites { result[place] == arrival(@day, visited, place) }

  var arrivals = [unreached; lanes]
  proof sets.first_sites(visited, @day.sites.size)
  if visited == 0 {
    keep_earlier(edit arrivals, pack(@day.hours.opens, office), @trips[office])
    prove every place in 0..=max_sites { arrivals[place] == arrival_from_office(@day, place) }
  }

  each_site(visited, last => {
    invariant every place in 0..=max_sites {
      arrival(@day, visited, place) <= arrivals[place] <= unreached and every from in 0..max_sites {
        if has(visited, from) and from < last {
          arrivals[place] <= arrival_from(@day, visited, from, place)
        }
      }
    }

    proof sets.removing(visited, last)
    finishes = time_of(@states.get(visited, last))
    prove finishes == cell(@day, without_site(visited, last), last) / 32
    keep_earlier(edit arrivals, pack(finishes, last), @trips[last])
  })

  prove every place in 0..=max_sites { arrivals[place] <= arrival(@day, visited, place) } by {
    arrival_is_least(@day, visited, place)
  }

  arrivals
}

inline fn keep_earlier(edit arrivals: ByPlace, departure: Packed, trips: ByPlace) {
  claim every place in 0..lanes {
    arrivals[place] == min((old arrivals)[place], departure +% trips[place])
  }

  // Both terms are below 2^21, so this never wraps. A checked sum wouldn't be vectorized.
  for place in 0..lanes {
    arrivals[place] = min(arrivals[place], departure +% trips[place])
  }
}

inline fn Search.extend_all(edit self, visited: SiteSet, others: SiteSet, arrivals: ByPlace) {
  proved require visited < 1 << @day.sites.size and is_filled(@states, @day, visited, 0)
  proved require others == ((1 << @day.sites.size) - 1) & ~visited
  proved require every place in 0..=max_sites { arrivals[place] == arrival(@day, visited, place) }
  claim @day == old @day and is_filled(@states, @day, visited + 1, 0)

  proof sets.other_sites(visited, @day.sites.size)
  each_site(others, next => {
    invariant @day == old @day and is_filled(@states, @day, visited, below(others, next))

    spec before = @states
    proof {
      sets.adding(visited, next)
      sets.first_sites(visited, @day.sites.size)
      sets.first_sites(with_site(visited, next), @day.sites.size)
      prove is_state(@day.sites.size, with_site(visited, next), next)
    }

    @extend(visited, next, arrivals[next])
    proof filling(before, @states, @day, visited, below(others, next), next)
  })
}

// Records the visit to `next` after these sites, if the rules allow it.
inline fn Search.extend(edit self, visited: SiteSet, next: SiteId, arrival: Packed) {
  spec after = with_site(visited, next)
  spec is_new =
    is_state(old @day.sites.size, after, next) and (old @states).at(after, next) == unreached
  claim @day == old @day
  claim if is_new {
    @states.at(after, next) == visit_after(@day, visited, next, arrival)
      and @states.differs_only_at(old @states, after, next)
  }

  proof sets.one_site(visited, next)
  proof sets.comparing(@prerequisites[next], visited)
  site = @day.sites[next]
  starts = max(time_of(arrival), site.window.opens)
  finishes = starts + site.duration
  is_ready = @prerequisites[next] & ~visited == 0
  if is_ready and starts <= site.window.closes and finishes <= @day.hours.closes {
    @states.set(visited | only(next), next, pack(finishes, stop_of(arrival)))
  }
}

inline fn Search.rank(self, visited: SiteSet, returns: Int) -> Rank {
  claim result.mandatory_count == total(visited, mandatory_marks(@day))
  claim result.priority == total(visited, priorities(@day))

  var mandatory_count = 0, priority = 0
  each_site(visited, id => {
    invariant mandatory_count == total(below(visited, id), mandatory_marks(@day))
    invariant priority == total(below(visited, id), priorities(@day))

    proof sets.total_with(below(visited, id), id, mandatory_marks(@day))
    proof sets.total_with(below(visited, id), id, priorities(@day))
    mandatory_count += Int(@day.sites[id].is_mandatory)
    priority += @day.sites[id].priority
  })

  Rank {
    mandatory_count,
    priority,
    visit_count: visited.count_ones(),
    spare_minutes: @day.hours.closes - returns,
  }
}

// Follows the previous stops back to the office.
fn Search.route_to(self, visited: SiteSet, last: Place) -> List<SiteId> {
  proved require is_filled(@states, @day, 1 << @day.sites.size, 0)
    and visited < 1 << @day.sites.size
  proved require is_reached(@day, visited, office) and last == arrival(@day, visited, office) % 32
  claim result == route(@day, visited, office)

  var order = List<SiteId>(), left = visited, stop = last
  spec var place: Place = office
  for steps in 0..visited.count_ones() {
    invariant left <= visited and left.count_ones() == visited.count_ones() - steps
    invariant is_reached(@day, left, place) and stop == arrival(@day, left, place) % 32
    invariant route(@day, visited, office) == route(@day, left, place) + order.reversed()

    proof step_back(@day, left, place)
    spec place = stop
    order.push(stop)
    (left, stop) = (left & ~only(stop), stop_of(@states.get(left, stop)))
  }

  order.reversed()
}
