// Finds the best order of visits by dynamic programming over sets of sites. This is the plain
// version, which fills in every state, and so takes about the same time on any day.
//
// The inspector may wait, so of two routes that visit the same sites and end at the same one, the
// one that finishes earlier can go on in every way that the other can. So only that one is kept.
// Nothing is dropped for being too far from the office, since a detour can be the quicker way back.
import ./day { Day, Place, Site, SiteId, max_sites, minutes_per_day, office }
import ./states { Packed, SiteSet, States, each_site, only, pack, stop_of, time_of, unreached }

// There's a lane for each place, rounded up to a whole number of vectors.
const lanes = 24
type ByPlace = [Packed; lanes]

// Fields are compared in order, and more is better. Mandatory visits are counted, and not required,
// so that a day that can't hold them all still shows how many it can.
data Rank { mandatory_count: Int, priority: Int, visit_count: Int, spare_minutes: Int }

Rank is Ordered

type Search {
  day: read Day,
  trips: [ByPlace; max_sites + 1],
  prerequisites: [SiteSet; max_sites],
  states: States,
}

// Returns the feasible order that has the highest Rank. There always is one, as it may be empty.
pub fn best_order(day: Day) -> List<SiteId> {
  var search = Search.new(day)
  (visited, last) = search.run()
  search.route_to(visited, last)
}

fn Search.new(day: Day) -> Search {
  var prerequisites: [SiteSet; max_sites] = [0; max_sites]
  for id, site in day.sites {
    for first in site.prerequisites { prerequisites[id] |= only(first) }
  }

  Search { day, trips: packed_trips(day), prerequisites, states: States.new(day.sites.size) }
}

// A trip is packed with a stop of 0, so adding it to a packed time leaves that one's stop alone.
fn packed_trips(day: Day) -> [ByPlace; max_sites + 1] {
  var trips = [[Packed(0); lanes]; max_sites + 1]
  for from, row in day.travel {
    for to, minutes in row {
      // All trips of more than a day are equally impossible, and the longest wouldn't fit.
      if from != to { trips[from][to] = pack(min(minutes, minutes_per_day + 1), 0) }
    }
  }

  trips
}

// Fills the table, and returns the best set of sites with the stop to go back to the office from.
// A set is a larger number than its subsets, so its states are final by the time that it's reached.
simd fn Search.run(edit self) -> (SiteSet, Place) {
  all_sites = (1 << @day.sites.size) - 1
  var best: (SiteSet, Place) = (0, office), best_rank = @rank(0, @day.hours.opens)
  for visited in 0..=all_sites {
    arrivals = @arrivals_after(visited)
    if arrivals[office] >= unreached { continue }

    returns = time_of(arrivals[office])
    if returns <= @day.hours.closes {
      rank = @rank(visited, returns)
      if rank > best_rank {
        (best, best_rank) = ((visited, stop_of(arrivals[office])), rank)
      }
    }

    each_site(all_sites & ~visited, next => @extend(visited, next, arrivals[next]))
  }

  best
}

// Returns the earliest arrival at each place after visiting just these sites, and where it's from.
inline fn Search.arrivals_after(self, visited: SiteSet) -> ByPlace {
  var arrivals = [unreached; lanes]
  if visited == 0 {
    keep_earlier(edit arrivals, pack(@day.hours.opens, office), @trips[office])
  }

  each_site(visited, last => {
    finishes = time_of(@states.get(visited, last))
    keep_earlier(edit arrivals, pack(finishes, last), @trips[last])
  })

  arrivals
}

inline fn keep_earlier(edit arrivals: ByPlace, departure: Packed, trips: ByPlace) {
  // Both terms are below 2^21, so this never wraps. A checked sum wouldn't be vectorized.
  for place in 0..lanes {
    arrivals[place] = min(arrivals[place], departure +% trips[place])
  }
}

// Records the visit to `next` after these sites, if the rules allow it.
inline fn Search.extend(edit self, visited: SiteSet, next: SiteId, arrival: Packed) {
  site = @day.sites[next]
  starts = max(time_of(arrival), site.window.opens)
  finishes = starts + site.duration
  is_ready = @prerequisites[next] & ~visited == 0
  if is_ready and starts <= site.window.closes and finishes <= @day.hours.closes {
    @states.set(visited | only(next), next, pack(finishes, stop_of(arrival)))
  }
}

inline fn Search.rank(self, visited: SiteSet, returns: Int) -> Rank {
  var mandatory_count = 0, priority = 0
  each_site(visited, id => {
    mandatory_count += Int(@day.sites[id].is_mandatory)
    priority += @day.sites[id].priority
  })

  Rank {
    mandatory_count,
    priority,
    visit_count: visited.count_ones(),
    spare_minutes: @day.hours.closes - returns,
  }
}

// Follows the previous stops back to the office.
fn Search.route_to(self, visited: SiteSet, last: Place) -> List<SiteId> {
  var order = List<SiteId>(), left = visited, stop = last
  for _ in 0..visited.count_ones() {
    order.push(stop)
    (left, stop) = (left & ~only(stop), stop_of(@states.get(left, stop)))
  }

  order.reversed()
}
