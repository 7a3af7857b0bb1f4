// Finds the best order of visits by dynamic programming over sets of sites. This is the plain
// version, which fills in every state, and so takes about the same time on any day.
//
// The inspector may wait, so of two routes that visit the same sites, end at the same one and have
// had the same breaks, the one that finishes earlier can go on in every way that the other can. So
// only that one is kept. Nothing is dropped for being too far from the office, since a detour can
// be the quicker way back.
part proofs/full_search

import ./breaks { after_breaks, breaks_fit }
import ./day { BreakCount, Day, SiteId, max_breaks, max_sites, minutes_per_day, office }
import ./itinerary { Stop }
import ./merit { mandatory_marks, priorities }
import ./packed32 { Packed32, unreached }
import ./recurrence {
  arrival, arrival_from, cell, departure, homecoming, is_best_below, is_in_time, is_the_answer,
  merit_of_set, rested, route, sooner, trip, visit_after,
}
import ./sets { SiteSet, below, each_site, has, only, set_of, total, with_site, without_site }
import ./states { States, is_state }

// There's a lane for each place, rounded up to a whole number of vectors.
const place_lanes = 24
type ByPlace = [Packed32; place_lanes]

// Fields are compared in order, and more is better. Mandatory visits are counted, and not required,
// so that a day that can't hold them all still shows how many it can.
data Rank { mandatory_count: Int, priority: Int, visit_count: Int, spare_minutes: Int }

Rank is Ordered

spec fn Rank.merit(self, day: Day) -> (Int, Int, Int, Int) {
  (@mandatory_count, @priority, @visit_count, @spare_minutes - day.hours.closes)
}

// A state is in the table for the number of breaks that came before its last visit. The tables for
// more breaks than the day has are empty.
type Tables = [States; max_breaks + 1]

type Search {
  day: read Day,
  trips: [ByPlace; max_sites + 1],
  prerequisites: [SiteSet; max_sites],
  tables: Tables,
}
  claim every taken in 0..=@day.breaks.size { @tables[taken].site_count() == @day.sites.size }
  claim has_trips(@trips, @day) and has_prerequisites(@prerequisites, @day, @day.sites.size)

spec fn has_trips(trips: [ByPlace; max_sites + 1], day: Day) -> Bool {
  every from in 0..=max_sites {
    every to in 0..=max_sites { trips[from][to] == packed32.delay(trip(day, from, to)) }
  }
}

spec fn has_prerequisites(masks: [SiteSet; max_sites], day: Day, count: Int) -> Bool {
  require count <= day.sites.size

  every id in 0..count {
    every first in 0..max_sites {
      has(masks[id], first) == day.sites[id].prerequisites.has(first)
    }
  }
}

// These are the sites that are neither visited nor skipped.
spec fn are_left(sites: SiteSet, day: Day, visited: SiteSet) -> Bool {
  every id in 0..max_sites {
    has(sites, id)
      == (id < day.sites.size and not day.sites[id].is_skipped and not has(visited, id))
  }
}

// Returns the feasible order that has the highest Rank. There always is one, as it may be empty.
pub fn best_order(day: Day) -> List<Stop> {
  require breaks.first_misfit(day) is none
  claim is_the_answer(day, result)

  var search = Search.new(day)
  (visited, back) = if day.breaks.is_empty() { search.run<0>() } else { search.run<max_breaks>() }
  proof recurrence.best_route_is_the_answer(day, visited)
  search.route_to(visited, back)
}

fn Search.new(day: Day) -> Search {
  claim result.day == day and are_filled(result.tables, day, 0, 0)

  var prerequisites: [SiteSet; max_sites] = [0; max_sites]
  for id, site in day.sites { prerequisites[id] = mask_of(site.prerequisites) }

  var tables = [States.new(0); max_breaks + 1]
  for taken in 0..day.breaks.size + 1 { tables[taken] = States.new(day.sites.size) }

  Search { day, trips: packed_trips(day), prerequisites, tables }
}

fn mask_of(sites: [SiteId]) -> SiteSet {
  claim result == set_of(sites)

  var mask: SiteSet = 0
  for site in sites { mask |= only(site) }

  mask
}

fn unskipped_sites(day: Day) -> SiteSet {
  claim are_left(result, day, 0)

  var mask: SiteSet = 0
  for id, site in day.sites {
    if not site.is_skipped { mask |= only(id) }
  }

  mask
}

// A trip is packed with no origin, so adding it to a packed time leaves that one's origin alone.
fn packed_trips(day: Day) -> [ByPlace; max_sites + 1] {
  claim has_trips(result, day)

  var trips = [[Packed32(0); place_lanes]; max_sites + 1]
  for from, row in day.travel {
    for to, minutes in row {
      // All trips of more than a day are equally impossible, and the longest wouldn't fit.
      if from != to {
        trips[from][to] = packed32.pack(min(minutes, minutes_per_day + 1), 0)
      }
    }
  }

  trips
}

// Fills the tables, and returns the best set of sites with its return to the office. A set is a
// larger number than its subsets, so its states are final by the time that it's reached.
// With `most_breaks` at 0, all of the work for breaks is compiled out.
simd fn Search.run<most_breaks>(edit self) -> (SiteSet, Packed32) {
  proved require @day.breaks.size <= most_breaks
  proved require are_filled(@tables, @day, 0, 0) and breaks_fit(@day)
  spec day = old @day
  claim @day == day and are_filled(@tables, day, 1 << day.sites.size, 0)
  claim is_best_below(day, result.0, 1 << day.sites.size)
  claim result.1 == homecoming(day, result.0)

  proof recurrence.staying_at_the_office(day)
  break_count = min(@day.breaks.size, most_breaks)
  all_sites = (1 << @day.sites.size) - 1
  unskipped = unskipped_sites(@day)
  var best: (SiteSet, Packed32) = (0, packed32.pack(@day.hours.opens, office))
  var best_rank = @rank(0, @day.hours.opens)
  for visited in 0..all_sites + 1 {
    invariant best.0 <= visited and best_rank.merit(day) == merit_of_set(day, best.0)

    back = @go_on_from(visited, unskipped & ~visited, break_count)
    if packed32.time_of(back) <= @day.hours.closes {
      rank = @rank(visited, packed32.time_of(back))
      if rank > best_rank { (best, best_rank) = ((visited, back), rank) }
    }
  }

  best
}

// Records each visit that can follow just these sites, and returns the earliest that she can be
// back at the office instead.
inline fn Search.go_on_from(
  edit self,
  visited: SiteSet,
  others: SiteSet,
  break_count: BreakCount,
) -> Packed32 {
  proved require break_count == @day.breaks.size
  proved require visited < 1 << @day.sites.size and are_filled(@tables, @day, visited, 0)
  proved require are_left(others, @day, visited)
  claim @day == old @day and are_filled(@tables, @day, visited + 1, 0)
  claim result == homecoming(@day, visited)

  var ready = [unreached; place_lanes], back = unreached, has_route = false
  for taken in 0..break_count + 1 {
    invariant @day == old @day and are_filled(@tables, @day, visited, taken)
    invariant back == recurrence.homecoming_among(@day, visited, taken)
    invariant has_route or every place in 0..=max_sites { ready[place] == unreached }

    spec was_ready = ready
    arrivals = @arrivals_after(visited, taken)
    if has_route {
      @rest_on_arriving(edit ready, taken - 1, arrivals)
    } else {
      ready = copy arrivals
    }

    proof readying(was_ready, arrivals, ready, @day, visited, taken)
    has_route = has_route or arrivals[office] < unreached
    if not has_route {
      proof dead_end(@tables[taken], ready, @day, visited, taken)
      continue
    }

    leaves_time_for_breaks = @after_breaks(taken, break_count, arrivals[office]) < unreached
    if leaves_time_for_breaks { back = min(back, arrivals[office]) }
    @extend_all(visited, taken, others, ready)
  }

  back
}

// Returns the earliest arrival at each place after just these sites and breaks, and where it's
// from.
inline fn Search.arrivals_after(self, visited: SiteSet, taken: BreakCount) -> ByPlace {
  proved require @knows(visited, taken)
  claim every place in 0..=max_sites { result[place] == arrival(@day, visited, taken, place) }

  var arrivals = [unreached; place_lanes]
  if visited == 0 {
    leaves = @after_breaks(0, taken, packed32.pack(@day.hours.opens, office))
    proof leaving_the_office(@day, taken)
    keep_earlier(edit arrivals, leaves, @trips[office])
  }

  each_site(visited, last => {
    invariant every place in 0..=max_sites {
      arrival(@day, visited, taken, place) <= arrivals[place] <= unreached
        and (if visited == 0 { arrivals[place] == arrival(@day, visited, taken, place) })
        and every from in 0..max_sites {
          if has(visited, from) and from < last {
            arrivals[place] <= arrival_from(@day, visited, taken, from, place)
          }
        }
    }

    keep_earlier(edit arrivals, @departure(visited, taken, last), @trips[last])
  })

  arrivals
}

// Returns the earliest that she can leave `last`. Any of the breaks may come after its visit.
inline fn Search.departure(self, visited: SiteSet, taken: BreakCount, last: SiteId) -> Packed32 {
  spec is_known = @knows(visited, taken) and has(visited, last)
  claim if is_known { result == departure(@day, visited, taken, last) }

  var leaves = @finish(visited, 0, last)
  for id in 0..taken {
    leaves = min(@after_break(id, leaves), @finish(visited, id + 1, last))
  }

  leaves
}

// A state's finishing time, above its own site and breaks.
inline fn Search.finish(self, visited: SiteSet, taken: BreakCount, last: SiteId) -> Packed32 {
  claim if @knows(visited, taken) and has(visited, last) {
    result == recurrence.finish(@day, visited, taken, last)
  }

  proof if has(visited, last) { sets.removing(visited, last) }
  packed32.with_origin(@tables[taken].get(visited, last), last, taken)
}

inline fn Search.after_break(self, id: Int, free: Packed32) -> Packed32 {
  claim result == rested(@day, id, free)

  wanted = @day.breaks[id]
  starts = max(packed32.time_of(free), wanted.window.opens)
  finishes = starts + wanted.duration
  is_allowed = starts <= wanted.window.closes and finishes <= @day.hours.closes
  if is_allowed { packed32.with_time(free, finishes) } else { unreached }
}

inline fn Search.after_breaks(self, first: Int, end: Int, free: Packed32) -> Packed32 {
  proved require first <= end and free <= unreached
  claim result == after_run(@day, first, end, free)

  var now = free
  for id in first..end { now = @after_break(id, now) }

  now
}

// She either takes this break at the place that she has come to, or arrives there having had it. If
// those tie, she drives first.
inline fn Search.rest_on_arriving(self, edit ready: ByPlace, id: Int, arrivals: ByPlace) {
  claim every place in 0..place_lanes {
    ready[place] == sooner(rested(@day, id, (old ready)[place]), arrivals[place])
  }

  for place in 0..place_lanes {
    after = @after_break(id, ready[place])
    ready[place] = if packed32.time_of(after) <= packed32.time_of(arrivals[place]) {
      after
    } else {
      arrivals[place]
    }
  }
}

inline fn keep_earlier(edit arrivals: ByPlace, leaves: Packed32, trips: ByPlace) {
  claim every place in 0..place_lanes {
    arrivals[place] == min((old arrivals)[place], leaves +% trips[place])
  }

  // Both terms are below 2^21, so this never wraps. A checked sum wouldn't be vectorized.
  for place in 0..place_lanes {
    arrivals[place] = min(arrivals[place], leaves +% trips[place])
  }
}

inline fn Search.extend_all(
  edit self,
  visited: SiteSet,
  taken: BreakCount,
  others: SiteSet,
  ready: ByPlace,
) {
  proved require visited < 1 << @day.sites.size and are_filled(@tables, @day, visited, taken)
  proved require are_left(others, @day, visited) and taken <= @day.breaks.size
  proved require are_ready(ready, @day, visited, taken)
  claim @day == old @day and are_filled(@tables, @day, visited, taken + 1)

  each_site(others, next => {
    invariant @day == old @day
      and is_filled(@tables[taken], @day, taken, visited, below(others, next))
    invariant are_others_alike(@tables, old @tables, taken)

    spec before = @tables[taken]
    proof {
      sets.adding(visited, next)
      sets.first_sites(visited, @day.sites.size)
      sets.first_sites(with_site(visited, next), @day.sites.size)
    }

    @extend(visited, taken, next, ready[next])
    proof filling(before, @tables[taken], @day, taken, visited, below(others, next), next)
  })
}

// Records the visit to `next` after these sites and breaks, if the rules allow it.
inline fn Search.extend(
  edit self,
  visited: SiteSet,
  taken: BreakCount,
  next: SiteId,
  free: Packed32,
) {
  spec before = (old @tables)[taken]
  spec after = with_site(visited, next)
  spec is_new = taken <= old @day.breaks.size
    and is_state(old @day.sites.size, after, next)
    and before.at(after, next) == unreached
    and not (old @day).sites[next].is_skipped
  claim @day == old @day
  claim are_others_alike(@tables, old @tables, taken)
  claim if is_new {
    @tables[taken].at(after, next) == visit_after(@day, visited, next, free)
      and @tables[taken].differs_only_at(before, after, next)
  }

  proof sets.one_site(visited, next)
  proof sets.comparing(@prerequisites[next], visited)
  site = @day.sites[next]
  starts = max(packed32.time_of(free), site.window.opens)
  finishes = starts + site.duration
  is_ready = @prerequisites[next] & ~visited == 0
  if is_ready and starts <= site.window.closes and finishes <= @day.hours.closes {
    @tables[taken].set(visited | only(next), next, packed32.with_time(free, finishes))
  }
}

inline fn Search.rank(self, visited: SiteSet, returns: Int) -> Rank {
  claim result.mandatory_count == total(visited, mandatory_marks(@day))
  claim result.priority == total(visited, priorities(@day))

  var mandatory_count = 0, priority = 0
  each_site(visited, id => {
    invariant mandatory_count == total(below(visited, id), mandatory_marks(@day))
    invariant priority == total(below(visited, id), priorities(@day))

    proof sets.total_with(below(visited, id), id, mandatory_marks(@day))
    proof sets.total_with(below(visited, id), id, priorities(@day))
    mandatory_count += Int(@day.sites[id].is_mandatory)
    priority += @day.sites[id].priority
  })

  Rank {
    mandatory_count,
    priority,
    visit_count: visited.count_ones(),
    spare_minutes: @day.hours.closes - returns,
  }
}

// Follows the previous stops back to the office.
fn Search.route_to(self, visited: SiteSet, back: Packed32) -> List<Stop> {
  proved require are_filled(@tables, @day, 1 << @day.sites.size, 0)
    and visited < 1 << @day.sites.size
  proved require is_in_time(@day, visited) and back == homecoming(@day, visited)
  claim result == route(@day, visited, back)

  var order = List<Stop>(), left = visited, packed = back
  proof recurrence.homecoming_has_origin(@day, visited)
  for steps in 0..visited.count_ones() {
    invariant left <= visited and left.count_ones() == visited.count_ones() - steps
    invariant recurrence.has_origin(@day, left, packed)
      and packed32.breaks_in(packed) <= @day.breaks.size
    invariant route(@day, visited, back) == route(@day, left, packed) + order.reversed()

    proof recurrence.step_back(@day, left, packed)
    stop = Stop { site: packed32.place_of(packed), breaks_before: packed32.breaks_of(packed) }
    order.push(stop)
    (left, packed) = (left & ~only(stop.site), @tables[stop.breaks_before].get(left, stop.site))
  }

  order.reversed()
}
