// What a day's rules imply for every feasible itinerary, worked out before any search.
import ./day { Day, Minutes, Place, SiteId, TimeOfDay, max_sites, minutes_per_day, office }
import ./states { SiteSet, each_site, only }

// All spans of more than a day are equally impossible, so they're all stored as this.
pub const too_long = minutes_per_day + 1
pub type Span = u16 where it <= too_long

// There's a lane for each place, rounded up to a whole number of vectors.
pub const lanes = 32
pub type Spans = [Span; lanes]

pub data Limits {
  opens: TimeOfDay,
  closes: TimeOfDay,
  trips: [Spans; max_sites + 1],
  durations: Spans,

  // No itinerary has a site that isn't in this set. The fields below only describe those that are.
  possible: SiteSet = 0,

  // These include the prerequisites' own prerequisites.
  prerequisites: [SiteSet; max_sites] = [0; max_sites],

  // A visit starts between these, inclusive.
  earliest: Spans = [0; lanes],
  latest: Spans = [0; lanes],

  // If a visit to `b` is still to come, one to `a` has to start before `cutoffs[b][a]`.
  cutoffs: [Spans; max_sites] = [[0; lanes]; max_sites],
}

pub fn Limits.new(day: Day) -> Limits {
  var limits = Limits {
    opens: day.hours.opens,
    closes: day.hours.closes,
    trips: [[too_long; lanes]; max_sites + 1],
    durations: [too_long; lanes],
  }

  for id, site in day.sites { limits.durations[id] = span(site.duration) }
  for from, row in day.travel {
    for to, minutes in row { limits.trips[from][to] = span(minutes) }
  }

  gaps = shortest_gaps(limits.trips, limits.durations)

  // A site is tried again whenever another is added, since that may be its prerequisite.
  for _ in day.sites {
    before = limits.possible
    for id in 0..day.sites.size {
      if limits.possible & only(id) == 0 { limits.add_if_possible(day, gaps, id) }
    }

    if limits.possible == before { break }
  }

  limits.set_cutoffs(gaps)
  limits
}

inline fn span(minutes: Minutes) -> Span { u16(min(minutes, too_long)) }

// The least time from leaving one place to reaching another, perhaps by way of other visits.
type Gaps = [Spans; max_sites + 1]

simd fn shortest_gaps(trips: [Spans; max_sites + 1], durations: Spans) -> Gaps {
  var gaps = trips
  for middle in 0..max_sites {
    onward = copy gaps[middle]
    for edit row in gaps {
      leaves = row[middle] + durations[middle]
      for to in 0..lanes { row[to] = min(row[to], leaves + onward[to]) }
    }
  }

  gaps
}

fn Limits.add_if_possible(edit self, day: Day, gaps: Gaps, id: SiteId) {
  site = day.sites[id]
  var earliest: Int = max(site.window.opens, @opens + gaps[office][id]), prerequisites: SiteSet = 0
  for first in site.prerequisites {
    if @possible & only(first) == 0 { return }
    prerequisites |= only(first) | @prerequisites[first]
    earliest = max(earliest, Int(@earliest[first]) + @durations[first] + gaps[first][id])
  }

  latest = min(site.window.closes, @closes - @durations[id] - gaps[id][office])
  if earliest > latest { return }
  @possible |= only(id)
  @prerequisites[id] = prerequisites
  @earliest[id] = u16(earliest)
  @latest[id] = u16(latest)
}

fn Limits.set_cutoffs(edit self, gaps: Gaps) {
  each_site(@possible, site => {
    for later in 0..max_sites {
      last_start = Int(@latest[later]) - gaps[site][later] - @durations[site]
      @cutoffs[later][site] = u16(max(last_start + 1, 0))
    }

    each_site(@prerequisites[site], first => { @cutoffs[first][site] = 0 })
    @cutoffs[site][site] = @latest[site] + 1
  })
}

// The sites that can't be in the same itinerary as this one, because neither can come first.
pub fn Limits.conflicts(self, site: SiteId) -> SiteSet {
  var conflicts: SiteSet = 0
  each_site(@possible, other => {
    if not (@can_precede(site, other) | @can_precede(other, site)) { conflicts |= only(other) }
  })

  conflicts
}

inline fn Limits.can_precede(self, first: SiteId, later: SiteId) -> Bool {
  @earliest[first] < @cutoffs[later][first]
}

// A leg is the time from finishing one visit to starting the next, so it includes any wait. The
// last leg lasts until the deadline, which is when she has to be back. These functions return the
// least that a leg can take, which is `too_long` if it can't be made.
pub inline fn Limits.first_leg(self, to: SiteId) -> Span {
  if @prerequisites[to] != 0 { return too_long }
  u16(max(Int(@trips[office][to]), @earliest[to] - @opens))
}

pub inline fn Limits.leg(self, from: SiteId, to: SiteId) -> Span {
  trip: Int = @trips[from][to]
  duration: Int = @durations[from]
  is_late = @earliest[from] + duration + trip > @latest[to]
  if (from == to) | is_late | (@prerequisites[from] & only(to) != 0) { return too_long }
  u16(max(trip, @earliest[to] - duration - @latest[from]))
}

pub inline fn Limits.last_leg(self, from: SiteId, deadline: TimeOfDay) -> Span {
  u16(max(Int(@trips[from][office]), deadline - @latest[from] - @durations[from]))
}
