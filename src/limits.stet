// What a day's rules imply for every feasible itinerary, worked out before any search.
part proofs/limits

import ./day { Day, Minutes, Place, SiteId, TimeOfDay, max_sites, minutes_per_day, office }
import ./itinerary { Itinerary, is_feasible }
import ./merit { done_by, place_after, time_after }
import ./sets { SiteSet, each_site, has, is_subset, only }

// All spans of more than a day are equally impossible, so they're all stored as this.
pub const too_long = minutes_per_day + 1
pub type Span = u16 where it <= too_long

// There's a lane for each place, rounded up to a whole number of vectors.
pub const span_lanes = 32
pub type Spans = [Span; span_lanes]

pub data Limits {
  day: ProofOnly<Day>,
  opens: TimeOfDay,
  closes: TimeOfDay,
  trips: [Spans; max_sites + 1],
  durations: Spans,

  // No itinerary has a site that isn't in this set. The fields below only describe those that are.
  possible: SiteSet = 0,

  // These include the prerequisites' own prerequisites.
  prerequisites: [SiteSet; max_sites] = [0; max_sites],

  // A visit starts between these, inclusive.
  earliest: Spans = [0; span_lanes],
  latest: Spans = [0; span_lanes],

  // If a visit to `b` is still to come, one to `a` has to start before `cutoffs[b][a]`.
  cutoffs: [Spans; max_sites] = [[0; span_lanes]; max_sites],
}

// The later stages of the search know nothing of a day's rules but this.
pub spec fn Limits.allow(self, itinerary: Itinerary) -> Bool {
  opaque
  visits = itinerary.visits
  (every i in 0..visits.size { @allow_visit(itinerary, i) })
    and visits.size <= max_sites
    and @opens <= itinerary.returns <= @closes
    and if visits.last() is some(last) {
      last.finishes + @trips[last.site][office] <= itinerary.returns
    }
}

pub spec fn Limits.allow_visit(self, itinerary: Itinerary, i: Int) -> Bool {
  opaque

  require 0 <= i < itinerary.visits.size

  visit = itinerary.visits[i]
  site = visit.site
  has(@possible, site)
    and not has(done_by(itinerary, i), site)
    and is_subset(@prerequisites[site], done_by(itinerary, i))
    and time_after(@opens, itinerary, i) + @trips[place_after(itinerary, i)][site] <= visit.starts
    and @earliest[site] <= visit.starts <= @latest[site]
    and visit.finishes == visit.starts + @durations[site]
    and every j in i..itinerary.visits.size {
      visit.starts < @cutoffs[itinerary.visits[j].site][site]
    }
}

// They rule out no feasible itinerary, and are at least as strict as the day's rules. They say
// nothing of breaks, so that takes a day with none.
pub spec fn Limits.are_right(self) -> Bool {
  opaque
  @day.breaks.is_empty()
    and @has_times_of(@day)
    and (every rival: Itinerary {
      if is_feasible(@day, rival) { @allow(rival) }
    })
    and every site in 0..max_sites {
      if has(@possible, site) { @has_rules_of(@day, site) and @has_strict_cutoffs(site) }
    }
}

pub fn Limits.new(day: Day) -> Limits {
  proved require day.breaks.is_empty()
  claim result.day == day and result.are_right()
  claim result.opens == day.hours.opens and result.closes == day.hours.closes

  var limits = Limits {
    day: proof_only(day),
    opens: day.hours.opens,
    closes: day.hours.closes,
    trips: [[too_long; span_lanes]; max_sites + 1],
    durations: [too_long; span_lanes],
  }

  for id, site in day.sites { limits.durations[id] = span(site.duration) }
  for from, row in day.travel {
    for to, minutes in row { limits.trips[from][to] = span(minutes) }
  }

  gaps = shortest_gaps(limits.trips, limits.durations)
  prove limits.has_times_of(day)
  prove every rival: Itinerary {
    if is_feasible(day, rival) { leaves_gaps(day, gaps, rival) }
  } by {
    gaps_are_left(limits, day, gaps, rival)
  }

  limits.find_possible(day, gaps)
  limits.set_cutoffs(gaps)
  prove every rival: Itinerary {
    if is_feasible(day, rival) { limits.allow(rival) }
  } by {
    is_within_limits(limits, day, gaps, rival)
  }

  limits
}

// A site is tried again whenever another is added, since that may be its prerequisite.
fn Limits.find_possible(edit self, day: Day, gaps: Gaps) {
  proved require @has_times_of(day) and @is_sound(day) and are_gaps_of(gaps, day)
  claim @has_times_of(day) and @is_sound(day) and has_first_visits(@possible, day, day.sites.size)

  for round in 0..day.sites.size {
    invariant @has_times_of(day) and @is_sound(day) and has_first_visits(@possible, day, round)

    before = @possible
    for id in 0..day.sites.size {
      invariant is_subset(before, @possible) and adds_next_visits(@possible, before, day, id)

      if @possible & only(id) == 0 { @add_if_possible(day, gaps, id) }
    }

    if @possible == before {
      proof settles(before, day, day.sites.size)
      break
    }
  }
}

inline fn span(minutes: Minutes) -> Span { u16(min(minutes, too_long)) }

// The least time from leaving one place to reaching another, perhaps by way of other visits.
type Gaps = [Spans; max_sites + 1]

simd fn shortest_gaps(trips: [Spans; max_sites + 1], durations: Spans) -> Gaps {
  claim are_shortest(result, trips, durations, max_sites)

  var gaps = trips
  for middle in 0..max_sites {
    spec before = gaps
    onward = copy gaps[middle]
    for from, edit row in gaps {
      invariant adds_detours(gaps, before, durations, middle, from)

      leaves = row[middle] + durations[middle]
      for to in 0..span_lanes { row[to] = min(row[to], leaves + onward[to]) }
    }
  }

  gaps
}

fn Limits.add_if_possible(edit self, day: Day, gaps: Gaps, id: SiteId) {
  proved require @has_times_of(day) and @is_sound(day) and are_gaps_of(gaps, day)
  proved require not has(@possible, id)
  claim @has_times_of(day) and @is_sound(day) and is_subset(old @possible, @possible)
  claim every rival: Itinerary {
    every i, visit in rival.visits {
      if is_feasible(day, rival)
          and visit.site == id
          and is_subset(done_by(rival, i), old @possible) {
        has(@possible, id)
      }
    }
  }

  site = day.sites[id]
  var earliest: Int = max(site.window.opens, @opens + gaps[office][id]), prerequisites: SiteSet = 0
  latest = min(site.window.closes, @closes - @durations[id] - gaps[id][office])
  prove every rival: Itinerary {
    every i, visit in rival.visits {
      if is_feasible(day, rival) and visit.site == id {
        earliest <= visit.starts <= latest
          and not site.is_skipped
          and every first in site.prerequisites { has(done_by(rival, i), first) }
      }
    }
  }

  for at, first in site.prerequisites {
    invariant every other in site.prerequisites[..at] { other != id and has(prerequisites, other) }

    if @possible & only(first) == 0 { return }
    prove every rival: Itinerary {
      every i, visit in rival.visits {
        if is_feasible(day, rival) and visit.site == id {
          @earliest[first] + @durations[first] + gaps[first][id] <= visit.starts
            and is_subset(@prerequisites[first] | only(first), done_by(rival, i))
        }
      }
    } by {
      after_prerequisite(self, day, gaps, rival, i, first)
    }

    prerequisites |= @prerequisites[first] | only(first)
    earliest = max(earliest, Int(@earliest[first]) + @durations[first] + gaps[first][id])
  }

  if site.is_skipped or earliest > latest { return }
  @possible |= only(id)
  @prerequisites[id] = prerequisites
  @earliest[id] = u16(earliest)
  @latest[id] = u16(latest)
}

fn Limits.set_cutoffs(edit self, gaps: Gaps) {
  claim self == Limits { ..old self, cutoffs: @cutoffs }
  claim every site in 0..max_sites {
    if has(@possible, site) { @has_cutoffs(gaps, site) and @has_strict_cutoffs(site) }
  }

  each_site(@possible, site => {
    invariant every done in 0..max_sites {
      every later in 0..max_sites {
        if has(@possible, done) and done < site {
          @cutoffs[later][done] == (old self).cutoff(gaps, done, later)
        }
      }
    }

    column = @cutoffs_for(gaps, site)
    for later in 0..max_sites { @cutoffs[later][site] = column[later] }
  })
}

inline fn Limits.cutoffs_for(self, gaps: Gaps, site: SiteId) -> [Span; max_sites] {
  claim every later in 0..max_sites { result[later] == @cutoff(gaps, site, later) }

  var cutoffs = [Span(0); max_sites]
  for later in 0..max_sites {
    last_start = Int(@latest[later]) - gaps[site][later] - @durations[site]
    is_prerequisite = @prerequisites[site] & only(later) != 0
    cutoffs[later] = if is_prerequisite { 0 } else { u16(max(last_start + 1, 0)) }
  }

  cutoffs[site] = @latest[site] + 1
  cutoffs
}

// An itinerary could be made up of these sites, as far as their own rules go.
pub spec fn Limits.are_met_by(self, sites: SiteSet) -> Bool {
  opaque
  every site in 0..max_sites {
    if has(sites, site) {
      has(@possible, site) and is_subset(@prerequisites[site], sites)
    }
  }
}

// The sites that can't be in the same itinerary as this one, because neither can come first.
pub fn Limits.conflicts(self, site: SiteId) -> SiteSet {
  claim @are_conflicts(site, result)

  var conflicts: SiteSet = 0
  each_site(@possible, other => {
    invariant @are_conflicts(site, conflicts)

    if not (@can_precede(site, other) | @can_precede(other, site)) { conflicts |= only(other) }
  })

  conflicts
}

pub spec fn Limits.are_conflicts(self, site: SiteId, others: SiteSet) -> Bool {
  every other in 0..max_sites {
    if has(others, other) {
      not @can_precede(site, other) and not @can_precede(other, site)
    }
  }
}

inline fn Limits.can_precede(self, first: SiteId, later: SiteId) -> Bool {
  @earliest[first] < @cutoffs[later][first]
}

// A leg is the time from finishing one visit to starting the next, so it includes any wait. The
// last leg lasts until the deadline, which is when she has to be back. These functions return the
// least that a leg can take, which is `too_long` if it can't be made.
pub inline fn Limits.first_leg(self, to: SiteId) -> Span {
  if @prerequisites[to] != 0 { return too_long }
  u16(max(Int(@trips[office][to]), @earliest[to] - @opens))
}

pub inline fn Limits.leg(self, from: SiteId, to: SiteId) -> Span {
  trip: Int = @trips[from][to]
  duration: Int = @durations[from]
  is_late = @earliest[from] + duration + trip > @latest[to]
  if (from == to) | is_late | (@prerequisites[from] & only(to) != 0) { return too_long }
  u16(max(trip, @earliest[to] - duration - @latest[from]))
}

pub inline fn Limits.last_leg(self, from: SiteId, deadline: TimeOfDay) -> Span {
  u16(max(Int(@trips[from][office]), deadline - @latest[from] - @durations[from]))
}
