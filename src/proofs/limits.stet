// Why every feasible itinerary is within the limits.
part of limits

pub spec fn Limits.has_times_of(self, day: Day) -> Bool {
  @day == day
    and @opens == day.hours.opens
    and @closes == day.hours.closes
    and (every id, site in day.sites { @durations[id] == min(site.duration, too_long) })
    and every from in 0..=max_sites {
      every to in 0..=max_sites { @trips[from][to] == min(day.travel[from][to], too_long) }
    }
}

// No trip is quicker than its gap, and nor is a detour through a site below `end`.
spec fn are_shortest(gaps: Gaps, trips: Gaps, durations: Spans, end: Int) -> Bool {
  opaque
  every from in 0..=max_sites {
    every to in 0..=max_sites {
      gaps[from][to] <= trips[from][to] and every middle in 0..min(end, max_sites) {
        gaps[from][to] <= gaps[from][middle] + durations[middle] + gaps[middle][to]
      }
    }
  }
}

spec fn adds_detours(
  after: Gaps,
  before: Gaps,
  durations: Spans,
  middle: SiteId,
  end: Int,
) -> Bool {
  every from in 0..=max_sites {
    every to in 0..span_lanes {
      detour = before[from][middle] + durations[middle] + before[middle][to]
      after[from][to] == if from < end { min(before[from][to], detour) } else { before[from][to] }
    }
  }
}

spec fn Limits.is_set_up(self, day: Day, gaps: Gaps) -> Bool {
  @has_times_of(day) and are_shortest(gaps, @trips, @durations, max_sites)
}

// The gaps hold between any two stops of an itinerary, and not just those in a row.
spec fn leaves_gaps(day: Day, gaps: Gaps, rival: Itinerary) -> Bool {
  opaque
  visits = rival.visits
  every j, later in visits {
    day.hours.opens + gaps[office][later.site] <= later.starts
      and later.finishes + gaps[later.site][office] <= day.hours.closes
      and every i in 0..j {
        visits[i].finishes + gaps[visits[i].site][later.site] <= later.starts
      }
  }
}

spec fn are_gaps_of(gaps: Gaps, day: Day) -> Bool {
  every rival: Itinerary {
    if is_feasible(day, rival) { leaves_gaps(day, gaps, rival) }
  }
}

proof fn gap_to_any_place(
  limits: Limits,
  day: Day,
  gaps: Gaps,
  rival: Itinerary,
  i: Int,
  j: Int,
  to: Place,
) {
  require limits.is_set_up(day, gaps), is_feasible(day, rival), 0 <= i <= j <= rival.visits.size
  decreases j
  claim time_after(day.hours.opens, rival, i) + gaps[place_after(rival, i)][to]
    <= time_after(day.hours.opens, rival, j) + day.travel[place_after(rival, j)][to]

  if i < j {
    gap_to_any_place(limits, day, gaps, rival, i, j - 1, rival.visits[j - 1].site)
  }
}

proof fn gaps_are_left(limits: Limits, day: Day, gaps: Gaps, rival: Itinerary) {
  require limits.is_set_up(day, gaps), is_feasible(day, rival)
  claim leaves_gaps(day, gaps, rival)

  visits = rival.visits
  prove every j in 0..visits.size {
    day.hours.opens + gaps[office][visits[j].site] <= visits[j].starts
      and visits[j].finishes + gaps[visits[j].site][office] <= day.hours.closes
  } by {
    merit.feasible_visit(day, rival, j)
    gap_to_any_place(limits, day, gaps, rival, j + 1, visits.size, office)
  }

  prove every j in 0..visits.size {
    every i in 0..j {
      visits[i].finishes + gaps[visits[i].site][visits[j].site] <= visits[j].starts
    }
  } by {
    gap_to_any_place(limits, day, gaps, rival, i + 1, j, visits[j].site)
  }
}

spec fn Limits.has_rules_of(self, day: Day, id: SiteId) -> Bool {
  site = day.sites.get(id) else return false
  site.window.opens <= @earliest[id]
    and @latest[id] <= min(site.window.closes, day.hours.closes - site.duration)
    and not site.is_skipped
    and every first in site.prerequisites { first != id and has(@prerequisites[id], first) }
}

// What has been worked out for the possible sites is true of every visit to one.
spec fn Limits.is_sound(self, day: Day) -> Bool {
  (every site in 0..max_sites {
    if has(@possible, site) { @has_rules_of(day, site) }
  })
    and every rival: Itinerary {
      every i, visit in rival.visits {
        if is_feasible(day, rival) and has(@possible, visit.site) {
          @earliest[visit.site] <= visit.starts <= @latest[visit.site]
            and is_subset(@prerequisites[visit.site], done_by(rival, i))
        }
      }
    }
}

// `after` has each site below `end` that can be visited next, after some of the sites in `before`.
spec fn adds_next_visits(after: SiteSet, before: SiteSet, day: Day, end: Int) -> Bool {
  every rival: Itinerary {
    every i, visit in rival.visits {
      if is_feasible(day, rival) and visit.site < end and is_subset(done_by(rival, i), before) {
        has(after, visit.site)
      }
    }
  }
}

spec fn has_first_visits(possible: SiteSet, day: Day, count: Int) -> Bool {
  every rival: Itinerary {
    every i, visit in rival.visits {
      if is_feasible(day, rival) and i < count { has(possible, visit.site) }
    }
  }
}

proof fn settles(possible: SiteSet, day: Day, count: Int) {
  require adds_next_visits(possible, possible, day, max_sites)
  decreases max(count, 0)
  claim has_first_visits(possible, day, count)

  if count > 0 { settles(possible, day, count - 1) }
}

proof fn after_prerequisite(
  limits: Limits,
  day: Day,
  gaps: Gaps,
  rival: Itinerary,
  i: Int,
  first: SiteId,
) {
  require limits.has_times_of(day), limits.is_sound(day), leaves_gaps(day, gaps, rival)
  require is_feasible(day, rival), 0 <= i < rival.visits.size, has(limits.possible, first)
  require has(done_by(rival, i), first)

  spec visit = rival.visits[i]
  claim limits.earliest[first] + limits.durations[first] + gaps[first][visit.site] <= visit.starts
  claim is_subset(limits.prerequisites[first], done_by(rival, i))
}

spec fn Limits.cutoff(self, gaps: Gaps, site: SiteId, later: SiteId) -> Int {
  if later == site { return @latest[site] + 1 }
  if has(@prerequisites[site], later) { return 0 }
  max(@latest[later] - gaps[site][later] - @durations[site] + 1, 0)
}

// These cutoffs are no tighter than the gaps, the latest starts and the prerequisites call for.
spec fn Limits.has_cutoffs(self, gaps: Gaps, site: SiteId) -> Bool {
  every later in 0..max_sites {
    cutoff = @cutoffs[later][site]
    if later == site {
      cutoff > @latest[site]
    } else {
      has(@prerequisites[site], later)
        or cutoff > @latest[later] - gaps[site][later] - @durations[site]
    }
  }
}

spec fn Limits.has_strict_cutoffs(self, site: SiteId) -> Bool {
  @cutoffs[site][site] <= @latest[site] + 1 and every first in 0..max_sites {
    if first != site and has(@prerequisites[site], first) { @cutoffs[first][site] == 0 }
  }
}

proof fn is_within_limits(limits: Limits, day: Day, gaps: Gaps, rival: Itinerary) {
  require limits.has_times_of(day), limits.is_sound(day), leaves_gaps(day, gaps, rival)
  require is_feasible(day, rival), has_first_visits(limits.possible, day, day.sites.size)
  require every site in 0..max_sites {
    if has(limits.possible, site) { limits.has_cutoffs(gaps, site) }
  }

  claim limits.allow(rival)

  visits = rival.visits
  merit.feasible_sites(day, rival, visits.size)
  prove every i in 0..visits.size { has(limits.possible, visits[i].site) }
  prove every i in 0..visits.size {
    every j in i..visits.size {
      visits[i].starts < limits.cutoffs[visits[j].site][visits[i].site]
    }
  } by {
    merit.feasible_visit(day, rival, i)
    merit.feasible_visit(day, rival, j)
    prove limits.has_cutoffs(gaps, visits[i].site)
    unfold leaves_gaps(day, gaps, rival)
  }

  prove every i in 0..visits.size { limits.allow_visit(rival, i) }
}

// No leg of an itinerary is shorter than these functions say.
pub proof fn legs_are_least(limits: Limits, rival: Itinerary, i: Int, deadline: TimeOfDay) {
  require limits.allow(rival), 0 <= i < rival.visits.size, rival.returns <= deadline

  spec visit = rival.visits[i]
  claim has(limits.possible, visit.site) and not has(done_by(rival, i), visit.site)
  claim visit.finishes == visit.starts + limits.durations[visit.site]
  claim if i == 0 { limits.opens + limits.first_leg(visit.site) <= visit.starts }
  claim if rival.visits.get(i + 1) is some(next) {
    visit.finishes + limits.leg(visit.site, next.site) <= next.starts
  } else {
    visit.finishes + limits.last_leg(visit.site, deadline) <= deadline
  }

  unfold limits.allow(rival)
  unfold limits.allow_visit(rival, i)
  if i + 1 < rival.visits.size {
    sets.one_site(limits.prerequisites[visit.site], rival.visits[i + 1].site)
  }
}

pub proof fn sites_are_possible(limits: Limits, rival: Itinerary) {
  require limits.allow(rival)
  claim is_subset(merit.sites_of(rival), limits.possible)

  prove every i in 0..rival.visits.size { has(limits.possible, rival.visits[i].site) }
}

pub proof fn sites_go_together(limits: Limits, rival: Itinerary, site: SiteId, conflicts: SiteSet) {
  spec sites = merit.sites_of(rival)

  require limits.allow(rival), has(sites, site), limits.are_conflicts(site, conflicts)

  claim conflicts & sites == 0 and is_subset(limits.prerequisites[site], sites)

  i = merit.position_of(rival, rival.visits.size, site)
  unfold limits.allow_visit(rival, i)
  prove every j in 0..rival.visits.size { not has(conflicts, rival.visits[j].site) }

  sets.comparing(conflicts, sites)
}
