// Why the router finds the recurrence's route. No state is ever ahead of the recurrence, and those
// on its route are never dropped, so they have just its times and its stops.
part of routes

spec fn is_sound(day: Day, sites: SiteSet, entry: Entry) -> Bool {
  opaque
  visited = sites & ~entry.left
  if entry.last == office {
    return visited == 0 and packed16.time_in(entry.packed) == day.hours.opens
  }

  has(visited, entry.last)
    and packed16.time_in(cell16(day, without_site(visited, entry.last), entry.last))
      <= packed16.time_in(entry.packed)
}

spec fn are_sound(day: Day, sites: SiteSet, layer: [Entry]) -> Bool {
  every entry in layer { is_sound(day, sites, Entry { ..entry, source: 0 }) }
}

proof fn never_early(limits: Limits, sites: SiteSet, layer: [Entry], left: SiteSet, place: Place) {
  require limits.are_right(), are_sound(limits.day, sites, layer)

  spec found = earliest(limits, layer, left, place)
  spec least = arrival16(limits.day, sites & ~left, place)
  claim found == u16.max_value() or found >= least

  prove every entry in layer {
    if entry.left == left {
      arrival_by(limits, entry, place) >= min(least, u16.max_value())
    }
  }
}

proof fn next_is_sound(limits: Limits, sites: SiteSet, layer: [Entry], entry: Entry) {
  require limits.are_right(), limits.are_met_by(sites), are_sound(limits.day, sites, layer)
  require is_next(limits, layer, entry), every other in layer { is_subset(other.left, sites) }
  claim is_sound(limits.day, sites, entry)

  left = with_site(entry.left, entry.last)
  never_early(limits, sites, layer, left, entry.last)
  starts = start_of(limits, entry.last, earliest(limits, layer, left, entry.last))
  rules_are_kept(limits, sites, left, entry.last, starts)
  sets.same_members(without_site(sites & ~entry.left, entry.last), sites & ~left)
  without_breaks.cell_follows_arrival(limits.day, sites & ~left, entry.last)
}

proof fn rules_are_kept(limits: Limits, sites: SiteSet, left: SiteSet, id: SiteId, starts: Int) {
  require limits.are_right(), limits.are_met_by(sites), has(sites, id), has(left, id)
  require beats_cutoffs(limits, left, id, starts), starts >= limits.earliest[id]

  spec site = limits.day.sites[id]
  claim id < limits.day.sites.size and limits.durations[id] == site.duration
  claim site.window.opens <= limits.earliest[id] and starts <= site.window.closes
  claim starts + site.duration <= limits.day.hours.closes
  claim not site.is_skipped
  claim every first in site.prerequisites { has(sites & ~left, first) }
}

spec fn left_after(best: Itinerary, count: Int) -> SiteSet {
  require 0 <= count <= best.visits.size

  sites_between(best, count, best.visits.size)
}

// The entry is the state that the itinerary is in after `count` visits.
spec fn is_step_of(entry: Entry, best: Itinerary, count: Int) -> Bool {
  require 0 <= count <= best.visits.size

  entry.left == left_after(best, count) and entry.last == place_after(best, count)
}

spec fn keeps_up(layer: [Entry], opens: Int, best: Itinerary, count: Int) -> Bool {
  opaque

  require 0 <= count <= best.visits.size

  any entry in layer {
    is_step_of(entry, best, count)
      and packed16.time_in(entry.packed) <= time_after(opens, best, count)
  }
}

// Each of the itinerary's states has its previous stop, whose own state is stored earlier.
spec fn are_traced(entries: [Entry], best: Itinerary) -> Bool {
  opaque
  every at, entry in entries {
    every count in 1..=best.visits.size {
      if is_step_of(entry, best, count) {
        packed16.place_in(entry.packed) == place_after(best, count - 1)
          and any earlier in 0..at { is_step_of(entries[earlier], best, count - 1) }
      }
    }
  }
}

// `best` is the recurrence's route through the sites, and it meets the deadline.
spec fn is_goal(limits: Limits, sites: SiteSet, deadline: Int, best: Itinerary) -> Bool {
  limits.are_right()
    and is_quickest(limits.day, sites, best)
    and limits.allow(best)
    and best.returns <= deadline
}

proof fn has_goal(limits: Limits, sites: SiteSet, deadline: Int) {
  require limits.are_right(), sites != 0, back_at(limits.day, sites) <= deadline <= limits.closes
  claim is_goal(limits, sites, deadline, itinerary_through(limits.day, sites))

  quickest_is_feasible(limits.day, sites)
}

proof fn sets_at_step(limits: Limits, sites: SiteSet, deadline: Int, best: Itinerary, count: Int) {
  require is_goal(limits, sites, deadline, best), 0 <= count <= best.visits.size
  decreases count

  spec left = left_after(best, count)
  claim sites & ~left == done_by(best, count) and left.count_ones() == best.visits.size - count
  claim if count == 0 {
    left == sites
  } else {
    site = best.visits[count - 1].site
    left == without_site(left_after(best, count - 1), site)
      and left_after(best, count - 1) == with_site(left, site)
  }

  prove left == sites & ~done_by(best, count)
  sets.complement_twice(sites, done_by(best, count))
  if count > 0 {
    site = best.visits[count - 1].site
    sets_at_step(limits, sites, deadline, best, count - 1)
    prove done_by(best, count) == with_site(done_by(best, count - 1), site) and has(sites, site)
    sets.one_less_left(sites, done_by(best, count - 1), site)
  }
}

proof fn arrives_exactly(
  limits: Limits,
  sites: SiteSet,
  deadline: TimeOfDay,
  best: Itinerary,
  layer: [Entry],
  count: Int,
) {
  require is_goal(limits, sites, deadline, best), 0 <= count <= best.visits.size, sites != 0
  require are_sound(limits.day, sites, layer), keeps_up(layer, limits.opens, best, count)

  spec from = place_after(best, count)
  spec to = place_next(best, count)
  spec arrives = time_after(limits.opens, best, count) + limits.trips[from][to]
  claim earliest(limits, layer, left_after(best, count), to) == packed16.of(arrives, from)
  claim if count == best.visits.size { arrives == best.returns }

  prove limits.has_times_of(limits.day)
  sets_at_step(limits, sites, deadline, best, count)
  never_early(limits, sites, layer, left_after(best, count), to)
  if count < best.visits.size { merit.feasible_visit(limits.day, best, count) }
  without_breaks.back_is_arrival(limits.day, sites)
  prove is_on_course(limits.day, best, count)
  prove arrives <= 1440 and limits.trips[from][to] == limits.day.travel[from][to]
}

proof fn next_is_promising(
  limits: Limits,
  legs: Legs,
  sites: SiteSet,
  deadline: TimeOfDay,
  best: Itinerary,
  layer: [Entry],
  count: Int,
) {
  require is_goal(limits, sites, deadline, best),
    0 <= count < best.visits.size,
    legs.are_for(limits, deadline)
  require are_sound(limits.day, sites, layer), keeps_up(layer, limits.opens, best, count)

  spec visit = best.visits[count]
  spec left = left_after(best, count)
  spec packed = packed_finish(limits, visit.site, earliest(limits, layer, left, visit.site))
  claim is_promising(limits, layer, legs, deadline, left, visit.site)
  claim packed16.time_in(packed) <= visit.finishes
    and packed16.place_in(packed) == place_after(best, count)

  arrives_exactly(limits, sites, deadline, best, layer, count)
  starts = start_of(limits, visit.site, earliest(limits, layer, left, visit.site))
  prove every later in 0..max_sites {
    if has(left, later) { starts < limits.cutoffs[later][visit.site] }
  } by {
    prove has(done_by(best, best.visits.size) & ~done_by(best, count), later)
  }

  is_a_path_in_time(legs, limits, deadline, best, count)
}

// The search has made `count` layers, and has dropped nothing that it needs.
spec fn Router.is_on_track(self, best: Itinerary, count: Int) -> Bool {
  0 <= count <= best.visits.size
    and keeps_up(@layer.entries, @limits.opens, best, count)
    and are_traced(@store.entries, best)
}

proof fn starts_on_track(router: Router, sites: SiteSet, deadline: TimeOfDay, best: Itinerary) {
  require is_goal(router.limits, sites, deadline, best),
    router.layer.entries == router.store.entries
  require router.store.entries == [first_entry(router.limits.opens, sites)]
  claim router.is_on_track(best, 0)
}

proof fn starts_sound(limits: Limits, sites: SiteSet) {
  require limits.are_right()
  claim are_sound(limits.day, sites, [first_entry(limits.opens, sites)])
}

proof fn stays_sound(router: Router, first: Size, size: Int, sites: SiteSet) {
  require router.limits.are_right(),
    router.limits.are_met_by(sites),
    first <= router.store.entries.size
  require are_sound(router.limits.day, sites, router.layer.entries),
    is_level(router.layer.entries, size, sites),
    router.are_all_next(first)
  claim are_sound(router.limits.day, sites, router.store.entries[first..])

  prove every at in first..router.store.entries.size {
    is_sound(router.limits.day, sites, Entry { ..router.store.entries[at], source: 0 })
  } by {
    next_is_sound(router.limits, sites, router.layer.entries, Entry {
      ..router.store.entries[at],
      source: 0,
    })
  }
}

proof fn stays_on_track(
  router: Router,
  before: Router,
  legs: Legs,
  sites: SiteSet,
  deadline: TimeOfDay,
  best: Itinerary,
  count: Int,
) {
  spec first = before.store.entries.size
  spec limits = router.limits

  require is_goal(limits, sites, deadline, best),
    0 <= count < best.visits.size,
    legs.are_for(limits, deadline)
  require router.only_adds_to(before),
    before.layer.is_in(before.store),
    before.is_on_track(best, count),
    router.are_all_next(first)
  require are_sound(limits.day, sites, router.layer.entries),
    is_level(router.layer.entries, best.visits.size - count, sites)
  require every entry in router.layer.entries {
    router.has_promising(first, legs, deadline, u32(entry.left))
  }

  claim router.store.entries.size > first
    and keeps_up(router.store.entries[first..], limits.opens, best, count + 1)
  claim are_traced(router.store.entries, best)

  (entries, site, left) = (router.store.entries, best.visits[count].site, left_after(best, count))
  next_is_promising(limits, legs, sites, deadline, best, router.layer.entries, count)
  sets_at_step(limits, sites, deadline, best, count + 1)
  next_level(router, first, best.visits.size - count, sites)
  unfold keeps_up(router.layer.entries, limits.opens, best, count)
  prove every at in 0..first { entries[at] == before.store.entries[at] }

  prove has_entry(entries, first, left, site)
  prove every at in first..entries.size {
    every step in 1..=best.visits.size {
      if is_step_of(entries[at], best, step) {
        step == count + 1
          and entries[at].packed
            == packed_finish(limits, site, earliest(limits, router.layer.entries, left, site))
      }
    }
  } by {
    sets_at_step(limits, sites, deadline, best, step)
  }
}

spec data Goal { sites: SiteSet, deadline: Int, best: Itinerary }

// The previous stops lead from `last` back along the itinerary.
spec fn Router.leads_back(self, last: Int, sites: SiteSet, deadline: Int, best: Itinerary) -> Bool {
  count = best.visits.size
  is_goal(@limits, sites, deadline, best)
    and are_traced(@store.entries, best)
    and last == place_after(best, count)
    and any at in 0..@store.entries.size { is_step_of(@store.entries[at], best, count) }
}

proof fn steps_back(
  limits: Limits,
  sites: SiteSet,
  deadline: Int,
  best: Itinerary,
  entries: [Entry],
  at: Int,
  count: Int,
  left: SiteSet,
) {
  require is_goal(limits, sites, deadline, best),
    1 <= count <= best.visits.size,
    0 <= at < entries.size
  require are_traced(entries, best), left == left_after(best, count)

  spec entry = entries[at]
  spec stop = best.visits[count - 1].site

  require entry.last < max_sites, not has(entry.left, entry.last)

  claim left | (1 << stop) == left_after(best, count - 1)
  claim is_step_of(entry, best, count)
    == (with_site(entry.left, entry.last) == left | (1 << stop) and entry.last == stop)
  claim if is_step_of(entry, best, count) {
    packed16.place_in(entry.packed) == place_after(best, count - 1)
      and any earlier in 0..at { is_step_of(entries[earlier], best, count - 1) }
  }

  sets_at_step(limits, sites, deadline, best, count)
  sets.adding(entry.left, entry.last)
}
