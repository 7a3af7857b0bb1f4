// Why the recurrence is never behind a feasible itinerary, and why its own route keeps to its
// times.
part of recurrence

proof fn homecoming_is_least(day: Day, visited: SiteSet, end: Int) {
  require 0 <= end <= day.breaks.size + 1
  decreases end

  spec least = homecoming_among(day, visited, end)
  claim every taken in 0..end {
    if can_end_day(day, visited, taken) { least <= arrival(day, visited, taken, office) }
  }

  claim least == unreached or any taken in 0..end {
    can_end_day(day, visited, taken) and least == arrival(day, visited, taken, office)
  }

  if end > 0 { homecoming_is_least(day, visited, end - 1) }
}

proof fn departure_keeps_up(
  day: Day,
  visited: SiteSet,
  had: BreakCount,
  taken: BreakCount,
  last: Place,
  free: Int,
) {
  require had <= taken, packed32.time_in(finish(day, visited, had, last)) <= free
  decreases taken
  claim packed32.time_in(departure(day, visited, taken, last))
    <= after_breaks(day, had, taken, free)

  if had < taken { departure_keeps_up(day, visited, had, taken - 1, last, free) }
}

proof fn ready_keeps_up(
  day: Day,
  visited: SiteSet,
  had: BreakCount,
  taken: BreakCount,
  place: Place,
  arrives: Int,
) {
  require had <= taken, packed32.time_in(arrival(day, visited, had, place)) <= arrives
  decreases taken
  claim packed32.time_in(ready(day, visited, taken, place))
    <= after_breaks(day, had, taken, arrives)

  if had < taken { ready_keeps_up(day, visited, had, taken - 1, place, arrives) }
}

// After `count` visits, it gets to the rival's next stop as soon as the rival does.
proof fn keeps_up(day: Day, rival: Itinerary, count: Int) {
  require is_feasible(day, rival), 0 <= count <= rival.visits.size
  decreases count

  spec arrives = merit.next_arrival(rival, count)
  spec taken = taken_by(rival.breaks, arrives)
  claim 0 <= taken <= day.breaks.size
    and packed32.time_in(arrival(day, done_by(rival, count), taken, place_next(rival, count)))
      <= arrives

  free = time_after(day.hours.opens, rival, count)
  (had, last) = (taken_by(rival.breaks, free), place_after(rival, count))
  merit.feasible_journey(day, rival, count)
  if count > 0 {
    (before, visit) = (done_by(rival, count - 1), rival.visits[count - 1])
    merit.feasible_visit(day, rival, count - 1)
    merit.feasible_journey(day, rival, count - 1)
    keeps_up(day, rival, count - 1)
    ready_keeps_up(day, before, taken_by(rival.breaks, visit.arrives), had, last, visit.arrives)
    sets.adding(before, last)
    prove packed32.time_in(cell(day, before, had, last)) <= visit.finishes
  }

  departure_keeps_up(day, done_by(rival, count), had, taken, last, free)
  arrival_is_least(day, done_by(rival, count), taken, place_next(rival, count))
}

// The stop and the breaks in `packed` are those of a state that's reached, or of the day's start.
pub spec fn has_origin(day: Day, visited: SiteSet, packed: Int) -> Bool {
  packed >= 0
    and can_be_last(visited, packed32.place_in(packed))
    and origin_time(day, visited, packed) <= day.hours.closes
}

spec fn origin_time(day: Day, visited: SiteSet, packed: Int) -> Int {
  require packed >= 0, packed32.place_in(packed) <= office

  packed32.time_in(finish(day, visited, packed32.breaks_in(packed), packed32.place_in(packed)))
}

proof fn departure_has_origin(day: Day, visited: SiteSet, taken: BreakCount, last: Place) {
  spec leaves = departure(day, visited, taken, last)

  require can_be_last(visited, last), leaves < unreached
  decreases taken

  claim packed32.place_in(leaves) == last
    and packed32.breaks_in(leaves) <= taken
    and has_origin(day, visited, leaves)
  claim packed32.time_in(leaves)
    == after_breaks(day, packed32.breaks_in(leaves), taken, origin_time(day, visited, leaves))

  if leaves != finish(day, visited, taken, last) {
    departure_has_origin(day, visited, taken - 1, last)
  }
}

pub proof fn same_origin(a: Int, b: Int) {
  require a >= 0, b >= 0, packed32.origin_in(a) == packed32.origin_in(b)
  claim packed32.place_in(a) == packed32.place_in(b)
    and packed32.breaks_in(a) == packed32.breaks_in(b)
}

pub proof fn arrival_has_origin(day: Day, visited: SiteSet, taken: BreakCount, place: Place) {
  spec arrives = arrival(day, visited, taken, place)

  require arrives < unreached

  claim packed32.breaks_in(arrives) <= taken and has_origin(day, visited, arrives)
  claim packed32.time_in(arrives)
    == after_breaks(day, packed32.breaks_in(arrives), taken, origin_time(day, visited, arrives))
      + trip(day, packed32.place_in(arrives), place)

  departure_has_origin(day, visited, taken, packed32.place_in(arrives))
}

// How many breaks she had had when she arrived, on her way to being ready at a place.
spec fn taken_on_arrival(
  day: Day,
  visited: SiteSet,
  taken: BreakCount,
  place: Place,
) -> BreakCount {
  decreases taken
  claim result <= taken

  if taken == 0 or ready(day, visited, taken, place) == arrival(day, visited, taken, place) {
    return taken
  }

  taken_on_arrival(day, visited, taken - 1, place)
}

proof fn ready_has_arrival(day: Day, visited: SiteSet, taken: BreakCount, place: Place) {
  spec free = ready(day, visited, taken, place)

  require free < unreached
  decreases taken

  spec had = taken_on_arrival(day, visited, taken, place)
  spec arrives = arrival(day, visited, had, place)
  claim arrives < unreached and packed32.origin_in(arrives) == packed32.origin_in(free)
  claim packed32.time_in(free) == after_breaks(day, had, taken, packed32.time_in(arrives))

  if had < taken { ready_has_arrival(day, visited, taken - 1, place) }
}

pub proof fn step_back(day: Day, visited: SiteSet, packed: Int) {
  require visited != 0, has_origin(day, visited, packed)

  spec last = packed32.place_in(packed)
  spec taken = packed32.breaks_in(packed)
  spec before = without_site(visited, last)
  spec state = cell(day, before, taken, last)
  claim has(visited, last)
    and last < day.sites.size
    and has_origin(day, before, state)
    and packed32.breaks_in(state) <= taken
  claim before < visited and before.count_ones() == visited.count_ones() - 1
  claim with_site(before, last) == visited and visited & ~(1 << last) == before
  claim route(day, visited, packed)
    == route(day, before, state) + [Stop { site: last, breaks_before: taken }]

  had = taken_on_arrival(day, before, taken, last)
  sets.removing(visited, last)
  ready_has_arrival(day, before, taken, last)
  arrival_has_origin(day, before, had, last)
  same_origin(state, arrival(day, before, had, last))
}

pub proof fn homecoming_has_origin(day: Day, visited: SiteSet) {
  require is_in_time(day, visited)

  spec back = homecoming(day, visited)
  claim has_origin(day, visited, back) and packed32.breaks_in(back) <= day.breaks.size

  prove every taken in 0..=day.breaks.size {
    if back == arrival(day, visited, taken, office) {
      has_origin(day, visited, back) and packed32.breaks_in(back) <= taken
    }
  } by {
    arrival_has_origin(day, visited, taken, office)
  }
}

proof fn route_has_its_sites(day: Day, visited: SiteSet, packed: Int) {
  require has_origin(day, visited, packed)
  decreases visited

  spec order = route(day, visited, packed)
  claim every site in 0..max_sites { timing.has_stop(order, site) == has(visited, site) }
  claim sites_of_order(order) == visited
  claim timing.last_place(order) == packed32.place_in(packed)
    and timing.breaks_had(order) == packed32.breaks_in(packed)

  if visited != 0 {
    (last, taken) = (packed32.place_in(packed), packed32.breaks_in(packed))
    before = without_site(visited, last)
    step_back(day, visited, packed)
    route_has_its_sites(day, before, cell(day, before, taken, last))
  }
}

proof fn route_keeps_time(day: Day, visited: SiteSet, packed: Int) {
  require has_origin(day, visited, packed)
  decreases visited
  claim timing.finish_of(day, route(day, visited, packed)) <= origin_time(day, visited, packed)

  if visited != 0 {
    (last, taken) = (packed32.place_in(packed), packed32.breaks_in(packed))
    before = without_site(visited, last)
    (state, had) = (cell(day, before, taken, last), taken_on_arrival(day, before, taken, last))
    arrives = arrival(day, before, had, last)
    step_back(day, visited, packed)
    route_keeps_time(day, before, state)
    route_has_its_sites(day, before, state)
    ready_has_arrival(day, before, taken, last)
    arrival_has_origin(day, before, had, last)
    same_origin(state, arrives)
    starts = max(packed32.time_in(ready(day, before, taken, last)), day.sites[last].window.opens)
    stop = Stop { site: last, breaks_before: taken }
    free = origin_time(day, before, state)
    timing.one_more_stop(
      day,
      route(day, before, state),
      stop,
      free,
      had,
      packed32.time_in(arrives),
      starts,
    )
  }
}

// If she makes no visits, she's back as the day begins.
pub proof fn staying_at_the_office(day: Day) {
  require breaks_fit(day)
  claim homecoming(day, 0) == packed32.of(day.hours.opens, office, 0)

  homecoming_is_least(day, 0, day.breaks.size + 1)
  prove every taken in 0..=day.breaks.size {
    if arrival(day, 0, taken, office) < unreached {
      arrival(day, 0, taken, office) >= packed32.of(day.hours.opens, office, 0)
    }
  } by {
    arrival_has_origin(day, 0, taken, office)
  }
}
