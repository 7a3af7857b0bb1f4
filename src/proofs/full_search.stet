// Why the table is filled as recurrence.stet says.
part of full_search

// The table has the states that follow each set below `end`, and those that follow `end` itself by
// a visit to one of `nexts`. It has no others yet.
spec fn is_filled(states: States, day: Day, taken: BreakCount, end: Int, nexts: SiteSet) -> Bool {
  every visited: SiteSet {
    every last: SiteId {
      if is_state(day.sites.size, visited, last) {
        before = without_site(visited, last)
        is_made = before < end or (before == end and has(nexts, last))
        states.at(visited, last) == if is_made { cell(day, before, taken, last) } else { unreached }
      }
    }
  }
}

// The tables have the states that follow each set below `end`, and the first `count` of them also
// have those that follow `end` itself.
spec fn are_filled(tables: Tables, day: Day, end: Int, count: Int) -> Bool {
  every taken in 0..=day.breaks.size {
    is_filled(tables[taken], day, taken, if taken < count { end + 1 } else { end }, 0)
  }
}

spec fn are_others_alike(a: Tables, b: Tables, taken: Int) -> Bool {
  every other in 0..=max_breaks {
    if other != taken { a[other] == b[other] }
  }
}

// The states of this set are final, with up to this many breaks.
spec fn Search.knows(self, visited: SiteSet, taken: Int) -> Bool {
  visited < 1 << @day.sites.size
    and taken <= @day.breaks.size
    and any count in 0..=max_breaks { are_filled(@tables, @day, visited, count) }
}

spec fn are_ready(ready: ByPlace, day: Day, visited: SiteSet, taken: BreakCount) -> Bool {
  every place in 0..=max_sites { ready[place] == recurrence.ready(day, visited, taken, place) }
}

proof fn filling(
  before: States,
  after: States,
  day: Day,
  taken: BreakCount,
  visited: SiteSet,
  nexts: SiteSet,
  next: SiteId,
) {
  require is_filled(before, day, taken, visited, nexts), not has(visited, next)
  require after.at(with_site(visited, next), next) == cell(day, visited, taken, next)
  require after.site_count() == day.sites.size
  require after.differs_only_at(before, with_site(visited, next), next)
  claim is_filled(after, day, taken, visited, with_site(nexts, next))

  sets.adding(visited, next)
  prove every other: SiteSet {
    if has(other, next) and without_site(other, next) == visited {
      other == with_site(visited, next)
    }
  }
}

// A packed time, after the breaks from `first` up to `end`.
spec fn after_run(day: Day, first: Int, end: Int, packed: Int) -> Int {
  min(packed32.retimed(packed, after_breaks(day, first, end, packed32.time_in(packed))), unreached)
}

proof fn leaving_the_office(day: Day, taken: BreakCount) {
  decreases taken
  claim departure(day, 0, taken, office)
    == after_run(day, 0, taken, packed32.of(day.hours.opens, office, 0))

  if taken > 0 { leaving_the_office(day, taken - 1) }
}

proof fn readying(
  before: ByPlace,
  arrivals: ByPlace,
  after: ByPlace,
  day: Day,
  visited: SiteSet,
  taken: BreakCount,
) {
  require if taken > 0 { are_ready(before, day, visited, taken - 1) }
  require every place in 0..=max_sites {
    arrivals[place] == arrival(day, visited, taken, place)
      and after[place]
        == if taken == 0 {
          arrivals[place]
        } else {
          sooner(rested(day, taken - 1, before[place]), arrivals[place])
        }
  }

  claim are_ready(after, day, visited, taken)
}

// A set that no route gets through leads to no states.
proof fn dead_end(states: States, ready: ByPlace, day: Day, visited: SiteSet, taken: BreakCount) {
  require is_filled(states, day, taken, visited, 0), are_ready(ready, day, visited, taken)
  require ready[office] == unreached
  require every place in 0..=max_sites { ready[place] == arrival(day, visited, taken, place) }
  claim every place in 0..=max_sites { ready[place] == unreached }
  claim is_filled(states, day, taken, visited + 1, 0)
}
