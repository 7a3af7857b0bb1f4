// Why the table is filled as recurrence.stet says.
part of full_search

// The table has the states that follow each set below `end`, and those that follow `end` itself by
// a visit to one of `nexts`. It has no others yet.
spec fn is_filled(states: States, day: Day, taken: BreakCount, end: Int, nexts: SiteSet) -> Bool {
  every visited: SiteSet {
    every last: SiteId {
      if is_state(day.sites.size, visited, last) {
        before = without_site(visited, last)
        is_made = before < end or (before == end and has(nexts, last))
        states.at(visited, last) == if is_made { cell(day, before, taken, last) } else { unreached }
      }
    }
  }
}

// The tables have the states that follow each set below `end`, and the first `count` of them also
// have those that follow `end` itself.
spec fn are_filled(tables: Tables, day: Day, end: Int, count: Int) -> Bool {
  every taken in 0..=day.breaks.size {
    is_filled(tables[taken], day, taken, if taken < count { end + 1 } else { end }, 0)
  }
}

spec fn are_ready(ready: ByPlace, day: Day, visited: SiteSet, taken: BreakCount) -> Bool {
  every place in 0..=max_sites { ready[place] == recurrence.ready(day, visited, taken, place) }
}

proof fn filling(
  before: States,
  after: States,
  day: Day,
  taken: BreakCount,
  visited: SiteSet,
  nexts: SiteSet,
  next: SiteId,
) {
  require is_filled(before, day, taken, visited, nexts), not has(visited, next)
  require after.at(with_site(visited, next), next) == cell(day, visited, taken, next)
  require after.site_count() == day.sites.size
  require after.differs_only_at(before, with_site(visited, next), next)
  claim is_filled(after, day, taken, visited, with_site(nexts, next))

  sets.adding(visited, next)
  prove every other: SiteSet {
    if has(other, next) and without_site(other, next) == visited {
      other == with_site(visited, next)
    }
  }
}
