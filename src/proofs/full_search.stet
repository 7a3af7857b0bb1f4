// Why the table is filled as recurrence.stet says.
part of full_search

// The table has the states that follow each set below `end`, and those that follow `end` itself by
// a visit to one of `nexts`. It has no others yet.
spec fn is_filled(states: States, day: Day, end: Int, nexts: SiteSet) -> Bool {
  every visited: SiteSet {
    every last: SiteId {
      if is_state(day.sites.size, visited, last) {
        before = without_site(visited, last)
        is_made = before < end or (before == end and has(nexts, last))
        states.at(visited, last) == if is_made { cell(day, before, last) } else { unreached }
      }
    }
  }
}

proof fn filling(
  before: States,
  after: States,
  day: Day,
  visited: SiteSet,
  nexts: SiteSet,
  next: SiteId,
) {
  require is_filled(before, day, visited, nexts), not has(visited, next)
  require after.at(with_site(visited, next), next) == cell(day, visited, next)
  require after.site_count() == day.sites.size
  require after.differs_only_at(before, with_site(visited, next), next)
  claim is_filled(after, day, visited, with_site(nexts, next))

  sets.adding(visited, next)
  prove every other: SiteSet {
    if has(other, next) and without_site(other, next) == visited {
      other == with_site(visited, next)
    }
  }
}

// A set that no route gets through leads to no states.
proof fn dead_end(states: States, day: Day, visited: SiteSet) {
  require arrival(day, visited, office) == unreached, is_filled(states, day, visited, 0)
  claim is_filled(states, day, visited + 1, 0)
}
