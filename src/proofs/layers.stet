// What one layer leads to: just the visits that follow from it, and all of those that are
// promising.
part of routes

spec fn arrival_by(limits: Limits, entry: Entry, place: Place) -> Int {
  arrives = packed16.time_in(entry.packed) + limits.trips[entry.last][place]
  min(packed16.of(arrives, entry.last), u16.max_value())
}

// The earliest arrival at a place, from the states of a layer that have these sites left.
spec fn earliest(limits: Limits, layer: [Entry], left: Int, place: Place) -> Int {
  opaque

  claim result <= u16.max_value()
  claim every entry in layer {
    if entry.left == left { result <= arrival_by(limits, entry, place) }
  }

  claim result == u16.max_value() or any entry in layer {
    entry.left == left and result == arrival_by(limits, entry, place)
  }

  entry = layer.last() else return u16.max_value()
  others = earliest(limits, layer[..layer.size - 1], left, place)
  if entry.left == left { min(others, arrival_by(limits, entry, place)) } else { others }
}

spec fn are_earliest(arrivals: Times, limits: Limits, layer: [Entry], left: Int) -> Bool {
  every place in 0..=max_sites { arrivals[place] == earliest(limits, layer, left, place) }
}

// The arrivals take in the group's states that come after `cursor`, and no others'.
spec fn takes_in(arrivals: Times, limits: Limits, layer: [Entry], left: Int, cursor: Int) -> Bool {
  opaque
  every place in 0..=max_sites {
    earliest(limits, layer, left, place) <= arrivals[place] and every at, entry in layer {
      if at > cursor and entry.left == left { arrivals[place] <= arrival_by(limits, entry, place) }
    }
  }
}

proof fn chain_goes_on(
  after: Times,
  before: Times,
  limits: Limits,
  layer: [Entry],
  links: [u32],
  at: Int,
) {
  require 0 <= at < layer.size,
    are_linked(layer, links),
    takes_in(before, limits, layer, layer[at].left, at)
  require every place in 0..=max_sites {
    after[place] == min(before[place], arrival_by(limits, layer[at], place))
  }

  spec left = layer[at].left
  claim at < links.size
    and if links[at] == end_of_chain {
      are_earliest(after, limits, layer, left)
    } else {
      links[at] < at
        and layer[links[at]].left == left
        and takes_in(after, limits, layer, left, links[at])
    }
}

// Each lane that has a turn coming is partway through its chain, and the others have finished.
spec fn Router.is_turning(
  self,
  groups: [Group],
  arrivals: [Times; batch_size],
  ring: Batch,
  taken: Int,
  added: Int,
  turns: [Int],
) -> Bool {
  0 <= taken <= added <= taken + batch_size
    and turns.size == groups.size
    and groups.size <= batch_size
    and (every turn in taken..added { turns.get(ring[turn % batch_size] % batch_size) == turn })
    and every lane, turn in turns {
      if turn < taken {
        are_earliest(arrivals[lane], @limits, @layer.entries, groups[lane].left)
      } else {
        at = ring[turn % batch_size] / batch_size
        turn < added
          and ring[turn % batch_size] % batch_size == lane
          and at < @layer.entries.size
          and @layer.entries[at].left == groups[lane].left
          and takes_in(arrivals[lane], @limits, @layer.entries, groups[lane].left, at)
      }
    }
}

// The entry is a visit that can follow the layer.
spec fn is_next(limits: Limits, layer: [Entry], entry: Entry) -> Bool {
  opaque
  if entry.last == office or has(entry.left, entry.last) { return false }
  before = with_site(entry.left, entry.last)
  arrival = earliest(limits, layer, before, entry.last)
  (any other in layer { other.left == before })
    and beats_cutoffs(limits, before, entry.last, start_of(limits, entry.last, arrival))
    and entry.packed == packed_finish(limits, entry.last, arrival)
}

// A visit to `next` can follow the layer, and begins a path that might meet the deadline.
spec fn is_promising(
  limits: Limits,
  layer: [Entry],
  legs: Legs,
  deadline: Int,
  left: SiteSet,
  next: SiteId,
) -> Bool {
  opaque
  starts = start_of(limits, next, earliest(limits, layer, left, next))
  has(left, next) and beats_cutoffs(limits, left, next, starts) and any path: List<SiteId> {
    is_path(path, left)
      and path[0] == next
      and ticks_of(legs, path) <= (deadline - starts) * ticks_per_minute
  }
}

// `nexts` has every promising visit, and each is a visit that can follow the layer.
spec fn are_nexts(
  nexts: u32,
  finishes: Times,
  limits: Limits,
  layer: [Entry],
  legs: Legs,
  deadline: Int,
  left: u32,
) -> Bool {
  opaque
  if nexts >= 1 << max_sites or left >= 1 << max_sites { return false }
  every next in 0..max_sites {
    if has(nexts, next) {
      is_next(limits, layer, Entry {
        left: without_site(left, next),
        last: next,
        packed: finishes[next],
        source: 0,
      })
    } else {
      not is_promising(limits, layer, legs, deadline, left, next)
    }
  }
}

proof fn promising_is_in_time(
  limits: Limits,
  layer: [Entry],
  trees: Trees,
  extras: Extras,
  lane: Int,
  deadline: Int,
  left: SiteSet,
  next: SiteId,
) {
  require 0 <= lane < batch_size, trees.are_bounds(extras, lane, left), is_subset(left, trees.sites)
  require is_promising(limits, layer, trees.graph.legs, deadline, left, next)

  spec starts = start_of(limits, next, earliest(limits, layer, left, next))
  claim has(left, next) and beats_cutoffs(limits, left, next, starts)
  claim starts * ticks_per_minute + trees.graph.tolls.entering[next]
    <= deadline * ticks_per_minute - trees.bound_from_first_visit(extras, lane, left.count_ones())
}

proof fn visit_is_next(limits: Limits, layer: [Entry], left: SiteSet, next: SiteId, packed: Int) {
  spec arrival = earliest(limits, layer, left, next)

  require has(left, next), any other in layer { other.left == left }
  require beats_cutoffs(limits, left, next, start_of(limits, next, arrival)),
    packed == packed_finish(limits, next, arrival)

  spec entry = Entry { left: without_site(left, next), last: next, packed, source: 0 }
  claim is_next(limits, layer, entry)

  sets.removing(left, next)
}

// Each entry from `first` on can follow the layer.
spec fn Router.are_all_next(self, first: Size) -> Bool {
  every at in first..@store.entries.size {
    is_next(@limits, @layer.entries, Entry { ..@store.entries[at], source: 0 })
  }
}

// The entries from `first` on have each promising visit that comes after these sites are left.
spec fn Router.has_promising(self, first: Size, legs: Legs, deadline: Int, left: u32) -> Bool {
  left < 1 << max_sites and every next in 0..max_sites {
    if is_promising(@limits, @layer.entries, legs, deadline, left, next) {
      has_entry(@store.entries, first, left, next)
    }
  }
}

// The entries from `first` on are the visits in `nexts`, apart from those of the lanes that are
// left.
spec fn are_runs(
  entries: [Entry],
  first: Size,
  batch: Batch,
  nexts: Batch,
  scratch: Scratch,
  lanes_left: u32,
) -> Bool {
  (every at in first..entries.size {
    entry = entries[at]
    any lane in 0..batch_size {
      has(set_in_lane(nexts, lane), entry.last)
        and entry.left == without_site(set_in_lane(batch, lane), entry.last)
        and entry.packed == scratch.times[lane][entry.last]
    }
  })
    and every lane in 0..batch_size {
      every next in 0..max_sites {
        if has(set_in_lane(nexts, lane), next) and not has_bit32(lanes_left, lane) {
          has_entry(entries, first, set_in_lane(batch, lane), next)
        }
      }
    }
}

proof fn runs_are_next(
  router: Router,
  first: Size,
  batch: Batch,
  count: Int,
  nexts: Batch,
  scratch: Scratch,
  legs: Legs,
  deadline: Int,
) {
  require 0 <= count <= batch_size, are_runs(router.store.entries, first, batch, nexts, scratch, 0)
  require every lane in count..batch_size { nexts[lane] == 0 }
  require every lane in 0..count {
    are_nexts(
      nexts[lane],
      scratch.times[lane],
      router.limits,
      router.layer.entries,
      legs,
      deadline,
      batch[lane],
    )
  }

  claim router.are_all_next(first)
  claim every lane in 0..count { router.has_promising(first, legs, deadline, batch[lane]) }

  prove every lane in 0..count {
    router.has_promising(first, legs, deadline, batch[lane]) and every next in 0..max_sites {
      if has(set_in_lane(nexts, lane), next) {
        left = without_site(set_in_lane(batch, lane), next)
        is_next(router.limits, router.layer.entries, Entry {
          left,
          last: next,
          packed: scratch.times[lane][next],
          source: 0,
        })
      }
    }
  } by {
    prove set_in_lane(nexts, lane) == nexts[lane] and set_in_lane(batch, lane) == batch[lane]
  }
}

// Every state of the layer has this many sites left, from among those that the trees are for.
spec fn is_level(layer: [Entry], size: Int, sites: SiteSet) -> Bool {
  every entry in layer {
    entry.left.count_ones() == size and is_subset(entry.left, sites)
  }
}

proof fn next_level(router: Router, first: Size, size: Int, sites: SiteSet) {
  require first <= router.store.entries.size,
    router.are_all_next(first),
    is_level(router.layer.entries, size, sites)
  claim is_level(router.store.entries[first..], size - 1, sites)

  prove every at in first..router.store.entries.size {
    router.store.entries[at].left.count_ones() == size - 1
      and is_subset(router.store.entries[at].left, sites)
  } by {
    entry = router.store.entries[at]
    unfold is_next(router.limits, router.layer.entries, Entry { ..entry, source: 0 })
    sets.adding(entry.left, entry.last)
  }
}

spec fn Router.only_adds_to(self, before: Router) -> Bool {
  @store.only_adds_to(before.store)
    and identical(@limits, before.limits)
    and identical(@layer, before.layer)
}

// Each lane that's marked live has some visits to make.
spec fn are_live(live_lanes: u32, batch: Batch, nexts: Batch) -> Bool {
  every lane in 0..batch_size {
    has_bit32(live_lanes, lane) == (nexts[lane] != 0)
      and if nexts[lane] != 0 {
        batch[lane] < 1 << max_sites
          and nexts[lane] < 1 << max_sites
          and is_subset(nexts[lane], batch[lane])
      }
  }
}

proof fn lowest_lane(lanes_left: u32) {
  require lanes_left != 0
  claim lanes_left.trailing_zeros() < batch_size
    and has_bit32(lanes_left, lanes_left.trailing_zeros())
  claim every lane in 0..batch_size {
    has_bit32(lanes_left & (lanes_left - 1), lane)
      == (has_bit32(lanes_left, lane) and lane != lanes_left.trailing_zeros())
  }
}
