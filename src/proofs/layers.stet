// What one layer leads to: just the visits that follow from it, and all of those that are
// promising.
part of routes

// Each entry from `first` on can follow the layer.
spec fn Router.are_all_next(self, first: Size) -> Bool {
  every at in first..@store.entries.size {
    is_next(@limits, @layer.entries, Entry { ..@store.entries[at], source: 0 })
  }
}

// The entries from `first` on have each promising visit that comes after these sites are left.
spec fn Router.has_promising(self, first: Size, legs: Legs, deadline: Int, left: u32) -> Bool {
  left < 1 << max_sites and every next in 0..max_sites {
    if is_promising(@limits, @layer.entries, legs, deadline, left, next) {
      has_entry(@store.entries, first, left, next)
    }
  }
}

// The entries from `first` on are the visits in `nexts`, apart from those of the lanes that are
// left.
spec fn are_runs(
  entries: [Entry],
  first: Size,
  batch: Batch,
  nexts: Batch,
  scratch: Scratch,
  lanes_left: u32,
) -> Bool {
  (every at in first..entries.size {
    entry = entries[at]
    any lane in 0..batch_size {
      has(set_in_lane(nexts, lane), entry.last)
        and entry.left == without_site(set_in_lane(batch, lane), entry.last)
        and entry.packed == scratch.times[lane][entry.last]
    }
  })
    and every lane in 0..batch_size {
      every next in 0..max_sites {
        if has(set_in_lane(nexts, lane), next) and not has_bit32(lanes_left, lane) {
          has_entry(entries, first, set_in_lane(batch, lane), next)
        }
      }
    }
}

proof fn runs_are_next(
  router: Router,
  first: Size,
  batch: Batch,
  count: Int,
  nexts: Batch,
  scratch: Scratch,
  legs: Legs,
  deadline: Int,
) {
  require 0 <= count <= batch_size, are_runs(router.store.entries, first, batch, nexts, scratch, 0)
  require every lane in count..batch_size { nexts[lane] == 0 }
  require every lane in 0..count {
    are_nexts(
      nexts[lane],
      scratch.times[lane],
      router.limits,
      router.layer.entries,
      legs,
      deadline,
      batch[lane],
    )
  }

  claim router.are_all_next(first)
  claim every lane in 0..count { router.has_promising(first, legs, deadline, batch[lane]) }

  prove every lane in 0..count {
    router.has_promising(first, legs, deadline, batch[lane]) and every next in 0..max_sites {
      if has(set_in_lane(nexts, lane), next) {
        left = without_site(set_in_lane(batch, lane), next)
        is_next(router.limits, router.layer.entries, Entry {
          left,
          last: next,
          packed: scratch.times[lane][next],
          source: 0,
        })
      }
    }
  } by {
    prove set_in_lane(nexts, lane) == nexts[lane] and set_in_lane(batch, lane) == batch[lane]
  }
}

proof fn next_level(router: Router, first: Size, size: Int, sites: SiteSet) {
  require first <= router.store.entries.size,
    router.are_all_next(first),
    is_level(router.layer.entries, size, sites)
  claim is_level(router.store.entries[first..], size - 1, sites)

  prove every at in first..router.store.entries.size {
    router.store.entries[at].left.count_ones() == size - 1
      and is_subset(router.store.entries[at].left, sites)
  } by {
    entry = router.store.entries[at]
    unfold is_next(router.limits, router.layer.entries, Entry { ..entry, source: 0 })
    sets.adding(entry.left, entry.last)
  }
}

spec fn Router.only_adds_to(self, before: Router) -> Bool {
  @store.only_adds_to(before.store)
    and identical(@limits, before.limits)
    and identical(@layer, before.layer)
}

proof fn lowest_lane(lanes_left: u32) {
  require lanes_left != 0
  claim lanes_left.trailing_zeros() < batch_size
    and has_bit32(lanes_left, lanes_left.trailing_zeros())
  claim every lane in 0..batch_size {
    has_bit32(lanes_left & (lanes_left - 1), lane)
      == (has_bit32(lanes_left, lane) and lane != lanes_left.trailing_zeros())
  }
}
