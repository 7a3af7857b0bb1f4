// What the stored states mean. A state doesn't hold its set of sites, so each has an entry that
// does.
part of routes

// `left` has the sites that are left after the visit, and `source` is the position of its run.
spec data Entry { left: SiteSet, last: Place, packed: Int, source: Int }

spec fn entry_of(state: State, before: SiteSet, source: Int) -> Entry {
  left = if state.last == office { before } else { without_site(before, state.last) }
  Entry { left, last: state.last, packed: state.packed, source }
}

inline fn with_entry(
  entries: ProofOnly<List<Entry>>,
  state: State,
  before: SiteSet,
  source: Int,
) -> ProofOnly<List<Entry>> {
  proof_only(entries + [entry_of(state, before, source)])
}

spec fn is_entry_for(entry: Entry, state: State, previous_source: Int, sources: [u32]) -> Bool {
  entry.packed == state.packed
    and entry.last == state.last
    and entry.last < max_sites
    and not has(entry.left, entry.last)
    and entry.source == previous_source + Int(state.is_first)
    and sources.get(entry.source) is some(before)
    and before == with_site(entry.left, entry.last)
}

spec fn are_stored(entries: [Entry], states: [State], sources: [u32]) -> Bool {
  opaque
  entries.size == states.size
    and entries.size > 0
    and entries[0].source == -1
    and entries[0].last == office
    and entries[0].packed == states[0].packed
    and entries[0].last == states[0].last
    and entries[entries.size - 1].source == sources.size - 1
    and every at in 1..entries.size {
      is_entry_for(entries[at], states[at], entries[at - 1].source, sources)
    }
}

spec fn Router.is_stored(self) -> Bool { are_stored(@entries, @states, @sources) }

proof fn stored_sizes(entries: [Entry], states: [State], sources: [u32]) {
  about are_stored(entries, states, sources)
  claim if are_stored(entries, states, sources) {
    entries.size == states.size
      and entries.size > 0
      and entries[0].last == office
      and entries[entries.size - 1].source == sources.size - 1
  }
}

proof fn stored_entry(entries: [Entry], states: [State], sources: [u32], at: Int) {
  require are_stored(entries, states, sources), 0 <= at < entries.size
  claim entries[at].packed == states[at].packed and entries[at].last == states[at].last
  claim if at > 0 {
    is_entry_for(entries[at], states[at], entries[at - 1].source, sources)
  }
}

proof fn one_more_entry(
  entries: [Entry],
  states: [State],
  sources: [u32],
  entry: Entry,
  state: State,
  before: u32,
) {
  spec more_sources = if state.is_first { sources + [before] } else { sources }

  require are_stored(entries, states, sources),
    is_entry_for(entry, state, sources.size - 1, more_sources)

  claim are_stored(entries + [entry], states + [state], more_sources)
}

spec fn is_among(entry: Entry, entries: [Entry]) -> Bool {
  any other in entries {
    other.left == entry.left and other.last == entry.last and other.packed == entry.packed
  }
}

// The entries from `first` on have one for this visit.
spec fn has_entry(entries: [Entry], first: Size, before: SiteSet, next: SiteId) -> Bool {
  any at in first..entries.size {
    entries[at].last == next and entries[at].left == without_site(before, next)
  }
}

// The entries from `first` on are the visits to `nexts`, which come after `before`.
spec fn are_run(
  entries: [Entry],
  first: Size,
  before: SiteSet,
  nexts: SiteSet,
  finishes: Arrivals,
) -> Bool {
  (every next in 0..max_sites {
    if has(nexts, next) { has_entry(entries, first, before, next) }
  })
    and every at in first..entries.size {
      entry = entries[at]
      has(nexts, entry.last)
        and entry.left == without_site(before, entry.last)
        and entry.packed == finishes[entry.last]
    }
}

spec fn Router.only_adds_to(self, before: Router) -> Bool {
  @is_stored()
    and before.entries.is_prefix_of(@entries)
    and identical(@limits, before.limits)
    and @effort == before.effort
    and (@effort is :hasty or @slacks == before.slacks)
    and @layer == before.layer
    and @layer_start == before.layer_start
    and @group_count == before.group_count
    and @groups == before.groups
    and @links == before.links
}

// Each lane that's marked live has some visits to make.
spec fn are_live(live_lanes: u32, batch: Batch, nexts: Batch) -> Bool {
  every lane in 0..batch_size {
    has_bit32(live_lanes, lane) == (nexts[lane] != 0)
      and if nexts[lane] != 0 {
        batch[lane] < 1 << max_sites
          and nexts[lane] < 1 << max_sites
          and is_subset(nexts[lane], batch[lane])
      }
  }
}

proof fn lowest_lane(lanes_left: u32) {
  require lanes_left != 0
  claim lanes_left.trailing_zeros() < batch_size
    and has_bit32(lanes_left, lanes_left.trailing_zeros())
  claim every lane in 0..batch_size {
    has_bit32(lanes_left & (lanes_left - 1), lane)
      == (has_bit32(lanes_left, lane) and lane != lanes_left.trailing_zeros())
  }
}
