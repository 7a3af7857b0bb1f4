// Why each stored state has the set of sites that its entry says.
part of store

pub spec fn first_entry(opens: TimeOfDay, sites: SiteSet) -> Entry {
  Entry { left: sites, last: office, packed: packed16.of(opens, office), source: -1 }
}

pub spec fn entry_of(state: State, before: SiteSet, source: Int) -> Entry {
  left = if state.last == office { before } else { without_site(before, state.last) }
  Entry { left, last: state.last, packed: state.packed, source }
}

inline fn with_entry(
  entries: ProofOnly<List<Entry>>,
  state: State,
  before: SiteSet,
  source: Int,
) -> ProofOnly<List<Entry>> {
  proof_only(entries + [entry_of(state, before, source)])
}

spec fn is_entry_for(entry: Entry, state: State, previous_source: Int, sources: [u32]) -> Bool {
  entry.packed == state.packed
    and entry.last == state.last
    and entry.last < max_sites
    and not has(entry.left, entry.last)
    and entry.source == previous_source + Int(state.is_first)
    and sources.get(entry.source) is some(before)
    and before == with_site(entry.left, entry.last)
}

spec fn are_stored(entries: [Entry], states: [State], sources: [u32]) -> Bool {
  opaque
  entries.size == states.size
    and entries.size > 0
    and entries[0].source == -1
    and entries[0].last == office
    and entries[0].packed == states[0].packed
    and entries[0].last == states[0].last
    and entries[entries.size - 1].source == sources.size - 1
    and every at in 1..entries.size {
      is_entry_for(entries[at], states[at], entries[at - 1].source, sources)
    }
}

proof fn stored_sizes(entries: [Entry], states: [State], sources: [u32]) {
  about are_stored(entries, states, sources)
  claim if are_stored(entries, states, sources) {
    entries.size == states.size
      and entries.size > 0
      and entries[0].last == office
      and entries[entries.size - 1].source == sources.size - 1
  }
}

pub proof fn stored_entry(entries: [Entry], states: [State], sources: [u32], at: Int) {
  require are_stored(entries, states, sources), 0 <= at < entries.size
  claim entries[at].packed == states[at].packed and entries[at].last == states[at].last
  claim if at > 0 {
    is_entry_for(entries[at], states[at], entries[at - 1].source, sources)
  }
}

proof fn one_more_entry(
  entries: [Entry],
  states: [State],
  sources: [u32],
  entry: Entry,
  state: State,
  before: u32,
) {
  spec more_sources = if state.is_first { sources + [before] } else { sources }

  require are_stored(entries, states, sources),
    is_entry_for(entry, state, sources.size - 1, more_sources)

  claim are_stored(entries + [entry], states + [state], more_sources)
}

spec fn is_among(entry: Entry, entries: [Entry]) -> Bool {
  any other in entries {
    other.left == entry.left and other.last == entry.last and other.packed == entry.packed
  }
}

// The entries from `first` on have one for this visit.
pub spec fn has_entry(entries: [Entry], first: Size, before: SiteSet, next: SiteId) -> Bool {
  any at in first..entries.size {
    entries[at].last == next and entries[at].left == without_site(before, next)
  }
}

// The entries from `first` on are the visits to `nexts`, which come after `before`.
spec fn are_run(
  entries: [Entry],
  first: Size,
  before: SiteSet,
  nexts: SiteSet,
  finishes: Times,
) -> Bool {
  (every next in 0..max_sites {
    if has(nexts, next) { has_entry(entries, first, before, next) }
  })
    and every at in first..entries.size {
      entry = entries[at]
      has(nexts, entry.last)
        and entry.left == without_site(before, entry.last)
        and entry.packed == finishes[entry.last]
    }
}

pub proof fn entries_stay(entries: [Entry], more: [Entry], first: Size, later: Size) {
  require entries.is_prefix_of(more), first <= later
  claim every before: SiteSet {
    every next: SiteId {
      if has_entry(entries, first, before, next) or has_entry(more, later, before, next) {
        has_entry(more, first, before, next)
      }
    }
  }
}
