// Every state that a search has made so far, in the order that it made them.
//
// A state doesn't hold its set of sites. The states that extend one set are stored together as a
// run, and the set is kept once, as that run's source.
part proofs/store

import /src/day { Place, SiteId, TimeOfDay, max_sites, office }
import /src/limits { span_lanes }
import /src/packed16 { Packed16 }
import /src/sets { SiteSet, below, each_site, has, is_subset, with_site, without_site }

// It takes four bytes. `packed` is the finishing time above the previous stop, and `is_first` marks
// the start of a run.
pub data State { packed: Packed16, last: ShortPlace, is_first: Bool }
pub type ShortPlace = u8 where it <= office

// A packed time for each place.
pub type Times = [Packed16; span_lanes]

// What a state means, for claims. `left` has the sites that are left after its visit, and `source`
// is the position of its run.
pub spec data Entry { left: SiteSet, last: Place, packed: Int, source: Int }

pub type Store {
  pub readonly states: List<State> = [],
  pub readonly sources: List<u32> = [],  // Each has the sites that were left before a run's visits.
  pub readonly entries: ProofOnly<List<Entry>> = proof_only([]),
}

// Where the next state and the next source will go.
pub data Mark { state: Size, source: Size }

pub spec fn Store.is_consistent(self) -> Bool { are_stored(@entries, @states, @sources) }

pub spec fn Store.has_mark(self, mark: Mark) -> Bool {
  1 <= mark.state <= @entries.size and @entries[mark.state - 1].source == mark.source - 1
}

pub spec fn Store.only_adds_to(self, before: Store) -> Bool {
  @is_consistent() and before.entries.is_prefix_of(@entries)
}

// It's the same up to the mark, and has nothing new after that.
pub spec fn Store.only_drops_from(self, before: Store, mark: Mark) -> Bool {
  @is_consistent()
    and before.has_mark(mark)
    and before.entries[..mark.state].is_prefix_of(@entries)
    and every at in mark.state..@entries.size {
      is_among(@entries[at], before.entries[mark.state..])
    }
}

pub fn Store.new() -> Store { Store {} }

// Leaves just one state, at the office as the day opens.
pub fn Store.start(edit self, opens: TimeOfDay, sites: SiteSet) {
  claim @is_consistent() and @entries == [first_entry(opens, sites)]

  @states.clear()
  @sources.clear()
  @states.push(State { packed: packed16.pack(u16(opens), office), last: office, is_first: false })
  @entries = proof_only([entry_of(@states[0], sites, -1)])
}

pub inline fn Store.mark(self) -> Mark { Mark { state: @states.size, source: @sources.size } }

// Adds a state for a visit to each of `nexts`, which comes when these sites are left. Each one's
// site is passed to `on_add`, which saves the caller a loop of its own.
pub inline fn Store.add_run(
  edit self,
  left: SiteSet,
  nexts: SiteSet,
  finishes: Times,
  on_add: fn(Int),
) {
  proved require @is_consistent() and nexts != 0 and is_subset(nexts, left)
  spec first = old @entries.size
  claim @only_adds_to(old self) and are_run(@entries, first, left, nexts, finishes)

  @sources.push(u32(left))
  var is_first = true
  each_site(nexts, next => {
    invariant is_first == (below(nexts, next) == 0) and (old @entries).is_prefix_of(@entries)
    invariant are_run(@entries, first, left, below(nexts, next), finishes)

    state = State { packed: finishes[next], last: u8(next), is_first }
    spec entry = entry_of(state, left, @sources.size - 1)
    proof {
      sets.removing(left, next)
      prove entry.last == next and entry.left == without_site(left, next)
      prove with_site(entry.left, entry.last) == left and not has(entry.left, entry.last)
      one_more_entry(
        @entries,
        @states,
        if is_first { old @sources } else { @sources },
        entry,
        state,
        u32(left),
      )
    }

    @states.push(state)
    @entries = with_entry(@entries, state, left, @sources.size - 1)
    is_first = false
    on_add(next)
  })
}

// Asks `keep` about each state since the mark, in order and counting from 0, and drops the others.
pub inline fn Store.retain_since(edit self, mark: Mark, keep: fn(Int) -> Bool) {
  spec all = old @entries
  proved require @is_consistent() and @has_mark(mark)
  claim @only_drops_from(old self, mark)

  var source = mark.source - 1
  var state_count = mark.state, source_count = mark.source, kept_source = source
  spec var kept = all[..mark.state]
  for at in mark.state..@states.size {
    invariant mark.state <= state_count <= at <= all.size and source == all[at - 1].source
    invariant 0 <= source_count <= kept_source + 1 <= source + 1 <= @sources.size
    invariant are_stored(kept, @states[..state_count], @sources[..source_count])
      and all[..mark.state].is_prefix_of(kept)
    invariant every i in state_count..all.size { @states[i] == (old @states)[i] }
    invariant every i in source_count..@sources.size { @sources[i] == (old @sources)[i] }
    invariant if kept_source >= 0 {
      source_count > 0 and @sources[source_count - 1] == (old @sources)[kept_source]
    }

    state = copy @states[at]
    proof stored_entry(all, old @states, old @sources, at)
    source += Int(state.is_first)
    if not keep(at - mark.state) { continue }

    is_first = source != kept_source
    spec entry = Entry { ..all[at], source: source_count - 1 + Int(is_first) }

    spec kept = kept + [entry]
    @states[state_count] = State { ..state, is_first }
    state_count += 1
    source_count += Int(is_first)
    @sources[source_count - 1] = @sources[source]
    kept_source = source
  }

  @states.truncate(state_count)
  @sources.truncate(source_count)
  @entries = proof_only(kept)
}
