// The earliest that each group of a layer can reach each place.
part proofs/arrivals

import /src/day { Place, max_sites }
import /src/limits { Limits, span_lanes }
import /src/packed16
import /src/trees { Batch, batch_size }
import ./layer { Group, Layer, are_linked, end_of_chain, has_head }
import ./store { Entry, State, Store, Times, entry_of }

// The travel times, packed so that they can be added to a departure.
pub type Trips { pub readonly limits: ProofOnly<Limits>, rows: [Times; max_sites + 1] }
  claim every from in 0..=max_sites {
    every to in 0..span_lanes { @rows[from][to] == packed16.delay(@limits.trips[from][to]) }
  }

pub spec fn arrival_by(limits: Limits, entry: Entry, place: Place) -> Int {
  arrives = packed16.time_in(entry.packed) + limits.trips[entry.last][place]
  min(packed16.of(arrives, entry.last), u16.max_value())
}

// The earliest arrival at a place, from the states of a layer that have these sites left.
pub spec fn earliest(limits: Limits, layer: [Entry], left: Int, place: Place) -> Int {
  opaque

  claim result <= u16.max_value()
  claim every entry in layer {
    if entry.left == left { result <= arrival_by(limits, entry, place) }
  }

  claim result == u16.max_value() or any entry in layer {
    entry.left == left and result == arrival_by(limits, entry, place)
  }

  entry = layer.last() else return u16.max_value()
  others = earliest(limits, layer[..layer.size - 1], left, place)
  if entry.left == left { min(others, arrival_by(limits, entry, place)) } else { others }
}

pub spec fn are_earliest(arrivals: Times, limits: Limits, layer: [Entry], left: Int) -> Bool {
  every place in 0..=max_sites { arrivals[place] == earliest(limits, layer, left, place) }
}

pub inline fn Trips.new(limits: Limits) -> Trips {
  claim result.limits == limits

  var rows = [[u16(0); span_lanes]; max_sites + 1]
  for from in 0..max_sites + 1 {
    for to in 0..span_lanes { rows[from][to] = packed16.pack(limits.trips[from][to], 0) }
  }

  Trips { limits: proof_only(limits), rows }
}

// Finds each group's earliest arrival at each place, and where it's from. The groups' chains take
// turns in a ring, since a loop for each would end at a different point every time.
pub inline fn Trips.find_arrivals(
  self,
  store: Store,
  layer: Layer,
  groups: [Group],
  edit arrivals: [Times; batch_size],
) {
  require groups.size <= batch_size
  proved require store.is_consistent()
    and layer.is_in(store)
    and every group in groups { has_head(group, layer.entries) }
  claim every lane, group in groups {
    are_earliest(arrivals[lane], @limits, layer.entries, group.left)
  }

  var ring = [u32(0); batch_size], taken: Size = 0, added: Size = groups.size
  for lane, group in groups {
    arrivals[lane] = [u16.max_value(); span_lanes]
    ring[lane] = group.head * batch_size + u32(lane)
  }

  spec var turns = range_list(0, groups.size)

  states = store.states[layer.first_state..]
  while taken < added {
    invariant is_turning(@limits, layer.entries, groups, arrivals, ring, taken, added, turns)

    entry: Int = ring[taken % batch_size]
    (at, lane) = (entry / batch_size, entry % batch_size)
    spec (before, was_ring) = (arrivals, ring)
    @keep_earlier(edit arrivals[lane], states[at])
    proof chain_goes_on(
      arrivals[lane],
      before[lane],
      @limits,
      layer.entries,
      layer.links[..layer.entries.size],
      at,
    )

    next: Int = layer.links[at]
    ring[added % batch_size] = u32(next * batch_size + lane)
    spec turns = if next != end_of_chain { turns.with_item_at(lane, added) } else { turns }
    added += Int(next != end_of_chain)
    taken += 1
  }
}

inline fn Trips.keep_earlier(self, edit arrivals: Times, state: State) {
  claim every place in 0..=max_sites {
    arrivals[place] == min((old arrivals)[place], arrival_by(@limits, entry_of(state, 0, 0), place))
  }

  departure = packed16.with_place(state.packed, state.last)
  for k in 0..span_lanes {
    arrivals[k] = min(arrivals[k], packed16.after_trip(departure, @rows[state.last][k]))
  }
}
