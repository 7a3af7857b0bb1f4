// Why following the chains in turns takes in every state of each group.
part of arrivals

// The arrivals take in the group's states that come after `cursor`, and no others'.
spec fn takes_in(arrivals: Times, limits: Limits, layer: [Entry], left: Int, cursor: Int) -> Bool {
  opaque
  every place in 0..=max_sites {
    earliest(limits, layer, left, place) <= arrivals[place] and every at, entry in layer {
      if at > cursor and entry.left == left { arrivals[place] <= arrival_by(limits, entry, place) }
    }
  }
}

proof fn chain_goes_on(
  after: Times,
  before: Times,
  limits: Limits,
  layer: [Entry],
  links: [u32],
  at: Int,
) {
  require 0 <= at < layer.size,
    are_linked(layer, links),
    takes_in(before, limits, layer, layer[at].left, at)
  require every place in 0..=max_sites {
    after[place] == min(before[place], arrival_by(limits, layer[at], place))
  }

  spec left = layer[at].left
  claim at < links.size
    and if links[at] == end_of_chain {
      are_earliest(after, limits, layer, left)
    } else {
      links[at] < at
        and layer[links[at]].left == left
        and takes_in(after, limits, layer, left, links[at])
    }
}

// Each lane that has a turn coming is partway through its chain, and the others have finished.
spec fn is_turning(
  limits: Limits,
  layer: [Entry],
  groups: [Group],
  arrivals: [Times; batch_size],
  ring: Batch,
  taken: Int,
  added: Int,
  turns: [Int],
) -> Bool {
  0 <= taken <= added <= taken + batch_size
    and turns.size == groups.size
    and groups.size <= batch_size
    and (every turn in taken..added { turns.get(ring[turn % batch_size] % batch_size) == turn })
    and every lane, turn in turns {
      if turn < taken {
        are_earliest(arrivals[lane], limits, layer, groups[lane].left)
      } else {
        at = ring[turn % batch_size] / batch_size
        turn < added
          and ring[turn % batch_size] % batch_size == lane
          and at < layer.size
          and layer[at].left == groups[lane].left
          and takes_in(arrivals[lane], limits, layer, groups[lane].left, at)
      }
    }
}
