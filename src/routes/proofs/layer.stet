// Why the hash table puts all of the states that have the same sites left in one chain.
part of layer

// No later state of the layer belongs to this group.
pub spec fn has_head(group: Group, layer: [Entry]) -> Bool {
  group.head < layer.size
    and layer[group.head].left == group.left
    and every at in group.head + 1..layer.size { layer[at].left != group.left }
}

// Each state links to the one before it in its group.
pub spec fn are_linked(layer: [Entry], links: [u32]) -> Bool {
  opaque
  layer.size == links.size
    and layer.size <= end_of_chain
    and every at in 0..layer.size { is_link(layer, at, links[at]) }
}

spec fn is_link(layer: [Entry], at: Int, link: Int) -> Bool {
  require 0 <= at < layer.size

  (link == end_of_chain or (0 <= link < at and layer[link].left == layer[at].left))
    and every earlier in 0..at {
      if layer[earlier].left == layer[at].left { earlier <= link < at }
    }
}

pub spec fn are_grouped(layer: [Entry], groups: [Group]) -> Bool {
  opaque
  (every id in 1..groups.size { has_head(groups[id], layer) })
    and (every entry in layer {
      any id in 1..groups.size { groups[id].left == entry.left }
    })
    and every id in 1..groups.size {
      every other in 1..id { groups[other].left != groups[id].left }
    }
}

// The number of probes from one slot to another.
spec fn distance(from: Int, to: Int, size: Int) -> Int {
  if from <= to { to - from } else { to + size - from }
}

spec fn home_of(left: u32, size: Int) -> Int {
  opaque
  (Int((left *% hash_factor) >> (32 - max_slot_bits)) * size) >> max_slot_bits
}

// A search for this set would meet no empty slot before it came to this one.
spec fn is_in_reach(slots: [u16], left: u32, slot: Int) -> Bool {
  home = home_of(left, slots.size)
  every other in 0..slots.size {
    if distance(home, other, slots.size) < distance(home, slot, slots.size) { slots[other] != 0 }
  }
}

spec fn are_indexed(slots: [u16], groups: [Group]) -> Bool {
  opaque
  (every slot, id in slots {
    id < groups.size and if id != 0 { is_in_reach(slots, groups[id].left, slot) }
  })
    and every id in 1..groups.size {
      any slot in 0..slots.size { slots[slot] == id }
    }
}

spec fn is_table_size(size: Int) -> Bool {
  1 <= size <= 1 << max_slot_bits and size & (size - 1) == 0
}

proof fn next_slot(slot: Int, size: Int) {
  require is_table_size(size), 0 <= slot < size
  claim (slot + 1) & (size - 1) == if slot + 1 == size { 0 } else { slot + 1 }
}

// The slot has this set's group, or else there's none yet and this is where it goes.
spec fn is_slot_for(slots: [u16], groups: [Group], left: u32, slot: Int) -> Bool {
  id = slots.get(slot) else return false
  if id != 0 { return id < groups.size and groups[id].left == left }
  is_in_reach(slots, left, slot) and every other in 1..groups.size { groups[other].left != left }
}

// The first `count` states of the layer are in their groups.
spec fn is_grouped_up_to(
  count: Int,
  layer: [Entry],
  slots: [u16],
  groups: [Group],
  group_count: Int,
  links: [u32],
) -> Bool {
  0 <= count <= layer.size <= links.size
    and 1 <= group_count <= groups.size
    and is_table_size(slots.size)
    and are_indexed(slots, groups[..group_count])
    and are_grouped(layer[..count], groups[..group_count])
    and are_linked(layer[..count], links[..count])
}

proof fn flipping(left: SiteSet, site: SiteId) {
  require not has(left, site)
  claim u32(with_site(left, site)) ^ (u32(1) << site) == left
}
