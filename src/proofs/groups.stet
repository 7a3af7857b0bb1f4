// Why the hash table puts all of the states that have the same sites left in one chain.
part of routes

// No later state of the layer belongs to this group.
spec fn has_head(group: Group, layer: [Entry]) -> Bool {
  group.head < layer.size
    and layer[group.head].left == group.left
    and every at in group.head + 1..layer.size { layer[at].left != group.left }
}

// Each state links to the one before it in its group.
spec fn are_linked(layer: [Entry], links: [u32]) -> Bool {
  opaque
  layer.size == links.size
    and layer.size <= end_of_chain
    and every at in 0..layer.size { is_link(layer, at, links[at]) }
}

spec fn is_link(layer: [Entry], at: Int, link: Int) -> Bool {
  require 0 <= at < layer.size

  (link == end_of_chain or (0 <= link < at and layer[link].left == layer[at].left))
    and every earlier in 0..at {
      if layer[earlier].left == layer[at].left { earlier <= link < at }
    }
}

spec fn are_grouped(layer: [Entry], groups: [Group]) -> Bool {
  opaque
  (every id in 1..groups.size { has_head(groups[id], layer) })
    and (every entry in layer {
      any id in 1..groups.size { groups[id].left == entry.left }
    })
    and every id in 1..groups.size {
      every other in 1..id { groups[other].left != groups[id].left }
    }
}

spec fn Router.has_layer(self) -> Bool {
  @layer_start + @layer.size <= @entries.size
    and @entries[@layer_start..@layer_start + @layer.size] == @layer
    and 1 <= @group_count <= @groups.size
    and are_grouped(@layer, @groups[..@group_count])
    and @layer.size <= @links.size
    and are_linked(@layer, @links[..@layer.size])
}

// The number of probes from one slot to another.
spec fn distance(from: Int, to: Int, size: Int) -> Int {
  if from <= to { to - from } else { to + size - from }
}

spec fn home_of(left: u32, size: Int) -> Int {
  opaque
  (Int((left *% hash_factor) >> (32 - max_slot_bits)) * size) >> max_slot_bits
}

// A search for this set would meet no empty slot before it came to this one.
spec fn is_in_reach(slots: [u16], left: u32, slot: Int) -> Bool {
  home = home_of(left, slots.size)
  every other in 0..slots.size {
    if distance(home, other, slots.size) < distance(home, slot, slots.size) { slots[other] != 0 }
  }
}

spec fn are_indexed(slots: [u16], groups: [Group]) -> Bool {
  opaque
  (every slot, id in slots {
    id < groups.size and if id != 0 { is_in_reach(slots, groups[id].left, slot) }
  })
    and every id in 1..groups.size {
      any slot in 0..slots.size { slots[slot] == id }
    }
}

spec fn is_table_size(size: Int) -> Bool {
  1 <= size <= 1 << max_slot_bits and size & (size - 1) == 0
}

proof fn next_slot(slot: Int, size: Int) {
  require is_table_size(size), 0 <= slot < size
  claim (slot + 1) & (size - 1) == if slot + 1 == size { 0 } else { slot + 1 }
}

// The slot has this set's group, or else there's none yet and this is where it goes.
spec fn is_slot_for(slots: [u16], groups: [Group], left: u32, slot: Int) -> Bool {
  id = slots.get(slot) else return false
  if id != 0 { return id < groups.size and groups[id].left == left }
  is_in_reach(slots, left, slot) and every other in 1..groups.size { groups[other].left != left }
}

spec fn joined(groups: [Group], id: Int, group: Group) -> [Group] {
  require 0 <= id < groups.size

  if id == 0 { groups + [group] } else { groups.with_item_at(id, group) }
}

proof fn stays_indexed(slots: [u16], groups: [Group], slot: Int, group: Group, new_id: u16) {
  require are_indexed(slots, groups), is_slot_for(slots, groups, group.left, slot), groups.size > 0
  require 0 <= slot < slots.size, new_id == if slots[slot] == 0 { groups.size } else { slots[slot] }

  spec more = slots.with_item_at(slot, new_id)
  spec after = joined(groups, slots[slot], group)
  claim are_indexed(more, after)

  unfold are_indexed(slots, groups)
  prove more[slot] == new_id
  prove every id in 1..groups.size { after[id].left == groups[id].left }
  prove every other in 0..slots.size {
    if slots[other] != 0 { more[other] == slots[other] }
  }

  unfold are_indexed(more, after)
}

proof fn stays_grouped(
  layer: [Entry],
  groups: [Group],
  links: [u32],
  entry: Entry,
  id: Int,
  group: Group,
  link: u32,
) {
  require are_grouped(layer, groups), are_linked(layer, links), layer.size < end_of_chain
  require 0 <= id < groups.size, group.left == entry.left, group.head == layer.size
  require if id == 0 {
    link == end_of_chain and every other in 1..groups.size { groups[other].left != entry.left }
  } else {
    link == groups[id].head and groups[id].left == entry.left
  }

  spec longer = layer + [entry]
  spec after = joined(groups, id, group)
  claim are_grouped(longer, after) and are_linked(longer, links + [link])

  unfold are_grouped(layer, groups)
  prove every at in 0..layer.size { longer[at] == layer[at] }
  prove every other in 1..groups.size { after[other].left == groups[other].left }
  prove after[if id == 0 { groups.size } else { id }] == group
  prove are_grouped(longer, after) by { unfold are_grouped(longer, after) }
  prove is_link(longer, layer.size, link)
  unfold are_linked(layer, links)
  unfold are_linked(longer, links + [link])
}

// The first `count` states of the layer are in their groups.
spec fn is_grouped_up_to(
  count: Int,
  layer: [Entry],
  slots: [u16],
  groups: [Group],
  group_count: Int,
  links: [u32],
) -> Bool {
  0 <= count <= layer.size <= links.size
    and 1 <= group_count <= groups.size
    and is_table_size(slots.size)
    and are_indexed(slots, groups[..group_count])
    and are_grouped(layer[..count], groups[..group_count])
    and are_linked(layer[..count], links[..count])
}

proof fn none_grouped(layer: [Entry], slots: [u16], groups: [Group], links: [u32]) {
  require layer.size <= links.size,
    groups.size > 0,
    is_table_size(slots.size),
    every id in slots { id == 0 }
  claim is_grouped_up_to(0, layer, slots, groups, 1, links)

  unfold are_indexed(slots, groups[..1])
  unfold are_grouped(layer[..0], groups[..1])
  unfold are_linked(layer[..0], links[..0])
}

proof fn flipping(left: SiteSet, site: SiteId) {
  require not has(left, site)
  claim u32(with_site(left, site)) ^ (u32(1) << site) == left
}
