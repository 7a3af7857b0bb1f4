// The newest states, in groups that have the same sites left. A hash table finds each one's group.
part proofs/layer

import /src/budget { OverBudget }
import /src/day { SiteId }
import /src/sets { SiteSet, has, with_site }
import ./store { Entry, Mark, Store, stored_entry }

// `head` is the position in the layer of its last state.
pub data Group { left: u32, head: u32 }

// No layer has this many states.
pub const end_of_chain = 1 << 24

// This many states are grouped at a time, once there's room for each of them to start a group.
const group_room = 128

const max_slot_bits = 18
const hash_factor: u32 = 0x9e37_79b1

pub type Layer {
  pub readonly first_state: Size = 0,  // This is where its states begin in the store.
  pub readonly entries: ProofOnly<List<Entry>> = proof_only([]),

  // Group 0 is never used, so that 0 is an empty slot. Those from `group_count` on are spare room.
  pub readonly groups: List<Group> = [],
  pub readonly group_count: Size = 0,

  pub readonly links: List<u32> = [],  // Each state links to the one before it in its group.
  slots: List<u16> = [],               // This is the hash table, of positions in `groups`.
}

// Its states are in the store, and each is in its group's chain.
pub spec fn Layer.is_in(self, store: Store) -> Bool {
  @first_state + @entries.size <= store.entries.size
    and store.entries[@first_state..@first_state + @entries.size] == @entries
    and 1 <= @group_count <= @groups.size
    and are_grouped(@entries, @groups[..@group_count])
    and @entries.size <= @links.size
    and are_linked(@entries, @links[..@entries.size])
}

pub fn Layer.new() -> Layer { Layer {} }

// The first layer is the store's only state, which has all of the sites left.
pub fn Layer.start(edit self, store: Store, sites: SiteSet) {
  proved require store.entries.size == 1 and store.entries[0].left == sites
  claim @is_in(store) and @entries == store.entries

  @groups.clear()
  @links.clear()
  (@first_state, @group_count) = (0, 2)
  @groups.grow_by(2, Group { left: u32(sites), head: 0 })
  @links.push(end_of_chain)
  @entries = proof_only(store.entries)
}

// Moves on to the states since the mark.
pub fn Layer.advance(edit self, store: Store, mark: Mark) {
  proved require store.is_consistent() and store.has_mark(mark) and @groups.size > 0
  claim if succeeds { @is_in(store) and @entries == store.entries[mark.state..] }

  states = store.states[mark.state..]
  if states.size >= end_of_chain { panic("each group leads to at most one state for each site") }
  @entries = proof_only(store.entries[mark.state..])
  @first_state = mark.state
  @slots.clear()
  @slots.grow_by(slot_count(states.size), 0)
  @links.grow_to(states.size, 0)
  @group_count = 1

  // Room for groups is made a piece at a time, since there are far fewer of them than states.
  var source = mark.source - 1
  for start in 0..states.size by group_room {
    spec done = min(start, states.size)

    // The states so far are in their groups, and the hash table can find each of those.
    invariant is_grouped_up_to(done, @entries, @slots, @groups, @group_count, @links)
    invariant source == store.entries[mark.state + done - 1].source

    end = min(start + group_room, states.size)

    // A layer that outgrows the slots is better left to the full search.
    if @group_count + group_room > u16.max_value() { fail OverBudget {} }
    @groups.grow_to(@group_count + group_room, Group { left: 0, head: 0 })
    var count = @group_count
    for at in start..end {
      invariant source == store.entries[mark.state + at - 1].source

      proof stored_entry(store.entries, store.states, store.sources, mark.state + at)
      proof flipping(@entries[at].left, @entries[at].last)
      source += Int(states[at].is_first)
      left = store.sources[source] ^ (u32(1) << states[at].last)
      join_group(edit @slots, edit @groups, edit count, edit @links, left, at, @entries)
    }

    @group_count = count
  }
}

inline fn slot_count(state_count: Size) -> Size {
  claim is_table_size(result)

  1 << min((2 * state_count).bit_width(), max_slot_bits)
}

// Puts a state at the head of its group's chain. Whether the group is new can't be predicted, so
// one is always written after the others, and only counted if it's needed.
inline fn join_group(
  edit slots: [u16],
  edit groups: [Group],
  edit count: Size,
  edit links: [u32],
  left: u32,
  at: Size,
  layer: ProofOnly<List<Entry>>,
) {
  proved require is_grouped_up_to(at, layer, slots, groups, count, links)
  proved require at < layer.size <= end_of_chain and layer[at].left == left
  claim is_grouped_up_to(at + 1, layer, slots, groups, count, links)

  slot = slot_for(slots, groups, count, left)
  is_new = Int(slots[slot] == 0)
  id = slots[slot] + is_new * count
  groups[count] = Group { left, head: end_of_chain }
  count += is_new
  slots[slot] = u16(id)
  links[at] = replace(edit groups[id].head, u32(at))
}

inline fn slot_for(slots: [u16], groups: [Group], count: Size, left: u32) -> Size {
  proved require is_table_size(slots.size)
    and count <= groups.size
    and are_indexed(slots, groups[..count])
  claim is_slot_for(slots, groups[..count], left, result)

  hash: Int = (left *% hash_factor) >> (32 - max_slot_bits)
  var slot = (hash * slots.size) >> max_slot_bits
  spec home = home_of(left, slots.size)
  prove slot == home and 0 <= home < slots.size
  while (slots[slot] != 0) & (groups[slots[slot]].left != left) {
    invariant 0 <= slot < slots.size and is_in_reach(slots, left, slot)
    invariant every other, id in slots {
      if id != 0 and groups[id].left == left {
        distance(home, slot, slots.size) <= distance(home, other, slots.size)
      }
    }

    proof next_slot(slot, slots.size)
    slot = (slot + 1) & (slots.size - 1)
  }

  slot
}
