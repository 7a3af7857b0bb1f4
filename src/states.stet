// The search's table, of which there's one for each count of breaks taken. A state is a set of
// visited sites along with the one that was visited last. It holds the earliest time that a route
// to it can finish, and that route's previous stop.
import ./day { BreakCount, Place, SiteId, max_sites }
import ./sets { SiteSet, has, only }

// A time in the high bits, then a stop, and then how many breaks came before that stop's visit. So
// the least of several has the earliest time, and says which state that came from.
pub type Packed = u32

// The times have room to spare, so that a trip can be added even to `unreached`.
pub type PackedTime = Int where 0 <= it < 1 << 14

pub const stop_bits = 5
const break_bits = 2
const origin_bits = stop_bits + break_bits

// This is later than any day ends.
pub const unreached: Packed = 1 << 20

pub inline fn pack(time: PackedTime, stop: Place, taken: BreakCount = 0) -> Packed {
  claim time_of(result) == time and stop_of(result) == stop and breaks_of(result) == taken
  claim result == 128 * time + 4 * stop + taken

  u32((time << origin_bits) | (stop << break_bits) | taken)
}

pub inline fn time_of(packed: Packed) -> Int { packed >> origin_bits }
pub inline fn stop_of(packed: Packed) -> Int { (packed >> break_bits) & ((1 << stop_bits) - 1) }
pub inline fn breaks_of(packed: Packed) -> BreakCount { packed & ((1 << break_bits) - 1) }

// Another time, which comes from the same state.
pub inline fn with_time(packed: Packed, time: PackedTime) -> Packed {
  claim result == 128 * time + packed % 128

  pack(time, 0) + packed % (1 << origin_bits)
}

// The same time, which comes from another state.
pub inline fn with_origin(packed: Packed, stop: Place, taken: BreakCount) -> Packed {
  claim result == 128 * (packed / 128) + 4 * stop + taken

  (packed >> origin_bits << origin_bits) | pack(0, stop, taken)
}

pub proof fn minimum_chooses_both(a: Packed, b: Packed) {
  claim time_of(min(a, b)) == min(time_of(a), time_of(b))
  claim if time_of(a) < time_of(b) {
    stop_of(min(a, b)) == stop_of(a) and breaks_of(min(a, b)) == breaks_of(a)
  }

  claim if time_of(a) == time_of(b) { stop_of(min(a, b)) == min(stop_of(a), stop_of(b)) }
}

// Each last site has a block, with a cell for every set of the other sites. That's half the size of
// a cell for every set and site, and a search that counts up through the sets reads each block in
// order.
pub type States { block_bits: SiteId, cells: List<Packed> }
  claim @cells.size == 0 or @cells.size == (@block_bits + 1) << @block_bits

pub spec fn States.site_count(self) -> Int {
  if @cells.size == 0 { 0 } else { @block_bits + 1 }
}

// What the table has for a state.
pub spec fn States.at(self, visited: SiteSet, last: SiteId) -> Packed {
  opaque
  @cells.get(slot(@block_bits, visited, last)) else unreached
}

pub spec fn States.differs_only_at(self, before: States, visited: SiteSet, last: SiteId) -> Bool {
  every other: SiteSet {
    every other_last: SiteId {
      if is_state(@site_count(), other, other_last) and (other, other_last) != (visited, last) {
        @at(other, other_last) == before.at(other, other_last)
      }
    }
  }
}

pub fn States.new(site_count: Int) -> States {
  require 0 <= site_count <= max_sites
  claim result.site_count() == site_count
  claim every visited: SiteSet {
    every last: SiteId { result.at(visited, last) == unreached }
  }

  block_bits = max(site_count - 1, 0)
  States { block_bits, cells: List.filled(site_count << block_bits, unreached) }
}

pub inline fn States.get(self, visited: SiteSet, last: SiteId) -> Packed {
  claim result == @at(visited, last)

  @cells[slot(@block_bits, visited, last)]
}

pub inline fn States.set(edit self, visited: SiteSet, last: SiteId, packed: Packed) {
  claim @site_count() == (old self).site_count() and @at(visited, last) == packed
  claim if is_state(@site_count(), visited, last) { @differs_only_at(old self, visited, last) }

  proof if is_state(@site_count(), visited, last) {
    no_cell_is_shared(@site_count(), visited, last)
  }

  @cells[slot(@block_bits, visited, last)] = packed
}

// The last site's bit is always set, so it's cut out, and the higher bits move down.
inline fn slot(block_bits: SiteId, visited: SiteSet, last: SiteId) -> Int {
  lower = only(last) - 1
  (last << block_bits) | ((visited >> 1) & ~lower) | (visited & lower)
}

pub spec fn is_state(site_count: Int, visited: SiteSet, last: SiteId) -> Bool {
  1 <= site_count <= max_sites and visited < 1 << site_count and has(visited, last)
}

pub proof fn each_state_has_its_own_cell(
  site_count: Int,
  a: SiteSet,
  a_last: SiteId,
  b: SiteSet,
  b_last: SiteId,
) {
  require is_state(site_count, a, a_last), is_state(site_count, b, b_last)

  spec block_bits = site_count - 1
  claim 0 <= slot(block_bits, a, a_last) < site_count << block_bits by bits
  claim if slot(block_bits, a, a_last) == slot(block_bits, b, b_last) {
    a == b and a_last == b_last
  } by bits
}

proof fn no_cell_is_shared(site_count: Int, a: SiteSet, a_last: SiteId) {
  require is_state(site_count, a, a_last)
  claim every b: SiteSet {
    every b_last: SiteId {
      if is_state(site_count, b, b_last) and (b, b_last) != (a, a_last) {
        slot(site_count - 1, b, b_last) != slot(site_count - 1, a, a_last)
      }
    }
  } by {
    each_state_has_its_own_cell(site_count, a, a_last, b, b_last)
  }
}
