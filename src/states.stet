// The full search's table, of which there's one for each count of breaks taken. A state is a set of
// visited sites along with the one that was visited last. It holds the earliest time that a route
// to it can finish, and that route's previous stop.
import ./day { SiteId, max_sites }
import ./packed32 { Packed32, unreached }
import ./sets { SiteSet, has, only }

// Each last site has a block, with a cell for every set of the other sites. That's half the size of
// a cell for every set and site, and a search that counts up through the sets reads each block in
// order.
pub type States { block_bits: SiteId, cells: List<Packed32> }
  claim @cells.size == 0 or @cells.size == (@block_bits + 1) << @block_bits

pub spec fn States.site_count(self) -> Int {
  if @cells.size == 0 { 0 } else { @block_bits + 1 }
}

// What the table has for a state.
pub spec fn States.at(self, visited: SiteSet, last: SiteId) -> Packed32 {
  opaque
  @cells.get(slot(@block_bits, visited, last)) else unreached
}

pub spec fn States.differs_only_at(self, before: States, visited: SiteSet, last: SiteId) -> Bool {
  every other: SiteSet {
    every other_last: SiteId {
      if is_state(@site_count(), other, other_last) and (other, other_last) != (visited, last) {
        @at(other, other_last) == before.at(other, other_last)
      }
    }
  }
}

pub fn States.new(site_count: Int) -> States {
  require 0 <= site_count <= max_sites
  claim result.site_count() == site_count
  claim every visited: SiteSet {
    every last: SiteId { result.at(visited, last) == unreached }
  }

  block_bits = max(site_count - 1, 0)
  States { block_bits, cells: List.filled(site_count << block_bits, unreached) }
}

pub inline fn States.get(self, visited: SiteSet, last: SiteId) -> Packed32 {
  claim result == @at(visited, last)

  @cells[slot(@block_bits, visited, last)]
}

pub inline fn States.set(edit self, visited: SiteSet, last: SiteId, packed: Packed32) {
  claim @site_count() == (old self).site_count() and @at(visited, last) == packed
  claim if is_state(@site_count(), visited, last) { @differs_only_at(old self, visited, last) }

  proof if is_state(@site_count(), visited, last) {
    no_cell_is_shared(@site_count(), visited, last)
  }

  @cells[slot(@block_bits, visited, last)] = packed
}

// The last site's bit is always set, so it's cut out, and the higher bits move down.
inline fn slot(block_bits: SiteId, visited: SiteSet, last: SiteId) -> Int {
  lower = only(last) - 1
  (last << block_bits) | ((visited >> 1) & ~lower) | (visited & lower)
}

pub spec fn is_state(site_count: Int, visited: SiteSet, last: SiteId) -> Bool {
  1 <= site_count <= max_sites and visited < 1 << site_count and has(visited, last)
}

pub proof fn each_state_has_its_own_cell(
  site_count: Int,
  a: SiteSet,
  a_last: SiteId,
  b: SiteSet,
  b_last: SiteId,
) {
  require is_state(site_count, a, a_last), is_state(site_count, b, b_last)

  spec block_bits = site_count - 1
  claim 0 <= slot(block_bits, a, a_last) < site_count << block_bits by bits
  claim if slot(block_bits, a, a_last) == slot(block_bits, b, b_last) {
    a == b and a_last == b_last
  } by bits
}

proof fn no_cell_is_shared(site_count: Int, a: SiteSet, a_last: SiteId) {
  require is_state(site_count, a, a_last)
  claim every b: SiteSet {
    every b_last: SiteId {
      if is_state(site_count, b, b_last) and (b, b_last) != (a, a_last) {
        slot(site_count - 1, b, b_last) != slot(site_count - 1, a, a_last)
      }
    }
  } by {
    each_state_has_its_own_cell(site_count, a, a_last, b, b_last)
  }
}
