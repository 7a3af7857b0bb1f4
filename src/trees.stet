// The bound of tolls.stet, with fixed tolls, for a batch of sets at once: one in each vector lane.
//
// Prim's algorithm would go a different way in each lane. This one removes the sites in a fixed
// order, which takes more steps, but the same ones for every set. A site that's removed adds its
// cheapest link to the tree. Any two other sites can then be linked through it, for the dearer of
// its links to them, since the cheaper is covered by the one that's been paid for.
import ./day { SiteId, max_sites }
import ./states { SiteSet, each_site }
import ./tolls { Legs, Tolls, has_lane, site_lanes }

pub const batch_size = 32

pub type Batch = [u32; batch_size]   // Each is a set of sites, and not an empty one.
pub type Bounds = [i32; batch_size]  // These are in ticks.

// A link's cost is kept as a byte, which is how much dearer it is than the cheapest. One that's too
// dear for that is counted as less, so the bound is still true.
type Costs = [u8; batch_size]
const dearest: u8 = 255

type Cost = i32 where -(1 << 14) <= it <= 1 << 14
type BySite = [Cost; site_lanes]

pub type Trees {
  cheapest: Cost = 0,
  links: [[u8; site_lanes]; max_sites] = [[0; site_lanes]; max_sites],
  visits: BySite = [0; site_lanes],  // Each is a duration, less the refund of its site's tolls.
  firsts: BySite = [0; site_lanes],
  lasts: BySite = [0; site_lanes],

  // This is scratch space for the links among a batch's sites. Only its lower triangle is used.
  among: [[Costs; max_sites]; max_sites] = [[[0; batch_size]; max_sites]; max_sites],
}

pub fn Trees.new() -> Trees { Trees {} }

// Prepares to bound any subsets of these sites.
pub simd fn Trees.prepare(edit self, legs: Legs, tolls: Tolls, sites: SiteSet) {
  for k in 0..site_lanes {
    @visits[k] = legs.durations[k] - tolls.entering[k] - tolls.leaving[k]
    @firsts[k] = legs.first[k] + tolls.entering[k]
    @lasts[k] = legs.last[k] + tolls.leaving[k]
  }

  var lowest = [Cost(1 << 14); site_lanes]
  each_site(sites, site => {
    for k in 0..site_lanes {
      cost = link_cost(legs, tolls, site, k)
      lowest[k] = if has_lane(sites, k) { min(lowest[k], cost) } else { lowest[k] }
    }
  })

  var cheapest: Cost = 1 << 14
  for k in 0..site_lanes { cheapest = min(cheapest, lowest[k]) }

  @cheapest = cheapest
  each_site(sites, site => {
    for k in 0..site_lanes {
      @links[site][k] = u8((link_cost(legs, tolls, site, k) - cheapest).clamp(0, dearest))
    }
  })
}

inline fn link_cost(legs: Legs, tolls: Tolls, a: SiteId, b: Int) -> Cost {
  min(
    legs.from[a][b] + tolls.leaving[a] + tolls.entering[b],
    legs.into[a][b] + tolls.entering[a] + tolls.leaving[b],
  )
}

// For each set, bounds the time from starting its first visit to the deadline. The toll for
// entering the site of that visit has yet to be added.
pub simd fn Trees.bounds_from_first_visit(edit self, batch: Batch) -> Bounds {
  var all_sites: u32 = 0
  for lane in 0..batch_size { all_sites |= batch[lane] }

  // A site that a set lacks has only the dearest links there, so it adds just that to the tree.
  // So does the last site to be removed, which has no links left. Both are taken off again.
  var totals = [-@cheapest - dearest; batch_size], lasts = [Cost(1 << 14); batch_size]
  var sites = [SiteId(0); max_sites], lacks = [[u8(0); batch_size]; max_sites], count = 0
  each_site(all_sites, site => {
    (visit, last) = (@visits[site] + @cheapest, @lasts[site])
    var is_lacking = [u8(0); batch_size]
    for lane in 0..batch_size {
      is_in = batch[lane] & (u32(1) << site) != 0
      totals[lane] += if is_in { visit } else { -i32(dearest) }
      lasts[lane] = if is_in { min(lasts[lane], last) } else { lasts[lane] }
      is_lacking[lane] = if is_in { 0 } else { dearest }
    }

    for j in 0..count {
      cost = @links[site][sites[j]]
      for lane in 0..batch_size {
        @among[count][j][lane] = cost | is_lacking[lane] | lacks[j][lane]
      }
    }

    (sites[count], lacks[count]) = (site, is_lacking)
    count += 1
  })

  for removed in reverse 0..count {
    nearest = @remove(removed)
    for lane in 0..batch_size { totals[lane] += nearest[lane] }
  }

  for lane in 0..batch_size { totals[lane] += lasts[lane] }

  totals
}

// Removes the last of the sites that are left, and returns its cheapest link to the others.
inline fn Trees.remove(edit self, removed: SiteId) -> Costs {
  var nearest = [dearest; batch_size]
  for i in 0..removed {
    to_i = copy @among[removed][i]
    for lane in 0..batch_size { nearest[lane] = min(nearest[lane], to_i[lane]) }

    for j in 0..i {
      to_j = copy @among[removed][j]
      for lane in 0..batch_size {
        @among[i][j][lane] = min(@among[i][j][lane], max(to_i[lane], to_j[lane]))
      }
    }
  }

  nearest
}

// For each set, bounds the time from leaving the office to the deadline.
pub simd fn Trees.bounds_from_office(edit self, batch: Batch, sites: SiteSet) -> Bounds {
  var firsts = [Cost(1 << 14); batch_size]
  each_site(sites, site => {
    first = @firsts[site]
    for lane in 0..batch_size {
      is_in = batch[lane] & (u32(1) << site) != 0
      firsts[lane] = if is_in { min(firsts[lane], first) } else { firsts[lane] }
    }
  })

  var bounds = @bounds_from_first_visit(batch)
  for lane in 0..batch_size { bounds[lane] += firsts[lane] }

  bounds
}
