// The bound of tolls.stet, with fixed tolls, for a batch of sets at once: one in each vector lane.
//
// Costs are kept as bytes, so that a vector holds many, and so that a shuffle can look one up for
// every lane. Each says how much dearer a leg is than the cheapest of its kind. One that's too dear
// for a byte is counted as less, so the bound is still true.
import ./day { SiteId, max_sites }
import ./states { SiteSet, each_site }
import ./tolls { Legs, Tolls, has_lane, site_lanes }

pub const batch_size = 32

// Each is a set of sites. A lane that isn't needed has the empty set.
pub type Batch = [u32; batch_size]

type Cost = i32 where -(1 << 14) <= it <= 1 << 14
type BySite = [Cost; site_lanes]

// A cost is `least` plus the site's byte.
data Ends { least: Cost = 0, extras: [u8; site_lanes] = [0; site_lanes] }

// A shuffle takes a table of this many bytes.
const table_size = 32

pub type Trees {
  // A link's cost is `least_link` plus its byte, less one. A site's byte for itself is 0.
  least_link: Cost = 0,
  links: [[u8; table_size]; max_sites] = [[255; table_size]; max_sites],

  // A visit's cost is its duration, less the refund of its site's tolls.
  least_visit: Cost = 0,
  visits: [u16; site_lanes] = [0; site_lanes],

  firsts: Ends = Ends {},
  lasts: Ends = Ends {},
}

// Prepares to bound any subsets of these sites.
pub simd fn Trees.new(legs: Legs, tolls: Tolls, sites: SiteSet) -> Trees {
  var visits = [Cost(0); site_lanes], firsts = [Cost(0); site_lanes], lasts = [Cost(0); site_lanes]
  for k in 0..site_lanes {
    visits[k] = legs.durations[k] - tolls.entering[k] - tolls.leaving[k]
    firsts[k] = legs.first[k] + tolls.entering[k]
    lasts[k] = legs.last[k] + tolls.leaving[k]
  }

  var nearest = [Cost(1 << 14); site_lanes]
  each_site(sites, site => {
    for k in 0..site_lanes {
      nearest[k] = min(nearest[k], link_cost(legs, tolls, site, k))
    }
  })

  (least_link, least_visit) = (least_of(nearest, sites), least_of(visits, sites))
  var trees = Trees {
    least_link,
    least_visit,
    firsts: Ends.new(firsts, sites),
    lasts: Ends.new(lasts, sites),
  }

  for k in 0..site_lanes { trees.visits[k] = u16(max(visits[k] - least_visit, 0)) }

  each_site(sites, site => {
    for k in 0..site_lanes {
      trees.links[site][k] = u8((link_cost(legs, tolls, site, k) - least_link + 1).clamp(1, 255))
    }

    trees.links[site][site] = 0
  })

  trees
}

inline fn link_cost(legs: Legs, tolls: Tolls, a: SiteId, b: Int) -> Cost {
  min(
    legs.from[a][b] + tolls.leaving[a] + tolls.entering[b],
    legs.into[a][b] + tolls.entering[a] + tolls.leaving[b],
  )
}

inline fn least_of(costs: BySite, sites: SiteSet) -> Cost {
  var least: Cost = 1 << 14
  for k in 0..site_lanes {
    least = min(least, if has_lane(sites, k) { costs[k] } else { 1 << 14 })
  }

  least
}

inline fn Ends.new(costs: BySite, sites: SiteSet) -> Ends {
  var ends = Ends { least: least_of(costs, sites) }
  for k in 0..site_lanes { ends.extras[k] = u8((costs[k] - ends.least).clamp(0, 255)) }
  ends
}

// What each lane's tree, visits and last leg cost above the least, and likewise its first leg.
pub type Extras { rest: [u16; batch_size], first: [u8; batch_size] }

// Bounds the ticks from starting the first of a set's `size` visits to the deadline. The toll for
// entering the site of that visit has yet to be added.
pub inline fn Trees.bound_from_first_visit(self, extras: Extras, lane: Int, size: Int) -> Int {
  extras.rest[lane] + size * @least_visit + (size - 1) * @least_link + @lasts.least
}

// Bounds the ticks from leaving the office to the deadline.
pub inline fn Trees.bound_from_office(self, extras: Extras, lane: Int, size: Int) -> Int {
  @bound_from_first_visit(extras, lane, size) + @firsts.least + extras.first[lane]
}

// This is Prim's algorithm. No set in the batch may have more than `largest` sites. A sum that
// saturates is less than it should be, which again leaves the bound true.
pub simd fn Trees.extras(self, batch: Batch, largest: Int) -> Extras {
  var all_sites: u32 = 0, parts = [[u8(0); batch_size]; 3]
  for lane in 0..batch_size { all_sites |= batch[lane] }
  for part in 0..3 {
    for lane in 0..batch_size { parts[part][lane] = u8((batch[lane] >> (8 * part)) & 255) }
  }

  // For each site, these are the bytes of its cheapest links to the trees so far. It's 0 once the
  // site is in the tree, which its link to itself sees to, and in a lane that lacks the site.
  var nearest = [[u8(0); batch_size]; max_sites], newest = [u8(0); batch_size]
  var totals = [u16(0); batch_size], firsts = [u8(255); batch_size], lasts = [u8(255); batch_size]
  each_site(all_sites, site => {
    (part, bit) = (parts[site / 8], u8(1 << (site % 8)))
    (visit, first, last) = (@visits[site], @firsts.extras[site], @lasts.extras[site])
    for lane in 0..batch_size {
      has_site = part[lane] & bit != 0
      nearest[site][lane] = if has_site { 255 } else { 0 }
      newest[lane] = if has_site { u8(site) } else { newest[lane] }
      firsts[lane] = min(firsts[lane], if has_site { first } else { 255 })
      lasts[lane] = min(lasts[lane], if has_site { last } else { 255 })
      totals[lane] = totals[lane].saturating_add(if has_site { visit } else { 0 })
    }
  })

  for _ in 1..largest {
    var cheapest = [u8(255); batch_size], chosen = [u8(0); batch_size]
    each_site(all_sites, site => {
      links = copy @links[site]
      for lane in 0..batch_size {
        byte = min(nearest[site][lane], links[Int(newest[lane] % table_size)])
        nearest[site][lane] = byte
        extra = byte -% 1  // A 0 is meant to wrap, so that it's never chosen.
        cheapest[lane] = min(cheapest[lane], extra)

        // Sites come in rising order, so a maximum keeps the latest, and is quicker than a blend.
        chosen[lane] = max(chosen[lane], if extra == cheapest[lane] { u8(site) } else { 0 })
      }
    })

    for lane in 0..batch_size {
      extra = if cheapest[lane] == 255 { 0 } else { cheapest[lane] }
      totals[lane] = totals[lane].saturating_add(u16(extra))
    }

    newest = chosen
  }

  for lane in 0..batch_size { totals[lane] = totals[lane].saturating_add(u16(lasts[lane])) }

  Extras { rest: totals, first: firsts }
}
