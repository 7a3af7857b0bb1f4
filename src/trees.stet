// The bound of tolls.stet, with fixed tolls, for a batch of sets at once: one in each vector lane.
//
// Costs are kept as bytes, so that a vector holds many, and so that a shuffle can look one up for
// every lane. Each says how much dearer a leg is than the cheapest of its kind. One that's too dear
// for a byte is counted as less, so the bound is still true.
part proofs/trees

import ./day { SiteId, max_sites }
import ./sets { SiteSet, below, each_site, has, is_subset, total, with_site, without_site }
import ./spanning { Graph, is_path, ticks_of }
import ./tolls { Legs, Tolls, has_lane, site_lanes }

pub const batch_size = 32

// Each is a set of sites. A lane that isn't needed has the empty set.
pub type Batch = [u32; batch_size]
pub type Lane = Int where 0 <= it < batch_size

pub spec fn set_in_lane(batch: Batch, lane: Lane) -> SiteSet {
  batch[lane] & ((1 << max_sites) - 1)
}

type Cost = i32 where -(1 << 14) <= it <= 1 << 14
type BySite = [Cost; site_lanes]

// A cost is `least` plus the site's byte.
data Ends { least: Cost = 0, extras: [u8; site_lanes] = [0; site_lanes] }

// A shuffle takes a table of this many bytes.
const table_size = 32

type Links = [[u8; table_size]; max_sites]

pub type Trees {
  // A link's cost is `least_link` plus its byte, less one. A site's byte for itself is 0.
  least_link: Cost,
  links: Links,

  // A visit's cost is its duration, less the refund of its site's tolls.
  least_visit: Cost,
  visits: [u16; site_lanes],

  firsts: Ends,
  lasts: Ends,

  // This is what they were prepared for.
  pub readonly graph: ProofOnly<Graph>,
  pub readonly sites: ProofOnly<SiteSet>,
}
  claim @graph.least == @least_link and @graph.has_least(@sites)
  claim are_link_bytes(@links, @graph, @sites) and are_end_bytes(@firsts, @lasts, @graph, @sites)
  claim every k in 0..max_sites {
    if has(@sites, k) { @least_visit + @visits[k] <= @graph.visits()[k] }
  }

// Prepares to bound any subsets of these sites.
pub simd fn Trees.new(legs: Legs, tolls: Tolls, sites: SiteSet) -> Trees {
  proved require legs.is_mirrored()
  claim result.graph.legs == legs and result.graph.tolls == tolls and result.sites == sites

  var visits = [Cost(0); site_lanes], firsts = [Cost(0); site_lanes], lasts = [Cost(0); site_lanes]
  for k in 0..site_lanes {
    visits[k] = legs.durations[k] - tolls.entering[k] - tolls.leaving[k]
    firsts[k] = legs.first[k] + tolls.entering[k]
    lasts[k] = legs.last[k] + tolls.leaving[k]
  }

  least_link = least_link_of(legs, tolls, sites)
  least_visit = least_of(visits, sites)
  var extra_visits = [u16(0); site_lanes]
  for k in 0..site_lanes { extra_visits[k] = u16(max(visits[k] - least_visit, 0)) }

  Trees {
    least_link,
    links: link_bytes(legs, tolls, sites, least_link),
    least_visit,
    visits: extra_visits,
    firsts: Ends.new(firsts, sites),
    lasts: Ends.new(lasts, sites),
    graph: proof_only(Graph { legs, tolls, least: least_link }),
    sites: proof_only(sites),
  }
}

inline fn least_link_of(legs: Legs, tolls: Tolls, sites: SiteSet) -> Cost {
  proved require legs.is_mirrored()
  claim (Graph { legs, tolls, least: result }).has_least(sites)

  var nearest = [Cost(1 << 14); site_lanes]
  each_site(sites, site => {
    invariant every a in 0..max_sites {
      every b in 0..max_sites {
        if has(sites, a) and a < site { nearest[b] <= link_cost(legs, tolls, a, b) }
      }
    }

    for k in 0..site_lanes {
      nearest[k] = min(nearest[k], link_cost(legs, tolls, site, k))
    }
  })

  least_of(nearest, sites)
}

inline fn link_bytes(legs: Legs, tolls: Tolls, sites: SiteSet, least: Cost) -> Links {
  proved require legs.is_mirrored()
  spec graph = Graph { legs, tolls, least }
  claim are_link_bytes(result, graph, sites)

  var links = [[u8(255); table_size]; max_sites]
  each_site(sites, site => {
    invariant are_link_bytes(links, graph, below(sites, site))

    links[site] = link_row(legs, tolls, site, least)
  })

  links
}

inline fn link_row(legs: Legs, tolls: Tolls, site: SiteId, least: Cost) -> [u8; table_size] {
  spec graph = Graph { legs, tolls, least }
  claim if legs.is_mirrored() {
    every k in 0..max_sites { is_link_byte(result[k], graph, site, k) }
  }

  var row = [u8(255); table_size]
  for k in 0..site_lanes {
    row[k] = u8((link_cost(legs, tolls, site, k) - least + 1).clamp(1, 255))
  }

  row[site] = 0
  row
}

inline fn link_cost(legs: Legs, tolls: Tolls, a: SiteId, b: Int) -> Cost {
  min(
    legs.from[a][b] + tolls.leaving[a] + tolls.entering[b],
    legs.into[a][b] + tolls.entering[a] + tolls.leaving[b],
  )
}

inline fn least_of(costs: BySite, sites: SiteSet) -> Cost {
  claim every k in 0..max_sites {
    if has(sites, k) { result <= costs[k] }
  }

  var least: Cost = 1 << 14
  for k in 0..site_lanes {
    least = min(least, if has_lane(sites, k) { costs[k] } else { 1 << 14 })
  }

  least
}

inline fn Ends.new(costs: BySite, sites: SiteSet) -> Ends {
  claim every k in 0..max_sites {
    if has(sites, k) { result.least + result.extras[k] <= costs[k] }
  }

  var ends = Ends { least: least_of(costs, sites) }
  for k in 0..site_lanes { ends.extras[k] = u8((costs[k] - ends.least).clamp(0, 255)) }
  ends
}

// What each lane's tree, visits and last leg cost above the least, and likewise its first leg.
pub type Extras { rest: [u16; batch_size], first: [u8; batch_size] }

// Bounds the ticks from starting the first of a set's `size` visits to the deadline. The toll for
// entering the site of that visit has yet to be added.
pub inline fn Trees.bound_from_first_visit(self, extras: Extras, lane: Int, size: Int) -> Int {
  extras.rest[lane] + size * @least_visit + (size - 1) * @least_link + @lasts.least
}

// Bounds the ticks from leaving the office to the deadline.
pub inline fn Trees.bound_from_office(self, extras: Extras, lane: Int, size: Int) -> Int {
  @bound_from_first_visit(extras, lane, size) + @firsts.least + extras.first[lane]
}

// Both of a lane's bounds hold for every path through its sites.
pub spec fn Trees.are_bounds(self, extras: Extras, lane: Lane, sites: SiteSet) -> Bool {
  opaque
  every path: List<SiteId> {
    if is_path(path, sites) and is_subset(sites, @sites) { @bounds_path(extras, lane, path) }
  }
}

pub spec fn Trees.bounds_path(self, extras: Extras, lane: Lane, path: List<SiteId>) -> Bool {
  if not 1 <= path.size <= max_sites { return false }
  ticks = ticks_of(@graph.legs, path)
  @bound_from_first_visit(extras, lane, path.size) + @graph.tolls.entering[path[0]] <= ticks
    and @bound_from_office(extras, lane, path.size) <= @graph.legs.first[path[0]] + ticks
}

type Bytes = [u8; batch_size]

// For each site, these are the bytes of its cheapest links to the trees so far. It's 0 once the
// site is in the tree, which its link to itself sees to, and in a lane that lacks the site.
type Nearest = [Bytes; max_sites]

// There's a tree in each lane.
type Forest {
  nearest: Nearest = [[0; batch_size]; max_sites],
  newest: Bytes = [0; batch_size],
  totals: [u16; batch_size] = [0; batch_size],
  firsts: Bytes = [255; batch_size],
  lasts: Bytes = [255; batch_size],
}

// This is Prim's algorithm. The bounds are close if no set in the batch has more than `largest`
// sites. A sum that saturates is less than it should be, which again leaves the bound true.
pub simd fn Trees.extras(self, batch: Batch, largest: Int) -> Extras {
  claim every lane in 0..batch_size { @are_bounds(result, lane, set_in_lane(batch, lane)) }

  all_sites = union_of(batch)
  var forest = Forest {}
  @begin(batch, all_sites, edit forest)
  spec start = forest
  prove every lane in 0..batch_size {
    @is_growing(
      forest.nearest,
      lane,
      set_in_lane(batch, lane),
      forest.newest[lane],
      forest.totals[lane],
    )
  } by {
    first_site(self, forest, lane, set_in_lane(batch, lane))
  }

  for _ in 1..largest {
    invariant every lane in 0..batch_size {
      @is_growing(
        forest.nearest,
        lane,
        set_in_lane(batch, lane),
        forest.newest[lane],
        forest.totals[lane],
      )
    }

    spec was = forest
    (cheapest, chosen) = @link_newest(all_sites, forest.newest, edit forest.nearest)
    for lane in 0..batch_size {
      extra = if cheapest[lane] == 255 { 0 } else { cheapest[lane] }
      forest.totals[lane] = forest.totals[lane].saturating_add(u16(extra))
    }

    forest.newest = chosen
    prove every lane in 0..batch_size {
      @is_growing(forest.nearest, lane, set_in_lane(batch, lane), chosen[lane], forest.totals[lane])
    } by {
      next_site(
        self,
        forest.nearest,
        was.nearest,
        lane,
        set_in_lane(batch, lane),
        all_sites,
        was.newest[lane],
        cheapest[lane],
        chosen[lane],
        was.totals[lane],
        forest.totals[lane],
      )
    }
  }

  var extras = Extras { rest: forest.totals, first: forest.firsts }
  for lane in 0..batch_size {
    extras.rest[lane] = extras.rest[lane].saturating_add(u16(forest.lasts[lane]))
  }

  prove every lane in 0..batch_size { @are_bounds(extras, lane, set_in_lane(batch, lane)) } by {
    last_site(self, start, forest, extras, lane, set_in_lane(batch, lane))
  }

  extras
}

inline fn union_of(batch: Batch) -> SiteSet {
  claim every lane in 0..batch_size { is_subset(set_in_lane(batch, lane), result) }

  var all_sites: u32 = 0
  for lane in 0..batch_size {
    invariant every done in 0..lane { batch[done] & ~all_sites == 0 }

    all_sites |= batch[lane]
  }

  all_sites
}

// Counts each lane's visits and ends, and starts its tree from one of its sites.
inline fn Trees.begin(self, batch: Batch, all_sites: SiteSet, edit forest: Forest) {
  proved require forest == Forest {}
  proved require every lane in 0..batch_size { is_subset(set_in_lane(batch, lane), all_sites) }
  claim every lane in 0..batch_size { @has_begun(forest, lane, set_in_lane(batch, lane)) }

  parts = bytes_of(batch)

  each_site(all_sites, site => {
    invariant every lane in 0..batch_size {
      @has_begun(forest, lane, set_in_lane(batch, lane) & below(all_sites, site))
    }

    spec was = forest
    @take_in(site, parts[site / 8], edit forest)
    prove every lane in 0..batch_size {
      @has_begun(forest, lane, set_in_lane(batch, lane) & with_site(below(all_sites, site), site))
    } by {
      bit_of_byte(batch, lane, site)
      one_more_site(self, forest, was, lane, set_in_lane(batch, lane), below(all_sites, site), site)
    }
  })

  prove every lane in 0..batch_size {
    set_in_lane(batch, lane) & all_sites == set_in_lane(batch, lane)
  } by {
    sets.same_members(set_in_lane(batch, lane) & all_sites, set_in_lane(batch, lane))
  }
}

inline fn bytes_of(batch: Batch) -> [Bytes; 3] {
  claim every part in 0..3 {
    every lane in 0..batch_size { result[part][lane] == (batch[lane] >> (8 * part)) & 255 }
  }

  var parts = [[u8(0); batch_size]; 3]
  for part in 0..3 {
    for lane in 0..batch_size { parts[part][lane] = u8((batch[lane] >> (8 * part)) & 255) }
  }

  parts
}

// `part` has the byte of each lane's set that this site is in.
inline fn Trees.take_in(self, site: SiteId, part: Bytes, edit forest: Forest) {
  claim every lane in 0..batch_size {
    @takes_in(forest, old forest, lane, site, part[lane] & u8(1 << (site % 8)) != 0)
  }

  claim every other in 0..max_sites {
    if other != site { forest.nearest[other] == (old forest).nearest[other] }
  }

  bit = u8(1 << (site % 8))
  (visit, first, last) = (@visits[site], @firsts.extras[site], @lasts.extras[site])
  for lane in 0..batch_size {
    has_site = part[lane] & bit != 0
    forest.nearest[site][lane] = if has_site { 255 } else { 0 }
    forest.newest[lane] = if has_site { u8(site) } else { forest.newest[lane] }
    forest.firsts[lane] = min(forest.firsts[lane], if has_site { first } else { 255 })
    forest.lasts[lane] = min(forest.lasts[lane], if has_site { last } else { 255 })
    forest.totals[lane] = forest.totals[lane].saturating_add(if has_site { visit } else { 0 })
  }
}

// Links the sites to each tree's newest one. Returns the cheapest link out of each tree, which is
// 255 if there's none, and the site that it leads to.
inline fn Trees.link_newest(
  self,
  all_sites: SiteSet,
  newest: Bytes,
  edit nearest: Nearest,
) -> (Bytes, Bytes) {
  claim every lane in 0..batch_size {
    @has_linked(nearest, old nearest, lane, all_sites, newest[lane], result.0[lane], result.1[lane])
  }

  var cheapest = [u8(255); batch_size], chosen = [u8(0); batch_size]
  each_site(all_sites, site => {
    invariant every lane in 0..batch_size {
      @has_linked(
        nearest,
        old nearest,
        lane,
        below(all_sites, site),
        newest[lane],
        cheapest[lane],
        chosen[lane],
      )
    }

    link_site(site, copy @links[site], newest, edit nearest[site], edit cheapest, edit chosen)
    prove every lane in 0..batch_size {
      @has_linked(
        nearest,
        old nearest,
        lane,
        with_site(below(all_sites, site), site),
        newest[lane],
        cheapest[lane],
        chosen[lane],
      )
    }
  })

  (cheapest, chosen)
}

inline fn link_site(
  site: SiteId,
  links: [u8; table_size],
  newest: Bytes,
  edit nearest: Bytes,
  edit cheapest: Bytes,
  edit chosen: Bytes,
) {
  claim every lane in 0..batch_size {
    extra = nearest[lane] -% 1
    nearest[lane] == min((old nearest)[lane], links[newest[lane] % table_size])
      and cheapest[lane] == min((old cheapest)[lane], extra)
      and chosen[lane] == max((old chosen)[lane], if extra == cheapest[lane] { site } else { 0 })
  }

  for lane in 0..batch_size {
    byte = min(nearest[lane], links[Int(newest[lane] % table_size)])
    nearest[lane] = byte
    extra = byte -% 1  // A 0 is meant to wrap, so that it's never chosen.
    cheapest[lane] = min(cheapest[lane], extra)

    // Sites come in rising order, so a maximum keeps the latest, and is quicker than a blend.
    chosen[lane] = max(chosen[lane], if extra == cheapest[lane] { u8(site) } else { 0 })
  }
}
