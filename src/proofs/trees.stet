// Why each lane of `extras` is Prim's algorithm, in the terms of spanning.stet.
part of trees

spec fn is_link_byte(byte: u8, graph: Graph, a: SiteId, b: SiteId) -> Bool {
  if a == b { byte == 0 } else { 0 <= byte - 1 <= graph.cost(a, b) }
}

spec fn are_link_bytes(links: Links, graph: Graph, sites: SiteSet) -> Bool {
  every a in 0..max_sites {
    every b in 0..max_sites {
      if has(sites, a) { is_link_byte(links[a][b], graph, a, b) }
    }
  }
}

spec fn are_end_bytes(firsts: Ends, lasts: Ends, graph: Graph, sites: SiteSet) -> Bool {
  every k in 0..max_sites {
    if has(sites, k) {
      firsts.least + firsts.extras[k] <= graph.legs.first[k] + graph.tolls.entering[k]
        and lasts.least + lasts.extras[k] <= graph.legs.last[k] + graph.tolls.leaving[k]
    }
  }
}

// The sites below `end` that have a byte other than 0 in this lane.
spec fn outside_of(nearest: Nearest, lane: Lane, end: Int) -> SiteSet {
  opaque

  require 0 <= end <= max_sites
  claim every site in 0..max_sites {
    has(result, site) == (site < end and nearest[site][lane] != 0)
  }

  if end == 0 { return 0 }
  lower = outside_of(nearest, lane, end - 1)
  if nearest[end - 1][lane] != 0 { with_site(lower, end - 1) } else { lower }
}

spec fn inside_of(sites: SiteSet, nearest: Nearest, lane: Lane, newest: u8) -> SiteSet {
  opaque

  claim every site in 0..max_sites {
    has(result, site) == (has(sites, site) and (nearest[site][lane] == 0 or site == newest))
  }

  outside = outside_of(nearest, lane, max_sites)
  sites & ~(if newest < max_sites { without_site(outside, newest) } else { outside })
}

// The state of a lane once it has taken in these sites, and before it has any links.
spec fn Trees.has_begun(self, forest: Forest, lane: Lane, sites: SiteSet) -> Bool {
  opaque
  forest.totals[lane] <= total(sites, @visits)
    and (sites == 0 or has(sites, forest.newest[lane]))
    and every site in 0..max_sites {
      forest.nearest[site][lane] == (if has(sites, site) { 255 } else { 0 })
        and if has(sites, site) {
          forest.firsts[lane] <= @firsts.extras[site] and forest.lasts[lane] <= @lasts.extras[site]
        }
    }
}

spec fn Trees.takes_in(
  self,
  after: Forest,
  before: Forest,
  lane: Lane,
  site: SiteId,
  is_in: Bool,
) -> Bool {
  after.nearest[site][lane] == (if is_in { 255 } else { 0 })
    and after.newest[lane] == (if is_in { site } else { before.newest[lane] })
    and after.firsts[lane]
      == min(before.firsts[lane], if is_in { @firsts.extras[site] } else { 255 })
    and after.lasts[lane] == min(before.lasts[lane], if is_in { @lasts.extras[site] } else { 255 })
    and after.totals[lane] <= before.totals[lane] + (if is_in { @visits[site] } else { 0 })
}

proof fn bit_of_byte(batch: Batch, lane: Lane, site: SiteId) {
  claim (u8((batch[lane] >> (8 * (site / 8))) & 255) & u8(1 << (site % 8)) != 0)
    == has(set_in_lane(batch, lane), site)
}

proof fn one_more_site(
  trees: Trees,
  after: Forest,
  before: Forest,
  lane: Lane,
  sites: SiteSet,
  done: SiteSet,
  site: SiteId,
) {
  require trees.has_begun(before, lane, sites & done), not has(done, site)
  require trees.takes_in(after, before, lane, site, has(sites, site))
  require every other in 0..max_sites {
    if other != site { after.nearest[other] == before.nearest[other] }
  }

  spec now = sites & with_site(done, site)
  claim trees.has_begun(after, lane, now)

  sets.same_members(now, sites & done)
  sets.total_with(sites & done, site, trees.visits)
}

spec fn Trees.is_growing(
  self,
  nearest: Nearest,
  lane: Lane,
  sites: SiteSet,
  newest: u8,
  sum: u16,
) -> Bool {
  opaque
  inside = inside_of(sites, nearest, lane, newest)
  if sites != 0 and is_subset(sites, @sites) {
    @graph.is_cheap(sites, inside, sum - total(sites, @visits)) and every b in 0..max_sites {
      if nearest[b][lane] != 0 {
        has(sites, b) and has(sites, newest) and every a in 0..max_sites {
          if has(inside, a) and a != newest and b != newest {
            nearest[b][lane] - 1 <= @graph.cost(a, b)
          }
        }
      }
    }
  }
}

proof fn first_site(trees: Trees, forest: Forest, lane: Lane, sites: SiteSet) {
  require trees.has_begun(forest, lane, sites)
  claim trees.is_growing(forest.nearest, lane, sites, forest.newest[lane], forest.totals[lane])
}

// The `done` sites have been linked to the newest, and `chosen` is one of them that's still
// outside.
spec fn Trees.has_linked(
  self,
  after: Nearest,
  before: Nearest,
  lane: Lane,
  done: SiteSet,
  newest: u8,
  cheapest: u8,
  chosen: u8,
) -> Bool {
  opaque
  (if cheapest != 255 { has(done, chosen) and after[chosen][lane] != 0 })
    and (chosen == 0 or has(done, chosen))
    and every site in 0..max_sites {
      byte = after[site][lane]
      if has(done, site) {
        byte == min(before[site][lane], @links[site][newest % table_size])
          and (byte == 0 or cheapest < byte)
      } else {
        byte == before[site][lane]
      }
    }
}

proof fn next_site(
  trees: Trees,
  after: Nearest,
  before: Nearest,
  lane: Lane,
  sites: SiteSet,
  all_sites: SiteSet,
  newest: u8,
  cheapest: u8,
  chosen: u8,
  sum: u16,
  new_sum: u16,
) {
  require is_subset(sites, all_sites), trees.is_growing(before, lane, sites, newest, sum)
  require trees.has_linked(after, before, lane, all_sites, newest, cheapest, chosen)
  require new_sum <= sum + (if cheapest == 255 { 0 } else { cheapest })
  claim trees.is_growing(after, lane, sites, chosen, new_sum)

  if sites != 0 and is_subset(sites, trees.sites) {
    (inside, larger) =
      (inside_of(sites, before, lane, newest), inside_of(sites, after, lane, chosen))
    (paid, now_paid) = (sum - total(sites, trees.visits), new_sum - total(sites, trees.visits))
    prove every b in 0..max_sites {
      (after[b][lane] != 0) == (has(sites, b) and not has(inside, b))
    }

    prove every b in 0..max_sites {
      every a in 0..max_sites {
        if after[b][lane] != 0 and has(inside, a) { after[b][lane] - 1 <= trees.graph.cost(a, b) }
      }
    }

    if cheapest == 255 {
      sets.same_members(larger, inside)
    } else {
      sets.same_members(larger, with_site(inside, chosen))
      spanning.tree_grows(trees.graph, sites, inside, paid, chosen, cheapest)
    }
  }
}

proof fn last_site(
  trees: Trees,
  start: Forest,
  forest: Forest,
  extras: Extras,
  lane: Lane,
  sites: SiteSet,
) {
  require trees.has_begun(start, lane, sites)
  require trees.is_growing(forest.nearest, lane, sites, forest.newest[lane], forest.totals[lane])
  require extras.rest[lane] <= forest.totals[lane] + start.lasts[lane],
    extras.first[lane] == start.firsts[lane]
  claim trees.are_bounds(extras, lane, sites)

  if sites != 0 and is_subset(sites, trees.sites) {
    inside = inside_of(sites, forest.nearest, lane, forest.newest[lane])
    paid = forest.totals[lane] - total(sites, trees.visits)
    sets.total_is_more(sites, trees.visits, trees.graph.visits(), trees.least_visit)
    prove every path: List<SiteId> {
      if is_path(path, sites) { trees.bounds_path(extras, lane, path) }
    } by {
      spanning.tree_is_a_bound(trees.graph, sites, inside, paid, path)
    }
  }
}
