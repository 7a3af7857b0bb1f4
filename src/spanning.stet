// Why Prim's algorithm gives a bound on every path through a set of sites. tolls.stet and
// trees.stet both rely on this. None of it is compiled.
//
// The sites that are inside the tree so far cut a path into stretches. The tree has cost no more
// than the dearest link of each stretch, and that stays true as it grows: a new site splits a
// stretch in two, and each half has a link that crosses into the tree, which Prim could have taken.
import ./day { SiteId, max_sites }
import ./sets { SiteSet, has, is_subset, set_of, total, with_site }
import ./tolls { Legs, Tolls }

// It visits each of these sites once.
pub spec fn is_path(path: [SiteId], sites: SiteSet) -> Bool {
  path.size > 0 and set_of(path) == sites and path.size == sites.count_ones()
}

// The least that can pass from starting a path's first visit to the deadline.
pub spec fn ticks_of(legs: Legs, path: [SiteId]) -> Int {
  opaque
  last = path.last() else return 0
  ticks_to_finish(legs, path) + legs.last[last]
}

pub spec fn ticks_to_finish(legs: Legs, path: [SiteId]) -> Int {
  last = path.last() else return 0
  earlier = path[..path.size - 1]
  leg = if earlier.last() is some(previous) { Int(legs.from[previous][last]) } else { 0 }
  ticks_to_finish(legs, earlier) + leg + legs.durations[last]
}

// A link's cost is what it has above `least`.
pub spec data Graph { legs: Legs, tolls: Tolls, least: Int }

pub spec fn Graph.link(self, a: SiteId, b: SiteId) -> Int {
  min(
    @legs.from[a][b] + @tolls.leaving[a] + @tolls.entering[b],
    @legs.from[b][a] + @tolls.leaving[b] + @tolls.entering[a],
  )
}

pub spec fn Graph.cost(self, a: SiteId, b: SiteId) -> Int { max(@link(a, b) - @least, 0) }

// Each site's duration, less the refund of its tolls.
pub spec fn Graph.visits(self) -> [Int] {
  opaque

  claim result.size == max_sites
  claim every k in 0..max_sites {
    result[k] == @legs.durations[k] - @tolls.entering[k] - @tolls.leaving[k]
  }

  range_list(0, max_sites).map(k => @legs.durations[k] - @tolls.entering[k] - @tolls.leaving[k])
}

// `closed` adds up the dearest link of each stretch that has ended, and `open` is the dearest
// since.
spec data Stretches { has_begun: Bool, closed: Int, open: Int }

spec fn Graph.stretches(self, path: [SiteId], inside: SiteSet) -> Stretches {
  claim result.closed >= 0 and result.open >= 0
  claim if not result.has_begun { result.closed == 0 and result.open == 0 }
  claim if result.has_begun { path.size > 0 }

  last = path.last() else return Stretches { has_begun: false, closed: 0, open: 0 }
  before = @stretches(path[..path.size - 1], inside)
  open = if before.has_begun { max(before.open, @cost(path[path.size - 2], last)) } else { 0 }
  if has(inside, last) {
    Stretches { has_begun: true, closed: before.closed + open, open: 0 }
  } else {
    Stretches { ..before, open }
  }
}

// A tree that joins `inside` has cost `paid`, which isn't too much for any path through `sites`.
pub spec fn Graph.is_cheap(self, sites: SiteSet, inside: SiteSet, paid: Int) -> Bool {
  opaque
  inside != 0 and is_subset(inside, sites) and every path: List<SiteId> {
    if set_of(path) == sites { paid <= @stretches(path, inside).closed }
  }
}

// No link between the tree and the other sites costs less than this.
pub spec fn Graph.is_least_crossing(self, sites: SiteSet, inside: SiteSet, cost: Int) -> Bool {
  every a in 0..max_sites {
    every b in 0..max_sites {
      if has(inside, a) and has(sites, b) and not has(inside, b) { cost <= @cost(a, b) }
    }
  }
}

pub proof fn tree_grows(
  graph: Graph,
  sites: SiteSet,
  inside: SiteSet,
  paid: Int,
  next: SiteId,
  cost: Int,
) {
  require graph.is_cheap(sites, inside, paid), has(sites, next), not has(inside, next)
  require graph.is_least_crossing(sites, inside, cost)

  spec larger = with_site(inside, next)
  claim graph.is_cheap(sites, larger, paid + cost)

  sets.lowest_member(inside)
  prove every path: List<SiteId> {
    if set_of(path) == sites { paid + cost <= graph.stretches(path, larger).closed }
  } by {
    splits_a_stretch(graph, sites, inside, next, cost, path)
  }
}

proof fn splits_a_stretch(
  graph: Graph,
  sites: SiteSet,
  inside: SiteSet,
  next: SiteId,
  cost: Int,
  path: [SiteId],
) {
  require is_subset(set_of(path), sites), not has(inside, next)
  require graph.is_least_crossing(sites, inside, cost)
  decreases path.size

  spec was = graph.stretches(path, inside)
  spec now = graph.stretches(path, with_site(inside, next))
  spec gain = now.closed - was.closed
  spec ends_outside = path.size > 0 and not has(inside, path[path.size - 1])
  claim every site in 0..max_sites {
    if has(inside, site) and has(set_of(path), site) { was.has_begun }
  }

  claim if was.has_begun and ends_outside { was.open >= cost }
  claim if not was.has_begun and path.size > 0 { ends_outside }
  claim if not has(set_of(path), next) { now == was } else { now.has_begun }
  claim if has(set_of(path), next) and was.has_begun {
    gain >= max(cost, 0) and (was.open <= now.open or (ends_outside and was.open <= gain))
  }

  if path.size > 0 {
    (earlier, last) = (path[..path.size - 1], path[path.size - 1])
    splits_a_stretch(graph, sites, inside, next, cost, earlier)
    if earlier.size > 0 {
      previous = earlier[earlier.size - 1]

      // This is a link that Prim could have taken, and so it's no cheaper than the one that was.
      prove if has(inside, previous) != has(inside, last) { cost <= graph.cost(previous, last) }
    }
  }
}

pub spec fn Graph.has_least(self, sites: SiteSet) -> Bool {
  every a in 0..max_sites {
    every b in 0..max_sites {
      if has(sites, a) and has(sites, b) { @least <= @link(a, b) }
    }
  }
}

// The tolls cancel out, except at the path's two ends.
proof fn path_costs_more(graph: Graph, sites: SiteSet, inside: SiteSet, path: [SiteId]) {
  require graph.has_least(sites), is_subset(set_of(path), sites), path.size > 0
  decreases path.size

  spec stretches = graph.stretches(path, inside)
  spec ends = graph.tolls.entering[path[0]] + graph.tolls.leaving[path[path.size - 1]]
  claim set_of(path).count_ones() <= path.size
  claim if set_of(path).count_ones() == path.size {
    stretches.closed
        + stretches.open
        + (path.size - 1) * graph.least
        + total(set_of(path), graph.visits())
        + ends
      <= ticks_to_finish(graph.legs, path)
  }

  (earlier, last) = (path[..path.size - 1], path[path.size - 1])
  prove set_of(path) == with_site(set_of(earlier), last)
  if has(set_of(earlier), last) {
    sets.same_members(set_of(path), set_of(earlier))
  } else {
    sets.adding(set_of(earlier), last)
    sets.total_with(set_of(earlier), last, graph.visits())
  }

  if earlier.size > 0 {
    path_costs_more(graph, sites, inside, earlier)
    prove has(sites, earlier[earlier.size - 1]) and has(sites, last)
  }
}

// A tree's cost, with the visits and a last leg, is a bound on every path.
pub proof fn tree_is_a_bound(
  graph: Graph,
  sites: SiteSet,
  inside: SiteSet,
  paid: Int,
  path: List<SiteId>,
) {
  require graph.is_cheap(sites, inside, paid), graph.has_least(sites), is_path(path, sites)
  require path.size <= max_sites

  spec (first, last) = (path[0], path[path.size - 1])
  claim has(sites, first) and has(sites, last)
  claim paid
      + (path.size - 1) * graph.least
      + total(sites, graph.visits())
      + graph.legs.last[last]
      + graph.tolls.leaving[last]
      + graph.tolls.entering[first]
    <= ticks_of(graph.legs, path)

  path_costs_more(graph, sites, inside, path)
}
