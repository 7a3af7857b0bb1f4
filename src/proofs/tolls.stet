// Why `least_tree` is Prim's algorithm, in the terms of spanning.stet.
part of tolls

spec fn graph_of(legs: Legs, tolls: Tolls) -> Graph { Graph { legs, tolls, least: -2 * max_toll } }

spec fn is_without_links(ticks: Int, graph: Graph, sites: SiteSet) -> Bool {
  every first in 0..max_sites {
    every last in 0..max_sites {
      if has(sites, first) and has(sites, last) {
        ticks
          <= total(sites, graph.visits())
            + graph.legs.first[first]
            + graph.tolls.entering[first]
            + graph.legs.last[last]
            + graph.tolls.leaving[last]
      }
    }
  }
}

spec fn is_new_link(
  link: i32,
  before: i32,
  graph: Graph,
  newest: SiteId,
  outside: SiteSet,
  k: Int,
) -> Bool {
  if not has(outside, k) { return link == no_link }
  link <= before
    and link >> link_bits <= graph.link(newest, k)
    and (link == before or (link >> 6) & 31 == k)
}

// `links` has the cheapest link to each outside site, from the inside ones other than the newest.
spec fn is_growing(
  graph: Graph,
  sites: SiteSet,
  outside: SiteSet,
  newest: SiteId,
  links: [i32; site_lanes],
  paid: Int,
) -> Bool {
  opaque
  inside = sites & ~outside
  graph.is_cheap(sites, inside, paid) and is_subset(outside, sites) and every b in 0..max_sites {
    if has(outside, b) {
      (links[b] == no_link or (links[b] >> 6) & 31 == b) and every a in 0..max_sites {
        if has(inside, a) and a != newest { links[b] >> link_bits <= graph.link(a, b) }
      }
    }
  }
}

proof fn first_site(graph: Graph, sites: SiteSet) {
  require sites != 0

  spec outside = sites & (sites - 1)
  claim sites.trailing_zeros() < max_sites and outside.count_ones() == sites.count_ones() - 1
  claim is_growing(graph, sites, outside, sites.trailing_zeros(), [no_link; site_lanes], 0)

  sets.lowest_member(sites)
  sets.removing(sites, sites.trailing_zeros())
  prove has(sites & ~outside, sites.trailing_zeros())
  spanning.tree_starts(graph, sites, sites & ~outside, 0)
  unfold is_growing(graph, sites, outside, sites.trailing_zeros(), [no_link; site_lanes], 0)
}

proof fn next_site(
  graph: Graph,
  sites: SiteSet,
  outside: SiteSet,
  newest: SiteId,
  before: [i32; site_lanes],
  paid: Int,
  links: [i32; site_lanes],
  chosen: i32,
) {
  require outside != 0, is_growing(graph, sites, outside, newest, before, paid)
  require every k in 0..site_lanes { is_new_link(links[k], before[k], graph, newest, outside, k) }
  require links.has(chosen), every k in 0..site_lanes { chosen <= links[k] }

  spec next = Int((chosen >> 6) & 31)
  spec rest = outside & ~(1 << next)
  spec cost = (chosen >> link_bits) - graph.least
  claim next < max_sites and rest.count_ones() == outside.count_ones() - 1
  claim is_growing(graph, sites, rest, next, links, paid + cost)

  unfold is_growing(graph, sites, outside, newest, before, paid)
  sets.lowest_member(outside)
  prove chosen <= links[outside.trailing_zeros()] < no_link
  prove has(outside, next)
  sets.one_site(outside, next)
  sets.removing(outside, next)
  prove graph.is_least_crossing(sites, sites & ~outside, cost)
  spanning.tree_grows(graph, sites, sites & ~outside, paid, next, cost)
  sets.same_members(sites & ~rest, with_site(sites & ~outside, next))
  unfold is_growing(graph, sites, rest, next, links, paid + cost)
}

proof fn last_site(
  graph: Graph,
  sites: SiteSet,
  outside: SiteSet,
  newest: SiteId,
  links: [i32; site_lanes],
  start: Int,
  bound: Int,
) {
  spec paid = bound - start - (sites.count_ones() - 1) * graph.least

  require graph.least == -2 * max_toll, is_without_links(start, graph, sites)
  require is_growing(graph, sites, outside, newest, links, paid)

  claim is_bound(bound, graph.legs, sites)

  unfold is_growing(graph, sites, outside, newest, links, paid)
  sets.first_sites(sites, max_sites)
  prove every path: List<SiteId> {
    if is_path(path, sites) {
      bound <= graph.legs.first[path[0]] + ticks_of(graph.legs, path)
    }
  } by {
    spanning.tree_is_a_bound(graph, sites, sites & ~outside, paid, path)
  }
}
