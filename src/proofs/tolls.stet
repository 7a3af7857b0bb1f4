// Why `least_tree` is Prim's algorithm, in the terms of spanning.stet.
part of tolls

spec fn graph_of(legs: Legs, tolls: Tolls) -> Graph { Graph { legs, tolls, least: -2 * max_toll } }

spec fn is_without_links(ticks: Int, graph: Graph, sites: SiteSet) -> Bool {
  every first in 0..max_sites {
    every last in 0..max_sites {
      if has(sites, first) and has(sites, last) {
        ticks
          <= total(sites, graph.visits())
            + graph.legs.first[first]
            + graph.tolls.entering[first]
            + graph.legs.last[last]
            + graph.tolls.leaving[last]
      }
    }
  }
}

spec fn is_new_link(
  link: i32,
  before: i32,
  graph: Graph,
  newest: SiteId,
  outside: SiteSet,
  k: Int,
) -> Bool {
  if not has(outside, k) { return link == no_link }
  link <= before
    and link >> link_bits <= graph.link(newest, k)
    and (link == before or (link >> 6) & 31 == k)
}

// `links` has the cheapest link to each outside site, from the inside ones other than the newest.
spec fn is_growing(
  graph: Graph,
  sites: SiteSet,
  outside: SiteSet,
  newest: SiteId,
  links: [i32; site_lanes],
  paid: Int,
) -> Bool {
  opaque
  inside = sites & ~outside
  graph.is_cheap(sites, inside, paid) and is_subset(outside, sites) and every b in 0..max_sites {
    if has(outside, b) {
      (links[b] == no_link or (links[b] >> 6) & 31 == b) and every a in 0..max_sites {
        if has(inside, a) and a != newest { links[b] >> link_bits <= graph.link(a, b) }
      }
    }
  }
}

proof fn first_site(graph: Graph, sites: SiteSet) {
  require sites != 0

  spec outside = sites & (sites - 1)
  claim sites.trailing_zeros() < max_sites and outside.count_ones() == sites.count_ones() - 1
  claim is_growing(graph, sites, outside, sites.trailing_zeros(), [no_link; site_lanes], 0)

  sets.lowest_member(sites)
  sets.removing(sites, sites.trailing_zeros())
}

proof fn next_site(
  graph: Graph,
  sites: SiteSet,
  outside: SiteSet,
  newest: SiteId,
  before: [i32; site_lanes],
  paid: Int,
  links: [i32; site_lanes],
  chosen: i32,
) {
  require outside != 0, is_growing(graph, sites, outside, newest, before, paid)
  require every k in 0..site_lanes { is_new_link(links[k], before[k], graph, newest, outside, k) }
  require links.has(chosen), every k in 0..site_lanes { chosen <= links[k] }

  spec next = Int((chosen >> 6) & 31)
  spec rest = outside & ~(1 << next)
  spec cost = (chosen >> link_bits) - graph.least
  claim next < max_sites and rest.count_ones() == outside.count_ones() - 1
  claim is_growing(graph, sites, rest, next, links, paid + cost)

  sets.one_site(outside, next)
  sets.removing(outside, next)
  spanning.tree_grows(graph, sites, sites & ~outside, paid, next, cost)
  sets.same_members(sites & ~rest, with_site(sites & ~outside, next))
}

proof fn last_site(
  graph: Graph,
  sites: SiteSet,
  outside: SiteSet,
  newest: SiteId,
  links: [i32; site_lanes],
  start: Int,
  bound: Int,
) {
  spec paid = bound - start - (sites.count_ones() - 1) * graph.least

  require graph.least == -2 * max_toll, is_without_links(start, graph, sites)
  require is_growing(graph, sites, outside, newest, links, paid)

  claim is_bound(bound, graph.legs, sites)

  prove every path: List<SiteId> {
    if is_path(path, sites) {
      bound <= graph.legs.first[path[0]] + ticks_of(graph.legs, path)
    }
  } by {
    spanning.tree_is_a_bound(graph, sites, sites & ~outside, paid, path)
  }
}

// The sites of the visits from `first` up to `end`.
pub spec fn sites_between(itinerary: Itinerary, first: Int, end: Int) -> SiteSet {
  require 0 <= first <= end <= itinerary.visits.size

  done_by(itinerary, end) & ~done_by(itinerary, first)
}

proof fn one_more_between(rival: Itinerary, first: Int, end: Int) {
  require 0 <= first < end <= rival.visits.size

  spec site = rival.visits[end - 1].site
  spec before = sites_between(rival, first, end - 1)

  require not has(done_by(rival, end - 1), site)

  claim sites_between(rival, first, end) == with_site(before, site) and not has(before, site)
  claim if end - 1 == first { before == 0 }

  prove done_by(rival, end) == with_site(done_by(rival, end - 1), site)
  prove not has(done_by(rival, first), site)
}

proof fn ticks_so_far(
  legs: Legs,
  limits: Limits,
  deadline: TimeOfDay,
  rival: Itinerary,
  first: Int,
  end: Int,
) {
  require legs.are_for(limits, deadline), limits.allow(rival), rival.returns <= deadline
  require 0 <= first < end <= rival.visits.size
  decreases end

  spec path = order_of(rival)[first..end]
  claim is_path(path, sites_between(rival, first, end))
  claim ticks_to_finish(legs, path)
    <= (rival.visits[end - 1].finishes - rival.visits[first].starts) * ticks_per_minute

  (site, before) = (rival.visits[end - 1].site, sites_between(rival, first, end - 1))
  prove path[..path.size - 1] == order_of(rival)[first..end - 1] and path[path.size - 1] == site
  legs_are_least(limits, rival, end - 1, deadline)
  one_more_between(rival, first, end)
  sets.adding(before, site)
  if end - 1 > first {
    ticks_so_far(legs, limits, deadline, rival, first, end - 1)
    legs_are_least(limits, rival, end - 2, deadline)
  }

  prove sets.set_of(path[..path.size - 1]) == before
}

// An itinerary that meets the deadline is a path that does, from any of its visits on.
pub proof fn is_a_path_in_time(
  legs: Legs,
  limits: Limits,
  deadline: TimeOfDay,
  rival: Itinerary,
  first: Int,
) {
  require legs.are_for(limits, deadline), limits.allow(rival), rival.returns <= deadline
  require 0 <= first < rival.visits.size

  spec path = order_of(rival)[first..]
  spec visit = rival.visits[first]
  claim is_path(path, sites_between(rival, first, rival.visits.size)) and path[0] == visit.site
  claim ticks_of(legs, path) <= (deadline - visit.starts) * ticks_per_minute
  claim if first == 0 {
    legs.first[visit.site] <= (visit.starts - limits.opens) * ticks_per_minute
  }

  ticks_so_far(legs, limits, deadline, rival, first, rival.visits.size)
  legs_are_least(limits, rival, first, deadline)
  legs_are_least(limits, rival, rival.visits.size - 1, deadline)
}
