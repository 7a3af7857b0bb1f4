// Held and Karp's lower bound on the time that a set of sites takes.
//
// The legs between a route's visits join up its sites, so they cost at least as much as a minimum
// spanning tree. A route also enters and leaves each site just once, so tolls for entering and
// leaving add the same to every route, and can be refunded. They do change the tree, though. Any
// tolls give a true bound, and those that make the tree look like a route give a close one.
part proofs/tolls

import ./day { SiteId, TimeOfDay, max_sites }
import ./itinerary { Itinerary }
import ./limits { Limits, legs_are_least, too_long }
import ./merit { done_by }
import ./best_route { order_of }
import ./sets { SiteSet, each_site, has, is_subset, total, with_site }
import ./spanning { Graph, is_path, ticks_of, ticks_to_finish }

// Tolls, costs and bounds are in ticks, since whole minutes are too coarse for a close bound.
pub const ticks_per_minute = 4
pub const max_toll = 1024

pub type Toll = i32 where -max_toll <= it <= max_toll
pub type Ticks = i32 where 0 <= it <= too_long * ticks_per_minute

// There's a lane for each site, rounded up to a whole number of vectors.
pub const site_lanes = 24

pub data Tolls { entering: [Toll; site_lanes], leaving: [Toll; site_lanes] }

pub const no_tolls = Tolls { entering: [0; site_lanes], leaving: [0; site_lanes] }

// The day's least legs and its durations, in ticks.
pub data Legs {
  first: [Ticks; site_lanes],
  last: [Ticks; site_lanes],
  from: [[Ticks; site_lanes]; max_sites],
  into: [[Ticks; site_lanes]; max_sites],  // This is `from`, transposed.
  durations: [Ticks; site_lanes],
}

pub spec fn Legs.is_mirrored(self) -> Bool {
  every a in 0..max_sites {
    every b in 0..max_sites { @into[a][b] == @from[b][a] }
  }
}

pub spec fn Legs.are_for(self, limits: Limits, deadline: TimeOfDay) -> Bool {
  @is_mirrored() and @have_sites(limits, max_sites) and @have_last(limits, deadline, max_sites)
}

spec fn Legs.have_sites(self, limits: Limits, end: Int) -> Bool {
  every site in 0..max_sites {
    if has(limits.possible, site) and site < end { @have_site(limits, site, max_sites) }
  }
}

spec fn Legs.have_site(self, limits: Limits, site: SiteId, end: Int) -> Bool {
  @first[site] == limits.first_leg(site) * ticks_per_minute
    and @durations[site] == limits.durations[site] * ticks_per_minute
    and every to in 0..max_sites {
      if has(limits.possible, to) and to < end {
        @from[site][to] == limits.leg(site, to) * ticks_per_minute
      }
    }
}

spec fn Legs.have_last(self, limits: Limits, deadline: TimeOfDay, end: Int) -> Bool {
  every site in 0..max_sites {
    if has(limits.possible, site) and site < end {
      @last[site] == limits.last_leg(site, deadline) * ticks_per_minute
    }
  }
}

pub fn Legs.new(limits: Limits) -> Legs {
  claim result.are_for(limits, limits.closes)

  row = [Ticks(0); site_lanes]
  var legs = Legs {
    first: row,
    last: row,
    from: [row; max_sites],
    into: [row; max_sites],
    durations: row,
  }

  each_site(limits.possible, site => {
    legs.first[site] = i32(limits.first_leg(site)) * ticks_per_minute
    legs.durations[site] = i32(limits.durations[site]) * ticks_per_minute
    each_site(limits.possible, to => {
      invariant legs.is_mirrored()
        and legs.have_sites(limits, site)
        and legs.have_site(limits, site, to)

      ticks = i32(limits.leg(site, to)) * ticks_per_minute
      legs.from[site][to] = ticks
      legs.into[to][site] = ticks
    })
  })

  legs.set_deadline(limits, limits.closes)
  legs
}

pub fn Legs.set_deadline(edit self, limits: Limits, deadline: TimeOfDay) {
  claim self == Legs { ..old self, last: @last } and @have_last(limits, deadline, max_sites)

  each_site(limits.possible, site => {
    invariant @have_last(limits, deadline, site)

    @last[site] = i32(limits.last_leg(site, deadline)) * ticks_per_minute
  })
}

// While they're adjusted, tolls have this many more bits.
const fine_bits = 4

// How far a toll moves in one round, in sixty-fourths of a minute.
pub type Step = i32 where 0 <= it <= 1024

const last_step: Step = 12

// No path through these sites takes fewer ticks, from leaving the office to the deadline.
pub spec fn is_bound(ticks: Int, legs: Legs, sites: SiteSet) -> Bool {
  every path: List<SiteId> {
    if is_path(path, sites) { ticks <= legs.first[path[0]] + ticks_of(legs, path) }
  }
}

// Adjusts the tolls to suit these sites, and returns the best bound that it saw. That's a number of
// ticks that any route through them needs. It stops as soon as that's more than `available`.
pub simd fn Tolls.adjust(
  edit self,
  legs: Legs,
  sites: SiteSet,
  available: Int,
  rounds: Int,
  first_step: Step,
) -> Int {
  require sites != 0, 1 <= rounds <= 1000
  proved require legs.is_mirrored()
  claim is_bound(result, legs, sites)

  var trial = copy self, best_bound = Int.min_value()
  var entering = Drift.new(@entering), leaving = Drift.new(@leaving)
  for rounds_left in reverse 0..rounds {
    invariant is_bound(best_bound, legs, sites)

    tree = trial.least_tree(legs, sites)
    if tree.bound > best_bound { (self, best_bound) = (trial, tree.bound) }
    if tree.bound > available or tree.is_route() { break }

    step = last_step + (first_step - last_step) * rounds_left * rounds_left / (rounds * rounds)
    entering.follow(tree.extra_entries, i32(step), edit trial.entering)
    leaving.follow(tree.extra_exits, i32(step), edit trial.leaving)
  }

  best_bound
}

// A tree with a first and a last leg. It counts how many more times than once it uses each site.
type Tree { bound: Int, extra_entries: [i8; site_lanes], extra_exits: [i8; site_lanes] }

inline fn Tree.is_route(self) -> Bool {
  @extra_entries == [0; site_lanes] and @extra_exits == [0; site_lanes]
}

// A toll rises where the tree has too many legs, and keeps some of its speed to damp zigzags.
type Drift { fine: [FineToll; site_lanes], speed: [Speed; site_lanes] }

const max_fine = max_toll << fine_bits
type FineToll = i32 where -max_fine <= it <= max_fine
type Speed = i32 where -(1 << 20) <= it <= 1 << 20

inline fn Drift.new(tolls: [Toll; site_lanes]) -> Drift {
  var drift = Drift { fine: [0; site_lanes], speed: [0; site_lanes] }
  for k in 0..site_lanes { drift.fine[k] = tolls[k] * (1 << fine_bits) }
  drift
}

inline fn Drift.follow(
  edit self,
  extra: [i8; site_lanes],
  step: Step,
  edit tolls: [Toll; site_lanes],
) {
  for k in 0..site_lanes {
    @speed[k] = (5 * @speed[k] + 3 * step * i32(extra[k]) + 4) >> 3
    @fine[k] = (@fine[k] + @speed[k]).clamp(-max_fine, max_fine)
    tolls[k] = (@fine[k] + (1 << (fine_bits - 1))) >> fine_bits
  }
}

// A link is a leg's cost above its two ends and its direction, so one minimum chooses them all.
const link_bits = 11
const no_link = i32.max_value()

inline fn link(cost: i32, inside: i32, outside: i32, is_inward: Bool) -> i32 {
  require 0 <= inside < 32, 0 <= outside < 32
  claim result >> link_bits == cost and (result >> 6) & 31 == outside

  cost * (1 << link_bits) + (outside << 6) + (inside << 1) + i32(is_inward)
}

inline fn least(links: [i32; site_lanes]) -> i32 {
  claim links.has(result) and every k in 0..site_lanes { result <= links[k] }

  var found = no_link
  for k in 0..site_lanes { found = min(found, links[k]) }
  found
}

pub inline fn has_lane(sites: SiteSet, k: Int) -> Bool {
  claim result == has(sites, k)

  i32(sites) & (i32(1) << k) != 0
}

// This is Prim's algorithm. Two sites are joined in whichever direction is cheaper.
inline fn Tolls.least_tree(self, legs: Legs, sites: SiteSet) -> Tree {
  require sites != 0
  proved require legs.is_mirrored()
  claim is_bound(result.bound, legs, sites)

  spec graph = graph_of(legs, self)
  var tree = @ends_and_visits(legs, sites)
  spec start = tree.bound
  var newest: SiteId = sites.trailing_zeros(), outside: SiteSet = sites & (sites - 1)
  var links = [no_link; site_lanes]
  proof first_site(graph, sites)
  for joined in 1..sites.count_ones() {
    spec paid = tree.bound - start - (joined - 1) * graph.least

    invariant outside.count_ones() == sites.count_ones() - joined
    invariant is_growing(graph, sites, outside, newest, links, paid)

    spec before = links
    @add_links(legs, newest, outside, edit links)
    chosen = least(links)
    proof next_site(graph, sites, outside, newest, before, paid, links, chosen)
    newest = (chosen >> 6) & 31
    inside: Int = (chosen >> 1) & 31
    (from, to) = if chosen & 1 == 0 { (inside, newest) } else { (newest, inside) }
    tree.bound += chosen >> link_bits
    tree.extra_exits[from] += 1
    tree.extra_entries[to] += 1
    outside &= ~(1 << newest)
  }

  proof last_site(graph, sites, outside, newest, links, start, tree.bound)
  tree
}

// A tree that has no links yet.
inline fn Tolls.ends_and_visits(self, legs: Legs, sites: SiteSet) -> Tree {
  claim is_without_links(result.bound, graph_of(legs, self), sites)

  var tree = Tree { bound: 0, extra_entries: [0; site_lanes], extra_exits: [0; site_lanes] }
  var firsts = [no_link; site_lanes], lasts = [no_link; site_lanes], visits: i32 = 0
  spec amounts = graph_of(legs, self).visits()
  for k in 0..site_lanes {
    invariant visits == total(sets.below(sites, k), amounts)
    invariant every site in 0..k {
      if has(sites, site) {
        firsts[site] >> link_bits == legs.first[site] + @entering[site]
          and lasts[site] >> link_bits == legs.last[site] + @leaving[site]
      }
    }

    is_in = has_lane(sites, k)
    tree.extra_entries[k] = if is_in { -1 } else { 0 }
    tree.extra_exits[k] = if is_in { -1 } else { 0 }
    firsts[k] = if is_in { link(legs.first[k] + @entering[k], 0, i32(k), true) } else { no_link }
    lasts[k] = if is_in { link(legs.last[k] + @leaving[k], 0, i32(k), false) } else { no_link }
    visits += if is_in { legs.durations[k] - @entering[k] - @leaving[k] } else { 0 }
    proof sets.total_below(sites, k, amounts)
  }

  proof sets.same_members(sets.below(sites, site_lanes), sites)
  (first, last) = (least(firsts), least(lasts))
  tree.bound = visits + (first >> link_bits) + (last >> link_bits)
  tree.extra_entries[(first >> 6) & 31] += 1
  tree.extra_exits[(last >> 6) & 31] += 1
  tree
}

// Keeps each outside site's cheapest link to the tree, which now has `newest`.
inline fn Tolls.add_links(
  self,
  legs: Legs,
  newest: SiteId,
  outside: SiteSet,
  edit links: [i32; site_lanes],
) {
  proved require legs.is_mirrored()
  claim every k in 0..site_lanes {
    is_new_link(links[k], (old links)[k], graph_of(legs, self), newest, outside, k)
  }

  for k in 0..site_lanes {
    outward =
      link(legs.from[newest][k] + @entering[k] + @leaving[newest], i32(newest), i32(k), false)
    inward = link(legs.into[newest][k] + @leaving[k] + @entering[newest], i32(newest), i32(k), true)
    links[k] = if has_lane(outside, k) { min(links[k], min(outward, inward)) } else { no_link }
  }
}
