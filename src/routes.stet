// Finds the quickest route through a given set of sites, by dynamic programming over its subsets.
//
// The states are those of full_search.stet, but only the ones that might meet a deadline are made,
// a layer at a time. No state on a route that does meet it is dropped, so the two find the same
// route, even among ties. Here a state's set is kept as the sites that are left to visit.
//
// This file is the search itself. The modules in routes/ keep its states and do each step's work.
part proofs/layers, proofs/routes

import ./best_route { is_on_course, is_quickest, itinerary_through, order_of, quickest_is_feasible }
import ./budget { Budget }
import ./day { Day, Place, SiteId, TimeOfDay, max_sites, office }
import ./itinerary { Itinerary }
import ./limits { Limits, span_lanes }
import ./merit { done_by, place_after, place_next, time_after }
import ./packed16 { Packed16 }
import ./recurrence { back_at }
import ./routes/arrivals { Trips, arrival_by, earliest }
import ./routes/cutoffs { Cutoffs, beats_cutoffs }
import ./routes/layer { Layer, are_grouped }
import ./routes/narrowing { Effort, Narrowing }
import ./routes/store { Entry, Store, entries_stay, first_entry, has_entry, stored_entry }
import ./routes/visits {
  Scratch, ShortToll, are_live, are_nexts, is_level, is_next, is_promising, packed_finish, start_of,
  try_batch,
}
import ./sets { SiteSet, has, is_subset, only, with_site, without_site }
import ./tolls { Legs, Tolls, is_a_path_in_time, site_lanes, sites_between }
import ./trees { Batch, Trees, batch_size, set_in_lane }
import ./without_breaks { arrival16, cell16 }

pub data Route { order: List<SiteId>, returns: TimeOfDay }

// It's the recurrence's route through these sites.
pub spec fn Route.is_through(self, day: Day, sites: SiteSet) -> Bool {
  @order == without_breaks.route(day, sites, office) and @returns == back_at(day, sites)
}

pub data Outcome { route: Route?, is_certain: Bool }

pub spec fn Outcome.is_right(
  self,
  day: Day,
  sites: SiteSet,
  deadline: Int,
  effort: Effort,
) -> Bool {
  back = back_at(day, sites)
  (@is_certain or effort is :hasty) and match @route {
    some(route) =>
      back <= route.returns <= deadline and (not @is_certain or route.is_through(day, sites))
    none => not @is_certain or back > deadline
  }
}

// It's reused from one set of sites to the next, for its tables and its lists' memory.
pub type Router {
  pub readonly limits: read Limits,
  trips: Trips,
  cutoffs: Cutoffs,
  store: Store,
  layer: Layer,
  narrowing: Narrowing,
}
  claim @trips.limits == @limits and @cutoffs.limits == @limits

pub simd fn Router.new(limits: Limits) -> Router {
  claim result.limits == limits

  Router {
    limits,
    trips: Trips.new(limits),
    cutoffs: Cutoffs.new(limits),
    store: Store.new(),
    layer: Layer.new(),
    narrowing: Narrowing.new(),
  }
}

// Looks for the quickest route through all of these sites that's back by the deadline. `trees` has
// to be prepared for these sites, tolls and deadline.
pub fn Router.quickest(
  edit self,
  sites: SiteSet,
  deadline: TimeOfDay,
  tolls: Tolls,
  effort: Effort,
  trees: Trees,
  edit budget: Budget,
) -> Outcome {
  spec limits = old @limits
  spec back = back_at(limits.day, sites)
  proved require limits.are_right()
    and limits.are_met_by(sites)
    and sites != 0
    and deadline <= limits.closes
  proved require trees.graph.legs.are_for(limits, deadline)
    and trees.graph.tolls == tolls
    and trees.sites == sites
  claim identical(@limits, limits)
  claim if succeeds { result.is_right(limits.day, sites, deadline, effort) }

  spec best = itinerary_through(limits.day, sites)
  @store.start(@limits.opens, sites)
  @layer.start(@store, sites)
  proof starts_sound(limits, sites)
  proof without_breaks.back_is_arrival(limits.day, sites)
  proof if back <= deadline {
    has_goal(limits, sites, deadline)
    starts_on_track(self, sites, deadline, best)
  }

  var is_certain = true, scratch = Scratch {}
  for step in 0..sites.count_ones() {
    invariant if is_certain and back <= deadline { @is_on_track(best, step) }
    invariant is_certain or effort is :hasty

    size = sites.count_ones() - step
    mark = @store.mark()
    @narrowing.start_layer(effort)
    spec before = self
    @extend_layer(size, deadline, tolls, trees, edit scratch)
    proof {
      next_level(self, mark.state, size, sites)
      stays_sound(self, mark.state, size, sites)
      if is_certain and back <= deadline {
        stays_on_track(self, before, trees.graph.legs, sites, deadline, best, step)
      }
    }

    budget.spend(2 * @layer.group_count + @store.states.size - mark.state)
    if @store.states.size == mark.state { return Outcome { route: none, is_certain } }
    if effort is :hasty and @narrowing.is_due(has_narrowed: not is_certain) {
      @narrowing.narrow(edit @store, mark)
      is_certain = false
    }

    @layer.advance(@store, mark)
  }

  arrives = @earliest_return()
  proof {
    never_early(limits, sites, @layer.entries, 0, office)
    if is_certain and back <= deadline {
      arrives_exactly(limits, sites, deadline, best, @layer.entries, best.visits.size)
    }
  }

  if packed16.time_of(arrives) > deadline { return Outcome { route: none, is_certain } }
  order = @order_ending_at(packed16.place_of(arrives), proof_only(Goal { sites, deadline, best }))
  Outcome { route: Route { order, returns: packed16.time_of(arrives) }, is_certain }
}

// Adds a state for each visit that can follow the current layer and might still meet the deadline.
// Each state of that layer has `size` sites left.
simd fn Router.extend_layer(
  edit self,
  size: Int,
  deadline: TimeOfDay,
  tolls: Tolls,
  trees: Trees,
  edit scratch: Scratch,
) {
  spec first_new = old @store.entries.size
  spec legs = trees.graph.legs
  proved require @store.is_consistent() and @layer.is_in(@store) and trees.graph.tolls == tolls
  proved require is_level(@layer.entries, size, trees.sites)
  claim @only_adds_to(old self) and @are_all_next(first_new)
  claim every entry in @layer.entries { @has_promising(first_new, legs, deadline, u32(entry.left)) }

  var entering = [ShortToll(0); span_lanes]
  for k in 0..site_lanes { entering[k] = i16(tolls.entering[k]) }

  for first in 1..@layer.group_count by batch_size {
    invariant every id in 1..min(first, @layer.group_count) {
      @has_promising(first_new, legs, deadline, @layer.groups[id].left)
    }

    groups = @layer.groups[first..min(first + batch_size, @layer.group_count)]
    var batch = [u32(0); batch_size]
    for lane, group in groups { batch[lane] = group.left }

    extras = trees.extras(batch, size)
    @trips.find_arrivals(@store, @layer, groups, edit scratch.times)
    count = groups.size

    (nexts, live_lanes) = try_batch(
      @limits,
      @cutoffs,
      @layer.entries,
      batch,
      count,
      size,
      deadline,
      entering,
      trees,
      extras,
      edit scratch,
    )
    spec entries = @store.entries
    @add_batch(batch, nexts, live_lanes, scratch)
    proof runs_are_next(self, entries.size, batch, count, nexts, scratch, legs, deadline)
    proof entries_stay(entries, @store.entries, first_new, entries.size)
  }

  proof unfold are_grouped(@layer.entries, @layer.groups[..@layer.group_count])
}

inline fn Router.add_batch(
  edit self,
  batch: Batch,
  nexts: Batch,
  live_lanes: u32,
  scratch: Scratch,
) {
  spec first = old @store.entries.size
  proved require @store.is_consistent() and are_live(live_lanes, batch, nexts)
  claim @only_adds_to(old self) and are_runs(@store.entries, first, batch, nexts, scratch, 0)

  var lanes_left = live_lanes
  while lanes_left != 0 {
    invariant @only_adds_to(old self)
      and are_runs(@store.entries, first, batch, nexts, scratch, lanes_left)

    proof lowest_lane(lanes_left)
    lane = lanes_left.trailing_zeros()
    spec entries = @store.entries
    @store.add_run(batch[lane], nexts[lane], scratch.times[lane], next => {
      @narrowing.add(scratch.slacks[lane], next)
    })

    proof entries_stay(entries, @store.entries, first, entries.size)
    lanes_left &= lanes_left - 1
  }
}

// The last layer has one group, with no sites left.
simd fn Router.earliest_return(self) -> Packed16 {
  require @layer.group_count > 1
  proved require @store.is_consistent()
    and @layer.is_in(@store)
    and every entry in @layer.entries { entry.left == 0 }
  claim result == earliest(@limits, @layer.entries, 0, office)

  var arrivals = [[u16(0); span_lanes]; batch_size]
  @trips.find_arrivals(@store, @layer, @layer.groups[1..2], edit arrivals)
  arrivals[0][office]
}

// Follows the previous stops back to the office. Each state on the way is stored before the last.
fn Router.order_ending_at(self, last: Place, goal: ProofOnly<Goal>) -> List<SiteId> {
  spec best = goal.best
  spec is_exact = @leads_back(last, goal.sites, goal.deadline, best)
  proved require @store.is_consistent()
  claim if is_exact { result == order_of(best) }

  var order = List<SiteId>(), left: SiteSet = 0, stop = last, source = @store.sources.size - 1
  for at in reverse 1..@store.states.size {
    spec count = best.visits.size - order.size

    invariant source == @store.entries[at - 1].source
    invariant if is_exact {
      count >= 0
        and order.reversed() == order_of(best)[count..]
        and left == left_after(best, count)
        and stop == place_after(best, count)
        and any earlier in 0..at { is_step_of(@store.entries[earlier], best, count) }
    }

    if stop == office { break }
    state = @store.states[at]
    proof {
      stored_entry(@store.entries, @store.states, @store.sources, at)
      if is_exact {
        steps_back(
          @limits,
          goal.sites,
          goal.deadline,
          best,
          @store.entries,
          at,
          best.visits.size - order.size,
          left,
        )
      }
    }

    if (@store.sources[source] == left | only(stop)) & (state.last == stop) {
      order.push(stop)
      (left, stop) = (left | only(stop), packed16.place_of(state.packed))
    }

    source -= Int(state.is_first)
  }

  order.reverse()
  order
}
