// Which visits can follow a batch of groups and might still meet the deadline, and when they
// finish.
part proofs/visits

import masks
import /src/day { SiteId, TimeOfDay, max_sites, office }
import /src/limits { Limits, Span, Spans, span_lanes, too_long }
import /src/packed16
import /src/sets { SiteSet, has, is_subset, with_site, without_site }
import /src/spanning { is_path, ticks_of }
import /src/tolls { Legs, max_toll, ticks_per_minute }
import /src/trees { Batch, Extras, Trees, batch_size, set_in_lane }
import ./arrivals { are_earliest, earliest }
import ./cutoffs { Cutoffs, beats_cutoffs }
import ./narrowing { Slacks }
import ./store { Entry, Times }

pub type ShortToll = i16 where -max_toll <= it <= max_toll

// A row for each group in a batch. It's large, so one is used for all of a search's layers.
pub data Scratch {
  times: [Times; batch_size] = [[0; span_lanes]; batch_size],
  slacks: [Slacks; batch_size] = [[0; span_lanes]; batch_size],
}

pub spec fn start_of(limits: Limits, site: SiteId, arrival: Int) -> Int {
  min(max(packed16.time_in(arrival), limits.earliest[site]), too_long)
}

// A state's finishing time, above the stop that the arrival is from.
pub spec fn packed_finish(limits: Limits, site: SiteId, arrival: Int) -> Int {
  finishes = min(start_of(limits, site, arrival) + limits.durations[site], too_long)
  packed16.of(finishes, packed16.place_in(arrival))
}

// Every state of the layer has this many sites left, from among those that the trees are for.
pub spec fn is_level(layer: [Entry], size: Int, sites: SiteSet) -> Bool {
  every entry in layer {
    entry.left.count_ones() == size and is_subset(entry.left, sites)
  }
}

// The entry is a visit that can follow the layer.
pub spec fn is_next(limits: Limits, layer: [Entry], entry: Entry) -> Bool {
  opaque
  if entry.last == office or has(entry.left, entry.last) { return false }
  before = with_site(entry.left, entry.last)
  arrival = earliest(limits, layer, before, entry.last)
  (any other in layer { other.left == before })
    and beats_cutoffs(limits, before, entry.last, start_of(limits, entry.last, arrival))
    and entry.packed == packed_finish(limits, entry.last, arrival)
}

// A visit to `next` can follow the layer, and begins a path that might meet the deadline.
pub spec fn is_promising(
  limits: Limits,
  layer: [Entry],
  legs: Legs,
  deadline: Int,
  left: SiteSet,
  next: SiteId,
) -> Bool {
  opaque
  starts = start_of(limits, next, earliest(limits, layer, left, next))
  has(left, next) and beats_cutoffs(limits, left, next, starts) and any path: List<SiteId> {
    is_path(path, left)
      and path[0] == next
      and ticks_of(legs, path) <= (deadline - starts) * ticks_per_minute
  }
}

// `nexts` has every promising visit, and each is a visit that can follow the layer.
pub spec fn are_nexts(
  nexts: u32,
  finishes: Times,
  limits: Limits,
  layer: [Entry],
  legs: Legs,
  deadline: Int,
  left: u32,
) -> Bool {
  opaque
  if nexts >= 1 << max_sites or left >= 1 << max_sites { return false }
  every next in 0..max_sites {
    if has(nexts, next) {
      is_next(limits, layer, Entry {
        left: without_site(left, next),
        last: next,
        packed: finishes[next],
        source: 0,
      })
    } else {
      not is_promising(limits, layer, legs, deadline, left, next)
    }
  }
}

// Each lane that's marked live has some visits to make.
pub spec fn are_live(live_lanes: u32, batch: Batch, nexts: Batch) -> Bool {
  every lane in 0..batch_size {
    has_bit32(live_lanes, lane) == (nexts[lane] != 0)
      and if nexts[lane] != 0 {
        batch[lane] < 1 << max_sites
          and nexts[lane] < 1 << max_sites
          and is_subset(nexts[lane], batch[lane])
      }
  }
}

// Returns the sites that each of `count` groups can visit next, and a bit for each that has any.
pub inline fn try_batch(
  limits: Limits,
  cutoffs: Cutoffs,
  layer: ProofOnly<List<Entry>>,
  batch: Batch,
  count: Size,
  size: Int,
  deadline: TimeOfDay,
  entering: [ShortToll; span_lanes],
  trees: Trees,
  extras: Extras,
  edit scratch: Scratch,
) -> (Batch, u32) {
  spec legs = trees.graph.legs
  proved require cutoffs.limits == limits
  proved require count <= batch_size and is_level(layer, size, trees.sites)
  proved require every site in 0..max_sites { entering[site] == trees.graph.tolls.entering[site] }
  proved require every lane in 0..count {
    (any entry in layer { entry.left == batch[lane] })
      and trees.are_bounds(extras, lane, set_in_lane(batch, lane))
      and are_earliest(scratch.times[lane], limits, layer, batch[lane])
  }

  claim are_live(result.1, batch, result.0)
    and every lane in count..batch_size { result.0[lane] == 0 }
  claim every lane in 0..count {
    are_nexts(result.0[lane], scratch.times[lane], limits, layer, legs, deadline, batch[lane])
  }

  // Nothing in this loop branches, so the processor can work on several groups at once.
  var nexts = [u32(0); batch_size], live_lanes: u32 = 0
  for lane in 0..count {
    latest = deadline * ticks_per_minute - trees.bound_from_first_visit(extras, lane, size)
    nexts[lane] = try_visits(
      limits,
      cutoffs,
      batch[lane],
      latest,
      entering,
      edit scratch.times[lane],
      edit scratch.slacks[lane],
    )
    proof {
      left = set_in_lane(batch, lane)
      prove every next in 0..max_sites {
        if has(nexts[lane], next) {
          is_next(limits, layer, Entry {
            left: without_site(left, next),
            last: next,
            packed: scratch.times[lane][next],
            source: 0,
          })
        }
      } by {
        visit_is_next(limits, layer, left, next, scratch.times[lane][next])
      }

      prove every next in 0..max_sites {
        if is_promising(limits, layer, legs, deadline, left, next) { has(nexts[lane], next) }
      } by {
        promising_is_in_time(limits, layer, trees, extras, lane, deadline, left, next)
      }
    }

    live_lanes |= u32(nexts[lane] != 0) << lane
  }

  (nexts, live_lanes)
}

// Returns the sites that can be visited next, and turns each arrival into that visit's finish. A
// visit's start, in ticks, and its toll for entering can't add up to more than `latest`.
inline fn try_visits(
  limits: Limits,
  cutoffs: Cutoffs,
  left: SiteSet,
  latest: Int,
  entering: [ShortToll; span_lanes],
  edit times: Times,
  edit slacks: Slacks,
) -> u32 {
  proved require cutoffs.limits == limits
  claim result < 1 << max_sites
  claim every site in 0..max_sites {
    times[site] == packed_finish(limits, site, (old times)[site])
  }

  claim every site in 0..max_sites {
    starts = start_of(limits, site, (old times)[site])
    is_allowed = has(left, site) and beats_cutoffs(limits, left, site, starts)
    if has(result, site) {
      is_allowed
    } else {
      not is_allowed or starts * ticks_per_minute + entering[site] > latest
    }
  }

  least = cutoffs.least(left)

  // Beyond this range, the test below has the same answer for every site.
  room = i16(latest.clamp(-2 * max_toll, 1 << 14))
  starts = make_visits(limits, room, entering, edit times, edit slacks)
  allowed = masks.bitmask_x32(k => (starts[k] < least[k]) & (slacks[k] >= 0))

  u32(left) & allowed
}

// Returns when each visit starts.
inline fn make_visits(
  limits: Limits,
  room: i16,
  entering: [ShortToll; span_lanes],
  edit times: Times,
  edit slacks: Slacks,
) -> Spans {
  claim every site in 0..max_sites {
    result[site] == start_of(limits, site, (old times)[site])
      and slacks[site] == room - result[site] * ticks_per_minute - entering[site]
      and times[site] == packed_finish(limits, site, (old times)[site])
  }

  var starts = [Span(0); span_lanes]
  for k in 0..span_lanes {
    starts[k] = min(max(packed16.time_of(times[k]), limits.earliest[k]), too_long)
    slacks[k] = room - i16(starts[k]) * ticks_per_minute - entering[k]
    finishes = min(starts[k] + limits.durations[k], too_long)
    times[k] = packed16.pack(finishes, packed16.place_of(times[k]))
  }

  starts
}
