// Finds the quickest route through a given set of sites, by dynamic programming over its subsets.
//
// The states are those of full_search.stet, but only the ones that might meet a deadline are made,
// a layer at a time. No state on a route that does meet it is dropped, so the two find the same
// route, even among ties. Here a state's set is kept as the sites that are left to visit.
import masks
import ./budget { Budget, OverBudget }
import ./day { Place, SiteId, TimeOfDay, max_sites, office }
import ./limits { Limits, Span, Spans, lanes, too_long }
import ./states { SiteSet, each_site, only, pack, stop_bits, stop_of, time_of }
import ./tolls { Tolls, max_toll, site_lanes, ticks_per_minute }
import ./trees { Trees, batch_size }

pub data Route { order: List<SiteId>, returns: TimeOfDay }

// A hasty search keeps only the most promising states once a layer gets wide. It may then miss the
// quickest route, or every route, but one that it finds gives a thorough search a close deadline.
pub type Effort = hasty | thorough

pub data Outcome { route: Route?, is_certain: Bool }

// A layer is wide if it has more states than this. It and those after it are cut to `narrow_layer`.
const wide_layer = 500
const narrow_layer = 64

// It takes four bytes. `packed` is the finishing time above the previous stop. The states that
// extend one set are stored together, and the first of them is marked.
type State { packed: u16, last: u8, is_first: Bool }

// The states of the current layer that have the same sites left. They're chained through `links`.
type Group { left: u32, head: u32 }

// No layer has this many states.
const end_of_chain = 1 << 24

const max_slot_bits = 18

// A packed time and stop for each place.
type Arrivals = [u16; lanes]

// The ticks that a visit to each site has to spare, going by its bound.
type Slacks = [i16; lanes]

// A row for each group in a batch. It's large, so one is used for all of a search's layers.
type Scratch {
  times: [Arrivals; batch_size] = [[0; lanes]; batch_size],
  slacks: [Slacks; batch_size] = [[0; lanes]; batch_size],
}

// A set's cutoffs are looked up four sites at a time.
const nibbles = max_sites / 4

// It's reused from one set of sites to the next, for its tables and its lists' memory.
pub type Router {
  limits: read Limits,
  trips: [Arrivals; max_sites + 1],
  cutoffs: [[Spans; 16]; nibbles],

  // Every state so far, and for each run of them, the sites that were left before its visits.
  states: List<State> = [],
  sources: List<u32> = [],

  // These describe the current layer, whose states begin at `layer_start`.
  layer_start: Size = 0,
  group_count: Size = 0,
  groups: List<Group> = [],
  links: List<u32> = [],
  slots: List<u16> = [],  // This is a hash table of positions in `groups`.

  // In a hasty search, this has each new state's slack.
  effort: Effort = :thorough,
  slacks: List<i16> = [],
}

pub simd fn Router.new(limits: Limits) -> Router {
  var trips = [[u16(0); lanes]; max_sites + 1], cutoffs = [[[Span(too_long); lanes]; 16]; nibbles]
  for from in 0..=max_sites {
    for to in 0..lanes { trips[from][to] = limits.trips[from][to] << stop_bits }
  }

  for nibble, edit table in cutoffs {
    for subset in 1..16 {
      rest = copy table[subset & (subset - 1)]
      lowest = limits.cutoffs[4 * nibble + subset.trailing_zeros()]
      for k in 0..lanes { table[subset][k] = min(rest[k], lowest[k]) }
    }
  }

  Router { limits, trips, cutoffs }
}

// Looks for the quickest route through all of these sites that's back by the deadline. `trees` has
// to be prepared for these sites, tolls and deadline.
pub fn Router.quickest(
  edit self,
  sites: SiteSet,
  deadline: TimeOfDay,
  tolls: Tolls,
  effort: Effort,
  trees: Trees,
  edit budget: Budget,
) -> Outcome {
  @start(sites)
  @effort = effort
  var is_certain = true, scratch = Scratch {}
  for _ in 0..sites.count_ones() {
    (first_state, first_source) = (@states.size, @sources.size)
    @slacks.clear()
    @extend_layer(deadline, tolls, trees, edit scratch)
    budget.spend(2 * @group_count + @states.size - first_state)
    if @states.size == first_state { return Outcome { route: none, is_certain } }
    if @slacks.size > (if is_certain { wide_layer } else { narrow_layer }) {
      @narrow(first_state, first_source)
      is_certain = false
    }

    @group_layer(first_state, first_source)
  }

  back = @earliest_return()
  if time_of(back) > deadline { return Outcome { route: none, is_certain } }
  route = Route { order: @order_ending_at(stop_of(back)), returns: time_of(back) }
  Outcome { route, is_certain }
}

// The first layer has one state, at the office. Group 0 is never used, so that 0 is an empty slot.
fn Router.start(edit self, sites: SiteSet) {
  @states.clear()
  @sources.clear()
  @groups.clear()
  @links.clear()
  (@layer_start, @group_count) = (0, 2)
  @states.push(State { packed: u16(pack(@limits.opens, office)), last: office, is_first: false })
  @groups.grow_by(2, Group { left: u32(sites), head: 0 })
  @links.push(end_of_chain)
}

// Adds a state for each visit that can follow the current layer and might still meet the deadline.
simd fn Router.extend_layer(
  edit self,
  deadline: TimeOfDay,
  tolls: Tolls,
  trees: Trees,
  edit scratch: Scratch,
) {
  var entering = [i16(0); lanes]
  for k in 0..site_lanes { entering[k] = i16(tolls.entering[k]) }

  size = @groups[1].left.count_ones()
  for first in 1..@group_count by batch_size {
    groups = @groups[first..min(first + batch_size, @group_count)]
    var batch = [u32(0); batch_size]
    for lane, group in groups { batch[lane] = group.left }

    extras = trees.extras(batch, size)
    @find_arrivals(groups, edit scratch.times)

    // Nothing in this loop branches, so the processor can work on several groups at once.
    var nexts = [u32(0); batch_size], live_lanes: u32 = 0
    for lane in 0..groups.size {
      latest = deadline * ticks_per_minute - trees.bound_from_first_visit(extras, lane, size)
      nexts[lane] = @try_visits(
        batch[lane],
        latest,
        entering,
        edit scratch.times[lane],
        edit scratch.slacks[lane],
      )
      live_lanes |= u32(nexts[lane] != 0) << lane
    }

    while live_lanes != 0 {
      lane = live_lanes.trailing_zeros()
      @add_states(batch[lane], nexts[lane], scratch.times[lane], scratch.slacks[lane])
      live_lanes &= live_lanes - 1
    }
  }
}

// Finds each group's earliest arrival at each place, and where it's from. The groups' chains take
// turns in a ring, since a loop for each would end at a different point every time.
inline fn Router.find_arrivals(self, groups: [Group], edit arrivals: [Arrivals; batch_size]) {
  require groups.size <= batch_size

  var ring = [u32(0); batch_size], taken: Size = 0, added: Size = groups.size
  for lane, group in groups {
    arrivals[lane] = [u16.max_value(); lanes]
    ring[lane] = group.head * batch_size + u32(lane)
  }

  layer = @states[@layer_start..]
  while taken < added {
    entry: Int = ring[taken % batch_size]
    (at, lane) = (entry / batch_size, entry % batch_size)
    state = layer[at]
    departure = (state.packed >> stop_bits << stop_bits) | u16(state.last)

    // The greatest u16 is later than any day ends, so a sum that stops there is still too late.
    for k in 0..lanes {
      arrivals[lane][k] = min(arrivals[lane][k], departure.saturating_add(@trips[state.last][k]))
    }

    next: Int = @links[at]
    ring[added % batch_size] = u32(next * batch_size + lane)
    added += Int(next != end_of_chain)
    taken += 1
  }
}

// Returns the sites that can be visited next, and turns each arrival into that visit's finish. A
// visit's start, in ticks, and its toll for entering can't add up to more than `latest`.
inline fn Router.try_visits(
  self,
  left: u32,
  latest: Int,
  entering: Slacks,
  edit times: Arrivals,
  edit slacks: Slacks,
) -> u32 {
  cutoffs = @cutoffs_with(left)

  // Beyond this range, the test below has the same answer for every site.
  room = i16(latest.clamp(-2 * max_toll, 1 << 14))
  var starts = [u16(0); lanes]
  for k in 0..lanes {
    starts[k] = min(max(times[k] >> stop_bits, @limits.earliest[k]), too_long)
    slacks[k] = room - i16(starts[k]) * ticks_per_minute - entering[k]
    finishes = min(starts[k] + @limits.durations[k], too_long)
    times[k] = (finishes << stop_bits) | (times[k] & ((1 << stop_bits) - 1))
  }

  left & masks.bitmask_x32(k => (starts[k] < cutoffs[k]) & (slacks[k] >= 0))
}

inline fn Router.add_states(
  edit self,
  left: u32,
  nexts: SiteSet,
  finishes: Arrivals,
  slacks: Slacks,
) {
  @sources.push(left)
  var is_first = true
  each_site(nexts, next => {
    @states.push(State { packed: finishes[next], last: u8(next), is_first })
    is_first = false
    if @effort is :hasty { @slacks.push(slacks[next]) }
  })
}

// Each visit has to start before its cutoff, or else one of the sites that are left is missed.
inline fn Router.cutoffs_with(self, left: SiteSet) -> Spans {
  var cutoffs = copy @cutoffs[0][left & 15]
  for nibble in 1..nibbles {
    more = @cutoffs[nibble][(left >> (4 * nibble)) & 15]
    for k in 0..lanes { cutoffs[k] = min(cutoffs[k], more[k]) }
  }

  cutoffs
}

// Drops all but the `narrow_layer` newest states that have the most slack.
fn Router.narrow(edit self, first_state: Size, first_source: Size) {
  (least_slack, above) = slack_to_keep(@slacks)
  var ties = narrow_layer - above, source = first_source - 1
  var state_count = first_state, source_count = first_source, kept_source = source
  for at, slack in @slacks {
    state = copy @states[first_state + at]
    source += Int(state.is_first)
    if slack < least_slack { continue }
    if slack == least_slack {
      if ties == 0 { continue }
      ties -= 1
    }

    is_first = source != kept_source
    @states[state_count] = State { ..state, is_first }
    state_count += 1
    source_count += Int(is_first)
    @sources[source_count - 1] = @sources[source]
    kept_source = source
  }

  @states.truncate(state_count)
  @sources.truncate(source_count)
}

// Returns the greatest slack that `narrow_layer` states reach, and the number that are above it.
simd fn slack_to_keep(slacks: [i16]) -> (i16, Int) {
  var reached: i16 = 0, not_reached = (slacks.max() else 0) + 1, above = 0
  while not_reached - reached > 1 {
    middle = reached + (not_reached - reached) / 2
    count = slacks.count(slack => slack >= middle)
    if count >= narrow_layer { reached = middle } else { (not_reached, above) = (middle, count) }
  }

  (reached, above)
}

// Makes the newest states the current layer.
fn Router.group_layer(edit self, first_state: Size, first_source: Size) {
  layer = @states[first_state..]
  @layer_start = first_state
  @slots.clear()
  @slots.grow_by(1 << min((2 * layer.size).bit_width(), max_slot_bits), 0)
  @links.grow_to(layer.size, 0)
  @group_count = 1

  // Room for groups is made a piece at a time, since there are far fewer of them than states.
  var source = first_source - 1
  for start in 0..layer.size by 128 {
    end = min(start + 128, layer.size)

    // A layer that outgrows the slots is better left to the full search.
    if @group_count + 128 > u16.max_value() { fail OverBudget {} }
    @groups.grow_to(@group_count + 128, Group { left: 0, head: 0 })
    var count = @group_count
    for at in start..end {
      source += Int(layer[at].is_first)
      left = @sources[source] ^ (u32(1) << layer[at].last)
      @links[at] = join_group(edit @slots, edit @groups, edit count, left, u32(at))
    }

    @group_count = count
  }
}

// Puts a state at the head of its group's chain, and returns the old head. Whether the group is new
// can't be predicted, so one is always written after the others, and only counted if it's needed.
inline fn join_group(
  edit slots: [u16],
  edit groups: [Group],
  edit count: Size,
  left: u32,
  at: u32,
) -> u32 {
  hash: Int = (left *% 0x9e37_79b1) >> (32 - max_slot_bits)
  var slot = (hash * slots.size) >> max_slot_bits
  while (slots[slot] != 0) & (groups[slots[slot]].left != left) {
    slot = (slot + 1) & (slots.size - 1)
  }

  is_new = Int(slots[slot] == 0)
  id = slots[slot] + is_new * count
  groups[count] = Group { left, head: end_of_chain }
  count += is_new
  slots[slot] = u16(id)
  replace(edit groups[id].head, at)
}

// The last layer has one group, with no sites left.
simd fn Router.earliest_return(self) -> u16 {
  var arrivals = [[u16(0); lanes]; batch_size]
  @find_arrivals(@groups[1..2], edit arrivals)
  arrivals[0][office]
}

// Follows the previous stops back to the office. Each state on the way is stored before the last.
fn Router.order_ending_at(self, last: Place) -> List<SiteId> {
  var order = List<SiteId>(), left: SiteSet = 0, stop = last, source = @sources.size - 1
  for state in reverse @states[1..] {
    if stop == office { break }
    if (@sources[source] == left | only(stop)) & (state.last == stop) {
      order.push(stop)
      (left, stop) = (left | only(stop), stop_of(state.packed))
    }

    source -= Int(state.is_first)
  }

  order.reverse()
  order
}
