// Finds the quickest route through a given set of sites, by dynamic programming over its subsets.
//
// The states are those of full_search.stet, but only the ones that might meet a deadline are made,
// a layer at a time. No state on a route that does meet it is dropped, so the two find the same
// route, even among ties. Here a state's set is kept as the sites that are left to visit.
import masks
import ./budget { Budget, OverBudget }
import ./day { Place, SiteId, TimeOfDay, max_sites, office }
import ./limits { Limits, Span, Spans, lanes, too_long }
import ./states { SiteSet, each_site, only, pack, stop_bits, stop_of, time_of }
import ./tolls { Tolls, max_toll, site_lanes, ticks_per_minute }
import ./trees { Trees, batch_size }

pub data Route { order: List<SiteId>, returns: TimeOfDay }

// A hasty search keeps only the most promising states once a layer gets wide. It may then miss the
// quickest route, or every route, but one that it finds gives a thorough search a close deadline.
pub type Effort = hasty | thorough

pub data Outcome { route: Route?, is_certain: Bool }

// A layer is wide if it has more states than this. It and those after it are cut to `narrow_layer`.
const wide_layer = 300
const narrow_layer = 64

// It takes four bytes. `packed` is the finishing time above the previous stop. The states that
// extend one set are stored together, and the first of them is marked.
type State { packed: u16, last: u8, is_first: Bool }

// The states of the current layer that have the same sites left. They're chained through `links`.
type Group { left: u32, head: u32 }

const end_of_chain = u32.max_value()

// A packed time and stop for each place.
type Arrivals = [u16; lanes]

// A set's cutoffs are looked up four sites at a time.
const nibbles = max_sites / 4

// It's reused from one set of sites to the next, for its tables and its lists' memory.
pub type Router {
  limits: read Limits,
  trips: [Arrivals; max_sites + 1],
  cutoffs: [[Spans; 16]; nibbles],

  // Every state so far, and for each run of them, the sites that were left before its visits.
  states: List<State> = [],
  sources: List<u32> = [],

  // These describe the current layer, whose states begin at `layer_start`.
  layer_start: Size = 0,
  groups: List<Group> = [],
  links: List<u32> = [],
  slots: List<u16> = [],  // This is a hash table of positions in `groups`.

  // In a hasty search, these are the ticks that each new state has to spare, going by its bound.
  effort: Effort = :thorough,
  slacks: List<i16> = [],
}

pub simd fn Router.new(limits: Limits) -> Router {
  var trips = [[u16(0); lanes]; max_sites + 1], cutoffs = [[[Span(too_long); lanes]; 16]; nibbles]
  for from in 0..=max_sites {
    for to in 0..lanes { trips[from][to] = limits.trips[from][to] << stop_bits }
  }

  for nibble, edit table in cutoffs {
    for subset in 1..16 {
      rest = copy table[subset & (subset - 1)]
      lowest = limits.cutoffs[4 * nibble + subset.trailing_zeros()]
      for k in 0..lanes { table[subset][k] = min(rest[k], lowest[k]) }
    }
  }

  Router { limits, trips, cutoffs }
}

// Looks for the quickest route through all of these sites that's back by the deadline. `trees` has
// to be prepared for these sites, tolls and deadline.
pub fn Router.quickest(
  edit self,
  sites: SiteSet,
  deadline: TimeOfDay,
  tolls: Tolls,
  effort: Effort,
  edit trees: Trees,
  edit budget: Budget,
) -> Outcome {
  @start(sites)
  @effort = effort
  var is_certain = true
  for _ in 0..sites.count_ones() {
    (first_state, first_source) = (@states.size, @sources.size)
    @slacks.clear()
    @extend_layer(deadline, tolls, edit trees, edit budget)
    if @states.size == first_state { return Outcome { route: none, is_certain } }
    if @slacks.size > (if is_certain { wide_layer } else { narrow_layer }) {
      @narrow(first_state, first_source)
      is_certain = false
    }

    @group_layer(first_state, first_source)
  }

  back = @arrivals_after(@groups[1])[office]
  if time_of(back) > deadline { return Outcome { route: none, is_certain } }
  route = Route { order: @order_ending_at(stop_of(back)), returns: time_of(back) }
  Outcome { route, is_certain }
}

// The first layer has one state, at the office. Group 0 is never used, so that 0 is an empty slot.
fn Router.start(edit self, sites: SiteSet) {
  @states.clear()
  @sources.clear()
  @groups.clear()
  @links.clear()
  @layer_start = 0
  @states.push(State { packed: u16(pack(@limits.opens, office)), last: office, is_first: false })
  @groups.grow_by(2, Group { left: u32(sites), head: 0 })
  @links.push(end_of_chain)
}

// Adds a state for each visit that can follow the current layer and might still meet the deadline.
simd fn Router.extend_layer(
  edit self,
  deadline: TimeOfDay,
  tolls: Tolls,
  edit trees: Trees,
  edit budget: Budget,
) {
  var entering = [i16(0); lanes]
  for k in 0..site_lanes { entering[k] = i16(tolls.entering[k]) }

  for first in 1..@groups.size by batch_size {
    count = min(@groups.size - first, batch_size)
    var batch = [@groups[first].left; batch_size]
    for lane in 0..count { batch[lane] = @groups[first + lane].left }

    bounds = trees.bounds_from_first_visit(batch)
    before = @states.size
    for lane in 0..count {
      @extend(@groups[first + lane], deadline * ticks_per_minute - bounds[lane], entering)
    }

    budget.spend(2 * count + @states.size - before)
  }
}

// The next visit's start, in ticks, and its toll for entering can't add up to more than `latest`.
inline fn Router.extend(edit self, group: Group, latest: Int, entering: [i16; lanes]) {
  left: SiteSet = group.left
  arrivals = @arrivals_after(group)
  cutoffs = @cutoffs_with(left)

  // Beyond this range, the test below has the same answer for every site.
  room = i16(latest.clamp(-2 * max_toll, 1 << 14))
  var starts = [u16(0); lanes], slacks = [i16(0); lanes], packed = [u16(0); lanes]
  for k in 0..lanes {
    starts[k] = min(max(arrivals[k] >> stop_bits, @limits.earliest[k]), too_long)
    slacks[k] = room - i16(starts[k]) * ticks_per_minute - entering[k]
    finishes = min(starts[k] + @limits.durations[k], too_long)
    packed[k] = (finishes << stop_bits) | (arrivals[k] & ((1 << stop_bits) - 1))
  }

  nexts = left & masks.bitmask_x32(k => (starts[k] < cutoffs[k]) & (slacks[k] >= 0))
  if nexts == 0 { return }

  @sources.push(group.left)
  var is_first = true
  each_site(nexts, next => {
    @states.push(State { packed: packed[next], last: u8(next), is_first })
    is_first = false
    if @effort is :hasty { @slacks.push(slacks[next]) }
  })
}

// Returns the earliest arrival at each place from any of the group's states, and where it's from.
inline fn Router.arrivals_after(self, group: Group) -> Arrivals {
  var arrivals = [u16.max_value(); lanes], at = group.head
  while at != end_of_chain {
    state = @states[@layer_start + at]
    departure = (state.packed >> stop_bits << stop_bits) | u16(state.last)

    // The greatest u16 is later than any day ends, so a sum that stops there is still too late.
    for k in 0..lanes {
      arrivals[k] = min(arrivals[k], departure.saturating_add(@trips[state.last][k]))
    }

    at = @links[at]
  }

  arrivals
}

// Each visit has to start before its cutoff, or else one of the sites that are left is missed.
inline fn Router.cutoffs_with(self, left: SiteSet) -> Spans {
  var cutoffs = copy @cutoffs[0][left & 15]
  for nibble in 1..nibbles {
    more = @cutoffs[nibble][(left >> (4 * nibble)) & 15]
    for k in 0..lanes { cutoffs[k] = min(cutoffs[k], more[k]) }
  }

  cutoffs
}

// Drops all but the `narrow_layer` newest states that have the most slack.
fn Router.narrow(edit self, first_state: Size, first_source: Size) {
  (least_slack, above) = slack_to_keep(@slacks)
  var ties = narrow_layer - above, source = first_source - 1
  var state_count = first_state, source_count = first_source, kept_source = source
  for at, slack in @slacks {
    state = copy @states[first_state + at]
    source += Int(state.is_first)
    if slack < least_slack { continue }
    if slack == least_slack {
      if ties == 0 { continue }
      ties -= 1
    }

    is_first = source != kept_source
    @states[state_count] = State { ..state, is_first }
    state_count += 1
    source_count += Int(is_first)
    @sources[source_count - 1] = @sources[source]
    kept_source = source
  }

  @states.truncate(state_count)
  @sources.truncate(source_count)
}

// Returns the greatest slack that `narrow_layer` states reach, and the number that are above it.
simd fn slack_to_keep(slacks: [i16]) -> (i16, Int) {
  var reached: i16 = 0, not_reached = (slacks.max() else 0) + 1, above = 0
  while not_reached - reached > 1 {
    middle = reached + (not_reached - reached) / 2
    count = slacks.count(slack => slack >= middle)
    if count >= narrow_layer { reached = middle } else { (not_reached, above) = (middle, count) }
  }

  (reached, above)
}

// Makes the newest states the current layer.
fn Router.group_layer(edit self, first_state: Size, first_source: Size) {
  layer = @states[first_state..]
  slot_bits = min((2 * layer.size).bit_width(), 18)
  @layer_start = first_state
  @slots.clear()
  @slots.grow_by(1 << slot_bits, 0)
  @links.clear()
  @groups.truncate(1)

  var source = first_source - 1
  for at, state in layer {
    source += Int(state.is_first)
    left = @sources[source] ^ (u32(1) << state.last)
    var slot: Int = (left *% 0x9e37_79b1) >> (32 - slot_bits)
    while (@slots[slot] != 0) & (@groups[@slots[slot]].left != left) {
      slot = (slot + 1) & (@slots.size - 1)
    }

    if @slots[slot] == 0 {
      // A layer that outgrows the slots is better left to the full search.
      @slots[slot] = u16.of(@groups.size) else fail OverBudget {}
      @groups.push(Group { left, head: end_of_chain })
    }

    edit group = @groups[@slots[slot]]
    @links.push(group.head)
    group.head = u32(at)
  }
}

// Follows the previous stops back to the office. Each state on the way is stored before the last.
fn Router.order_ending_at(self, last: Place) -> List<SiteId> {
  var order = List<SiteId>(), left: SiteSet = 0, stop = last, source = @sources.size - 1
  for state in reverse @states[1..] {
    if stop == office { break }
    if (@sources[source] == left | only(stop)) & (state.last == stop) {
      order.push(stop)
      (left, stop) = (left | only(stop), stop_of(state.packed))
    }

    source -= Int(state.is_first)
  }

  order.reverse()
  order
}
