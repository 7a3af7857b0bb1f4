// Keeps a hasty search quick, by dropping the states that have the least time to spare.
import /src/limits { span_lanes }
import ./store { Mark, Store }

// A hasty search keeps only the most promising states once a layer gets wide. It may then miss the
// quickest route, or every route, but one that it finds gives a thorough search a close deadline.
pub type Effort = hasty | thorough

// A layer is wide if it has more states than this. It and those after it are cut to `narrow_layer`.
const wide_layer = 500
const narrow_layer = 64

// The ticks that a visit to each site has to spare, going by its bound.
pub type Slacks = [i16; span_lanes]

// In a hasty search, it has the slack of each state in the layer that's being made.
pub type Narrowing { effort: Effort = :thorough, slacks: List<i16> = [] }

pub fn Narrowing.new() -> Narrowing { Narrowing {} }

pub inline fn Narrowing.start_layer(edit self, effort: Effort) {
  @effort = effort
  @slacks.clear()
}

// It has to be told of each state that's stored, in order.
pub inline fn Narrowing.add(edit self, slacks: Slacks, site: Int) {
  if @effort is :hasty { @slacks.push(slacks[site]) }
}

pub inline fn Narrowing.is_due(self, has_narrowed: Bool) -> Bool {
  @slacks.size > (if has_narrowed { narrow_layer } else { wide_layer })
}

// Of the states since the mark, drops all but the `narrow_layer` that have the most slack.
pub fn Narrowing.narrow(self, edit store: Store, mark: Mark) {
  proved require store.is_consistent() and store.has_mark(mark)
  claim store.only_drops_from(old store, mark)

  (least_slack, above) = slack_to_keep(@slacks)
  var ties = narrow_layer - above
  store.retain_since(mark, at => {
    if @slacks[at] != least_slack { return @slacks[at] > least_slack }
    if ties == 0 { return false }
    ties -= 1
    true
  })
}

// Returns the greatest slack that `narrow_layer` states reach, and the number that are above it.
simd fn slack_to_keep(slacks: [i16]) -> (i16, Int) {
  greatest = slacks.max() else panic("only a wide layer is narrowed")
  var reached: i16 = 0, not_reached = greatest + 1, above = 0
  while not_reached - reached > 1 {
    middle = reached + (not_reached - reached) / 2
    count = slacks.count(slack => slack >= middle)
    if count >= narrow_layer { reached = middle } else { (not_reached, above) = (middle, count) }
  }

  (reached, above)
}
