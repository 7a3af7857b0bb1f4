// Lists the sets of sites that might fit in the day, a band at a time from the most valuable down.
//
// Each site is weighed by its duration and the least travel that it can need, which makes this a
// knapsack problem. A set that's too heavy can't fit, though one that's light enough still may not.
import ./budget { Budget }
import ./day { Day, Site, SiteId, max_sites }
import ./limits { Limits, Span, too_long }
import ./states { SiteSet, each_site, only }

// A count of mandatory visits, above a total priority, above a count of visits. So values add up,
// and the greater value is the better set.
pub type Value = Int where 0 <= it < 1 << 48

const count_bits = 5
const priority_bits = 37

fn optional_value(site: Site) -> Value { (Int(site.priority) << count_bits) + 1 }

pub fn value_of(site: Site) -> Value {
  optional_value(site) + (Int(site.is_mandatory) << (priority_bits + count_bits))
}

pub data Candidate { value: Value, sites: SiteSet }

// In minutes.
type Weight = Int where 0 <= it < 1 << 20

type Position = Int where 0 <= it <= max_sites

type Item {
  site: SiteSet = 0,
  prerequisites: SiteSet = 0,
  conflicts: SiteSet = 0,
  value: Value = 0,
  weight: Weight = 0,
  value_per_minute: Value = 0,  // This is rounded up.

  // These sum up the items on either side of this one.
  sites_before: SiteSet = 0,
  value_before: Value = 0,
  weight_before: Weight = 0,
  lightest_after: Weight = 0,
}

pub type Candidates {
  // The most value for each minute comes first. After the sites comes an item that's worth nothing.
  items: [Item; max_sites + 1],
  count: Position,
  room: Int,
  band_width: Value,

  // The band being listed has the values from `floor` up to `ceiling`, inclusive.
  floor: Int = 0,
  ceiling: Int = 0,
  band: List<Candidate> = [],

  // No set below that band is worth more than this.
  best_left: Value,
}

pub fn Candidates.new(day: Day, limits: Limits) -> Candidates {
  (into, into_office) = least_legs_into(limits)
  var items = List<Item>(), values = List<Value>()
  each_site(limits.possible, id => {
    value = value_of(day.sites[id])
    weight = limits.durations[id] + into[id] + least_extra_out_of(limits, id, into, into_office)
    values.push(optional_value(day.sites[id]))
    items.push(Item {
      site: only(id),
      prerequisites: limits.prerequisites[id],
      conflicts: limits.conflicts(id),
      value,
      weight,
      value_per_minute: value.ceil_div(max(weight, 1)),
    })
  })

  items.sort_with((a, b) => a.value * b.weight > b.value * a.weight)
  var sorted = [Item {}; max_sites + 1]
  for position, item in items { sorted[position] = item }

  for position in 0..items.size {
    item = copy sorted[position]
    edit next = sorted[position + 1]
    next.sites_before = item.sites_before | item.site
    next.value_before = item.value_before + item.value
    next.weight_before = item.weight_before + item.weight
  }

  var lightest: Weight = too_long
  for position in reverse 0..items.size {
    sorted[position].lightest_after = lightest
    lightest = min(lightest, sorted[position].weight)
  }

  // A narrow band repeats more of the work above it, and a wide one lists more sets than are
  // needed.
  values.sort()
  Candidates {
    items: sorted,
    count: items.size,
    room: limits.closes - limits.opens - into_office,
    band_width: (values.get(values.size / 2) else 0) / 2,
    best_left: sorted[items.size].value_before,
  }
}

// Returns the shortest leg into each site, and the shortest into the office.
fn least_legs_into(limits: Limits) -> ([Span; max_sites], Span) {
  var into = [Span(too_long); max_sites], into_office: Span = too_long
  each_site(limits.possible, site => {
    var least = limits.first_leg(site)
    each_site(limits.possible, from => { least = min(least, limits.leg(from, site)) })
    into[site] = least
    into_office = min(into_office, limits.last_leg(site, limits.closes))
  })

  (into, into_office)
}

// Any leg out of this site is at least this much longer than the shortest into the same place.
fn least_extra_out_of(
  limits: Limits,
  site: SiteId,
  into: [Span; max_sites],
  into_office: Span,
) -> u16 {
  var least = limits.last_leg(site, limits.closes) - into_office
  each_site(limits.possible, to => { least = min(least, limits.leg(site, to) - into[to]) })
  least
}

// The empty set is never listed.
pub fn Candidates.is_finished(self) -> Bool { @best_left == 0 }

// Returns the next sets, in no particular order. Sets of equal value come in the same band.
pub fn Candidates.next_band(edit self, edit budget: Budget) -> List<Candidate> {
  (@floor, @ceiling, @best_left) = (max(@best_left - @band_width, 1), @best_left, 0)
  if @room >= 0 {
    @extend(Choice { value: 0, sites: 0, needed: 0, room: @room }, 0, 0, edit budget)
  }

  @band.take()
}

// A set that's being built. `needed` has the prerequisites of its sites.
type Choice { value: Value, sites: SiteSet, needed: SiteSet, room: Weight }

// Lists the sets that add items to `chosen`, from position `first` on. Those from `first` up to
// `fitting` are known to fit together.
fn Candidates.extend(
  edit self,
  chosen: Choice,
  first: Position,
  fitting: Position,
  edit budget: Budget,
) {
  budget.spend(2)
  var end = fitting
  for position in first..@count {
    item = @items[position]
    if item.weight <= chosen.room {
      // No set from here on beats taking whole items in order, and then a part of the next.
      full = item.weight_before + chosen.room
      end = max(end, position)
      while end < @count and @items[end + 1].weight_before <= full { end += 1 }
      partial = @items[end]
      most = chosen.value
        + partial.value_before
        - item.value_before
        + partial.value_per_minute * (full - partial.weight_before)
      if most < @floor {
        @best_left = max(@best_left, most)
        return
      }

      left_out = item.sites_before & ~chosen.sites
      if (item.conflicts & chosen.sites) | (item.prerequisites & left_out) == 0 {
        larger = Choice {
          value: chosen.value + item.value,
          sites: chosen.sites | item.site,
          needed: chosen.needed | item.prerequisites,
          room: chosen.room - item.weight,
        }

        @offer(larger)
        if larger.room >= item.lightest_after { @extend(larger, position + 1, end, edit budget) }
      }
    }

    if chosen.needed & item.site != 0 { return }
  }
}

inline fn Candidates.offer(edit self, chosen: Choice) {
  is_complete = chosen.needed & ~chosen.sites == 0
  @best_left = max(@best_left, chosen.value * Int(is_complete & (chosen.value < @floor)))
  if is_complete & (@floor <= chosen.value) & (chosen.value <= @ceiling) {
    @band.push(Candidate { value: chosen.value, sites: chosen.sites })
  }
}
