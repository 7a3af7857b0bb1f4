// Lists the sets of sites that might fit in the day, a band at a time from the most valuable down.
//
// Each site is weighed by its duration and the least travel that it can need, which makes this a
// knapsack problem. A set that's too heavy can't fit, though one that's light enough still may not.
import ./budget { Budget }
import ./day { Day, Site, SiteId, max_sites }
import ./limits { Limits, Span, too_long }
import ./states { SiteSet, each_site, only }

// A count of mandatory visits, above a total priority, above a count of visits. So values add up,
// and the greater value is the better set.
pub type Value = Int where 0 <= it < 1 << 48

const count_bits = 5
const priority_bits = 37

fn optional_value(site: Site) -> Value { (Int(site.priority) << count_bits) + 1 }

pub fn value_of(site: Site) -> Value {
  optional_value(site) + (Int(site.is_mandatory) << (priority_bits + count_bits))
}

pub data Candidate { value: Value, sites: SiteSet }

// In minutes.
type Weight = Int where 0 <= it < 1 << 20

type Item {
  site: SiteSet,
  prerequisites: SiteSet,
  conflicts: SiteSet,
  value: Value,
  weight: Weight,
  value_per_minute: Value,  // This is rounded up.
}

// The sum of the items before some position.
type Total { sites: SiteSet, value: Value, weight: Weight }

pub type Candidates {
  items: List<Item>,  // The most value for each minute comes first.
  totals: List<Total>,
  room: Int,
  band_width: Value,

  // The band being listed has the values from `floor` up to `ceiling`, inclusive.
  floor: Int = 0,
  ceiling: Int = 0,

  // No set below that band is worth more than this.
  best_left: Value,
}

pub fn Candidates.new(day: Day, limits: Limits) -> Candidates {
  (into, into_office) = least_legs_into(limits)
  var items = List<Item>(), values = List<Value>()
  each_site(limits.possible, id => {
    value = value_of(day.sites[id])
    weight = limits.durations[id] + into[id] + least_extra_out_of(limits, id, into, into_office)
    values.push(optional_value(day.sites[id]))
    items.push(Item {
      site: only(id),
      prerequisites: limits.prerequisites[id],
      conflicts: limits.conflicts(id),
      value,
      weight,
      value_per_minute: value.ceil_div(max(weight, 1)),
    })
  })

  items.sort_with((a, b) => a.value * b.weight > b.value * a.weight)
  var total = Total { sites: 0, value: 0, weight: 0 }, totals: List<Total> = [total]
  for item in items {
    total.sites |= item.site
    total.value += item.value
    total.weight += item.weight
    totals.push(total)
  }

  // A narrow band repeats more of the work above it, and a wide one lists more sets than are
  // needed.
  values.sort()
  Candidates {
    items,
    totals,
    room: limits.closes - limits.opens - into_office,
    band_width: (values.get(values.size / 2) else 0) / 2,
    best_left: total.value,
  }
}

// Returns the shortest leg into each site, and the shortest into the office.
fn least_legs_into(limits: Limits) -> ([Span; max_sites], Span) {
  var into = [Span(too_long); max_sites], into_office: Span = too_long
  each_site(limits.possible, site => {
    var least = limits.first_leg(site)
    each_site(limits.possible, from => { least = min(least, limits.leg(from, site)) })
    into[site] = least
    into_office = min(into_office, limits.last_leg(site, limits.closes))
  })

  (into, into_office)
}

// Any leg out of this site is at least this much longer than the shortest into the same place.
fn least_extra_out_of(
  limits: Limits,
  site: SiteId,
  into: [Span; max_sites],
  into_office: Span,
) -> u16 {
  var least = limits.last_leg(site, limits.closes) - into_office
  each_site(limits.possible, to => { least = min(least, limits.leg(site, to) - into[to]) })
  least
}

// The empty set is never listed.
pub fn Candidates.is_finished(self) -> Bool { @best_left == 0 }

// Replaces `band` with the next sets, in no particular order. Sets of equal value come together.
pub fn Candidates.next_band(edit self, edit band: List<Candidate>, edit budget: Budget) {
  (@floor, @ceiling, @best_left) = (max(@best_left - @band_width, 1), @best_left, 0)
  band.clear()
  @extend(Candidate { value: 0, sites: 0 }, 0, 0, 0, @room, edit band, edit budget)
}

// Lists `chosen`, and the sets that add items from position `first` on. `needed` has the
// prerequisites of the chosen sites, and the items from `first` up to `fitting` are known to fit.
fn Candidates.extend(
  edit self,
  chosen: Candidate,
  needed: SiteSet,
  first: Size,
  fitting: Size,
  room: Int,
  edit band: List<Candidate>,
  edit budget: Budget,
) {
  budget.spend(1)
  if needed & ~chosen.sites == 0 {
    if chosen.value < @floor {
      @best_left = max(@best_left, chosen.value)
    } else if chosen.value <= @ceiling {
      band.push(chosen)
    }
  }

  var end = fitting
  for position in first..@items.size {
    // No set from here on beats taking whole items in order, and then a part of the next.
    passed = @totals[position]
    full = passed.weight + room
    end = max(end, position)
    while end < @items.size and @totals[end + 1].weight <= full { end += 1 }
    var most = chosen.value + @totals[end].value - passed.value
    if end < @items.size {
      most += @items[end].value_per_minute * (full - @totals[end].weight)
    }

    if most < @floor {
      @best_left = max(@best_left, most)
      return
    }

    item = @items[position]
    left_out = passed.sites & ~chosen.sites
    if item.weight <= room
        and (item.conflicts & chosen.sites) | (item.prerequisites & left_out) == 0 {
      larger = Candidate { value: chosen.value + item.value, sites: chosen.sites | item.site }
      @extend(
        larger,
        needed | item.prerequisites,
        position + 1,
        end,
        room - item.weight,
        edit band,
        edit budget,
      )
    }

    if needed & item.site != 0 { return }
  }
}
