// Lists the sets of sites that might fit in the day, a band at a time from the most valuable down.
//
// Each site is weighed by its duration and the least travel that it can need, which makes this a
// knapsack problem. A set that's too heavy can't fit, though one that's light enough still may not.
part proofs/candidates, proofs/knapsack

import ./budget { Budget }
import ./day { Day, Site, SiteId, max_sites }
import ./limits { Limits, Span, legs_are_least, sites_go_together, too_long }
import ./itinerary { Itinerary }
import ./merit { done_by, sites_of }
import ./sets { SiteSet, each_site, has, is_subset, only, total, with_site }

// A count of mandatory visits, above a total priority, above a count of visits. So values add up,
// and the greater value is the better set.
pub type Value = Int where 0 <= it < 1 << 48

const count_bits = 5
const priority_bits = 37

pub spec fn value_from(mandatory: Int, priority: Int, count: Int) -> Int {
  (mandatory << (priority_bits + count_bits)) + (priority << count_bits) + count
}

fn optional_value(site: Site) -> Value { (Int(site.priority) << count_bits) + 1 }

pub fn value_of(site: Site) -> Value {
  optional_value(site) + (Int(site.is_mandatory) << (priority_bits + count_bits))
}

pub spec fn values_of(day: Day) -> [Int] { day.sites.map(site => Int(value_of(site))) }

pub data Candidate { value: Value, sites: SiteSet }

// In minutes.
type Weight = Int where 0 <= it < 1 << 20

type Weights = [Weight; max_sites]

type Position = Int where 0 <= it <= max_sites

type Item {
  site: SiteSet = 0,
  prerequisites: SiteSet = 0,
  conflicts: SiteSet = 0,
  value: Value = 0,
  weight: Weight = 0,
  value_per_minute: Value = 0,  // This is rounded up.

  // These sum up the items on either side of this one.
  sites_before: SiteSet = 0,
  value_before: Value = 0,
  weight_before: Weight = 0,
  lightest_after: Weight = 0,
}

type Knapsack {
  // The most value for each minute comes first. After the sites comes an item that's worth nothing.
  items: [Item; max_sites + 1],
  count: Position,
  room: Int,

  // These are for proofs, and the lists are by site.
  limits: ProofOnly<Limits>,
  values: ProofOnly<List<Int>>,
  weights: ProofOnly<Weights>,
}

pub type Candidates {
  sack: Knapsack,
  band_width: Value,

  // The band being listed has the values from `floor` up to `ceiling`, inclusive.
  floor: Int = 0,
  ceiling: Int = 0,
  band: List<Candidate> = [],

  // No set below that band is worth more than this.
  best_left: Value,
}

pub fn Candidates.new(day: Day, limits: Limits) -> Candidates {
  claim result.is_between_bands()
    and result.values() == values_of(day)
    and result.limits() == limits
  claim every rival: Itinerary {
    if limits.allow(rival) and rival.visits.size > 0 { result.has_left(sites_of(rival)) }
  }

  (weights, room) = weigh(limits)
  var items = items_of(day, limits, weights)
  spec unsorted = items
  proof density_is_an_order(items)
  items.sort_with(is_denser)
  proof still_describe(items, unsorted, day, limits, weights)
  sack = Knapsack {
    items: with_sums(items),
    count: items.size,
    room,
    limits: proof_only(limits),
    values: proof_only(values_of(day)),
    weights: proof_only(weights),
  }

  proof arranging(sack, items, day, limits)
  prove every rival: Itinerary {
    if limits.allow(rival) and rival.visits.size > 0 {
      sack.holds(sites_of(rival))
        and sites_of(rival) != 0
        and total(sites_of(rival), sack.values) <= sack.items[sack.count].value_before
    }
  } by {
    holds_itinerary(sack, items, day, limits, rival)
    from_the_start(sack, sites_of(rival))
  }

  // A narrow band repeats more of the work above it, and a wide one lists more sets than are
  // needed.
  var values = List<Value>()
  each_site(limits.possible, id => values.push(optional_value(day.sites[id])))
  values.sort()
  best_left = sack.items[sack.count].value_before
  Candidates { sack, band_width: (values.get(values.size / 2) else 0) / 2, best_left }
}

pub spec fn Candidates.is_between_bands(self) -> Bool { @sack.is_arranged() and @band.is_empty() }
pub spec fn Candidates.limits(self) -> Limits { @sack.limits }
pub spec fn Candidates.values(self) -> [Int] { @sack.values }

fn items_of(day: Day, limits: Limits, weights: Weights) -> List<Item> {
  claim describe(result, limits.possible, day, limits, weights)

  var items = List<Item>()
  each_site(limits.possible, id => {
    invariant describe(items, sets.below(limits.possible, id), day, limits, weights)

    item = Item.new(day, limits, weights, id)
    items.push(item)
  })

  items
}

inline fn Item.new(day: Day, limits: Limits, weights: Weights, id: SiteId) -> Item {
  claim result.id() == id and result.value > 0 and result.describes(day, limits, weights)

  (value, weight) = (value_of(day.sites[id]), weights[id])
  Item {
    site: only(id),
    prerequisites: limits.prerequisites[id],
    conflicts: limits.conflicts(id),
    value,
    weight,
    value_per_minute: value.ceil_div(max(weight, 1)),
  }
}

inline fn is_denser(a: Item, b: Item) -> Bool {
  i128(a.value) * b.weight > i128(b.value) * a.weight
}

fn with_sums(items: [Item]) -> [Item; max_sites + 1] {
  claim items.size <= max_sites and has_items(result, items) and has_sums(result, items.size)
  claim every later in 0..items.size {
    every earlier in 0..later { result[earlier].lightest_after <= items[later].weight }
  }

  var summed = [Item {}; max_sites + 1]
  for position, item in items {
    invariant position <= max_sites
      and has_items(summed, items[..position])
      and has_sums(summed, position)

    summed[position] = Item {
      ..item,
      sites_before: summed[position].sites_before,
      value_before: summed[position].value_before,
      weight_before: summed[position].weight_before,
    }

    summed[position + 1] = Item {
      sites_before: summed[position].sites_before | item.site,
      value_before: summed[position].value_before + item.value,
      weight_before: summed[position].weight_before + item.weight,
    }
  }

  var lightest: Weight = too_long
  for position in reverse 0..items.size {
    invariant every later in position..items.size {
      lightest <= items[later].weight and every earlier in position..later {
        summed[earlier].lightest_after <= items[later].weight
      }
    }

    summed[position].lightest_after = lightest
    lightest = min(lightest, summed[position].weight)
  }

  summed
}

// Returns each site's weight, and the most that an itinerary's sites can weigh together.
fn weigh(limits: Limits) -> (Weights, Int) {
  claim every rival: Itinerary {
    if limits.allow(rival) and rival.visits.size > 0 {
      total(sites_of(rival), result.0) <= result.1
    }
  }

  (into, into_office) = least_legs_into(limits)
  var weights = [Weight(0); max_sites]
  each_site(limits.possible, id => {
    invariant are_weighed(weights, sets.below(limits.possible, id), limits, into, into_office)

    weights[id] =
      limits.durations[id] + into[id] + least_extra_out_of(limits, id, into, into_office)
  })

  prove every rival: Itinerary {
    if limits.allow(rival) and rival.visits.size > 0 {
      total(sites_of(rival), weights) <= limits.closes - limits.opens - into_office
    }
  } by {
    weight_so_far(weights, limits, into, into_office, rival, rival.visits.size)
  }

  (weights, limits.closes - limits.opens - into_office)
}

// Returns the shortest leg into each site, and the shortest into the office.
fn least_legs_into(limits: Limits) -> ([Span; max_sites], Span) {
  claim every site in 0..max_sites {
    if has(limits.possible, site) { result.0[site] <= limits.first_leg(site) }
  }

  var into = [Span(too_long); max_sites], into_office: Span = too_long
  each_site(limits.possible, site => {
    invariant every done in 0..max_sites {
      if has(limits.possible, done) and done < site { into[done] <= limits.first_leg(done) }
    }

    var least = limits.first_leg(site)
    each_site(limits.possible, from => { least = min(least, limits.leg(from, site)) })
    into[site] = least
    into_office = min(into_office, limits.last_leg(site, limits.closes))
  })

  (into, into_office)
}

// Any leg out of this site is at least this much longer than the shortest into the same place.
fn least_extra_out_of(
  limits: Limits,
  site: SiteId,
  into: [Span; max_sites],
  into_office: Span,
) -> u16 {
  claim is_extra_out_of(result, site, limits.possible, limits, into, into_office)

  var least = limits.last_leg(site, limits.closes) - into_office
  each_site(limits.possible, to => {
    invariant is_extra_out_of(
      least,
      site,
      sets.below(limits.possible, to),
      limits,
      into,
      into_office,
    )

    least = min(least, limits.leg(site, to) - into[to])
  })

  least
}

// The empty set is never listed.
pub fn Candidates.is_finished(self) -> Bool {
  claim if result {
    every sites: SiteSet { not @has_left(sites) }
  }

  prove every sites: SiteSet {
    if @has_left(sites) { @best_left > 0 }
  } by {
    from_the_start(@sack, sites)
  }

  @best_left == 0
}

pub spec fn is_listed(band: [Candidate], sites: SiteSet) -> Bool {
  any candidate in band { candidate.sites == sites }
}

pub spec fn are_valued(band: [Candidate], values: [Int], floor: Int) -> Bool {
  every candidate in band {
    candidate.value == total(candidate.sites, values) and candidate.value >= floor
  }
}

pub spec fn are_complete(band: [Candidate], limits: Limits) -> Bool {
  every candidate in band { limits.are_met_by(candidate.sites) }
}

// The set fits, and no band so far has had its value.
pub spec fn Candidates.has_left(self, sites: SiteSet) -> Bool {
  @sack.is_arranged()
    and @sack.holds(sites)
    and sites != 0
    and total(sites, @sack.values) <= @best_left
}

// Returns the next sets, in no particular order. Sets of equal value come in the same band.
pub fn Candidates.next_band(edit self, edit budget: Budget) -> List<Candidate> {
  proved require @is_between_bands()
  claim if succeeds {
    @is_between_bands() and @values() == (old self).values() and @limits() == (old self).limits()
  }

  claim if succeeds {
    are_valued(result, @values(), 1) and are_complete(result, @limits())
  }

  // A set that's left is either in this band, or is worth less than all that are.
  claim if succeeds {
    every sites: SiteSet {
      if (old self).has_left(sites) and not is_listed(result, sites) {
        @has_left(sites) and are_valued(result, @values(), total(sites, @values()) + 1)
      }
    }
  }

  prove every sites: SiteSet {
    if @has_left(sites) {
      0 <= @sack.room and every chosen: Choice {
        if chosen.value == 0
            and chosen.sites == 0
            and chosen.needed == 0
            and chosen.room == @sack.room {
          @sack.leads_to(chosen, 0, sites)
        }
      }
    }
  }

  (@floor, @ceiling, @best_left) = (max(@best_left - @band_width, 1), @best_left, 0)
  if @sack.room >= 0 {
    @extend(Choice { value: 0, sites: 0, needed: 0, room: @sack.room }, 0, 0, edit budget)
  }

  @band.take()
}

// A set that's being built. `needed` has the prerequisites of its sites.
type Choice { value: Value, sites: SiteSet, needed: SiteSet, room: Weight }

// Lists the sets that add items to `chosen`, from position `first` on. Those from `first` up to
// `fitting` are known to fit together.
fn Candidates.extend(
  edit self,
  chosen: Choice,
  first: Position,
  fitting: Position,
  edit budget: Budget,
) {
  spec sack = old @sack
  proved require sack.is_arranged() and first <= sack.count and sack.is_tallied(chosen, first)
  proved require fitting <= sack.count
  proved require fitting <= first
    or sack.items[fitting].weight_before <= sack.items[first].weight_before + chosen.room
  claim if succeeds { @only_adds_to(old self) }
  claim if succeeds {
    every target: SiteSet {
      if sack.leads_to(chosen, first, target) { @accounts_for(target) }
    }
  }

  budget.spend(2)
  var end = fitting
  for position in first..@sack.count {
    invariant @only_adds_to(old self) and sack.is_tallied(chosen, position) and end <= sack.count
    invariant end <= position
      or sack.items[end].weight_before <= sack.items[position].weight_before + chosen.room
    invariant every target: SiteSet {
      if sack.leads_to(chosen, first, target) {
        @accounts_for(target) or sack.leads_to(chosen, position, target)
      }
    }

    item = @sack.items[position]
    proof stays_tallied(sack, chosen, position)
    prove every target: SiteSet {
      if sack.leads_to(chosen, position, target) {
        if has(target, item.id()) {
          item.weight <= chosen.room and item.goes_with(chosen)
        } else {
          sack.leads_to(chosen, position + 1, target) and chosen.needed & item.site == 0
        }
      }
    } by {
      without_the_item(sack, chosen, position, target)
    }

    if item.weight <= chosen.room {
      // No set from here on beats taking whole items in order, and then a part of the next.
      full = item.weight_before + chosen.room
      end = max(end, position)
      while end < @sack.count and @sack.items[end + 1].weight_before <= full {
        invariant position <= end <= sack.count and sack.items[end].weight_before <= full

        end += 1
      }

      partial = @sack.items[end]
      most = chosen.value
        + partial.value_before
        - item.value_before
        + partial.value_per_minute * (full - partial.weight_before)
      if most < @floor {
        prove every target: SiteSet {
          if sack.leads_to(chosen, position, target) { total(target, sack.values) <= most }
        } by {
          is_at_most(sack, chosen, position, end, target)
        }

        @best_left = max(@best_left, most)
        return
      }

      if item.goes_with(chosen) {
        larger = Choice {
          value: chosen.value + item.value,
          sites: chosen.sites | item.site,
          needed: chosen.needed | item.prerequisites,
          room: chosen.room - item.weight,
        }

        prove is_larger_by(larger, chosen, item)
        prove every target: SiteSet {
          if sack.leads_to(chosen, position, target) and has(target, item.id()) {
            if larger.sites == target {
              larger.needed & ~larger.sites == 0
            } else {
              sack.leads_to(larger, position + 1, target) and larger.room >= item.lightest_after
            }
          }
        } by {
          with_the_item(sack, chosen, larger, position, target)
        }

        @offer(larger)
        if larger.room >= item.lightest_after { @extend(larger, position + 1, end, edit budget) }
      }
    }

    if chosen.needed & item.site != 0 { return }
  }

  proof leads_nowhere(sack, chosen)
}

inline fn Item.goes_with(self, chosen: Choice) -> Bool {
  left_out = @sites_before & ~chosen.sites
  (@conflicts & chosen.sites) | (@prerequisites & left_out) == 0
}

inline fn Candidates.offer(edit self, chosen: Choice) {
  proved require chosen.value == total(chosen.sites, @sack.values) and @sack.knows_needs_of(chosen)
  claim @only_adds_to(old self)
  claim if chosen.needed & ~chosen.sites == 0 { @accounts_for(chosen.sites) }

  proof needs_are_met(@sack, chosen)
  is_complete = chosen.needed & ~chosen.sites == 0
  @best_left = max(@best_left, chosen.value * Int(is_complete & (chosen.value < @floor)))
  if is_complete & (@floor <= chosen.value) & (chosen.value <= @ceiling) {
    @band.push(Candidate { value: chosen.value, sites: chosen.sites })
  }
}
