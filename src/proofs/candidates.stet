// Why no set of sites that fits is left out of the bands.
part of candidates

spec fn Item.id(self) -> Int { @site.trailing_zeros() }

// `a` is worth at least as much for each minute as `b`.
spec fn is_as_dense(a: Item, b: Item) -> Bool {
  opaque
  a.value * b.weight >= b.value * a.weight
}

spec fn Item.is_for(self, values: [Int], weights: [Int]) -> Bool {
  id = @id()
  id < min(values.size, max_sites)
    and id < weights.size
    and @site == 1 << id
    and @value == values[id]
    and @value > 0
    and @weight == weights[id]
    and @is_rate_high_enough()
}

spec fn Item.is_rate_high_enough(self) -> Bool {
  opaque
  @weight == 0 or @value <= @value_per_minute * @weight
}

// The item at this position is what it should be, and the next one's sums include it.
spec fn Knapsack.is_step(self, position: Int) -> Bool {
  opaque

  require 0 <= position < max_sites

  (item, next) = (@items[position], @items[position + 1])
  item.is_for(@values, @weights)
    and has(@limits.possible, item.id())
    and item.prerequisites == @limits.prerequisites[item.id()]
    and not has(item.sites_before, item.id())
    and next.sites_before == with_site(item.sites_before, item.id())
    and next.value_before == item.value_before + item.value
    and next.weight_before == item.weight_before + item.weight
}

spec fn Knapsack.is_arranged(self) -> Bool {
  opaque
  @items[0].sites_before == 0
    and @items[0].value_before == 0
    and (every position in 0..@count { @is_step(position) })
    and every later in 0..@count {
      every earlier in 0..later {
        is_as_dense(@items[earlier], @items[later])
          and @items[earlier].lightest_after <= @items[later].weight
      }
    }
}

// The set is light enough, and has all of its prerequisites and no conflicts.
spec fn Knapsack.holds(self, sites: SiteSet) -> Bool {
  opaque
  is_subset(sites, @items[@count].sites_before)
    and total(sites, @weights) <= @room
    and every position in 0..@count {
      item = @items[position]
      if has(sites, item.id()) {
        item.conflicts & sites == 0 and is_subset(item.prerequisites, sites)
      }
    }
}

// The part of a set that's made up of the items before a position.
spec fn Knapsack.part_of(self, sites: SiteSet, position: Int) -> SiteSet {
  require 0 <= position <= max_sites

  sites & @items[position].sites_before
}

spec fn Knapsack.value_from(self, sites: SiteSet, position: Int) -> Int {
  require 0 <= position <= max_sites

  total(sites, @values) - total(@part_of(sites, position), @values)
}

spec fn Knapsack.weight_from(self, sites: SiteSet, position: Int) -> Int {
  require 0 <= position <= max_sites

  total(sites, @weights) - total(@part_of(sites, position), @weights)
}

spec fn Knapsack.knows_needs_of(self, chosen: Choice) -> Bool {
  every site in 0..max_sites {
    if has(chosen.sites, site) {
      has(@limits.possible, site) and is_subset(@limits.prerequisites[site], chosen.needed)
    }
  }
}

proof fn needs_are_met(sack: Knapsack, chosen: Choice) {
  require sack.knows_needs_of(chosen)
  claim if chosen.needed & ~chosen.sites == 0 { sack.limits.are_met_by(chosen.sites) }

  sets.comparing(chosen.needed, chosen.sites)
}

spec fn Knapsack.is_tallied(self, chosen: Choice, position: Int) -> Bool {
  require 0 <= position <= max_sites

  is_subset(chosen.sites, @items[position].sites_before)
    and @knows_needs_of(chosen)
    and chosen.value == total(chosen.sites, @values)
    and chosen.room == @room - total(chosen.sites, @weights)
}

// `target` is a set that fits, and that adds to `chosen` some items from this position on.
spec fn Knapsack.leads_to(self, chosen: Choice, position: Int, target: SiteSet) -> Bool {
  opaque
  0 <= position <= @count
    and @holds(target)
    and @is_tallied(chosen, position)
    and @part_of(target, position) == chosen.sites
    and target != chosen.sites
    and is_subset(chosen.needed, target)
}

proof fn one_item(sack: Knapsack, sites: SiteSet, position: Int) {
  require sack.is_arranged(), 0 <= position < sack.count

  spec item = sack.items[position]
  spec part = sack.part_of(sites, position)
  spec is_in = has(sites, item.id())
  claim sack.is_step(position)
  claim sack.part_of(sites, position + 1) == if is_in { with_site(part, item.id()) } else { part }
  claim sack.value_from(sites, position)
    == sack.value_from(sites, position + 1) + if is_in { item.value } else { 0 }
  claim sack.weight_from(sites, position)
    == sack.weight_from(sites, position + 1) + if is_in { item.weight } else { 0 }

  sets.same_members(sack.part_of(sites, position + 1), part)
  sets.same_members(sack.part_of(sites, position + 1), with_site(part, item.id()))
  sets.total_with(part, item.id(), sack.values)
  sets.total_with(part, item.id(), sack.weights)
}

// What a set has from a position on is worth no more than all of the items there. If it has any of
// them, it weighs as much as the lightest.
proof fn the_rest(sack: Knapsack, sites: SiteSet, position: Int) {
  require sack.is_arranged(), 0 <= position <= sack.count
  require is_subset(sites, sack.items[sack.count].sites_before)
  decreases sack.count - position

  spec weight = sack.weight_from(sites, position)
  claim 0
    <= sack.value_from(sites, position)
    <= sack.items[sack.count].value_before - sack.items[position].value_before
  claim weight >= 0
  claim if sack.part_of(sites, position) != sites {
    position < sack.count
      and sack.value_from(sites, position) > 0
      and every earlier in 0..position { sack.items[earlier].lightest_after <= weight }
  }

  if position == sack.count {
    sets.same_members(sack.part_of(sites, position), sites)
  } else {
    one_item(sack, sites, position)
    the_rest(sack, sites, position + 1)
  }
}

// If weight is charged at the rate of the item at `end`, those before it gain and the others lose.
proof fn best_gain(sack: Knapsack, sites: SiteSet, position: Int, end: Int) {
  require sack.is_arranged(), 0 <= position <= sack.count, 0 <= end < sack.count
  require is_subset(sites, sack.items[sack.count].sites_before)
  decreases sack.count - position

  spec partial = sack.items[end]
  spec start = sack.items[min(position, end)]
  claim partial.weight * sack.value_from(sites, position)
      - partial.value * sack.weight_from(sites, position)
    <= partial.weight * (partial.value_before - start.value_before)
      - partial.value * (partial.weight_before - start.weight_before)

  if position == sack.count {
    sets.same_members(sack.part_of(sites, position), sites)
  } else {
    item = sack.items[position]
    one_item(sack, sites, position)
    best_gain(sack, sites, position + 1, end)
    prove if position < end { is_as_dense(item, partial) }
    prove if position > end { is_as_dense(partial, item) }
  }
}

proof fn at_the_rate(partial: Item, value: Int, weight: Int, room: Int) {
  require partial.weight > 0, partial.is_rate_high_enough(), 0 <= room, weight <= room
  require partial.weight * value <= partial.value * weight
  claim value <= partial.value_per_minute * room
}

// This is Dantzig's bound.
proof fn is_at_most(sack: Knapsack, chosen: Choice, position: Int, end: Int, target: SiteSet) {
  require sack.is_arranged(),
    sack.leads_to(chosen, position, target),
    0 <= position <= end <= sack.count

  spec item = sack.items[position]
  spec partial = sack.items[end]
  spec spare = item.weight_before + chosen.room - partial.weight_before

  require spare >= 0,
    end == sack.count or sack.items[end + 1].weight_before > item.weight_before + chosen.room

  claim total(target, sack.values)
    <= chosen.value + partial.value_before - item.value_before + partial.value_per_minute * spare

  unfold sack.leads_to(chosen, position, target)
  the_rest(sack, target, position)
  if end < sack.count {
    one_item(sack, target, end)
    best_gain(sack, target, position, end)
    at_the_rate(
      partial,
      sack.value_from(target, position) - (partial.value_before - item.value_before),
      sack.weight_from(target, position) - (partial.weight_before - item.weight_before),
      spare,
    )
  }
}

proof fn leads_nowhere(sack: Knapsack, chosen: Choice) {
  claim every target: SiteSet { not sack.leads_to(chosen, sack.count, target) } by {
    unfold sack.leads_to(chosen, sack.count, target)
    sets.same_members(sack.part_of(target, sack.count), target)
  }
}

proof fn without_the_item(sack: Knapsack, chosen: Choice, position: Int, target: SiteSet) {
  require sack.is_arranged(), sack.leads_to(chosen, position, target), 0 <= position < sack.count

  spec item = sack.items[position]
  claim if has(target, item.id()) {
    item.weight <= chosen.room and item.goes_with(chosen)
  } else {
    sack.leads_to(chosen, position + 1, target) and chosen.needed & item.site == 0
  }

  unfold sack.leads_to(chosen, position, target)
  unfold sack.leads_to(chosen, position + 1, target)
  unfold sack.holds(target)
  one_item(sack, target, position)
  unfold sack.is_step(position)
  the_rest(sack, target, position + 1)
  sets.one_site(chosen.needed, item.id())
  sets.comparing(item.conflicts, target)
  sets.comparing(item.conflicts, chosen.sites)
  sets.comparing(item.prerequisites, item.sites_before & ~chosen.sites)
}

spec fn is_larger_by(larger: Choice, chosen: Choice, item: Item) -> Bool {
  larger.value == chosen.value + item.value
    and larger.sites == chosen.sites | item.site
    and larger.needed == chosen.needed | item.prerequisites
    and larger.room == chosen.room - item.weight
}

proof fn stays_tallied(sack: Knapsack, chosen: Choice, position: Int) {
  require sack.is_arranged(), 0 <= position < sack.count, sack.is_tallied(chosen, position)

  spec item = sack.items[position]
  claim sack.is_tallied(chosen, position + 1)
  claim sack.items[position + 1].weight_before == item.weight_before + item.weight
  claim every larger: Choice {
    if is_larger_by(larger, chosen, item) { sack.is_tallied(larger, position + 1) }
  }

  one_item(sack, 0, position)
  sets.one_site(chosen.sites, item.id())
  sets.total_with(chosen.sites, item.id(), sack.values)
  sets.total_with(chosen.sites, item.id(), sack.weights)
}

proof fn with_the_item(
  sack: Knapsack,
  chosen: Choice,
  larger: Choice,
  position: Int,
  target: SiteSet,
) {
  require sack.is_arranged(), sack.leads_to(chosen, position, target), 0 <= position < sack.count

  spec item = sack.items[position]

  require has(target, item.id()), is_larger_by(larger, chosen, item)

  claim if larger.sites == target {
    larger.needed & ~larger.sites == 0
  } else {
    sack.leads_to(larger, position + 1, target) and larger.room >= item.lightest_after
  }

  unfold sack.leads_to(chosen, position, target)
  unfold sack.leads_to(larger, position + 1, target)
  unfold sack.holds(target)
  stays_tallied(sack, chosen, position)
  one_item(sack, target, position)
  the_rest(sack, target, position + 1)
  sets.one_site(chosen.sites, item.id())
  sets.comparing(larger.needed, larger.sites)
}

proof fn from_the_start(sack: Knapsack, target: SiteSet) {
  require sack.is_arranged(), sack.holds(target), target != 0
  claim 0 < total(target, sack.values) <= sack.items[sack.count].value_before and sack.room >= 0
  claim every chosen: Choice {
    if chosen.value == 0 and chosen.sites == 0 and chosen.needed == 0 and chosen.room == sack.room {
      sack.leads_to(chosen, 0, target)
    }
  }

  the_rest(sack, target, 0)
}

// The set is in this band or an earlier one, or else a later band will have its value.
spec fn Candidates.accounts_for(self, sites: SiteSet) -> Bool {
  value = total(sites, @sack.values)
  if value < @floor { value <= @best_left } else { value > @ceiling or is_listed(@band, sites) }
}

spec fn Candidates.only_adds_to(self, before: Candidates) -> Bool {
  identical(@sack, before.sack)
    and @floor == before.floor
    and @ceiling == before.ceiling
    and @best_left >= before.best_left
    and (every sites: SiteSet {
      if is_listed(before.band, sites) { is_listed(@band, sites) }
    })
    and (if are_complete(before.band, @sack.limits) { are_complete(@band, @sack.limits) })
    and if are_valued(before.band, @sack.values, @floor) { are_valued(@band, @sack.values, @floor) }
}
