// Why the knapsack holds the sites of every itinerary that's within the limits.
part of candidates

spec fn is_extra_out_of(
  extra: Int,
  site: SiteId,
  others: SiteSet,
  limits: Limits,
  into: [Span; max_sites],
  into_office: Span,
) -> Bool {
  extra + into_office <= limits.last_leg(site, limits.closes) and every to in 0..max_sites {
    if has(others, to) { extra + into[to] <= limits.leg(site, to) }
  }
}

spec fn are_weighed(
  weights: Weights,
  sites: SiteSet,
  limits: Limits,
  into: [Span; max_sites],
  into_office: Span,
) -> Bool {
  every site in 0..max_sites {
    extra = weights[site] - limits.durations[site] - into[site]
    if has(sites, site) {
      is_extra_out_of(extra, site, limits.possible, limits, into, into_office)
    }
  }
}

// The first visits weigh no more than the time until the next stop, less the shortest leg there.
proof fn weight_so_far(
  weights: Weights,
  limits: Limits,
  into: [Span; max_sites],
  into_office: Span,
  rival: Itinerary,
  count: Int,
) {
  require limits.allow(rival), 0 <= count <= rival.visits.size, rival.visits.size > 0
  require are_weighed(weights, limits.possible, limits, into, into_office)
  require every site in 0..max_sites {
    if has(limits.possible, site) { into[site] <= limits.first_leg(site) }
  }

  decreases count

  spec weight = total(done_by(rival, count), weights)
  claim if rival.visits.get(count) is some(next) {
    limits.opens + weight + into[next.site] <= next.starts
  } else {
    limits.opens + weight + into_office <= limits.closes
  }

  if count < rival.visits.size { legs_are_least(limits, rival, count, limits.closes) }
  if count > 0 {
    weight_so_far(weights, limits, into, into_office, rival, count - 1)
    legs_are_least(limits, rival, count - 1, limits.closes)
    sets.total_with(done_by(rival, count - 1), rival.visits[count - 1].site, weights)
  }
}

spec fn Item.describes(self, day: Day, limits: Limits, weights: Weights) -> Bool {
  opaque
  @is_for(values_of(day), weights)
    and @prerequisites == limits.prerequisites[@id()]
    and limits.are_conflicts(@id(), @conflicts)
}

// There's just one item for each of these sites.
spec fn describe(
  items: [Item],
  sites: SiteSet,
  day: Day,
  limits: Limits,
  weights: Weights,
) -> Bool {
  (every item in items {
    item.describes(day, limits, weights) and item.value > 0 and has(sites, item.id())
  })
    and (every site in 0..max_sites {
      if has(sites, site) {
        any item in items { item.id() == site }
      }
    })
    and every later in 0..items.size {
      every earlier in 0..later { items[earlier].id() != items[later].id() }
    }
}

proof fn still_describe(
  items: [Item],
  unsorted: [Item],
  day: Day,
  limits: Limits,
  weights: Weights,
) {
  require describe(unsorted, limits.possible, day, limits, weights), is_permutation(items, unsorted)
  claim describe(items, limits.possible, day, limits, weights)
}

proof fn density_is_an_order(items: [Item]) {
  require every item in items { item.value > 0 }
  claim is_strict_weak_order(items, is_denser)
}

spec fn has_items(summed: [Item; max_sites + 1], items: [Item]) -> Bool {
  require items.size <= max_sites

  every position, item in items {
    other = summed[position]
    other.site == item.site
      and other.prerequisites == item.prerequisites
      and other.conflicts == item.conflicts
      and other.value == item.value
      and other.weight == item.weight
      and other.value_per_minute == item.value_per_minute
  }
}

spec fn has_sums(items: [Item; max_sites + 1], count: Int) -> Bool {
  require count <= max_sites

  items[0].sites_before == 0 and items[0].value_before == 0 and every position in 0..count {
    (item, next) = (items[position], items[position + 1])
    next.sites_before == item.sites_before | item.site
      and next.value_before == item.value_before + item.value
      and next.weight_before == item.weight_before + item.weight
  }
}

spec fn Knapsack.is_made_of(self, items: [Item], day: Day, limits: Limits) -> Bool {
  @count == items.size
    and @limits == limits
    and @values == values_of(day)
    and describe(items, limits.possible, day, limits, @weights)
    and has_items(@items, items)
    and has_sums(@items, @count)
}

proof fn sites_so_far(sack: Knapsack, items: [Item], day: Day, limits: Limits, count: Int) {
  require sack.is_made_of(items, day, limits), 0 <= count <= sack.count
  decreases count
  claim every position in 0..sack.count {
    has(sack.items[count].sites_before, items[position].id()) == (position < count)
  }

  if count > 0 {
    sites_so_far(sack, items, day, limits, count - 1)
    unfold items[count - 1].describes(day, limits, sack.weights)
  }
}

proof fn arranging(sack: Knapsack, items: [Item], day: Day, limits: Limits) {
  require sack.is_made_of(items, day, limits), items.sorted(is_denser)
  require every later in 0..items.size {
    every earlier in 0..later { sack.items[earlier].lightest_after <= items[later].weight }
  }

  claim sack.is_arranged()

  prove every position in 0..sack.count { sack.is_step(position) } by {
    sites_so_far(sack, items, day, limits, position)
    unfold items[position].describes(day, limits, sack.weights)
  }

  prove every later in 0..sack.count {
    every earlier in 0..later { is_as_dense(sack.items[earlier], sack.items[later]) }
  } by {
    prove not is_denser(items[later], items[earlier])
  }
}

proof fn holds_itinerary(
  sack: Knapsack,
  items: [Item],
  day: Day,
  limits: Limits,
  rival: Itinerary,
) {
  require sack.is_made_of(items, day, limits), limits.allow(rival), rival.visits.size > 0
  require total(sites_of(rival), sack.weights) <= sack.room

  spec sites = sites_of(rival)
  claim sack.holds(sites) and sites != 0

  sites_so_far(sack, items, day, limits, sack.count)
  prove is_subset(sites, limits.possible)
  prove every position in 0..sack.count {
    item = sack.items[position]
    if has(sites, item.id()) {
      item.conflicts & sites == 0 and is_subset(item.prerequisites, sites)
    }
  } by {
    if has(sites, items[position].id()) {
      sites_go_together(limits, rival, items[position].id(), items[position].conflicts)
    }
  }
}
