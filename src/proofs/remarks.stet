// Why following each site's prerequisites in turn finds just the sites that chains lead to.
part of remarks

spec fn includes_prerequisites(day: Day, found: [SiteId], id: SiteId) -> Bool {
  every first: SiteId {
    if is_after(day, id, first) { found.has(first) }
  }
}

proof fn one_more_link(day: Day, id: SiteId, next: SiteId, first: SiteId) {
  require has_to_follow(day, id, next), is_after(day, next, first)
  claim has_to_follow(day, id, first)

  prove every chain: Chain {
    if is_chained(day, id, next, chain.between) { has_to_follow(day, id, first) }
  } by {
    ends_a_chain(day, id, first, Chain { between: max(chain.between, 0) + 1 })
  }
}

proof fn ends_a_chain(day: Day, id: SiteId, first: SiteId, chain: Chain) {
  require is_chained(day, id, first, chain.between)
  claim has_to_follow(day, id, first)
}

proof fn chains_stay_inside(day: Day, found: [SiteId], id: SiteId, first: SiteId, between: Int) {
  require includes_prerequisites(day, found, id)
  require every next in found { includes_prerequisites(day, found, next) }
  decreases max(between, 0)
  claim if is_chained(day, id, first, between) { found.has(first) }

  if between > 0 {
    prove every next: SiteId {
      if is_chained(day, id, next, between - 1) { found.has(next) }
    } by {
      chains_stay_inside(day, found, id, next, between - 1)
    }
  }
}
