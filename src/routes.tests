import ./day { Day }
import ./model
import ./samples { day_of, random_day, set_of, site, unlimited }
import ./tolls { Legs, no_tolls }

fn quickest(
  day: Day,
  sites: SiteSet,
  deadline: TimeOfDay,
  take budget: Budget = unlimited,
) -> Route? {
  limits = Limits.new(day)
  var legs = Legs.new(limits), tolls = no_tolls, trees = Trees.new(), router = Router.new(limits)
  legs.set_deadline(limits, deadline)
  _ = tolls.adjust(legs, sites, Int.max_value(), 5, 100)
  trees.prepare(legs, tolls, sites)
  router.quickest(sites, deadline, tolls, edit trees, edit budget)
}

test "the quickest route is found if it meets the deadline, even to the minute" (seed: u64) {
  day = random_day(seed, 6)
  for sites, routes in model.feasible_routes(day).group_by(route => set_of(route.order)) {
    if sites == 0 { continue }
    soonest = routes.map(route => route.returns).min() else panic("a group has a route")
    found = quickest(day, sites, day.hours.closes) else panic("no route through {sites}")
    expect found.returns == soonest
    expect routes.any(route => route.order == found.order and route.returns == soonest)
    expect quickest(day, sites, soonest) == found
    expect quickest(day, sites, soonest - 1) is none
  }
}

test "of routes that tie, each stop comes from the earliest site in the list" {
  expect quickest(day_of(List.filled(4, site(1, 30))), 0b1111, 960)?.order == [3, 2, 1, 0]
}

test "the search stops when the budget runs out" {
  day = day_of(List.filled(10, site(1, 30)))
  expect quickest(day, 0b11_1111_1111, 960, Budget { steps_left: 1000 }) fails OverBudget {}
}
