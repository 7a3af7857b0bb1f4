import ./budget { OverBudget }
import ./day { Day }
import ./itinerary
import ./model
import ./samples { day_of, ordinary_day, random_day, set_of, site, unlimited }
import ./tolls { Legs, no_tolls }

fn outcome(
  day: Day,
  sites: SiteSet,
  deadline: TimeOfDay,
  effort: Effort,
  take budget: Budget = unlimited,
) -> Outcome {
  limits = Limits.new(day)
  var legs = Legs.new(limits), tolls = no_tolls, router = Router.new(limits)
  legs.set_deadline(limits, deadline)
  _ = tolls.adjust(legs, sites, Int.max_value(), 5, 100)
  router.quickest(sites, deadline, tolls, effort, Trees.new(legs, tolls, sites), edit budget)
}

fn quickest(day: Day, sites: SiteSet, deadline: TimeOfDay) -> Route? {
  outcome(day, sites, deadline, :thorough).route
}

test "the quickest route is found if it meets the deadline, even to the minute" (seed: u64) {
  day = random_day(seed, 6)
  for sites, routes in model.feasible_routes(day).group_by(route => set_of(route.order)) {
    if sites == 0 { continue }
    soonest = routes.map(route => route.returns).min() else panic("a group has a route")
    found = quickest(day, sites, day.hours.closes) else panic("no route through {sites}")
    expect found.returns == soonest
    expect routes.any(route => route.order == found.order and route.returns == soonest)
    expect quickest(day, sites, soonest) == found
    expect quickest(day, sites, soonest - 1) is none
  }
}

test "of routes that tie, each stop comes from the earliest site in the list" {
  expect quickest(day_of(List.filled(4, site(1, 30))), 0b1111, 960)?.order == [3, 2, 1, 0]
}

test "a hasty search finds a real route, and says if it may have missed one" (seed: u64) {
  var day = ordinary_day(seed, 10)
  day.hours.closes = 1440
  sites = Limits.new(day).possible
  (guess, best) = (outcome(day, sites, 1440, :hasty), quickest(day, sites, 1440))
  if guess.is_certain { expect guess.route == best }
  if guess.route is some(route) {
    expect set_of(route.order) == sites
    expect itinerary.schedule(day, itinerary.stops_at(route.order))?.returns == route.returns
  }
}

test "a hasty search is quick even when every state ties" {
  day = day_of(List.filled(20, site(1, 10)))
  guess = outcome(day, 0xf_ffff, 960, :hasty, Budget { steps_left: 20_000 })
  expect guess.route?.returns == 890 and not guess.is_certain
}

test "the search stops when the budget runs out" {
  day = day_of(List.filled(10, site(1, 30)))
  expect outcome(day, 0b11_1111_1111, 960, :thorough, Budget {
    steps_left: 1000,
  }) fails OverBudget {}
}
