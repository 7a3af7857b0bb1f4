import ./day { Window, minutes_per_day, office }
import ./itinerary
import ./model
import ./samples { day_of, extreme_day, ordinary_day, random_day, site, unlimited }

fn merit(route: model.Route) -> (Int, Int, Int, Int) {
  (route.mandatory_count, route.priority, route.order.size, -route.returns)
}

// The program chooses between the two searches, so each of them has to be right on any day.
fn order_from_both(day: Day) -> List<SiteId> {
  order = full_search.best_order(day)
  expect pruned_order(day, unlimited) == order
  order
}

// NOTES.md's rule for the ties that are left, where less is better: the sites from the last listed
// down, and then each stop and the arrival there, going back from the day's end.
fn tie_break(day: Day, route: model.Route) -> (List<Int>, List<(Int, Int)>) {
  timed = itinerary.schedule(day, route.order.map(id => itinerary.Stop { site: id }))
    else panic("it's feasible")
  stops = timed.visits.map(visit => (Int(visit.site), Int(visit.arrives)))
  (route.order.sorted().reversed(), stops.reversed())
}

fn expect_best(day: Day) {
  routes = model.feasible_routes(day)
  order = order_from_both(day)
  found = routes.first_where(route => route.order == order) else panic("{order} isn't feasible")
  expect routes.all(route => merit(route) <= merit(found))
  expect itinerary.schedule(day, itinerary.stops_at(order))?.returns == found.returns

  tied = routes.filter(route => merit(route) == merit(found))
  expect tied.all(route => tie_break(day, found) <= tie_break(day, route))
}

test "no order of a few sites is better" (seed: u64) {
  for site_count in 0..=8 { expect_best(random_day(seed, site_count)) }
}

test "the order of the sites settles a day with many ties" (seed: u64) {
  var day = random_day(seed, 5)
  for edit row in day.travel {
    for edit trip in row {
      trip = if trip < 40 { 10 } else { 20 }
    }
  }

  expect_best(day)

  // Any three of these fit, so whole sets tie as well.
  expect_best(Day { ..day_of(List.filled(5, site(1, 130))), travel: day.travel })
}

// Narrow windows leave few enough orders to try them all.
test "no order of twenty sites is better" {
  expect_best(random_day(u64(each(0..4)), 20, max_width: 60))
}

test "both searches choose the same order on an odd day" (seed: u64) {
  _ = order_from_both(random_day(seed, 12))
}

test "both searches choose the same order on an ordinary day" (seed: u64) {
  _ = order_from_both(ordinary_day(seed, 12))
}

test "no order is better on a small, extreme day" (seed: u64) {
  for site_count in 1..=6 { expect_best(extreme_day(seed, site_count)) }
}

test "both searches choose the same order on an extreme day" (seed: u64) {
  _ = order_from_both(extreme_day(seed, 8 + Int(seed % 7)))
}

// The budget is far above the program's, so that a day isn't excused just for being hard.
test "both searches choose the same order on a large, extreme day" (seed: u64) {
  set_time_limit(120s)
  day = extreme_day(seed, 15 + Int(seed % 6))
  order = pruned_order(day, Budget { steps_left: 20_000_000 }) catch _ { return }
  expect order == full_search.best_order(day)
}

// A search that always gave up would pass the test above.
test "few extreme days of twenty sites need the full search" {
  set_time_limit(120s)
  var given_up = 0
  for seed in 0..100 {
    day = extreme_day(u64(seed), 20)
    _ = pruned_order(day, budget_for(day)) catch _ {
      given_up += 1
      continue
    }
  }

  expect given_up <= 10
}

test "the full search takes over on a day where every order ties" {
  day = day_of(List.filled(12, site(1, 50)))
  expect pruned_order(day, budget_for(day)) fails _
  expect best_order(day) == order_from_both(day)
}

test "two small visits can beat the one with the highest priority" {
  expect order_from_both(day_of([site(5, 400), site(3, 200), site(3, 200)])).sorted() == [1, 2]
}

test "a detour can be the only way there, or back" {
  var day = day_of([site(0, 10), site(9, 10), site(0, 10)], trip: 9999)
  day.travel[office][2] = 5
  day.travel[2][1] = 5
  day.travel[1][0] = 5
  day.travel[0][office] = 5
  expect order_from_both(day) == [2, 1, 0]
}

test "a day can run from midnight to midnight, and no further" {
  var day = day_of([site(1, 0)], trip: 0)
  day.hours = Window { opens: 0, closes: minutes_per_day }
  day.travel[office][0] = 1440
  expect order_from_both(day) == [0]
  day.travel[office][0] = 1441
  expect order_from_both(day).is_empty()
}

test "the largest priorities and durations don't overflow" {
  most = u32.max_value()
  day = day_of([site(most, 200), site(most - 1, 200), site(most, most), site(most, 200)])
  expect order_from_both(day).sorted() == [0, 3]
}
