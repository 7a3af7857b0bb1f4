import ./day { Window }
import ./itinerary
import ./model { Route }
import ./samples { day_of, random_day, site }

fn merit(route: Route) -> (Int, Int, Int, Int) {
  (route.mandatory_count, route.priority, route.order.size, -route.returns)
}

fn expect_best(day: Day) {
  routes = model.feasible_routes(day)
  order = best_order(day)
  found = routes.first_where(route => route.order == order) else panic("{order} isn't feasible")
  expect routes.all(route => merit(route) <= merit(found))
  expect itinerary.schedule(day, order)?.returns == found.returns
}

test "no order of a few sites is better" (seed: u64) {
  for site_count in 0..=8 { expect_best(random_day(seed, site_count)) }
}

// Narrow windows leave few enough orders to try them all.
test "no order of twenty sites is better" {
  expect_best(random_day(u64(each(0..4)), 20, max_width: 60))
}

test "two small visits can beat the one with the highest priority" {
  expect best_order(day_of([site(5, 400), site(3, 200), site(3, 200)])).sorted() == [1, 2]
}

test "a detour can be the only way there, or back" {
  var day = day_of([site(0, 10), site(9, 10), site(0, 10)], trip: 9999)
  day.travel[office][2] = 5
  day.travel[2][1] = 5
  day.travel[1][0] = 5
  day.travel[0][office] = 5
  expect best_order(day) == [2, 1, 0]
}

test "a day can run from midnight to midnight, and no further" {
  var day = day_of([site(1, 0)], trip: 0)
  day.hours = Window { opens: 0, closes: minutes_per_day }
  day.travel[office][0] = 1440
  expect best_order(day) == [0]
  day.travel[office][0] = 1441
  expect best_order(day).is_empty()
}

test "the largest priorities and durations don't overflow" {
  most = u32.max_value()
  day = day_of([site(most, 200), site(most - 1, 200), site(most, most), site(most, 200)])
  expect best_order(day).sorted() == [0, 3]
}
