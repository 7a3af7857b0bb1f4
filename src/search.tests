import ./day { Site, Window, minutes_per_day, office }
import ./model
import ./samples {
  break_of, day_of, extreme_day, ordinary_day, random_day, site, unlimited, with_random_breaks,
  with_random_skips,
}

fn merit(route: model.Route) -> (Int, Int, Int, Int) {
  (route.mandatory_count, route.priority, route.order.size, -route.returns)
}

// The program chooses between the two searches, so each of them has to be right on any day.
fn order_from_both(day: Day) -> List<SiteId> {
  order = full_search.best_order(day)
  expect pruned_order(day, unlimited) == order
  order.map(stop => stop.site)
}

// NOTES.md's rule for the ties that are left, where less is better.
fn tie_break(route: model.Route) -> (List<Int>, List<(Int, Bool, Int, Int)>) {
  back = route.steps.find_last_where(step => step.activity is :drive) else panic("she gets back")
  steps = route.steps[..back + 1].map(
    step => (step.ends, step.activity is not :rest, step.place, step.taken)
  )
  (route.order.sorted().reversed(), steps.reversed())
}

// The search has to choose the model's best route, with the same times.
fn expect_best(day: Day) {
  routes = model.feasible_routes(day)
  most = routes.map(merit).max()
  chosen = routes.filter(route => merit(route) == most).min_by(tie_break)
    else panic("she can always stay at the office")
  best = model.leaving_in_time(day, chosen)

  // Only the full search takes a day with breaks.
  order = if day.breaks.is_empty() { stops_at(order_from_both(day)) } else { best_order(day) }
  found = itinerary.schedule(day, order) else panic("{order} isn't feasible")
  expect found.returns == best.returns
  expect found.visits.map(visit => (Int(visit.site), Int(visit.starts)))
    == best.steps_of(:visit).map(step => (step.place, step.starts))
  expect found.breaks.map(taken => Int(taken.starts))
    == best.steps_of(:rest).map(step => step.starts)
}

test "no order of a few sites is better" (seed: u64) {
  for site_count in 0..=8 { expect_best(random_day(seed, site_count)) }
}

test "the order of the sites settles a day with many ties" (seed: u64) {
  var day = random_day(seed, 5)
  for edit row in day.travel {
    for edit trip in row {
      trip = if trip < 40 { 10 } else { 20 }
    }
  }

  expect_best(day)

  // Any three of these fit, so whole sets tie as well.
  expect_best(Day { ..day_of(List.filled(5, site(1, 130))), travel: day.travel })
}

// Narrow windows leave few enough orders to try them all.
test "no order of twenty sites is better" {
  expect_best(random_day(u64(each(0..4)), 20, max_width: 60))
}

test "both searches choose the same order on an odd day" (seed: u64) {
  _ = order_from_both(random_day(seed, 12))
}

test "both searches choose the same order on an ordinary day" (seed: u64) {
  _ = order_from_both(ordinary_day(seed, 12))
}

test "no order is better on a small, extreme day" (seed: u64) {
  for site_count in 1..=6 { expect_best(extreme_day(seed, site_count)) }
}

test "both searches choose the same order on an extreme day" (seed: u64) {
  _ = order_from_both(extreme_day(seed, 8 + Int(seed % 7)))
}

// The budget is far above the program's, so that a day isn't excused just for being hard.
test "both searches choose the same order on a large, extreme day" (seed: u64) {
  set_time_limit(120s)
  day = extreme_day(seed, 15 + Int(seed % 6))
  order = pruned_order(day, Budget { steps_left: 20_000_000 }) catch _ { return }
  expect order == full_search.best_order(day)
}

// A search that always gave up would pass the test above.
test "few extreme days of twenty sites need the full search" {
  set_time_limit(120s)
  var given_up = 0
  for seed in 0..100 {
    day = extreme_day(u64(seed), 20)
    _ = pruned_order(day, budget_for(day)) catch _ {
      given_up += 1
      continue
    }
  }

  expect given_up <= 10
}

test "the full search takes over on a day where every order ties" {
  day = day_of(List.filled(12, site(1, 50)))
  expect pruned_order(day, budget_for(day)) fails _
  expect best_order(day) == stops_at(order_from_both(day))
}

test "two small visits can beat the one with the highest priority" {
  expect order_from_both(day_of([site(5, 400), site(3, 200), site(3, 200)])).sorted() == [1, 2]
}

test "a detour can be the only way there, or back" {
  var day = day_of([site(0, 10), site(9, 10), site(0, 10)], trip: 9999)
  day.travel[office][2] = 5
  day.travel[2][1] = 5
  day.travel[1][0] = 5
  day.travel[0][office] = 5
  expect order_from_both(day) == [2, 1, 0]
}

test "a day can run from midnight to midnight, and no further" {
  var day = day_of([site(1, 0)], trip: 0)
  day.hours = Window { opens: 0, closes: minutes_per_day }
  day.travel[office][0] = 1440
  expect order_from_both(day) == [0]
  day.travel[office][0] = 1441
  expect order_from_both(day).is_empty()
}

test "the largest priorities and durations don't overflow" {
  most = u32.max_value()
  day = day_of([site(most, 200), site(most - 1, 200), site(most, most), site(most, 200)])
  expect order_from_both(day).sorted() == [0, 3]
}

test "no order is better, wherever its breaks are" (seed: u64) {
  for site_count in 0..=6 {
    expect_best(with_random_breaks(random_day(seed, site_count), seed))
  }
}

test "no order is better on an open day with breaks" (seed: u64) {
  for day in [ordinary_day(seed, 4), extreme_day(seed, 4)] {
    expect_best(with_random_breaks(day, seed))
  }
}

test "a day with breaks and many ties is settled as NOTES.md says" (seed: u64) {
  var day = random_day(seed, 4)
  for edit row in day.travel {
    for edit trip in row {
      trip = if trip < 30 { 0 } else { 10 }
    }
  }

  expect_best(with_random_breaks(day, seed))
  expect_best(with_random_breaks(day_of(List.filled(4, site(1, 120))), seed))
}

// Keeping only the route that finishes first at site 0 would lose site 1.
test "a route that has had its break can beat one that finishes sooner" {
  last = Site { ..site(1, 300), window: Window { opens: 620, closes: 620 } }
  var day = day_of([Site { ..site(1, 100), window: Window { opens: 500, closes: 510 } }, last])
  day.breaks = [break_of(20, 480, 700)]
  expect best_order(day) == [Stop { site: 0, breaks_before: 1 }, Stop { site: 1, breaks_before: 1 }]
}

// This holds the full search's breaks to the other search, on days that are too large for the
// model.
test "breaks at the ends of the day only shorten it" (seed: u64) {
  day = ordinary_day(seed, 12)
  (opens, closes) = (day.hours.opens, day.hours.closes)
  longer = Day {
    ..day,
    hours: Window { opens: opens - 30, closes: closes + 45 },
    breaks: [break_of(10, 0, opens - 30), break_of(20, 0, opens - 20), break_of(45, closes, 1440)],
  }

  expect best_order(longer) == best_order(day).map(stop => Stop { ..stop, breaks_before: 2 })
}

test "no order of the sites that aren't skipped is better" (seed: u64) {
  expect_best(with_random_skips(random_day(seed, 8), seed))
  expect_best(with_random_skips(extreme_day(seed, 6), seed))
  expect_best(with_random_skips(day_of(List.filled(5, site(1, 130))), seed))
  expect_best(with_random_skips(with_random_breaks(random_day(seed, 5), seed), seed))
}

test "both searches choose the same order when sites are skipped" (seed: u64) {
  for day in [ordinary_day(seed, 12), extreme_day(seed, 12)] {
    _ = order_from_both(with_random_skips(day, seed))
  }
}

test "a skipped site can't be used as a detour" {
  var day = day_of([site(0, 0), site(9, 10)])
  day.travel[office][1] = 9999
  expect order_from_both(day) == [0, 1]
  day.sites[0].is_skipped = true
  expect order_from_both(day).is_empty()
}
