import ./day { Minutes, Site }
import ./model
import ./samples { break_of, day_of, random_day, site, with_random_breaks, with_random_skips }

fn mandatory(duration: Minutes) -> Site { Site { ..site(1, duration), is_mandatory: true } }

fn expect_best(day: Day) {
  routes = model.feasible_routes(day)
  mandatory_count = day.sites.count(each_site => each_site.is_mandatory)
  complete = routes.filter(route => route.mandatory_count == mandatory_count)
  match plan_day(day) {
    :planned(found, postponed) => {
      order = found.visits.map(visit => Int(visit.site))
      priority = order.sum(id => Int(day.sites[id].priority))
      expect complete.any(route => route.order == order)
      expect complete.all(route => route.priority <= priority)
      expect order.size + postponed.size == day.sites.size
    }
    :overbooked(left_out, fits_without_breaks) => {
      expect complete.is_empty()
      expect routes.map(route => mandatory_count - route.mandatory_count).min() == left_out.size

      unbroken = model.feasible_routes(Day { ..day, breaks: [] })
      expect fits_without_breaks == unbroken.any(route => route.mandatory_count == mandatory_count)
    }
  }
}

test "the plan is the best with every mandatory visit, or there's no such itinerary" (seed: u64) {
  for site_count in 0..=7 { expect_best(random_day(seed, site_count)) }
  for site_count in 0..=5 {
    expect_best(with_random_breaks(random_day(seed, site_count), seed))
  }
}

test "a break isn't given up for a mandatory visit" {
  var day = Day { ..day_of([mandatory(460)]), breaks: [break_of(1, 0, 1440)] }
  expect plan_day(day) == :overbooked([0], true)
  day.sites[0].duration = 461
  expect plan_day(day) == :overbooked([0], false)
}

test "a mandatory visit comes before any priority" {
  expect plan_day(day_of([site(u32.max_value(), 400), mandatory(400)])) is :planned(_, [0])
}

test "a mandatory visit brings its prerequisite along" {
  day = day_of([site(9, 200), site(0, 200), Site { ..mandatory(200), prerequisites: [1] }])
  expect plan_day(day) is :planned(_, [0])
}

test "mandatory visits that can't all fit are reported, with the fewest to give up" {
  expect plan_day(day_of([mandatory(200), mandatory(400), mandatory(200)]))
    == :overbooked([1], false)
}

test "sites that wait for each other are never visited" {
  first = Site { ..site(1, 10), prerequisites: [1] }
  second = Site { ..site(1, 10), prerequisites: [0] }
  expect plan_day(day_of([first, second])) is :planned(_, [0, 1])
  expect plan_day(day_of([first, Site { ..second, is_mandatory: true }])) == :overbooked([1], false)
}

test "with sites skipped, the plan is the best that's left, or there's none" (seed: u64) {
  for site_count in 0..=7 {
    expect_best(with_random_skips(random_day(seed, site_count), seed))
  }

  expect_best(with_random_skips(with_random_breaks(random_day(seed, 5), seed), seed))
}

test "a skipped site postpones all that has to follow it" {
  day = day_of([
    Site { ..site(1, 10), is_skipped: true },
    Site { ..site(1, 10), prerequisites: [0] },
    Site { ..site(1, 10), prerequisites: [1] },
    site(1, 10),
  ])
  expect plan_day(day) is :planned(_, [0, 1, 2])
}

test "a skip that costs a mandatory visit is refused, and the breaks aren't blamed" {
  var day = day_of([site(1, 10), Site { ..mandatory(10), prerequisites: [0] }, mandatory(10)])
  day.breaks = [break_of(30, 0, 1440)]
  day.sites[each(0, 1)].is_skipped = true
  expect plan_day(day) == :overbooked([1], false)
}
