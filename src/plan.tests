import ./day { Minutes, Site }
import ./model
import ./samples { day_of, random_day, site }

fn mandatory(duration: Minutes) -> Site { Site { ..site(1, duration), is_mandatory: true } }

test "the plan is the best with every mandatory visit, or there's no such itinerary" (seed: u64) {
  for site_count in 0..=7 {
    day = random_day(seed, site_count)
    routes = model.feasible_routes(day)
    mandatory_count = day.sites.count(each_site => each_site.is_mandatory)
    complete = routes.filter(route => route.mandatory_count == mandatory_count)
    match plan_day(day) {
      :planned(found, postponed) => {
        order = found.visits.map(visit => Int(visit.site))
        priority = order.sum(id => Int(day.sites[id].priority))
        expect complete.any(route => route.order == order)
        expect complete.all(route => route.priority <= priority)
        expect order.size + postponed.size == site_count
      }
      :overbooked(left_out) => {
        expect complete.is_empty()
        expect routes.map(route => mandatory_count - route.mandatory_count).min() == left_out.size
      }
    }
  }
}

test "a mandatory visit comes before any priority" {
  expect plan_day(day_of([site(u32.max_value(), 400), mandatory(400)])) is :planned(_, [0])
}

test "a mandatory visit brings its prerequisite along" {
  day = day_of([site(9, 200), site(0, 200), Site { ..mandatory(200), prerequisites: [1] }])
  expect plan_day(day) is :planned(_, [0])
}

test "mandatory visits that can't all fit are reported, with the fewest to give up" {
  expect plan_day(day_of([mandatory(200), mandatory(400), mandatory(200)])) == :overbooked([1])
}

test "sites that wait for each other are never visited" {
  first = Site { ..site(1, 10), prerequisites: [1] }
  second = Site { ..site(1, 10), prerequisites: [0] }
  expect plan_day(day_of([first, second])) is :planned(_, [0, 1])
  expect plan_day(day_of([first, Site { ..second, is_mandatory: true }])) == :overbooked([1])
}
