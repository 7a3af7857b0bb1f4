import ./day { Site, Window }
import ./model
import ./samples { break_of, day_of, ordinary_day, random_day, site, with_random_breaks }

test "she travels, waits for a window to open, and goes back to the office" {
  var day =
    day_of([site(1, 30), Site { ..site(1, 45), window: Window { opens: 600, closes: 610 } }])
  day.travel[0][1] = 25
  day.travel[1][office] = 5
  expect schedule(day, stops_at([0, 1])) == Itinerary {
    visits: [
      Visit { site: 0, leaves: 480, arrives: 490, starts: 490, finishes: 520 },
      Visit { site: 1, leaves: 520, arrives: 545, starts: 600, finishes: 645 },
    ],
    returns: 650,
  }
}

test "with no visits she stays at the office" {
  expect schedule(day_of([]), stops_at([])) == Itinerary { visits: [], returns: 480 }
}

test "a visit may start in its window's last minute, and no later" {
  early = Site { ..site(1, 30), window: Window { opens: 0, closes: 490 } }
  expect schedule(day_of([early], trip: 10), stops_at([0])) is not none
  expect schedule(day_of([early], trip: 11), stops_at([0])) is none
}

test "she may get back in the day's last minute, and no later" {
  expect schedule(day_of([site(1, 460)]), stops_at([0]))?.returns == 960
  expect schedule(day_of([site(1, 461)]), stops_at([0])) is none
  expect schedule(day_of([site(1, u32.max_value())]), stops_at([0])) is none
}

test "a visit needs its prerequisites before it" {
  day = day_of([site(1, 30), Site { ..site(1, 30), prerequisites: [0] }])
  expect schedule(day, stops_at([0, 1])) is not none
  expect schedule(day, stops_at([1, 0])) is none
  expect schedule(day, stops_at([1])) is none
}

test "a site that's repeated or unknown is refused" {
  expect schedule(day_of([site(1, 30)]), stops_at([0, 0])) is none
  expect schedule(day_of([site(1, 30)]), stops_at([1])) is none
}

test "a site that's skipped is refused" {
  expect schedule(day_of([Site { ..site(1, 30), is_skipped: true }]), stops_at([0])) is none
}

test "breaks are taken before leaving, in a wait and after returning" {
  var day = day_of([Site { ..site(1, 30), window: Window { opens: 600, closes: 600 } }])
  day.breaks = [break_of(20, 480, 480), break_of(30, 540, 600), break_of(45, 0, 900)]
  expect schedule(day, [Stop { site: 0, breaks_before: 2 }]) == Itinerary {
    visits: [Visit { site: 0, leaves: 590, arrives: 600, starts: 600, finishes: 630 }],
    returns: 640,
    breaks: [
      TakenBreak { starts: 480, finishes: 500, spot: :before_leaving(office) },
      TakenBreak { starts: 540, finishes: 570, spot: :before_leaving(office) },
      TakenBreak { starts: 640, finishes: 685, spot: :on_reaching(office) },
    ],
  }
}

test "a break can't make a visit late, or a visit a break" {
  var day = day_of([Site { ..site(1, 30), window: Window { opens: 0, closes: 519 } }])
  day.breaks = [break_of(30, 0, 519)]
  expect schedule(day, [Stop { site: 0, breaks_before: each(0, 1) }]) is none
}

test "a break after her return still has to end in time" {
  var day = day_of([site(1, 430)])
  day.breaks = [break_of(30, 0, 1440)]
  expect schedule(day, stops_at([0]))?.returns == 930
  day.breaks[0].duration = 31
  expect schedule(day, stops_at([0])) is none
}

test "a break that's unknown or undone is refused" {
  day = Day { ..day_of([site(1, 30), site(1, 30)]), breaks: [break_of(30, 0, 1440)] }
  expect schedule(day, [Stop { site: 0, breaks_before: 2 }]) is none
  expect schedule(day, [Stop { site: 0, breaks_before: 1 }, Stop { site: 1 }]) is none
}

fn order_of(route: model.Route) -> List<Stop> {
  route.steps_of(:visit).map(step => Stop { site: step.place, breaks_before: step.taken })
}

test "she leaves just in time, and from then on keeps an order by driving first" (seed: u64) {
  for drawn in [random_day(seed, 4), ordinary_day(seed, 3)] {
    day = with_random_breaks(drawn, seed)
    for order, routes in model.feasible_routes(day).group_by(order_of) {
      soonest = routes.min_by(route => route.steps_of(:drive).map(step => step.taken))
        else panic("a group has a route")
      expected = model.leaving_in_time(day, soonest)
      found = schedule(day, order) else panic("{order} is feasible")
      arrivals = found.visits.map(visit => Int(visit.arrives)) + [found.returns]
      expect arrivals == expected.steps_of(:drive).map(step => step.ends)
      expect found.visits.map(visit => Int(visit.starts))
        == expected.steps_of(:visit).map(step => step.starts)
      expect found.breaks.map(taken => (Int(taken.starts), Int(taken.finishes)))
        == expected.steps_of(:rest).map(step => (step.starts, step.ends))
    }
  }
}
