import ./day { Site, Window }
import ./itinerary
import ./model
import ./samples { day_of, random_day, set_of, site }

test "every feasible itinerary is within the limits" (seed: u64) {
  day = random_day(seed, 6)
  limits = Limits.new(day)
  for route in model.feasible_routes(day) {
    visits = itinerary.schedule(day, route.order.map(id => itinerary.Stop { site: id }))?.visits
      else panic("feasible")
    sites = set_of(route.order)
    expect sites & ~limits.possible == 0
    for i, visit in visits {
      id = visit.site
      expect limits.earliest[id] <= visit.starts <= limits.latest[id]
      expect limits.prerequisites[id] & ~set_of(route.order[..i]) == 0
      expect limits.conflicts(id) & sites == 0
      expect visits[i..].all(later => visit.starts < limits.cutoffs[later.site][id])
      if i == 0 {
        expect limits.first_leg(id) <= visit.starts - day.hours.opens
      }

      if visits.get(i + 1) is some(next) {
        expect limits.leg(id, next.site) <= next.starts - visit.finishes
      } else {
        expect limits.last_leg(id, route.returns) <= route.returns - visit.finishes
      }
    }
  }
}

fn between(opens: TimeOfDay, closes: TimeOfDay) -> Site {
  Site { ..site(1, 30), window: Window { opens, closes } }
}

test "a site is ruled out if its prerequisite ends too late, or waits for it" {
  day = day_of([
    Site { ..between(500, 640), prerequisites: [2] },
    Site { ..between(500, 639), prerequisites: [2] },
    between(600, 700),
    Site { ..site(1, 30), prerequisites: [3] },
  ])
  expect Limits.new(day).possible == set_of([0, 2])
}

test "two sites conflict if neither can come first" {
  day = day_of([between(600, 600), between(639, 639), between(640, 640)])
  expect Limits.new(day).conflicts(0) == only(1)
}
