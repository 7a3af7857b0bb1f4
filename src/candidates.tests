import ./budget { OverBudget }
import ./model
import ./samples { day_of, random_day, set_of, site, unlimited }

fn bands_of(day: Day, take budget: Budget = unlimited) -> List<List<Candidate>> {
  var candidates = Candidates.new(day, Limits.new(day))
  var bands = List<List<Candidate>>()
  while not candidates.is_finished() {
    band = candidates.next_band(edit budget)
    if not band.is_empty() { bands.push(band) }
  }

  bands
}

test "every feasible set is listed once, below all of the earlier bands" (seed: u64) {
  day = random_day(seed, 7)
  var values = Map<SiteSet, Value>(), lowest = Int.max_value()
  for band in bands_of(day) {
    for candidate in band {
      expect candidate.value < lowest and not values.has(candidate.sites)
      values[candidate.sites] = candidate.value
    }

    lowest = band.map(candidate => candidate.value).min() else lowest
  }

  for route in model.feasible_routes(day) {
    if route.order.is_empty() { continue }
    expect values.get(set_of(route.order)) == route.order.sum(id => value_of(day.sites[id]))
  }
}

test "a set isn't listed if it's too long, or lacks a prerequisite" {
  day = day_of([site(9, 225), site(5, 226), Site { ..site(2, 225), prerequisites: [0] }])
  listed = bands_of(day).flat_map(band => band.map(candidate => candidate.sites))
  expect listed == [set_of([0, 2]), set_of([0]), set_of([1])]
}

test "each part of a value outweighs all of the parts below it" {
  expect value_of(site(1, 0)) > max_sites * value_of(site(0, 0))
  expect value_of(Site { ..site(0, 0), is_mandatory: true })
    > max_sites * value_of(site(u32.max_value(), 0))
}

test "listing stops when the budget runs out" {
  day = day_of(List.filled(max_sites, site(1, 30)))
  expect bands_of(day, Budget { steps_left: 1000 }) fails OverBudget {}
}
