// Days for the tests of several modules.
import random
import ./budget { Budget }
import ./day { Day, Minutes, Site, Sites, Window, all_day, max_sites }
import ./states { SiteSet }

// A day from 08:00 to 16:00, on which every trip takes the same time.
pub fn day_of(take sites: Sites, trip: Minutes = 10) -> Day {
  Day {
    hours: Window { opens: 480, closes: 960 },
    sites,
    travel: [[trip; max_sites + 1]; max_sites + 1],
  }
}

pub fn site(priority: u32, duration: Minutes) -> Site { Site { name: "site", priority, duration } }

pub const unlimited = Budget { steps_left: Int.max_value() }

pub fn set_of(sites: [Int]) -> SiteSet { sites.sum(id => 1 << id) }

// Times are multiples of `step`, so a large one makes many ties and exact fits. Trips differ by
// direction, and some are impossible. Windows may lie outside the hours, and prerequisites may form
// a cycle. No window is wider than `max_width`.
pub fn random_day(seed: u64, site_count: Int, max_width: Int = 480) -> Day {
  var rng = random.new(seed)
  step = [1, 10, 30][rng.below(3)]
  var day = day_of([])
  day.hours.closes = 480 + multiple(edit rng, step, 600)
  for id in 0..site_count {
    opens = 360 + multiple(edit rng, step, 600)
    day.sites.push(Site {
      name: "site{id}",
      priority: u32(rng.below(6)),
      duration: u32(multiple(edit rng, step, 60)),
      window: Window { opens, closes: opens + multiple(edit rng, step, max_width) },
      prerequisites: List.filled_by([0, 0, 0, 0, 1, 2][rng.below(6)], _ => rng.below(site_count)),
      is_mandatory: rng.chance(0.2),
    })
  }

  for edit row in day.travel {
    for edit trip in row {
      trip = if rng.chance(0.1) { u32.max_value() } else { u32(multiple(edit rng, step, 60)) }
    }
  }

  day
}

// The sites are points on a map, and from about half to all of them fit. Few priorities and a small
// map make for many close calls.
pub fn ordinary_day(seed: u64, site_count: Int) -> Day {
  var rng = random.new(seed), day = day_of([])
  span = site_count * rng.between(15, 40)
  day.hours.closes = 480 + span
  for id in 0..site_count {
    opens = 480 + rng.below(span * 3 / 4)
    day.sites.push(Site {
      name: "site{id}",
      priority: u32(rng.between(1, 4)),
      duration: u32(rng.between(10, 30)),
      window: if rng.chance(0.3) { Window { opens, closes: opens + span / 3 } } else { all_day },
      prerequisites: if id > 0 and rng.chance(0.1) { [rng.below(id)] } else { [] },
      is_mandatory: rng.chance(0.1),
    })
  }

  points = List.filled_by(max_sites + 1, _ => (rng.below(15), rng.below(15)))
  for from, (x, y) in points {
    for to, (u, v) in points {
      day.travel[from][to] = u32((x - u).abs() + (y - v).abs() + rng.between(3, 5))
    }
  }

  day
}

fn multiple(edit rng: random.Rng, step: Int, limit: Int) -> Int {
  step * rng.between(0, limit / step)
}
