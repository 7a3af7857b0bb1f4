// Days for the tests of several modules.
import random
import ./budget { Budget }
import ./day {
  WantedBreak, BreakMinutes, Day, Minutes, Site, Sites, TimeOfDay, Window, all_day, max_sites,
  minutes_per_day,
}
import ./sets { SiteSet }

// A day from 08:00 to 16:00, on which every trip takes the same time.
pub fn day_of(take sites: Sites, trip: Minutes = 10) -> Day {
  Day {
    hours: Window { opens: 480, closes: 960 },
    sites,
    travel: [[trip; max_sites + 1]; max_sites + 1],
  }
}

pub fn site(priority: u32, duration: Minutes) -> Site { Site { name: "site", priority, duration } }

pub fn break_of(duration: BreakMinutes, opens: TimeOfDay, closes: TimeOfDay) -> WantedBreak {
  WantedBreak { name: "break", duration, window: Window { opens, closes } }
}

pub const unlimited = Budget { steps_left: Int.max_value() }

pub fn set_of(sites: [Int]) -> SiteSet { sites.sum(id => 1 << id) }

// Times are multiples of `step`, so a large one makes many ties and exact fits. Trips differ by
// direction, and some are impossible. Windows may lie outside the hours, and prerequisites may form
// a cycle. No window is wider than `max_width`.
pub fn random_day(seed: u64, site_count: Int, max_width: Int = 480) -> Day {
  var rng = random.new(seed)
  step = [1, 10, 30][rng.below(3)]
  var day = day_of([])
  day.hours.closes = 480 + multiple(edit rng, step, 600)
  for id in 0..site_count {
    opens = 360 + multiple(edit rng, step, 600)
    day.sites.push(Site {
      name: "site{id}",
      priority: u32(rng.below(6)),
      duration: u32(multiple(edit rng, step, 60)),
      window: Window { opens, closes: opens + multiple(edit rng, step, max_width) },
      prerequisites: List.filled_by([0, 0, 0, 0, 1, 2][rng.below(6)], _ => rng.below(site_count)),
      is_mandatory: rng.chance(0.2),
    })
  }

  for edit row in day.travel {
    for edit trip in row {
      trip = if rng.chance(0.1) { u32.max_value() } else { u32(multiple(edit rng, step, 60)) }
    }
  }

  day
}

// The sites are points on a map, and from about half to all of them fit. Few priorities and a small
// map make for many close calls.
pub fn ordinary_day(seed: u64, site_count: Int) -> Day {
  var rng = random.new(seed), day = day_of([])
  span = site_count * rng.between(15, 40)
  day.hours.closes = 480 + span
  for id in 0..site_count {
    opens = 480 + rng.below(span * 3 / 4)
    day.sites.push(Site {
      name: "site{id}",
      priority: u32(rng.between(1, 4)),
      duration: u32(rng.between(10, 30)),
      window: if rng.chance(0.3) { Window { opens, closes: opens + span / 3 } } else { all_day },
      prerequisites: if id > 0 and rng.chance(0.1) { [rng.below(id)] } else { [] },
      is_mandatory: rng.chance(0.1),
    })
  }

  points = List.filled_by(max_sites + 1, _ => (rng.below(15), rng.below(15)))
  for from, (x, y) in points {
    for to, (u, v) in points {
      day.travel[from][to] = u32((x - u).abs() + (y - v).abs() + rng.between(3, 5))
    }
  }

  day
}

// An open day, on which many orders are feasible. Its priorities, trips, mandatory visits and
// prerequisites each follow a pattern that's chosen separately, so that the extremes meet.
pub fn extreme_day(seed: u64, site_count: Int) -> Day {
  var rng = random.new(seed), day = day_of([])

  // At the largest scale, the day runs from midnight to midnight.
  scale = [1, 1, 2, 5][rng.below(4)]
  span = min(scale * site_count * rng.between(10, 40), minutes_per_day)
  opens = rng.between(0, minutes_per_day - span)
  day.hours = Window { opens, closes: opens + span }

  priorities = Priorities.all[rng.below(Priorities.all.size)]
  window_share = [0.0, 0.0, 0.2, 0.6][rng.below(4)]
  mandatory_share = [0.0, 0.15, 0.6, 1.0][rng.below(4)]
  for id in 0..site_count {
    duration = if rng.chance(0.1) { 0 } else { scale * rng.between(1, 30) }
    from = opens + rng.between(0, span / 2)
    window = Window { opens: from, closes: from + rng.between(0, span / 2) }
    day.sites.push(Site {
      name: "site{id}",
      priority: priority(edit rng, priorities, duration),
      duration: u32(duration),
      window: if rng.chance(window_share) { window } else { all_day },
      is_mandatory: rng.chance(mandatory_share),
    })
  }

  add_chains(edit rng, edit day)
  set_trips(edit rng, edit day, scale)
  day
}

type Priorities = small | any_size | nearly_largest | far_apart | by_duration

fn priority(edit rng: random.Rng, priorities: Priorities, duration: Int) -> u32 {
  u32(match priorities {
    :small => rng.below(10)
    :any_size => rng.below(1 << 32)
    :nearly_largest => (1 << 32) - 1 - rng.below(4)
    :far_apart => (1 << rng.between(0, 32)) - 1
    :by_duration => duration * 1_000_000 + rng.below(3)
  })
}

// The chains run through the sites in a random order, and some of them branch or join.
fn add_chains(edit rng: random.Rng, edit day: Day) {
  share = [0.0, 0.15, 0.5, 0.9][rng.below(4)]
  var order = List.filled_by(day.sites.size, id => id)
  rng.shuffle(edit order)
  for at in 1..order.size {
    edit prerequisites = day.sites[order[at]].prerequisites
    if rng.chance(share) { prerequisites.push(order[at - 1]) }
    if rng.chance(share / 4.0) { prerequisites.push_unique(order[rng.below(at)]) }
  }
}

// These are on either side of a day, and of what fits in a packed time or in a u16.
const long_trips: List<Minutes> = [700, 1440, 1441, 2047, 2048, 9999, 65_536, u32.max_value()]

type Terrain = map | clusters | uneven

fn set_trips(edit rng: random.Rng, edit day: Day, scale: Int) {
  terrain = Terrain.all[rng.below(Terrain.all.size)]
  long_share = [0.0, 0.05, 0.3, 0.7][rng.below(4)]
  points = List.filled_by(max_sites + 1, _ => (rng.below(20), rng.below(20)))
  for from, (x, y) in points {
    for to, (u, v) in points {
      minutes = match terrain {
        :map => scale * ((x - u).abs() + (y - v).abs()) + rng.below(3)
        :clusters => scale * (rng.below(8) + if x % 3 == u % 3 { 0 } else { 40 })
        :uneven => rng.below(scale * 40)
      }

      day.travel[from][to] = if rng.chance(long_share) {
        long_trips[rng.below(long_trips.size)]
      } else {
        u32(minutes)
      }
    }
  }
}

// Adds up to three breaks that would fit if she made no visits. Their windows may overlap, be one
// instant or lie partly outside her hours, and some are at the very start or end of the day.
pub fn with_random_breaks(take day: Day, seed: u64) -> Day {
  var rng = random.new(~seed), free: Int = day.hours.opens
  step = [1, 10, 30][rng.below(3)]
  for id in 0..[1, 2, 3, 3][rng.below(4)] {
    room = day.hours.closes - free
    if room == 0 { break }
    duration = min(step + multiple(edit rng, step, 30), room)
    spare = room - duration
    starts = free + if rng.chance(0.1) { spare } else { multiple(edit rng, step, spare / 2) }
    width = [0, 30, 90, minutes_per_day][rng.below(4)]
    opens = max(starts - multiple(edit rng, step, width), 0)
    closes = min(starts + multiple(edit rng, step, width), minutes_per_day)
    day.breaks.push(WantedBreak { ..break_of(u32(duration), opens, closes), name: "break{id}" })
    free = max(free, opens) + duration
  }

  day
}

// Any site may be skipped, including one that's mandatory or a prerequisite.
pub fn with_random_skips(take day: Day, seed: u64) -> Day {
  var rng = random.new(seed +% 1)
  share = [0.1, 0.25, 0.7][rng.below(3)]
  for edit each_site in day.sites { each_site.is_skipped = rng.chance(share) }
  day
}

fn multiple(edit rng: random.Rng, step: Int, limit: Int) -> Int {
  step * rng.between(0, limit / step)
}
