// Days for the tests of several modules.
import ./day { Day, Minutes, Site, Sites, Window, max_sites }

// A day from 08:00 to 16:00, on which every trip takes the same time.
pub fn day_of(take sites: Sites, trip: Minutes = 10) -> Day {
  Day {
    hours: Window { opens: 480, closes: 960 },
    sites,
    travel: [[trip; max_sites + 1]; max_sites + 1],
  }
}

pub fn site(priority: u32, duration: Minutes) -> Site { Site { name: "site", priority, duration } }
