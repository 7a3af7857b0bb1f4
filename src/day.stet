// What the inspector asks for: her hours and breaks, the sites and the travel times between them.

pub const max_sites = 20
pub const max_breaks = 3
pub const minutes_per_day = 24 * 60

// A position in a day's list of sites.
pub type SiteId = Int where 0 <= it < max_sites

// A site or the office.
pub type Place = Int where 0 <= it <= max_sites
pub const office = max_sites

// Minutes since midnight.
pub type TimeOfDay = Int where 0 <= it <= minutes_per_day
pub type Minutes = u32

// It includes both ends.
pub data Window { opens: TimeOfDay, closes: TimeOfDay } where opens <= closes

pub const all_day = Window { opens: 0, closes: minutes_per_day }

pub data Site {
  name: Text,
  priority: u32,
  duration: Minutes,
  window: Window = all_day,  // The visit has to start in this, and may finish after it.
  prerequisites: List<SiteId> = [],
  is_mandatory: Bool = false,
  is_skipped: Bool = false,  // It can't be visited, even if it's mandatory or a prerequisite.
}

pub type Sites = List<Site> where it.size <= max_sites

pub type BreakMinutes = Minutes where it >= 1

// A break as she asks for it. Like a visit, it has to start in its window, and may finish after it.
pub data WantedBreak { name: Text, duration: BreakMinutes, window: Window }

// They're taken in this order, so a count says which of them have been.
pub type Breaks = List<WantedBreak> where it.size <= max_breaks
pub type BreakCount = Int where 0 <= it <= max_breaks

// Indexed by the place that's left, and then by the one that's reached. A trip may take longer than
// its reverse, or than a detour.
pub type TravelTimes = [[Minutes; max_sites + 1]; max_sites + 1]

pub data Day { hours: Window, sites: Sites, travel: TravelTimes, breaks: Breaks = [] }
