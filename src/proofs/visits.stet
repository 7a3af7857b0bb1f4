// What `try_visits` works out in each lane, in plain arithmetic.
part of routes

spec fn start_of(limits: Limits, site: SiteId, arrival: Int) -> Int {
  min(max(packed16.time_in(arrival), limits.earliest[site]), too_long)
}

// A state's finishing time, above the stop that the arrival is from.
spec fn packed_finish(limits: Limits, site: SiteId, arrival: Int) -> Int {
  finishes = min(start_of(limits, site, arrival) + limits.durations[site], too_long)
  packed16.of(finishes, packed16.place_in(arrival))
}
