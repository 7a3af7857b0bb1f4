# Notes

## Open questions
SPEC.md doesn't settle these. Each has the answer that the program gives today.
- **Does the day end at the last site, or back at the office?** Back at the office, where it began.
  To end at the last site, give 0 for each trip to the office.
- **Can a visit go ahead if one that must come first is postponed?** No, it's postponed too. So a
  mandatory visit needs its prerequisites that day, even those that aren't marked mandatory.
- **Should there be an itinerary when the mandatory visits can't all fit?** None is printed. The
  inspector is told the fewest that she'd have to give up, and she decides.
- **Does the dynamic program have to visit every subset?** No. Sets are tried in order of value, and
  bounds skip the states that can't be in the best itinerary. Each state that's made takes four
  bytes, but finding it again needs a mask for its set and an index of the newest layer as well.
- **Should a name with invisible or control characters be refused?** It's accepted. A control
  character prints as U+FFFD, and a mark of text direction is left out. So two names can print alike,
  and one that has nothing but such marks prints as a blank.
- **Should a refusal say why a mandatory visit doesn't fit?** It only names the visit, even when the
  cause is a window outside the day, or a prerequisite that can't be made.

## Rules that always hold
1. Every visit starts within its window, and I have the time to get there and to do it.
2. I visit no site twice, and none before the visits that must come first.
3. I'm back at the office by the end of the day.
4. No itinerary that keeps these rules has a higher total priority than mine.
5. My itinerary has every mandatory visit. I'm told that they can't all fit only when that's so.
6. Every site that I asked for is either in the itinerary or listed as postponed.
7. Twenty sites take seconds at most, and four bytes for each state.
8. Skipping states changes nothing that's printed, even among ties.

## Other rules
- Among itineraries of equal priority, the one with the most visits wins, and then the one that gets
  back first. So a site with priority 0 is visited if it costs no other its place.
- A tie that's left goes by the order of the `site` lines. Of two sets of sites, the one without the
  last site in which they differ wins. Then, going back from the day's end, each stop is reached from
  the first-listed site that gets there soonest.
- Among equally few mandatory visits to give up, it names those that leave the best day.
- A visit has to start within its window, but may finish after it.
- Times are whole minutes from 00:00 to 24:00, so a day can't run past midnight.
- Priorities, durations and travel times are whole numbers from 0 to 4,294,967,295.
- Travel times are used as given. She doesn't pass through a site without visiting it, even if that
  would be quicker. The time from a place to itself has to be 0, if it's given.
- Sites whose prerequisites form a cycle aren't an error. They can't be visited, so they're
  postponed, or reported as not fitting if they're mandatory.
- Names are case-sensitive, and no site can be called `office`.
- A line ends at LF, CR LF, CR or any of Unicode's other line ends: VT, FF, NEL, LS and PS.
- A comment runs from a word that begins with `#` to the end of its line, so `unit#4` is a name.
