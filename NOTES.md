# Notes

## Open questions
None.

## Rules that always hold
1. Every visit starts within its window, and I have the time to get there and to do it.
2. I visit no site twice, and none before the visits that must come first.
3. I'm back at the office by the end of the day.
4. No itinerary that keeps these rules has a higher total priority than mine.
5. My itinerary has every mandatory visit. I'm told that they can't all fit only when that's so.
6. Every site that I asked for is either in the itinerary or listed as postponed.
7. Twenty sites with three breaks take seconds at most, and four bytes for each state. A day without
   breaks pays nothing for them, in time or in memory.
8. Skipping states changes nothing that's printed, even among ties.
9. I get every break, whole, in order and starting within its window, and never while I'm driving or
   inspecting. Each is over by the end of the day, and none is given up for a visit.
10. I only ever wait for a window to open, a visit's or a break's.
11. I'm never sent to a site that I skipped.
12. Skipping a site never costs me more than it has to: I get the best day that's left.
13. A day without `--skip` pays nothing for it, in time or in memory.
14. A remark is always true, and is never missing where README.md's rules call for one.
15. When I reach my first site, a visit or a break starts at once.
16. Leaving just in time moves no visit, no later trip or break, and not my return.

## Other rules
- The day ends at the office, where it began. She's back when she reaches it, even if a break
  follows. To end at the last site, give 0 for each trip to the office.
- A postponed prerequisite postpones what follows it. So a mandatory visit needs its prerequisites
  that day, even those that aren't marked mandatory. That goes for a skipped prerequisite too.
- A mistake in the file is reported before a wrong name after `--skip`. Of several wrong names, only
  the first is reported.
- An overbooked day has no itinerary. The refusal names the fewest visits to give up.
- The search may skip states, and keep masks and an index beside their four bytes.
- Among itineraries of equal priority, the one with the most visits wins, and then the one that gets
  back first. So a site with priority 0 is visited if it costs no other its place.
- A tie that's left goes by the order of the `site` lines. Of two sets of sites, the one without the
  last site in which they differ wins. Then, going back from the day's end, each stop is reached from
  the first-listed site that gets there soonest.
- With breaks, that goes back from her return a step at a time, where a step is a drive, a visit or a
  break. Each follows the step that leaves her free for it soonest. If a break does that as soon as a
  drive or a visit does, the break is chosen. Of two equal returns from the same site, the one that
  leaves more breaks for the office wins. So a tie puts a break later, and not sooner.
- Ties are settled as if she drove first to her first site too. That trip is timed afterwards.
- Among equally few mandatory visits to give up, it names those that leave the best day.
- A visit or a break has to start within its window, but may finish after it.
- Times are whole minutes from 00:00 to 24:00, so a day can't run past midnight.
- Priorities, durations and travel times are whole numbers from 0 to 4,294,967,295.
- The time from a place to itself has to be 0, if it's given.
- Sites whose prerequisites form a cycle aren't an error. They can't be visited, so they're
  postponed, or reported as not fitting if they're mandatory.
- Names are case-sensitive, and no site can be called `office`. If a break and a site share a name,
  the mistake is on the break's line, whichever comes first.
- A name may have invisible or control characters. A control character prints as U+FFFD, and a mark
  of text direction is left out, so two names can print alike.
- A window of 00:00-24:00 prints as `any`, for a break as for a site.
- A line ends at LF, CR LF, CR or any of Unicode's other line ends: VT, FF, NEL, LS and PS.
- A comment runs from a word that begins with `#` to the end of its line, so `unit#4` is a name.
