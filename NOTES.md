# Notes

## Rules that always hold
1. Every visit starts within its window, and she has the time to get there and to do it. She's back
   at the office by the end of the day.
2. She visits no site twice, none before the visits that must come first, and none that she skipped.
3. She gets every break, whole, in order and starting within its window, and never while she's
   driving or inspecting. Each is over by the end of the day, and none is given up for a visit.
4. Her itinerary has every mandatory visit. She's told that they can't all fit only when that's so.
5. No itinerary that keeps the rules above has a higher total priority than hers.
6. Every site that she asked for is either in the itinerary or listed as postponed.
7. She only ever waits for a window to open, a visit's or a break's, and never as she reaches her
   first site.
8. A remark is always true, and is never missing where README.md's rules call for one.
9. The two searches give the same answer, even among ties.
10. Twenty sites with three breaks take seconds at most, and four bytes for each state.

## Other rules
- Of equally good itineraries, the order of the `site` lines chooses one. Of two sets of sites, the one
  without the last site in which they differ wins. Then the choice goes back from her return a step at
  a time, where a step is a drive, a visit or a break:
  - Each step follows the one that leaves her free for it soonest.
  - If a break does that as soon as a drive or a visit does, the break is chosen. Of two drives, the
    one from the first-listed site is.
  - Of two equal returns from the same site, the one that leaves more breaks for the office wins. So a
    tie puts a break later, and not sooner.
  - The first trip counts as if she drove first, though she really leaves just in time.
- Among equally few mandatory visits to give up, a refusal names those that leave the best day.
- Sites whose prerequisites form a cycle aren't an error. They can't be visited, so they're
  postponed, or reported as not fitting if they're mandatory.
- Times are whole minutes from 00:00 to 24:00, so a day can't run past midnight.
- Priorities, durations and travel times are whole numbers from 0 to 4,294,967,295.
- The time from a place to itself has to be 0, if it's given.
- Names are case-sensitive, and no site can be called `office`. If a break and a site share a name,
  the mistake is on the break's line, whichever comes first.
- A mistake in the file is reported before a wrong name after `--skip`. Of several wrong names, only
  the first is reported.
- A name may have invisible or control characters. A control character prints as U+FFFD, and a mark
  of text direction is left out, so two names can print alike.
- A window of 00:00-24:00 prints as `any`, for a break as for a site.
- A line ends at LF, CR LF, CR or any of Unicode's other line ends: VT, FF, NEL, LS and PS.
- A comment runs from a word that begins with `#` to the end of its line, so `unit#4` is a name.
- To end the day at the last site and not at the office, give 0 for each trip to the office.
