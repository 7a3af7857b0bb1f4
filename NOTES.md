# Notes

## Open questions
SPEC.md doesn't settle these. Each has the answer that the program gives today.
- **Does the day end at the last site, or back at the office?** Back at the office, where it began.
  To end at the last site, give 0 for each trip to the office.
- **Can a visit go ahead if one that must come first is postponed?** No, it's postponed too. So a
  mandatory visit needs its prerequisites that day, even those that aren't marked mandatory.
- **Should there be an itinerary when the mandatory visits can't all fit?** None is printed. The
  inspector is told the fewest that she'd have to give up, and she decides.

## Rules that always hold
1. Every visit starts within its window, and I have the time to get there and to do it.
2. I visit no site twice, and none before the visits that must come first.
3. I'm back at the office by the end of the day.
4. No itinerary that keeps these rules has a higher total priority than mine.
5. My itinerary has every mandatory visit. I'm told that they can't all fit only when that's so.
6. Every site that I asked for is either in the itinerary or listed as postponed.
7. Twenty sites take seconds at most, and four bytes for each state.
