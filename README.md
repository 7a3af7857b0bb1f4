# best-day
Chooses and orders an inspector's site visits for one day, around her breaks, for the highest total
priority, and lists those that have to be postponed. An ordinary day of twenty sites and no breaks
takes about a millisecond and 1 to 3 MB. The hardest, such as one on which every order ties, take
about a tenth of a second and 42 MB. With breaks, twenty sites take 42 MB and as much again for each
break, so up to 170 MB, and up to about a second.

    $ stet build
    $ tmp/main examples/tuesday.txt
    Visits 4 of 6 sites, for a priority of 24 out of 34.

    Leave the office at 08:00.
      arrive  start  finish  site    priority  window
      08:15   08:15  09:15   school         8  08:00-09:00  mandatory
      09:30   09:30  10:00   sewer          2  any
      10:05   10:05  10:50   duplex         9  any
      11:05   11:05  11:35   bakery         5  10:30-11:30
    Back at the office at 11:45.

    Postponed:
      hotel      priority 7
      hotel-spa  priority 3  has to follow hotel

With no file, or `-`, it reads standard input. It exits with 0 if it prints an itinerary, 1 if the
mandatory visits can't all fit, 2 for bad input and 3 if the output couldn't be written.

## Skipping a site
If a site isn't ready, name it with `--skip NAME`, before or after the file. Repeat that for several.
The day is planned afresh without them, and the first line's totals still count every site.

    $ tmp/main examples/tuesday.txt --skip duplex
    Visits 3 of 6 sites, for a priority of 18 out of 34.
    ...
    Postponed:
      bakery  priority 5
      sewer   priority 2
      duplex  priority 9  skipped

- NAME has to be a site in the file, spelled exactly. Anything else is bad input. A skipped site is
  still one of the twenty, and still needs its travel times.
- If NAME differs from a site's name only by invisible characters (Unicode's default ignorable ones),
  the message spells out both, as in `deli<U+200E>`. Of several such sites, it gives the first. So
  does the message for an unknown site after `after`, `to` or `from` in the file.
- A site that has to follow a skipped one is postponed too.
- Skipping doesn't excuse a mandatory visit. If one is skipped, or has to follow a site that is, the
  mandatory visits can't all fit, and the refusal names it and the skip. To plan the rest of the
  day, take `mandatory` off its line.

## Remarks
A site that's postponed, or left out in a refusal, has the first of these remarks that applies, or
none.

| Remark | When |
|-|-|
| `skipped` | She skipped it. |
| `window 01:00-03:00 is outside the day` | Its window closes before the day starts, or opens after it ends. One that touches either end doesn't count. Times are on the 24-hour clock, so `1:00` is at night. |
| `has to follow hotel` | Under `Postponed:`, it names each of the site's own `after` sites that's postponed too. |
| `has to follow trench (skipped), meter (skipped)` | In a refusal, it names each skipped site that this one has to follow, directly or through others, once and in the order of the `site` lines. |

## Describing a day

    day 08:00-16:00
    break lunch takes 30 window 11:30-13:00
    site school priority 5 takes 45 window 09:00-11:00 mandatory
    site bakery priority 3 takes 30 after school  # This is a comment.

    to          office school bakery
    from office      0     15     10
    from school     15      0     20
    from bakery     10     25      0

- `day` says when the inspector starts at the office, and when she has to be back.
- `site` gives a one-word name, and then these in any order. There can be up to twenty sites.

  | Words | Meaning |
  |-|-|
  | `priority N` | What the visit is worth. Higher is better. Required. |
  | `takes N` | Its length in minutes. Required. |
  | `window HH:MM-HH:MM` | When it may start, including both ends. She leaves the office just in time for her first site, and waits at a later one if she's early. |
  | `after NAME` | A visit that has to come earlier the same day. Repeat it for several. |
  | `mandatory` | It can't be postponed. |

- `to` names columns, and each `from` line below it gives the minutes from one place to each of
  them. Every trip is needed, in both directions. Another `to` line starts more columns, so a wide
  table can be split.
- Travel times are used as given. She's never routed by way of another place, so each time has to be
  for the quickest way round, even if that goes past the office or another site. Give more than a
  day, such as 9999, only for a trip with no way at all.

### Breaks
A day can have up to three `break` lines, anywhere in the file. Each gives a one-word name, and then
both `takes N` and `window HH:MM-HH:MM`, in either order. A break takes at least a minute. Its name
can't be `office`, a site's or another break's, and `after`, `to` and `from` can't name it. Breaks
that don't fit even with no visits are bad input.

- She takes every break once, whole, in the order of their lines. Each starts within its window,
  including both ends, and finishes by the day's end.
- She takes it where she is: at the office before leaving or after returning, or at a site before or
  after its visit. It never interrupts a trip or a visit, but may fill a wait.
- Of the breaks before her first visit, she takes as many at the office as she can without delaying
  that visit, and the rest at its site. Each starts as soon as it can. She leaves just in time for
  what comes first at the site, a break or the visit.
- On every later trip she drives first if she can: of the breaks between two stops, as few as their
  windows allow come before the drive.
- The best day is judged as it is without breaks, among the itineraries that take them all. She's
  back when she reaches the office, even if a break follows. NOTES.md says how ties are settled.
- A break is never given up for a visit. If the mandatory visits would only fit with no breaks, the
  refusal ends with `They would all fit without the breaks.`

A break at a site is a row in the timetable, and one at the office has a line of its own. A visit's
`arrive` is when she reaches the site, even if she takes a break there first.

    Take briefing at the office, 08:00-08:20.
    Leave the office at 08:20.
      arrive  start  finish  site    priority  window
      08:35   08:35  10:35   school         8  08:00-09:00
              11:30  12:00   lunch             11:30-12:30  break at bakery
      10:55   12:15  13:15   bakery         5  12:15-13:00
    Back at the office at 13:25.
    Take reports at the office, 15:15-16:00.

## How it works
A state is a set of visited sites, kept as a mask, along with the last of them. Its four bytes hold
the earliest finishing time above five bits for the previous stop, so one minimum picks the best
time and records the way to it. src/full_search.stet fills in all ten million states, in the table
of src/states.stet. src/search.stet gets the same answer, usually from a few thousand of them:

1. src/limits.stet works out when each visit can start, and the least time between two.
2. src/candidates.stet lists the sets of sites that might fit, from the most valuable down.
3. src/tolls.stet bounds the time that a set takes, which rules most of them out.
4. src/routes.stet runs the dynamic program over the subsets of each set that's left. It drops the
   states that can't be back in time, going by the same bound, which src/trees.stet computes for 32
   sets at once. Beside the states, it keeps a mask for each set, and an index of the newest layer.

The most valuable set that has a route wins. If that takes too much work (src/budget.stet), or there
are only a few sites, the full search is used instead.

The full search also plans every day that has breaks. It fills a table for each count of breaks taken,
and two more of a state's bits say which table its previous stop is in.

src/itinerary.stet and src/breaks.stet state the rules without masks, and src/plan.stet holds either
search to them.
bench/days.awk writes the days that the program was tuned on, and bench/extreme.awk writes odd ones.

## What's proved, checked and tested
**Proved,** for every day that has been read, and whichever search plans it (src/plan.stet):
- Each visit starts within its window, with time to travel to it and do it. No site is visited twice
  or before its prerequisites, and the day ends on time. She only ever waits for a window to open.
- When she reaches her first site, a visit or a break starts at once.
- She gets every break, whole, in order, starting within its window and within her hours, and never
  during a trip or a visit.
- She's never sent to a site that she skipped.
- An itinerary has every mandatory visit, and each site is either visited or postponed, never both.
  Only the day's own sites are postponed, and none is listed twice.
- No itinerary that keeps the rules above has a higher total priority. None with the same priority
  has more visits, and none with as many gets back sooner. So after a skip, she gets the best day
  that's left.
- She's refused an itinerary only when the mandatory visits can't all fit. One that she skipped, or
  that has to follow a skipped site, counts as not fitting, however much time there is.
- A refusal names the fewest mandatory visits to give up, choosing those that leave the best day. It
  says that they would all fit without the breaks exactly when that's so.
- Just the sites that she names are skipped, and nothing else about the day changes. The names are
  refused exactly when one isn't a site's (`skip_sites` in src/main.stet).
- The quicker search in src/search.stet gives the same answer as the full one, even among ties. That
  covers the limits, the candidates, both bounds, and the hash table that groups the states.
- In both searches, a time and a stop come back unchanged from packing, and a minimum chooses the
  earliest time with the stop that goes with it. In the full search's table, a state reads back as it
  was set, and setting it changes no other.

**Proved** of the remark that's chosen for a site (src/remarks.stet): it's the first under "Remarks"
that applies, with just the sites that it should name, and there's none only when none applies.

**Where the proofs stop:**
- They're about runs that give an answer. They don't say how long one takes, or that it ends, or that
  it doesn't stop with a panic at an index or an overflow.
- They begin with the day and the names that were read, and end with the plan and its remarks,
  before they're put into words.
- That she takes as many breaks at the office as she can before her first visit, and drives first on
  later trips, is proved of the functions that time one trip, `leave_just_in_time` and `journey` in
  src/breaks.stet. For a whole itinerary, it's tested against the model below. So is the rule that
  leaving later moves no visit, and no later trip or break.
- The rules for visits, breaks and skips are those of `is_feasible` in src/itinerary.stet. The tests
  hold that to a separate model, which is written from the spec and tries every order, with the
  breaks in every place.

**Checked on every run:** the order that a search chooses goes through the plain rules, which work
out its times. If it broke one, the program would panic and print no itinerary. That's proved never
to happen.

**Only tested:**
- That the file is read, and the plan is printed, faithfully. Random days are written in random
  layouts and read back, and every word that the command prints for one is compared with the day.
  That includes the place where each break is said to be, which is worked out from its time.
- That the names after `--skip` get from the command line to the planner, and that each row is
  printed with its own remark.
- That a name which only looks like a site's is spelled out, along with that site's.
- That skipping sites gives the same order, even among ties, as cutting them and what follows them
  out of the file, unless one of those is mandatory.
- That the last ties, which both searches settle alike, go by the order of the sites as NOTES.md says.
  That includes its rule for ties on a day with breaks.
- That neither search panics or runs forever. The two are compared on random days of up to twenty
  sites, some with the largest priorities, impossible trips, many mandatory visits or chains of
  prerequisites. Days with breaks are compared with the model, up to six sites.
- That twenty sites take seconds at most, even with three breaks, by the scripts in test/, and that a
  state takes four bytes in both searches. The total memory that's given above was measured by hand.

### Finding your way in the proofs
src/recurrence.stet is the dynamic program as a formula, with the proof that no itinerary beats its
answer, and src/timing.stet links that answer to its schedule. Each search claims to give it. For the
one that skips states, src/without_breaks.stet and src/best_route.stet show that the answer is a
feasible itinerary, and each stage claims to rule none of those out.
src/spanning.stet has the argument for the bounds, and src/sets.stet and src/merit.stet define terms.
A module's own lemmas are in src/proofs/. The top-level proofs/ folder is written by `stet prove`.
