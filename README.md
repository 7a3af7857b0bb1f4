# best-day
This command plans a plumbing inspector's day when she has more visits to make than time for them.
She lists up to twenty sites in a text file. It chooses the visits that have the highest total
priority, puts them in order around her breaks, and tells her which ones have to be postponed.

## Planning a day
Run `stet build` once, to make the program `tmp/main`. Then give it a file that has her hours, the
sites and the minutes that it takes to drive between them.

    $ cat examples/tuesday.txt
    day 08:00-13:00

    site school    priority 8  takes 60  window 08:00-09:00  mandatory
    site bakery    priority 5  takes 30  window 10:30-11:30
    site sewer     priority 2  takes 30
    site duplex    priority 9  takes 45  after sewer  # The line has to pass before the rough-in.
    site hotel     priority 7  takes 120 window 09:00-12:00
    site hotel-spa priority 3  takes 20  after hotel

    to             office school bakery sewer duplex hotel hotel-spa
    from office         0     15     10    25     25    30        30
    from school        15      0     20    15     15    35        35
    from bakery        10     20      0    20     20    25        25
    from sewer         25     15     20     0      5    40        40
    from duplex        25     15     15     5      0    40        40
    from hotel         35     35     25    40     40     0         0
    from hotel-spa     35     35     25    40     40     0         0

This command plans that day:

    $ tmp/main examples/tuesday.txt
    Visits 4 of 6 sites, for a priority of 24 out of 34.

    Leave the office at 08:00.
      arrive  start  finish  site    priority  window
      08:15   08:15  09:15   school         8  08:00-09:00  mandatory
      09:30   09:30  10:00   sewer          2  any
      10:05   10:05  10:50   duplex         9  any
      11:05   11:05  11:35   bakery         5  10:30-11:30
    Back at the office at 11:45.

    Postponed:
      hotel      priority 7
      hotel-spa  priority 3  has to follow hotel

With no file, or with `-`, it reads standard input. It exits with 0 if it prints an itinerary, 1 if
it refuses because the mandatory visits can't all fit, 2 for bad input and 3 if the output couldn't
be written.

If several itineraries have the same total priority, she gets the one with the most visits, and then
the one that's back at the office first. NOTES.md says how any other tie is settled.

## Writing the file
The `day` line says when she starts at the office, and when she has to be back. Times are on the
24-hour clock, so `1:00` is at night.

Each `site` line gives a one-word name, and then these in any order:

| Words | Meaning |
|-|-|
| `priority N` | This is what the visit is worth, and higher is better. Every site needs it. |
| `takes N` | The visit lasts this many minutes. Every site needs it. |
| `window HH:MM-HH:MM` | The visit has to start between these times, including both. It may finish later. |
| `after NAME` | That site has to be visited earlier the same day, even if this one is mandatory and that one isn't. Repeat it for several. |
| `mandatory` | The visit can't be postponed. |

She leaves the office just in time for her first site. If she's early at a later one, she waits there.

The `to` line names the columns of the travel times, and each `from` line below it gives the minutes
from one place to each of them. Every trip is needed, in both directions. Another `to` line starts
more columns, so a wide table can be split.

Travel times are used as given. She's never routed by way of another place, so each time has to be
for the quickest way round, even if that goes past the office or another site. Give more than a day,
such as 9999, only for a trip with no way at all.

## Adding breaks
A day can have up to three `break` lines, anywhere in the file.

    $ cat examples/wednesday.txt
    day 08:00-16:00

    break briefing takes 20 window 08:00-08:00
    break lunch    takes 30 window 11:30-12:30
    break reports  takes 45 window 15:15-15:30

    site school priority 8  takes 120 window 08:00-09:00
    site bakery priority 5  takes 60  window 12:15-13:00

    to          office school bakery
    from office      0     15     10
    from school     15      0     20
    from bakery     10     25      0

A break at a site is a row in the timetable, and one at the office has a line of its own. A visit's
`arrive` is when she reaches the site, even if she takes a break there first.

    $ tmp/main examples/wednesday.txt
    Visits 2 of 2 sites, for a priority of 13 out of 13.

    Take briefing at the office, 08:00-08:20.
    Leave the office at 08:20.
      arrive  start  finish  site    priority  window
      08:35   08:35  10:35   school         8  08:00-09:00
              11:30  12:00   lunch             11:30-12:30  break at bakery
      10:55   12:15  13:15   bakery         5  12:15-13:00
    Back at the office at 13:25.
    Take reports at the office, 15:15-16:00.

    Nothing is postponed.

Each `break` line gives a one-word name, and then both `takes N` and `window HH:MM-HH:MM`, in either
order. A break takes at least a minute. Its name can't be `office`, a site's or another break's, and
`after`, `to` and `from` can't name it. Breaks that don't fit even with no visits are bad input.

- She takes every break once, whole, in the order of their lines. Each starts within its window,
  including both ends. It may finish after the window, but not after the day's end.
- She takes it where she is: at the office before leaving or after returning, or at a site before or
  after its visit. It never interrupts a trip or a visit, but may fill a wait.
- Of the breaks before her first visit, she takes as many at the office as she can without delaying
  that visit, and the rest at its site. Each starts as soon as it can. She leaves just in time for
  what comes first at the site, a break or the visit.
- On every later trip she drives first if she can. Of the breaks between two stops, as few as their
  windows allow come before the drive.
- The best day is chosen from the itineraries that take every break. She counts as back when she
  reaches the office, even if a break follows.

## Skipping a site
If a site isn't ready, name it with `--skip NAME`, before or after the file. Repeat that for several.
The day is planned afresh without them, and the first line's totals still count every site.

    $ tmp/main examples/tuesday.txt --skip duplex
    Visits 3 of 6 sites, for a priority of 18 out of 34.

    Leave the office at 08:00.
      arrive  start  finish  site       priority  window
      08:15   08:15  09:15   school            8  08:00-09:00  mandatory
      09:50   09:50  11:50   hotel             7  09:00-12:00
      11:50   11:50  12:10   hotel-spa         3  any
    Back at the office at 12:45.

    Postponed:
      bakery  priority 5
      sewer   priority 2
      duplex  priority 9  skipped

A site that has to follow a skipped one is postponed too. A skipped site is still one of the twenty,
and still needs its travel times.

NAME has to be a site in the file, spelled exactly, and anything else is bad input. If it differs from
a site's name only by invisible characters (Unicode's default ignorable ones), the message spells out
both, as in `deli<U+200E>`. Of several such sites, it gives the first. An unknown name after `after`,
`to` or `from` in the file gets the same hint.

## When the mandatory visits don't fit
A mandatory visit is never dropped silently. If they can't all fit, the command refuses to give an
itinerary, and names the fewest that she would have to give up.

    $ tmp/main examples/tuesday.txt --skip school; echo "exit code $?"
    The mandatory visits cannot all fit, so there is no itinerary.
    At best, the day holds 0 of 1, leaving out:
      school  skipped
    exit code 1

As that shows, skipping doesn't excuse a mandatory visit, and nor does skipping a site that it has to
follow. To plan the rest of the day, take `mandatory` off its line.

A break is never given up for a visit. If the mandatory visits would only fit with no breaks, the
refusal ends with `They would all fit without the breaks.`

## Why a site isn't visited
A site that's postponed, or left out in a refusal, has the first of these remarks that applies. If
none applies, it has no remark.

| Remark | When it's printed |
|-|-|
| `skipped` | She skipped it. |
| `window 01:00-03:00 is outside the day` | Its window closes before the day starts, or opens after it ends. One that touches either end doesn't count. |
| `has to follow hotel` | Under `Postponed:`, it names each of the site's own `after` sites that's postponed too. |
| `has to follow trench (skipped), meter (skipped)` | In a refusal, it names each skipped site that this one has to follow, directly or through others, once and in the order of the `site` lines. |

A refusal lists only mandatory sites. So it has no remark for a prerequisite whose window is outside
the day, unless that site is itself mandatory. If a visit is left out for no reason that you can see,
check the windows of the sites that it has to follow.

## How long it takes
An ordinary day of twenty sites and no breaks takes about a millisecond and 1 to 3 MB. The hardest,
such as one on which every order ties, take about a tenth of a second and 42 MB. With breaks, twenty
sites take up to about a second. They need 42 MB and as much again for each break, so up to 170 MB.

## What's proved, and what's only tested
Stet's prover checks a claim for every possible input, where a test tries only some. `stet prove`
checks the proofs, and `stet test --scripts` runs the tests.

### What's proved
These hold for every day that has been read (src/plan.stet):
- Each visit starts within its window, with time to travel to it and do it. No site is visited twice
  or before its prerequisites, and the day ends on time.
- She gets every break, whole, in order, starting within its window and within her hours, and never
  during a trip or a visit.
- She's never sent to a site that she skipped.
- An itinerary has every mandatory visit.
- No itinerary that keeps the rules above has a higher total priority. None with the same priority
  has more visits, and none with as many gets back sooner. So after a skip, she gets the best day
  that's left.
- The postponed sites are just those of the day that aren't visited, and none is listed twice.
- She only ever waits for a window to open. When she reaches her first site, a visit or a break starts
  at once.
- She's refused an itinerary only when the mandatory visits can't all fit. One that she skipped, or
  that has to follow a skipped site, counts as not fitting, however much time there is.
- A refusal names the fewest mandatory visits to give up, choosing those that leave the best day. It
  says that they would all fit without the breaks exactly when that's so.

These are proved of other parts of the program:
- The time that she's given for leaving is her arrival less the drive (src/itinerary.stet).
- Just the sites that she names are skipped, and nothing else about the day changes. The names are bad
  input exactly when one isn't a site's (src/main.stet).
- The remark that's chosen for a site is the first that applies, with just the sites that it should
  name. There's none only when none applies (src/remarks.stet).
- The two searches that are described below give the same answer, even among ties (src/search.stet).
- In both searches, a time and a stop come back unchanged from packing, and a minimum chooses the
  earliest time with the stop that goes with it. In the full search's table, a state reads back as it
  was set, and setting it changes no other.

Every run also puts the chosen order through the plain rules, as it works out the times. If the order
broke one, the program would panic and print no itinerary. That's proved never to happen.

### What's only tested
The proofs begin with the day and the names that were read, and end with the plan and its remarks,
before they're put into words. They're also only about runs that give an answer. So these are left to
tests:
- The file is read faithfully, and the plan is printed faithfully, with each remark in its own row.
  Random days are written in random layouts, and every word that's printed is compared with the day.
- The rules that the proofs use, which are `is_feasible` in src/itinerary.stet, are the ones that she
  means. They're compared with a slow model, which is written from the spec and tries every order,
  with the breaks in every place. On days with breaks, that goes up to six sites.
- Over a whole day, each break is taken and shown where "Adding breaks" says, and leaving just in time
  moves nothing later in the day. Where the breaks go is proved for one trip at a time
  (src/breaks.stet).
- The last ties go by the order of the sites, as NOTES.md says.
- The names after `--skip` reach the planner, and one that only looks like a site's is spelled out.
- Skipping sites gives the same order, even among ties, as cutting them and what follows them out of
  the file, unless one of those is mandatory.
- Neither search panics or runs forever. They're run on random days of up to twenty sites, some with
  the largest priorities, impossible trips, many mandatory visits or chains of prerequisites.
- Twenty sites take seconds at most, even with three breaks, and a state takes four bytes in both
  searches. The total memory that's given above was measured by hand.
- The examples on this page run as shown.

## For programmers
### How it works
A state is a set of visited sites, kept as a mask, along with the last of them. Its four bytes hold
the earliest finishing time above the previous stop, so one minimum picks the best time and records
the way to it.

The full search, in src/full_search.stet, fills in all ten million states. It has a table of them
(src/states.stet) for each count of breaks taken, and packs them as src/packed32.stet says.

On a day without breaks, src/search.stet gets the same answer, usually from a few thousand states,
which it packs as src/packed16.stet says:

1. src/limits.stet works out when each visit can start, and the least time between two.
2. src/candidates.stet lists the sets of sites that might fit, from the most valuable down.
3. src/tolls.stet bounds the time that a set takes, which rules most of them out.
4. src/routes.stet runs the dynamic program over the subsets of each set that's left, with the modules
   in src/routes/. It drops the states that can't be back in time, going by the same bound, which
   src/trees.stet computes for 32 sets at once. Beside the states, it keeps a mask for each set, and
   an index of the newest layer.

The most valuable set that has a route wins. If that takes too much work (src/budget.stet), or there
are only a few sites, the full search is used instead.

src/itinerary.stet and src/breaks.stet state the rules without masks, and work out the times for an
order. src/plan.stet holds either search to those rules, and src/report.stet prints the plan.

### Where the proofs are
src/recurrence.stet is the dynamic program as a formula, with the proof that no itinerary beats its
answer, and src/timing.stet links that answer to its schedule. Each search claims to give it. For the
one that skips states, src/without_breaks.stet and src/best_route.stet show that the answer is a
feasible itinerary, and each stage claims to rule none of those out.

src/spanning.stet has the argument for the bounds, and src/sets.stet and src/merit.stet define terms.
A module's own lemmas are in the proofs/ folder beside it. The top-level proofs/ folder is written by
`stet prove`.

### Where the tests are
A module's tests are in the .tests file beside it. src/main.tests and src/command/ run the whole
command, and the scripts in test/ run the built program. src/model.tests is the slow model,
src/printed.tests is a model of the output, src/samples.tests draws random days and src/written.tests
writes their files. bench/days.awk writes the days that the program was tuned on, and
bench/extreme.awk writes odd ones.
