# best-day
Chooses and orders an inspector's site visits for one day, for the highest total priority, and lists
those that have to be postponed. An ordinary day of twenty sites takes about a millisecond and 1 to
3 MB. The hardest, such as one on which every order ties, take about a tenth of a second and 42 MB.

    $ stet build
    $ tmp/main examples/tuesday.txt
    Visits 4 of 6 sites, for a priority of 24 out of 34.

    Leave the office at 08:00.
      arrive  start  finish  site    priority  window
      08:15   08:15  09:15   school         8  08:00-09:00  mandatory
      09:30   09:30  10:00   sewer          2  any
      10:05   10:05  10:50   duplex         9  any
      11:05   11:05  11:35   bakery         5  10:30-11:30
    Back at the office at 11:45.

    Postponed:
      hotel      priority 7
      hotel-spa  priority 3  has to follow hotel

With no file, or `-`, it reads standard input. It exits with 0 if it prints an itinerary, 1 if the
mandatory visits can't all fit, 2 for bad input and 3 if the output couldn't be written.

## Describing a day

    day 08:00-16:00
    site school priority 5 takes 45 window 09:00-11:00 mandatory
    site bakery priority 3 takes 30 after school  # This is a comment.

    to          office school bakery
    from office      0     15     10
    from school     15      0     20
    from bakery     10     25      0

- `day` says when the inspector leaves the office, and when she has to be back.
- `site` gives a one-word name, and then these in any order. There can be up to twenty sites.

  | Words | Meaning |
  |-|-|
  | `priority N` | What the visit is worth. Higher is better. Required. |
  | `takes N` | Its length in minutes. Required. |
  | `window HH:MM-HH:MM` | When it may start, including both ends. She waits if she's early. |
  | `after NAME` | A visit that has to come earlier the same day. Repeat it for several. |
  | `mandatory` | It can't be postponed. |

- `to` names columns, and each `from` line below it gives the minutes from one place to each of
  them. Every trip is needed, in both directions. Another `to` line starts more columns, so a wide
  table can be split. For a trip that can't be made, give more than a day, such as 9999.

## How it works
A state is a set of visited sites, kept as a mask, along with the last of them. Its four bytes hold
the earliest finishing time above five bits for the previous stop, so one minimum picks the best
time and records the way to it. src/full_search.stet fills in all ten million states, in the table
of src/states.stet. src/search.stet gets the same answer, usually from a few thousand of them:

1. src/limits.stet works out when each visit can start, and the least time between two.
2. src/candidates.stet lists the sets of sites that might fit, from the most valuable down.
3. src/tolls.stet bounds the time that a set takes, which rules most of them out.
4. src/routes.stet runs the dynamic program over the subsets of each set that's left. It drops the
   states that can't be back in time, going by the same bound, which src/trees.stet computes for 32
   sets at once. Beside the states, it keeps a mask for each set, and an index of the newest layer.

The most valuable set that has a route wins. If that takes too much work (src/budget.stet), or there
are only a few sites, the full search is used instead.

src/itinerary.stet states the rules without masks, and src/plan.stet holds either search to them.
bench/days.awk writes the days that the program was tuned on.

## What's proved, checked and tested
**Checked on every run,** by code that's proved to let nothing else through: each visit starts
within its window, with time to travel to it and do it, no site is visited twice or before its
prerequisites, and the day ends on time. If the search broke one of these, the program would stop
with a panic and print no itinerary.

**Proved:**
- An itinerary has every mandatory visit, and each site is either visited or postponed, never both.
- In the full search, a time and a stop come back unchanged from packing, and the lesser of two
  packed values has the earlier time and the stop that goes with it.
- The formula for a state's cell in the full search's table gives no two states the same one.

**Only tested:**
- That no feasible itinerary has a higher priority, and that the mandatory visits are refused only
  when they can't all fit. Both are compared with trying every order on small random days. The
  search is also run on days of twenty sites whose best answers are known another way.
- That skipping states never changes the answer, even among ties. The two searches are compared on
  random days, and test/busy-days.sh holds 300 days of twenty sites to the full search's plans. The
  bounds, and the packing in src/routes.stet, are only tested too.
- That the file is read, and the plan is printed, faithfully.
