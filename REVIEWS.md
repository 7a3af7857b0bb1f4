# Reviews

## 2027-01-08, at 9c0acde (after `--skip`)
**No bug found.**

### What was tried
- About 50,000 random days of 0 to 20 sites, against a separately written solver. They mixed up to
  three breaks, skips, ties, cycles of prerequisites, trips and visits of no time, impossible trips,
  the largest numbers, and hours that touch 00:00 or 24:00. The chosen sites, the return, the totals,
  the remarks and the refusals all agreed, and each printed timetable could be followed to the minute.
- NOTES.md's rule for the order among ties, on 7,000 days without breaks. The rule for ties with
  breaks wasn't checked again.
- `--skip` against cutting those sites and what follows them out of the file, on 8,000 days.
- 80,000 more days of 13 to 20 sites, for panics, time and memory. None panicked. Of the 20,000 that
  were measured, the worst took 0.11 s and 45 MB without breaks, and 0.6 s and 165 MB with three.
- Forty odd names, in the file and after `--skip`: keywords, `-`, `--help`, other scripts, and control
  and private-use characters. Also malformed numbers, times and options.
- The example cut short at every byte, given twice, reached through a link or a pipe, and padded with
  three million comments. The program piped into itself, and with its output full or closed.

### For the owner to decide
1. **Skipping a mandatory site, or its prerequisite, leaves her with no plan, and the refusal doesn't
   say why.** This is NOTES.md's open question. Take an eight-hour day with three short visits, where
   `duplex` is `after sewer mandatory`. `--skip sewer` exits with 1, and prints:

       The mandatory visits cannot all fit, so there is no itinerary.
       At best, the day holds 0 of 1, leaving out:
         duplex

   That reads as a lack of time, and mentions neither `sewer` nor the skip. To plan the rest of the
   day she has to edit the file, which the ticket set out to spare her. Should a skip excuse the
   visit? If not, should the refusal name the skip?
2. **A file that's cut short inside its last number is planned without warning.** If its last line is
   `from office 0 45` and it loses the `5`, she's given 4 minutes for a 45-minute drive. It can't
   happen when the table ends with a place's 0 to itself, as the examples' do. Requiring a final line
   end would catch it, but would refuse files from editors that don't write one.
3. **A name with an invisible mark can't be skipped by typing it as it's printed.** A site called `a`
   followed by U+200E, as pasted text can be, prints as `a`. `--skip a` then exits with 2, saying
   `there's no site called 'a' to skip`. That follows the ticket's "spelled exactly" and NOTES.md, but
   she can't see what's wrong.

## 2027-01-08, at 418e1ab (a second look, where the review above didn't go)
**No bug found.**

### What was tried
- NOTES.md's rule for ties with breaks, against a model written to that rule. On 40,000 days of up to
  nine sites, with one to three breaks and some skips, every printed word agreed, including where each
  break is taken. About 23,000 of them had a tie along the chosen route.
- That a day pays nothing for `--skip` or for breaks, against the builds from before each (8161d81 and
  d20848f). All three printed the same on 15,000 days of 18 to 20 sites. On the 300 days of
  bench/days.awk, each averaged 0.71 to 0.72 ms and 1.6 MB. They were as close on the hardest days.
  With three breaks, the output, time and memory matched the build from before `--skip`.
- Those 15,000 days had a shape, which random ones lack: a line, a one-way ring, a hub, a grid, distant
  clusters, or morning and afternoon halves. The worst were then changed 28,000 times, keeping what
  made them slower or larger. None panicked, and none passed 0.2 s or 46 MB. With three breaks, 300
  such days took at most 0.5 s and 165 MB.
- The release build against the ordinary one, on 1,300 such days. They printed the same.
- Slips on the command line, such as `--skip a b`, `--skip a,b`, two files and a folder. Files in UTF-16
  or Latin-1, or with a no-break space between words, and a closed input. Each was refused. A file name
  that isn't UTF-8, an empty environment and a slow, non-blocking pipe all worked.

### For the owner to decide
Each of these follows README.md or NOTES.md, so none is counted as a bug.

1. **An afternoon window on the twelve-hour clock postpones the site, with no warning.** Here
   `1:00-3:00` is read as the night, since `8:00` is allowed for `08:00`:

       day 8:00-16:00
       site school priority 9 takes 30 window 1:00-3:00
       to office school
       from office 0 10
       from school 10 0

   It exits with 0, says `Stay at the office.` and postpones `school` with no remark. On a full day,
   that would look like any site that lost its place. The same slip in a break's window is bad input.
   Should a site whose window is wholly outside her hours get a remark?
2. **She never drives by way of the office, so a day that she could do can be refused.** README.md
   says to give 9999 for a trip that can't be made:

       day 08:00-16:00
       site north priority 5 takes 30 mandatory
       site south priority 5 takes 30 mandatory
       to office north south
       from office 0 10 10
       from north 10 0 9999
       from south 10 9999 0

   It exits with 1, leaving out `south`, though going past the office she'd be done by 09:40. NOTES.md
   says that travel times are used as given, but README.md doesn't. Likewise, if a third site is the
   only link between the two, skipping it gives this refusal, though it's no one's prerequisite.
   Should README.md tell her to give the time of the quickest way round?
3. **She's sent out at once, however long she'll then wait.** On a day of 08:00-16:00 with one site,
   ten minutes away and with `window 15:00-15:10`, she's told to leave at 08:00, and waits there from
   08:10 to 15:00. Leaving at 14:50 would get her back at the same time. Should she wait at the office?

The earlier review's second case, a file cut short, looks settled already: the ticket for breaks
(739c834) says that the owner wants no end marker.
