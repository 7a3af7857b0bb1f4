# Reviews

## 2027-01-08, at 9c0acde (after `--skip`)
**No bug found.**

### What was tried
- About 50,000 random days of 0 to 20 sites, against a separately written solver. They mixed up to
  three breaks, skips, ties, cycles of prerequisites, trips and visits of no time, impossible trips,
  the largest numbers, and hours that touch 00:00 or 24:00. The chosen sites, the return, the totals,
  the remarks and the refusals all agreed, and each printed timetable could be followed to the minute.
- NOTES.md's rule for the order among ties, on 7,000 days without breaks. The rule for ties with
  breaks wasn't checked again.
- `--skip` against cutting those sites and what follows them out of the file, on 8,000 days.
- 80,000 more days of 13 to 20 sites, for panics, time and memory. None panicked. Of the 20,000 that
  were measured, the worst took 0.11 s and 45 MB without breaks, and 0.6 s and 165 MB with three.
- Forty odd names, in the file and after `--skip`: keywords, `-`, `--help`, other scripts, and control
  and private-use characters. Also malformed numbers, times and options.
- The example cut short at every byte, given twice, reached through a link or a pipe, and padded with
  three million comments. The program piped into itself, and with its output full or closed.

### For the owner to decide
1. **Skipping a mandatory site, or its prerequisite, leaves her with no plan, and the refusal doesn't
   say why.** This is NOTES.md's open question. Take an eight-hour day with three short visits, where
   `duplex` is `after sewer mandatory`. `--skip sewer` exits with 1, and prints:

       The mandatory visits cannot all fit, so there is no itinerary.
       At best, the day holds 0 of 1, leaving out:
         duplex

   That reads as a lack of time, and mentions neither `sewer` nor the skip. To plan the rest of the
   day she has to edit the file, which the ticket set out to spare her. Should a skip excuse the
   visit? If not, should the refusal name the skip?
2. **A file that's cut short inside its last number is planned without warning.** If its last line is
   `from office 0 45` and it loses the `5`, she's given 4 minutes for a 45-minute drive. It can't
   happen when the table ends with a place's 0 to itself, as the examples' do. Requiring a final line
   end would catch it, but would refuse files from editors that don't write one.
3. **A name with an invisible mark can't be skipped by typing it as it's printed.** A site called `a`
   followed by U+200E, as pasted text can be, prints as `a`. `--skip a` then exits with 2, saying
   `there's no site called 'a' to skip`. That follows the ticket's "spelled exactly" and NOTES.md, but
   she can't see what's wrong.
