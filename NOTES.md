# Notes

## Open questions about the spec
- **What does "late" mean?** Taken as: a record may be entered long after the event, anywhere in
  the file, but its date is the day on which the event happened. Dates are never shifted to fit.
- **Should the command be able to apply a tag correction?** It never does. It names the line and
  the column, and the manager changes the records.
- **Who counts the piglets that are still nursing?** Nobody records that, so it's what is left of
  the litter. Missing piglets show once the litter has ended, and a surplus shows at once.
- **Which days are idle?** Every day in the herd on which a sow is neither nursing nor carrying a
  litter. All the days of a mating that failed are idle, as is usual in pig farming.

## Rules that must always hold
1. A birth is linked only to a mating of that sow within the allowed pregnancy length, and no
   mating is given two births.
2. Piglets born alive plus those received equal those weaned, moved, dead or still nursing, or the
   difference is flagged.
3. A suggested tag correction is never applied: each record stays under the tag that was written,
   and the farm's files are never changed.
4. No record is dropped without a word. It's in a cycle, or it's reported.
5. A record that's entered late gives the same result as one that's entered on time.
6. Each of a sow's days in the herd is counted once: as pregnant, as nursing, or as idle for one cause.
7. A sow in the herd who is past the farm's limit for her next step is on the overdue list.
