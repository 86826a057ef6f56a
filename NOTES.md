# Notes

## Open questions about the spec
None.

## Rules that must always hold
1. A birth is linked only to a mating of that sow within the allowed pregnancy length, and no
   mating is given two births.
2. Piglets born alive plus those received equal those weaned, moved, dead or still nursing, or the
   difference is flagged.
3. Only records that the manager accepts or voids are read differently from how they were written,
   and the results are exactly those of records that were edited by hand as decided. Every report
   counts those decisions, and no file is ever changed.
4. No row of the records is lost without a word. Its record is in a sow's history, or it's reported,
   as later than the report's day, set aside or voided, or the file is refused.
5. A record that's entered late gives the same result as one that's entered on time.
6. Each of a sow's days in the herd is counted once: as pregnant, as nursing, or as idle for one cause.
7. A sow whose history has her in the herd, and past the farm's limit for her next step, is on the
   overdue list. A stray isn't taken for a sow in the herd.
8. Sorting the records, or adding late ones, never moves a decision to a record that says something
   else.
9. Only strays are left out of a report, and only of `overdue` and `idle`. Each is counted in the
   heading, and is flagged by `problems` without `--from`. Leaving one out changes no other tag's row
   or days.

## Other rules
README.md gives the main rules, and the known limits.

Reading
- Tags ignore the case of A to Z, but not leading zeros. Unknown columns, and cells that an event
  doesn't use, are ignored. Commas, semicolons, tabs or bars may separate the cells.
- The rule on quoted cells of several lines holds for headers and decisions too. In a file of ranges,
  a line looks like a row if it has a stage, or else both its numbers.
- Counts of piglets and days in a range go up to 65,535.
- Recorded dates are never shifted to fit.
- Records dated after the report's day are left out, and the report's heading counts them.
- One day's events are taken in the order of a cycle. Piglets received on the day of a weaning come
  after it, and a mating comes after a birth. So a piglet that's lost on the day when a sow weans and
  becomes a nurse sow is from the litter that she weaned.

Decisions
- A row names a record by its date, sow and event, and the piglets, to or boar that the event uses.
  The boar has to be spelled just as in the record, capitals included, and a blank one names only a
  mating that has none. A row always names what the workers wrote, and never a corrected record.
- An accept takes the whole record, so a transfer with both tags wrong has to be edited, or voided
  and entered again.
- Even a reject is unmatched if it names no record. A row with no decision is ignored even if it
  can't be read as a record, and so is a void's tag.
- An accept ends the suggestions for both columns. A rejected tag counts as not similar, for that
  column of that record. If a correction makes a record identical to one of the sow's own, hers is
  judged as if it came first.
- The heading counts the whole file. `problems` and `history` list decisions by date and then in the
  order of the decisions file, even those after the report's day. A matched reject isn't listed.
- `decisions` prints each decided row's cells as they were typed, under its own ten columns, and
  drops any other column. It joins a note's lines only if they would be refused when read back.

Animals
- An entry after a removal, or more than a pregnancy after the tag's last record, is a new animal.
- A sow that was bought pregnant may have matings and checks before her entry. If any is more than
  the longest pregnancy before it, the entry is set aside, unless it begins a new animal.
- A tag isn't followed to a new sow on the day of the last one's removal, or to one that's already
  mated. The entry or the earlier records are set aside, and the two sows may be taken for one.
- After a removal, only her piglets' deaths, transfers and weaning are taken, for up to the longest
  nursing. If two other records follow, with at most a pregnancy before each, the removal is set
  aside instead.
- A mating or a birth that may be from before the first record isn't flagged as missing.

Matings and births
- If several matings fit a birth, one that no open check or abortion follows wins, then the one
  nearest the middle of the range, then the earliest. It's flagged if they're from different heats.
- A heat that misses the range by seven days or less stands whole, even if she was still nursing. Of
  two matings that miss equally, the earlier wins. A birth that wasn't recorded has no such leeway.
- Of two births less than a pregnancy apart, the one with a fitting mating stands, then the one
  with a fitting weaning, then the earlier.
- A mating while she's still nursing is set aside, and she may then be listed as overdue for a mating.
  It stands once a birth is linked to it, but any earlier matings of its heat stay set aside.
- Where records disagree about a pregnancy, it's settled as follows:
  - A birth overrules an open check, an abortion or a later mating during its pregnancy.
  - A check that's sooner after her mating than the farm's range is set aside.
  - A pregnant check overrules an earlier open one if there wasn't time for a new pregnancy between
    them. If they're on one day, the open one is also set aside, with both lines, unless either is
    set aside for another reason. Then only that is reported.
  - An open check that's too soon, or is overruled on a later day, still has one effect. A birth's
    unrecorded mating is dated after it, if the range allows.
- An abortion ends her last mating only within the longest pregnancy. A second one shows a new
  mating, unless it's sooner after the first than a check could be.
- A birth is inferred from piglet records, or from a mating a whole cycle after a checked pregnancy.
  A mating, an open check or an abortion during that pregnancy can prevent it, even one that's then
  set aside.
- Otherwise a checked pregnancy that runs out of time counts as failed. Once she's mated again or
  leaves, it's flagged as a birth or a loss that wasn't recorded, unless she has been checked open
  in the meantime.
- A mating is inferred from a check, an abortion or a birth, and a weaning from later breeding. Later
  records are judged by the estimated date, and not by the span that it could fall in.
- Piglet records show no new birth while they follow on from her last one, with no breeding and no
  gap over the longest nursing or `weaning-to-mating`. So a nurse sow may nurse for any time.
- A mating sooner than the range after an entry or a weaning is flagged. A later one is idle days.
- Only the `max` of `heat` is used.

Litters
- A surplus of piglets is flagged at once, without waiting for the weaning.
- Piglets received within `weaning-to-mating` of a weaning, before she's mated, are a nurse sow's
  litter, which is balanced apart. Weanings on one day add up, and a later one is set aside.
- Receiving piglets restarts the time until weaning is due.
- If she was mated or checked since her litter's last record, a piglet record past the due day is set
  aside, unless a weaning that counts follows it. Piglets received then can't make that weaning count.
- Where a weaning would be lost, that birth's piglet records are all judged without the matings and
  checks that are set aside. That goes for a nurse sow's litter too. Whether there was a birth that
  nobody recorded is settled before that.
- If a weaning wasn't recorded, or the sow left with piglets, those that remain are unaccounted for.

Reports
- To find the strays, records before `--from` count too. So do identical rows, and records that are
  set aside.
- `Not counted` includes strays that wouldn't have been overdue or had days. It comes between
  `Left out` and `Decisions`, and only if there are any.
- A sow is overdue for one thing at a time. The check and the birth are timed from the last mating
  of the heat. After an open check or an abortion, she has `return-to-heat` to be mated again.
- A day in the herd is idle if she's neither nursing nor carrying a litter. So are all the days of a
  mating that failed.
- Days count from her entry, or else her first record in a cycle, and the last day isn't counted.
  Estimated dates count like recorded ones. A mating counts as pregnant until it's known to have
  failed, and nursing past the limit with no weaning recorded is idle.
- Days on which a litter's count is down to none are idle, as after a weaning. If more piglets left it
  than it had, she counts as nursing until its last record, and as idle after that.
- Tags are similar if one character differs, is dropped or added, or two neighbors are swapped.
  Only a record that's doubtful where it stands is suggested for another tag.
