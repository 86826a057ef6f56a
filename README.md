# sowcycles

Rebuilds each sow's breeding cycles from barn records. It links each litter to its mating, follows
piglets that were moved between mothers, recognizes failed matings and unrecorded events, and
suggests which records may be under the wrong ear tag.

## Running it

`stet build` makes the program, as tmp/main. Try it on the example barn:

    tmp/main history  example/barn.csv --on 2026-10-01        # every sow's cycles
    tmp/main history  example/barn.csv 530 --on 2026-10-01    # just one sow's
    tmp/main litters  example/barn.csv --on 2026-10-01        # each litter's piglets, and where they went
    tmp/main idle     example/barn.csv --on 2026-10-01 --from 2026-07-01    # idle days by cause
    tmp/main overdue  example/barn.csv --on 2026-10-01        # who is late for a check, a birth, a weaning or a mating
    tmp/main problems example/barn.csv --on 2026-10-01        # missing and doubtful records, and tag mix-ups

A report is as of today, unless `--on` gives another day. `litters`, `idle` and `problems` take
`--from`. A date marked `~` is an estimate for an event that nobody recorded.

`problems` ends with its suggestions:

    Line  Column  Written  Suggested  Fit     Record
      20  sow     412      421        likely  2026-08-08, 9 piglets born alive

`likely` means that the record fills a gap in the other sow's history. `possible` means only that
it fits her, and fits no other similar tag. If a line is listed twice, both sows fit equally well.
To accept a suggestion, change that line of the records.

The exit code is 0 if a report was printed, even one with problems. It's 2 if the options or the
files can't be used, and then each bad line is listed, and 3 if the output couldn't be written.

## The records

The records are a CSV file in UTF-8, with a header, and rows in any order. Each row has a `date`
(YYYY-MM-DD, the day on which it happened), a `sow` (her ear tag) and an `event`:

| `event` | Means | Other columns |
|-|-|-|
| `entry` | she joined the breeding herd | |
| `mating` | she was mated or inseminated | `boar`, if you like |
| `check-pregnant`, `check-open` | a check found her pregnant, or not | |
| `abortion` | she lost the pregnancy | |
| `birth` | she gave birth | `piglets` born alive |
| `piglet-death` | piglets died in her care | `piglets` |
| `transfer` | piglets were moved from her to another sow | `piglets`, and the other sow's tag in `to` |
| `part-weaning` | some were weaned, and she goes on nursing | `piglets` |
| `weaning` | the rest of the litter was weaned | `piglets` |
| `removal` | she was sold or culled, or died | |

## The farm's ranges

`ranges` prints the days allowed for each stage. Save them, change them to the farm's own, and pass
the file to any report. A stage that the file leaves out keeps its default.

    tmp/main ranges > tmp/ranges.csv
    tmp/main overdue example/barn.csv --on 2026-10-01 --ranges tmp/ranges.csv

## What's proved, and what's tested

Proved, for any records and ranges, of the histories that the reports are printed from:

- A birth is linked only to a mating under the same tag, within the allowed pregnancy length. When
  her births are linked, none takes a mating from before her previous birth, and none goes without
  a mating if one since then fits.
- In each litter, piglets born alive plus those received equal those weaned, moved, dead or still
  nursing, or there's a problem that gives the difference. A litter whose birth wasn't recorded has
  no number to balance, and the reports say so instead.
- Every record in a sow's data is under the tag that was written for it, so no suggestion is ever
  applied. The program only reads files.
- A sow's pregnant, nursing and idle days add up to her days in the herd, from the first to the
  last as the program finds them.
- A sow that has left is never overdue. One whose latest mating is undecided and unchecked is
  overdue for a check exactly when the farm's last day for one has passed. Finding that mating is
  only tested.

Only tested: reading the files and printing the reports; which mating wins when several fit; which
litter or mating a record belongs to, and that none is dropped; failed matings and unrecorded
events; the cause of each idle day; the other kinds of overdue; and that the order of the rows
doesn't matter.

Suggestions are guesses. On a made-up farm with consecutive tags and one record in a hundred
wrong, they find about four in five, and nearly nine in ten of them are right. A herd of 5,000 sows
with 230,000 records takes about two seconds for `problems`, and half a second for the others.
