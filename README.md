# sowcycles

Rebuilds each sow's breeding cycles from barn records. It links each litter to its mating, follows
piglets that were moved between mothers, recognizes failed matings and unrecorded events, and
suggests which records may be under the wrong ear tag.

## Running it

`stet build` makes the program, as tmp/main. Try it on the example barn:

    tmp/main history  example/barn.csv --on 2026-10-01        # every sow's cycles
    tmp/main history  example/barn.csv 530 --on 2026-10-01    # just one sow's
    tmp/main litters  example/barn.csv --on 2026-10-01        # each litter's piglets, and where they went
    tmp/main idle     example/barn.csv --on 2026-10-01 --from 2026-07-01    # idle days by cause
    tmp/main overdue  example/barn.csv --on 2026-10-01        # who is late for a check, a birth, a weaning or a mating
    tmp/main problems example/barn.csv --on 2026-10-01        # missing and doubtful records, and tag mix-ups

A report is as of today, unless `--on` gives another day. `litters`, `idle` and `problems` take
`--from`. A date marked `~` is an estimate for an event that nobody recorded.

`overdue` and `idle` leave out strays, which are the tags that `problems` flags for having only one
record, since those are usually miswritten numbers. The heading says how many there are:

    Not counted: 2 tags with a single record

A tag's records are counted up to the report's day and after your decisions, and a transfer counts
for both its tags. A tag that has just an `entry` isn't a stray, since that's all that a gilt has
until she's mated. There are no strays until your records go back more than the longest pregnancy,
and a removal from that first stretch never makes one. The other reports still have the strays.

`problems` ends with its suggestions:

    Line  Column  Written  Suggested  Fit     Record
      20  sow     412      421        likely  2026-08-08, 9 piglets born alive

`likely` means that the record fills a gap in the other sow's history. `possible` means only that
it fits her, and fits no other similar tag. If a line is listed twice, both sows fit equally well.
To accept a suggestion, change that line of the records, or put it in a file of decisions.

The exit code is 0 if a report was printed, even one with problems. It's 2 if the options or the
files can't be used, and then each bad line is listed, and 3 if the output couldn't be written.

## The records

The records are a CSV file in UTF-8, with a header, and rows in any order. Each row has a `date`
(YYYY-MM-DD, the day on which it happened), a `sow` (her ear tag) and an `event`:

| `event` | Means | Other columns |
|-|-|-|
| `entry` | she joined the breeding herd | |
| `mating` | she was mated or inseminated | `boar`, if you like |
| `check-pregnant`, `check-open` | a check found her pregnant, or not | |
| `abortion` | she lost the pregnancy | |
| `birth` | she gave birth | `piglets` born alive |
| `piglet-death` | piglets died in her care | `piglets` |
| `transfer` | piglets were moved from her to another sow | `piglets`, and the other sow's tag in `to` |
| `part-weaning` | some were weaned, and she goes on nursing | `piglets` |
| `weaning` | the rest of the litter was weaned | `piglets` |
| `removal` | she was sold or culled, or died | |

A note in quote marks may have several lines. But two stray quote marks also make one cell of all
that's between them, and would hide a row. So the file is refused if:

- each of the two marks stands alone in its cell, as a ditto does, or
- a second line looks like a row. It does if it has cells for `date`, `sow` and `event`, and either
  the event is one of those above, or the date is right and the tag has a digit and no space.

Anything else is read as a note, even a row that has slips in both its event and its date or tag. If
a real note is refused, reword it or put it on one line.

## Your decisions

`decisions` prints the suggestions as a CSV file. Fill in its column `decision`, and pass it to any
report. The workers' records stay as they are.

    tmp/main decisions example/barn.csv --on 2026-10-01 > tmp/decisions.csv
    tmp/main problems  example/barn.csv --on 2026-10-01 --decisions tmp/decisions.csv

    date,sow,event,piglets,to,boar,column,tag,decision,note
    2026-08-08,412,birth,9,,,sow,421,accept,asked the barn
    2026-07-18,412,piglet-death,1,,,,,void,entered twice

A row names a record by what the workers wrote, so you may sort the records or add to them. You can
add rows of your own, for any record. `column` is `sow` (also if it's blank), or `to` for a transfer.

| `decision` | Means |
|-|-|
| `accept` | read the record as if that column held `tag`, and suggest nothing more for it |
| `reject` | never suggest `tag` for that column of it, so that the next best may appear |
| `void` | read the record as if its line were blank |
| blank | ignore the row |

Among identical records, each accept or void takes the first one that's left, and a reject covers
them all. The file is refused if none is left to take, or if a decided row can't be read, or gives a
tag that the record already has. A decision that names no record is unmatched, and changes nothing.

Each report's heading counts the corrected, voided and unmatched ones. `problems` lists them, and
`history` shows the corrected and voided records under their sows.

For the next round, `decisions` prints your decided rows first, and then the remaining suggestions.
Save it under a new name, since the shell empties the file after `>` before the command can read it:

    tmp/main decisions example/barn.csv --on 2026-10-01 --decisions tmp/decisions.csv > tmp/next.csv

## The farm's ranges

`ranges` prints the days allowed for each stage. Save them, change them to the farm's own, and pass
the file to any report. A stage that the file leaves out keeps its default.

    tmp/main ranges > tmp/ranges.csv
    tmp/main overdue example/barn.csv --on 2026-10-01 --ranges tmp/ranges.csv

A weaning or a birth that's outside its range is flagged in `problems`. These limits say what else
is made of it:

- **A late weaning.** It's due by `nursing`'s max after the birth, or after she last received piglets.
  While she still has piglets, a weaning up to `weaning-to-mating`'s max after that counts, with the
  piglet records before it, even if she was mated or checked first. By default that's until day 45. A
  later one is set aside if a mating, a check or an abortion came between her litter's last record
  and it, unless that record is itself set aside.
- **An early or late birth.** If no mating fits a recorded birth, but one since her previous birth
  misses `pregnancy` by seven days or less, she's counted as pregnant from the nearest such mating's
  heat. By default that's from 103 to 127 days. The birth is still linked to no mating. After a larger
  miss, she's taken to have had a mating that nobody recorded.

## What's proved, and what's tested

The program reads your files, works out each sow's history, and prints reports from that. These
rules are proved of the middle step, for any records and ranges:

- **Decisions.** A decision is only ever matched to a record that says just what it names, and is
  unmatched only if there's none. A record that you didn't accept or void is read as written. An
  accept changes only the tag in the column that you named, to the tag that you gave. Nothing is
  suggested for an accepted record, and a tag that you rejected for a record isn't suggested for it.
- **No record is lost once it has been read.** After your decisions, each record up to the report's
  day is under its tag, once. There it's a sow's entry or removal, or is in one of her cycles, or is
  reported as set aside.
- **Births.** A birth is linked only to a mating of the same animal, within the allowed pregnancy
  length, and no mating has two births. A birth goes without a mating only if none of hers fits
  since her previous birth. A birth record is left out of her cycles only if another is less than a
  pregnancy away, or if it falls after a removal and before the tag's next entry.
- **Piglets.** Every birth has a litter. In each litter, piglets born alive plus those received
  equal those weaned, moved, dead or still nursing, or there's a problem that gives the difference.
  Until the litter has ended, any that are missing count as still nursing. If the birth wasn't
  recorded, the problem gives the fewest that can be missing, and there's none for too many.
  A transfer's row is read as two matching records, one for each sow.
- **Days.** A sow's pregnant, nursing and idle days add up to her days in the herd. Those run from
  her entry, if she has one, until she left, or else until the report's day.
- **Overdue.** A sow in the herd is listed exactly when the farm's last day for her next step has
  passed, unless she's a stray. That step is a mating, a check, a birth or a weaning, and follows
  from her entry, or from the last litter or mating in her history. Nobody else is listed. A sow
  that has an entry, or more than one record, is never taken for a stray, and every stray's tag is
  flagged as having only one record.

It's also proved that the program never writes to your files. The proofs say nothing of a run that
crashes. These are only tested:

- Reading the files, including that no row is skipped or hidden by stray quote marks, and printing
  the reports and their totals. That the order of the rows doesn't matter.
- That each accept and void takes effect, so that the reports equal those of records edited by hand.
  Which of several identical records it takes, when a file of decisions is refused, and the file
  that `decisions` prints.
- That `idle` leaves out just the strays, that no other tag is flagged as one, and the number in
  `Not counted`.
- Which entries and removals are believed, and so whether a sow has left. A tag with no entry, whose
  records were all set aside, has no next step and is never overdue.
- Which mating wins when several fit. Which litter or mating any other record belongs to, whether
  it's set aside, and that it isn't in two places. That both halves of a transfer reach the right
  litters.
- The limits on a late weaning and on an early or late birth, and that a pregnant check stands
  against an open one of the same day.
- Finding failed matings, unrecorded events and the end of a litter. These decide a sow's next step,
  and when missing piglets are flagged.
- Whether a day counts as pregnant, nursing or idle, and so how many are idle, and for what cause.
  The first day of a sow that has no entry.

The tests compare the printed litters, differences, idle days and overdue list with the true story
of a made-up farm (src/barn.tests), on days along the way. It has its own ranges, several matings in
a heat, transfers, nurse sows, part-weanings and late workers. Its idle days and overdue list are
also compared with strays added. Other tests run the command on records that make no sense, and look
for every row in what it prints.

Suggestions are guesses. On the made-up farm, with consecutive tags and one record in a hundred
wrong, nearly nine in ten of them are right. They find about four in five of the wrong records if
each heat has one mating, and three in four if it may have several and the workers are sometimes
late. Most of those that they miss are matings and checks. Records are tried one at a time, so a
birth and its weaning that are both under the same wrong tag are flagged, but may not be suggested.

A herd of 5,000 sows with 230,000 records takes about two seconds for `problems`, and half a second
for the others. `decisions` takes as long as `problems`, and a thousand decisions add less than a
tenth of a second. Both commands slow with the square of one tag's records: a stand-in tag that has
4,000 takes about eight seconds.
