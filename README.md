# sowcycles

sowcycles is a command for the manager of a pig farm. It reads the records that the barn workers
keep, and rebuilds each sow's breeding cycles. It links each litter to its mating, follows piglets
that were moved between mothers, and points out records that seem to be missing or under the wrong
ear tag.

## An example

The file example/barn.csv has the records of four sows. These are the rows for sow 530:

    date,sow,event,piglets,to,boar,note
    2026-03-02,530,entry,,,,
    2026-03-24,530,mating,,,Earl,
    2026-04-14,530,mating,,,Duke,
    2026-05-12,530,check-pregnant,,,,
    2026-08-07,530,birth,15,,,
    2026-08-09,530,transfer,3,421,,
    2026-09-01,530,weaning,10,,,
    2026-09-29,530,check-pregnant,,,,

From the top of this project, build the program and ask for her history:

    stet build
    tmp/main history example/barn.csv 530 --on 2026-10-01

It prints:

    Cycle histories, as of 2026-10-01, by the default ranges

    Sow 530
         2026-03-02  entered the herd (line 4)
      Cycle 1
         2026-03-24  mated to Earl (line 8)
                     = failed: returned to heat after 21 days
         2026-04-14  mated to Duke (line 10)
         2026-05-12  checked pregnant (line 14)
         2026-08-07  15 piglets born alive, 115 days after the mating of 2026-04-14 (line 19)
         2026-08-09  3 piglets moved to 421 (line 21)
         2026-09-01  10 piglets weaned (line 24)
                     = 15 born, 0 received; 10 weaned, 3 moved, 0 dead, 0 nursing; 2 piglets unaccounted for
      Cycle 2
        ~2026-09-04  mated, not recorded
         2026-09-29  checked pregnant (line 28)
                     = pregnant, 27 days after mating
      Idle for 46 days: 22 entry to first mating; 21 returned to heat; 3 weaning to mating
      Problems
         2026-09-01  2 piglets unaccounted for (lines 19, 21, 24)
        ~2026-09-04  unrecorded mating, between 2026-09-01 and 2026-09-08 (line 28)

Her first mating failed, so her litter is linked to the second. Two of her piglets are unaccounted
for. Her last check shows that she was mated again, though nobody wrote it down, so that date is an
estimate, and is marked `~`.

## The reports

Each report is run like the one above, with its name and then the file of records.

| Report | What it shows |
|-|-|
| `history` | every sow's cycles, or just those of the tags that you name after the file |
| `litters` | each litter's piglets, and where they went |
| `idle` | the days on which sows were neither pregnant nor nursing, by cause |
| `overdue` | the sows that are late for a mating, a check, a birth or a weaning |
| `problems` | missing and doubtful records, and likely tag mix-ups |

A report is as of today, unless `--on` gives another day. `litters`, `idle` and `problems` also take
`--from`, which leaves out what came before that day:

    tmp/main idle example/barn.csv --on 2026-10-01 --from 2026-07-01

A record that fits nowhere in a sow's cycles is *set aside*, and `problems` says why. That report
ends by suggesting other tags for the records that may be under the wrong one:

    Line  Column  Written  Suggested  Fit     Record
      20  sow     412      421        likely  2026-08-08, 9 piglets born alive

`likely` means that the record fills a gap in the other sow's history. `possible` means only that
it fits her, and fits no other similar tag. If a line is listed twice, both sows fit equally well.
A suggestion changes nothing until you edit that line of the records, or accept it in a file of
[decisions](#your-decisions).

The exit code is 0 if a report was printed, even one with problems. It's 2 if the options or the
files can't be used, and then each bad line is listed, and 3 if the output couldn't be written.

## The records

The records are a CSV file in UTF-8, with a header, and rows in any order. Each row has a `date`
(YYYY-MM-DD, the day on which it happened), a `sow` (her ear tag) and an `event`:

| `event` | Means | Other columns |
|-|-|-|
| `entry` | she joined the breeding herd | |
| `mating` | she was mated or inseminated | `boar`, if you like |
| `check-pregnant`, `check-open` | a check found her pregnant, or not | |
| `abortion` | she lost the pregnancy | |
| `birth` | she gave birth | `piglets` born alive |
| `piglet-death` | piglets died in her care | `piglets` |
| `transfer` | piglets were moved from her to another sow | `piglets`, and the other sow's tag in `to` |
| `part-weaning` | some were weaned, and she goes on nursing | `piglets` |
| `weaning` | the rest of the litter was weaned | `piglets` |
| `removal` | she was sold or culled, or died | |

A note in quote marks may have several lines. But two stray quote marks also make one cell of all
that's between them, and would hide a row. So the file is refused if:

- each of the two marks stands alone in its cell, as a ditto does, or
- a second line looks like a row. It does if it has cells for `date`, `sow` and `event`, and either
  the event is one of those above, or the date is right and the tag has a digit and no space.

Anything else is read as a note, even a row that has slips in both its event and its date or tag. If
a real note is refused, reword it or put it on one line.

## The farm's ranges

The program judges the records by how many days each stage may take. These are the defaults, and
both ends of a range are allowed:

| `stage` | `min` | `max` | Means |
|-|-:|-:|-|
| `entry-to-mating` | 0 | 60 | from joining the herd to the first mating |
| `heat` | 0 | 3 | matings up to `max` days after the first count as one |
| `return-to-heat` | 18 | 24 | from a failed mating to the next heat |
| `pregnancy-check` | 21 | 35 | from mating to the pregnancy check |
| `pregnancy` | 110 | 120 | from mating to birth |
| `nursing` | 18 | 35 | from birth to weaning |
| `weaning-to-mating` | 3 | 10 | from weaning to the next mating |

`ranges` prints them as a CSV file. Save it, change the numbers to the farm's own, and pass the file
to any report. A stage that the file leaves out keeps its default.

    tmp/main ranges > tmp/ranges.csv
    tmp/main overdue example/barn.csv --on 2026-10-01 --ranges tmp/ranges.csv

A weaning or a birth that's outside its range is flagged in `problems`. These rules say what else
is made of it:

- **A late weaning.** It's due by `nursing`'s max after the birth, or after she last received piglets.
  While she still has piglets, a weaning up to `weaning-to-mating`'s max after that counts, with the
  piglet records before it, even if she was mated or checked first. By default that's until day 45. A
  later one is set aside if a mating, a check or an abortion came between her litter's last record
  and it, unless that record is itself set aside. If the birth wasn't recorded, see the
  [known limits](#known-limits).
- **An early or late birth.** If no mating fits a recorded birth, but one since her previous birth
  misses `pregnancy` by seven days or less, she's counted as pregnant from the nearest such mating's
  heat. By default that's from 103 to 127 days. The birth is still linked to no mating. After a larger
  miss, she's taken to have had a mating that nobody recorded.

## Tags with a single record

A tag that has only one record is usually a miswritten number. `problems` flags it, and it's then
called a *stray*. `overdue` and `idle` leave strays out, and their headings say how many there are:

    Not counted: 2 tags with a single record

A tag's records are counted up to the report's day and after your decisions, and a transfer counts
for both its tags. A tag that has just an `entry` isn't a stray, since that's all that a gilt has
until she's mated. There are no strays until your records go back more than the longest pregnancy,
and a removal from that first stretch never makes one. The other reports still have the strays.
A miswritten tag that has an entry, or two records, is taken for a real sow.

## Your decisions

`decisions` prints the suggestions as a CSV file. Fill in its column `decision`, and pass it to any
report. The workers' records stay as they are.

    tmp/main decisions example/barn.csv --on 2026-10-01 > tmp/decisions.csv
    tmp/main problems  example/barn.csv --on 2026-10-01 --decisions tmp/decisions.csv

    date,sow,event,piglets,to,boar,column,tag,decision,note
    2026-08-08,412,birth,9,,,sow,421,accept,asked the barn
    2026-07-18,412,piglet-death,1,,,,,void,entered twice

A row names a record by what the workers wrote, so you may sort the records or add to them. You can
add rows of your own, for any record. `column` is `sow` (also if it's blank), or `to` for a transfer.

| `decision` | Means |
|-|-|
| `accept` | read the record as if that column held `tag`, and suggest nothing more for it |
| `reject` | never suggest `tag` for that column of it, so that the next best may appear |
| `void` | read the record as if its line were blank |
| blank | ignore the row |

Among identical records, each accept or void takes the first one that's left, and a reject covers
them all. The file is refused if none is left to take, or if a decided row can't be read, or gives a
tag that the record already has. A decision that names no record is unmatched, and changes nothing.

Each report's heading counts the corrected, voided and unmatched ones. `problems` lists them, and
`history` shows the corrected and voided records under their sows.

For the next round, `decisions` prints your decided rows first, and then the remaining suggestions.
Save it under a new name, since the shell empties the file after `>` before the command can read it:

    tmp/main decisions example/barn.csv --on 2026-10-01 --decisions tmp/decisions.csv > tmp/next.csv

## Known limits

Some problems aren't flagged:

- If a sow was checked pregnant, and is found open after her birth was due, nothing says that a
  birth or a loss went unrecorded. A whole litter may be missing.
- An open check isn't flagged when a pregnant check soon overrules it. If the pregnant check was
  another sow's, the empty sow isn't listed for a mating.
- A removal under the wrong tag takes that sow off `overdue`, even if she's pregnant. Nothing is
  flagged until she has another record.
- A wrong year can give a sow that has no entry years of idle days, with no flag.
- A death or a transfer that's entered twice may not be flagged until the litter ends. Meanwhile
  `litters` shows the wrong number nursing.
- In the first weeks of your records, a piglet record under a gilt's tag gives her a litter, with no
  flag. Her real mating and check may then be set aside, and she's listed for a weaning.
- `problems --from` goes by each problem's date, even an estimated one. So April's report doesn't
  show that a birth in April had no mating in January. Run it without `--from` too.

Some histories come out wrong:

- If a miscount has more piglets leave a litter than it had, that's flagged, but the litter is taken
  to have ended. Until its weaning is recorded, the sow counts as idle, and falls due for a mating.
- If a sow was mated twice in one heat while nursing, the first mating can stay set aside, though her
  next birth fits both.
- If a litter was lost with no record, an early mating and its pregnant check can both be set aside.
  The sow is then listed for a weaning, and not for her birth.
- If a mating wasn't recorded, a pregnant check and a much later abortion or check can be taken for
  two pregnancies, though one would fit. A loss is made up, and a late birth may not be listed.
- A sow that was bought pregnant has her entry set aside if one of her matings, even a failed one, is
  more than a pregnancy before it. Her days before she arrived are then counted.
- A check that's set aside can still hide an unrecorded birth, and so cost that litter its weaning.
  With weanings of 9 on 2026-01-01 and 2026-05-02, and an open check on 2026-01-07, the second weaning
  is set aside. Without the check, it counts.

A file of decisions needs some care:

- If you void a row that was entered twice, and a worker later deletes one copy, the void takes the
  real one.
- A row that's a comma short has its decision in the wrong column, and is ignored without a word.
- `decisions` doesn't keep your notes on the rows that you haven't decided yet.

Some files are slow. A herd of 5,000 sows with 230,000 records takes up to two seconds for `problems`
or `decisions`, and half a second for the others. A thousand decisions add less than a tenth of a
second. But those two commands take longer in two cases:

- A file of that size that holds every row twice takes about 20 seconds.
- They slow with the square of one tag's records. A stand-in tag that has 4,000 takes about eight
  seconds.

## What's proved, and what's tested

The program reads your files, works out each sow's history, and prints reports from that. These
rules are proved of the middle step, for any records and ranges:

- **Decisions.** A decision is only ever matched to a record that says just what it names, and is
  unmatched only if there's none. A record that you didn't accept or void is read as written. An
  accept changes only the tag in the column that you named, to the tag that you gave. Nothing is
  suggested for an accepted record, and a tag that you rejected for a record isn't suggested for it.
- **No record is lost once it has been read.** After your decisions, each record up to the report's
  day is under its tag, once. There it's a sow's entry or removal, or is in one of her cycles, or is
  reported as set aside.
- **Births.** A birth is linked only to a mating of the same animal, within the allowed pregnancy
  length, and no mating has two births. A birth goes without a mating only if none of hers fits
  since her previous birth. A birth record is left out of her cycles only if another is less than a
  pregnancy away, or if it falls after a removal and before the tag's next entry.
- **Piglets.** Every birth has a litter. In each litter, piglets born alive plus those received
  equal those weaned, moved, dead or still nursing, or there's a problem that gives the difference.
  Until the litter has ended, any that are missing count as still nursing. If the birth wasn't
  recorded, the problem gives the fewest that can be missing, and there's none for too many.
  A transfer's row is read as two matching records, one for each sow.
- **Days.** A sow's pregnant, nursing and idle days add up to her days in the herd. Those run from
  her entry, if she has one, until she left, or else until the report's day.
- **Overdue.** A sow in the herd is listed exactly when the farm's last day for her next step has
  passed, unless she's a stray. That step is a mating, a check, a birth or a weaning, and follows
  from her entry, or from the last litter or mating in her history. So a history that comes out wrong
  can give the wrong step. Nobody else is listed. A sow that has an entry, or more than one record, is
  never taken for a stray, and every stray's tag is flagged as having only one record.

It's also proved that the program never writes to your files. The proofs say nothing of a run that
crashes. The rest is only tested:

- **Files and reports.** Tests check that the files are read rightly, that no row is skipped or hidden
  by stray quote marks, and that the order of the rows doesn't matter. They also check the printed
  reports and their totals.
- **Decisions.** Tests check that each accept and void takes effect, so that the reports equal those
  of records edited by hand. They also cover which of several identical records it takes, when a file
  of decisions is refused, and the file that `decisions` prints.
- **Strays.** Tests check that `idle` leaves out just the strays, that no other tag is flagged as one,
  and that `Not counted` has the right number.
- **Entries and removals.** Tests cover which are believed, and so whether a sow has left. A tag with
  no entry, whose records were all set aside, has no next step and is never overdue.
- **Where a record goes.** Tests cover which mating wins when several fit, which litter or mating any
  other record belongs to, and whether it's set aside. They check that none is in two places, and
  that both halves of a transfer reach the right litters.
- **Records that are out of range or disagree.** Tests cover the rules on a late weaning and on an
  early or late birth, and which checks count.
- **What nobody wrote down.** Tests cover finding failed matings, unrecorded events and the end of a
  litter. These decide a sow's next step, and when missing piglets are flagged.
- **Days.** Tests cover whether a day counts as pregnant, nursing or idle, and for what cause. They
  also cover the first day of a sow that has no entry.

The tests compare the printed litters, differences, idle days and overdue list with the true story
of a made-up farm (src/barn.tests), on days along the way. It has its own ranges, several matings in
a heat, transfers, nurse sows, part-weanings and late workers. Its idle days and overdue list are
also compared with strays added. Other tests run the command on records that make no sense, and look
for every row in what it prints.

Suggestions are guesses. On the made-up farm, with consecutive tags and one record in a hundred
wrong, nearly nine in ten of them are right. They find about four in five of the wrong records if
each heat has one mating, and three in four if it may have several and the workers are sometimes
late. Most of those that they miss are matings and checks. Records are tried one at a time, so a
birth and its weaning that are both under the same wrong tag are flagged, but may not be suggested.

## Changing the program

NOTES.md has the rules that must always hold, and the finer ones that this page leaves out. A change
has to pass `stet prove --thorough`, and then `stet test --thorough --scripts`.

In src/, records.stet reads the records, herd.stet sorts them by tag, and cycles.stet builds each
tag's history. The reports are printed by tables.stet and history_report.stet. Each module's tests
are beside it, and these test files have no module of their own:

| File | What it holds |
|-|-|
| reports.tests | how the reports show each record, link and date |
| strays.tests | the tags with a single record, in every report |
| decisions_model.tests | drawn decisions, compared with records that are edited by hand |
| barn.tests | the made-up farm, whose true story herd.tests compares with the reports |
| jumble.tests | a generator of records that make no sense |
| helpers.tests | short ways to write or draw one sow's records |
