# Reviews

## 2027-01-07

Four bugs were found, and each was seen in the built program, with the default ranges.

What was tried:
- Sows' stories at the edges of the rules: births at 109 and 121 days, missing and repeated records,
  matings while nursing, tags used again, strays, and wrong years.
- Odd files: other separators, ditto and inch marks, a byte-order mark, CR line ends, Latin-1, a file
  cut short, the same rows twice, a link, a full disk, and `decisions` piped into `problems`.
- 1,200 random files, half with extreme ranges. None crashed, every row was in `history`, row order
  changed nothing, decisions equalled editing by hand, `Not counted` was right, and the file from
  `decisions` read back unchanged.
- 232,000 records, with and without a stand-in tag. The times are no worse than README.md says.

### Bugs, worst first

**1. Ditto marks can still lose a record without a word.** Run any report `--on 2026-10-01`:

    date;sow;weight;event;note
    2026-03-02;1;141,5;entry;bought
    2026-03-02;2;138,5;entry;"
    2026-03-02;3;150,5;entry;"

- Right: refuse the file, since a quoted cell holds another row (NOTES.md, Reading, and rule 4). It
  is refused if the weights are written as `141.5`.
- Seen: exit 0. Sow 3 is in no report, though she's 153 days late for a mating, and `problems` says
  "There are no problems."
- A row is lost in the same way in a comma file that has `"Ann, Bob"` in a column before `sow`, and
  if the second ditto's row has a slip of its own, such as the date `2026-3-2`.

**2. A late open check hides a checked pregnancy whose end wasn't recorded.** Run
`problems --on 2026-06-30`:

    date,sow,event
    2026-01-01,1,mating
    2026-01-29,1,check-pregnant
    2026-06-23,1,check-open
    2026-06-25,1,mating

- Right: flag an unrecorded birth or loss. The pregnancy ran out of time on 1 May, and NOTES.md says
  that it's flagged once she's mated again or leaves. A whole litter may be missing. It is flagged if
  the open check is left out, or is a pregnant one.
- Seen: "There are no problems." `history` puts the check with the mating of 173 days before, as
  "failed: not pregnant". There's no flag either if the last row is a removal.

**3. A litter with a miscount is taken to have ended.** Here 11 born was typed as 1. Run `idle` and
`overdue`, `--on 2026-05-16`:

    date,sow,event,piglets
    2026-01-01,1,mating
    2026-04-26,1,birth,1
    2026-04-27,1,piglet-death,2

- Right: 20 days of nursing and none idle. NOTES.md says that days with no piglets are idle "unless
  more piglets left it than it had". That's the answer once a weaning on 16 May is added.
- Seen: 1 day of nursing and 19 idle, as "weaning to mating". She's listed as 9 days late for a
  mating, with "litter ended 2026-04-27". `problems` does flag the miscount.

**4. A mating while nursing stays set aside, though a birth bears it out.** Run
`problems --on 2026-09-13`:

    date,sow,event,piglets
    2026-04-26,1,birth,10
    2026-05-18,1,mating
    2026-05-19,1,mating
    2026-05-24,1,weaning,10
    2026-09-11,1,birth,10

- Right: both matings are in her cycle. They're one heat, both fit the birth, and NOTES.md sets such
  a mating aside only "until a birth bears it out". Both are kept if the birth is on 10 September.
- Seen: "'mated' was set aside: she was still nursing (line 3)".

### For the owner to decide

README.md or NOTES.md names each of these, but they could hurt.

- **A gilt that's given a tag on the day of the last sow's removal is lost.** Her entry is set aside,
  which `problems` shows. With no more records, she wasn't on `overdue` 150 days later. A gilt that
  was mated and checked before taking over a tag is listed as late for a first mating instead.
- **A removal under the wrong tag takes a pregnant sow off `overdue`.** Nothing is flagged until she
  has another record, even when her birth is 80 days late.
- **A wrong year can add years of idle days with no flag.** A sow with no entry has a mating on
  2026-01-01, a birth on 2026-04-26, and a weaning typed as 2016-05-21. That gives 3,512 idle days
  and "There are no problems", since the slip makes the records seem to begin in 2016.
- **In the first months, a real sow with one record is on neither `overdue` nor `problems`.** With
  just a birth, 90 days old, she's only a number in `Not counted`. This is an open question.
- **A miswritten tag still turns up overdue** if its one record is an entry, which departs from the
  ticket and is an open question. So does one with two records, such as both matings of a heat.
- **A transfer or a death that's entered twice isn't flagged while the litter is nursing,** and
  `litters` shows the wrong number nursing until then.
- **A sow that was mated while nursing is listed as late for a mating** 11 days after her weaning.
- **`decisions` drops the notes on rows that aren't decided yet,** such as "ask Ann on Monday", and
  any column that the manager has added.
- **A stand-in tag slows `problems`.** With 11,600 of 232,000 records under one, it took 40 seconds,
  and under one second without.

## 2027-01-07, second review

Five more bugs were found, and each was seen in the built program, with the default ranges. The code
hasn't changed since the review above, so its four are still open.

What was tried:
- Stories in which two rules meet: what a set-aside record or an estimated date does to later
  records, checks that disagree, nurse sows, sows bought pregnant, and `--from`.
- A made-up farm of 5,000 sows and 240,000 correct records, which gave no problems. Then the same
  with its first 500 days cut off, with all the matings, pregnant checks, births, deaths or weanings
  left out, with a nursing range that doesn't fit, and with every row twice. None crashed.
- One record taken from each of 5,000 sows. Of the 1,643 spans that were then given for unrecorded
  events, all but one held the true date.
- Notes of several lines, invisible characters in tags, a file with no rows, decisions that outlive
  a change to the records, and time zones.

### Bugs, worst first

**1. A recorded weaning is set aside, and its whole litter is called missing.** Run `litters` and
`problems`, `--on 2026-06-05`:

    date,sow,event,piglets
    2026-01-01,1,mating
    2026-04-26,1,birth,10
    2026-05-29,1,mating
    2026-06-01,1,weaning,10

- Right: 10 born and 10 weaned, with flags for the 36 days and for the mating while nursing
  (NOTES.md, Matings and births). The weaning counts if it's a day sooner, or without that mating.
- Seen: 0 weaned, "weaning not recorded" and "10 piglets unaccounted for". A weaning on 23 May is
  made up, and the real one is set aside because "she had no litter then".
- Another sow's check does it too. Put `2026-05-06,1,check-pregnant` in place of the second mating.
  The check is set aside, but so is the weaning, again for "no litter". Meanwhile `litters` shows 10
  nursing, and she's overdue for a weaning.

**2. Two checks that disagree on one day make her not pregnant, with no flag.** Here sow 12's open
check is under 11. Run `overdue` and `problems`, `--on 2026-09-01`:

    date,sow,event
    2026-06-20,11,entry
    2026-06-20,12,entry
    2026-07-01,11,mating
    2026-07-01,12,mating
    2026-07-29,11,check-open
    2026-07-29,11,check-pregnant

- Right: 11 stays pregnant, or at least the clash is flagged. NOTES.md says that a pregnant check
  overrules an open one if there wasn't time for a new pregnancy between them. Sows that were mated
  together are checked together, so this is how such a mix-up would often look, and 12 lacks a check.
- Seen: "There are no problems", and no suggestion. The pregnant sow is listed as 10 days late for a
  mating, "found not pregnant". She isn't listed if the pregnant check is a day later.

**3. An estimated mating date turns one pregnancy into two.** Run `history --on 2026-06-01`:

    date,sow,event
    2025-11-02,1,entry
    2026-01-22,1,check-pregnant
    2026-04-25,1,abortion

- Right: one unrecorded mating, which ended in the abortion. Any day from 26 December to 1 January
  fits both records within the ranges. That's the answer if the abortion is a day sooner.
- Seen: the mating is put on 25 December, and so `problems` reports an "unrecorded loss of a checked
  pregnancy" and a second mating, on 28 March. No record calls for either.
- With a pregnant check in place of the abortion, she's also missing from `overdue`, though her birth
  was due by 1 May at the latest.

**4. A sow that was bought pregnant loses her entry, if an earlier mating failed.** Run `problems` and
`idle`, `--on 2026-05-10`:

    date,sow,event
    2026-01-01,1,mating
    2026-01-22,1,mating
    2026-02-20,1,check-pregnant
    2026-05-05,1,entry

- Right: no problems, and 5 days in the herd, none idle. She arrived 103 days pregnant, and NOTES.md
  allows such a sow "matings and checks before her entry". The entry stands if it's on 1 May.
- Seen: the entry is set aside, as "she was already in the herd". She has 129 days, 21 of them idle.

**5. A note of several lines can get a short file refused.** Run any report:

    date;sow;event;note
    2026-01-01;1;entry;"Vaccines:
    parvo, 1 Dec
    ery, 8 Dec
    flu, 15 Dec"

- Right: read it. NOTES.md allows semicolons, and a quoted cell of several lines.
- Seen: exit 2, "the header has no column 'date'". A comma file with semicolons in the note fails
  too. This is minor, since it was only seen where the note had more lines than the file had rows.

### For the owner to decide

These follow from README.md or NOTES.md, or look deliberate, but they could hurt.

- **`problems --from` hides new problems whose estimated date is old.** A gilt entered on 2025-12-01,
  and gave birth on 2026-04-26 with no mating. April's report says "There are no problems", since the
  flag is dated in January. A manager who reads each month's problems never sees it.
- **A void outlives its duplicate.** If a row that was entered twice is voided, and a worker later
  deletes one copy, the void takes the real one. A mated gilt is then listed as late for a mating.
  `problems` lists the void, but nothing says that it now takes the last copy.
- **A decision that's a comma short is ignored without a word.** In `2026-01-05,7,mating,,,,,void`,
  the word lands in `tag`. It isn't counted as unmatched, and `decisions` drops the row.
- **An open check that's overruled isn't flagged.** If the pregnant check a week later was another
  sow's, the empty sow drops off `overdue`, and there are "no problems".
- **In the first weeks, a piglet record under a gilt's tag gives her a litter, with no flag.** With
  an entry on 2026-01-01 and a death on 01-11, `problems` is empty. Her real mating on 01-21 and her
  check on 02-18 are then set aside as "still nursing", and she's overdue for a weaning.
- **A pregnant check may not end a litter that was lost with no record.** With a birth on 2026-01-01,
  a mating on 01-13 and a pregnant check on 02-07, both are set aside. On 20 May she's 104 days late
  for a weaning, and not listed for the birth.
- **One heat under a culled sow's tag brings her back.** Its two matings set aside her removal of 81
  days before, which `problems` shows. Six months on she's overdue, with 273 idle days instead of 9.
- **A file that holds every row twice slows `problems`.** It took 23 seconds on 241,000 such rows,
  and under one on as many correct ones.
