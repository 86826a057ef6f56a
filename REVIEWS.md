# Reviews

## 2027-01-07

Four bugs were found, and each was seen in the built program, with the default ranges.

What was tried:
- Sows' stories at the edges of the rules: births at 109 and 121 days, missing and repeated records,
  matings while nursing, tags used again, strays, and wrong years.
- Odd files: other separators, ditto and inch marks, a byte-order mark, CR line ends, Latin-1, a file
  cut short, the same rows twice, a link, a full disk, and `decisions` piped into `problems`.
- 1,200 random files, half with extreme ranges. None crashed, every row was in `history`, row order
  changed nothing, decisions equalled editing by hand, `Not counted` was right, and the file from
  `decisions` read back unchanged.
- 232,000 records, with and without a stand-in tag. The times are no worse than README.md says.

### Bugs, worst first

**1. Ditto marks can still lose a record without a word.** Run any report `--on 2026-10-01`:

    date;sow;weight;event;note
    2026-03-02;1;141,5;entry;bought
    2026-03-02;2;138,5;entry;"
    2026-03-02;3;150,5;entry;"

- Right: refuse the file, since a quoted cell holds another row (NOTES.md, Reading, and rule 4). It
  is refused if the weights are written as `141.5`.
- Seen: exit 0. Sow 3 is in no report, though she's 153 days late for a mating, and `problems` says
  "There are no problems."
- A row is lost in the same way in a comma file that has `"Ann, Bob"` in a column before `sow`, and
  if the second ditto's row has a slip of its own, such as the date `2026-3-2`.

**2. A late open check hides a checked pregnancy whose end wasn't recorded.** Run
`problems --on 2026-06-30`:

    date,sow,event
    2026-01-01,1,mating
    2026-01-29,1,check-pregnant
    2026-06-23,1,check-open
    2026-06-25,1,mating

- Right: flag an unrecorded birth or loss. The pregnancy ran out of time on 1 May, and NOTES.md says
  that it's flagged once she's mated again or leaves. A whole litter may be missing. It is flagged if
  the open check is left out, or is a pregnant one.
- Seen: "There are no problems." `history` puts the check with the mating of 173 days before, as
  "failed: not pregnant". There's no flag either if the last row is a removal.

**3. A litter with a miscount is taken to have ended.** Here 11 born was typed as 1. Run `idle` and
`overdue`, `--on 2026-05-16`:

    date,sow,event,piglets
    2026-01-01,1,mating
    2026-04-26,1,birth,1
    2026-04-27,1,piglet-death,2

- Right: 20 days of nursing and none idle. NOTES.md says that days with no piglets are idle "unless
  more piglets left it than it had". That's the answer once a weaning on 16 May is added.
- Seen: 1 day of nursing and 19 idle, as "weaning to mating". She's listed as 9 days late for a
  mating, with "litter ended 2026-04-27". `problems` does flag the miscount.

**4. A mating while nursing stays set aside, though a birth bears it out.** Run
`problems --on 2026-09-13`:

    date,sow,event,piglets
    2026-04-26,1,birth,10
    2026-05-18,1,mating
    2026-05-19,1,mating
    2026-05-24,1,weaning,10
    2026-09-11,1,birth,10

- Right: both matings are in her cycle. They're one heat, both fit the birth, and NOTES.md sets such
  a mating aside only "until a birth bears it out". Both are kept if the birth is on 10 September.
- Seen: "'mated' was set aside: she was still nursing (line 3)".

### For the owner to decide

README.md or NOTES.md names each of these, but they could hurt.

- **A gilt that's given a tag on the day of the last sow's removal is lost.** Her entry is set aside,
  which `problems` shows. With no more records, she wasn't on `overdue` 150 days later. A gilt that
  was mated and checked before taking over a tag is listed as late for a first mating instead.
- **A removal under the wrong tag takes a pregnant sow off `overdue`.** Nothing is flagged until she
  has another record, even when her birth is 80 days late.
- **A wrong year can add years of idle days with no flag.** A sow with no entry has a mating on
  2026-01-01, a birth on 2026-04-26, and a weaning typed as 2016-05-21. That gives 3,512 idle days
  and "There are no problems", since the slip makes the records seem to begin in 2016.
- **In the first months, a real sow with one record is on neither `overdue` nor `problems`.** With
  just a birth, 90 days old, she's only a number in `Not counted`. This is an open question.
- **A miswritten tag still turns up overdue** if its one record is an entry, which departs from the
  ticket and is an open question. So does one with two records, such as both matings of a heat.
- **A transfer or a death that's entered twice isn't flagged while the litter is nursing,** and
  `litters` shows the wrong number nursing until then.
- **A sow that was mated while nursing is listed as late for a mating** 11 days after her weaning.
- **`decisions` drops the notes on rows that aren't decided yet,** such as "ask Ann on Monday", and
  any column that the manager has added.
- **A stand-in tag slows `problems`.** With 11,600 of 232,000 records under one, it took 40 seconds,
  and under one second without.
