Problems in the records, as of 2026-10-01, by the default ranges

Sow         Date  Problem
412   2026-08-08  '9 piglets born alive' was set aside: she has another birth less than a pregnancy away (lines 18, 20)
421  ~2026-08-08  unrecorded birth, between 2026-08-03 and 2026-08-09 (line 21)
530   2026-09-01  2 piglets unaccounted for (lines 19, 21, 24)
530  ~2026-09-04  unrecorded mating, between 2026-09-01 and 2026-09-08 (line 28)

Suggested tag corrections. None has been applied: to accept one, change its line.

Line  Column  Written  Suggested  Fit     Record
  20  sow     412      421        likely  2026-08-08, 9 piglets born alive
