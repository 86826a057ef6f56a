Cycle histories, as of 2026-10-01, by the default ranges

Sow 412
     2026-03-02  entered the herd (line 2)
  Cycle 1
     2026-03-23  mated to Duke (line 6)
     2026-03-24  mated to Duke (line 7)
     2026-04-20  checked pregnant (line 12)
     2026-07-16  13 piglets born alive, 115 days after the mating of 2026-03-23 (line 18)
     2026-07-18  1 piglet died (line 27)
     2026-08-10  12 piglets weaned (line 22)
                 = 13 born, 0 received; 12 weaned, 0 moved, 1 dead, 0 nursing
  Cycle 2
     2026-08-15  mated to Earl (line 23)
                 = not checked yet, 47 days after mating
  Idle for 26 days: 21 entry to first mating; 5 weaning to mating
  Problems
     2026-08-08  '9 piglets born alive' was set aside: she has another birth less than a pregnancy away (lines 18, 20)

Sow 421
     2026-03-02  entered the herd (line 3)
  Cycle 1
     2026-04-15  mated to Earl (line 11)
     2026-05-13  checked pregnant (line 15)
    ~2026-08-08  gave birth, 115 days after the mating of 2026-04-15, not recorded
     2026-08-09  3 piglets received from 530 (line 21)
     2026-09-01  12 piglets weaned (line 25)
                 = can't be balanced without the number born: 3 received; 12 weaned, 0 moved, 0 dead
  Idle for 74 days: 44 entry to first mating; 30 weaning to mating
  Problems
    ~2026-08-08  unrecorded birth, between 2026-08-03 and 2026-08-09 (line 21)

Sow 530
     2026-03-02  entered the herd (line 4)
  Cycle 1
     2026-03-24  mated to Earl (line 8)
                 = failed: returned to heat after 21 days
     2026-04-14  mated to Duke (line 10)
     2026-05-12  checked pregnant (line 14)
     2026-08-07  15 piglets born alive, 115 days after the mating of 2026-04-14 (line 19)
     2026-08-09  3 piglets moved to 421 (line 21)
     2026-09-01  10 piglets weaned (line 24)
                 = 15 born, 0 received; 10 weaned, 3 moved, 0 dead, 0 nursing; 2 piglets unaccounted for
  Cycle 2
    ~2026-09-04  mated, not recorded
     2026-09-29  checked pregnant (line 28)
                 = pregnant, 27 days after mating
  Idle for 46 days: 22 entry to first mating; 21 returned to heat; 3 weaning to mating
  Problems
     2026-09-01  2 piglets unaccounted for (lines 19, 21, 24)
    ~2026-09-04  unrecorded mating, between 2026-09-01 and 2026-09-08 (line 28)

Sow 687
     2026-03-02  entered the herd (line 5)
  Cycle 1
     2026-04-06  mated to Earl (line 9)
     2026-05-04  checked not pregnant (line 13)
                 = failed: not pregnant
     2026-05-18  mated to Duke (line 16)
     2026-06-15  checked pregnant (line 17)
     2026-09-10  11 piglets born alive, 115 days after the mating of 2026-05-18 (line 26)
                 = 11 born, 0 received; 0 weaned, 0 moved, 0 dead, 11 nursing
  Idle for 77 days: 42 checked not pregnant; 35 entry to first mating
