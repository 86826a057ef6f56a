Litters, as of 2026-10-01, by the default ranges

Sow        Began  Born  Received  Weaned  Moved  Dead  Nursing  Notes
412   2026-07-16    13         0      12      0     1        0
421  ~2026-08-08     ?         3      12      0     0        ?  3 from 530; birth not recorded
530   2026-08-07    15         0      10      3     0        0  3 to 421; ! 2 piglets unaccounted for
687   2026-09-10    11         0       0      0     0       11
