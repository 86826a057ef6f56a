Idle days, as of 2026-10-01, by the default ranges

Cause                     Days   Share  Sows
entry to first mating      122   14.3%     4
checked not pregnant        42    4.9%     1
weaning to mating           35    4.1%     2
returned to heat            21    2.5%     1

idle in all                220   25.8%
pregnant, or presumed so   537   63.0%
nursing                     95   11.2%
in the herd                852  100.0%
