Idle days, as of 2026-10-01, by the default ranges

Cause                     Days   Share  Sows
entry to first mating      122   14.3%     4
checked not pregnant        42    4.9%     1
weaning to mating           38    4.5%     3
returned to heat            21    2.5%     1

idle in all                223   26.2%
pregnant, or presumed so   534   62.7%
nursing                     95   11.2%
in the herd                852  100.0%
