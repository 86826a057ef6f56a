date,sow,event,piglets,to,boar,note
2026-03-02,412,entry,,,,
2026-03-02,421,entry,,,,
2026-03-02,530,entry,,,,
2026-03-02,687,entry,,,,
2026-03-23,412,mating,,,Duke,
2026-03-24,412,mating,,,Duke,
2026-03-24,530,mating,,,Earl,
2026-04-06,687,mating,,,Earl,
2026-04-14,530,mating,,,Duke,
2026-04-15,421,mating,,,Earl,
2026-04-20,412,check-pregnant,,,,
2026-05-04,687,check-open,,,,
2026-05-12,530,check-pregnant,,,,
2026-05-13,421,check-pregnant,,,,
2026-05-18,687,mating,,,Duke,
2026-06-15,687,check-pregnant,,,,
2026-07-16,412,birth,13,,,
2026-08-07,530,birth,15,,,
2026-08-08,412,birth,9,,,tag was muddy
2026-08-09,530,transfer,3,421,,
2026-08-10,412,weaning,12,,,
2026-08-15,412,mating,,,Earl,
2026-09-01,530,weaning,10,,,
2026-09-01,421,weaning,12,,,
2026-09-10,687,birth,11,,,
2026-07-18,412,piglet-death,1,,,found in the barn book
2026-09-29,530,check-pregnant,,,,
