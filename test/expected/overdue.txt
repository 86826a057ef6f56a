Overdue, as of 2026-10-01, by the default ranges

Sow  Overdue for      Days late  Due by      Since
421  mating                  20  2026-09-11  litter ended 2026-09-01
412  pregnancy check         12  2026-09-19  mated 2026-08-15
