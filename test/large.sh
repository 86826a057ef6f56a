#!/bin/sh
# Runs every report on a large herd: 5,000 sows with consecutive tags and seven litters each. The
# records are out of order, and one in a hundred is under the wrong tag.
set -eu

python3 - "${SOWS:-5000}" > barn.csv <<'PYTHON'
import datetime, random, sys

random.seed(1)
rows = []

def write(day, sow, event, piglets="", to=""):
    tag = str(sow)
    if random.randrange(100) == 0:
        tag = tag[:-1] + str((sow + random.randint(2, 9)) % 10)
    rows.append(f"{datetime.date(2023, 1, 1) + datetime.timedelta(day)},{tag},{event},{piglets},{to}")

for pair in range(10000, 10000 + int(sys.argv[1]), 2):
    start = random.randrange(150)
    for sow in (pair, pair + 1):
        write(start, sow, "entry")
        for cycle in range(7):
            day = start + 5 + 145 * cycle
            write(day, sow, "mating")
            write(day + 1, sow, "mating")
            write(day + 28, sow, "check-pregnant")
            born = random.randint(9, 16)
            write(day + 115, sow, "birth", born)
            write(day + 116, sow, "piglet-death", 1)
            if sow % 2:
                write(day + 117, sow, "transfer", 2, pair)
            write(day + 140, sow, "weaning", born - 3 if sow % 2 else born + 1)

random.shuffle(rows)
print("date,sow,event,piglets,to", *(row for row in rows if row.split(",")[1] != row.split(",")[4]), sep="\n")
PYTHON

for report in history litters idle overdue problems; do
  "$PROGRAM" "$report" barn.csv --on 2026-06-01 > "$report.txt"
done

test "$(grep -c '^Sow ' history.txt)" -ge "${SOWS:-5000}"
grep -q ' to 10000' litters.txt
grep -q '^weaning to mating' idle.txt
grep -q ' mating ' overdue.txt
grep -q ' likely ' problems.txt

# No row is lost at this size either: the history names every line below the header.
named=$(grep -oE '\(lines? [0-9, ]+\)$' history.txt | tr -cs '0-9' '\n' | sort -u | grep -c .)
test "$named" -eq "$(($(wc -l < barn.csv) - 1))"
