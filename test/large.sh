#!/bin/sh
# Runs every report on a large herd: 5,000 sows with consecutive tags and seven litters each. The
# records are out of order, and one in a hundred is under the wrong tag.
set -eu

python3 - "${SOWS:-5000}" > barn.csv <<'PYTHON'
import datetime, random, sys

random.seed(1)
rows = []

def write(day, sow, event, piglets="", to=""):
    tag = str(sow)
    if random.randrange(100) == 0:
        tag = tag[:-1] + str((sow + random.randint(2, 9)) % 10)
    rows.append(f"{datetime.date(2023, 1, 1) + datetime.timedelta(day)},{tag},{event},{piglets},{to}")

for pair in range(10000, 10000 + int(sys.argv[1]), 2):
    start = random.randrange(150)
    for sow in (pair, pair + 1):
        write(start, sow, "entry")
        for cycle in range(7):
            day = start + 5 + 145 * cycle
            write(day, sow, "mating")
            write(day + 1, sow, "mating")
            write(day + 28, sow, "check-pregnant")
            born = random.randint(9, 16)
            write(day + 115, sow, "birth", born)
            write(day + 116, sow, "piglet-death", 1)
            if sow % 2:
                write(day + 117, sow, "transfer", 2, pair)
            write(day + 140, sow, "weaning", born - 3 if sow % 2 else born + 1)

random.shuffle(rows)
print("date,sow,event,piglets,to", *(row for row in rows if row.split(",")[1] != row.split(",")[4]), sep="\n")
PYTHON

for report in history litters idle overdue problems; do
  "$PROGRAM" "$report" barn.csv --on 2026-06-01 > "$report.txt"
done

test "$(grep -c '^Sow ' history.txt)" -ge "${SOWS:-5000}"
grep -q ' to 10000' litters.txt
grep -q '^weaning to mating' idle.txt
grep -q ' mating ' overdue.txt
grep -q ' likely ' problems.txt

# No row is lost at this size either: the history names every line below the header.
named=$(grep -oE '\(lines? [0-9, ]+\)$' history.txt | tr -cs '0-9' '\n' | sort -u | grep -c .)
test "$named" -eq "$(($(wc -l < barn.csv) - 1))"

# Stray tags add a line to the headings of idle and overdue, and change nothing else in them.
{ cat barn.csv; seq 900 | sed 's/.*/2025-01-01,X&,mating,,/'; } > strays.csv
for report in idle overdue; do
  "$PROGRAM" "$report" strays.csv --on 2026-06-01 > strays.txt
  test "$(sed -n 2p strays.txt)" = 'Not counted: 900 tags with a single record'
  sed 2d strays.txt | cmp - "$report.txt"
done

# A round of decisions: accept, reject or void the first suggestion for each record.
"$PROGRAM" decisions barn.csv --on 2026-06-01 > suggested.csv
python3 - <<'PYTHON'
records = open("barn.csv").read().splitlines()
lines = {}
for at, record in enumerate(records):
    lines.setdefault(record, at)

header, *suggested = open("suggested.csv").read().splitlines()
decided, seen = [header], set()
for row in suggested:
    *record, boar, column, tag, _, note = row.split(",")
    at = lines[",".join(record)]
    if at in seen:
        continue
    seen.add(at)
    decision = {0: "void", 1: "reject"}.get(len(seen) % 10, "accept")
    decided.append(",".join([*record, boar, column, tag, decision, note]))
    if decision != "reject":
        record[1 if column == "sow" else 4] = tag
        records[at] = ",".join(record) if decision == "accept" else ""

print(*decided, sep="\n", file=open("decided.csv", "w"))
print(*records, sep="\n", file=open("edited.csv", "w"))
PYTHON
test "$(wc -l < decided.csv)" -gt "$((${SOWS:-5000} / 5))"

# Apart from the decisions and the suggestions, each report is that of the edited records.
findings() {
  sed '/^Suggested tag/,$d' | grep -vE '^$|Decision|(voided|corrected from .*) \(line'
}

counts="$(grep -c ,accept, decided.csv) corrected, $(grep -c ,void, decided.csv) voided, 0 unmatched"
for report in history litters idle overdue problems; do
  "$PROGRAM" "$report" barn.csv --on 2026-06-01 --decisions decided.csv > decided.txt
  grep -qx "Decisions: $counts" decided.txt
  "$PROGRAM" "$report" edited.csv --on 2026-06-01 | findings > edited.txt
  findings < decided.txt | cmp - edited.txt
done

"$PROGRAM" decisions barn.csv --on 2026-06-01 --decisions decided.csv > next.csv
head -n "$(wc -l < decided.csv)" next.csv | cmp - decided.csv
