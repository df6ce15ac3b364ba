#!/bin/sh
# Runs each report on a long history, and on the most extreme numbers that are allowed.
set -e

python3 - <<'PYTHON'
import random
from datetime import date, timedelta

def write(name, header, rows):
    with open(name, "w") as sheet:
        print(header, file=sheet)
        for row in rows:
            print(*row, sep=",", file=sheet)

def on(day):
    return date(1970, 1, 1) + timedelta(day)

# A hundred nets through ten wet and dry seasons. N7 tears in the last year.
random.seed(1)
fog = [random.randint(0, 20) if day % 365 < 200 else 0 for day in range(3660)]
readings = []
for net in range(100):
    start = 0
    while start < 3650:
        end = start + random.randint(1, 6)
        size = (5 + net % 9) * random.uniform(0.9, 1.1) * (0.4 if net == 7 and start > 3350 else 1)
        readings.append((on(end), f"N{net}", min(1000, round(size * sum(fog[start:end])))))
        start = end

write("long-nets.csv", "net,x,y,tank,pipe", [(f"N{n}", n, 0, 1000, f"P{n // 5}") for n in range(100)])
write("long.csv", "date,net,liters", readings)

# N7 learns the highest ratio to N8. Then N8 nearly fills every day, while N7 goes unread for decades.
readings = [(on(day), "N7", 99999.99) for day in range(9)]
readings += [(on(day), "N7", 0) for day in (19000, 19010, 19020)]
readings += [(on(day), "N8", 1 if day < 9 else 99999.99) for day in range(19021)]
write("extreme-nets.csv", "net,x,y,tank", [("N7", -10**7, -10**7, 10**5), ("N8", 10**7, 10**7, 10**5)])
write("extreme.csv", "date,net,liters", readings)
PYTHON

run() { "$PROGRAM" --history "$site.json" "$@" > out; }

for site in long extreme; do
  run nets "$site-nets.csv"
  run add "$site.csv"
  run repair N7 1970-01-09
  run repairs
  run round
  furthest=$(date -u -d "$(head -n 1 out | tail -c 11) + 28 days" +%F)
  run plan "$furthest"
  [ "$(tail -n 1 out)" = "Read all tanks on $furthest" ] || { cat out; exit 1; }
  run show N7
  run totals
  # Each net's months add up to its total, and so do the Total rows.
  awk 'NR > 1 { printf "%s %.2f\n", $1, $3 }' out | sort > totals
  run totals --by-month
  awk 'NR > 1 { sum[$2] += $3 } END { for (net in sum) printf "%s %.2f\n", net, sum[net] }' out |
    sort | diff totals -
  run cases
  [ "$(tail -n +2 out | cut -c 1-11)" = "mesh of N7 " ] || { cat out; exit 1; }
done
