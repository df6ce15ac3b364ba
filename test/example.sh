#!/bin/sh
# Follows README.md's example with the built program, $PROGRAM. It runs in an empty folder.
set -e
example="$(dirname "$0")/../example"

expect_text() {
  grep -qF -- "$1" out || { echo "expected '$1', but got: $(cat out)"; exit 1; }
}

"$PROGRAM" nets "$example/nets.csv" > out
"$PROGRAM" add "$example/before.csv" > out
expect_text '1. Check pipe bajo'
expect_text '2. Check the mesh and gutter of Cruz'

"$PROGRAM" repair bajo 2026-08-30 --note "cleared algae" > out
"$PROGRAM" repair Cruz 2026-08-30 > out
"$PROGRAM" add "$example/before.csv" "$example/after.csv" > out
expect_text '1. Check the mesh and gutter of Cruz'

"$PROGRAM" repairs > out
expect_text 'Bajo1  restored'
expect_text 'Cruz   not restored'

"$PROGRAM" plan 2026-09-25 > out
expect_text 'Cruz      750      188      3  2026-09-21          4        416'
expect_text 'Empty on 2026-09-24: Alto2, Alto3, Cruz'

# Every tank in the example is emptied when it's read, so the total is the sum of the sheets.
liters=$(awk -F, 'FNR > 1 { sum += $3 } END { print sum }' "$example/before.csv" "$example/after.csv")
"$PROGRAM" totals | grep '^Total' > out
expect_text " $liters "

"$PROGRAM" totals --by-month | awk '$2 == "Total" { sum += $3 } END { print "", sum, "" }' > out
expect_text " $liters "
