#!/bin/sh
# Runs README.md's example with the built program, $PROGRAM. It runs in an empty folder.
set -e
project="$(dirname "$0")/.."
example="$project/example"

fogwatch() { "$PROGRAM" "$@"; }

expect_text() {
  grep -qF -- "$1" out || { echo "expected '$1', but got: $(cat out)"; exit 1; }
}

# Each command in a console block has to print just what's shown below it.
cp -R "$example" .
awk '/^```/ { is_shown = ($0 == "```console"); next } is_shown' "$project/README.md" > shown
sed -n 's/^\$ //p' shown | while read -r command; do
  echo "\$ $command"
  eval "$command"
done > out
diff shown out
expect_text 'Cruz   not restored'

# Sheets that were added before change nothing.
"$PROGRAM" add "$example/before.csv" "$example/after.csv" > out
expect_text '1. Check the mesh and gutter of Cruz'

# Every tank in the example is emptied when it's read, so the total is the sum of the sheets.
liters=$(awk -F, 'FNR > 1 { sum += $3 } END { print sum }' "$example/before.csv" "$example/after.csv")
"$PROGRAM" totals | grep '^Total' > out
expect_text " $liters "

"$PROGRAM" totals --by-month | awk '$2 == "Total" { sum += $3 } END { print "", sum, "" }' > out
expect_text " $liters "
