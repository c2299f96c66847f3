#!/bin/sh
# Runs the built program, $PROGRAM, on the example. It starts in an empty folder.
set -eu
example=$(dirname "$0")/../example

"$PROGRAM" "$example" --paper HLX-2026-01 --date 2026-06-01 --out paper > printed
echo 'HLX-2026-01 as of 2026-06-01: 7 authors from 4 institutes;' \
  '2 exceptions name this paper; 4 footnotes' | diff - printed
test "$(grep -c 'Y.~Wang' paper/authors.tex)" = 2

"$PROGRAM" "$example" --paper HLX-2027-01 --date 2027-06-01 --out paper --replace > printed
grep -q 'H.~Miller-Reyes' paper/authors.tex

# A private folder stays private, wherever it is, and nothing is left beside it.
mkdir elsewhere
mkdir -m 700 elsewhere/paper
for out in elsewhere/paper elsewhere/paper/ "$PWD/elsewhere/paper"; do
  "$PROGRAM" "$example" --paper HLX-2026-01 --date 2026-06-01 --out "$out" --replace > printed
  ls -ld elsewhere/paper | grep -q '^drwx------'
  test "$(ls -A elsewhere)" = paper
done

# A link to a folder isn't replaced, and nor is the folder.
ln -s ../paper elsewhere/link
for out in elsewhere/link elsewhere/link/; do
  code=0
  "$PROGRAM" "$example" --paper HLX-2026-01 --date 2026-06-01 --out "$out" --replace 2> printed ||
    code=$?
  test "$code" = 3
  grep -q HLX-2027-01 elsewhere/link/authors.tex
done

# A link is the user's, even if it leads to a generated file.
ln -s authors.tex paper/latest.tex
code=0
"$PROGRAM" "$example" --paper HLX-2026-01 --date 2026-06-01 --out paper --replace 2> printed ||
  code=$?
test "$code" = 3
grep -q "won't replace a folder that holds latest.tex" printed
grep -q 'H.~Miller-Reyes' paper/latest.tex

# A broken link to an optional file isn't taken for a missing one.
for table in papers footnotes leads; do
  mkdir "$table"
  cp "$example"/* "$table"
  ln -sf gone.csv "$table/$table.csv"
  code=0
  "$PROGRAM" "$table" --paper HLX-2026-01 --date 2026-06-01 --out unchecked 2> printed || code=$?
  test "$code" = 2
  grep -q "$table.csv" printed
  test ! -e unchecked
done

"$PROGRAM" --help > printed
grep -q usage printed
