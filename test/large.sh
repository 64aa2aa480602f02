#!/bin/sh
# Expands a glossary of 100,000 entries, half of them derived forms, and checks every line.
set -eu

# The numbers have a fixed width, so that alphabetical order is the order of the loops.
awk 'BEGIN {
  for (i = 49999; i >= 0; i--) {
    printf "w%05d|e [sea]\n  1 [old] to ~: {m%05d}\n    1.1 see <w%05de #2>\n", i, i, 49999 - i
    printf "  2 of ~ing\n  + ~ion\n"
  }
}' > in

awk 'BEGIN {
  for (i = 0; i < 50000; i++) {
    stem = sprintf("w%05d", i)
    other = sprintf("w%05d", 49999 - i)
    printf "%se [sea]\n  1 [sea, old] to %se: m%05d\n", stem, stem, i
    printf "    1.1 [sea, old] see %se (sense 2)\n", other
    printf "      → %se (sense 2) [sea]: of %sing\n", other, other
    printf "  2 [sea] of %sing\n  Derived forms: %sion\n\n", stem, stem
    printf "%sion [sea]\n  Derived from: %se\n\n", stem, stem
  }
  printf "Reverse word list\n-----------------\n"
  for (i = 0; i < 50000; i++) printf "m%05d → w%05de (sense 1) [sea, old]\n", i, i
}' > expected

"$PROGRAM" in > out
cmp expected out

# With a mistake under every headword, each is listed on its own line, and nothing is printed.
sed 's/of ~ing/of ~ing]/' in > bad
awk 'BEGIN { for (i = 0; i < 50000; i++) print "bad:" 5 * i + 4 }' > expected
code=0
"$PROGRAM" bad > out 2> err || code=$?
[ "$code" = 1 ]
cmp /dev/null out
cut -d: -f1,2 err | cmp expected -
