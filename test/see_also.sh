#!/bin/sh
# Expands 50,000 headwords with a phrase each, and one phrase that has 50,000 other words, and
# checks every line. "a" names all 50,000 phrases, and each headword names its neighbor's.
set -eu

awk 'BEGIN {
  for (i = 49999; i >= 0; i--) printf "w%05d\n  * ~ a-w%05d, a: x\n", i, i + 1
  printf "a\n  * ~"
  for (i = 0; i < 50000; i++) printf " v%05d", i
  print ": x"
}' > in

awk 'function long_phrase(i) { printf "a"; for (i = 0; i < 50000; i++) printf " v%05d", i }
function phrase(i) { return sprintf("w%05d a-w%05d, a", i, i + 1) }
BEGIN {
  printf "a\n  Phrases: "
  long_phrase()
  for (i = 0; i < 50000; i++) printf "%s %s", i == 0 ? "\n  See also:" : ";", phrase(i)
  printf "\n\n"
  long_phrase()
  printf "\n  x\n  Phrase of: a\n"
  for (i = 0; i < 50000; i++) {
    printf "\nw%05d\n  Phrases: %s\n", i, phrase(i)
    if (i > 0) printf "  See also: %s\n", phrase(i - 1)
    printf "\n%s\n  x\n  Phrase of: w%05d\n", phrase(i), i
  }
}' > expected

"$PROGRAM" in > out
cmp expected out
