#!/bin/sh
# Expands one headword with 100,000 phrases, and checks every line. Half belong to a sense each, and
# the others to the headword, which is further above each time.
set -eu

awk 'BEGIN {
  print "a [sea, noun]"
  for (i = 1; i <= 50000; i++) {
    printf "  %d [old]\n    * ~ b%05d [-noun]: x\n  * ~ c%05d\n    1 of ~\n", i, i, i
  }
}' > in

awk 'BEGIN {
  print "a [sea, noun]"
  for (i = 1; i <= 50000; i++) printf "  %d [sea, noun, old]\n    Phrases: a b%05d\n", i, i
  for (i = 1; i <= 50000; i++) printf "%s a c%05d", i == 1 ? "  Phrases:" : ";", i
  print ""
  for (i = 1; i <= 50000; i++) printf "\na b%05d [sea, old]\n  x\n  Phrase of: a (sense %d)\n", i, i
  for (i = 1; i <= 50000; i++) {
    printf "\na c%05d [sea, noun]\n  1 [sea, noun] of a\n  Phrase of: a\n", i
  }
}' > expected

"$PROGRAM" in > out
cmp expected out
