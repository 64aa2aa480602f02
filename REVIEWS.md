# Reviews
The owner has settled all twelve numbered cases below. Cases 1, 3, 4, 6 and 8 have since been
mended, and the others stay as they're described. README.md and NOTES.md have today's rules.

## 2027-01-07, at d7dee75
**No bug found.**

### What I tried
- About 20,000 random glossaries, against a separate model of the rules in README.md. They had
  ragged indents, derived forms, phrases, homographs, dropped labels and references. 7,846 were
  valid, and the rest had to be refused. Every exit code and dictionary agreed, except that a
  definition keeps an accent as it was typed, in one character or two.
- The boating example cut short at every byte, and damaged at random, 30,000 runs in all. None
  panicked, and none printed both mistakes and a dictionary.
- About 40 cases by hand: text that looks like notation, odd spaces and dashes, other scripts, the
  largest numbers, and "See also" among homographs.
- A link, a pipe, a folder, UTF-16, a full disk, closed streams, the same glossary twice, and the
  program's own output.
- 100,000 senses, forms, phrases, labels or references under one headword, each in under a second.
  A million entries, half of them phrases, took 4.6 s and 2.7 GB.

### For the owner to decide
These break no rule, but each gives a dictionary that you may not have meant, with exit code 0 and
no warning. In the inputs, ⏎ ends a line.

1. **A space just inside `{…}` or `<…>` is dropped, even if it's the only one between two words.**
   `bow: la {proue }du navire` prints "la prouedu navire", and `see <stern >too` prints "see
   sterntoo". Neither README.md nor NOTES.md says so. Should the words stay apart?
2. **Commenting out one line can give what's beneath it to another.** README.md warns of this only
   for a headword, but it's also true of a form, a phrase and a sense.
   - `sail: cloth⏎  # + ~or [person]⏎    1 a skilled ~: {marin}` prints "a skilled sail" and
     "marin → sail (sense 1)".
   - `sail⏎  1 [dated] cloth⏎  # 2 [verb] to go⏎    * ~ on: {continuer}` prints "sail on [dated]".
3. **An unindented sense that has a colon can become a headword.** It's refused only if its number
   could follow the line above. Should these be refused too?
   - `port⏎  1 a gate⏎  + ~er⏎2 a harbor: {port}` has the entry "2 a harbor".
   - `port⏎  1 a gate⏎2: a harbor {port}` has the entry "2".
4. **A colon ends a headword even between digits.** `2:1 purchase: a tackle {palan}` is the entry
   "2", with "palan → 2". It has to be written `2\:1`.
5. **A character that only looks like a mark isn't one.** A word processor may put these in.
   - With an en dash, `[verb, –noun]` drops nothing, and prints "[noun, verb, –noun]".
   - With a no-break hyphen (U+2011), the phrase "anchor‑light" isn't named under "light".
   - `～`, `∼` and `˜` aren't expanded.
   - Under `moor|ing`, `~ʼs` with U+02BC is "moorʼs", as NOTES.md says.
6. **"See also" can lead from the wrong homograph.** bow², the knot, names "port bow", as bow¹ does.
   This is the open question in NOTES.md.

### What README.md calls proved
In a scratch copy with these six slips at once, all 121 claims were still proved, though the tests
failed. README.md now says that each of these jobs is only tested.
- A definition's ordinary words were cut to three characters.
- Only the first two entries were printed.
- A sense number was read backwards, so that `<#1.2>` meant sense 2.1.
- `+ circum~` lost its headword's bar, and gave "circumnavigateion" again.
- A wrong option exited with 0.
- With `--only`, standard input was read in place of the named file.

## 2027-01-07, a second review, at 0ff8551
**No bug found.** I looked where the review above didn't. As the issue asked, I didn't check what
README.md calls proved.

### What I tried
- 144,567 characters of Unicode 14, each in a stem, a label, a translation and a reference, and
  after a tilde. Every entry and link was right. Nor was there a panic with any assigned character
  in an indent, a number or an escape. I left out the private-use ones.
- The boating example, shuffled 3,000 times, with mixed line ends, comments and both ways to type an
  accent. The dictionary differed only in how its accents were typed. One mistake put into each was
  reported once, on its own line, with or without `--only`.
- About 60 cases by hand: wrapped lines, other dictionaries' habits, the wording of the messages,
  and the order of words in other scripts.
- Each standard stream stalled for five minutes, or non-blocking. A terminal, a socket, input a byte
  at a time, signals and a limit on file size. Nothing was lost with exit code 0.
- Wrong and repeated options, and file names with a hyphen, a line break or invalid UTF-8.
- 14 large inputs of odd shapes, each in under a second, such as a line of 10 MB, senses 1,000 deep,
  a circle of 100,000 references and 50,000 dropped labels.

### For the owner to decide
These add to the six above. Each exits with 0 and no warning.

7. **Hindi words are sorted without their vowel signs,** as if those were accents. The entries कमल,
   काठ, कील and कुआँ are in order both in a Hindi dictionary and in Unicode, but print as कुआँ, काठ,
   कमल, कील. Also, Hawaiian's ʻ (U+02BB) sorts after z, so "ʻiako" follows "yawl". This is the
   nearest to a bug, but NOTES.md says that no language's own alphabet is used. Do you need these?
8. **A comment at the end of a line is part of the entry.** `sail: {voile} # was {toile}` prints the
   note, and lists "toile → sail". `sail # todo⏎  1 a ~` has the entry "sail # todo".
9. **A wrapped line can become a sense or a headword.** README.md doesn't warn against wrapping.
   - `fathom⏎  1 a depth of about⏎    2 yards: {brasse}` gives "brasse → fathom (sense 2)".
   - `sail⏎  1 a cloth that drives a⏎boat: {voile}⏎  + ~or` gives "voile → boat" and "boator".
10. **Two lines that run together are read as one,** so a translation leads to the wrong place.
    - `cat` of a file with `bow: the front: {proue}` and no last line end, and then one with
      `stern: the back of the ~: {poupe}`, gives "poupe → bow" and no entry for "stern".
    - `bow⏎  1 front {proue} 2 a knot {nœud}`, as in print, gives "nœud → bow (sense 1)".
11. **All that's before the labels or the colon is the spelling.** Should any of these be refused?
    - `sail (n.): two ~s` prints "two sail (n.)s".
    - Under "sail", `+ ~or, ~er` is one entry, "sailor, sailer". With its colon forgotten,
      `+ ~or one who sails` is the entry "sailor one who sails".
    - Doubling a mark to nest a line, as in `++ ~ly` or `** set ~ for: …`, gives the entries
      "+ sailly" and "* set sail for".
12. **A straight and a curly apostrophe are different spellings.** "bo’s’n chair" isn't named under
    "bo's'n", and `{l'ancre}` and `{l’ancre}` each get a line of the reverse list.
