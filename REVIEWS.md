# Reviews

## 2027-01-07, at d7dee75
**No bug found.**

### What I tried
- About 20,000 random glossaries, against a separate model of the rules in README.md. They had
  ragged indents, derived forms, phrases, homographs, dropped labels and references. 7,846 were
  valid, and the rest had to be refused. Every exit code and dictionary agreed, except that a
  definition keeps an accent as it was typed, in one character or two.
- The boating example cut short at every byte, and damaged at random, 30,000 runs in all. None
  panicked, and none printed both mistakes and a dictionary.
- About 40 cases by hand: text that looks like notation, odd spaces and dashes, other scripts, the
  largest numbers, and "See also" among homographs.
- A link, a pipe, a folder, UTF-16, a full disk, closed streams, the same glossary twice, and the
  program's own output.
- 100,000 senses, forms, phrases, labels or references under one headword, each in under a second.
  A million entries, half of them phrases, took 4.6 s and 2.7 GB.

### For the owner to decide
These break no rule, but each gives a dictionary that you may not have meant, with exit code 0 and
no warning. In the inputs, ⏎ ends a line.

1. **A space just inside `{…}` or `<…>` is dropped, even if it's the only one between two words.**
   `bow: la {proue }du navire` prints "la prouedu navire", and `see <stern >too` prints "see
   sterntoo". Neither README.md nor NOTES.md says so. Should the words stay apart?
2. **Commenting out one line can give what's beneath it to another.** README.md warns of this only
   for a headword, but it's also true of a form, a phrase and a sense.
   - `sail: cloth⏎  # + ~or [person]⏎    1 a skilled ~: {marin}` prints "a skilled sail" and
     "marin → sail (sense 1)".
   - `sail⏎  1 [dated] cloth⏎  # 2 [verb] to go⏎    * ~ on: {continuer}` prints "sail on [dated]".
3. **An unindented sense that has a colon can become a headword.** It's refused only if its number
   could follow the line above. Should these be refused too?
   - `port⏎  1 a gate⏎  + ~er⏎2 a harbor: {port}` has the entry "2 a harbor".
   - `port⏎  1 a gate⏎2: a harbor {port}` has the entry "2".
4. **A colon ends a headword even between digits.** `2:1 purchase: a tackle {palan}` is the entry
   "2", with "palan → 2". It has to be written `2\:1`.
5. **A character that only looks like a mark isn't one.** A word processor may put these in.
   - With an en dash, `[verb, –noun]` drops nothing, and prints "[noun, verb, –noun]".
   - With a no-break hyphen (U+2011), the phrase "anchor‑light" isn't named under "light".
   - `～`, `∼` and `˜` aren't expanded.
   - Under `moor|ing`, `~ʼs` with U+02BC is "moorʼs", as NOTES.md says.
6. **"See also" can lead from the wrong homograph.** bow², the knot, names "port bow", as bow¹ does.
   This is the open question in NOTES.md.

### What README.md calls proved
In a scratch copy with these six slips at once, all 121 claims were still proved, though the tests
failed. README.md now says that each of these jobs is only tested.
- A definition's ordinary words were cut to three characters.
- Only the first two entries were printed.
- A sense number was read backwards, so that `<#1.2>` meant sense 2.1.
- `+ circum~` lost its headword's bar, and gave "circumnavigateion" again.
- A wrong option exited with 0.
- With `--only`, standard input was read in place of the named file.
