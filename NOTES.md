# Notes

## Rules that must always hold
1. A label applies to its own sense and those beneath it, and never to a neighbor. Only a derived
   form or a phrase can drop one.
2. Every tilde expands to exactly the headword or stem in scope.
3. Words that share a spelling keep separate entries and separate references.
4. A reference leads to the very sense that it names. If it could mean two words, or none, I'm told.
5. Every translation that I marked leads back to its own headword and sense, and to no other.
6. If my glossary has a mistake, I'm told its line, and get no half-right dictionary.
7. A sense goes to a derived form only if I indented it beneath that form.
8. A phrase has exactly one owner, and each names the other. Its labels are its own and that
   owner's, less those I dropped.
9. Adding a phrase never changes the labels, sense number or tildes of a line outside it.
10. A "See also" line names only phrases that have that entry's word in them, and never the entry
    itself or a phrase that it or its senses own.
11. "See also" lines change nothing else that's printed.

## Other rules
These are the rules that neither SPEC.md nor README.md gives.

### Characters and spellings
- A run of spaces and tabs becomes one space. In a spelling, a label, a translation or a reference,
  so does a run of any kinds of space, but a definition's other words keep their no-break spaces. An
  escaped space is kept as it is, and counts in a spelling. Spaces just inside brackets print as at
  most one, even in `{a }{ b}`.
- Beside a bracket, and after an unindented `#`, a letter or a digit may be of any script, but `½`,
  `²` and joiners don't count. Beside a bracket, it may be escaped.
- Control characters other than tabs are refused, even in a comment, and so are Unicode's line and
  paragraph separators. So a line ends only with LF or CR LF.
- Byte order marks, soft hyphens, zero-width spaces, word joiners and marks of direction are dropped
  wherever they are, even in a definition. Other invisible characters are kept and count in a
  spelling, since some shape letters, as the zero-width joiner and non-joiner do. Those two may
  stand between a tilde and its ending.
- Case and accents count in a spelling, so `<Bow>` doesn't find "bow". An accent typed as one
  character or as two is the same.
- Homograph numbers may have gaps, and a word may have one though no other shares its spelling.
- A headword that ends in a superscript digit is refused, since it would look like a homograph.
  `m\²` is allowed, and is kept apart from `m^2`, though they print alike.
- A colon between digits is refused even if the first is escaped, as in `\2:1 purchase`. It isn't if
  the second is, as in `2:\1`, or if either comes from a tilde.

### Tildes and references
- A tilde is the stem only before an ending, which begins with an unescaped letter or accent, or
  with a derived form's bar. So `~\s` and `~(s)` have the whole headword.
- A derived form that has no bar, and doesn't end in a tilde, is all stem.
- A tilde in a reference is only a spelling, so in a homograph, write `<#2>` or `<~^1 #2>`. In a
  phrase's numbered senses, only the second will do.
- Beneath a sense, each reference quotes its target's definition, if it has one. Quotes go one level
  deep, so references may form a circle, and that isn't reported.

### Labels, senses and phrases
- Labels are shown outermost first, and once each. A label's tilde is expanded where it's written.
- What follows a label's `-` is read as any label is, so `- noun` drops "noun", `--ish` drops
  "-ish", and `-` alone is an empty label. A label may be dropped twice on one line, and
  `[noun, -noun]` is the same as `[-noun, noun]`.
- A label in the middle of a definition is refused, since it's not clear what it would cover.
- A sense needs a definition, a sense beneath it or a phrase. Its number may end with a period. A
  colon can't touch the number, so `2: a harbor` is refused.
- No space is needed after a `+` or a `*`.
- For "See also", a space of any kind parts a phrase's words, and so does an escaped space, hyphen
  or comma. Other dashes don't.
- A headword of several words isn't one of its phrase's words, so "lee shore track", written under
  "lee shore", is named under "lee" and "shore".

### What's printed
- Entries and translations are sorted letter by letter, ignoring case, accents, spaces and
  punctuation, with œ as oe and æ as ae. No language's own alphabet is used, so Hindi's vowel signs
  are ignored too, and Hawaiian's ʻ comes after z. Homographs are in the order of their numbers.
- A translation that one sense marks twice is listed once. With no translations, the reverse list
  and its heading are left out.
- Only the first mistake of notation under each headword is reported, and only the first line that
  isn't UTF-8. A missing definition is reported once its headword has no other such mistake.
  References are checked once there's no other mistake.
- A refused line such as `#1 genoa` is a faulty headword. It ends the entry above, and the indented
  lines beneath it add no mistakes.
- After sense 1, an unindented `2:1 purchase` is reported for its indent, and not for its colon.
- Thousands of homographs of one word needn't be fast.
