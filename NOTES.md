# Notes

## Open questions
None.

## Rules that must always hold
1. A label applies to its own sense and those beneath it, and never to a neighbor. Only a derived
   form or a phrase can drop one.
2. Every tilde expands to exactly the headword or stem in scope.
3. Words that share a spelling keep separate entries and separate references.
4. A reference leads to the very sense that it names. If it could mean two words, or none, I'm told.
5. Every translation that I marked leads back to its own headword and sense, and to no other.
6. If my glossary has a mistake, I'm told its line, and get no half-right dictionary.
7. A sense goes to a derived form only if I indented it beneath that form.
8. A phrase has exactly one owner, and each names the other. Its labels are its own and that
   owner's, less those I dropped.
9. Adding a phrase never changes the labels, sense number or tildes of a line outside it.
10. A "See also" line names only phrases that have that entry's word in them, and never the entry
    itself or a phrase that it or its senses own.
11. "See also" lines change nothing else that's printed.

## Other rules
- Entries and translations are sorted letter by letter, ignoring case, accents, spaces and
  punctuation, with œ as oe and æ as ae. No language's own alphabet is used, so Hindi's vowel signs
  are ignored too, and Hawaiian's ʻ comes after z. Homographs are in the order of their numbers.
- Case and accents count in a spelling, so `<Bow>` doesn't find "bow". An accent typed as one
  character or as two is the same, but a straight and a curly apostrophe differ.
- All that's before the labels or the colon is the spelling, as in `sail (n.)`, `+ ~or, ~er` and
  `++ ~ly`, whose second `+` is kept.
- A character that only looks like a mark, such as `～`, `∼` or `˜`, is a plain one.
- Each line is read as it stands. So the rest of a wrapped line can become a sense or a headword,
  two lines that run together are one, and what's beneath a sense, a form or a phrase that's
  commented out joins the lines above.
- A tilde is the stem only before an ending, which begins with an unescaped letter or accent, or
  with a derived form's bar. So `~\s` and `~(s)` have the whole headword. `~ʼs` has the stem, since
  that apostrophe, U+02BC, is a letter, unlike `'` and `’`.
- Inside a derived form, a tilde means that form. The form takes the labels of its headword's line,
  less those it drops, and none from the headword's numbered senses.
- A derived form that has no bar, and doesn't end in a tilde, is all stem.
- In a headword, a label, a translation or a reference, any run of spaces of any kind is one plain
  space. A definition's other words keep their no-break spaces.
- `{a }{ b}` prints one space, and not two. A space just inside a bracket is printed beside a letter
  or a decimal digit of any script, even an escaped one, but not beside `½`, `²` or a joiner.
- An escaped space is kept as it is. It counts in a spelling.
- Byte order marks, soft hyphens, zero-width spaces, word joiners and marks of direction are dropped
  wherever they are, even in a definition. Other invisible characters are kept and count in a
  spelling, since some shape letters, as the zero-width joiner and non-joiner do. Those two may
  stand between a tilde and its ending.
- Homograph numbers may have gaps, and a word may have one though no other shares its spelling.
- A headword that ends in a superscript digit is refused, since it would look like a homograph.
  `m\²` is allowed, and is kept apart from `m^2`, though they print alike.
- A tilde in a reference is only a spelling, so in a homograph, write `<#2>` or `<~^1 #2>`. In a
  phrase's numbered senses, only the second will do.
- Labels are shown outermost first, and once each. A tilde in a label is expanded where it's written.
- What follows a label's `-` is read as any label is, so `- noun` drops "noun", `--ish` drops
  "-ish", and `-` alone is an empty label. A label may be dropped twice on one line, and
  `[noun, -noun]` is the same as `[-noun, noun]`. Other dashes are plain characters.
- A label in the middle of a definition is refused, since it's not clear what it would cover.
- A sense needs a definition, a sense beneath it or a phrase. Its number may end with a period. A
  colon can't touch the number, so `2: a harbor` is refused.
- An unindented line that begins with `+` or `*` is refused as a slip. So is one that begins with a
  sense number that could follow the line above, or the last line outside any phrase, or could be
  the next of the headword's own senses, which is 1 if it has none. A space, a colon or a `[` ends
  that number, so after sense 1, `2:1 purchase` is reported as this slip. Other headwords may begin
  with a number.
- A colon between digits is refused even if the first is escaped, as in `\2:1 purchase`. It isn't if
  the second is, as in `2:\1`, or if either comes from a tilde.
- No space is needed after a `+` or a `*`.
- An unindented `#` before a letter or a decimal digit of any script is a faulty headword. It ends
  the entry above, and the indented lines beneath it add no mistakes. `#½` begins a comment.
- Beneath a sense, each reference quotes its target's definition, if it has one. Quotes go one level
  deep, so references may form a circle, and that isn't reported.
- For "See also", a space of any kind parts a phrase's words, and so does an escaped space, hyphen
  or comma. Other dashes don't.
- A headword of several words isn't one of its phrase's words, so "lee shore track", written under
  "lee shore", is named under "lee" and "shore".
- A translation that one sense marks twice is listed once. With no translations, the reverse list
  and its heading are left out.
- Runs of spaces and tabs become one space. Other control characters, and Unicode's line and
  paragraph separators, are refused even in a comment, so a line ends only with LF or CR LF.
- Only the first mistake of notation under each headword is reported, and only the first line that
  isn't UTF-8. A missing definition is reported once its headword has no other such mistake.
  References are checked once there's no other mistake.
- Thousands of homographs of one word needn't be fast.
