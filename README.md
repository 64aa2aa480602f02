# expand-entries

This command is for someone who compiles a glossary, such as an English-French one for boating. You
write your entries in a printed dictionary's shorthand, with numbered senses, usage labels and a
tilde for the headword. It prints them in full, with the tildes expanded, the labels shown on each
sense that they cover, and the references quoted. Then it prints a reverse word list, which leads
from your translations back to their headwords.

## Running it
From the project's folder, these commands build the program, write a small glossary and expand it:

```sh
stet build -o tmp/expand-entries
cat > tmp/glossary.txt <<'END'
navigat|e [nautical]
  1 [dated] to ~ a ship: {naviguer}
    1.1 [US] to be its ~or
  2 to find the way; compare <#1.1>
  + ~ion: celestial ~: {~} astronomique
END
tmp/expand-entries tmp/glossary.txt
```

The last command prints this:

```text
navigate [nautical]
  1 [nautical, dated] to navigate a ship: naviguer
    1.1 [nautical, dated, US] to be its navigator
  2 [nautical] to find the way; compare navigate (sense 1.1)
    → navigate (sense 1.1) [nautical, dated, US]: to be its navigator
  Derived forms: navigation

navigation [nautical]
  celestial navigation: navigation astronomique
  Derived from: navigate

Reverse word list
-----------------
navigation → navigation [nautical]
naviguer → navigate (sense 1) [nautical, dated]
```

Add `--only entries` or `--only reverse` to print just one of the two sections. If you name no file,
the program reads standard input. There's a longer glossary in examples/boating.txt, and its output
is in examples/boating.expanded.txt.

If the glossary has mistakes, the program prints no dictionary, lists them on standard error as
`FILE:LINE: what's wrong`, and exits with 1. It exits with 2 for a wrong option or a file that can't
be read, and with 3 if the output couldn't be written. A closed pipe, as after `| head`, ends it
quietly with 141.

## The notation
A glossary is UTF-8 text. Blank lines are passed over, and so are comments, which are lines that
begin with `#`. Each other line is one of these, and can be of any length:

| Line | What it is |
|-|-|
| `headword [labels]: definition` | An entry. It isn't indented. The labels are optional, and so is the definition if anything is beneath it. |
| `2.1 [labels] definition` | A sense, which is indented. Its number says where it belongs, at any indent: 2.1 is beneath 2. Numbers start at 1 and have no gaps. One colon at the start of the definition is dropped, as in `1 [dated]: a gate` or `2 : a harbor`, and `\:` is kept. |
| `+ ~ion [labels]: definition` | A derived form, also indented. It becomes an entry of its own, and needs no definition. It inherits the labels on its headword's line, and none from the numbered senses. The senses that follow it are its own, and start again at 1. |
| `* ~ home [labels]: definition` | A phrase or a compound, also indented. It becomes an entry of its own, and needs a definition or senses. See [Phrases](#phrases). |

A headword's own senses go above its derived forms. Line each `+` up with those senses, and indent a
form's senses more than its `+`.

These marks have a meaning within a line:

| Mark | What it means |
|-|-|
| `navigat\|e` | The stem of this headword is "navigat". With no bar, it's the whole word. |
| `+ circum~` | A derived form that ends in `~` or `~~`, and has no bar of its own, keeps its headword's, as if it were `circumnavigat\|e`. A homograph number makes no difference. |
| `~` or `⁓` | The headword, as in `to ~`, `~'s` and `~-line`. After a derived form has been spelled, it means that form, until the next form or entry. In a phrase, it means its owner's word. |
| `~ion` | The stem, since a letter follows. |
| `~~s` | The whole headword, though a letter follows. Under `moor\|ing`, `~s` is "moors" and `~~s` is "moorings". |
| `bow^2` | A homograph, printed as bow². Entries that share a spelling each need their own number. |
| `[nautical, dated]` | Labels, for this line and all that's beneath it. |
| `[verb, -noun]` | On a `+` or `*` line, this entry doesn't inherit "noun". A label there or beneath may bring it back. It's a mistake on any other line, or if "noun" wouldn't be inherited. `\-` is a plain hyphen. |
| `{proue}` | A translation for the reverse list. Leave an article outside, as in `la {proue}`. |
| `<stern>`, `<bow^1 #2.1>`, `<#2>` | A reference to an entry, to a sense of one, or to a sense of this entry. It needs the homograph number if the spelling is shared. |
| `\` | The next character is ordinary, as in `\~`, `\[` and `\\`. |

### Phrases
This glossary has two phrases:

```text
sheet [nautical]
  1 [noun] a rope: {écoute}
    * ~ home [verb, -noun]: to haul a ~ tight: {border}
  * three ~s to the wind: {ivre}
```

It gives these entries:

```text
sheet [nautical]
  1 [nautical, noun] a rope: écoute
    Phrases: sheet home
  Phrases: three sheets to the wind

sheet home [nautical, verb]
  to haul a sheet tight: border
  Phrase of: sheet (sense 1)

three sheets to the wind [nautical]
  ivre
  Phrase of: sheet
```

A phrase is sorted, referred to, quoted and reverse-listed like any other entry, and needs a
homograph number if its spelling is shared. It takes no bar.
- **Its owner** is the nearest line above that's indented less: a headword, a derived form or a
  sense, but not a phrase or a phrase's sense. Between a sense and its phrase there may be only its
  subsenses, other phrases and their senses. A phrase inherits all the labels that cover its owner,
  and the owner needs no definition.
- **Its senses** are those right after it that are indented more than its `*`, and start at 1. Any
  other sense ends the phrase, and is read as if the phrase weren't there.
- **A tilde** anywhere in it means the headword or derived form that its owner is, or belongs to.
  On the `*` line, `<#2>` is that word's sense too. In the phrase's senses, name the word, as in
  `<~ #2>` or `<~ home #2>`.

### See also
A phrase is also named under each of its other words that has an entry. With `* ~ light` written
under both "anchor" and "stern", the entry for "light" ends with this line:

```text
light [nautical]
  a lamp: feu
  See also: anchor light; stern light
```

- **A phrase's words** are what stands between the spaces, hyphens and commas of its spelling, once
  its tildes are expanded. The headword or derived form that it was written under is left out, and a
  word with no entry is passed over.
- **The entry** may be a headword, a derived form or another phrase, and the word has to be its
  whole spelling. So "lights", "Light" and "light's" don't count for "light", and "lee shore" never
  gets the line.
- **An entry that shares its spelling with another gets no line,** since nothing says which of them
  a phrase means. So neither port¹ nor port² names "port tack", and mainsheet² doesn't name
  mainsheet¹. Write a reference such as `<port tack>` where you want one. A numbered entry whose
  spelling isn't shared keeps its line, and a phrase that's a homograph is still named under its
  other words.
- **The line** names each phrase once, in the dictionary's order. It never names the entry itself, a
  headword or a derived form.

### Spaces inside brackets
Spaces just inside `{…}` or `<…>` are never part of the translation or the reference's name, unless
they're escaped. They print as one space if that bracket touches a letter, an accent, a digit, or
another translation or reference, once tildes are expanded. Otherwise they're dropped. So
`la {proue }du navire` is "la proue du navire", `({ étrave })` is "(étrave)", and `{tableau}x` is
"tableaux".

## What's refused because it could mean two things
- **A line may have lost its indent.** An unindented line can't begin with `+` or `*`. It may begin
  with a number, as `420: a dinghy` does, unless a sense with that number could come next. That's
  one that could follow the line above, or the last line outside any phrase, or that would be the
  next of the headword's own senses, which is 1 if it has none. A colon or a `[` ends the number as
  a space does. If the line is a headword, begin it with a backslash, as in `\1: a pennant`.
- **An indent may suggest the wrong entry.** A sense that follows a derived form, and isn't a
  phrase's, has to be indented more than that form's `+`. A derived form always belongs to the
  headword, so its `+` may not be indented more than the headword's sense 1, or than an earlier `+`
  or `*` under that headword. A tab reaches the next multiple of eight columns, and any other space
  is one column.
- **A `#` may begin a comment or a headword.** An unindented `#` can't have a letter or a digit
  right after it. Write `# note` for a comment, or `\#1 genoa` for a headword.
- **A `#` later in a line may be meant as a comment,** which needs a line of its own. Outside `<…>`,
  it's a mistake if it has a space of any kind before it, and a space or the line's end after it.
  Write `\#` to print it. Any other is wording, as in `a #3 jib`.
- **A colon may be part of a number.** The colon that ends a spelling can't have a digit, 0 to 9,
  typed right before it and right after it. Write `2\:1 purchase` to keep it in the word, or
  `420: 2 crew` to end the word there. A colon after a homograph number, as in `fathom^1:6 feet`,
  needs neither, and nor does one in a definition or a reference.

## What can go wrong with no warning
The program can't tell these slips from correct notation, so each can give an entry that you didn't
intend.
- **Commenting out a headword, a form, a phrase or a sense alone** leaves the lines beneath it. They
  join the lines above if they fit there, so comment them out too. Under `sail: cloth`, if you
  comment out just `+ ~or`, its sense `1 a skilled ~` becomes "a skilled sail".
- **A wrapped line is read as two lines,** so its second half can become a sense or a headword. If
  `1 a depth of about 2 yards` wraps before the 2, and keeps its indent, "yards" is sense 2.
- **Two lines that run together are read as one.** In `1 front {proue} 2 a knot {nœud}`, both
  translations lead to sense 1. Lines also run together if you join two files, and the first doesn't
  end with a line break.
- **Everything before the labels or the colon is the spelling.** So `sail (n.): two ~s` prints "two
  sail (n.)s". Under "sail", `+ ~or, ~er` is the one entry "sailor, sailer", `+ ~or one who sails`
  is "sailor one who sails", and `++ ~ly` is "+ sailly".
- **A note at the end of a line is printed** unless its `#` stands alone, so `sail #todo` and
  `sail ## todo` pass as wording.
- **A character that only looks like a mark is an ordinary one,** and a word processor may put it in
  for you. `～`, `∼` and `˜` aren't tildes. With an en dash, `[verb, –noun]` drops nothing. With a
  no-break hyphen (U+2011), the phrase "anchor‑light" isn't named under "light".
- **A straight and a curly apostrophe make different spellings.** So `{l'ancre}` and `{l’ancre}`
  each get a line of the reverse list, and "bo’s’n chair" isn't named under "bo's'n". A third
  character, `ʼ` (U+02BC), looks like them but is a letter, so under `moor|ing`, `~ʼs` is "moorʼs".

## What's proved
Stet proves each rule below for every input, of the step that does the job. The next section lists
what the proofs leave out. The rules about where a line belongs hold unless a mistake is reported.
- **Scope.** Every line but a blank one or a comment goes into an entry, under its own sense number,
  and no entry has any other sense. A phrase's lines go to its own entry, and their tildes mean its
  owner's word. Any other line goes to the nearest headword or derived form, and its tildes mean
  that word, whatever phrases come between. A derived form is spelled from the main headword.
  src/scope.stet states this.
- **Indents.** A sense goes to a derived form only if it's indented more than that form. A phrase
  has just the senses right after it that are indented more than it. No form is indented more than
  any earlier form, phrase or sense 1 under its headword.
- **Owners.** A phrase's owner is the nearest line above that's indented less, and that line is
  never a phrase or a phrase's sense. The phrase names its owner, and the owner lists it. No line
  lists a phrase that it doesn't own.
- **Tildes.** The stem is exactly what's before the bar. Each tilde becomes exactly the stem or the
  whole of the word in scope, and expanding it changes nothing else in the line.
- **Senses.** A sense number is accepted exactly when it goes on from the one before it in its
  entry. Adding a sense never replaces or changes another, and there's no sense 2.1 without a 2.
- **Labels.** A sense has its own labels, those of the senses that it's beneath and those that its
  entry inherits, and no others. A derived form inherits those on its own headword's line, and none
  from the numbered senses. A phrase inherits those that cover its owner. Both leave out just the
  ones that they drop, and can drop only what they would inherit. A headword inherits none.
- **Brackets.** A pair of brackets opens and closes only at marks that aren't escaped. A definition
  has a translation for each `{…}` and a reference for each `<…>`, and no others.
- **Homographs.** Adding an entry never replaces or changes another. It's refused exactly when it
  shares a spelling and the two can't be told apart by their numbers. No entry is lost or made up
  between reading and sorting.
- **References.** `<#2>` names the entry that it's written in, with its homograph number. But on a
  `*` line it names the owner's word, and in a phrase's sense it's refused. Any other reference has
  the name that was written. A reference resolves exactly when one entry fits its name and that
  entry has the sense, and it resolves to that entry.
- **See also.** An entry's list is empty if another entry shares its spelling. Otherwise it has just
  the other phrases that have its spelling as a word and weren't written under that spelling, once
  each and in the entries' order. So it never has the entry itself, a phrase that it or its senses
  own, or one that lacks the word.
- **The reverse list** links a translation to a sense exactly when that sense marks it.
- **Mistakes.** If a mistake of notation is found, two entries can't be told apart or any reference
  doesn't resolve, no dictionary is printed and the exit code is 1, with or without `--only`.
- **Success.** With valid options and no `--help`, exit code 0 means that the input was read to its
  end and expanded, and that the resulting text was printed in full, with nothing else.

## What's only tested
The proofs leave out most of how a line's characters are read, and all of how the page is laid out.
- **Reading a line** is only tested: whether it's a comment, a headword, a sense, a form or a
  phrase, and how far it's indented. So are finding its tildes and backslashes, telling whether an
  ending follows a tilde, and splitting `[a, -b]` into labels and drops.
- **Reading a number** is only tested, whether it's a sense's or a homograph's, and whether it's on
  its own line or in a reference.
- **Reading a spelling** is only tested. That includes dropping invisible characters, and treating
  all kinds of space, or the two ways to type an accent, as one. It also includes that a form such
  as `+ circum~` keeps its headword's bar: the step that places the bar is proved, but not that it's
  used.
- **A definition's wording** is only tested: that its words are all kept and stay in order, and
  which spaces just inside a bracket are printed.
- **What's printed** is only tested: that every entry is there, in alphabetical order, with the
  senses, labels and quotes that were worked out for it, and its own "Derived from", "Derived
  forms", "Phrases", "Phrase of" and "See also" lines.
- **Putting the two lists together** is only tested: that "See also" and the reverse list are made
  from all the entries, that the reverse list prints each link, and that "See also" changes nothing
  else on the page.
- **Finding mistakes** is only tested: that a valid glossary is accepted, and that each mistake of
  notation is found, with the right line and message. Among those are a lost indent, a colon between
  digits, a comment at the end of a line, and a control character in a comment or a blank line. So
  are a phrase that a neighboring sense parts from its owner, and a label that's dropped on any line
  but a form's or a phrase's.
- **The command line** is only tested: that the input is the file you named, which section `--only`
  prints, and that a wrong option exits with 2.

The tests compare the whole output with a separate model's on generated glossaries, which have
escapes, accents, Cyrillic, odd spaces, invisible characters, and tildes in labels, translations and
references. They vary the indents, the comments, the shapes of derived forms and phrases, the
dropped labels and the colons before definitions. They put mistakes in those glossaries and expect
each on its own line, compare a glossary with and without one of its phrases, and try damaged input.
Others generate what's beside a colon, a `#`, an unindented number or a bracket.
Scripts run the built program on 100,000 entries, on 100,000 phrases, on 50,000 "See also" lines
and on 50,000 mistakes.

No proof rules out a panic or running out of memory. As a reference or a link of the reverse list is
printed, the program checks that its entry exists, and would panic if it didn't.
