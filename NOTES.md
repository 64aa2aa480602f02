# Notes

## Open questions
SPEC.md gives no notation, so README.md defines one. These choices in it are worth the owner's look.

- **When is a tilde the stem?** Here, only when an ending is joined to it: under `navigat|e`, `~` is
  "navigate" and `~ion` is "navigation". Some dictionaries always mean the stem, and write `~e`,
  which works here too.
- **What is in scope inside a derived form?** Here, the derived form: under `+ ~ion`, `celestial ~`
  is "celestial navigation". Some dictionaries keep the main headword all the way through.
- **Does a derived form inherit labels?** Here, it takes those on its headword's line, since it
  stands beneath that line, and none from the headword's numbered senses.

## Rules that must always hold
1. A label applies to its own sense and those beneath it, and never to a neighbor.
2. Every tilde expands to exactly the headword or stem in scope.
3. Words that share a spelling keep separate entries.
4. A reference leads to the very sense that it names. If it could mean two words, or none, I'm told.
5. Every translation that I marked leads back to its own headword and sense, and to no other.
6. If my glossary has a mistake, I'm told its line, and get no half-right dictionary.
