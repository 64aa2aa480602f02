// All the entries, kept apart even where they share a spelling.
import ./definitions { Reference }
import ./entries { Entry }
import ./mistakes { Mistake }
import ./names { Name }
import ./outlines { dotted }

pub type Glossary { pub readonly by_spelling: Map<Text, List<Entry>> }

pub fn Glossary.new() -> Glossary { Glossary { by_spelling: Map() } }

// Homographs are numbered by hand, so that moving an entry never changes what a reference means.
fn are_distinct(a: Name, b: Name) -> Bool {
  a.homograph is some(first) and b.homograph is some(second) and first != second
}

pub fn Glossary.add(edit self, take entry: Entry) {
  edit homographs = @by_spelling.get_or_insert(entry.name.spelling, [])
  if homographs.first_where(other => not are_distinct(other.name, entry.name)) is some(rival) {
    fail Mistake.same_name(entry.name.spelling, rival.line)
  }

  homographs.push(entry)
}

// Returns the entry that holds the sense. A reference may leave out the homograph number only if no
// other entry has its spelling.
pub fn Glossary.resolve(self, reference: Reference) -> read Entry {
  name = reference.name
  homographs = @by_spelling.get(name.spelling) else fail Mistake.unknown_entry(name.typed())
  if name.homograph is none and homographs.size > 1 {
    fail Mistake.ambiguous(homographs.map(entry => entry.name.typed()))
  }

  entry = homographs.first_where(each => name.homograph is none or each.name == name)
    else fail Mistake.unknown_entry(name.typed())
  if not entry.outline.senses.has(reference.number) {
    fail Mistake.unknown_sense(entry.name.typed(), dotted(reference.number))
  }

  entry
}

pub fn Glossary.sorted_entries(self) -> List<Entry> {
  @by_spelling.values().flatten().sorted_by(entry => entry.name.sort_key())
}
