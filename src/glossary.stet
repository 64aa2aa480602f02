// All the entries, kept apart even where they share a spelling.
import ./definitions { Reference }
import ./entries { Entry }
import ./mistakes { Mistake }
import ./names { Name }
import ./outlines { dotted }

pub type Glossary { pub readonly by_spelling: Map<Text, List<Entry>> }
  claim every spelling, homographs in @by_spelling {
    every entry in homographs { entry.name.spelling == spelling }
  }

  // Words that share a spelling each have a number, and no two have the same one.
  claim every _, homographs in @by_spelling {
    every i, a in homographs {
      every j, b in homographs {
        i == j or (a.name.homograph is not none and a.name.homograph != b.name.homograph)
      }
    }
  }

spec fn Glossary.spelled(self, spelling: Text) -> [Entry] {
  if @by_spelling.get(spelling) is some(homographs) { homographs } else { [] }
}

pub spec fn Glossary.has(self, entry: Entry) -> Bool {
  any kept in @spelled(entry.name.spelling) { identical(kept, entry) }
}

pub fn Glossary.new() -> Glossary { Glossary { by_spelling: Map() } }

// Homographs are numbered by hand, so that moving an entry never changes what a reference means.
fn are_distinct(a: Name, b: Name) -> Bool {
  a.homograph is some(first) and b.homograph is some(second) and first != second
}

pub fn Glossary.add(edit self, take entry: Entry) {
  spec name = (old entry).name
  spec before = (old self).spelled(name.spelling)
  claim fails == any other in before {
    name.homograph is none or other.name.homograph is none or other.name == name
  }

  // The entry is added whole, and none is replaced or merged with it.
  claim identical(@spelled(name.spelling), if succeeds { before + [old entry] } else { before })
  claim every other: Text {
    other == name.spelling or identical(@spelled(other), (old self).spelled(other))
  }

  edit homographs = @by_spelling.get_or_insert(entry.name.spelling, [])
  if homographs.first_where(other => not are_distinct(other.name, entry.name)) is some(rival) {
    fail Mistake.same_name(entry.name.spelling, rival.line)
  }

  homographs.push(entry)
}

pub fn Glossary.is_shared(self, spelling: Text) -> Bool {
  claim result == any a in @spelled(spelling) {
    any b in @spelled(spelling) { a.name != b.name }
  }

  @by_spelling.get(spelling) is some(homographs) and homographs.size > 1
}

// Returns the entry with exactly this name, such as a `Place` has.
pub fn Glossary.named(self, name: Name) -> read Entry? {
  claim (result is not none) == any entry in @spelled(name.spelling) { entry.name == name }
  claim if result is some(found) {
    found.name == name and every _, homographs in @by_spelling {
      every entry in homographs {
        if entry.name == name { identical(entry, found) }
      }
    }
  }

  homographs = try @by_spelling.get(name.spelling)
  homographs.first_where(entry => entry.name.homograph == name.homograph)
}

spec fn fits(written: Name, name: Name) -> Bool {
  written.spelling == name.spelling
    and (written.homograph is none or written.homograph == name.homograph)
}

// Returns the entry that holds the sense. A reference may leave out the homograph number only if no
// other entry has its spelling.
pub fn Glossary.resolve(self, reference: Reference) -> read Entry {
  spec candidates = @spelled(reference.name.spelling)

  // It succeeds exactly when one entry fits the name, and that entry has the sense.
  claim succeeds == any i, entry in candidates {
    fits(reference.name, entry.name)
      and entry.outline.senses.has(reference.number)
      and every j, other in candidates { i == j or not fits(reference.name, other.name) }
  }

  claim if succeeds {
    fits(reference.name, result.name) and result.outline.senses.has(reference.number)
  }

  // It never picks between words: any entry that the reference could mean is the one returned.
  claim if succeeds {
    every _, homographs in @by_spelling {
      every entry in homographs {
        if fits(reference.name, entry.name) { identical(entry, result) }
      }
    }
  }

  name = reference.name
  homographs = @by_spelling.get(name.spelling) else fail Mistake.unknown_entry(name.typed())
  if name.homograph is none and homographs.size > 1 {
    fail Mistake.ambiguous(homographs.map(entry => entry.name.typed()))
  }

  entry = homographs.first_where(each => name.homograph is none or each.name == name)
    else fail Mistake.unknown_entry(name.typed())
  if not entry.outline.senses.has(reference.number) {
    fail Mistake.unknown_sense(entry.name.typed(), dotted(reference.number))
  }

  entry
}

pub fn Glossary.sorted_entries(self) -> List<Entry> {
  // Each entry is listed once.
  claim is_permutation(result, @by_spelling.values().flatten())
  claim every _, homographs in @by_spelling {
    every entry in homographs {
      any each in result { identical(each, entry) }
    }
  }

  @by_spelling.values().flatten().sorted_by(entry => entry.name.sort_key())
}
