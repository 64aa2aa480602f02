// The list that leads from translations back to headwords.
import ./alphabet
import ./definitions { Part }
import ./entries { Entry, Place }

// `source` is the sense that marks the translation.
pub data Link { translation: Text, source: Place }

// Returns a link for each translation of each sense. The sort is stable, so those of one
// translation stay in the order of `entries`.
pub fn links(entries: [Entry]) -> List<Link> {
  // Every marked translation is listed, and none leads to a sense that doesn't mark it.
  claim every link: Link {
    result.has(link) == any entry in entries { marks(entry, link) }
  }

  var found = Set<Link>()
  for entry in entries { add_links(edit found, entry) }
  found.keys().sorted_by(link => alphabet.sort_key(link.translation))
}

spec fn marks(entry: Entry, link: Link) -> Bool {
  entry.name == link.source.name
    and entry.outline.senses.get(link.source.number) is some(sense)
    and sense.parts.has(:translation(link.translation))
}

fn add_links(edit found: Set<Link>, entry: Entry) {
  claim every link: Link {
    found.has(link) == ((old found).has(link) or marks(entry, link))
  }

  for number, sense in entry.outline.senses {
    // The senses that are done have given their links, and the others haven't.
    invariant every link: Link {
      found.has(link)
        == ((old found).has(link) or (marks(entry, link) and not _rest.has(link.source.number)))
    }

    add_sense_links(edit found, Place { name: entry.name, number }, sense.parts)
  }
}

fn add_sense_links(edit found: Set<Link>, source: Place, parts: [Part]) {
  claim every link: Link {
    found.has(link)
      == ((old found).has(link)
        or (link.source == source and parts.has(:translation(link.translation))))
  }

  for part in parts {
    if part is :translation(translation) { found.add(Link { translation, source: copy source }) }
  }
}
