// The list that leads from translations back to headwords.
import ./alphabet
import ./definitions { Reference }
import ./entries { Entry }

// `source` has its entry's whole name, so it tells homographs apart.
pub data Link { translation: Text, source: Reference }

// Returns a link for each translation of each sense. The sort is stable, so those of one
// translation stay in the order of `entries`.
pub fn links(entries: [Entry]) -> List<Link> {
  var found = Set<Link>()
  for entry in entries {
    for number, sense in entry.outline.senses {
      for part in sense.parts {
        if part is :translation(translation) {
          found.add(Link {
            translation,
            source: Reference { name: entry.name, number: copy number },
          })
        }
      }
    }
  }

  found.keys().sorted_by(link => alphabet.sort_key(link.translation))
}
