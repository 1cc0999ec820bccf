// Compares what the fast disk refers to with what the slow disk holds.
import ./fingerprint { Fingerprint }

// A placeholder at `path`, or a recalled file that's unedited. `stored_at` is on the slow disk.
pub data Reference { path: Text, stored_at: Text, footage: Fingerprint }

// `stored` has the size of each file of footage on the slow disk, by its path.
pub fn leading_nowhere(placeholders: [Reference], stored: Map<Text, Int>) -> List<Reference> {
  claim every link in placeholders {
    result.has(link) == (stored.get(link.stored_at) != link.footage.bytes)
  }

  claim every link in result { placeholders.has(link) }

  placeholders.filter(link => stored.get(link.stored_at) != link.footage.bytes)
}

pub fn unreferenced(references: [Reference], stored: Map<Text, Int>) -> List<Text> {
  claim every path: Text {
    result.has(path) == (stored.has(path) and not references.any(link => link.stored_at == path))
  }

  wanted = Set.of(references.map(link => link.stored_at))
  stored.keys().filter(path => not wanted.has(path))
}
