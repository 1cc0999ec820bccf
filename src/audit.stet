// Finds stored footage that nothing refers to, and placeholders that lead nowhere.
import io
import ./archive { Archive }
import ./exchange
import ./fingerprint { Fingerprint }
import ./mismatch { Reference }
import ./show
import ./slow_disk
import ./survey

data FastSide {
  placeholders: List<Reference> = [],
  recalled: List<Reference> = [],
  damaged: List<Text> = [],
  problems: List<io.Error> = [],
}

// Returns true if all is well.
pub fn run(archive: Archive, is_deep: Bool) -> Bool {
  turn = archive.take_turn()
  stored = slow_disk.sizes(archive.slow)
  fast = read_fast_side(archive)
  unreferenced = find_unreferenced(archive, fast, stored)
  rescued = exchange.rescued_files(archive.fast)
  _ = take turn  // Reading the footage can take hours, and needs no turn.

  var findings = fast.damaged.map(path => "damaged placeholder: {path}")
  for broken in mismatch.leading_nowhere(fast.placeholders, stored) {
    findings.push(
      describe(broken, if stored.has(broken.stored_at) { "damaged" } else { "missing" })
    )
  }

  if is_deep { findings += read_footage(archive, fast.placeholders, stored) }

  for path in unreferenced else [] {
    label = slow_disk.label(archive.slow, path) catch problem {
      Log.line("shelve: {problem}")
      none
    }

    source = label else "an unknown path"
    findings.push("unreferenced: {path} ({show.size(stored[path])}), stored from {source}")
  }

  for path in rescued { findings.push("rescued edit: {path}") }

  for finding in findings { Console.print(show.name(finding)) }
  for problem in fast.problems { Log.line("shelve: {problem}") }
  if unreferenced is none {
    Log.line("shelve: unreferenced footage isn't listed, as some of the fast folder can't be read")
  }

  placeholders =
    (fast.placeholders.size + fast.damaged.size).with_noun("placeholder", "placeholders")
  Console.print(
    "checked {placeholders} and {stored.size.with_noun("stored cut", "stored cuts")}: {findings.size.with_noun("finding", "findings")}"
  )
  findings.is_empty() and unreferenced is not none
}

fn describe(broken: Reference, condition: Str) -> Text {
  "leads nowhere: {broken.path}, as {broken.stored_at} is {condition}"
}

// Someone may delete what this lists, so it's none unless the whole fast folder could be read.
// A survey can also miss a placeholder that's being moved, so a second one has to agree.
fn find_unreferenced(archive: Archive, first: FastSide, stored: Map<Text, Int>) -> List<Text>? {
  if not first.problems.is_empty() { return none }
  references = first.placeholders + first.recalled
  if mismatch.unreferenced(references, stored).is_empty() { return List<Text>() }

  second = read_fast_side(archive)
  if not second.problems.is_empty() { return none }
  mismatch.unreferenced(references + second.placeholders + second.recalled, stored)
}

fn read_fast_side(archive: Archive) -> FastSide {
  ledger = archive.load_ledger()
  var found = survey.below(archive.fast)
  sightings = found.sightings(archive.fast, ledger)
  var side = FastSide { problems: found.problems }
  for file in found.files {
    match file.read_or_note(archive, edit side.problems) {
      :intact(intact) => side.placeholders.push(reference(file.path, intact.footage))
      :damaged => side.damaged.push(file.path)
      :other_file => if sightings.get(file.path) is some(seen)
          and ledger.origin_of(seen) is some(origin)
          and file.metadata.size == origin.footage.bytes
          and file.metadata.modified == origin.modified {
        side.recalled.push(reference(file.path, origin.footage))
      }
    }
  }

  side
}

fn reference(path: Str, footage: Fingerprint) -> Reference {
  Reference { path, footage, stored_at: slow_disk.path_of(footage.sha256) }
}

// Describes the placeholders whose footage has the right size, but that a recall would refuse.
fn read_footage(archive: Archive, placeholders: [Reference], stored: Map<Text, Int>) -> List<Text> {
  var faults = Map<Text, Text?>(), findings = List<Text>()
  for link in placeholders {
    if stored.get(link.stored_at) != link.footage.bytes { continue }
    if faults.get_or_insert_by(link.stored_at, () => fault_in(archive, link)) is some(fault) {
      findings.push(describe(link, fault))
    }
  }

  findings
}

fn fault_in(archive: Archive, link: Reference) -> Text? {
  condition = slow_disk.inspect(archive.slow, link.footage) catch io.Error(problem) {
    Log.line("shelve: {problem}")
    return "unreadable"
  }

  if condition is :sound { none } else { condition.name }
}
