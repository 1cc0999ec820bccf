import system { FileTime }
import ./fingerprint
import ./identity { FolderId }

const start = Moment.from_seconds(1_800_000_000)

fn origin(contents: Str) -> Placeholder {
  footage = fingerprint.of_bytes(contents)
  Placeholder { footage, episode: footage.sha256, modified: FileTime.from_seconds(1) }
}

fn file(path: Str, inode: Int, born: Int = 1, folder: Int = 100) -> Sighting {
  Sighting { path, inode, born, folder: FolderId { inode: folder, born: 1 } }
}

// Episode a is the file "1" with inode 1, and episode b is "2" with inode 2.
fn two_recalled() -> Ledger {
  var ledger = Ledger.new()
  _ = ledger.record_recall(origin("a"), file("1", 1), start, 30)
  _ = ledger.record_recall(origin("b"), file("2", 2), start, 30)
  ledger
}

test "a recalled file is known after a rename, or a save that replaces it" {
  expect two_recalled().origin_of(file("renamed", 1)) == origin("a")
  expect two_recalled().origin_of(file("1", 9)) == origin("a")
}

test "a file that's saved over is known by its own name in its own folder, wherever that is" {
  expect two_recalled().origin_of(file("moved/1", 9)) == origin("a")
  expect two_recalled().origin_of(file("moved/3", 9)) is none
  expect two_recalled().origin_of(file("other/1", 9, folder: 101)) is none
}

test "a new file doesn't inherit the history of one that had its inode" {
  expect two_recalled().origin_of(file("new", 1, born: 2)) is none
}

test "a file that's followed can be renamed and replaced by turns" {
  var ledger = two_recalled()
  for seen in [file("x", 1), file("x", 8), file("y", 8), file("y", 9)] {
    ledger = ledger.following([seen], true, start + history.day * 100)
    expect ledger.origin_of(seen) == origin("a")
  }
}

test "episodes that swap names keep their own histories" {
  ledger = two_recalled().following([file("2", 1), file("1", 2)], true, start)
  expect ledger.origin_of(file("2", 8)) == origin("a")
  expect ledger.origin_of(file("1", 9)) == origin("b")
}

test "a recalled file that's moved over another keeps its own history" {
  ledger = two_recalled().following([file("1", 2)], true, start)
  expect ledger.origin_of(file("1", each(2, 9))) == origin("b")
}

test "a grace period that came with a name is passed on, but not to other copies" {
  var ledger = two_recalled()
  _ = ledger.record_recall(origin("a"), file("copy", 3), start, 1)
  _ = ledger.record_recall(origin("c"), file("4", 4), start + history.day * 29, 30)
  now = start + history.day * 30
  for seen in [file("4", 2), file("x", 2), file("x", 1), file("y", 1)] {
    ledger = ledger.following([seen, file("copy", 3)], true, now)
    expect ledger.stays_until(seen) == start + history.day * 59
    expect ledger.stays_until(file("copy", 3)) == start + history.day * 31
  }

  expect json.decode_saved<Ledger>(json.encode(ledger)) == ledger
}

test "a missing file is forgotten only after its grace period, by a complete survey" {
  (days, is_complete) = (each(29, 30), each(false, true))
  ledger = two_recalled().following([], is_complete, start + history.day * days)
  seen = each(file("renamed", 1), file("1", 9))
  expect (ledger.origin_of(seen) is none) == (days == 30 and is_complete)
}

test "a ledger reads back" {
  expect json.decode_saved<Ledger>(json.encode(two_recalled())) == two_recalled()
}

test "a grace period that came with a name is saved under the key that archives already have" {
  var ledger = two_recalled()
  _ = ledger.record_recall(origin("c"), file("2", 3), start, 1)
  expect json.encode(ledger).count("\"held_until\":{json.encode(start + history.day * 30)}") == 3
}
