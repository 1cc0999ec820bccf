import exec { Exec, FakeExec, FakeStreams, Script, Scripts }
import system { FakeDisk }

with Fs, Disk, FileInfo, FileControl = FakeDisk.new(),
  Exec, Scripts = FakeExec.new(),
  Net = FakeStreams.new()

const cut = "the first cut"

fn slow_disk(dd_exit_code: Int = 0) -> io.Folder {
  Exec.register("dd", Script { code: dd_exit_code })
  io.make_folders("slow/footage")
  io.Folder.open_to_edit("slow")
}

// Stores a file that had `cut` when its fingerprint was taken, and now has `contents`.
fn keep_cut(slow: io.Folder, contents: Str = cut) {
  io.save("episode", contents)
  _ = keep(slow, fingerprint.of_bytes(cut), io.open("episode"), "news/1.mxf")
}

fn stored_path() -> Text { "slow/{path_of(fingerprint.of_bytes(cut).sha256)}" }

test "footage is stored under its digest, beside its name" {
  slow = slow_disk()
  expect inspect(slow, fingerprint.of_bytes(cut)) == :missing
  keep_cut(slow)
  expect Fs.files[stored_path()] == cut.bytes
  expect Fs.files["{stored_path()}.name"] == "news/1.mxf".bytes
  expect inspect(slow, fingerprint.of_bytes(cut)) == :sound
}

test "a sound copy needs no more room, and a damaged one is written again" {
  slow = slow_disk()
  keep_cut(slow)
  Fs.free_bytes = 0
  _ = keep(slow, fingerprint.of_bytes(cut), io.open("episode"), "again")

  Fs.files[stored_path()] = copy "the first cat".bytes
  expect inspect(slow, fingerprint.of_bytes(cut)) == :damaged
  expect keep(slow, fingerprint.of_bytes(cut), io.open("episode"), "again") fails Refusal.no_room

  Fs.free_bytes = 1000
  keep_cut(slow)
  expect Fs.files[stored_path()] == cut.bytes
}

test "a copy that reads back differently isn't kept" {
  slow = slow_disk()
  expect keep_cut(slow, "the first cat") fails Refusal.bad_copy
  expect slow.list_names(folder).is_empty()
}

test "a copy that could only be read back from memory isn't kept" {
  slow = slow_disk(dd_exit_code: 1)
  expect keep_cut(slow) fails page_cache.NotDropped { .. }
  expect slow.list_names(folder).is_empty()
}

test "a new copy is on the disk by the time that it's read back" {
  slow = slow_disk()
  io.save("episode", cut)
  write_draft(slow, io.open("episode"), cut.size)
  slow.sync(folder)  // This keeps its name, and not its bytes.
  Disk.restart(each(0..10))
  expect Fs.files["slow/{draft}"] == cut.bytes
}

test "a verified copy outlasts a power cut" {
  keep_cut(slow_disk())
  Disk.restart(each(0..10))
  expect Fs.files.get(stored_path()) == cut.bytes
}

test "a copy that was just put back by hand outlasts a power cut once it's verified" {
  slow = slow_disk()
  digest = fingerprint.of_bytes(cut).sha256
  slow.make_folders(shelf_of(digest), durable: false)
  slow.create_new(path_of(digest), replacing: none).add(cut)  // Like cp, this syncs nothing.
  io.save("episode", cut, durable: false)
  _ = keep(slow, fingerprint.of_bytes(cut), io.open("episode"), "news/1.mxf")
  Disk.restart(each(0..10))
  expect Fs.files.get(stored_path()) == cut.bytes
}
