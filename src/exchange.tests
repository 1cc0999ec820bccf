import system { FakeDisk, FakeLog }
import tasks

with Fs, Disk, FileInfo, FileControl = FakeDisk.new(), Log = FakeLog.new()

fn expected_swap() -> Swap {
  Swap {
    path: "show/1",
    outgoing: fingerprint.of_bytes("old"),
    incoming: fingerprint.of_bytes("new"),
  }
}

fn staged() -> (io.Folder, Metadata) {
  Fs.files["fast/show/1"] = copy "old".bytes
  fast = io.Folder.open_to_edit("fast")
  fast.make_folders(folder)
  file_details.chmod("fast/show/1", 0o640)
  was = file_details.metadata_in(fast, "show/1") else panic("it was just written")
  stage(fast, "show/1", FileTime.from_seconds(5), "new")
  (fast, was)
}

// Leaves the disk as a run does that's killed just after its swap.
fn swap_and_crash(fast: io.Folder) {
  fast.save(note_file, json.encode(expected_swap()))
  expect fast.swap(draft, "show/1")
}

test "the new file takes the old one's name and permissions" {
  (fast, was) = staged()
  expect commit(fast, expected_swap(), was) is :stands(true, none)
  expect fast.read_text("show/1") == "new" and fast.list_names(folder).is_empty()
  expect file_details.metadata_in(fast, "show/1") is some(now)
    and now.mode == 0o640
    and now.modified == FileTime.from_seconds(5)
}

test "a file that changed before the swap stays" {
  (fast, was) = staged()
  fast.save("show/1", "cut")
  expect commit(fast, expected_swap(), was) fails Refusal.changed
  expect settle(fast) == :done
  expect fast.read_text("show/1") == "cut" and fast.list_names(folder).is_empty()
}

test "a file whose permissions changed before the swap keeps them" {
  (fast, was) = staged()
  _ = tasks.sleep(1s)
  file_details.chmod("fast/show/1", 0o600)
  expect commit(fast, expected_swap(), was) fails Refusal.changed
  expect fast.read_text("show/1") == "old"
}

test "a file that was deleted before the swap doesn't come back" {
  (fast, was) = staged()
  fast.remove("show/1")
  expect commit(fast, expected_swap(), was) fails Refusal.changed
  expect settle(fast) == :done and not fast.exists("show/1")
}

test "a file that's open for writing stays" {
  (fast, was) = staged()
  _editor = fast.open_to_write("show/1")
  expect commit(fast, expected_swap(), was) fails Refusal.changed
  expect fast.read_text("show/1") == "old"
}

test "an edit that no timestamp shows is put back" {
  (fast, was) = staged()
  Fs.files["fast/show/1"] = copy "cut".bytes
  expect is_unchanged(fast, "show/1", was)
  expect commit(fast, expected_swap(), was) fails Refusal.changed
  expect fast.read_text("show/1") == "cut" and fast.list_names(folder).is_empty()
}

test "a file that was opened for writing just before the swap is put back" {
  (fast, _) = staged()
  swap_and_crash(fast)
  editor = fast.open_to_write(draft)
  expect settle(fast) == :undone
  editor.add(" and more")
  expect fast.read_text("show/1") == "old and more"
}

test "after a crash, an edit is rescued if its name has been taken" {
  (fast, _) = staged()
  fast.save("show/1", "first edit")
  swap_and_crash(fast)
  fast.save("show/1", "second edit")
  expect settle(fast) == :rescued
  expect fast.read_text("show/1") == "second edit"
  expect fast.read_text("{rescued_folder}/1") == "first edit"
}

test "an edit whose name is out of reach is rescued, beside an earlier one" {
  (fast, _) = staged()
  Fs.files["fast/{rescued_folder}/1"] = copy "earlier".bytes
  fast.save("show/1", "an edit")
  swap_and_crash(fast)
  if each(false, true) { fast.rename("show", "renamed") } else { Fs.denied = ["fast/show/1"] }
  expect settle(fast) == :rescued
  expect rescued_files(fast).map(path => fast.read_text(path)) == ["earlier", "an edit"]
}

test "after a crash, the exchange is finished even if its folder has moved" {
  (fast, _) = staged()
  swap_and_crash(fast)
  fast.rename("show", "renamed")
  expect settle(fast) == :done
  expect fast.read_text("renamed/1") == "new" and fast.list_names(folder).is_empty()
}

test "a disk that can't swap keeps the old file" {
  (fast, was) = staged()
  Fs.supports_swaps = false
  expect commit(fast, expected_swap(), was) fails Refusal.cannot_swap
  expect fast.read_text("show/1") == "old"
}
