// Replaces an episode with its placeholder, or the reverse, while editors use the folder.
//
// Linux can't rename over a file only if it's unchanged. So the new file is written as a draft in a
// private folder and swapped with the old one, which can then be examined where nobody can open it.
// It's removed only if it holds what was expected, and otherwise goes back. A note that's saved
// before the swap lets the next run do the same after a crash. If the file or the note can't be
// read, the file is kept for a person to look at.
//
// Callers have to have the archive's turn.
import file_details
import io
import json { Json }
import system { FileTime }
import unix { Metadata }
import ./fingerprint { Fingerprint }
import ./reserve
import ./saved

pub const folder = ".shelve/work"
const rescued_folder = ".shelve/rescued"
pub const draft = ".shelve/work/draft"
const note_file = ".shelve/work/note.json"

// A passing error shouldn't leave a file for someone to look through.
const read_tries = 3

// The slow disk has to hold whichever of the two is footage, since either may be removed.
pub data Swap { path: Text, outgoing: Fingerprint, incoming: Fingerprint }

pub Swap is Json { is_saved = true }

pub table Refusal | message: LogLine {
  changed         | "someone changed it meanwhile"
  cannot_swap     | "the fast disk can't swap two files in one step"
}

pub Refusal is Shown {
  fn text(self) -> LogLine { @message }
}

// Writes the draft, with the owner, permissions and attributes of the file at `path`.
pub fn stage(fast: io.Folder, path: Str, modified: FileTime, contents: [u8]) {
  fast.stage(path, contents, at: draft, durable: false)
  finish_draft(fast, modified)
}

// Like `stage`, with the bytes that `fill` adds.
pub fn stage_with<E>(
  fast: io.Folder,
  path: Str,
  modified: FileTime,
  fill: fn(fn([u8]) fails io.Error) fails E | io.Error,
) {
  fast.stage_with(path, at: draft, durable: false, fill)
  finish_draft(fast, modified)
}

fn finish_draft(fast: io.Folder, modified: FileTime) {
  file_details.set_metadata(fast, draft, modified: modified)
  fast.sync_all([draft, folder])
}

// Puts the draft in place of the file that `was` describes. After a failure, call `settle`.
pub fn commit(fast: io.Folder, swap: Swap, was: Metadata) {
  // The note is durable before the swap, and the file was last seen as it was expected to be.
  claim before io.Folder.swap(_, _, _, _) {
    io.Folder.save(_, note_file, durable: true) returned _
      and last is_unchanged(_, swap.path, was) returned true
  }

  fast.save(note_file, json.encode(swap))
  if not is_unchanged(fast, swap.path, was) { fail Refusal.changed }

  // It's busy if someone has opened it for writing.
  is_swapped = fast.swap(draft, swap.path) catch io.Error { reason: :busy, .. } {
    fail Refusal.changed
  }

  if not is_swapped { fail Refusal.cannot_swap }
  if settle_by_note(fast) is :undone { fail Refusal.changed }
}

pub fn is_unchanged(fast: io.Folder, path: Str, was: Metadata) -> Bool {
  claim if succeeds and result {
    last file_details.metadata_in(_, path) returned some(seen)
      and (seen.device, seen.inode, seen.size) == (was.device, was.inode, was.size)
      and (seen.modified, seen.changed) == (was.modified, was.changed)
  }

  now = file_details.metadata_in(fast, path) else return false
  now.is_same_file(was)
    and (now.size, now.modified, now.changed) == (was.size, was.modified, was.changed)
}

pub type Settled = done | undone | rescued

// The note is damaged, or it or one of the files that it describes can't be read.
pub data Unreadable { cause: LogLine }

pub Unreadable is Shown {
  fn text(self) -> LogLine { @cause }
}

// Finishes or undoes an exchange, wherever it stopped, and leaves no draft.
pub fn settle(fast: io.Folder) -> Settled {
  // A draft is only removed if it could be read, or if there's no note, and so was no swap.
  claim before io.Folder.remove(_, path, _) {
    path != draft or holds(_, draft, _) returned true or last read_note returned none
  }

  // If it succeeds, no power cut can bring the note back.
  claim if succeeds {
    settle_by_note returned _ or io.Folder.remove(_, note_file, true) returned _
  }

  for _ in 1..read_tries {
    return settle_by_note(fast) catch Unreadable(_) { continue }
  }

  settle_by_note(fast) catch Unreadable(problem) {
    if has_draft(fast) { rescue_draft(fast, "{problem}, so the draft") }
    fast.remove(note_file)
    :rescued
  }
}

// This doesn't look at the draft itself, which may fail.
fn has_draft(fast: io.Folder) -> Bool {
  fast.list_names(folder).any(name => "{folder}/{name}" == draft)
}

fn settle_by_note(fast: io.Folder) -> Settled {
  // Both names are durable before the file that was swapped out can be removed.
  claim before discard_draft(_, swap) {
    sync_folder_of(_, swap.path) returned _ and io.Folder.sync(_, folder) returned _
  }

  // If it succeeds, no power cut can bring the note back.
  claim if succeeds {
    io.Folder.remove(_, note_file, true) returned _
      or (discard_draft never called and io.Folder.sync(_, folder) returned _)
  }

  swap = read_note(fast) else {
    // With no note there was no swap. The sync keeps a power cut from bringing back an old note,
    // which would be taken to describe the next draft.
    fast.remove(draft, durable: false)
    fast.sync(folder)
    return :done
  }

  // A killed run may not have synced its swap.
  sync_folder_of(fast, swap.path)
  fast.sync(folder)

  var settled = Settled.done
  if not discard_draft(fast, swap) {
    settled = :undone
    if not (swap_back(fast, swap) and discard_draft(fast, swap)) {
      rescue_draft(fast, "an edit of {swap.path}")
    }
  }

  fast.remove(note_file)
  settled
}

fn read_note(fast: io.Folder) -> Swap? {
  {
    swap = try saved.load<Swap>(fast, note_file)

    // The damage may be in its path, or in the folders that the path goes through.
    _ = fast.stat(swap.path) catch e {
      if not is_out_of_reach(e) { fail e }
    }

    swap
  } catch e {
    fail Unreadable { cause: "{e}" }
  }
}

// Returns false, and leaves the draft, if it may hold an editor's work.
fn discard_draft(fast: io.Folder, swap: Swap) -> Bool {
  // After a swap, a file is removed only if it was just read, and was one of the two expected.
  claim before io.Folder.remove(_, path, _) {
    path == draft and any holds(_, checked, contents) returned is_held {
      is_held and checked == draft and (contents == swap.outgoing or contents == swap.incoming)
    }
  }

  if not has_draft(fast) {
    fast.sync(folder)
    return true
  }

  is_expected = (holds(fast, draft, swap.outgoing) or holds(fast, draft, swap.incoming)) catch e {
    fail Unreadable { cause: "{e}" }
  }

  if not is_expected { return false }
  fast.remove(draft)
  true
}

// Whether `path` is a file with these contents, which nobody is known to be writing.
fn holds(fast: io.Folder, path: Str, contents: Fingerprint) -> Bool {
  // It only says so if it read them, and then found no writer and no change since it began.
  claim if succeeds and result {
    fingerprint.of_file(_) returned contents
      and after fingerprint.of_file(_) returned _ {
        any io.Folder.is_open_for_writing(_, asked) returned is_open {
          asked == path and is_open != true
        } and io.Folder.stat(_, path) returned some(_)
      }
      and every io.Folder.stat(_, _) returned first {
        every io.Folder.stat(_, _) returned second { first == second }
      }
  }

  before = fast.stat(path) else return false
  if before.kind is not :file or before.size != contents.bytes { return false }
  if fast.is_open_for_writing(path) == true { return false }
  fingerprint.of_file(fast.open(path)) == contents
    and fast.is_open_for_writing(path) != true
    and fast.stat(path) == before
}

// Returns false if the file that was swapped in has been moved or changed too.
fn swap_back(fast: io.Folder, swap: Swap) -> Bool {
  may_go_back = can_swap_back(fast, swap) catch e { fail Unreadable { cause: "{e}" } }
  (may_go_back and fast.swap(draft, swap.path)) catch e {
    if not is_out_of_reach(e) { fail e }
    false
  }
}

fn can_swap_back(fast: io.Folder, swap: Swap) -> Bool {
  // No file gives way to one that can't be read. One that's being written can't wait for that.
  if fast.stat(draft)?.kind == :file and fast.is_open_for_writing(draft) != true {
    fast.open(draft).read_with(_ => {})
  }

  holds(fast, swap.path, swap.incoming) catch e {
    if not is_out_of_reach(e) { fail e }
    false
  }
}

// Keeps a draft that may hold an editor's work, and can't go back. The audit lists these.
fn rescue_draft(fast: io.Folder, description: LogLine) {
  taken = Set.of(rescued_files(fast))
  var number = 1
  while taken.has("{rescued_folder}/{number}") { number += 1 }
  rescued = "{rescued_folder}/{number}"

  reserve.release_if_needed(fast)
  fast.make_folders(rescued_folder)

  // A durable rename would fail for good on a file that can't be synced.
  fast.sync(draft) catch _ {}
  fast.rename_new(draft, rescued, durable: false)
  Log.line("shelve: {description} was rescued as {fast.name_of(rescued)}")
  fast.sync_all([rescued_folder, folder])
}

pub fn rescued_files(fast: io.Folder) -> List<Text> {
  names = fast.list_names(rescued_folder) catch io.Error { reason: :missing, .. } { return [] }
  names.map(name => "{rescued_folder}/{name}")
}

fn sync_folder_of(fast: io.Folder, path: Str) {
  (parent, name) = path.cut_last('/')
  fast.sync(if name is none { "" } else { parent }) catch e {
    if not is_out_of_reach(e) { fail e }
  }
}

// The failures that an editor can cause, by moving, locking or replacing a file or its folder.
fn is_out_of_reach(failure: io.Error) -> Bool {
  failure.reason is :missing | :not_folder | :link | :denied | :busy
}
