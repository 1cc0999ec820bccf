// Replaces an episode with its placeholder, or the reverse, while editors use the folder.
//
// Linux can't rename over a file only if it's unchanged. So the new file is written as a draft in a
// private folder and swapped with the old one, which can then be examined where nobody can open it.
// It's removed only if it holds what was expected, and otherwise goes back. A note that's saved
// before the swap lets the next run do the same after a crash. If the file or the note can't be
// read, the file is kept for a person to look at.
//
// Callers have to have the archive's turn.
import file_details
import io
import json { Json }
import system { FileTime }
import unix { Metadata }
import ./fast_path
import ./fingerprint { Fingerprint }
import ./reserve
import ./saved

pub const folder = ".shelve/work"
const rescued_folder = ".shelve/rescued"
pub const draft = ".shelve/work/draft"
const note_file = ".shelve/work/note.json"

// How often a call has to fail before it's taken for more than a passing error.
const tries = 3

// The slow disk has to hold whichever of the two is footage, since either may be removed.
pub data Swap { path: Text, outgoing: Fingerprint, incoming: Fingerprint }

pub Swap is Json { is_saved = true }

pub table Refusal | message: LogLine {
  changed         | "someone changed it meanwhile"
  cannot_swap     | "the fast disk can't swap two files in one step"
}

pub Refusal is Shown {
  fn text(self) -> LogLine { @message }
}

// Writes the draft, with the owner, permissions and attributes of the file at `path`.
pub fn stage(fast: io.Folder, path: Str, modified: FileTime, contents: [u8]) {
  fast.stage(path, contents, at: draft, durable: false)
  finish_draft(fast, modified)
}

// Like `stage`, with the bytes that `fill` adds.
pub fn stage_with<E>(
  fast: io.Folder,
  path: Str,
  modified: FileTime,
  fill: fn(fn([u8]) fails io.Error) fails E | io.Error,
) {
  fast.stage_with(path, at: draft, durable: false, fill)
  finish_draft(fast, modified)
}

fn finish_draft(fast: io.Folder, modified: FileTime) {
  file_details.set_metadata(fast, draft, modified: modified)
  fast.sync_all([draft, folder])
}

// `is_freed` means that the file which was swapped out is gone, and `failure` came after the swap.
pub type Outcome = stands(is_freed: Bool, failure: LogLine?) | unknown(failure: LogLine)

// Puts the draft in place of the file that `was` describes. It only fails if the swap wasn't made,
// or has been undone. After a failure, call `settle`.
pub fn commit(fast: io.Folder, swap: Swap, was: Metadata) -> Outcome {
  // The note is durable before the swap, and the file was last seen as it was expected to be.
  claim before io.Folder.swap(_, _, _, _) {
    io.Folder.save(_, note_file, durable: true) returned _
      and last is_unchanged(_, swap.path, was) returned true
  }

  // Once it has swapped, it only fails if it has swapped back, or the disk shows that it has.
  claim succeeds
    or io.Folder.swap never returned true
    or swap_back returned true
    or has_inode(_, swap.path, was.inode) returned some(true)
    or any io.Folder.stat(_, path) returned some(new) {
      path == draft and has_inode(_, draft, new.inode) returned some(true)
    }

  // It doesn't say that a swap stands if it has undone it.
  claim if succeeds and result is :stands(_, _) { swap_back never returned true }

  staged = fast.stat(draft) else fail fast.error(draft, :missing)
  fast.save(note_file, json.encode(swap))
  if not is_unchanged(fast, swap.path, was) { fail Refusal.changed }

  var settled = Settled.done
  {
    if not fast.swap(draft, swap.path) { fail Refusal.cannot_swap }
    settle_by_note(fast, edit settled)
  } catch e {
    if e is Refusal(_) { fail e }
    if recover(fast, swap, was.inode, staged.inode, "{e}", edit settled) is some(outcome) {
      return outcome
    }

    // It's busy if someone has opened it for writing.
    if e is io.Error { reason: :busy, .. } { fail Refusal.changed }
    fail e
  }

  if settled is :undone { fail Refusal.changed }
  :stands(settled is :done, none)
}

// Clears up after a failure in or after a swap. Returns none if the old file has its name.
fn recover(
  fast: io.Folder,
  swap: Swap,
  old_inode: Int,
  new_inode: Int,
  failure: LogLine,
  edit settled: Settled,
) -> Outcome? {
  // Editors can move the other file at any time, so this goes by the draft if it can.
  was_draft = has_inode(fast, draft, new_inode)
  if was_draft == true { return none }

  for _ in 0..tries {
    invariant is_up_to_date(settled, old settled)

    // What's left waits for the next run.
    settle_or_rescue(fast, edit settled) catch _ { continue }
    break
  }

  is_draft = has_inode(fast, draft, new_inode)
  if is_draft == true or settled is :undone { return none }
  if (was_draft is none or is_draft is none) and has_inode(fast, swap.path, new_inode) != true {
    return if has_inode(fast, swap.path, old_inode) == true { none } else { :unknown(failure) }
  }

  // If an edit is still waiting as the draft, the next run may yet put it back.
  is_waiting = has_draft(fast) catch _ { true }
  if is_waiting and not (has_contents(fast, draft, swap.outgoing) catch _ { true }) {
    return :unknown(failure)
  }

  :stands(not is_waiting and settled is :done, failure)
}

// Returns none if the disk won't tell.
fn has_inode(fast: io.Folder, path: Str, inode: Int) -> Bool? {
  for _ in 0..tries {
    found = fast.stat(path) catch _ { continue }
    return found?.inode == inode
  }

  none
}

pub fn is_unchanged(fast: io.Folder, path: Str, was: Metadata) -> Bool {
  claim if succeeds and result {
    last file_details.metadata_in(_, path) returned some(seen)
      and (seen.device, seen.inode, seen.size) == (was.device, was.inode, was.size)
      and (seen.modified, seen.changed) == (was.modified, was.changed)
  }

  now = file_details.metadata_in(fast, path) else return false
  now.is_same_file(was)
    and (now.size, now.modified, now.changed) == (was.size, was.modified, was.changed)
}

// An exchange is only `undone` if its files have been swapped back, whatever becomes of the draft.
pub type Settled = done | undone | rescued

spec fn is_up_to_date(settled: Settled, before: Settled) -> Bool {
  (settled is :undone) == (before is :undone or swap_back returned true)
}

// The note is damaged, or it or one of the files that it describes can't be read.
pub data Unreadable { cause: LogLine }

pub Unreadable is Shown {
  fn text(self) -> LogLine { @cause }
}

// Finishes or undoes an exchange, wherever it stopped, and leaves no draft.
pub fn settle(fast: io.Folder) -> Settled {
  var settled = Settled.done
  settle_or_rescue(fast, edit settled)
  settled
}

// Each step is noted in `settled`, so that the caller knows of it even if a later one fails.
fn settle_or_rescue(fast: io.Folder, edit settled: Settled) {
  claim is_up_to_date(settled, old settled)

  // A draft is only removed if it could be read, or if there's no note, and so was no swap.
  claim before io.Folder.remove(_, path, _) {
    path != draft or has_contents(_, draft, _) returned true or last read_note returned none
  }

  // If it succeeds, no power cut can bring the note back.
  claim if succeeds {
    settle_by_note returned _ or io.Folder.remove(_, note_file, true) returned _
  }

  for _ in 1..tries {
    invariant is_up_to_date(settled, old settled)

    settle_by_note(fast, edit settled) catch Unreadable(_) { continue }
    return
  }

  settle_by_note(fast, edit settled) catch Unreadable(problem) {
    if has_draft(fast) {
      rescue_draft(fast, "{problem}, so the draft", edit settled)
    } else {
      sync_rescue(fast)  // A killed run may not have synced its own.
    }

    fast.remove(note_file)
  }
}

// This doesn't look at the draft itself, which may fail.
fn has_draft(fast: io.Folder) -> Bool {
  fast.list_names(folder).any(name => "{folder}/{name}" == draft)
}

fn settle_by_note(fast: io.Folder, edit settled: Settled) {
  // Both names are durable before the file that was swapped out can be removed.
  claim before discard_draft(_, swap) {
    sync_folder_of(_, swap.path) returned _ and io.Folder.sync(_, folder) returned _
  }

  // If it succeeds, no power cut can bring the note back.
  claim if succeeds {
    io.Folder.remove(_, note_file, true) returned _
      or (discard_draft never called and io.Folder.sync(_, folder) returned _)
  }

  swap = read_note(fast) else {
    // With no note there was no swap. The sync keeps a power cut from bringing back an old note,
    // which would be taken to describe the next draft.
    fast.remove(draft, durable: false)
    fast.sync(folder)
    return
  }

  // A killed run may not have synced its rescue, or its swap.
  if not has_draft(fast) { sync_rescue(fast) }
  sync_folder_of(fast, swap.path)
  fast.sync(folder)

  if not discard_draft(fast, swap) {
    is_back = swap_back(fast, swap)
    if is_back { settled = :undone }
    if not (is_back and discard_draft(fast, swap)) {
      rescue_draft(fast, "an edit of {swap.path}", edit settled)
    }
  }

  fast.remove(note_file)
}

fn read_note(fast: io.Folder) -> Swap? {
  {
    swap = try saved.load<Swap>(fast, note_file)

    // The damage may be in its path, or in the folders that the path goes through.
    _ = fast.stat(swap.path) catch e {
      if not is_out_of_reach(e) { fail e }
    }

    swap
  } catch e {
    fail Unreadable { cause: "{e}" }
  }
}

// Returns false, and leaves the draft, if it may hold an editor's work.
fn discard_draft(fast: io.Folder, swap: Swap) -> Bool {
  // After a swap, a file is removed only if it was just read, and was one of the two expected.
  claim before io.Folder.remove(_, path, _) {
    path == draft and any has_contents(_, checked, contents) returned is_match {
      is_match and checked == draft and (contents == swap.outgoing or contents == swap.incoming)
    }
  }

  if not has_draft(fast) {
    fast.sync(folder)
    return true
  }

  is_expected = (has_contents(fast, draft, swap.outgoing)
      or has_contents(fast, draft, swap.incoming)) catch e {
    fail Unreadable { cause: "{e}" }
  }

  if not is_expected { return false }
  fast.remove(draft)
  true
}

// Whether `path` is a file with these contents, which nobody is known to be writing.
fn has_contents(fast: io.Folder, path: Str, contents: Fingerprint) -> Bool {
  // It only says so if it read them, and then found no writer and no change since it began.
  claim if succeeds and result {
    fingerprint.of_file(_) returned contents
      and after fingerprint.of_file(_) returned _ {
        any io.Folder.is_open_for_writing(_, asked) returned is_open {
          asked == path and is_open != true
        } and io.Folder.stat(_, path) returned some(_)
      }
      and every io.Folder.stat(_, _) returned first {
        every io.Folder.stat(_, _) returned second { first == second }
      }
  }

  before = fast.stat(path) else return false
  if before.kind is not :file or before.size != contents.bytes { return false }
  if fast.is_open_for_writing(path) == true { return false }
  fingerprint.of_file(fast.open(path)) == contents
    and fast.is_open_for_writing(path) != true
    and fast.stat(path) == before
}

// Returns false if the file that was swapped in has been moved or changed too.
fn swap_back(fast: io.Folder, swap: Swap) -> Bool {
  may_go_back = can_swap_back(fast, swap) catch e { fail Unreadable { cause: "{e}" } }
  (may_go_back and fast.swap(draft, swap.path)) catch e {
    if not is_out_of_reach(e) { fail e }
    false
  }
}

fn can_swap_back(fast: io.Folder, swap: Swap) -> Bool {
  // No file gives way to one that can't be read. One that's being written can't wait for that.
  if fast.stat(draft)?.kind == :file and fast.is_open_for_writing(draft) != true {
    fast.open(draft).read_with(_ => {})
  }

  has_contents(fast, swap.path, swap.incoming) catch e {
    if not is_out_of_reach(e) { fail e }
    false
  }
}

// Keeps a draft that may hold an editor's work, and can't go back. The audit lists these.
fn rescue_draft(fast: io.Folder, description: LogLine, edit settled: Settled) {
  if settled is :done { settled = :rescued }
  taken = Set.of(rescued_files(fast))
  var number = 1
  while taken.has("{rescued_folder}/{number}") { number += 1 }
  rescued = "{rescued_folder}/{number}"

  reserve.release_if_needed(fast)
  fast.make_folders(rescued_folder)

  // A durable rename would fail for good on a file that can't be synced.
  fast.sync(draft) catch _ {}
  fast.rename_new(draft, rescued, durable: false)
  Log.line("shelve: {description} was rescued as {fast.name_of(rescued)}")
  sync_rescue(fast)
}

// The note has to stay until this is done. A power cut could bring the draft back without it, and
// the next run would remove that.
fn sync_rescue(fast: io.Folder) {
  fast.sync(rescued_folder)
  fast.sync(folder)
}

pub fn rescued_files(fast: io.Folder) -> List<Text> {
  names = fast.list_names(rescued_folder) catch io.Error { reason: :missing, .. } { return [] }
  names.map(name => "{rescued_folder}/{name}")
}

fn sync_folder_of(fast: io.Folder, path: Str) {
  parent = fast_path.folder_of(path)
  (if parent == fast_path.top { sync_top(fast) } else { fast.sync(parent) }) catch e {
    if not is_out_of_reach(e) { fail e }
  }
}

// `fast.sync()` would use the archive's own handle, which fails for good once a sync has failed.
fn sync_top(fast: io.Folder) {
  top = match Disk.open(:below(fast.handle.id(), []), :read, :default) {
    :ok(opened) => opened
    :failed(reason) => fail fast.error("", reason)
  }

  // It's invalid on a disk that never syncs folders.
  if Disk.sync(top, true) is :failed(reason) and reason is not :invalid {
    fail fast.error("", reason)
  }
}

// The failures that an editor can cause, by moving, locking or replacing a file or its folder.
fn is_out_of_reach(failure: io.Error) -> Bool {
  failure.reason is :missing | :not_folder | :link | :denied | :busy
}
