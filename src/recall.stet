// Brings footage back in place of its placeholder.
import file_details
import io
import ./archive { Archive }
import ./exchange
import ./fingerprint { Fingerprint }
import ./history { History }
import ./hold_coverage
import ./hold_records { Holds }
import ./identity { Sighting }
import ./ledger { Ledger }
import ./placeholder { Placeholder }
import ./reserve
import ./saved as saved_files
import ./show
import ./slow_disk
import ./survey

pub table Refusal     | message: LogLine {
  damaged_placeholder | "its placeholder is damaged"
  missing_footage     | "its footage isn't on the slow disk"
  damaged_footage     | "its footage on the slow disk is damaged"
  no_room             | "the fast disk has no room for it"
  other_disk          | "it's on another disk than the rest of the fast folder"
  being_written       | "it's open for writing"
}

pub Refusal is Shown {
  fn text(self) -> LogLine { @message }
}

// Recalls a placeholder, or all those below a folder. Returns false if any of them failed.
pub fn run(archive: Archive, path: Str) -> Bool {
  if archive.fast.stat(path)?.kind != :folder {
    return recall_and_report(archive, path, is_named: true)
  }

  all_at(archive, path)
}

// Like `run`, but it doesn't read or mention an episode that's already there.
pub fn all_at(archive: Archive, path: Str) -> Bool {
  (placeholders, problems) = placeholders_at(archive, path)
  for problem in problems { Log.line("shelve: {problem}") }
  var is_complete = problems.is_empty()
  for found in placeholders {
    if not recall_and_report(archive, found, is_named: false) { is_complete = false }
  }

  is_complete
}

// This sorts the files in one turn, since during a sweep each turn waits for a whole move.
fn placeholders_at(archive: Archive, path: Str) -> (List<Text>, List<io.Error>) {
  _turn = archive.take_turn()
  found = survey.at(archive.fast, path)
  var paths = List<Text>(), problems = copy found.problems
  for file in found.files {
    if file.read_or_note(archive, edit problems) is not :other_file { paths.push(file.path) }
  }

  (paths, problems)
}

data Recalled { history: History, exchanged: exchange.Outcome }

fn recall_and_report(archive: Archive, path: Str, is_named: Bool) -> Bool {
  // It doesn't report success if anything failed after the swap, or the disk won't tell.
  claim every exchange.commit returned ended { result == (ended is :stands(true, none)) }

  match attempt(archive, path) {
    :already_there => {
      if is_named {
        Console.print("{show.name(path)} is already on the fast disk")
      }

      true
    }
    :recalled => true
    :no_room(cause) => {
      Log.line("shelve: can't recall {path}: {cause}")
      false
    }
    :left | :rescued_edit | :disk_failed => false
  }
}

pub type Outcome =
  | already_there
  | recalled
  | no_room(cause: LogLine)  // This alone of the failures is left for the caller to report.
  | left                     // It failed for another reason, and is still in storage.
  | rescued_edit             // The swap stands, but an edit that raced it had to be rescued.
  | disk_failed              // It failed after the swap, or won't tell whether the swap stands.

pub fn attempt(archive: Archive, path: Str) -> Outcome {
  tried = if_placeholder(archive, path) catch e {
    if e is Refusal(:no_room) | io.Error { reason: :full, .. } { return :no_room("{e}") }
    Log.line("shelve: can't recall {path}: {e}")
    return :left
  }

  recalled = tried else return :already_there
  match recalled.exchanged {
    :stands(is_freed, failure) => {
      days = recalled.history.grace_days.with_noun("day", "days")
      Console.print("recalled {show.name(path)}: it stays for at least {days}")
      if failure is some(cause) {
        Log.line("shelve: {path} was recalled, but then the fast disk failed: {cause}")
        return :disk_failed
      }

      if is_freed { :recalled } else { :rescued_edit }
    }
    :unknown(cause) => {
      Log.line("shelve: can't tell whether {path} was recalled: {cause}")
      :disk_failed
    }
  }
}

// Returns none if the file isn't a placeholder, as when another editor has just recalled it.
fn if_placeholder(archive: Archive, path: Str) -> Recalled? {
  // A swap that stands, or that may, is reported as such.
  claim every exchange.commit returned ended {
    succeeds and result is some(recalled) and identical(recalled.exchanged, ended)
  }

  // The footage that comes back is what this file names, wherever the file came from.
  claim before replace_with_footage(_, found, outgoing, origin, _) {
    found.path == path
      and io.Folder.open(_, path) returned _
      and any io.Reader.read_all(_, _) returned contents {
        placeholder.parse(contents) == :intact(origin)
          and fingerprint.of_bytes(contents) returned outgoing
      }
  }

  // It only says that a file is no placeholder if it has read how the file begins.
  claim if succeeds and result is none {
    any io.Reader.read_all(_, _) returned contents { placeholder.parse(contents) is :other_file }
  }

  // If it's refused, it leaves the ledger as it found it, unless the disk won't let it.
  claim if fails {
    Archive.save_ledger never called
      or Archive.save_ledger failed _
      or exchange.settle failed _
      or (last Archive.save_ledger(_, saved) returned _
        and every Archive.load_ledger(_) returned loaded { identical(loaded, saved) })
  }

  _turn = archive.take_turn()
  file = archive.fast.open(path)
  found = survey.Found { path, metadata: file_details.metadata_of(file) }
  contents = placeholder.head_of(file)
  origin = match placeholder.parse(contents) {
    :intact(intact) => intact
    :damaged => fail Refusal.damaged_placeholder
    :other_file => return none
  }

  if found.metadata.device != file_details.metadata_of(archive.fast).device {
    fail Refusal.other_disk
  }

  refuse_if_being_written(archive, path)
  seen = survey.sighting(file, path, archive.fast)
  replace_with_footage(archive, found, fingerprint.of_bytes(contents), origin, seen) catch e {
    _ = exchange.settle(archive.fast)
    if e is exchange.Refusal(:changed) { refuse_if_being_written(archive, path) }
    fail e
  }
}

// The swap would be undone, after a whole copy. If the disk can't tell, the swap is left to try.
fn refuse_if_being_written(archive: Archive, path: Str) {
  is_open = archive.fast.is_open_for_writing(path) catch _ { none }
  if is_open == true { fail Refusal.being_written }
}

fn replace_with_footage(
  archive: Archive,
  found: survey.Found,
  outgoing: Fingerprint,
  origin: Placeholder,
  placeholder_seen: Sighting,
) -> Recalled {
  // The placeholder gives way only to a copy with its fingerprint, whose grace period is saved.
  claim before exchange.commit(_, swap, _) {
    swap.incoming == origin.footage
      and stage_footage(origin: origin) returned _
      and any Archive.save_ledger(_, saved) returned _ {
        any survey.sighting(_, path) returned seen {
          path == swap.path and saved.history_of(seen) is not none
        }
      }
  }

  // It's saved for the copy's inode, and not the placeholder's, so that it outlasts a rename.
  claim before survey.sighting(file, _, _, _) {
    any io.Folder.open(_, path) returned opened {
      path == exchange.draft and opened.name == file.name
    }
  }

  // That period is the episode's last one plus the policy's days, and begins after the copy.
  // Nothing else is saved, except to put the ledger back after a swap that failed.
  claim before Archive.save_ledger(_, saved) {
    any Archive.load_ledger(_) returned loaded {
      (exchange.commit failed _ and identical(loaded, saved))
        or any survey.sighting(_, _) returned seen {
          any Clock.now returned now {
            saved.history_of(seen) == history.after_recall(
              loaded.history_of_episode(origin.episode),
              now,
              archive.policy.grace_days,
            )
          }
        }
    }
  }

  claim before Ledger.record_recall(_, _, _, now, _) {
    stage_footage returned _ and after stage_footage returned _ { Clock.now returned now }
  }

  earlier = archive.load_ledger()
  holds = holds_unless_lost(archive)
  stage_footage(archive, found.path, origin)

  // The grace period begins once the copy is done, and is saved before any sweep can see the file.
  seen = hold_coverage.pass_to_draft(archive, holds, placeholder_seen, found.path)
  var ledger = copy earlier
  past = ledger.record_recall(origin, seen, Clock.now(), archive.policy.grace_days)
  archive.save_ledger(ledger)

  swap = exchange.Swap { path: found.path, outgoing, incoming: origin.footage }
  exchanged = exchange.commit(archive.fast, swap, found.metadata) catch e {
    take_back_recall(archive, earlier)
    fail e
  }

  Recalled { history: past, exchanged }
}

// No other run has seen the longer grace period, since this one has had the turn all along.
fn take_back_recall(archive: Archive, earlier: Ledger) {
  // The copy goes first, so that no power cut can leave it in place with no grace period.
  _ = exchange.settle(archive.fast)
  reserve.lend_if_full(archive.fast, () => archive.save_ledger(earlier))
}

// Footage that's due on air mustn't be stuck in storage because the holds are damaged or lost.
// After any other failure they may be sound, and one of them could lose its file.
fn holds_unless_lost(archive: Archive) -> Holds {
  archive.load_holds() catch e {
    if e is not saved_files.Unreadable(_) | io.Error { reason: :missing, .. } { fail e }
    Log.line("shelve: warning: a hold may lose track of this recall: {e}")
    Holds.new()  // These are on no file, so they are never saved.
  }
}

fn stage_footage(archive: Archive, path: Str, origin: Placeholder) {
  claim if succeeds {
    last fingerprint.of_copy(_, _) returned copied and copied == origin.footage
  }

  source = slow_disk.path_of(origin.footage.sha256)
  stored = archive.slow.open(source) catch io.Error { reason: :missing, .. } {
    fail Refusal.missing_footage
  }

  if stored.size() != origin.footage.bytes { fail Refusal.damaged_footage }

  // Filling the disk to find this out would break everyone else's saves.
  if Disk.free_space(archive.fast.handle) is :ok(free) and free < origin.footage.bytes {
    fail Refusal.no_room
  }

  var copied: Fingerprint? = none
  exchange.stage_with(archive.fast, path, origin.modified, add => {
    copied = fingerprint.of_copy(stored, add)
  })

  if copied != origin.footage { fail Refusal.damaged_footage }
}
