// The command `store`, which stores the episodes that it's asked to, however idle they are and
// however empty the fast disk is.
import file_details
import io
import ./archive { Archive }
import ./policy { Policy }
import ./show
import ./stow
import ./survey { Found }

pub table NotAnEpisode | reason: LogLine {
  small                | "it's too small"
  hidden               | "it's hidden"
  other_disk           | "it's on another disk"
  special_file         | "it's neither a file nor a folder"
}

pub NotAnEpisode is Shown {
  fn text(self) -> LogLine { "not an episode: {@reason}" }
}

pub data Progress {
  is_dry_run: Bool,
  had_problems: Bool = false,
  has_disk_failed: Bool = false,  // after a swap, which ends the moves
  listed: Set<Text> = Set(),      // what a dry run would have stored by now
  promised: Int = 0,              // the room that those would take on the slow disk
}

pub spec fn Progress.is_well(self) -> Bool { not @had_problems and not @has_disk_failed }

pub spec fn has_met_no_failure() -> Bool {
  every stow.attempt returned outcome { outcome is :stored(_, _, none) | :left(_) }
}

// It was swapped for its placeholder and removed, or a placeholder was found under its name.
spec fn is_stored(path: Str) -> Bool {
  (any stow.attempt(_, tried, _) returned outcome {
    tried == path and outcome is :stored(_, some(_), none)
  }) or examine(_, path) returned :in_storage
}

spec fn is_folder_stored(folder: Str) -> Bool {
  any list_folder(_, listed) returned listing {
    listed == folder
      and listing.problems.is_empty()
      and every episode in listing.episodes { is_stored(episode.path) }
  }
}

// Stores the episode at `path`, or all those below it.
pub fn run(archive: Archive, path: Str, edit progress: Progress) {
  // It moves nothing outside that path, and nothing at all in a dry run.
  claim before stow.attempt(_, tried, _) { tried == path or survey.is_below(tried, path) }
  claim if (old progress).is_dry_run { stow.attempt never called }
  claim progress.is_dry_run == (old progress).is_dry_run

  // Once the disk has failed after a swap, it starts no other move.
  claim before stow.attempt(_, _, _) { has_met_no_failure() }
  claim progress.has_disk_failed == ((old progress).has_disk_failed or not has_met_no_failure())

  // All is only well if that episode, or each that was found in that folder, is in storage.
  claim if progress.is_well() { (old progress).is_well() }
  claim if succeeds and progress.is_well() and not progress.is_dry_run {
    is_stored(path) or is_folder_stored(path)
  }

  was_in_storage = match examine(archive, path) {
    :in_storage => true
    :episode => store_one(archive, path, edit progress)
    :folder => return store_folder(archive, path, edit progress)
  }

  if was_in_storage { Console.print("{show.name(path)} is already in storage") }
}

fn store_folder(archive: Archive, folder: Str, edit progress: Progress) {
  claim if succeeds and progress.is_well() and not progress.is_dry_run { is_folder_stored(folder) }

  first = list_folder(archive, folder)
  report(first.problems, edit progress)
  for at, episode in first.episodes {
    invariant if progress.is_well() and not progress.is_dry_run {
      first.problems.is_empty() and every done in first.episodes[..at] { is_stored(done.path) }
    }

    _ = store_one(archive, episode.path, edit progress) catch e {
      Log.line("shelve: can't store {episode.path}: {e}")
      progress.had_problems = true
    }

    if progress.has_disk_failed { return }
  }

  // An episode that's renamed meanwhile can be missed, so it looks again before it reports success.
  if progress.is_dry_run or progress.had_problems { return }
  second = list_folder(archive, folder)
  report(second.problems, edit progress)
  for path in overlooked(first, second) {
    Log.line("shelve: can't store {path}: it was put there after its folder was listed")
    progress.had_problems = true
  }
}

// The episodes that have a new name, or have moved to another file's. Any others have been recalled
// or saved since they were in storage.
fn overlooked(first: Listing, second: Listing) -> List<Text> {
  was_at = Map.of(first.episodes, file => (identity(file), file.path))
  second.episodes
    .filter(file => {
      not first.paths.has(file.path)
        or (was_at.get(identity(file)) is some(path) and path != file.path)
    })
    .map(file => file.path)
}

// A stored episode's inode is soon reused.
fn identity(file: Found) -> (Int, Moment) { (file.metadata.inode, file.metadata.modified.moment()) }

fn report(problems: [io.Error], edit progress: Progress) {
  for problem in problems { Log.line("shelve: {problem}") }
  if not problems.is_empty() { progress.had_problems = true }
}

type Named = in_storage | episode | folder

// This takes the turn, since a placeholder may yet be swapped back until its move is settled.
fn examine(archive: Archive, path: Str) -> Named {
  _turn = archive.take_turn()
  metadata =
    file_details.metadata_in(archive.fast, path) else fail archive.fast.error(path, :missing)
  found = Found { path, metadata }
  if metadata.kind is :file and found.read_placeholder(archive) is not :other_file {
    return :in_storage
  }

  device = file_details.metadata_of(archive.fast).device
  if reason_to_pass_over(found, device, archive.policy) is some(reason) { fail reason }
  if metadata.kind is :folder { :folder } else { :episode }
}

data Listing {
  episodes: List<Found>,  // by path
  paths: Set<Text>,       // of all the files, including placeholders
  problems: List<io.Error>,
}

fn list_folder(archive: Archive, folder: Str) -> Listing {
  claim if succeeds {
    every file in result.episodes { survey.is_below(file.path, folder) }
  }

  // Of the files that the survey found, it leaves out only the hidden, the small and other disks'.
  claim if succeeds {
    any file_details.metadata_of<io.Folder>(_) returned top {
      any survey.below_where(_, _, _) returned found {
        result.problems.size == found.problems.size and every file in found.files {
          survey.is_hidden(file.path)
            or file.metadata.size < archive.policy.min_bytes
            or file.metadata.device != top.device
            or file.metadata.kind is not :file
            or result.episodes.has(file)
        }
      }
    }
  }

  _turn = archive.take_turn()
  device = file_details.metadata_of(archive.fast).device
  found = survey.below_where(archive.fast, folder, path => {
    if survey.is_hidden(path) { return false }

    // If the folder can't be looked at, the survey will say so.
    metadata = file_details.metadata_in(archive.fast, path) catch _ { none }
    metadata is none or metadata?.device == device
  })

  episodes = found.files.filter(file => reason_to_pass_over(file, device, archive.policy) is none)
  Listing {
    episodes: episodes.sorted_by(file => file.path[..]),
    paths: Set.of(found.files.map(file => file.path)),
    problems: found.problems,
  }
}

// `device` is the fast disk's.
fn reason_to_pass_over(found: Found, device: Int, policy: Policy) -> NotAnEpisode? {
  if survey.is_hidden(found.path) { return :hidden }
  if found.metadata.device != device { return :other_disk }
  if found.metadata.kind is :folder { return none }
  if found.metadata.kind is not :file { return :special_file }
  if found.metadata.size < policy.min_bytes { :small } else { none }
}

// Returns true if it turns out to be in storage already, as when a sweep has got there first.
fn store_one(archive: Archive, path: Str, edit progress: Progress) -> Bool {
  claim if succeeds and progress.is_well() and not progress.is_dry_run { is_stored(path) }

  if progress.is_dry_run {
    if progress.listed.has(path) { return true }
    bytes = stow.foresee(archive, path, edit progress.promised)
    progress.listed.add(path)
    Console.print("would store {show.name(path)} ({show.size(bytes)})")
    return false
  }

  no_sweep = archive.wait_for_other_sweeps()
  outcome = stow.attempt(archive, path, :request)
  _ = take no_sweep

  stow.report_swap(path, outcome)
  match outcome {
    // With no gain, an edit that raced the swap is still on the fast disk, among the rescued.
    :stored(_, gain, none) => if gain is none { progress.had_problems = true }
    :stored(_, _, some(_)) | :unknown(_) => progress.has_disk_failed = true
    :left(obstacle) => {
      if obstacle is :rule(:small) and examine(archive, path) is :in_storage { return true }
      fail obstacle
    }
  }

  false
}
