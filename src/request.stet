// The command `store`, which stores the episodes that it's asked to, however idle they are and
// however empty the fast disk is.
import file_details
import io
import ./archive { Archive }
import ./policy { Policy }
import ./show
import ./stow
import ./survey { Found }

pub table NotAnEpisode | reason: LogLine {
  small                | "it's too small"
  hidden               | "it's hidden"
  other_disk           | "it's on another disk"
  special_file         | "it's neither a file nor a folder"
}

pub NotAnEpisode is Shown {
  fn text(self) -> LogLine { "not an episode: {@reason}" }
}

pub data Progress {
  is_dry_run: Bool,
  had_problems: Bool = false,
  has_disk_failed: Bool = false,  // after a swap, which ends the moves
  listed: Set<Text> = Set(),      // what a dry run would have stored by now
  promised: Int = 0,              // the room that those would take on the slow disk
}

// Stores the episode at `path`, or all those below it.
pub fn run(archive: Archive, path: Str, edit progress: Progress) {
  was_in_storage = match examine(archive, path) {
    :in_storage => true
    :episode => store_one(archive, path, edit progress)
    :folder => return store_folder(archive, path, edit progress)
  }

  if was_in_storage { Console.print("{show.name(path)} is already in storage") }
}

fn store_folder(archive: Archive, folder: Str, edit progress: Progress) {
  first = list_folder(archive, folder)
  report(first.problems, edit progress)
  for episode in first.episodes {
    _ = store_one(archive, episode.path, edit progress) catch e {
      Log.line("shelve: can't store {episode.path}: {e}")
      progress.had_problems = true
    }

    if progress.has_disk_failed { return }
  }

  // An episode that's renamed meanwhile can be missed, so it looks again before it reports success.
  if progress.is_dry_run or progress.had_problems { return }
  second = list_folder(archive, folder)
  report(second.problems, edit progress)
  for path in overlooked(first, second) {
    Log.line("shelve: can't store {path}: it was put there after its folder was listed")
    progress.had_problems = true
  }
}

// The episodes that have a new name, or have moved to another file's. Any others have been recalled
// or saved since they were in storage.
fn overlooked(first: Listing, second: Listing) -> List<Text> {
  was_at = Map.of(first.episodes, file => (identity(file), file.path))
  second.episodes
    .filter(file => {
      not first.paths.has(file.path)
        or (was_at.get(identity(file)) is some(path) and path != file.path)
    })
    .map(file => file.path)
}

// A stored episode's inode is soon reused.
fn identity(file: Found) -> (Int, Moment) { (file.metadata.inode, file.metadata.modified.moment()) }

fn report(problems: [io.Error], edit progress: Progress) {
  for problem in problems { Log.line("shelve: {problem}") }
  if not problems.is_empty() { progress.had_problems = true }
}

type Named = in_storage | episode | folder

// This takes the turn, since a placeholder may yet be swapped back until its move is settled.
fn examine(archive: Archive, path: Str) -> Named {
  _turn = archive.take_turn()
  metadata =
    file_details.metadata_in(archive.fast, path) else fail archive.fast.error(path, :missing)
  found = Found { path, metadata }
  if metadata.kind is :file and found.read_placeholder(archive) is not :other_file {
    return :in_storage
  }

  device = file_details.metadata_of(archive.fast).device
  if reason_to_pass_over(found, device, archive.policy) is some(reason) { fail reason }
  if metadata.kind is :folder { :folder } else { :episode }
}

data Listing {
  episodes: List<Found>,  // by path
  paths: Set<Text>,       // of all the files, including placeholders
  problems: List<io.Error>,
}

fn list_folder(archive: Archive, folder: Str) -> Listing {
  _turn = archive.take_turn()
  device = file_details.metadata_of(archive.fast).device
  found = survey.below_where(archive.fast, folder, path => {
    if survey.is_hidden(path) { return false }

    // If the folder can't be looked at, the survey will say so.
    metadata = file_details.metadata_in(archive.fast, path) catch _ { none }
    metadata is none or metadata?.device == device
  })

  episodes = found.files.filter(file => reason_to_pass_over(file, device, archive.policy) is none)
  Listing {
    episodes: episodes.sorted_by(file => file.path[..]),
    paths: Set.of(found.files.map(file => file.path)),
    problems: found.problems,
  }
}

// `device` is the fast disk's.
fn reason_to_pass_over(found: Found, device: Int, policy: Policy) -> NotAnEpisode? {
  if survey.is_hidden(found.path) { return :hidden }
  if found.metadata.device != device { return :other_disk }
  if found.metadata.kind is :folder { return none }
  if found.metadata.kind is not :file { return :special_file }
  if found.metadata.size < policy.min_bytes { :small } else { none }
}

// Returns true if it turns out to be in storage already, as when a sweep has got there first.
fn store_one(archive: Archive, path: Str, edit progress: Progress) -> Bool {
  if progress.is_dry_run {
    if progress.listed.has(path) { return true }
    bytes = stow.foresee(archive, path, edit progress.promised)
    progress.listed.add(path)
    Console.print("would store {show.name(path)} ({show.size(bytes)})")
    return false
  }

  no_sweep = archive.wait_for_other_sweeps()
  outcome = stow.attempt(archive, path, :request)
  _ = take no_sweep

  stow.report_swap(path, outcome)
  match outcome {
    // With no gain, an edit that raced the swap is still on the fast disk, among the rescued.
    :stored(_, gain, none) => if gain is none { progress.had_problems = true }
    :stored(_, _, some(_)) | :unknown(_) => progress.has_disk_failed = true
    :left(obstacle) => {
      if obstacle is :rule(:small) and examine(archive, path) is :in_storage { return true }
      fail obstacle
    }
  }

  false
}
