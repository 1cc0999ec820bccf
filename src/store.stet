// The command `store`, which stores the episodes that it's asked to, however idle they are and
// however empty the fast disk is.
import io
import ./archive { Archive }
import ./fast_path
import ./show
import ./store_listing
import ./store_memory { Memory }
import ./stow
import ./survey { Found }

pub data Progress {
  is_dry_run: Bool,
  had_problems: Bool = false,
  has_disk_failed: Bool = false,  // after a swap, which ends the moves
  listed: Set<Text> = Set(),      // what a dry run would have stored by now
  promised: Int = 0,              // the room that those would take on the slow disk
  reported: Set<Text> = Set(),    // the episodes that it has said it can't store
  memory: Memory = Memory(),
}

pub spec fn Progress.is_well(self) -> Bool { not @had_problems and not @has_disk_failed }

pub spec fn has_met_no_failure() -> Bool {
  every stow.attempt returned outcome { outcome is :stored(_, _, none) | :left(_) }
}

// It was swapped for its placeholder and removed, or a placeholder was seen under its name.
spec fn is_stored(path: Str) -> Bool {
  (any stow.attempt(_, tried, _) returned outcome {
    tried == path and outcome is :stored(_, some(_), none)
  })
    or store_listing.target_at(_, path) returned :in_storage
    or any Memory.was_placeholder(_, episode) returned was { was and episode.path == path }
}

spec fn is_folder_stored(folder: Str) -> Bool {
  any store_listing.of_folder(_, listed) returned listing {
    listed == folder
      and listing.problems.is_empty()
      and every episode in listing.episodes { is_stored(episode.path) }
  }
}

spec fn is_clear(path: Str, memory: Memory) -> Bool {
  any store_listing.of_path(_, listed) returned listing {
    listed == path
      and listing.problems.is_empty()
      and every episode in listing.episodes { memory.was_placeholder(episode) }
  }
}

// Stores the episode at `path`, or all those below it.
pub fn run(archive: Archive, path: Str, edit progress: Progress) {
  // It moves nothing outside that path, and nothing at all in a dry run.
  claim before stow.attempt(_, tried, _) { tried == path or fast_path.is_below(tried, path) }
  claim if (old progress).is_dry_run { stow.attempt never called }
  claim progress.is_dry_run == (old progress).is_dry_run

  // Once the disk has failed after a swap, it starts no other move.
  claim before stow.attempt(_, _, _) { has_met_no_failure() }
  claim progress.has_disk_failed == ((old progress).has_disk_failed or not has_met_no_failure())

  // All is only well if that episode, or each that was found in that folder, is in storage.
  claim if progress.is_well() { (old progress).is_well() }
  claim if succeeds and progress.is_well() and not progress.is_dry_run {
    is_stored(path) or is_folder_stored(path)
  }

  store_path(archive, path, edit progress) catch e {
    progress.reported.add(path)  // The caller reports it.
    fail e
  }
}

fn store_path(archive: Archive, path: Str, edit progress: Progress) {
  was_in_storage = match store_listing.target_at(archive, path) {
    :in_storage => {
      progress.memory.note_placeholder(path)
      true
    }
    :episode(found) => {
      progress.memory.note_episode(found)
      store_one(archive, found, edit progress)
    }
    :folder => return store_folder(archive, path, edit progress)
  }

  if was_in_storage { Console.print("{show.name(path)} is already in storage") }
}

fn store_folder(archive: Archive, folder: Str, edit progress: Progress) {
  claim if succeeds and progress.is_well() and not progress.is_dry_run { is_folder_stored(folder) }

  turn = archive.take_turn()
  listing = store_listing.of_folder(archive, folder)
  if not progress.is_dry_run { progress.memory.note_listing(archive, listing) }
  store_listing.require_still_there(archive, folder)
  _ = take turn

  report(listing.problems, edit progress)
  for at, episode in listing.episodes {
    invariant if progress.is_well() and not progress.is_dry_run {
      listing.problems.is_empty() and every done in listing.episodes[..at] { is_stored(done.path) }
    }

    _ = store_one(archive, episode, edit progress) catch e {
      Log.line("shelve: can't store {episode.path}: {e}")
      progress.reported.add(episode.path)
      progress.had_problems = true
    }

    if progress.has_disk_failed { return }
  }
}

// Notes what's at these paths before any move. Trouble is reported when each one's time comes.
pub fn look_ahead(archive: Archive, paths: [Text], edit memory: Memory) {
  _turn = archive.take_turn() catch _ { return }
  for path in paths {
    memory.note_listing(archive, store_listing.of_path(archive, path))
  }
}

// Editors go on working, so after the last move this reports what has come to be at these paths.
pub fn report_leftovers(archive: Archive, paths: Set<Text>, edit progress: Progress) {
  claim if progress.is_well() { (old progress).is_well() }

  // All is only well if it could list each path, and each episode there had been a placeholder.
  claim if succeeds and progress.is_well() {
    every path in paths { is_clear(path, (old progress).memory) }
  }

  had_problems = progress.had_problems
  _turn = archive.take_turn()
  all = paths.keys()
  for at, path in all {
    invariant if progress.is_well() {
      (old progress).is_well() and every done in all[..at] { is_clear(done, progress.memory) }
    }

    listing = store_listing.of_path(archive, path)

    // After a failure, this would only say again what couldn't be read.
    if not had_problems { report(listing.problems, edit progress) }
    report_left(listing.episodes, edit progress)
  }
}

fn report_left(episodes: [Found], edit progress: Progress) {
  claim identical(progress.memory, (old progress).memory)
  claim if progress.is_well() {
    (old progress).is_well()
      and every episode in episodes { progress.memory.was_placeholder(episode) }
  }

  for episode in episodes {
    if progress.memory.was_placeholder(episode) { continue }
    progress.had_problems = true
    if progress.reported.has(episode.path) { continue }
    Log.line("shelve: can't store {episode.path}: it was put there after its folder was listed")
    progress.reported.add(episode.path)
  }
}

fn report(problems: [io.Error], edit progress: Progress) {
  for problem in problems { Log.line("shelve: {problem}") }
  if not problems.is_empty() { progress.had_problems = true }
}

// Returns true if it turns out to be in storage already, as when a sweep has got there first.
fn store_one(archive: Archive, episode: Found, edit progress: Progress) -> Bool {
  claim if succeeds and progress.is_well() and not progress.is_dry_run { is_stored(episode.path) }

  path = episode.path
  if progress.is_dry_run {
    if progress.listed.has(path) { return true }
    bytes = stow.foresee(archive, path, edit progress.promised)
    progress.listed.add(path)
    Console.print("would store {show.name(path)} ({show.size(bytes)})")
    return false
  }

  no_sweep = archive.wait_for_other_sweeps()
  outcome = stow.attempt(archive, path, :store)
  _ = take no_sweep

  stow.report_swap(path, outcome)
  match outcome {
    :stored(_, gain, none) => {
      progress.memory.note_stored(episode)

      // With no gain, an edit that raced the swap is still on the fast disk, among the rescued.
      if gain is none { progress.had_problems = true }
    }
    :stored(_, _, some(_)) | :unknown(_) => progress.has_disk_failed = true
    :left(obstacle) => {
      if obstacle is :rule(:small) and store_listing.target_at(archive, path) is :in_storage {
        progress.memory.note_placeholder(path)
        return true
      }

      if not progress.memory.was_placeholder(episode) { fail obstacle }
    }
  }

  false
}
