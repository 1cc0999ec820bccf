// The command `store`, which stores the episodes that it's asked to, however idle they are and
// however empty the fast disk is. All that makes it exit with 1 is in store_verdict.stet, and its
// dry run is store_dry_run.stet.
import cli
import ./archive { Archive }
import ./fast_path
import ./reserve
import ./show
import ./store_listing
import ./store_memory { Memory }
import ./store_verdict { Verdict }
import ./stow
import ./survey { Found }
import ./typed_path

data Progress { verdict: Verdict = Verdict(), memory: Memory = Memory() }

spec fn has_met_no_failure() -> Bool {
  every stow.attempt returned outcome { outcome is :stored(_, _, none) | :left(_) }
}

// It was swapped for its placeholder and removed, or a placeholder was seen under its name.
spec fn is_stored(path: Str) -> Bool {
  (any stow.attempt(_, tried, _) returned outcome {
    tried == path and outcome is :stored(_, some(_), none)
  })
    or store_listing.target_at(_, path) returned :in_storage
    or any Memory.was_placeholder(_, episode) returned was { was and episode.path == path }
}

spec fn is_folder_stored(folder: Str) -> Bool {
  any store_listing.of_folder(_, listed) returned listing {
    listed == folder
      and listing.problems.is_empty()
      and every episode in listing.episodes { is_stored(episode.path) }
  }
}

spec fn is_clear(path: Str, memory: Memory) -> Bool {
  any store_listing.of_path(_, listed) returned listing {
    listed == path
      and listing.problems.is_empty()
      and every episode in listing.episodes { memory.was_placeholder(episode) }
  }
}

// Returns true if it met no trouble.
pub fn run(archive: Archive, fast: Path, paths: [cli.File]) -> Bool {
  // It only works on the paths that it was given.
  claim before store_path(_, path, _) { typed_path.was_resolved_from(path, paths) }
  claim never uses stow.attempt except [store_path]

  // Once the disk has failed after a swap, it starts no other move, and doesn't report success.
  claim before stow.attempt(_, _, _) { has_met_no_failure() }
  claim if result { has_met_no_failure() }

  // It only reports success if it went through them all, and all was well after each.
  claim if result {
    store_path.calls.size == paths.size
      and store_path never failed
      and every store_path(_, _, progress) returned _ { progress.verdict.is_well }
  }

  // It then looked at them all once more, and made no move after that.
  claim before stow.attempt(_, _, _) { take_last_look never called }
  claim if result {
    any take_last_look(_, looked_at, progress) returned _ {
      progress.verdict.is_well and every store_path(_, path, _) returned _ { looked_at.has(path) }
    }
  }

  var progress = Progress {}
  take_first_look(archive, typed_path.resolve_all(fast, paths), edit progress.memory)

  var reached = Set<Text>()
  for typed in paths {
    invariant every store_path(_, path, _) returned _ { reached.has(path) }

    if progress.verdict.has_disk_failed { break }
    path = typed_path.resolve(fast, typed.path()) catch e {
      progress.verdict.report(:path_failed(typed, none, "{e}"))
      continue
    }

    reached.add(path)
    store_path(archive, path, edit progress) catch e {
      progress.verdict.report(:path_failed(typed, path, "{e}"))
    }
  }

  if not progress.verdict.has_disk_failed {
    // A link that was given may lead somewhere else by now.
    reached.extend(typed_path.resolve_all(fast, paths))
    take_last_look(archive, reached, edit progress) catch e {
      progress.verdict.report(:step_failed("{e}"))
    }
  }

  reserve.refill(archive.fast) catch e { progress.verdict.report(:step_failed("{e}")) }
  progress.verdict.is_well
}

// Notes what's at these paths before any move. Trouble is reported when each one's time comes.
fn take_first_look(archive: Archive, paths: [Text], edit memory: Memory) {
  _turn = archive.take_turn() catch _ { return }
  for path in paths {
    memory.note_listing(archive, store_listing.of_path(archive, path))
  }
}

// Stores the episode at `path`, or all those below it.
fn store_path(archive: Archive, path: Str, edit progress: Progress) {
  // It moves nothing outside that path.
  claim before stow.attempt(_, tried, _) { tried == path or fast_path.is_below(tried, path) }

  // Once the disk has failed after a swap, it starts no other move.
  claim before stow.attempt(_, _, _) { has_met_no_failure() }
  claim progress.verdict.has_disk_failed
    == ((old progress).verdict.has_disk_failed or not has_met_no_failure())

  // All is only well if that episode, or each that was found in that folder, is in storage.
  claim if progress.verdict.is_well { (old progress).verdict.is_well }
  claim if succeeds and progress.verdict.is_well { is_stored(path) or is_folder_stored(path) }

  was_in_storage = match store_listing.target_at(archive, path) {
    :in_storage => {
      progress.memory.note_placeholder(path)
      true
    }
    :episode(found) => {
      progress.memory.note_episode(found)
      store_episode(archive, found, edit progress)
    }
    :folder => return store_folder(archive, path, edit progress)
  }

  if was_in_storage { Console.print("{show.name(path)} is already in storage") }
}

fn store_folder(archive: Archive, folder: Str, edit progress: Progress) {
  claim if succeeds and progress.verdict.is_well { is_folder_stored(folder) }

  turn = archive.take_turn()
  listing = store_listing.of_folder(archive, folder)
  progress.memory.note_listing(archive, listing)
  store_listing.require_still_there(archive, folder)
  _ = take turn

  progress.verdict.report_unreadable(listing.problems)
  for at, episode in listing.episodes {
    invariant if progress.verdict.is_well {
      listing.problems.is_empty() and every done in listing.episodes[..at] { is_stored(done.path) }
    }

    _ = store_episode(archive, episode, edit progress) catch e {
      progress.verdict.report(:episode_failed(episode.path, "{e}"))
    }

    if progress.verdict.has_disk_failed { return }
  }
}

// Returns true if it turns out to be in storage already, as when a sweep has got there first.
fn store_episode(archive: Archive, episode: Found, edit progress: Progress) -> Bool {
  claim if succeeds and progress.verdict.is_well { is_stored(episode.path) }

  path = episode.path
  no_sweep = archive.wait_for_other_sweeps()
  outcome = stow.attempt(archive, path, :store)
  _ = take no_sweep

  stow.report_swap(path, outcome)
  match outcome {
    :stored(_, gain, none) => {
      progress.memory.note_stored(episode)
      if gain is none { progress.verdict.report(:rescued_edit) }
    }
    :stored(_, _, some(_)) | :unknown(_) => progress.verdict.report(:disk_failed)
    :left(obstacle) => {
      if obstacle is :rule(:small) and store_listing.target_at(archive, path) is :in_storage {
        progress.memory.note_placeholder(path)
        return true
      }

      if not progress.memory.was_placeholder(episode) { fail obstacle }
    }
  }

  false
}

// Editors go on working, so after the last move this reports what has come to be at these paths.
fn take_last_look(archive: Archive, paths: Set<Text>, edit progress: Progress) {
  claim if progress.verdict.is_well { (old progress).verdict.is_well }

  // All is only well if it could list each path, and each episode there had been a placeholder.
  claim if succeeds and progress.verdict.is_well {
    every path in paths { is_clear(path, (old progress).memory) }
  }

  was_well = progress.verdict.is_well
  _turn = archive.take_turn()
  all = paths.keys()
  for at, path in all {
    invariant if progress.verdict.is_well {
      was_well and every done in all[..at] { is_clear(done, progress.memory) }
    }

    listing = store_listing.of_path(archive, path)

    // After a failure, this would only say again what couldn't be read.
    if was_well { progress.verdict.report_unreadable(listing.problems) }
    report_left_behind(listing.episodes, edit progress)
  }
}

fn report_left_behind(episodes: [Found], edit progress: Progress) {
  claim identical(progress.memory, (old progress).memory)
  claim if progress.verdict.is_well {
    (old progress).verdict.is_well
      and every episode in episodes { progress.memory.was_placeholder(episode) }
  }

  for episode in episodes {
    if progress.memory.was_placeholder(episode) { continue }
    progress.verdict.report(:left_behind(episode.path))
  }
}
