// Recalls what's held today, and brings the fast disk down to its low mark if it's then past the
// high one.
import file_details
import io
import ./archive { Archive }
import ./choice { Episode, Stay, Usage }
import ./fast_path
import ./hold_coverage { Census }
import ./hold_records { Holds }
import ./ledger { Ledger }
import ./recall
import ./reserve
import ./show
import ./stow
import ./survey { Found, Survey }
import ./history { History }

pub type Outcome = done | had_problems | still_full

spec fn freed_so_far() -> Int {
  stow.attempt.calls.sum(call => if call.result is some(:stored(_, some(gain), _)) {
    gain
  } else {
    0
  })
}

spec fn has_met_no_failure() -> Bool {
  (every stow.attempt returned outcome { outcome is :stored(_, _, none) | :left(_) })
    and every recall.attempt returned outcome { outcome is not :disk_failed }
}

// What the disk holds, with all the footage that's held today.
spec fn used_with_held(usage: Usage) -> Int {
  usage.used + take_stock.calls.sum(call => call.result?.due.bytes else 0)
}

spec fn is_back(path: Str) -> Bool {
  any recall.attempt(_, tried) returned outcome {
    tried == path and outcome is :recalled | :already_there
  }
}

pub fn run(archive: Archive, usage: Usage, is_dry_run: Bool) -> Outcome {
  // A dry run moves nothing, and nothing is stored from a disk that isn't over its high mark.
  claim if is_dry_run { stow.attempt never called and recall.attempt never called }

  claim before stow.attempt(_, _, _) {
    used_with_held(usage) * 100 > archive.policy.high * (usage.used + usage.available)
  }

  // It only stores what's idle.
  claim before stow.attempt(_, _, mover) { mover is :sweep }

  // It only stores another while the disk, less what has been freed, is above the low mark.
  claim before stow.attempt(_, _, _) {
    (used_with_held(usage) - freed_so_far()) * 100
      > archive.policy.low * (usage.used + usage.available)
  }

  // Once the disk has failed after a swap, it starts no other move, and doesn't end well.
  claim before stow.attempt(_, _, _) { has_met_no_failure() }
  claim before recall.attempt(_, _) { has_met_no_failure() }
  claim if not has_met_no_failure() { succeeds and result is :had_problems }

  // It doesn't say that it's done while the disk is still over the high mark.
  claim if succeeds and result is :done and not is_dry_run {
    (used_with_held(usage) - freed_so_far()) * 100
      <= archive.policy.high * (usage.used + usage.available)
  }

  // If it leaves in storage any of the held footage that it found, it says that it had problems.
  claim if succeeds and result is not :had_problems and not is_dry_run {
    any take_stock(_, _) returned stock {
      every path in stock.due.paths { is_back(path) }
    }
  }

  Stock { episodes, due, problems } = take_stock(archive, is_dry_run)
  for problem in problems { Log.line("shelve: {problem}") }
  var progress = Progress { had_problems: not problems.is_empty() }

  var waiting = List<Text>()
  if is_dry_run {
    for path in due.paths { Console.print("would recall {show.name(path)}") }
  } else {
    waiting = recall_each(archive, due.paths, edit progress)
  }

  counted = usage.plus(due.bytes)
  freed = if progress.has_disk_failed {
    0
  } else {
    make_room(archive, counted, episodes, is_dry_run, edit progress)
  }

  left = recall_each(archive, waiting, edit progress)
  if not left.is_empty() { progress.had_problems = true }
  for path in left {
    cause: LogLine = if progress.has_disk_failed {
      "the fast disk has failed"
    } else {
      recall.Refusal.no_room.message
    }

    Log.line("shelve: can't recall {path}: {cause}")
  }

  if not is_dry_run {
    reserve.refill(archive.fast) catch e {
      // To fail is to say that the sweep couldn't run.
      if not (progress.has_swapped or progress.has_disk_failed) { fail e }
      Log.line("shelve: {e}")
      progress.had_problems = true
    }
  }

  if progress.had_problems or progress.has_disk_failed {
    :had_problems
  } else if is_still_full(archive, counted, freed) {
    :still_full
  } else {
    :done
  }
}

data Progress {
  had_problems: Bool,
  has_swapped: Bool = false,
  has_disk_failed: Bool = false,  // after a swap, which ends the moves
}

// Returns those that had no room, or that the disk failed before.
fn recall_each(archive: Archive, paths: [Text], edit progress: Progress) -> List<Text> {
  claim before recall.attempt(_, _) { not (old progress).has_disk_failed and has_met_no_failure() }
  claim progress.has_disk_failed == ((old progress).has_disk_failed or not has_met_no_failure())
  claim if (old progress).had_problems { progress.had_problems }
  claim if paths.is_empty() { recall.attempt never called }
  claim progress.had_problems
    or progress.has_disk_failed
    or every path in paths { is_back(path) or result.has(path) }

  var waiting = List<Text>()
  for path in paths {
    if progress.has_disk_failed {
      waiting.push(path)
      continue
    }

    match recall.attempt(archive, path) {
      :already_there => {}
      :recalled => progress.has_swapped = true
      :no_room(_) => waiting.push(path)
      :left => progress.had_problems = true
      :rescued_edit => {
        progress.has_swapped = true
        progress.had_problems = true
      }
      :disk_failed => progress.has_disk_failed = true
    }
  }

  waiting
}

// Stores what the two marks call for, and returns how much that has freed.
fn make_room(
  archive: Archive,
  usage: Usage,
  episodes: [Episode],
  is_dry_run: Bool,
  edit progress: Progress,
) -> Int {
  claim if is_dry_run { stow.attempt never called } else { result == freed_so_far() }
  claim result >= 0
  claim before stow.attempt(_, _, mover) {
    mover is :sweep
      and usage.used * 100 > archive.policy.high * (usage.used + usage.available)
      and (usage.used - freed_so_far()) * 100 > archive.policy.low * (usage.used + usage.available)
      and has_met_no_failure()
  }

  claim progress.has_disk_failed == ((old progress).has_disk_failed or not has_met_no_failure())
  claim if (old progress).had_problems { progress.had_problems }

  needed = choice.bytes_to_free(usage, archive.policy)
  if needed == 0 {
    Console.print("nothing to move: the fast disk isn't over {archive.policy.high}% full")
    return 0
  }

  now = Clock.now()
  ranked = choice.ranked(episodes, archive.policy, now)
  room = if is_dry_run {
    foresee_room(ranked, needed)
  } else {
    free_room(archive, ranked, needed, edit progress)
  }

  if room.freed < needed { print_stays(archive, episodes, room.newly_held, now) }
  room.freed
}

// `newly_held` counts the episodes that were left for a hold that came after they were chosen.
data Room { freed: Int, newly_held: Int = 0 }

fn foresee_room(ranked: [Episode], needed: Size) -> Room {
  proved require every episode in ranked { episode.gain > 0 }

  var freed = 0
  for episode in ranked {
    invariant freed >= 0

    if freed >= needed { break }
    freed += episode.gain
    stow.report_foreseen(episode.path, episode.bytes)
  }

  print_total("would free", freed, needed)
  Room { freed }
}

fn free_room(archive: Archive, ranked: [Episode], needed: Size, edit progress: Progress) -> Room {
  // This adds up the gains in place of measuring the disk again. Space that a reader or a snapshot
  // still uses isn't freed at once, and the sweep would go on until it had moved everything.
  var freed = 0, newly_held = 0
  for episode in ranked {
    invariant freed == freed_so_far()

    // A failure after a swap leaves the loop.
    invariant freed >= 0 and has_met_no_failure()

    if freed >= needed { break }
    outcome = stow.attempt(archive, episode.path, :sweep) catch e {
      Log.line("shelve: can't store {episode.path}: {e}")
      progress.had_problems = true
      continue
    }

    print_outcome(episode.path, outcome)
    match outcome {
      :stored(_, gain, failure) => {
        freed += gain else 0
        progress.has_swapped = true
        if failure is not none {
          progress.has_disk_failed = true
          break
        }
      }
      :unknown(_) => {
        progress.has_disk_failed = true
        break
      }
      :left(obstacle) => if obstacle is :rule(:held) { newly_held += 1 }
    }
  }

  print_total("freed", freed, needed)
  Room { freed, newly_held }
}

data Stock { episodes: List<Episode>, due: hold_coverage.Due, problems: List<io.Error> }

// Surveys the fast disk, and brings the ledger and the holds up to date with what editors have
// done.
fn take_stock(archive: Archive, is_dry_run: Bool) -> Stock {
  // The ledger may only forget files if the survey, and the look at each file, met no problem.
  claim before Ledger.following(_, _, is_complete, now) {
    Clock.now returned now
      and any Survey.sightings(found, _, _, _) returned _ {
        is_complete == found.problems.is_empty()
      }
  }

  // What's saved is the ledger that was loaded, brought up to date.
  claim before Archive.save_ledger(_, saved) {
    any Archive.load_ledger(_) returned loaded {
      any Ledger.following(earlier, _, _, _) returned later {
        identical(earlier, loaded) and identical(later, saved)
      }
    }
  }

  _turn = archive.take_turn()
  ledger = archive.load_ledger()
  holds = archive.load_holds()
  var found = survey.below(archive.fast)
  standings = follow_recalled_files(archive, ledger, edit found, is_dry_run)
  census = follow_held_files(archive, holds, edit found, is_dry_run)
  episodes = describe_episodes(archive, found.files, standings, census)
  due = if census is some(taken) { taken.due(archive, edit found) } else { hold_coverage.Due {} }
  Stock { episodes, due, problems: found.problems }
}

// What the ledger says of a file that may have been recalled.
data Standing { history: History?, stays_until: Moment? }

// Brings the ledger up to date, and returns those files' standings by path.
fn follow_recalled_files(
  archive: Archive,
  ledger: Ledger,
  edit found: Survey,
  is_dry_run: Bool,
) -> Map<Text, Standing> {
  sightings = found.sightings(archive.fast, ledger, stamps: not is_dry_run).values()
  followed = ledger.following(sightings, found.problems.is_empty(), Clock.now())
  if followed != ledger and not is_dry_run {
    // A full disk mustn't stop the sweep that would make room. The next one saves this.
    archive.save_ledger(followed) catch io.Error { reason: :full, .. } {}
  }

  Map.of(sightings, seen => {
    (
      seen.path,
      Standing { history: ledger.history_of(seen), stays_until: followed.stays_until(seen) },
    )
  })
}

// Brings the holds up to date in the same way. Returns none if there are no holds.
fn follow_held_files(
  archive: Archive,
  holds: Holds,
  edit found: Survey,
  is_dry_run: Bool,
) -> Census? {
  census = try hold_coverage.take_census(archive, holds, edit found, stamps: not is_dry_run)
  if census.holds != holds and not is_dry_run {
    archive.save_holds(census.holds) catch io.Error { reason: :full, .. } {}
  }

  census
}

fn describe_episodes(
  archive: Archive,
  files: [Found],
  standings: Map<Text, Standing>,
  census: Census?,
) -> List<Episode> {
  now = Clock.now()

  // A disk that's mounted inside the fast folder has space of its own.
  device = file_details.metadata_of(archive.fast).device
  files
    .filter(file => file.metadata.device == device and not fast_path.is_hidden(file.path))
    .map(file => {
      standing = standings.get(file.path)
      var episode = stow.describe(file, standing?.history, standing?.stays_until, now)
      episode.is_held =
        census is some(taken) and taken.stops_storing(file.path, archive.policy.idle_days)
      episode
    })
}

fn is_still_full(archive: Archive, before: Usage, freed: Int) -> Bool {
  claim if freed >= 0 and not result {
    (before.used - freed) * 100 <= archive.policy.high * (before.used + before.available)
  }

  used = Size.of(before.used - freed) else return false
  choice.bytes_to_free(Usage { used, available: before.available + freed }, archive.policy) > 0
}

fn print_outcome(path: Str, outcome: stow.Outcome) {
  match outcome {
    :stored(_, _, _) | :unknown(_) => stow.report_swap(path, outcome)
    :left(:rule(:held)) => Console.print("left {show.name(path)}: it's held")
    :left(_) => Console.print("left {show.name(path)}: it's in use")
  }
}

fn print_total(verb: Str, freed: Int, needed: Size) {
  Console.print("{verb} {show.size(freed)}, with {show.size(needed)} needed")
}

fn print_stays(archive: Archive, episodes: [Episode], newly_held: Int, now: Moment) {
  for reason in Stay.all {
    count = episodes.count(episode => choice.reason_to_stay(episode, archive.policy, now) == reason)
      + if reason is :held { newly_held } else { 0 }
    if count > 0 {
      Console.print("{reason.text}: {count.with_noun("file", "files")}")
    }
  }
}
