// Moves one episode to the slow disk, and leaves its placeholder.
import file_details
import io
import ./archive { Archive }
import ./choice { Mover, Stay }
import ./exchange
import ./fingerprint
import ./hold_coverage
import ./history { History }
import ./hold_records { Holds }
import ./identity { Sighting }
import ./ledger { Ledger }
import ./placeholder { Placeholder }
import ./policy { IdleDays }
import ./reserve
import ./show
import ./slow_disk
import ./survey { Found }

// There's no gain if the file that was swapped out is still on the fast disk.
pub type Outcome =
  | stored(bytes: Int, gain: Int?, failure: LogLine?)  // The disk may have failed after the swap.
  | unknown(failure: LogLine)                          // It won't tell whether the swap stands.
  | left(Obstacle)

// Why an episode has to stay, when nothing is wrong with the disks.
pub type Obstacle = rule(Stay) | being_written | changed | gone

pub Obstacle is Shown {
  fn text(self) -> LogLine {
    match self {
      :rule(reason) => "it's {reason.text}"
      :being_written => "it's open for writing"
      :changed => exchange.Refusal.changed.message
      :gone => "someone moved or removed it meanwhile"
    }
  }
}

pub data WritersUnknown {}

pub WritersUnknown is Shown {
  fn text(self) -> LogLine {
    "only its owner or root, on a local disk, can tell if it's being written"
  }
}

pub fn describe(
  found: Found,
  history: History?,
  stays_until: Moment?,
  now: Moment,
) -> choice.Episode {
  // Watching an episode uses it, as editing it does.
  claim if found.metadata.accessed.moment() <= now {
    result.last_used >= found.metadata.accessed.moment()
  }

  claim if found.metadata.modified.moment() <= now {
    result.last_used >= found.metadata.modified.moment()
  }

  // Nothing else does, such as a rename, unless one of those dates is in the future.
  claim result.last_used == found.metadata.accessed.moment()
    or result.last_used == found.metadata.modified.moment()
    or found.metadata.accessed.moment() > now
    or found.metadata.modified.moment() > now

  // A move frees the blocks that the file takes up, less one for its placeholder.
  claim result.gain == found.metadata.blocks * 512 - 4096

  file = found.metadata
  choice.Episode {
    path: found.path,
    bytes: file.size,
    gain: file.blocks * 512 - placeholder.max_bytes,
    links: file.links,
    last_used: choice.last_used(
      file.modified.moment(),
      file.accessed.moment(),
      file.changed.moment(),
      now,
    ),
    history,
    stays_until,
  }
}

spec fn is_recent(date: Moment, days: IdleDays, now: Moment) -> Bool {
  date <= now and now - date < 24h * days
}

// Hours may have passed since the episode was chosen, so it's judged again.
pub fn attempt(archive: Archive, path: Str, mover: Mover) -> Outcome {
  // Nothing is replaced unless the rules let it move, by the history that the ledger has for it.
  claim before replace_with_placeholder(_, _, _, _, _, _, _) {
    any choice.reason_to_stay(judged, policy, at, by) returned reason {
      reason is none
        and by == mover
        and policy == archive.policy
        and Clock.now returned at
        and judged.path == path
        and any Ledger.history_of(asked, seen) returned past {
          seen.path == path
            and past == judged.history
            and asked.stays_until(seen) == judged.stays_until
            and survey.sighting(_, path) returned seen
            and any Archive.load_ledger(_) returned loaded { identical(loaded, asked) }
        }
    }
  }

  // So in a sweep, by that file's own dates, nobody has watched or edited it within the idle days.
  claim before replace_with_placeholder(_, found, file, _, _, _, _) {
    found.path == path
      and any io.Folder.open(_, name) returned opened { name == path and opened.name == file.name }
      and any file_details.metadata_of<io.File>(asked) returned metadata {
        asked.name == file.name and metadata == found.metadata
      }
      and (mover is :store
        or any Clock.now returned now {
          not is_recent(found.metadata.accessed.moment(), archive.policy.idle_days, now)
            and not is_recent(found.metadata.modified.moment(), archive.policy.idle_days, now)
        })
  }

  // It's judged by the holds that are saved, so nothing is replaced if they can't be read.
  claim before replace_with_placeholder(_, _, _, _, holds, seen, by) {
    by == mover
      and survey.sighting(_, path) returned seen
      and any Archive.load_holds(_) returned loaded { identical(loaded, holds) }
  }

  // Nor is a file replaced if it may be open for writing.
  claim before replace_with_placeholder(_, _, _, _, _, _, _) {
    io.Folder.is_open_for_writing(_, path) returned some(false)
  }

  // What it says that it has freed is that file's gain, and nothing if the file was kept.
  claim if succeeds and result is :stored(_, gain, _) {
    last exchange.commit returned :stands(is_freed, _)
      and last describe(_, _, _, _) returned judged
      and gain == if is_freed { some(judged.gain) } else { none }
  }

  // A swap that stands, or that may, is reported as such, with any failure that followed it.
  claim every exchange.commit returned ended {
    succeeds and match ended {
      :stands(_, failure) =>
        result is :stored(_, _, reported) and (reported is none) == (failure is none)
      :unknown(_) => result is :unknown(_)
    }
  }

  _turn = archive.take_turn()
  Cleared { file, found, episode, origin, holds, seen } = judge(
    archive, path, mover,
  ) catch Obstacle(why) {
    return :left(why)
  }

  exchanged = replace_with_placeholder(archive, found, file, origin, holds, seen, mover) catch e {
    _ = exchange.settle(archive.fast)
    if exchange.is_unchanged(archive.fast, path, found.metadata) {
      // Otherwise our own read would make it look busy, and the next sweep wouldn't try it again.
      file_details.set_metadata(archive.fast, path, accessed: found.metadata.accessed)
    } else if e is slow_disk.Refusal(:bad_copy) | io.Error { reason: :missing | :busy, .. } {
      return :left(:changed)  // It was edited, cut short or moved during the copy.
    }

    if e is exchange.Refusal(:changed) { return :left(:changed) }
    if e is Obstacle(why) { return :left(why) }
    fail e
  }

  match exchanged {
    :stands(is_freed, failure) =>
      :stored(episode.bytes, if is_freed { episode.gain } else { none }, failure)
    :unknown(failure) => :unknown(failure)
  }
}

// Returns the episode's size, or fails as `attempt` would, as far as it can tell without reading
// the file. `promised` is the room on the slow disk that a dry run has counted on so far.
pub fn foresee(archive: Archive, path: Str, edit promised: Int) -> Int {
  _turn = archive.take_turn()
  Cleared { found, origin, .. } = judge(archive, path, :store)
  bytes = found.metadata.size
  is_there_already = origin is some(recalled)
    and (recalled.footage.bytes, recalled.modified) == (bytes, found.metadata.modified)
    and archive.slow.stat(slow_disk.path_of(recalled.footage.sha256))?.size == bytes
  if not is_there_already {
    slow_disk.foresee_room(archive.slow, promised + bytes)
    promised += bytes
  }

  bytes
}

// An episode that may be stored, and what it was judged by.
data Cleared {
  file: io.File,
  found: Found,
  episode: choice.Episode,
  origin: Placeholder?,
  holds: Holds,
  seen: Sighting,
}

// Fails with an Obstacle if the episode has to stay. The caller has to have the archive's turn.
fn judge(archive: Archive, path: Str, mover: Mover) -> Cleared {
  file = archive.fast.open(path) catch io.Error { reason: :missing, .. } { fail Obstacle.gone }
  found = Found { path, metadata: file_details.metadata_of(file) }
  ledger = archive.load_ledger()
  holds = archive.load_holds()
  seen = survey.sighting(file, path, archive.fast) catch io.Error { reason: :missing, .. } {
    fail Obstacle.gone
  }

  notice = mover.hold_notice(archive.policy)
  is_held = hold_coverage.must_stay(
    archive, holds, seen, notice,
  ) catch io.Error { reason: :missing, .. } {
    fail Obstacle.gone
  }

  if is_held { fail Obstacle.rule(:held) }

  now = Clock.now()
  episode = describe(found, ledger.history_of(seen), ledger.stays_until(seen), now)
  if choice.reason_to_stay(episode, archive.policy, now, mover) is some(reason) {
    fail Obstacle.rule(reason)
  }

  if archive.fast.is_open_for_writing(path) else fail WritersUnknown {} {
    fail Obstacle.being_written
  }

  Cleared { file, found, episode, origin: ledger.origin_of(seen), holds, seen }
}

// The file is always read in full, so an edit since its recall is stored as a new cut. Only the
// episode's id carries over, if it has one.
fn replace_with_placeholder(
  archive: Archive,
  found: Found,
  file: io.File,
  origin: Placeholder?,
  holds: Holds,
  seen: Sighting,
  mover: Mover,
) -> exchange.Outcome {
  // The swap that gives footage up is for the very footage that was verified on the slow disk.
  claim before exchange.commit(_, swap, _) {
    swap.path == found.path and any slow_disk.keep(disk, footage, _, _) returned _ {
      disk.name == archive.slow.name and footage == swap.outgoing
    }
  }

  // What's swapped in is a placeholder that names that footage, and the episode's date and id.
  claim before exchange.commit(_, swap, _) {
    last io.Folder.stage(_, _, contents, exchange.draft) returned _
      and placeholder.parse(contents) is :intact(written)
      and written.footage == swap.outgoing
      and written.modified == found.metadata.modified
      and match origin {
        some(recalled) => written.episode == recalled.episode
        none => placeholder.new_episode_id returned written.episode
      }
  }

  // After the copy, those holds still let it go.
  claim before exchange.commit(_, _, _) {
    last hold_coverage.must_stay(_, asked, judged, notice) returned false
      and (mover is :store or notice == archive.policy.idle_days)
      and identical(asked, holds)
      and judged == seen
      and after slow_disk.keep returned _ { hold_coverage.must_stay returned false }
  }

  // Without this, each sweep would read every idle episode for as long as the slow disk is full.
  // A recalled one may be there already, and need no room.
  if origin?.footage.bytes != found.metadata.size {
    slow_disk.require_room(archive.slow, found.metadata.size)
  }

  footage = slow_disk.keep(archive.slow, fingerprint.of_file(file), file, found.path).footage
  modified = found.metadata.modified
  episode = origin?.episode else placeholder.new_episode_id()
  contents = Placeholder { footage, episode, modified }.contents()
  reserve.release_if_needed(archive.fast)
  exchange.stage(archive.fast, found.path, modified, contents)

  // A hold that's still far off has to know the placeholder before anyone can rename it.
  if holds.are_on(seen) {
    _ = hold_coverage.pass_to_draft(archive, holds, seen, found.path)
  }

  swap = exchange.Swap {
    path: found.path,
    outgoing: footage,
    incoming: fingerprint.of_bytes(contents),
  }

  // No hold can be added during our turn, but a long copy can run into the day that one begins.
  if hold_coverage.must_stay(archive, holds, seen, mover.hold_notice(archive.policy)) {
    fail Obstacle.rule(:held)
  }

  exchange.commit(archive.fast, swap, found.metadata)
}

// Says what came of a swap. Each command has its own words for an episode that's left.
pub fn report_swap(path: Str, outcome: Outcome) {
  match outcome {
    :stored(bytes, _, failure) => {
      Console.print("stored {show.name(path)} ({show.size(bytes)})")
      if failure is some(cause) {
        Log.line("shelve: {path} was stored, but then the fast disk failed: {cause}")
      }
    }
    :unknown(cause) => Log.line("shelve: can't tell whether {path} was stored: {cause}")
    :left(_) => {}
  }
}

pub fn report_foreseen(path: Str, bytes: Int) {
  Console.print("would store {show.name(path)} ({show.size(bytes)})")
}
