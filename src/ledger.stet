// Remembers each episode's recalls, and which files on the fast disk came from them.
//
// A recalled file is known by its inode, which survives a rename and an edit in place, and by its
// path, which survives a save that replaces the file.
import json { Json }
import ./history { History }
import ./placeholder { EpisodeId, Placeholder }
import ./policy { GraceDays }

// A deleted file's inode is soon reused, so `born`, its birth time, goes with it.
pub data Sighting { path: Text, inode: Int, born: Int? }

data Link { origin: Placeholder, born: Int? }

pub type Ledger {
  histories: Map<EpisodeId, History> = Map(),
  by_inode: Map<Int, Link> = Map(),
  by_path: Map<Text, Placeholder> = Map(),
}

pub Ledger is Json { is_saved = true }
pub Ledger is Equal

pub fn Ledger.new() -> Ledger { Ledger {} }

// Finding a birth time means opening the file, so ask this first.
pub fn Ledger.may_know(self, path: Str, inode: Int) -> Bool {
  claim every file: Sighting {
    if file.path == path and file.inode == inode and @origin_of(file) is not none { result }
  }

  @by_inode.has(inode) or @by_path.has(path)
}

// The placeholder that this file was recalled from, before any edits.
pub fn Ledger.origin_of(self, file: Sighting) -> Placeholder? {
  if @by_inode.get(file.inode) is some(link) and (link.born is none or link.born == file.born) {
    return link.origin
  }

  @by_path.get(file.path)
}

pub fn Ledger.history_of(self, file: Sighting) -> History? {
  @histories.get((try @origin_of(file)).episode)
}

pub fn Ledger.record_recall(
  edit self,
  origin: Placeholder,
  file: Sighting,
  now: Moment,
  added_days: GraceDays,
) -> History {
  claim result == history.after_recall((old @histories).get(origin.episode), now, added_days)

  // The new grace period covers the file under any name, and any new file that's saved over it.
  claim every other: Sighting {
    if (other.inode == file.inode and other.born == file.born)
        or (other.path == file.path and not @by_inode.has(other.inode)) {
      @history_of(other) == result
    }
  }

  // No other episode's history changes.
  claim every other: EpisodeId {
    other == origin.episode or @histories.get(other) == (old @histories).get(other)
  }

  updated = history.after_recall(@histories.get(origin.episode), now, added_days)
  @histories[origin.episode] = updated
  @attach(file, origin)
  updated
}

// Notes the paths and inodes that recalled files have now, so that each can change the other next.
// If `files` is complete, it forgets the ones that are gone, but never during a grace period, since
// a survey can miss a file that's being renamed.
pub fn Ledger.following(self, files: [Sighting], is_complete: Bool, now: Moment) -> Ledger {
  claim identical(result.histories, @histories)

  var next = copy self
  if is_complete {
    next.by_inode.retain((_, link) => @is_in_grace(link.origin.episode, now))
    next.by_path.retain((_, origin) => @is_in_grace(origin.episode, now))
  }

  for file in files {
    if @origin_of(file) is some(origin) { next.attach(file, origin) }
  }

  next
}

fn Ledger.is_in_grace(self, episode: EpisodeId, now: Moment) -> Bool {
  @histories.get(episode) is some(past) and now < past.grace_ends()
}

fn Ledger.attach(edit self, file: Sighting, origin: Placeholder) {
  @by_inode[file.inode] = Link { origin, born: file.born }
  @by_path[file.path] = origin
}
