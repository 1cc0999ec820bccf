// Remembers each episode's recalls, and which files on the fast disk came from them.
//
// A recalled file is known by its inode, which survives a rename and an edit in place, and by its
// path, which survives a save that replaces the file.
import json { Json }
import ./history { History }
import ./placeholder { EpisodeId, Placeholder }
import ./policy { GraceDays }

// A deleted file's inode is soon reused, so `born`, its birth time, goes with it.
pub data Sighting { path: Text, inode: Int, born: Int? }

data Link { origin: Placeholder, born: Int? }

pub type Ledger {
  histories: Map<EpisodeId, History> = Map(),
  by_inode: Map<Int, Link> = Map(),
  by_path: Map<Text, Placeholder> = Map(),
}

pub Ledger is Json { is_saved = true }
pub Ledger is Equal

pub fn Ledger.new() -> Ledger { Ledger {} }

// Finding a birth time means opening the file, so ask this first.
pub fn Ledger.may_know(self, path: Str, inode: Int) -> Bool {
  claim every file: Sighting {
    if file.path == path and file.inode == inode and @origin_of(file) is not none { result }
  }

  @by_inode.has(inode) or @by_path.has(path)
}

// The placeholder that this file was recalled from, before any edits.
pub fn Ledger.origin_of(self, file: Sighting) -> Placeholder? {
  if @by_inode.get(file.inode) is some(link) and (link.born is none or link.born == file.born) {
    return link.origin
  }

  @by_path.get(file.path)
}

pub fn Ledger.history_of(self, file: Sighting) -> History? {
  @histories.get((try @origin_of(file)).episode)
}

pub spec fn Ledger.history_of_episode(self, episode: EpisodeId) -> History? {
  @histories.get(episode)
}

pub fn Ledger.record_recall(
  edit self,
  origin: Placeholder,
  file: Sighting,
  now: Moment,
  added_days: GraceDays,
) -> History {
  claim result == history.after_recall((old @histories).get(origin.episode), now, added_days)

  // The new grace period covers the file under any name, and any new file that's saved over it.
  claim every other: Sighting {
    if (other.inode == file.inode and other.born == file.born)
        or (other.path == file.path and not @by_inode.has(other.inode)) {
      @history_of(other) == result
    }
  }

  // No other episode's history changes.
  claim every other: EpisodeId {
    other == origin.episode or @histories.get(other) == (old @histories).get(other)
  }

  updated = history.after_recall(@histories.get(origin.episode), now, added_days)
  @histories[origin.episode] = updated
  @attach(file, origin)
  updated
}

// Notes the paths and inodes that recalled files have now, so that each can change the other next.
// If `files` is complete, it forgets the ones that are gone, but never during a grace period, since
// a survey can miss a file that's being renamed.
pub fn Ledger.following(self, files: [Sighting], is_complete: Bool, now: Moment) -> Ledger {
  claim identical(result.histories, @histories)

  // A recalled file that was seen keeps its history, under this name or any other. Hard links are
  // left out, since two episodes that are linked to one inode can only have one history.
  claim every file in files {
    if @origin_of(file) is not none and has_own_inode(file, files) {
      every name: Text {
        result.history_of(Sighting { ..file, path: name }) == @history_of(file)
      }
    }
  }

  // So does a new file that's then saved over it.
  claim every file in files {
    if @origin_of(file) is not none and has_own_path(file, files) {
      every saved: Sighting {
        if saved.path == file.path and not result.has_inode_of(saved) {
          result.history_of(saved) == @history_of(file)
        }
      }
    }
  }

  // A file that wasn't seen keeps it too, until a complete survey after its grace period.
  claim every missed: Sighting {
    if @history_of(missed) is some(past)
        and (not is_complete or now < past.recalled_at + 24h * past.grace_days)
        and files.all(file => file.inode != missed.inode and file.path != missed.path) {
      result.history_of(missed) == past
    }
  }

  var next = copy self
  if is_complete {
    next.by_inode.retain((_, link) => @is_in_grace(link.origin.episode, now))
    next.by_path.retain((_, origin) => @is_in_grace(origin.episode, now))
  }

  spec kept = next
  for at, file in files {
    invariant every done in files[..at] {
      if @origin_of(done) is some(origin) and has_own_inode(done, files) {
        next.by_inode.get(done.inode) == Link { origin, born: done.born }
      }
    }

    invariant every done in files[..at] {
      if @origin_of(done) is some(origin) and has_own_path(done, files) {
        next.by_path.get(done.path) == origin
      }
    }

    invariant every inode: Int {
      if files.all(other => other.inode != inode) {
        next.by_inode.get(inode) == kept.by_inode.get(inode)
      }
    }

    invariant every path: Text {
      if files.all(other => other.path != path) { next.by_path.get(path) == kept.by_path.get(path) }
    }

    if @origin_of(file) is some(origin) { next.attach(file, origin) }
  }

  next
}

spec fn has_own_inode(file: Sighting, files: [Sighting]) -> Bool {
  every other in files { other.inode != file.inode or other == file }
}

spec fn has_own_path(file: Sighting, files: [Sighting]) -> Bool {
  every other in files { other.path != file.path or other == file }
}

// Whether another recalled file had this inode, and can't be told from this one.
spec fn Ledger.has_inode_of(self, file: Sighting) -> Bool {
  @by_inode.get(file.inode) is some(link) and (link.born is none or link.born == file.born)
}

fn Ledger.is_in_grace(self, episode: EpisodeId, now: Moment) -> Bool {
  @histories.get(episode) is some(past) and now < past.grace_ends()
}

fn Ledger.attach(edit self, file: Sighting, origin: Placeholder) {
  @by_inode[file.inode] = Link { origin, born: file.born }
  @by_path[file.path] = origin
}
