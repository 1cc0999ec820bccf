// Remembers each episode's recalls, and which files on the fast disk came from them.
//
// A recalled file is known in three ways, and the first that matches says which episode it is:
// - by its inode, which survives a rename and an edit in place
// - by its place, which survives a save that replaces the file, and any move of its folder
// - by its path, which survives the replacing of its folder
import json { Json }
import ./history { History }
import ./placeholder { EpisodeId, Placeholder }
import ./policy { GraceDays }

// A deleted file's inode is soon reused, so `born`, its birth time, goes with it.
pub data Sighting { path: Text, inode: Int, born: Int?, folder: FolderId }
pub data FolderId { inode: Int, born: Int? }

// A name in the folder that has this inode.
data Place { folder: Int, name: Text }

fn place_of(path: Str, folder_inode: Int) -> Place {
  Place { folder: folder_inode, name: path.cut_last('/').1 else path }
}

fn Sighting.place(self) -> Place { place_of(@path, @folder.inode) }

// `born` goes with the inode in the link's key, which is the file's or its folder's.
data Link { origin: Placeholder, born: Int? }

fn Link.fits(self, born: Int?) -> Bool { @born is none or @born == born }

pub type Ledger {
  histories: Map<EpisodeId, History> = Map(),
  by_inode: Map<Int, Link> = Map(),
  by_place: Map<Place, Link> = Map(),
  by_path: Map<Text, Placeholder> = Map(),
}

pub Ledger is Json { is_saved = true }
pub Ledger is Equal

pub fn Ledger.new() -> Ledger { Ledger {} }

// Finding a birth time means opening the file, so ask this first.
pub fn Ledger.may_know(self, path: Str, inode: Int, folder_inode: Int) -> Bool {
  claim every file: Sighting {
    if (file.path, file.inode, file.folder.inode) == (path, inode, folder_inode)
        and @origin_of(file) is not none {
      result
    }
  }

  @by_inode.has(inode) or @by_place.has(place_of(path, folder_inode)) or @by_path.has(path)
}

// The placeholder that this file was recalled from, before any edits.
pub fn Ledger.origin_of(self, file: Sighting) -> Placeholder? {
  if @link_by_inode(file) is some(link) { return link.origin }
  if @link_by_place(file) is some(link) { return link.origin }
  @by_path.get(file.path)
}

fn Ledger.link_by_inode(self, file: Sighting) -> Link? {
  link = try @by_inode.get(file.inode)
  if link.fits(file.born) { link } else { none }
}

fn Ledger.link_by_place(self, file: Sighting) -> Link? {
  link = try @by_place.get(file.place())
  if link.fits(file.folder.born) { link } else { none }
}

pub fn Ledger.history_of(self, file: Sighting) -> History? {
  @histories.get((try @origin_of(file)).episode)
}

pub spec fn Ledger.history_of_episode(self, episode: EpisodeId) -> History? {
  @histories.get(episode)
}

pub fn Ledger.record_recall(
  edit self,
  origin: Placeholder,
  file: Sighting,
  now: Moment,
  added_days: GraceDays,
) -> History {
  claim result == history.after_recall((old @histories).get(origin.episode), now, added_days)

  // The new grace period covers the file under any name, and any new file that's saved over it.
  claim every other: Sighting {
    if (other.inode == file.inode and other.born == file.born) or @is_saved_over(other, file) {
      @history_of(other) == result
    }
  }

  // No other episode's history changes.
  claim every other: EpisodeId {
    other == origin.episode or @histories.get(other) == (old @histories).get(other)
  }

  updated = history.after_recall(@histories.get(origin.episode), now, added_days)
  @histories[origin.episode] = updated
  @attach(file, origin)
  updated
}

// Notes the names and inodes that recalled files have now, so that each can change the other next.
// If `files` is complete, it forgets the ones that are gone, but never during a grace period, since
// a survey can miss a file that's being renamed.
pub fn Ledger.following(self, files: [Sighting], is_complete: Bool, now: Moment) -> Ledger {
  claim identical(result.histories, @histories)

  // A recalled file that was seen keeps its history, under this name or any other. Hard links are
  // left out, since two episodes that are linked to one inode can only have one history.
  claim every file in files {
    if @origin_of(file) is not none and has_own_inode(file, files) {
      every renamed: Sighting {
        if renamed.inode == file.inode and renamed.born == file.born {
          result.history_of(renamed) == @history_of(file)
        }
      }
    }
  }

  // So does a new file that's then saved over it.
  claim every file in files {
    if @origin_of(file) is not none and has_own_name(file, files) {
      every saved: Sighting {
        if result.is_saved_over(saved, file) { result.history_of(saved) == @history_of(file) }
      }
    }
  }

  // A file that wasn't seen keeps it too, until a complete survey after its grace period.
  claim every missed: Sighting {
    if @history_of(missed) is some(past)
        and (not is_complete or now < past.recalled_at + 24h * past.grace_days)
        and files.all(file => file.inode != missed.inode and not shares_name(file, missed)) {
      result.history_of(missed) == past
    }
  }

  var next = copy self
  if is_complete {
    next.by_inode.retain((_, link) => @is_in_grace(link.origin.episode, now))
    next.by_place.retain((_, link) => @is_in_grace(link.origin.episode, now))
    next.by_path.retain((_, origin) => @is_in_grace(origin.episode, now))
  }

  spec kept = next
  for at, file in files {
    invariant every done in files[..at] {
      if @origin_of(done) is some(origin) and has_own_inode(done, files) {
        next.by_inode.get(done.inode) == Link { origin, born: done.born }
      }
    }

    invariant every done in files[..at] {
      if @origin_of(done) is some(origin) and has_own_name(done, files) {
        next.by_path.get(done.path) == origin
          and next.by_place.get(done.place()) == Link { origin, born: done.folder.born }
      }
    }

    invariant every inode: Int {
      if files.all(other => other.inode != inode) {
        next.by_inode.get(inode) == kept.by_inode.get(inode)
      }
    }

    invariant every place: Place {
      if files.all(other => other.place() != place) {
        next.by_place.get(place) == kept.by_place.get(place)
      }
    }

    invariant every path: Text {
      if files.all(other => other.path != path) { next.by_path.get(path) == kept.by_path.get(path) }
    }

    if @origin_of(file) is some(origin) { next.attach(file, origin) }
  }

  next
}

spec fn has_own_inode(file: Sighting, files: [Sighting]) -> Bool {
  every other in files { other.inode != file.inode or other == file }
}

spec fn has_own_name(file: Sighting, files: [Sighting]) -> Bool {
  every other in files { not shares_name(other, file) or other == file }
}

spec fn shares_name(a: Sighting, b: Sighting) -> Bool { a.path == b.path or a.place() == b.place() }

// Whether `saved` is no recalled file itself, and has the name that `file` had: in the same folder,
// wherever that is now, or else at the same path, in a folder that never had it.
spec fn Ledger.is_saved_over(self, saved: Sighting, file: Sighting) -> Bool {
  @link_by_inode(saved) is none
    and ((saved.folder == file.folder and saved.place().name == file.place().name)
      or (saved.path == file.path and @link_by_place(saved) is none))
}

fn Ledger.is_in_grace(self, episode: EpisodeId, now: Moment) -> Bool {
  @histories.get(episode) is some(past) and now < past.grace_ends()
}

fn Ledger.attach(edit self, file: Sighting, origin: Placeholder) {
  @by_inode[file.inode] = Link { origin, born: file.born }
  @by_place[file.place()] = Link { origin, born: file.folder.born }
  @by_path[file.path] = origin
}
