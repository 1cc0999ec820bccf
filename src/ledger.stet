// Remembers each episode's recalls, and which files on the fast disk came from them.
//
// A recalled file is known by its inode, its place and its path, as identity.stet explains. The
// first that matches says which episode it is. They match different episodes if one recalled file
// has taken another's name. It then stays until the last of their grace periods ends.
import json { Json }
import ./history { History }
import ./identity { Place, Sighting }
import ./placeholder { EpisodeId, Placeholder }
import ./policy { GraceDays }

// `born` goes with the inode in the link's key, which is the file's or its folder's.
// `inherited_end` is the end of a grace period that the file took over with another's name.
data Link { origin: Placeholder, born: Int?, inherited_end: Moment? = none }

// The saved name is from before there were holds, and has nothing to do with them.
pub Link is Json { inherited_end as "held_until" }

data PathLink { origin: Placeholder, place: Place?, inherited_end: Moment? }

pub PathLink is Json {
  inherited_end as "held_until"
  version = 2
  fn upgrade(take old: Placeholder) -> PathLink {
    PathLink { origin: old, place: none, inherited_end: none }
  }
}

pub type Ledger {
  histories: Map<EpisodeId, History> = Map(),
  by_inode: Map<Int, Link> = Map(),
  by_place: Map<Place, Link> = Map(),
  by_path: Map<Text, PathLink> = Map(),
}

pub Ledger is Json { is_saved = true }
pub Ledger is Equal

pub fn Ledger.new() -> Ledger { Ledger {} }

// Finding a birth time means opening the file, so ask this first.
pub fn Ledger.may_know(self, path: Str, inode: Int, folder_inode: Int) -> Bool {
  claim every file: Sighting {
    if (file.path, file.inode, file.folder.inode) == (path, inode, folder_inode)
        and @origin_of(file) is not none {
      result
    }
  }

  @by_inode.has(inode) or @by_place.has(identity.place_of(path, folder_inode)) or @by_path.has(path)
}

// The placeholder that this file was recalled from, before any edits.
pub fn Ledger.origin_of(self, file: Sighting) -> Placeholder? {
  if @link_by_inode(file) is some(link) { return link.origin }
  if @link_by_place(file) is some(link) { return link.origin }
  @by_path.get(file.path)?.origin
}

fn Ledger.link_by_inode(self, file: Sighting) -> Link? {
  link = try @by_inode.get(file.inode)
  if identity.birth_fits(link.born, file.born) { link } else { none }
}

fn Ledger.link_by_place(self, file: Sighting) -> Link? {
  link = try @by_place.get(file.place())
  if identity.birth_fits(link.born, file.folder.born) { link } else { none }
}

pub fn Ledger.history_of(self, file: Sighting) -> History? {
  @histories.get((try @origin_of(file)).episode)
}

// The end of the last grace period that covers this file: its own, or one that came with a name.
pub fn Ledger.stays_until(self, file: Sighting) -> Moment? {
  claim if @origin_of(file) is none { result is none }
  claim if @history_of(file) is some(past) {
    is_no_sooner(result, past.recalled_at + 24h * past.grace_days)
  }

  claim is_no_sooner(result, @end_by_inode_or_place(file))
  claim if @by_path.get(file.path) is some(link) {
    @covers(result, link.origin, link.inherited_end)
  }

  later(@end_by_inode_or_place(file), @end_by_path(file))
}

fn Ledger.end_by_inode_or_place(self, file: Sighting) -> Moment? {
  claim if @link_by_inode(file) is some(link) { @covers(result, link.origin, link.inherited_end) }
  claim if @link_by_place(file) is some(link) { @covers(result, link.origin, link.inherited_end) }

  later(@end_of_link(@link_by_inode(file)), @end_of_link(@link_by_place(file)))
}

fn Ledger.end_of_link(self, link: Link?) -> Moment? {
  found = try link
  @end_of(found.origin, found.inherited_end)
}

fn Ledger.end_by_path(self, file: Sighting) -> Moment? {
  link = try @by_path.get(file.path)
  @end_of(link.origin, link.inherited_end)
}

fn Ledger.end_of(self, origin: Placeholder, inherited_end: Moment?) -> Moment? {
  past = @histories.get(origin.episode) else return inherited_end
  later(past.grace_ends(), inherited_end)
}

fn later(a: Moment?, b: Moment?) -> Moment? {
  first = a else return b
  second = b else return a
  if first > second { first } else { second }
}

spec fn Ledger.covers(self, end: Moment?, origin: Placeholder, inherited_end: Moment?) -> Bool {
  is_no_sooner(end, inherited_end)
    and if @histories.get(origin.episode) is some(past) {
      is_no_sooner(end, past.recalled_at + 24h * past.grace_days)
    }
}

spec fn is_no_sooner(end: Moment?, than: Moment?) -> Bool {
  if than is some(promised) { end is some(kept) and kept >= promised }
}

pub spec fn Ledger.history_of_episode(self, episode: EpisodeId) -> History? {
  @histories.get(episode)
}

pub fn Ledger.record_recall(
  edit self,
  origin: Placeholder,
  file: Sighting,
  now: Moment,
  added_days: GraceDays,
) -> History {
  claim result == history.after_recall((old @histories).get(origin.episode), now, added_days)

  // The new grace period covers the file under any name, and any new file that's saved over it.
  claim every other: Sighting {
    if (other.inode == file.inode and other.born == file.born) or @is_saved_over(other, file) {
      @history_of(other) == result
    }
  }

  // Any grace period that came with its name covers it too.
  claim every other: Sighting {
    if (other.inode == file.inode and other.born == file.born) or @is_saved_over(other, file) {
      is_no_sooner(@stays_until(other), (old self).stays_until(file))
    }
  }

  // No other episode's history changes.
  claim every other: EpisodeId {
    other == origin.episode or @histories.get(other) == (old @histories).get(other)
  }

  updated = history.after_recall(@histories.get(origin.episode), now, added_days)
  @histories[origin.episode] = updated
  @attach(file, origin, @stays_until(file))
  updated
}

// Notes the names and inodes that recalled files have now, so that each can change the other next.
// If `files` is complete, it forgets the ones that are gone, but never during a grace period, since
// a survey can miss a file that's being renamed.
pub fn Ledger.following(self, files: [Sighting], is_complete: Bool, now: Moment) -> Ledger {
  claim identical(result.histories, @histories)

  // A recalled file that was seen keeps its history, under this name or any other. Hard links are
  // left out, since two episodes that are linked to one inode can only have one history.
  claim every file in files {
    if @origin_of(file) is not none and has_own_inode(file, files) {
      every renamed: Sighting {
        if renamed.inode == file.inode and renamed.born == file.born {
          result.history_of(renamed) == @history_of(file)
        }
      }
    }
  }

  // So does a new file that's then saved over it.
  claim every file in files {
    if @origin_of(file) is not none and has_own_name(file, files) {
      every saved: Sighting {
        if result.is_saved_over(saved, file) { result.history_of(saved) == @history_of(file) }
      }
    }
  }

  // Either stays as long as it would have, so also for any episode whose name it has taken. A path
  // only doesn't count if the episode that had it is still in its own folder, which has moved.
  claim every file in files {
    if @origin_of(file) is not none and has_own_inode(file, files) and has_own_name(file, files) {
      every same: Sighting {
        if (same.inode == file.inode and same.born == file.born)
            or result.is_saved_over(same, file) {
          is_no_sooner(result.stays_until(same), @end_by_inode_or_place(file))
            and (is_no_sooner(result.stays_until(same), @stays_until(file))
              or files.any(other => other.place() == @by_path.get(file.path)?.place))
        }
      }
    }
  }

  // A file that wasn't seen keeps it too, until a complete survey after its grace period.
  claim every missed: Sighting {
    if @history_of(missed) is some(past)
        and (not is_complete or now < past.recalled_at + 24h * past.grace_days)
        and files.all(file => file.inode != missed.inode and not shares_name(file, missed)) {
      result.history_of(missed) == past
    }
  }

  // Nor does it lose one that came with a name.
  claim every missed: Sighting {
    if @stays_until(missed) is some(end)
        and (not is_complete or now < end)
        and files.all(file => file.inode != missed.inode and not shares_name(file, missed)) {
      is_no_sooner(result.stays_until(missed), end)
    }
  }

  var next = if is_complete { @without_expired(now) } else { copy self }
  occupied =
    Set.of(files.filter(file => @link_by_place(file) is not none).map(file => file.place()))
  prove every place: Place {
    if occupied.has(place) { files.any(other => other.place() == place) }
  }

  spec kept = next
  for at, file in files {
    invariant identical(next.histories, @histories)
    invariant every done in files[..at] {
      if @origin_of(done) is some(origin) and has_own_inode(done, files) {
        next.by_inode.get(done.inode) == Link {
          origin,
          born: done.born,
          inherited_end: @beyond_own(origin, @owed_to(done, occupied)),
        }
      }
    }

    invariant every done in files[..at] {
      if @origin_of(done) is some(origin) and has_own_name(done, files) {
        inherited_end = @beyond_own(origin, @owed_to(done, occupied))
        next.by_path.get(done.path) == PathLink { origin, place: done.place(), inherited_end }
          and next.by_place.get(done.place())
            == Link { origin, born: done.folder.born, inherited_end }
      }
    }

    invariant every inode: Int {
      if files.all(other => other.inode != inode) {
        next.by_inode.get(inode) == kept.by_inode.get(inode)
      }
    }

    invariant every place: Place {
      if files.all(other => other.place() != place) {
        next.by_place.get(place) == kept.by_place.get(place)
      }
    }

    invariant every path: Text {
      if files.all(other => other.path != path) { next.by_path.get(path) == kept.by_path.get(path) }
    }

    if @origin_of(file) is some(origin) { next.attach(file, origin, @owed_to(file, occupied)) }
  }

  next
}

fn Ledger.without_expired(self, now: Moment) -> Ledger {
  claim identical(result.histories, @histories)
  claim every file: Sighting {
    if @history_of(file) is some(past) and now < past.grace_ends() {
      result.history_of(file) == past
    }
  }

  claim every file: Sighting {
    if @stays_until(file) is some(end) and now < end { result.stays_until(file) == end }
  }

  var kept = copy self
  kept.by_inode.retain((_, link) => @is_in_grace(link.origin, link.inherited_end, now))
  kept.by_place.retain((_, link) => @is_in_grace(link.origin, link.inherited_end, now))
  kept.by_path.retain((_, link) => @is_in_grace(link.origin, link.inherited_end, now))
  kept
}

// A file hasn't taken another's name if both are in their own places, and only their folders moved.
fn Ledger.owed_to(self, file: Sighting, occupied: Set<Place>) -> Moment? {
  claim is_no_sooner(result, @end_by_inode_or_place(file))
  claim result == @stays_until(file)
    or (@by_path.get(file.path)?.place is some(place) and occupied.has(place))

  are_both_in_place = @link_by_place(file) is not none
    and @by_path.get(file.path)?.place is some(place)
    and occupied.has(place)
  if are_both_in_place { @end_by_inode_or_place(file) } else { @stays_until(file) }
}

spec fn has_own_inode(file: Sighting, files: [Sighting]) -> Bool {
  every other in files { other.inode != file.inode or other == file }
}

spec fn has_own_name(file: Sighting, files: [Sighting]) -> Bool {
  every other in files { not shares_name(other, file) or other == file }
}

spec fn shares_name(a: Sighting, b: Sighting) -> Bool { a.path == b.path or a.place() == b.place() }

// Whether `saved` is no recalled file itself, and has the name that `file` had: in the same folder,
// wherever that is now, or else at the same path, in a folder that never had it.
spec fn Ledger.is_saved_over(self, saved: Sighting, file: Sighting) -> Bool {
  @link_by_inode(saved) is none
    and ((saved.folder == file.folder and saved.place().name == file.place().name)
      or (saved.path == file.path and @link_by_place(saved) is none))
}

fn Ledger.is_in_grace(self, origin: Placeholder, inherited_end: Moment?, now: Moment) -> Bool {
  @end_of(origin, inherited_end) is some(end) and now < end
}

fn Ledger.attach(edit self, file: Sighting, origin: Placeholder, stays_until: Moment?) {
  inherited_end = @beyond_own(origin, stays_until)
  @by_inode[file.inode] = Link { origin, born: file.born, inherited_end }
  @by_place[file.place()] = Link { origin, born: file.folder.born, inherited_end }
  @by_path[file.path] = PathLink { origin, place: file.place(), inherited_end }
}

// Returns none if the episode's own grace period lasts until `end`.
fn Ledger.beyond_own(self, origin: Placeholder, end: Moment?) -> Moment? {
  if @end_of(origin, end) == @end_of(origin, none) { none } else { end }
}
