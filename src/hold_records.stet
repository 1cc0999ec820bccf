// The holds as they're saved: their days, and the files and folders that they're on.
//
// A hold is on whatever has one of the marks that it has collected. identity.stet explains those.
import json { Json }
import time { Date }
import ./fast_path
import ./identity { Mark, Sighting }
import ./period { Period }
import ./policy { IdleDays }

// `own` is the file or folder that it was put on, as that was last seen.
pub type Hold { pub readonly period: Period, pub readonly own: Sighting, marks: Set<Mark> }

pub Hold is Json
pub Hold is Equal

fn Hold.has(self, mark: Mark) -> Bool { @marks.has(mark) or @marks.has(mark.without_birth()) }

fn Hold.has_inode(self, seen: Sighting) -> Bool { @has(:inode(seen.inode, seen.born)) }

fn Hold.has_place(self, seen: Sighting) -> Bool { @has(:place(seen.folder, seen.name())) }

pub fn Hold.is_on(self, seen: Sighting) -> Bool {
  @has_inode(seen) or @has_place(seen) or @marks.has(:path(seen.path))
}

pub fn Hold.paths(self) -> List<Text> {
  @marks.filter_map(mark => if mark is :path(path) { path } else { none })
}

pub fn Hold.is_own(self, seen: Sighting) -> Bool {
  @own.inode == seen.inode and identity.birth_fits(@own.born, seen.born)
}

fn Hold.is_own_place(self, seen: Sighting) -> Bool {
  @has_place(seen) and seen.folder.inode == @own.folder.inode and seen.name() == @own.name()
}

fn Hold.note(edit self, seen: Sighting) { @marks.extend(seen.marks()) }

fn Hold.forget(edit self, seen: Sighting) {
  marks = seen.marks()
  @marks.retain(mark => not marks.any(its => mark == its or mark == its.without_birth()))
}

pub fn Hold.is_listed_at(self, path: Str) -> Bool { fast_path.without_slash(@own.path) == path }

spec fn Hold.lasts_by_inode_and_place_in(self, later: Hold) -> Bool {
  later.period == @period and every seen: Sighting {
    if @has_inode(seen) or @has_place(seen) { later.is_on(seen) }
  }
}

// `matches` are what it's on now, and `placed` has the paths of all that any hold knows by place.
fn Hold.following(self, matches: [Sighting], placed: Set<Text>) -> Hold {
  claim @lasts_by_inode_and_place_in(result)

  // A held file hasn't taken this one's name if both are in their own places, and only their
  // folders moved.
  is_in_place = matches.any(seen => @is_own_place(seen))
  var next = copy self
  for seen in matches {
    invariant next.period == @period
    invariant every mark: Mark {
      if @marks.has(mark) and mark is not :path(_) { next.marks.has(mark) }
    }

    if is_in_place and placed.has(seen.path) and not (@has_inode(seen) or @has_place(seen)) {
      _ = next.marks.swap_remove(:path(seen.path))
    } else {
      next.note(seen)
    }
  }

  // Its own is the one with the inode that was last seen, or else the place, or else the path.
  closest = matches.min_by(
    seen => (not @is_own(seen), not @is_own_place(seen), seen.path != @own.path, seen.path[..])
  )
  if closest is some(own) { next.own = own }
  next
}

pub type Holds { pub readonly all: List<Hold> }

pub Holds is Json { is_saved = true }
pub Holds is Equal

pub fn Holds.new() -> Holds { Holds { all: [] } }

// Whether `later` is the same hold, and is still on all that this one is on.
spec fn Hold.lasts_in(self, later: Hold) -> Bool {
  later.period == @period and every seen: Sighting {
    if @is_on(seen) { later.is_on(seen) }
  }
}

pub fn Holds.add(edit self, seen: Sighting, period: Period) {
  claim @all.any(hold => hold.period == period and hold.is_on(seen))

  // It shortens no other hold, and takes none away.
  claim @all.size >= (old @all).size
  claim every at, before in old @all { before.lasts_in(@all[at]) }

  is_repeat = @all.any(hold => hold.period == period and hold.is_own(seen) and hold.is_on(seen))
  if not is_repeat {
    @all.push(Hold { period, own: seen, marks: Set.of(seen.marks()) })
  }

  for edit hold in @all {
    if hold.is_on(seen) { hold.note(seen) }
  }
}

// Removes the holds whose own file or folder this is. One that came with its name stays with its
// own. `seen` is none if nothing is at `path`.
pub fn Holds.release(edit self, path: Str, seen: Sighting?) {
  @all.retain(
    hold => not hold.is_listed_at(path) and not (seen is some(there) and hold.is_own(there))
  )
  there = seen else return
  for edit hold in @all { hold.forget(there) }
}

pub fn Holds.are_on(self, seen: Sighting) -> Bool { @all.any(hold => hold.is_on(seen)) }

// Gives the holds on an episode to its placeholder, or the reverse. They stay on the outgoing file
// too, since the swap may fail.
pub fn Holds.passed_on(self, outgoing: Sighting, incoming: Sighting) -> Holds {
  claim result.all.size == @all.size
  claim every at, before in @all {
    before.lasts_in(result.all[at]) and if before.is_on(outgoing) { result.all[at].is_on(incoming) }
  }

  var next = copy self
  for edit hold in next.all {
    if not hold.is_on(outgoing) { continue }
    hold.note(outgoing)
    hold.note(incoming)
    if hold.is_own(outgoing) { hold.own = incoming }
  }

  next
}

pub fn Holds.stop_storing(self, seen: Sighting, today: Date, idle_days: IdleDays) -> Bool {
  @all.any(hold => hold.is_on(seen) and hold.period.stops_storing(today, idle_days))
}

// Finding a birth time means opening the file, so ask this first, of sightings that have none.
pub fn Holds.may_be_on(self, glimpses: [Sighting]) -> List<Sighting> {
  known = Set.of(@all.flat_map(hold => hold.marks.map(mark => mark.without_birth())))
  glimpses.filter(seen => seen.marks().any(mark => known.has(mark)))
}

// Notes the names and inodes that what's held has now, so that each can change the other next.
// It forgets the holds that have ended.
pub fn Holds.following(self, present: [Sighting], today: Date) -> Holds {
  // No hold is lost before its last day is over, whatever the survey has missed.
  claim every hold in @all {
    hold.period.has_ended(today) or result.all.any(later => hold.lasts_by_inode_and_place_in(later))
  }

  var by_mark = Map<Mark, List<Sighting>>()
  for seen in present {
    for mark in seen.marks() { by_mark.get_or_insert(mark.without_birth(), []).push(seen) }
  }

  current = @all.filter(hold => not hold.period.has_ended(today))
  placed = Set.of(current.flat_map(hold => {
    hold.matches(by_mark).filter(seen => hold.has_place(seen)).map(seen => seen.path)
  }))

  Holds { all: current.map(hold => hold.following(hold.matches(by_mark), placed)) }
}

fn Hold.matches(self, by_mark: Map<Mark, List<Sighting>>) -> List<Sighting> {
  near = @marks.keys().flat_map(mark => by_mark.get(mark.without_birth()) else [])
  Set.of(near).keys().filter(seen => @is_on(seen))
}
