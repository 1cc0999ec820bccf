// The holds, and the files and folders that they're on.
//
// A hold knows its file or folder in the ledger's three ways: by its inode, by its place and by its
// path. It's on whatever has one of the marks that it has collected.
import json { Json }
import time { Date }
import ./ledger { FolderId, Sighting }
import ./period { Period }
import ./policy { IdleDays }

// A folder's path ends with a slash, so that no file is taken for it.
type Mark = inode(Int, born: Int?) | place(FolderId, name: Text) | path(Text)

fn name_of(seen: Sighting) -> Str {
  (parent, name) = seen.path.trim_suffix("/").cut_last('/')
  if name is none { seen.path } else { seen.path[parent.size + 1..] }
}

fn marks_of(seen: Sighting) -> List<Mark> {
  [:inode(seen.inode, seen.born), :place(seen.folder, name_of(seen)), :path(seen.path)]
}

// A mark that was made without a birth time fits any.
fn marks_that_fit(seen: Sighting) -> List<Mark> {
  folder = FolderId { ..seen.folder, born: none }
  marks_of(seen) + [Mark.inode(seen.inode, none), Mark.place(folder, name_of(seen))]
}

// `own` is the file or folder that it was put on, as that was last seen.
pub type Hold { pub readonly period: Period, pub readonly own: Sighting, marks: Set<Mark> }

pub Hold is Json
pub Hold is Equal

pub fn Hold.is_on(self, seen: Sighting) -> Bool {
  marks_that_fit(seen).any(mark => @marks.has(mark))
}

fn Hold.is_own(self, seen: Sighting) -> Bool {
  @own.inode == seen.inode and (@own.born is none or @own.born == seen.born)
}

fn Hold.note(edit self, seen: Sighting) { @marks.extend(marks_of(seen)) }

pub type Holds { pub readonly all: List<Hold> }

pub Holds is Json { is_saved = true }
pub Holds is Equal

pub fn Holds.new() -> Holds { Holds { all: [] } }

pub fn Holds.add(edit self, seen: Sighting, period: Period) {
  is_repeat = @all.any(hold => hold.period == period and hold.is_own(seen))
  if not is_repeat {
    @all.push(Hold { period, own: seen, marks: Set.of(marks_of(seen)) })
  }

  for edit hold in @all {
    if hold.is_on(seen) { hold.note(seen) }
  }
}

pub fn Holds.stop_storing(self, seen: Sighting, today: Date, idle_days: IdleDays) -> Bool {
  @all.any(hold => hold.is_on(seen) and hold.period.stops_storing(today, idle_days))
}
