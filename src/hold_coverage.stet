// Finds what the holds cover on the fast disk, and keeps them on it through a swap.
import file_details
import time { Date }
import ./archive { Archive }
import ./birth
import ./exchange
import ./fast_path
import ./hold_records { Holds }
import ./identity { Sighting }
import ./period { Period }
import ./placeholder { Placeholder }
import ./policy { IdleDays }
import ./slow_disk
import ./survey { Survey }

// Whether a hold on this file, or on a folder above it, includes today or begins within
// `notice` days.
pub fn must_stay(archive: Archive, holds: Holds, file: Sighting, notice: IdleDays) -> Bool {
  claim if succeeds and not result and not holds.all.is_empty() {
    any period.today returned today {
      lets_go(holds, file, today, notice) and every above in fast_path.folders_above(file.path) {
        any survey.folder_sighting(_, path, _) returned folder {
          path == above and lets_go(holds, folder, today, notice)
        }
      }
    }
  }

  if holds.all.is_empty() { return false }
  today = period.today()
  folders = fast_path.folders_above(file.path)
  for at, above in folders {
    invariant every done in folders[..at] {
      any survey.folder_sighting(_, path, _) returned folder {
        path == done and lets_go(holds, folder, today, notice)
      }
    }

    folder = survey.folder_sighting(archive.fast, above)
    if holds.stop_storing(folder, today, notice) { return true }
  }

  holds.stop_storing(file, today, notice)
}

spec fn lets_go(holds: Holds, seen: Sighting, today: Date, notice: IdleDays) -> Bool {
  every hold in holds.all {
    not (hold.is_on(seen) and hold.period.stops_storing(today, notice))
  }
}

// Gives the holds on `outgoing` to the draft that's about to take its place at `path`, and saves
// them. Returns the sighting that the draft will be known by. The caller has to have had the
// archive's turn since it loaded the holds.
pub fn pass_to_draft(archive: Archive, holds: Holds, outgoing: Sighting, path: Str) -> Sighting {
  draft = archive.fast.open(exchange.draft)

  // It has taken the outgoing file's attributes, so any stamp that it has isn't its own.
  birth.stamp(draft.handle, draft.name)
  incoming = survey.sighting(draft, path, archive.fast, stamps: true)
  if holds.are_on(outgoing) { archive.save_holds(holds.passed_on(outgoing, incoming)) }
  incoming
}

// The holds, brought up to date with a survey. Each then has the path of all that it's on.
pub type Census {
  pub readonly holds: Holds,
  pub readonly today: Date,
  pub readonly present: Map<Text, Sighting>,  // all that they may be on, by path
  by_path: Map<Text, List<Size>>,             // positions among the holds
}

// Returns none if there are no holds. What can't be opened is added to the survey's problems. Pass
// `stamps` if the holds are to be saved.
pub fn take_census(archive: Archive, holds: Holds, edit found: Survey, stamps: Bool) -> Census? {
  if holds.all.is_empty() { return none }
  var present = List<Sighting>()
  for glimpse in holds.may_be_on(found.glimpses()) {
    present.push(survey.full_sighting(archive.fast, glimpse, stamps)) catch problem {
      if problem.reason is not :missing { found.problems.push(problem) }
    }
  }

  today = period.today()
  followed = holds.following(present, today)
  var by_path = Map<Text, List<Size>>()
  for at, hold in followed.all {
    for path in hold.paths() { by_path.get_or_insert(path, []).push(at) }
  }

  Census { holds: followed, today, present: Map.of(present, seen => (seen.path, seen)), by_path }
}

// The positions of the holds on a file of the survey, and on the folders above it.
pub fn Census.holds_over(self, path: Str) -> Set<Size> {
  paths = fast_path.folders_above(path).map(folder => fast_path.with_slash(folder)) + [Text(path)]
  Set.of(paths.flat_map(held => @by_path.get(held) else []))
}

fn Census.periods_of(self, path: Str) -> List<Period> {
  @holds_over(path).map(at => @holds.all[at].period)
}

pub fn Census.stops_storing(self, path: Str, notice: IdleDays) -> Bool {
  @periods_of(path).any(days => days.stops_storing(@today, notice))
}

// The placeholders that are held today, soonest last day first, and the size of their footage.
pub data Due { paths: List<Text> = [], bytes: Size = 0 }

// What can't be read is added to the survey's problems.
pub fn Census.due(self, archive: Archive, edit found: Survey) -> Due {
  var waiting = List<(Int, Text)>(), bytes: Size = 0
  for file in found.files {
    begun = @periods_of(file.path).filter(days => days.includes(@today))
    last_day = begun.map(days => days.last_day()).min() else continue
    reading = file.read_or_note(archive, edit found.problems)
    if reading is :other_file { continue }
    waiting.push((last_day, file.path))
    bytes += room_for(archive, file, reading) catch problem {
      found.problems.push(problem)
      continue
    }
  }

  Due { paths: waiting.sorted().map(((_, path)) => path), bytes }
}

// No episode is stored to make room for footage that can't come back.
fn room_for(archive: Archive, file: survey.Found, reading: placeholder.Reading) -> Size {
  :intact(Placeholder { footage, .. }) = reading else return 0
  if file.metadata.device != file_details.metadata_of(archive.fast).device { return 0 }
  stored = archive.slow.stat(slow_disk.path_of(footage.sha256))
  if stored?.size == footage.bytes { footage.bytes } else { 0 }
}
