// The commands that put holds on files and folders, release them and list them.
import io
import time { Date }
import ./archive { Archive }
import ./fast_path
import ./hold_coverage { Census }
import ./hold_records { Holds }
import ./identity { Sighting }
import ./output { Output }
import ./period { Period }
import ./recall
import ./show
import ./survey

pub table Refusal | message: LogLine {
  past            | "the last day is past"
  backwards       | "the last day is before the first"
  special_file    | "it's neither a file nor a folder"
  no_hold         | "no hold was put on it"
}

pub Refusal is Shown {
  fn text(self) -> LogLine { @message }
}

pub fn refuse_impossible(days: Period) {
  if days.has_ended(period.today()) { fail Refusal.past }
  if days.last_day() < days.first_day() { fail Refusal.backwards }
}

// Returns false if the hold stands, but a placeholder that it covers today couldn't be recalled.
pub fn hold(archive: Archive, path: Str, days: Period) -> Bool {
  put_on(archive, path, days)
  (not days.includes(period.today()) or recall.all_at(archive, path)) catch e {
    Log.line("shelve: can't recall {path}: {e}")
    false
  }
}

fn put_on(archive: Archive, path: Str, days: Period) {
  // Its line is only printed once a hold for those days has been saved, on what's at that path.
  claim before Console.print(_) {
    any sighting_if_there(_, asked) returned some(seen) {
      asked == path
        and any Archive.save_holds(_, saved) returned _ {
          saved.all.any(made => made.period == days and made.is_on(seen))
        }
    }
  } except [Output]  // It only passes on the lines that it was given.

  _turn = archive.take_turn()
  var holds = archive.load_holds()
  seen = sighting_if_there(archive, path) else fail Refusal.special_file

  // Only a survey can tell a repeat on a file that was saved over from a hold on its name's heir.
  if holds.all.any(other => other.period == days and other.is_on(seen) and not other.is_own(seen)) {
    if survey_holds(archive, holds) is some(census) { holds = census.holds }
  }

  // A repeat is saved too, since a killed run may not have synced the first.
  holds.add(seen, days)
  archive.save_holds(holds)
  Console.print("held {show.name(seen.path)} {days}")
}

// Returns none if there's no file or folder at `path`.
fn sighting_if_there(archive: Archive, path: Str) -> Sighting? {
  stat = archive.fast.stat(path) catch io.Error { reason: :not_folder | :link, .. } { return none }
  match stat?.kind {
    some(:folder) => survey.folder_sighting(archive.fast, path, stamps: true)
    some(:file) => survey.sighting(archive.fast.open(path), path, archive.fast, stamps: true)
    else => none
  }
}

fn survey_holds(archive: Archive, holds: Holds) -> Census? {
  var found = survey.below(archive.fast)
  hold_coverage.take_census(archive, holds, edit found, stamps: true)
}

// Gives each hold the name that it would be listed by, which `release` goes by. Returns the paths
// of those that are gone.
pub fn update_names(archive: Archive) -> List<Text> {
  _turn = archive.take_turn()
  holds = archive.load_holds()
  census = survey_holds(archive, holds) else return []
  if census.holds != holds { archive.save_holds(census.holds) }
  census.holds.all
    .filter(listed => not census.present.has(listed.own.path))
    .map(gone => Text(fast_path.without_slash(gone.own.path)))
}

pub fn release(archive: Archive, path: Str) {
  _turn = archive.take_turn()
  var holds = archive.load_holds()
  seen = sighting_if_there(archive, path)
  name = if seen is some(there) and holds.are_on(there) {
    copy there.path
  } else {
    copy holds.all.first_where(gone => gone.is_listed_at(path))?.own.path else fail Refusal.no_hold
  }

  holds.release(path, seen)
  archive.save_holds(holds)
  Console.print("released {show.name(name)}")
}

// Returns false if a hold is gone, or has begun and isn't ready, or if it can't tell.
pub fn list(archive: Archive) -> Bool {
  tally = count_placeholders(archive) else return true
  statuses = List.filled_by(tally.census.holds.all.size, at => tally.status_of(archive, at))
  print_statuses(statuses)
  for problem in tally.problems { Log.line("shelve: {problem}") }
  tally.problems.is_empty() and statuses.all(status => status.is_well(tally.census.today))
}

data Tally {
  census: Census,
  in_storage: List<Int>,  // the placeholders under each of its holds
  problems: List<io.Error>,
}

// Returns none if there are no holds.
fn count_placeholders(archive: Archive) -> Tally? {
  _turn = archive.take_turn()
  holds = archive.load_holds()
  if holds.all.is_empty() { return none }
  var found = survey.below(archive.fast)
  census = try hold_coverage.take_census(archive, holds, edit found, stamps: false)
  var in_storage = List.filled(census.holds.all.size, 0), problems = copy found.problems
  for file in found.files {
    over = census.holds_over(file.path)
    if over.is_empty() or file.read_or_note(archive, edit problems) is :other_file { continue }
    for at in over { in_storage[at] += 1 }
  }

  Tally { census, in_storage, problems }
}

type State = ready | in_storage(Int) | gone | unknown

data Status { name: Text, days: Period, state: State }

fn Tally.status_of(self, archive: Archive, at: Size) -> Status {
  listed = @census.holds.all[at]
  name = listed.own.path
  state: State = if not @census.present.has(name) {
    if @problems.is_empty() { :gone } else { :unknown }
  } else if @in_storage[at] > 0 {
    :in_storage(@in_storage[at])
  } else if @problems.any(problem => is_within(archive, problem, name)) {
    :unknown
  } else {
    :ready
  }

  Status { name, days: listed.period, state }
}

fn is_within(archive: Archive, problem: io.Error, name: Str) -> Bool {
  path = fast_path.without_slash(name)
  path == fast_path.top or "{problem.path}/".starts_with("{archive.fast.name_of(path)}/")
}

fn Status.is_well(self, today: Date) -> Bool {
  match @state {
    :ready => true
    :in_storage(_) => not @days.includes(today)
    :gone | :unknown => false
  }
}

fn Status.line(self) -> Text {
  words = match @state {
    :ready => "ready"
    :in_storage(count) => "{count} in storage"
    :gone => "gone"
    :unknown => "unknown"
  }

  "{show.name(@name)} {@days}: {words}"
}

fn print_statuses(statuses: [Status]) {
  var lines = statuses.map(
    status => (status.name, status.days.first_day(), status.days.last_day(), status.line())
  )

  // Two holds are alike if they have the same days, and one's file was moved over the other's.
  lines.sort()
  lines.dedup()
  for (_, _, _, line) in lines { Console.print(line) }
}
