// The commands that put holds on files and folders.
import ./archive { Archive }
import ./period { Period }
import ./show
import ./survey

pub table Refusal | message: LogLine {
  past            | "the last day is past"
  backwards       | "the last day is before the first"
  special_file    | "it's neither a file nor a folder"
}

pub Refusal is Shown {
  fn text(self) -> LogLine { @message }
}

pub fn refuse_impossible(days: Period) {
  if days.has_ended(period.today()) { fail Refusal.past }
  if days.last_day() < days.first_day() { fail Refusal.backwards }
}

pub fn hold(archive: Archive, path: Str, days: Period) {
  _turn = archive.take_turn()
  var holds = archive.load_holds()
  seen = match archive.fast.stat(path)?.kind {
    some(:folder) => survey.folder_sighting(archive.fast, path, marks: true)
    some(:file) | none => survey.sighting(archive.fast.open(path), path, archive.fast, marks: true)
    else => fail Refusal.special_file
  }

  // A repeat is saved too, since a killed run may not have synced the first.
  holds.add(seen, days)
  archive.save_holds(holds)
  Console.print("held {show.name(seen.path)} {days}")
}
