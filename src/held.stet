// Finds what the holds cover on the fast disk.
import ./archive { Archive }
import ./holds { Holds }
import ./ledger { Sighting }
import ./period
import ./survey

// Whether a hold on this file, or on a folder above it, forbids storing it at this moment.
pub fn must_stay(archive: Archive, holds: Holds, file: Sighting) -> Bool {
  if holds.all.is_empty() { return false }
  folders = folders_above(file.path).map(path => survey.folder_sighting(archive.fast, path))
  today = period.today()
  (folders + [file]).any(seen => holds.stop_storing(seen, today, archive.policy.idle_days))
}

fn folders_above(path: Str) -> List<Text> {
  var folders: List<Text> = [""]
  for at, byte in path.bytes {
    if byte == '/' { folders.push(path[..at]) }
  }

  folders
}

expect folders_above("a/b/c") == ["", "a", "a/b"]
