// Reads the program's own files.
import io
import json { Json }

// A file that can't be understood is never treated as empty, since the next save would erase it.
pub data Unreadable { path: Text, cause: json.Error }

pub Unreadable is Shown {
  fn text(self) -> LogLine { "{@path} can't be read: {@cause}" }
}

pub fn read_if_there(folder: io.Folder, path: Str) -> List<u8>? {
  folder.read(path) catch io.Error { reason: :missing, .. } { return none }
}

// Returns none if the file is missing.
pub fn load<T: Json + Owned>(folder: io.Folder, path: Str) -> T? {
  contents = try read_if_there(folder, path)
  json.decode_saved<T>(contents) catch cause {
    fail Unreadable { path: folder.name_of(path), cause }
  }
}
