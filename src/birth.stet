// The birth time of a file or a folder, which tells it from a deleted one that had its inode. On a
// disk that keeps none, a stamp in an extended attribute stands in. Each `name` is only for errors.
import io
import system { OpenFile }
import unix { FileControl, FileInfo }

const attribute = "user.shelve.born"

// With `stamps`, one that has no birth time is first given a stamp.
pub fn of(handle: OpenFile, name: Str, stamps: Bool) -> Int? {
  if stamps and known(handle, name) is none { stamp(handle, name) }
  known(handle, name)
}

fn known(handle: OpenFile, name: Str) -> Int? {
  if kept_by_disk(handle, name) is some(born) { return born }
  match FileInfo.get_attribute(handle, attribute) {
    :ok(digits) => digits.to_int()
    :failed(:missing | :unsupported) => none
    :failed(reason) => fail io.Error { path: name, reason }
  }
}

// Gives it a new stamp, if it needs one. One that can't have any is known by its inode alone,
// which errs toward keeping a stranger on the fast disk.
pub fn stamp(handle: OpenFile, name: Str) {
  if kept_by_disk(handle, name) is not none { return }
  match FileControl.set_attribute(handle, attribute, "{Clock.now().micros()}") {
    :done | :failed(:unsupported | :denied | :full) => {}
    :failed(reason) => fail io.Error { path: name, reason }
  }
}

fn kept_by_disk(handle: OpenFile, name: Str) -> Int? {
  match FileInfo.id_of(handle) {
    :ok(identity) => identity.created
    :unsupported => none
    :failed(reason) => fail io.Error { path: name, reason }
  }
}
