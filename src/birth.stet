// A file's birth time, which tells it from a deleted file that had its inode. On a disk that keeps
// none, an extended attribute stands in for it.
import io
import unix { FileControl, FileInfo }

const attribute = "user.shelve.born"

pub fn of(file: io.File) -> Int? {
  if kept_by_disk(file) is some(born) { return born }
  match FileInfo.get_attribute(file.handle, attribute) {
    :ok(digits) => digits.to_int()
    :failed(:missing | :unsupported) => none
    :failed(reason) => fail file.error(reason)
  }
}

// Gives the file a new stand-in, if it needs one. A file that can't have one is known by its inode
// alone, which errs toward keeping a stranger on the fast disk.
pub fn mark(file: io.File) {
  if kept_by_disk(file) is not none { return }
  match FileControl.set_attribute(file.handle, attribute, "{Clock.now().micros()}") {
    :done | :failed(:unsupported | :denied | :full) => {}
    :failed(reason) => fail file.error(reason)
  }
}

fn kept_by_disk(file: io.File) -> Int? {
  match FileInfo.id_of(file.handle) {
    :ok(identity) => identity.created
    :unsupported => none
    :failed(reason) => fail file.error(reason)
  }
}
