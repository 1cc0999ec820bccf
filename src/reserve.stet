// A placeholder has to be written before its episode's space is freed. So a little of the fast disk
// is set aside, or a disk that was completely full could never be swept.
import io

const path = ".shelve/reserve"
const bytes = 256 * 1024

pub fn release_if_needed(fast: io.Folder) {
  if is_nearly_full(fast) { fast.remove(path) }
}

pub fn refill(fast: io.Folder) {
  if fast.exists(path) or is_nearly_full(fast) { return }

  // Zeros would take no space on a disk that compresses.
  fast.save(path, Random.bytes(bytes)) catch io.Error { reason: :full, .. } {}
}

// For a small save that has to work on a full disk. It tries again with the reserve's space.
pub fn lend_if_full(fast: io.Folder, save: fn() fails io.Error) {
  save() catch io.Error { reason: :full, .. } {
    release_if_needed(fast)
    save()
    refill(fast)
  }
}

fn is_nearly_full(fast: io.Folder) -> Bool {
  Disk.free_space(fast.handle) is :ok(free) and free < bytes
}
