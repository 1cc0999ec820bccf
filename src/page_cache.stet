// Linux answers a read of a file that was just written from memory, which says nothing about the
// disk. Stet has neither posix_fadvise nor O_DIRECT, so GNU dd makes the call.
import exec { Exec }
import io

pub data NotDropped { path: Text }

NotDropped is Shown {
  fn text(self) -> LogLine { "{@path} can't be verified, as `dd iflag=nocache` failed" }
}

// Makes the next read of a synced file come from its disk.
pub fn drop_file(file: io.File) {
  :ok(input) = Exec.from_file(file.handle, 0) else fail NotDropped { path: file.name }
  options = exec.Start { input: :conn(input.id()), input_permit: exec.any_input() }
  run = exec.run("dd iflag=nocache count=0 status=none", options) catch _ {
    fail NotDropped { path: file.name }
  }

  if run.status is not :exited(0) { fail NotDropped { path: file.name } }
}
