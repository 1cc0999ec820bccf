// The locks that runs take turns by.
//
// A run that prints waits for as long as nobody reads it. So whatever it prints while it has a lock
// is kept back until it has none, and no other run waits with it.
import io
import ./output { Silence }

// Dropping it unlocks, and only then ends the silence.
pub unique type Lock { lock: io.Lock, silence: Silence? }

// With `forever`, io would log that it's still waiting.
const no_limit = 24h * 36_500

// Waits for the lock on `folder`. With `may_print`, others may have to wait for this run's reader.
pub fn acquire(folder: io.Folder, queue: io.Folder? = none, may_print: Bool = false) -> Lock {
  wait_in_line(folder, queue, may_print, 10s) catch io.Error { reason: :busy, .. } {
    // It has left the queue to say this, since that's a lock too.
    Log.line("waiting for the lock on {folder.name}, which another run has")
    wait_in_line(folder, queue, may_print, no_limit)
  }
}

fn wait_in_line(folder: io.Folder, queue: io.Folder?, may_print: Bool, limit: Duration) -> Lock {
  // Waiters for a lock aren't served in order, so a sweep could take it back at once. Having to
  // pass through a second lock, which the waiter holds, puts the sweep behind it.
  _place = if queue is some(line) { line.lock(limit) } else { none }
  Lock { lock: folder.lock(limit), silence: if may_print { none } else { output.silence() } }
}
