// An archive is a folder on the fast disk and a folder on the slow disk. Both hold the same random
// id, so that an empty mount point or another archive's disk is never taken for the slow disk.
import file_details
import io
import json
import unix { Process }
import uuid
import ./exchange
import ./hold_records { Holds }
import ./ledger { Ledger }
import ./locks { Lock }
import ./policy { Policy }
import ./reserve
import ./saved
import ./slow_disk

// The program's own files on the fast disk. Only the account that runs it can reach them.
pub const state_folder = ".shelve"
const fast_id_file = ".shelve/archive-id"
const new_id_file = ".shelve/new-id"  // the id, until the folders are paired
const policy_file = ".shelve/policy.json"
const ledger_file = ".shelve/recalls.json"
const holds_file = ".shelve/holds.json"
const has_holds_file = ".shelve/has-holds"  // empty, and made after the first hold

const slow_id_file = "archive-id"

pub type Archive {
  pub readonly fast: io.Folder,
  pub readonly slow: io.Folder,
  pub readonly policy: Policy,
}

pub table Unusable | message: LogLine {
  nested           | "the fast folder and the slow folder can't be inside each other"
  already_set_up   | "the fast folder is already an archive"
  slow_in_use      | "the slow folder already holds other files"
  not_set_up       | "the fast folder isn't an archive: run init first"
  other_account    | "the archive belongs to another account"
  slow_missing     | "the slow folder has no archive-id: is the slow disk mounted?"
  other_archive    | "the slow folder belongs to another archive"
}

Unusable is Shown {
  fn text(self) -> LogLine { @message }
}

// Pairs the two folders. The fast folder's id is written last, so an interrupted run can be
// repeated.
pub fn create(fast_path: Path, slow_path: Path, policy: Policy) {
  // It never writes over a slow folder's id, which would cut off the archive that has it.
  claim before io.Folder.save(_, path, _, _, _) { path != slow_id_file }

  refuse_nesting(fast_path, slow_path)
  fast = io.Folder.open_to_edit(fast_path)
  slow = io.Folder.open_to_edit(slow_path)
  _fast_lock = locks.acquire(fast)
  if fast.exists(fast_id_file) {
    fast.sync(state_folder)  // The run that wrote it may have been killed before its own sync.
    fail Unusable.already_set_up
  }

  if not is_unused(slow) { fail Unusable.slow_in_use }

  if file_details.metadata_of(fast).device == file_details.metadata_of(slow).device {
    Log.line("shelve: warning: both folders are on one disk, so moving episodes will free nothing")
  }

  give_id(fast, slow)
  slow.make_folders(slow_disk.folder, mode: 0o700)
  fast.make_folders(exchange.folder)
  reserve.refill(fast)
  fast.save(policy_file, json.pretty(json.encode(policy)) + "\n")
  if not fast.exists(ledger_file) { fast.save(ledger_file, json.encode(Ledger.new())) }
  fast.rename(new_id_file, fast_id_file)
}

// The fast folder notes the id first, so that it can tell its own from another archive's.
fn give_id(fast: io.Folder, slow: io.Folder) {
  if saved.read_if_there(slow, slow_id_file) is some(taken) {
    if saved.read_if_there(fast, new_id_file) != taken { fail Unusable.other_archive }
    slow.sync()  // The run that wrote it may have been killed before its own sync.
    return
  }

  id = "{uuid.v4(Random.bytes(16))}\n"
  fast.make_folders(state_folder, mode: 0o700)
  fast.save(new_id_file, id)
  slow.save_new(slow_id_file, id)
}

pub fn open(fast_path: Path, slow_path: Path) -> Archive {
  // Only the account that owns the program's files gets to use them.
  claim if succeeds {
    any file_details.metadata_in(_, path) returned some(state) {
      path == state_folder and Process.user returned state.user
    }
  }

  // The slow folder holds the fast one's id.
  claim if succeeds {
    any saved.read_if_there(fast, fast_file) returned some(id) {
      any saved.read_if_there(slow, slow_file) returned some(other_id) {
        fast.name == result.fast.name
          and fast_file == fast_id_file
          and slow.name == result.slow.name
          and slow_file == slow_id_file
          and id == other_id
      }
    }
  }

  refuse_nesting(fast_path, slow_path)
  fast = io.Folder.open_to_edit(fast_path)
  state = file_details.metadata_in(fast, state_folder) else fail Unusable.not_set_up
  if state.user != Process.user() { fail Unusable.other_account }
  fast_id = saved.read_if_there(fast, fast_id_file) else fail Unusable.not_set_up

  slow = io.Folder.open_to_edit(slow_path)
  slow_id = saved.read_if_there(slow, slow_id_file) else fail Unusable.slow_missing
  if slow_id != fast_id { fail Unusable.other_archive }

  policy = saved.load<Policy>(fast, policy_file) else fail fast.error(policy_file, :missing)
  Archive { fast, slow, policy }
}

// Keeps other runs from changing the archive until the result is dropped, and settles any exchange
// that was interrupted. A turn is for one episode, so a recall needn't wait for a whole sweep.
pub fn Archive.take_turn(self) -> Lock {
  turn = locks.acquire(@fast.subfolder(exchange.folder), queue: @fast.subfolder(state_folder))
  _ = exchange.settle(@fast)
  turn
}

// A missing ledger isn't an empty one, which would end every grace period.
pub fn Archive.load_ledger(self) -> Ledger {
  claim if succeeds {
    any saved.load<Ledger>(_, path) returned some(loaded) {
      path == ledger_file and identical(loaded, result)
    }
  }

  saved.load<Ledger>(@fast, ledger_file) else fail @fast.error(ledger_file, :missing)
}

// The caller has to have had the turn since it loaded the ledger.
pub fn Archive.save_ledger(self, ledger: Ledger) {
  claim if succeeds { io.Folder.save(_, ledger_file, durable: true) returned _ }

  @fast.save(ledger_file, json.encode(ledger))
}

// An archive that has never had a hold has no file of them. In any other, it has been lost.
pub fn Archive.load_holds(self) -> Holds {
  claim if succeeds {
    any saved.load<Holds>(_, path) returned found {
      path == holds_file and match found {
        some(loaded) => identical(loaded, result)
        none => io.Folder.exists(_, has_holds_file) returned false
      }
    }
  }

  if saved.load<Holds>(@fast, holds_file) is some(loaded) { return loaded }
  if @fast.exists(has_holds_file) { fail @fast.error(holds_file, :missing) }
  Holds.new()
}

// The caller has to have had the turn since it loaded the holds.
pub fn Archive.save_holds(self, holds: Holds) {
  claim if succeeds { io.Folder.save(_, holds_file, durable: true) returned _ }

  // It may be a hold that has filled the disk, so it has to be possible to release one.
  reserve.lend_if_full(@fast, () => @write_holds(holds))
}

fn Archive.write_holds(self, holds: Holds) {
  @fast.save(holds_file, json.encode(holds))
  if not @fast.exists(has_holds_file) { @fast.save(has_holds_file, "") }
}

// Two sweeps at once would each free all that's needed, so measure the disk only after this.
// `store` takes it for each move, since a sweep that's running wouldn't count what that frees.
pub fn Archive.wait_for_other_sweeps(self, may_print: Bool = false) -> Lock {
  locks.acquire(@slow, queue: @slow.subfolder(slow_disk.folder), may_print)
}

fn refuse_nesting(fast: Path, slow: Path) {
  if io.is_within(fast, slow) or io.is_within(slow, fast) { fail Unusable.nested }
}

// True if it holds nothing but what `create` puts there.
fn is_unused(slow: io.Folder) -> Bool {
  for name in slow.list_names() {
    if name == slow_disk.folder {
      if not slow.list_names(name).is_empty() { return false }
    } else if name != slow_id_file and name != "lost+found" and not name.starts_with(".") {
      return false
    }
  }

  true
}
