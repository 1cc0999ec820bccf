// The footage on the slow disk. Each cut is a plain file that's named by its digest, as in
// footage/ab/abcd…, so an edit can never land on an older cut. Nothing here removes one.
import file_trees
import io
import system
import ./fingerprint { Digest, Fingerprint }
import ./page_cache
import ./saved

pub const folder = "footage"
const draft = "footage/incoming"

// Only `keep` makes one. It stands for a durable copy that was read back from the slow disk.
pub check Verified { pub footage: Fingerprint }

pub type Condition = sound | missing | damaged

pub table Refusal | message: LogLine {
  no_room         | "the slow disk has no room for it"
  bad_copy        | "its copy on the slow disk didn't read back the same"
}

Refusal is Shown {
  fn text(self) -> LogLine { @message }
}

fn shelf_of(digest: Digest) -> Text { "{folder}/{digest.first_bytes(2)}" }

pub fn path_of(digest: Digest) -> Text { "{shelf_of(digest)}/{digest}" }

// Beside each cut is the path that it was stored from, for a person who has lost its placeholder.
const label_ending = ".name"

// Makes sure that the slow disk holds `footage`, and copies it from `episode` if it doesn't.
// The caller has to have the archive's turn.
pub fn keep(slow: io.Folder, footage: Fingerprint, episode: io.File, name: Str) -> Verified {
  // It only succeeds if the last thing that it read back from the slow disk was this footage.
  claim if succeeds {
    result.footage == footage and last read_back(_, _) returned footage
  }

  // That copy is under the name that a placeholder for this footage leads to.
  claim if succeeds {
    read_back(_, path_of(footage.sha256)) returned footage
      or io.Folder.rename(_, draft, path_of(footage.sha256), true) returned _
  }

  // A copy is synced before it's read back, or the read would come from memory.
  claim before read_back(_, path) {
    if path == draft { write_draft returned _ } else { io.Folder.sync(_, path) returned _ }
  }

  // No copy gets its name, or replaces a damaged one, until it has been verified.
  claim before io.Folder.rename(_, from, to, _, _) {
    to == path_of(footage.sha256) and last read_back(_, from) returned footage
  }

  // The only file that it removes is its own draft.
  claim before io.Folder.remove(_, path, _) { path == draft }

  if inspect(slow, footage) is :sound {
    // Whoever named it, or its shelf, may not have synced that.
    slow.sync_all([shelf_of(footage.sha256), folder])
    return Verified { footage }
  }

  {
    write_draft(slow, episode, footage.bytes)
    if read_back(slow, draft) != footage { fail Refusal.bad_copy }
  } catch e {
    slow.remove(draft, durable: false)
    fail e
  }

  slow.make_folders(shelf_of(footage.sha256))
  slow.save(path_of(footage.sha256) + label_ending, system.raw_name_bytes(name))
  slow.rename(draft, path_of(footage.sha256))
  Verified { footage }
}

// Reads a stored copy in full. One that the disk can't read is damaged.
pub fn inspect(slow: io.Folder, footage: Fingerprint) -> Condition {
  path = path_of(footage.sha256)
  found = {
    slow.sync(path)  // Someone may just have put it back from a backup.
    read_back(slow, path)
  } catch io.Error(e) {
    match e.reason {
      :missing => return :missing
      :other => return :damaged
      else => fail e
    }
  }

  if found == footage { :sound } else { :damaged }
}

// The size of each file of footage, by its path.
pub fn sizes(slow: io.Folder) -> Map<Text, Int> {
  var found = Map<Text, Int>()
  for entry in slow.walk(folder, enter: _ => true) {
    path = "{folder}/{entry.name}"
    is_our_own = path == draft
      or path.ends_with(label_ending)
      or file_trees.is_unfinished(path.cut_last('/').1 else path)
    if entry.stat.kind is :file and not is_our_own { found[path] = entry.stat.size }
  }

  found
}

pub fn label(slow: io.Folder, path: Str) -> Text? {
  system.decode_file_name(try saved.read_if_there(slow, path + label_ending))
}

// The caller has to have the archive's turn.
pub fn require_room(slow: io.Folder, bytes: Int) {
  slow.remove(draft, durable: false)  // A killed run may have left one.
  if Disk.free_space(slow.handle) is :ok(free) and free < bytes { fail Refusal.no_room }
}

// Like `require_room`, but it changes nothing.
pub fn foresee_room(slow: io.Folder, bytes: Int) {
  left_over = slow.stat(draft)?.size else 0
  if Disk.free_space(slow.handle) is :ok(free) and free + left_over < bytes { fail Refusal.no_room }
}

fn write_draft(slow: io.Folder, episode: io.File, bytes: Size) {
  // The draft is synced, with nothing added to it afterward.
  claim before io.File.add(_, _) { io.File.sync never called }
  claim if succeeds {
    any io.Folder.create_new(_, path) returned created {
      path == draft and any io.File.sync(synced) returned _ { synced.name == created.name }
    }
  }

  require_room(slow, bytes)
  copied = slow.create_new(draft, replacing: none, mode: 0o400)
  episode.read_with(piece => copied.add(piece))
  copied.sync()
}

fn read_back(slow: io.Folder, path: Str) -> Fingerprint {
  // The answer comes from a read of that file, which begins once its cache has been dropped.
  claim before fingerprint.of_file(file) {
    any page_cache.drop_file(dropped) returned _ { dropped.name == file.name }
  }

  claim if succeeds {
    any io.Folder.open(_, opened) returned file {
      opened == path and any fingerprint.of_file(hashed) returned found {
        hashed.name == file.name and found == result
      }
    }
  }

  file = slow.open(path)
  page_cache.drop_file(file)
  fingerprint.of_file(file)
}
