// Finds the editors' files on the fast disk. Symbolic links aren't followed.
import file_details
import io
import unix { Metadata }
import ./archive { Archive }
import ./birth
import ./fast_path
import ./identity { FolderId, Sighting }
import ./ledger { Ledger }
import ./placeholder

// `path` starts at the top of the fast folder.
pub data Found { path: Text, metadata: Metadata }

pub fn Found.may_be_placeholder(self) -> Bool { @metadata.size <= placeholder.max_bytes }

// A file that's large enough to move isn't read, since that would make it look used.
pub fn Found.read_placeholder(self, archive: Archive) -> placeholder.Reading {
  if @metadata.size >= archive.policy.min_bytes { return :other_file }
  contents = placeholder.head_of(archive.fast.open(@path)) catch problem {
    // A file that's too large to be an intact placeholder can't hide a reference.
    is_harmless = not @may_be_placeholder() and problem.reason is :denied | :busy
    if problem.reason is :missing or is_harmless { return :other_file }
    fail problem
  }

  placeholder.parse(contents)
}

// For going through many files. One that can't be read is added to `problems`, and is an
// `other_file` for now, so the caller mustn't report that all is well if there are any.
pub fn Found.read_or_note(
  self,
  archive: Archive,
  edit problems: List<io.Error>,
) -> placeholder.Reading {
  @read_placeholder(archive) catch problem {
    problems.push(problem)
    :other_file
  }
}

// A survey with problems may have missed some files.
pub data Survey {
  files: List<Found> = [],
  folder_inodes: Map<Text, Int> = Map(),  // by path
  problems: List<io.Error> = [],
}

// Lists the regular files below `folder`, by name.
pub fn below(fast: io.Folder, folder: Str = fast_path.top) -> Survey {
  below_where(fast, folder, path => path != archive.state_folder)
}

// Like `below`, but it only enters the folders whose paths `enter` accepts.
pub fn below_where(fast: io.Folder, folder: Str, enter: fn(Str) -> Bool) -> Survey {
  claim if succeeds {
    every file in result.files { fast_path.is_below(file.path, folder) }
  }

  prefix = if folder == fast_path.top { "" } else { "{folder}/" }
  var survey = Survey {}
  entries = fast.walk(folder, enter: name => enter(prefix + name), on_failure: (name, problem) => {
    // ext4 has this at the top of each disk. Only root can read it, so no editor's file is there.
    is_for_root = prefix + name == "lost+found" and problem.reason is :denied
    if not is_for_root { survey.problems.push(problem) }
  })

  survey.folder_inodes[folder] = fast.stat(folder)?.inode else fail fast.error(folder, :missing)
  for entry in entries {
    path = prefix + entry.name
    if entry.stat.kind is :folder { survey.folder_inodes[path] = entry.stat.inode }
    if entry.stat.kind is not :file { continue }
    metadata = file_details.metadata_in(fast, path) catch problem {
      survey.problems.push(problem)
      continue
    }

    if metadata is some(there) { survey.files.push(Found { path, metadata: there }) }
  }

  survey
}

// Lists a file by itself, or those below a folder.
pub fn at(fast: io.Folder, path: Str) -> Survey {
  if fast.stat(path)?.kind == :folder { return below(fast, path) }
  metadata = file_details.metadata_in(fast, path) else fail fast.error(path, :missing)
  Survey { files: [Found { path, metadata }] }
}

// `file` is at `path`, or soon will be. Pass `stamps` if the ledger is to remember it.
pub fn sighting(file: io.File, path: Str, fast: io.Folder, stamps: Bool = false) -> Sighting {
  Sighting {
    path,
    inode: file.stat().inode,
    born: birth.of(file.handle, file.name, stamps),
    folder: folder_id(fast, fast_path.folder_of(path), stamps),
  }
}

pub fn folder_sighting(fast: io.Folder, path: Str, stamps: Bool = false) -> Sighting {
  FolderId { inode, born } = folder_id(fast, path, stamps)
  Sighting {
    path: fast_path.with_slash(path),
    inode,
    born,
    folder: folder_id(fast, fast_path.folder_of(path), stamps),
  }
}

fn folder_id(fast: io.Folder, path: Str, stamps: Bool) -> FolderId {
  inode = fast.stat(path)?.inode else fail fast.error(path, :missing)
  if path == fast_path.top {
    return FolderId { inode, born: birth.of(fast.handle, fast.name, stamps) }
  }

  // A recall by name works in a folder that can't be opened.
  folder = fast.subfolder(path) catch io.Error { reason: :denied, .. } {
    return FolderId { inode, born: none }
  }

  FolderId { inode, born: birth.of(folder.handle, folder.name, stamps) }
}

// The files that may have been recalled, by path. No others are opened, as that would interrupt a
// file server's clients. One that can't be opened is added to the problems. Pass `stamps` if the
// ledger is to remember them.
pub fn Survey.sightings(
  edit self,
  fast: io.Folder,
  ledger: Ledger,
  stamps: Bool = false,
) -> Map<Text, Sighting> {
  var seen = Map<Text, Sighting>()
  for file in @files {
    if file.may_be_placeholder() { continue }
    folder_inode = @inode_above(file.path)
    if not ledger.may_know(file.path, file.metadata.inode, folder_inode) { continue }
    {
      seen[file.path] = sighting(fast.open(file.path), file.path, fast, stamps)
    } catch problem {
      if problem.reason is not :missing { @problems.push(problem) }
    }
  }

  seen
}

fn Survey.inode_above(self, path: Str) -> Int {
  @folder_inodes.get(fast_path.folder_of(path)) else panic("a walk lists each folder")
}

// Each file and folder in a survey of the whole fast folder, without its birth time.
pub fn Survey.glimpses(self) -> List<Sighting> {
  @folder_inodes.map(
    (path, inode) => glimpse(fast_path.with_slash(path), inode, @inode_above(path))
  ) + @files.map(file => glimpse(file.path, file.metadata.inode, @inode_above(file.path)))
}

fn glimpse(path: Str, inode: Int, folder_inode: Int) -> Sighting {
  Sighting { path, inode, born: none, folder: FolderId { inode: folder_inode, born: none } }
}

// Opens the file or folder that was glimpsed, to find its birth time.
pub fn full_sighting(fast: io.Folder, glimpsed: Sighting, stamps: Bool) -> Sighting {
  path = glimpsed.path
  if path.ends_with("/") {
    folder_sighting(fast, fast_path.without_slash(path), stamps)
  } else {
    sighting(fast.open(path), path, fast, stamps)
  }
}
