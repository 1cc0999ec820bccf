// Finds the editors' files on the fast disk. Symbolic links aren't followed.
import file_details
import io
import unix { Metadata }
import ./archive { Archive }
import ./birth
import ./ledger { Ledger, Sighting }
import ./placeholder

// `path` starts at the top of the fast folder.
pub data Found { path: Text, metadata: Metadata }

pub fn Found.may_be_placeholder(self) -> Bool { @metadata.size <= placeholder.max_bytes }

// A file that's large enough to move isn't read, since that would make it look used.
pub fn Found.read_placeholder(self, archive: Archive) -> placeholder.Reading {
  if @metadata.size >= archive.policy.min_bytes { return :other_file }
  contents = placeholder.head_of(archive.fast.open(@path)) catch problem {
    // A file that's too large to be an intact placeholder can't hide a reference.
    is_harmless = not @may_be_placeholder() and problem.reason is :denied | :busy
    if problem.reason is :missing or is_harmless { return :other_file }
    fail problem
  }

  placeholder.parse(contents)
}

// A survey with problems may have missed some files.
pub data Survey { files: List<Found> = [], problems: List<io.Error> = [] }

// Lists the regular files below `folder`, by name. "" is the top.
pub fn below(fast: io.Folder, folder: Str = "") -> Survey {
  prefix = if folder == "" { "" } else { "{folder}/" }
  var survey = Survey {}
  entries = fast.walk(
    folder,
    enter: name => prefix + name != archive.state_folder,
    on_failure: (name, problem) => {
      // ext4 has this at the top of each disk. Only root can read it, so no editor's file is there.
      is_for_root = prefix + name == "lost+found" and problem.reason is :denied
      if not is_for_root { survey.problems.push(problem) }
    },
  )

  for entry in entries {
    if entry.stat.kind is not :file { continue }
    path = prefix + entry.name
    metadata = file_details.metadata_in(fast, path) catch problem {
      survey.problems.push(problem)
      continue
    }

    if metadata is some(there) { survey.files.push(Found { path, metadata: there }) }
  }

  survey
}

pub fn sighting(file: io.File, path: Str) -> Sighting {
  Sighting { path, inode: file.stat().inode, born: birth.of(file) }
}

// The files that may have been recalled, by path. No others are opened, as that would interrupt a
// file server's clients. One that can't be opened is added to the problems. Pass `marks` if the
// ledger is to remember them.
pub fn Survey.sightings(
  edit self,
  fast: io.Folder,
  ledger: Ledger,
  marks: Bool = false,
) -> Map<Text, Sighting> {
  var seen = Map<Text, Sighting>()
  for file in @files {
    if file.may_be_placeholder() or not ledger.may_know(file.path, file.metadata.inode) { continue }
    {
      opened = fast.open(file.path)
      if marks and birth.of(opened) is none { birth.mark(opened) }
      seen[file.path] = sighting(opened, file.path)
    } catch problem {
      if problem.reason is not :missing { @problems.push(problem) }
    }
  }

  seen
}
