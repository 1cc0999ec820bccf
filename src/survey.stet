// Finds the editors' files on the fast disk. Symbolic links aren't followed.
import file_details
import io
import unix { Metadata }
import ./archive

// `path` starts at the top of the fast folder.
pub data Found { path: Text, metadata: Metadata }

// A survey with problems may have missed some files.
pub data Survey { files: List<Found> = [], problems: List<io.Error> = [] }

// Lists the regular files below `folder`, by name. "" is the top.
pub fn below(fast: io.Folder, folder: Str = "") -> Survey {
  prefix = if folder == "" { "" } else { "{folder}/" }
  var survey = Survey {}
  entries = fast.walk(
    folder,
    enter: name => prefix + name != archive.state_folder,
    on_failure: (_, problem) => survey.problems.push(problem),
  )

  for entry in entries {
    if entry.stat.kind is not :file { continue }
    path = prefix + entry.name
    metadata = file_details.metadata_in(fast, path) catch problem {
      survey.problems.push(problem)
      continue
    }

    if metadata is some(there) { survey.files.push(Found { path, metadata: there }) }
  }

  survey
}
