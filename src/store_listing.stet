// Finds the episodes at a path that `store` was given.
import file_details
import io
import ./archive { Archive }
import ./fast_path
import ./policy { Policy }
import ./survey { Found }

pub table NotAnEpisode | reason: LogLine {
  small                | "it's too small"
  hidden               | "it's hidden"
  other_disk           | "it's on another disk"
  special_file         | "it's neither a file nor a folder"
}

pub NotAnEpisode is Shown {
  fn text(self) -> LogLine { "not an episode: {@reason}" }
}

type Entry = episode(Found) | folder | other(Found, NotAnEpisode)

fn what_is_at(archive: Archive, path: Str) -> Entry {
  metadata =
    file_details.metadata_in(archive.fast, path) else fail archive.fast.error(path, :missing)
  found = Found { path, metadata }
  device = file_details.metadata_of(archive.fast).device
  match reason_to_pass_over(found, device, archive.policy) {
    some(reason) => :other(found, reason)
    none => if metadata.kind is :folder { :folder } else { :episode(found) }
  }
}

pub type Target = in_storage | episode(Found) | folder

// What it means to be asked to store this path. It fails if that's none of the three. This takes
// the turn, since a placeholder may yet be swapped back until its move is settled.
pub fn target_at(archive: Archive, path: Str) -> Target {
  _turn = archive.take_turn()
  match what_is_at(archive, path) {
    :episode(found) => :episode(found)
    :folder => :folder
    :other(found, reason) => {
      if found.metadata.kind is not :file or found.read_placeholder(archive) is :other_file {
        fail reason
      }

      :in_storage
    }
  }
}

pub data Listing {
  episodes: List<Found> = [],    // by path
  tiny_files: List<Found> = [],  // those that may be placeholders
  problems: List<io.Error> = [],
}

// Lists a file by itself, a folder, or nothing. The caller has to have the archive's turn.
pub fn of_path(archive: Archive, path: Str) -> Listing {
  {
    match what_is_at(archive, path) {
      :folder => of_folder(archive, path)
      :episode(found) => Listing { episodes: [found] }
      :other(found, :small) if found.may_be_placeholder() => Listing { tiny_files: [found] }
      :other(_, _) => Listing {}
    }
  } catch problem {
    if problem.reason is :missing | :not_folder | :link {
      Listing {}
    } else {
      Listing { problems: [problem] }
    }
  }
}

// The caller has to have the archive's turn.
pub fn of_folder(archive: Archive, folder: Str) -> Listing {
  claim if succeeds {
    every file in result.episodes { fast_path.is_below(file.path, folder) }
  }

  // Of the files that the survey found, it leaves out only the hidden, the small and other disks'.
  claim if succeeds {
    any file_details.metadata_of<io.Folder>(_) returned top {
      any survey.below_where(_, _, _) returned found {
        result.problems.size == found.problems.size and every file in found.files {
          fast_path.is_hidden(file.path)
            or file.metadata.size < archive.policy.min_bytes
            or file.metadata.device != top.device
            or file.metadata.kind is not :file
            or result.episodes.has(file)
        }
      }
    }
  }

  device = file_details.metadata_of(archive.fast).device
  found = survey.below_where(archive.fast, folder, path => {
    if fast_path.is_hidden(path) { return false }

    // If the folder can't be looked at, the survey will say so.
    metadata = file_details.metadata_in(archive.fast, path) catch _ { none }
    metadata is none or metadata?.device == device
  })

  episodes = found.files.filter(file => reason_to_pass_over(file, device, archive.policy) is none)
  Listing {
    episodes: episodes.sorted_by(file => file.path[..]),
    tiny_files: found.files.filter(file => file.may_be_placeholder()),
    problems: found.problems,
  }
}

// Call this after listing a folder. If that was renamed meanwhile, its files were taken to be gone.
pub fn require_still_there(archive: Archive, folder: Str) {
  if not archive.fast.exists(folder) { fail archive.fast.error(folder, :missing) }
}

// `device` is the fast disk's.
fn reason_to_pass_over(found: Found, device: Int, policy: Policy) -> NotAnEpisode? {
  if fast_path.is_hidden(found.path) { return :hidden }
  if found.metadata.device != device { return :other_disk }
  if found.metadata.kind is :folder { return none }
  if found.metadata.kind is not :file { return :special_file }
  if found.metadata.size < policy.min_bytes { :small } else { none }
}
