// The command `store`, which stores the episodes that it's asked to, however idle they are and
// however empty the fast disk is.
import file_details
import ./archive { Archive }
import ./show
import ./stow
import ./survey { Found }

pub table NotAnEpisode | reason: LogLine {
  small                | "it's too small"
  hidden               | "it's hidden"
  other_disk           | "it's on another disk"
  special_file         | "it's neither a file nor a folder"
}

pub NotAnEpisode is Shown {
  fn text(self) -> LogLine { "not an episode: {@reason}" }
}

pub data Progress {
  had_problems: Bool = false,
  has_disk_failed: Bool = false,  // after a swap, which ends the moves
}

// Stores the episode at `path`.
pub fn run(archive: Archive, path: Str, edit progress: Progress) {
  if is_in_storage(archive, path) {
    Console.print("{show.name(path)} is already in storage")
    return
  }

  device = file_details.metadata_of(archive.fast).device
  if why_not_stored(archive, look_at(archive, path), device) is some(reason) { fail reason }
  store_one(archive, path, edit progress)
}

fn look_at(archive: Archive, path: Str) -> Found {
  metadata =
    file_details.metadata_in(archive.fast, path) else fail archive.fast.error(path, :missing)

  Found { path, metadata }
}

// This takes the turn, since a placeholder may yet be swapped back until its move is settled.
fn is_in_storage(archive: Archive, path: Str) -> Bool {
  _turn = archive.take_turn()
  found = look_at(archive, path)
  found.metadata.kind is :file and found.read_placeholder(archive) is not :other_file
}

// `device` is the fast disk's.
fn why_not_stored(archive: Archive, found: Found, device: Int) -> NotAnEpisode? {
  if survey.is_hidden(found.path) { return :hidden }
  if found.metadata.device != device { return :other_disk }
  if found.metadata.kind is not :file { return :special_file }
  if found.metadata.size < archive.policy.min_bytes { :small } else { none }
}

fn store_one(archive: Archive, path: Str, edit progress: Progress) {
  outcome = stow.attempt(archive, path, :request)
  stow.report_swap(path, outcome)
  match outcome {
    // With no gain, an edit that raced the swap is still on the fast disk, among the rescued.
    :stored(_, gain, none) => if gain is none { progress.had_problems = true }
    :stored(_, _, some(_)) | :unknown(_) => progress.has_disk_failed = true
    :left(obstacle) => fail obstacle
  }
}
