// What one run of `store` has seen below its paths. It tells a placeholder that has been recalled
// or saved over, which is no failure, from any other episode.
import ./archive { Archive }
import ./store_listing { Listing }
import ./survey { Found }

// A file's inode, size and modification time, since a deleted one's inode is soon reused. Unlike a
// Sighting's birth time, these come with a listing, so no episode has to be opened.
type FileKey = (Int, Int, Moment)

pub type Memory {
  placeholders: Set<Text> = Set(),       // by path
  episodes: Map<FileKey, Text> = Map(),  // the path that each was first seen at
}

pub fn Memory.new() -> Memory { Memory {} }

fn Memory.had_placeholder_at(self, path: Str) -> Bool { @placeholders.has(path) }

// It has a placeholder's name, and isn't an episode that was moved there from another.
pub fn Memory.was_placeholder(self, episode: Found) -> Bool {
  @had_placeholder_at(episode.path)
    and (@episodes.get(key_of(episode)) else episode.path) == episode.path
}

pub fn Memory.note_placeholder(edit self, path: Str) { @placeholders.add(path) }

pub fn Memory.note_episode(edit self, episode: Found) {
  _ = @episodes.get_or_insert(key_of(episode), episode.path)
}

// The caller has to have the archive's turn.
pub fn Memory.note_listing(edit self, archive: Archive, listing: Listing) {
  for episode in listing.episodes { @note_episode(episode) }
  for file in listing.tiny_files {
    if @had_placeholder_at(file.path) { continue }
    reading = file.read_placeholder(archive) catch _ { continue }
    if reading is not :other_file { @note_placeholder(file.path) }
  }
}

pub fn Memory.note_stored(edit self, episode: Found) {
  @note_placeholder(episode.path)

  // A recall may get its inode, for footage that has the same size and date.
  _ = @episodes.swap_remove(key_of(episode))
}

fn key_of(file: Found) -> FileKey {
  (file.metadata.inode, file.metadata.size, file.metadata.modified.moment())
}
