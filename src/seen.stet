// What one run of `store` has seen below its paths. It tells a placeholder that has been recalled
// or saved over, which is no failure, from any other episode.
import ./survey { Found }

// A file's inode, size and modification time, since a deleted one's inode is soon reused.
type Identity = (Int, Int, Moment)

pub type Seen {
  placeholders: Set<Text> = Set(),        // by path
  episodes: Map<Identity, Text> = Map(),  // the path that each was first seen at
}

pub fn Seen.new() -> Seen { Seen {} }

pub fn Seen.had_placeholder_at(self, path: Str) -> Bool { @placeholders.has(path) }

// It has a placeholder's name, and isn't an episode that was moved there from another.
pub fn Seen.was_placeholder(self, episode: Found) -> Bool {
  @had_placeholder_at(episode.path)
    and (@episodes.get(identity(episode)) else episode.path) == episode.path
}

pub fn Seen.note_placeholder(edit self, path: Str) { @placeholders.add(path) }

pub fn Seen.note_episode(edit self, episode: Found) {
  _ = @episodes.get_or_insert(identity(episode), episode.path)
}

pub fn Seen.note_stored(edit self, episode: Found) {
  @note_placeholder(episode.path)

  // A recall may get its inode, for footage that has the same size and date.
  _ = @episodes.swap_remove(identity(episode))
}

fn identity(file: Found) -> Identity {
  (file.metadata.inode, file.metadata.size, file.metadata.modified.moment())
}
