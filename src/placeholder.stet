// A placeholder is a small text file with the episode's name. It says everything that a recall
// needs, and nothing about where it is, so it can be renamed or copied like any other file.
import codec
import io
import json { Json }
import system { FileTime }
import ./fingerprint { Digest, Fingerprint }

// No larger file is an intact placeholder, and no smaller one is taken for an episode.
pub const max_bytes = 4096

const mark = "shelve placeholder"
const heading = "{mark}: this episode is in storage. Recall it, and don't edit this file.\n"

// An episode gets this when it's first stored, and keeps it when it's edited. It's random, since
// separate files can have the same bytes. In older placeholders it's the first cut's digest.
pub type EpisodeId = Digest

pub fn new_episode_id() -> EpisodeId { codec.hex(Random.bytes(32)) }

pub data Placeholder { footage: Fingerprint, episode: EpisodeId, modified: FileTime }

pub Placeholder is Json { is_saved = true }

pub type Reading = intact(Placeholder) | damaged | other_file

pub fn Placeholder.contents(self) -> Text {
  // A recall takes it for a placeholder, and for this one.
  claim result.size <= max_bytes and parse(result) == :intact(self)

  // This is checked each time, as json's claims don't say that a FileTime reads back.
  text = heading + json.encode(self) + "\n"
  if text.size > max_bytes or parse(text) != :intact(self) {
    panic("a placeholder has to read back")
  }

  text
}

// As much of a file as `parse` needs.
pub fn head_of(file: io.File) -> List<u8> { file.reader(max_bytes: max_bytes + 1).read_all() }

pub fn parse(contents: [u8]) -> Reading {
  if not contents.starts_with(mark) { return :other_file }
  if contents.size > max_bytes { return :damaged }
  text = contents.utf8() else return :damaged
  (_, some(body)) = text.cut('\n') else return :damaged
  :intact(json.try_decode<Placeholder>(body) else return :damaged)
}
