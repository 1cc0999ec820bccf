// A placeholder is a small text file with the episode's name. It says everything that a recall
// needs, and nothing about where it is, so it can be renamed or copied like any other file.
import codec
import io
import json { Json }
import system { FileTime }
import ./fingerprint { Digest, Fingerprint }

// No larger file is an intact placeholder, and no smaller one is taken for an episode.
pub const max_bytes = 4096

// A text editor may put this first. It doesn't count toward `max_bytes`.
const byte_order_mark = "\u{feff}"

const first_words = "shelve placeholder"
const heading = "{first_words}: this episode is in storage. Recall it, and don't edit this file.\n"

// An episode gets this when it's first stored, and keeps it when it's edited. It's random, since
// separate files can have the same bytes. In older placeholders it's the first cut's digest.
pub type EpisodeId = Digest

pub fn new_episode_id() -> EpisodeId { codec.hex(Random.bytes(32)) }

pub data Placeholder { footage: Fingerprint, episode: EpisodeId, modified: FileTime }

pub Placeholder is Json { is_saved = true }

pub type Reading = intact(Placeholder) | damaged | other_file

pub fn Placeholder.contents(self) -> Text {
  // A recall takes it for a placeholder, and for this one.
  claim result.size <= max_bytes and parse(result) == :intact(self)

  // This is checked each time, as json's claims don't say that a FileTime reads back.
  text = heading + json.encode(self) + "\n"
  if text.size > max_bytes or parse(text) != :intact(self) {
    panic("a placeholder has to read back")
  }

  text
}

// As much of a file as `parse` needs.
pub fn head_of(file: io.File) -> List<u8> {
  file.reader(max_bytes: byte_order_mark.size + max_bytes + 1).read_all()
}

pub fn parse(contents: [u8]) -> Reading {
  plain = as_plain_utf8(contents)
  if not plain.starts_with(first_words) { return :other_file }
  if (contents.strip_prefix(byte_order_mark) else contents).size > max_bytes { return :damaged }
  text = plain.utf8() else return :damaged
  (_, some(body)) = text.cut('\n') else return :damaged
  :intact(json.try_decode<Placeholder>(body) else return :damaged)
}

// Goes by a file's byte-order mark, and leaves that out.
fn as_plain_utf8(contents: [u8]) -> List<u8> {
  half_a_unit: u16 = 0xfffd
  utf8 = match contents {
    [0xff, 0xfe, ..] =>
      Text.from_utf16(contents.chunks(2).map(unit => unit.le16(0) else half_a_unit)).into_bytes()
    [0xfe, 0xff, ..] =>
      Text.from_utf16(contents.chunks(2).map(unit => unit.be16(0) else half_a_unit)).into_bytes()
    else => copy contents
  }

  var rest = utf8[..]
  while rest.strip_prefix(byte_order_mark) is some(after) { rest = after }
  copy rest
}
