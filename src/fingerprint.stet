// Files are compared by their contents, since an edit can keep a file's size and times.
import codec
import io
import json { Json }
import sha256 { Sha256 }

// A digest from a placeholder becomes a file name on the slow disk, so it can hold nothing else.
pub type Digest = Text where it.size == 64 and it.bytes.all(c => c is '0'..='9' | 'a'..='f')

pub data Fingerprint is Json { sha256: Digest, bytes: Size }

pub fn of_bytes(contents: [u8]) -> Fingerprint {
  Fingerprint { sha256: codec.hex(sha256.sha256(contents)), bytes: contents.size }
}

pub fn of_file(file: io.File) -> Fingerprint {
  of_copy(file, _ => {})
}

// Passes the file to `add` a piece at a time, and returns the fingerprint of what was passed.
pub fn of_copy(file: io.File, add: fn([u8]) fails io.Error) -> Fingerprint {
  var hash = Sha256.new()
  file.read_with(piece => {
    hash.add(piece)
    add(piece)
  })

  Fingerprint { sha256: codec.hex(hash.digest()), bytes: hash.size() }
}
