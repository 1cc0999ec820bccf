fn sample() -> Placeholder {
  footage = fingerprint.of_bytes("abc")
  Placeholder { footage, episode: footage.sha256, modified: FileTime.from_seconds(1, 2) }
}

test "a placeholder is small, and reads back" (footage: List<u8>, bytes: Size, nanos: Int) {
  written = Placeholder {
    footage: Fingerprint { ..fingerprint.of_bytes(footage), bytes },
    episode: sample().episode,
    modified: FileTime.from_nanos(nanos),
  }

  expect written.contents().size < 512
  expect parse(written.contents()) == :intact(written)
}

test "a placeholder survives a copy that changes its line endings" {
  expect parse(sample().contents().replace("\n", "\r\n")) == :intact(sample())
}

test "a placeholder that was cut short is damaged" {
  contents = sample().contents()
  expect parse(contents.bytes[..each(mark.size..contents.size - 1)]) == :damaged
}

test "a placeholder can't name a file outside the store" {
  path = "../".repeat(18) + "etc/passwd"
  expect parse(sample().contents().replace(sample().footage.sha256, path)) == :damaged
}

expect parse("") == :other_file
expect parse("notes on the shelve placeholder") == :other_file
