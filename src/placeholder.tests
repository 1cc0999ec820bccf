fn sample() -> Placeholder {
  footage = fingerprint.of_bytes("abc")
  Placeholder { footage, episode: footage.sha256, modified: FileTime.from_seconds(1, 2) }
}

test "a placeholder is small, and reads back" (footage: List<u8>, bytes: Size, nanos: Int) {
  written = Placeholder {
    footage: Fingerprint { ..fingerprint.of_bytes(footage), bytes },
    episode: sample().episode,
    modified: FileTime.from_nanos(nanos),
  }

  expect written.contents().size < 512
  expect parse(written.contents()) == :intact(written)
}

test "a placeholder holds any date that a disk can" {
  seconds = each(Int.min_value(), -1, Int.max_value())
  written = Placeholder {
    ..sample(),
    modified: FileTime.from_seconds(seconds, each(0, 999_999_999)),
  }

  expect parse(written.contents()) == :intact(written)
}

// Placeholders last for years, in backups too, so every later version has to read this.
test "a placeholder from the first version still reads" {
  digest = "ba7816bf8f01cfea414140de5dae2223b00361a396177a9cb410ff61f20015ad"
  contents = """
    shelve placeholder: this episode is in storage. Recall it, and don't edit this file.
    \{"footage":\{"sha256":"{digest}","bytes":3},"episode":"{digest}","modified":"1000000002"}

    """
  expect parse(contents) == :intact(sample())
}

test "a placeholder survives a copy that changes its line endings" {
  expect parse(sample().contents().replace("\n", "\r\n")) == :intact(sample())
}

test "a placeholder that was cut short is damaged" {
  contents = sample().contents()
  expect parse(contents.bytes[..each(first_words.size..contents.size - 1)]) == :damaged
}

test "a placeholder can't name a file outside the stored footage" {
  path = "../".repeat(18) + "etc/passwd"
  expect parse(sample().contents().replace(sample().footage.sha256, path)) == :damaged
}

expect parse(concat([sample().contents(), [0xff]])) == :damaged
expect parse("") == :other_file
expect parse("notes on the shelve placeholder") == :other_file

// How a text editor may save a file. The second mark is from one that didn't notice the first.
table Encoding {
  utf8
  utf8_twice
  utf16_little
  utf16_big
}

fn with_mark(text: Str, encoding: Encoding) -> List<u8> {
  marked = "\u{feff}{text}"
  match encoding {
    :utf8 => copy marked.bytes
    :utf8_twice => concat(["\u{feff}", marked])
    :utf16_little => marked.to_utf16().flat_map(unit => copy unit.le_bytes()[..])
    :utf16_big => marked.to_utf16().flat_map(unit => copy unit.be_bytes()[..])
  }
}

test "a byte-order mark makes no difference, whatever else was done to a placeholder" (
  encoding: Encoding,
  has_windows_ends: Bool,
  keeps: u8?,
  added: Text,
) {
  whole = sample().contents().replace("\n", if has_windows_ends { "\r\n" } else { "\n" })
  text = whole.first_bytes(keeps else whole.size) + added
  expect parse(with_mark(text, encoding)) == parse(text)
}
