import system { FakeDisk }

expect of_bytes("abc") == Fingerprint {
  sha256: "ba7816bf8f01cfea414140de5dae2223b00361a396177a9cb410ff61f20015ad",
  bytes: 3,
}

test "a file has the fingerprint of its bytes"
    with Fs, Disk, FileInfo, FileControl = FakeDisk.new() {
  contents = List.filled_by(each(0, 1, 8192, 300_000), i => u8(i % 251))
  Fs.files["episode"] = contents
  expect of_file(io.open("episode")) == of_bytes(contents)
}
