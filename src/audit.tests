import file_details
import server/scenarios { CommandResult, remove_file, write_file }
import ./moments { at_each_operation, fail_each_call }
import ./scenes {
  by_hand, contents_of, cut, pass_days, printed, save, shelve, stored_at, stored_path, sweep_all,
  with_stored_episode,
}

test "a placeholder counts wherever it's moved, and so does a recalled file until it's edited"
    with scenarios {
  with_stored_episode(() => {
    by_hand(() => io.rename("fast/news", "fast/.trash"))
    expect shelve("audit --deep")
      == CommandResult { stdout: "checked 1 placeholder and 1 stored cut: 0 findings\n" }

    expect shelve("recall fast").exit_code == 0
    by_hand(() => io.rename("fast/.trash/1", "fast/2"))
    expect shelve("audit").exit_code == 0

    save("2", cut("b"))
    expect shelve("audit") == printed(1, [
      "unreferenced: {stored_at(cut("a"))} (10.0 kB), stored from news/1",
      "checked 0 placeholders and 1 stored cut: 1 finding",
    ])
  })
}

test "every placeholder for missing footage is reported, whatever its name" with scenarios {
  with_stored_episode(() => {
    by_hand(() => io.copy_file("fast/news/1", "fast/a\nb"))
    remove_file(stored_path(cut("a")))
    expect shelve("audit") == printed(1, [
      "leads nowhere: a\u{fffd}b, as {stored_at(cut("a"))} is missing",
      "leads nowhere: news/1, as {stored_at(cut("a"))} is missing",
      "checked 2 placeholders and 0 stored cuts: 2 findings",
    ])
  })
}

test "footage of the wrong size is always found, and other damage by a deep audit" with scenarios {
  with_stored_episode(() => {
    damaged = printed(1, [
      "leads nowhere: news/1, as {stored_at(cut("a"))} is damaged",
      "checked 1 placeholder and 1 stored cut: 1 finding",
    ])

    write_file(stored_path(cut("a")), cut("a", 9))
    expect shelve("audit") == damaged and shelve("audit --deep") == damaged
    write_file(stored_path(cut("a")), cut("b", 10))
    expect shelve("audit").exit_code == 0 and shelve("audit --deep") == damaged
  })
}

test "a recalled file stops referring to its cut if only its size has changed" with scenarios {
  with_stored_episode(() => {
    expect shelve("recall fast/news/1").exit_code == 0
    by_hand(() => {
      was = file_details.metadata("fast/news/1", false) else panic("it was just recalled")
      io.open_to_write("fast/news/1").resize(9000)
      file_details.set_times("fast/news/1", was.modified, was.accessed)
    })

    expect shelve("audit").stdout.starts_with("unreferenced: {stored_at(cut("a"))}")
  })
}

test "an unfinished copy isn't footage, but a stray file is" with scenarios {
  with_stored_episode(() => {
    write_file("slow/footage/incoming", cut("b", 3))
    write_file("slow/footage/ab/.partial-tree-of-label", "a save that was killed")
    write_file("slow/footage/stray", cut("c"))
    expect shelve("audit") == printed(1, [
      "unreferenced: footage/stray (10.0 kB), stored from an unknown path",
      "checked 1 placeholder and 2 stored cuts: 1 finding",
    ])
  })
}

test "a placeholder among the program's own files doesn't hide unreferenced footage"
    with scenarios {
  with_stored_episode(() => {
    by_hand(() => io.rename("fast/news/1", "fast/.shelve/1"))
    expect shelve("audit").stdout.starts_with("unreferenced: {stored_at(cut("a"))}")
  })
}

test "damaged placeholders and rescued edits are reported" with scenarios {
  with_stored_episode(() => {
    save("news/1", "shelve placeholder: this")
    save(".shelve/rescued/1", cut("e"))
    expect shelve("audit") == printed(1, [
      "damaged placeholder: news/1",
      "unreferenced: {stored_at(cut("a"))} (10.0 kB), stored from news/1",
      "rescued edit: .shelve/rescued/1",
      "checked 1 placeholder and 1 stored cut: 3 findings",
    ])
  })
}

test "a placeholder that a program has added to is damaged, and isn't taken for footage"
    with scenarios {
  with_stored_episode(() => {
    by_hand(() => io.open_to_write("fast/news/1").write_at(4200, "a player's index"))
    expect shelve("audit").stdout.starts_with("damaged placeholder: news/1\n")
    expect shelve(each("recall fast/news/1", "recall fast/news")) == CommandResult {
      exit_code: 1,
      stderr: "shelve: can't recall news/1: its placeholder is damaged\n",
    }
  })
}

test "a placeholder that's cut short or padded gives its footage back, or else it's reported"
    with scenarios {
  with_stored_episode(() => {
    size = each(18, 80, 250, 1000, 4096, 4097, 4999, 5000, 20_000)
    padding = each(" ", "x").repeat(size)
    intact = contents_of("news/1") else panic("it was just stored")
    save("news/1", (intact + padding).first_bytes(size))

    is_listed = shelve("audit").stdout.contains("damaged placeholder: news/1")
    is_recalled = shelve("recall fast/news/1").exit_code == 0
    expect is_recalled == (contents_of("news/1") == cut("a"))

    // An audit reads no file that's large enough to move.
    if size < 5000 { expect is_listed != is_recalled }
  })
}

test "a private file that's too large to be a placeholder is no problem" with scenarios {
  with_stored_episode(() => {
    save("script", "x".repeat(4097))
    by_hand(() => file_details.chmod("fast/script", 0))
    expect shelve(each("audit", "recall fast")).exit_code == 0
  })
}

test "footage isn't called unreferenced when its placeholder can't be read" with scenarios {
  with_stored_episode(() => {
    locked: Path = if each(false, true) { "fast/news" } else { "fast/news/1" }
    by_hand(() => file_details.chmod(locked, 0))
    result = shelve("audit")
    expect result.exit_code == 1 and not result.stdout.contains("unreferenced")
    expect result.stderr.contains("unreferenced footage isn't listed")
  })
}

test "footage isn't called unreferenced when its placeholder is moved during the audit"
    with scenarios {
  with_stored_episode(() => {
    (result, _) = at_each_operation(
      "audit",
      pause: 1m,
      meanwhile: _ => by_hand(() => io.rename("fast/news/1", "fast/1")),
    )
    expect result.exit_code == 0
  })
}

test "footage isn't called unreferenced when its placeholder is locked away during the audit"
    with scenarios {
  with_stored_episode(() => {
    (result, _) = at_each_operation("audit", pause: 1m, meanwhile: _ => by_hand(() => {
      io.make_folders("fast/locked")
      io.rename("fast/news/1", "fast/locked/1")
      file_details.chmod("fast/locked", 0)
    }))

    expect not result.stdout.contains("unreferenced")
  })
}

test "whichever file call fails, an audit neither invents a finding nor passes over one"
    with scenarios {
  with_stored_episode(() => {
    is_missing = each(false, true)
    if is_missing { remove_file(stored_path(cut("a"))) }
    result = fail_each_call("audit")
    expect not result.stdout.contains("unreferenced")
    if is_missing {
      expect result.exit_code != 0
    } else {
      expect not result.stdout.contains("nowhere")
    }
  })
}

test "stored footage that can't be read is reported, and a deep audit goes on" with scenarios {
  with_stored_episode(() => {
    by_hand(() => {
      slow = io.Folder.open_to_edit("slow")
      file_details.set_metadata(slow, stored_at(cut("a")), mode: 0)
    })

    expect shelve("audit --deep") == CommandResult {
      ..printed(1, [
        "leads nowhere: news/1, as {stored_at(cut("a"))} is unreadable",
        "checked 1 placeholder and 1 stored cut: 1 finding",
      ]),
      stderr: "shelve: \"slow/{stored_at(cut("a"))}\": access is denied\n",
    }
  })
}

test "whichever stored file can't be read, an audit still lists all that's wrong" with scenarios {
  with_stored_episode(() => {
    for letter in ["b", "c"] { save(letter, cut(letter)) }
    pass_days(15)
    expect sweep_all().stderr == ""
    remove_file(stored_path(cut("b")))
    remove_file("fast/c")

    locked = stored_at(cut(each("a", "c"))) + each("", ".name")
    by_hand(() => file_details.set_metadata(io.Folder.open_to_edit("slow"), locked, mode: 0))
    result = shelve(each("audit", "audit --deep"))
    expect result.exit_code == 1 and result.stdout.contains("leads nowhere: b,")
    expect result.stdout.contains("unreferenced: {stored_at(cut("c"))}")
  })
}

test "a placeholder that was saved with a byte-order mark isn't taken for footage" with scenarios {
  with_stored_episode(() => {
    intact = contents_of("news/1") else panic("it was just stored")
    save("news/1", "\u{feff}" + intact.replace("\n", each("\n", "\r\n")))
    save("cut-short", "\u{feff}" + intact.first_bytes(110))
    scenes.book("fast/news/1 --from 2099-01-01 --forever")
    expect shelve("holds").stdout.ends_with(": 1 in storage\n")
    expect shelve("audit --deep") == printed(1, [
      "damaged placeholder: cut-short",
      "checked 2 placeholders and 1 stored cut: 1 finding",
    ])

    expect shelve("recall fast/cut-short fast/news/1") == CommandResult {
      exit_code: 1,
      stdout: "recalled news/1: it stays for at least 30 days\n",
      stderr: "shelve: can't recall cut-short: its placeholder is damaged\n",
    }

    expect contents_of("news/1") == cut("a")
  })
}
