import file_details
import io
import server/scenarios { CommandResult, main_host, remove_file }
import ./scenes {
  book, by_hand, contents_of, cut, in_days, move, overfill, pass_days, save, save_over, shelve,
  stays, sweep_all, with_archive,
}

// s1/a is held for good, and is idle.
fn with_held_episode(story: fn()) {
  with_archive(() => {
    save("s1/a", cut("a"))
    book("fast/s1/a --forever")
    pass_days(15)
    story()
  })
}

fn stays_when_idle(path: Str) -> Bool {
  pass_days(15)
  stays(path)
}

test "a sweep that can't free enough counts what's held under no other reason" with scenarios {
  with_held_episode(() => {
    for path in ["s2/new", "s3/new", "soon"] { save(path, cut("b")) }
    for path in ["s2/subtitles", "s3/subtitles"] { save(path, "a few words") }
    book("fast/s2 --forever")
    book("fast/soon --from {in_days(14)} --forever")
    book("fast/s3 --from {in_days(15)} --forever")
    expect sweep_all() == CommandResult {
      exit_code: 3,
      stdout: "freed 0 B, with 100.0 MB needed\nheld: 4 files\ntoo small: 1 file\nused lately: 1 file\n",
    }

    expect shelve("sweep --dry-run").stdout.starts_with("would free 0 B")
  })
}

test "a hold follows its file as it's renamed and saved over by turns" with scenarios {
  with_held_episode(() => {
    for (from, to) in [("s1/a", "s1/b"), ("s1/b", "c"), ("c", "s1/d")] {
      move(from, to)
      expect stays_when_idle(to)
      save_over(to)
      expect stays_when_idle(to)
    }
  })
}

test "a hold follows a file that's saved over in a folder that has moved" with scenarios {
  with_held_episode(() => {
    move("s1", "season1")
    save_over("season1/a")
    save("season1/b", cut("b"))
    expect stays_when_idle("season1/a") and not stays("season1/b")
  })
}

test "a held name still counts after its file has left it, but a copy isn't held" with scenarios {
  with_held_episode(() => {
    move("s1", "season1")
    if each(false, true) { expect stays("season1/a") }
    save("s1/a", cut("b"))
    by_hand(() => io.copy_file("fast/season1/a", "fast/season1/copy"))
    expect stays_when_idle("season1/a") and stays("s1/a") and not stays("season1/copy")
  })
}

test "a folder's hold follows it as it's moved and replaced by turns" with scenarios {
  with_archive(() => {
    save("all/idents/a", cut("a"))
    save("all/idents/leaves", cut("b"))
    book("fast/all/idents --forever")
    move("all/idents/leaves", "left")
    move("all/idents", "all/logos")
    expect stays_when_idle("all/logos/a") and not stays("left")

    move("all", "everything")
    save("restored/a", cut("a"))
    by_hand(() => io.remove_tree("fast/everything/logos"))
    move("restored", "everything/logos")
    expect stays_when_idle("everything/logos/a")

    move("everything/logos", "logos")
    expect stays_when_idle("logos/a")
  })
}

test "a new file that gets a held one's inode isn't held" with scenarios {
  with_held_episode(() => {
    inode = main_host().run_function(() => io.stat("fast/s1/a")?.inode)
    remove_file("fast/s1/a")
    for number in 0..5 { save("new-{number}", cut("b")) }
    expect main_host().run_function(() => io.list("fast").any(entry => entry.stat.inode == inode))
    pass_days(14)
    expect sweep_all().stdout.count("stored ") == 5
  })
}

test "files that swap names both stay, but if only their folders do, each keeps its own hold"
    with scenarios {
  with_held_episode(() => {
    save("s2/a", cut("b"))
    book("fast/s2/a --until {in_days(1)}")
    swaps_folders = each(false, true)
    by_hand(() => {
      expect if swaps_folders {
        io.swap("fast/s1", "fast/s2")
      } else {
        io.swap("fast/s1/a", "fast/s2/a")
      }
    })

    expect stays("s1/a")
    expect stays_when_idle("s2/a") and stays("s1/a") != swaps_folders
  })
}

test "a new hold doesn't take the place of one that came with a path" with scenarios {
  with_held_episode(() => {
    move("s1", "aside")
    save("s1/a", cut("a"))
    book("fast/s1/a --until {in_days(1)}")
    expect stays("s1/a") and stays_when_idle("s1/a")
  })
}

test "a hold outlasts a time when its file can't be read" with scenarios {
  with_held_episode(() => {
    move("s1/a", "s1/b")
    locked: Path = if each(false, true) { "fast/s1" } else { "fast/s1/b" }
    by_hand(() => file_details.chmod(locked, 0))
    expect sweep_all().exit_code == 1
    by_hand(() => file_details.chmod(locked, 0o755))
    expect stays_when_idle("s1/b")
  })
}

// s1/a is in storage, and is held from 100 days ahead.
fn with_booked_placeholder(story: fn(), is_held_first: Bool = true) {
  with_archive(() => {
    save("s1/a", cut("a"))
    pass_days(15)
    if not is_held_first { expect not stays("s1/a") }
    book("fast/s1/a --from {in_days(100)} --forever")
    if is_held_first { expect not stays("s1/a") }
    story()
  })
}

test "a hold lasts through storing and recall, with a rename after each, and no copy gets it"
    with scenarios {
  with_booked_placeholder(is_held_first: each(false, true), story: () => {
    move("s1/a", "s1/b")
    by_hand(() => io.copy_file("fast/s1/b", "fast/copy"))
    expect shelve("recall fast").exit_code == 0
    move("s1/b", "c")
    pass_days(100)
    expect stays("c") and not stays("copy")
  })
}

test "a hold stays with its episode whatever fails during a sweep or a recall" with scenarios {
  with_booked_placeholder(() => {
    command = each("recall fast/s1/b", "sweep")
    if command == "sweep" { expect shelve("recall fast").exit_code == 0 }
    pass_days(30)
    move("s1/a", "s1/b")
    overfill()
    _ = simulate(() => shelve(command))

    move("s1/b", "c")
    expect shelve("recall fast/c").exit_code == 0
    pass_days(100)
    expect stays("c")
  })
}

test "a recall goes on if the holds are damaged or lost" with scenarios {
  with_booked_placeholder(() => {
    if each(false, true) {
      save(".shelve/holds.json", "")
    } else {
      remove_file("fast/.shelve/holds.json")
    }

    before = contents_of(".shelve/holds.json")
    result = shelve("recall fast/s1/a")
    expect result.exit_code == 0 and result.stderr.starts_with("shelve: warning: a hold may lose")
    expect contents_of("s1/a") == cut("a") and contents_of(".shelve/holds.json") == before
  })
}

test "a recall fails if holds that may be sound can't be read, since one could lose its file"
    with scenarios {
  with_booked_placeholder(() => {
    move("s1/a", "s1/b")
    by_hand(() => file_details.chmod("fast/.shelve/holds.json", 0))
    expect shelve("recall fast/s1/b").exit_code == 1
    by_hand(() => file_details.chmod("fast/.shelve/holds.json", 0o644))

    expect shelve("recall fast/s1/b").stdout.ends_with("30 days\n")
    pass_days(100)
    expect stays("s1/b")
  })
}
