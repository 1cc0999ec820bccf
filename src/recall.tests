import system { FileTime }
import tasks
import unix { FileControl, FileInfo }
import server/scenarios { CommandResult, main_host, read_file, remove_file, write_file }
import ./moments { at_each_operation }
import ./scenes {
  by_hand, contents_of, cut, first_placeholder, footage_at, is_placeholder, mount, move, overfill,
  pass_days, save, set_free, shelve, stored_path, sweep_all, with_archive, with_stored_episode,
}

fn recalled(path: Str, days: Int) -> CommandResult {
  CommandResult { stdout: "recalled {path}: it stays for at least {days} days\n" }
}

fn refused(reason: Str) -> CommandResult {
  CommandResult { exit_code: 1, stderr: "shelve: can't recall {reason}\n" }
}

fn expect_grace(path: Str, days: Int) {
  pass_days(days - 1)
  expect sweep_all().stdout.contains("in a grace period") and not is_placeholder(path)
  pass_days(1)
  expect sweep_all().stdout.contains("stored {path}") and is_placeholder(path)
}

test "renamed and copied placeholders all recall the footage" with scenarios {
  with_stored_episode(() => {
    by_hand(() => {
      io.rename("fast/news", "fast/समाचार")
      io.copy_file("fast/समाचार/1", "fast/copy")
    })

    expect shelve("recall fast/copy") == recalled("copy", 30)
    expect shelve("recall fast/copy")
      == CommandResult { stdout: "copy is already on the fast disk\n" }
    expect shelve("recall fast") == recalled("समाचार/1", 60)
    expect contents_of("copy") == cut("a") and contents_of("समाचार/1") == cut("a")
  })
}

test "a folder's recall goes on past a bad placeholder, and ignores other files" with scenarios {
  with_stored_episode(() => {
    save("news/0", "shelve placeholder: this")
    save("news/subtitles", "a few words")
    expect shelve("recall fast/news") == CommandResult {
      ..refused("news/0: its placeholder is damaged"),
      stdout: recalled("news/1", 30).stdout,
    }
  })
}

test "a folder's recall fails if part of it can't be read" with scenarios {
  with_stored_episode(() => {
    save("news/locked/2", "may be a placeholder")
    locked: Path = if each(false, true) { "fast/news/locked" } else { "fast/news/locked/2" }
    by_hand(() => file_details.chmod(locked, 0))
    result = shelve("recall fast/news")
    expect result.exit_code == 1 and result.stderr.contains("news/locked")
    expect contents_of("news/1") == cut("a")
  })
}

test "a placeholder isn't recalled onto another disk, or among the program's own files"
    with scenarios {
  with_stored_episode(() => {
    mount("usb")
    by_hand(() => {
      io.copy_file("fast/news/1", "fast/usb/1")
      io.copy_file("fast/news/1", "fast/.shelve/1")
    })

    expect shelve("recall fast/usb/1")
      == refused("usb/1: it's on another disk than the rest of the fast folder")
    expect shelve("recall fast/.shelve/1")
      == refused("fast/.shelve/1: it isn't among the episodes in the fast folder")
  })
}

test "an episode keeps its owner, permissions, attributes and date, there and back" with scenarios {
  with_archive(() => {
    save("news/1", cut("a"))
    date = FileTime.from_seconds(1_500_000_000, 678)
    by_hand(() => {
      file = io.open_to_write("fast/news/1")
      expect FileControl.set_attribute(file.handle, "user.show", "news") == :done
      file_details.set_metadata(file, mode: 0o640, modified: date, user: 1000, group: 50)
    })

    pass_days(15)
    overfill()
    for command in ["sweep", "recall fast/news/1"] {
      expect shelve(command).stderr == "" and is_placeholder("news/1") == (command == "sweep")
      by_hand(() => {
        file = io.open("fast/news/1")
        now = file_details.metadata_of(file)
        expect (now.user, now.group, now.mode, now.modified) == (1000, 50, 0o640, date)
        expect FileInfo.get_attribute(file.handle, "user.show") is :ok(show)
          and show == "news".bytes
      })
    }
  })
}

test "the grace period grows with each recall, through renames and edits" with scenarios {
  with_stored_episode(() => {
    expect shelve("recall fast/news/1") == recalled("news/1", 30)
    by_hand(() => io.rename("fast/news/1", "fast/news/2"))
    expect_grace("news/2", 30)

    expect shelve("recall fast/news/2") == recalled("news/2", 60)
    by_hand(() => io.save("fast/news/2", cut("b")))
    expect_grace("news/2", 60)

    expect shelve("recall fast/news/2") == recalled("news/2", 90)
    expect_grace("news/2", 90)
  })
}

test "an episode that's saved over keeps its history when its folder is renamed" with scenarios {
  with_stored_episode(() => {
    expect shelve("recall fast/news/1") == recalled("news/1", 30)
    saves_first = each(false, true)
    by_hand(() => {
      if saves_first { io.save("fast/news/1", cut("b")) }
      io.rename("fast/news", "fast/season1")
      if not saves_first { io.save("fast/season1/1", cut("b")) }
    })

    expect_grace("season1/1", 30)
    expect shelve("recall fast/season1/1") == recalled("season1/1", 60)
  })
}

test "a renamed folder gives no other file a grace period" with scenarios {
  with_stored_episode(() => {
    expect shelve("recall fast/news/1") == recalled("news/1", 30)
    by_hand(() => io.rename("fast/news", "fast/season1"))

    // This is also what a save and a rename of the file itself look like.
    for arrival in ["season1/2", "season1/extras/1", "season2/1", "1"] { save(arrival, cut("b")) }
    if each(false, true) { remove_file("fast/season1/1") }

    pass_days(14)
    expect sweep_all().stdout.count("stored ") == 4 and not is_placeholder("season1/1")
  })
}

test "a new folder that gets a deleted one's inode gives its files no grace period" with scenarios {
  with_stored_episode(() => {
    expect shelve("recall fast/news/1").exit_code == 0
    inode = main_host().run_function(() => io.stat("fast/news")?.inode)
    by_hand(() => io.remove_tree("fast/news"))
    for number in 0..5 { by_hand(() => io.make_folders("fast/new-{number}")) }
    expect main_host().run_function(() => io.list("fast").any(entry => entry.stat.inode == inode))
    for number in 0..5 { save("new-{number}/1", cut("b")) }

    pass_days(14)
    expect sweep_all().stdout.count("stored ") == 5
  })
}

test "an episode keeps its history when its folder is replaced by a copy" with scenarios {
  with_stored_episode(() => {
    expect shelve("recall fast/news/1") == recalled("news/1", 30)
    save("restored/1", cut("a"))
    by_hand(() => {
      io.remove_tree("fast/news")
      io.rename("fast/restored", "fast/news")
    })

    expect_grace("news/1", 30)
  })
}

test "an episode is recalled in a folder that can't be listed" with scenarios {
  with_stored_episode(() => {
    by_hand(() => file_details.chmod("fast/news", 0o300))
    expect shelve("recall fast/news/1") == recalled("news/1", 30)
  })
}

// It's day 29. s1/old was recalled on day 0, and s1/ep today, each for 30 days.
fn with_two_recalled(story: fn()) {
  with_archive(() => {
    save("s1/old", cut("a"))
    save("s1/ep", cut("b"))
    pass_days(15)
    expect sweep_all().stdout.count("stored ") == 2
    expect shelve("recall fast/s1/old") == recalled("s1/old", 30)
    pass_days(29)
    expect shelve("recall fast/s1/ep") == recalled("s1/ep", 30)
    story()
  })
}

test "a recalled file that's moved over another stays until the later grace period ends"
    with scenarios {
  with_two_recalled(() => {
    move("s1/old", "s1/ep")
    pass_days(2)
    expect sweep_all().stdout.contains("in a grace period: 1 file")
    move("s1/ep", "final")
    expect_grace("final", 28)
    expect shelve("recall fast/final") == recalled("final", 60)
  })
}

test "a file that's recalled under another's name stays until the later grace period ends"
    with scenarios {
  with_stored_episode(() => {
    save("2", cut("b"))
    by_hand(() => io.copy_file("fast/news/1", "fast/copy"))
    pass_days(15)
    expect sweep_all().stdout.starts_with("stored 2")
    expect shelve("recall fast/news/1 fast/copy").stdout.contains("60 days")
    remove_file("fast/copy")

    move("2", "news/1")
    expect shelve("recall fast/news/1") == recalled("news/1", 30)
    expect_grace("news/1", 60)
  })
}

test "a recalled file whose folder replaces another's stays until the later grace period ends"
    with scenarios {
  with_two_recalled(() => {
    by_hand(() => io.make_folders("fast/s2"))
    move("s1/old", "s2/ep")
    expect sweep_all().stderr == ""
    by_hand(() => io.remove_tree("fast/s1"))
    move("s2", "s1")
    expect_grace("s1/ep", 30)
  })
}

test "folders that only swap names keep their own episodes' grace periods" with scenarios {
  with_two_recalled(() => {
    by_hand(() => io.make_folders("fast/s2"))
    move("s1/old", "s2/ep")
    expect sweep_all().stderr == ""
    by_hand(() => { expect io.swap("fast/s1", "fast/s2") })
    if each(false, true) { by_hand(() => io.save("fast/s1/ep", cut("c"))) }

    pass_days(14)
    expect sweep_all().stdout.starts_with("stored s1/ep")
    expect_grace("s2/ep", 16)
  })
}

test "a ledger from before places and holds keeps its histories and grace periods" with scenarios {
  with_two_recalled(() => {
    save(".shelve/recalls.json", first_ledger([("s1/old", "a", 29), ("s1/ep", "b", 0)]))
    match each(0..3) {
      0 => remove_file("fast/s1/old")
      1 => move("s1/old", "s1/ep")
      else => by_hand(() => io.save("fast/s1/ep", cut("c")))
    }

    expect_grace("s1/ep", 30)
    expect shelve("recall fast/s1/ep") == recalled("s1/ep", 60)
  })
}

test "a long history in the first version's ledger goes on growing, with no cap" with scenarios {
  with_stored_episode(() => {
    save("news/1", first_placeholder(cut("a")))
    ledger = first_ledger([("news/1", "a", 2000)])
      .replace(`"recalls":1,"grace_days":30`, `"recalls":40,"grace_days":1200`)
    save(".shelve/recalls.json", ledger)
    save(".shelve/work/draft", "left by a killed run\n")
    expect shelve("recall fast/news/1")
      == CommandResult { stdout: "recalled news/1: it stays for at least 1,230 days\n" }
  })
}

// What the first version saved for files that were recalled once: path, letter and days since.
fn first_ledger(files: [(Text, Text, Int)]) -> Text {
  var histories = List<Text>(), by_inode = List<Text>(), by_path = List<Text>()
  for (path, letter, days) in files {
    id = fingerprint.of_bytes(cut(letter)).sha256
    (inode, now) = main_host().run_function(() => {
      (io.Folder.open_to_read("fast").stat(path)?.inode else panic("it was recalled"), Clock.now())
    })

    origin =
      `{"footage":{"sha256":"$","bytes":10000},"episode":"$","modified":"1"}`.replace("$", id)
    past = `{"recalls":1,"grace_days":30,"recalled_at":"$"}`.replace("$", "{now - 24h * days}")
    histories.push("\"{id}\":{past}")
    by_inode.push("[{inode},{`{"origin":$}`.replace("$", origin)}]")
    by_path.push("\"{path}\":{origin}")
  }

  `{"histories":{$1},"by_inode":[$2],"by_path":{$3}}`
    .replace("$1", histories.join(","))
    .replace("$2", by_inode.join(","))
    .replace("$3", by_path.join(","))
}

test "a recalled episode keeps its history while it can't be read" with scenarios {
  with_stored_episode(() => {
    expect shelve("recall fast/news/1") == recalled("news/1", 30)
    save("news/1", cut("b"))  // Now only the ledger says which episode it is.
    pass_days(30)

    locked: Path = if each(false, true) { "fast/news" } else { "fast/news/1" }
    by_hand(() => file_details.chmod(locked, 0))
    expect sweep_all().exit_code == 1
    by_hand(() => file_details.chmod(locked, 0o755))

    expect sweep_all().stdout.starts_with("stored news/1")
    expect shelve("recall fast/news/1") == recalled("news/1", 60)
  })
}

test "a new episode that gets a deleted one's inode doesn't get its grace period" with scenarios {
  with_stored_episode(() => {
    expect shelve("recall fast/news/1").exit_code == 0
    inode = main_host().run_function(() => io.stat("fast/news/1")?.inode)
    remove_file("fast/news/1")
    expect sweep_all().stderr == ""
    for number in 0..5 { save("new-{number}", cut("b")) }
    expect main_host().run_function(() => io.list("fast").any(entry => entry.stat.inode == inode))

    pass_days(14)
    expect sweep_all().stdout.count("stored ") == 5
  })
}

test "an edit is stored afresh, even if it keeps the size and the time" with scenarios {
  with_stored_episode(() => {
    by_hand(() => io.copy_file("fast/news/1", "fast/older"))
    expect shelve("recall fast/news/1").exit_code == 0
    by_hand(() => {
      was = file_details.metadata("fast/news/1", false) else panic("it was just recalled")
      io.open_to_write("fast/news/1").write_at(0, cut("b"))
      file_details.set_times("fast/news/1", was.modified, was.accessed)
    })

    expect_grace("news/1", 30)
    expect shelve("recall fast").exit_code == 0
    expect contents_of("news/1") == cut("b") and contents_of("older") == cut("a")
  })
}

test "a recall that can't be exact leaves the placeholder" with scenarios {
  with_stored_episode(() => {
    save("broken", "shelve placeholder: this")
    expect shelve("recall fast/broken") == refused("broken: its placeholder is damaged")
    expect shelve("recall spare")
      == refused("spare: it isn't among the episodes in the fast folder")

    set_free(9000)
    expect shelve("recall fast/news/1") == refused("news/1: the fast disk has no room for it")
    set_free(900_000)

    remove_file(stored_path(cut("a")))
    expect shelve("recall fast/news/1") == refused("news/1: its footage isn't on the slow disk")
    write_file(stored_path(cut("a")), cut("b", each(9, 10)))
    expect shelve("recall fast/news/1")
      == refused("news/1: its footage on the slow disk is damaged")
    expect is_placeholder("news/1") and read_file("fast/.shelve/work/draft") is none
  })
}

test "a lost or damaged ledger stops sweeps, and doesn't end grace periods" with scenarios {
  with_stored_episode(() => {
    expect shelve("recall fast/news/1").exit_code == 0
    pass_days(20)
    write_file("fast/.shelve/recalls.json", "")
    expect sweep_all().exit_code == 2
    remove_file("fast/.shelve/recalls.json")
    expect sweep_all().exit_code == 2 and contents_of("news/1") == cut("a")
  })
}

test "whatever fails during a recall, the footage comes back with its grace period" with scenarios {
  with_stored_episode(() => {
    result = simulate(() => shelve("recall fast/news/1"))
    expect footage_at("news/1") == cut("a")
    if result.exit_code != 0 { expect shelve("recall fast/news/1").exit_code == 0 }
    expect contents_of("news/1") == cut("a")

    pass_days(29)
    expect sweep_all().stdout.contains("in a grace period: 1 file")
  })
}

test "a file that's saved over a placeholder during its recall is kept" with scenarios {
  with_stored_episode(() => {
    (_, edited) = at_each_operation(
      "recall fast/news/1",
      pause: 1m,
      meanwhile: _ => write_file("fast/news/1", cut("e")),
    )
    expect contents_of("news/1") == cut(if edited is none { "a" } else { "e" })
  })
}

test "two editors and a sweep at once make one recall, which stays" with scenarios {
  with_stored_episode(() => {
    results = simulate(only: [], () => {
      tasks.map_index(3, i => shelve(if i == 0 { "sweep" } else { "recall fast/news/1" }))
    })

    expect results.all(result => scenes.has_no_complaint(result))
    expect results.count(result => result.stdout == recalled("news/1", 30).stdout) == 1
    expect_grace("news/1", 30)
  })
}

test "identical files in a series each get 30 days, and 60 the next time" with scenarios {
  with_archive(() => {
    paths = List.filled_by(26, number => "s1/e{(number + 1).zero_pad(2)}/titles.mov")
    for path in paths { save(path, cut("t", 5)) }
    for days in [30, 60] {
      expect shelve("store fast/s1").exit_code == 0
      expect shelve("recall fast/s1").stdout
        == paths.map(path => recalled(path, days).stdout).join("")
      pass_days(31)
    }

    expect shelve("audit").stdout == "checked 0 placeholders and 1 stored cut: 0 findings\n"
  })
}

test "a copy of a recalled file counts its own recalls, but copies of an old placeholder share"
    with scenarios {
  with_stored_episode(() => {
    expect shelve("recall fast/news/1") == recalled("news/1", 30)
    by_hand(() => io.copy_file("fast/news/1", "fast/promo"))
    expect shelve("store fast/promo").exit_code == 0
    for path in ["old", "copy-of-old"] { save(path, first_placeholder(cut("a"))) }
    for (path, days) in [("promo", 30), ("old", 30), ("copy-of-old", 60)] {
      expect shelve("recall fast/{path}") == recalled(path, days)
    }
  })
}

test "a held placeholder that's open for writing through a day's sweeps then gets 30 days"
    with scenarios {
  with_stored_episode(() => {
    overfill(-100_000)
    by_hand(() => {
      _editor = io.open_to_write("fast/news/1")
      expect shelve("hold fast/news/1 --forever").exit_code == 1
      for _ in 0..144 {
        expect shelve("sweep").stderr == refused("news/1: it's open for writing").stderr
      }
    })

    expect shelve("sweep").stdout.starts_with(recalled("news/1", 30).stdout)
  })
}

// The simulated disk has no immutable files, but a read-only folder also refuses only the swap.
test "a placeholder that twice couldn't be replaced then gets 30 days" with scenarios {
  with_stored_episode(() => {
    by_hand(() => file_details.chmod("fast/news", 0o555))
    for _ in 0..2 {
      expect shelve("recall fast/news/1").stderr.ends_with("access is denied\n")
    }

    by_hand(() => file_details.chmod("fast/news", 0o755))
    expect shelve("recall fast/news/1") == recalled("news/1", 30)
  })
}

table Hindrance {
  open_for_writing
  read_only_folder
  changed_mode
  full_disk
}

// Returns the placeholder, if that has to be kept open.
fn hinder(hindrance: Hindrance) -> io.File? {
  match hindrance {
    :open_for_writing => return main_host().run_function(() => io.open_to_write("fast/news/1"))
    :read_only_folder => by_hand(() => file_details.chmod("fast/news", 0o555))
    :changed_mode => by_hand(() => file_details.chmod("fast/news/1", 0o600))
    :full_disk => set_free(0)
  }

  none
}

test "whenever a recall is refused, and whatever for, every history stays as it was"
    with scenarios {
  set_time_limit(120s)
  with_stored_episode(() => {
    by_hand(() => io.copy_file("fast/news/1", "fast/copy"))
    expect shelve("recall fast/copy") == recalled("copy", 30)
    scenes.book("fast/news/1 --from 2099-01-01 --forever")
    pass_days(10)
    before = contents_of(".shelve/recalls.json")

    hindrance = each(Hindrance.all)
    (result, hindered) = at_each_operation("recall fast/news/1", _ => [hinder(hindrance)])
    if not is_placeholder("news/1") {
      expect result.stdout == recalled("news/1", 60).stdout
      return
    }

    expect result.exit_code == 1 and contents_of(".shelve/recalls.json") == before
    if hindrance is :open_for_writing { expect result == refused("news/1: it's open for writing") }
  })
}

test "identical files, old placeholders and byte-order marks, in one archive" with scenarios {
  scenes.with_disks(() => {
    expect shelve("init --high 100 --low 100 --min-bytes 5000").exit_code == 0
    titles = ["s1/e1/titles.mov", "s1/e2/titles.mov", "s1/e3/titles.mov"]
    for path in titles { save(path, cut("t", 5)) }
    expect shelve("store fast/s1")
      == CommandResult { stdout: titles.map(path => "stored {path} (5.0 kB)\n").join("") }
    expect shelve("recall fast/s1")
      == CommandResult { stdout: titles.map(path => recalled(path, 30).stdout).join("") }

    save("promo/titles.mov", cut("t", 5))
    expect shelve("store fast/promo/titles.mov")
      == CommandResult { stdout: "stored promo/titles.mov (5.0 kB)\n" }

    write_file(stored_path(cut("o", 5)), cut("o", 5))
    for name in ["a", "copy-of-a"] { save("old/{name}.mxf", first_placeholder(cut("o", 5))) }

    expect shelve("recall fast/promo/titles.mov fast/old/a.mxf fast/old/copy-of-a.mxf")
      == CommandResult {
        stdout: recalled("promo/titles.mov", 30).stdout
          + recalled("old/a.mxf", 30).stdout
          + recalled("old/copy-of-a.mxf", 60).stdout,
      }

    for letter in ["b", "w"] { write_file(stored_path(cut(letter, 5)), cut(letter, 5)) }
    save("air/b.mxf", "\u{feff}" + first_placeholder(cut("b", 5)))
    save("air/w.mxf", "\u{feff}" + first_placeholder(cut("w", 5)).replace("\n", "\r\n"))
    expect shelve("audit --deep")
      == CommandResult { stdout: "checked 2 placeholders and 4 stored cuts: 0 findings\n" }
    expect shelve("hold fast/air/b.mxf --forever")
      == CommandResult { stdout: "held air/b.mxf for good\n" + recalled("air/b.mxf", 30).stdout }

    save("air/d.mxf", "\u{feff}" + first_placeholder(cut("d", 5)).first_bytes(119))
    expect shelve("recall fast/air/d.mxf fast/air/w.mxf") == CommandResult {
      ..refused("air/d.mxf: its placeholder is damaged"),
      stdout: recalled("air/w.mxf", 30).stdout,
    }
  })
}
