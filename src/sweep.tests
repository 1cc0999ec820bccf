import file_details
import io
import system { FileTime }
import tasks
import server/scenarios {
  CommandResult, main_host, read_file, read_file_bytes, remove_file, set_disk_fault, start_command,
  wait, wait_for, write_file,
}
import ./moments { at_each_operation, fail_each_call, kill_at_each_operation }
import ./scenes {
  book, by_hand, contents_of, cut, footage_at, in_days, is_placeholder, mount, move, overfill,
  pass_days, save, save_over, set_free, shelve, stored_path, sweep_all, watch, with_archive,
  with_stored_episode,
}

fn with_idle_news(story: fn()) {
  with_archive(() => {
    save("news/1", cut("a", 10))
    save("news/2", cut("b", 30))
    save("news/3", cut("c", 20))
    pass_days(15)
    story()
  })
}

fn with_idle_episode(story: fn()) {
  with_archive(() => {
    save("news/1", cut("a"))
    pass_days(15)
    overfill(1000)
    story()
  })
}

test "nothing moves until the threshold is passed, and then only enough" with scenarios {
  with_idle_news(() => {
    overfill(0)
    expect shelve("sweep")
      == CommandResult { stdout: "nothing to move: the fast disk isn't over 80% full\n" }

    overfill(30_000)
    expect shelve("sweep --dry-run").stdout
      == "would store news/2 (30.0 kB)\nwould store news/3 (20.0 kB)\nwould free 42.5 kB, with 30.0 kB needed\n"
    expect not is_placeholder("news/2")

    expect shelve("sweep") == CommandResult {
      stdout: "stored news/2 (30.0 kB)\nstored news/3 (20.0 kB)\nfreed 42.5 kB, with 30.0 kB needed\n",
    }

    expect contents_of("news/1") == cut("a", 10)
    expect is_placeholder("news/2") and footage_at("news/2") == cut("b", 30)
  })
}

test "a sweep that can't free enough says what it had to leave" with scenarios {
  with_idle_news(() => {
    save("news/1", cut("d"))
    save("subtitles", "a few words")
    by_hand(() => {
      file_details.make_hard_link("fast/news/2", "fast/second-name")
      io.rename("fast/news/3", "fast/news/.3.partial")
    })

    expect sweep_all() == CommandResult {
      exit_code: 3,
      stdout: "freed 0 B, with 100.0 MB needed\ntoo small: 1 file\nhard-linked: 2 files\nused lately: 1 file\n",
    }
  })
}

test "symbolic links, and disks that are mounted inside the fast folder, are left alone"
    with scenarios {
  with_archive(() => {
    mount("usb")
    save("usb/1", cut("a"))
    write_file("spare/2", cut("b"))
    by_hand(() => {
      file_details.make_symlink("../spare/2", "fast/link")
      file_details.make_symlink("../spare", "fast/linked-folder")
    })

    pass_days(15)
    expect sweep_all()
      == CommandResult { exit_code: 3, stdout: "freed 0 B, with 100.0 MB needed\n" }
  })
}

test "an episode that's dated in the future is idle from its arrival" with scenarios {
  with_archive(() => {
    save("news/1", cut("a"))
    future = FileTime.from_seconds(4_000_000_000)
    by_hand(() => file_details.set_times("fast/news/1", future, future))
    pass_days(13)
    expect sweep_all().stdout.ends_with("used lately: 1 file\n")
    pass_days(1)
    expect sweep_all().stdout.starts_with("stored news/1")
  })
}

test "a dry run changes nothing, even with --every" with scenarios {
  with_stored_episode(() => {
    expect shelve("recall fast/news/1").exit_code == 0
    by_hand(() => io.rename("fast/news/1", "fast/news/2"))  // A sweep would note this.
    pass_days(30)
    overfill()
    before = main_host().edit_disk(disk => disk.files)

    sweeper = start_command("fast slow sweep --dry-run --every 10m")
    wait(15m)
    sweeper.signal(:term)
    expect sweeper.stdout().count("would store news/2") == 2
    expect main_host().edit_disk(disk => disk.files) == before
  })
}

test "an old episode that's watched stays for its idle days" with scenarios {
  with_idle_episode(() => {
    watch("news/1")
    pass_days(13)
    expect sweep_all().stdout.ends_with("used lately: 1 file\n") and not is_placeholder("news/1")
    pass_days(1)
    expect sweep_all().stdout.starts_with("stored news/1")
  })
}

test "an episode that's watched after the sweep chose it stays" with scenarios {
  with_idle_news(() => {
    overfill()
    set_disk_fault(:slow(1s))
    sweeper = start_command("fast slow sweep")
    wait_for(1m, () => is_placeholder("news/2"))
    watch("news/1")
    expect sweeper.wait_for_exit(5m) == 3
    expect sweeper.stdout().contains("left news/1: it's in use\n") and not is_placeholder("news/1")
  })
}

test "an episode that's open for writing stays" with scenarios {
  with_idle_episode(() => by_hand(() => {
    _editor = io.open_to_write("fast/news/1")
    expect shelve("sweep").stdout.starts_with("left news/1: it's in use\n")
    expect contents_of("news/1") == cut("a")
  }))
}

test "an episode stays if the slow disk is full, and the next sweep tries it again" with scenarios {
  with_idle_episode(() => {
    set_free(9000)
    result = shelve("sweep")
    expect result.exit_code == 1
    expect result.stderr == "shelve: can't store news/1: the slow disk has no room for it\n"
    expect contents_of("news/1") == cut("a")
    expect sweep_all().stdout.starts_with("stored news/1")
  })
}

test "a fast disk with no space at all can be swept" with scenarios {
  with_idle_episode(() => {
    // The simulated disks share their space, so this uses footage that's stored already.
    expect sweep_all().stdout.starts_with("stored news/1")
    expect shelve("recall fast/news/1").exit_code == 0
    pass_days(30)
    expect shelve("audit").exit_code == 0

    // After a rename, the sweep also has a ledger to save, and no room for it.
    name = each("news/1", "news/2")
    if name != "news/1" { by_hand(() => io.rename("fast/news/1", "fast/news/2")) }
    set_free(0)
    expect shelve("sweep").stdout.starts_with("stored {name}")
    expect footage_at(name) == cut("a")

    _ = sweep_all()
    expect read_file_bytes("fast/.shelve/reserve") is not none
  })
}

test "whatever fails during a sweep, the footage survives" with scenarios {
  with_idle_episode(() => {
    _ = simulate(() => shelve("sweep"))
    expect footage_at("news/1") == cut("a")

    pass_days(15)
    expect sweep_all().stderr == ""
    expect is_placeholder("news/1") and footage_at("news/1") == cut("a")
    expect read_file("fast/.shelve/work/draft") is none
  })
}

test "an edit at any moment of a sweep is kept" with scenarios {
  with_idle_episode(() => {
    replaces_file = each(false, true)
    (result, edited) = at_each_operation("sweep", pause: 1m, meanwhile: _ => {
      if replaces_file { save_over("news/1") } else { write_file("fast/news/1", cut("e")) }
    })

    expect result.stderr == ""
    expect footage_at("news/1") == cut(if edited is none { "a" } else { "e" })
    expect read_file(stored_path(cut("a"))) is none or read_file(stored_path(cut("a"))) == cut("a")
  })
}

test "two sweeps at once lose nothing" with scenarios {
  with_idle_news(() => {
    overfill()
    results = simulate(only: [], () => tasks.map_index(2, _ => shelve("sweep")))
    expect results.all(result => scenes.has_no_complaint(result))
    expect results.sum(result => result.stdout.count("stored ")) == 3
    expect footage_at("news/1") == cut("a", 10) and footage_at("news/3") == cut("c", 20)
  })
}

test "a sweep that starts at any moment of another doesn't free the same space again"
    with scenarios {
  with_idle_news(() => {
    // The simulated disks share their space, so only footage that's stored already frees any.
    expect sweep_all().stderr == "" and shelve("recall fast").exit_code == 0
    pass_days(30)
    overfill(1000)

    (first, second) = at_each_operation("sweep", _ => shelve("sweep"))
    expect first.exit_code == 0 and (second?.exit_code else 0) == 0
    expect ["news/1", "news/2", "news/3"].filter(path => is_placeholder(path)) == ["news/2"]
  })
}

test "the draft that a killed recall leaves doesn't bring the disk over its threshold"
    with scenarios {
  with_idle_episode(() => {
    overfill(0)
    by_hand(() => io.save("fast/.shelve/work/draft", cut("b")))
    expect shelve("sweep")
      == CommandResult { stdout: "nothing to move: the fast disk isn't over 80% full\n" }
  })
}

test "wherever a run is killed, the next sweep moves no more than it takes" with scenarios {
  with_idle_news(() => {
    // The simulated disks share their space, so only footage that's stored already frees any.
    expect sweep_all().stderr == "" and shelve("recall fast/news/1 fast/news/3").exit_code == 0
    pass_days(30)

    // Moving news/3 is enough, after a recall of news/2 or without one.
    (command, excess) = each(("sweep", 1000), ("recall fast/news/2", -20_000))
    overfill(excess)
    kill_at_each_operation(command)

    is_over = command == "sweep" or not is_placeholder("news/2")
    expect shelve("sweep").exit_code == 0
    expect is_placeholder("news/3") == is_over and not is_placeholder("news/1")
  })
}

test "sweep --every waits for the threshold, and outlasts a missing slow disk" with scenarios {
  with_idle_episode(() => {
    overfill(0)
    sweeper = start_command("fast slow sweep --every 10m")
    wait(15m)
    id = read_file("slow/archive-id") else panic("init wrote it")
    remove_file("slow/archive-id")
    overfill(1000)
    wait(10m)
    expect not is_placeholder("news/1") and sweeper.stderr().contains("is the slow disk mounted?")

    write_file("slow/archive-id", id)
    wait(10m)
    expect is_placeholder("news/1") and sweeper.stdout().contains("stored news/1")
    sweeper.signal(:term)
  })
}

// news/1, news/2 and news/3 are in storage, and their holds begin today. That of news/3 ends first.
// The footage of `idle` is on both disks, as the simulated disks share their space, so storing it
// frees 36 kB.
fn with_holds_begun(story: fn()) {
  with_idle_news(() => {
    save("idle", cut("i", 40))
    pass_days(15)
    expect sweep_all().stdout.count("stored ") == 4 and shelve("recall fast/idle").exit_code == 0
    first = in_days(30)
    book("fast/news --from {first} --forever")
    book("fast/news/3 --from {first} --until {first}")
    book("fast/news/2 --from {first} --until {in_days(31)}")
    book("fast/news/1 --from {in_days(31)} --until {in_days(31)}")
    pass_days(29)
    overfill(-100_000)
    expect shelve("sweep").stdout.starts_with("nothing to move")
    pass_days(1)
    story()
  })
}

fn recalled_lines(paths: [Text]) -> Text {
  paths.map(path => "recalled {path}: it stays for at least 30 days\n").join("")
}

test "a sweep recalls what's held today, soonest last day first, however empty the disk is"
    with scenarios {
  with_holds_begun(() => {
    overfill(-60_000)
    nothing = "nothing to move: the fast disk isn't over 80% full\n"
    expect shelve("sweep --dry-run") == CommandResult {
      stdout: "would recall news/3\nwould recall news/2\nwould recall news/1\n{nothing}",
    }

    expect shelve("sweep")
      == CommandResult { stdout: recalled_lines(["news/3", "news/2", "news/1"]) + nothing }
    expect contents_of("news/2") == cut("b", 30) and shelve("holds").exit_code == 0
  })
}

test "a sweep counts held footage that's in storage, and so does a dry run" with scenarios {
  with_holds_begun(() => {
    overfill(-59_000)
    expect shelve("sweep --dry-run").stdout.ends_with(
      "would recall news/1\nwould store idle (40.0 kB)\nwould free 36.4 kB, with 1.0 kB needed\n"
    )
    expect shelve("sweep") == CommandResult {
      stdout: recalled_lines(["news/3", "news/2", "news/1"])
        + "stored idle (40.0 kB)\nfreed 36.4 kB, with 1.0 kB needed\n",
    }
  })
}

test "a sweep makes room for held footage that has none, and tries that again" with scenarios {
  with_holds_begun(() => {
    save(".shelve/policy.json", `{"high":100,"low":100,"min_bytes":5000}`)
    set_free(45_000)
    expect shelve("sweep") == CommandResult {
      stdout: recalled_lines(["news/3", "news/1"])
        + "stored idle (40.0 kB)\nfreed 36.4 kB, with 15.0 kB needed\n"
        + recalled_lines(["news/2"]),
    }
  })
}

test "a sweep cuts short no grace period or hold to make room, and reports what stays in storage"
    with scenarios {
  with_holds_begun(() => {
    is_held = each(false, true)
    if is_held {
      book("fast/idle --from {in_days(14)} --forever")
    } else {
      expect shelve("release fast/news fast/news/1 fast/news/2 fast/news/3").exit_code == 0
      expect sweep_all().stdout.starts_with("stored idle")
        and shelve("recall fast/idle").exit_code == 0
      book("fast/news --from {in_days(20)} --forever")
      pass_days(20)
    }

    remove_file("fast/.shelve/reserve")
    set_free(9000)
    expect shelve("sweep --dry-run").exit_code == 3
    result = shelve("sweep")
    expect result.exit_code == 1 and not is_placeholder("idle")
    expect result.stdout.ends_with(
      if is_held { "held: 4 files\n" } else { "held: 3 files\nin a grace period: 1 file\n" }
    )
    expect result.stderr.lines().sorted().join("\n")
      == [1, 2, 3]
        .map(n => "shelve: can't recall news/{n}: the fast disk has no room for it")
        .join("\n")
  })
}

test "a sweep reports held footage that can't come back, once, and makes no room for it"
    with scenarios {
  with_holds_begun(() => {
    match each(0..3) {
      0 => remove_file(stored_path(cut("b", 30)))
      1 => save("news/2", "shelve placeholder: this")
      else => by_hand(() => file_details.chmod("fast/news/2", 0))
    }

    overfill(-30_000)
    result = shelve("sweep")
    expect result.exit_code == 1 and result.stderr.contains("news/2")
    expect result.stdout.starts_with(recalled_lines(["news/3", "news/1"]) + "nothing to move")
    expect result.stderr.count("can't recall") <= 1
  })
}

test "whichever call fails, a sweep that leaves held footage in storage doesn't report success"
    with scenarios {
  set_time_limit(120s)
  with_stored_episode(() => {
    book("fast/news/1 --from {in_days(1)} --forever")
    move("news/1", "news/2")
    pass_days(1)
    overfill(-100_000)
    result = fail_each_call("sweep", in_a_row: each(1, 3))
    if is_placeholder("news/2") {
      expect result.exit_code is 1 | 2
    } else {
      expect result.exit_code is 0 | 1
    }
  })
}

test "two sweeps and an editor at once recall each held episode once" with scenarios {
  with_holds_begun(() => {
    results = simulate(only: [], () => {
      tasks.map_index(3, i => shelve(if i == 0 { "recall fast/news" } else { "sweep" }))
    })

    expect results.all(result => result.exit_code == 0 and scenes.has_no_complaint(result))
    expect results.sum(result => result.stdout.count("recalled ")) == 3
  })
}
