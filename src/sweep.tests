import file_details
import io
import sim
import system { FileTime }
import tasks
import server/scenarios {
  CommandResult, main_host, read_file, read_file_bytes, remove_file, set_disk_fault, start_command,
  wait, wait_for, write_file,
}
import ./scenes {
  by_hand, contents_of, cut, footage_at, is_placeholder, overfill, pass_days, save, shelve,
  stored_path, sweep_all, watch, with_archive, with_stored_episode,
}

fn with_idle_episodes(story: fn()) {
  with_archive(() => {
    save("news/1", cut("a", 10))
    save("news/2", cut("b", 30))
    save("news/3", cut("c", 20))
    pass_days(15)
    story()
  })
}

fn with_idle_episode(story: fn()) {
  with_archive(() => {
    save("news/1", cut("a"))
    pass_days(15)
    overfill(1000)
    story()
  })
}

test "nothing moves until the threshold is passed, and then only enough" with scenarios {
  with_idle_episodes(() => {
    overfill(0)
    expect shelve("sweep")
      == CommandResult { stdout: "nothing to move: the fast disk isn't over 80% full\n" }

    overfill(30_000)
    expect shelve("sweep --dry-run").stdout
      == "would store news/2 (30.0 kB)\nwould store news/3 (20.0 kB)\nwould free 42.5 kB, with 30.0 kB needed\n"
    expect not is_placeholder("news/2")

    expect shelve("sweep") == CommandResult {
      stdout: "stored news/2 (30.0 kB)\nstored news/3 (20.0 kB)\nfreed 42.5 kB, with 30.0 kB needed\n",
    }

    expect contents_of("news/1") == cut("a", 10)
    expect is_placeholder("news/2") and footage_at("news/2") == cut("b", 30)
  })
}

test "a sweep that can't free enough says what it had to leave" with scenarios {
  with_idle_episodes(() => {
    save("news/1", cut("d"))
    save("subtitles", "a few words")
    by_hand(() => {
      file_details.make_hard_link("fast/news/2", "fast/second-name")
      io.rename("fast/news/3", "fast/news/.3.partial")
    })

    expect sweep_all() == CommandResult {
      exit_code: 3,
      stdout: "freed 0 B, with 100.0 MB needed\ntoo small: 1 file\nhard-linked: 2 files\nused lately: 1 file\n",
    }
  })
}

test "symbolic links, and disks that are mounted inside the fast folder, are left alone"
    with scenarios {
  with_archive(() => {
    main_host().edit_disk(disk => {
      disk.folders["fast/usb"] = true
      disk.mount("fast/usb")
    })

    save("usb/1", cut("a"))
    write_file("spare/2", cut("b"))
    by_hand(() => {
      file_details.make_symlink("../spare/2", "fast/link")
      file_details.make_symlink("../spare", "fast/linked-folder")
    })

    pass_days(15)
    expect sweep_all()
      == CommandResult { exit_code: 3, stdout: "freed 0 B, with 100.0 MB needed\n" }
  })
}

test "an episode that's dated in the future is idle from its arrival" with scenarios {
  with_archive(() => {
    save("news/1", cut("a"))
    future = FileTime.from_seconds(4_000_000_000)
    by_hand(() => file_details.set_times("fast/news/1", future, future))
    pass_days(13)
    expect sweep_all().stdout.ends_with("used lately: 1 file\n")
    pass_days(1)
    expect sweep_all().stdout.starts_with("stored news/1")
  })
}

test "a dry run changes nothing, even with --every" with scenarios {
  with_stored_episode(() => {
    expect shelve("recall fast/news/1").exit_code == 0
    by_hand(() => io.rename("fast/news/1", "fast/news/2"))  // A sweep would note this.
    pass_days(30)
    overfill()
    before = main_host().edit_disk(disk => disk.files)

    sweeper = start_command("fast slow sweep --dry-run --every 10m")
    wait(15m)
    sweeper.signal(:term)
    expect sweeper.stdout().count("would store news/2") == 2
    expect main_host().edit_disk(disk => disk.files) == before
  })
}

test "an old episode that's watched stays for its idle days" with scenarios {
  with_idle_episode(() => {
    watch("news/1")
    pass_days(13)
    expect sweep_all().stdout.ends_with("used lately: 1 file\n") and not is_placeholder("news/1")
    pass_days(1)
    expect sweep_all().stdout.starts_with("stored news/1")
  })
}

test "an episode that's watched after the sweep chose it stays" with scenarios {
  with_idle_episodes(() => {
    overfill()
    set_disk_fault(:slow(1s))
    sweeper = start_command("fast slow sweep")
    wait_for(1m, () => is_placeholder("news/2"))
    watch("news/1")
    expect sweeper.wait_for_exit(5m) == 3
    expect sweeper.stdout().contains("left news/1: it's in use\n") and not is_placeholder("news/1")
  })
}

test "an episode that's open for writing stays" with scenarios {
  with_idle_episode(() => by_hand(() => {
    _editor = io.open_to_write("fast/news/1")
    expect shelve("sweep").stdout.starts_with("left news/1: it's in use\n")
    expect contents_of("news/1") == cut("a")
  }))
}

test "an episode stays if the slow disk is full, and the next sweep tries it again" with scenarios {
  with_idle_episode(() => {
    main_host().edit_disk(disk => { disk.free_bytes = 9000 })
    result = shelve("sweep")
    expect result.exit_code == 1
    expect result.stderr == "shelve: can't store news/1: the slow disk has no room for it\n"
    expect contents_of("news/1") == cut("a")
    expect sweep_all().stdout.starts_with("stored news/1")
  })
}

test "a fast disk with no space at all can be swept" with scenarios {
  with_idle_episode(() => {
    // The simulated disks share their space, so this uses footage that's stored already.
    expect sweep_all().stdout.starts_with("stored news/1")
    expect shelve("recall fast/news/1").exit_code == 0
    pass_days(30)
    expect shelve("audit").exit_code == 0

    // After a rename, the sweep also has a ledger to save, and no room for it.
    name = each("news/1", "news/2")
    if name != "news/1" { by_hand(() => io.rename("fast/news/1", "fast/news/2")) }
    main_host().edit_disk(disk => { disk.free_bytes = 0 })
    expect shelve("sweep").stdout.starts_with("stored {name}")
    expect footage_at(name) == cut("a")

    _ = sweep_all()
    expect read_file_bytes("fast/.shelve/reserve") is not none
  })
}

test "whatever fails during a sweep, the footage survives" with scenarios {
  with_idle_episode(() => {
    _ = simulate(() => shelve("sweep"))
    expect footage_at("news/1") == cut("a")

    pass_days(15)
    expect sweep_all().stderr == ""
    expect is_placeholder("news/1") and footage_at("news/1") == cut("a")
    expect read_file("fast/.shelve/work/draft") is none
  })
}

test "an edit at any moment of a sweep is kept" with scenarios {
  with_idle_episode(() => {
    last = 230
    operation = each(1..=last)
    replaces_file = each(false, true)
    (result, edited) = sim.pause_at_file_operation(
      operation,
      1m,
      () => shelve("sweep"),
      _ => {
        if replaces_file {
          by_hand(() => io.save("fast/news/1", cut("e")))
        } else {
          write_file("fast/news/1", cut("e"))
        }
      },
    )

    if operation == last { expect edited is none }  // So no operation was left out.
    expect result.stderr == ""
    expect footage_at("news/1") == cut(if edited is none { "a" } else { "e" })
    expect read_file(stored_path(cut("a"))) is none or read_file(stored_path(cut("a"))) == cut("a")
  })
}

test "two sweeps at once lose nothing" with scenarios {
  with_idle_episodes(() => {
    overfill()
    results = simulate(only: [], () => tasks.map_index(2, _ => shelve("sweep")))
    expect results.all(result => scenes.has_no_complaint(result))
    expect results.sum(result => result.stdout.count("stored ")) == 3
    expect footage_at("news/1") == cut("a", 10) and footage_at("news/3") == cut("c", 20)
  })
}

test "a sweep that starts at any moment of another doesn't free the same space again"
    with scenarios {
  with_idle_episodes(() => {
    // The simulated disks share their space, so only footage that's stored already frees any.
    expect sweep_all().stderr == "" and shelve("recall fast").exit_code == 0
    pass_days(30)
    overfill(1000)

    last = 230
    operation = each(1..=last)
    (first, second) =
      sim.pause_at_file_operation(operation, 5s, () => shelve("sweep"), _ => shelve("sweep"))

    if operation == last { expect second is none }  // So no operation was left out.
    expect first.exit_code == 0 and (second?.exit_code else 0) == 0
    expect ["news/1", "news/2", "news/3"].filter(path => is_placeholder(path)) == ["news/2"]
  })
}

test "the draft that a killed recall leaves doesn't bring the disk over its threshold"
    with scenarios {
  with_idle_episode(() => {
    overfill(0)
    by_hand(() => io.save("fast/.shelve/work/draft", cut("b")))
    expect shelve("sweep")
      == CommandResult { stdout: "nothing to move: the fast disk isn't over 80% full\n" }
  })
}

test "wherever a run is killed, the next sweep moves no more than it takes" with scenarios {
  with_idle_episodes(() => {
    // The simulated disks share their space, so only footage that's stored already frees any.
    expect sweep_all().stderr == "" and shelve("recall fast/news/1 fast/news/3").exit_code == 0
    pass_days(30)

    // Moving news/3 is enough, after a recall of news/2 or without one.
    (command, excess) = each(("sweep", 1000), ("recall fast/news/2", -20_000))
    overfill(excess)
    last = 230
    operation = each(1..=last)
    (_, killed) =
      sim.pause_at_file_operation(operation, 5s, () => shelve(command), run => sim.kill(run))
    if operation == last { expect killed is none }  // So no operation was left out.

    is_over = command == "sweep" or not is_placeholder("news/2")
    expect shelve("sweep").exit_code == 0
    expect is_placeholder("news/3") == is_over and not is_placeholder("news/1")
  })
}

test "with --every, it waits for the threshold, and outlasts a missing slow disk" with scenarios {
  with_idle_episode(() => {
    overfill(0)
    sweeper = start_command("fast slow sweep --every 10m")
    wait(15m)
    id = read_file("slow/archive-id") else panic("init wrote it")
    remove_file("slow/archive-id")
    overfill(1000)
    wait(10m)
    expect not is_placeholder("news/1") and sweeper.stderr().contains("is the slow disk mounted?")

    write_file("slow/archive-id", id)
    wait(10m)
    expect is_placeholder("news/1") and sweeper.stdout().contains("stored news/1")
    sweeper.signal(:term)
  })
}
