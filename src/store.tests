import file_details
import io
import sim
import system { FileTime }
import tasks
import server/scenarios {
  CommandResult, main_host, power_loss, read_file, read_file_bytes, remove_file, start_command,
  wait_for, write_file,
}
import ./moments { at_each_operation }
import ./scenes {
  book, by_hand, contents_of, cut, first_placeholder, footage_at, has_no_complaint, in_days,
  is_placeholder, mount, move, overfill, pass_days, pass_until_midnight, save, save_over, set_free,
  shelve, stored_path, sweep_all, watch, with_archive, with_disks,
}

// Both have just arrived, and the disk is nearly empty.
fn with_series(story: fn(), dd_takes: Duration = 0s) {
  with_archive(dd_takes: dd_takes, story: () => {
    save("s1/a", cut("a"))
    save("s1/b", cut("b", 20))
    story()
  })
}

const stored_a = "stored s1/a (10.0 kB)\n"
const stored_b = "stored s1/b (20.0 kB)\n"

// The simulated disk keeps a removed file for a while, under a name that no real file can have.
fn all_files() -> Map<Text, List<u8>> {
  var files = main_host().edit_disk(disk => disk.files)
  files.retain((path, _) => not path.has(0))
  files
}

// Runs `store` after a dry run, which has to foresee all that it prints, and change nothing.
fn store_as_foreseen(paths: Str) -> CommandResult {
  before = all_files()
  foreseen = shelve("store {paths} --dry-run")
  expect all_files() == before

  result = shelve("store {paths}")
  expect foreseen
    == CommandResult { ..result, stdout: result.stdout.replace("stored ", "would store ") }
  result
}

// Storing s1/a fails for this reason, and s1/b goes ahead.
fn expect_refused(reason: Str, is_foreseen: Bool = true) {
  before = contents_of("s1/a")
  paths = each("fast/s1/a fast/s1/b", "fast/s1")
  result = if is_foreseen { store_as_foreseen(paths) } else { shelve("store {paths}") }
  expect result.exit_code == 1 and result.stdout == stored_b and contents_of("s1/a") == before
  expect result.stderr.lines().size == 1 and result.stderr.ends_with("s1/a: {reason}\n")
}

test "named episodes are stored in the order given, however full the disk is and whatever their dates"
    with scenarios {
  with_series(() => {
    if each(false, true) { overfill() }
    watch("s1/a")
    future = FileTime.from_seconds(4_000_000_000)
    by_hand(() => file_details.set_times("fast/s1/b", future, future))
    expect store_as_foreseen("fast/s1/b fast/s1/a fast/s1/b")
      == CommandResult { stdout: stored_b + stored_a + "s1/b is already in storage\n" }

    expect is_placeholder("s1/a") and is_placeholder("s1/b")
    expect shelve("recall fast/s1").exit_code == 0 and contents_of("s1/b") == cut("b", 20)
  })
}

test "store leaves the same placeholder as a sweep does" with scenarios {
  with_series(() => {
    expect shelve("store fast/s1/a").exit_code == 0
    first = contents_of("s1/a")
    expect shelve("recall fast/s1/a").exit_code == 0
    pass_days(30)
    expect sweep_all().stdout.contains(stored_a) and contents_of("s1/a") == first
  })
}

test "store says that a hidden or damaged placeholder is already in storage" with scenarios {
  with_series(() => {
    expect shelve("store fast/s1/a").exit_code == 0
    move("s1/a", "s1/.hidden")
    save("damaged", "shelve placeholder: this")
    expect shelve("store fast/s1/.hidden fast/damaged") == CommandResult {
      stdout: "s1/.hidden is already in storage\ndamaged is already in storage\n",
    }
  })
}

test "a file that's too small, hidden or on another disk is not an episode" with scenarios {
  with_series(() => {
    mount("usb")
    (path, bytes, reason) = each(
      ("s1/promo", 4999, "too small"),
      ("s1/empty", 0, "too small"),
      (".c", 5000, "hidden"),
      ("s1/.incoming/c", 5000, "hidden"),
      ("usb/c", 5000, "on another disk"),
    )

    save(path, "c".repeat(bytes))
    expect store_as_foreseen("fast/{path} fast/s1/a") == CommandResult {
      exit_code: 1,
      stdout: stored_a,
      stderr: "shelve: can't store fast/{path}: not an episode: it's {reason}\n",
    }

    expect not is_placeholder(path)
  })
}

test "store goes on past a path that's missing, or not among the episodes" with scenarios {
  with_series(() => {
    write_file("spare/c", cut("c"))
    by_hand(() => file_details.make_symlink("../spare/c", "fast/link"))
    path = each("fast/s9", "spare/c", "fast/link", "fast/../spare/c", "fast/.shelve/reserve")
    result = shelve("store {path} fast/s1/a")
    expect result.exit_code == 1 and result.stdout == stored_a
    expect result.stderr.starts_with("shelve: can't store {path}: ")
    expect read_file("spare/c") == cut("c")
  })
}

test "store reports an episode that's open for writing or hard-linked" with scenarios {
  with_series(() => by_hand(() => if each(false, true) {
    _editor = io.open_to_write("fast/s1/a")
    expect_refused("it's open for writing")
  } else {
    file_details.make_hard_link("fast/s1/a", "fast/second-name")
    expect_refused("it's hard-linked")
  }))
}

test "store reports an episode in its grace period, and after that stores its new cut"
    with scenarios {
  with_series(() => {
    expect shelve("store fast/s1/a").exit_code == 0 and shelve("recall fast/s1/a").exit_code == 0
    pass_days(29)
    save_over("s1/a")
    expect_refused("it's in a grace period")

    pass_days(1)
    expect shelve("store fast/s1/a") == CommandResult { stdout: stored_a }
    expect footage_at("s1/a") == cut("e") and read_file(stored_path(cut("a"))) == cut("a")
    expect shelve("recall fast/s1/a").stdout.ends_with("60 days\n")
  })
}

test "store reports an episode that's held today" with scenarios {
  with_series(() => {
    book("fast/s1/a --until {in_days(0)}")
    expect_refused("it's held")
    pass_days(1)
    expect shelve("store fast/s1/a") == CommandResult { stdout: stored_a }
  })
}

test "store reports an episode whose hold begins during the copy" with scenarios {
  with_series(dd_takes: 2s, story: () => {
    book("fast/s1/a --from {in_days(1)} --forever")
    pass_until_midnight(less: 1s)
    expect_refused("it's held", is_foreseen: false)
    expect read_file(stored_path(cut("a"))) is not none
  })
}

test "a hold that begins tomorrow goes with the placeholder, and a sweep then recalls it"
    with scenarios {
  with_series(() => {
    book("fast/s1/a --from {in_days(1)} --forever")
    expect shelve("store fast/s1/a") == CommandResult { stdout: stored_a }
    move("s1/a", "z")
    pass_days(1)
    expect shelve("sweep").exit_code == 0 and contents_of("z") == cut("a")
  })
}

test "nothing is stored without the recall history or the holds" with scenarios {
  with_series(() => {
    book("fast/s1/b --forever")
    state = each(".shelve/recalls.json", ".shelve/holds.json")
    if each(false, true) { save(state, "") } else { remove_file("fast/{state}") }
    result = shelve("store fast/s1/a")
    expect result.exit_code == 1 and result.stderr.contains(state) and not is_placeholder("s1/a")
  })
}

test "store works on a fast disk with no space at all, and refills the reserve" with scenarios {
  with_archive(() => {
    // The simulated disks share their space, so this uses footage that's stored already.
    save("large", cut("a", 300))
    expect shelve("store fast/large").exit_code == 0 and shelve("recall fast").exit_code == 0
    pass_days(30)
    set_free(0)
    expect shelve("store fast/large") == CommandResult { stdout: "stored large (300.0 kB)\n" }
    expect read_file_bytes("fast/.shelve/reserve") is not none
  })
}

test "a folder's episodes go by path, at any depth, and nothing beside it moves" with scenarios {
  with_archive(() => {
    inside = ["s1/a-b", "s1/a.mxf", "s1/a/z", "s1/b"]
    beside = ["s1.mxf", "s10/a", "other/s1/a"]
    for path in inside.reversed() + beside { save(path, cut("a", 5)) }
    expect shelve("store {each("fast/s1", "fast/s1/", "fast/s10/../s1")}")
      == CommandResult { stdout: inside.map(path => "stored {path} (5.0 kB)\n").join("") }
    expect inside.all(path => is_placeholder(path)) and not beside.any(path => is_placeholder(path))

    expect shelve("store fast").stdout.count("stored ") == 3
    expect shelve("store fast") == CommandResult {}
  })
}

test "below a folder, store silently passes over whatever isn't an episode" with scenarios {
  with_series(() => {
    expect shelve("store fast/s1/a").exit_code == 0
    mount("s1/usb")
    others = ["s1/.c", "s1/.incoming/c", "s1/usb/c", "s2/c"]
    for path in others { save(path, cut("c")) }
    save("s1/promo", cut("p", 4))
    by_hand(() => {
      file_details.make_symlink("../s2/c", "fast/s1/link")
      file_details.make_symlink("../s2", "fast/s1/linked-folder")
      if each(false, true) {
        for folder in [".incoming", "usb"] { file_details.chmod("fast/s1/{folder}", 0) }
      }
    })

    expect shelve("store fast/s1") == CommandResult { stdout: stored_b }
    expect others.all(path => contents_of(path) == cut("c")) and not is_placeholder("s1/promo")
  })
}

test "store refuses a named folder that's hidden or on another disk" with scenarios {
  with_archive(() => {
    mount("usb")
    folder = each("usb", ".incoming")
    save("{folder}/c", cut("c"))
    result = shelve("store fast/{folder}")
    expect result.exit_code == 1 and result.stderr.contains("not an episode")
    expect not is_placeholder("{folder}/c")
  })
}

test "store follows a link that's named, as recall does" with scenarios {
  with_series(() => {
    by_hand(() => file_details.make_symlink("s1", "fast/latest"))
    expect shelve("store fast/latest") == CommandResult { stdout: stored_a + stored_b }
  })
}

test "store reports what has to stay in a folder, and stores the rest" with scenarios {
  with_series(() => {
    save("s1/0/c", cut("c"))
    match each(0..4) {
      0 => book("fast/s1/0 --forever")
      1 => expect shelve("store fast/s1/0").exit_code == 0 and shelve("recall fast").exit_code == 0
      2 => by_hand(() => file_details.chmod("fast/s1/0/c", 0))
      else => by_hand(() => file_details.chmod("fast/s1/0", 0))
    }

    result = store_as_foreseen("fast/s1")
    expect result.exit_code == 1 and result.stdout == stored_a + stored_b
    expect result.stderr.lines().size == 1 and result.stderr.contains("s1/0")
    expect contents_of("s1/0/c") == cut("c")
  })
}

test "a dry run of store lists an episode once, however the paths overlap" with scenarios {
  with_series(() => {
    remove_file("fast/.shelve/reserve")  // Only a real run refills it.
    expect store_as_foreseen("fast/s1/b fast/s1 fast fast/s1/a")
      == CommandResult { stdout: stored_b + stored_a + "s1/a is already in storage\n" }
  })
}

test "a dry run of store foresees when the slow disk will fill, and what needs no room there"
    with scenarios {
  with_series(() => {
    save("s1/c", cut("c", 30))
    expect shelve("store fast/s1/c").exit_code == 0 and shelve("recall fast").exit_code == 0
    pass_days(30)
    set_free(25_000)
    expect shelve("store fast/s1 --dry-run") == CommandResult {
      exit_code: 1,
      stdout: "would store s1/a (10.0 kB)\nwould store s1/c (30.0 kB)\n",
      stderr: "shelve: can't store s1/b: the slow disk has no room for it\n",
    }
  })
}

test "a series is stored by file and by folder, past bad paths, and then audits and recalls"
    with scenarios {
  with_disks(() => {
    expect shelve("init --high 100 --low 100 --min-bytes 9000").exit_code == 0
    names = ["s1/a", "s1/b", "s1/extras/c", "s10/d", "s10/e", "s10/f"]
    for at, name in names {
      save("{name}.mxf", name.last_bytes(1).repeat(9000 + 100 * at))
    }

    save("s1/promo.mxf", "p".repeat(8999))
    save("s1/.incoming/g.mxf", cut("g", 9))

    expect shelve("store fast/s1 --dry-run") == CommandResult {
      stdout: "would store s1/a.mxf (9.0 kB)\nwould store s1/b.mxf (9.1 kB)\nwould store s1/extras/c.mxf (9.2 kB)\n",
    }

    expect shelve("store fast/s1/b.mxf") == CommandResult { stdout: "stored s1/b.mxf (9.1 kB)\n" }
    expect shelve("store fast/s1 fast/s1/b.mxf") == CommandResult {
      stdout: "stored s1/a.mxf (9.0 kB)\nstored s1/extras/c.mxf (9.2 kB)\ns1/b.mxf is already in storage\n",
    }

    small = shelve("store fast/s1/promo.mxf fast/s10/d.mxf")
    expect small.exit_code == 1 and small.stdout == "stored s10/d.mxf (9.3 kB)\n"
    expect small.stderr.contains("not an episode")

    missing = shelve("store fast/s10/f.mxf fast/s9 fast/s10/e.mxf")
    expect missing.exit_code == 1 and missing.stderr.contains("s9")
    expect missing.stdout == "stored s10/f.mxf (9.5 kB)\nstored s10/e.mxf (9.4 kB)\n"

    expect shelve("audit --deep")
      == CommandResult { stdout: "checked 6 placeholders and 6 stored cuts: 0 findings\n" }
    expect shelve("recall fast/s1/a.mxf")
      == CommandResult { stdout: "recalled s1/a.mxf: it stays for at least 30 days\n" }
  })
}

test "whatever fails during store, the footage survives, and success means that it's stored"
    with scenarios {
  with_series(() => {
    result = simulate(() => shelve("store fast/s1"))
    if result.exit_code == 0 { expect is_placeholder("s1/a") and is_placeholder("s1/b") }
    expect footage_at("s1/a") == cut("a") and footage_at("s1/b") == cut("b", 20)

    expect shelve("store fast/s1").exit_code == 0
    expect is_placeholder("s1/a") and footage_at("s1/a") == cut("a")
  })
}

test "once an edit that was only in memory has been swapped out, no power cut loses it"
    with scenarios {
  with_series(() => {
    by_hand(() => io.open_to_write("fast/s1/a").write_at(0, cut("e")))
    (_, was_swapped) = at_each_operation("store fast/s1/a", run => {
      sim.kill(run)
      is_placeholder("s1/a")
    })

    if was_swapped != true { return }
    power_loss()
    _ = shelve("audit")
    expect footage_at("s1/a") == cut("e")
  })
}

test "an edit at any moment is kept, and store only succeeds if it has made its swap"
    with scenarios {
  with_series(() => {
    replaces_file = each(false, true)
    (result, was_swapped) = at_each_operation("store fast/s1/a", pause: 1m, meanwhile: _ => {
      is_swapped = is_placeholder("s1/a")
      if replaces_file { save_over("s1/a") } else { write_file("fast/s1/a", cut("e")) }

      is_swapped
    })

    expect footage_at("s1/a") == cut(if was_swapped is none { "a" } else { "e" })
    expect result
      == if is_placeholder("s1/a") or was_swapped == true {
        CommandResult { stdout: stored_a }
      } else {
        CommandResult {
          exit_code: 1,
          stderr: "shelve: can't store fast/s1/a: someone changed it meanwhile\n",
        }
      }
  })
}

test "two stores and a sweep at once store each episode once" with scenarios {
  with_series(() => {
    pass_days(15)
    overfill()
    commands = ["store fast/s1", "store fast/s1/b fast/s1/a", "sweep"]
    results = simulate(only: [], () => tasks.map_index(3, i => shelve(commands[i])))
    expect results.all(result => has_no_complaint(result))
    expect results[0].exit_code == 0 and results[1].exit_code == 0
    expect results[1].stdout.lines().size == 2
    expect results.sum(result => result.stdout.count("stored ")) == 2
    expect footage_at("s1/a") == cut("a") and footage_at("s1/b") == cut("b", 20)
  })
}

test "a store at any moment of a sweep doesn't make that store more than it takes" with scenarios {
  with_series(() => {
    // The simulated disks share their space, so only footage that's stored already frees any.
    expect shelve("store fast").exit_code == 0 and shelve("recall fast").exit_code == 0
    pass_days(30)
    overfill(1000)

    (swept, stored) = at_each_operation("sweep", _ => shelve("store fast/s1/b"))
    expect swept.exit_code == 0 and (stored?.exit_code else 0) == 0
    expect is_placeholder("s1/b") and not is_placeholder("s1/a")
  })
}

test "a sweep, a recall or a hold waits for one episode at a time, and not for the whole store"
    with scenarios {
  with_series(dd_takes: 4s, story: () => {
    for name in ["c", "d", "e"] { save("s1/{name}", cut(name)) }
    storer = start_command("fast slow store fast/s1")
    wait_for(1m, () => is_placeholder("s1/a"))
    command = each("sweep", "recall fast/s1/a", "hold fast/s1/e --forever")
    is_held = command.starts_with("hold")

    // A hold takes a second turn, to look for placeholders.
    next = if is_held { "s1/d" } else { "s1/c" }
    expect shelve(command).exit_code == 0 and not is_placeholder(next)
    expect storer.wait_for_exit(1m) == if is_held { 1 } else { 0 }
    expect is_placeholder("s1/d") and is_placeholder("s1/e") != is_held
  })
}

test "whenever an episode is renamed within the folder, success means that it's in storage"
    with scenarios {
  with_archive(() => {
    save("s1/old/a", cut("a"))
    (from, to, path) = each(("s1/old/a", "s1/z", "s1/z"), ("s1/old", "s1/new", "s1/new/a"))
    (result, moved) = at_each_operation("store fast/s1", _ => move(from, to))
    if moved is none { return }
    expect footage_at(path) == cut("a")
    if not is_placeholder(path) { expect result.exit_code == 1 and result.stderr != "" }
  })
}

test "an episode that arrives in the folder meanwhile is reported, and left" with scenarios {
  with_series(dd_takes: 2s, story: () => {
    storer = start_command("fast slow store fast/s1")
    wait_for(1m, () => is_placeholder("s1/a"))
    save("s1/c", cut("c"))
    expect storer.wait_for_exit(1m) == 1 and storer.stdout() == stored_a + stored_b
    expect storer.stderr()
      == "shelve: can't store s1/c: it was put there after its folder was listed\n"
    expect not is_placeholder("s1/c")
  })
}

test "store reports an episode that swaps names with a placeholder, but not one that's recalled"
    with scenarios {
  with_series(dd_takes: 2s, story: () => {
    expect shelve("store fast/s1/a").exit_code == 0
    save("s1/c", cut("c"))
    storer = start_command("fast slow store fast/s1")
    wait_for(1m, () => read_file("slow/footage/incoming") is not none)
    is_swapped = each(false, true)
    if is_swapped {
      by_hand(() => { expect io.swap("fast/s1/a", "fast/s1/c") })
    } else {
      expect shelve("recall fast/s1/a").exit_code == 0
    }

    expect storer.wait_for_exit(1m) == if is_swapped { 1 } else { 0 }
    expect not is_placeholder("s1/a") and storer.stderr().contains("s1/a") == is_swapped
  })
}

test "a link that takes a folder's place at any moment leads store to nothing outside"
    with scenarios {
  with_archive(() => {
    save("s1/extras/a", cut("a"))
    save("rushes/a", cut("b"))
    (_, swapped) = at_each_operation("store fast/s1", _ => {
      move("s1/extras", "aside")
      by_hand(() => file_details.make_symlink("../rushes", "fast/s1/extras"))
    })

    expect contents_of("rushes/a") == cut("b")
    expect footage_at(if swapped is none { "s1/extras/a" } else { "aside/a" }) == cut("a")
  })
}

fn left_behind(path: Str) -> Text {
  "shelve: can't store {path}: it was put there after its folder was listed\n"
}

// Runs `store s1 s2 s3`, and calls `meanwhile` during the copy of s2/big.
fn store_three_series(meanwhile: fn()) -> CommandResult {
  save("s2/big", cut("d", 30))
  save("s3/c", cut("c"))
  storer = start_command("fast slow store fast/s1 fast/s2 fast/s3")
  wait_for(1m, () => is_placeholder("s1/b"))
  wait_for(1m, () => read_file("slow/footage/incoming") is not none)
  meanwhile()
  exit_code = storer.wait_for_exit(1m) else panic("store is stuck")
  CommandResult { exit_code, stdout: storer.stdout(), stderr: storer.stderr() }
}

test "an episode that's moved into a folder that's done is reported" with scenarios {
  with_series(dd_takes: 2s, story: () => {
    expect store_three_series(() => move("s3/c", "s1/c")) == CommandResult {
      exit_code: 1,
      stdout: stored_a + stored_b + "stored s2/big (30.0 kB)\n",
      stderr: left_behind("s1/c"),
    }
  })
}

test "store reports an export that was empty when its folder was listed" with scenarios {
  with_series(dd_takes: 2s, story: () => {
    export = each("s1/export", "s2/export")
    save(export, "")
    result = store_three_series(() => write_file("fast/{export}", cut("e")))
    expect result.exit_code == 1 and result.stderr == left_behind(export)
  })
}

// What an editor does during `store s1 s2`. It leaves footage at `path`.
table Upset             | path: Str     | is_failure: Bool {
  move_back             | "s1/c"        | true
  move_folder_back      | "s1/extras/c" | true
  move_over_placeholder | "s1/p"        | true
  move_in               | "s1/new/x"    | true
  finish_export         | "s1/export"   | true
  recall                | "s1/p"        | false
  save_over             | "s1/p"        | false
}

fn cause(upset: Upset) {
  match upset {
    :move_back | :move_over_placeholder => move("s2/extras/c", upset.path)
    :move_folder_back => move("s2/extras", "s1/extras")
    :move_in => move("rushes", "s1/new")
    :finish_export => write_file("fast/{upset.path}", cut("e"))
    :recall => expect shelve("recall fast/{upset.path}").exit_code == 0
    :save_over => save_over(upset.path)
  }
}

test "whatever is done before the last move ends, each episode that's left is reported"
    with scenarios {
  set_time_limit(300s)
  with_archive(() => {
    save("s1/p", first_placeholder(cut("p")))
    write_file(stored_path(cut("p")), cut("p"))
    save("s1/export", "")
    save("s2/extras/c", cut("c"))
    save("rushes/x", cut("x"))

    upset = each(Upset.all)
    (result, stage) = at_each_operation("store fast/s1 fast/s2", _ => {
      has_begun = read_file("slow/footage/incoming") is not none
        or read_file(stored_path(cut("c"))) is not none
      has_ended = is_placeholder("s2/extras/c")
      cause(upset)
      (has_begun, has_ended)
    })

    (has_begun, has_ended) = stage else return
    if not upset.is_failure {
      // Early on, the file may have been an episode by the time that store first saw it.
      if not has_begun and result.stderr == "shelve: can't store s1/p: it's in a grace period\n" {
        return
      }

      expect result.exit_code == 0 and result.stderr == ""
    } else if not has_ended and not is_placeholder(upset.path) {
      expect result.exit_code == 1 and result.stderr.contains("can't store {upset.path}: ")
    }
  })
}

test "a placeholder that's recalled or saved over meanwhile is no failure, in any of the folders"
    with scenarios {
  with_series(dd_takes: 2s, story: () => {
    path = each("s1/p", "s2/p", "s3/p")
    save(path, cut("p"))
    expect shelve("store fast/{path}").exit_code == 0
    result = store_three_series(() => if each(false, true) {
      expect shelve("recall fast/{path}").exit_code == 0
    } else {
      save_over(path)
    })

    expect result.exit_code == 0 and result.stderr == ""
  })
}

test "a folder that's moved away once store is done with it is no failure" with scenarios {
  with_series(dd_takes: 2s, story: () => {
    result = store_three_series(() => {
      move("s1", "done")
      if each(false, true) { save("s1", "notes") }
    })

    expect result.exit_code == 0 and result.stderr == ""
  })
}

test "what's left is reported even after another failure, and each episode once" with scenarios {
  with_series(dd_takes: 2s, story: () => {
    book("fast/s1/a --forever")
    expect store_three_series(() => move("s3/c", "s1/c")).stderr
      == "shelve: can't store s1/a: it's held\n" + left_behind("s1/c")
  })
}

test "a link that takes a given folder's place is followed for the last look" with scenarios {
  with_series(dd_takes: 2s, story: () => {
    result = store_three_series(() => {
      move("s1", "done")
      by_hand(() => file_details.make_symlink("done", "fast/s1"))
      move("s3/c", "done/c")
    })

    expect result.exit_code == 1 and result.stderr == left_behind("done/c")
  })
}
