import file_details
import io
import server/scenarios {
  CommandResult, check_concurrent, main_host, move_clock, power_loss, read_file, read_file_bytes,
  remove_file, start_command, wait_for, write_file,
}
import ./moments { at_each_operation, kill_at_each_operation }
import ./scenes {
  book, by_hand, contents_of, cut, first_placeholder, in_days, is_placeholder, move, overfill,
  pass_days, pass_until_midnight, printed, refusal, save, save_over, set_free, shelve, stays,
  stored_path, sweep_all, with_archive,
}

const holds_file = ".shelve/holds.json"

fn with_idle_series(story: fn(), dd_takes: Duration = 0s) {
  with_archive(dd_takes: dd_takes, story: () => {
    save("s1/a", cut("a", 20))
    save("s1/b", cut("b"))
    pass_days(15)
    story()
  })
}

test "hold prints a line for each path, and goes on past one that fails" with scenarios {
  with_idle_series(() => {
    result =
      shelve("hold fast/s1/a fast/missing spare fast/.shelve fast/s1/ fast --until 2099-01-20")
    expect result.stdout.lines()
      == ["held s1/a until 2099-01-20", "held s1/ until 2099-01-20", "held ./ until 2099-01-20"]
    expect result.exit_code == 1 and result.stderr.count("shelve: can't hold ") == 3
    expect shelve("hold fast/s1/b --from 2099-03-01 --forever")
      == CommandResult { stdout: "held s1/b from 2099-03-01 for good\n" }
  })
}

test "hold with wrong options or days holds nothing" with scenarios {
  with_idle_series(() => {
    options = each(
      "",
      "--from 2099-03-01",
      "--forever --until 2099-03-01",
      "--until 2099-02-29",
      "--until tomorrow",
      "--from 2099-13-01 --forever",
      "--from 2099-03-02 --until 2099-03-01",
      "--until {in_days(-1)}",
    )

    result = shelve("hold fast/s1/a {options}")
    expect result.exit_code == 2 and result.stdout == "" and not stays("s1/a")
  })
}

test "a hold lasts to the end of its last day, in the machine's time zone" with scenarios {
  with_idle_series(() => {
    today = in_days(0)
    pass_until_midnight(less: 1m)
    book("{each("fast/s1/a", "fast/s1", "fast")} --until {today}")
    expect stays("s1/a")

    move_clock(1m)
    expect shelve("hold fast/s1/a --until {today}") == refusal("the last day is past")
    expect not stays("s1/a")
  })
}

test "a hold that hasn't begun keeps only what will be held within the idle days" with scenarios {
  with_idle_series(() => {
    book("fast/s1/a --from {in_days(14)} --forever")
    book("fast/s1/b --from {in_days(15)} --forever")
    expect stays("s1/a") and not stays("s1/b")
  })
}

test "no hold shortens another, and repeating one adds nothing" with scenarios {
  with_idle_series(() => {
    for days in [5, 9, 1] { book("fast/s1/a --until {in_days(days)}") }
    before = contents_of(holds_file)
    book("fast/s1/a --until {in_days(9)}")
    expect contents_of(holds_file) == before

    pass_days(9)
    expect stays("s1/a")
    pass_days(1)
    expect not stays("s1/a")
  })
}

test "a folder's hold covers later arrivals at any depth, and nothing beside it" with scenarios {
  with_idle_series(() => {
    book("fast/s1 --forever")
    for path in ["s1/new/c", "s10/c", "other/s1/c"] { save(path, cut("c")) }
    pass_days(5000)
    expect stays("s1/new/c") and not stays("s10/c") and not stays("other/s1/c")
  })
}

test "a sweep that's running leaves an episode that's held after it was chosen" with scenarios {
  with_idle_series(dd_takes: 2s, story: () => {
    overfill()
    sweeper = start_command("fast slow sweep")
    wait_for(1m, () => read_file("slow/footage/incoming") is not none)
    book("{each("fast/s1/b", "fast/s1")} --from {in_days(1)} --forever")
    expect sweeper.wait_for_exit(1m) == 3
    expect sweeper.stdout().contains("left s1/b: it's held\n") and not is_placeholder("s1/b")
    expect sweeper.stdout().ends_with("needed\nheld: 1 file\n")
  })
}

test "a sweep leaves an episode whose hold begins while it's being copied" with scenarios {
  with_idle_series(dd_takes: 2s, story: () => {
    save(".shelve/policy.json", `{"high":80,"low":80,"idle_days":0,"min_bytes":5000}`)
    book("fast/s1/a --from {in_days(1)} --forever")
    pass_until_midnight(less: 1s)
    expect sweep_all().stdout.starts_with("left s1/a: it's held\n")
    expect read_file(stored_path(cut("a", 20))) is not none and not is_placeholder("s1/a")
    expect contents_of(".shelve/work/draft") is none
  })
}

test "once its line is printed, a hold survives whatever fails" with scenarios {
  with_idle_series(() => {
    book("fast/s1/b --forever")
    result = simulate(() => shelve("hold fast/s1/a --forever"))
    power_loss()
    expect stays("s1/b") and (stays("s1/a") or result.stdout == "")
  })
}

test "a hold that repeats one that was killed survives a power cut" with scenarios {
  with_idle_series(() => {
    command = "hold fast/s1/a --forever"
    kill_at_each_operation(command)

    expect shelve(command).exit_code == 0
    power_loss()
    expect stays("s1/a")
  })
}

test "of two holds that are made at once, neither is lost" with scenarios {
  with_idle_series(() => {
    (first, second) =
      at_each_operation("hold fast/s1/a --forever", _ => book("fast/s1/b --forever"))
    expect first.exit_code == 0
    expect stays("s1/a") and stays("s1/b") == (second is not none)
  })
}

test "if the holds can't be read, nothing is stored, and they aren't written over" with scenarios {
  with_idle_series(() => {
    book("fast/s1/a --forever")
    match each(0..4) {
      0 => save(holds_file, "")
      1 => save(holds_file, "\{}")
      2 => remove_file("fast/{holds_file}")
      else => by_hand(() => file_details.chmod("fast/.shelve/holds.json", 0))
    }

    before = contents_of(holds_file)
    expect shelve("holds").exit_code == 2 and shelve("release fast/s1/a").exit_code == 2
    expect shelve("hold fast/s1/b --forever").exit_code == 1 and contents_of(holds_file) == before
    expect sweep_all().exit_code == 2 and not is_placeholder("s1/a") and not is_placeholder("s1/b")
  })
}

test "a hold can be saved on a disk with no space at all" with scenarios {
  with_idle_series(() => {
    set_free(0)
    book("fast/s1/a --forever")
    expect stays("s1/a") and read_file_bytes("fast/.shelve/reserve") is not none
  })
}

test "holds lists those that haven't ended, by present name and then by dates" with scenarios {
  with_idle_series(() => {
    expect shelve("holds") == printed(0, [])
    book("fast/s1/a fast/s1 --forever")
    book("fast/s1/a --from 2099-03-01 --until 2099-03-03")
    book("fast/s1/a fast/s1/b --until 2099-01-20")
    book("fast/s1/b --until {in_days(0)}")
    pass_days(1)
    move("s1/a", "s1/z")
    move("s1", "season1")
    expect shelve("holds") == printed(0, [
      "season1/ for good: ready",
      "season1/b until 2099-01-20: ready",
      "season1/z until 2099-01-20: ready",
      "season1/z for good: ready",
      "season1/z from 2099-03-01 until 2099-03-03: ready",
    ])
  })
}

test "holds counts placeholders, which only matter once the hold has begun" with scenarios {
  with_idle_series(() => {
    first = in_days(20)
    book("fast/s1 fast/s1/a --from {first} --forever")
    expect not stays("s1/a")
    move("s1/a", "s1/z")
    save("s1/extras/.damaged", "shelve placeholder: this")
    save("s1/subtitles", "a few words")
    lines = ["s1/ from {first} for good: 3 in storage", "s1/z from {first} for good: 1 in storage"]
    pass_days(19)
    expect shelve("holds") == printed(0, lines)
    pass_days(1)
    expect shelve("holds") == printed(1, lines)
  })
}

test "a hold is gone until something takes its name" with scenarios {
  with_idle_series(() => {
    book("fast/s1 fast/s1/a --from 2099-03-01 --forever")
    by_hand(() => io.remove_tree("fast/s1"))
    save("s1", "a file isn't the folder")
    expect sweep_all().stderr == ""
    expect shelve("holds")
      == printed(1, ["s1/ from 2099-03-01 for good: gone", "s1/a from 2099-03-01 for good: gone"])

    remove_file("fast/s1")
    save("s1/a", cut("c"))
    expect shelve("holds").exit_code == 0
  })
}

test "a hold has one line, after a save and a repeat, or once its old name is reused"
    with scenarios {
  with_idle_series(() => {
    book("fast/s1/b --forever")
    save_over("s1/b")
    book("fast/s1/b --forever")
    expect shelve("holds") == printed(0, ["s1/b for good: ready"])

    move("s1/b", "s1/z")
    save("s1/b", cut("c"))
    expect shelve("holds") == printed(0, ["s1/z for good: ready"])
    book("fast/s1/b --forever")
    expect shelve("holds") == printed(0, ["s1/b for good: ready", "s1/z for good: ready"])
    move("s1/b", "s1/z")
    expect shelve("holds") == printed(0, ["s1/z for good: ready"])
  })
}

test "a hold isn't called gone or ready if its folder can't be read" with scenarios {
  with_idle_series(() => {
    save("s1/locked/c", cut("c"))
    book("fast/s1 fast/s1/a fast/s1/locked/c --forever")
    by_hand(() => file_details.chmod("fast/s1/locked", 0))
    result = shelve("holds")
    expect result.exit_code == 1 and result.stderr.contains("s1/locked")
    expect result.stdout.lines()
      == ["s1/ for good: unknown", "s1/a for good: ready", "s1/locked/c for good: unknown"]
  })
}

test "listing the holds changes nothing" with scenarios {
  with_idle_series(() => {
    book("fast/s1/a --forever")
    move("s1/a", "s1/z")
    before = main_host().edit_disk(disk => disk.files)
    expect shelve("holds").exit_code == 0 and main_host().edit_disk(disk => disk.files) == before
  })
}

fn no_hold(path: Str) -> CommandResult {
  CommandResult { exit_code: 1, stderr: "shelve: can't release {path}: no hold was put on it\n" }
}

test "release removes all the holds on that very file or folder, and no others" with scenarios {
  with_idle_series(() => {
    book("fast fast/s1 fast/s1/a --forever")
    book("fast/s1/a --until 2099-01-20")
    move("s1/a", "s1/z")
    expect shelve("release fast/s1/a") == no_hold("fast/s1/a")
    expect shelve("release fast/s1/b fast/s1/z fast")
      == CommandResult { ..no_hold("fast/s1/b"), stdout: "released s1/z\nreleased ./\n" }
    expect shelve("holds") == printed(0, ["s1/ for good: ready"]) and stays("s1/z")

    expect shelve("release fast/s1") == printed(0, ["released s1/"])
    power_loss()
    expect shelve("holds") == printed(0, []) and not stays("s1/z")
  })
}

test "a hold that has ended can't be released, and a release ends no grace period" with scenarios {
  with_idle_series(() => {
    expect not stays("s1/a") and shelve("recall fast/s1/a").exit_code == 0
    book("fast/s1 --until {in_days(1)}")
    book("fast/s1/a --forever")
    pass_days(29)
    expect shelve("release fast/s1") == no_hold("fast/s1")
    expect shelve("release fast/s1/a").exit_code == 0 and stays("s1/a")
  })
}

test "a gone hold is released by its path, or by its listed name" with scenarios {
  with_idle_series(() => {
    book("fast/s1 fast/s1/a --forever")
    top = each("fast/", "")
    if top == "" { expect shelve("release s1/a").exit_code == 1 }  // It isn't gone yet.
    by_hand(() => io.remove_tree("fast/s1"))
    if each(false, true) { save("s1", "a file isn't the folder") }
    expect shelve("release fast/s2/a") == no_hold("fast/s2/a")

    expect shelve("release {top}s1/a") == printed(0, ["released s1/a"])
    expect shelve("release ./fast/s1/") == printed(0, ["released s1/"])
    expect shelve("holds") == printed(0, [])
  })
}

test "releasing a file that took a held one's name doesn't release that one" with scenarios {
  with_idle_series(() => {
    book("fast/s1/a --forever")
    move("s1/a", "s1/z")
    move("s1/b", "s1/a")
    if each(false, true) { expect stays("s1/a") }
    name = each("s1/a", "s1/z")
    expect shelve("release fast/{name}") == printed(0, ["released {name}"])
    expect not stays("s1/a") and stays("s1/z") == (name == "s1/a")
  })
}

test "a hold can be released on a disk with no space at all" with scenarios {
  with_idle_series(() => {
    book("fast/s1/a fast/s1/b --forever")
    move("s1", "s2")
    set_free(0)
    expect shelve("release fast/s2/a") == printed(0, ["released s2/a"])
  })
}

test "a release and a hold at once both take effect" with scenarios {
  with_idle_series(() => {
    book("fast/s1/a --forever")
    move("s1/a", "s1/z")
    check_concurrent("fast slow release fast/s1/z", "fast slow hold fast/s1/b --forever", reads: [
      "fast slow holds",
    ])
  })
}

test "a hold that has begun recalls its placeholders, and stands if that fails" with scenarios {
  with_idle_series(() => {
    expect not stays("s1/a")
    expect shelve("hold fast/s1 --from {in_days(1)} --forever").stdout.lines().size == 1
    remove_file(stored_path(cut("a", 20)))
    expect shelve("hold fast/s1/a fast/s1/b --until 2099-01-20") == CommandResult {
      exit_code: 1,
      stdout: "held s1/a until 2099-01-20\nheld s1/b until 2099-01-20\nrecalled s1/b: it stays for at least 30 days\n",
      stderr: "shelve: can't recall s1/a: its footage isn't on the slow disk\n",
    }

    expect shelve("holds").stdout.contains("s1/a until 2099-01-20: 1 in storage\n")
    write_file(stored_path(cut("a", 20)), cut("a", 20))
    today = in_days(0)
    expect shelve("hold fast/s1 --from {today} --until {today}") == printed(0, [
      "held s1/ from {today} until {today}",
      "recalled s1/a: it stays for at least 30 days",
    ])
  })
}

test "an episode that's held at any moment of a sweep ends up on the fast disk" with scenarios {
  with_archive(() => {
    save("s1/a", cut("a"))
    pass_days(15)
    overfill()
    (_, held) = at_each_operation("sweep", _ => book("{each("fast/s1/a", "fast/s1")} --forever"))
    expect is_placeholder("s1/a") == (held is none)
  })
}

test "an archive from before holds can take, list, release and sweep them" with scenarios {
  with_archive(() => {
    save(
      ".shelve/policy.json",
      `{"high":100,"low":100,"idle_days":14,"grace_days":30,"min_bytes":5000}`,
    )
    save(".shelve/recalls.json", `{"histories":{},"by_inode":[],"by_path":{}}`)
    save(".shelve/work/draft", "left by a killed run\n")
    for letter in ["b", "c", "d"] { write_file(stored_path(cut(letter, 5)), cut(letter, 5)) }
    for (name, letter) in [("b", "b"), ("c", "c"), ("lost", "l")] {
      save("s1/{name}.mxf", first_placeholder(cut(letter, 5)))
    }

    save("idents/i.mxf", cut("i", 5))
    expect shelve("hold fast/s1/b.mxf fast/s1/lost.mxf --until 2099-01-20") == CommandResult {
      ..printed(1, [
        "held s1/b.mxf until 2099-01-20",
        "recalled s1/b.mxf: it stays for at least 30 days",
        "held s1/lost.mxf until 2099-01-20",
      ]),
      stderr: "shelve: can't recall s1/lost.mxf: its footage isn't on the slow disk\n",
    }

    expect shelve("hold fast/s1/c.mxf --from 2099-03-01 --until 2099-03-03")
      == printed(0, ["held s1/c.mxf from 2099-03-01 until 2099-03-03"])
    expect shelve("hold fast/idents --forever") == printed(0, ["held idents/ for good"])
    expect shelve("hold fast/s1/c.mxf --until 2020-01-01") == refusal("the last day is past")

    save("idents/new/d.mxf", first_placeholder(cut("d", 5)))
    b = "s1/b.mxf until 2099-01-20: ready"
    c = "s1/c.mxf from 2099-03-01 until 2099-03-03: 1 in storage"
    expect shelve("holds") == printed(1, [
      "idents/ for good: 1 in storage",
      b,
      c,
      "s1/lost.mxf until 2099-01-20: 1 in storage",
    ])
    expect shelve("release fast/idents/new/d.mxf fast/s1/lost.mxf")
      == CommandResult { ..no_hold("fast/idents/new/d.mxf"), stdout: "released s1/lost.mxf\n" }
    expect shelve("sweep") == printed(0, [
      "recalled idents/new/d.mxf: it stays for at least 30 days",
      "nothing to move: the fast disk isn't over 100% full",
    ])
    expect shelve("holds") == printed(0, ["idents/ for good: ready", b, c])
  })
}
