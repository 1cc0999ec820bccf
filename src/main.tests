import file_details
import unix { DiskSpace }
import server/scenarios { CommandResult, read_file, remove_file, run_command, write_file }
import ./moments { at_each_operation }
import ./scenes {
  by_hand, contents_of, cut, first_placeholder, is_placeholder, overfill, pass_days, printed,
  refusal, save, shelve, stored_at, stored_path, with_archive, with_disks, with_stored_episode,
}

test "init saves the settings, once" with scenarios {
  with_disks(() => {
    expect shelve("init --high 90")
      == CommandResult { stdout: "ready: episodes will move when the fast disk is over 90% full\n" }
    expect shelve("init") == refusal("the fast folder is already an archive")
    expect read_file("fast/.shelve/policy.json") is some(saved) and saved.contains(`"high": 90`)
  })
}

test "only the archive's account can reach its state and its footage" with scenarios {
  with_archive(() => by_hand(() => {
    expect file_details.metadata("fast/.shelve", false)?.mode == 0o700
    expect file_details.metadata("slow/footage", false)?.mode == 0o700
  }))
}

test "init refuses folders and settings that can't work" with scenarios {
  with_disks(() => {
    write_file("spare/footage/ab/cd", "another archive's")
    write_file("photos/1.jpg", "someone's")
    expect run_command("fast photos init") == refusal("the slow folder already holds other files")
    expect run_command("fast spare init") == refusal("the slow folder already holds other files")
    expect run_command("spare spare/footage init")
      == refusal("the fast folder and the slow folder can't be inside each other")
    expect shelve("init --high 50 --low 60").stderr.contains("low can't be above high")
    expect shelve("init --grace-days 0").exit_code == 2
    expect read_file("slow/archive-id") is none
  })
}

test "init refuses another archive's slow folder, even before anything is stored there"
    with scenarios {
  with_archive(() => {
    expect run_command("spare slow init") == refusal("the slow folder belongs to another archive")
    expect shelve("audit").exit_code == 0
  })
}

test "of two inits that want one slow folder, at any moment, one gets it and keeps it"
    with scenarios {
  with_disks(() => {
    (first, second) = at_each_operation("init", _ => run_command("spare slow init"))
    is_paired = first.exit_code == 0
    expect ((second else run_command("spare slow init")).exit_code == 0) != is_paired
    expect (shelve("audit").exit_code == 0) == is_paired
    expect (run_command("spare slow audit").exit_code == 0) != is_paired
  })
}

test "init warns if the slow folder is on the fast disk" with scenarios {
  with_disks(() => {
    result = run_command("fast spare init")
    expect result.exit_code == 0 and result.stderr.contains("both folders are on one disk")
  })
}

test "an interrupted init can be run again" with scenarios {
  with_disks(() => {
    _ = simulate(() => shelve("init"))
    _ = shelve("init")
    expect read_file("slow/archive-id") is some(id) and read_file("fast/.shelve/archive-id") == id
  })
}

test "nothing runs on the wrong slow disk, or with a damaged policy" with scenarios {
  with_archive(() => {
    expect run_command("spare slow sweep")
      == refusal("the fast folder isn't an archive: run init first")
    write_file("fast/.shelve/policy.json", `{"hihg": 90}`)
    expect shelve("sweep").stderr.contains(`policy.json" can't be read`)
    write_file("slow/archive-id", "another\n")
    for command in ["sweep", "store fast"] {
      expect shelve(command) == refusal("the slow folder belongs to another archive")
    }

    remove_file("slow/archive-id")
    expect shelve("sweep")
      == refusal("the slow folder has no archive-id: is the slow disk mounted?")
  })
}

test "nothing runs under another account than the archive's" with scenarios {
  with_stored_episode(() => {
    by_hand(() => file_details.chown("fast/.shelve", 1000, none))
    expect shelve(each("sweep", "sweep --every 10m", "recall fast/news/1", "audit"))
      == refusal("the archive belongs to another account")
    expect is_placeholder("news/1")
  })
}

test "a lost+found that only root can read is no problem" with scenarios {
  with_stored_episode(() => {
    by_hand(() => {
      io.make_folders("fast/lost+found")
      file_details.chmod("fast/lost+found", 0)
    })

    expect shelve("audit")
      == CommandResult { stdout: "checked 1 placeholder and 1 stored cut: 0 findings\n" }
  })
}

test "a lost+found that's readable, or isn't at the top, is like any other folder" with scenarios {
  with_stored_episode(() => {
    by_hand(() => io.rename("fast/news", "fast/lost+found"))
    expect shelve("audit").exit_code == 0

    by_hand(() => {
      io.make_folders("fast/show")
      io.rename("fast/lost+found", "fast/show/lost+found")
      file_details.chmod("fast/show/lost+found", 0)
    })

    expect shelve(each("audit", "recall fast/show")).stderr.contains("access is denied")
  })
}

test "nothing runs without the policy, or the fast folder's id" with scenarios {
  with_archive(() => {
    remove_file("fast/.shelve/policy.json")
    expect shelve("sweep") == refusal(`"fast/.shelve/policy.json": no such file or folder`)
    remove_file("fast/.shelve/archive-id")
    expect shelve("sweep") == refusal("the fast folder isn't an archive: run init first")
  })
}

test "space that's reserved for root doesn't bring a disk to its threshold" {
  space = DiskSpace { total: 1000, free: 300, available: 200, files: 0, files_free: 0 }
  FileInfo.disk_space.answer_next(:ok(space))
  usage = measure("fast")
  expect usage == Usage { used: 700, available: 200 }
  expect choice.bytes_to_free(usage, Policy { high: 78 }) == 0  // df would say 78%.
}

// The simulated disk holds the program to each file's mode, as Linux does any account but root.
test "an account that modes apply to can do everything on two new ext4 disks" with scenarios {
  with_disks(() => {
    by_hand(() => {
      for disk in ["fast", "slow"] {
        io.make_folders("./{disk}/lost+found")
        file_details.chmod("./{disk}/lost+found", 0)
      }
    })

    expect shelve("init --high 80 --low 80 --min-bytes 5000").exit_code == 0
    by_hand(() => {
      io.save("fast/1", cut("a"))
      file_details.chmod("fast/1", each(0o644, 0o444))
    })

    pass_days(15)
    overfill(1000)
    for command in ["sweep", "audit --deep", "recall fast", "audit"] {
      result = shelve(command)
      expect result.exit_code == 0 and result.stderr == ""
    }

    expect contents_of("1") == cut("a")
    remove_file("fast/1")
    expect shelve("audit").stdout.starts_with("unreferenced: ")
  })
}

test "every command treats a placeholder with a byte-order mark as it does one without"
    with scenarios {
  command = each(
    "sweep",
    "sweep --dry-run",
    "store fast/news/1 fast/news",
    "recall fast/news/1",
    "recall fast",
    "audit --deep",
    "hold fast/news/1 --forever",
    "holds",
  )

  // It's cut short, or padded with blanks up to and past the largest size that's intact.
  (size, ending) = (each(17, 18, 200, 400, 4093, 4096, 4097, 4200), each("\n", "\r\n"))
  var outcomes = List<(CommandResult, Bool)>()
  for mark in ["", "\u{feff}"] {
    with_stored_episode(() => {
      scenes.book("fast/news --from {scenes.in_days(1)} --forever")
      pass_days(1)
      intact = contents_of("news/1") else panic("it was just stored")
      save("news/1", mark + intact.replace("\n", ending).pad_end(size).first_bytes(size))
      outcomes.push((shelve(command), contents_of("news/1") == cut("a")))
    })
  }

  expect outcomes[0] == outcomes[1]
}

// Only s1/a.mxf can be recalled, and nothing refers to the pilot's footage.
fn with_damaged_old_archive(story: fn()) {
  with_disks(() => {
    expect shelve("init --high 100 --low 100 --min-bytes 5000").exit_code == 0
    save(".shelve/recalls.json", `{"histories":{},"by_inode":[],"by_path":{}}`)
    save(".shelve/work/draft", "left by a killed run\n")
    for name in ["a", "flipped", "lost", "short"] {
      save("s1/{name}.mxf", first_placeholder(cut(name.first_bytes(1), 5)))
    }

    save("s1/broken.mxf", first_placeholder(cut("b", 5)).first_bytes(100))
    for letter in ["a", "u"] { write_file(stored_path(cut(letter, 5)), cut(letter, 5)) }
    write_file(stored_path(cut("u", 5)) + ".name", "s0/pilot.mxf")
    write_file(stored_path(cut("f", 5)), "f".repeat(4999) + "g")
    write_file(stored_path(cut("s", 5)), "s".repeat(4999))
    story()
  })
}

test "an old archive with damaged footage is audited, recalled, held, stored and swept"
    with scenarios {
  with_damaged_old_archive(() => {
    plain: List<Text> = [
      "damaged placeholder: s1/broken.mxf",
      "leads nowhere: s1/lost.mxf, as {stored_at(cut("l", 5))} is missing",
      "leads nowhere: s1/short.mxf, as {stored_at(cut("s", 5))} is damaged",
    ]

    deep: Text = "leads nowhere: s1/flipped.mxf, as {stored_at(cut("f", 5))} is damaged"
    pilot: Text = "unreferenced: {stored_at(cut("u", 5))} (5.0 kB), stored from s0/pilot.mxf"
    checked = "checked 5 placeholders and 4 stored cuts"
    expect shelve("audit") == printed(1, plain + [pilot, "{checked}: 4 findings"])
    expect shelve("audit --deep") == printed(1, plain + [deep, pilot, "{checked}: 5 findings"])
    expect shelve("recall fast/s1/a.mxf fast/s1/flipped.mxf fast/s1/a.mxf") == CommandResult {
      exit_code: 1,
      stdout: "recalled s1/a.mxf: it stays for at least 30 days\ns1/a.mxf is already on the fast disk\n",
      stderr: "shelve: can't recall s1/flipped.mxf: its footage on the slow disk is damaged\n",
    }

    save("air/h.mxf", cut("h", 5))
    expect shelve("hold fast/air --from 2020-01-01 --forever")
      == printed(0, ["held air/ from 2020-01-01 for good"])

    save("s2/n.mxf", cut("n", 5))
    expect shelve("store fast/s1/a.mxf fast/air fast/s2") == CommandResult {
      exit_code: 1,
      stdout: "stored s2/n.mxf (5.0 kB)\n",
      stderr: "shelve: can't store fast/s1/a.mxf: it's in a grace period\nshelve: can't store air/h.mxf: it's held\n",
    }

    save("air/rerun.mxf", first_placeholder(cut("a", 5)))
    expect shelve("sweep --dry-run") == printed(0, [
      "would recall air/rerun.mxf",
      "nothing to move: the fast disk isn't over 100% full",
    ])
  })
}
