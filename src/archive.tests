// Runs that overlap share one draft and one ledger, so they have to take turns.
import server/scenarios {
  CommandResult, power_loss, read_file, set_disk_fault, start_command, wait, wait_for,
}
import ./moments { at_each_operation, kill_at_each_operation }
import ./scenes {
  by_hand, contents_of, cut, footage_at, has_no_complaint, is_placeholder, overfill, pass_days,
  save, shelve, sweep_all, with_archive, with_stored_episode,
}

// Pauses `first` before each of its file operations in turn, and runs `second` meanwhile.
fn overlap(first: Str, second: Str) -> List<CommandResult> {
  (paused, other) = at_each_operation(first, _ => shelve(second))
  [paused, other else shelve(second)]
}

// news/1 is stored and news/2 is idle. news/3 was recalled and renamed, which a sweep has to note.
fn with_work_for_everyone(story: fn()) {
  with_stored_episode(() => {
    save("old-name", cut("c"))
    pass_days(15)
    expect sweep_all().stdout.starts_with("stored old-name")
    save("news/2", cut("b"))
    pass_days(15)
    expect shelve("recall fast/old-name").exit_code == 0
    by_hand(() => io.rename("fast/old-name", "fast/news/3"))
    overfill()
    story()
  })
}

test "a recall and a sweep of other episodes lose no footage and no grace period" with scenarios {
  with_work_for_everyone(() => {
    (first, second) = each(("sweep", "recall fast/news/1"), ("recall fast/news/1", "sweep"))
    expect overlap(first, second).all(result => has_no_complaint(result))
    expect contents_of("news/1") == cut("a") and contents_of("news/3") == cut("c")
    expect is_placeholder("news/2") and footage_at("news/2") == cut("b")

    pass_days(29)
    expect sweep_all().stdout.contains("in a grace period: 2 files")
  })
}

test "an audit that overlaps a move finds nothing wrong" with scenarios {
  with_work_for_everyone(() => {
    results = overlap("audit", each("sweep", "recall fast/news/1"))
    expect results[0].exit_code == 0 and results.all(result => has_no_complaint(result))
  })
}

test "a recall waits for one episode, and not for the whole sweep" with scenarios {
  with_stored_episode(() => {
    for letter in ["b", "c", "d", "e"] { save(letter, cut(letter)) }
    pass_days(15)
    overfill()
    set_disk_fault(:slow(1s))
    sweeper = start_command("fast slow sweep")
    wait_for(1m, () => read_file(scenes.stored_path(cut("b"))) is not none)

    expect shelve("recall fast/news/1").exit_code == 0
    expect is_placeholder("b") and not is_placeholder("c")
    expect sweeper.wait_for_exit(5m) == 3 and is_placeholder("e")
  })
}

test "a recall doesn't wait while a deep audit reads footage" with scenarios {
  with_archive(dd_takes: 500ms, story: () => {
    save("a.mxf", cut("a"))
    save("b.mxf", cut("b"))
    pass_days(15)
    expect sweep_all().stdout.count("stored ") == 2

    // The footage of a.mxf takes 6 s to read. A stall would also stop the audit from listing it, so
    // that begins during dd, which comes just before the read.
    auditor = start_command("fast slow audit --deep")
    wait(250ms)
    set_disk_fault(:stalled(scenes.stored_path(cut("a"))))
    wait(750ms)
    editor = start_command("fast slow recall fast/b.mxf")
    expect editor.wait_for_exit(500ms) == 0 and contents_of("b.mxf") == cut("b")

    wait(5s)
    expect auditor.exit_code() is none
    set_disk_fault(:ok)
    expect auditor.wait_for_exit(2s) == 0
  })
}

test "a kill, then another run, and then a power cut lose no footage" with scenarios {
  with_stored_episode(() => {
    save("news/2", cut("b"))
    pass_days(15)
    overfill()
    command = each("sweep", "recall fast/news/1")
    kill_at_each_operation(command)

    // This run builds on whatever the first one didn't get to sync.
    expect shelve(command).stderr == ""
    power_loss()
    expect footage_at("news/1") == cut("a") and footage_at("news/2") == cut("b")
    expect shelve("audit --deep").exit_code == 0
  })
}
