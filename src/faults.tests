// What a run does, and says, when the fast disk fails around a swap.
import file_details
import io
import json
import server/scenarios { CommandResult, main_host, power_loss, set_disk_fault }
import ./exchange
import ./fingerprint
import ./moments { at_each_operation, fail_each_call, kill_at_each_operation }
import ./scenes {
  book, by_hand, contents_of, cut, footage_at, in_days, is_placeholder, overfill, pass_days, save,
  set_free, shelve, sweep_all, with_archive,
}

const draft = ".shelve/work/draft"
const note = ".shelve/work/note.json"

fn with_two_stored(story: fn()) {
  with_archive(() => {
    save("a.mxf", cut("a"))
    save("b.mxf", cut("b"))
    pass_days(15)
    expect sweep_all().stdout.count("stored ") == 2
    overfill(0)
    story()
  })
}

// The note that a sweep saves before it swaps a.mxf for its placeholder.
fn note_for_a() -> Text {
  json.encode(exchange.Swap {
    path: "a.mxf",
    outgoing: fingerprint.of_bytes(cut("a")),
    incoming: fingerprint.of_bytes(contents_of("a.mxf") else panic("it was stored")),
  })
}

// The simulated disk has no bad spots, but it holds even root to a file's mode.
fn spoil(path: Str) {
  by_hand(() => file_details.set_metadata(io.Folder.open_to_edit("fast"), path, mode: 0))
}

fn says_rescued(result: CommandResult, number: Int) -> Bool {
  result.stderr.contains("was rescued as fast/.shelve/rescued/{number}\n")
}

test "a swapped-out file that can't be read is rescued, and other episodes are recalled"
    with scenarios {
  with_two_stored(() => {
    save(note, note_for_a())
    save(draft, cut("a"))
    spoil(draft)

    result = shelve("recall fast/b.mxf")
    expect result.exit_code == 0 and says_rescued(result, 1)
    expect contents_of("b.mxf") == cut("b") and footage_at("a.mxf") == cut("a")
    expect shelve("audit") == CommandResult {
      exit_code: 1,
      stdout: "rescued edit: .shelve/rescued/1\nchecked 1 placeholder and 2 stored cuts: 1 finding\n",
    }
  })
}

test "the draft of each damaged note is rescued, and the run does its own job" with scenarios {
  with_two_stored(() => {
    save(note, `{"path":"a.m`)
    save(draft, "an edit of a.mxf\n")
    recall = shelve("recall fast/b.mxf")
    expect recall.exit_code == 0 and says_rescued(recall, 1)
    expect recall.stdout == "recalled b.mxf: it stays for at least 30 days\n"

    save(note, "")
    save(draft, "an edit of c.mxf\n")
    audit = shelve("audit")
    expect audit.exit_code == 1 and says_rescued(audit, 2)
    expect audit.stdout.lines() == [
      "rescued edit: .shelve/rescued/1",
      "rescued edit: .shelve/rescued/2",
      "checked 1 placeholder and 2 stored cuts: 2 findings",
    ]
  })
}

test "a damaged note with no draft leaves nothing to report" with scenarios {
  with_two_stored(() => {
    overfill(-1000)
    save(note, `{"path":"a.m`)
    expect shelve("sweep")
      == CommandResult { stdout: "nothing to move: the fast disk isn't over 80% full\n" }
    expect shelve("audit --deep")
      == CommandResult { stdout: "checked 2 placeholders and 2 stored cuts: 0 findings\n" }
  })
}

test "a draft that's known to be needless isn't rescued" with scenarios {
  with_two_stored(() => {
    if each(false, true) {
      save(note, note_for_a())
      save(draft, cut("a"))
    } else {
      save(draft, "left by a killed run\n")
    }

    expect shelve("audit")
      == CommandResult { stdout: "checked 2 placeholders and 2 stored cuts: 0 findings\n" }
    expect contents_of(draft) is none
  })
}

type Harm = unreadable_draft | unreadable_note | cut_note | impossible_path

fn do_harm(harm: Harm) {
  text = contents_of(note) else panic("there's a note")
  match harm {
    :unreadable_draft => if contents_of(draft) is not none { spoil(draft) }
    :unreadable_note => spoil(note)
    :cut_note => save(note, text.first_bytes(text.size - 1))
    :impossible_path => save(note, text.replace("a.mxf", "../a.mxf"))
  }
}

test "wherever a move is killed, and whatever then goes bad, its draft is kept and blocks nothing"
    with scenarios {
  set_time_limit(120s)
  with_two_stored(() => {
    command = each("recall fast/a.mxf", "sweep")
    if command == "sweep" {
      expect shelve("recall fast/a.mxf").exit_code == 0
      pass_days(30)
      overfill()
    }

    kill_at_each_operation(command)
    if contents_of(note) is none { return }  // No swap has begun, or it's over.

    (left, named) = (contents_of(draft), contents_of("a.mxf"))
    do_harm(each(Harm.all))
    result = shelve("recall fast/b.mxf")
    expect result.exit_code == 0 and says_rescued(result, 1) == (left is not none)
    expect contents_of(".shelve/rescued/1") == left and contents_of("a.mxf") == named
    expect shelve("audit").stdout.contains("rescued edit") == (left is not none)
  })
}

test "an edit isn't put back if it, or the file that has its name, can't be read" with scenarios {
  with_two_stored(() => {
    (edited, named) = (cut("e", each(9, 10)), contents_of("a.mxf"))
    save(note, note_for_a())
    save(draft, edited)
    spoil(each(draft, "a.mxf"))

    result = shelve("recall fast/b.mxf")
    expect result.exit_code == 0 and says_rescued(result, 1)
    expect contents_of(".shelve/rescued/1") == edited and contents_of("a.mxf") == named
  })
}

test "a draft is rescued on a disk with no space at all" with scenarios {
  with_two_stored(() => {
    save(note, "")
    save(draft, cut("e"))
    set_free(0)
    expect shelve("audit").stdout.starts_with("rescued edit: .shelve/rescued/1\n")
  })
}

test "whatever fails during a rescue, the draft is kept" with scenarios {
  with_two_stored(() => {
    save(note, "")
    save(draft, cut("e"))
    _ = simulate(() => shelve("audit"))
    expect shelve("recall fast/b.mxf").exit_code == 0
    expect contents_of(".shelve/rescued/1") == cut("e")
  })
}

test "a kill during a rescue, then another run, and then a power cut don't lose the draft"
    with scenarios {
  with_two_stored(() => {
    // The note is damaged, or else the draft is an edit whose name has been taken.
    save(note, each("", note_for_a()))
    save(draft, cut("e"))
    save("a.mxf", cut("f"))
    kill_at_each_operation("audit")

    _ = shelve("audit")
    power_loss()
    expect shelve("audit").stdout.contains("rescued edit: .shelve/rescued/1")
    expect contents_of(".shelve/rescued/1") == cut("e")
  })
}

test "one failed call isn't enough to have a draft rescued" with scenarios {
  with_two_stored(() => {
    save(note, note_for_a())
    save(draft, cut("a"))
    _ = fail_each_call("audit")
    expect shelve("audit").exit_code == 0
  })
}

// Storing a.mxf is enough for the sweep, and b.mxf is next. For the recall, a.mxf is stored.
fn with_move_ahead(command: Str, story: fn()) {
  with_archive(() => {
    save("a.mxf", cut("a"))
    save("b.mxf", cut("b"))
    pass_days(15)
    overfill(1000)
    if command.starts_with("recall") { expect shelve("sweep").stdout.starts_with("stored a.mxf") }
    story()
  })
}

// Runs the command with `upset` at each moment between its swap and its removing the old file.
// It may move up to three episodes, so it needs more repeats than most.
fn upset_after_swap(command: Str, upset: concurrent fn()) -> CommandResult? {
  old_file = contents_of("a.mxf")
  (result, was_upset) = at_each_operation(command, repeats: 600, meanwhile: _ => {
    if contents_of(draft) != old_file { return false }
    upset()
    true
  })

  if was_upset == true { result } else { none }
}

fn fail_next_sync() {
  main_host().edit_disk(disk => { disk.failing_syncs = 1 })
}

test "a sweep whose sync fails after a swap reports the move and the failure, and stops"
    with scenarios {
  with_move_ahead("sweep", () => {
    result = upset_after_swap("sweep", fail_next_sync) else return
    expect result.stdout == "stored a.mxf (10.0 kB)\nfreed 6.1 kB, with 1.0 kB needed\n"
    expect result.exit_code == 1 and result.stderr.starts_with("shelve: a.mxf was stored, but ")
    expect is_placeholder("a.mxf") and not is_placeholder("b.mxf")
  })
}

test "a recall whose sync fails after its swap reports the recall and the failure" with scenarios {
  with_move_ahead("recall fast/a.mxf", () => {
    result = upset_after_swap("recall fast/a.mxf", fail_next_sync) else return
    expect result.stdout == "recalled a.mxf: it stays for at least 30 days\n"
    expect result.exit_code == 1 and result.stderr.starts_with("shelve: a.mxf was recalled, but ")
    expect contents_of("a.mxf") == cut("a")
  })
}

// Holds what a run says about a.mxf to what happened. Returns true if it says that it can't tell.
fn expect_true_report(result: CommandResult, is_moved: Bool) -> Bool {
  says_moved = result.stdout.starts_with("stored a.mxf") or result.stdout.starts_with("recalled a.")
  says_not = ["can't store a.mxf", "can't recall", "left a.mxf"].any(
    words => (result.stdout + result.stderr).contains(words)
  )
  cannot_tell = result.stderr.contains("can't tell whether a.mxf was")
  if is_moved { expect says_moved != cannot_tell and not says_not } else { expect not says_moved }
  if is_moved or cannot_tell {
    expect not is_placeholder("b.mxf") and not result.stderr.contains("store b.mxf")
    expect result.exit_code == if result.stderr == "" { 0 } else { 1 }
  }

  cannot_tell
}

test "whichever calls fail, a run says truly whether the episode moved" with scenarios {
  set_time_limit(120s)
  command = each("sweep", "recall fast/a.mxf")
  with_move_ahead(command, () => {
    before = contents_of("a.mxf")
    in_a_row = each(1, 2, 1000)
    result = fail_each_call(command, in_a_row)
    cannot_tell = expect_true_report(result, is_moved: contents_of("a.mxf") != before)
    if in_a_row < 1000 { expect not cannot_tell }
    expect shelve("audit").stdout.count("rescued") == 0 and footage_at("a.mxf") == cut("a")
  })
}

test "if every sync fails from some point on, a run says truly whether the episode moved"
    with scenarios {
  command = each("sweep", "recall fast/a.mxf")
  with_move_ahead(command, () => {
    before = contents_of("a.mxf")
    last = 40
    syncs_before = each(0..=last)
    set_disk_fault(:error_after(syncs_before), optional: true)
    result = shelve(command)
    set_disk_fault(:ok)

    if syncs_before == last { expect result.exit_code == 0 }  // So no sync was left out.
    expect not expect_true_report(result, is_moved: contents_of("a.mxf") != before)
    if contents_of(draft) == cut("a") { expect not result.stdout.contains("freed 6.1 kB") }
  })
}

test "a run says truly whether an episode moved if it's renamed or replaced as the disk fails"
    with scenarios {
  set_time_limit(120s)
  command = each("sweep", "recall fast/a.mxf")
  with_move_ahead(command, () => {
    before = contents_of("a.mxf")
    (result, was_swapped) = at_each_operation(command, _ => {
      if contents_of(note) is none { return List<Bool>() }
      is_swapped = contents_of("a.mxf") != before
      renames = each(false, true)
      by_hand(() => if renames {
        io.rename("fast/a.mxf", "fast/c.mxf")
      } else {
        io.save("fast/a.mxf", cut("e"))
      })

      changes_before = each(0, 2, 4, 6, 8, 10)
      main_host().edit_disk(disk => { disk.failing_changes = [changes_before] })
      [is_swapped]
    })

    main_host().edit_disk(disk => { disk.failing_changes = [] })
    if was_swapped is some([is_moved]) { expect not expect_true_report(result, is_moved) }
  })
}

test "a sweep that has to rescue its own draft reports the move, and frees nothing" with scenarios {
  with_move_ahead("sweep", () => {
    result = upset_after_swap("sweep", () => spoil(draft)) else return
    expect not expect_true_report(result, is_moved: true)
    if contents_of(".shelve/rescued/1") is none { return }  // It had been opened already.
    expect result.exit_code == 1 and says_rescued(result, 1)
    expect result.stdout.contains("freed 0 B")
  })
}

test "a swap that can't be undone for an edit is reported as a move" with scenarios {
  with_move_ahead("sweep", () => {
    result = upset_after_swap("sweep", () => {
      save(draft, cut("e"))
      by_hand(() => io.rename("fast/a.mxf", "fast/c.mxf"))
    }) else return

    expect result.stdout.starts_with("stored a.mxf") and is_placeholder("c.mxf")

    // If it's still on the fast disk, another episode has to make up for it.
    expect is_placeholder("b.mxf") == says_rescued(result, 1) and result.exit_code == 0
  })
}

test "a run can't tell whether a swap stands while an edit is waiting to be put back"
    with scenarios {
  with_move_ahead("sweep", () => {
    result = upset_after_swap("sweep", () => {
      save(draft, cut("e"))
      set_disk_fault(:error)
    }) else return

    set_disk_fault(:ok)
    if contents_of(draft) is none or not is_placeholder("a.mxf") { return }  // No edit is waiting.
    expect expect_true_report(result, is_moved: false)
    _ = shelve("audit")
    expect contents_of("a.mxf") == cut("e")
  })
}

test "a disk failure after a sweep's recall ends its moves, and what's still held is reported"
    with scenarios {
  with_two_stored(() => {
    save("idle", cut("i"))
    book("fast/a.mxf fast/b.mxf --from {in_days(15)} --forever")
    pass_days(15)
    overfill()
    result = upset_after_swap("sweep", fail_next_sync) else return
    expect result.stdout == "recalled a.mxf: it stays for at least 30 days\n"
    expect result.exit_code == 1 and result.stderr.starts_with("shelve: a.mxf was recalled, but ")
    expect result.stderr.ends_with("can't recall b.mxf: the fast disk has failed\n")
    expect is_placeholder("b.mxf") and not is_placeholder("idle")
  })
}

test "after a disk failure in storing, a sweep doesn't retry the recalls that had no room"
    with scenarios {
  with_two_stored(() => {
    expect shelve("recall fast/a.mxf").exit_code == 0
    book("fast/b.mxf --from {in_days(30)} --forever")
    pass_days(30)
    set_free(9000)
    result = upset_after_swap("sweep", fail_next_sync) else return
    expect result.stdout.starts_with("stored a.mxf") and result.exit_code == 1
    expect result.stderr.ends_with("can't recall b.mxf: the fast disk has failed\n")
    expect is_placeholder("b.mxf")
  })
}

test "a store whose sync fails after a swap reports the move and the failure, and stops"
    with scenarios {
  command = each("store fast", "store fast/a.mxf fast/b.mxf")
  with_move_ahead(command, () => {
    result = upset_after_swap(command, fail_next_sync) else return
    expect result.stdout == "stored a.mxf (10.0 kB)\n"
    expect result.exit_code == 1 and result.stderr.starts_with("shelve: a.mxf was stored, but ")
    expect is_placeholder("a.mxf") and not is_placeholder("b.mxf")
  })
}

test "a store that has to rescue an edit goes on, but doesn't report success" with scenarios {
  with_move_ahead("store fast", () => {
    result = upset_after_swap("store fast", () => {
      save(draft, cut("e"))
      by_hand(() => io.rename("fast/a.mxf", "fast/c.mxf"))
    }) else return

    expect result.stdout == "stored a.mxf (10.0 kB)\nstored b.mxf (10.0 kB)\n"
    expect result.exit_code == if says_rescued(result, 1) { 1 } else { 0 }
  })
}

test "whichever calls fail, store says truly whether the episode moved, and only then succeeds"
    with scenarios {
  set_time_limit(120s)
  with_archive(() => {
    save("a.mxf", cut("a"))
    in_a_row = each(1, 2, 1000)
    result = fail_each_call(each("store fast", "store fast/a.mxf"), in_a_row)
    cannot_tell = expect_true_report(result, is_moved: is_placeholder("a.mxf"))
    if in_a_row < 1000 { expect not cannot_tell }
    if not is_placeholder("a.mxf") { expect result.exit_code is 1 | 2 }
    expect shelve("audit").stdout.count("rescued") == 0 and footage_at("a.mxf") == cut("a")
  })
}
