import file_details
import sim
import server/scenarios { CommandResult, remove_file, write_file }
import ./scenes { by_hand, cut, save, shelve, stored_path, with_stored_episode }

fn stored_at() -> Text { stored_path(cut("a")).trim_prefix("slow/") }

fn findings(lines: [Text]) -> CommandResult {
  CommandResult { exit_code: 1, stdout: lines.join("\n") + "\n" }
}

test "a placeholder counts wherever it's moved, and so does a recalled file until it's edited"
    with scenarios {
  with_stored_episode(() => {
    by_hand(() => io.rename("fast/news", "fast/.trash"))
    expect shelve("audit --deep")
      == CommandResult { stdout: "checked 1 placeholder and 1 stored cut: 0 findings\n" }

    expect shelve("recall fast").exit_code == 0
    by_hand(() => io.rename("fast/.trash/1", "fast/2"))
    expect shelve("audit").exit_code == 0

    save("2", cut("b"))
    expect shelve("audit") == findings([
      "unreferenced: {stored_at()} (10.0 kB), stored from news/1",
      "checked 0 placeholders and 1 stored cut: 1 finding",
    ])
  })
}

test "every placeholder for missing footage is reported, whatever its name" with scenarios {
  with_stored_episode(() => {
    by_hand(() => io.copy_file("fast/news/1", "fast/a\nb"))
    remove_file(stored_path(cut("a")))
    expect shelve("audit") == findings([
      "leads nowhere: a\u{fffd}b, as {stored_at()} is missing",
      "leads nowhere: news/1, as {stored_at()} is missing",
      "checked 2 placeholders and 0 stored cuts: 2 findings",
    ])
  })
}

test "footage of the wrong size is always found, and other damage by a deep audit" with scenarios {
  with_stored_episode(() => {
    damaged = findings([
      "leads nowhere: news/1, as {stored_at()} is damaged",
      "checked 1 placeholder and 1 stored cut: 1 finding",
    ])

    write_file(stored_path(cut("a")), cut("a", 9))
    expect shelve("audit") == damaged and shelve("audit --deep") == damaged
    write_file(stored_path(cut("a")), cut("b", 10))
    expect shelve("audit").exit_code == 0 and shelve("audit --deep") == damaged
  })
}

test "damaged placeholders and rescued edits are reported" with scenarios {
  with_stored_episode(() => {
    save("news/1", "shelve placeholder: this")
    save(".shelve/rescued/1", cut("e"))
    expect shelve("audit") == findings([
      "damaged placeholder: news/1",
      "unreferenced: {stored_at()} (10.0 kB), stored from news/1",
      "rescued edit: .shelve/rescued/1",
      "checked 1 placeholder and 1 stored cut: 3 findings",
    ])
  })
}

test "footage isn't called unreferenced when its placeholder may be in an unreadable folder"
    with scenarios {
  with_stored_episode(() => {
    by_hand(() => file_details.chmod("fast/news", 0))
    result = shelve("audit")
    expect result.exit_code == 1 and not result.stdout.contains("unreferenced")
    expect result.stderr.contains("unreferenced footage isn't listed")
  })
}

test "nor when its placeholder is moved during the audit" with scenarios {
  with_stored_episode(() => {
    last = 120
    operation = each(1..=last)
    (result, moved) = sim.pause_at_file_operation(
      operation,
      1m,
      () => shelve("audit"),
      _ => by_hand(() => io.rename("fast/news/1", "fast/1")),
    )

    if operation == last { expect moved is none }  // So no operation was left out.
    expect result.exit_code == 0
  })
}
