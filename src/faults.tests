// What a run does, and says, when the fast disk fails around a swap.
import file_details
import io
import json
import server/scenarios { CommandResult }
import ./exchange
import ./fingerprint
import ./scenes {
  by_hand, contents_of, cut, footage_at, overfill, pass_days, save, shelve, sweep_all, with_archive,
}

const draft = ".shelve/work/draft"
const note = ".shelve/work/note.json"

fn with_two_stored(story: fn()) {
  with_archive(() => {
    save("a.mxf", cut("a"))
    save("b.mxf", cut("b"))
    pass_days(15)
    expect sweep_all().stdout.count("stored ") == 2
    overfill(0)
    story()
  })
}

// The note that a sweep saves before it swaps a.mxf for its placeholder.
fn note_for_a() -> Text {
  json.encode(exchange.Swap {
    path: "a.mxf",
    outgoing: fingerprint.of_bytes(cut("a")),
    incoming: fingerprint.of_bytes(contents_of("a.mxf") else panic("it was stored")),
  })
}

// The simulated disk has no bad spots, but it holds even root to a file's mode.
fn spoil(path: Str) {
  by_hand(() => file_details.set_metadata(io.Folder.open_to_edit("fast"), path, mode: 0))
}

fn says_rescued(result: CommandResult, number: Int) -> Bool {
  result.stderr.contains("was rescued as fast/.shelve/rescued/{number}\n")
}

test "a swapped-out file that can't be read is rescued, and other episodes are recalled"
    with scenarios {
  with_two_stored(() => {
    save(note, note_for_a())
    save(draft, cut("a"))
    spoil(draft)

    result = shelve("recall fast/b.mxf")
    expect result.exit_code == 0 and says_rescued(result, 1)
    expect contents_of("b.mxf") == cut("b") and footage_at("a.mxf") == cut("a")
    expect shelve("audit") == CommandResult {
      exit_code: 1,
      stdout: "rescued edit: .shelve/rescued/1\nchecked 1 placeholder and 2 stored cuts: 1 finding\n",
    }
  })
}

test "the draft of each damaged note is rescued, and the run does its own job" with scenarios {
  with_two_stored(() => {
    save(note, `{"path":"a.m`)
    save(draft, "an edit of a.mxf\n")
    recall = shelve("recall fast/b.mxf")
    expect recall.exit_code == 0 and says_rescued(recall, 1)
    expect recall.stdout == "recalled b.mxf: it stays for at least 30 days\n"

    save(note, "")
    save(draft, "an edit of c.mxf\n")
    audit = shelve("audit")
    expect audit.exit_code == 1 and says_rescued(audit, 2)
    expect audit.stdout.lines() == [
      "rescued edit: .shelve/rescued/1",
      "rescued edit: .shelve/rescued/2",
      "checked 1 placeholder and 2 stored cuts: 2 findings",
    ]
  })
}

test "a damaged note with no draft leaves nothing to report" with scenarios {
  with_two_stored(() => {
    overfill(-1000)
    save(note, `{"path":"a.m`)
    expect shelve("sweep")
      == CommandResult { stdout: "nothing to move: the fast disk isn't over 80% full\n" }
    expect shelve("audit --deep")
      == CommandResult { stdout: "checked 2 placeholders and 2 stored cuts: 0 findings\n" }
  })
}

test "a draft that's known to be needless isn't rescued" with scenarios {
  with_two_stored(() => {
    if each(false, true) {
      save(note, note_for_a())
      save(draft, cut("a"))
    } else {
      save(draft, "left by a killed run\n")
    }

    expect shelve("audit")
      == CommandResult { stdout: "checked 2 placeholders and 2 stored cuts: 0 findings\n" }
    expect contents_of(draft) is none
  })
}
