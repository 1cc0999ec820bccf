// Helpers for the tests that run the real main on a simulated machine.
import codec
import file_details
import io
import sha256
import system { FileTime }
import tasks
import time
import server/scenarios {
  CommandResult, day, main_host, move_clock, read_file, run_command, write_file,
}
import ./main

// The machine is in Mumbai, where a day begins at 18:30 UTC.
pub fn with_disks(story: fn(), dd_takes: Duration = 0s) {
  scenarios.run(
    main.main,
    autostart: false,
    settings: ["TZ=IST-5:30"],
    other_programs: _ => run_dd(dd_takes),
    () => {
      main_host().edit_disk(disk => {
        for folder in ["fast", "slow", "spare"] { disk.folders[folder] = true }
        disk.mount("slow")
      })

      story()
    },
  )
}

// The only other program is dd, and the simulated disk has no cache for it to drop.
fn run_dd(time: Duration) -> u8 {
  if time > 0s { _ = tasks.sleep(time) }
  0
}

// Episodes are idle after 14 days, and each recall adds 30 days of grace.
pub fn with_archive(story: fn(), dd_takes: Duration = 0s) {
  with_disks(dd_takes: dd_takes, story: () => {
    expect shelve("init --high 80 --low 80 --min-bytes 5000").exit_code == 0
    story()
  })
}

pub fn shelve(command: Str) -> CommandResult { run_command("fast slow {command}") }

pub fn refusal(message: Str) -> CommandResult {
  CommandResult { exit_code: 2, stderr: "shelve: {message}\n" }
}

pub fn printed(exit_code: Int, lines: [Text]) -> CommandResult {
  CommandResult { exit_code, stdout: lines.map(line => "{line}\n").join("") }
}

pub fn cut(letter: Str, kilobytes: Size = 10) -> Text { letter.repeat(kilobytes * 1000) }

pub fn save(path: Str, contents: Str) {
  write_file("fast/{path}", contents)
  main_host().run_function(() => io.sync_tree("fast"))
}

// Replaces the file with a new one, whose footage is `cut("e")`, as many editing programs do.
pub fn save_over(path: Str) {
  by_hand(() => io.Folder.open_to_edit("fast").save(path, cut("e")))
}

pub fn contents_of(path: Str) -> Text? { read_file("fast/{path}") }

// Does what Linux does when a player reads the file, since the simulated disk doesn't note reads.
pub fn watch(path: Str) {
  by_hand(() => {
    fast = io.Folder.open_to_edit("fast")
    file_details.set_metadata(fast, path, accessed: FileTime.of(Clock.now()))
  })
}

pub fn pass_days(days: Int) { move_clock(day * days) }

fn time_in_mumbai() -> Moment { main_host().run_function(() => Clock.now()) + 330m }

pub fn in_days(days: Int) -> time.Date { time.date(time_in_mumbai() + day * days) }

// Moves the clock on, until there's only this much left of today.
pub fn pass_until_midnight(less: Duration) {
  move_clock(in_days(1).start_of_day() - time_in_mumbai() - less)
}

pub fn move(from: Str, to: Str) {
  by_hand(() => io.Folder.open_to_edit("fast").rename(from, to))
}

// Mounts another disk inside the fast folder.
pub fn mount(folder: Str) {
  main_host().edit_disk(disk => {
    disk.folders["fast/{folder}"] = true
    disk.mount("fast/{folder}")
  })
}

pub fn set_free(bytes: Int) {
  main_host().edit_disk(disk => { disk.free_bytes = bytes })
}

// The simulated disk holds 1 GB, so the threshold is at 200 MB free.
pub fn overfill(bytes: Int = 100_000_000) { set_free(200_000_000 - bytes) }

// Sweeps a disk that's so full that everything which may move does.
pub fn sweep_all() -> CommandResult {
  overfill()
  shelve("sweep")
}

// Starts with news/1, whose footage is `cut("a")`, in storage.
pub fn with_stored_episode(story: fn()) {
  with_archive(() => {
    save("news/1", cut("a"))
    pass_days(15)
    expect sweep_all().stdout.starts_with("stored news/1")
    story()
  })
}

pub fn is_placeholder(path: Str) -> Bool {
  contents_of(path) is some(text) and text.starts_with("shelve placeholder") and text.size < 512
}

pub fn stored_path(contents: Str) -> Text {
  digest = codec.hex(sha256.sha256(contents))
  "slow/footage/{digest[..2]}/{digest}"
}

// The same path, as an audit prints it.
pub fn stored_at(contents: Str) -> Text { stored_path(contents).trim_prefix("slow/") }

// What a person could get back by hand: the file, or the stored copy that it names.
pub fn footage_at(path: Str) -> Text? {
  text = try contents_of(path)
  if not is_placeholder(path) { return text }
  digest = (try text.cut_text(`"sha256":"`).1).first_bytes(64)
  read_file("slow/footage/{digest[..2]}/{digest}")
}

// Runs an editor's or an operator's file calls on the simulated machine.
pub fn by_hand<E>(calls: fn() fails E) {
  main_host().run_function(() => calls() catch _ { expect false })
}

// A run that waits 10 s for another says so. Anything else on standard error is a complaint.
pub fn has_no_complaint(result: CommandResult) -> Bool {
  result.stderr.lines().all(line => line.starts_with("waiting for the lock on "))
}

pub fn book(arguments: Str) { expect shelve("hold {arguments}").exit_code == 0 }

// Sweeps all that may move, and says whether that left this footage on the fast disk.
pub fn stays(path: Str) -> Bool {
  expect sweep_all().stderr == "" and contents_of(path) is not none
  not is_placeholder(path)
}

// The placeholder that the first version wrote for this footage.
pub fn first_placeholder(footage: Str) -> Text {
  digest = codec.hex(sha256.sha256(footage))
  """
    shelve placeholder: this episode is in storage. Recall it, and don't edit this file.
    \{"footage":\{"sha256":"{digest}","bytes":{footage.size}},"episode":"{digest}","modified":"1500000000000000000"}

    """
}
