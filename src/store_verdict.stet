// Decides how `store` ends. It exits with 1 exactly when it has met one of these troubles.
import cli
import io

pub type Trouble =
  | path_failed(typed: cli.File, resolved: Text?, cause: LogLine)
  | episode_failed(path: Text, cause: LogLine)  // one that it found in a folder
  | left_behind(path: Text)                     // an episode at the last look
  | step_failed(cause: LogLine)                 // listing, or filling the reserve
  | rescued_edit                                // which stays on the fast disk
  | disk_failed                                 // after a swap, ending the moves

pub type Verdict {
  pub readonly is_well: Bool = true,
  pub readonly has_disk_failed: Bool = false,
  reported: Set<Text> = Set(),  // the paths that it has said it can't store
}
  claim not (@is_well and @has_disk_failed)

pub fn Verdict.new() -> Verdict { Verdict {} }

pub fn Verdict.report(edit self, trouble: Trouble) {
  claim not @is_well
  claim @has_disk_failed == (old @has_disk_failed or trouble is :disk_failed)

  @is_well = false
  match trouble {
    :path_failed(typed, resolved, cause) => {
      Log.line("shelve: can't store {typed}: {cause}")
      if resolved is some(path) { @reported.add(path) }
    }
    :episode_failed(path, cause) => {
      Log.line("shelve: can't store {path}: {cause}")
      @reported.add(path)
    }
    :left_behind(path) => if not @reported.has(path) {
      Log.line("shelve: can't store {path}: it was put there after its folder was listed")
      @reported.add(path)
    }
    :step_failed(cause) => Log.line("shelve: {cause}")

    // The move has printed these two itself, as it does in a sweep.
    :rescued_edit => {}
    :disk_failed => @has_disk_failed = true
  }
}

pub fn Verdict.report_unreadable(edit self, problems: [io.Error]) {
  claim @is_well == (old @is_well and problems.is_empty())
  claim @has_disk_failed == old @has_disk_failed

  for problem in problems { @report(:step_failed("{problem}")) }
}
