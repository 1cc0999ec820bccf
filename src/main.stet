// shelve FAST SLOW COMMAND
import cli
import io
import tasks
import time { Date }
import unix { FileInfo }
import ./archive
import ./audit
import ./hold_commands
import ./choice { Usage }
import ./exchange
import ./output { Logger, Outbox, Output, Printer }
import ./period { Period }
import ./policy { Policy }
import ./recall
import ./store
import ./store_dry_run
import ./stow
import ./sweep
import ./typed_path

// The rules are claimed on the functions in these lists, so no other code may go around them.
claim never uses exchange.commit except [stow.replace_with_placeholder, recall.replace_with_footage]
claim never uses stow.replace_with_placeholder except [stow.attempt]
claim never uses stow.attempt except [sweep.run, store.run]
claim never uses sweep.run except [run_sweep]
claim never uses store.run except [run_store]
claim never uses recall.replace_with_footage except [recall.if_placeholder]

claim never uses archive.Archive.save_ledger except [
  sweep.take_stock,
  recall.replace_with_footage,
  recall.take_back_recall,
]

// Moves idle episodes from the folder FAST to the folder SLOW, and recalls them on request.
data Options { fast: cli.File, slow: cli.File, command: Subcommand }

type Subcommand =
  | init(Policy)  // pair the two folders, and save the settings
  | sweep(Sweep)  // recall what's held, and store idle episodes if the disk is too full
  | store(paths: Paths, Store)  // store these episodes now, or all those in these folders
  | recall(paths: Paths)  // bring back these placeholders, or all those in these folders
  | audit(Audit)  // find unreferenced footage, and placeholders that lead nowhere
  | hold(paths: Paths, Days)  // keep these files or folders on the fast disk
  | release(paths: Paths)  // remove the holds that were put on these files or folders
  | holds  // list the holds, and whether each is ready

type Paths = List<cli.File> where it.size > 0

data Sweep {
  dry_run: Bool,        // only say what would move
  interval: Interval?,  // keep running, and sweep again after this long
}

type Interval = Duration where it > 0s, "has to be more than 0s"

Sweep is cli.Cli { interval as "--every TIME" }

data Store {
  dry_run: Bool,  // only say what would move
}

data Audit {
  deep: Bool,  // also read each placeholder's footage, and check its digest
}

data Days {
  from: Date?,     // the first day, as in 2027-03-01, if it isn't to begin now
  until: Date?,    // the last day
  for_good: Bool,  // have no last day
} where for_good == (until is none), "give either --until or --forever"

Days is cli.Cli {
  from as "--from DAY", until as "--until DAY", for_good as "--forever"
}

Options is cli.Cli { fast as "FAST", slow as "SLOW", command as "COMMAND" }

const exit_problems: u8 = 1
const exit_cannot_run: u8 = 2
const exit_still_full: u8 = 3

fn exit_code(is_well: Bool) -> u8 {
  if is_well { 0 } else { exit_problems }
}

fn measure(disk: Path) -> Usage {
  // These are df's Used and Avail, so space that's reserved for root is neither.
  claim if succeeds {
    last FileInfo.disk_space(asked) returned :ok(space)
      and identical(asked, disk)
      and result.used + space.free == space.total
      and result.available == space.available
  }

  match FileInfo.disk_space(disk) {
    :ok(space) => Usage {
      used: Size.of(space.total - space.free) else fail io.error(disk, :unsupported),
      available: Size.of(space.available) else fail io.error(disk, :unsupported),
    }
    :failed(reason) => fail io.error(disk, reason)
  }
}

fn run_sweep(fast: Path, slow: Path, is_dry_run: Bool) -> u8 {
  // A sweep goes by what the fast disk holds once any earlier sweep has ended, and whatever a
  // killed run left has been cleared away.
  claim before measure(_) {
    archive.Archive.wait_for_other_sweeps returned _
      and after archive.Archive.wait_for_other_sweeps returned _ { exchange.settle returned _ }
  }

  claim before sweep.run(_, measured, only_lists) {
    only_lists == is_dry_run and last measure(disk) returned measured and identical(disk, fast)
  }

  // Whoever runs it is told of success only if the sweep was done.
  claim if succeeds and result == 0 { last sweep.run returned :done }

  opened = archive.open(fast, slow)

  // A real sweep can take hours, so it reports each move as it's made.
  _only_sweep = opened.wait_for_other_sweeps(may_print: not is_dry_run)
  turn = opened.take_turn()
  usage = measure(fast)
  _ = take turn

  match sweep.run(opened, usage, is_dry_run) {
    :done => 0
    :had_problems => exit_problems
    :still_full => exit_still_full
  }
}

// A signal may end this at any moment, since the next run settles whatever it interrupted.
fn keep_sweeping(fast: Path, slow: Path, is_dry_run: Bool, interval: Duration) -> u8 {
  _ = archive.open(fast, slow)  // A mistake in the command line shouldn't be retried.
  loop {
    // Each round opens the archive again, to notice a new policy or a slow disk that's back.
    _ = run_sweep(fast, slow, is_dry_run) catch e { Log.line("shelve: {e}") }
    if tasks.sleep(interval) is not :woke { return 0 }
  }
}

fn run_store(fast: Path, slow: Path, paths: [cli.File], is_dry_run: Bool) -> u8 {
  // It only works on the paths that it was given, and a dry run moves nothing.
  claim before store.run(_, _, given) { identical(given, paths) }
  claim before store_dry_run.run(_, _, given) { identical(given, paths) }
  claim if is_dry_run { stow.attempt never called }

  // Whoever runs it is told of success only if its one run met no trouble.
  claim store.run.calls.size <= 1
  claim if succeeds and result == 0 {
    if is_dry_run { store_dry_run.run returned true } else { store.run returned true }
  }

  opened = archive.open(fast, slow)
  exit_code(
    if is_dry_run { store_dry_run.run(opened, fast, paths) } else { store.run(opened, fast, paths) }
  )
}

// Goes on past a path that fails. `act` returns false if it has reported a problem itself.
fn for_each_path<E: Shown>(
  paths: [cli.File],
  verb: LogLine,
  act: fn(cli.File) -> Bool fails E,
) -> u8 {
  var is_well = true
  for typed in paths {
    is_done = act(typed) catch e {
      Log.line("shelve: can't {verb} {typed}: {e}")
      false
    }

    if not is_done { is_well = false }
  }

  exit_code(is_well)
}

fn run_recall(fast: Path, slow: Path, paths: [cli.File]) -> u8 {
  opened = archive.open(fast, slow)
  for_each_path(
    paths,
    "recall",
    typed => recall.run(opened, typed_path.resolve(fast, typed.path())),
  )
}

fn run_hold(fast: Path, slow: Path, paths: [cli.File], days: Period) -> u8 {
  hold_commands.refuse_impossible(days)
  opened = archive.open(fast, slow)
  for_each_path(paths, "hold", typed => {
    hold_commands.hold(opened, typed_path.resolve(fast, typed.path()), days)
  })
}

fn run_release(fast: Path, slow: Path, paths: [cli.File]) -> u8 {
  opened = archive.open(fast, slow)
  gone = hold_commands.update_names(opened)
  for_each_path(paths, "release", typed => {
    path = typed_path.resolve_hold(fast, typed, gone) else fail hold_commands.Refusal.no_hold
    hold_commands.release(opened, path)
    true
  })
}

fn run(fast: Path, slow: Path, command: Subcommand) -> u8 {
  // All that it prints goes through the outbox, which keeps it back under a lock.
  claim never uses Stdout except [Console, Log, Output]
  claim never uses Stderr except [Console, Log, Output]

  // Only `sweep` sweeps, and with --dry-run, every round of it is a dry run.
  claim before run_sweep(_, _, is_dry_run) {
    command is :sweep(options) and is_dry_run == options.dry_run
  }

  // The same goes for `store`.
  claim before run_store(_, _, paths, is_dry_run) {
    command is :store(given, options)
      and identical(paths, given[..])
      and is_dry_run == options.dry_run
  }

  match command {
    :init(policy) => {
      archive.create(fast, slow, policy)
      Console.print("ready: episodes will move when the fast disk is over {policy.high}% full")
      0
    }
    :sweep(Sweep { dry_run, interval: none }) => run_sweep(fast, slow, dry_run)
    :sweep(Sweep { dry_run, interval: some(interval) }) =>
      keep_sweeping(fast, slow, dry_run, interval)
    :store(paths, options) => run_store(fast, slow, paths, options.dry_run)
    :recall(paths) => run_recall(fast, slow, paths)
    :audit(options) => exit_code(audit.run(archive.open(fast, slow), options.deep))
    :hold(paths, Days { from, until, .. }) => run_hold(fast, slow, paths, Period { from, until })
    :release(paths) => run_release(fast, slow, paths)
    :holds => exit_code(hold_commands.list(archive.open(fast, slow)))
  }
}

fn run_through_outbox(options: Options) -> u8 {
  with Console = Printer {}, Log = Logger {} {
    run(options.fast.path(), options.slow.path(), options.command)
  }
}

pub fn main() -> u8 {
  options = cli.read<Options>("shelve") catch e { return cli.report(e) }
  with Output = Outbox.new() {
    run_through_outbox(options) catch e { io.report(exit_cannot_run, "shelve: {e}") }
  }
}
