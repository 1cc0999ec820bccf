// shelve FAST SLOW COMMAND
import cli
import io
import unix { FileInfo }
import ./archive
import ./choice { Usage }
import ./policy { Policy }
import ./sweep

// Moves idle episodes from the folder FAST to the folder SLOW, and recalls them on request.
data Options { fast: cli.File, slow: cli.File, command: Subcommand }

type Subcommand =
  | init(Policy)  // pair the two folders, and save the settings
  | sweep(Sweep)  // if the fast disk is too full, move idle episodes to the slow one

data Sweep {
  dry_run: Bool,  // only say what would move
}

Options is cli.Cli { fast as "FAST", slow as "SLOW", command as "COMMAND" }

const exit_problems: u8 = 1
const exit_cannot_run: u8 = 2
const exit_still_full: u8 = 3

fn measure(disk: Path) -> Usage {
  match FileInfo.disk_space(disk) {
    :ok(space) => Usage { used: Size(space.total - space.free), available: Size(space.available) }
    :failed(reason) => fail io.error(disk, reason)
  }
}

fn run_sweep(fast: Path, slow: Path, is_dry_run: Bool) -> u8 {
  opened = archive.open(fast, slow)
  _only_sweep = opened.wait_for_other_sweeps()
  match sweep.run(opened, measure(fast), is_dry_run) {
    :done => 0
    :had_problems => exit_problems
    :still_full => exit_still_full
  }
}

fn run(fast: Path, slow: Path, command: Subcommand) -> u8 {
  match command {
    :init(policy) => {
      archive.create(fast, slow, policy)
      Console.print("ready: episodes will move when the fast disk is over {policy.high}% full")
      0
    }
    :sweep(options) => run_sweep(fast, slow, options.dry_run)
  }
}

pub fn main() -> u8 {
  options = cli.read<Options>("shelve") catch e { return cli.report(e) }
  run(options.fast.path(), options.slow.path(), options.command) catch e {
    io.report(exit_cannot_run, "shelve: {e}")
  }
}
