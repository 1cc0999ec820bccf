// shelve FAST SLOW COMMAND
import cli
import io
import ./archive
import ./policy { Policy }

// Moves idle episodes from the folder FAST to the folder SLOW, and recalls them on request.
data Options { fast: cli.File, slow: cli.File, command: Subcommand }

type Subcommand =
  | init(Policy)  // pair the two folders, and save the settings

Options is cli.Cli { fast as "FAST", slow as "SLOW", command as "COMMAND" }

fn run(fast: Path, slow: Path, command: Subcommand) -> u8 {
  match command {
    :init(policy) => {
      archive.create(fast, slow, policy)
      opened = archive.open(fast, slow)
      Console.print(
        "ready: episodes will move when the fast disk is over {opened.policy.high}% full"
      )
      0
    }
  }
}

fn main() -> u8 {
  options = cli.read<Options>("shelve") catch e { return cli.report(e) }
  run(options.fast.path(), options.slow.path(), options.command) catch e {
    io.report(2, "shelve: {e}")
  }
}
