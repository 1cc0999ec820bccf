// Helpers that repeat a test for each moment of a run, and upset the run at that moment.
import sim
import server/scenarios { CommandResult, main_host }
import ./scenes { shelve }

// This is more than a run that moves one episode takes. The last repeat has to come too late to
// upset the run, which shows that no moment was left out.
const enough_for_one_move = 350

// Pauses the command before each of its file operations, and calls `meanwhile` with its process.
// The command goes on when that returns, or after `pause`. The second result is none in the
// repeats where the command had ended first.
pub fn at_each_operation<T>(
  command: Str,
  meanwhile: concurrent fn(Int) -> T,
  pause: Duration = 5s,
  repeats: Int = enough_for_one_move,
) -> (CommandResult, T?) {
  operation = each(1..=repeats)
  (result, upset) = sim.pause_at_file_operation(operation, pause, () => shelve(command), meanwhile)
  if operation == repeats { expect upset is none }
  (result, upset)
}

pub fn kill_at_each_operation(command: Str) {
  _ = at_each_operation(command, process => sim.kill(process))
}

// Fails each of the command's calls to the disk, along with those after it, `in_a_row` in all.
pub fn fail_each_call(command: Str, in_a_row: Size = 1) -> CommandResult {
  calls_before = each(0..=enough_for_one_move)
  main_host().edit_disk(disk => {
    disk.failing_calls = [calls_before] + List.filled(in_a_row - 1, 0)
  })

  result = shelve(command)
  unspent = main_host().edit_disk(disk => replace(edit disk.failing_calls, []).size)
  if calls_before == enough_for_one_move { expect unspent == in_a_row }
  result
}
