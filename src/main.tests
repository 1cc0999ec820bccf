// These tests run the real main on a simulated machine.
import server/scenarios { CommandResult, main_host, read_file, run_command, write_file }

fn with_disks(story: fn()) {
  scenarios.run(main, autostart: false, () => {
    main_host().edit_disk(disk => {
      for folder in ["fast", "slow", "spare"] { disk.folders[folder] = true }
    })

    story()
  })
}

fn shelve(command: Str) -> CommandResult { run_command("fast slow {command}") }

fn refusal(message: Str) -> CommandResult {
  CommandResult { exit_code: 2, stderr: "shelve: {message}\n" }
}

test "init saves the settings, once" with scenarios {
  with_disks(() => {
    expect shelve("init --high 90")
      == CommandResult { stdout: "ready: episodes will move when the fast disk is over 90% full\n" }
    expect shelve("init") == refusal("the fast folder is already an archive")
    expect read_file("fast/.shelve/policy.json") is some(saved) and saved.contains(`"high": 90`)
  })
}

test "init refuses folders and settings that can't work" with scenarios {
  with_disks(() => {
    write_file("spare/footage/ab/cd", "another archive's")
    expect run_command("fast spare init") == refusal("the slow folder already holds other files")
    expect run_command("spare spare/footage init")
      == refusal("the fast folder and the slow folder can't be inside each other")
    expect shelve("init --high 50 --low 60").stderr.contains("low can't be above high")
    expect shelve("init --grace-days 0").exit_code == 2
    expect read_file("slow/archive-id") is none
  })
}

test "an interrupted init can be run again" with scenarios {
  with_disks(() => {
    _ = simulate(() => shelve("init"))
    _ = shelve("init")
    expect read_file("slow/archive-id") is some(id) and read_file("fast/.shelve/archive-id") == id
  })
}
