// Tests of simulate, through the real main.
import server/scenarios { CommandResult, run_command }
import ../main { image, with_volume }

test "the simulator's disk loses only the blocks of its last hours" with scenarios {
  with_volume(() => {
    expect run_command("simulate honest --hours 4 --loss 0").exit_code == 0
    expect run_command("preview honest").stdout.ends_with("there's nothing to rewind.\n")

    expect run_command("simulate lying --hours 4 --lying-hours 1 --loss 100")
      == CommandResult { stdout: "Logged 4 hours. The disk lost 10 of the last 10 blocks.\n" }
    expect run_command("restore lying").stdout.contains("Restored generation 4 as generation 6.")

    before = image()
    expect run_command("simulate v").exit_code == 2
    expect image() == before
  })
}
