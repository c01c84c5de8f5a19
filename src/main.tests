// Helpers that run the real main on a simulated machine. Each command's tests are in commands/.
import time
import unix { FakeStderr, Stderr }
import server/scenarios { CommandResult, read_file_bytes, run_command, write_file }
import ./layout { block_size }

pub fn with_machine(scene: fn()) { scenarios.run(main, autostart: false, scene) }

pub fn with_volume(scene: fn()) {
  with_machine(() => {
    expect run_command("create v") == CommandResult {}
    scene()
  })
}

pub fn image() -> List<u8> { read_file_bytes("v") else panic("the volume exists") }

// Returns the first block that the command wrote, which has the file's first bytes.
pub fn put(path: Str, contents: Str) -> Int {
  first_block = image().size / block_size
  expect run_command("put v {path}", input: contents) == CommandResult {}
  first_block
}

pub fn remove(path: Str) { expect run_command("remove v {path}") == CommandResult {} }

pub fn lose_block(block: Int) {
  var bytes = image()
  bytes[block * block_size..(block + 1) * block_size].fill(0)
  write_file("v", bytes)
}

// Returns what a command prints, which has to succeed.
pub fn output_of(command: Str) -> Text {
  outcome = run_command(command)
  expect outcome.exit_code == 0
  outcome.stdout
}

// The times are left out of a report, since they depend on how long the simulated disk takes.
pub fn run_without_times(arguments: Str) -> CommandResult {
  outcome = run_command(arguments)
  lines = outcome.stdout.split('\n').map(line => {
    line.split_text("  ").filter(part => time.parse(part) is none).join("  ")
  })

  CommandResult { ..outcome, stdout: lines.join("\n") }
}

pub fn listed_paths() -> List<Text> {
  listing = run_command("list v")
  expect listing.exit_code == 0
  listing.stdout.lines().map(line => "{line[14..]}")
}

pub fn failure(exit_code: Int, message: Str) -> CommandResult {
  CommandResult { exit_code, stderr: "rewind: {message}\n" }
}

pub fn slot_warning(slot: Int) -> Text {
  "rewind: slot {slot} of the ring is unreadable, and may have held a newer root\n"
}

// Leaves generation 4 as the newest sound root, with every kind of change after it.
pub fn suffer_lost_writes() {
  _ = put("flow/mon", "12")
  _ = put("flow/tue", "7")
  _ = put("scratch", "x")
  lose_block(put("alarms", "high chlorine"))
  _ = put("flow/tue", "7 8")
  _ = put("flow/wed", "9")
  lose_block(put("flow/tue", "7 8 9"))
  expect run_command("remove v scratch") == CommandResult {}
  lose_block(put("ph/mon", "7.2") + 1)
}

pub const findings = """
  Checked 10 roots by reading 22 blocks.
    generation 10  damaged: block 24 doesn't match its checksum
    generation 9  damaged: block 24 doesn't match its checksum
    generation 8  damaged: block 24 doesn't match its checksum
    generation 7  damaged: block 24 doesn't match its checksum
    generation 6  damaged: block 24 doesn't match its checksum
    generation 5  damaged: block 24 doesn't match its checksum
    generation 4  sound, and chosen
    generation 3  sound
    generation 2  sound
    generation 1  sound
  Rewinding to generation 4 affects these files:
    lost        alarms  (damaged in generation 10)
    salvaged    flow/tue  (from generation 7; a later version, in 10, is damaged)
    salvaged    flow/wed  (from generation 10)
    lost        scratch  (only its deletion in generation 9: it comes back)
    unreadable  ph/  (generation 10 may have other changes here)
  2 salvaged, 2 lost, 1 unreadable.

  """

// If the write of root 11 or 19 is torn, the old files are left, with a slot that commands warn of.
fn main_without_slot_warnings() -> u8 {
  var warnings = FakeStderr {}
  exit_code = with Stderr = edit warnings { main() }
  expect ["", slot_warning(11), slot_warning(19 % 16)].has(warnings.bytes.utf8_lossy())
  exit_code
}

pub fn with_volume_and_no_slot_warnings(scene: fn()) {
  scenarios.run(main_without_slot_warnings, autostart: false, () => {
    expect run_command("create v") == CommandResult {}
    scene()
  })
}
