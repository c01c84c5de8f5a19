// These tests run the real main on a simulated machine.
import system
import time
import unix { FakeStderr, Stderr }
import server/scenarios {
  CommandResult, check_all_or_nothing, check_concurrent, read_file, read_file_bytes, run_command,
  write_file,
}
import ./helpers { line_about }
import ./layout { block_size }
import ./model

fn with_volume(scene: fn()) {
  scenarios.run(main, autostart: false, () => {
    expect run_command("create v") == CommandResult {}
    scene()
  })
}

fn image() -> List<u8> { read_file_bytes("v") else panic("the volume exists") }

// Returns the first block that the command wrote, which has the file's first bytes.
fn put(path: Str, contents: Str) -> Int {
  first_block = image().size / block_size
  expect run_command("put v {path}", input: contents) == CommandResult {}
  first_block
}

fn lose_block(block: Int) {
  var bytes = image()
  bytes[block * block_size..(block + 1) * block_size].fill(0)
  write_file("v", bytes)
}

fn failure(exit_code: Int, message: Str) -> CommandResult {
  CommandResult { exit_code, stderr: "rewind: {message}\n" }
}

fn slot_warning(slot: Int) -> Text {
  "rewind: slot {slot} of the ring is unreadable, and may have held a newer root\n"
}

test "files are put, listed, read and removed" with scenarios {
  with_volume(() => {
    _ = put("flow/monday.csv", "12.5\n")
    _ = put("alarms", "")
    expect run_command("list v")
      == CommandResult { stdout: "           0  alarms\n           5  flow/monday.csv\n" }
    expect run_command("get v flow/monday.csv") == CommandResult { stdout: "12.5\n" }
    expect run_command("remove v flow/monday.csv") == CommandResult {}
    expect run_command("get v flow/monday.csv") == failure(2, "no such file")
  })
}

test "damage is reported, and never read as data" with scenarios {
  with_volume(() => {
    lose_block(put("a", "1"))
    lose_block(put("b/c", "2") + 1)
    expect run_command("get v a")
      == failure(1, "the volume is damaged: block 16 doesn't match its checksum")
    expect run_command("list v") == CommandResult {
      ..failure(1, "the volume is damaged: block 19 doesn't match its checksum"),
      stdout: "           1  a\n",
    }
  })
}

test "a file that's missing, or isn't a volume, is left as it is" with scenarios {
  with_volume(() => {
    expect run_command("put x a") == failure(2, "\"x\": no such file or folder")
    expect read_file_bytes("x") is none

    write_file("v", "a letter")
    expect run_command("put v a") == failure(1, "no root is readable, or this isn't a volume")
    expect image() == "a letter".bytes
  })
}

test "a put happens completely or not at all" with scenarios {
  with_volume(() => {
    _ = put("a/b", "old")
    check_all_or_nothing("put v a/b", input: "new", reads: ["list v", "get v a/b"])
  })
}

test "two commands at once act as if one ran after the other" with scenarios {
  (first, second) = each(("put v a", "put v b"), ("put v a", "list v"), ("list v", "remove v c"))
  with_volume(() => {
    _ = put("c", "3")
    check_concurrent(first, second, reads: ["list v"], first_input: "1", second_input: "22")
  })
}

// The times are left out of a report, since they depend on how long the simulated disk takes.
fn run_without_times(arguments: Str) -> CommandResult {
  outcome = run_command(arguments)
  lines = outcome.stdout.split('\n').map(line => {
    line.split_text("  ").filter(part => time.parse(part) is none).join("  ")
  })

  CommandResult { ..outcome, stdout: lines.join("\n") }
}

// Leaves generation 4 as the newest sound root, with every kind of change after it.
fn suffer_lost_writes() {
  _ = put("flow/mon", "12")
  _ = put("flow/tue", "7")
  _ = put("scratch", "x")
  lose_block(put("alarms", "high chlorine"))
  _ = put("flow/tue", "7 8")
  _ = put("flow/wed", "9")
  lose_block(put("flow/tue", "7 8 9"))
  expect run_command("remove v scratch") == CommandResult {}
  lose_block(put("ph/mon", "7.2") + 1)
}

const findings = """
  Checked 10 roots by reading 22 blocks.
    generation 10  damaged: block 24 doesn't match its checksum
    generation 9  damaged: block 24 doesn't match its checksum
    generation 8  damaged: block 24 doesn't match its checksum
    generation 7  damaged: block 24 doesn't match its checksum
    generation 6  damaged: block 24 doesn't match its checksum
    generation 5  damaged: block 24 doesn't match its checksum
    generation 4  sound, and chosen
    generation 3  sound
    generation 2  sound
    generation 1  sound
  Rewinding to generation 4 affects these files:
    lost        alarms  (damaged in generation 10)
    salvaged    flow/tue  (from generation 7; a later version, in 10, is damaged)
    salvaged    flow/wed  (from generation 10)
    lost        scratch  (only its deletion in generation 9: it comes back)
    unreadable  ph/  (generation 10 may have other changes here)
  2 salvaged, 2 lost, 1 unreadable.

  """

test "a preview lists every kind of change, and writes nothing" with scenarios {
  with_volume(() => {
    suffer_lost_writes()
    before = image()
    expect run_without_times("preview v")
      == CommandResult { stdout: "{findings}This was a preview, and nothing was written.\n" }
    expect image() == before
  })
}

test "a deletion is put in the generation that made it, and not in a later one" with scenarios {
  scenarios.run(main, autostart: false, () => {
    for command in ["simulate d", "remove d station-1/2027-01-01.csv", "put d notes.txt"] {
      expect run_command(command).exit_code == 0
    }

    line =
      "  lost        station-1/2027-01-01.csv  (only its deletion in generation 52: it comes back)"
    for command in ["preview d", "restore d", "get d recovered-54/report.txt"] {
      expect run_command(command).stdout.lines().filter(it => it.contains("deletion")) == [line]
    }
  })
}

test "a tree that hides a path isn't blamed for its deletion" with scenarios {
  with_volume(() => {
    _ = put("flow/mon", "12")
    _ = put("flow/tue", "7")
    lose_block(put("alarms", "high chlorine"))

    // Generation 5 deletes the file, but its page of that folder is lost once 6 has replaced it.
    page = image().size / block_size
    expect run_command("remove v flow/mon") == CommandResult {}
    _ = put("flow/tue", "7 8")
    _ = put("flow/tue", "7 8 9")
    lose_block(page)

    expect run_command("preview v").stdout.contains(
      "  lost        flow/mon  (only its deletion in generation 6: it comes back)\n"
        + "  salvaged    flow/tue  (from generation 7)\n"
        + "  unreadable  flow/  (generation 5 may have other changes here)\n"
    )
  })
}

test "a file that was overwritten with its own bytes isn't listed, even if its blocks repeat"
    with scenarios {
  with_volume(() => {
    steady = "0.0\n".repeat(5000)
    _ = put("flow", steady)
    lose_block(put("alarms", "high chlorine"))
    _ = put("flow", steady)
    expect run_command("preview v").stdout.contains("\n0 salvaged, 1 lost, 0 unreadable.\n")
  })
}

test "a name can't reorder the text around it on a terminal" with scenarios {
  with_volume(() => {
    lose_block(put("a\u{202e}b", "1"))
    expect run_command("list v").stdout.ends_with("  a\u{fffd}[e280ae]b\n")
    lose_block(put("c\u{202e}/d", "2") + 1)
    report = run_command("preview v").stdout
    expect report.contains("  lost        a\u{fffd}[e280ae]b  (")
    expect report.contains("  unreadable  c\u{fffd}[e280ae]/  (")
  })
}

test "two names that aren't UTF-8 don't look like one file that's both salvaged and lost"
    with scenarios {
  with_volume(() => {
    lose_block(put(system.decode_file_name([0xf6, 'l']), "1"))
    _ = put(system.decode_file_name([0xfc, 'l']), "2")
    expect listed_paths() == ["\u{fffd}[f6]l", "\u{fffd}[fc]l"]
    expect run_command("preview v").stdout.contains(
      "  lost        \u{fffd}[f6]l  (damaged in generation 3)\n"
        + "  salvaged    \u{fffd}[fc]l  (from generation 3)\n"
    )
  })
}

test "a sound newest root needs no rewind, but a garbled slot is pointed out" with scenarios {
  with_volume(() => {
    _ = put("a", "1")
    var bytes = image()
    bytes[2 * block_size + 20] ^= 1
    write_file("v", bytes)
    expect run_without_times(each("preview v", "restore v")) == CommandResult {
      stdout: """
        Checked 1 root by reading 0 blocks.
          generation 1  sound, and chosen
          slot 2 of the ring is unreadable, and may have held a newer root
        The newest root is sound, so there's nothing to rewind.

        """,
    }

    expect image() == bytes
  })
}

test "a slot that the disk has blanked is pointed out, since it may have had the newest root"
    with scenarios {
  with_volume(() => {
    for generation in 2..=18 { _ = put("a", "{generation}") }
    lose_block(18 % 16)
    expect run_command("preview v").stdout.ends_with(
      "  slot 2 of the ring is unreadable, and may have held a newer root\n"
        + "The newest root is sound, so there's nothing to rewind.\n"
    )
  })
}

test "it says so if no root is sound" with scenarios {
  with_volume(() => {
    lose_block(put("a", "1"))
    lose_block(1)
    before = image()
    expect run_without_times(each("preview v", "restore v")) == CommandResult {
      ..failure(
        1,
        "no root's whole tree verifies; nothing was changed. Use rescue to copy what's left",
      ),
      stdout: """
        Checked 1 root by reading 2 blocks.
          generation 2  damaged: block 16 doesn't match its checksum
          slot 1 of the ring is unreadable, and may have held a newer root

        """,
    }

    expect image() == before
  })
}

fn listed_paths() -> List<Text> {
  listing = run_command("list v")
  expect listing.exit_code == 0
  listing.stdout.lines().map(line => "{line[14..]}")
}

test "a restore brings back the chosen tree, and attaches what it salvaged" with scenarios {
  with_volume(() => {
    suffer_lost_writes()
    expect run_without_times("restore v") == CommandResult {
      stdout: "{findings}Restored generation 4 as generation 11."
        + " The salvaged files and this list are in recovered-11/.\n",
    }

    expect listed_paths().map(path => "{path}={run_command("get v {path}").stdout}") == [
      "flow/mon=12",
      "flow/tue=7",
      "recovered-11/generation-10/flow/wed=9",
      "recovered-11/generation-7/flow/tue=7 8",
      "recovered-11/report.txt=Rewinding{findings.cut_text("Rewinding").1 else ""}",
      "scratch=x",
    ]

    restored = image()
    expect run_command("restore v").stdout.ends_with("there's nothing to rewind.\n")
    expect image() == restored
  })
}

test "the recovery folder never takes a name that's in use" with scenarios {
  with_volume(() => {
    _ = put("recovered-5", "a file")
    _ = put("recovered-5-2/report.txt", "a folder")
    lose_block(put("a", "1"))
    expect run_command("restore v").exit_code == 0
    expect listed_paths() == ["recovered-5", "recovered-5-2/report.txt", "recovered-5-3/report.txt"]
  })
}

// Fills the ring with damaged roots, so that the next slot has the only sound one, generation 2.
fn damage_all_but_the_oldest() {
  _ = put("a", "kept")
  lose_block(put("b", "lost"))
  for n in 4..=17 { _ = put("c", "{n}") }
}

test "the only sound root isn't replaced, so a disk that lies again does no harm" with scenarios {
  with_volume(() => {
    damage_all_but_the_oldest()
    expect run_command("restore v").stdout.contains("Restored generation 2 as generation 19.")

    lose_block(image().size / block_size - 1)
    expect run_command("restore v").stdout.contains("Restored generation 2 as generation 20.")
    expect run_command("get v recovered-20/generation-17/c") == CommandResult { stdout: "17" }
  })
}

// Makes a volume whose oldest root is the only sound one, and in which each of the other 15 has a
// file to salvage. Returns what's printed about it, up to the warning.
fn simulate_no_spare_root() -> Text {
  expect run_command("simulate v --stations 40 --hours 15 --lying-hours 15 --loss 8 --seed 200")
    == CommandResult { stdout: "Logged 15 hours. The disk lost 177 of the last 2015 blocks.\n" }

  plain = model.read(image())
  rewind = plain.rewind() else panic("generation 1 is sound")
  expect plain.verdicts().starts_with("Checked 16 roots by reading 1,884 blocks.\n")
  expect rewind.losses().ends_with("\n40 salvaged, 0 lost, 43 unreadable.\n")
  plain.verdicts() + rewind.losses()
}

const warning =
  "The ring has no root to spare, so a restore needs --force, and replaces generation 2."
    + " If the disk fails that restore, the files salvaged from there may be lost."
    + " Copy the volume to another disk.\n"

test "a restore that has no root to spare is refused, so that the volume can be copied first"
    with scenarios {
  scenarios.run(main, autostart: false, () => {
    found = simulate_no_spare_root()
    before = image()
    expect run_command("restore v") == CommandResult {
      ..failure(
        2,
        "the ring has no root to spare; nothing was changed. Copy the volume, and then use --force",
      ),
      stdout: found + warning,
    }

    expect run_command("preview v")
      == CommandResult { stdout: "{found}{warning}This was a preview, and nothing was written.\n" }
    expect image() == before

    expect run_command("restore --force v") == CommandResult {
      stdout: "{found}{warning}Restored generation 1 as generation 18."
        + " The salvaged files and this list are in recovered-18/.\n",
    }
  })
}

test "--force doesn't change a volume that's sound, or one that has no sound root" with scenarios {
  scenarios.run(main, autostart: false, () => {
    expect run_command("simulate w --hours 2 --loss 0")
      == CommandResult { stdout: "Logged 2 hours. The disk lost 0 of the last 14 blocks.\n" }
    sound = read_file_bytes("w")
    expect run_command("restore --force w") == CommandResult {
      stdout: """
        Checked 3 roots by reading 14 blocks.
          generation 3  2027-01-01T02:00:00.000Z  sound, and chosen
          generation 2  2027-01-01T01:00:00.000Z  sound
          generation 1  2027-01-01T00:00:00.000Z  sound
        The newest root is sound, so there's nothing to rewind.

        """,
    }

    expect read_file_bytes("w") == sound

    expect run_command("simulate v --lying-hours 24")
      == CommandResult { stdout: "Logged 50 hours. The disk lost 43 of the last 267 blocks.\n" }
    hopeless = image()
    expect run_command("restore --force v") == CommandResult {
      ..failure(
        1,
        "no root's whole tree verifies; nothing was changed. Use rescue to copy what's left",
      ),
      stdout: model.read(hopeless).verdicts(),
    }

    expect image() == hopeless
  })
}

test "a volume that was cut short is restored" with scenarios {
  with_volume(() => {
    _ = put("a", "kept")
    end = put("b", "cut off") * block_size + each(0, 100, block_size + 10)
    write_file("v", image()[..end])
    expect run_command("restore v").stdout.contains("  unreadable  ./  (generation 3 ")
    expect listed_paths() == ["a", "recovered-4/report.txt"]
  })
}

// If the write of root 11 or 19 is torn, the old files are left, with a slot that commands warn of.
fn main_without_slot_warnings() -> u8 {
  var warnings = FakeStderr {}
  exit_code = with Stderr = edit warnings { main() }
  expect ["", slot_warning(11), slot_warning(19 % 16)].has(warnings.bytes.utf8_lossy())
  exit_code
}

test "a restore happens completely or not at all" with scenarios {
  set_time_limit(120s)
  scenarios.run(main_without_slot_warnings, autostart: false, () => {
    expect run_command("create v") == CommandResult {}
    if each(true, false) { suffer_lost_writes() } else { damage_all_but_the_oldest() }
    check_all_or_nothing("restore v", reads: ["list v", "get v recovered-11/report.txt"])
  })
}

test "a second restore lasts, though the first couldn't sync its root or take it back"
    with scenarios {
  faults = "error(Disk.sync_yielding, 2, failed(other)), error(Disk.write_at, 3, failed(other)),"
    + " late_power_loss(after_failed_sync, 1)"
  with_volume(() => {
    suffer_lost_writes()
    check_all_or_nothing("restore v", reads: ["list v"], replay: faults)
  })
}

test "a restore takes turns with other writers" with scenarios {
  (first, second) = each(
    ("restore v", "restore v"),
    ("restore v", "put v c"),
    ("put v c", "restore v"),
    ("list v", "restore v"),
    ("restore --in-place v", "restore v"),
    ("restore --in-place v", "put v b"),
    ("list v", "restore --in-place v"),
  )

  with_volume(() => {
    lose_block(put("a", "1"))
    _ = put("b", "2")
    check_concurrent(first, second, reads: ["list v"])
  })
}

test "an in-place restore puts salvaged files at their own paths, and keeps the old versions"
    with scenarios {
  scenarios.run(main, autostart: false, () => {
    expect run_command("simulate a")
      == CommandResult { stdout: "Logged 50 hours. The disk lost 1 of the last 24 blocks.\n" }
    expect run_command("restore --in-place a") == CommandResult {
      stdout: """
        Checked 16 roots by reading 225 blocks.
          generation 51  2027-01-03T02:00:00.000Z  damaged: block 545 doesn't match its checksum
          generation 50  2027-01-03T01:00:00.000Z  damaged: block 545 doesn't match its checksum
          generation 49  2027-01-03T00:00:00.000Z  damaged: block 545 doesn't match its checksum
          generation 48  2027-01-02T23:00:00.000Z  sound, and chosen
          generation 47  2027-01-02T22:00:00.000Z  sound
          generation 46  2027-01-02T21:00:00.000Z  sound
          generation 45  2027-01-02T20:00:00.000Z  sound
          generation 44  2027-01-02T19:00:00.000Z  sound
          generation 43  2027-01-02T18:00:00.000Z  sound
          generation 42  2027-01-02T17:00:00.000Z  sound
          generation 41  2027-01-02T16:00:00.000Z  sound
          generation 40  2027-01-02T15:00:00.000Z  sound
          generation 39  2027-01-02T14:00:00.000Z  sound
          generation 38  2027-01-02T13:00:00.000Z  sound
          generation 37  2027-01-02T12:00:00.000Z  sound
          generation 36  2027-01-02T11:00:00.000Z  sound
        Rewinding to generation 48 affects these files:
          salvaged    station-1/2027-01-02.csv  (from generation 51)
          salvaged    station-1/2027-01-03.csv  (from generation 51)
          salvaged    station-2/2027-01-02.csv  (from generation 51)
          salvaged    station-2/2027-01-03.csv  (from generation 51)
          lost        station-3/2027-01-02.csv  (damaged in generation 51)
          salvaged    station-3/2027-01-03.csv  (from generation 51)
        5 salvaged, 1 lost, 0 unreadable.
        Restored generation 48 as generation 52, with 5 files put in place. The other versions and this list are in recovered-52/.

        """,
    }

    expect run_command("list a").stdout.lines() == [
      "       45566  recovered-52/generation-48/station-1/2027-01-02.csv",
      "       45566  recovered-52/generation-48/station-2/2027-01-02.csv",
      "         454  recovered-52/report.txt",
      "       47546  station-1/2027-01-01.csv",
      "       47546  station-1/2027-01-02.csv",
      "        3986  station-1/2027-01-03.csv",
      "       47546  station-2/2027-01-01.csv",
      "       47546  station-2/2027-01-02.csv",
      "        3986  station-2/2027-01-03.csv",
      "       47546  station-3/2027-01-01.csv",
      "       45566  station-3/2027-01-02.csv",
      "        3986  station-3/2027-01-03.csv",
    ]
  })
}

test "an in-place restore can be forced, and counts a single file" with scenarios {
  scenarios.run(main, autostart: false, () => {
    expect run_command("simulate b --stations 2 --hours 4 --lying-hours 2 --loss 30 --seed 7")
      == CommandResult { stdout: "Logged 4 hours. The disk lost 4 of the last 16 blocks.\n" }
    expect run_command("restore --in-place --force b") == CommandResult {
      stdout: """
        Checked 5 roots by reading 24 blocks.
          generation 5  2027-01-01T04:00:00.000Z  damaged: block 36 doesn't match its checksum
          generation 4  2027-01-01T03:00:00.000Z  damaged: block 27 doesn't match its checksum
          generation 3  2027-01-01T02:00:00.000Z  sound, and chosen
          generation 2  2027-01-01T01:00:00.000Z  sound
          generation 1  2027-01-01T00:00:00.000Z  sound
        Rewinding to generation 3 affects these files:
          lost        station-1/2027-01-01.csv  (damaged in generation 5)
          salvaged    station-2/2027-01-01.csv  (from generation 4; a later version, in 5, is damaged)
        1 salvaged, 1 lost, 0 unreadable.
        Restored generation 3 as generation 6, with 1 file put in place. The other versions and this list are in recovered-6/.

        """,
    }

    expect run_command("list b").stdout.lines() == [
      "        3986  recovered-6/generation-3/station-2/2027-01-01.csv",
      "         242  recovered-6/report.txt",
      "        3986  station-1/2027-01-01.csv",
      "        5966  station-2/2027-01-01.csv",
    ]
  })
}

test "an in-place restore of a sound volume has nothing to rewind" with scenarios {
  scenarios.run(main, autostart: false, () => {
    expect run_command("simulate c --hours 2 --loss 0")
      == CommandResult { stdout: "Logged 2 hours. The disk lost 0 of the last 14 blocks.\n" }
    expect run_command("restore --in-place c") == CommandResult {
      stdout: """
        Checked 3 roots by reading 14 blocks.
          generation 3  2027-01-01T02:00:00.000Z  sound, and chosen
          generation 2  2027-01-01T01:00:00.000Z  sound
          generation 1  2027-01-01T00:00:00.000Z  sound
        The newest root is sound, so there's nothing to rewind.

        """,
    }
  })
}

test "with no sound root or none to spare, --in-place changes nothing about a refusal"
    with scenarios {
  scenarios.run(main, autostart: false, () => {
    if each(true, false) {
      _ = simulate_no_spare_root()
    } else {
      expect run_command("simulate v --lying-hours 24").exit_code == 0
    }

    before = image()
    refusal = run_command("restore v")
    expect refusal.exit_code != 0
    expect run_command("restore --in-place v") == refusal
    expect image() == before
  })
}

test "an in-place restore happens completely or not at all" with scenarios {
  set_time_limit(120s)
  scenarios.run(main_without_slot_warnings, autostart: false, () => {
    expect run_command("create v") == CommandResult {}
    suffer_lost_writes()
    check_all_or_nothing("restore --in-place v", reads: [
      "list v",
      "get v flow/tue",
      "get v recovered-11/generation-4/flow/tue",
    ])
  })
}

test "the help describes --in-place" with scenarios {
  with_volume(() => {
    expect run_command(each("--help", "restore --help")).stdout.contains("at their own paths")
    expect run_command("restore --help").stdout.contains("\n  --in-place  ")
  })
}

test "the simulator's disk loses only the blocks of its last hours" with scenarios {
  with_volume(() => {
    expect run_command("simulate honest --hours 4 --loss 0").exit_code == 0
    expect run_command("preview honest").stdout.ends_with("there's nothing to rewind.\n")

    expect run_command("simulate lying --hours 4 --lying-hours 1 --loss 100")
      == CommandResult { stdout: "Logged 4 hours. The disk lost 10 of the last 10 blocks.\n" }
    expect run_command("restore lying").stdout.contains("Restored generation 4 as generation 6.")

    before = image()
    expect run_command("simulate v").exit_code == 2
    expect image() == before
  })
}

test "a rescue copies whole and damaged files, and won't use its folder again" with scenarios {
  scenarios.run(main, autostart: false, () => {
    expect run_command("simulate a --hours 49 --lying-hours 10 --loss 30 --seed 138")
      == CommandResult { stdout: "Logged 49 hours. The disk lost 35 of the last 109 blocks.\n" }
    printed = """
      Checked 16 roots by reading 178 blocks.
        generation 50  2027-01-03T01:00:00.000Z  damaged: block 541 doesn't match its checksum
        generation 49  2027-01-03T00:00:00.000Z  damaged: block 541 doesn't match its checksum
        generation 48  2027-01-02T23:00:00.000Z  damaged: block 539 doesn't match its checksum
        generation 47  2027-01-02T22:00:00.000Z  damaged: block 526 doesn't match its checksum
        generation 46  2027-01-02T21:00:00.000Z  damaged: block 516 doesn't match its checksum
        generation 45  2027-01-02T20:00:00.000Z  damaged: block 502 doesn't match its checksum
        generation 44  2027-01-02T19:00:00.000Z  damaged: block 481 doesn't match its checksum
        generation 43  2027-01-02T18:00:00.000Z  damaged: block 461 doesn't match its checksum
        generation 42  2027-01-02T17:00:00.000Z  damaged: block 470 doesn't match its checksum
        generation 41  2027-01-02T16:00:00.000Z  damaged: block 449 doesn't match its checksum
        generation 40  2027-01-02T15:00:00.000Z  sound, and chosen
        generation 39  2027-01-02T14:00:00.000Z  sound
        generation 38  2027-01-02T13:00:00.000Z  sound
        generation 37  2027-01-02T12:00:00.000Z  sound
        generation 36  2027-01-02T11:00:00.000Z  sound
        generation 35  2027-01-02T10:00:00.000Z  sound
        whole       station-1/2027-01-01.csv  (from generation 40)
        partial     station-1/2027-01-02.csv  (from generation 44; missing bytes 32768-36863; whole from generation 43)
        whole       station-1/2027-01-03.csv  (from generation 50)
        whole       station-2/2027-01-01.csv  (from generation 40)
        partial     station-2/2027-01-02.csv  (from generation 50; missing bytes 28672-32767, 45056-47545; whole from generation 40)
        lost        station-2/2027-01-03.csv  (damaged in generation 50)
        whole       station-3/2027-01-01.csv  (from generation 40)
        whole       station-3/2027-01-02.csv  (from generation 43; a later version, in 49, is damaged)
        unreadable  ./  (generation 48 may have other changes here)
        unreadable  station-1/  (generation 45 may have other changes here)
        unreadable  station-3/  (generation 50 may have other changes here)
      5 whole, 2 partial, 1 lost, 3 unreadable.

      """

    expect run_command("rescue a out") == CommandResult { stdout: printed }
    expect read_file("out/report.txt") == printed
    expect run_command("rescue a out") == failure(2, "\"out\": it already exists")
    expect read_file("out/report.txt") == printed
  })
}

test "a rescue needs no sound root" with scenarios {
  scenarios.run(main, autostart: false, () => {
    expect run_command("simulate b --hours 49 --lying-hours 24 --loss 25 --seed 3")
      == CommandResult { stdout: "Logged 49 hours. The disk lost 71 of the last 267 blocks.\n" }
    printed = """
      Checked 16 roots by reading 180 blocks.
        generation 50  2027-01-03T01:00:00.000Z  damaged: block 555 doesn't match its checksum
        generation 49  2027-01-03T00:00:00.000Z  damaged: block 458 doesn't match its checksum
        generation 48  2027-01-02T23:00:00.000Z  damaged: block 458 doesn't match its checksum
        generation 47  2027-01-02T22:00:00.000Z  damaged: block 525 doesn't match its checksum
        generation 46  2027-01-02T21:00:00.000Z  damaged: block 506 doesn't match its checksum
        generation 45  2027-01-02T20:00:00.000Z  damaged: block 458 doesn't match its checksum
        generation 44  2027-01-02T19:00:00.000Z  damaged: block 493 doesn't match its checksum
        generation 43  2027-01-02T18:00:00.000Z  damaged: block 479 doesn't match its checksum
        generation 42  2027-01-02T17:00:00.000Z  damaged: block 470 doesn't match its checksum
        generation 41  2027-01-02T16:00:00.000Z  damaged: block 456 doesn't match its checksum
        generation 40  2027-01-02T15:00:00.000Z  damaged: block 300 doesn't match its checksum
        generation 39  2027-01-02T14:00:00.000Z  damaged: block 433 doesn't match its checksum
        generation 38  2027-01-02T13:00:00.000Z  damaged: block 417 doesn't match its checksum
        generation 37  2027-01-02T12:00:00.000Z  damaged: block 405 doesn't match its checksum
        generation 36  2027-01-02T11:00:00.000Z  damaged: block 390 doesn't match its checksum
        generation 35  2027-01-02T10:00:00.000Z  damaged: block 300 doesn't match its checksum
        whole       station-1/2027-01-01.csv  (from generation 49)
        partial     station-1/2027-01-02.csv  (from generation 45; missing bytes 28672-32767; whole from generation 40)
        whole       station-2/2027-01-01.csv  (from generation 49)
        partial     station-2/2027-01-02.csv  (from generation 49; missing bytes 0-8191, 45056-47545)
        whole       station-3/2027-01-01.csv  (from generation 50)
        partial     station-3/2027-01-02.csv  (from generation 50; missing bytes 4096-8191, 16384-20479, 24576-28671, 40960-45055)
        lost        station-3/2027-01-03.csv  (damaged in generation 50)
        unreadable  ./  (generation 44 may have other changes here)
        unreadable  station-1/  (generation 50 may have other changes here)
        unreadable  station-2/  (generation 50 may have other changes here)
        unreadable  station-3/  (generation 48 may have other changes here)
      3 whole, 3 partial, 1 lost, 4 unreadable.

      """

    expect run_command("rescue b out") == CommandResult { stdout: printed }
    expect read_file("out/report.txt") == printed
  })
}

test "a rescue of a sound volume copies its newest tree" with scenarios {
  scenarios.run(main, autostart: false, () => {
    expect run_command("simulate c --hours 2 --loss 0")
      == CommandResult { stdout: "Logged 2 hours. The disk lost 0 of the last 14 blocks.\n" }
    printed = """
      Checked 3 roots by reading 14 blocks.
        generation 3  2027-01-01T02:00:00.000Z  sound, and chosen
        generation 2  2027-01-01T01:00:00.000Z  sound
        generation 1  2027-01-01T00:00:00.000Z  sound
        whole       station-1/2027-01-01.csv  (from generation 3)
        whole       station-2/2027-01-01.csv  (from generation 3)
        whole       station-3/2027-01-01.csv  (from generation 3)
      3 whole, 0 partial, 0 lost, 0 unreadable.

      """

    expect run_command("rescue c out") == CommandResult { stdout: printed }
    expect read_file("out/report.txt") == printed
    path = "station-2/2027-01-01.csv"
    expect read_file("out/whole/{path}") == run_command("get c {path}").stdout
  })
}

test "a rescue creates nothing if no root is readable" with scenarios {
  scenarios.run(main, autostart: false, () => {
    write_file("junk", "not a volume\n")
    expect run_command("rescue junk out")
      == failure(1, "no root is readable, or this isn't a volume")
    expect not scenarios.main_host().edit_disk(disk => disk.is_folder("out"))
  })
}

test "a rescue shows a name as a preview does, and gives its copy the name itself" with scenarios {
  with_volume(() => {
    name = system.decode_file_name([0xfc, 'l'])
    _ = put(name, "1")
    expect run_command("rescue v out").stdout.contains("  whole       \u{fffd}[fc]l  (")
    expect read_file("out/whole/{name}") == "1"
  })
}

test "a block that's lost while a rescue runs stops it, and is never copied" with scenarios {
  with_volume(() => {
    block = put("a", "1")

    // The rescue has scanned the volume by the time that it waits for its first sync.
    scenarios.set_disk_fault(:slow(10s))
    process = scenarios.start_command("rescue v out")
    scenarios.wait(5s)
    lose_block(block)
    scenarios.set_disk_fault(:ok)

    expect process.wait_for_exit(60s) == 2
    expect process.stderr()
      == "rewind: block 16 read differently the second time; the rescue is unfinished\n"
    expect read_file("out/report.txt") is none
  })
}

test "a full disk stops a rescue" with scenarios {
  with_volume(() => {
    _ = put("a", "1".repeat(10_000))
    scenarios.main_host().edit_disk(disk => { disk.free_bytes = 5000 })
    expect run_command("rescue v out").exit_code == 2
    expect read_file("out/report.txt") is none
  })
}

test "a rescue can run beside a writer, and two can't share a folder" with scenarios {
  (first, second) = each(
    ("rescue v out", "rescue v out"),
    ("rescue v out", "put v b"),
    ("restore v", "rescue v out"),
  )

  with_volume(() => {
    lose_block(put("a", "1"))
    _ = put("b", "2")
    check_concurrent(first, second)
  })
}

test "a damaged log isn't replaced, but it can be removed, and other files can be put"
    with scenarios {
  scenarios.run(main, autostart: false, () => {
    log = "station-3/2027-01-02.csv"
    expect run_command("simulate v")
      == CommandResult { stdout: "Logged 50 hours. The disk lost 1 of the last 24 blocks.\n" }
    before = image()
    for input in ["reading\n", ""] {
      expect run_command("put v {log}", input: input)
        == failure(1, "the volume is damaged: block 545 doesn't match its checksum")
    }

    expect image() == before
    expect run_command("preview v").stdout.ends_with(
      "  lost        {log}  (damaged in generation 51)\n"
        + "  salvaged    station-3/2027-01-03.csv  (from generation 51)\n"
        + "5 salvaged, 1 lost, 0 unreadable.\n"
        + "This was a preview, and nothing was written.\n"
    )

    _ = put("station-3/2027-01-03.csv", "reading\n")
    expect run_command("remove v {log}") == CommandResult {}
    _ = put(log, "reading\n")
    expect run_command("list v").stdout.lines() == [
      "       47546  station-1/2027-01-01.csv",
      "       47546  station-1/2027-01-02.csv",
      "        3986  station-1/2027-01-03.csv",
      "       47546  station-2/2027-01-01.csv",
      "       47546  station-2/2027-01-02.csv",
      "        3986  station-2/2027-01-03.csv",
      "       47546  station-3/2027-01-01.csv",
      "           8  station-3/2027-01-02.csv",
      "           8  station-3/2027-01-03.csv",
    ]
  })
}

test "whichever block is lost, put refuses a file that get can't read, and in the same words"
    with scenarios {
  set_time_limit(120s)
  contents = "7.2\n".repeat(each(1, 1024, 2500))
  input = each("", "reading\n", contents)
  with_volume(() => {
    first_block = put("flow/log", contents)
    sound = image()
    for block in first_block..sound.size / block_size {
      lose_block(block)
      damaged = image()
      read = run_command("get v flow/log")
      expect read.exit_code == 1
      expect run_command("put v flow/log", input: input) == CommandResult { ..read, stdout: "" }
      expect image() == damaged
      write_file("v", sound)
    }

    _ = put("flow/log", input)
    expect run_command("get v flow/log") == CommandResult { stdout: input }
  })
}

test "a lost newest root is pointed out by get, and by the put that takes its slot" with scenarios {
  with_volume(() => {
    for version in 1..=20 { _ = put("f", "{version}") }
    lose_block(5)
    expect run_command("get v f") == CommandResult { stdout: "19", stderr: slot_warning(5) }
    expect run_command("put v f", input: "21") == CommandResult { stderr: slot_warning(5) }
    expect run_command("get v f") == CommandResult { stdout: "21" }
  })
}

test "each file command first warns of the slots that a preview points out, and then carries on"
    with scenarios {
  set_time_limit(120s)
  newest = each(3, 18)
  slots: List<Int> = each([1], [0, 1, 15], [7, 9])
  with_volume(() => {
    for generation in 2..=newest { _ = put("f", "{generation}") }
    sound = image()
    var garbled = copy sound
    for slot in slots { garbled[slot * block_size + 20] ^= 1 }
    write_file("v", garbled)
    warnings = run_command("preview v").stdout
      .lines()
      .filter(line => line.starts_with("  slot "))
      .map(line => "rewind: {line.trim()}\n")
    expect warnings == slots.map(slot => slot_warning(slot))

    for command in [
      "get v f", "get v g", "list v", "put v f", "put v f/g", "remove v f", "remove v g",
    ] {
      write_file("v", sound)
      usual = run_command(command)
      listing = run_command("list v").stdout
      write_file("v", garbled)
      expect run_command(command)
        == CommandResult { ..usual, stderr: warnings.join("") + usual.stderr }
      expect run_command("list v").stdout == listing
    }
  })
}

fn remove(path: Str) { expect run_command("remove v {path}") == CommandResult {} }

// Returns what a command prints, which has to succeed.
fn output_of(command: Str) -> Text {
  outcome = run_command(command)
  expect outcome.exit_code == 0
  outcome.stdout
}

test "a file that went back to the chosen root's version is salvaged in that version"
    with scenarios {
  block = "7.2\n".repeat(1024)
  (contents, between): (Str, Str?) =
    each(("", some("reading")), (block, some(block + "7.3\n")), ("", none))
  with_volume(() => {
    _ = put("outbox", contents)
    other = put("other", "x")
    if between is some(text) { _ = put("outbox", text) } else { remove("outbox") }
    _ = put("outbox", contents)
    lose_block(other)

    expect line_about("outbox", output_of("rescue v out"))
      == "whole       outbox  (from generation 5)"
    expect read_file("out/whole/outbox") == contents
    expect line_about("outbox", output_of("restore --in-place v"))
      == "salvaged    outbox  (from generation 5)"
    expect run_command("get v outbox") == CommandResult { stdout: contents }
  })
}

fn seq(last: Int) -> Text { List.filled_by(last, n => "{n + 1}\n").join("") }

test "an in-place restore that the disk damages doesn't hide an earlier loss" with scenarios {
  with_volume(() => {
    _ = put("other", "x")
    _ = put("log", seq(2000))
    _ = put("log", seq(9000))
    for block in [16, 25] { lose_block(block) }

    for attempt in ["first", "second"] {
      expect line_about("log", output_of("rescue v {attempt}"))
        == "partial     log  (from generation 4; missing bytes 16384-20479; whole from generation 3)"
      expect line_about("log", output_of("restore --in-place v"))
        == "salvaged    log  (from generation 3; a later version, in 4, is damaged)"
      lose_block(34)
    }
  })
}

test "a salvaged file's line says that it was deleted, except in a rescue" with scenarios {
  with_volume(() => {
    other = put("other", "x")
    _ = put("outbox/1", "reading")
    remove("outbox/1")
    lose_block(other)

    expect line_about("outbox/1", output_of("rescue v out"))
      == "whole       outbox/1  (from generation 3)"
    for command in ["preview v", "restore --in-place v", "get v recovered-5/report.txt"] {
      expect line_about("outbox/1", output_of(command))
        == "salvaged    outbox/1  (from generation 3; deleted in generation 4)"
    }

    expect run_command("get v outbox/1") == CommandResult { stdout: "reading" }
  })
}
