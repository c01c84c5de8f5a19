// Tests of restore, with and without --force and --in-place, through the real main.
import server/scenarios {
  CommandResult, check_all_or_nothing, check_concurrent, read_file, read_file_bytes, run_command,
  write_file,
}
import ../helpers { line_about }
import ../layout { block_size }
import ../main {
  failure, findings, image, listed_paths, lose_block, output_of, put, remove, run_without_times,
  suffer_lost_writes, with_machine, with_volume, with_volume_and_no_slot_warnings,
}
import ../model

const warning =
  "The ring has no root to spare, so a restore needs --force, and replaces generation 2."
    + " If the disk fails that restore, the files salvaged from there may be lost."
    + " Copy the volume to another disk.\n"

// Makes a volume whose oldest root is the only sound one, and in which each of the other 15 has a
// file to salvage. Returns what's printed about it, up to the warning.
fn simulate_no_spare_root() -> Text {
  expect run_command("simulate v --stations 40 --hours 15 --lying-hours 15 --loss 8 --seed 200")
    == CommandResult { stdout: "Logged 15 hours. The disk lost 177 of the last 2015 blocks.\n" }

  plain = model.read(image())
  rewind = plain.rewind() else panic("generation 1 is sound")
  expect plain.verdicts().starts_with("Checked 16 roots by reading 1,884 blocks.\n")
  expect rewind.losses().ends_with("\n40 salvaged, 0 lost, 43 unreadable.\n")
  plain.verdicts() + rewind.losses()
}

// Fills the ring with damaged roots, so that the next slot has the only sound one, generation 2.
fn damage_all_but_the_oldest() {
  _ = put("a", "kept")
  lose_block(put("b", "lost"))
  for n in 4..=17 { _ = put("c", "{n}") }
}

fn seq(last: Int) -> Text { List.filled_by(last, n => "{n + 1}\n").join("") }

test "a restore brings back the chosen tree, and attaches what it salvaged" with scenarios {
  with_volume(() => {
    suffer_lost_writes()
    expect run_without_times("restore v") == CommandResult {
      stdout: "{findings}Restored generation 4 as generation 11."
        + " The salvaged files and this list are in recovered-11/.\n",
    }

    expect listed_paths().map(path => "{path}={run_command("get v {path}").stdout}") == [
      "flow/mon=12",
      "flow/tue=7",
      "recovered-11/generation-10/flow/wed=9",
      "recovered-11/generation-7/flow/tue=7 8",
      "recovered-11/report.txt=Rewinding{findings.cut_text("Rewinding").1 else ""}",
      "scratch=x",
    ]

    restored = image()
    expect run_command("restore v").stdout.ends_with("there's nothing to rewind.\n")
    expect image() == restored
  })
}

test "the recovery folder never takes a name that's in use" with scenarios {
  with_volume(() => {
    _ = put("recovered-5", "a file")
    _ = put("recovered-5-2/report.txt", "a folder")
    lose_block(put("a", "1"))
    expect run_command("restore v").exit_code == 0
    expect listed_paths() == ["recovered-5", "recovered-5-2/report.txt", "recovered-5-3/report.txt"]
  })
}

test "a volume that was cut short is restored" with scenarios {
  with_volume(() => {
    _ = put("a", "kept")
    end = put("b", "cut off") * block_size + each(0, 100, block_size + 10)
    write_file("v", image()[..end])
    expect run_command("restore v").stdout.contains("  unreadable  ./  (generation 3 ")
    expect listed_paths() == ["a", "recovered-4/report.txt"]
  })
}

test "the only sound root isn't replaced, so a disk that lies again does no harm" with scenarios {
  with_volume(() => {
    damage_all_but_the_oldest()
    expect run_command("restore v").stdout.contains("Restored generation 2 as generation 19.")

    lose_block(image().size / block_size - 1)
    expect run_command("restore v").stdout.contains("Restored generation 2 as generation 20.")
    expect run_command("get v recovered-20/generation-17/c") == CommandResult { stdout: "17" }
  })
}

test "a restore that has no root to spare is refused, so that the volume can be copied first"
    with scenarios {
  with_machine(() => {
    found = simulate_no_spare_root()
    before = image()
    expect run_command("restore v") == CommandResult {
      ..failure(
        2,
        "the ring has no root to spare; nothing was changed. Copy the volume, and then use --force",
      ),
      stdout: found + warning,
    }

    expect run_command("preview v")
      == CommandResult { stdout: "{found}{warning}This was a preview, and nothing was written.\n" }
    expect image() == before

    expect run_command("restore --force v") == CommandResult {
      stdout: "{found}{warning}Restored generation 1 as generation 18."
        + " The salvaged files and this list are in recovered-18/.\n",
    }
  })
}

test "--force doesn't change a volume that's sound, or one that has no sound root" with scenarios {
  with_machine(() => {
    expect run_command("simulate w --hours 2 --loss 0")
      == CommandResult { stdout: "Logged 2 hours. The disk lost 0 of the last 14 blocks.\n" }
    sound = read_file_bytes("w")
    expect run_command("restore --force w") == CommandResult {
      stdout: """
        Checked 3 roots by reading 14 blocks.
          generation 3  2027-01-01T02:00:00.000Z  sound, and chosen
          generation 2  2027-01-01T01:00:00.000Z  sound
          generation 1  2027-01-01T00:00:00.000Z  sound
        The newest root is sound, so there's nothing to rewind.

        """,
    }

    expect read_file_bytes("w") == sound

    expect run_command("simulate v --lying-hours 24")
      == CommandResult { stdout: "Logged 50 hours. The disk lost 43 of the last 267 blocks.\n" }
    hopeless = image()
    expect run_command("restore --force v") == CommandResult {
      ..failure(
        1,
        "no root's whole tree verifies; nothing was changed. Use rescue to copy what's left",
      ),
      stdout: model.read(hopeless).verdicts(),
    }

    expect image() == hopeless
  })
}

test "a restore happens completely or not at all" with scenarios {
  set_time_limit(120s)
  with_volume_and_no_slot_warnings(() => {
    if each(true, false) { suffer_lost_writes() } else { damage_all_but_the_oldest() }
    check_all_or_nothing("restore v", reads: ["list v", "get v recovered-11/report.txt"])
  })
}

test "a second restore lasts, though the first couldn't sync its root or take it back"
    with scenarios {
  faults = "error(Disk.sync_yielding, 2, failed(other)), error(Disk.write_at, 3, failed(other)),"
    + " late_power_loss(after_failed_sync, 1)"
  with_volume(() => {
    suffer_lost_writes()
    check_all_or_nothing("restore v", reads: ["list v"], replay: faults)
  })
}

test "a restore takes turns with other writers" with scenarios {
  (first, second) = each(
    ("restore v", "restore v"),
    ("restore v", "put v c"),
    ("put v c", "restore v"),
    ("list v", "restore v"),
    ("restore --in-place v", "restore v"),
    ("restore --in-place v", "put v b"),
    ("list v", "restore --in-place v"),
  )

  with_volume(() => {
    lose_block(put("a", "1"))
    _ = put("b", "2")
    check_concurrent(first, second, reads: ["list v"])
  })
}

test "an in-place restore puts salvaged files at their own paths, and keeps the old versions"
    with scenarios {
  with_machine(() => {
    expect run_command("simulate a")
      == CommandResult { stdout: "Logged 50 hours. The disk lost 1 of the last 24 blocks.\n" }
    expect run_command("restore --in-place a") == CommandResult {
      stdout: """
        Checked 16 roots by reading 225 blocks.
          generation 51  2027-01-03T02:00:00.000Z  damaged: block 545 doesn't match its checksum
          generation 50  2027-01-03T01:00:00.000Z  damaged: block 545 doesn't match its checksum
          generation 49  2027-01-03T00:00:00.000Z  damaged: block 545 doesn't match its checksum
          generation 48  2027-01-02T23:00:00.000Z  sound, and chosen
          generation 47  2027-01-02T22:00:00.000Z  sound
          generation 46  2027-01-02T21:00:00.000Z  sound
          generation 45  2027-01-02T20:00:00.000Z  sound
          generation 44  2027-01-02T19:00:00.000Z  sound
          generation 43  2027-01-02T18:00:00.000Z  sound
          generation 42  2027-01-02T17:00:00.000Z  sound
          generation 41  2027-01-02T16:00:00.000Z  sound
          generation 40  2027-01-02T15:00:00.000Z  sound
          generation 39  2027-01-02T14:00:00.000Z  sound
          generation 38  2027-01-02T13:00:00.000Z  sound
          generation 37  2027-01-02T12:00:00.000Z  sound
          generation 36  2027-01-02T11:00:00.000Z  sound
        Rewinding to generation 48 affects these files:
          salvaged    station-1/2027-01-02.csv  (from generation 51)
          salvaged    station-1/2027-01-03.csv  (from generation 51)
          salvaged    station-2/2027-01-02.csv  (from generation 51)
          salvaged    station-2/2027-01-03.csv  (from generation 51)
          lost        station-3/2027-01-02.csv  (damaged in generation 51)
          salvaged    station-3/2027-01-03.csv  (from generation 51)
        5 salvaged, 1 lost, 0 unreadable.
        Restored generation 48 as generation 52, with 5 files put in place. The other versions and this list are in recovered-52/.

        """,
    }

    expect run_command("list a").stdout.lines() == [
      "       45566  recovered-52/generation-48/station-1/2027-01-02.csv",
      "       45566  recovered-52/generation-48/station-2/2027-01-02.csv",
      "         454  recovered-52/report.txt",
      "       47546  station-1/2027-01-01.csv",
      "       47546  station-1/2027-01-02.csv",
      "        3986  station-1/2027-01-03.csv",
      "       47546  station-2/2027-01-01.csv",
      "       47546  station-2/2027-01-02.csv",
      "        3986  station-2/2027-01-03.csv",
      "       47546  station-3/2027-01-01.csv",
      "       45566  station-3/2027-01-02.csv",
      "        3986  station-3/2027-01-03.csv",
    ]
  })
}

test "an in-place restore can be forced, and counts a single file" with scenarios {
  with_machine(() => {
    expect run_command("simulate b --stations 2 --hours 4 --lying-hours 2 --loss 30 --seed 7")
      == CommandResult { stdout: "Logged 4 hours. The disk lost 4 of the last 16 blocks.\n" }
    expect run_command("restore --in-place --force b") == CommandResult {
      stdout: """
        Checked 5 roots by reading 24 blocks.
          generation 5  2027-01-01T04:00:00.000Z  damaged: block 36 doesn't match its checksum
          generation 4  2027-01-01T03:00:00.000Z  damaged: block 27 doesn't match its checksum
          generation 3  2027-01-01T02:00:00.000Z  sound, and chosen
          generation 2  2027-01-01T01:00:00.000Z  sound
          generation 1  2027-01-01T00:00:00.000Z  sound
        Rewinding to generation 3 affects these files:
          lost        station-1/2027-01-01.csv  (damaged in generation 5)
          salvaged    station-2/2027-01-01.csv  (from generation 4; a later version, in 5, is damaged)
        1 salvaged, 1 lost, 0 unreadable.
        Restored generation 3 as generation 6, with 1 file put in place. The other versions and this list are in recovered-6/.

        """,
    }

    expect run_command("list b").stdout.lines() == [
      "        3986  recovered-6/generation-3/station-2/2027-01-01.csv",
      "         242  recovered-6/report.txt",
      "        3986  station-1/2027-01-01.csv",
      "        5966  station-2/2027-01-01.csv",
    ]
  })
}

test "an in-place restore of a sound volume has nothing to rewind" with scenarios {
  with_machine(() => {
    expect run_command("simulate c --hours 2 --loss 0")
      == CommandResult { stdout: "Logged 2 hours. The disk lost 0 of the last 14 blocks.\n" }
    expect run_command("restore --in-place c") == CommandResult {
      stdout: """
        Checked 3 roots by reading 14 blocks.
          generation 3  2027-01-01T02:00:00.000Z  sound, and chosen
          generation 2  2027-01-01T01:00:00.000Z  sound
          generation 1  2027-01-01T00:00:00.000Z  sound
        The newest root is sound, so there's nothing to rewind.

        """,
    }
  })
}

test "with no sound root or none to spare, --in-place changes nothing about a refusal"
    with scenarios {
  with_machine(() => {
    if each(true, false) {
      _ = simulate_no_spare_root()
    } else {
      expect run_command("simulate v --lying-hours 24").exit_code == 0
    }

    before = image()
    refusal = run_command("restore v")
    expect refusal.exit_code != 0
    expect run_command("restore --in-place v") == refusal
    expect image() == before
  })
}

test "a file that went back to the chosen root's version is salvaged in that version"
    with scenarios {
  block = "7.2\n".repeat(1024)
  (contents, between): (Str, Str?) =
    each(("", some("reading")), (block, some(block + "7.3\n")), ("", none))
  with_volume(() => {
    _ = put("outbox", contents)
    other = put("other", "x")
    if between is some(text) { _ = put("outbox", text) } else { remove("outbox") }
    _ = put("outbox", contents)
    lose_block(other)

    expect line_about("outbox", output_of("rescue v out"))
      == "whole       outbox  (from generation 5)"
    expect read_file("out/whole/outbox") == contents
    expect line_about("outbox", output_of("restore --in-place v"))
      == "salvaged    outbox  (from generation 5)"
    expect run_command("get v outbox") == CommandResult { stdout: contents }
  })
}

test "an in-place restore that the disk damages doesn't hide an earlier loss" with scenarios {
  with_volume(() => {
    _ = put("other", "x")
    _ = put("log", seq(2000))
    _ = put("log", seq(9000))
    for block in [16, 25] { lose_block(block) }

    for attempt in ["first", "second"] {
      expect line_about("log", output_of("rescue v {attempt}"))
        == "partial     log  (from generation 4; missing bytes 16384-20479; whole from generation 3)"
      expect line_about("log", output_of("restore --in-place v"))
        == "salvaged    log  (from generation 3; a later version, in 4, is damaged)"
      lose_block(34)
    }
  })
}

test "an in-place restore happens completely or not at all" with scenarios {
  set_time_limit(120s)
  with_volume_and_no_slot_warnings(() => {
    suffer_lost_writes()
    check_all_or_nothing("restore --in-place v", reads: [
      "list v",
      "get v flow/tue",
      "get v recovered-11/generation-4/flow/tue",
    ])
  })
}

test "the help describes --in-place" with scenarios {
  with_volume(() => {
    expect run_command(each("--help", "restore --help")).stdout.contains("at their own paths")
    expect run_command("restore --help").stdout.contains("\n  --in-place  ")
  })
}
