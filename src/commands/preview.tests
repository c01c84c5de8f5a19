// Tests of preview, through the real main. A restore prints the same findings.
import system
import server/scenarios { CommandResult, run_command, write_file }
import ../helpers { line_about }
import ../layout { block_size }
import ../main {
  failure, findings, image, listed_paths, lose_block, output_of, put, remove, run_without_times,
  suffer_lost_writes, with_machine, with_volume,
}

test "a preview lists every kind of change, and writes nothing" with scenarios {
  with_volume(() => {
    suffer_lost_writes()
    before = image()
    expect run_without_times("preview v")
      == CommandResult { stdout: "{findings}This was a preview, and nothing was written.\n" }
    expect image() == before
  })
}

test "a sound newest root needs no rewind, but a garbled slot is pointed out" with scenarios {
  with_volume(() => {
    _ = put("a", "1")
    var bytes = image()
    bytes[2 * block_size + 20] ^= 1
    write_file("v", bytes)
    expect run_without_times(each("preview v", "restore v")) == CommandResult {
      stdout: """
        Checked 1 root by reading 0 blocks.
          generation 1  sound, and chosen
          slot 2 of the ring is unreadable, and may have held a newer root
        The newest root is sound, so there's nothing to rewind.

        """,
    }

    expect image() == bytes
  })
}

test "a slot that the disk has blanked is pointed out, since it may have had the newest root"
    with scenarios {
  with_volume(() => {
    for generation in 2..=18 { _ = put("a", "{generation}") }
    lose_block(18 % 16)
    expect run_command("preview v").stdout.ends_with(
      "  slot 2 of the ring is unreadable, and may have held a newer root\n"
        + "The newest root is sound, so there's nothing to rewind.\n"
    )
  })
}

test "it says so if no root is sound" with scenarios {
  with_volume(() => {
    lose_block(put("a", "1"))
    lose_block(1)
    before = image()
    expect run_without_times(each("preview v", "restore v")) == CommandResult {
      ..failure(
        1,
        "no root's whole tree verifies; nothing was changed. Use rescue to copy what's left",
      ),
      stdout: """
        Checked 1 root by reading 2 blocks.
          generation 2  damaged: block 16 doesn't match its checksum
          slot 1 of the ring is unreadable, and may have held a newer root

        """,
    }

    expect image() == before
  })
}

test "a file that was overwritten with its own bytes isn't listed, even if its blocks repeat"
    with scenarios {
  with_volume(() => {
    steady = "0.0\n".repeat(5000)
    _ = put("flow", steady)
    lose_block(put("alarms", "high chlorine"))
    _ = put("flow", steady)
    expect run_command("preview v").stdout.contains("\n0 salvaged, 1 lost, 0 unreadable.\n")
  })
}

test "a deletion is put in the generation that made it, and not in a later one" with scenarios {
  with_machine(() => {
    for command in ["simulate d", "remove d station-1/2027-01-01.csv", "put d notes.txt"] {
      expect run_command(command).exit_code == 0
    }

    line =
      "  lost        station-1/2027-01-01.csv  (only its deletion in generation 52: it comes back)"
    for command in ["preview d", "restore d", "get d recovered-54/report.txt"] {
      expect run_command(command).stdout.lines().filter(it => it.contains("deletion")) == [line]
    }
  })
}

test "a tree that hides a path isn't blamed for its deletion" with scenarios {
  with_volume(() => {
    _ = put("flow/mon", "12")
    _ = put("flow/tue", "7")
    lose_block(put("alarms", "high chlorine"))

    // Generation 5 deletes the file, but its page of that folder is lost once 6 has replaced it.
    page = image().size / block_size
    expect run_command("remove v flow/mon") == CommandResult {}
    _ = put("flow/tue", "7 8")
    _ = put("flow/tue", "7 8 9")
    lose_block(page)

    expect run_command("preview v").stdout.contains(
      "  lost        flow/mon  (only its deletion in generation 6: it comes back)\n"
        + "  salvaged    flow/tue  (from generation 7)\n"
        + "  unreadable  flow/  (generation 5 may have other changes here)\n"
    )
  })
}

test "a salvaged file's line says that it was deleted, except in a rescue" with scenarios {
  with_volume(() => {
    other = put("other", "x")
    _ = put("outbox/1", "reading")
    remove("outbox/1")
    lose_block(other)

    expect line_about("outbox/1", output_of("rescue v out"))
      == "whole       outbox/1  (from generation 3)"
    for command in ["preview v", "restore --in-place v", "get v recovered-5/report.txt"] {
      expect line_about("outbox/1", output_of(command))
        == "salvaged    outbox/1  (from generation 3; deleted in generation 4)"
    }

    expect run_command("get v outbox/1") == CommandResult { stdout: "reading" }
  })
}

test "a name can't reorder the text around it on a terminal" with scenarios {
  with_volume(() => {
    lose_block(put("a\u{202e}b", "1"))
    expect run_command("list v").stdout.ends_with("  a\u{fffd}[e280ae]b\n")
    lose_block(put("c\u{202e}/d", "2") + 1)
    report = run_command("preview v").stdout
    expect report.contains("  lost        a\u{fffd}[e280ae]b  (")
    expect report.contains("  unreadable  c\u{fffd}[e280ae]/  (")
  })
}

test "two names that aren't UTF-8 don't look like one file that's both salvaged and lost"
    with scenarios {
  with_volume(() => {
    lose_block(put(system.decode_file_name([0xf6, 'l']), "1"))
    _ = put(system.decode_file_name([0xfc, 'l']), "2")
    expect listed_paths() == ["\u{fffd}[f6]l", "\u{fffd}[fc]l"]
    expect run_command("preview v").stdout.contains(
      "  lost        \u{fffd}[f6]l  (damaged in generation 3)\n"
        + "  salvaged    \u{fffd}[fc]l  (from generation 3)\n"
    )
  })
}
