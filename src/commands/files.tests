// Tests of create, put, remove, get and list, through the real main.
import server/scenarios {
  CommandResult, check_all_or_nothing, check_concurrent, read_file_bytes, run_command, write_file,
}
import ../layout { block_size }
import ../main { failure, image, lose_block, put, slot_warning, with_machine, with_volume }

test "files are put, listed, read and removed" with scenarios {
  with_volume(() => {
    _ = put("flow/monday.csv", "12.5\n")
    _ = put("alarms", "")
    expect run_command("list v")
      == CommandResult { stdout: "           0  alarms\n           5  flow/monday.csv\n" }
    expect run_command("get v flow/monday.csv") == CommandResult { stdout: "12.5\n" }
    expect run_command("remove v flow/monday.csv") == CommandResult {}
    expect run_command("get v flow/monday.csv") == failure(2, "no such file")
  })
}

test "damage is reported, and never read as data" with scenarios {
  with_volume(() => {
    lose_block(put("a", "1"))
    lose_block(put("b/c", "2") + 1)
    expect run_command("get v a")
      == failure(1, "the volume is damaged: block 16 doesn't match its checksum")
    expect run_command("list v") == CommandResult {
      ..failure(1, "the volume is damaged: block 19 doesn't match its checksum"),
      stdout: "           1  a\n",
    }
  })
}

test "a file that's missing, or isn't a volume, is left as it is" with scenarios {
  with_volume(() => {
    expect run_command("put x a") == failure(2, "\"x\": no such file or folder")
    expect read_file_bytes("x") is none

    write_file("v", "a letter")
    expect run_command("put v a") == failure(1, "no root is readable, or this isn't a volume")
    expect image() == "a letter".bytes
  })
}

test "a damaged log isn't replaced, but it can be removed, and other files can be put"
    with scenarios {
  with_machine(() => {
    log = "station-3/2027-01-02.csv"
    expect run_command("simulate v")
      == CommandResult { stdout: "Logged 50 hours. The disk lost 1 of the last 24 blocks.\n" }
    before = image()
    for input in ["reading\n", ""] {
      expect run_command("put v {log}", input: input)
        == failure(1, "the volume is damaged: block 545 doesn't match its checksum")
    }

    expect image() == before
    expect run_command("preview v").stdout.ends_with(
      "  lost        {log}  (damaged in generation 51)\n"
        + "  salvaged    station-3/2027-01-03.csv  (from generation 51)\n"
        + "5 salvaged, 1 lost, 0 unreadable.\n"
        + "This was a preview, and nothing was written.\n"
    )

    _ = put("station-3/2027-01-03.csv", "reading\n")
    expect run_command("remove v {log}") == CommandResult {}
    _ = put(log, "reading\n")
    expect run_command("list v").stdout.lines() == [
      "       47546  station-1/2027-01-01.csv",
      "       47546  station-1/2027-01-02.csv",
      "        3986  station-1/2027-01-03.csv",
      "       47546  station-2/2027-01-01.csv",
      "       47546  station-2/2027-01-02.csv",
      "        3986  station-2/2027-01-03.csv",
      "       47546  station-3/2027-01-01.csv",
      "           8  station-3/2027-01-02.csv",
      "           8  station-3/2027-01-03.csv",
    ]
  })
}

test "whichever block is lost, put refuses a file that get can't read, and in the same words"
    with scenarios {
  set_time_limit(120s)
  contents = "7.2\n".repeat(each(1, 1024, 2500))
  input = each("", "reading\n", contents)
  with_volume(() => {
    first_block = put("flow/log", contents)
    sound = image()
    for block in first_block..sound.size / block_size {
      lose_block(block)
      damaged = image()
      read = run_command("get v flow/log")
      expect read.exit_code == 1
      expect run_command("put v flow/log", input: input) == CommandResult { ..read, stdout: "" }
      expect image() == damaged
      write_file("v", sound)
    }

    _ = put("flow/log", input)
    expect run_command("get v flow/log") == CommandResult { stdout: input }
  })
}

test "a lost newest root is pointed out by get, and by the put that takes its slot" with scenarios {
  with_volume(() => {
    for version in 1..=20 { _ = put("f", "{version}") }
    lose_block(5)
    expect run_command("get v f") == CommandResult { stdout: "19", stderr: slot_warning(5) }
    expect run_command("put v f", input: "21") == CommandResult { stderr: slot_warning(5) }
    expect run_command("get v f") == CommandResult { stdout: "21" }
  })
}

test "each file command first warns of the slots that a preview points out, and then carries on"
    with scenarios {
  set_time_limit(120s)
  newest = each(3, 18)
  slots: List<Int> = each([1], [0, 1, 15], [7, 9])
  with_volume(() => {
    for generation in 2..=newest { _ = put("f", "{generation}") }
    sound = image()
    var garbled = copy sound
    for slot in slots { garbled[slot * block_size + 20] ^= 1 }
    write_file("v", garbled)
    warnings = run_command("preview v").stdout
      .lines()
      .filter(line => line.starts_with("  slot "))
      .map(line => "rewind: {line.trim()}\n")
    expect warnings == slots.map(slot => slot_warning(slot))

    for command in [
      "get v f", "get v g", "list v", "put v f", "put v f/g", "remove v f", "remove v g",
    ] {
      write_file("v", sound)
      usual = run_command(command)
      listing = run_command("list v").stdout
      write_file("v", garbled)
      expect run_command(command)
        == CommandResult { ..usual, stderr: warnings.join("") + usual.stderr }
      expect run_command("list v").stdout == listing
    }
  })
}

test "a put happens completely or not at all" with scenarios {
  with_volume(() => {
    _ = put("a/b", "old")
    check_all_or_nothing("put v a/b", input: "new", reads: ["list v", "get v a/b"])
  })
}

test "two commands at once act as if one ran after the other" with scenarios {
  (first, second) = each(("put v a", "put v b"), ("put v a", "list v"), ("list v", "remove v c"))
  with_volume(() => {
    _ = put("c", "3")
    check_concurrent(first, second, reads: ["list v"], first_input: "1", second_input: "22")
  })
}
