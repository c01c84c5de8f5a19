// Tests of rescue, through the real main.
import system
import server/scenarios { CommandResult, check_concurrent, read_file, run_command, write_file }
import ../main { failure, lose_block, put, with_machine, with_volume }

test "a rescue copies whole and damaged files, and won't use its folder again" with scenarios {
  with_machine(() => {
    expect run_command("simulate a --hours 49 --lying-hours 10 --loss 30 --seed 138")
      == CommandResult { stdout: "Logged 49 hours. The disk lost 35 of the last 109 blocks.\n" }
    printed = """
      Checked 16 roots by reading 178 blocks.
        generation 50  2027-01-03T01:00:00.000Z  damaged: block 541 doesn't match its checksum
        generation 49  2027-01-03T00:00:00.000Z  damaged: block 541 doesn't match its checksum
        generation 48  2027-01-02T23:00:00.000Z  damaged: block 539 doesn't match its checksum
        generation 47  2027-01-02T22:00:00.000Z  damaged: block 526 doesn't match its checksum
        generation 46  2027-01-02T21:00:00.000Z  damaged: block 516 doesn't match its checksum
        generation 45  2027-01-02T20:00:00.000Z  damaged: block 502 doesn't match its checksum
        generation 44  2027-01-02T19:00:00.000Z  damaged: block 481 doesn't match its checksum
        generation 43  2027-01-02T18:00:00.000Z  damaged: block 461 doesn't match its checksum
        generation 42  2027-01-02T17:00:00.000Z  damaged: block 470 doesn't match its checksum
        generation 41  2027-01-02T16:00:00.000Z  damaged: block 449 doesn't match its checksum
        generation 40  2027-01-02T15:00:00.000Z  sound, and chosen
        generation 39  2027-01-02T14:00:00.000Z  sound
        generation 38  2027-01-02T13:00:00.000Z  sound
        generation 37  2027-01-02T12:00:00.000Z  sound
        generation 36  2027-01-02T11:00:00.000Z  sound
        generation 35  2027-01-02T10:00:00.000Z  sound
        whole       station-1/2027-01-01.csv  (from generation 40)
        partial     station-1/2027-01-02.csv  (from generation 44; missing bytes 32768-36863; whole from generation 43)
        whole       station-1/2027-01-03.csv  (from generation 50)
        whole       station-2/2027-01-01.csv  (from generation 40)
        partial     station-2/2027-01-02.csv  (from generation 50; missing bytes 28672-32767, 45056-47545; whole from generation 40)
        lost        station-2/2027-01-03.csv  (damaged in generation 50)
        whole       station-3/2027-01-01.csv  (from generation 40)
        whole       station-3/2027-01-02.csv  (from generation 43; a later version, in 49, is damaged)
        unreadable  ./  (generation 48 may have other changes here)
        unreadable  station-1/  (generation 45 may have other changes here)
        unreadable  station-3/  (generation 50 may have other changes here)
      5 whole, 2 partial, 1 lost, 3 unreadable.

      """

    expect run_command("rescue a out") == CommandResult { stdout: printed }
    expect read_file("out/report.txt") == printed
    expect run_command("rescue a out") == failure(2, "\"out\": it already exists")
    expect read_file("out/report.txt") == printed
  })
}

test "a rescue needs no sound root" with scenarios {
  with_machine(() => {
    expect run_command("simulate b --hours 49 --lying-hours 24 --loss 25 --seed 3")
      == CommandResult { stdout: "Logged 49 hours. The disk lost 71 of the last 267 blocks.\n" }
    printed = """
      Checked 16 roots by reading 180 blocks.
        generation 50  2027-01-03T01:00:00.000Z  damaged: block 555 doesn't match its checksum
        generation 49  2027-01-03T00:00:00.000Z  damaged: block 458 doesn't match its checksum
        generation 48  2027-01-02T23:00:00.000Z  damaged: block 458 doesn't match its checksum
        generation 47  2027-01-02T22:00:00.000Z  damaged: block 525 doesn't match its checksum
        generation 46  2027-01-02T21:00:00.000Z  damaged: block 506 doesn't match its checksum
        generation 45  2027-01-02T20:00:00.000Z  damaged: block 458 doesn't match its checksum
        generation 44  2027-01-02T19:00:00.000Z  damaged: block 493 doesn't match its checksum
        generation 43  2027-01-02T18:00:00.000Z  damaged: block 479 doesn't match its checksum
        generation 42  2027-01-02T17:00:00.000Z  damaged: block 470 doesn't match its checksum
        generation 41  2027-01-02T16:00:00.000Z  damaged: block 456 doesn't match its checksum
        generation 40  2027-01-02T15:00:00.000Z  damaged: block 300 doesn't match its checksum
        generation 39  2027-01-02T14:00:00.000Z  damaged: block 433 doesn't match its checksum
        generation 38  2027-01-02T13:00:00.000Z  damaged: block 417 doesn't match its checksum
        generation 37  2027-01-02T12:00:00.000Z  damaged: block 405 doesn't match its checksum
        generation 36  2027-01-02T11:00:00.000Z  damaged: block 390 doesn't match its checksum
        generation 35  2027-01-02T10:00:00.000Z  damaged: block 300 doesn't match its checksum
        whole       station-1/2027-01-01.csv  (from generation 49)
        partial     station-1/2027-01-02.csv  (from generation 45; missing bytes 28672-32767; whole from generation 40)
        whole       station-2/2027-01-01.csv  (from generation 49)
        partial     station-2/2027-01-02.csv  (from generation 49; missing bytes 0-8191, 45056-47545)
        whole       station-3/2027-01-01.csv  (from generation 50)
        partial     station-3/2027-01-02.csv  (from generation 50; missing bytes 4096-8191, 16384-20479, 24576-28671, 40960-45055)
        lost        station-3/2027-01-03.csv  (damaged in generation 50)
        unreadable  ./  (generation 44 may have other changes here)
        unreadable  station-1/  (generation 50 may have other changes here)
        unreadable  station-2/  (generation 50 may have other changes here)
        unreadable  station-3/  (generation 48 may have other changes here)
      3 whole, 3 partial, 1 lost, 4 unreadable.

      """

    expect run_command("rescue b out") == CommandResult { stdout: printed }
    expect read_file("out/report.txt") == printed
  })
}

test "a rescue of a sound volume copies its newest tree" with scenarios {
  with_machine(() => {
    expect run_command("simulate c --hours 2 --loss 0")
      == CommandResult { stdout: "Logged 2 hours. The disk lost 0 of the last 14 blocks.\n" }
    printed = """
      Checked 3 roots by reading 14 blocks.
        generation 3  2027-01-01T02:00:00.000Z  sound, and chosen
        generation 2  2027-01-01T01:00:00.000Z  sound
        generation 1  2027-01-01T00:00:00.000Z  sound
        whole       station-1/2027-01-01.csv  (from generation 3)
        whole       station-2/2027-01-01.csv  (from generation 3)
        whole       station-3/2027-01-01.csv  (from generation 3)
      3 whole, 0 partial, 0 lost, 0 unreadable.

      """

    expect run_command("rescue c out") == CommandResult { stdout: printed }
    expect read_file("out/report.txt") == printed
    path = "station-2/2027-01-01.csv"
    expect read_file("out/whole/{path}") == run_command("get c {path}").stdout
  })
}

test "a rescue creates nothing if no root is readable" with scenarios {
  with_machine(() => {
    write_file("junk", "not a volume\n")
    expect run_command("rescue junk out")
      == failure(1, "no root is readable, or this isn't a volume")
    expect not scenarios.main_host().edit_disk(disk => disk.is_folder("out"))
  })
}

test "a rescue shows a name as a preview does, and gives its copy the name itself" with scenarios {
  with_volume(() => {
    name = system.decode_file_name([0xfc, 'l'])
    _ = put(name, "1")
    expect run_command("rescue v out").stdout.contains("  whole       \u{fffd}[fc]l  (")
    expect read_file("out/whole/{name}") == "1"
  })
}

test "a block that's lost while a rescue runs stops it, and is never copied" with scenarios {
  with_volume(() => {
    block = put("a", "1")

    // The rescue has scanned the volume by the time that it waits for its first sync.
    scenarios.set_disk_fault(:slow(10s))
    process = scenarios.start_command("rescue v out")
    scenarios.wait(5s)
    lose_block(block)
    scenarios.set_disk_fault(:ok)

    expect process.wait_for_exit(60s) == 2
    expect process.stderr()
      == "rewind: block 16 read differently the second time; the rescue is unfinished\n"
    expect read_file("out/report.txt") is none
  })
}

test "a full disk stops a rescue" with scenarios {
  with_volume(() => {
    _ = put("a", "1".repeat(10_000))
    scenarios.main_host().edit_disk(disk => { disk.free_bytes = 5000 })
    expect run_command("rescue v out").exit_code == 2
    expect read_file("out/report.txt") is none
  })
}

test "a rescue can run beside a writer, and two can't share a folder" with scenarios {
  (first, second) = each(
    ("rescue v out", "rescue v out"),
    ("rescue v out", "put v b"),
    ("restore v", "rescue v out"),
  )

  with_volume(() => {
    lose_block(put("a", "1"))
    _ = put("b", "2")
    check_concurrent(first, second)
  })
}
