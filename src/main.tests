// These tests run the real main on a simulated machine.
import server/scenarios {
  CommandResult, check_all_or_nothing, check_concurrent, read_file_bytes, run_command, write_file,
}
import ./layout { block_size }

fn with_volume(scene: fn()) {
  scenarios.run(main, autostart: false, () => {
    expect run_command("create v") == CommandResult {}
    scene()
  })
}

fn image() -> List<u8> { read_file_bytes("v") else panic("the volume exists") }

// Returns the first block that the command wrote, which has the file's first bytes.
fn put(path: Str, contents: Str) -> Int {
  first_block = image().size / block_size
  expect run_command("put v {path}", input: contents) == CommandResult {}
  first_block
}

fn lose_block(block: Int) {
  var bytes = image()
  bytes[block * block_size..(block + 1) * block_size].fill(0)
  write_file("v", bytes)
}

fn failure(exit_code: Int, message: Str) -> CommandResult {
  CommandResult { exit_code, stderr: "rewind: {message}\n" }
}

test "files are put, listed, read and removed" with scenarios {
  with_volume(() => {
    _ = put("flow/monday.csv", "12.5\n")
    _ = put("alarms", "")
    expect run_command("list v")
      == CommandResult { stdout: "           0  alarms\n           5  flow/monday.csv\n" }
    expect run_command("get v flow/monday.csv") == CommandResult { stdout: "12.5\n" }
    expect run_command("remove v flow/monday.csv") == CommandResult {}
    expect run_command("get v flow/monday.csv") == failure(2, "no such file")
  })
}

test "damage is reported, and never read as data" with scenarios {
  with_volume(() => {
    lose_block(put("a", "1"))
    lose_block(put("b/c", "2") + 1)
    expect run_command("get v a")
      == failure(1, "the volume is damaged: block 16 doesn't match its checksum")
    expect run_command("list v") == CommandResult {
      ..failure(1, "the volume is damaged: block 19 doesn't match its checksum"),
      stdout: "           1  a\n",
    }
  })
}

test "a file that's missing, or isn't a volume, is left as it is" with scenarios {
  with_volume(() => {
    expect run_command("put x a") == failure(2, "\"x\": no such file or folder")
    expect read_file_bytes("x") is none

    write_file("v", "a letter")
    expect run_command("put v a") == failure(1, "no root is readable, or this isn't a volume")
    expect image() == "a letter".bytes
  })
}

test "a put happens completely or not at all" with scenarios {
  with_volume(() => {
    _ = put("a/b", "old")
    check_all_or_nothing("put v a/b", input: "new", reads: ["list v", "get v a/b"])
  })
}

test "two commands at once act as if one ran after the other" with scenarios {
  (first, second) = each(("put v a", "put v b"), ("put v a", "list v"), ("list v", "remove v c"))
  with_volume(() => {
    _ = put("c", "3")
    check_concurrent(first, second, reads: ["list v"], first_input: "1", second_input: "22")
  })
}
