import file_details
import random
import system { FakeDisk, FakeStdout }
import ./helpers { branch_at, commit, new_volume, put, put_damaged, remove, take_output }
import ./histories {
  add_wide_folder, any_block, change_an_outbox, widen_top_folder, change_a_few_files, damage_block,
  damage_volume,
}
import ./layout { block_size, fanout }
import ./model
import ./recovery { NoSoundRoot }
import ./ring
import ./simulator
import ./volume { NoRoots }

with Fs, Disk, FileInfo, FileControl = FakeDisk.new(), Stdout, Console = FakeStdout.new()

// Returns every file that the disk should have after a rescue into out, if it has only v before.
fn expected_files(image: [u8]) -> Map<Text, List<u8>> {
  plain = model.read(image)
  rescue = plain.rescue(image)
  var files = Map.of_pairs(rescue.files.map((path, bytes) => ("out/{path}", copy bytes)))
  files["out/report.txt"] = (plain.verdicts() + rescue.list).into_bytes()
  files["v"] = image
  files
}

// Compares all that a rescue prints, and the whole disk, with the model. Returns what it printed.
fn check_a_rescue() -> Text {
  image = io.read("v")
  if model.read(image).trees.is_empty() {
    expect run("v", "out") fails NoRoots {}
    expect not io.exists("out")
    return ""
  }

  run("v", "out")
  printed = take_output()
  expected = expected_files(image)
  expect printed == expected["out/report.txt"].utf8_lossy()
  expect Fs.files.keys().sorted() == expected.keys().sorted()
  for path, bytes in expected { expect Fs.files[path] == bytes }
  io.remove_tree("out")
  printed
}

test "rescues agree with the plain model, after any kind of damage and after restores" {
  set_time_limit(120s)
  var rng = random.new(each(0..80))
  _ = new_volume()
  add_wide_folder()

  for _ in 0..3 {
    old_ring = io.open("v").read_exact(0, ring.ring_size) else panic("the ring is never cut")
    for step in 0..rng.below(20) { change_a_few_files(edit rng, step) }
    for _ in 0..1 + rng.below(6) { damage_volume(edit rng, old_ring) }
    _ = check_a_rescue()

    if rng.below(2) == 0 {
      recovery.restore("v", force: true) catch NoSoundRoot(_) {}
    }

    _ = take_output()
  }
}

test "they agree when damaged files and folders keep taking each other's paths" {
  set_time_limit(120s)
  var rng = random.new(each(0..60))
  _ = new_volume()
  put_damaged("keeps the roots damaged", blocks: 1, lost: [0])

  for _ in 0..rng.below(12) {
    path = ["a", "a/b", "a/b/c", "a.b", "a-/b"][rng.below(5)]
    for _ in 0..1 + rng.below(2) {
      blocks = 1 + rng.below(3)
      with_index = if blocks == 1 { 1 } else { blocks + 1 }
      put_damaged(path, blocks, lost: List.filled_by(rng.below(3), _ => rng.below(with_index)))
    }

    remove(path)
  }

  _ = check_a_rescue()
}

test "they agree when versions keep coming back, and the disk goes on lying after each restore" {
  set_time_limit(120s)
  var rng = random.new(each(100..160))
  _ = new_volume()
  if rng.below(2) == 0 { widen_top_folder() }
  for step in 0..6 { change_an_outbox(edit rng, step) }

  for round in 1..=4 {
    for step in 0..rng.below(8) { change_an_outbox(edit rng, 10 * round + step) }
    for _ in 0..1 + rng.below(3) { helpers.lose_block(any_block(edit rng)) }
    _ = check_a_rescue()
    recovery.restore("v", force: true, in_place: rng.below(2) == 0) catch NoSoundRoot(_) {}
    _ = take_output()
  }
}

test "they agree on a logger's volume, whether or not a root is sound" {
  set_time_limit(120s)
  simulator.run("v", simulator.Options {
    hours: 26,
    lying_hours: each(10, 24),
    loss: 30,
    seed: each(1, 2, 3),
  })

  _ = take_output()
  _ = check_a_rescue()
}

test "they agree on a file with two levels of index" {
  set_time_limit(120s)
  var rng = random.new(each(0..6))
  _ = new_volume()
  var log = "", indexes = List<Int>()
  for leaves in [fanout, 2, 3] {
    for _ in 0..leaves { log.add("{log.size}".pad_end(block_size, '.')) }
    put("log", log + "end")
    indexes.push(branch_at("log").block - rng.below(3))
  }

  for block in [indexes[rng.below(3)], any_block(edit rng), 16 + rng.below(fanout)] {
    damage_block(edit rng, block)
  }

  _ = check_a_rescue()
}

test "a line points to both copies if both had to give way" {
  _ = new_volume()
  put("a", "intact")
  put_damaged("a", blocks: 2, lost: [1])
  put_damaged("keeps the roots damaged", blocks: 1, lost: [0])
  commit([("a", none), ("a/b", "intact")])
  put_damaged("a/b", blocks: 2, lost: [0])
  expect check_a_rescue().contains(
    "  partial     a  (from generation 4; missing bytes 4096-8191; whole from generation 2;"
      + " see whole-2/; see partial-4/)\n"
  )
}

// Beyond 32 files and folders, the copies are synced in another way.
fn damage_a_volume(other_files: Size) -> Map<Text, List<u8>> {
  _ = new_volume()
  commit(List.filled_by(other_files, n => "other/{n}").map(path => (path[..], some(path[..]))))
  commit([("a", "intact"), ("d/e/empty", "")])
  put_damaged("d/log", blocks: 3, lost: [0, 2])
  commit([("a", none), ("a/b", "intact".repeat(1000))])
  io.sync("v")
  expected_files(io.read("v"))
}

fn is_rescued() -> Bool {
  run("v", "out") catch io.Error(_) { return false }
  true
}

test "if report.txt is there after a power cut or a failed write, so is every copy" {
  set_time_limit(120s)
  expected = damage_a_volume(other_files: each(0, 33))
  is_power_cut = each(true, false)
  survivors = each(0..4)

  // Each of a rescue's changes goes wrong in turn, until it has made them all.
  for changes_before_fault in 0..1000 {
    changes_before = Fs.changes_tried
    if is_power_cut {
      Disk.power_loss_after = changes_before_fault
    } else {
      Fs.failing_changes = [changes_before_fault]
    }

    is_finished = is_rescued()
    has_met_fault = Fs.changes_tried > changes_before + changes_before_fault
    Fs.failing_changes = []
    Disk.restart(survivors * changes_before_fault)

    if is_finished or Fs.files.has("out/report.txt") {
      for path, bytes in expected { expect Fs.files.get(path) == bytes }
    }

    expect Fs.files.filter((path, _) => not path.starts_with("out/")).keys() == ["v"]
    expect Fs.files["v"] == expected["v"]
    if is_finished and not has_met_fault {
      expect changes_before_fault > expected.size
      return
    }

    io.remove_tree("out")
  }

  panic("it never finished")
}

test "a read error stops a rescue, and is never taken for missing bytes" {
  set_time_limit(120s)
  expected = damage_a_volume(other_files: 0)
  for calls_before_fault in 0..1000 {
    Fs.failing_calls = [calls_before_fault]
    is_finished = is_rescued()
    has_met_fault = Fs.failing_calls.is_empty()
    Fs.failing_calls = []
    if is_finished or Fs.files.has("out/report.txt") { expect Fs.files == expected }
    if not has_met_fault {
      expect is_finished
      return
    }

    io.remove_tree("out")
  }

  panic("it never finished")
}

test "a rescue whose list can't be printed has still finished" {
  expected = damage_a_volume(other_files: 0)
  Stdout.write_unbuffered.answer_next(:done)
  Stdout.write_unbuffered.answer_next(:failed(:full))
  expect run("v", "out") fails io.Error { reason: :full, .. }
  expect Fs.files == expected
}

test "a rescue changes nothing if anything is at its folder's path" {
  _ = damage_a_volume(other_files: 0)
  io.make_folders("empty")
  io.save("file", "mine")
  file_details.make_symlink("nowhere", "link")

  files_before = copy Fs.files
  folder: Path = each("empty", "file", "link", "v", ".", "empty/", "file/", "link/")
  expect run("v", folder) fails io.Error { reason: :exists, .. }
  expect take_output() == "" and Fs.files == files_before and not io.exists("nowhere")
}

test "a rescue doesn't make the folders above its own" {
  _ = damage_a_volume(other_files: 0)
  expect run("v", "a/out") fails io.Error { reason: :missing, .. }
  expect not io.exists("a")
}

test "no name leads out of the folder, or takes the place of the rescue's own" {
  _ = new_volume()
  paths: List<Text> = ["report.txt", "whole/v", "partial", "v", "...", "..\\v", "~/-rf", " "]
    + ["x".repeat(255), "{"y".repeat(255)}/".repeat(20) + "deep"]
    + ["\u{10fe2e}\u{10fe2e}/\u{10fe2e}\u{10fe2e}\u{10fe2f}v"]  // These only look like escapes.
  commit(paths.map(path => (path[..], some(path[..]))))
  expected = expected_files(io.read("v"))
  run("v", "out")
  expect Fs.files.size == expected.size and Fs.files["v"] == expected["v"]
  for path in paths {
    expect io.Folder.open_to_read("out").read_text("whole/{path}") == path
  }
}

test "a disk that takes two names for one stops a rescue, rather than have a copy overwritten" {
  _ = new_volume()
  commit([("a", "lower"), ("A", "upper")])
  Fs.ignores_case = true
  expect run("v", "out") fails io.Error { reason: :exists, .. }
  expect not io.exists("out/report.txt")
}
