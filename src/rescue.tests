import random
import system { FakeDisk, FakeStdout }
import ./helpers { branch_at, commit, new_volume, put, put_damaged, remove }
import ./histories { add_wide_folder, any_block, change_a_few_files, damage_block, damage_volume }
import ./layout { block_size, fanout }
import ./model
import ./recovery { NoSoundRoot }
import ./ring
import ./simulator
import ./volume { NoRoots }

with Fs, Disk, FileInfo, FileControl = FakeDisk.new(), Stdout, Console = FakeStdout.new()

fn take_output() -> Text { replace(edit Stdout.out, []).utf8_lossy() }

// Returns every file that the disk should have after a rescue into out, if it has only v before.
fn expected_files(image: [u8]) -> Map<Text, List<u8>> {
  plain = model.read(image)
  rescue = plain.rescue(image)
  var files = Map.of_pairs(rescue.files.map((path, bytes) => ("out/{path}", copy bytes)))
  files["out/report.txt"] = (plain.verdicts() + rescue.list).into_bytes()
  files["v"] = image
  files
}

// Compares all that a rescue prints, and the whole disk, with the model. Returns what it printed.
fn check_a_rescue() -> Text {
  image = io.read("v")
  if model.read(image).trees.is_empty() {
    expect run("v", "out") fails NoRoots {}
    expect not io.exists("out")
    return ""
  }

  run("v", "out")
  printed = take_output()
  expected = expected_files(image)
  expect printed == expected["out/report.txt"].utf8_lossy()
  expect Fs.files.keys().sorted() == expected.keys().sorted()
  for path, bytes in expected { expect Fs.files[path] == bytes }
  io.remove_tree("out")
  printed
}

test "rescues agree with the plain model, after any kind of damage and after restores" {
  set_time_limit(120s)
  var rng = random.new(each(0..80))
  _ = new_volume()
  add_wide_folder()

  for _ in 0..3 {
    old_ring = io.open("v").read_exact(0, ring.ring_size) else panic("the ring is never cut")
    for step in 0..rng.below(20) { change_a_few_files(edit rng, step) }
    for _ in 0..1 + rng.below(6) { damage_volume(edit rng, old_ring) }
    _ = check_a_rescue()

    if rng.below(2) == 0 {
      recovery.restore("v", force: true) catch NoSoundRoot(_) {}
    }

    _ = take_output()
  }
}

test "they agree when damaged files and folders keep taking each other's paths" {
  set_time_limit(120s)
  var rng = random.new(each(0..60))
  _ = new_volume()
  put_damaged("keeps the roots damaged", blocks: 1, lost: [0])

  for _ in 0..rng.below(12) {
    path = ["a", "a/b", "a/b/c", "a.b", "a-/b"][rng.below(5)]
    for _ in 0..1 + rng.below(2) {
      blocks = 1 + rng.below(3)
      with_index = if blocks == 1 { 1 } else { blocks + 1 }
      put_damaged(path, blocks, lost: List.filled_by(rng.below(3), _ => rng.below(with_index)))
    }

    remove(path)
  }

  _ = check_a_rescue()
}

test "they agree on a logger's volume, whether or not a root is sound" {
  set_time_limit(120s)
  simulator.run("v", simulator.Options {
    hours: 26,
    lying_hours: each(10, 24),
    loss: 30,
    seed: each(1, 2, 3),
  })

  _ = take_output()
  _ = check_a_rescue()
}

test "they agree on a file with two levels of index" {
  set_time_limit(120s)
  var rng = random.new(each(0..6))
  _ = new_volume()
  var log = "", indexes = List<Int>()
  for leaves in [fanout, 2, 3] {
    for _ in 0..leaves { log.add("{log.size}".pad_end(block_size, '.')) }
    put("log", log + "end")
    indexes.push(branch_at("log").block - rng.below(3))
  }

  for block in [indexes[rng.below(3)], any_block(edit rng), 16 + rng.below(fanout)] {
    damage_block(edit rng, block)
  }

  _ = check_a_rescue()
}

test "a line points to both copies if both had to give way" {
  _ = new_volume()
  put("a", "intact")
  put_damaged("a", blocks: 2, lost: [1])
  put_damaged("keeps the roots damaged", blocks: 1, lost: [0])
  commit([("a", none), ("a/b", "intact")])
  put_damaged("a/b", blocks: 2, lost: [0])
  expect check_a_rescue().contains(
    "  partial     a  (from generation 4; missing bytes 4096-8191; whole from generation 2;"
      + " see whole-2/; see partial-4/)\n"
  )
}
