// Random histories of changes, damage and restores, compared with the plain model.
import random
import system { FakeDisk, FakeStdout }
import ./helpers {
  blocks_read_by, commit, flip_bit, lose_block, new_volume, put, restore_in_vain, skip_to_block,
  take_output,
}
import ./histories {
  add_wide_folder, any_block, change_an_outbox, widen_top_folder, change_a_few_files, damage_block,
  damage_volume, swap_files_and_folders,
}
import ./layout { Branch, block_size, fanout }
import ./leaves
import ./ring { Root }
import ./model { ModelRewind }
import ./scan { blocks_per_job }
import ./simulator
import ./volume { NoRoots }
import ./tree

with Fs, Disk, FileInfo, FileControl = FakeDisk.new(), Stdout, Console = FakeStdout.new()

// Runs a preview and then a restore, and compares all that they print and save with the model. A
// restore that's refused is run again with force.
fn check_a_restore(force: Bool = false, in_place: Bool = false) {
  image = io.read("v")
  before = model.read(image)
  if before.trees.is_empty() {
    expect preview("v") fails NoRoots {}
    for is_forced in [false, true] { expect restore("v", is_forced, in_place) fails NoRoots {} }
    expect io.read("v") == image
    return
  }

  rewind = before.rewind() else {
    expect preview("v") fails NoSoundRoot {}
    for is_forced in [false, true] {
      expect restore("v", is_forced, in_place) fails NoSoundRoot {}
    }

    expect take_output() == before.verdicts().repeat(3)
    expect io.read("v") == image
    return
  }

  expect blocks_read_by(() => preview("v"))
    == before.blocks().filter(block => block * block_size < image.size)
  previewed = take_output()
  expect io.read("v") == image

  findings = before.verdicts() + rewind.losses() + rewind.warning()
  if rewind.needs_force() {
    expect restore("v", false, in_place) fails NoSpareRoot {}
    expect take_output() == findings
    expect io.read("v") == image
  }

  restore("v", force or rewind.needs_force(), in_place)
  restored = take_output()
  if rewind.newer.is_empty() {
    expect previewed
      == before.verdicts() + "The newest root is sound, so there's nothing to rewind.\n"
    expect restored == previewed
    expect io.read("v") == image
    return
  }

  expect previewed == findings + "This was a preview, and nothing was written.\n"

  base = rewind.base.generation
  generation = rewind.new_generation()
  folder = "recovered-{generation}"
  ending = if in_place {
    ", with {rewind.placed_paths().size.with_noun("file", "files")} put in place."
      + " The other versions and this list are in {folder}/.\n"
  } else {
    ". The salvaged files and this list are in {folder}/.\n"
  }

  expect restored == "{findings}Restored generation {base} as generation {generation}{ending}"
  check_restored_tree(rewind, generation, in_place)
}

fn check_restored_tree(rewind: ModelRewind, generation: Int, in_place: Bool = false) {
  folder = "recovered-{generation}"
  var after = copy model.read(io.read("v")).trees[0]
  expect after.generation == generation and after.first_damage is none
  expect after.files.swap_remove("{folder}/report.txt")?.bytes == rewind.losses().into_bytes()
  expect after.files == rewind.restored_files(folder, in_place)
}

test "restores agree with the plain model" {
  set_time_limit(120s)
  var rng = random.new(each(0..60))
  _ = new_volume()
  add_wide_folder()

  for _ in 0..3 {
    for step in 0..rng.below(20) { change_a_few_files(edit rng, step) }
    for _ in 0..1 + rng.below(6) { lose_block(any_block(edit rng)) }
    check_a_restore()
  }
}

test "they agree after flipped bits, misplaced blocks, lost roots and a volume that's cut short" {
  set_time_limit(120s)
  var rng = random.new(each(100..200))
  _ = new_volume()
  add_wide_folder()

  for _ in 0..3 {
    old_ring = io.open("v").read_exact(0, ring.ring_size) else panic("the ring is never cut")
    for step in 0..rng.below(20) { change_a_few_files(edit rng, step) }
    for _ in 0..1 + rng.below(6) { damage_volume(edit rng, old_ring) }
    check_a_restore()
  }
}

test "in-place restores agree too, after any kind of damage and after other restores" {
  set_time_limit(120s)
  var rng = random.new(each(200..260))
  _ = new_volume()
  add_wide_folder()

  for round in 0..3 {
    old_ring = io.open("v").read_exact(0, ring.ring_size) else panic("the ring is never cut")
    for step in 0..rng.below(20) { change_a_few_files(edit rng, step) }
    for _ in 0..1 + rng.below(6) { damage_volume(edit rng, old_ring) }
    check_a_restore(in_place: round == 2 or rng.below(3) > 0)
  }
}

test "they agree when files and folders keep taking each other's paths" {
  set_time_limit(120s)
  var rng = random.new(each(0..100))
  _ = new_volume()

  for _ in 0..2 {
    for step in 0..rng.below(5) { swap_files_and_folders(edit rng, step) }
    put("lost", "damaged")
    lose_block(helpers.branch_at("lost").block)
    for step in 10..10 + rng.below(10) { swap_files_and_folders(edit rng, step) }
    for _ in 0..rng.below(3) { lose_block(any_block(edit rng)) }
    check_a_restore(in_place: true)
  }
}

test "they agree when versions keep coming back, and the disk goes on lying after each restore" {
  set_time_limit(120s)
  var rng = random.new(each(0..100))
  _ = new_volume()
  if rng.below(2) == 0 { widen_top_folder() }
  for step in 0..6 { change_an_outbox(edit rng, step) }

  for round in 1..=4 {
    for step in 0..rng.below(8) { change_an_outbox(edit rng, 10 * round + step) }
    for _ in 0..1 + rng.below(3) { lose_block(any_block(edit rng)) }
    check_a_restore(in_place: rng.below(2) == 0)
  }
}

test "they agree on files with two levels of index, that cross from one of the scan's jobs to the next" {
  set_time_limit(120s)
  var rng = random.new(each(0..16))
  _ = new_volume()
  start = blocks_per_job - 1 - rng.below(fanout)
  skip_to_block(start)

  // A log grows past one full index, and its versions share their earlier leaves.
  var log = "", indexes = List<Int>()
  for step, leaves in [fanout - rng.below(2), 1 + rng.below(3), 1 + rng.below(40)] {
    for _ in 0..leaves { log.add("{log.size}".pad_end(block_size, '.')) }
    put("log", log)
    indexes.push(helpers.branch_at("log").block - rng.below(3))
    change_a_few_files(edit rng, step)
  }

  for _ in 0..1 + rng.below(2) {
    damage_block(edit rng, match rng.below(4) {
      0 => blocks_per_job - rng.below(2)
      1 => indexes[rng.below(indexes.size)]
      2 => start + rng.below(log.size / block_size)
      else => any_block(edit rng)
    })
  }

  check_a_restore()
}

// Leaves a full ring whose only sound root is the oldest, generation 2. Each later one, apart from
// `spare`, has the only intact version of a file, so it matters which one a restore replaces.
fn damage_a_full_ring(spare: Int? = none) -> ModelRewind {
  _ = new_volume()
  put("kept", "from the start")
  for n in 3..=17 {
    commit([("d/{n}", "intact"), ("d/{n - 1}", "damaged")])
    if n == spare { lose_block(helpers.branch_at("d/{n}").block) }
    lose_block(helpers.branch_at("d/{n - 1}").block)
  }

  io.sync("v")
  model.read(io.read("v")).rewind() else panic("generation 2 is sound")
}

// Returns the version of each file that a restore would salvage, or else the chosen root's.
fn newest_intact_versions() -> Map<Text, Branch> {
  disk = volume.open_to_read("v")
  rewind = plan.make(Survey.of_ring(disk), disk.ring.roots) else panic("a root is sound")
  var files = Map.of_pairs(tree.contents(disk, rewind.chosen.top).files)
  for path, fate in rewind.fates {
    if fate is :salvaged(salvage) { files[path] = salvage.file }
  }

  files
}

test "a restore that's cut short has finished, or else leaves all that it could have salvaged" {
  rewind = damage_a_full_ring()
  in_place = each(false, true)
  changes_before_fault = each(0..5)
  if each(true, false) {
    Disk.power_loss_after = changes_before_fault
  } else {
    Fs.failing_changes = [changes_before_fault]
  }

  is_finished = {
    restore("v", force: true, in_place: in_place)
    true
  } catch io.Error(_) {
    false
  }

  expect is_finished == (changes_before_fault == 4)
  Fs.failing_changes = []
  Disk.restart(each(0..10))
  _ = take_output()

  now = model.read(io.read("v"))
  if not is_finished and now.trees[0].generation == 17 {
    expect now.rewind()?.losses() == rewind.losses()
    check_a_restore(in_place: in_place)
  }

  check_restored_tree(rewind, 19, in_place)
}

test "a restore that succeeds outlasts a power cut, whichever of an earlier one's changes failed" {
  _ = new_volume()
  commit([("a", "intact"), ("b", "damaged")])
  lose_block(helpers.branch_at("b").block)
  io.sync("v")

  // A write or a sync fails, and so may each step of taking it back.
  Fs.failing_changes = [each(0..5), each(0..5), each(0..3)]
  in_place = each(false, true)
  restore("v", in_place: in_place) catch io.Error(_) {}
  Fs.failing_changes = []

  restore("v", in_place: in_place)
  restored = helpers.newest_files()
  expect restored.has(if in_place { "a=intact" } else { "recovered-3/generation-2/a=intact" })
  Disk.restart(each(0..3))
  expect helpers.newest_files() == restored
}

test "a restore with nothing to rewind doesn't write a root that it couldn't make again" {
  _ = new_volume()
  put("a", "damaged")
  lose_block(helpers.branch_at("a").block)
  if each(true, false) { restore("v") }
  put("a", "mended")

  earlier_writes = Disk.write_at.calls.size
  restore("v")
  expect Disk.write_at.calls.size == earlier_writes
}

test "a restore doesn't write a sound logger's last hour again, even if it's forced" {
  simulator.run("w", simulator.Options { hours: 2, loss: 0 })
  earlier_writes = Disk.write_at.calls.size
  restore("w", force: each(false, true))
  expect Disk.write_at.calls.size == earlier_writes
}

test "a restore spares the roots that it salvages from, in case its own write goes wrong" {
  spare = each(3, 9, 16)
  rewind = damage_a_full_ring(spare)
  restore("v")
  check_restored_tree(rewind, spare + 16)

  // Either a power cut garbles the new root, or the disk lies again and loses its top folder.
  _ = take_output()
  flip_bit(each(spare % 16, volume.open_to_read("v").newest_root().top.block), 0)
  expect model.read(io.read("v")).rewind()?.restored_files("new") == rewind.restored_files("new")
  check_a_restore()
}

test "if the disk damages an unforced restore, the next one gives every version that it salvaged" {
  set_time_limit(120s)
  var rng = random.new(each(0..150))
  _ = new_volume()

  // The oldest root is the only sound one, though a restore may have gone back to the next.
  commit([("a", ""), ("z", "7".repeat(block_size))])
  commit([("b", "damaged later"), ("d/e", ["", "old"][rng.below(2)])])
  damaged_later = helpers.branch_at("b").block
  helpers.put_damaged("c", blocks: 1, lost: [0])
  for step in 0..13 {
    if rng.below(5) == 0 {
      restore_in_vain(in_place: rng.below(2) == 0)
      expect helpers.newest_generation() == step + 5
    } else {
      put(["a", "z", "d/e"][rng.below(3)], ["", "", "7".repeat(block_size), "{step}"][rng.below(4)])
    }
  }

  lose_block(damaged_later)
  in_place = rng.below(2) == 0
  for _ in 0..4 {
    salvaged = newest_intact_versions()
    first_block = volume.open_to_read("v").block_count
    is_forced = model.read(io.read("v")).rewind()?.needs_force() == true
    _ = take_output()
    check_a_restore(in_place: in_place)
    if is_forced { return }

    disk = volume.open_to_read("v")
    lose_block(
      if rng.below(4) == 0 {
        disk.newest_root().generation % 16
      } else {
        first_block + rng.below(disk.block_count - first_block)
      }
    )

    now = newest_intact_versions()
    for path, file in salvaged { expect now.get(path) == file }
  }
}

test "there's a warning, and force matters, just if the ring has no root to spare" {
  spare: Int? = each(none, some(3), some(16))
  _ = damage_a_full_ring(spare)
  preview("v")
  expect take_output()
      .contains("no root to spare, so a restore needs --force, and replaces generation 3.")
    == (spare is none)
  check_a_restore(force: each(false, true), in_place: each(false, true))
}

test "a second restore that has no root to spare replaces the oldest, and not the logger's newest" {
  _ = damage_a_full_ring(spare: 16)
  restore_in_vain()
  _ = take_output()
  check_a_restore()
  generations = volume.open_to_read("v").ring.roots.map(root => Int(root.generation))
  expect generations == [35, 32, 17, 15, 14, 13, 12, 11, 10, 9, 8, 7, 6, 5, 4, 2]
}

test "a read error is never taken for damage" {
  set_time_limit(120s)
  _ = new_volume()
  commit([("a/b", "1"), ("c", "long".repeat(2000))])
  put("a/d", "2")
  lose_block(helpers.branch_at("a/d").block)
  image = io.read("v")
  before = model.read(image)
  findings = before.verdicts() + (before.rewind()?.losses() else "")

  // Each of a restore's calls fails in turn, until it gets as far as printing.
  for calls_before_fault in 0..100 {
    Fs.failing_calls = [calls_before_fault]
    expect restore("v") fails io.Error { .. }
    expect io.read("v") == image

    printed = take_output()
    if printed != "" {
      expect printed == findings and calls_before_fault >= before.blocks().size
      return
    }
  }

  panic("it never printed")
}

test "a restore changes nothing if its findings can't be printed" {
  _ = damage_a_full_ring()
  image = io.read("v")
  for _ in 0..each(0, 1, 2) { Stdout.write_unbuffered.answer_next(:done) }
  Stdout.write_unbuffered.answer_next(:failed(:full))
  expect restore("v", force: each(false, true)) fails io.Error { reason: :full, .. }
  expect io.read("v") == image
}

// A checksum hides a random change from the decoders, so here the checksum is forged to match.
test "a forged top folder is restored or passed over, without a panic" (edits: List<(u8, u8)>) {
  _ = new_volume()
  commit([("a", "1"), ("b/c", "2")])
  commit([("a", "3"), ("d", "long".repeat(2000))])

  {
    var disk = volume.open_to_write("v")
    base = disk.newest_root()
    var page = disk.read_verified(base.top)
    for (at, byte) in edits { page[Int(at) % 90] = byte }
    top = Branch { ..base.top, block: disk.append(page), checksum: layout.checksum(page) }
    disk.commit(Root { ..base, generation: 4, top })
  }

  var disk = volume.open_to_write("v")
  rewind = plan.make(Survey.of_ring(disk), disk.ring.roots)
  _ = restored_tree.save(edit disk, rewind else panic("generation 3 is sound"), Moment.epoch())
  contents = tree.contents(disk, disk.newest_root().top)
  expect contents.damaged_folders == []
  for (_, file) in contents.files {
    leaves.read_file(disk, file, _ => {})
  }
}
