// Random histories of changes, lost blocks and restores, compared with the plain model.
import random
import system { FakeDisk }
import ./helpers { commit, lose_block, new_volume }
import ./layout { Branch }
import ./leaves
import ./ring { Root }
import ./model { ModelFile, ModelTree }
import ./volume { Damage, NoRoots }

with Fs, Disk, FileInfo, FileControl = FakeDisk.new()

// Some of these are folders of others. The long ones take several pages of one folder.
fn any_path(edit rng: random.Rng) -> Text {
  if rng.below(3) == 0 { return wide_path(rng.below(40)) }
  ["a", "b", "c", "a/x", "a/y", "b/x", "a/x/z", "d/e/f", "d/e/g"][rng.below(9)]
}

fn wide_path(n: Int) -> Text { "wide/{n}{"w".repeat(240)}" }

fn change_a_few_files(edit rng: random.Rng, step: Int) {
  changes = List.filled_by(1 + rng.below(2), _ => {
    contents = "{step},".repeat([0, 1, 1, 1, 3000][rng.below(5)])
    (any_path(edit rng), if rng.below(4) == 0 { none } else { some(contents) })
  })

  // The file system refuses some changes, and then commits nothing.
  commit(changes.map(((path, contents)) => (path[..], contents.map(text => text[..])))) catch e {
    if e is io.Error(error) { fail error }
  }
}

// Returns each path that differs in a newer tree, with its newest intact version if it has one.
fn expected_fates(base: ModelTree, newer: [ModelTree]) -> Map<Text, (Int, ModelFile)?> {
  var fates = Map<Text, (Int, ModelFile)?>()
  for tree in reverse newer {
    for path, file in tree.files {
      if base.files.get(path) == file { continue }
      if file.bytes is not none {
        fates[path] = (tree.generation, file)
      } else if not fates.has(path) {
        fates[path] = none
      }
    }

    for path, _ in base.files {
      if tree.files.has(path) or fates.has(path) { continue }
      if not may_be_hidden(tree, path) { fates[path] = none }
    }
  }

  fates
}

// Whether the first name on the path that the tree doesn't show would be in an unreadable folder.
fn may_be_hidden(tree: ModelTree, path: Str) -> Bool {
  var folder = ""
  for name in path.split('/') {
    below = "{folder}{name}/"
    if tree.files.has("{folder}{name}") { return false }
    is_shown = tree.files.any((other, _) => other.starts_with(below))
      or tree.unreadable_folders.any(other => other.starts_with(below))
    if not is_shown { return tree.unreadable_folders.has(folder) }
    folder = below
  }

  false
}

fn plan_for(disk: Volume) -> Plan? {
  plan.make(Survey(Scan(disk, disk.ring.roots.map(root => root.top))), disk.ring.roots)
}

fn check_a_restore() {
  var disk = volume.open_to_write("v")
  found = plan_for(disk)
  trees = model.trees(io.read("v"))
  position = trees.find_where(tree => tree.is_sound()) else {
    expect found is none
    return
  }

  rewind = found else panic("a sound root was missed")
  base = trees[position]
  newer = trees[..position]
  expect rewind.chosen.generation == base.generation
  expect Set.of(rewind.unreadable_folders.map(folder => folder.path))
    == Set.of(newer.flat_map(tree => tree.unreadable_folders))

  fates = expected_fates(base, newer)
  listed = report.losses(rewind).lines().filter_map(line => {
    [label, path, ..] = line.words().list() else return none
    if label == "salvaged" or label == "lost" { "{label} {path}" } else { none }
  })

  expect listed.sorted()
    == fates.map((path, fate) => "{if fate is none { "lost" } else { "salvaged" }} {path}").sorted()
  if newer.is_empty() { return }

  folder = apply(edit disk, rewind, Moment.epoch())
  var expected = copy base.files
  for path, fate in fates {
    if fate is some((generation, file)) {
      expected["{folder}/generation-{generation}/{path}"] = file
    }
  }

  var restored = model.trees(io.read("v")).remove(0)
  expect restored.is_sound()
  expect restored.files.swap_remove("{folder}/report.txt") is not none
  expect restored.files == expected
}

test "restores agree with the plain model" {
  set_time_limit(120s)
  var rng = random.new(each(0..60))
  _ = new_volume()
  commit(List.filled_by(30, n => wide_path(n)).map(path => (path[..], some(""))))

  for _ in 0..3 {
    for step in 0..rng.below(20) { change_a_few_files(edit rng, step) }

    // Most losses are recent, but some are anywhere, even in the ring.
    end = volume.open_to_read("v").block_count
    for _ in 0..1 + rng.below(6) {
      lose_block(if rng.below(6) == 0 { rng.below(end) } else { end - 1 - rng.below(min(end, 30)) })
    }

    check_a_restore()
  }
}

// A checksum hides a random change from the decoders, so here the checksum is forged to match.
test "a forged top folder is restored or passed over, without a panic" (edits: List<(u8, u8)>) {
  _ = new_volume()
  commit([("a", "1"), ("b/c", "2")])
  commit([("a", "3"), ("d", "long".repeat(2000))])

  {
    var disk = volume.open_to_write("v")
    base = disk.newest_root()
    var page = disk.read_verified(base.top)
    for (at, byte) in edits { page[Int(at) % 90] = byte }
    top = Branch { ..base.top, block: disk.append(page), checksum: layout.checksum(page) }
    disk.commit(Root { ..base, generation: 4, top })
  }

  var disk = volume.open_to_write("v")
  _ = apply(edit disk, plan_for(disk) else panic("generation 3 is sound"), Moment.epoch())
  contents = tree.contents(disk, disk.newest_root().top)
  expect contents.damaged_folders == []
  for (_, file) in contents.files {
    leaves.read_file(disk, file, _ => {})
  }
}
