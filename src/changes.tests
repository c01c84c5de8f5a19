import system { FakeDisk }
import ./helpers { branch_at, commit, lose_block, new_volume, put, remove }
import ./survey { Survey }
import ./volume

with Fs, Disk, FileInfo, FileControl = FakeDisk.new()

// Describes the changes since a generation, which needn't be the newest sound one.
fn changes_since(generation: Generation?) -> List<Text> {
  disk = volume.open_to_read("v")
  roots = disk.ring.roots
  base = roots.first_where(root => root.generation == generation)
  expect base?.generation == generation
  survey = Survey.of_ring(disk)
  changes = since(survey.scan, base, roots)

  files = changes.files.map((path, history) => {
    described = history.newer.map(version => match version.file {
      same if same == history.base => "same {version.generation}"
      some(file) if survey.damage_in(file) is none => "intact {version.generation}"
      some(_) => "damaged {version.generation}"
      none => "deleted {version.generation}"
    })

    "{path}: {described.join(", ")}"
  })

  files.sorted() + changes.unreadable_folders.map(it => "{it.path}? {it.generation}")
}

test "new, changed, damaged and deleted files are found, and no others" {
  _ = new_volume()
  commit([("same/a", "1"), ("d/same", "2"), ("d/changed", "3"), ("gone/deep/b", "4")])
  commit([("d/changed", "5"), ("d/same", "2"), ("gone/deep/b", none), ("new/empty", "")])
  put("d/changed", "6")
  lose_block(branch_at("d/changed").block)
  expect changes_since(2) == [
    "d/changed: damaged 4, intact 3",
    "gone/deep/b: deleted 4, deleted 3",
    "new/empty: intact 4, intact 3",
  ]
  expect changes_since(4) == []
}

test "with no base, every file that can be reached is found, and none is deleted" {
  _ = new_volume()
  commit([("same/a", "1"), ("gone", "2")])
  commit([("gone", none), ("d/b", "3")])
  lose_block(branch_at("d/b").block + 1)
  expect changes_since(none)
    == ["gone: same 3, intact 2, same 1", "same/a: intact 3, intact 2, same 1", "d/? 3"]
}

test "a file may become a folder, and a folder a file" {
  _ = new_volume()
  put("a", "1")
  commit([("a", none), ("a/b", "2")])
  remove("a/b")
  put("a", "3")
  expect changes_since(2) == ["a/b: same 5, same 4, intact 3", "a: intact 5, deleted 4, deleted 3"]
  expect changes_since(3) == ["a/b: deleted 5, deleted 4", "a: intact 5, same 4"]
}

test "a lost page hides its names without making them look deleted" {
  _ = new_volume()
  names = List.filled_by(300, n => "d/{n.zero_pad(6)}")
  commit(names.map(name => (name[..], some(""))))
  first_block = volume.open_to_read("v").block_count
  commit([("d/000000", "on the first page"), ("d/000299", "on the last")])
  lose_block(first_block + 2)
  expect changes_since(2) == ["d/000299: intact 3", "d/? 3"]
}

test "entries that only moved to another page are unchanged" {
  _ = new_volume()
  names = List.filled_by(300, n => "{n.zero_pad(6)}")
  commit(names.map(name => (name[..], some(""))))
  commit([("000000", none), ("000200x", "")])
  expect changes_since(2) == ["000000: deleted 3", "000200x: intact 3"]
}

test "a history has the trees that went back to the base, but not those that hide the path" {
  _ = new_volume()
  put("d/a", "")
  put("d/a", "1")
  put("d/a", "2")
  page = branch_at("d/a").block + 1
  put("d/a", "")
  lose_block(page)
  expect changes_since(2) == ["d/a: same 5, intact 3", "d/? 4"]
}
