import system { FakeDisk }
import ./helpers { branch_at, commit, lose_block, new_volume, newest_files, put, remove }
import ./volume { Damage }

with Fs, Disk, FileInfo, FileControl = FakeDisk.new()

test "folders come and go with their files" {
  _ = new_volume()
  commit([("a/b/c", "1"), ("a/d", ""), ("e", "3")])
  expect newest_files() == ["a/b/c=1", "a/d=", "e=3"]

  remove("a/b/c")
  put("a/b", "now a file")
  expect newest_files() == ["a/b=now a file", "a/d=", "e=3"]

  commit([("a/b", none), ("a/d", none), ("e", none)])
  expect volume.open_to_read("v").ring.roots[0].top.is_empty()
}

test "a file can take the name of a folder that the same draft has emptied" {
  _ = new_volume()
  commit([("a/b/c", "1"), ("a/d", "2"), ("e/f", "3"), ("e/g", "4")])
  commit([("a/b/c", none), ("a/d", none), ("a", "5"), ("e/f", none)])
  expect newest_files() == ["a=5", "e/g=4"]

  expect commit([("a", none), ("a/b", "6"), ("a", "7")]) fails PathProblem.is_folder
  commit([("e/g", none), ("e/h", "8")])
  expect newest_files() == ["a=5", "e/h=8"]
}

test "a removal returns the file, and one that fails leaves no folder in the way" {
  _ = new_volume()
  put("a/b", "1")
  file = branch_at("a/b")

  var disk = volume.open_to_write("v")
  var draft = Draft(disk, disk.newest_root())
  expect draft.remove(disk, ["x", "y", "z"]) fails PathProblem.missing
  expect draft.remove(disk, ["a", "c"]) fails PathProblem.missing
  expect draft.remove(disk, ["a", "b"]) == file
  draft.attach(disk, ["x"], file)
  draft.commit(edit disk, Moment.epoch())
  expect newest_files() == ["x=1"]
}

test "a commit writes only the file and the folders above it" {
  _ = new_volume()
  commit([("a/b", "1"), ("c/d", "2")])
  before = volume.open_to_read("v").block_count
  put("a/b", "3")
  expect volume.open_to_read("v").block_count == before + 3
}

test "a path has to name a file" {
  _ = new_volume()
  put("a/b", "1")
  expect put("a", "2") fails PathProblem.is_folder
  expect put("a/b/c", "2") fails PathProblem.below_file
  expect remove("a") fails PathProblem.is_folder
  expect remove("x/y") fails PathProblem.missing
  expect put(each("", "/a", "a/", "a//b", "..", "a\nb"), "2") fails PathProblem.invalid
  expect branch_at("a") fails PathProblem.is_folder
  expect branch_at("a/b/c") fails PathProblem.below_file
  expect branch_at("a/c") fails PathProblem.missing
  expect newest_files() == ["a/b=1"]
}

test "a damaged folder isn't rewritten, or taken for an empty one" {
  _ = new_volume()
  put("a/b", "1")
  lose_block(17)
  expect put("a/c", "2") fails Damage { block: 17, .. }
  expect branch_at("a/b") fails Damage { block: 17, .. }
}
