// In-place restores in which paths get in each other's way. They go through the whole restore, so
// that they show where every version ends up.
import system { FakeDisk, FakeStdout }
import ./helpers {
  branch_at, commit, lose_block, lose_report, newest_files, put, remove, start_with, take_output,
}
import ./recovery

with Fs, Disk, FileInfo, FileControl = FakeDisk.new(), Stdout, Console = FakeStdout.new()

// Returns the files that a restore leaves, apart from its report.
fn restore_in_place(count: Str) -> List<Text> {
  recovery.restore("v", in_place: true)
  expect take_output().contains(", with {count} put in place.")
  newest_files().filter(file => not file.contains("=Rewinding to generation 2"))
}

test "a lost file stays as it was, whether it was damaged or deleted" {
  start_with([("a", "old"), ("b", "old")])
  commit([("a", "damaged"), ("b", none)])
  lose_block(branch_at("a").block)
  expect restore_in_place("0 files") == ["a=old", "b=old"]
}

test "a salvaged file is put in place even if it's empty, or was later deleted" {
  start_with([("a", "old"), ("b", "")])
  commit([("a", ""), ("b", "new"), ("c/d", "new")])
  remove("c/d")
  expect restore_in_place("3 files") == [
    "a=",
    "b=new",
    "c/d=new",
    "recovered-6/generation-2/a=old",
    "recovered-6/generation-2/b=",
  ]
}

test "a lost file keeps its place from a salvaged one that's above or below it" {
  (kept, salvaged) = each(("a", "a/b"), ("a", "a/b/c"), ("a/b", "a"), ("a/b/c", "a"))
  start_with([(kept, "old")])
  commit([(kept, none), (salvaged, "new"), ("ab", "new")])
  expect restore_in_place("1 file")
    == ["{kept}=old", "ab=new", "recovered-5/generation-4/{salvaged}=new"]
}

test "a lost file that the chosen root doesn't have is in nothing's way" {
  (damaged, salvaged) = each(("a", "a/b"), ("a/b", "a"))
  start_with([("z", "old")])
  put(salvaged, "new")
  commit([(salvaged, none), (damaged, "damaged")])
  lose_block(branch_at(damaged).block)
  expect restore_in_place("1 file") == ["{salvaged}=new", "z=old"]
}

test "if two salvaged files are in each other's way, the newer is put in place" {
  (older, newer) = each(("a", "a/b"), ("a", "a/b/c"), ("a/b", "a"), ("a/b/c", "a"))
  start_with([(older, "old")])
  put(older, "changed")
  commit([(older, none), (newer, "new")])
  expect restore_in_place("1 file") == [
    "{newer}=new",
    "recovered-6/generation-2/{older}=old",
    "recovered-6/generation-4/{older}=changed",
  ]
}

test "a salvaged file that's left out doesn't keep another out" {
  start_with([("z", "old")])
  put("a/b", "first")
  commit([("a/b", none), ("a", "second")])
  commit([("a", none), ("a/c", "third")])
  expect restore_in_place("2 files")
    == ["a/b=first", "a/c=third", "recovered-7/generation-5/a=second", "z=old"]
}

test "the recovery folder never takes the name of what's put in place" {
  path = each("recovered-5", "recovered-5/report.txt", "recovered-5/generation-2/a")
  start_with([("a", "old")])
  commit([("a", "new"), (path, "mine")])
  expect restore_in_place("2 files").sorted()
    == ["a=new", "{path}=mine", "recovered-5-2/generation-2/a=old"].sorted()
}

test "an in-place restore that the disk damages can be run again, and no version is lost" {
  start_with([("a", "old")])
  put("a", "new")
  restored = restore_in_place("1 file")
  lose_report()
  expect restore_in_place("2 files") == restored + ["recovered-6/generation-2/a=old"]
}
