import system { FakeDisk }
import ./helpers { branch_at, commit, lose_block, new_volume, put, put_damaged, remove }
import ./volume

with Fs, Disk, FileInfo, FileControl = FakeDisk.new()

fn current() -> Inventory {
  disk = volume.open_to_read("v")
  survey = Survey.of_ring(disk)
  make(survey, survey.choose(disk.ring.roots), disk.ring.roots)
}

// Returns each copy's destination and generation.
fn copies() -> List<Text> {
  found = current()
  found.files.entry_list()
    .flat_map(entry => {
      entry.value.copies().map(it => "{found.destination(entry.key, it)} from {it.generation}")
    })
    .sorted()
}

test "unchanged and deleted files are copied, but not those that only an older root has" {
  _ = new_volume()
  put("older", "1")
  commit([("older", none), ("same", "2"), ("deleted", "3"), ("changed", "4")])
  put_damaged("lost", blocks: 1, lost: [0])
  commit([("deleted", none), ("changed", "5")])
  put("new", "")
  expect copies()
    == ["whole/changed from 6", "whole/deleted from 3", "whole/new from 6", "whole/same from 3"]
  expect current().files["lost"] == Finding { fate: :lost(:damaged(6)), partial: none }
}

test "with no sound root, each version has the newest generation that has it" {
  _ = new_volume()
  commit([("a", "1"), ("b", "2"), ("lost", "3")])
  lose_block(1)
  lose_block(branch_at("lost").block)
  put("c", "4")
  remove("a")
  expect copies() == ["whole/a from 3", "whole/b from 4", "whole/c from 4"]
}

test "the partial copy has the most bytes that verify, and is the newest in a tie" {
  _ = new_volume()
  put_damaged("a", blocks: 3, lost: [0])
  put_damaged("a", blocks: 4, lost: [1, 2])
  put_damaged("a", blocks: 5, lost: [0, 1, 2, 3])
  expect copies() == ["partial/a from 3"]
}

test "a damaged version counts only if it's newer than the whole copy" {
  _ = new_volume()
  put_damaged("keeps the roots damaged", blocks: 1, lost: [0])
  put_damaged("a", blocks: 9, lost: [0])
  put("a", "intact")
  expect copies() == ["whole/a from 4"]

  put_damaged("a", blocks: 2, lost: [0, 1])
  expect copies() == ["whole/a from 4"]

  put_damaged("a", blocks: 2, lost: [0])
  expect copies() == ["partial/a from 6", "whole/a from 4"]
}

test "a file gives way only to a folder that a copy of its own kind needs" {
  _ = new_volume()
  commit([("a", "1"), ("b", "2"), ("c", "3"), ("cd/e", "4")])
  put_damaged("keeps the roots damaged", blocks: 1, lost: [0])
  commit([("a", none), ("a/x", "5"), ("b", none), ("c", none)])
  commit([("a/x", none)])
  put("a/x/y/z", "6")
  put_damaged("b/x", blocks: 2, lost: [0])
  put_damaged("c/lost", blocks: 1, lost: [0])
  expect copies() == [
    "partial/b/x from 8",
    "whole-2/a from 2",
    "whole-4/a/x from 4",
    "whole/a/x/y/z from 8",
    "whole/b from 2",
    "whole/c from 2",
    "whole/cd/e from 2",
  ]
}

test "an unreadable folder has the newest generation in which it's unreadable" {
  _ = new_volume()
  put_damaged("keeps the roots damaged", blocks: 1, lost: [0])
  pages = ["1", "2", "3"].map(contents => {
    put("d/a", contents)
    branch_at("d/a").block + 1
  })

  for page in pages[..2] { lose_block(page) }
  expect current().unreadable_folders == [UnreadableFolder { path: "d/", generation: 4 }]
}
