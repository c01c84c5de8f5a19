// Histories in which damage hides part of what happened, or in which a restore did some of it.
import system { FakeDisk, FakeStdout }
import ./helpers {
  branch_at, commit, lose_block, new_volume, put, put_damaged, remove, line_about, restore_in_vain,
  start_with, take_output,
}
import ./histories { widen_top_folder }
import ./recovery
import ./volume { Damage }

with Fs, Disk, FileInfo, FileControl = FakeDisk.new(), Stdout, Console = FakeStdout.new()

fn newest_top_block() -> Int { volume.open_to_read("v").newest_root().top.block }

fn preview() -> Text {
  _ = take_output()
  recovery.preview("v")
  take_output()
}

test "a file that never changed isn't listed, even if a tree hides it" {
  start_with([("f", "")])
  put("g", "1")
  hidden = newest_top_block()
  put("g", "2")
  lose_block(hidden)
  expect line_about("f", preview()) is none
}

test "a file is known to have gone back, if a later tree shows that a lost one was no restore" {
  start_with([("f", "")])
  put("f", "reading")
  put("f", "")
  hidden = each(5, newest_top_block())
  put("g", "1")
  lose_block(hidden)
  expect line_about("f", preview()) == "salvaged    f  (from generation 6)"
}

test "a file that a restore emptied hasn't gone back, even if that restore's root is lost" {
  start_with([("f", "")])
  put("f", "reading")
  restore_in_vain()
  hidden: Int? = each(none, some(5), some(newest_top_block()))
  put("g", "1")
  if hidden is some(block) { lose_block(block) }
  expect line_about("f", preview()) == "salvaged    f  (from generation 4)"
}

test "nor has it if the recovery folder's own page is lost" {
  start_with([("f", "")])
  widen_top_folder()
  put("f", "reading")
  recovery.restore("v")
  lose_block(newest_top_block() - 1)
  expect branch_at("f").is_empty()
  expect line_about("f", preview()) == "salvaged    f  (from generation 5)"
}

test "nor has it if the page with the recovery folder's name is lost" {
  // A restore's top folder has two pages only if the chosen root's does.
  _ = new_volume()
  put("f", "")
  widen_top_folder()
  put_damaged("other", blocks: 1, lost: [0])
  put("f", "reading")
  recovery.restore("v")
  name_page = newest_top_block() - 1
  lose_block(name_page)
  expect branch_at("f").is_empty()
  expect branch_at("recovered-6") fails Damage { block: name_page, .. }
  expect line_about("f", preview()) == "salvaged    f  (from generation 5)"

  // A second restore starts from the chosen tree, so it can't show that the first had no such name.
  restore_in_vain()
  expect line_about("f", preview()) == "salvaged    f  (from generation 5)"
}

test "a version that only a restore can bring back is never taken for the user's" {
  start_with([("f", "old")])
  put_damaged("f", blocks: 1, lost: [0])
  recovery.restore("v")
  remove("recovered-5/report.txt")
  lose_block(5)
  put_damaged("other", blocks: 1, lost: [0])
  lose_block(6)
  expect line_about("f", preview()) == "lost        f  (damaged in generation 4)"
}

test "a name that's added later doesn't make a readable root a restore's" {
  start_with([("f", "")])
  put("f", "reading")
  put("f", "")
  put("recovered-5", "mine")
  expect line_about("f", preview()) == "salvaged    f  (from generation 6)"
}

test "what a restore puts back is no new version, even in the later trees that keep it" {
  start_with([("g", "old")])
  put("f", "short")
  put_damaged("f", blocks: 1, lost: [0])
  for _ in 0..each(1, 2) {
    restore_in_vain(in_place: true)
    put("g", "new")
  }

  expect line_about("f", preview())
    == "salvaged    f  (from generation 4; a later version, in 5, is damaged)"
}

test "nor is what a plain restore puts back, from a root that has been damaged since" {
  _ = new_volume()
  put("f", "chosen")
  commit([("f", "older"), ("g", "1")])
  put_damaged("other", blocks: 1, lost: [0])
  put("f", "newest")
  recovery.restore("v")
  lose_block(branch_at("g").block)
  expect line_about("f", preview()) == "salvaged    f  (from generation 5)"
}

test "a version that only a restore and later trees still have is salvaged from the newest" {
  start_with([("g", "old")])
  put("f", "reading")
  restore_in_vain(in_place: true)
  put("g", "new")
  lose_block(4)
  expect line_about("f", preview()) == "salvaged    f  (from generation 6)"
}

test "a version counts as new if damage hides the restore's own tree" {
  start_with([("g", "old")])
  put("f", "short")
  put_damaged("f", blocks: 1, lost: [0])
  restore_in_vain(in_place: true)
  put("g", "new")
  lose_block(6)
  expect line_about("f", preview()) == "salvaged    f  (from generation 7)"
}

test "an outbox isn't refilled if the tree that emptied it is lost after an in-place restore" {
  start_with([("g", "old")])
  for contents in ["", "reading", ""] { put("f", contents) }
  restore_in_vain(in_place: true)
  expect line_about("f", preview()) == "salvaged    f  (from generation 6)"
  lose_block(6)
  expect line_about("f", preview()) == "salvaged    f  (from generation 7)"
}

test "a deletion is named after the last version, even if that's damaged" {
  start_with([("g", "old")])
  for contents in ["first", "second"] {
    put("f", contents)
    remove("f")
  }

  put_damaged("f", blocks: 1, lost: [0])
  expect line_about("f", preview())
    == "salvaged    f  (from generation 6; a later version, in 8, is damaged)"
  remove("f")
  put("g", "new")
  expect line_about("f", preview())
    == "salvaged    f  (from generation 6; a later version, in 8, is damaged; deleted in generation 9)"
}

test "it's put in the oldest tree that's known to lack the file" {
  start_with([("g", "old")])
  put("f", "reading")
  remove("f")
  hidden = newest_top_block()
  put("g", "new")
  lose_block(hidden)
  expect line_about("f", preview()) == "salvaged    f  (from generation 4; deleted in generation 6)"
}

test "what a restore leaves out is no deletion, even if that restore's root is lost" {
  start_with([("g", "old")])
  put("f", "reading")
  restore_in_vain()
  put("g", "new")
  if each(true, false) { lose_block(5) }
  expect line_about("f", preview()) == "salvaged    f  (from generation 4)"
}

test "a file that only a restore is known to lack is still listed, since it differs" {
  _ = new_volume()
  put("f", "chosen")
  commit([("f", none), ("g", "1")])
  put_damaged("other", blocks: 1, lost: [0])
  restore_in_vain()
  for slot in [3, 4] { lose_block(slot) }
  expect line_about("f", preview())
    == "lost        f  (only its deletion in generation 5: it comes back)"
}

test "a restore spares the only root that shows that a file went back" {
  start_with([("f", "")])
  commit([("f", "sent"), ("only in 4", "")])
  restore_in_vain()
  put("f", "sent too")
  put("f", "")
  for _ in 8..=17 { put_damaged("other", blocks: 1, lost: [0]) }

  // The ring is full, so each of these replaces a root. No file is salvaged from generation 6.
  for _ in 0..3 {
    expect line_about("f", preview()) == "salvaged    f  (from generation 17)"
    restore_in_vain(in_place: true)
  }

  expect line_about("f", preview()) == "salvaged    f  (from generation 17)"
}
