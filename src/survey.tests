import system { FakeDisk }
import ./helpers { blocks_read_by, branch_at, commit, lose_block, new_volume, put }
import ./layout { block_size }

with Fs, Disk, FileInfo, FileControl = FakeDisk.new()

fn survey_all() -> (Survey, List<Root>) {
  disk = volume.open_to_read("v")
  (Survey.of_ring(disk), disk.ring.roots)
}

fn chosen_generation() -> Int? {
  (survey, roots) = survey_all()
  Int((try survey.choose(roots)).generation)
}

test "damage spoils every root that shares it, and no other" {
  _ = new_volume()
  put("a", "kept")
  put("deep/down/b", "b".repeat(9000))
  lost = branch_at("deep/down/b").block - each(0..4)  // Its index, or one of its three leaves.
  put("c", "later")
  expect chosen_generation() == 4

  lose_block(lost)
  expect chosen_generation() == 2
  (survey, roots) = survey_all()
  damage = Damage { block: lost, flaw: :mismatch }
  expect roots.map(root => survey.damage_in(root.top)) == [damage, damage, none, none]

  put("deep/down/b", "mended")
  expect chosen_generation() == 5
}

test "there's no choice once every root in the ring shares the damage" {
  _ = new_volume()
  put("a", "1")
  lose_block(branch_at("a").block)
  for n in 0..14 { put("b", "{n}") }
  expect chosen_generation() == 1

  put("b", "one too many")
  expect chosen_generation() is none
}

test "sixteen trees that share their branches cost one read of each block" {
  _ = new_volume()
  commit([("old/big", "x".repeat(300 * block_size)), ("old/small", "y")])
  for n in 1..=14 { put("new/log", "z".repeat(n * 3000)) }
  disk = volume.open_to_read("v")
  var counted = 0
  blocks = blocks_read_by(() => { counted = Survey.of_ring(disk).scan.blocks_read })

  expect blocks == List.filled_by(disk.block_count - 16, i => 16 + i)
  expect counted == blocks.size
}

test "two pointers may disagree about one block" {
  var disk = new_volume()
  good = Branch {
    kind: :file,
    size: 1,
    block: disk.append([7; block_size]),
    checksum: layout.checksum([7; block_size]),
  }

  for file in [good, Branch { ..good, checksum: 0 }] {
    page = layout.encode_pages([layout.Entry { name: "a", branch: file }])
    top = Branch {
      kind: :folder,
      size: block_size,
      block: disk.append(page),
      checksum: layout.checksum(page),
    }

    generation = disk.next_generation(disk.newest_root())
    disk.commit(Root { generation, saved_at: Moment.epoch(), top })
  }

  expect chosen_generation() == 2
}
