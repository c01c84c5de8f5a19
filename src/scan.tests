// The scan splits its work into jobs and reads, and these tests try the blocks at their edges.
import system { FakeDisk }
import ./helpers { blocks_read_by, commit, flip_bit, new_volume, sample, skip_to_block }
import ./layout { fanout }
import ./leaves
import ./ring { Root }
import ./survey { Survey }
import ./volume

with Fs, Disk, FileInfo, FileControl = FakeDisk.new()

fn append(edit disk: Volume, size: Int, take bytes: List<u8>) -> Branch {
  bytes.grow_to(block_size, 0)
  Branch { kind: :file, size, block: disk.append(bytes), checksum: layout.checksum(bytes) }
}

fn append_index(edit disk: Volume, children: [Branch]) -> Branch {
  append(edit disk, children.sum(child => child.size), layout.encode_index(children))
}

fn save(edit disk: Volume) {
  base = disk.newest_root()
  disk.commit(Root { ..base, generation: disk.next_generation(base) })
}

fn damage_in(top: Branch) -> Damage? {
  Survey(Scan(volume.open_to_read("v"), [top])).damage_in(top)
}

test "each leaf is read once and judged, wherever it lies in a read or a job" {
  count = each(2, blocks_per_read, blocks_per_read + 1, 2 * blocks_per_read + 2)
  before_edge = each(0, 1, count - 1, count)
  gap = each(0, 1)

  _ = new_volume()
  skip_to_block(blocks_per_job - before_edge * (gap + 1))
  var disk = volume.open_to_write("v"), parts = List<Branch>()
  for n in 0..count {
    parts.push(append(edit disk, block_size, sample(block_size, u8(n))))
    for _ in 0..gap { _ = append(edit disk, block_size, []) }
  }

  file = append_index(edit disk, parts)
  save(edit disk)
  expect blocks_read_by(() => expect damage_in(file) is none)
    == (parts + [file]).map(branch => Int(branch.block))

  // The first damage is the one that's reported, so this goes backward.
  for leaf in reverse parts {
    flip_bit(leaf.block, 8 * block_size - 1)
    expect damage_in(file) == Damage { block: leaf.block, flaw: :mismatch }
  }
}

test "each folder gets its own verdict, wherever it lies in a job" {
  _ = new_volume()
  paths = List.filled_by(2 * nodes_per_job + 1, n => "{n.zero_pad(3)}/f")
  commit(paths.map(path => (path[..], some(path[..]))))
  disk = volume.open_to_read("v")
  top = disk.newest_root().top
  folders = leaves.read_folder(disk, top).entries.map(entry => entry.branch)
  expect blocks_read_by(() => expect damage_in(top) is none).size == disk.block_count - 16

  victim = folders[each(0..folders.size)]
  flip_bit(victim.block, 0)
  survey = Survey(Scan(disk, [top]))
  expect folders.filter(folder => survey.damage_in(folder) is not none) == [victim]
}

// A walk that forgot what it had checked would never finish this one.
test "a file of 2^60 bytes that shares seven blocks costs seven reads, and each of them counts" {
  var disk = new_volume()
  var file = append(edit disk, block_size, sample(block_size))
  for _ in 0..6 { file = append_index(edit disk, List.filled(fanout, file)) }
  save(edit disk)
  expect file.size == 1 << 60
  expect blocks_read_by(() => expect damage_in(file) is none) == [16, 17, 18, 19, 20, 21, 22]

  block = each(16..=22)
  flip_bit(block, each(0, 8 * block_size - 1))
  expect damage_in(file) == Damage { block, flaw: :mismatch }
}
