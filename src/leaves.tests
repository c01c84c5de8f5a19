import system { FakeDisk }
import ./helpers { lose_block, new_volume, sample }
import ./ring { Root }

with Fs, Disk, FileInfo, FileControl = FakeDisk.new()

fn write(edit disk: Volume, old_version: Branch, bytes: [u8]) -> Branch {
  var writer = Writer(disk, old_version)
  for piece in bytes.chunks(5000) { writer.add(edit disk, piece) }
  branch = writer.finish(edit disk)

  base = disk.newest_root()
  disk.commit(Root { ..base, generation: disk.next_generation(base) })
  branch
}

fn read_back(disk: Volume, file: Branch) -> List<u8> {
  var bytes = List<u8>()
  read_file(disk, file, piece => bytes.extend(piece))
  bytes
}

test "a file reads back, at the edges of a leaf and of an index" {
  full = fanout * block_size
  bytes = sample(each(0, 1, 4095, 4096, 4097, full, full + 1, full + 4097, 2 * full + 1))
  var disk = new_volume()
  file = write(edit disk, Branch.empty(:file), bytes)
  expect read_back(disk, file) == bytes
}

test "appending writes only the last leaf and the index above it" {
  var disk = new_volume()
  size = 300 * block_size + 100
  first = write(edit disk, Branch.empty(:file), sample(size))
  before = disk.block_count
  second = write(edit disk, first, sample(size + 100))
  expect disk.block_count == before + 3
  expect read_back(disk, first) == sample(size) and read_back(disk, second) == sample(size + 100)
  expect write(edit disk, second, sample(size + 100)) == second
}

test "a lost block fails a read, and isn't shared with the next version" {
  var disk = new_volume()
  bytes = sample(3 * block_size)
  first = write(edit disk, Branch.empty(:file), bytes)
  lost = each(16..20)
  lose_block(lost)
  expect read_back(disk, first) fails Damage { block: lost, flaw: :mismatch }

  second = write(edit disk, first, bytes)
  expect read_back(disk, second) == bytes
}

test "a lost page hides only its own entries" {
  var disk = new_volume()
  entries = List.filled_by(300, n => Entry { name: n.zero_pad(6), branch: Branch.empty(:file) })
  folder = write(edit disk, Branch.empty(:folder), layout.encode_pages(entries))
  expect read_folder(disk, folder) == Listing { entries }

  lose_block(17)
  expect read_folder(disk, folder) == Listing {
    entries: entries[..128] + entries[256..],
    damage: Damage { block: 17, flaw: :mismatch },
  }
}
