import system { FakeDisk }
import ./helpers { lose_block, new_volume, sample }
import ./ring { Root }

with Fs, Disk, FileInfo, FileControl = FakeDisk.new()

fn write(edit disk: Volume, old_version: Branch, bytes: [u8]) -> Branch {
  var writer = Writer(disk, old_version)
  for piece in bytes.chunks(5000) { writer.add(edit disk, piece) }
  branch = writer.finish(edit disk)

  base = disk.newest_root()
  disk.commit(Root { ..base, generation: disk.next_generation(base) })
  branch
}

fn read_back(disk: Volume, file: Branch) -> List<u8> {
  var bytes = List<u8>()
  read_file(disk, file, piece => bytes.extend(piece))
  bytes
}

test "a file reads back, at the edges of a leaf and of an index" {
  full = fanout * block_size
  bytes = sample(each(0, 1, 4095, 4096, 4097, full, full + 1, full + 4097, 2 * full + 1))
  var disk = new_volume()
  file = write(edit disk, Branch.empty(:file), bytes)
  expect read_back(disk, file) == bytes
}

test "appending writes only the last leaf and the index above it" {
  var disk = new_volume()
  size = 300 * block_size + 100
  first = write(edit disk, Branch.empty(:file), sample(size))
  before = disk.block_count
  second = write(edit disk, first, sample(size + 100))
  expect disk.block_count == before + 3
  expect read_back(disk, first) == sample(size) and read_back(disk, second) == sample(size + 100)
  expect write(edit disk, second, sample(size + 100)) == second
}

// A file is drawn as runs of like leaves, with few kinds of leaf so that they repeat.
data Run { byte: RunByte, leaves: RunLength }
type RunByte = u8 where it < 3
type RunLength = u8 where it <= 100

fn bytes_of(runs: [Run]) -> List<u8> {
  runs.flat_map(run => List.filled(Int(run.leaves) * block_size, u8(run.byte)))
}

// Returns the file's leaves and indexes, by the range of bytes that each covers.
fn parts_of(disk: Volume, file: Branch, start: Int = 0) -> Map<(Int, Int), Branch> {
  var parts = Map.of_pairs([((start, start + file.size), file)]), at = start
  if file.size <= block_size { return parts }
  for child in children_of(disk, file) {
    for range, part in parts_of(disk, child, at) { parts[range] = part }
    at += child.size
  }

  parts
}

test "each part of a file whose bytes haven't changed keeps its block" (
  runs: [Run; 4],
  changed: Run,
  position: u8,
) {
  set_time_limit(120s)
  var later_runs = runs
  later_runs[position % 4] = changed
  before = bytes_of(runs)
  after = bytes_of(later_runs)

  var disk = new_volume()
  first = write(edit disk, Branch.empty(:file), before)
  second = write(edit disk, first, after)
  expect read_back(disk, second) == after
  expect write(edit disk, second, after) == second

  old_parts = parts_of(disk, first)
  for (start, end), part in parts_of(disk, second) {
    if old_parts.get((start, end)) is some(old_part) and before[start..end] == after[start..end] {
      expect part == old_part
    }
  }
}

test "a lost block fails a read, and isn't shared with the next version" {
  var disk = new_volume()
  bytes = sample(3 * block_size)
  first = write(edit disk, Branch.empty(:file), bytes)
  lost = each(16..20)
  lose_block(lost)
  expect read_back(disk, first) fails Damage { block: lost, flaw: :mismatch }

  second = write(edit disk, first, bytes)
  expect read_back(disk, second) == bytes
}

test "a lost page hides only its own entries" {
  var disk = new_volume()
  entries = List.filled_by(300, n => Entry { name: n.zero_pad(6), branch: Branch.empty(:file) })
  folder = write(edit disk, Branch.empty(:folder), layout.encode_pages(entries))
  expect read_folder(disk, folder) == Listing { entries }

  lose_block(17)
  expect read_folder(disk, folder) == Listing {
    entries: entries[..128] + entries[256..],
    damage: Damage { block: 17, flaw: :mismatch },
  }
}
