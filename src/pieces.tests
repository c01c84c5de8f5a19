import system { FakeDisk }
import ./helpers { branch_at, lose_block, new_volume, put }
import ./layout { fanout }
import ./volume

with Fs, Disk, FileInfo, FileControl = FakeDisk.new()

// The leaves start at block 16. The lowest indexes follow them, and the top one is last.
fn put_file(size: Size) -> Branch {
  _ = new_volume()
  put("a", "x".repeat(size))
  branch_at("a")
}

fn missing_from(file: Branch) -> List<(Int, Int)> {
  disk = volume.open_to_read("v")
  missing(Survey(Scan(disk, [disk.newest_root().top])), file).map(range => (range.start, range.end))
}

test "nothing is missing from an intact file" {
  expect missing_from(put_file(each(0, 1, 4096, 4097, fanout * block_size + 1))) == []
}

test "lost blocks are merged where they touch, and the last ends with the file" {
  file = put_file(21_000)
  for leaf in [0, 1, 3, 5] { lose_block(16 + leaf) }
  expect missing_from(file) == [(0, 8192), (12_288, 16_384), (20_480, 21_000)]
}

test "all is missing if the top block is lost" {
  size = each(1, 4096, 4097, fanout * block_size + 1)
  file = put_file(size)
  lose_block(file.block)
  expect missing_from(file) == [(0, size)]
}

test "all that's below a lost index is missing, and joins the lost blocks beside it" {
  full = fanout * block_size
  file = put_file(2 * full + 5000)
  lose_block(file.block - 2)
  expect missing_from(file) == [(full, 2 * full)]

  for leaf in [fanout - 1, 2 * fanout] { lose_block(16 + leaf) }
  expect missing_from(file) == [(full - 4096, 2 * full + 4096)]
}
