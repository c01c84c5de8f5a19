import io
import system { FakeDisk }
import ./helpers { new_volume }

with Fs, Disk, FileInfo, FileControl = FakeDisk.new()

// Commits a root whose top folder is this one block.
fn Volume.commit_block(edit self, byte: u8) -> Branch {
  bytes = [byte; block_size]
  block = @append(bytes)
  top = Branch { kind: :folder, size: block_size, block, checksum: layout.checksum(bytes) }
  @commit(Root { generation: @next_generation(@ring.roots[0]), saved_at: Moment.epoch(), top })
  top
}

test "the ring keeps the last sixteen roots, and their blocks stay as they were" {
  var volume = new_volume()
  for generation in 2..=20 { _ = volume.commit_block(u8(generation)) }

  reopened = open_to_read("v")
  expect reopened.ring == volume.ring
  expect reopened.ring.roots.map(root => Int(root.generation))
    == List.filled_by(16, age => 20 - age)
  for root in reopened.ring.roots {
    expect reopened.read_verified(root.top) == List.filled(block_size, u8(root.generation))
  }
}

test "each kind of damage is told apart" {
  var volume = new_volume()
  top = volume.commit_block(9)
  expect volume.read_node(top) fails Damage { block: 16, flaw: :malformed }

  volume.file.resize(17 * block_size - 1)
  expect open_to_read("v").read_node(top) fails Damage { block: 16, flaw: :mismatch }

  volume.file.resize(16 * block_size)
  expect open_to_read("v").read_node(top) fails Damage { block: 16, flaw: :missing }
}

test "fresh blocks start after a torn one" {
  new_volume().file.add("torn")
  expect open_to_write("v").next_block() == 17
}

test "creating never replaces a file" {
  io.save("v", "precious")
  expect create("v", Moment.epoch()) fails io.Error { reason: :exists, .. }
}
