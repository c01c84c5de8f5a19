// Helpers for the tests that keep a volume, named v, on a fake disk.
import io
import ./layout { block_size }
import ./volume { Volume }

pub fn new_volume() -> Volume {
  volume.create("v", Moment.epoch())
  volume.open_to_write("v")
}

// Makes it as if the disk had never saved this block.
pub fn lose_block(block: Int) {
  io.open_to_write("v").write_at(block * block_size, [0; block_size])
}

// Returns bytes in which no two blocks are alike, and none is blank.
pub fn sample(size: Size, seed: u8 = 0) -> List<u8> {
  var bytes = List.filled(size, seed | 0x80)
  for at in 0..size - 3 by block_size { bytes.store_le32(at, u32(at + 1)) }
  bytes
}
