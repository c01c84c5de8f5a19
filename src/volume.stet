// A volume is a file of blocks. This is the only module that reads or writes one. Apart from the
// ring, a block is never written twice: changes go in fresh blocks at the end.
import io
import ./layout { Address, Branch, Node, block_size }
import ./ring { Generation, Ring, Root, ring_size }

const write_batch_size = 1 << 20

pub table Flaw | description: Str {
  missing      | "is past the end of the volume"
  mismatch     | "doesn't match its checksum"
  malformed    | "breaks the format"
}

// Why a branch doesn't verify.
pub data Damage { block: Address, flaw: Flaw }

pub Damage is Shown {
  fn text(self) -> Text { "block {@block} {@flaw.description}" }
}

pub type Volume {
  file: io.File,
  pub readonly ring: Ring,
  pub readonly block_count: Address,
  pending: List<u8> = [],  // Whole blocks, which will follow the file's last.
}

// Makes a volume whose first root has no files.
pub fn create(path: Path, now: Moment) {
  first = Root { generation: 1, saved_at: now, top: Branch.empty(:folder) }
  var bytes = List.filled(ring.slot_of(first.generation) * block_size, u8(0))
  bytes.append(first.encode())
  bytes.grow_to(ring_size, 0)
  io.save_new(path, bytes)
}

// A reader takes no lock, since no block that a root leads to will ever change.
pub fn open_to_read(path: Path) -> Volume { load(io.open(path)) }

pub fn open_to_write(path: Path) -> Volume {
  file = io.open_to_write(path, create: false)
  file.lock()
  load(file)
}

fn load(take file: io.File) -> Volume {
  // The ring is read before the size, so that a root that's just been added doesn't seem to lead
  // past the end.
  var bytes = List.filled(ring_size, u8(0))
  _ = file.read_at(0, edit bytes)
  size = max(file.size(), ring_size)
  block_count = Address.of(size.ceil_div(block_size)) else fail file.error(:too_large)
  Volume { file, ring: ring.decode(bytes), block_count }
}

// Reads consecutive blocks without verifying them. A last block that was cut short ends in zeros.
pub fn Volume.read_blocks(self, first: Address, edit into: [u8]) {
  count = @file.read_at(first * block_size, edit into)
  into[count..].fill(0)
}

// Returns the block that a branch points to, or fails with its Damage.
pub fn Volume.read_verified(self, branch: Branch) -> List<u8> {
  claim if succeeds { layout.checksum(result) == branch.checksum }

  if branch.block >= @block_count { fail Damage { block: branch.block, flaw: :missing } }
  var bytes = List.filled(block_size, u8(0))
  @read_blocks(branch.block, edit bytes)
  if layout.checksum(bytes) != branch.checksum {
    fail Damage { block: branch.block, flaw: :mismatch }
  }

  bytes
}

pub fn Volume.read_node(self, branch: Branch) -> Node {
  require not branch.is_empty(), not branch.is_data()

  layout.decode_node(branch, @read_verified(branch))
    else fail Damage { block: branch.block, flaw: :malformed }
}

// Returns the address that the next fresh block will get.
pub fn Volume.next_block(self) -> Address {
  Address.of(@block_count + @pending.size / block_size) else fail @file.error(:too_large)
}

// Puts a block at a fresh address, and returns that. It's not durable until the next commit.
pub fn Volume.append(edit self, block: [u8]) -> Address {
  require block.size == block_size

  address = @next_block()
  @pending.extend(block)
  if @pending.size >= write_batch_size { @flush() }
  address
}

fn Volume.flush(edit self) {
  end = @next_block()
  @file.write_at(@block_count * block_size, @pending)
  @block_count = end
  @pending.clear()
}

// Returns the generation for a new root that builds on `base`.
pub fn Volume.next_generation(self, base: Root) -> Generation {
  newest = @ring.roots.first() else panic("base came from the ring")
  ring.next_generation(newest.generation, base.generation) else fail @file.error(:full)
}

// Adds the newest root to the ring, once all of its blocks are on the disk.
pub fn Volume.commit(edit self, root: Root) {
  @flush()
  @file.sync()

  slot = ring.slot_of(root.generation)
  @file.write_at(slot * block_size, root.encode())
  @file.sync()

  @ring.roots.retain(other => ring.slot_of(other.generation) != slot)
  @ring.roots.insert(0, root)
  @ring.unreadable_slots.retain(other => other != slot)
}
