// A volume is a file of blocks. This is the only module that reads or writes one. Apart from the
// ring, a block is never written twice: changes go in fresh blocks at the end.
import io
import system { Disk }
import ./layout { Address, Branch, Node, block_size }
import ./ring { Generation, Ring, Root, Slot, ring_size }

const write_batch_size = 1 << 20

pub table Flaw | description: Str {
  missing      | "is past the end of the volume"
  mismatch     | "doesn't match its checksum"
  malformed    | "breaks the format"
}

// Why a branch doesn't verify.
pub data Damage { block: Address, flaw: Flaw }

pub Damage is Shown {
  fn text(self) -> Text { "block {@block} {@flaw.description}" }
}

pub data NoRoots {}

pub type Volume {
  file: io.File,
  pub readonly ring: Ring,
  pub readonly block_count: Address,
  committed_size: Size,    // The file's size before this change began.
  pending: List<u8> = [],  // Whole blocks, which will follow the file's last.
}

// Makes a volume whose first root has no files.
pub fn create(path: Path, now: Moment) {
  first = Root { generation: 1, saved_at: now, top: Branch.empty(:folder) }
  var bytes = List.filled(ring.slot_of(first.generation) * block_size, u8(0))
  bytes.append(first.encode())
  bytes.grow_to(ring_size, 0)
  io.save_new(path, bytes)
}

// A reader takes no lock, since no block that a root leads to will ever change.
pub fn open_to_read(path: Path) -> Volume { load(io.open(path)) }

pub fn open_to_write(path: Path) -> Volume {
  file = io.open_to_write(path, create: false)
  file.lock()
  load(file)
}

fn load(take file: io.File) -> Volume {
  // Only an ordinary file's size says where its bytes end.
  claim before io.File.read_at(_, _, _) { last io.File.stat returned stat and stat.kind == :file }

  // Fresh blocks will go after the ring, and after all that the file has.
  claim if succeeds {
    result.block_count >= 16
      and last io.File.size returned size
      and result.block_count * 4096 >= size
  }

  match file.stat().kind {
    :file => {}
    :folder => fail file.error(:is_folder)
    else => fail file.error(:not_file)
  }

  // The ring is read before the size, so that a root that's just been added doesn't seem to lead
  // past the end.
  var bytes = List.filled(ring_size, u8(0))
  _ = file.read_at(0, edit bytes)
  size = file.size()
  block_count =
    Address.of(max(size, ring_size).ceil_div(block_size)) else fail file.error(:too_large)
  Volume { file, ring: ring.decode(bytes), block_count, committed_size: size }
}

pub fn Volume.newest_root(self) -> Root { @ring.roots.first() else fail NoRoots {} }

// Whether each read so far has agreed with this image.
pub spec fn Volume.holds(self, image: [u8]) -> Bool { io.holds(@file.name, image) }

// Reads consecutive blocks without verifying them. A last block that was cut short ends in zeros.
pub fn Volume.read_blocks(self, first: Address, edit into: [u8]) {
  claim every image: List<u8> {
    if succeeds and @holds(image) {
      every i in 0..into.size { into[i] == (image.get(first * 4096 + i) else 0) }
    }
  }

  count = @file.read_at(first * block_size, edit into)
  into[count..].fill(0)
}

// Returns the block that a branch points to, or fails with its Damage.
pub fn Volume.read_verified(self, branch: Branch) -> List<u8> {
  claim if succeeds { layout.checksum(result) == branch.checksum }

  if branch.block >= @block_count { fail Damage { block: branch.block, flaw: :missing } }
  var bytes = List.filled(block_size, u8(0))
  @read_blocks(branch.block, edit bytes)
  if layout.checksum(bytes) != branch.checksum {
    fail Damage { block: branch.block, flaw: :mismatch }
  }

  bytes
}

pub fn Volume.read_node(self, branch: Branch) -> Node {
  require not branch.is_empty(), not branch.is_data()

  layout.decode_node(branch, @read_verified(branch))
    else fail Damage { block: branch.block, flaw: :malformed }
}

// Returns the address that the next fresh block will get.
pub fn Volume.next_block(self) -> Address {
  Address.of(@block_count + @pending.size / block_size) else fail @file.error(:too_large)
}

// Puts a block at a fresh address, and returns that. It's not durable until the next commit.
pub fn Volume.append(edit self, block: [u8]) -> Address {
  require block.size == block_size

  address = @next_block()
  @pending.extend(block)
  if @pending.size >= write_batch_size { @flush() }
  address
}

fn Volume.flush(edit self) {
  end = @next_block()
  @file.write_at(@block_count * block_size, @pending) catch e {
    @cut_back_and_reopen()
    fail e
  }

  @block_count = end
  @pending.clear()
}

// Returns the generation for a new root that builds on `base`, sparing the `needed` roots.
pub fn Volume.next_generation(self, base: Root, needed: [Generation] = []) -> Generation {
  ring.next_generation(@newest_root().generation, base.generation, needed)
    else fail @file.error(:full)
}

// Adds the newest root to the ring, once all of its blocks are on the disk.
pub fn Volume.commit(edit self, root: Root) {
  claim before Volume.write_slot(_, slot, _) { slot == root.generation % 16 }
  claim before Volume.write_slot(_, _, _) { Volume.flush returned _ and io.File.sync returned _ }
  claim before Volume.write_slot(_, _, record) { record.size <= 512 }
  claim if succeeds {
    any Volume.write_slot(_, _, record) returned _ { record == root.encode() }
  }

  claim before Volume.flush(_) { io.File.sync never called }
  claim never uses io.File.write_at except [Volume.flush, Volume.write_slot]

  @flush()
  @file.sync() catch e {
    @cut_back_and_reopen()
    fail e
  }

  @committed_size = @file.size()
  slot = ring.slot_of(root.generation)
  record = root.encode()
  var old_record = List.filled(record.size, u8(0))
  @read_blocks(slot, edit old_record)
  @write_slot(slot, record) catch e {
    @cut_back_and_reopen()
    @write_slot(slot, old_record) catch _ {}
    fail e
  }

  @ring.roots.retain(other => ring.slot_of(other.generation) != slot)
  @ring.roots.insert(0, root)
  @ring.unreadable_slots.retain(other => other != slot)
}

// Makes sure of a root that an earlier run wrote, but was killed before it could sync.
pub fn Volume.sync(self) { @file.sync() }

// Makes sure of it even if that run's sync failed, after which only another write will save it.
pub fn Volume.rewrite_newest_root(self) {
  claim before io.File.write_at(_, at, bytes) {
    at == @ring.roots[0].generation % 16 * 4096 and bytes == @ring.roots[0].encode()
  }

  newest = @newest_root()
  @write_slot(ring.slot_of(newest.generation), newest.encode())
}

fn Volume.write_slot(self, slot: Slot, record: [u8]) {
  claim before io.File.write_at(_, at, bytes) { at == slot * 4096 and bytes == record }
  claim if succeeds {
    io.File.write_at returned _
      and after io.File.write_at(_, _, _) returned _ { io.File.sync returned _ }
  }

  @file.write_at(slot * block_size, record)
  @file.sync()
}

// Bytes whose sync has failed still read back, though they'll never reach the disk. So they're
// taken back, or the next run would trust them. The caller reports its own failure, whether or not
// this works.
fn Volume.cut_back_and_reopen(edit self) {
  if Disk.truncate_and_reopen(@file.handle, @committed_size) is :ok(handle) {
    @file = io.File.of(handle, @file.name)
  }
}
