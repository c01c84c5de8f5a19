// Writes and reads the bytes of one file or folder, as leaves under index blocks.
import ./layout { Branch, Entry, Kind, Length, block_size, fanout }
import ./volume { Damage, Volume }

// The entries on a folder's readable pages, and the damage that hides any others.
pub data Listing { entries: List<Entry> = [], damage: Damage? = none }

fn children_of(volume: Volume, index: Branch) -> List<Branch> {
  :index(children) = volume.read_node(index) else panic("a branch of many blocks has an index")
  children
}

// Passes a file's bytes to `add`, a block at a time. Fails at the first block that doesn't verify.
pub fn read_file<E>(volume: Volume, file: Branch, add: fn([u8]) fails E) {
  if file.is_leaf() {
    add(volume.read_verified(file)[..file.size])
  } else if not file.is_empty() {
    for child in children_of(volume, file) { read_file(volume, child, add) }
  }
}

pub fn read_folder(volume: Volume, folder: Branch) -> Listing {
  var listing = Listing {}
  listing.add(volume, folder)
  listing
}

fn Listing.add(edit self, volume: Volume, branch: Branch) {
  if branch.is_empty() { return }
  node = volume.read_node(branch) catch Damage(damage) {
    @damage = @damage else damage
    return
  }

  match take node {
    :index(children) => for child in children { @add(volume, child) }
    :page(entries) => @entries.append(entries)
  }
}

// Writes a new version of a file or folder, which shares its unchanged blocks with the old one.
pub type Writer {
  kind: Kind,
  old_parts: Map<(Int, Length), Branch>,  // By the start and size of the bytes that each covers.
  leaves: List<Branch> = [],
  partial_leaf: List<u8> = [],
}

pub fn Writer.new(volume: Volume, old_version: Branch) -> Writer {
  var old_parts = Map<(Int, Length), Branch>(), to_visit: List<(Int, Branch)> = [(0, old_version)]
  while to_visit.pop() is some((start, branch)) {
    if branch.size > block_size {
      children = children_of(volume, branch) catch Damage(_) { continue }
      for i, child in children { to_visit.push((start + i * children[0].size, child)) }
    }

    old_parts[(start, branch.size)] = branch
  }

  Writer { kind: old_version.kind, old_parts }
}

pub fn Writer.add(edit self, edit volume: Volume, bytes: [u8]) {
  var at = 0
  while at < bytes.size {
    end = min(at + block_size - @partial_leaf.size, bytes.size)
    @partial_leaf.extend(bytes[at..end])
    if @partial_leaf.size == block_size { @end_leaf(edit volume) }
    at = end
  }
}

pub fn Writer.finish(edit self, edit volume: Volume) -> Branch {
  if not @partial_leaf.is_empty() { @end_leaf(edit volume) }

  var level = replace(edit @leaves, [])
  while level.size > 1 {
    var parents = List<Branch>(), start = 0
    for children in level.chunks(fanout) {
      size = children.sum(child => child.size)
      parents.push(
        if children is [only] {
          only
        } else {
          @store(edit volume, start, size, layout.encode_index(children))
        }
      )

      start += size
    }

    level = parents
  }

  level.first() else Branch.empty(@kind)
}

fn Writer.end_leaf(edit self, edit volume: Volume) {
  @leaves.push(@store(edit volume, @leaves.size * block_size, @partial_leaf.size, @partial_leaf))
  @partial_leaf.clear()
}

fn Writer.store(self, edit volume: Volume, start: Int, size: Length, contents: [u8]) -> Branch {
  var bytes = [u8(0); block_size]
  bytes[..contents.size].copy_from(contents)
  checksum = layout.checksum(bytes)

  // The old block is read back first, so that a new version never shares one that's been lost.
  if @old_parts.get((start, size)) is some(part) and part.checksum == checksum {
    var stored = [u8(0); block_size]
    volume.read_blocks(part.block, edit stored)
    if stored == bytes { return part }
  }

  Branch { kind: @kind, size, block: volume.append(bytes), checksum }
}
