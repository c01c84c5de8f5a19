// The blocks that a tree is made of. Numbers are little-endian, and blocks are padded with zeros.
//
// A file or a folder of one block is just that block, a leaf. A longer one has an index block on
// top, whose children each cover the same power of 256 leaves, apart from the last.
//
//   pointer       block number (8), xxHash64 of that whole block (8)
//   index         up to 256 pointers
//   file leaf     the file's bytes
//   folder leaf   whole entries, sorted by name: kind (1), name's size (1), name, size (8), pointer
//
// Blocks are written in ascending order, children first. A pointer that doesn't lead to a lower
// block is refused, so even a forged tree has no cycle.
must not panic

import xxh

pub const block_size = 4096
pub const ring_slots = 16  // The ring has the volume's first blocks, and trees have the rest.
pub const fanout = block_size / pointer_size

const pointer_size = 16
const entry_overhead = 2 + 8 + pointer_size

// These are as large as a file's offsets allow.
pub type Address = Int where 0 <= it < 1 << 48
pub type Length = Int where 0 <= it <= 1 << 60

pub type Name = Text where is_name(it)
pub type Kind = file | folder

// A pointer, together with what it should lead to: `size` bytes of a file or of a folder's pages.
// An empty branch has no block.
pub data Branch { kind: Kind, size: Length, block: Address, checksum: u64 }

pub data Entry { name: Name, branch: Branch }

// A block that points to others.
pub type Node = index(children: List<Branch>) | page(entries: List<Entry>)

pub fn checksum(bytes: [u8]) -> u64 { xxh.xxh64(bytes) }

pub fn is_name(text: Str) -> Bool {
  1 <= text.size <= 255
    and text != "."
    and text != ".."
    and text.bytes.all(byte => byte >= ' ' and byte != '/' and byte != 0x7f)
}

pub fn Branch.empty(kind: Kind) -> Branch { Branch { kind, size: 0, block: 0, checksum: 0 } }

pub fn Branch.is_empty(self) -> Bool { @size == 0 }

pub fn Branch.is_leaf(self) -> Bool { 0 < @size <= block_size }

// Whether its block is a file's bytes, which point to nothing.
pub fn Branch.is_data(self) -> Bool { @kind == :file and @is_leaf() }

pub fn Node.children(self) -> List<Branch> {
  match self {
    :index(children) => children
    :page(entries) => entries.map(entry => entry.branch)
  }
}

// Reads a pointer, which has to lead to a tree's block that's lower than `below`.
pub fn decode_pointer(bytes: [u8], at: Size, kind: Kind, size: Length, below: Int) -> Branch? {
  block = try Address.of(try Int.of(try bytes.le64(at)))
  if size == 0 { return Branch.empty(kind) }
  if not (ring_slots <= block < below) { return none }
  Branch { kind, size, block, checksum: try bytes.le64(at + 8) }
}

// Reads a size and then a pointer.
pub fn decode_branch(bytes: [u8], at: Size, kind: Kind, below: Int) -> Branch? {
  size = try Length.of(try Int.of(try bytes.le64(at)))
  decode_pointer(bytes, at + 8, kind, size, below)
}

fn put_pointer(edit out: List<u8>, branch: Branch) {
  out.put_le64(u64(branch.block))
  out.put_le64(branch.checksum)
}

pub fn put_branch(edit out: List<u8>, branch: Branch) {
  out.put_le64(u64(branch.size))
  put_pointer(edit out, branch)
}

// A file's index leads only to parts of a file, and a folder's to parts of a folder.
pub spec fn Node.keeps_kind(self, kind: Kind) -> Bool {
  if self is :index(children) {
    every child in children { child.kind == kind }
  } else {
    true
  }
}

// Reads the index or the page that a branch leads to. Returns none if it breaks the format.
pub fn decode_node(branch: Branch, block: [u8]) -> Node? {
  claim if result is some(node) { node.keeps_kind(branch.kind) }

  if branch.size > block_size {
    :index(try decode_index(branch, block))
  } else {
    :page(try decode_page(branch, block))
  }
}

// Returns how many bytes each child but the last covers, in an index over `size` bytes.
fn child_span(size: Length) -> Length {
  var span = block_size
  while span <= (size - 1) / fanout { span *= fanout }
  span
}

fn decode_index(parent: Branch, block: [u8]) -> List<Branch>? {
  span = child_span(parent.size)
  var children = List<Branch>(), left = parent.size
  for at in 0..block_size by pointer_size {
    if left == 0 { break }
    size = min(span, left)
    children.push(try decode_pointer(block, at, parent.kind, size, parent.block))
    left -= size
  }

  children
}

fn decode_page(parent: Branch, block: [u8]) -> List<Entry>? {
  var entries = List<Entry>(), at: Size = 0
  while at < block.size and block[at] != 0 {
    kind: Kind = match block[at] {
      1 => :file
      2 => :folder
      else => return none
    }

    name_end = at + 2 + Int(try block.get(at + 1))
    name = try Name.of(try (try block.slice(at + 2, name_end)).utf8())
    if entries.last() is some(previous) and previous.name >= name { return none }
    entries.push(Entry { name, branch: try decode_branch(block, name_end, kind, parent.block) })
    at = name_end + 8 + pointer_size
  }

  if entries.is_empty() { none } else { entries }
}

pub fn encode_index(children: [Branch]) -> List<u8> {
  var out = List<u8>()
  for child in children { put_pointer(edit out, child) }
  out
}

// Packs a folder's sorted entries into pages. No entry crosses from one page to the next, so losing
// a page hides only the names that are on it.
pub fn encode_pages(entries: [Entry]) -> List<u8> {
  var out = List<u8>()
  for entry in entries {
    if out.size % block_size + entry_overhead + entry.name.size > block_size {
      out.grow_to(out.size.round_up(block_size), 0)
    }

    out.push(if entry.branch.kind == :file { 1 } else { 2 })
    out.push(u8(entry.name.size))
    out.extend(entry.name)
    put_branch(edit out, entry.branch)
  }

  out.grow_to(out.size.round_up(block_size), 0)
  out
}
