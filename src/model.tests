// A slow, plain reading of a volume's image, written from the format's description. It remembers
// nothing, reads every tree in full, and calls none of the program's code.
import xxh

// `bytes` is none if the file doesn't verify.
pub data ModelFile { pointer: (Int, Int, u64), bytes: List<u8>? }

pub data ModelTree {
  generation: Int,
  files: Map<Text, ModelFile> = Map(),
  unreadable_folders: List<Text> = [],
}

pub fn ModelTree.is_sound(self) -> Bool {
  @unreadable_folders.is_empty() and @files.all((_, file) => file.bytes is not none)
}

// Returns the trees of the readable roots, with the newest first.
pub fn trees(image: [u8]) -> List<ModelTree> {
  var found = List<ModelTree>()
  for slot in 0..16 {
    root = image[slot * 4096..]
    if root.load_le64(48) != xxh.xxh64(root[..48]) { continue }
    var tree = ModelTree { generation: Int(root.load_le64(8)) }
    tree.read_folder(image, "", sized_pointer(root[24..]))
    found.push(tree)
  }

  found.sorted_by(tree => -tree.generation)
}

fn sized_pointer(bytes: [u8]) -> (Int, Int, u64) {
  (Int(bytes.load_le64(0)), Int(bytes.load_le64(8)), bytes.load_le64(16))
}

// Returns the leaves in order, with a none for each block on the way that doesn't verify.
fn leaves(image: [u8], pointer: (Int, Int, u64)) -> List<List<u8>?> {
  (size, address, checksum) = pointer
  if size == 0 { return [] }
  block = image[address * 4096..(address + 1) * 4096]
  if xxh.xxh64(block) != checksum { return [none] }
  if size <= 4096 { return [copy block[..size]] }

  var span = 4096, found = List<List<u8>?>()
  while span * 256 < size { span *= 256 }
  for i in 0..size.ceil_div(span) {
    child = (min(span, size - i * span), Int(block.load_le64(i * 16)), block.load_le64(i * 16 + 8))
    found.append(leaves(image, child))
  }

  found
}

fn ModelTree.read_folder(edit self, image: [u8], folder: Str, pointer: (Int, Int, u64)) {
  for leaf in leaves(image, pointer) {
    page = leaf else {
      @unreadable_folders.push_unique(folder)
      continue
    }

    var at = 0
    while at < 4096 and page[at] != 0 {
      name_end = at + 2 + Int(page[at + 1])
      path = "{folder}{page[at + 2..name_end].utf8_lossy()}"
      child = sized_pointer(page[name_end..])
      if page[at] == 2 {
        @read_folder(image, "{path}/", child)
      } else {
        parts = leaves(image, child)
        bytes = if parts.has(none) { none } else { parts.flat_map(part => part else []) }
        @files[path] = ModelFile { pointer: child, bytes }
      }

      at = name_end + 24
    }
  }
}
