// Helpers for the tests that keep a volume, named v, on a fake disk.
import io
import system { Disk, FakeStdout }
import ./draft { Draft }
import ./layout { Branch, block_size, ring_slots }
import ./leaves
import ./recovery
import ./tree
import ./volume { Volume }

with Stdout, Console = FakeStdout.new()

pub fn new_volume() -> Volume {
  volume.create("v", Moment.epoch())
  volume.open_to_write("v")
}

// Makes it as if the disk had never saved this block.
pub fn lose_block(block: Int) {
  io.open_to_write("v").write_at(block * block_size, [0; block_size])
}

pub fn flip_bit(block: Int, bit: Int) {
  file = io.open_to_write("v")
  at = block * block_size + bit / 8
  if file.read_exact(at, 1) is some([byte]) { file.write_at(at, [byte ^ (u8(1) << (bit % 8))]) }
}

// Leaves unused blocks at the end of the volume, so that the next fresh one is this.
pub fn skip_to_block(block: Int) { io.open_to_write("v").resize(block * block_size) }

// Returns the blocks outside the ring that `work` reads, in order of address, with any repeats.
pub fn blocks_read_by<E>(work: fn() fails E) -> List<Int> {
  earlier_reads = Disk.read_at_yielding.calls.size
  work()

  var blocks = List<Int>()
  for call in Disk.read_at_yielding.calls[earlier_reads..] {
    :ok(size) = call.result else panic("the disk works")
    for at in 0..size by block_size { blocks.push((call.args.at + at) / block_size) }
  }

  blocks.filter(block => block >= ring_slots).sorted()
}

// Returns bytes in which no two blocks are alike, and none is blank.
pub fn sample(size: Size, seed: u8 = 0) -> List<u8> {
  var bytes = List.filled(size, seed | 0x80)
  for at in 0..size - 3 by block_size { bytes.store_le32(at, u32(at + 1)) }
  bytes
}

// Commits one generation, in which each path gets these contents, or is removed if they're none.
pub fn commit(changes: [(Str, Str?)]) {
  var disk = volume.open_to_write("v")
  var draft = Draft(disk, disk.newest_root())
  for (path, contents) in changes {
    if contents is some(text) {
      draft.write_bytes(edit disk, tree.parse_path(path), copy text.bytes)
    } else {
      _ = draft.remove(disk, tree.parse_path(path))
    }
  }

  draft.commit(edit disk, Moment.from_seconds(draft.generation))
}

pub fn put(path: Str, contents: Str) { commit([(path, contents)]) }

// Commits a file of so many full blocks, none of which is shared, and then loses some of them.
pub fn put_damaged(path: Str, blocks: Size, lost: [Int]) {
  first = volume.open_to_read("v").block_count
  put(path, List.filled_by(blocks, n => "{first + n}".pad_end(block_size, '.')).join(""))
  for n in lost { lose_block(first + n) }
}

pub fn remove(path: Str) { commit([(path, none)]) }

// Generation 2 has these files, and will be chosen. Generation 3 has a damaged file named other,
// which the later ones keep.
pub fn start_with(files: [(Str, Str?)]) {
  _ = new_volume()
  commit(files)
  put_damaged("other", blocks: 1, lost: [0])
}

pub fn newest_generation() -> Int { volume.open_to_read("v").newest_root().generation }

// Damages the restore that made the newest root.
pub fn lose_report() {
  lose_block(branch_at("recovered-{newest_generation()}/report.txt").block)
}

// Restores the volume, on a disk that loses the restore's report.
pub fn restore_in_vain(in_place: Bool = false) {
  recovery.restore("v", in_place: in_place)
  lose_report()
}

// Returns what's been printed since the last call.
pub fn take_output() -> Text { replace(edit Stdout.out, []).utf8_lossy() }

// Finds a file's line in a command's list, which mustn't have two.
pub fn line_about(path: Str, list: Str) -> Text? {
  lines = list.lines().filter(line => line.contains("  {path}  ("))
  expect lines.size <= 1
  lines.first().map(line => "{line.trim()}")
}

// Finds a file in the newest tree.
pub fn branch_at(path: Str) -> Branch {
  disk = volume.open_to_read("v")
  tree.find(disk, disk.newest_root().top, tree.parse_path(path))
}

// Returns each file of the newest tree as PATH=CONTENTS. Fails if anything in it is damaged.
pub fn newest_files() -> List<Text> {
  disk = volume.open_to_read("v")
  contents = tree.contents(disk, disk.newest_root().top)
  if contents.damaged_folders.first() is some((_, damage)) { fail damage }
  contents.files.map(((path, file)) => {
    var bytes = List<u8>()
    leaves.read_file(disk, file, piece => bytes.extend(piece))
    "{path}={bytes.utf8_lossy()}"
  })
}
