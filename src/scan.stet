// Reads every block that some roots lead to, once, however many of them share it.
//
// It goes down all the trees together, a level at a time, and only marks the data blocks that it
// meets. Those are nearly all of a volume, so they're read last: in disk order, in long runs, and
// on every core.
import bitset { BitSet }
import cores
import ./layout { Address, Branch, Node, block_size }
import ./volume { Damage, Flaw, Volume }

const nodes_per_job = 64
pub const blocks_per_job = 4096
const blocks_per_read = 32  // So that they're still in the core's cache when they're hashed.

pub type Reading = intact(Node) | flawed(Flaw)

// Whether what was read is of the same kind as its branch.
pub spec fn Reading.fits(self, branch: Branch) -> Bool {
  if self is :intact(node) { node.keeps_kind(branch.kind) } else { true }
}

// A node is intact just if its block matches its checksum and decodes. This leaves out a block that
// the volume doesn't have all of.
spec fn Reading.is_of(self, volume: Volume, image: [u8], branch: Branch) -> Bool {
  if branch.block >= volume.block_count or (branch.block + 1) * 4096 > image.size { return true }
  block = image[branch.block * 4096..(branch.block + 1) * 4096]
  match self {
    :intact(node) =>
      layout.checksum(block) == branch.checksum and layout.decode_node(branch, block) == node
    :flawed(_) =>
      layout.checksum(block) != branch.checksum or layout.decode_node(branch, block) is none
  }
}

spec fn are_of(readings: [Reading], volume: Volume, image: [u8], branches: [Branch]) -> Bool {
  readings.size == branches.size
    and every i, reading in readings { reading.is_of(volume, image, branches[i]) }
}

spec fn Reading.points_to_data(self, block: Int) -> Bool {
  match self {
    :intact(:index(children)) => any it in children { it.is_data() and it.block == block }
    :intact(:page(entries)) => any it in entries {
      it.branch.is_data() and it.branch.block == block
    }
    :flawed(_) => false
  }
}

spec fn is_marked(reading: Reading, marked: BitSet) -> Bool {
  every block: Address { not reading.points_to_data(block) or marked.has(block) }
}

pub type Scan {
  pub readonly nodes: Map<Branch, Reading>,
  pub readonly blocks_read: Int,

  // What each marked data block hashes to, with a list for each job. Keeping the hash and not a
  // verdict lets two pointers disagree about one block.
  checksums: List<List<u64>>,
}
  claim every branch, reading in @nodes { reading.fits(branch) }

pub fn Scan.new(volume: Volume, tops: [Branch]) -> Scan {
  claim never uses files except [files.read]

  // Each node's reading is that of its own block.
  claim every image: List<u8> {
    if succeeds and volume.holds(image) {
      every branch, reading in result.nodes { reading.is_of(volume, image, branch) }
    }
  }

  // Each data block that an intact node points to has been hashed, wherever it lies in a job.
  claim every image: List<u8> {
    if succeeds and volume.holds(image) {
      every _, reading in result.nodes {
        every block: Address {
          if reading.points_to_data(block) and block < volume.block_count {
            is_checksum(image, block, result.checksum_at(block))
          }
        }
      }
    }
  }

  var nodes = Map<Branch, Reading>(), data_blocks = BitSet.new()
  var level = Set.of(tops.filter(top => not top.is_empty()))
  while not level.is_empty() {
    invariant every image: List<u8> {
      if volume.holds(image) {
        every branch, known in nodes { known.is_of(volume, image, branch) }
      }
    }

    invariant every _, known in nodes { is_marked(known, data_blocks) }

    var branches = level.keys().filter(branch => not nodes.has(branch))
    branches.sort_by_int(branch => branch.block)
    level.clear()

    for i, reading in take read_nodes(volume, branches) {
      invariant every image: List<u8> {
        if volume.holds(image) {
          every branch, known in nodes { known.is_of(volume, image, branch) }
        }
      }

      invariant every _, known in nodes { is_marked(known, data_blocks) }

      if reading is :intact(node) {
        for at, child in node.children() {
          invariant every _, known in nodes { is_marked(known, data_blocks) }
          invariant every done in node.children()[..at] {
            not done.is_data() or data_blocks.has(done.block)
          }

          if child.is_data() {
            data_blocks.add(child.block)
          } else if not child.is_empty() {
            level.add(child)
          }
        }
      }

      nodes[branches[i]] = reading
    }
  }

  Scan {
    blocks_read: nodes.size + data_blocks.count(),
    nodes,
    checksums: hash_all(volume, data_blocks),
  }
}

spec fn all_fit(readings: [Reading], branches: [Branch]) -> Bool {
  readings.size == branches.size and every i, reading in readings { reading.fits(branches[i]) }
}

fn read_nodes(volume: Volume, branches: [Branch]) -> List<Reading> {
  claim if succeeds { all_fit(result, branches) }
  claim every image: List<u8> {
    if succeeds and volume.holds(image) { are_of(result, volume, image, branches) }
  }

  starts = List.filled_by(branches.size.ceil_div(nodes_per_job), job => job * nodes_per_job)
  jobs = cores.map(starts, start => read_job(volume, branches[start..].first_items(nodes_per_job)))
  prove every at, job in jobs {
    all_fit(job, branches[at * nodes_per_job..].first_items(nodes_per_job))
  }

  prove every image: List<u8> {
    if volume.holds(image) {
      every at, job in jobs {
        are_of(job, volume, image, branches[at * nodes_per_job..].first_items(nodes_per_job))
      }
    }
  }

  var readings = List<Reading>()
  for at, job in take jobs {
    invariant all_fit(readings, branches.first_items(at * nodes_per_job))
    invariant every image: List<u8> {
      if volume.holds(image) {
        are_of(readings, volume, image, branches.first_items(at * nodes_per_job))
      }
    }

    readings.append(job)
  }

  readings
}

fn read_job(volume: Volume, branches: [Branch]) -> List<Reading> {
  claim if succeeds { all_fit(result, branches) }
  claim every image: List<u8> {
    if succeeds and volume.holds(image) { are_of(result, volume, image, branches) }
  }

  branches.map(branch => read_node(volume, branch))
}

fn read_node(volume: Volume, branch: Branch) -> Reading {
  claim if succeeds { result.fits(branch) }
  claim every image: List<u8> {
    if succeeds and volume.holds(image) { result.is_of(volume, image, branch) }
  }

  :intact(volume.read_node(branch) catch Damage(damage) { return :flawed(damage.flaw) })
}

// Whether this is what a block hashes to, if the image has all of that block.
spec fn is_checksum(image: [u8], block: Int, checksum: u64?) -> Bool {
  not (0 <= block and (block + 1) * 4096 <= image.size)
    or checksum == layout.checksum(image[block * 4096..(block + 1) * 4096])
}

fn hash_all(volume: Volume, marked: BitSet) -> List<List<u64>> {
  claim every image: List<u8> {
    if succeeds and volume.holds(image) {
      every block in 0..volume.block_count {
        not marked.has(block)
          or (result.get(block / blocks_per_job) is some(job)
            and is_checksum(image, block, job.get(block % blocks_per_job)))
      }
    }
  }

  starts = List.filled_by(volume.block_count.ceil_div(blocks_per_job), job => job * blocks_per_job)
  jobs = cores.map(starts, start => hash_marked(volume, marked, start))
  prove every image: List<u8> {
    if volume.holds(image) {
      every at, job in jobs {
        every block in starts[at]..starts[at] + blocks_per_job {
          not marked.has(block) or is_checksum(image, block, job.get(block - starts[at]))
        }
      }
    }
  }

  jobs
}

// Hashes the marked blocks among one job's. Returns an empty list if there are none.
fn hash_marked(volume: Volume, marked: BitSet, start: Address) -> List<u64> {
  claim every image: List<u8> {
    if succeeds and volume.holds(image) {
      every block in start..start + blocks_per_job {
        not marked.has(block) or is_checksum(image, block, result.get(block - start))
      }
    }
  }

  end = start + blocks_per_job
  var first = start
  while first < end and not marked.has(first) { first += 1 }
  if first == end { return [] }

  var checksums = List.filled(blocks_per_job, u64(0))
  var buffer = List.filled(blocks_per_read * block_size, u8(0))
  while first < end {
    var count = 0
    while count < blocks_per_read and first + count < end and marked.has(first + count) {
      count += 1
    }

    if count > 0 { volume.read_blocks(first, edit buffer[..count * block_size]) }

    for i in 0..count {
      invariant every image: List<u8> {
        if volume.holds(image) {
          every block in start..first + i {
            not marked.has(block) or is_checksum(image, block, checksums.get(block - start))
          }
        }
      }

      checksums[first - start + i] = layout.checksum(buffer[i * block_size..(i + 1) * block_size])
    }

    first += max(count, 1)
  }

  checksums
}

// Returns what a data block hashes to. An intact node has to point to it.
pub fn Scan.checksum_at(self, block: Address) -> u64? {
  (try @checksums.get(block / blocks_per_job)).get(block % blocks_per_job)
}
