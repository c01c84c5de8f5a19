// Reads every block that some roots lead to, once, however many of them share it.
//
// It goes down all the trees together, a level at a time, and only marks the data blocks that it
// meets. Those are nearly all of a volume, so they're read last: in disk order, in long runs, and
// on every core.
import bitset { BitSet }
import cores
import ./layout { Address, Branch, Node, block_size }
import ./volume { Damage, Flaw, Volume }

const nodes_per_job = 64
pub const blocks_per_job = 4096
const blocks_per_read = 32  // So that they're still in the core's cache when they're hashed.

pub type Reading = intact(Node) | flawed(Flaw)

pub spec fn Reading.fits(self, branch: Branch) -> Bool {
  if self is :intact(node) { node.keeps_kind(branch.kind) } else { true }
}

pub type Scan {
  pub readonly nodes: Map<Branch, Reading>,
  pub readonly blocks_read: Int,

  // What each marked data block hashes to, with a list for each job. Keeping the hash and not a
  // verdict lets two pointers disagree about one block.
  checksums: List<List<u64>>,
}
  claim every branch, reading in @nodes { reading.fits(branch) }

pub fn Scan.new(volume: Volume, tops: [Branch]) -> Scan {
  var nodes = Map<Branch, Reading>(), data_blocks = BitSet.new()
  var level = Set.of(tops.filter(top => not top.is_empty()))
  while not level.is_empty() {
    var branches = level.keys().filter(branch => not nodes.has(branch))
    branches.sort_by_int(branch => branch.block)
    level.clear()

    for i, reading in take read_nodes(volume, branches) {
      if reading is :intact(node) {
        for child in node.children() {
          if child.is_data() {
            data_blocks.add(child.block)
          } else if not child.is_empty() {
            level.add(child)
          }
        }
      }

      nodes[branches[i]] = reading
    }
  }

  starts = List.filled_by(volume.block_count.ceil_div(blocks_per_job), job => job * blocks_per_job)
  Scan {
    blocks_read: nodes.size + data_blocks.count(),
    nodes,
    checksums: cores.map(starts, start => hash_marked(volume, data_blocks, start)),
  }
}

spec fn all_fit(readings: [Reading], branches: [Branch]) -> Bool {
  readings.size == branches.size and every i, reading in readings { reading.fits(branches[i]) }
}

fn read_nodes(volume: Volume, branches: [Branch]) -> List<Reading> {
  claim if succeeds { all_fit(result, branches) }

  starts = List.filled_by(branches.size.ceil_div(nodes_per_job), job => job * nodes_per_job)
  jobs = cores.map(starts, start => read_job(volume, branches[start..].first_items(nodes_per_job)))
  prove every at, job in jobs {
    all_fit(job, branches[at * nodes_per_job..].first_items(nodes_per_job))
  }

  var readings = List<Reading>()
  for at, job in take jobs {
    invariant all_fit(readings, branches.first_items(at * nodes_per_job))

    readings.append(job)
  }

  readings
}

fn read_job(volume: Volume, branches: [Branch]) -> List<Reading> {
  claim if succeeds { all_fit(result, branches) }

  branches.map(branch => read_node(volume, branch))
}

fn read_node(volume: Volume, branch: Branch) -> Reading {
  claim if succeeds { result.fits(branch) }

  :intact(volume.read_node(branch) catch Damage(damage) { return :flawed(damage.flaw) })
}

// Hashes the marked blocks among one job's. Returns an empty list if there are none.
fn hash_marked(volume: Volume, marked: BitSet, start: Address) -> List<u64> {
  end = start + blocks_per_job
  if marked.count_in(start, end) == 0 { return [] }

  var checksums = List.filled(blocks_per_job, u64(0))
  var buffer = List.filled(blocks_per_read * block_size, u8(0))
  var first = start
  while first < end {
    var count = 0
    while count < blocks_per_read and first + count < end and marked.has(first + count) {
      count += 1
    }

    if count > 0 { volume.read_blocks(first, edit buffer[..count * block_size]) }
    for i in 0..count {
      checksums[first - start + i] = layout.checksum(buffer[i * block_size..(i + 1) * block_size])
    }

    first += max(count, 1)
  }

  checksums
}

// Returns what a data block hashes to. An intact node has to point to it.
pub fn Scan.checksum_at(self, block: Address) -> u64? {
  (try @checksums.get(block / blocks_per_job)).get(block % blocks_per_job)
}
