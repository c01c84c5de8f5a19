// Decides which branches verify, and so which root to rewind to, from what a scan read.
import ./layout { Branch }
import ./ring { Root }
import ./scan { Scan }
import ./volume { Damage, Volume }

// What it means for a whole branch to verify, given the blocks as the scan found them. This is the
// plain walk, which remembers nothing.
pub spec fn verifies(scan: Scan, branch: Branch) -> Bool {
  decreases branch.block

  if branch.size == 0 { return true }
  if branch.kind == :file and branch.size <= 4096 {
    return scan.checksum_at(branch.block) == branch.checksum
  }

  match scan.nodes.get(branch) {
    some(:intact(:index(children))) => every child in children {
      child.block < branch.block and verifies(scan, child)
    }
    some(:intact(:page(entries))) => every entry in entries {
      entry.branch.block < branch.block and verifies(scan, entry.branch)
    }
    else => false
  }
}

spec fn are_right(scan: Scan, verdicts: Map<Branch, Damage?>) -> Bool {
  every branch, damage in verdicts { (damage is none) == verifies(scan, branch) }
}

pub type Survey {
  pub readonly scan: Scan,
  verdicts: Map<Branch, Damage?>,  // For each node: the first damage at or below it.
}
  claim are_right(@scan, @verdicts)

pub fn Survey.new(take scan: Scan) -> Survey {
  claim identical(result.scan, old scan)

  // Children are in lower blocks than their parents, so in this order they're judged first.
  var branches = scan.nodes.keys()
  branches.sort_by_int(branch => branch.block)

  var verdicts = Map<Branch, Damage?>()
  for branch in branches { verdicts[branch] = judge(scan, verdicts, branch) }

  Survey { scan, verdicts }
}

// Scans and judges the trees of all the roots that can be read.
pub fn Survey.of_ring(volume: Volume) -> Survey {
  Survey(Scan(volume, volume.ring.roots.map(root => root.top)))
}

fn judge(scan: Scan, verdicts: Map<Branch, Damage?>, branch: Branch) -> Damage? {
  require not branch.is_empty(), not branch.is_data()
  proved require are_right(scan, verdicts)
  claim (result is none) == verifies(scan, branch)

  match scan.nodes.get(branch) else panic("the branch was scanned") {
    :flawed(flaw) => Damage { block: branch.block, flaw }
    :intact(node) => {
      for child in node.children() {
        if child.block >= branch.block { panic("the decoder refuses such a pointer") }
        if look_up(scan, verdicts, child) is some(damage) { return damage }
      }

      none
    }
  }
}

fn look_up(scan: Scan, verdicts: Map<Branch, Damage?>, branch: Branch) -> Damage? {
  proved require are_right(scan, verdicts)
  claim (result is none) == verifies(scan, branch)

  if branch.is_empty() { return none }
  if not branch.is_data() {
    return verdicts.get(branch) else panic("the node has been judged")
  }

  found = scan.checksum_at(branch.block) else panic("the block was scanned")
  if found == branch.checksum { none } else { Damage { block: branch.block, flaw: :mismatch } }
}

// Returns the first damage in a branch that the scan reached, or none if all of it verifies.
pub fn Survey.damage_in(self, branch: Branch) -> Damage? {
  claim (result is none) == verifies(@scan, branch)

  look_up(@scan, @verdicts, branch)
}

// Returns the newest root whose whole tree verifies.
pub fn Survey.choose(self, roots: [Root]) -> Root? {
  claim (result is none) == every root in roots { not verifies(@scan, root.top) }
  claim if result is some(chosen) { roots.has(chosen) and verifies(@scan, chosen.top) }

  // No more is thrown away than has to be.
  claim if result is some(chosen) {
    every root in roots {
      if root.generation > chosen.generation { not verifies(@scan, root.top) }
    }
  }

  roots.filter(root => @damage_in(root.top) is none).max_by(root => root.generation)
}
