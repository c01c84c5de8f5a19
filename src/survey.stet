// Decides which branches verify, and so which root to rewind to. It reads nothing itself.
import ./layout { Branch }
import ./ring { Root }
import ./scan { Scan }
import ./volume { Damage }

pub type Survey {
  pub readonly scan: Scan,
  verdicts: Map<Branch, Damage?>,  // For each node: the first damage at or below it.
}

pub fn Survey.new(take scan: Scan) -> Survey {
  // Children are in lower blocks than their parents, so in this order they're judged first.
  var branches = scan.nodes.keys()
  branches.sort_by_int(branch => branch.block)

  var verdicts = Map<Branch, Damage?>()
  for branch in branches { verdicts[branch] = judge(scan, verdicts, branch) }
  Survey { scan, verdicts }
}

fn judge(scan: Scan, verdicts: Map<Branch, Damage?>, branch: Branch) -> Damage? {
  match scan.nodes.get(branch) else panic("the branch was scanned") {
    :flawed(flaw) => Damage { block: branch.block, flaw }
    :intact(node) => {
      for child in node.children() {
        if look_up(scan, verdicts, child) is some(damage) { return damage }
      }

      none
    }
  }
}

fn look_up(scan: Scan, verdicts: Map<Branch, Damage?>, branch: Branch) -> Damage? {
  if branch.is_empty() { return none }
  if not branch.is_data() {
    return verdicts.get(branch) else panic("the node has been judged")
  }

  found = scan.checksum_at(branch.block) else panic("the block was scanned")
  if found == branch.checksum { none } else { Damage { block: branch.block, flaw: :mismatch } }
}

// Returns the first damage in a branch that the scan reached, or none if all of it verifies.
pub fn Survey.damage_in(self, branch: Branch) -> Damage? { look_up(@scan, @verdicts, branch) }

// Returns the newest root whose whole tree verifies.
pub fn Survey.choose(self, roots: [Root]) -> Root? {
  roots.filter(root => @damage_in(root.top) is none).max_by(root => root.generation)
}
