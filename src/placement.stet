// Puts salvaged files at their own paths, for a restore that's in place.
import ./draft { Draft }
import ./layout { Branch }
import ./plan { Plan }
import ./tree { PathProblem }
import ./volume { Volume }

pub data Placement {
  placed: Set<Text> = Set(),             // The paths that now have their salvaged files.
  taken_out: Map<Text, Branch> = Map(),  // The chosen root's versions, which need another home.
}

// `draft` has the chosen tree. One tree's file may be another's folder, so a salvaged file is left
// out if a lost one, or a newer one that's been put in place, is in its way.
pub fn put_in_place(edit draft: Draft, disk: Volume, rewind: Plan) -> Placement {
  var salvaged = rewind.fates.filter_map((path, fate) => {
    if fate is :salvaged(salvage) { (path[..], salvage) } else { none }
  })

  // These all go first, since one may be in the way of a file with another path.
  var placement = Placement {}
  for (path, _) in salvaged {
    names = tree.parse_path(path)
    placement.taken_out[path] = draft.remove(disk, names) catch PathProblem(_) { continue }
  }

  salvaged.sort_by(((_, salvage)) => -salvage.generation)
  for (path, salvage) in salvaged {
    names = tree.parse_path(path)
    draft.attach(disk, names, salvage.file) catch PathProblem(_) { continue }
    placement.placed.add(path)
  }

  placement
}
