// Puts salvaged files at their own paths, for a restore that's in place.
import ./draft { Draft }
import ./layout { Branch }
import ./plan { Plan }
import ./tree { FilePath, PathProblem }
import ./volume { Volume }

pub data Placement {
  placed: Set<Text> = Set(),             // The paths that now have their salvaged files.
  taken_out: Map<Text, Branch> = Map(),  // The chosen root's versions, which need another home.
}

pub spec fn leads_to(names: FilePath, path: Str) -> Bool {
  tree.parse_path(path) returns parsed and parsed == names
}

// `draft` has the chosen tree. One tree's file may be another's folder, so a salvaged file is left
// out if a lost one, or a newer one that's been put in place, is in its way.
pub fn put_in_place(edit draft: Draft, disk: Volume, rewind: Plan) -> Placement {
  // It takes out only what's at a salvaged file's path, and never what it has put there.
  claim before Draft.remove(_, _, names) {
    Draft.attach never called
      and any path, fate in rewind.fates { fate is :salvaged(_) and leads_to(names, path) }
  }

  // It attaches only salvaged files, each at its own path.
  claim before Draft.attach(_, _, names, file) {
    any path, fate in rewind.fates {
      fate is :salvaged(salvage) and salvage.file == file and leads_to(names, path)
    }
  }

  // Each path that's counted has been given its salvaged version.
  claim if succeeds {
    every path in result.placed {
      rewind.fates.get(path) is some(:salvaged(salvage))
        and any Draft.attach(_, _, names, file) returned _ {
          file == salvage.file and leads_to(names, path)
        }
    }
  }

  // All that was taken out is handed back, under the path that it had.
  claim if succeeds {
    every Draft.remove(_, _, names) returned file {
      any path, kept in result.taken_out { kept == file and leads_to(names, path) }
    }
  }

  claim if succeeds {
    every path, kept in result.taken_out {
      any Draft.remove(_, _, names) returned file { kept == file and leads_to(names, path) }
    }
  }

  // The old versions all go first, since one may be in the way of a file with another path.
  var placement = Placement {}
  for path, fate in rewind.fates {
    invariant every done, _ in placement.taken_out { not _rest.has(done) }

    if fate is :lost(_) { continue }
    names = tree.parse_path(path)
    placement.taken_out[path] = draft.remove(disk, names) catch PathProblem(_) { continue }
  }

  var salvaged = rewind.fates.filter_map((path, fate) => {
    if fate is :salvaged(salvage) { (path[..], salvage) } else { none }
  })

  salvaged.sort_by(((_, salvage)) => -salvage.generation)
  for (path, salvage) in salvaged {
    names = tree.parse_path(path)
    draft.attach(disk, names, salvage.file) catch PathProblem(_) { continue }
    placement.placed.add(path)
  }

  placement
}
