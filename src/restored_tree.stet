// Builds the tree that a restore leaves: the chosen root's, with each salvaged file in a recovery
// folder or at its own path.
import io
import ./draft { Draft }
import ./layout { Branch }
import ./plan { Plan }
import ./report
import ./restores
import ./ring { Generation }
import ./sparing { needs_slot, root_at_risk }
import ./tree { FilePath, PathProblem }
import ./volume { Volume }

pub data Arrangement {
  folder: Text,   // The recovery folder's name.
  placed: Size?,  // How many files were put in place. It's none after a plain restore.
}

data Placement {
  placed: Set<Text> = Set(),             // The paths that now have their salvaged files.
  taken_out: Map<Text, Branch> = Map(),  // The chosen root's versions, which need another home.
}

spec fn leads_to(names: FilePath, path: Str) -> Bool {
  tree.parse_path(path) returns parsed and parsed == names
}

spec fn is_attached_in(folder: Str, generation: Generation, path: Str, file: Branch) -> Bool {
  any Draft.attach(_, _, names, attached) returned _ {
    attached == file and recovery_path(folder, generation, path) returns wanted and wanted == names
  }
}

// Commits the tree as a new root, with the list of losses in its recovery folder.
pub fn save(edit disk: Volume, rewind: Plan, now: Moment, in_place: Bool = false) -> Arrangement {
  // The new root never takes the chosen one's place in the ring. It takes that of another that the
  // plan needs only if the warning foresaw that, and so only if the ring has none to spare.
  claim before Volume.write_slot(_, slot, _) { slot != rewind.chosen.generation % 16 }
  claim before Volume.write_slot(_, slot, _) {
    if needs_slot(rewind, slot) { root_at_risk(old disk, rewind) is not none }
  }

  // Apart from that root, which fits in a sector, it writes only past the blocks that were there.
  claim before io.File.write_at(_, at, bytes) {
    at >= old disk.block_count * 4096 or (at < 16 * 4096 and at % 4096 == 0 and bytes.size <= 512)
  }

  // It starts from the chosen tree, arranges the files once, and then commits all in one change.
  claim before Draft.new(_, base, _) { base == rewind.chosen }
  claim never uses Draft.attach except [arrange]
  claim never uses Draft.remove except [arrange]
  claim before arrange(_, _, given, is_in_place) {
    identical(given, rewind) and is_in_place == in_place and arrange never called
  }

  claim before Draft.commit(_, _, _) { arrange returned _ }
  claim Volume.commit.calls.size <= 1
  claim if succeeds {
    Draft.commit returned _ and last arrange returned made and made == result
  }

  var draft = Draft(disk, rewind.chosen, sparing.needed_roots(rewind))
  arrangement = arrange(edit draft, disk, rewind, in_place)
  list = report.losses(rewind).into_bytes()
  draft.write_bytes(edit disk, tree.parse_path("{arrangement.folder}/report.txt"), list)
  draft.commit(edit disk, now)
  arrangement
}

// Gives every salvaged file a path in the draft, which has the chosen tree.
fn arrange(edit draft: Draft, disk: Volume, rewind: Plan, in_place: Bool) -> Arrangement {
  // Files are moved only if that was asked for, and before any is attached.
  claim never uses Draft.remove except [put_in_place]
  claim before put_in_place(_, _, given) {
    in_place and identical(given, rewind) and Draft.attach never called
  }

  // Those that are put in place are counted, and each other is attached under its own generation.
  claim if succeeds {
    if in_place {
      last put_in_place returned moved and result.placed == moved.placed.size
    } else {
      result.placed is none
        and Draft.attach.calls.size == rewind.fates.count((_, fate) => fate is :salvaged(_))
    }
  }

  claim if succeeds {
    every path, fate in rewind.fates {
      if fate is :salvaged(salvage) {
        is_attached_in(result.folder, salvage.generation, path, salvage.file)
          or (last put_in_place returned moved and moved.placed.has(path))
      }
    }
  }

  // Each file that's taken out is kept under the chosen generation, and no other file is attached.
  claim if succeeds {
    after Draft.remove(_, _, names) returned file {
      any path: Text {
        leads_to(names, path)
          and is_attached_in(result.folder, rewind.chosen.generation, path, file)
      }
    }
  }

  claim before Draft.attach(_, _, _, file) {
    (any _, fate in rewind.fates { fate is :salvaged(salvage) and salvage.file == file })
      or any Draft.remove(_, _, _) returned removed { removed == file }
  }

  moved = if in_place { put_in_place(edit draft, disk, rewind) } else { Placement {} }

  // This comes second, since a file that was just put in place may have taken the usual name.
  folder = free_folder_name(draft)
  attach_the_rest(edit draft, disk, rewind, moved, folder)
  Arrangement { folder, placed: if in_place { moved.placed.size } else { none } }
}

fn free_folder_name(draft: Draft) -> Text {
  var folder = restores.folder_name(draft.generation), attempt = 1
  while draft.has_top_entry(folder) {
    attempt += 1
    folder = "{restores.folder_name(draft.generation)}-{attempt}"
  }

  folder
}

// `draft` has the chosen tree. One tree's file may be another's folder, so a salvaged file is left
// out if a lost one, or a newer one that's been put in place, is in its way.
fn put_in_place(edit draft: Draft, disk: Volume, rewind: Plan) -> Placement {
  // It takes out only what's at a salvaged file's path, and never what it has put there.
  claim before Draft.remove(_, _, names) {
    Draft.attach never called
      and any path, fate in rewind.fates { fate is :salvaged(_) and leads_to(names, path) }
  }

  // It attaches only salvaged files, each at its own path.
  claim before Draft.attach(_, _, names, file) {
    any path, fate in rewind.fates {
      fate is :salvaged(salvage) and salvage.file == file and leads_to(names, path)
    }
  }

  // Each path that's counted has been given its salvaged version.
  claim if succeeds {
    every path in result.placed {
      rewind.fates.get(path) is some(:salvaged(salvage))
        and any Draft.attach(_, _, names, file) returned _ {
          file == salvage.file and leads_to(names, path)
        }
    }
  }

  // All that was taken out is handed back, under the path that it had.
  claim if succeeds {
    every Draft.remove(_, _, names) returned file {
      any path, kept in result.taken_out { kept == file and leads_to(names, path) }
    }
  }

  claim if succeeds {
    every path, kept in result.taken_out {
      any Draft.remove(_, _, names) returned file { kept == file and leads_to(names, path) }
    }
  }

  // The old versions all go first, since one may be in the way of a file with another path.
  var placement = Placement {}
  for path, fate in rewind.fates {
    invariant every done, _ in placement.taken_out { not _rest.has(done) }

    if fate is :lost(_) { continue }
    names = tree.parse_path(path)
    placement.taken_out[path] = draft.remove(disk, names) catch PathProblem(_) { continue }
  }

  var salvaged = rewind.fates.filter_map((path, fate) => {
    if fate is :salvaged(salvage) { (path[..], salvage) } else { none }
  })

  salvaged.sort_by(((_, salvage)) => -salvage.generation)
  for (path, salvage) in salvaged {
    names = tree.parse_path(path)
    draft.attach(disk, names, salvage.file) catch PathProblem(_) { continue }
    placement.placed.add(path)
  }

  placement
}

// Attaches, in the recovery folder, each version that isn't at its own path.
fn attach_the_rest(edit draft: Draft, disk: Volume, rewind: Plan, moved: Placement, folder: Str) {
  claim if succeeds {
    every path, fate in rewind.fates {
      if fate is :salvaged(salvage) and not moved.placed.has(path) {
        is_attached_in(folder, salvage.generation, path, salvage.file)
      }
    }
  }

  claim if succeeds {
    every path, file in moved.taken_out {
      is_attached_in(folder, rewind.chosen.generation, path, file)
    }
  }

  claim if succeeds and moved.placed.is_empty() and moved.taken_out.is_empty() {
    Draft.attach.calls.size == rewind.fates.count((_, fate) => fate is :salvaged(_))
  }

  for path, fate in rewind.fates {
    // Each salvaged file so far has been attached once.
    invariant if moved.placed.is_empty() {
      Draft.attach.calls.size
        == rewind.fates.entry_list()[..rewind.fates.size - _rest.size()]
          .count(it => it.value is :salvaged(_))
    }

    if fate is :salvaged(salvage) and not moved.placed.has(path) {
      draft.attach(disk, recovery_path(folder, salvage.generation, path), salvage.file)
    }
  }

  for path, file in moved.taken_out {
    draft.attach(disk, recovery_path(folder, rewind.chosen.generation, path), file)
  }
}

// Each generation's files get a subfolder, since a file in one may be a folder in another.
fn recovery_path(folder: Str, generation: Generation, path: Str) -> FilePath {
  tree.parse_path("{folder}/generation-{generation}/{path}")
}
