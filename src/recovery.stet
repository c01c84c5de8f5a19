// The recovery commands.
import cli
import io
import ./draft { Draft }
import ./layout { Branch }
import ./leaves
import ./placement { Placement, leads_to }
import ./plan { Plan }
import ./report
import ./restores
import ./ring { Generation }
import ./sparing { needs_slot, root_at_risk }
import ./survey { Survey }
import ./tree { FilePath }
import ./volume { Volume }

pub data NoSoundRoot {}
pub data NoSpareRoot {}

pub data Options {
  force: Bool,     // go ahead even if the ring has no root to spare
  in_place: Bool,  // put salvaged files at their own paths, and the old versions in the folder
}

pub Options is cli.Cli

// Prints the verdict on each root, and what a rewind would lose. Returns the plan, or none if the
// newest root is sound.
fn examine(disk: Volume) -> Plan? {
  // The plan is the one that was made from all of the ring's roots, and it has been printed.
  claim if succeeds and result is some(rewind) {
    (any plan.make(_, roots) returned made { roots == disk.ring.roots and identical(made, result) })
      and any io.write_stdout(text) returned _ { text == report.losses(rewind).bytes }
  }

  // There's nothing to do only if the newest root was chosen.
  claim if succeeds and result is none {
    any plan.make(_, roots) returned made {
      roots == disk.ring.roots and made?.chosen == roots.first()
    }
  }

  // It gives up only if no root was chosen.
  claim if fails NoSoundRoot(_) {
    any plan.make(_, roots) returned made { roots == disk.ring.roots and made is none }
  }

  // It warns just when a restore would have to be forced.
  claim if succeeds {
    if result is some(rewind) and root_at_risk(disk, rewind) is some(at_risk) {
      any io.write_stdout(text) returned _ { text == report.no_spare_root(at_risk).bytes }
    } else {
      report.no_spare_root never called
    }
  }

  newest = disk.newest_root()
  survey = Survey.of_ring(disk)
  found = plan.make(survey, disk.ring.roots)
  io.write_stdout(report.roots(survey, disk.ring, found?.chosen))

  rewind = found else fail NoSoundRoot {}
  if rewind.chosen == newest {
    io.write_stdout("The newest root is sound, so there's nothing to rewind.\n")
    return none
  }

  io.write_stdout(report.losses(rewind))
  if root_at_risk(disk, rewind) is some(at_risk) { io.write_stdout(report.no_spare_root(at_risk)) }
  rewind
}

pub fn preview(volume_path: Path) {
  claim never uses files except [files.read]

  if examine(volume.open_to_read(volume_path)) is not none {
    io.write_stdout("This was a preview, and nothing was written.\n")
  }
}

// Whether the newest root's top folder has been read, and has the name that a restore would give to
// that generation's recovery folder. The format has no other sign of what made a root.
spec fn has_found_own_recovery(disk: Volume) -> Bool {
  disk.ring.roots.first() is some(newest) and any leaves.read_folder(_, folder) returned listing {
    folder == newest.top
      and any entry in listing.entries { entry.name == "recovered-{newest.generation}" }
  }
}

// The findings are printed before anything is written, since a second run wouldn't repeat them.
pub fn restore(volume_path: Path, force: Bool = false, in_place: Bool = false) {
  // Nothing is written unless there's a sound root. If it's the newest, only that root is, and only
  // if a restore made it.
  claim before io.File.write_at(_, _, _) {
    last examine(examined) returned found
      and (found is not none or has_found_own_recovery(examined))
  }

  claim never uses io.File.write_at except [apply, Volume.rewrite_newest_root]

  // It has no other way to change a file, apart from taking back a write that failed.
  claim never uses files except [
    files.read,
    io.open_to_write,
    io.File.lock,
    io.File.write_at,
    io.File.sync,
    Volume.cut_back_and_reopen,
  ]

  // Unless it's forced, it never replaces a root that it salvages a file from, or a witness.
  claim before Volume.write_slot(_, slot, _) {
    force or every examine(_) returned found {
      if found is some(rewind) { not needs_slot(rewind, slot) }
    }
  }

  // It refuses just if it has warned and isn't forced, and then it changes nothing.
  claim if succeeds { force or report.no_spare_root never called }
  claim if fails NoSpareRoot(_) {
    not force
      and report.no_spare_root called
      and io.File.write_at never called
      and Volume.cut_back_and_reopen never called
  }

  // What's restored is what was printed, in the way that was asked for.
  claim before apply(_, rewind, _, is_in_place) {
    is_in_place == in_place and last examine returned found and identical(found, some(rewind))
  }

  // It's restored once, and the last line is given that restore's folder and count.
  claim apply.calls.size <= 1
  claim before report.restored(_, _, folder, count) {
    last apply returned applied
      and folder == applied.0
      and if in_place { count == applied.1 } else { count is none }
  }

  claim if succeeds {
    after examine(_) returned some(_) { apply returned _ }
  }

  var disk = volume.open_to_write(volume_path)
  rewind = examine(disk) else return confirm_newest_root(disk)
  if not force and root_at_risk(disk, rewind) is not none { fail NoSpareRoot {} }

  (folder, placed) = apply(edit disk, rewind, Clock.now(), in_place)
  io.write_stdout(
    report.restored(
      rewind,
      disk.newest_root().generation,
      folder,
      if in_place { placed } else { none },
    )
  )
}

fn recovery_path(folder: Str, generation: Generation, path: Str) -> FilePath {
  tree.parse_path("{folder}/generation-{generation}/{path}")
}

// The newest root may be that of a restore that couldn't sync it, so a restore's root is written
// again. No other is, since a power cut could garble it, and only a restore can be repeated.
fn confirm_newest_root(disk: Volume) {
  if restores.is_restore(disk, disk.newest_root()) {
    disk.rewrite_newest_root()
  } else {
    disk.sync()
  }
}

spec fn is_attached_in(folder: Str, generation: Generation, path: Str, file: Branch) -> Bool {
  any Draft.attach(_, _, names, attached) returned _ {
    attached == file and recovery_path(folder, generation, path) returns wanted and wanted == names
  }
}

// Commits a new root that has the chosen tree and a recovery folder. Returns the folder's name, and
// how many files were put in place. In the folder, each generation's files get a subfolder, since a
// file in one may be a folder in another.
fn apply(edit disk: Volume, rewind: Plan, now: Moment, in_place: Bool = false) -> (Text, Size) {
  // The new root never takes the chosen one's place in the ring.
  claim before Volume.write_slot(_, slot, _) { slot != rewind.chosen.generation % 16 }

  // Nor that of a witness or a root that a file is salvaged from, if the ring has any other.
  claim before Volume.write_slot(_, slot, _) {
    if needs_slot(rewind, slot)
        and (old disk.ring.roots).all(root => root.generation <= Int.max_value() - 16) {
      every other in 0..16 {
        other == rewind.chosen.generation % 16 or needs_slot(rewind, other)
      }
    }
  }

  // If it does take such a root's place, the warning foresaw that.
  claim before Volume.write_slot(_, slot, _) {
    if needs_slot(rewind, slot) { root_at_risk(old disk, rewind) is not none }
  }

  // Apart from that root, which fits in a sector, it writes only past the blocks that were there.
  claim before io.File.write_at(_, at, bytes) {
    at >= old disk.block_count * 4096 or (at < 16 * 4096 and at % 4096 == 0 and bytes.size <= 512)
  }

  // It starts from the chosen tree, and attaches each salvaged file. The only others that it
  // attaches are those that it took out, which it does only if it's in place.
  claim before Draft.new(_, base, _) { base == rewind.chosen }
  claim if not in_place { Draft.remove never called }
  claim before Draft.attach(_, _, _, file) {
    (any _, fate in rewind.fates { fate is :salvaged(salvage) and salvage.file == file })
      or any Draft.remove(_, _, _) returned removed { removed == file }
  }

  claim before Draft.commit(_, _, _) {
    every _, fate in rewind.fates {
      if fate is :salvaged(salvage) {
        any Draft.attach(_, _, _, file) returned _ { file == salvage.file }
      }
    }
  }

  // Two files may have the same blocks, as empty ones do, and each needs a name of its own.
  claim before Draft.commit(_, _, _) {
    in_place or Draft.attach.calls.size == rewind.fates.count((_, fate) => fate is :salvaged(_))
  }

  // It takes out no file but one that's salvaged, and keeps each under the chosen generation.
  claim before Draft.remove(_, _, names) {
    any path, fate in rewind.fates { fate is :salvaged(_) and leads_to(names, path) }
  }

  claim if succeeds {
    after Draft.remove(_, _, names) returned file {
      any path: Text {
        leads_to(names, path) and is_attached_in(result.0, rewind.chosen.generation, path, file)
      }
    }
  }

  // Each salvaged file that isn't put in place is attached under its own generation.
  claim if succeeds {
    every path, fate in rewind.fates {
      if fate is :salvaged(salvage) {
        is_attached_in(result.0, salvage.generation, path, salvage.file)
          or (last placement.put_in_place returned moved and moved.placed.has(path))
      }
    }
  }

  // Files are put in place just if that was asked for, and those are the ones that are counted.
  claim before placement.put_in_place(_, _, given) { in_place and identical(given, rewind) }
  claim if succeeds and in_place {
    last placement.put_in_place returned moved and result.1 == moved.placed.size
  }

  // It's all one change, in which nothing that's been attached is taken out again.
  claim before Draft.remove(_, _, _) { Draft.attach never called }
  claim Volume.commit.calls.size <= 1
  claim before Draft.attach(_, _, _, _) { Draft.commit never called }
  claim if succeeds { Draft.commit returned _ }

  var draft = Draft(disk, rewind.chosen, sparing.needed_roots(rewind))
  moved = if in_place { placement.put_in_place(edit draft, disk, rewind) } else { Placement {} }

  // A file that was just put in place may have taken the name.
  var folder = restores.folder_name(draft.generation), attempt = 1
  while draft.has_top_entry(folder) {
    attempt += 1
    folder = "{restores.folder_name(draft.generation)}-{attempt}"
  }

  attach_the_rest(edit draft, disk, rewind, moved, folder)
  list = report.losses(rewind).into_bytes()
  draft.write_bytes(edit disk, tree.parse_path("{folder}/report.txt"), list)
  draft.commit(edit disk, now)
  (folder, moved.placed.size)
}

// Attaches, in the recovery folder, each version that isn't at its own path.
fn attach_the_rest(edit draft: Draft, disk: Volume, rewind: Plan, moved: Placement, folder: Str) {
  claim if succeeds {
    every path, fate in rewind.fates {
      if fate is :salvaged(salvage) and not moved.placed.has(path) {
        is_attached_in(folder, salvage.generation, path, salvage.file)
      }
    }
  }

  claim if succeeds {
    every path, file in moved.taken_out {
      is_attached_in(folder, rewind.chosen.generation, path, file)
    }
  }

  claim if succeeds and moved.placed.is_empty() and moved.taken_out.is_empty() {
    Draft.attach.calls.size == rewind.fates.count((_, fate) => fate is :salvaged(_))
  }

  for path, fate in rewind.fates {
    // Each salvaged file so far has been attached once.
    invariant if moved.placed.is_empty() {
      Draft.attach.calls.size
        == rewind.fates.entry_list()[..rewind.fates.size - _rest.size()]
          .count(it => it.value is :salvaged(_))
    }

    if fate is :salvaged(salvage) and not moved.placed.has(path) {
      draft.attach(disk, recovery_path(folder, salvage.generation, path), salvage.file)
    }
  }

  for path, file in moved.taken_out {
    draft.attach(disk, recovery_path(folder, rewind.chosen.generation, path), file)
  }
}
