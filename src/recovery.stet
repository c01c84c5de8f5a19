// The preview and restore commands.
import cli
import io
import ./leaves
import ./plan { Plan }
import ./report
import ./restored_tree
import ./restores
import ./sparing { needs_slot, root_at_risk }
import ./survey { Survey }
import ./volume { Volume }

pub data NoSoundRoot {}
pub data NoSpareRoot {}

pub data Options {
  force: Bool,     // go ahead even if the ring has no root to spare
  in_place: Bool,  // put salvaged files at their own paths, and the old versions in the folder
}

pub Options is cli.Cli

// Prints the verdict on each root, and what a rewind would lose. Returns the plan, or none if the
// newest root is sound.
fn examine(disk: Volume) -> Plan? {
  // The plan is the one that was made from all of the ring's roots, and it has been printed.
  claim if succeeds and result is some(rewind) {
    (any plan.make(_, roots) returned made { roots == disk.ring.roots and identical(made, result) })
      and any io.write_stdout(text) returned _ { text == report.losses(rewind).bytes }
  }

  // There's nothing to do only if the newest root was chosen.
  claim if succeeds and result is none {
    any plan.make(_, roots) returned made {
      roots == disk.ring.roots and made?.chosen == roots.first()
    }
  }

  // It gives up only if no root was chosen.
  claim if fails NoSoundRoot(_) {
    any plan.make(_, roots) returned made { roots == disk.ring.roots and made is none }
  }

  // It warns just when a restore would have to be forced.
  claim if succeeds {
    if result is some(rewind) and root_at_risk(disk, rewind) is some(at_risk) {
      any io.write_stdout(text) returned _ { text == report.no_spare_root(at_risk).bytes }
    } else {
      report.no_spare_root never called
    }
  }

  newest = disk.newest_root()
  survey = Survey.of_ring(disk)
  found = plan.make(survey, disk.ring.roots)
  io.write_stdout(report.roots(survey, disk.ring, found?.chosen))

  rewind = found else fail NoSoundRoot {}
  if rewind.chosen == newest {
    io.write_stdout("The newest root is sound, so there's nothing to rewind.\n")
    return none
  }

  io.write_stdout(report.losses(rewind))
  if root_at_risk(disk, rewind) is some(at_risk) { io.write_stdout(report.no_spare_root(at_risk)) }
  rewind
}

pub fn preview(volume_path: Path) {
  claim never uses files except [files.read]

  if examine(volume.open_to_read(volume_path)) is not none {
    io.write_stdout("This was a preview, and nothing was written.\n")
  }
}

// Whether the newest root's top folder has been read, and has the name that a restore would give to
// that generation's recovery folder. The format has no other sign of what made a root.
spec fn has_found_own_recovery(disk: Volume) -> Bool {
  disk.ring.roots.first() is some(newest) and any leaves.read_folder(_, folder) returned listing {
    folder == newest.top
      and any entry in listing.entries { entry.name == "recovered-{newest.generation}" }
  }
}

// The findings are printed before anything is written, since a second run wouldn't repeat them.
pub fn restore(volume_path: Path, force: Bool = false, in_place: Bool = false) {
  // Nothing is written unless there's a sound root. If it's the newest, only that root is, and only
  // if a restore made it.
  claim before io.File.write_at(_, _, _) {
    last examine(examined) returned found
      and (found is not none or has_found_own_recovery(examined))
  }

  claim never uses io.File.write_at except [restored_tree.save, Volume.rewrite_newest_root]

  // It has no other way to change a file, apart from taking back a write that failed.
  claim never uses files except [
    files.read,
    io.open_to_write,
    io.File.lock,
    io.File.write_at,
    io.File.sync,
    Volume.cut_back_and_reopen,
  ]

  // Unless it's forced, it never replaces a root that it salvages a file from, or a witness.
  claim before Volume.write_slot(_, slot, _) {
    force or every examine(_) returned found {
      if found is some(rewind) { not needs_slot(rewind, slot) }
    }
  }

  // It refuses just if it has warned and isn't forced, and then it changes nothing.
  claim if succeeds { force or report.no_spare_root never called }
  claim if fails NoSpareRoot(_) {
    not force
      and report.no_spare_root called
      and io.File.write_at never called
      and Volume.cut_back_and_reopen never called
  }

  // What's restored is what was printed, in the way that was asked for.
  claim before restored_tree.save(_, rewind, _, is_in_place) {
    is_in_place == in_place and last examine returned found and identical(found, some(rewind))
  }

  // It's restored once, and the last line is given that restore's folder and count.
  claim restored_tree.save.calls.size <= 1
  claim before report.restored(_, _, folder, count) {
    last restored_tree.save returned saved and folder == saved.folder and count == saved.placed
  }

  claim if succeeds {
    after examine(_) returned some(_) { restored_tree.save returned _ }
  }

  var disk = volume.open_to_write(volume_path)
  rewind = examine(disk) else return confirm_newest_root(disk)
  if not force and root_at_risk(disk, rewind) is not none { fail NoSpareRoot {} }

  saved = restored_tree.save(edit disk, rewind, Clock.now(), in_place)
  generation = disk.newest_root().generation
  io.write_stdout(report.restored(rewind, generation, saved.folder, saved.placed))
}

// The newest root may be that of a restore that couldn't sync it, so a restore's root is written
// again. No other is, since a power cut could garble it, and only a restore can be repeated.
fn confirm_newest_root(disk: Volume) {
  if restores.is_restore(disk, disk.newest_root()) {
    disk.rewrite_newest_root()
  } else {
    disk.sync()
  }
}
