// The simulated file system's own commands. Like a mounted file system, they use the newest root,
// and notice only the damage that's in their way.
import io
import ./draft { Draft }
import ./leaves
import ./report
import ./ring { Root, Slot }
import ./tree { FilePath, PathProblem }
import ./volume { Damage, Volume }

// Returns the newest root, after a warning for each slot that may have held a newer one.
fn current_root(disk: Volume) -> Root {
  claim if succeeds {
    result == disk.ring.roots[0] and every slot in disk.ring.unreadable_slots {
      any io.print_error(text) returned _ { text == slot_warning(slot) }
    }
  }

  root = disk.newest_root()
  for slot in disk.ring.unreadable_slots { io.print_error(slot_warning(slot)) }
  root
}

fn slot_warning(slot: Slot) -> Text { "rewind: {report.unreadable_slot(slot)}" }

pub fn put(volume_path: Path, path: FilePath) {
  // Nothing is written until the file that's at this path, if there's one, has been read in full.
  claim before Draft.write(_, _, written, _) {
    written == path and tree.find called and every tree.find(_, top, sought) returned file {
      sought == path
        and (any Draft.new(_, base, _) returned _ { base.top == top })
        and any leaves.read_file(_, verified, _) returned _ { verified == file }
    }
  }

  claim never uses io.File.write_at except [Draft.write, Draft.commit]
  claim before Draft.commit(_, _, _) { Draft.write returned _ }

  var disk = volume.open_to_write(volume_path)
  root = current_root(disk)
  refuse_damaged_file(disk, root, path)
  var draft = Draft(disk, root)

  // A Reader stops at the size that a file had, even if it's this volume, which is about to grow.
  var input = io.stdin()
  draft.write(edit disk, path, () => input.next())
  draft.commit(edit disk, Clock.now())
}

// Replacing a damaged file could make the newest root sound, and then no restore or rescue would
// look for its intact versions.
fn refuse_damaged_file(disk: Volume, root: Root, path: FilePath) {
  file = tree.find(disk, root.top, path) catch PathProblem(_) { return }
  leaves.read_file(disk, file, _ => {})
}

pub fn remove(volume_path: Path, path: FilePath) {
  var disk = volume.open_to_write(volume_path)
  var draft = Draft(disk, current_root(disk))
  _ = draft.remove(disk, path)
  draft.commit(edit disk, Clock.now())
}

pub fn get(volume_path: Path, path: FilePath) {
  // It reads no block without checking it.
  claim never uses files except [volume.open_to_read, Volume.read_verified]

  disk = volume.open_to_read(volume_path)
  file = tree.find(disk, current_root(disk).top, path)
  io.with_stdout(add => leaves.read_file(disk, file, add))
}

// Prints the files that can be reached, and then fails if a damaged folder hides others.
pub fn list(volume_path: Path) {
  disk = volume.open_to_read(volume_path)
  contents = tree.contents(disk, current_root(disk).top)
  io.with_stdout(add => {
    for (path, file) in contents.files {
      add("{"{file.size}".pad_start(12)}  {tree.show_path(path)}\n")
    }
  })

  if contents.damaged_folders.first() is some((_, damage)) { fail damage }
}
