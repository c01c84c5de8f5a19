// The rescue command, which copies what it can from a volume into a new, ordinary folder.
import file_details
import io
import ./inventory { Inventory }
import ./layout { Address, Branch }
import ./pieces { Piece, has_piece }
import ./report
import ./survey { Survey, verifies }
import ./volume { Damage, Volume }

// A block that verified during the scan no longer did when it was read to be copied.
pub data UnsteadyRead { block: Address }

spec fn is_opened(folder: io.Folder) -> Bool {
  any io.Folder.open_to_edit(_) returned opened { opened.name == folder.name }
}

pub fn run(volume_path: Path, folder_path: Path) {
  // It opens nothing to change but a folder that it has just made, and only adds to that.
  claim before file_details.make_folder(path, _, _) { path.display() == folder_path.display() }
  claim before io.Folder.open_to_edit(path) {
    path.display() == folder_path.display() and file_details.make_folder returned _
  }

  claim before save_copies(_, _, _, folder) { is_opened(folder) }
  claim before io.Folder.save_new(folder, _, _, _, _) { is_opened(folder) }

  claim never uses files except [
    files.read,
    file_details.make_folder,
    io.Folder.open_to_edit,
    io.Folder.sync_tree,
    io.Folder.save_new,
    save_copies,
  ]

  // What's copied is what the ring's roots have, given the one that a preview would choose.
  claim before inventory.make(survey, chosen, roots) {
    chosen == survey.choose(roots)
      and any volume.open_to_read(_) returned disk { roots == disk.ring.roots }
  }

  claim before save_copies(_, _, saved, _) {
    last inventory.make returned made and identical(made, saved)
  }

  claim before report.rescued(listed) {
    last inventory.make returned made and identical(made, listed)
  }

  claim inventory.make.calls.size <= 1

  // The report is saved only once all the copies have been written, and then synced.
  claim before io.Folder.save_new(_, _, _, _, _) {
    save_copies returned _
      and after save_copies(_, _, _, _) returned _ { io.Folder.sync_tree returned _ }
  }

  claim before save_copies(_, _, _, _) { io.Folder.save_new never called }
  claim before io.Folder.sync_tree(folder, below) { below == "" and is_opened(folder) }
  claim if succeeds { io.Folder.save_new returned _ }

  // Making the folder checks this too, but only after a scan that may be long.
  if io.exists(folder_path) { fail io.error(folder_path, :exists) }

  disk = volume.open_to_read(volume_path)
  _ = disk.newest_root()
  survey = Survey.of_ring(disk)
  chosen = survey.choose(disk.ring.roots)
  found = inventory.make(survey, chosen, disk.ring.roots)
  verdicts = report.roots(survey, disk.ring, chosen)
  list = report.rescued(found)

  file_details.make_folder(folder_path, 0o777)
  folder = io.Folder.open_to_edit(folder_path)
  io.write_stdout(verdicts)
  save_copies(disk, survey, found, folder)

  // The report vouches for the copies, so they have to be on the disk first.
  folder.sync_tree()
  folder.save_new("report.txt", verdicts + list)
  io.write_stdout(list)
}

fn save_copies(disk: Volume, survey: Survey, found: Inventory, folder: io.Folder) {
  claim never uses files except [files.read, save_copy]
  claim before save_copy(_, _, _, into, _) { into.name == folder.name }

  // Each copy in the inventory is saved, at its own destination.
  claim if succeeds {
    every path, finding in found.files {
      every it in finding.copies() {
        any save_copy(_, _, file, _, destination) returned _ {
          file == it.file and destination == found.destination(path, it)
        }
      }
    }
  }

  for path, finding in found.files {
    for file_copy in finding.copies() {
      save_copy(disk, survey, file_copy.file, folder, found.destination(path, file_copy))
    }
  }
}

spec fn is_new(file: io.File) -> Bool {
  any io.Folder.create_new(_, _, _, _, _) returned created { created.name == file.name }
}

// Writes the bytes that verify into a new file of zeros. It isn't synced.
fn save_copy(disk: Volume, survey: Survey, file: Branch, folder: io.Folder, destination: Str) {
  // The only file that it changes is one that it has just created.
  claim never uses files except [
    files.read,
    io.Folder.make_folders,
    io.Folder.create_new,
    io.File.resize,
    io.File.write_at,
    io.File.close,
  ]

  claim before io.File.write_at(written, _, _) { is_new(written) }
  claim before io.File.resize(resized, size) { is_new(resized) and size == file.size }

  // Each write is a block that has just verified, at that block's place in the file.
  claim before io.File.write_at(_, at, bytes) {
    last Volume.read_verified(_, branch) returned block
      and bytes == block[..branch.size]
      and has_piece(survey.scan, file, 0, Piece { start: at, branch })
      and verifies(survey.scan, branch)
  }

  // The copy has its full size, and no block that verifies is left out.
  claim if succeeds {
    io.File.resize returned _ and every piece: Piece {
      if has_piece(survey.scan, file, 0, piece) and verifies(survey.scan, piece.branch) {
        any io.File.write_at(_, at, bytes) returned _ {
          at == piece.start and bytes.size == piece.branch.size
        }
      }
    }
  }

  output = create_file(folder, destination)
  output.resize(file.size)
  for piece in pieces.of(survey.scan, file) {
    if survey.damage_in(piece.branch) is not none { continue }
    block = disk.read_verified(piece.branch) catch Damage(damage) {
      fail UnsteadyRead { block: damage.block }
    }

    output.write_at(piece.start, block[..piece.branch.size])
  }

  output.close()
}

// Goes down a name at a time, since making thousands of levels in one call takes minutes.
fn create_file(folder: io.Folder, path: Str) -> io.File {
  names = path.split('/').list()
  var parent = make_subfolder(folder, names[0])
  for name in names[1..names.size - 1] { parent = make_subfolder(parent, name) }
  parent.create_new(names[names.size - 1], replacing: none)
}

fn make_subfolder(parent: io.Folder, name: Str) -> io.Folder {
  parent.make_folders(name, durable: false)
  parent.subfolder(name)
}
