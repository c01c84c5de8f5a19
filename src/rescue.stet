// The rescue command, which copies what it can from a volume into a new, ordinary folder.
import file_details
import io
import ./inventory { Inventory }
import ./layout { Address, Branch }
import ./pieces
import ./report
import ./scan { Scan }
import ./survey { Survey }
import ./volume { Damage, Volume }

// A block that verified during the scan no longer did when it was read to be copied.
pub data UnsteadyRead { block: Address }

pub fn run(volume_path: Path, folder_path: Path) {
  // Making the folder checks this too, but only after a scan that may be long.
  if io.exists(folder_path) { fail io.error(folder_path, :exists) }

  disk = volume.open_to_read(volume_path)
  _ = disk.newest_root()
  survey = Survey(Scan(disk, disk.ring.roots.map(root => root.top)))
  chosen = survey.choose(disk.ring.roots)
  found = inventory.make(survey, chosen, disk.ring.roots)
  verdicts = report.roots(survey, disk.ring, chosen)
  list = report.rescued(found)

  file_details.make_folder(folder_path, 0o777)
  folder = io.Folder.open_to_edit(folder_path)
  io.write_stdout(verdicts)
  save_copies(disk, survey, found, folder)

  // The report vouches for the copies, so they have to be on the disk first.
  folder.sync_tree()
  folder.save_new("report.txt", verdicts + list)
  io.write_stdout(list)
}

fn save_copies(disk: Volume, survey: Survey, found: Inventory, folder: io.Folder) {
  for path, finding in found.files {
    for file_copy in finding.copies() {
      save_copy(disk, survey, file_copy.file, folder, found.destination(path, file_copy))
    }
  }
}

// Writes the bytes that verify into a new file of zeros. It isn't synced.
fn save_copy(disk: Volume, survey: Survey, file: Branch, folder: io.Folder, destination: Str) {
  output = create_file(folder, destination)
  output.resize(file.size)
  for piece in pieces.of(survey.scan, file) {
    if survey.damage_in(piece.branch) is not none { continue }
    block = disk.read_verified(piece.branch) catch Damage(damage) {
      fail UnsteadyRead { block: damage.block }
    }

    output.write_at(piece.start, block[..piece.branch.size])
  }

  output.close()
}

// Goes down a name at a time, since making thousands of levels in one call takes minutes.
fn create_file(folder: io.Folder, path: Str) -> io.File {
  names = path.split('/').list()
  var parent = make_subfolder(folder, names[0])
  for name in names[1..names.size - 1] { parent = make_subfolder(parent, name) }
  parent.create_new(names[names.size - 1], replacing: none)
}

fn make_subfolder(parent: io.Folder, name: Str) -> io.Folder {
  parent.make_folders(name, durable: false)
  parent.subfolder(name)
}
