// Changes to a root's tree, which are committed together as a new root. Only the folders on the way
// to a change are written again. A folder exists for as long as it has a file below it.
import ./layout { Branch, Entry, Name }
import ./leaves { Writer }
import ./ring { Generation, Root }
import ./tree { FilePath, PathProblem }
import ./volume { Volume }

type OpenFolder {
  old_version: Branch,
  parent: Size?,  // Its position in the draft. The top folder has none.
  entries: Map<Name, Branch>,
  open_subfolders: Map<Name, Size> = Map(),  // Their positions in the draft.
}

pub type Draft {
  pub readonly generation: Generation,
  folders: List<OpenFolder>,  // The top folder is first, and each comes before its subfolders.
}

// A damaged folder is never opened, since its next version would silently drop the hidden names.
fn open_folder(volume: Volume, folder: Branch, parent: Size?) -> OpenFolder {
  listing = leaves.read_folder(volume, folder)
  if listing.damage is some(damage) { fail damage }
  OpenFolder {
    old_version: folder,
    parent,
    entries: Map.of(listing.entries, entry => (entry.name, entry.branch)),
  }
}

// Its root won't replace `base`, or any of the `needed` ones if the ring has another to spare.
pub fn Draft.new(volume: Volume, base: Root, needed: [Generation] = []) -> Draft {
  Draft {
    generation: volume.next_generation(base, needed),
    folders: [open_folder(volume, base.top, none)],
  }
}

// Opens the folders on the way to a file, and returns the position of the last.
fn Draft.open_parent(edit self, volume: Volume, path: FilePath) -> Size {
  var parent: Size = 0
  for name in path[..path.size - 1] {
    if not @folders[parent].open_subfolders.has(name) {
      folder = @folders[parent].entries.get_or_insert(name, Branch.empty(:folder))
      if folder.kind == :file { fail PathProblem.below_file }
      @folders.push(open_folder(volume, folder, parent))
      @folders[parent].open_subfolders[name] = @folders.size - 1
    }

    parent = @folders[parent].open_subfolders.get(name) else panic("it was just opened")
  }

  parent
}

fn OpenFolder.file(self, name: Name) -> Branch? {
  found = try @entries.get(name)
  if found.kind == :folder { fail PathProblem.is_folder }
  found
}

// Sets a file's contents to the bytes that `next` returns, until it returns none.
pub fn Draft.write<E>(
  edit self,
  edit volume: Volume,
  path: FilePath,
  next: fn() -> List<u8>? fails E,
) {
  parent = @open_parent(volume, path)
  name = path[path.size - 1]
  var writer = Writer(volume, @folders[parent].file(name) else Branch.empty(:file))
  while next() is some(bytes) { writer.add(edit volume, bytes) }
  @folders[parent].entries[name] = writer.finish(edit volume)
}

pub fn Draft.write_bytes(edit self, edit volume: Volume, path: FilePath, take bytes: List<u8>) {
  var unwritten: List<u8>? = bytes
  @write(edit volume, path, () => unwritten.take())
}

// Gives a file that's already on the volume another name. None of its blocks are copied.
pub fn Draft.attach(edit self, volume: Volume, path: FilePath, file: Branch) {
  parent = @open_parent(volume, path)
  name = path[path.size - 1]
  if @folders[parent].file(name) is not none { fail PathProblem.exists }
  @folders[parent].entries[name] = file
}

pub fn Draft.has_top_entry(self, name: Str) -> Bool { @folders[0].entries.has(name) }

// Takes a file out of the tree, and returns it. A folder that's left empty goes too, so that a file
// can have its name.
pub fn Draft.remove(edit self, volume: Volume, path: FilePath) -> Branch {
  var position = @open_parent(volume, path)
  file = @folders[position].file(path[path.size - 1])

  // If the file is missing, this takes back the folders that were just added on the way to it.
  for name in reverse path {
    edit folder = @folders[position]
    _ = folder.entries.swap_remove(name)
    _ = folder.open_subfolders.swap_remove(name)
    if not folder.entries.is_empty() { break }
    position = folder.parent else break
  }

  file else fail PathProblem.missing
}

pub fn Draft.commit(take self, edit volume: Volume, now: Moment) {
  var written = List.filled(@folders.size, Branch.empty(:folder))
  for position, folder in reverse @folders {
    var entries = List<Entry>()
    for name, unopened in folder.entries {
      branch = if folder.open_subfolders.get(name) is some(at) { written[at] } else { unopened }
      if branch != Branch.empty(:folder) { entries.push(Entry { name, branch }) }
    }

    entries.sort_by(entry => entry.name[..])
    var writer = Writer(volume, folder.old_version)
    writer.add(edit volume, layout.encode_pages(entries))
    written[position] = writer.finish(edit volume)
  }

  volume.commit(Root { generation: @generation, saved_at: now, top: written[0] })
}
