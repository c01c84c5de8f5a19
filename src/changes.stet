// Finds the files that differ between a sound root and the newer ones, from what the scan read.
// It goes down the trees together, and passes over each page or folder that's the same as the
// sound root's, so its work follows the size of the changes and not of the volume.
import ./folders { Difference, Folder }
import ./layout { Branch }
import ./ring { Generation, Root }
import ./scan { Scan }

// What a newer tree has at a path, in place of what the sound root has. It's none for a deletion.
pub data Version { generation: Generation, file: Branch? }
pub type Versions = List<Version> where it.size > 0  // The newest is first.

// A folder with names that can't be read. Its path ends with a slash, or is empty for the top one.
pub data UnreadableFolder { path: Text, generation: Generation }

pub data Changes {
  files: Map<Text, Versions> = Map(),
  unreadable_folders: List<UnreadableFolder> = [],
}

// One folder in the sound tree, and its other versions, each with the newest generation to have it.
// A tree that has no such folder has an empty one here.
type Comparison { path: Text, base: Branch, newer: Map<Branch, Generation> = Map() }

// `roots` are the ring's, with the newest first.
pub fn since(scan: Scan, base: Root, roots: [Root]) -> Changes {
  var top = Comparison { path: "", base: base.top }
  for root in roots {
    if root.generation > base.generation { top.add(root.top, root.generation) }
  }

  var changes = Changes {}, to_visit: List<Comparison> = [top]
  while to_visit.pop() is some(folder) { to_visit.append(changes.compare(scan, folder)) }
  changes
}

fn Comparison.add(edit self, version: Branch, generation: Generation) {
  if version != @base and not @newer.has(version) { @newer[version] = generation }
}

// Records the files that differ in one folder, and returns the subfolders that differ.
fn Changes.compare(edit self, scan: Scan, folder: Comparison) -> List<Comparison> {
  old_version = Folder(scan, folder.base)
  var subfolders = Map<Text, Comparison>()
  for version, generation in folder.newer {
    new_version = Folder(scan, version)
    if not new_version.is_complete() {
      @unreadable_folders.push(UnreadableFolder { path: folder.path, generation })
    }

    for Difference { name, before, after } in folders.differences(scan, old_version, new_version) {
      file = of_kind(after, :file)
      if file != of_kind(before, :file) {
        @add("{folder.path}{name}", Version { generation, file })
      }

      base = of_kind(before, :folder) else Branch.empty(:folder)
      newer = of_kind(after, :folder) else Branch.empty(:folder)
      if newer != base {
        subfolders
          .get_or_insert_by(name, () => Comparison { path: "{folder.path}{name}/", base })
          .add(newer, generation)
      }
    }
  }

  subfolders.values()
}

fn Changes.add(edit self, take path: Text, version: Version) {
  if edit @files.get(path) is some(versions) {
    versions.push(version)
  } else {
    @files[path] = [version]
  }
}

fn of_kind(branch: Branch?, kind: layout.Kind) -> Branch? {
  if branch?.kind == kind { branch } else { none }
}
