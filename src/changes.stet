// Finds the files that differ between a sound root and the newer ones, from what the scan read.
// It goes down the trees together, and passes over each page or folder that's the same as the
// sound root's, so its work follows the size of the changes and not of the volume.
part proofs/changes

import ./folders { Row, Table, entry_in, has_unique_names, is_readable }
import ./layout { Branch }
import ./ring { Generation, Root }
import ./scan { Scan }
import ./survey { verifies }

// What one tree has at a path. It's none if the tree is known to have no file there.
pub data Version { generation: Generation, file: Branch? }

// What the sound root has at a path, and what each newer tree does, unless damage hides it there.
pub data History { base: Branch?, newer: List<Version> }

pub spec fn History.has_changed(self) -> Bool {
  any it in @newer { it.file != @base }
}

// A folder with names that can't be read. Its path ends with a slash, or is empty for the top one.
pub data UnreadableFolder { path: Text, generation: Generation }

pub data Changes {
  files: Map<Text, History> = Map(),
  unreadable_folders: List<UnreadableFolder> = [],
}

// What a tree has at a path. It's hidden if a name on the way may be on a page that can't be read.
pub type Sight = known(file: Branch?) | hidden

pub data Sighting { path: Text, generation: Generation, sight: Sight }

// This is the plain lookup, which reads one tree and skips nothing.
pub spec fn look(scan: Scan, folder: Branch, path: [u8]) -> Sight {
  opaque

  decreases path.size

  (name, rest) = path.cut('/')
  branch = entry_in(scan, folder, name) else {
    return if is_readable(scan, folder) { :known(none) } else { :hidden }
  }

  match (branch.kind, rest) {
    (:file, none) => :known(branch)
    (:folder, some(below)) => look(scan, branch, below)
    else => :known(none)
  }
}

// Whether a root that's newer than `base` has what was seen.
pub spec fn is_seen(scan: Scan, base: Root?, roots: [Root], seen: Sighting) -> Bool {
  seen.generation > (base?.generation else 0) and any root in roots {
    root.generation == seen.generation and look(scan, root.top, seen.path.bytes) == seen.sight
  }
}

// Whether such a root hides the path, or has something else there than `base` does.
pub spec fn is_change(scan: Scan, base: Root?, roots: [Root], seen: Sighting) -> Bool {
  is_seen(scan, base, roots, seen)
    and (seen.sight == :hidden
      or look(scan, base?.top else Branch.empty(:folder), seen.path.bytes) != seen.sight)
}

pub spec fn History.is_of(self, scan: Scan, base: Root?, roots: [Root], path: Text) -> Bool {
  look(scan, base?.top else Branch.empty(:folder), path.bytes) == :known(@base)
    and every it: Version {
      @newer.has(it) == is_seen(scan, base, roots, Sighting {
        path,
        generation: it.generation,
        sight: :known(it.file),
      })
    }
}

// Whether the changes account for what was seen. If several trees share an unreadable folder, only
// the newest of them is named.
pub spec fn Changes.tells_of(self, seen: Sighting) -> Bool {
  match seen.sight {
    :known(_) => @files.has(seen.path)
    :hidden => any it in @unreadable_folders {
      it.path.bytes.is_prefix_of(seen.path.bytes) and it.generation >= seen.generation
    }
  }
}

// No change is missed. None is made up, and a changed file's history is exact.
pub spec fn Changes.are_all_since(self, scan: Scan, base: Root?, roots: [Root]) -> Bool {
  (every seen: Sighting { not is_change(scan, base, roots, seen) or @tells_of(seen) })
    and every path, history in @files {
      history.has_changed() and history.is_of(scan, base, roots, path)
    }
}

pub spec fn are_files_of(scan: Scan, root: Root, files: Map<Text, Branch>) -> Bool {
  (every path, file in files { look(scan, root.top, path.bytes) == :known(file) })
    and every path: Text {
      look(scan, root.top, path.bytes) is not :known(some(_)) or files.has(path)
    }
}

// A tree that has no such folder has an empty one here.
data FolderVersion { generation: Generation, folder: Branch }

// One folder in the sound tree, and in each newer one that doesn't hide it.
type Comparison { path: Text, base: Branch, newer: List<FolderVersion> }

// `roots` are the ring's, with the newest first. With no base, all of their files are new.
pub fn since(scan: Scan, base: Root?, roots: [Root]) -> Changes {
  claim if has_unique_names(scan) and verifies(scan, base?.top else Branch.empty(:folder)) {
    result.are_all_since(scan, base, roots)
  }

  claim if has_unique_names(scan) and verifies(scan, base?.top else Branch.empty(:folder)) {
    every it in result.unreadable_folders {
      is_seen(scan, base, roots, Sighting {
        path: it.path,
        generation: it.generation,
        sight: :hidden,
      })
    }
  }

  // Having no base is like having an empty tree that's older than any root.
  newer = roots.filter(root => root.generation > (base?.generation else 0))
  top = Comparison {
    path: "",
    base: base?.top else Branch.empty(:folder),
    newer: newer.map(root => FolderVersion { generation: root.generation, folder: root.top }),
  }

  prove every seen: Sighting { top.shows(scan, seen) == is_seen(scan, base, roots, seen) }
  prove every seen: Sighting {
    if top.is_sound(scan) and is_change(scan, base, roots, seen) { top.owes(scan, seen) }
  } by {
    sound_tree_hides_nothing(scan, top.base, seen.path.bytes)
  }

  walk(scan, top)
}

// Lists the files of one tree, which are all new when it's compared with none.
pub fn files_in(scan: Scan, root: Root) -> Map<Text, Branch> {
  claim if has_unique_names(scan) { are_files_of(scan, root, result) }

  found = since(scan, none, [root])
  proof if has_unique_names(scan) { one_tree_is_all_new(scan, root, found) }

  var files = Map<Text, Branch>()
  for path, history in found.files {
    files[path] = history.newer[0].file else panic("the file differs from having none")
  }

  files
}

// Compares a folder and all that differs below it.
fn walk(scan: Scan, top: Comparison) -> Changes {
  claim if top.is_sound(scan) {
    every seen: Sighting { not top.owes(scan, seen) or result.tells_of(seen) }
  }

  claim if top.is_sound(scan) { top.bears_out(scan, result) }

  var changes = Changes {}, to_visit: List<Comparison> = [top]
  while to_visit.pop() is some(folder) {
    invariant if top.is_sound(scan) {
      every it in to_visit { it.is_sound(scan) and it.is_part_of(scan, top) }
    }

    invariant if top.is_sound(scan) {
      every seen: Sighting {
        not top.owes(scan, seen) or is_settled(scan, changes, to_visit, seen)
      }
    }

    to_visit.append(changes.compare(scan, folder))
  }

  changes
}

// Records the files that differ in one folder, and returns the subfolders that differ.
fn Changes.compare(edit self, scan: Scan, folder: Comparison) -> List<Comparison> {
  claim every seen: Sighting { not (old self).tells_of(seen) or @tells_of(seen) }
  claim if folder.is_sound(scan) {
    every seen: Sighting {
      not folder.owes(scan, seen) or is_settled(scan, self, result, seen)
    }
  }

  claim if folder.is_sound(scan) { folder.bears_out_additions(scan, old self, self) }
  claim if folder.is_sound(scan) {
    every it in result { it.is_sound(scan) and it.is_part_of(scan, folder) }
  }

  grid = folders.tabulate(scan, folder.base, folder.newer.map(it => it.folder))
  @unreadable_folders.append(folder.unreadable_versions(grid))
  proof if folder.is_sound(scan) { starts_comparing(scan, folder, grid, old self, self) }

  var subfolders = List<Comparison>()
  for name, row in grid.rows {
    invariant if folder.is_sound(scan) {
      every seen: Sighting {
        if folder.owes(scan, seen) {
          is_settled(scan, self, subfolders, seen)
            or any key, _ in grid.rows { _rest.has(key) and folder.owes_at(scan, key.bytes, seen) }
        }
      }
    }

    entries = folder.visible_entries(grid, row)
    history = history_of(row.before, entries)
    subfolder = folder.subfolder(name, row.before, entries)
    proof if folder.is_sound(scan) {
      compares_one_name(scan, folder, name, row.before, entries, history, subfolder)
    }

    if take history is some(changed) { @files["{folder.path}{name}"] = changed }
    if take subfolder is some(changed) { subfolders.push(changed) }
  }

  subfolders
}

// Each version is named by the newest tree that has it.
fn Comparison.unreadable_versions(self, grid: Table) -> List<UnreadableFolder> {
  claim @are_unreadable(grid, result)

  var newest = Map<Branch, Generation>()
  for at, it in @newer {
    if not grid.is_complete[at] {
      newest[it.folder] = max(newest.get(it.folder) else it.generation, it.generation)
    }
  }

  newest.map((_, generation) => UnreadableFolder { path: @path, generation })
}

data EntryVersion { generation: Generation, entry: Branch? }

// Leaves out the trees in which the name may be on a page that can't be read.
fn Comparison.visible_entries(self, grid: Table, row: Row) -> List<EntryVersion> {
  claim @are_visible(grid, row, result, @newer.size)

  var entries = List<EntryVersion>()
  for at, it in @newer {
    if row.after[at] is not none or grid.is_complete[at] {
      entries.push(EntryVersion { generation: it.generation, entry: row.after[at] })
    }
  }

  entries
}

// Returns none if no file differs there.
fn history_of(before: Branch?, entries: [EntryVersion]) -> History? {
  claim is_history(before, entries, result)

  base = file_of(before)
  if entries.all(it => file_of(it.entry) == base) { return none }
  History {
    base,
    newer: entries.map(it => Version { generation: it.generation, file: file_of(it.entry) }),
  }
}

// Returns none if no folder differs there.
fn Comparison.subfolder(self, name: Str, before: Branch?, entries: [EntryVersion]) -> Comparison? {
  claim @is_subfolder(name, before, entries, result)

  base = folder_of(before)
  if entries.all(it => folder_of(it.entry) == base) { return none }
  Comparison {
    path: "{@path}{name}/",
    base,
    newer: entries.map(it => FolderVersion {
      generation: it.generation,
      folder: folder_of(it.entry),
    }),
  }
}

fn file_of(entry: Branch?) -> Branch? {
  if entry?.kind == :file { entry } else { none }
}

fn folder_of(entry: Branch?) -> Branch {
  if entry is some(branch) and branch.kind == :folder { branch } else { Branch.empty(:folder) }
}
