// A comparison owes each change below its folder, and either records it or passes it on to a
// subfolder, so none is missed. A subfolder shows what its parent does, so none is made up.
part of changes

spec fn Comparison.is_above(self, path: Text) -> Bool { @path.bytes.is_prefix_of(path.bytes) }

spec fn Comparison.in_base(self, scan: Scan, path: Text) -> Sight {
  if @is_above(path) { look(scan, @base, path.bytes[@path.size..]) } else { :hidden }
}

// Whether one of the folder's newer versions has what was seen.
spec fn Comparison.shows(self, scan: Scan, seen: Sighting) -> Bool {
  opaque

  @is_above(seen.path) and any it in @newer {
    it.generation == seen.generation
      and look(scan, it.folder, seen.path.bytes[@path.size..]) == seen.sight
  }
}

// Whether it's up to this comparison to find a change.
spec fn Comparison.owes(self, scan: Scan, seen: Sighting) -> Bool {
  @shows(scan, seen) and @in_base(scan, seen.path) != seen.sight
}

// Whether a change that it owes is at or below this name, in a version that doesn't hide the name.
spec fn Comparison.owes_at(self, scan: Scan, name: [u8], seen: Sighting) -> Bool {
  opaque

  @is_above(seen.path)
    and seen.path.bytes[@path.size..].cut('/').0 == name
    and @in_base(scan, seen.path) != seen.sight
    and any it in @newer {
      it.generation == seen.generation
        and (entry_in(scan, it.folder, name) is not none or is_readable(scan, it.folder))
        and look(scan, it.folder, seen.path.bytes[@path.size..]) == seen.sight
    }
}

spec fn is_settled(scan: Scan, changes: Changes, to_visit: [Comparison], seen: Sighting) -> Bool {
  changes.tells_of(seen) or any it in to_visit { it.owes(scan, seen) }
}

spec fn Comparison.is_sound(self, scan: Scan) -> Bool {
  has_unique_names(scan) and @base.kind == :folder and verifies(scan, @base)
}

// Below its own path, it has what `outer` does, apart from the trees that hide it.
spec fn Comparison.is_part_of(self, scan: Scan, outer: Comparison) -> Bool {
  opaque

  (every path: Text {
    if @is_above(path) {
      outer.is_above(path) and @in_base(scan, path) == outer.in_base(scan, path)
    }
  })
    and (every seen: Sighting { not @shows(scan, seen) or outer.shows(scan, seen) })
    and every seen: Sighting {
      if @is_above(seen.path) and seen.sight != :hidden and outer.shows(scan, seen) {
        @shows(scan, seen)
      }
    }
}

spec fn Comparison.has_history(self, scan: Scan, path: Text, history: History) -> Bool {
  opaque

  history.has_changed() and @in_base(scan, path) == :known(history.base) and every it: Version {
    history.newer.has(it)
      == @shows(scan, Sighting { path, generation: it.generation, sight: :known(it.file) })
  }
}

spec fn Comparison.hides(self, scan: Scan, folder: UnreadableFolder) -> Bool {
  @shows(scan, Sighting { path: folder.path, generation: folder.generation, sight: :hidden })
}

// Whether all of the changes are true of this folder.
spec fn Comparison.bears_out(self, scan: Scan, changes: Changes) -> Bool {
  (every path, history in changes.files { @has_history(scan, path, history) })
    and every it in changes.unreadable_folders { @hides(scan, it) }
}

spec fn Comparison.bears_out_additions(self, scan: Scan, before: Changes, after: Changes) -> Bool {
  (every path, history in after.files {
    (before.files.get(path) is some(had) and identical(had, history))
      or @has_history(scan, path, history)
  })
    and every it in after.unreadable_folders {
      before.unreadable_folders.has(it) or @hides(scan, it)
    }
}

spec fn Comparison.has_table(self, scan: Scan, grid: Table) -> Bool {
  grid.is_complete.size == @newer.size
    and (every at, it in @newer { grid.is_complete[at] == is_readable(scan, it.folder) })
    and (every name, row in grid.rows {
      row.before == entry_in(scan, @base, name.bytes)
        and row.after.size == @newer.size
        and every at, it in @newer { row.after[at] == entry_in(scan, it.folder, name.bytes) }
    })
    and every it in @newer {
      every name: List<u8> {
        entry_in(scan, it.folder, name) == entry_in(scan, @base, name)
          or any key, _ in grid.rows { key.bytes == name }
      }
    }
}

spec fn Comparison.are_unreadable(self, grid: Table, found: [UnreadableFolder]) -> Bool {
  (every at, version in @newer {
    grid.is_complete.get(at) == true
      or any it in found { it.path == @path and it.generation >= version.generation }
  })
    and every it in found {
      it.path == @path and any at, version in @newer {
        grid.is_complete.get(at) == false and version.generation == it.generation
      }
    }
}

// Whether the entries are the row's, in those of the first `count` versions that don't hide it.
spec fn Comparison.are_visible(
  self,
  grid: Table,
  row: Row,
  entries: [EntryVersion],
  count: Int,
) -> Bool {
  (every found in entries {
    any at, it in @newer {
      it.generation == found.generation
        and row.after.get(at) == some(found.entry)
        and (found.entry is not none or grid.is_complete.get(at) == true)
    }
  })
    and every at, it in @newer {
      if at < count
          and row.after.get(at) is some(entry)
          and (entry is not none or grid.is_complete.get(at) == true) {
        entries.has(EntryVersion { generation: it.generation, entry })
      }
    }
}

// Whether these are what a name leads to, in the base and each version where that's known.
spec fn Comparison.has_entries(
  self,
  scan: Scan,
  name: [u8],
  before: Branch?,
  entries: [EntryVersion],
) -> Bool {
  before == entry_in(scan, @base, name)
    and (every found in entries {
      any it in @newer {
        it.generation == found.generation
          and entry_in(scan, it.folder, name) == found.entry
          and (found.entry is not none or is_readable(scan, it.folder))
      }
    })
    and every it in @newer {
      entry = entry_in(scan, it.folder, name)
      if entry is not none or is_readable(scan, it.folder) {
        entries.has(EntryVersion { generation: it.generation, entry })
      }
    }
}

spec fn is_history(before: Branch?, entries: [EntryVersion], found: History?) -> Bool {
  history = found else return every it in entries { file_of(it.entry) == file_of(before) }
  history.has_changed() and history.base == file_of(before) and every version: Version {
    history.newer.has(version) == any it in entries {
      it.generation == version.generation and file_of(it.entry) == version.file
    }
  }
}

spec fn Comparison.is_subfolder(
  self,
  name: Str,
  before: Branch?,
  entries: [EntryVersion],
  found: Comparison?,
) -> Bool {
  subfolder = found else return every it in entries { folder_of(it.entry) == folder_of(before) }
  subfolder.path.bytes == @path.bytes + name.bytes + ['/']
    and subfolder.base == folder_of(before)
    and (any it in entries { it.entry != before })
    and every version: FolderVersion {
      subfolder.newer.has(version) == any it in entries {
        it.generation == version.generation and folder_of(it.entry) == version.folder
      }
    }
}

// Once the unreadable versions are recorded, each change that's still owed is under a row's name.
proof fn starts_comparing(
  scan: Scan,
  folder: Comparison,
  grid: Table,
  before: Changes,
  after: Changes,
) {
  require folder.is_sound(scan), folder.has_table(scan, grid), identical(after.files, before.files)
  require before.unreadable_folders.is_prefix_of(after.unreadable_folders)
  require folder.are_unreadable(grid, after.unreadable_folders[before.unreadable_folders.size..])
  claim folder.bears_out_additions(scan, before, after)
  claim every seen: Sighting {
    if folder.owes(scan, seen) {
      after.tells_of(seen) or any key, _ in grid.rows { folder.owes_at(scan, key.bytes, seen) }
    }
  }

  folders.sound_folder_is_readable(scan, folder.base)

  prove every it in folder.newer {
    every seen: Sighting {
      if folder.is_above(seen.path)
          and it.generation == seen.generation
          and look(scan, it.folder, seen.path.bytes[folder.path.size..]) == seen.sight
          and folder.in_base(scan, seen.path) != seen.sight {
        after.tells_of(seen) or any key, _ in grid.rows { folder.owes_at(scan, key.bytes, seen) }
      }
    }
  }
}

proof fn compares_one_name(
  scan: Scan,
  folder: Comparison,
  name: Str,
  before: Branch?,
  entries: [EntryVersion],
  history: History?,
  subfolder: Comparison?,
) {
  require folder.is_sound(scan), folder.has_entries(scan, name.bytes, before, entries)
  require is_history(before, entries, history),
    folder.is_subfolder(name, before, entries, subfolder)
  claim if history is some(changed) {
    every path: Text {
      if path.bytes == folder.path.bytes + name.bytes { folder.has_history(scan, path, changed) }
    }
  }

  claim if subfolder is some(it) { it.is_sound(scan) and it.is_part_of(scan, folder) }
  claim every seen: Sighting {
    if folder.owes_at(scan, name.bytes, seen) {
      (history is not none
          and seen.sight != :hidden
          and seen.path.bytes == folder.path.bytes + name.bytes)
        or (subfolder is some(it) and it.owes(scan, seen))
    }
  }

  folders.sound_folder_is_readable(scan, folder.base)
  if history is some(changed) { prove not name.bytes.has('/') }

  if subfolder is some(sub) {
    prove every path: Text {
      if sub.is_above(path) {
        folder.is_above(path)
          and path.bytes[folder.path.size..].cut('/').0 == name.bytes
          and path.bytes[folder.path.size..].cut('/').1 is some(below)
          and below == path.bytes[sub.path.size..]
      }
    }

    prove every path: Text {
      every version: Branch {
        if sub.is_above(path) {
          entry = entry_in(scan, version, name.bytes)
          look(scan, version, path.bytes[folder.path.size..])
            == if entry is none and not is_readable(scan, version) {
              :hidden
            } else {
              look(scan, folder_of(entry), path.bytes[sub.path.size..])
            }
        }
      }
    }

    prove every it in folder.newer {
      entry = entry_in(scan, it.folder, name.bytes)
      if entry is not none or is_readable(scan, it.folder) {
        sub.newer.has(FolderVersion { generation: it.generation, folder: folder_of(entry) })
      }
    }

    prove every version in sub.newer {
      any it in folder.newer {
        entry = entry_in(scan, it.folder, name.bytes)
        it.generation == version.generation
          and folder_of(entry) == version.folder
          and (entry is not none or is_readable(scan, it.folder))
      }
    }

    prove every it in folder.newer {
      every seen: Sighting {
        if sub.is_above(seen.path)
            and it.generation == seen.generation
            and (entry_in(scan, it.folder, name.bytes) is not none or is_readable(scan, it.folder))
            and look(scan, it.folder, seen.path.bytes[folder.path.size..]) == seen.sight {
          sub.shows(scan, seen)
        }
      }
    }
  }

  prove every it in folder.newer {
    every seen: Sighting {
      if folder.is_above(seen.path)
          and seen.path.bytes[folder.path.size..].cut('/').0 == name.bytes
          and folder.in_base(scan, seen.path) != seen.sight
          and it.generation == seen.generation
          and (entry_in(scan, it.folder, name.bytes) is not none or is_readable(scan, it.folder))
          and look(scan, it.folder, seen.path.bytes[folder.path.size..]) == seen.sight {
        (history is not none
            and seen.sight != :hidden
            and seen.path.bytes == folder.path.bytes + name.bytes)
          or (subfolder is some(sub) and sub.owes(scan, seen))
      }
    }
  } by {
    look_one_name(scan, it.folder, seen.path.bytes[folder.path.size..])
    look_one_name(scan, folder.base, seen.path.bytes[folder.path.size..])
  }
}

// A lookup takes one name at a time, and an entry that's missing acts as an empty folder.
proof fn look_one_name(scan: Scan, folder: Branch, path: [u8]) {
  claim look(scan, folder, path)
    == if entry_in(scan, folder, path.cut('/').0) is none and not is_readable(scan, folder) {
      :hidden
    } else if path.cut('/').1 is some(below) {
      look(scan, folder_of(entry_in(scan, folder, path.cut('/').0)), below)
    } else {
      :known(file_of(entry_in(scan, folder, path.cut('/').0)))
    }
}

proof fn sound_tree_hides_nothing(scan: Scan, folder: Branch, path: [u8]) {
  require folder.kind == :folder, verifies(scan, folder)
  decreases path.size
  claim look(scan, folder, path) != :hidden

  folders.sound_folder_is_readable(scan, folder)
  (name, rest) = path.cut('/')
  if rest is some(below) {
    sound_tree_hides_nothing(scan, folder_of(entry_in(scan, folder, name)), below)
  }
}

// Spells out exact histories in both directions, for the proofs of a plan and of a rescue.
pub proof fn histories_match_trees(
  scan: Scan,
  base: Root?,
  roots: [Root],
  files: Map<Text, History>,
) {
  require every path, history in files { history.is_of(scan, base, roots, path) }
  claim every path, history in files {
    every it in history.newer {
      is_seen(scan, base, roots, Sighting {
        path,
        generation: it.generation,
        sight: :known(it.file),
      })
    }
  }

  claim every seen: Sighting {
    if is_seen(scan, base, roots, seen)
        and seen.sight is :known(file)
        and files.get(seen.path) is some(history) {
      history.newer.has(Version { generation: seen.generation, file })
    }
  }
}

proof fn one_tree_is_all_new(scan: Scan, root: Root, found: Changes) {
  require found.are_all_since(scan, none, [root])
  claim every path, history in found.files {
    every it in history.newer { look(scan, root.top, path.bytes) == :known(it.file) }
  }

  claim every path: Text {
    look(scan, root.top, path.bytes) is not :known(some(_)) or found.files.has(path)
  }

  prove every path: Text {
    if look(scan, root.top, path.bytes) is :known(some(file)) {
      is_change(scan, none, [root], Sighting {
        path,
        generation: root.generation,
        sight: :known(file),
      })
    }
  }
}
