// A comparison owes each change below its folder, and either records it or passes it on to a
// subfolder, so none is missed. It records and passes on only what it offers, so none is made up.
part of changes

spec fn Comparison.has(self, version: Branch, span: Span) -> Bool {
  @newer.get(version) is some(known) and known.oldest <= span.oldest and span.newest <= known.newest
}

// Whether this version of the folder has what was seen, and that's a change from its base.
spec fn Comparison.shows(self, scan: Scan, version: Branch, seen: Sighting) -> Bool {
  @path.bytes.is_prefix_of(seen.path.bytes)
    and look(scan, version, seen.path.bytes[@path.size..]) == seen.sight
    and (seen.sight == :hidden or look(scan, @base, seen.path.bytes[@path.size..]) != seen.sight)
}

spec fn Comparison.must_find(self, scan: Scan, version: Branch, seen: Sighting) -> Bool {
  @shows(scan, version, seen) and look(scan, @base, seen.path.bytes[@path.size..]) != :hidden
}

// Whether it's up to this comparison to find a change.
spec fn Comparison.owes(self, scan: Scan, seen: Sighting) -> Bool {
  opaque

  any version, span in @newer {
    span.covers(seen.generation) and @must_find(scan, version, seen)
  }
}

// Whether this comparison could rightly report a change.
spec fn Comparison.offers(self, scan: Scan, seen: Sighting) -> Bool {
  opaque

  any version, span in @newer {
    span.ends_at(seen.generation) and @shows(scan, version, seen)
  }
}

spec fn changes_file(folder: Str, difference: Difference, seen: Sighting) -> Bool {
  file_of(difference.after) != file_of(difference.before)
    and seen.path.bytes == folder.bytes + difference.name.bytes
    and seen.sight == :known(file_of(difference.after))
}

spec fn is_queued(
  subfolders: Map<Text, Comparison>,
  name: Str,
  version: Branch,
  span: Span,
) -> Bool {
  subfolders.get(name) is some(it) and (version == it.base or it.has(version, span))
}

// The subfolders keep what they had, and gain each one that differs.
spec fn grew_by(
  before: Map<Text, Comparison>,
  after: Map<Text, Comparison>,
  folder: Str,
  differences: [Difference],
  span: Span,
) -> Bool {
  (every name, it in before {
    after.get(name) is some(now)
      and now.path == it.path
      and now.base == it.base
      and every version, known in it.newer { now.has(version, known) }
  })
    and (every name, it in after {
      before.has(name)
        or (it.path.bytes == folder.bytes + name.bytes + ['/'] and any difference in differences {
          difference.name == name and it.base == folder_of(difference.before)
        })
    })
    and every it in differences {
      folder_of(it.after) == folder_of(it.before)
        or is_queued(after, it.name, folder_of(it.after), span)
    }
}

spec fn are_subfolders(scan: Scan, folder: Comparison, subfolders: Map<Text, Comparison>) -> Bool {
  every name, it in subfolders {
    it.path.bytes == folder.path.bytes + name.bytes + ['/']
      and it.base == folder_of(entry_in(scan, folder.base, name.bytes))
  }
}

// Each change in one version of a folder has been recorded, or left to a subfolder.
spec fn is_compared(
  scan: Scan,
  folder: Comparison,
  version: Branch,
  span: Span,
  changes: Changes,
  subfolders: Map<Text, Comparison>,
) -> Bool {
  opaque

  every seen: Sighting {
    if span.covers(seen.generation) and folder.must_find(scan, version, seen) {
      changes.tells_of(seen) or any _, it in subfolders { it.owes(scan, seen) }
    }
  }
}

proof fn passes_on_what_it_owes(
  scan: Scan,
  folder: Comparison,
  changes: Changes,
  subfolders: Map<Text, Comparison>,
) {
  require every version, span in folder.newer {
    is_compared(scan, folder, version, span, changes, subfolders)
  }

  claim every seen: Sighting {
    if folder.owes(scan, seen) {
      changes.tells_of(seen) or any _, it in subfolders { it.owes(scan, seen) }
    }
  }
}

// A lookup takes one name at a time, and an entry that's missing acts as an empty folder.
proof fn look_one_name(scan: Scan, folder: Branch, path: [u8]) {
  claim look(scan, folder, path)
    == if entry_in(scan, folder, path.cut('/').0) is none and not is_readable(scan, folder) {
      :hidden
    } else if path.cut('/').1 is some(below) {
      look(scan, folder_of(entry_in(scan, folder, path.cut('/').0)), below)
    } else {
      :known(file_of(entry_in(scan, folder, path.cut('/').0)))
    }
}

proof fn finds_the_change(
  scan: Scan,
  folder: Comparison,
  version: Branch,
  span: Span,
  differences: [Difference],
  subfolders: Map<Text, Comparison>,
  seen: Sighting,
) {
  require are_differences(scan, folder.base, version, differences),
    are_subfolders(scan, folder, subfolders)
  require every it in differences {
    folder_of(it.after) == folder_of(it.before)
      or is_queued(subfolders, it.name, folder_of(it.after), span)
  }

  require span.covers(seen.generation), folder.must_find(scan, version, seen)
  claim (seen.sight == :hidden and not is_readable(scan, version))
    or (any it in differences { changes_file(folder.path, it, seen) })
    or any _, it in subfolders { it.owes(scan, seen) }

  rest = seen.path.bytes[folder.path.size..]
  look_one_name(scan, version, rest)
  look_one_name(scan, folder.base, rest)
  name = rest.cut('/').0
  if seen.sight != :hidden or is_readable(scan, version) {
    prove any it in differences { it.name.bytes == name }
    if differences.first_where(it => it.name.bytes == name) is some(difference) {
      if rest.cut('/').1 is some(below) {
        if subfolders.get(difference.name) is some(subfolder) {
          prove subfolder.must_find(scan, folder_of(difference.after), seen)
        }
      }
    }
  }
}

proof fn keeps_what_it_owes(
  scan: Scan,
  before: Map<Text, Comparison>,
  after: Map<Text, Comparison>,
  folder: Str,
  differences: [Difference],
  span: Span,
) {
  require grew_by(before, after, folder, differences, span)
  claim every seen: Sighting {
    if any _, it in before { it.owes(scan, seen) } {
      any _, it in after { it.owes(scan, seen) }
    }
  }
}

// The subfolders gain no version that isn't among the differences.
spec fn grew_only_by(
  before: Map<Text, Comparison>,
  after: Map<Text, Comparison>,
  differences: [Difference],
  span: Span,
) -> Bool {
  every name, subfolder in after {
    every version, known in subfolder.newer {
      every end in [known.oldest, known.newest] {
        (before.get(name) is some(was) and was.newer.get(version) is some(had) and had.ends_at(end))
          or (span.ends_at(end)
            and any it in differences { it.name == name and folder_of(it.after) == version })
      }
    }
  }
}

spec fn offer_no_more(scan: Scan, folder: Comparison, subfolders: Map<Text, Comparison>) -> Bool {
  every _, it in subfolders {
    every seen: Sighting { not it.offers(scan, seen) or folder.offers(scan, seen) }
  }
}

proof fn lists_real_changes(
  scan: Scan,
  folder: Comparison,
  version: Branch,
  span: Span,
  differences: [Difference],
) {
  require are_differences(scan, folder.base, version, differences),
    folder.newer.get(version) == span
  claim every seen: Sighting {
    if span.ends_at(seen.generation)
        and seen.path == folder.path
        and seen.sight == :hidden
        and not is_readable(scan, version) {
      folder.offers(scan, seen)
    }
  }

  claim every it in differences {
    every seen: Sighting {
      if span.ends_at(seen.generation) and changes_file(folder.path, it, seen) {
        folder.offers(scan, seen)
      }
    }
  }

  prove every it in differences {
    every seen: Sighting {
      if changes_file(folder.path, it, seen) { folder.shows(scan, version, seen) }
    }
  }
}

proof fn shows_what_a_subfolder_does(
  scan: Scan,
  folder: Comparison,
  version: Branch,
  name: [u8],
  subfolder: Comparison,
  seen: Sighting,
) {
  require differs(scan, folder.base, version, name)
  require subfolder.path.bytes == folder.path.bytes + name + ['/']
  require subfolder.base == folder_of(entry_in(scan, folder.base, name))
  require subfolder.shows(scan, folder_of(entry_in(scan, version, name)), seen)
  claim folder.shows(scan, version, seen)

  below = seen.path.bytes[subfolder.path.size..]
  look_one_name(scan, folder.base, name + ['/'] + below)
}

proof fn queues_real_changes(
  scan: Scan,
  folder: Comparison,
  version: Branch,
  span: Span,
  differences: [Difference],
  before: Map<Text, Comparison>,
  after: Map<Text, Comparison>,
) {
  require are_differences(scan, folder.base, version, differences),
    folder.newer.get(version) == span
  require are_subfolders(scan, folder, before), are_subfolders(scan, folder, after)
  require grew_only_by(before, after, differences, span), offer_no_more(scan, folder, before)
  claim offer_no_more(scan, folder, after)

  prove every name, it in after {
    every seen: Sighting {
      if differs(scan, folder.base, version, name.bytes)
          and it.shows(scan, folder_of(entry_in(scan, version, name.bytes)), seen) {
        folder.shows(scan, version, seen)
      }
    }
  } by {
    shows_what_a_subfolder_does(scan, folder, version, name.bytes, it, seen)
  }
}

proof fn sound_tree_hides_nothing(scan: Scan, folder: Branch, path: [u8]) {
  require folder.kind == :folder, verifies(scan, folder)
  decreases path.size
  claim look(scan, folder, path) != :hidden

  folders.sound_folder_is_readable(scan, folder)
  (name, rest) = path.cut('/')
  if rest is some(below) {
    sound_tree_hides_nothing(scan, folder_of(entry_in(scan, folder, name)), below)
  }
}
