// Finds the files that differ between a sound root and the newer ones, from what the scan read.
// It goes down the trees together, and passes over each page or folder that's the same as the
// sound root's, so its work follows the size of the changes and not of the volume.
part proofs/changes

import ./folders {
  Difference, Folder, are_differences, differs, entry_in, has_unique_names, is_readable,
}
import ./layout { Branch }
import ./ring { Generation, Root }
import ./scan { Scan }
import ./survey { verifies }

// The oldest and the newest of the trees that share a folder. Those between them may not have it.
pub data Span { oldest: Generation, newest: Generation }

pub spec fn Span.covers(self, generation: Int) -> Bool { @oldest <= generation <= @newest }

pub spec fn Span.ends_at(self, generation: Int) -> Bool {
  generation == @oldest or generation == @newest
}

// What some newer trees have at a path, in place of what the sound root has. It's none for a
// deletion.
pub data Version { span: Span, file: Branch? }
pub type Versions = List<Version> where it.size > 0

// A folder with names that can't be read. Its path ends with a slash, or is empty for the top one.
pub data UnreadableFolder { path: Text, generation: Generation }

pub data Changes {
  files: Map<Text, Versions> = Map(),
  unreadable_folders: List<UnreadableFolder> = [],
}

// What a tree has at a path. It's hidden if a name on the way may be on a page that can't be read.
pub type Sight = known(file: Branch?) | hidden

pub data Sighting { path: Text, generation: Generation, sight: Sight }

// This is the plain lookup, which reads one tree and skips nothing.
pub spec fn look(scan: Scan, folder: Branch, path: [u8]) -> Sight {
  opaque

  decreases path.size

  (name, rest) = path.cut('/')
  branch = entry_in(scan, folder, name) else {
    return if is_readable(scan, folder) { :known(none) } else { :hidden }
  }

  match (branch.kind, rest) {
    (:file, none) => :known(branch)
    (:folder, some(below)) => look(scan, branch, below)
    else => :known(none)
  }
}

// Whether a root that's newer than `base` hides the path, or has something else there.
pub spec fn is_change(scan: Scan, base: Root?, roots: [Root], seen: Sighting) -> Bool {
  seen.generation > (base?.generation else 0)
    and (seen.sight == :hidden
      or look(scan, base?.top else Branch.empty(:folder), seen.path.bytes) != seen.sight)
    and any root in roots {
      root.generation == seen.generation and look(scan, root.top, seen.path.bytes) == seen.sight
    }
}

// Whether the changes account for what was seen. If several trees share a folder, only the oldest
// and the newest of them are named, or just the newest if it's unreadable.
pub spec fn Changes.tells_of(self, seen: Sighting) -> Bool {
  match seen.sight {
    :known(file) => @files.get(seen.path) is some(versions)
      and any it in versions { it.file == file and it.span.covers(seen.generation) }
    :hidden => any it in @unreadable_folders {
      it.path.bytes.is_prefix_of(seen.path.bytes) and it.generation >= seen.generation
    }
  }
}

// Whether the changes have exactly this version, or this unreadable folder.
pub spec fn Changes.lists(self, seen: Sighting) -> Bool {
  match seen.sight {
    :known(file) => @files.get(seen.path) is some(versions)
      and any it in versions { it.file == file and it.span.ends_at(seen.generation) }
    :hidden => any it in @unreadable_folders {
      it.path == seen.path and it.generation == seen.generation
    }
  }
}

// One folder in the sound tree, and its other versions, each with the trees that have it.
// A tree that has no such folder has an empty one here.
type Comparison { path: Text, base: Branch, newer: Map<Branch, Span> = Map() }

// Having no base is like having an empty tree that's older than any root.
fn top_of(base: Root?) -> Branch { base?.top else Branch.empty(:folder) }

fn generation_of(base: Root?) -> Int { base?.generation else 0 }

// `roots` are the ring's, with the newest first. With no base, all of their files are new.
pub fn since(scan: Scan, base: Root?, roots: [Root]) -> Changes {
  // No change is missed.
  claim if has_unique_names(scan) and verifies(scan, base?.top else Branch.empty(:folder)) {
    every seen: Sighting {
      not is_change(scan, base, roots, seen) or result.tells_of(seen)
    }
  }

  // None is made up.
  claim if has_unique_names(scan) {
    every seen: Sighting { not result.lists(seen) or is_change(scan, base, roots, seen) }
  }

  var top = Comparison { path: "", base: top_of(base) }
  for at, root in roots {
    invariant every it in roots[..at] {
      it.generation <= generation_of(base)
        or it.top == top_of(base)
        or top.has(it.top, Span { oldest: it.generation, newest: it.generation })
    }

    invariant every version, span in top.newer {
      generation_of(base) < span.oldest <= span.newest
        and (any it in roots { it.top == version and it.generation == span.oldest })
        and any it in roots { it.top == version and it.generation == span.newest }
    }

    if root.generation > generation_of(base) {
      top.add(root.top, Span { oldest: root.generation, newest: root.generation })
    }
  }

  prove every seen: Sighting {
    if verifies(scan, top_of(base)) and is_change(scan, base, roots, seen) { top.owes(scan, seen) }
  } by {
    sound_tree_hides_nothing(scan, top_of(base), seen.path.bytes)
  }

  walk(scan, top)
}

// Compares a folder and all that differs below it.
fn walk(scan: Scan, top: Comparison) -> Changes {
  claim if has_unique_names(scan) {
    every seen: Sighting { not top.owes(scan, seen) or result.tells_of(seen) }
  }

  claim if has_unique_names(scan) {
    every seen: Sighting { not result.lists(seen) or top.offers(scan, seen) }
  }

  var changes = Changes {}, to_visit: List<Comparison> = [top]
  while to_visit.pop() is some(folder) {
    invariant if has_unique_names(scan) {
      every seen: Sighting {
        if top.owes(scan, seen) {
          changes.tells_of(seen) or any it in to_visit { it.owes(scan, seen) }
        }
      }
    }

    invariant if has_unique_names(scan) {
      every seen: Sighting {
        if changes.lists(seen) or any it in to_visit { it.offers(scan, seen) } {
          top.offers(scan, seen)
        }
      }
    }

    to_visit.append(changes.compare(scan, folder))
  }

  changes
}

fn Comparison.add(edit self, version: Branch, span: Span) {
  if version == @base { return }
  known = @newer.get(version) else span
  @newer[version] = Span {
    oldest: min(known.oldest, span.oldest),
    newest: max(known.newest, span.newest),
  }
}

// Records the files that differ in one folder, and returns the subfolders that differ.
fn Changes.compare(edit self, scan: Scan, folder: Comparison) -> List<Comparison> {
  claim if has_unique_names(scan) {
    every seen: Sighting {
      if (old self).tells_of(seen) or folder.owes(scan, seen) {
        @tells_of(seen) or any it in result { it.owes(scan, seen) }
      }
    }
  }

  claim if has_unique_names(scan) {
    every seen: Sighting {
      if @lists(seen) or any it in result { it.offers(scan, seen) } {
        (old self).lists(seen) or folder.offers(scan, seen)
      }
    }
  }

  base = Folder(scan, folder.base)
  var subfolders = Map<Text, Comparison>()
  for version, span in folder.newer {
    invariant if has_unique_names(scan) { are_subfolders(scan, folder, subfolders) }
    invariant every seen: Sighting { not (old self).tells_of(seen) or @tells_of(seen) }
    invariant if has_unique_names(scan) {
      every done, its_span in folder.newer {
        _rest.has(done) or is_compared(scan, folder, done, its_span, self, subfolders)
      }
    }

    invariant if has_unique_names(scan) {
      every seen: Sighting {
        not @lists(seen) or (old self).lists(seen) or folder.offers(scan, seen)
      }
    }

    invariant if has_unique_names(scan) { offer_no_more(scan, folder, subfolders) }

    spec earlier = subfolders
    newer = Folder(scan, version)
    if not newer.is_complete() { @add_unreadable(folder.path, span.newest) }

    differences = folders.differences(scan, base, newer)
    @add_files(folder.path, differences, span)
    add_subfolders(edit subfolders, folder.path, differences, span)
    proof if has_unique_names(scan) {
      keeps_what_it_owes(scan, earlier, subfolders, folder.path, differences, span)
      prove are_subfolders(scan, folder, subfolders)
      prove every seen: Sighting {
        if span.covers(seen.generation) and folder.must_find(scan, version, seen) {
          @tells_of(seen) or any _, it in subfolders { it.owes(scan, seen) }
        }
      } by {
        finds_the_change(scan, folder, version, span, differences, subfolders, seen)
      }

      lists_real_changes(scan, folder, version, span, differences)
      queues_real_changes(scan, folder, version, span, differences, earlier, subfolders)
    }
  }

  proof if has_unique_names(scan) { passes_on_what_it_owes(scan, folder, self, subfolders) }
  subfolders.values()
}

fn Changes.add_unreadable(edit self, folder: Str, generation: Generation) {
  claim every seen: Sighting { not (old self).tells_of(seen) or @tells_of(seen) }
  claim every seen: Sighting {
    if seen.sight == :hidden
        and folder.bytes.is_prefix_of(seen.path.bytes)
        and seen.generation <= generation {
      @tells_of(seen)
    }
  }

  claim every seen: Sighting {
    if @lists(seen) {
      (old self).lists(seen)
        or (seen.sight == :hidden and seen.path == folder and seen.generation == generation)
    }
  }

  @unreadable_folders.push(UnreadableFolder { path: folder, generation })
}

fn Changes.add_files(edit self, folder: Str, differences: [Difference], span: Span) {
  claim every seen: Sighting { not (old self).tells_of(seen) or @tells_of(seen) }
  claim every seen: Sighting {
    if span.covers(seen.generation) and any it in differences { changes_file(folder, it, seen) } {
      @tells_of(seen)
    }
  }

  claim every seen: Sighting {
    if @lists(seen) {
      (old self).lists(seen)
        or (span.ends_at(seen.generation)
          and any it in differences { changes_file(folder, it, seen) })
    }
  }

  for difference in differences {
    file = file_of(difference.after)
    if file != file_of(difference.before) {
      @add("{folder}{difference.name}", Version { span, file })
    }
  }
}

fn Changes.add(edit self, take path: Text, version: Version) {
  claim every seen: Sighting { not (old self).tells_of(seen) or @tells_of(seen) }
  claim every seen: Sighting {
    if seen.path == old path
        and seen.sight == :known(version.file)
        and version.span.covers(seen.generation) {
      @tells_of(seen)
    }
  }

  claim every seen: Sighting {
    if @lists(seen) {
      (old self).lists(seen)
        or (seen.path == old path
          and seen.sight == :known(version.file)
          and version.span.ends_at(seen.generation))
    }
  }

  if edit @files.get(path) is some(versions) {
    versions.push(version)
  } else {
    @files[path] = [version]
  }
}

// Adds the versions of files that another comparison found.
pub fn Changes.add_versions(edit self, other: Changes) {
  claim every seen: Sighting {
    if (old self).tells_of(seen) or (other.tells_of(seen) and seen.sight != :hidden) {
      @tells_of(seen)
    }
  }

  claim every seen: Sighting {
    not @lists(seen) or (old self).lists(seen) or other.lists(seen)
  }

  for path, versions in other.files {
    invariant every seen: Sighting {
      if (old self).tells_of(seen)
          or (other.tells_of(seen) and seen.sight != :hidden and not _rest.has(seen.path)) {
        @tells_of(seen)
      }
    }

    for version in versions { @add(path, version) }
  }
}

// Notes each subfolder that differs, to be compared once all of its versions are known.
fn add_subfolders(
  edit subfolders: Map<Text, Comparison>,
  folder: Str,
  differences: [Difference],
  span: Span,
) {
  claim grew_by(old subfolders, subfolders, folder, differences, span)
  claim grew_only_by(old subfolders, subfolders, differences, span)

  for at, difference in differences {
    invariant grew_by(old subfolders, subfolders, folder, differences[..at], span)
    invariant grew_only_by(old subfolders, subfolders, differences, span)

    base = folder_of(difference.before)
    newer = folder_of(difference.after)
    if newer != base {
      subfolders
        .get_or_insert_by(difference.name, () => Comparison {
          path: "{folder}{difference.name}/",
          base,
        })
        .add(newer, span)
    }
  }
}

fn file_of(entry: Branch?) -> Branch? {
  if entry?.kind == :file { entry } else { none }
}

fn folder_of(entry: Branch?) -> Branch {
  if entry is some(branch) and branch.kind == :folder { branch } else { Branch.empty(:folder) }
}
