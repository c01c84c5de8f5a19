// Decides which versions of each file a rescue copies, and where it puts them.
import ./changes { UnreadableFolder, Version, Versions }
import ./layout { Branch }
import ./pieces { ByteRange }
import ./plan { Fate }
import ./ring { Generation, Root }
import ./survey { Survey }

// A damaged version that has some bytes that verify.
pub data Partial { file: Branch, generation: Generation, missing: List<ByteRange> }

// The fate is decided as for a restore, but the chosen root's version counts too. So a file is
// salvaged just if it has a whole copy.
pub data Finding { fate: Fate, partial: Partial? }

pub type Outcome = whole | partial | lost
pub type CopyKind = whole | partial
pub data FileCopy { kind: CopyKind, file: Branch, generation: Generation }

pub data Inventory {
  files: Map<Text, Finding>,                  // By path, so that no file can have two.
  unreadable_folders: Map<Text, Generation>,  // Each has the newest tree in which it's unreadable.
  needed_folders: Set<(CopyKind, Text)>,      // The files' paths that have a copy below them.
}

// `chosen` is the newest sound root, if there is one.
pub fn make(survey: Survey, chosen: Root?, roots: [Root]) -> Inventory {
  var found = changes.since(survey.scan, chosen, roots)
  if chosen is some(root) {
    for path, versions in changes.since(survey.scan, none, [root]).files {
      if edit found.files.get(path) is some(newer) {
        newer.extend(versions)
      } else {
        found.files[path] = versions
      }
    }
  }

  var files = Map<Text, Finding>()
  for path, versions in found.files { files[path] = finding_of(survey, versions) }

  Inventory {
    needed_folders: needed_folders(files),
    unreadable_folders: newest_of_each(found.unreadable_folders),
    files,
  }
}

fn finding_of(survey: Survey, versions: Versions) -> Finding {
  fate = plan.fate_of(survey, versions)
  whole_generation = if fate is :salvaged(whole) { whole.generation } else { 0 }
  Finding { fate, partial: best_partial(survey, versions, whole_generation) }
}

// Considers the versions that are newer than generation `after`, none of which is intact.
fn best_partial(survey: Survey, versions: [Version], after: Int) -> Partial? {
  var best: Partial? = none
  for version in versions {
    file = version.file else continue
    if version.span.newest <= after { continue }

    partial = Partial {
      file,
      generation: version.span.newest,
      missing: pieces.missing(survey, file),
    }

    if partial.verified_size() == 0 { continue }
    if best is some(other) and other.rank() >= partial.rank() { continue }
    best = partial
  }

  best
}

fn Partial.rank(self) -> (Int, Int) { (@verified_size(), @generation) }

fn Partial.verified_size(self) -> Int {
  @file.size - @missing.sum(range => range.end - range.start)
}

fn newest_of_each(folders: [UnreadableFolder]) -> Map<Text, Generation> {
  var newest = Map<Text, Generation>()
  for folder in folders {
    newest[folder.path] = max(newest.get(folder.path) else folder.generation, folder.generation)
  }

  newest
}

pub fn Finding.outcome(self) -> Outcome {
  if @partial is not none { :partial } else if @fate is :salvaged(_) { :whole } else { :lost }
}

// The whole copy is first.
pub fn Finding.copies(self) -> List<FileCopy> {
  var copies = List<FileCopy>()
  if @fate is :salvaged(it) {
    copies.push(FileCopy { kind: :whole, file: it.file, generation: it.generation })
  }

  if @partial is some(it) {
    copies.push(FileCopy { kind: :partial, file: it.file, generation: it.generation })
  }

  copies
}

fn needed_folders(files: Map<Text, Finding>) -> Set<(CopyKind, Text)> {
  var folders = Set<(CopyKind, Text)>()
  for path, finding in files {
    for file_copy in finding.copies() {
      for at, byte in path.bytes {
        if byte == '/' and files.has(path[..at]) { folders.add((file_copy.kind, path[..at])) }
      }
    }
  }

  folders
}

// Returns the folder for a copy that can't go in whole/ or partial/, where its path is a folder.
// The files of one generation are all in one tree, so there they can't be in each other's way.
pub fn Inventory.side_folder(self, path: Str, file_copy: FileCopy) -> Text? {
  if not @needed_folders.has((file_copy.kind, path)) { return none }
  "{file_copy.kind.name}-{file_copy.generation}"
}

// Returns a copy's path in the rescue's folder.
pub fn Inventory.destination(self, path: Str, file_copy: FileCopy) -> Text {
  "{@side_folder(path, file_copy) else file_copy.kind.name}/{path}"
}
