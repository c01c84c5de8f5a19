// Decides which versions of each file a rescue copies, and where it puts them.
part proofs/inventory

import ./changes { Changes, History, Sighting, UnreadableFolder, Version, is_change }
import ./edits
import ./folders { has_unique_names }
import ./layout { Branch }
import ./pieces { ByteRange }
import ./plan { Fate }
import ./restores { Restores }
import ./ring { Generation, Root }
import ./scan { Scan }
import ./survey { Survey, verifies }

// A damaged version that has some bytes that verify.
pub data Partial { file: Branch, generation: Generation, missing: List<ByteRange> }

// The fate is decided as for a restore, but the chosen root's version counts too, and deletions
// don't. So a file is salvaged just if it has a whole copy.
pub data Finding { fate: Fate, partial: Partial? }

pub type Outcome = whole | partial | lost
pub type CopyKind = whole | partial
pub data FileCopy { kind: CopyKind, file: Branch, generation: Generation }

pub data Inventory {
  files: Map<Text, Finding>,  // By path, so that no file can have two.
  unreadable_folders: List<UnreadableFolder>,
  needed_folders: Set<(CopyKind, Text)>,  // The files' paths that have a copy below them.
}

// Whether the chosen tree has a file, or a newer one has something else than it does.
spec fn is_rescued(scan: Scan, chosen: Root?, roots: [Root], seen: Sighting) -> Bool {
  is_change(scan, chosen, roots, seen)
    or (chosen is some(root)
      and root.generation == seen.generation
      and changes.look(scan, root.top, seen.path.bytes) == seen.sight)
}

// Whether one of the roots has this generation, and this file at this path.
spec fn is_in_tree(scan: Scan, roots: [Root], path: Text, generation: Int, file: Branch) -> Bool {
  any root in roots {
    root.generation == generation and changes.look(scan, root.top, path.bytes) == :known(file)
  }
}

spec fn Finding.whole_generation(self) -> Int {
  if @fate is :salvaged(whole) { whole.generation } else { 0 }
}

// Whether there's a whole copy from this generation or later. If a restore may have put back what
// this one has, an older copy will do.
spec fn Finding.is_as_new_as(self, restored: Restores, generation: Int) -> Bool {
  @fate is :salvaged(whole)
    and (whole.generation >= generation or any it in restored.generations { it <= generation })
}

spec fn Finding.has_newest(self, scan: Scan, versions: [Version]) -> Bool {
  every it in versions {
    if it.file is some(file) and verifies(scan, file) { @whole_generation() >= it.generation }
  }
}

// The rule for a partial copy, apart from which is best.
spec fn is_candidate(survey: Survey, versions: [Version], after: Int, partial: Partial) -> Bool {
  partial.generation > after
    and (any it in versions {
      it.file == partial.file and it.generation == partial.generation
    })
    and lists_missing(survey.scan, partial)
}

spec fn lists_missing(scan: Scan, partial: Partial) -> Bool {
  every at: Int {
    pieces.is_in(partial.missing, at)
      == (0 <= at < partial.file.size and not pieces.verifies_at(scan, partial.file, at))
  }
}

spec fn is_right(survey: Survey, versions: [Version], finding: Finding) -> Bool {
  plan.is_right(survey.scan, versions, finding.fate)
    and if finding.partial is some(partial) {
      is_candidate(survey, versions, finding.whole_generation(), partial)
    }
}

// A whole copy verifies. A partial one is newer, and lists just the bytes that don't.
spec fn Finding.has_right_bytes(self, scan: Scan) -> Bool {
  (if @fate is :salvaged(whole) { verifies(scan, whole.file) })
    and if @partial is some(partial) {
      lists_missing(scan, partial) and partial.generation > @whole_generation()
    }
}

// Each copy is of what the generation that it names has at that path.
spec fn are_in_trees(scan: Scan, roots: [Root], files: Map<Text, Finding>) -> Bool {
  every path, finding in files {
    (if finding.fate is :salvaged(it) { is_in_tree(scan, roots, path, it.generation, it.file) })
      and if finding.partial is some(it) { is_in_tree(scan, roots, path, it.generation, it.file) }
  }
}

// No file that can be reached is left out, and none that's intact goes without a whole copy.
spec fn leave_nothing_out(
  scan: Scan,
  restored: Restores,
  chosen: Root?,
  roots: [Root],
  files: Map<Text, Finding>,
) -> Bool {
  every seen: Sighting {
    if is_rescued(scan, chosen, roots, seen) and seen.sight is :known(some(file)) {
      files.get(seen.path) is some(finding)
        and (not verifies(scan, file) or finding.is_as_new_as(restored, seen.generation))
    }
  }
}

// `chosen` is the newest sound root, if there is one.
pub fn make(survey: Survey, chosen: Root?, roots: [Root]) -> Inventory {
  proved require if chosen is some(root) { roots.has(root) and verifies(survey.scan, root.top) }
  claim every _, finding in result.files { finding.has_right_bytes(survey.scan) }
  claim if has_unique_names(survey.scan) { are_in_trees(survey.scan, roots, result.files) }
  claim if has_unique_names(survey.scan) {
    restored = restores.since(survey.scan, chosen, roots)
    leave_nothing_out(survey.scan, restored, chosen, roots, result.files)
  }

  // No whole copy is older than an intact version that the user made.
  claim every path, history in changes.since(survey.scan, chosen, roots).files {
    result.files.get(path) is some(finding)
      and finding.has_newest(
        survey.scan,
        edits.of(survey, history, restores.since(survey.scan, chosen, roots)),
      )
  }

  found = changes.since(survey.scan, chosen, roots)
  restored = restores.since(survey.scan, chosen, roots)
  spec changed = found
  histories = with_unchanged_files(survey.scan, chosen, found.files)
  files = findings_of(survey, restored, chosen, histories)
  proof if has_unique_names(survey.scan) {
    findings_match_trees(survey.scan, restored, chosen, roots, changed, histories, files)
  }

  Inventory {
    needed_folders: needed_folders(files),
    unreadable_folders: newest_of_each(found.unreadable_folders),
    files,
  }
}

// Adds the chosen root's other files, whose histories need nothing newer.
fn with_unchanged_files(
  scan: Scan,
  chosen: Root?,
  take changed: Map<Text, History>,
) -> Map<Text, History> {
  claim every path, history in old changed { result.get(path) == history }
  claim if has_unique_names(scan) { adds_unchanged_files(scan, chosen, old changed, result) }

  root = chosen else return changed
  for path, file in changes.files_in(scan, root) {
    if not changed.has(path) { changed[path] = History { base: file, newer: [] } }
  }

  changed
}

fn findings_of(
  survey: Survey,
  restored: Restores,
  chosen: Root?,
  histories: Map<Text, History>,
) -> Map<Text, Finding> {
  claim every path, _ in histories { result.has(path) }
  claim every path, finding in result {
    histories.get(path) is some(history)
      and is_right(survey, versions_of(survey, restored, chosen, history), finding)
      and finding.has_newest(survey.scan, edits.of(survey, history, restored))
      and finding.follows_from(survey.scan, restored, chosen, history)
  }

  var findings = Map<Text, Finding>()
  for path, history in histories {
    findings[path] = finding_of(survey, versions_of(survey, restored, chosen, history))
  }

  findings
}

// Returns the new versions and the chosen root's. A deletion makes no difference to a rescue.
fn versions_of(
  survey: Survey,
  restored: Restores,
  chosen: Root?,
  history: History,
) -> List<Version> {
  var versions = edits.of(survey, history, restored)
  versions.retain(it => it.file is not none)
  if chosen is some(root) and history.base is some(file) {
    versions.push(Version { generation: root.generation, file })
  }

  versions
}

fn finding_of(survey: Survey, versions: [Version]) -> Finding {
  claim is_right(survey, versions, result)

  fate = plan.fate_of(survey, versions)
  whole_generation = if fate is :salvaged(whole) { whole.generation } else { 0 }
  Finding { fate, partial: best_partial(survey, versions, whole_generation) }
}

spec fn size_of(ranges: [ByteRange]) -> Int { ranges.sum(range => range.end - range.start) }

// Considers the versions that are newer than generation `after`, none of which is intact.
fn best_partial(survey: Survey, versions: [Version], after: Int) -> Partial? {
  claim if result is some(partial) { is_candidate(survey, versions, after, partial) }

  // No such version has more bytes that verify, or as many and a newer generation.
  claim if result is some(best) { best.file.size > size_of(best.missing) }
  claim every it in versions {
    if it.generation > after and it.file is some(file) {
      verified = file.size - size_of(pieces.missing(survey, file))
      if result is some(best) {
        (verified, it.generation) <= (best.file.size - size_of(best.missing), best.generation)
      } else {
        verified <= 0
      }
    }
  }

  var best: Partial? = none
  for version in versions {
    file = version.file else continue
    if version.generation <= after { continue }

    partial = Partial {
      file,
      generation: version.generation,
      missing: pieces.missing(survey, file),
    }

    if partial.verified_size() <= 0 { continue }
    if best is some(other) and other.rank() >= partial.rank() { continue }
    best = partial
  }

  best
}

fn Partial.rank(self) -> (Int, Int) { (@verified_size(), @generation) }

fn Partial.verified_size(self) -> Int {
  @file.size - @missing.sum(range => range.end - range.start)
}

// A preview lists each version of an unreadable folder, but a rescue lists only the newest.
fn newest_of_each(folders: [UnreadableFolder]) -> List<UnreadableFolder> {
  claim every it in folders {
    any newest in result {
      newest.path == it.path and newest.generation >= it.generation
    }
  }

  claim every it in result { folders.has(it) }
  claim every i, it in result {
    every j, other in result { i == j or it.path != other.path }
  }

  var newest = Map<Text, Generation>()
  for folder in folders {
    newest[folder.path] = max(newest.get(folder.path) else folder.generation, folder.generation)
  }

  newest.map((path, generation) => UnreadableFolder { path, generation })
}

pub fn Finding.outcome(self) -> Outcome {
  if @partial is not none { :partial } else if @fate is :salvaged(_) { :whole } else { :lost }
}

// The whole copy is first.
pub fn Finding.copies(self) -> List<FileCopy> {
  claim every it: FileCopy {
    result.has(it) == match it.kind {
      :whole =>
        @fate is :salvaged(whole) and whole.file == it.file and whole.generation == it.generation
      :partial => @partial is some(partial)
        and partial.file == it.file
        and partial.generation == it.generation
    }
  }

  var copies = List<FileCopy>()
  if @fate is :salvaged(it) {
    copies.push(FileCopy { kind: :whole, file: it.file, generation: it.generation })
  }

  if @partial is some(it) {
    copies.push(FileCopy { kind: :partial, file: it.file, generation: it.generation })
  }

  copies
}

fn needed_folders(files: Map<Text, Finding>) -> Set<(CopyKind, Text)> {
  var folders = Set<(CopyKind, Text)>()
  for path, finding in files {
    for file_copy in finding.copies() {
      for at, byte in path.bytes {
        if byte == '/' and files.has(path[..at]) { folders.add((file_copy.kind, path[..at])) }
      }
    }
  }

  folders
}

// Returns the folder for a copy that can't go in whole/ or partial/, where its path is a folder.
// The files of one generation are all in one tree, so there they can't be in each other's way.
pub fn Inventory.side_folder(self, path: Str, file_copy: FileCopy) -> Text? {
  if not @needed_folders.has((file_copy.kind, path)) { return none }
  "{file_copy.kind.name}-{file_copy.generation}"
}

// Returns a copy's path in the rescue's folder.
pub fn Inventory.destination(self, path: Str, file_copy: FileCopy) -> Text {
  "{@side_folder(path, file_copy) else file_copy.kind.name}/{path}"
}
