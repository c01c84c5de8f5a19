// Each finding follows from its file's history, and the histories match the trees.
part of inventory

// Whether this generation, which is the chosen one or a newer one, has this file in the history.
spec fn is_in_history(
  chosen: Root?,
  history: History,
  generation: Generation,
  file: Branch,
) -> Bool {
  history.newer.has(Version { generation, file })
    or (chosen?.generation == generation and history.base == file)
}

// Whether each copy is of a version in the history, and no intact one there is passed over.
spec fn Finding.follows_from(
  self,
  scan: Scan,
  restored: Restores,
  chosen: Root?,
  history: History,
) -> Bool {
  (if @fate is :salvaged(it) { is_in_history(chosen, history, it.generation, it.file) })
    and (if @partial is some(it) { is_in_history(chosen, history, it.generation, it.file) })
    and (if chosen is some(root) and history.base is some(file) and verifies(scan, file) {
      @whole_generation() >= root.generation
    })
    and every it in history.newer {
      if it.file is some(file) and file != history.base and verifies(scan, file) {
        @is_as_new_as(restored, it.generation)
      }
    }
}

spec fn adds_unchanged_files(
  scan: Scan,
  chosen: Root?,
  changed: Map<Text, History>,
  all: Map<Text, History>,
) -> Bool {
  (every path, history in all {
    changed.has(path)
      or (history.newer.size == 0
        and chosen is some(root)
        and changes.look(scan, root.top, path.bytes) == :known(history.base))
  })
    and if chosen is some(root) {
      every path: Text {
        changes.look(scan, root.top, path.bytes) is not :known(some(_)) or all.has(path)
      }
    }
}

proof fn findings_match_trees(
  scan: Scan,
  restored: Restores,
  chosen: Root?,
  roots: [Root],
  found: Changes,
  histories: Map<Text, History>,
  files: Map<Text, Finding>,
) {
  require if chosen is some(root) { roots.has(root) }
  require found.are_all_since(scan, chosen, roots)
  require every path, history in found.files { histories.get(path) == history }
  require adds_unchanged_files(scan, chosen, found.files, histories)
  require every path, _ in histories { files.has(path) }
  require every path, finding in files {
    histories.get(path) is some(history) and finding.follows_from(scan, restored, chosen, history)
  }

  claim are_in_trees(scan, roots, files)
  claim leave_nothing_out(scan, restored, chosen, roots, files)

  changes.histories_match_trees(scan, chosen, roots, found.files)
}
