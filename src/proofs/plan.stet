// Each fate follows from its file's history, and the histories match the trees.
part of plan

// What the right fate says of the whole history that its versions were picked from.
spec fn follows_from(scan: Scan, history: History, restored: Restores, fate: Fate) -> Bool {
  (every it in history.newer {
    if is_intact(scan, it) and it.file != history.base {
      fate is :salvaged(salvage)
        and (salvage.generation >= it.generation
          or any restore in restored.generations { restore <= it.generation })
    }
  })
    and match fate {
      :salvaged(salvage) =>
        history.newer.has(Version { generation: salvage.generation, file: salvage.file })
      :lost(:damaged(generation)) => any it in history.newer {
        it.generation == generation and is_damaged(scan, it)
      }
      :lost(:deleted(generation)) => history.newer.has(Version { generation, file: none })
        and every it in history.newer { it.file is not none or it.generation >= generation }
    }
}

proof fn fates_match_trees(
  scan: Scan,
  restored: Restores,
  roots: [Root],
  found: Changes,
  plan: Plan,
) {
  require found.are_all_since(scan, plan.chosen, roots)
  require plan.unreadable_folders == found.unreadable_folders
  require every path, _ in found.files { plan.fates.has(path) }
  require every path, fate in plan.fates {
    found.files.get(path) is some(history) and follows_from(scan, history, restored, fate)
  }

  claim plan.lists_just_the_changes(scan, restored, roots)
  claim plan.dates_deletions(scan, roots)

  changes.histories_match_trees(scan, plan.chosen, roots, found.files)
  prove every path, history in found.files {
    every root in roots {
      if root.generation > plan.chosen.generation
          and changes.look(scan, root.top, path.bytes) == :known(none) {
        history.newer.has(Version { generation: root.generation, file: none })
      }
    }
  }
}
