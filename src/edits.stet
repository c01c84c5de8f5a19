// Picks out, from a path's history, the versions and deletions that a user made.
import ./changes { History, Version }
import ./layout { Branch, block_size }
import ./restores { Restores }
import ./ring { Generation }
import ./survey { Survey }

// Whether the path was last changed after every restore that's known to come before this tree.
spec fn follows_restores(history: History, restored: Restores, version: Version) -> Bool {
  every restore in restored.generations {
    restore > version.generation or any it in history.newer {
      restore <= it.generation < version.generation and it.file != version.file
    }
  }
}

// Whether the chosen root, or a tree between that and this one, has something else at the path.
spec fn follows_another(history: History, version: Version) -> Bool {
  version.file != history.base or any it in history.newer {
    it.generation < version.generation and it.file != version.file
  }
}

// Whether a restore's tree has a file that an older one does too, and this tree has kept it since.
spec fn is_put_back(history: History, restored: Restores, version: Version) -> Bool {
  any restore in restored.generations {
    restore <= version.generation
      and history.newer.has(Version { generation: restore, file: version.file })
      and (any it in history.newer { it.generation < restore and it.file == version.file })
      and every it in history.newer {
        if restore <= it.generation < version.generation { it.file == version.file }
      }
  }
}

// What a rewind or a rescue relies on. Nothing is made up, and each version that the chosen root
// lacks is there. So is each tree that has one, unless it's a restore's or a later one.
pub spec fn account_for(history: History, restored: Restores, found: [Version]) -> Bool {
  (every it in found { history.newer.has(it) }) and every version in history.newer {
    if version.file is not none and version.file != history.base {
      (any it in found { it.file == version.file })
        and (found.has(version) or any it in restored.generations { it <= version.generation })
    }
  }
}

// Returns each tree's part of the history that counts as a change to the file.
pub fn of(survey: Survey, history: History, restored: Restores) -> List<Version> {
  claim account_for(history, restored, result)

  // A version that the chosen root lacks is left out only if a restore put it back. It then is,
  // unless a put could have brought it back too.
  claim every it in history.newer {
    if it.file is some(file) and file != history.base {
      if is_put_back(history, restored, it) {
        file.size % 4096 == 0 or not result.has(it)
      } else {
        result.has(it)
      }
    }
  }

  // Going back to the chosen root's version counts just if it's known to be the user's doing. So
  // does a deletion.
  claim every it in history.newer {
    if it.file == history.base or it.file is none {
      result.has(it)
        == (follows_another(history, it)
          and follows_restores(history, restored, it)
          and not restored.doubtful.has(it.generation)
          and (it.file?.size else 0) % 4096 == 0)
    }
  }

  made = history.newer.filter(it => is_edit(survey, history, restored, it))
  prove every version in history.newer {
    if version.file is not none and version.file != history.base {
      any it in made { it.file == version.file }
    }
  } by {
    first = history.newer.filter(it => it.file == version.file).min_by(it => it.generation)
    prove first is some(it) and made.has(it)
  }

  made
}

fn is_edit(survey: Survey, history: History, restored: Restores, version: Version) -> Bool {
  match version.file {
    some(file) if file != history.base => is_new_version(survey, history, restored, version, file)
    some(file) => is_return(history, restored, version, file)
    none => is_deletion(history, restored, version)
  }
}

// A version that the chosen root lacks is new, unless a restore put it back.
fn is_new_version(
  survey: Survey,
  history: History,
  restored: Restores,
  version: Version,
  file: Branch,
) -> Bool {
  not restored.generations.any(restore => {
    is_kept_since(history, restore, version) and puts_back(survey, history, restore, file)
  })
}

// The user went back to the chosen root's version, unless a restore may have put it back.
fn is_return(history: History, restored: Restores, version: Version, file: Branch) -> Bool {
  can_go_back_to(file)
    and has_changed_by(history, version)
    and not may_be_restored(history, restored, version)
}

// The user deleted the file, unless a restore may have left it out.
fn is_deletion(history: History, restored: Restores, version: Version) -> Bool {
  has_changed_by(history, version) and not may_be_restored(history, restored, version)
}

// A put shares only the present version's blocks. So the only older versions that it can bring back
// are an empty one, and one whose whole blocks begin the file.
pub fn can_go_back_to(file: Branch) -> Bool { file.size % block_size == 0 }

// Whether this tree, or one before it, is known to differ from the chosen root at the path.
fn has_changed_by(history: History, version: Version) -> Bool {
  version.file != history.base
    or history.newer.any(it => it.generation < version.generation and it.file != history.base)
}

// Whether this tree is the restore's or a later one, and none since is known to differ from it.
fn is_kept_since(history: History, restore: Generation, version: Version) -> Bool {
  restore <= version.generation
    and history.newer.all(
      it => not (restore <= it.generation < version.generation) or it.file == version.file
    )
}

fn may_be_restored(history: History, restored: Restores, version: Version) -> Bool {
  restored.doubtful.has(version.generation)
    or restored.generations.any(restore => is_kept_since(history, restore, version))
}

// Whether a restore's own tree has this file, and took it from an older one that's in the history.
fn puts_back(survey: Survey, history: History, restore: Generation, file: Branch) -> Bool {
  history.newer.has(Version { generation: restore, file })
    and history.newer.any(it => it.generation < restore and it.file == file)
    and not (can_go_back_to(file) and may_have_gone_back(survey, history, restore, file))
}

// Whether the last intact version before a restore is another, and a tree after it can't be seen.
// The user may have gone back to this one there, so that it's the newest after all.
fn may_have_gone_back(survey: Survey, history: History, restore: Generation, file: Branch) -> Bool {
  earlier = history.newer.filter(it => it.generation < restore)
  intact = earlier.filter(it => it.file is some(other) and survey.damage_in(other) is none)
  last = intact.max_by(it => it.generation) else return false
  last.file != file
    and earlier.count(it => it.generation >= last.generation) < restore - last.generation
}
