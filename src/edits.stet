// Picks out, from a path's history, the versions and deletions that a user made.
import ./changes { History, Version }
import ./layout { Branch, block_size }
import ./restores { Restores }
import ./ring { Generation }

// Returns each tree's part of the history that counts as a change to the file.
pub fn of(history: History, restored: Restores) -> List<Version> {
  made = history.newer.filter(it => is_change(history, restored, it))
  if made.any(it => it.file is not none) { return made }

  // A file that a newer tree lacks has to be listed, even if that may be a restore's doing.
  history.newer.filter(it => it.file is none)
}

fn is_change(history: History, restored: Restores, version: Version) -> Bool {
  if version.file is not none and version.file != history.base { return true }
  if version.file is some(file) and not can_go_back_to(file) { return false }

  // A restore puts back the chosen root's files, and leaves out new ones.
  has_changed = version.file != history.base or not is_kept_since(history, 1, version)
  has_changed and not may_be_restored(history, restored, version)
}

// A put shares only the present version's blocks. So the only older versions that it can bring back
// are an empty one, and one whose whole blocks begin the file.
fn can_go_back_to(file: Branch) -> Bool { file.size % block_size == 0 }

// Whether every tree from `start` up to this one is known to have the same, or hides the path.
fn is_kept_since(history: History, start: Generation, version: Version) -> Bool {
  history.newer.all(
    it => not (start <= it.generation < version.generation) or it.file == version.file
  )
}

fn may_be_restored(history: History, restored: Restores, version: Version) -> Bool {
  restored.doubtful.has(version.generation)
    or restored.generations.any(
      it => it <= version.generation and is_kept_since(history, it, version)
    )
}
