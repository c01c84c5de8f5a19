// Decides what a rewind does with each file that it would otherwise drop.
part proofs/plan

import ./changes { Changes, History, Sighting, UnreadableFolder, Version, is_change, is_seen }
import ./edits
import ./folders { has_unique_names }
import ./layout { Branch }
import ./restores { Restores }
import ./ring { Generation, Root }
import ./scan { Scan }
import ./sparing
import ./survey { Survey, verifies }

pub data Salvage {
  file: Branch,
  generation: Generation,
  later_damage: Generation?,  // A newer tree, whose version of the file doesn't verify.
  deletion: Generation?,      // The oldest tree that lacks the file, after its last version.
}

// What's lost is either a version that doesn't verify, or the fact that the file was deleted.
// Damage is put in the newest tree that has it, and a deletion in the oldest.
pub type Loss = damaged(Generation) | deleted(Generation)
pub type Fate = salvaged(Salvage) | lost(Loss)

pub data Plan {
  chosen: Root,
  fates: Map<Text, Fate>,  // By path, so that no file can have two.
  unreadable_folders: List<UnreadableFolder>,
  // Without any one of these roots, another version would be salvaged.
  witnesses: List<Generation>,
}

spec fn is_intact(scan: Scan, version: Version) -> Bool {
  version.file is some(file) and verifies(scan, file)
}

spec fn is_damaged(scan: Scan, version: Version) -> Bool {
  version.file is some(file) and not verifies(scan, file)
}

spec fn is_newest_damage(scan: Scan, versions: [Version], generation: Int) -> Bool {
  (any it in versions { is_damaged(scan, it) and it.generation == generation })
    and every it in versions { not is_damaged(scan, it) or it.generation <= generation }
}

spec fn is_after_last_file(versions: [Version], generation: Int) -> Bool {
  every it in versions { it.file is none or it.generation < generation }
}

// Whether this is the oldest deletion that no version of the file follows, or there's no such one.
spec fn is_last_deletion(versions: [Version], deletion: Generation?) -> Bool {
  if deletion is some(generation) {
    versions.has(Version { generation, file: none })
      and is_after_last_file(versions, generation)
      and every it in versions {
        not is_after_last_file(versions, it.generation) or it.generation >= generation
      }
  } else {
    every it in versions { not is_after_last_file(versions, it.generation) }
  }
}

// A file is salvaged from its newest version that verifies, and is lost only if none does. Each
// generation that a fate names had such a version.
pub spec fn is_right(scan: Scan, versions: [Version], fate: Fate) -> Bool {
  match fate {
    :salvaged(salvage) => verifies(scan, salvage.file)
      and is_last_deletion(versions, salvage.deletion)
      and (any it in versions {
        it.generation == salvage.generation and it.file == salvage.file
      })
      and (every it in versions {
        not is_intact(scan, it) or it.generation <= salvage.generation
      })
      and if salvage.later_damage is some(later) {
        later > salvage.generation and is_newest_damage(scan, versions, later)
      } else {
        every it in versions {
          not is_damaged(scan, it) or it.generation <= salvage.generation
        }
      }
    :lost(:damaged(generation)) => is_newest_damage(scan, versions, generation)
      and every it in versions { not is_intact(scan, it) }
    :lost(:deleted(generation)) => (any it in versions { it.generation == generation })
      and every it in versions { it.file is none and it.generation >= generation }
  }
}

// `made` has the user's edits. If none is a version, any tree's deletion counts.
spec fn is_right_for(scan: Scan, history: History, made: [Version], fate: Fate) -> Bool {
  if any it in made { it.file is not none } {
    is_right(scan, made, fate)
  } else {
    fate is :lost(:deleted(generation))
      and history.newer.has(Version { generation, file: none })
      and every it in history.newer { it.file is not none or it.generation >= generation }
  }
}

// Whether the plan deals with something that a newer tree has at a path. An intact file is
// salvaged, in that version or a newer one unless a restore may have put it back.
spec fn Plan.covers(self, scan: Scan, restored: Restores, seen: Sighting) -> Bool {
  match seen.sight {
    :known(some(file)) if verifies(scan, file) => @fates.get(seen.path) is some(:salvaged(salvage))
      and (salvage.generation >= seen.generation
        or any it in restored.generations { it <= seen.generation })
    :known(_) => @fates.has(seen.path)
    :hidden => any folder in @unreadable_folders { folder.path.bytes.is_prefix_of(seen.path.bytes) }
  }
}

// Whether the file differs somewhere, and the generation that its fate names has what that says.
spec fn is_founded(scan: Scan, chosen: Root, roots: [Root], path: Text, fate: Fate) -> Bool {
  (any seen: Sighting {
    seen.path == path and seen.sight != :hidden and is_change(scan, chosen, roots, seen)
  })
    and any seen: Sighting {
      seen.path == path and is_seen(scan, chosen, roots, seen) and match fate {
        :salvaged(salvage) =>
          seen.generation == salvage.generation and seen.sight == :known(salvage.file)
        :lost(:damaged(generation)) => seen.generation == generation
          and seen.sight is :known(some(file))
          and not verifies(scan, file)
        :lost(:deleted(generation)) => seen.generation == generation and seen.sight == :known(none)
      }
    }
}

// Nothing that's damaged gets into the restored tree.
spec fn Plan.keeps_no_damage(self, scan: Scan) -> Bool {
  verifies(scan, @chosen.top) and every _, fate in @fates {
    if fate is :salvaged(salvage) { verifies(scan, salvage.file) }
  }
}

// Every file that differs in a newer tree is salvaged or lost, and none that's intact is lost. No
// other file is listed, and none is salvaged under another's path.
spec fn Plan.lists_just_the_changes(self, scan: Scan, restored: Restores, roots: [Root]) -> Bool {
  (every seen: Sighting {
    if is_change(scan, @chosen, roots, seen) { @covers(scan, restored, seen) }
  }) and every path, fate in @fates { is_founded(scan, @chosen, roots, path, fate) }
}

// A lost file's deletion is put in the first tree after the chosen one that's known to lack it.
spec fn Plan.dates_deletions(self, scan: Scan, roots: [Root]) -> Bool {
  every path, fate in @fates {
    if fate is :lost(:deleted(generation)) {
      every root in roots {
        if @chosen.generation < root.generation < generation {
          changes.look(scan, root.top, path.bytes) != :known(none)
        }
      }
    }
  }
}

// Returns none if no root is sound.
pub fn make(survey: Survey, roots: [Root]) -> Plan? {
  claim result?.chosen == survey.choose(roots)
  claim if result is some(plan) { plan.keeps_no_damage(survey.scan) }
  claim if result is some(plan) and has_unique_names(survey.scan) {
    restored = restores.since(survey.scan, plan.chosen, roots)
    plan.lists_just_the_changes(survey.scan, restored, roots)
      and plan.dates_deletions(survey.scan, roots)
  }

  // The plan leaves out nothing that was found.
  claim if result is some(plan) {
    found = changes.since(survey.scan, plan.chosen, roots)
    restored = restores.since(survey.scan, plan.chosen, roots)
    plan.unreadable_folders == found.unreadable_folders
      and (every path, _ in found.files { plan.fates.has(path) })
      and every path, fate in plan.fates {
        found.files.get(path) is some(history)
          and is_right_for(survey.scan, history, edits.of(survey, history, restored), fate)
      }
  }

  chosen = try survey.choose(roots)
  found = changes.since(survey.scan, chosen, roots)
  restored = restores.since(survey.scan, chosen, roots)
  spec changed = found
  plan = Plan {
    chosen,
    fates: fates_of(survey, restored, found.files),
    witnesses: sparing.witnesses(survey, restored, found.files, roots),
    unreadable_folders: found.unreadable_folders,
  }

  proof if has_unique_names(survey.scan) {
    fates_match_trees(survey.scan, restored, roots, changed, plan)
  }

  plan
}

fn fates_of(survey: Survey, restored: Restores, files: Map<Text, History>) -> Map<Text, Fate> {
  claim every path, _ in files { result.has(path) }
  claim every path, fate in result {
    files.get(path) is some(history)
      and is_right_for(survey.scan, history, edits.of(survey, history, restored), fate)
      and follows_from(survey.scan, history, restored, fate)
  }

  var fates = Map<Text, Fate>()
  for path, history in files { fates[path] = fate_of_change(survey, restored, history) }
  fates
}

fn fate_of_change(survey: Survey, restored: Restores, history: History) -> Fate {
  claim is_right_for(survey.scan, history, edits.of(survey, history, restored), result)
  claim follows_from(survey.scan, history, restored, result)

  made = edits.of(survey, history, restored)
  if made.any(it => it.file is not none) { return fate_of(survey, made) }

  // With no new version, the file differs only in that a newer tree lacks it. It has to be listed,
  // even if that may be a restore's doing.
  fate_of(survey, history.newer.filter(it => it.file is none))
}

pub fn fate_of(survey: Survey, versions: [Version]) -> Fate {
  claim is_right(survey.scan, versions, result)

  intact = newest_intact(survey, versions)
  damaged = newest(versions, it => it.file is some(file) and survey.damage_in(file) is not none)
  if intact is some(Version { generation, file: some(file) }) {
    is_outdated = damaged is some(other) and other.generation > generation
    :salvaged(Salvage {
      file,
      generation,
      later_damage: if is_outdated { damaged?.generation } else { none },
      deletion: last_deletion(versions),
    })
  } else if damaged is some(version) {
    :lost(:damaged(version.generation))
  } else {
    :lost(:deleted(last_deletion(versions) else panic("there's always a version")))
  }
}

fn last_deletion(versions: [Version]) -> Generation? {
  claim is_last_deletion(versions, result)

  last_file = newest(versions, it => it.file is not none)?.generation else 0
  versions.filter(it => it.generation > last_file).min_by(it => it.generation)?.generation
}

pub fn newest_intact(survey: Survey, versions: [Version]) -> Version? {
  newest(versions, it => it.file is some(file) and survey.damage_in(file) is none)
}

fn newest(versions: [Version], is_wanted: fn(Version) -> Bool) -> Version? {
  versions.filter(is_wanted).max_by(version => version.generation)
}
