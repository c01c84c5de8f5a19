// Decides what a rewind does with each file that it would otherwise drop.
import ./changes { UnreadableFolder, Versions }
import ./layout { Branch }
import ./ring { Generation, Root }
import ./survey { Survey }

pub data Salvage {
  file: Branch,
  generation: Generation,
  later_damage: Generation?,  // A newer tree, whose version of the file doesn't verify.
}

// What's lost is either a version that doesn't verify, or the fact that the file was deleted.
pub type Loss = damaged(Generation) | deleted(Generation)
pub type Fate = salvaged(Salvage) | lost(Loss)

pub data Plan {
  chosen: Root,
  fates: Map<Text, Fate>,  // By path, so that no file can have two.
  unreadable_folders: List<UnreadableFolder>,
}

// Returns none if no root is sound.
pub fn make(survey: Survey, roots: [Root]) -> Plan? {
  chosen = try survey.choose(roots)
  found = changes.since(survey, chosen, roots)
  Plan { chosen, fates: fates_of(found.files), unreadable_folders: found.unreadable_folders }
}

fn fates_of(files: Map<Text, Versions>) -> Map<Text, Fate> {
  var fates = Map<Text, Fate>()
  for path, versions in files { fates[path] = fate_of(versions) }
  fates
}

fn fate_of(versions: Versions) -> Fate {
  intact = versions.filter(version => version.state is :intact(_)).max_by(it => it.generation)
  damaged = versions.filter(version => version.state is :damaged).max_by(it => it.generation)
  if intact is some(version) and version.state is :intact(file) {
    later_damage = if damaged is some(other) and other.generation > version.generation {
      other.generation
    } else {
      none
    }

    :salvaged(Salvage { file, generation: version.generation, later_damage })
  } else if damaged is some(version) {
    :lost(:damaged(version.generation))
  } else {
    :lost(:deleted(versions[0].generation))
  }
}
