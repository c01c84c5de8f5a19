// Decides which roots a restore has to spare, so that a second one would give the same files if the
// disk damaged the first. They're those that a file is salvaged from, and the witnesses: the roots
// without which another version of some file would be salvaged.
import ./changes { History }
import ./edits
import ./layout { Branch }
import ./plan { Plan }
import ./restores { Restores }
import ./ring { Generation, Root }
import ./survey { Survey }
import ./volume { Volume }

pub spec fn needs_slot(rewind: Plan, slot: Int) -> Bool {
  (any it in rewind.witnesses { it % 16 == slot }) or any _, fate in rewind.fates {
    fate is :salvaged(salvage) and salvage.generation % 16 == slot
  }
}

pub fn needed_roots(rewind: Plan) -> List<Generation> {
  claim every _, fate in rewind.fates {
    if fate is :salvaged(salvage) { result.has(salvage.generation) }
  }

  claim every witness in rewind.witnesses { result.has(witness) }
  claim every needed in result {
    rewind.witnesses.has(needed)
      or any _, fate in rewind.fates { fate is :salvaged(salvage) and salvage.generation == needed }
  }

  salvaged_from = rewind.fates.filter_map((_, fate) => if fate is :salvaged(salvage) {
    salvage.generation
  } else {
    none
  })

  salvaged_from + rewind.witnesses
}

// Returns the generation that a restore would have to replace, though the plan needs it.
pub fn root_at_risk(disk: Volume, rewind: Plan) -> Generation? {
  // No root is at risk while the ring has one to spare.
  claim if succeeds
      and result is not none
      and disk.ring.roots.all(root => root.generation <= Int.max_value() - 16) {
    every slot in 0..16 {
      slot == rewind.chosen.generation % 16 or needs_slot(rewind, slot)
    }
  }

  needed = needed_roots(rewind)
  next = try ring.next_generation(disk.newest_root().generation, rewind.chosen.generation, needed)
  needed.first_where(it => ring.slot_of(it) == ring.slot_of(next))
}

// Leaves out each root in turn, from all that's known, and sees whether any file's version changes.
pub fn witnesses(
  survey: Survey,
  restored: Restores,
  files: Map<Text, History>,
  roots: [Root],
) -> List<Generation> {
  delicate = files.filter_map((_, history) => {
    if has_comeback(history) { (history, kept_version(survey, restored, history)) } else { none }
  })

  roots.map(root => root.generation).filter(gone => {
    still_restored = restores.shown_by(restored.tops.filter(top => top.generation != gone))
    delicate.any(((history, kept)) => {
      rest = History {
        base: history.base,
        newer: history.newer.filter(it => it.generation != gone),
      }

      kept_version(survey, still_restored, rest) != kept
    })
  })
}

// Whether a version that may count as a change comes back after another. Otherwise, which is the
// newest doesn't depend on the trees between. The history has the newest tree first.
fn has_comeback(history: History) -> Bool {
  var runs = history.newer.map(it => it.file)
  runs.push(history.base)
  runs.dedup()
  runs.any(run => {
    run is some(file)
      and (file != history.base or edits.can_go_back_to(file))
      and runs.count(it => it == run) > 1
  })
}

// Returns the version that's salvaged, or else the chosen root's.
fn kept_version(survey: Survey, restored: Restores, history: History) -> Branch? {
  plan.newest_intact(survey, edits.of(survey, history, restored))?.file else history.base
}
