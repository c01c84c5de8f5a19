// Words the results for the operator.
import printf
import ./plan { Fate, Plan }
import ./ring { Ring, Root }
import ./survey { Survey }

pub fn roots(survey: Survey, ring: Ring, chosen: Root?) -> Text {
  var text = "Checked {ring.roots.size.with_noun("root", "roots")}"
  text.add(" by reading {survey.scan.blocks_read.with_noun("block", "blocks")}.\n")
  for root in ring.roots {
    verdict = if survey.damage_in(root.top) is some(damage) {
      "damaged: {damage}"
    } else if root == chosen {
      "sound, and chosen"
    } else {
      "sound"
    }

    text.add("  generation {root.generation}  {root.saved_at}  {verdict}\n")
  }

  for slot in ring.unreadable_slots {
    text.add("  slot {slot} of the ring is unreadable, and may have held a newer root\n")
  }

  text
}

pub fn losses(plan: Plan) -> Text {
  var text = "Rewinding to generation {plan.chosen.generation} affects these files:\n"
  var files = plan.fates.map((path, fate) => (path[..], fate))
  files.sort_by(((path, _)) => path)
  for (path, fate) in files {
    label = if fate is :salvaged(_) { "salvaged  " } else { "lost      " }
    text.add("  {label}  {printf.replace_control_chars(path)}  ({explanation(fate)})\n")
  }

  for folder in plan.unreadable_folders.sorted_by(folder => folder.path[..]) {
    path = if folder.path.is_empty() { "./" } else { printf.replace_control_chars(folder.path) }
    text.add("  unreadable  {path}  (generation {folder.generation} may have other changes here)\n")
  }

  salvaged = files.count(((_, fate)) => fate is :salvaged(_))
  text.add("{salvaged} salvaged, {files.size - salvaged} lost, ")
  text.add("{plan.unreadable_folders.size} unreadable.\n")
  text
}

fn explanation(fate: Fate) -> Text {
  match fate {
    :salvaged(salvage) => if salvage.later_damage is some(later) {
      "from generation {salvage.generation}; a later version, in {later}, is damaged"
    } else {
      "from generation {salvage.generation}"
    }
    :lost(:damaged(generation)) => "damaged in generation {generation}"
    :lost(:deleted(generation)) => "only its deletion in generation {generation}: it comes back"
  }
}
