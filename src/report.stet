// Words the results for the operator.
import ./changes { UnreadableFolder }
import ./inventory { Finding, Inventory, Outcome }
import ./plan { Fate, Plan }
import ./ring { Generation, Ring, Root, Slot }
import ./survey { Survey }
import ./tree

pub fn roots(survey: Survey, ring: Ring, chosen: Root?) -> Text {
  var text = "Checked {ring.roots.size.with_noun("root", "roots")}"
  text.add(" by reading {survey.scan.blocks_read.with_noun("block", "blocks")}.\n")
  for root in ring.roots {
    verdict = if survey.damage_in(root.top) is some(damage) {
      "damaged: {damage}"
    } else if root == chosen {
      "sound, and chosen"
    } else {
      "sound"
    }

    text.add("  generation {root.generation}  {root.saved_at}  {verdict}\n")
  }

  for slot in ring.unreadable_slots { text.add("  {unreadable_slot(slot)}\n") }
  text
}

pub fn unreadable_slot(slot: Slot) -> Text {
  "slot {slot} of the ring is unreadable, and may have held a newer root"
}

pub fn no_spare_root(replaced: Generation) -> Text {
  "The ring has no root to spare, so a restore needs --force, and replaces generation {replaced}."
    + " If the disk fails that restore, the files salvaged from there may be lost."
    + " Copy the volume to another disk.\n"
}

// Returns a restore's last line. `placed` is none unless it was in place.
pub fn restored(plan: Plan, generation: Generation, folder: Str, placed: Size?) -> Text {
  start = "Restored generation {plan.chosen.generation} as generation {generation}"
  count = placed else return "{start}. The salvaged files and this list are in {folder}/.\n"
  "{start}, with {count.with_noun("file", "files")} put in place."
    + " The other versions and this list are in {folder}/.\n"
}

pub fn losses(plan: Plan) -> Text {
  claim every path, fate in plan.fates { result.contains(file_line(path, fate)) }
  claim every folder in plan.unreadable_folders { result.contains(folder_line(folder)) }

  lines = loss_lines(plan)
  var text = ""
  for at, line in lines {
    invariant every done in lines[..at] { text.contains(done) }

    text.add(line)
  }

  text
}

fn loss_lines(plan: Plan) -> List<Text> {
  // Between the heading and the totals, each file and each unreadable folder has one line.
  claim result.size == 2 + plan.fates.size + plan.unreadable_folders.size
  claim every path, fate in plan.fates { result.has(file_line(path, fate)) }
  claim every folder in plan.unreadable_folders { result.has(folder_line(folder)) }

  var files = plan.fates.map((path, fate) => (path[..], fate))
  files.sort_by(((path, _)) => path)
  folders = plan.unreadable_folders.sorted_by(folder => folder.path[..])
  salvaged = files.count(((_, fate)) => fate is :salvaged(_))

  var lines: List<Text> = [
    "Rewinding to generation {plan.chosen.generation} affects these files:\n",
  ]
  lines.append(files.map(((path, fate)) => file_line(path, fate)))
  lines.append(folders.map(folder => folder_line(folder)))
  lines.push("{salvaged} salvaged, {files.size - salvaged} lost, {folders.size} unreadable.\n")
  lines
}

fn file_line(path: Str, fate: Fate) -> Text {
  claim result.starts_with(if fate is :lost(_) { "  lost " } else { "  salvaged " })
  claim result.contains(tree.show_path(path))

  label = if fate is :salvaged(_) { "salvaged  " } else { "lost      " }
  var details = explanation(fate)
  if fate is :salvaged(salvage) and salvage.deletion is some(generation) {
    details.add("; deleted in generation {generation}")
  }

  "  {label}  {tree.show_path(path)}  ({details})\n"
}

fn folder_line(folder: UnreadableFolder) -> Text {
  path = if folder.path.is_empty() { "./" } else { tree.show_path(folder.path) }
  "  unreadable  {path}  (generation {folder.generation} may have other changes here)\n"
}

fn explanation(fate: Fate) -> Text {
  match fate {
    :salvaged(salvage) => if salvage.later_damage is some(later) {
      "from generation {salvage.generation}; a later version, in {later}, is damaged"
    } else {
      "from generation {salvage.generation}"
    }
    :lost(:damaged(generation)) => "damaged in generation {generation}"
    :lost(:deleted(generation)) => "only its deletion in generation {generation}: it comes back"
  }
}

// Lists what a rescue copies.
pub fn rescued(found: Inventory) -> Text { rescue_lines(found).join("") }

fn rescue_lines(found: Inventory) -> List<Text> {
  // Before the totals, each file and each unreadable folder has one line.
  claim result.size == 1 + found.files.size + found.unreadable_folders.size
  claim every path, finding in found.files { result.has(rescue_line(found, path, finding)) }
  claim every path, generation in found.unreadable_folders {
    result.has(folder_line(UnreadableFolder { path, generation }))
  }

  var files = found.files.map((path, finding) => (path[..], finding))
  files.sort_by(((path, _)) => path)
  var folders =
    found.unreadable_folders.map((path, generation) => UnreadableFolder { path, generation })
  folders.sort_by(folder => folder.path[..])
  totals =
    Outcome.all.map(outcome => "{files.count(((_, it)) => it.outcome() == outcome)} {outcome.name}")

  var lines = files.map(((path, finding)) => rescue_line(found, path, finding))
  lines.append(folders.map(folder => folder_line(folder)))
  lines.push("{totals.join(", ")}, {folders.size} unreadable.\n")
  lines
}

fn rescue_line(found: Inventory, path: Str, finding: Finding) -> Text {
  var details = explanation(finding.fate)
  if finding.partial is some(partial) {
    ranges = partial.missing.map(range => "{range.start}-{range.end - 1}")
    details = "from generation {partial.generation}; missing bytes {ranges.join(", ")}"
    if finding.fate is :salvaged(whole) {
      details.add("; whole from generation {whole.generation}")
    }
  }

  for file_copy in finding.copies() {
    if found.side_folder(path, file_copy) is some(folder) { details.add("; see {folder}/") }
  }

  "  {finding.outcome().name.pad_end(10)}  {tree.show_path(path)}  ({details})\n"
}
