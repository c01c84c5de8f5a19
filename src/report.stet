// Words the results for the operator.
import ./changes { UnreadableFolder }
import ./inventory { Finding, Inventory, Outcome }
import ./plan { Fate, Plan }
import ./ring { Generation, Ring, Root, Slot }
import ./survey { Survey }
import ./tree

pub fn roots(survey: Survey, ring: Ring, chosen: Root?) -> Text {
  var text = "Checked {ring.roots.size.with_noun("root", "roots")}"
  text.add(" by reading {survey.scan.blocks_read.with_noun("block", "blocks")}.\n")
  for root in ring.roots {
    verdict = if survey.damage_in(root.top) is some(damage) {
      "damaged: {damage}"
    } else if root == chosen {
      "sound, and chosen"
    } else {
      "sound"
    }

    text.add("  generation {root.generation}  {root.saved_at}  {verdict}\n")
  }

  for slot in ring.unreadable_slots { text.add("  {unreadable_slot(slot)}\n") }
  text
}

pub fn unreadable_slot(slot: Slot) -> Text {
  "slot {slot} of the ring is unreadable, and may have held a newer root"
}

pub fn no_spare_root(replaced: Generation) -> Text {
  "The ring has no root to spare, so a restore needs --force, and replaces generation {replaced}."
    + " If the disk fails that restore, the files salvaged from there may be lost."
    + " Copy the volume to another disk.\n"
}

// Returns a restore's last line. `placed` is none unless it was in place.
pub fn restored(plan: Plan, generation: Generation, folder: Str, placed: Size?) -> Text {
  start = "Restored generation {plan.chosen.generation} as generation {generation}"
  count = placed else return "{start}. The salvaged files and this list are in {folder}/.\n"
  "{start}, with {count.with_noun("file", "files")} put in place."
    + " The other versions and this list are in {folder}/.\n"
}

// Lists what a rewind salvages and loses.
pub fn losses(plan: Plan) -> Text {
  claim every path, fate in plan.fates { result.contains(file_line(path, fate)) }
  claim every folder in plan.unreadable_folders { result.contains(folder_line(folder)) }
  claim before list_lines<Fate>(files, _, folders, _) {
    files == plan.fates and folders == plan.unreadable_folders
  }

  salvaged = plan.fates.count((_, fate) => fate is :salvaged(_))
  totals = "{salvaged} salvaged, {plan.fates.size - salvaged} lost"
  lines = list_lines(plan.fates, file_line, plan.unreadable_folders, totals)
  "Rewinding to generation {plan.chosen.generation} affects these files:\n" + lines.join("")
}

// Lists what a rescue copies.
pub fn rescued(found: Inventory) -> Text {
  claim every path, finding in found.files { result.contains(rescue_line(found, path, finding)) }
  claim every folder in found.unreadable_folders { result.contains(folder_line(folder)) }
  claim before list_lines<Finding>(files, _, folders, _) {
    files == found.files and folders == found.unreadable_folders
  }

  totals = Outcome.all.map(outcome => {
    "{found.files.count((_, finding) => finding.outcome() == outcome)} {outcome.name}"
  })

  list_lines(
    found.files,
    (path, finding) => rescue_line(found, path, finding),
    found.unreadable_folders,
    totals.join(", "),
  ).join("")
}

fn list_lines<T: Copy>(
  files: Map<Text, T>,
  line_of: fn(Str, T) -> Text,
  folders: [UnreadableFolder],
  file_totals: Str,
) -> List<Text> {
  // Before the totals, each file and each unreadable folder has one line.
  claim result.size == files.size + folders.size + 1
  claim every path, file in files { result.has(line_of(path, file)) }
  claim every folder in folders { result.has(folder_line(folder)) }

  var by_path = files.map((path, file) => (path[..], file))
  by_path.sort_by(((path, _)) => path)

  var lines = by_path.map(((path, file)) => line_of(path, file))
  lines.append(folders.sorted_by(folder => folder.path[..]).map(folder => folder_line(folder)))
  lines.push("{file_totals}, {folders.size} unreadable.\n")
  lines
}

fn file_line(path: Str, fate: Fate) -> Text {
  claim result.starts_with(if fate is :lost(_) { "  lost " } else { "  salvaged " })
  claim result.contains(tree.show_path(path))

  label = if fate is :salvaged(_) { "salvaged  " } else { "lost      " }
  "  {label}  {tree.show_path(path)}  ({explanation(fate)})\n"
}

fn folder_line(folder: UnreadableFolder) -> Text {
  path = if folder.path.is_empty() { "./" } else { tree.show_path(folder.path) }
  "  unreadable  {path}  (generation {folder.generation} may have other changes here)\n"
}

fn explanation(fate: Fate) -> Text {
  match fate {
    :salvaged(salvage) => {
      var text = "from generation {salvage.generation}"
      if salvage.later_damage is some(it) { text.add("; a later version, in {it}, is damaged") }
      if salvage.deletion is some(it) { text.add("; deleted in generation {it}") }
      text
    }
    :lost(:damaged(generation)) => "damaged in generation {generation}"
    :lost(:deleted(generation)) => "only its deletion in generation {generation}: it comes back"
  }
}

fn rescue_line(found: Inventory, path: Str, finding: Finding) -> Text {
  var details = explanation(finding.fate)
  if finding.partial is some(partial) {
    ranges = partial.missing.map(range => "{range.start}-{range.end - 1}")
    details = "from generation {partial.generation}; missing bytes {ranges.join(", ")}"
    if finding.fate is :salvaged(whole) {
      details.add("; whole from generation {whole.generation}")
    }
  }

  for file_copy in finding.copies() {
    if found.side_folder(path, file_copy) is some(folder) { details.add("; see {folder}/") }
  }

  "  {finding.outcome().name.pad_end(10)}  {tree.show_path(path)}  ({details})\n"
}
