// A slow, plain reading of a volume's image, and of what a rewind or a rescue should do with it.
// It's written from the format's description and NOTES.md, reads every tree in full, and calls none
// of the program's code.
import xxh

type Pointer = (Int, Int, u64)  // A size, an address and a checksum.

// `bytes` is none if the file doesn't verify.
pub data ModelFile { pointer: Pointer, bytes: List<u8>? }

pub data ModelTree {
  generation: Int,
  saved_at: Moment,
  files: Map<Text, ModelFile> = Map(),
  unreadable_folders: Map<Text, Pointer> = Map(),
  first_damage: Text? = none,
  paths: Set<Text> = Set(),  // Of both files and folders.

  // What it leads to, whether or not that verifies: the address of each block of a file's bytes,
  // and the pointer to each other block, with whether it's a folder's.
  data_blocks: Set<Int> = Set(),
  nodes: Set<(Pointer, Bool)> = Set(),
}

pub data ModelVolume {
  trees: List<ModelTree> = [],  // Those of the readable roots, with the newest first.
  garbled_slots: List<Int> = [],
}

pub data ModelRewind { base: ModelTree, newer: List<ModelTree> }

pub fn read(image: [u8]) -> ModelVolume {
  var volume = ModelVolume {}, rootless_slots = List<Int>()
  for slot in 0..16 {
    root = block_at(image, slot)
    if root.load_le64(48) == xxh.xxh64(root[..48]) and root.load_le64(8) % 16 == slot {
      var tree = ModelTree {
        generation: Int(root.load_le64(8)),
        saved_at: Moment.from_ms(Int(root.load_le64(16))),
      }

      top = sized_pointer(root[24..])
      tree.read_folder(image, "", top, top)
      volume.trees.push(tree)
    } else {
      rootless_slots.push(slot)
    }
  }

  volume.trees.sort_by(tree => -tree.generation)
  used_slots = List.filled_by(volume.trees.first()?.generation else 0, i => (i + 1) % 16)
  volume.garbled_slots = rootless_slots.filter(slot => {
    used_slots.has(slot) or block_at(image, slot) != List.filled(4096, u8(0))
  })

  volume
}

// The image may have been cut short.
fn block_at(image: [u8], address: Int) -> List<u8> {
  var block = copy image[min(address * 4096, image.size)..].first_items(4096)
  block.grow_to(4096, 0)
  block
}

fn sized_pointer(bytes: [u8]) -> Pointer {
  (Int(bytes.load_le64(0)), Int(bytes.load_le64(8)), bytes.load_le64(16))
}

fn children(index: [u8], size: Int) -> List<Pointer> {
  var span = 4096
  while span * 256 < size { span *= 256 }
  List.filled_by(size.ceil_div(span), i => {
    (min(span, size - i * span), Int(index.load_le64(i * 16)), index.load_le64(i * 16 + 8))
  })
}

// Returns none if the block doesn't verify.
fn ModelTree.read_block(edit self, image: [u8], pointer: Pointer) -> List<u8>? {
  (_, address, checksum) = pointer
  is_missing = address * 4096 >= image.size
  block = block_at(image, address)
  if not is_missing and xxh.xxh64(block) == checksum { return block }

  flaw = if is_missing { "is past the end of the volume" } else { "doesn't match its checksum" }
  @first_damage = @first_damage else "block {address} {flaw}"
  none
}

fn ModelTree.read_file(edit self, image: [u8], pointer: Pointer) -> List<u8>? {
  size = pointer.0
  if size == 0 { return [] }
  if size <= 4096 { @data_blocks.add(pointer.1) } else { @nodes.add((pointer, false)) }
  block = try @read_block(image, pointer)
  if size <= 4096 { return copy block[..size] }

  parts = children(block, size).map(child => @read_file(image, child))
  var bytes = List<u8>()
  for part in parts { bytes.extend(try part) }
  bytes
}

// `part` is the whole folder, or one of its indexes or pages.
fn ModelTree.read_folder(edit self, image: [u8], folder: Str, whole: Pointer, part: Pointer) {
  if part.0 == 0 { return }
  @nodes.add((part, true))
  block = @read_block(image, part) else {
    @unreadable_folders[folder] = whole
    return
  }

  if part.0 > 4096 {
    for child in children(block, part.0) { @read_folder(image, folder, whole, child) }
    return
  }

  var at = 0
  while at < 4096 and block[at] != 0 {
    name_end = at + 2 + Int(block[at + 1])
    path = "{folder}{block[at + 2..name_end].utf8_lossy()}"

    // The proofs about changes are only for folders that have no name twice.
    expect not @paths.has(path)
    @paths.add(path)

    child = sized_pointer(block[name_end..])
    if block[at] == 2 {
      @read_folder(image, "{path}/", child, child)
    } else {
      bytes = @read_file(image, child)
      @files[path] = ModelFile { pointer: child, bytes }
    }

    at = name_end + 24
  }
}

// Whether the first name on the path that the tree doesn't show would be in an unreadable folder.
fn ModelTree.may_hide(self, path: Str) -> Bool {
  var folder = ""
  for name in path.split('/') {
    below = "{folder}{name}/"
    if @files.has("{folder}{name}") { return false }
    is_shown = @files.any((other, _) => other.starts_with(below))
      or @unreadable_folders.any((other, _) => other.starts_with(below))
    if not is_shown { return @unreadable_folders.has(folder) }
    folder = below
  }

  false
}

// Returns none if no tree is sound.
pub fn ModelVolume.rewind(self) -> ModelRewind? {
  position = try @trees.find_where(tree => tree.first_damage is none)
  ModelRewind { base: @trees[position], newer: copy @trees[..position] }
}

// Returns the address of each branch that has to be checked. One repeats only if the volume was
// cut short and then grew again, so that two different pointers lead there.
pub fn ModelVolume.blocks(self) -> List<Int> {
  data_blocks = Set.of(@trees.flat_map(tree => tree.data_blocks.keys()))
  nodes = Set.of(@trees.flat_map(tree => tree.nodes.keys()))
  (data_blocks.keys() + nodes.map(((pointer, _)) => pointer.1)).sorted()
}

// Returns the first part of the report, which has the verdict on each root.
pub fn ModelVolume.verdicts(self) -> Text {
  var text = "Checked {@trees.size.with_noun("root", "roots")}"
    + " by reading {@blocks().size.with_noun("block", "blocks")}.\n"
  var sound = "sound, and chosen"
  for tree in @trees {
    text.add("  generation {tree.generation}  {tree.saved_at}  ")
    if tree.first_damage is some(damage) {
      text.add("damaged: {damage}\n")
    } else {
      text.add("{sound}\n")
      sound = "sound"
    }
  }

  for slot in @garbled_slots {
    text.add("  slot {slot} of the ring is unreadable, and may have held a newer root\n")
  }

  text
}

// The newest generations with an intact and a damaged version at one path, and the oldest after
// those that's known to lack the file.
data History { intact: (Int, ModelFile)? = none, damaged: Int? = none, deleted: Int? = none }

// Whether a restore made this generation. If its own top folder can't say, a later one may.
fn is_restored(trees: [ModelTree], generation: Int) -> Bool {
  name = "recovered-{generation}"
  if trees.first_where(tree => tree.generation == generation) is some(own) {
    if own.paths.has(name) { return true }
    if not own.unreadable_folders.has("") { return false }
  }

  trees.any(tree => tree.generation > generation and tree.paths.has(name))
}

// Whether a whole top folder can be read, in this generation or a later one before any restore.
fn is_cleared(trees: [ModelTree], generation: Int) -> Bool {
  for later in generation..=trees[0].generation {
    if is_restored(trees, later) { return false }
    if trees.any(tree => tree.generation == later and not tree.unreadable_folders.has("")) {
      return true
    }
  }

  false
}

// Who made a path the way that it is.
type Author = nobody | user | restore | unknown

// Goes through the trees after `base`, from the oldest. Returns those that have a new version at
// this path, or a deletion of it.
fn changes_at(base: ModelTree?, newer: [ModelTree], path: Str) -> List<(Int, ModelFile?)> {
  original: ModelFile? = if base is some(tree) { tree.files.get(path) } else { none }
  var changes = List<(Int, ModelFile?)>(), author: Author = :nobody
  var previous = copy original, previous_generation = base?.generation else 0
  var older_files = List<ModelFile?>(), last_intact: ModelFile? = none, has_gap = false
  for tree in reverse newer {
    file: ModelFile? = tree.files.get(path)
    if file is none and tree.may_hide(path) { continue }

    if file != previous { author = :user }
    for generation in previous_generation + 1..tree.generation {
      has_gap = true
      if author != :restore and is_restored(newer, generation) { author = :unknown }
    }

    if is_restored(newer, tree.generation) {
      // The user may have gone back to this version in a tree that can't be seen.
      may_be_newest = has_gap
        and last_intact is not none
        and file != last_intact
        and file is some(it)
        and it.pointer.0 % 4096 == 0
      author = if older_files.has(file) and not may_be_newest { :restore } else { :unknown }
    }

    is_users = author == :user and is_cleared(newer, tree.generation)
    is_change = match file {
      none => is_users
      some(it) if it == original => is_users and it.pointer.0 % 4096 == 0
      some(_) => author != :restore
    }

    if is_change { changes.push((tree.generation, file)) }
    if file is some(it) and it.bytes is not none {
      last_intact = it
      has_gap = false
    }

    older_files.push(file)
    previous = file
    previous_generation = tree.generation
  }

  changes
}

fn ModelRewind.histories(self) -> Map<Text, History> {
  var histories = Map<Text, History>()
  for path in Set.of(@newer.flat_map(tree => tree.files.keys()) + @base.files.keys()) {
    var history = History {}
    for (generation, found) in changes_at(@base, @newer, path) {
      file = found else {
        if history != History {} { history.deleted = history.deleted else generation }
        continue
      }

      history.deleted = none
      if file.bytes is none {
        history.damaged = generation
      } else {
        history.intact = (generation, file)
      }
    }

    if @base.files.has(path) and history == History {} {
      history.deleted =
        @newer.last_where(tree => not tree.files.has(path) and not tree.may_hide(path))?.generation
    }

    if history != History {} { histories[path] = history }
  }

  histories
}

fn History.line(self, path: Str) -> Text {
  remark = if @deleted is some(generation) { "; deleted in generation {generation}" } else { "" }
  match (@intact, @damaged, @deleted) {
    (some((from, _)), some(later), _) if later > from => "salvaged    {path}  (from generation {from}; a later version, in {later}, is damaged{remark})"
    (some((from, _)), _, _) => "salvaged    {path}  (from generation {from}{remark})"
    (none, some(damaged), _) => "lost        {path}  (damaged in generation {damaged})"
    (none, none, deleted) =>
      "lost        {path}  (only its deletion in generation {deleted else 0}: it comes back)"
  }
}

// Returns the second part of the report, which is also saved in the recovery folder.
pub fn ModelRewind.losses(self) -> Text {
  var text = "Rewinding to generation {@base.generation} affects these files:\n"
  histories = @histories()
  for path in histories.keys().sorted() { text.add("  {histories[path].line(path)}\n") }

  // Each version of a folder gets one line, with the newest generation to have it.
  var unreadable = Map<(Text, Pointer), Int>()
  for tree in reverse @newer {
    for path, pointer in tree.unreadable_folders { unreadable[(path, pointer)] = tree.generation }
  }

  for (path, age) in unreadable.map(((path, _), generation) => (copy path, -generation)).sorted() {
    shown = if path == "" { "./" } else { path }
    text.add("  unreadable  {shown}  (generation {-age} may have other changes here)\n")
  }

  salvaged = histories.count((_, history) => history.intact is not none)
  text + "{salvaged} salvaged, {histories.size - salvaged} lost, {unreadable.size} unreadable.\n"
}

// Returns the paths at which an in-place restore puts salvaged files. The chosen root's other files
// stay, and then each generation, from the newest, gets the paths that are still free.
pub fn ModelRewind.placed_paths(self) -> List<Text> {
  sources = Map.of_pairs(@histories().filter_map((path, it) => (path, (try it.intact).0)))
  staying = @base.files.keys().filter(path => not sources.has(path))
  var placed = List<Text>()
  for tree in @newer {
    for path, generation in sources {
      is_free = (staying + placed).all(other => {
        not other.starts_with("{path}/") and not path.starts_with("{other}/")
      })

      if generation == tree.generation and is_free { placed.push(path) }
    }
  }

  placed
}

// Returns the files that a restore should leave, apart from its report.
pub fn ModelRewind.restored_files(
  self,
  folder: Str,
  in_place: Bool = false,
) -> Map<Text, ModelFile> {
  placed: List<Text> = if in_place { @placed_paths() } else { [] }
  var files = copy @base.files
  for path, history in @histories() {
    (generation, file) = history.intact else continue
    if in_place and files.swap_remove(path) is some(replaced) {
      files["{folder}/generation-{@base.generation}/{path}"] = replaced
    }

    files[if placed.has(path) { path } else { "{folder}/generation-{generation}/{path}" }] = file
  }

  files
}

// Returns the files that are salvaged, and the chosen root's others.
fn ModelRewind.kept_files(self) -> Map<Text, Pointer> {
  var files = Map.of_pairs(@base.files.map((path, file) => (copy path, file.pointer)))
  for path, history in @histories() {
    if history.intact is some((_, file)) { files[path] = file.pointer }
  }

  files
}

// Whether a file is salvaged from this tree, or another version of one would be without it.
fn ModelRewind.needs(self, generation: Int) -> Bool {
  others = ModelRewind { base: @base, newer: @newer.filter(tree => tree.generation != generation) }
  @histories().any((_, history) => history.intact is some((from, _)) and from == generation)
    or others.kept_files() != @kept_files()
}

// The new root never replaces the chosen one. It replaces one that's needed only if it has to, and
// then the oldest.
pub fn ModelRewind.new_generation(self) -> Int {
  allowed = List
    .filled_by(16, i => @newer[0].generation + 1 + i)
    .filter(next => next % 16 != @base.generation % 16)
  allowed.first_where(
    next => not @newer.any(tree => tree.generation % 16 == next % 16 and @needs(tree.generation))
  ) else allowed.filter(next => next % 16 == @newer[14].generation % 16)[0]
}

// Whether each root but the chosen one is needed.
pub fn ModelRewind.needs_force(self) -> Bool {
  @newer.size == 15 and @newer.all(tree => @needs(tree.generation))
}

// Returns what follows the list of losses.
pub fn ModelRewind.warning(self) -> Text {
  if not @needs_force() { return "" }
  oldest = @newer[14].generation
  "The ring has no root to spare, so a restore needs --force, and replaces generation {oldest}."
    + " If the disk fails that restore, the files salvaged from there may be lost."
    + " Copy the volume to another disk.\n"
}

// What a rescue should do: its list, and each file that it saves besides report.txt.
pub data ModelRescue { list: Text = "", files: Map<Text, List<u8>> = Map() }

// Each of the version's bytes is none if it doesn't verify.
data ModelVersion { generation: Int, bytes: List<u8?> }

data ModelCopies { whole: ModelVersion?, partial: ModelVersion?, newest_damage: Int? }

fn verified_bytes(image: [u8], pointer: Pointer) -> List<u8?> {
  (size, address, checksum) = pointer
  if size == 0 { return [] }
  block = block_at(image, address)
  if address * 4096 >= image.size or xxh.xxh64(block) != checksum { return List.filled(size, none) }
  if size <= 4096 { return block[..size].map(byte => some(byte)) }
  children(block, size).flat_map(child => verified_bytes(image, child))
}

fn ModelVersion.verified_count(self) -> Int { @bytes.count(byte => byte is not none) }

fn ModelVersion.missing_ranges(self) -> Text {
  var ranges = List<Text>(), first = 0
  for at, byte in @bytes {
    if byte is not none {
      first = at + 1
    } else if at + 1 == @bytes.size or @bytes[at + 1] is not none {
      ranges.push("{first}-{at}")
    }
  }

  ranges.join(", ")
}

// Returns the trees that a rescue uses, with the newest first. Only the last can be sound.
fn ModelVolume.rescued_trees(self) -> [ModelTree] {
  if @trees.find_where(tree => tree.first_damage is none) is some(at) {
    @trees[..at + 1]
  } else {
    @trees
  }
}

fn ModelVolume.copies(self, image: [u8], path: Str) -> ModelCopies {
  var generations = Map<Pointer, Int>()
  chosen = @rewind()
  if chosen is some(it) and it.base.files.get(path) is some(file) {
    generations[file.pointer] = it.base.generation
  }

  for (generation, found) in changes_at(chosen?.base, chosen?.newer else @trees, path) {
    if found is some(file) { generations[file.pointer] = generation }
  }

  var versions = generations.map((pointer, generation) => {
    ModelVersion { generation, bytes: verified_bytes(image, pointer) }
  })

  versions.sort_by(version => -version.generation)
  var copies = ModelCopies { whole: none, partial: none, newest_damage: none }
  for version in versions {
    if version.verified_count() == version.bytes.size {
      copies.whole = version
      break
    }

    copies.newest_damage = copies.newest_damage else version.generation
    if version.verified_count() > (copies.partial?.verified_count() else 0) {
      copies.partial = version
    }
  }

  copies
}

// Returns what's added to the file's line.
fn ModelRescue.save(
  edit self,
  kind: Str,
  path: Str,
  version: ModelVersion,
  is_needed: Bool,
) -> Text {
  folder = if is_needed { "{kind}-{version.generation}" } else { "{kind}" }
  @files["{folder}/{path}"] = version.bytes.map(byte => byte else 0)
  if is_needed { "; see {folder}/" } else { "" }
}

fn ModelCopies.line(self, path: Str) -> Text {
  match (@whole?.generation, @partial, @newest_damage) {
    (whole, some(partial), _) => "partial     {path}  (from generation {partial.generation};"
      + " missing bytes {partial.missing_ranges()}"
      + if whole is some(from) { "; whole from generation {from}" } else { "" }
    (some(from), none, some(later)) =>
      "whole       {path}  (from generation {from}; a later version, in {later}, is damaged"
    (some(from), none, none) => "whole       {path}  (from generation {from}"
    (none, none, damaged) => "lost        {path}  (damaged in generation {damaged else 0}"
  }
}

pub fn ModelVolume.rescue(self, image: [u8]) -> ModelRescue {
  paths = Set.of(@rescued_trees().flat_map(tree => tree.files.keys())).keys().sorted()
  all = Map.of(paths, path => (path, @copies(image, path)))

  var rescue = ModelRescue {}
  for path, copies in all {
    var line = copies.line(path)
    if copies.whole is some(version) {
      is_needed = all.any((other, it) => other.starts_with("{path}/") and it.whole is not none)
      line.add(rescue.save("whole", path, version, is_needed))
    }

    if copies.partial is some(version) {
      is_needed = all.any((other, it) => other.starts_with("{path}/") and it.partial is not none)
      line.add(rescue.save("partial", path, version, is_needed))
    }

    rescue.list.add("  {line})\n")
  }

  var unreadable = Map<Text, Int>()
  for tree in reverse @rescued_trees() {
    for path, _ in tree.unreadable_folders { unreadable[path] = tree.generation }
  }

  for path in unreadable.keys().sorted() {
    shown = if path == "" { "./" } else { path }
    rescue.list.add(
      "  unreadable  {shown}  (generation {unreadable[path]} may have other changes here)\n"
    )
  }

  partial = all.count((_, it) => it.partial is not none)
  lost = all.count((_, it) => it.partial is none and it.whole is none)
  rescue.list.add(
    "{all.size - partial - lost} whole, {partial} partial, {lost} lost, {unreadable.size} unreadable.\n"
  )
  rescue
}
