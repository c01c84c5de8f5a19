// Random changes and damage, for the tests that keep a volume, named v, on a fake disk.
import io
import random
import ./helpers { commit, flip_bit, lose_block }
import ./layout { block_size, ring_slots }
import ./ring
import ./tree
import ./volume { Damage }

// Some of these are folders of others. The long ones take several pages of one folder.
fn any_path(edit rng: random.Rng) -> Text {
  if rng.below(3) == 0 { return wide_path(rng.below(40)) }
  ["a", "b", "c", "a/x", "a/y", "b/x", "a/x/z", "d/e/f", "d/e/g"][rng.below(9)]
}

fn wide_path(n: Int) -> Text { "wide/{n}{"w".repeat(240)}" }

pub fn change_a_few_files(edit rng: random.Rng, step: Int) {
  changes = List.filled_by(1 + rng.below(2), _ => {
    contents = "{step},".repeat([0, 1, 1, 1, 3000][rng.below(5)])
    (any_path(edit rng), if rng.below(4) == 0 { none } else { some(contents) })
  })

  // The file system refuses some changes, and then commits nothing.
  commit(changes.map(((path, contents)) => (path[..], contents.map(text => text[..])))) catch e {
    if e is io.Error(error) { fail error }
  }
}

// Replaces a file with one above or below it, or just changes one, among a few paths.
pub fn swap_files_and_folders(edit rng: random.Rng, step: Int) {
  path = List.filled_by(1 + rng.below(3), _ => ["p", "pp"][rng.below(2)]).join("/")
  disk = volume.open_to_read("v")
  files = tree.contents(disk, disk.newest_root().top).files
  var changes = List<(Str, Str?)>()
  for (other, _) in files {
    if other.starts_with("{path}/") or path.starts_with("{other}/") { changes.push((other, none)) }
  }

  contents = "{step}"
  changes.push((path, contents))
  commit(changes) catch Damage(_) {}
}

// Fills, empties, cuts back or removes one of a few files, so that versions keep coming back.
pub fn change_an_outbox(edit rng: random.Rng, step: Int) {
  path = ["a", "z", "d/e"][rng.below(3)]
  block = "7".repeat(block_size)
  contents = ["", "", block, "{block}{step}", "{step}"][rng.below(5)]
  commit([(path, if rng.below(5) == 0 { none } else { some(contents[..]) })]) catch e {
    if e is io.Error(error) { fail error }
  }
}

// Gives the top folder two pages, so that `a` can be read though a recovery folder's name can't.
pub fn widen_top_folder() {
  commit(List.filled_by(20, n => "n{n}{"w".repeat(240)}").map(path => (path[..], some(""))))
}

pub fn add_wide_folder() {
  commit(List.filled_by(30, n => wide_path(n)).map(path => (path[..], some(""))))
}

// Most damage is recent, but some is anywhere, even in the ring.
pub fn any_block(edit rng: random.Rng) -> Int {
  end = io.open("v").size().ceil_div(block_size)
  if rng.below(6) == 0 { rng.below(end) } else { end - 1 - rng.below(min(end, 30)) }
}

// Zeroes a block, flips one of its bits, or puts the bytes of a nearby block in its place.
pub fn damage_block(edit rng: random.Rng, block: Int) {
  match rng.below(4) {
    0 => lose_block(block)
    1 => flip_bit(block, rng.below(8 * block_size))
    2 => flip_bit(block, rng.below(8 * 56))  // A root, or a short file, ends before the rest.
    else => {
      file = io.open_to_write("v")
      if file.read_exact(max(block + rng.below(7) - 3, 0) * block_size, block_size) is some(other) {
        file.write_at(block * block_size, other)
      }
    }
  }
}

// `old_ring` has the ring's bytes from some commits ago.
pub fn damage_volume(edit rng: random.Rng, old_ring: [u8]) {
  file = io.open_to_write("v")
  slot = rng.below(ring_slots)
  match rng.below(10) {
    0 => file.resize(max(file.size() - rng.below(8 * block_size), ring.ring_size))
    1 => file.write_at(slot * block_size, old_ring[slot * block_size..][..block_size])
    2 => damage_block(edit rng, slot)
    else => damage_block(edit rng, any_block(edit rng))
  }
}
