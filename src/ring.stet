// The ring of recent roots. Each slot is a block, and generation g always goes in slot g % 16, so
// no two roots in a ring have the same generation. A root fits in one sector:
//
//   "REWIND01" (8), generation (8), time in ms (8), the top folder's size (8) and pointer (16),
//   xxHash64 of those 48 bytes (8)
must not panic

import ./layout { Branch, block_size, ring_slots }

const magic = "REWIND01"
const checked_size = 48

pub const ring_size = ring_slots * block_size

pub type Generation = Int where it >= 1
pub type Slot = Int where 0 <= it < ring_slots

pub data Root { generation: Generation, saved_at: Moment, top: Branch } where top.kind == :folder

pub data Ring {
  roots: List<Root>,             // The newest is first.
  unreadable_slots: List<Slot>,  // These have been used, but have no root.
}

pub fn slot_of(generation: Generation) -> Slot { generation % ring_slots }

pub fn Root.encode(self) -> List<u8> {
  var out = copy magic.bytes
  out.put_le64(u64(@generation))
  out.put_le64(u64.wrap(@saved_at.ms()))
  layout.put_branch(edit out, @top)
  out.put_le64(layout.checksum(out))
  out
}

fn decode_root(block: [u8]) -> Root? {
  checked = try block.slice(0, checked_size)
  if not checked.starts_with(magic) { return none }
  if block.le64(checked_size) != layout.checksum(checked) { return none }

  Root {
    generation: try Generation.of(try Int.of(try checked.le64(8))),
    saved_at: try Moment.checked_from_ms(Int.wrap(try checked.le64(16))),
    top: try layout.decode_branch(checked, 24, :folder, Int.max_value()),
  }
}

pub fn decode(bytes: [u8]) -> Ring {
  require bytes.size == ring_size

  // No readable root is overlooked, and the newest is first.
  claim every slot in 0..16 {
    if decode_root(bytes[slot * 4096..(slot + 1) * 4096]) is some(root)
        and root.generation % 16 == slot {
      result.roots.has(root)
    }
  }

  claim every root in result.roots { root.generation <= result.roots[0].generation }

  // No slot that a generation has passed through goes unmentioned: it has a root or is pointed out.
  claim every root in result.roots {
    every earlier in 1..=root.generation {
      result.unreadable_slots.has(earlier % 16)
        or any it in result.roots { it.generation % 16 == earlier % 16 }
    }
  }

  var roots = List<Root>()
  for slot in 0..ring_slots {
    block = bytes[slot * block_size..(slot + 1) * block_size]
    if decode_root(block) is some(root) and slot_of(root.generation) == slot { roots.push(root) }
  }

  roots.sort_by(root => -root.generation)
  Ring { unreadable_slots: unreadable_slots(bytes, roots), roots }
}

// A slot should have a root if it isn't blank, or if the generations have reached it.
fn unreadable_slots(bytes: [u8], roots: [Root]) -> List<Slot> {
  require bytes.size == ring_size
  claim every slot in 0..16 {
    if roots.size > 0 and (roots[0].generation >= 16 or 1 <= slot <= roots[0].generation) {
      result.has(slot) or any it in roots { it.generation % 16 == slot }
    }
  }

  newest = roots.first()?.generation else 0
  var slots = List<Slot>()
  for slot in 0..ring_slots {
    was_used = newest >= ring_slots
      or 1 <= slot <= newest
      or bytes[slot * block_size..(slot + 1) * block_size].any(byte => byte != 0)
    if was_used and not roots.any(root => slot_of(root.generation) == slot) { slots.push(slot) }
  }

  slots
}

spec fn is_spare(slot: Int, needed: [Generation]) -> Bool {
  every it in needed { it % 16 != slot }
}

// Returns the generation for a root that builds on `base`, or none if the numbers have run out. It
// skips a number if that would take base's slot, where a torn write could destroy the only sound
// root. It skips the slots of the `needed` roots too, unless that leaves none, and then it takes
// the oldest's.
pub fn next_generation(
  newest: Generation,
  base: Generation,
  needed: [Generation] = [],
) -> Generation? {
  claim if result is some(next) { next > newest and next % ring_slots != base % ring_slots }
  claim if newest <= Int.max_value() - 2 { result is not none }
  claim if newest <= Int.max_value() - 16
      and any slot in 0..16 { slot != base % 16 and is_spare(slot, needed) } {
    result is some(next) and is_spare(next % 16, needed)
  }

  // If it has to replace a needed root, it's the oldest.
  claim if newest <= Int.max_value() - 16
      and (every it in needed { it % 16 != base % 16 })
      and result is some(next)
      and not is_spare(next % 16, needed) {
    any oldest in needed {
      oldest % 16 == next % 16 and every it in needed { oldest <= it }
    }
  }

  for step in 1..=ring_slots {
    candidate = newest.checked_add(step) else break
    slot = slot_of(candidate)
    if slot != slot_of(base) and needed.all(it => slot_of(it) != slot) { return candidate }
  }

  if needed.min() is some(oldest) and slot_of(oldest) != slot_of(base) {
    for step in 1..=ring_slots {
      candidate = newest.checked_add(step) else break
      if slot_of(candidate) == slot_of(oldest) { return candidate }
    }
  }

  // The numbers have nearly run out.
  next = try newest.checked_add(1)
  if slot_of(next) == slot_of(base) { next.checked_add(1) } else { next }
}
