fn root_of(generation: Generation) -> Root {
  top = Branch { kind: :folder, size: block_size, block: 40, checksum: 99 }
  Root { generation, saved_at: Moment.from_ms(generation * 1000), top }
}

fn ring_with(generations: [Generation]) -> List<u8> {
  var bytes = List.filled(ring_size, u8(0))
  for generation in generations {
    record = root_of(generation).encode()
    at = slot_of(generation) * block_size
    bytes[at..at + record.size].copy_from(record)
  }

  bytes
}

test "roots come newest first, wherever the ring has wrapped" {
  expect decode(ring_with([])) == Ring { roots: [], unreadable_slots: [] }
  expect decode(ring_with([1, 15, 16, 17, 3])) == Ring {
    roots: [root_of(17), root_of(16), root_of(15), root_of(3)],
    unreadable_slots: [2, 4, 5, 6, 7, 8, 9, 10, 11, 12, 13, 14],
  }
}

test "a change to any byte of a root makes just that slot unreadable" {
  for at in 0..root_of(2).encode().size {
    var bytes = ring_with([1, 2])
    bytes[2 * block_size + at] ^= 0x10
    expect decode(bytes) == Ring { roots: [root_of(1)], unreadable_slots: [2] }
  }
}

test "a root in the wrong slot is unreadable" {
  var bytes = ring_with([1])
  bytes.copy_items(block_size, 5 * block_size, block_size)
  expect decode(bytes) == Ring { roots: [root_of(1)], unreadable_slots: [5] }
}

test "the next root never replaces the one that it builds on" {
  expect next_generation(20, 20) == 21
  expect next_generation(20, 6) == 21
  expect next_generation(20, 5) == 22
  expect next_generation(Int.max_value(), 5) is none
}

test "it spares the roots that are needed, unless they fill the ring" {
  expect next_generation(20, 5, [6, 7, 9]) == 24
  expect next_generation(20, 10, [11, 20]) == 21
  expect next_generation(20, 5, List.filled_by(14, i => 6 + i)) == 36
  expect next_generation(20, 5, List.filled_by(15, i => 6 + i)) == 22
}
