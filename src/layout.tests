fn file_at(block: Address, size: Length = block_size) -> Branch {
  Branch { kind: :file, size, block, checksum: 7 }
}

const a_page = Branch { kind: :folder, size: block_size, block: 1000, checksum: 0 }

test "a page, worked by hand" {
  page = encode_pages([Entry { name: "ph", branch: file_at(17, 5) }])
  expect page.size == block_size
  expect page[..4] == [1, 2, 'p', 'h']
  expect (page.le64(4), page.le64(12), page.le64(20)) == (5, 17, 7)
  expect page[28..].all(byte => byte == 0)
}

test "entries read back from their pages" (name_sizes: List<u8>) {
  // Each size is repeated so that most folders take several pages.
  entries = List.filled_by(name_sizes.size * 9, i => {
    Entry { name: i.zero_pad(5).pad_end(name_sizes[i / 9], 'n'), branch: file_at(20 + i % 900) }
  })

  var found = List<Entry>()
  for page in encode_pages(entries).chunks(block_size) {
    found.append(decode_page(a_page, page) else panic("the page is well formed"))
  }

  expect found == entries
}

test "entries may fill a page exactly" {
  entries = List.filled_by(128, i => Entry { name: i.zero_pad(6), branch: file_at(20) })
  expect encode_pages(entries).size == block_size
  expect decode_page(a_page, encode_pages(entries)) == entries
}

test "an index's children cover its size" {
  block = encode_index(List.filled(fanout, file_at(20)))
  full = fanout * block_size
  expect decode_index(file_at(99, block_size + 1), block) == [file_at(20), file_at(20, 1)]
  expect decode_index(file_at(99, full), block) == List.filled(fanout, file_at(20))
  expect decode_index(file_at(99, full + 1), block) == [file_at(20, full), file_at(20, 1)]
  expect decode_index(file_at(99, 1 << 60), block) == List.filled(fanout, file_at(20, 1 << 52))
}

test "a pointer into the ring, to its own block or above it is refused" {
  child = file_at(each(0, ring_slots - 1, 1000, 1001))
  expect decode_node(a_page, encode_pages([Entry { name: "a", branch: child }])) is none
  expect decode_node(file_at(1000, 2 * block_size), encode_index([file_at(20), child])) is none
}

test "names that repeat or are out of order are refused" {
  names: List<Name> = ["b", each("a", "b")]
  page = encode_pages(names.map(name => Entry { name, branch: file_at(20) }))
  expect decode_node(a_page, page) is none
}

test "a blank page, an unknown kind or an impossible name is refused" {
  var page = encode_pages([Entry { name: "a", branch: file_at(20) }])
  (at, byte) = each((0, 0), (0, 3), (1, 0), (2, 0x2f), (2, 0x2e), (2, 0x0a), (2, 0xff))
  page[at] = u8(byte)
  expect decode_node(a_page, page) is none
}
