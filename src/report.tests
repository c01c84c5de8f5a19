import system

test "no two paths are shown alike, and none is unsafe on a terminal" {
  pieces: List<Text> = ["", "a", "é", "\u{85}", "\u{202d}", "\u{202e}", "\u{2028}", "\u{fffd}"]
    + ["[", "]", "[85]", "[c285]", "[efbfbd]", "\\", "/"]
    + [system.decode_file_name([0x85]), system.decode_file_name([0xc2])]
  paths = Set.of(pieces.flat_map(a => pieces.flat_map(b => pieces.map(c => "x{a}{b}{c}"))))

  is_folder = each(false, true)
  lines = paths.map(path => if is_folder {
    folder_line(UnreadableFolder { path: "{path}/", generation: 2 })
  } else {
    file_line(path, :lost(:damaged(2)))
  })

  expect Set.of(lines).size == paths.size
  expect lines.all(line => line.trim_suffix("\n").chars.all(c => not c.is_unsafe_to_print()))
}
