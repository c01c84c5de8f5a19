import system
import ./layout { Branch }

test "no two paths are shown alike, and none is unsafe on a terminal" {
  pieces: List<Text> = ["", "a", "é", "\u{85}", "\u{202d}", "\u{202e}", "\u{2028}", "\u{fffd}"]
    + ["[", "]", "[85]", "[c285]", "[efbfbd]", "\\", "/"]
    + [system.decode_file_name([0x85]), system.decode_file_name([0xc2])]
  paths = Set.of(pieces.flat_map(a => pieces.flat_map(b => pieces.map(c => "x{a}{b}{c}"))))

  is_folder = each(false, true)
  lines = paths.map(path => if is_folder {
    folder_line(UnreadableFolder { path: "{path}/", generation: 2 })
  } else {
    file_line(path, :lost(:damaged(2)))
  })

  expect Set.of(lines).size == paths.size
  expect lines.all(line => line.trim_suffix("\n").chars.all(c => not c.is_unsafe_to_print()))
}

test "the last line of an in-place restore counts its files" {
  (count, words) = each((0, "0 files"), (1, "1 file"), (1200, "1,200 files"))
  chosen = Root { generation: 1048, saved_at: Moment.epoch(), top: Branch.empty(:folder) }
  expect restored(
    Plan { chosen, fates: Map(), unreadable_folders: [], witnesses: [] },
    1052,
    "folder",
    count,
  )
    == "Restored generation 1048 as generation 1052, with {words} put in place."
      + " The other versions and this list are in folder/.\n"
}
