// Finds files in one root's tree, by their paths.
import codec
import system
import ./layout { Branch, Name }
import ./leaves
import ./volume { Damage, Volume }

// The names that lead from the top folder to a file.
pub type FilePath = List<Name> where it.size > 0

pub table PathProblem | description: Str {
  invalid             | "a path is names of 1 to 255 bytes joined by /, with no ., .. or control characters"
  missing             | "no such file"
  exists              | "that file exists already"
  is_folder           | "that's a folder"
  below_file          | "a part of that path is a file"
}

pub fn parse_path(text: Str) -> FilePath {
  var names = List<Name>()
  for part in text.split('/') { names.push(Name.of(part) else fail PathProblem.invalid) }
  FilePath.of(names) else fail PathProblem.invalid
}

// Makes a path safe for a terminal. An unsafe character becomes U+FFFD and its bytes in hex, and so
// does U+FFFD itself, so that no two paths look alike.
pub fn show_path(path: Str) -> Text {
  var shown = ""
  for c in path.chars {
    if c.is_unsafe_to_print() or c == '\u{fffd}' {
      shown.add("\u{fffd}[{codec.hex(system.raw_name_bytes("{c}"))}]")
    } else {
      shown.push_char(c)
    }
  }

  shown
}

// A file is found even in a damaged folder, if the page that names it is intact.
pub fn find(volume: Volume, top: Branch, path: FilePath) -> Branch {
  var found = top
  for name in path {
    if found.kind == :file { fail PathProblem.below_file }
    listing = leaves.read_folder(volume, found)
    entry = listing.entries.first_where(entry => entry.name == name) else {
      if listing.damage is some(damage) { fail damage }
      fail PathProblem.missing
    }

    found = entry.branch
  }

  if found.kind == :folder { fail PathProblem.is_folder }
  found
}

// Both lists are sorted by path. A folder's path ends with a slash, and the top folder's is empty.
pub data Contents { files: List<(Text, Branch)>, damaged_folders: List<(Text, Damage)> }

pub fn contents(volume: Volume, top: Branch) -> Contents {
  var files = List<(Text, Branch)>(), damaged_folders = List<(Text, Damage)>()
  var to_visit: List<(Text, Branch)> = [("", top)]
  while to_visit.pop() is some((path, folder)) {
    listing = leaves.read_folder(volume, folder)
    if listing.damage is some(damage) { damaged_folders.push((path, damage)) }
    for entry in listing.entries {
      match entry.branch.kind {
        :file => files.push(("{path}{entry.name}", entry.branch))
        :folder => to_visit.push(("{path}{entry.name}/", entry.branch))
      }
    }
  }

  files.sort_by(((path, _)) => path[..])
  damaged_folders.sort_by(((path, _)) => path[..])
  Contents { files, damaged_folders }
}
