part of folders

// Whether `entries` are those on the pages that `folder` doesn't share with `other`.
spec fn are_unshared(scan: Scan, folder: Branch, other: Branch, entries: Map<Str, Branch>) -> Bool {
  opaque

  (every page: Branch {
    if has_page(scan, folder, page) and not has_page(scan, other, page) {
      every entry in page_entries(scan, page) { entries.has(entry.name) }
    }
  })
    and every name, branch in entries {
      any page: Branch {
        has_page(scan, folder, page)
          and not has_page(scan, other, page)
          and any entry in page_entries(scan, page) {
            entry.name == name and entry.branch == branch
          }
      }
    }
}

// Comparing only the unshared pages gives the right answer for each name on them.
proof fn unshared_entries_are_right(
  scan: Scan,
  a: Branch,
  b: Branch,
  in_a: Map<Str, Branch>,
  in_b: Map<Str, Branch>,
) {
  require names_differ(scan, a), names_differ(scan, b)
  require are_unshared(scan, a, b, in_a), are_unshared(scan, b, a, in_b)
  claim every name, branch in in_a {
    entry_in(scan, a, name.bytes) == branch and entry_in(scan, b, name.bytes) == in_b.get(name)
  }

  prove every page: Branch {
    if has_page(scan, a, page) {
      every entry in page_entries(scan, page) {
        entry_in(scan, a, entry.name.bytes) == entry.branch
      }
    }
  }

  prove every page: Branch {
    if has_page(scan, b, page) {
      every entry in page_entries(scan, page) {
        entry_in(scan, b, entry.name.bytes) == entry.branch
      }
    }
  }
}

// No name whose entry differs can be on a shared page.
proof fn changed_entries_are_unshared(scan: Scan, a: Branch, b: Branch, in_a: Map<Str, Branch>) {
  require names_differ(scan, b), are_unshared(scan, a, b, in_a)
  claim every name: List<u8> {
    if entry_in(scan, a, name) is some(branch) and entry_in(scan, b, name) != branch {
      any key, _ in in_a { key.bytes == name }
    }
  }
}

pub proof fn sound_folder_is_readable(scan: Scan, folder: Branch) {
  require folder.kind == :folder, verifies(scan, folder)
  decreases folder.block
  claim is_readable(scan, folder)
  claim every page: Branch {
    if has_page(scan, folder, page) {
      every entry in page_entries(scan, page) { verifies(scan, entry.branch) }
    }
  }

  if folder.size > 0 and scan.nodes.get(folder) is some(:intact(:index(children))) {
    prove every child in children {
      is_readable(scan, child) and every page: Branch {
        if has_page(scan, child, page) {
          every entry in page_entries(scan, page) { verifies(scan, entry.branch) }
        }
      }
    } by {
      sound_folder_is_readable(scan, child)
    }
  }
}

// The rows are the table's and those of the names that were found, each with one more column.
spec fn Table.is_widened(self, found: [Difference], rows: Map<Str, Row>) -> Bool {
  column = @is_complete.size
  (every name, _ in @rows { rows.has(name) })
    and (every it in found { rows.has(it.name) })
    and every name, row in rows {
      row.after.size == column + 1
        and (if @rows.get(name) is some(had) {
          row.before == had.before
            and every at in 0..column { row.after.get(at) == had.after.get(at) }
        } else {
          (any it in found { it.name == name and it.before == row.before })
            and every at in 0..column { row.after[at] == row.before }
        })
        and ((any it in found { it.name == name and it.after == row.after[column] })
          or (row.after[column] == row.before and every it in found { it.name != name }))
    }
}
