// Compares versions of one folder, from what the scan read. It passes over the pages that they
// share.
part proofs/folders

import ./layout { Branch, Entry }
import ./scan { Scan }
import ./survey { verifies }

// Whether a page can be reached from the top of a folder, and is intact.
spec fn has_page(scan: Scan, folder: Branch, page: Branch) -> Bool {
  decreases folder.block

  if folder.size == 0 { return false }
  match scan.nodes.get(folder) {
    some(:intact(:index(children))) => any child in children {
      child.block < folder.block and has_page(scan, child, page)
    }
    some(:intact(:page(_))) => page == folder
    else => false
  }
}

// Whether all of a folder's names can be read.
pub spec fn is_readable(scan: Scan, folder: Branch) -> Bool {
  decreases folder.block

  if folder.size == 0 { return true }
  match scan.nodes.get(folder) {
    some(:intact(:index(children))) => every child in children {
      child.block < folder.block and is_readable(scan, child)
    }
    some(:intact(:page(_))) => true
    else => false
  }
}

spec fn page_entries(scan: Scan, page: Branch) -> [Entry] {
  if scan.nodes.get(page) is some(:intact(:page(entries))) { entries } else { [] }
}

spec fn entry_on(scan: Scan, page: Branch, name: [u8]) -> Branch? {
  page_entries(scan, page).first_where(entry => entry.name.bytes == name)?.branch
}

// What a name leads to, if it's on one of the folder's readable pages.
pub spec fn entry_in(scan: Scan, folder: Branch, name: [u8]) -> Branch? {
  opaque

  claim if result is not none { name.size > 0 and not name.has('/') }
  claim if result is some(branch) {
    any page: Branch {
      has_page(scan, folder, page) and entry_on(scan, page, name) == branch
    }
  }

  claim if result is none {
    every page: Branch {
      not has_page(scan, folder, page) or entry_on(scan, page, name) is none
    }
  }

  found = scan.nodes.entry_list().first_where(it => {
    has_page(scan, folder, it.key) and entry_on(scan, it.key, name) is not none
  })

  if found is some(it) { entry_on(scan, it.key, name) } else { none }
}

spec fn names_differ(scan: Scan, folder: Branch) -> Bool {
  opaque

  every a: Branch {
    every b: Branch {
      if has_page(scan, folder, a) and has_page(scan, folder, b) {
        every i, first in page_entries(scan, a) {
          every j, second in page_entries(scan, b) {
            first.name != second.name or (a == b and i == j)
          }
        }
      }
    }
  }
}

// No folder has the same name twice. A draft never writes one that does, so it takes forgery.
pub spec fn has_unique_names(scan: Scan) -> Bool {
  every folder: Branch { names_differ(scan, folder) }
}

// The readable pages of a folder.
type Pages { found: Set<Branch> = Set(), is_complete: Bool = true }

fn Pages.add(edit self, scan: Scan, branch: Branch) {
  claim every page: Branch {
    @found.has(page) == ((old @found).has(page) or has_page(scan, branch, page))
  }

  claim @is_complete == (old @is_complete and is_readable(scan, branch))

  if branch.is_empty() { return }
  match scan.nodes.get(branch) else panic("the branch was scanned") {
    :intact(:index(children)) => for at, child in children {
      invariant every page: Branch {
        @found.has(page)
          == ((old @found).has(page) or any it in children[..at] { has_page(scan, it, page) })
      }

      invariant @is_complete
        == (old @is_complete and every it in children[..at] { is_readable(scan, it) })

      if child.block >= branch.block { panic("the decoder refuses such a pointer") }
      @add(scan, child)
    }
    :intact(:page(_)) => @found.add(branch)
    :flawed(_) => @is_complete = false
  }
}

// One version of a folder.
pub type Folder { branch: Branch, pages: Pages }

spec fn Folder.is_from(self, scan: Scan) -> Bool {
  @pages.is_complete == is_readable(scan, @branch)
    and every page: Branch { @pages.found.has(page) == has_page(scan, @branch, page) }
}

pub fn Folder.new(scan: Scan, branch: Branch) -> Folder {
  claim result.branch == branch and result.is_from(scan)

  var pages = Pages {}
  pages.add(scan, branch)
  Folder { branch, pages }
}

pub fn Folder.is_complete(self) -> Bool { @pages.is_complete }

// Returns the names on its readable pages.
pub fn Folder.names(self, scan: Scan) -> List<Str> { entries_on(scan, @pages.found).keys() }

fn entries_on(scan: Scan, pages: Set<Branch>) -> Map<Str, Branch> {
  claim every page in pages {
    every entry in page_entries(scan, page) { result.has(entry.name) }
  }

  claim every name, branch in result {
    any page in pages {
      any entry in page_entries(scan, page) { entry.name == name and entry.branch == branch }
    }
  }

  var found = Map<Str, Branch>()
  for page in pages {
    some(:intact(:page(entries))) = scan.nodes.get(page) else panic("the page was readable")
    for entry in entries { found[entry.name] = entry.branch }
  }

  found
}

data Difference { name: Str, before: Branch?, after: Branch? }

spec fn differs(scan: Scan, base: Branch, newer: Branch, name: [u8]) -> Bool {
  entry_in(scan, newer, name) != entry_in(scan, base, name)
}

// The list has each name that differs, with what it leads to in both versions, and no other.
spec fn are_differences(scan: Scan, base: Branch, newer: Branch, found: [Difference]) -> Bool {
  (every it in found {
    differs(scan, base, newer, it.name.bytes)
      and it.before == entry_in(scan, base, it.name.bytes)
      and it.after == entry_in(scan, newer, it.name.bytes)
  })
    and every name: List<u8> {
      if differs(scan, base, newer, name) {
        any it in found { it.name.bytes == name }
      }
    }
}

fn differences(scan: Scan, base: Folder, newer: Folder) -> List<Difference> {
  proved require base.is_from(scan), newer.is_from(scan)
  claim if has_unique_names(scan) { are_differences(scan, base.branch, newer.branch, result) }

  before = base.unshared_entries(scan, newer)
  after = newer.unshared_entries(scan, base)
  proof if has_unique_names(scan) {
    unshared_entries_are_right(scan, base.branch, newer.branch, before, after)
    unshared_entries_are_right(scan, newer.branch, base.branch, after, before)
    changed_entries_are_unshared(scan, base.branch, newer.branch, before)
    changed_entries_are_unshared(scan, newer.branch, base.branch, after)
  }

  compare(before, after)
}

fn Folder.unshared_entries(self, scan: Scan, other: Folder) -> Map<Str, Branch> {
  proved require @is_from(scan), other.is_from(scan)
  claim are_unshared(scan, @branch, other.branch, result)

  entries_on(scan, @pages.found.difference(other.pages.found))
}

fn compare(before: Map<Str, Branch>, after: Map<Str, Branch>) -> List<Difference> {
  claim every it in result {
    it.before == before.get(it.name) and it.after == after.get(it.name) and it.before != it.after
  }

  claim every name, branch in after {
    before.get(name) == branch or any it in result { it.name == name }
  }

  claim every name, _ in before {
    after.has(name) or any it in result { it.name == name }
  }

  var found = List<Difference>()
  for name, branch in after {
    if before.get(name) != branch {
      found.push(Difference { name, before: before.get(name), after: branch })
    }
  }

  for name, branch in before {
    if not after.has(name) { found.push(Difference { name, before: branch, after: none }) }
  }

  found
}

// What a name leads to in a folder, and on the readable pages of each of its newer versions.
pub data Row { before: Branch?, after: List<Branch?> }

// It has a row for each name that differs, and says which versions have all their pages readable.
pub data Table { rows: Map<Str, Row> = Map(), is_complete: List<Bool> = [] }

pub spec fn Row.is_of(self, scan: Scan, base: Branch, newer: [Branch], name: [u8]) -> Bool {
  @before == entry_in(scan, base, name)
    and @after.size == newer.size
    and every at, version in newer { @after[at] == entry_in(scan, version, name) }
}

pub spec fn Table.is_of(self, scan: Scan, base: Branch, newer: [Branch]) -> Bool {
  @is_complete.size == newer.size
    and (every at, version in newer { @is_complete[at] == is_readable(scan, version) })
    and (every name, row in @rows { row.is_of(scan, base, newer, name.bytes) })
    and every version in newer {
      every name: List<u8> {
        not differs(scan, base, version, name) or any key, _ in @rows { key.bytes == name }
      }
    }
}

pub fn tabulate(scan: Scan, base: Branch, newer: [Branch]) -> Table {
  claim if has_unique_names(scan) { result.is_of(scan, base, newer) }

  original = Folder(scan, base)
  var grid = Table {}, current = copy original, found = List<Difference>()
  for at, version in newer {
    invariant current.is_from(scan)
    invariant every _, row in grid.rows { row.after.size == grid.is_complete.size }
    invariant if has_unique_names(scan) {
      are_differences(scan, base, current.branch, found) and grid.is_of(scan, base, newer[..at])
    }

    // Trees that follow each other often share a version.
    if version != current.branch {
      current = Folder(scan, version)
      found = differences(scan, original, current)
    }

    grid.add_column(found, current.is_complete())
  }

  grid
}

fn Table.add_column(edit self, found: [Difference], is_complete: Bool) {
  from found

  proved require every _, row in @rows { row.after.size == @is_complete.size }
  claim every _, row in @rows { row.after.size == @is_complete.size }
  claim @is_complete == old @is_complete + [is_complete]
  claim (old self).is_widened(found, @rows)

  column = @is_complete.size
  @is_complete.push(is_complete)
  for _, edit row in @rows { row.after.push(row.before) }
  for at, it in found {
    invariant (old self).is_widened(found[..at], @rows)

    edit row = @rows.get_or_insert_by(it.name, () => Row {
      before: it.before,
      after: List.filled(column + 1, it.before),
    })

    row.after[column] = it.after
  }
}
