// Works out which of a file's bytes verify, from what the scan read.
import ./layout { Branch, block_size }
import ./scan { Scan }
import ./survey { Survey }

// The smallest part of a file that can verify or not: one block of its bytes, or all that's below a
// damaged index. `start` is its place in the file.
pub data Piece { start: Int, branch: Branch }

pub fn Piece.end(self) -> Int { @start + @branch.size }

// `end` is just past the last byte.
pub data ByteRange { start: Int, end: Int }

// Returns a file's pieces, in order.
pub fn of(scan: Scan, file: Branch) -> List<Piece> {
  var found = List<Piece>()
  add_pieces(edit found, scan, Piece { start: 0, branch: file })
  found
}

fn add_pieces(edit found: List<Piece>, scan: Scan, part: Piece) {
  if part.branch.is_empty() { return }
  if part.branch.size <= block_size { return found.push(part) }

  match scan.nodes.get(part.branch) else panic("the index was scanned") {
    :flawed(_) => found.push(part)
    :intact(:page(_)) => panic("a branch of many blocks has an index")
    :intact(:index(children)) => {
      var start = part.start
      for child in children {
        add_pieces(edit found, scan, Piece { start, branch: child })
        start += child.size
      }
    }
  }
}

// Returns the bytes that don't verify, in order. No two ranges touch.
pub fn missing(survey: Survey, file: Branch) -> List<ByteRange> {
  var ranges = List<ByteRange>()
  for piece in of(survey.scan, file) {
    if survey.damage_in(piece.branch) is none { continue }
    if edit ranges.last() is some(previous) and previous.end == piece.start {
      previous.end = piece.end()
    } else {
      ranges.push(ByteRange { start: piece.start, end: piece.end() })
    }
  }

  ranges
}
