// Works out which of a file's bytes verify, from what the scan read.
import ./layout { Branch, block_size }
import ./scan { Scan }
import ./survey { Survey, verifies }

// The smallest part of a file that can verify or not: one block of its bytes, or all that's below a
// damaged index. `start` is its place in the file.
pub data Piece { start: Int, branch: Branch }

pub fn Piece.end(self) -> Int { @start + @branch.size }

// `end` is just past the last byte.
pub data ByteRange { start: Int, end: Int }

// Whether a piece is in a branch whose first byte is at `start`. This is the plain walk.
pub spec fn has_piece(scan: Scan, branch: Branch, start: Int, piece: Piece) -> Bool {
  decreases branch.block
  claim if result and verifies(scan, branch) { verifies(scan, piece.branch) }

  if branch.size > 4096 and scan.nodes.get(branch) is some(:intact(:index(children))) {
    any i, child in children {
      child.block < branch.block
        and has_piece(scan, child, start + children[..i].sum(it => it.size), piece)
    }
  } else {
    branch.size > 0 and piece.branch == branch and piece.start == start
  }
}

spec fn Piece.covers(self, at: Int) -> Bool { @start <= at < @start + @branch.size }

// Whether the byte at this place in a file is in a block that verifies.
pub spec fn verifies_at(scan: Scan, file: Branch, at: Int) -> Bool {
  any piece: Piece {
    has_piece(scan, file, 0, piece) and piece.covers(at) and verifies(scan, piece.branch)
  }
}

// The pieces are in order, and have each byte before `end` just once.
spec fn fill(pieces: [Piece], end: Int) -> Bool {
  (every it in pieces {
    it.branch.size > 0 and 0 <= it.start and it.start + it.branch.size <= end
  })
    and (every j, later in pieces {
      every earlier in pieces[..j] { earlier.start + earlier.branch.size <= later.start }
    })
    and every at in 0..end {
      any it in pieces { it.covers(at) }
    }
}

// Returns a file's pieces, in order.
pub fn of(scan: Scan, file: Branch) -> List<Piece> {
  claim every piece: Piece { result.has(piece) == has_piece(scan, file, 0, piece) }
  claim fill(result, file.size)

  var found = List<Piece>()
  add_pieces(edit found, scan, Piece { start: 0, branch: file })
  found
}

fn add_pieces(edit found: List<Piece>, scan: Scan, part: Piece) {
  proved require part.start >= 0, fill(found, part.start)
  claim fill(found, part.start + part.branch.size)
  claim every piece: Piece {
    found.has(piece) == ((old found).has(piece) or has_piece(scan, part.branch, part.start, piece))
  }

  if part.branch.is_empty() { return }
  if part.branch.size <= block_size { return found.push(part) }

  match scan.nodes.get(part.branch) else panic("the index was scanned") {
    :flawed(_) => found.push(part)
    :intact(:page(_)) => panic("a branch of many blocks has an index")
    :intact(:index(children)) => {
      var start = part.start
      for at, child in children {
        invariant start == part.start + children[..at].sum(it => it.size) and start >= 0
        invariant every piece: Piece {
          found.has(piece)
            == ((old found).has(piece) or any i in 0..at {
              children[i].block < part.branch.block
                and has_piece(
                  scan,
                  children[i],
                  part.start + children[..i].sum(it => it.size),
                  piece,
                )
            })
        }

        if child.block >= part.branch.block { panic("the decoder refuses such a pointer") }
        add_pieces(edit found, scan, Piece { start, branch: child })
        start += child.size
      }

      if start != part.end() { panic("the decoder shares out all of an index's bytes") }
    }
  }
}

pub spec fn is_in(ranges: [ByteRange], at: Int) -> Bool {
  any range in ranges { range.start <= at < range.end }
}

// The ranges are in order, and no two touch.
spec fn are_apart(ranges: [ByteRange]) -> Bool {
  (every range in ranges { range.start < range.end }) and every j, later in ranges {
    every earlier in ranges[..j] { earlier.end < later.start }
  }
}

// Returns the bytes that don't verify.
pub fn missing(survey: Survey, file: Branch) -> List<ByteRange> {
  claim every at: Int {
    is_in(result, at) == (0 <= at < file.size and not verifies_at(survey.scan, file, at))
  }

  claim are_apart(result)

  all = of(survey.scan, file)
  var ranges = List<ByteRange>()
  for i, piece in all {
    invariant are_apart(ranges)
    invariant every range in ranges {
      every it in all[i..] { range.end <= it.start }
    }

    invariant every at: Int {
      is_in(ranges, at)
        == any it in all[..i] { it.covers(at) and not verifies(survey.scan, it.branch) }
    }

    if survey.damage_in(piece.branch) is none { continue }
    if edit ranges.last() is some(previous) and previous.end == piece.start {
      previous.end = piece.end()
    } else {
      ranges.push(ByteRange { start: piece.start, end: piece.end() })
    }
  }

  ranges
}
