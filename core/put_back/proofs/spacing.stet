// Why no code comes after a comment that may run to the end of its line.

part of spacing

// The inserts are in order, and one that spans lines isn't the second at a line's end.
pub spec fn are_arranged(inserts: [Insert], code: [u8]) -> Bool {
  every at, insert in inserts {
    insert.spot.fits(code)
      and if inserts.get(at - 1) is some(previous) {
        previous.spot.rank() <= insert.spot.rank()
          and if previous.spot.slot == :line_end and previous.spot.rank() == insert.spot.rank() {
            not insert.text.has('\n')
          }
      }
  }
}

spec fn only_line_ends_moved(before: [Insert], after: [Insert]) -> Bool {
  after.size == before.size and every at, insert in after {
    insert.index == before[at].index
      and insert.text == before[at].text
      and (insert.spot.slot == :at_point) == (before[at].spot.slot == :at_point)
  }
}

spec fn is_space_before(space: [u8], inserts: [Insert], at: Int) -> Bool {
  spot = inserts.get(at)?.spot else return false
  previous = inserts.get(at - 1)?.spot else return true
  if previous.offset != spot.offset { return true }
  if previous.slot.is_own_line() or spot.slot.is_own_line() { return starts_with_break(space, 0) }
  spot.slot == :at_point or space == "  "
}

spec fn is_space_after(space: [u8], code: [u8], inserts: [Insert], at: Int) -> Bool {
  spot = inserts.get(at)?.spot else return false
  if inserts.get(at + 1)?.spot.offset == spot.offset { return space.is_empty() }
  spot.slot == :at_point
    or starts_with_break(space, 0)
    or (space.is_empty() and (spot.offset == code.size or spot.slot == :line_end))
}

proof fn lines_end(code: [u8], inserts: [Insert], pieces: [Piece], from: Int) {
  require are_arranged(inserts, code), pieces.size == inserts.size, 0 <= from <= pieces.size
  require every at, piece in pieces {
    piece.offset == inserts[at].spot.offset
      and piece.text == inserts[at].text
      and is_space_before(piece.before, inserts, at)
      and is_space_after(piece.after, code, inserts, at)
  }

  claim every at in from..pieces.size {
    inserts[at].spot.slot == :at_point or ends_its_line(code, pieces, at)
  }

  decreases pieces.size - from

  if from == pieces.size { return }
  lines_end(code, inserts, pieces, from + 1)
}
