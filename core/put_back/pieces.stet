// What `put_back` adds to the code, and how that's woven in.

// A comment that's written at an offset in the code, with what goes on each side of it. `index` is
// its place in the source's order.
pub data Piece { index: Size, offset: Size, before: Text, text: Text, after: Text }

// Returns the pieces for a text that has more bytes at its start.
pub fn moved_on(take pieces: List<Piece>, bytes: Size) -> List<Piece> {
  claim are_moved_on(old pieces, result, bytes)

  for edit piece in pieces { piece.offset += bytes }
  pieces
}

pub spec fn are_moved_on(before: [Piece], after: [Piece], bytes: Int) -> Bool {
  after.size == before.size and every at, piece in after {
    piece.offset == before[at].offset + bytes
      and before[at] == Piece { ..piece, offset: before[at].offset }
  }
}

// The pieces have to be in the order of their offsets.
pub fn weave(code: Str, pieces: [Piece]) -> Text {
  claim is_woven(result, code, pieces)
  claim result.starts_with(code.bytes[..pieces.first()?.offset else code.size])

  var output = "", done = 0
  for at, piece in pieces {
    // So far, the output is the code and the pieces up to the end of the last one.
    invariant done == (if at == 0 { 0 } else { pieces[at - 1].offset })
    invariant are_in_code(pieces[..at], code) and output == woven(code, pieces[..at])
    invariant at == 0 or output.starts_with(code.bytes[..pieces[0].offset])

    output.add(code[done..piece.offset])
    output.add(piece.before)
    output.add(piece.text)
    output.add(piece.after)
    done = piece.offset
  }

  output.add(code[done..])
  output
}

// The text is all of the code, in order, with just these pieces added.
pub spec fn is_woven(text: [u8], code: [u8], pieces: [Piece]) -> Bool {
  are_in_code(pieces, code) and text == woven(code, pieces) + code[pieces.last()?.offset else 0..]
}

spec fn are_in_code(pieces: [Piece], code: [u8]) -> Bool {
  every at, piece in pieces {
    piece.offset <= code.size and (at == 0 or pieces[at - 1].offset <= piece.offset)
  }
}

// The code and the pieces, as far as the end of the last piece.
spec fn woven(code: [u8], pieces: [Piece]) -> [u8] {
  last = pieces.last() else return []
  rest = pieces[..pieces.size - 1]
  between = code.slice(rest.last()?.offset else 0, last.offset) else []
  woven(code, rest) + between + last.before.bytes + last.text.bytes + last.after.bytes
}

// After this piece, its line holds no code, and no start of a comment that goes on to another line.
pub spec fn ends_its_line(code: [u8], pieces: [Piece], at: Int) -> Bool {
  decreases pieces.size - at

  piece = pieces.get(at) else return false
  if starts_with_break(piece.after, 0) { return true }
  if not piece.after.is_empty() { return false }
  if pieces.get(at + 1) is some(next) and next.offset == piece.offset {
    return starts_with_break(next.before, 0)
      or (next.before == "  " and not next.text.has('\n') and ends_its_line(code, pieces, at + 1))
  }

  piece.offset == code.size or starts_with_break(code, piece.offset)
}

// What's at the text's start makes no difference to how a later line ends.
pub proof fn lines_still_end(code: [u8], bytes: Int, before: [Piece], after: [Piece], from: Int) {
  require 0 <= bytes <= code.size, are_moved_on(before, after, bytes), 0 <= from <= after.size
  claim every at in from..after.size {
    if ends_its_line(code[bytes..], before, at) { ends_its_line(code, after, at) }
  }

  decreases after.size - from

  if from < after.size { lines_still_end(code, bytes, before, after, from + 1) }
}

pub spec fn starts_with_break(text: [u8], at: Int) -> Bool {
  text.get(at) == '\n' or (text.get(at) == '\r' and text.get(at + 1) == '\n')
}
