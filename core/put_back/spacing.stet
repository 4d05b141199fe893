// Works out the white space that comes with each comment.

part proofs/spacing

import ./code { Code }
import ./margins { Margins }
import ./pieces { Piece, ends_its_line, starts_with_break }
import ./spots { Slot, Spot }

// A comment at its spot. `index` is its place in the source's order.
pub data Insert { index: Size, text: Str, spot: Spot, margins: Margins, is_continuation: Bool }

// Gives each comment its white space. The inserts have to be in the order of their spots.
pub fn pad(code: Code, take inserts: List<Insert>, step: Str) -> List<Piece> {
  proved require are_arranged(inserts, code.text)
  claim every at, insert in old inserts {
    insert.spot.slot == :at_point or ends_its_line(code.text, result, at)
  }

  claim result.size == (old inserts).size and every at, piece in result {
    piece.index == (old inserts)[at].index
      and piece.text == (old inserts)[at].text
      and if step.is_blank() { piece.before.is_blank() and piece.after.is_blank() }
  }

  give_continuations_lines(edit inserts, code.text)
  var pieces = List<Piece>()
  pieces.reserve(inserts.size)
  for at, insert in inserts {
    pieces.push(Piece {
      index: insert.index,
      offset: insert.spot.offset,
      before: space_before(code, inserts, at, pieces, step),
      text: insert.text,
      after: space_after(code, inserts, at),
    })
  }

  proof lines_end(code.text, inserts, pieces, 0)
  pieces
}

// A continuation comes with the spot of its first comment. At a line's end, it goes on to the next
// line, unless another comment follows there. That one would be printed between the two, or else be
// taken off its code's line.
fn give_continuations_lines(edit inserts: List<Insert>, code: Str) {
  proved require are_arranged(inserts, code)
  claim are_arranged(inserts, code) and only_line_ends_moved(old inserts, inserts)

  for at in reverse 0..inserts.size {
    spot = inserts[at].spot
    if inserts[at].is_continuation
        and spot.slot == :line_end
        and inserts.get(at + 1)?.spot.rank() != spot.rank() {
      inserts[at].spot = spot.on_next_line(code)
    }
  }
}

// If no code comes between the comment and the one before it, this is all the space between them.
// `done` has the pieces of the comments before it.
fn space_before(code: Code, inserts: [Insert], at: Size, done: [Piece], step: Str) -> Text {
  claim if step.is_blank() { result.is_blank() }
  claim is_space_before(result, inserts, at)

  var space = ""
  if needs_new_line(code, inserts, at) { space.add(code.line_break()) }
  if has_blank_before(code, inserts, at) { space.add(code.line_break()) }
  match inserts[at].spot.slot {
    :above | :below => space.add(indentation(code, inserts[at], done, step))
    :line_end => space.add("  ")
    :at_point => if needs_space_before(code, inserts, at) { space.add(" ") }
  }

  space
}

// Returns the comment before this one, if no code comes between them.
fn adjoining(inserts: [Insert], at: Size) -> read Insert? {
  previous = try inserts.get(at - 1)
  if previous.spot.offset == inserts[at].spot.offset { previous } else { none }
}

// A comment that has a line of its own shares it with no other, and with no code.
fn needs_new_line(code: Code, inserts: [Insert], at: Size) -> Bool {
  spot = inserts[at].spot
  if adjoining(inserts, at) is some(other) {
    return spot.slot.is_own_line() or other.spot.slot.is_own_line()
  }

  spot.slot.is_own_line() and code.char_before(spot.offset) is some(last) and last != '\n'
}

// This is for a comment at its point.
fn needs_space_before(code: Code, inserts: [Insert], at: Size) -> Bool {
  if adjoining(inserts, at) is some(other) { return not other.spot.slot.is_own_line() }
  last = code.char_before(inserts[at].spot.offset) else return false
  not (last.is_space() or last is '(' | '[' | '{')
}

// This is for a comment on its own line. A continuation is lined up with the comment before it.
fn indentation(code: Code, insert: Insert, done: [Piece], step: Str) -> Text {
  claim if step.is_blank() { result.is_blank() }

  if insert.is_continuation { return blanked(before_last(code.text, done)) }
  var space = if insert.spot.indented_like is some(line) { code.indentation(line) } else { "" }
  if insert.spot.is_deeper { space.add(step) }
  space
}

// Returns what's before the last piece's comment on its printed line.
fn before_last(code: Str, pieces: [Piece]) -> Text {
  var parts = List<Str>()
  for at, piece in reverse pieces {
    // These run back from the start of this piece's comment to the start of the one before.
    between = code[pieces.get(at - 1)?.offset else 0..piece.offset]
    (after, text) = if pieces.get(at - 1) is some(previous) {
      (previous.after[..], previous.text[..])
    } else {
      ("", "")
    }

    for part in [piece.before[..], between, after, text] {
      (whole, last_line) = part.cut_last('\n')
      parts.push(last_line else whole)
      if last_line is not none { return parts.reversed().join("") }
    }
  }

  parts.reversed().join("")
}

// Returns a space for each character, but keeps the tabs.
fn blanked(text: Str) -> Text {
  claim result.is_blank()

  var space = ""
  for char in text.chars {
    space.push(if char == '\t' { '\t' } else { ' ' })
  }

  space
}

fn space_after(code: Code, inserts: [Insert], at: Size) -> Text {
  proved require at < inserts.size and inserts[at].spot.fits(code.text)
  claim result.is_blank() and is_space_after(result, code.text, inserts, at)

  spot = inserts[at].spot
  if inserts.get(at + 1)?.spot.offset == spot.offset { return "" }

  next = code.char_after(spot.offset) else {
    return if code.text.ends_with("\n") { code.line_break() } else { "" }
  }

  match spot.slot {
    :above | :below =>
      code.line_break().repeat(if has_blank_after(code, inserts, at) { 2 } else { 1 })
    :line_end => ""
    :at_point => if next.is_space() or next is ')' | ']' | '}' | ',' | ';' { "" } else { " " }
  }
}

fn Insert.keeps_blank_above(self) -> Bool { @spot.slot.is_own_line() and @margins.above }

fn Insert.keeps_blank_below(self) -> Bool { @spot.slot.is_own_line() and @margins.below }

// A blank line isn't added at the text's start, or beside another. A line of the code that's blank
// no longer is if it gets a comment.
fn has_blank_before(code: Code, inserts: [Insert], at: Size) -> Bool {
  insert = inserts[at]
  if adjoining(inserts, at) is some(other) {
    return other.keeps_blank_below() or insert.keeps_blank_above()
  }

  if not insert.keeps_blank_above() { return false }
  start = code.blank_line_before(insert.spot.offset) else return true
  inserts.get(at - 1) is some(other) and other.spot.rank() > (start, Int(Slot.above))
}

// The same, for a comment that code follows.
fn has_blank_after(code: Code, inserts: [Insert], at: Size) -> Bool {
  insert = inserts[at]
  if not insert.keeps_blank_below() { return false }
  end = code.blank_line_after(insert.spot.offset) else return true
  inserts.get(at + 1) is some(other) and other.spot.rank() < (end, Int(Slot.below))
}
