// Works out the white space that comes with each comment.

part proofs/spacing

import ./code { Code }
import ./margins { Margins }
import ./pieces { Piece, ends_its_line, starts_with_break }
import ./spots { Slot, Spot }

pub data Insert { index: Size, text: Str, spot: Spot, margins: Margins, is_continuation: Bool }

// Gives each comment its white space. The inserts have to be in the order of their spots.
pub fn pad(code: Code, take inserts: List<Insert>, step: Str) -> List<Piece> {
  proved require are_arranged(inserts, code.text)
  claim every at, insert in old inserts {
    insert.spot.slot == :at_point or ends_its_line(code.text, result, at)
  }

  claim result.size == (old inserts).size and every at, piece in result {
    piece.index == (old inserts)[at].index
      and piece.text == (old inserts)[at].text
      and if step.is_blank() { piece.before.is_blank() and piece.after.is_blank() }
  }

  give_continuations_lines(edit inserts, code.text)
  var pieces = List.filled_by(inserts.size, at => Piece {
    index: inserts[at].index,
    offset: inserts[at].spot.offset,
    before: space_before(code, inserts, at, step),
    text: inserts[at].text,
    after: space_after(code, inserts, at),
  })

  for at, insert in inserts {
    if insert.is_lined_up() {
      pieces[at].before += blanked(before_last(code.text, pieces[..at]))
    }
  }

  proof lines_end(code.text, inserts, pieces, 0)
  pieces
}

// A continuation comes with the spot of its first comment. At a line's end, it goes on to the next
// line, unless another comment follows there. That one would be printed between the two, or else be
// taken off its code's line.
fn give_continuations_lines(edit inserts: List<Insert>, code: Str) {
  proved require are_arranged(inserts, code)
  claim are_arranged(inserts, code) and only_line_ends_moved(old inserts, inserts)

  for at in reverse 0..inserts.size {
    spot = inserts[at].spot
    if inserts[at].is_continuation
        and spot.slot == :line_end
        and inserts.get(at + 1)?.spot.rank() != spot.rank() {
      inserts[at].spot = spot.on_next_line(code)
    }
  }
}

fn Insert.is_lined_up(self) -> Bool { @is_continuation and @spot.slot.is_own_line() }

// Returns what's before the last piece's comment on its printed line.
fn before_last(code: Str, pieces: [Piece]) -> Text {
  var parts = List<Str>()
  for at, piece in reverse pieces {
    between = code[pieces.get(at - 1)?.offset else 0..piece.offset]
    backward = [piece.after[..], piece.text[..], piece.before[..], between]
    for part in backward[if at == pieces.size - 1 { 2 } else { 0 }..] {
      (whole, last_line) = part.cut_last('\n')
      parts.push(last_line else whole)
      if last_line is not none { return parts.reversed().join("") }
    }
  }

  parts.reversed().join("")
}

// Returns a space for each character, but keeps the tabs.
fn blanked(text: Str) -> Text {
  claim result.is_blank()

  var space = ""
  for char in text.chars {
    space.push(if char == '\t' { '\t' } else { ' ' })
  }

  space
}

// If no code comes between the comment and the one before it, this is all the space between them.
fn space_before(code: Code, inserts: [Insert], at: Size, step: Str) -> Text {
  claim if step.is_blank() { result.is_blank() }
  claim is_space_before(result, inserts, at)

  spot = inserts[at].spot
  previous = inserts.get(at - 1)
  is_after_comment = previous?.spot.offset == spot.offset
  is_after_own_line = is_after_comment and previous?.spot.slot is some(:above | :below)
  last = code.char_before(spot.offset) else '\n'

  var space = ""
  if is_after_own_line or (spot.slot.is_own_line() and (is_after_comment or last != '\n')) {
    space.add(code.line_break())
  }

  if has_blank_before(code, inserts, at) { space.add(code.line_break()) }
  if inserts[at].is_lined_up() { return space }  // `pad` adds the indentation.
  if spot.indented_like is some(line) { space.add(code.indentation(line)) }
  space.add(match spot.slot {
    :above | :below => if spot.is_deeper { step } else { "" }
    :line_end => "  "
    :at_point if is_after_comment => if is_after_own_line { "" } else { " " }
    :at_point => if last.is_space() or last is '(' | '[' | '{' { "" } else { " " }
  })

  space
}

fn space_after(code: Code, inserts: [Insert], at: Size) -> Text {
  proved require at < inserts.size and inserts[at].spot.fits(code.text)
  claim result.is_blank() and is_space_after(result, code.text, inserts, at)

  spot = inserts[at].spot
  if inserts.get(at + 1)?.spot.offset == spot.offset { return "" }

  next = code.char_after(spot.offset) else {
    return if code.text.ends_with("\n") { code.line_break() } else { "" }
  }

  match spot.slot {
    :above | :below =>
      code.line_break().repeat(if has_blank_after(code, inserts, at) { 2 } else { 1 })
    :line_end => ""
    :at_point => if next.is_space() or next is ')' | ']' | '}' | ',' | ';' { "" } else { " " }
  }
}

fn Insert.keeps_blank_above(self) -> Bool { @spot.slot.is_own_line() and @margins.above }

fn Insert.keeps_blank_below(self) -> Bool { @spot.slot.is_own_line() and @margins.below }

// A blank line isn't added at the text's start, or beside another. A line of the code that's blank
// no longer is if it gets a comment.
fn has_blank_before(code: Code, inserts: [Insert], at: Size) -> Bool {
  insert = inserts[at]
  previous = inserts.get(at - 1)
  if previous is some(other) and other.spot.offset == insert.spot.offset {
    return other.keeps_blank_below() or insert.keeps_blank_above()
  }

  if not insert.keeps_blank_above() { return false }
  start = code.blank_line_before(insert.spot.offset) else return true
  previous is some(other) and other.spot.rank() > (start, Int(Slot.above))
}

// The same, for a comment that code follows.
fn has_blank_after(code: Code, inserts: [Insert], at: Size) -> Bool {
  insert = inserts[at]
  if not insert.keeps_blank_below() { return false }
  end = code.blank_line_after(insert.spot.offset) else return true
  inserts.get(at + 1) is some(other) and other.spot.rank() < (end, Int(Slot.below))
}
