// Writes comments into printed code, with the white space that they need.

import ./code { Code }
import ./spots { Spot }

pub data Insert { text: Str, spot: Spot }

// The inserts have to be in the order of their spots.
pub fn splice(code: Code, inserts: [Insert]) -> Text {
  var output = "", done = 0
  for at, insert in inserts {
    output.add(code.text[done..insert.spot.offset])
    output.add(space_before(code, inserts, at))
    output.add(insert.text)
    output.add(space_after(code, inserts, at))
    done = insert.spot.offset
  }

  output.add(code.text[done..])
  output
}

// This is all the space between two comments that have no code between them.
fn space_before(code: Code, inserts: [Insert], at: Size) -> Text {
  spot = inserts[at].spot
  if inserts.get(at - 1) is some(previous) and previous.spot.offset == spot.offset {
    if spot.slot.is_own_line() { return "{code.line_break()}{spot.indentation}" }
    line_break = if previous.spot.slot.is_own_line() { code.line_break() } else { "" }
    if spot.slot == :line_end { return "{line_break}  " }
    return if line_break.is_empty() { " " } else { line_break }
  }

  last = code.char_before(spot.offset) else '\n'
  match spot.slot {
    :at_point => if last.is_space() or last is '(' | '[' | '{' { "" } else { " " }
    :line_end => "  "
    :above | :below => "{if last == '\n' { "" } else { code.line_break() }}{spot.indentation}"
  }
}

fn space_after(code: Code, inserts: [Insert], at: Size) -> Text {
  spot = inserts[at].spot
  if inserts.get(at + 1)?.spot.offset == spot.offset { return "" }

  next = code.char_after(spot.offset) else {
    return if code.text.ends_with("\n") { code.line_break() } else { "" }
  }

  match spot.slot {
    :at_point => if next.is_space() or next is ')' | ']' | '}' | ',' | ';' { "" } else { " " }
    :line_end => ""
    :above | :below => code.line_break()
  }
}
