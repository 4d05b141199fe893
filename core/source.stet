// Works out line positions, for a parser that only keeps byte offsets.

import unicode
import ./span { Comment, Position, Span }

// A range that's backward, isn't in the text, splits a character, or overlaps another comment.
pub data BadRange { start: Int, end: Int }

BadRange is Shown {
  fn text(self) -> Text {
    "bytes {@start}..{@end} aren't a separate part of the source"
  }
}

// The comment from start up to end has code after it, unless the lone CR, U+0085, U+2028 or U+2029
// at `offset` ends its line. If that does, printing the two on one line would comment the code out.
pub data UnclearBreak { start: Int, end: Int, offset: Int }

UnclearBreak is Shown {
  fn text(self) -> Text {
    "the character at byte {@offset} may end the line of the comment at bytes {@start}..{@end}, "
      + "but only LF and CR LF are known to"
  }
}

// A text whose lines end with LF or CR LF. Its lines and columns count from 1, and columns count
// bytes.
pub type Source { text: Str, line_starts: List<Size> }

const line_breaks = ascii_set("\r\n")

pub fn Source.new(text: Str) -> Source {
  var line_starts: List<Size> = [0]
  for at, byte in text.bytes {
    if byte == '\n' { line_starts.push(at + 1) }
  }

  Source { text, line_starts }
}

// Returns the span of the bytes from start up to end.
pub fn Source.span(self, start: Int, end: Int) -> Span fails BadRange {
  if @text.slice(start, end) is none { fail BadRange { start, end } }
  Span { start: @position(start), end: @position(end) }
}

fn Source.position(self, offset: Int) -> Position {
  line = @line_starts.partition_point(start => start <= offset)
  Position { line, column: offset - @line_starts[line - 1] + 1 }
}

// Returns a comment for each (start, end) range of bytes, in source order. It needs the ranges of
// all the comments at once, since it takes whatever else isn't blank for code.
pub fn Source.comments(self, ranges: [(Int, Int)]) -> List<Comment> fails BadRange | UnclearBreak {
  sorted = ranges.sorted()
  var found = List<Comment>(), gaps = List<Str>(), done = 0
  for (start, end) in sorted {
    whole = @text.slice(start, end) else fail BadRange { start, end }

    // Some lexers count a line comment's line break as part of it.
    text = whole.trim_end_chars(line_breaks)
    span = @span(start, start + text.size)
    gaps.push(@text.slice(done, start) else fail BadRange { start, end })
    found.push(Comment { text, span, has_code_before: false, has_code_after: false })
    done = start + text.size
  }

  gaps.push(@text[done..])
  find_code_before(edit found, gaps)
  find_code_after(edit found, gaps)
  for at, (start, end) in sorted {
    if found[at].has_code_after and find_unclear_break(gaps[at + 1]) is some(offset) {
      fail UnclearBreak { start, end, offset: start + found[at].text.size + offset }
    }
  }

  found
}

// Looks in the white space that starts the text. That has no LF, so any CR there is a lone one.
fn find_unclear_break(text: Str) -> Int? {
  for (at, char) in unicode.char_indices(text) {
    if char is '\r' | '\u{85}' | '\u{2028}' | '\u{2029}' { return at }
    if not text[at..at + char.utf8_size()].is_blank() { break }
  }

  none
}

// In these two, gaps[i] is the text before comments[i], and gaps[i + 1] is the text after it.
fn find_code_before(edit comments: List<Comment>, gaps: [Str]) {
  var line_has_code = false
  for at, edit comment in comments {
    (whole, last_line) = gaps[at].cut_last('\n')
    if last_line is not none { line_has_code = false }
    if not (last_line else whole).is_blank() { line_has_code = true }
    comment.has_code_before = line_has_code
    if comment.span.start.line != comment.span.end.line { line_has_code = false }
  }
}

fn find_code_after(edit comments: List<Comment>, gaps: [Str]) {
  var line_has_code = false
  for at, edit comment in reverse comments {
    (first_line, rest) = gaps[at + 1].cut('\n')
    if rest is not none { line_has_code = false }
    if not first_line.is_blank() { line_has_code = true }
    comment.has_code_after = line_has_code
    if comment.span.start.line != comment.span.end.line { line_has_code = false }
  }
}
