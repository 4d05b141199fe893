// The lines and the white space of a caller's printed code.

import unicode
import ./layout { Extent }
import ./pieces { starts_with_break }

// The end leaves out the line break.
pub data Line { start: Size, end: Size }

pub type Code {
  pub readonly text: Str,

  // A line break in a token doesn't end a line. The last line has no break, and may be empty.
  pub readonly lines: List<Line>,

  tokens: [Extent],

  // Each run of white space, as its start and end, so that no long run is read more than once.
  spaces: List<(Size, Size)>,
}
  claim @lines.size > 0 and @lines[0].start == 0 and @lines[@lines.size - 1].end == @text.size
  claim are_lines(@text, @lines[..@lines.size - 1], @lines[@lines.size - 1].start)

// Each line ends with a line break, and the next starts right after that.
spec fn are_lines(text: [u8], lines: [Line], next_start: Int) -> Bool {
  every at, line in lines {
    next = lines.get(at + 1)?.start else next_start
    starts_with_break(text, line.end)
      and not splits_break(text, line.end)
      and next == line.end + if text.get(line.end) == '\r' { 2 } else { 1 }
  }
}

pub spec fn splits_break(text: [u8], at: Int) -> Bool {
  text.get(at - 1) == '\r' and text.get(at) == '\n'
}

// The tokens have to be in order.
pub fn Code.new(text: Str, tokens: [Extent]) -> Code {
  var lines = List<Line>(), start: Size = 0
  for at, byte in text.bytes {
    if byte == '\n' and token_at(tokens, at) is none {
      lines.push(Line { start, end: before_cr(text, at) })
      start = at + 1
    }
  }

  lines.push(Line { start, end: text.size })
  Code { text, lines, tokens, spaces: spaces_of(text) }
}

// Returns the token that holds a byte.
fn token_at(tokens: [Extent], at: Size) -> Extent? {
  token = try tokens.get(tokens.partition_point(each => each.end <= at))
  if token.start <= at { token } else { none }
}

// Moves an offset out of the middle of a CR LF.
fn before_cr(text: Str, offset: Size) -> Size {
  if text.get(offset - 1) == '\r' and text.get(offset) == '\n' { offset - 1 } else { offset }
}

fn spaces_of(text: Str) -> List<(Size, Size)> {
  var spaces = List<(Size, Size)>()
  for (at, char) in unicode.char_indices(text) {
    if not char.is_space() { continue }
    if spaces.last()?.1 != at { spaces.push((at, at)) }
    spaces[spaces.size - 1].1 = at + char.utf8_size()
  }

  spaces
}

// Returns what a new line should end with, which is what the first line does, or else LF.
pub fn Code.line_break(self) -> Str {
  if @text.get(@lines[0].end) == '\r' { "\r\n" } else { "\n" }
}

// Returns the index of the line that an offset is on.
pub fn Code.line_at(self, offset: Size) -> Size {
  require offset <= @text.size
  claim result < @lines.size and if @lines.get(result + 1) is some(next) { offset < next.start }
  claim splits_break(@text, offset) or offset <= @lines[result].end

  @lines.partition_point(line => line.start <= offset) - 1
}

pub fn Code.indentation(self, line: Size) -> Text {
  claim result.is_blank()

  var indentation = ""
  for char in @text[@lines[line].start..].chars {
    invariant indentation.is_blank()

    if not char.is_space() or char is '\r' | '\n' { break }
    indentation.push_char(char)
  }

  indentation
}

pub fn Code.char_before(self, offset: Size) -> Char? {
  var before = @text[..offset]
  before.next_back()
}

pub fn Code.char_after(self, offset: Size) -> Char? {
  var after = @text[offset..]
  after.next_char()
}

// If the line that ends at an offset, with or without its break, is blank, returns its start. The
// start of the text counts as one. Here, a line break in a token does end a line.
pub fn Code.blank_line_before(self, offset: Size) -> Size? {
  before = @text[..offset].trim_suffix("\n")
  start = (before.find_last('\n') else -1) + 1
  if unicode.trim(before[start..]).is_empty() { start } else { none }
}

// The same for the line that starts at an offset, and its end.
pub fn Code.blank_line_after(self, offset: Size) -> Size? {
  line = @text[offset..].cut('\n').0
  if unicode.trim(line).is_empty() { offset + line.size } else { none }
}

// Moves an offset back over any white space.
pub fn Code.before_space(self, offset: Size) -> Size {
  (start, _) = @spaces.get(@spaces.partition_point(run => run.1 < offset)) else return offset
  min(start, offset)
}

// Moves an offset out of a token or a CR LF, which a comment there would change.
pub fn Code.clear_point(self, offset: Size) -> Size {
  claim not splits_break(@text, result)

  around = token_at(@tokens, offset)
  point = if around is some(token) and token.start < offset { token.end } else { offset }
  before_cr(@text, point)
}
