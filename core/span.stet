// Where nodes and comments stand in the source.

// Lines and columns may count from 0 or from 1, and columns in any unit, as long as the nodes and
// the comments agree.
pub data Position { line: Size, column: Size }
Position is Ordered

Position is Shown {
  fn text(self) -> Text { "{@line}:{@column}" }
}

pub spec fn Position.is_on_line_before(self, other: Position) -> Bool {
  @line == other.line and self <= other
}

// The end is the first position that's left out.
pub data Span { start: Position, end: Position }

pub fn Span.covers(self, other: Span) -> Bool {
  // Other claims call this, so a slip here would change them too.
  claim result == not (other.start < @start or @end < other.end)

  @start <= other.start and other.end <= @end
}

pub spec fn Span.has_width(self) -> Bool { @start < @end }

pub spec fn Span.is_apart_from(self, other: Span) -> Bool {
  @end <= other.start or other.end <= @start
}

// Whether it starts or ends on the way from another span's end to a later position.
pub spec fn Span.comes_between(self, end: Position, position: Position) -> Bool {
  @has_width() and (end <= @start <= position or end < @end <= position)
}

// Whether it ends on an earlier line than the other starts on, or else comes after the other.
pub spec fn Span.is_off_line_of(self, other: Span) -> Bool {
  @end.line < other.start.line or other.end <= @start
}

pub spec fn Span.has_edge_at(self, position: Position) -> Bool {
  @has_width() and (@start == position or @end == position)
}

// Whether it starts or ends in the middle of the other. One of no width never does.
pub spec fn Span.cuts(self, other: Span) -> Bool {
  @has_width() and (other.start < @start < other.end or other.start < @end < other.end)
}

// A tree doesn't show keywords or punctuation, so it takes the two flags to know what shares a line
// with the comment. Other comments don't count as code. The span leaves out the line break that
// ends a line comment.
pub data Comment {
  text: Text,
  span: Span,
  has_code_before: Bool,  // on the comment's first line
  has_code_after: Bool,   // on its last line
}

// Whether the comment is the end of a line of code, as in "x = 1 // why".
pub fn Comment.ends_line(self) -> Bool {
  // Other claims call this, so a slip here would change them too.
  claim result == ((@has_code_before, @has_code_after) == (true, false))

  @has_code_before and not @has_code_after
}

// Whether the comment shares no line with code.
pub fn Comment.stands_alone(self) -> Bool { not @has_code_before and not @has_code_after }

// Whether the comment goes on to another line, by its span or by its text.
pub fn Comment.spans_lines(self) -> Bool { @span.start.line != @span.end.line or @text.has('\n') }
