fn span_of(start: (Size, Size), end: (Size, Size)) -> Span {
  Span {
    start: Position { line: start.0, column: start.1 },
    end: Position { line: end.0, column: end.1 },
  }
}

// Says, for each comment in <angle brackets>, whether it has code before it and after it.
fn code_around(text: Str) -> List<(Bool, Bool)> {
  var ranges = List<(Int, Int)>(), start = 0
  for at, byte in text.bytes {
    if byte == '<' { start = at }
    if byte == '>' { ranges.push((start, at + 1)) }
  }

  Source(text).comments(ranges).map(comment => (comment.has_code_before, comment.has_code_after))
}

test "offsets become lines and columns" {
  source = Source("ab\r\n\ncd\n")
  expect source.span(0, 2) == span_of((1, 1), (1, 3))
  expect source.span(4, 6) == span_of((2, 1), (3, 2))
  expect source.span(8, 8) == span_of((4, 1), (4, 1))
}

test "a range that isn't part of the text is refused" {
  (start, end) = each((-1, 1), (3, 2), (0, 4), (1, 2), (Int.min_value(), Int.max_value()))
  expect Source("éa").span(start, end) fails BadRange { .. }
  expect Source("éa").comments([(start, end)]) fails BadRange { .. }
}

expect Source("abcd").comments([(0, 3), (2, 4)]) fails BadRange { start: 2, end: 4 }
expect Source("<a> <b>").comments([(4, 7), (0, 3)]).map(comment => comment.text) == ["<a>", "<b>"]

test "code is looked for only on the comment's own lines" {
  expect code_around("x\n  <a>\t\r\ny") == [(false, false)]
  expect code_around("x <a>\n<b> y\nx <c>,") == [(true, false), (false, true), (true, true)]
  expect code_around("x <a\n> <b> <c\n> y") == [(true, false), (false, false), (false, true)]
}

test "another comment isn't code, and doesn't hide any" {
  expect code_around("<a> <b>") == [(false, false), (false, false)]
  expect code_around("x <a> <b>") == [(true, false), (true, false)]
  expect code_around("<a> <b> x") == [(false, true), (false, true)]
}

test "a byte order mark isn't code" { expect code_around("\u{feff}<a>") == [(false, false)] }

test "a line comment's line break is left out" {
  [comment] = Source("x #a\r\ny").comments([(2, 6)]) else panic("one range gives one comment")
  expect comment.text == "#a" and comment.span == span_of((1, 3), (1, 5)) and comment.ends_line()
}
