fn token(start: Size, end: Size) -> Extent { Extent { start, end, inside: end } }

fn lines(text: Str, tokens: [Extent]) -> List<Text> {
  Code(text, tokens).lines.map(line => "{text[line.start..line.end]}")
}

test "lines end with LF or CR LF, and the last may be empty" {
  expect lines("a\r\n\nb\rc\n", []) == ["a", "", "b\rc", ""]
  expect lines("", []) == [""]
}

test "a line break in a token doesn't end a line" {
  expect lines("a'\n'\nb\n\nc", [token(1, 4), token(5, 7)]) == ["a'\n'", "b\n", "c"]
}

test "new lines end as the first line does, or else with LF" {
  expect Code("a\r\nb\n", []).line_break() == "\r\n"
  expect Code(each("a\nb\r\n", "a", "a\r", ""), []).line_break() == "\n"

  tokens = [token(0, 4)]
  expect Code("'\r\n'\n", tokens).line_break() == "\n"
}

test "a line break is on the line that it ends" {
  code = Code("a\r\nb\n", [])
  expect List.filled_by(6, at => code.line_at(at)) == [0, 0, 0, 1, 1, 2]
}

test "indentation is the white space that starts a line" {
  code = Code("a b\n\t \u{3000}c\n  \r\n", [])
  expect List.filled_by(4, line => "{code.indentation(line)}") == ["", "\t \u{3000}", "  ", ""]
}

test "an offset moves back over white space, and over nothing else" {
  code = Code(" a,\n\u{3000}b", [])
  expect [0, 1, 2, 3, 4, 7, 8].map(at => code.before_space(at)) == [0, 0, 2, 3, 3, 3, 8]
}

test "a point splits no token, and no CR LF" {
  tokens = [token(0, 3)]
  code = Code("' '\r\n", tokens)
  expect List.filled_by(6, at => code.clear_point(at)) == [0, 3, 3, 3, 3, 5]
}
