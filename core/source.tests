import random { Rng }

fn span_of(start: (Size, Size), end: (Size, Size)) -> Span {
  Span {
    start: Position { line: start.0, column: start.1 },
    end: Position { line: end.0, column: end.1 },
  }
}

// Says, for each comment in <angle brackets>, whether it has code before it and after it.
fn code_around(text: Str) -> List<(Bool, Bool)> {
  var ranges = List<(Int, Int)>(), start = 0
  for at, byte in text.bytes {
    if byte == '<' { start = at }
    if byte == '>' { ranges.push((start, at + 1)) }
  }

  Source(text).comments(ranges).map(comment => (comment.has_code_before, comment.has_code_after))
}

test "offsets become lines and columns" {
  source = Source("ab\r\n\ncd\n")
  expect source.span(0, 2) == span_of((1, 1), (1, 3))
  expect source.span(4, 6) == span_of((2, 1), (3, 2))
  expect source.span(8, 8) == span_of((4, 1), (4, 1))
}

test "a range that isn't part of the text is refused" {
  (start, end) = each((-1, 1), (3, 2), (0, 4), (1, 2), (Int.min_value(), Int.max_value()))
  expect Source("éa").span(start, end) fails BadRange { .. }
  expect Source("éa").comments([(start, end)]) fails BadRange { .. }
}

expect Source("abcd").comments([(0, 3), (2, 4)]) fails BadRange { start: 2, end: 4 }
expect Source("<a> <b>").comments([(4, 7), (0, 3)]).map(comment => comment.text) == ["<a>", "<b>"]

test "code is looked for only on the comment's own lines" {
  expect code_around("x\n  <a>\t\r\ny") == [(false, false)]
  expect code_around("x <a>\n<b> y\nx <c>,") == [(true, false), (false, true), (true, true)]
  expect code_around("x <a\n> <b> <c\n> y") == [(true, false), (false, false), (false, true)]
}

test "another comment isn't code, and doesn't hide any" {
  expect code_around("<a> <b>") == [(false, false), (false, false)]
  expect code_around("x <a> <b>") == [(true, false), (true, false)]
  expect code_around("<a> <b> x") == [(false, true), (false, true)]
}

test "a comment stands alone only with no code on either side" {
  found = Source("<a>\nx <b>\n<c> x\nx <d> x").comments([(0, 3), (6, 9), (10, 13), (18, 21)])
  expect found.map(comment => comment.stands_alone()) == [true, false, false, false]
}

test "a byte order mark isn't code" { expect code_around("\u{feff}<a>") == [(false, false)] }

test "a line comment's line break is left out" {
  [comment] = Source("x #a\r\ny").comments([(2, 6)]) else panic("one range gives one comment")
  expect comment.text == "#a" and comment.span == span_of((1, 3), (1, 5)) and comment.ends_line()
}

fn is_refused(text: Str, ranges: [(Int, Int)]) -> Bool {
  _ = Source(text).comments(ranges) catch UnclearBreak(_) { return true }
  false
}

test "a comment is refused if what may be a line break parts it from the code after it" {
  expect is_refused("# c\ra\n", [(0, each(3, 4))])
  expect is_refused("// c{each("\u{85}", "\u{2028}", "\u{2029}", " \u{200b}\r\t")}a\n", [(0, 4)])
  expect is_refused("# c\r/* d */ a\n", [(0, 3), (4, 11)])
}

test "the refusal says where the comment and the character are" {
  expect Source("x\n<a> <b> \u{2028}y").comments([(6, 9), (2, 5)]) fails UnclearBreak {
    start: 6,
    end: 9,
    offset: 10,
  }

  expect "{UnclearBreak { start: 0, end: 3, offset: 3 }}"
    == "the character at byte 3 may end the line of the comment at bytes 0..3, but only LF and CR LF are known to"
}

test "those characters are accepted anywhere else" {
  odd = each("\r", "\u{85}", "\u{2028}", "\u{2029}")
  expect code_around("<a> \"p{odd}q\"\n") == [(false, true)]
  expect code_around("x{odd}<a{odd}b> y") == [(true, true)]
  expect code_around("<a>{odd}<b>{odd} \nx") == [(false, false), (false, false)]
}

// A drawn text is a list of these, so a plain version can tell what each one is without parsing.
data Character {
  text: Text,
  offset: Size,
  position: Position,
  is_code: Bool,
  is_in_comment: Bool = false,
}

data Drawn { text: Text = "", characters: List<Character> = [], comments: List<(Int, Int)> = [] }

// These end a line in some languages, but not for Source.
const odd_breaks: List<Text> = ["\r", "\u{85}", "\u{2028}", "\u{2029}"]
const spaces: List<Text> = [" ", "\t", "\u{a0}", "\u{3000}", "\n", "\n"] + odd_breaks
const letters: List<Text> = ["x", "é", "語", "🙂"]

fn Drawn.add(edit self, text: Str, is_code: Bool = false) {
  position = match @characters.last() {
    none => Position { line: 1, column: 1 }
    some(last) if last.text == "\n" => Position { line: last.position.line + 1, column: 1 }
    some(last) => Position { ..last.position, column: last.position.column + last.text.size }
  }

  @characters.push(Character { text, offset: @text.size, position, is_code })
  @text.add(text)
}

fn draw_text(edit rng: Rng) -> Drawn {
  var drawn = Drawn {}
  for _ in 0..rng.between(0, 20) {
    first = drawn.characters.size
    match rng.below(6) {
      0 => drawn.add(letters[rng.below(letters.size)], is_code: true)
      1..=2 => drawn.add(spaces[rng.below(spaces.size)])
      3 => for each in ["\r", "\n"] { drawn.add(each) }
      else => {
        drawn.add("#")
        for _ in 0..rng.below(3) { drawn.add(spaces[rng.below(spaces.size)]) }
        drawn.add(letters[rng.below(letters.size)])
        for edit each in drawn.characters[first..] { each.is_in_comment = true }
        drawn.comments.push((first, drawn.characters.size))
      }
    }
  }

  drawn.add("")  // This stands for the end of the text.
  drawn
}

fn has_code_on(characters: [Character], line: Size) -> Bool {
  characters.any(each => each.is_code and each.position.line == line)
}

// Takes the characters after a comment. Returns whether they have code on its line, which some
// language would take to be on another.
fn is_line_in_doubt(characters: [Character], line: Size) -> Bool {
  code =
    characters.find_where(each => each.is_code and each.position.line == line) else return false
  characters[..code].any(each => not each.is_in_comment and odd_breaks.has(each.text))
}

test "Source agrees with a plain version, whatever the line ends and characters" (seed: u32) {
  var rng = random.new(seed)
  for _ in 0..10 {
    Drawn { text, characters, comments } = draw_text(edit rng)
    var ranges = List<(Int, Int)>(), expected = List<Comment>()
    for (first, after) in comments {
      start = characters[first]
      end = characters[after]
      expected.push(Comment {
        text: text[start.offset..end.offset],
        span: Span { start: start.position, end: end.position },
        has_code_before: has_code_on(characters[..first], start.position.line),
        has_code_after: has_code_on(characters[after..], end.position.line),
      })

      // A lexer may take in the CR, the LF or both.
      line_break = ["\r\n", "\n"].first_where(each => text[end.offset..].starts_with(each)) else ""
      ranges.push((start.offset, end.offset + rng.below(line_break.size + 1)))
    }

    rng.shuffle(edit ranges)
    source = Source(text)
    if comments.any(
      ((_, after)) => is_line_in_doubt(characters[after..], characters[after].position.line)
    ) {
      expect is_refused(text, ranges)
    } else {
      expect source.comments(ranges) == expected
    }

    for each in characters { expect source.span(0, each.offset).end == each.position }
  }
}
