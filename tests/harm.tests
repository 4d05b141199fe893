// What must never happen when comments are put back, tried by reading the result as a lexer would.
import comments { Node, NodeRange, Source, attach }
import random
import scan
import unicode
import ./draw { Rewrite, draw_attached, draw_rewrite }
import ./print { comments_in_print }
import ./printout { draw_printed }

// Returns the text without what a lexer would take for comments.
fn without_comments(text: Str) -> Text {
  var input = scan.new(text), code = ""
  while not input.is_at_end() {
    if input.eat("#") {
      if input.eat_until('\n').ends_with("\r") { code.add("\r") }
    } else if input.eat("/") {
      _ = input.eat_until('/')
      expect input.eat("/")
    } else if input.eat("'") {
      code.add("'{input.eat_until('\'')}'")
      expect input.eat("'")
    } else {
      code.push_char(input.next() else panic("a byte is left"))
    }
  }

  code
}

fn only_adds_space(code: Str, longer: Str) -> Bool {
  var rest = code
  for char in longer.chars {
    if rest.strip_prefix("{char}") is some(after) {
      rest = after
    } else if not char.is_space() {
      return false
    }
  }

  rest.is_empty()
}

fn lines_of_code(text: Str) -> List<Text> {
  text.lines().map(line => unicode.words(line).join("")).filter(line => not line.is_empty())
}

fn strings(text: Str) -> List<Str> {
  parts = text.split('\'').list()
  List.filled_by(parts.size / 2, at => parts[at * 2 + 1])
}

test "no comment hides or changes code, and no line is broken or joined" (seed: u32) {
  var rng = random.new(seed)
  for round in 0..10 {
    (_, homes, printout) = draw_printed(edit rng, reorders: round % 2 == 0)
    result = homes.put_back(printout.code, printout.ranges, "    ")
    seen = without_comments(result)
    expect only_adds_space(printout.code, seen)
    expect lines_of_code(seen) == lines_of_code(printout.code)
    expect strings(seen) == strings(printout.code)
    is_all_comments = printout.code == "" and not homes.all.is_empty()
    expect result.ends_with("\n") == (printout.code.ends_with("\n") or is_all_comments)
  }
}

// The source is in a language that ends a "#" comment at any of these.
const line_breaks: List<Text> = ["\n", "\r\n", "\r", "\u{85}", "\u{2028}", "\u{2029}"]

test "whatever ends a source's lines, it's refused or no code is commented out" (seed: u32) {
  var rng = random.new(seed)
  for _ in 0..10 {
    var text = "", words = List<Int>(), found = List<(Int, Int)>()
    for _ in 0..rng.below(8) {
      start = text.size
      piece = ["a", " ", "#c", "/c/"][rng.below(4)]
      text.add(piece)
      if piece == "a" { words.push(start) } else if piece != " " { found.push((start, text.size)) }
      if piece == "#c" or rng.chance(0.3) { text.add(line_breaks[rng.below(line_breaks.size)]) }
    }

    source = Source(text)
    given = source.comments(found) catch _ { continue }
    nodes = words.map(at => {
      Node { id: at, parent: -1, span: source.span(at, at + 1), is_container: false }
    })

    code = "a\n".repeat(words.size)
    ranges = List.filled_by(words.size, at => {
      NodeRange { id: words[at], start: at * 2, end: at * 2 + 1 }
    })

    result = attach(-1, nodes, given).homes.put_back(code, ranges, "    ")
    expect lines_of_code(without_comments(result)) == lines_of_code(code)
  }
}

// Returns each place where the text is, other than as the start of a longer name.
fn places_of(comment: Str, result: Str) -> List<Int> {
  var places = List<Int>()
  for at in 0..result.size {
    is_cut_short = comment.starts_with("#") and result.get(at + comment.size) is some('0'..='9')
    if result.bytes[at..].starts_with(comment) and not is_cut_short { places.push(at) }
  }

  places
}

test "every comment is in the result once, and each owner's are in order" (seed: u32) {
  var rng = random.new(seed)
  for round in 0..10 {
    (sketch, homes, printout) = draw_printed(edit rng, reorders: round % 2 == 0)
    result = homes.put_back(printout.code, printout.ranges, "    ")
    for comment in sketch.comments { expect places_of(comment.text, result).size == 1 }
    for _, owned in homes.all.group_by(placed => placed.owner) {
      expect owned.map(placed => places_of(placed.comment.text, result)[0]).is_sorted()
    }
  }
}

fn is_alone_on_its_lines(comment: Str, result: Str) -> Bool {
  start = places_of(comment, result)[0]
  (whole, last_line) = result[..start].cut_last('\n')
  (last_line else whole).is_blank() and result[start + comment.size..].cut('\n').0.is_blank()
}

// Only the order can take a comment off a line of its own, and only for one that's still with its
// code. So this looks at each owner's comments up to the first of those.
test "no orphan costs another comment its own line" (seed: u32) {
  var rng = random.new(seed)
  for round in 0..10 {
    (_, homes, printout) = draw_printed(edit rng, reorders: round % 2 == 0)
    result = homes.put_back(printout.code, printout.ranges, "    ")
    for _, owned in homes.all.group_by(placed => placed.owner) {
      for placed in owned {
        if not placed.is_orphan and not placed.comment.stands_alone() { break }
        expect placed.comment.has_code_after or is_alone_on_its_lines(placed.comment.text, result)
      }
    }
  }
}

// This leaves out the comments after one that shared a line with code, which the order may move.
test "no code gets ahead of the comments that the file has before its first node" (seed: u32) {
  var rng = random.new(seed)
  for round in 0..10 {
    (_, homes, printout) = draw_printed(edit rng, reorders: round % 2 == 0)
    result = homes.put_back(printout.code, printout.ranges, "    ")
    first_node = printout.ranges.map(range => range.start).min() else printout.code.size
    if not printout.code[..first_node].is_blank() { continue }
    for placed in homes.all.filter(each => each.owner == "file") {
      if placed.side is not :leading | :opening | :inside { break }
      if placed.comment.has_code_after or not placed.starts_line() { break }
      expect without_comments(result[..places_of(placed.comment.text, result)[0]]).is_blank()
    }
  }
}

// Any nodes that are left are printed as nothing, so only the rewrite's list gives their order.
test "with no code, the result is the comments in printing order, a line each" (seed: u32) {
  var rng = random.new(seed)
  for _ in 0..10 {
    (sketch, attached) = draw_attached(edit rng)
    Rewrite { nodes, mapping } = draw_rewrite(sketch, edit rng)
    homes = attached.rehome("file", nodes, mapping)
    code = ["", "\n", "\r\n"][rng.below(3)]
    ranges = nodes.map(node => NodeRange<Text> { id: node.id, start: 0, end: 0 })
    ending = if code == "" { "\n" } else { code }
    result = homes.put_back(code, ranges, "    ")
    var expected = ""
    for placed in comments_in_print(homes, nodes) {
      if expected != "" and result[expected.size..].starts_with(ending) { expected.add(ending) }
      expected.add(placed.comment.text + ending)
      expect result.starts_with(expected)
    }

    expect result == if homes.all.is_empty() { code } else { expected }
  }
}

// The nodes that start the code all take the mark in, or else none does.
test "a byte-order mark starts the result, and changes nothing else" (seed: u32) {
  var rng = random.new(seed)
  for round in 0..10 {
    (_, homes, printout) = draw_printed(edit rng, reorders: round % 2 == 0)
    mark = "\u{feff}"
    is_taken_in = rng.chance(0.5)
    ranges = printout.ranges.map(range => NodeRange<Text> {
      id: range.id,
      start: if is_taken_in and range.start == 0 { 0 } else { range.start + mark.size },
      end: range.end + mark.size,
      inside: range.inside.map(inside => inside + mark.size),
    })

    expect homes.put_back(mark + printout.code, ranges, "    ")
      == mark + homes.put_back(printout.code, printout.ranges, "    ")
  }
}

test "only white space comes between a comment and its continuation" (seed: u32) {
  var rng = random.new(seed)
  for round in 0..10 {
    (_, homes, printout) = draw_printed(edit rng, reorders: round % 2 == 0)
    result = homes.put_back(printout.code, printout.ranges, "    ")
    for at, placed in homes.all {
      if not placed.is_continuation { continue }
      (first, second) = (homes.all[at - 1].comment.text, placed.comment.text)
      (start, next) = (places_of(first, result)[0], places_of(second, result)[0])
      between = result[start + first.size..next]
      rest_of_line = result[next + second.size..].cut('\n').0
      expect between.is_blank()

      // It's directly beneath, unless the line goes on to another comment.
      if rest_of_line.is_blank() {
        expect between.count("\n") == 1 and column(result, next) == column(result, start)
      } else {
        expect between == "  "
      }
    }
  }
}

fn column(text: Str, offset: Int) -> Int {
  (whole, last_line) = text[..offset].cut_last('\n')
  (last_line else whole).char_count()
}
