// What must never happen when comments are put back: that code is hidden or changed, or a comment
// is lost, repeated or out of order. put_back_rules.tests checks where the comments go.
import comments { Node, NodeRange, Source, attach }
import random
import unicode
import ./lexer { places_of, without_comments }
import ./printout { draw_printed }

fn only_adds_space(code: Str, longer: Str) -> Bool {
  var rest = code
  for char in longer.chars {
    if rest.strip_prefix("{char}") is some(after) {
      rest = after
    } else if not char.is_space() {
      return false
    }
  }

  rest.is_empty()
}

fn lines_of_code(text: Str) -> List<Text> {
  text.lines().map(line => unicode.words(line).join("")).filter(line => not line.is_empty())
}

fn strings(text: Str) -> List<Str> {
  parts = text.split('\'').list()
  List.filled_by(parts.size / 2, at => parts[at * 2 + 1])
}

test "no comment hides or changes code, and no line is broken or joined" (seed: u32) {
  var rng = random.new(seed)
  for round in 0..10 {
    (_, homes, printout) = draw_printed(edit rng, reorders: round % 2 == 0)
    result = homes.put_back(printout.code, printout.ranges, "    ")
    seen = without_comments(result)
    expect only_adds_space(printout.code, seen)
    expect lines_of_code(seen) == lines_of_code(printout.code)
    expect strings(seen) == strings(printout.code)
    is_all_comments = printout.code == "" and not homes.all.is_empty()
    expect result.ends_with("\n") == (printout.code.ends_with("\n") or is_all_comments)
  }
}

// The source is in a language that ends a "#" comment at any of these.
const line_breaks: List<Text> = ["\n", "\r\n", "\r", "\u{85}", "\u{2028}", "\u{2029}"]

test "whatever ends a source's lines, it's refused or no code is commented out" (seed: u32) {
  var rng = random.new(seed)
  for _ in 0..10 {
    var text = "", words = List<Int>(), found = List<(Int, Int)>()
    for _ in 0..rng.below(8) {
      start = text.size
      piece = ["a", " ", "#c", "/c/"][rng.below(4)]
      text.add(piece)
      if piece == "a" { words.push(start) } else if piece != " " { found.push((start, text.size)) }
      if piece == "#c" or rng.chance(0.3) { text.add(line_breaks[rng.below(line_breaks.size)]) }
    }

    source = Source(text)
    given = source.comments(found) catch _ { continue }
    nodes = words.map(at => {
      Node { id: at, parent: -1, span: source.span(at, at + 1), is_container: false }
    })

    code = "a\n".repeat(words.size)
    ranges = List.filled_by(words.size, at => {
      NodeRange { id: words[at], start: at * 2, end: at * 2 + 1 }
    })

    result = attach(-1, nodes, given).homes.put_back(code, ranges, "    ")
    expect lines_of_code(without_comments(result)) == lines_of_code(code)
  }
}

test "every comment is in the result once, and each owner's are in order" (seed: u32) {
  var rng = random.new(seed)
  for round in 0..10 {
    (sketch, homes, printout) = draw_printed(edit rng, reorders: round % 2 == 0)
    result = homes.put_back(printout.code, printout.ranges, "    ")
    for comment in sketch.comments { expect places_of(comment.text, result).size == 1 }
    for _, owned in homes.all.group_by(placed => placed.owner) {
      expect owned.map(placed => places_of(placed.comment.text, result)[0]).is_sorted()
    }
  }
}

// The nodes that start the code all take the mark in, or else none does.
test "a byte-order mark starts the result, and changes nothing else" (seed: u32) {
  var rng = random.new(seed)
  for round in 0..10 {
    (_, homes, printout) = draw_printed(edit rng, reorders: round % 2 == 0)
    mark = "\u{feff}"
    is_taken_in = rng.chance(0.5)
    ranges = printout.ranges.map(range => NodeRange<Text> {
      id: range.id,
      start: if is_taken_in and range.start == 0 { 0 } else { range.start + mark.size },
      end: range.end + mark.size,
      inside: range.inside.map(inside => inside + mark.size),
    })

    expect homes.put_back(mark + printout.code, ranges, "    ")
      == mark + homes.put_back(printout.code, printout.ranges, "    ")
  }
}
