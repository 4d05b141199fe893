// Rules on which line a comment is put back, tried on random code. harm.tests has those that keep
// the code and the comments whole.
import comments { NodeRange }
import random
import ./draw { Rewrite, draw_attached, draw_rewrite }
import ./lexer { places_of, without_comments }
import ./print { comments_in_print }
import ./printout { draw_printed }

fn is_alone_on_its_lines(comment: Str, result: Str) -> Bool {
  start = places_of(comment, result)[0]
  (whole, last_line) = result[..start].cut_last('\n')
  (last_line else whole).is_blank() and result[start + comment.size..].cut('\n').0.is_blank()
}

// Only the order can take a comment off a line of its own, and only for one that's still with its
// code. So this looks at each owner's comments up to the first of those.
test "no orphan costs another comment its own line" (seed: u32) {
  var rng = random.new(seed)
  for round in 0..10 {
    (_, homes, printout) = draw_printed(edit rng, reorders: round % 2 == 0)
    result = homes.put_back(printout.code, printout.ranges, "    ")
    for _, owned in homes.all.group_by(placed => placed.owner) {
      for placed in owned {
        if not placed.is_orphan and not placed.comment.stands_alone() { break }
        expect placed.comment.has_code_after or is_alone_on_its_lines(placed.comment.text, result)
      }
    }
  }
}

// This leaves out the comments after one that shared a line with code, which the order may move.
test "no code gets ahead of the comments that the file has before its first node" (seed: u32) {
  var rng = random.new(seed)
  for round in 0..10 {
    (_, homes, printout) = draw_printed(edit rng, reorders: round % 2 == 0)
    result = homes.put_back(printout.code, printout.ranges, "    ")
    first_node = printout.ranges.map(range => range.start).min() else printout.code.size
    if not printout.code[..first_node].is_blank() { continue }
    for placed in homes.all.filter(each => each.owner == "file") {
      if placed.side is not :leading | :opening | :inside { break }
      if placed.comment.has_code_after or not placed.starts_line() { break }
      expect without_comments(result[..places_of(placed.comment.text, result)[0]]).is_blank()
    }
  }
}

// Any nodes that are left are printed as nothing, so only the rewrite's list gives their order.
test "with no code, the result is the comments in printing order, a line each" (seed: u32) {
  var rng = random.new(seed)
  for _ in 0..10 {
    (sketch, attached) = draw_attached(edit rng)
    Rewrite { nodes, mapping } = draw_rewrite(sketch, edit rng)
    homes = attached.rehome("file", nodes, mapping)
    code = ["", "\n", "\r\n"][rng.below(3)]
    ranges = nodes.map(node => NodeRange<Text> { id: node.id, start: 0, end: 0 })
    ending = if code == "" { "\n" } else { code }
    result = homes.put_back(code, ranges, "    ")
    var expected = ""
    for placed in comments_in_print(homes, nodes) {
      if expected != "" and result[expected.size..].starts_with(ending) { expected.add(ending) }
      expected.add(placed.comment.text + ending)
      expect result.starts_with(expected)
    }

    expect result == if homes.all.is_empty() { code } else { expected }
  }
}

test "only white space comes between a comment and its continuation" (seed: u32) {
  var rng = random.new(seed)
  for round in 0..10 {
    (_, homes, printout) = draw_printed(edit rng, reorders: round % 2 == 0)
    result = homes.put_back(printout.code, printout.ranges, "    ")
    for at, placed in homes.all {
      if not placed.is_continuation { continue }
      (first, second) = (homes.all[at - 1].comment.text, placed.comment.text)
      (start, next) = (places_of(first, result)[0], places_of(second, result)[0])
      between = result[start + first.size..next]
      rest_of_line = result[next + second.size..].cut('\n').0
      expect between.is_blank()

      // It's directly beneath, unless the line goes on to another comment.
      if rest_of_line.is_blank() {
        expect between.count("\n") == 1 and column(result, next) == column(result, start)
      } else {
        expect between == "  "
      }
    }
  }
}

fn column(text: Str, offset: Int) -> Int {
  (whole, last_line) = text[..offset].cut_last('\n')
  (last_line else whole).char_count()
}
