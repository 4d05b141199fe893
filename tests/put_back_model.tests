// A slow, plain version of `put_back`, which follows README.md and builds the result line by line.
import comments { Comment, Homes, NodeRange, Placed, Span }
import random
import unicode
import ./print { comments_in_print }
import ./printout { Printout, draw_printed }
import ./sketch { Sketch }

const step = "  "

// A comment is in row 3n if it's above line n, in 3n + 1 if it's among that line's code, and in
// 3n + 2 if it's at its end.
data Put { placed: Placed<Text>, row: Int, point: Int = 0, indentation: Text = "" }

// A line of the result, and the blank lines that it asks for.
data Row { text: Text, ending: Text, above: Bool = false, below: Bool = false }

fn Printout.range(self, id: Str) -> NodeRange<Text> {
  @ranges.first_where(range => range.id == id)
    else NodeRange<Text> { id: "file", start: 0, end: @code.size }
}

fn Printout.is_in_token(self, at: Int) -> Bool {
  @nodes.any(node => {
    range = @range(node.id)
    range.start <= at < range.end
      and not node.is_container
      and not @nodes.any(child => child.parent == node.id)
  })
}

// Each line has its own line break.
fn Printout.lines(self) -> List<Row> {
  var lines = List<Row>(), start = 0
  for at, byte in @code.bytes {
    if byte != '\n' or @is_in_token(at) { continue }
    text = @code[start..at].trim_suffix("\r")
    lines.push(Row { text, ending: @code[start + text.size..at + 1] })
    start = at + 1
  }

  lines + [Row { text: @code[start..], ending: "" }]
}

fn line_at(lines: [Row], offset: Int) -> Int {
  var end = 0
  for at, line in lines {
    end += line.text.size + line.ending.size
    if offset < end { return at }
  }

  lines.size - 1
}

fn Printout.point(self, placed: Placed<Text>) -> Int {
  owner = @range(placed.owner)
  children = @nodes.filter(node => node.parent == placed.owner).map(node => node.id)
  match placed.side {
    :leading => owner.start
    :trailing => owner.end
    :inside => owner.inside else owner.end
    :closing => @range(children[children.size - 1]).end
    :opening | :between => {
      var before = @code[owner.start..@range(placed.next_child else children[0]).start]
      while before.char_list().last() is some(char) and char.is_space() {
        if @is_in_token(owner.start + before.size - 1) { break }
        _ = before.next_back()
      }

      owner.start + before.size
    }
  }
}

fn Printout.own_line(self, lines: [Row], placed: Placed<Text>, line: Int, is_below: Bool) -> Put {
  owner = @range(placed.owner)
  first_line = lines[line_at(lines, owner.start)].text.cut_in(ascii_set("\r\n")).0
  var indentation = "{unicode.split_prefix_where(first_line, char => char.is_space()).0}"
  is_within = placed.side is not :leading | :trailing
  if is_below and is_within and line_at(lines, owner.end) > line { indentation.add(step) }
  if placed.owner == "file" { indentation = "" }
  Put { placed, row: if is_below { line * 3 + 3 } else { line * 3 }, indentation }
}

fn Printout.put(self, lines: [Row], placed: Placed<Text>, earlier: [Put]) -> Put {
  if placed.is_continuation { return Put { ..earlier[earlier.size - 1], placed } }
  point = @point(placed)
  line = line_at(lines, point)
  var put = if placed.comment.has_code_after {
    Put { placed, row: line * 3 + 1, point }
  } else if placed.comment.has_code_before and not placed.is_orphan {
    is_past_end = line > 0 and lines[line] == Row { text: "", ending: "" }
    Put { placed, row: if is_past_end { line * 3 - 1 } else { line * 3 + 2 } }
  } else if placed.owner == "file"
      and placed.side != :trailing
      and unicode.trim(@code[..point]).is_empty() {
    Put { placed, row: 0 }
  } else {
    ends_later = placed.owner == "file" or line_at(lines, @range(placed.owner).end) > line
    is_below = placed.side == :trailing or (placed.side != :leading and ends_later)
    @own_line(lines, placed, line, is_below)
  }

  if earlier.last_where(each => each.placed.owner == placed.owner) is some(other)
      and (put.row, put.point) < (other.row, other.point) {
    row = if other.row % 3 == 1 { other.row + 1 } else { other.row }
    put = Put { placed, row, indentation: other.indentation }
  }

  is_second = put.row % 3 == 2 and earlier.any(other => other.row == put.row)
  if is_second and placed.comment.text.contains("\n") {
    return @own_line(lines, placed, put.row / 3, is_below: true)
  }

  put
}

fn is_orphan_among_code(placed: Placed<Text>) -> Bool {
  placed.is_orphan and placed.comment.has_code_after
}

// Takes the comments in printing order.
fn Printout.puts(self, lines: [Row], all: [Placed<Text>]) -> List<Put> {
  var puts = List<Put>()
  for at, placed in all {
    var put = @put(lines, placed, puts)
    if is_orphan_among_code(placed) and put.row % 3 == 1 {
      var but_for_it = copy puts
      for later in all[at..].filter(each => not is_orphan_among_code(each)) {
        but_for_it.push(@put(lines, later, but_for_it))
      }

      pushed = but_for_it[at..].first_where(later => {
        later.placed.owner == placed.owner and later.row % 3 == 0 and later.row < put.row
      })

      if pushed is some(later) {
        put = @own_line(lines, placed, later.row / 3, is_below: false)
      }
    }

    puts.push(put)
  }

  puts
}

// `line` is the one directly above or below the comment, and `own` is the comment's beside it.
fn Sketch.is_blank_beside(self, comment: Comment, line: Int, own: Int) -> Bool {
  nodes = @nodes.filter(node => node.span.start < node.span.end)
  spans: List<Span> = nodes.map(node => node.span) + @comments.map(each => each.span)
  used = spans.flat_map(span => [span.start.line, span.end.line])
  is_nearer = @comments.any(other => if line < own {
    other.span.start < comment.span.start and other.span.end.line == own
  } else {
    other.span.start > comment.span.start and other.span.start.line == own
  })

  is_in_token = nodes.any(node => {
    node.span.start.line < line < node.span.end.line
      and not node.is_container
      and not @nodes.any(child => child.parent == node.id)
      and not node.span.covers(comment.span)
  })

  used.any(each => each < line)
    and used.any(each => each > line)
    and not (used.has(line) or is_nearer or is_in_token)
}

fn with_comments(line: Str, start: Int, puts: [Put]) -> Text {
  var text = "", done = 0
  for point, here in puts.sorted_by(put => put.point).group_by(put => put.point - start) {
    text.add(line[done..point])
    before = line[..point].char_list().last() else ' '
    after = line[point..].char_list().first() else ' '
    if not (before.is_space() or "([\{".contains("{before}")) { text.add(" ") }
    text.add(here.map(put => put.placed.comment.text).join(" "))
    if not (after.is_space() or ")]},;".contains("{after}")) { text.add(" ") }
    done = point
  }

  text + line[done..]
}

// Returns a comment's own line. A continuation is lined up with the comment that ends the last row.
fn Sketch.row(self, put: Put, rows: [Row], ending: Str) -> Row {
  comment = put.placed.comment
  var indentation = put.indentation
  if put.placed.is_continuation {
    continued = @comments.last_where(each => each.span.start < comment.span.start)?.text
    line = rows[rows.size - 1].text.split('\n').last() else ""
    before = line.strip_suffix(continued else "") else panic("another comment is between the two")
    indentation = before.char_list().map(char => if char == '\t' { "\t" } else { " " }).join("")
  }

  (first, last) = (comment.span.start.line, comment.span.end.line)
  above = @is_blank_beside(comment, first - 1, first)
  below = @is_blank_beside(comment, last + 1, last)
  Row { text: indentation + comment.text, ending, above, below }
}

fn plain_put_back(sketch: Sketch, homes: Homes<Text>, printout: Printout) -> Text {
  lines = printout.lines()
  in_order = comments_in_print(homes, printout.nodes)
  is_all_comments = printout.code is "" | "\n" | "\r\n" and not in_order.is_empty()
  puts = if is_all_comments {
    in_order.map(placed => Put { placed, row: 0 })
  } else {
    printout.puts(lines, in_order)
  }

  ending = if lines[0].ending == "\r\n" or printout.code == "\r\n" { "\r\n" } else { "\n" }
  var rows = List<Row>(), start = 0
  for at in 0..=lines.size {
    for put in puts.filter(each => each.row == at * 3) { rows.push(sketch.row(put, rows, ending)) }

    if is_all_comments { break }
    line = lines.get(at) else break
    var text = with_comments(line.text, start, puts.filter(put => put.row == at * 3 + 1))
    at_end = puts.filter(each => each.row == at * 3 + 2)
    on_line = (at_end.find_last_where(put => not put.placed.is_continuation) else -1) + 1
    for put in at_end[..on_line] { text.add("  {put.placed.comment.text}") }

    start += line.text.size + line.ending.size

    // The last line has no break, unless a token that ends the code takes one in.
    if line.ending != "" {
      rows.push(Row { text, ending: line.ending })
    } else if text != "" {
      rows.push(
        if text.ends_with("\n") {
          Row { text: text[..text.size - 1], ending: "\n" }
        } else {
          Row { text, ending }
        }
      )
    }

    for put in at_end[on_line..] { rows.push(sketch.row(put, rows, ending)) }
  }

  var result = ""
  for at, row in rows {
    if rows.get(at - 1) is some(previous) and (previous.below or row.above) {
      beside = [previous.text.split('\n').last() else "", row.text.cut('\n').0]
      if not beside.any(each => unicode.trim(each).is_empty()) { result.add(ending) }
    }

    result.add(row.text)
    if at < rows.size - 1 or printout.code.ends_with("\n") or is_all_comments {
      result.add(row.ending)
    }
  }

  result
}

test "putting comments back agrees with the plain version" (seed: u32) {
  var rng = random.new(seed)
  for _ in 0..10 {
    (sketch, homes, printout) = draw_printed(edit rng, reorders: false)
    expect homes.put_back(printout.code, printout.ranges, step)
      == plain_put_back(sketch, homes, printout)
  }
}
