// Puts many comments back into code of awkward shapes. Work that grew with the square of its size
// would take hours, and recursion would run out of stack.
import comments { NewNode, Node, NodeRange, Source, attach }

const count = 300_000

// The code of a tree. Node `at` has the id `at + 1`, and the range `start + at * step` up to
// `end + at * end_step`.
data Shape { text: Text, start: Int = 0, step: Int, end: Int, end_step: Int }

fn main() {
  statements = Shape { text: "a # x\n".repeat(count), step: 6, end: 1, end_step: 6 }
  lines = Shape { text: "a\n".repeat(count), step: 2, end: 1, end_step: 2 }
  one_line = Shape { ..lines, text: "a;".repeat(count) }
  check("a line each", statements, lines, "a  # x\n".repeat(count))
  check("one line", statements, one_line, one_line.text + "  # x".repeat(count))

  above = Shape { text: "\n# x\na\n".repeat(count), start: 5, step: 7, end: 6, end_step: 7 }
  check("above one line", above, one_line, "# x\n\n".repeat(count - 1) + "# x\n" + one_line.text)

  among = Shape { text: "# x a;".repeat(count), start: 4, step: 6, end: 5, end_step: 6 }
  check("among one line", among, one_line, "# x a; ".repeat(count).trim_end())

  // Each node is printed as nothing, so each comment's point moves back over all the space so far.
  commas = Shape { text: "a\n, # x\n".repeat(count), step: 8, end: 1, end_step: 8 }
  spaces = Shape { text: " ".repeat(count), step: 1, end: 0, end_step: 1 }
  check("white space", commas, spaces, spaces.text + "  # x".repeat(count))

  // One comment has code after it, so the order keeps the rest from taking the deep indentation.
  pushed = Shape {
    text: "# x ;\n" + "# x\n".repeat(count) + "a;".repeat(count),
    start: count * 4 + 6,
    step: 2,
    end: count * 4 + 7,
    end_step: 2,
  }

  indented = Shape {
    text: spaces.text + one_line.text,
    start: count,
    step: 2,
    end: count + 1,
    end_step: 2,
  }

  check(
    "deep indentation",
    pushed,
    indented,
    "{spaces.text}# x {one_line.text}{"  # x".repeat(count)}",
  )

  closers = "]".repeat(count)
  nested = Shape { text: "[ # x\n".repeat(count) + closers, step: 6, end: count * 7, end_step: -1 }
  flat = Shape { text: "[".repeat(count) + closers, step: 1, end: count * 2, end_step: -1 }
  check("nested", nested, flat, flat.text + "  # x".repeat(count))
  check_continuations(lines, one_line)
  check_orphans()
}

// Each statement but the last is deleted, and leaves a comment that had code after it.
fn check_orphans() {
  text = "# x a;\n".repeat(count) + "# x\nb\n"
  source = Source(text)
  nodes = List.filled_by(count + 1, at => {
    span = source.span(at * 7 + 4, at * 7 + 5)
    Node { id: at + 1, parent: 0, span, is_container: false }
  })

  attached =
    attach(0, nodes, source.comments(List.filled_by(count + 1, at => (at * 7, at * 7 + 3))))
  homes = attached.rehome(0, [NewNode { id: 1, parent: 0, is_container: false }], [(count + 1, 1)])
  started = Clock.monotonic()
  result = homes.put_back("b\n", [NodeRange { id: 1, start: 0, end: 1 }], "    ")
  Console.print("orphans: {Clock.monotonic() - started}")
  if result != "# x\n".repeat(count + 1) + "b\n" { panic("orphans: the result is wrong") }
}

fn check_continuations(lines: Shape, one_line: Shape) {
  pairs = Shape { text: "a # x\n  # x\n".repeat(count), step: 12, end: 1, end_step: 12 }
  check("each continued", pairs, lines, "a  # x\n   # x\n".repeat(count))

  // Only the last continuation gets a line of its own.
  joined = one_line.text + "  # x".repeat(count * 2 - 1)
  check("continued on one line", pairs, one_line, "{joined}\n{" ".repeat(joined.size - 3)}# x")

  // The comment at the file's opening is continued on many lines.
  chain = "; # x\n" + "  # x\n".repeat(count)
  above = Shape { ..lines, text: chain + lines.text, start: chain.size, end: chain.size + 1 }
  check("one long chain", above, lines, "a  # x\n" + "   # x\n".repeat(count) + lines.text[2..])
}

fn Shape.range(self, at: Int) -> NodeRange<Int> {
  NodeRange { id: at + 1, start: @start + at * @step, end: @end + at * @end_step }
}

// Each "# x" in the source is a comment, and may have code after it.
fn check(name: Str, before: Shape, code: Shape, expected: Str) {
  source = Source(before.text)
  is_nested = before.end_step < 0
  nodes = List.filled_by(count, at => {
    range = before.range(at)
    span = source.span(range.start, range.end)
    Node { id: range.id, parent: if is_nested { at } else { 0 }, span, is_container: is_nested }
  })

  var found = List<(Int, Int)>()
  for at, byte in before.text.bytes {
    if byte == '#' { found.push((at, at + 3)) }
  }

  homes = attach(0, nodes, source.comments(found)).homes
  started = Clock.monotonic()
  result = homes.put_back(code.text, List.filled_by(count, at => code.range(at)), "    ")
  Console.print("{name}: {Clock.monotonic() - started}")
  if result != expected { panic("{name}: the result is wrong") }
}
