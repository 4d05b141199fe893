// Puts many comments back into code of awkward shapes. Work that grew with the square of its size
// would take hours, and recursion would run out of stack.
import comments { Attachment, NewNode, Node, NodeRange, Source, attach }
import ./offsets { ranges_of }

const count = 300_000

// The code of a tree. The node of `ranges[at]` has the id `at + 1`. If they're nested, each is a
// container that holds the next.
data Shape { text: Text, ranges: List<(Int, Int)>, is_nested: Bool = false }

// Each "a" is a node at the top level.
fn flat(text: Str) -> Shape { Shape { text, ranges: ranges_of("a", text) } }

// Each pair of square brackets is a node, and they all open before any closes.
fn nested(text: Str) -> Shape {
  (openers, closers) = (ranges_of("[", text), ranges_of("]", text).reversed())
  ranges = List.filled_by(openers.size, at => (openers[at].0, closers[at].1))
  Shape { text, ranges, is_nested: true }
}

fn main() {
  statements = flat("a # x\n".repeat(count))
  lines = flat("a\n".repeat(count))
  one_line = flat("a;".repeat(count))
  check("a line each", statements, lines, "a  # x\n".repeat(count))
  check("one line", statements, one_line, one_line.text + "  # x".repeat(count))

  above = flat("\n# x\na\n".repeat(count))
  check("above one line", above, one_line, "# x\n\n".repeat(count - 1) + "# x\n" + one_line.text)

  among = flat("# x a;".repeat(count))
  check("among one line", among, one_line, "# x a; ".repeat(count).trim_end())

  // Each node is printed as nothing, so each comment's point moves back over all the space so far.
  commas = flat("a\n, # x\n".repeat(count))
  spaces = Shape { text: " ".repeat(count), ranges: List.filled_by(count, at => (at, at)) }
  check("white space", commas, spaces, spaces.text + "  # x".repeat(count))

  // One comment has code after it, so the order keeps the rest from taking the deep indentation.
  check(
    "deep indentation",
    flat("# x ;\n" + "# x\n".repeat(count) + one_line.text),
    flat(spaces.text + one_line.text),
    "{spaces.text}# x {one_line.text}{"  # x".repeat(count)}",
  )

  closers = "]".repeat(count)
  opened = nested("[ # x\n".repeat(count) + closers)
  packed = nested("[".repeat(count) + closers)
  check("nested", opened, packed, packed.text + "  # x".repeat(count))
  check_continuations(lines, one_line)
  check_orphans()
}

// Each statement but the last is deleted, and leaves a comment that had code after it.
fn check_orphans() {
  attached = flat("# x a;\n".repeat(count) + "# x\na\n").attached()
  homes = attached.rehome(0, [NewNode { id: 1, parent: 0, is_container: false }], [(count + 1, 1)])
  code = flat("a\n")
  started = Clock.monotonic()
  result = homes.put_back(code.text, code.node_ranges(), "    ")
  Console.print("orphans: {Clock.monotonic() - started}")
  if result != "# x\n".repeat(count + 1) + code.text { panic("orphans: the result is wrong") }
}

fn check_continuations(lines: Shape, one_line: Shape) {
  pairs = flat("a # x\n  # x\n".repeat(count))
  check("each continued", pairs, lines, "a  # x\n   # x\n".repeat(count))

  // Only the last continuation gets a line of its own.
  ahead = one_line.text + "  # x".repeat(count * 2 - 2) + "  "
  check("continued on one line", pairs, one_line, "{ahead}# x\n{" ".repeat(ahead.size)}# x")

  // The comment at the file's opening is continued on many lines.
  above = flat("; # x\n" + "  # x\n".repeat(count) + lines.text)
  expected = "a  # x\n" + "   # x\n".repeat(count) + "a\n".repeat(count - 1)
  check("one long chain", above, lines, expected)
}

fn Shape.node_ranges(self) -> List<NodeRange<Int>> {
  List.filled_by(@ranges.size, at => {
    NodeRange { id: at + 1, start: @ranges[at].0, end: @ranges[at].1 }
  })
}

// Each "# x" in the source is a comment, and may have code after it.
fn Shape.attached(self) -> Attachment<Int> {
  source = Source(@text)
  nodes = @node_ranges().map(range => Node {
    id: range.id,
    parent: if @is_nested { range.id - 1 } else { 0 },
    span: source.span(range.start, range.end),
    is_container: @is_nested,
  })

  attach(0, nodes, source.comments(ranges_of("# x", @text)))
}

fn check(name: Str, before: Shape, code: Shape, expected: Str) {
  homes = before.attached().homes
  started = Clock.monotonic()
  result = homes.put_back(code.text, code.node_ranges(), "    ")
  Console.print("{name}: {Clock.monotonic() - started}")
  if result != expected { panic("{name}: the result is wrong") }
}
