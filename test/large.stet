// Runs large trees of awkward shapes through the package. Work that grew with the square of their
// size would take hours, and recursion would run out of stack.
import comments { Comment, NewNode, Node, Position, Side, Source, Span, attach }
import ./offsets { ranges_of }

const count = 300_000

fn main() {
  check("a line each", statements("a # x\n".repeat(count)))
  check("one line", statements("a # x ".repeat(count)))
  check("after commas", after_commas())
  check("one gap", statements("# x\n".repeat(count)))

  // Below the only node, keywords' comments take turns with ones that start a line.
  check("keywords in one gap", statements("a\n" + ", # x\n  # x\n".repeat(count / 2)))
  check("one long continued comment", statements("a # x\n" + "  # x\n".repeat(count - 1)))
  check("nested", nested())
  check_openings()
}

type Input = (List<Node<Int>>, List<Comment>)

fn comments_of(text: Str) -> List<Comment> { Source(text).comments(ranges_of("# x", text)) }

// Each "a" is a node at the top level.
fn statements(text: Str) -> Input {
  source = Source(text)
  var nodes = List<Node<Int>>()
  for at, (start, end) in ranges_of("a", text) {
    nodes.push(Node { id: at + 1, parent: 0, span: source.span(start, end), is_container: false })
  }

  (nodes, comments_of(text))
}

// Every other node has no width, and a comment follows the comma on the line below each.
fn after_commas() -> Input {
  var input = statements("a\n, # x\n".repeat(count))
  for at, edit node in input.0 {
    if at % 2 == 0 { node.span.end = node.span.start }
  }

  input
}

// Each node starts a line that ends with a comment, and holds all the later ones.
fn nested() -> Input {
  end = Position { line: count + 1, column: 2 }
  nodes = List.filled_by(count, at => {
    span = Span { start: Position { line: at + 1, column: 1 }, end }
    Node { id: at + 1, parent: at, span, is_container: true }
  })

  (nodes, comments_of("[ # x\n".repeat(count)))
}

// Keeps every thousandth node, and deletes the rest.
fn check(name: Str, input: Input) {
  (nodes, given) = input
  started = Clock.monotonic()
  kept = nodes.filter(node => node.id % 1000 == 0)
  new_nodes = kept.map(node => NewNode { id: node.id, parent: 0, is_container: true })
  homes = attach(0, nodes, given).rehome(0, new_nodes, kept.map(node => (node.id, node.id)))
  Console.print("{name}: {Clock.monotonic() - started}")
  if homes.all.map(placed => placed.comment) != given { panic("{name}: the comments changed") }
}

// Each statement loses the part that its first line's comment trails, and keeps the one below.
fn check_openings() {
  statement = "(a # x\nb)"
  text = "{statement}\n".repeat(count)
  source = Source(text)
  parts = [ranges_of(statement, text), ranges_of("a", text), ranges_of("b", text)]
  var nodes = List<Node<Int>>()
  for at in 0..count {
    id = at * 3 + 1
    for index, ranges in parts {
      span = source.span(ranges[at].0, ranges[at].1)
      parent = if index == 0 { 0 } else { id }
      nodes.push(Node { id: id + index, parent, span, is_container: false })
    }
  }

  given = comments_of(text)
  started = Clock.monotonic()
  kept = nodes.filter(node => node.id % 3 != 2)
  new_nodes = kept.map(node => NewNode { id: node.id, parent: node.parent, is_container: false })
  homes = attach(0, nodes, given).rehome(0, new_nodes, kept.map(node => (node.id, node.id)))
  Console.print("openings: {Clock.monotonic() - started}")
  if homes.all.map(placed => (placed.owner, placed.side))
      != List.filled_by(count, at => (at * 3 + 1, Side.opening)) {
    panic("openings: a comment left its line")
  }
}
