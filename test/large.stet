// Runs large trees of awkward shapes through the package. Work that grew with the square of their
// size would take hours, and recursion would run out of stack.
import comments { Comment, NewNode, Node, Position, Side, Source, Span, attach }

const count = 300_000

fn main() {
  check("a line each", statements("a # x\n"))
  check("one line", statements("a # x "))
  check("after commas", after_commas())
  check("one gap", ([], Source("# x\n".repeat(count)).comments(ranges(4, 0))))
  check("keywords in one gap", keywords_in_one_gap())
  check("one long continued comment", continued())
  check("nested", nested())
  check_openings()
}

type Input = (List<Node<Int>>, List<Comment>)

fn ranges(step: Int, offset: Int) -> List<(Int, Int)> {
  List.filled_by(count, at => (at * step + offset, at * step + offset + 3))
}

fn statements(statement: Str) -> Input {
  text = statement.repeat(count)
  source = Source(text)
  var nodes = List<Node<Int>>()
  for at in 0..count {
    span = source.span(at * 6, at * 6 + 1)
    nodes.push(Node { id: at + 1, parent: 0, span, is_container: false })
  }

  (nodes, source.comments(ranges(6, 2)))
}

// Every other node has no width, and a comment follows the comma on the line below each.
fn after_commas() -> Input {
  text = "a\n, # x\n".repeat(count)
  source = Source(text)
  var nodes = List<Node<Int>>()
  for at in 0..count {
    span = source.span(at * 8, at * 8 + at % 2)
    nodes.push(Node { id: at + 1, parent: 0, span, is_container: false })
  }

  (nodes, source.comments(ranges(8, 4)))
}

// Below the only node, keywords' comments take turns with ones that start a line.
fn keywords_in_one_gap() -> Input {
  text = "a\n" + ", # x\n  # x\n".repeat(count / 2)
  source = Source(text)
  node = Node<Int> { id: 1, parent: 0, span: source.span(0, 1), is_container: false }
  ([node], source.comments(ranges(6, 4)))
}

// Every comment but the first continues the one above it.
fn continued() -> Input {
  text = "a # x\n" + "  # x\n".repeat(count - 1)
  source = Source(text)
  node = Node<Int> { id: 1, parent: 0, span: source.span(0, 1), is_container: false }
  ([node], source.comments(ranges(6, 2)))
}

// Each node starts a line that ends with a comment, and holds all the later ones.
fn nested() -> Input {
  end = Position { line: count + 1, column: 2 }
  nodes = List.filled_by(count, at => {
    span = Span { start: Position { line: at + 1, column: 1 }, end }
    Node { id: at + 1, parent: at, span, is_container: true }
  })

  (nodes, Source("[ # x\n".repeat(count)).comments(ranges(6, 2)))
}

// Keeps every thousandth node, and deletes the rest.
fn check(name: Str, input: Input) {
  (nodes, given) = input
  started = Clock.monotonic()
  kept = nodes.filter(node => node.id % 1000 == 0)
  new_nodes = kept.map(node => NewNode { id: node.id, parent: 0, is_container: true })
  homes = attach(0, nodes, given).rehome(0, new_nodes, kept.map(node => (node.id, node.id)))
  Console.print("{name}: {Clock.monotonic() - started}")
  if homes.all.map(placed => placed.comment) != given { panic("{name}: the comments changed") }
}

// Each statement loses the part that its first line's comment trails, and keeps the one below.
fn check_openings() {
  text = "(a # x\nb)\n".repeat(count)
  source = Source(text)
  var nodes = List<Node<Int>>()
  for at in 0..count {
    id = at * 3 + 1
    for (offset, parent, start, end) in [(0, 0, 0, 9), (1, id, 1, 2), (2, id, 7, 8)] {
      span = source.span(at * 10 + start, at * 10 + end)
      nodes.push(Node { id: id + offset, parent, span, is_container: false })
    }
  }

  given = source.comments(ranges(10, 3))
  started = Clock.monotonic()
  kept = nodes.filter(node => node.id % 3 != 2)
  new_nodes = kept.map(node => NewNode { id: node.id, parent: node.parent, is_container: false })
  homes = attach(0, nodes, given).rehome(0, new_nodes, kept.map(node => (node.id, node.id)))
  Console.print("openings: {Clock.monotonic() - started}")
  if homes.all.map(placed => (placed.owner, placed.side))
      != List.filled_by(count, at => (at * 3 + 1, Side.opening)) {
    panic("openings: a comment left its line")
  }
}
