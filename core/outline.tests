import ./tree { Tree }

fn columns(start: Size, end: Size) -> Span {
  Span { start: Position { line: 1, column: start }, end: Position { line: 1, column: end } }
}

// Each node is its parent's number, and the columns where it starts and ends.
fn outline_of(nodes: [(Size, Size, Size)]) -> Outline {
  var shape = Tree<Int>.new(file)
  for at, (parent, _, _) in nodes { shape.add(at + 1, parent, false) }
  Outline(shape.links, nodes.map(((_, start, end)) => columns(start, end)))
}

fn Outline.neighbors(self, start: Size, end: Size) -> (Size, Size?, Size?) {
  gap = @gap_around(columns(start, end))
  (gap.around, gap.previous?.node, gap.next?.node)
}

test "a gap knows the node around it and the children beside it, in whatever order they came" {
  outline = outline_of([(0, 10, 50), (1, 30, 40), (1, 15, 20)])
  expect outline.neighbors(0, 10) == (0, none, 1)
  expect outline.neighbors(10, 12) == (1, none, 3)
  expect outline.neighbors(20, 30) == (1, 3, 2)
  expect outline.neighbors(32, 34) == (2, none, none)
  expect outline.neighbors(40, 50) == (1, 2, none)
  expect outline.neighbors(50, 60) == (0, 1, none)
}

test "of nodes that share an edge, the outermost is the neighbor" {
  outline = outline_of([(0, 10, 20), (1, 10, 20), (2, 10, 20), (0, 20, 30)])
  expect outline.neighbors(0, 5) == (0, none, 1)
  expect outline.neighbors(12, 15) == (3, none, none)
  expect outline_of([(0, 10, 20), (1, 10, 20)]).neighbors(25, 30) == (0, 1, none)
}

test "a node of no width is nobody's neighbor" {
  at: Size = each(5, 7, 8)
  expect outline_of([(0, 0, 5), (0, at, at)]).neighbors(6, 8) == (0, 1, none)
}

test "spans that don't form a tree are refused" {
  expect outline_of([(0, 5, 4)]) fails :backward_span(0)
  expect outline_of([(0, 5, 9), each((1, 4, 9), (1, 5, 10), (1, 2, 2))]) fails :outside_parent(1)
  expect outline_of([(0, 5, 9), each((0, 8, 12), (0, 5, 9), (0, 6, 7))]) fails :nodes_overlap(0, 1)
}

test "a comment can't cross a node's edge" {
  (start, end) = each((4, 6), (8, 10), (4, 10), (5, 10))
  expect outline_of([(0, 5, 9)]).neighbors(start, end) fails :comment_crosses_node(_, 0)
}
