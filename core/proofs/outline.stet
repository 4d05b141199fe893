// What an Outline holds, and why a walk along the sorted edges always knows which node it's in.

part of outline

// No node ends before it starts, or reaches outside its parent.
pub spec fn is_nested(parents: [Size], spans: [Span]) -> Bool {
  parents.size == spans.size + 1 and every node in 1..parents.size {
    parents[node] < node
      and spans[node - 1].start <= spans[node - 1].end
      and (parents[node] == file or spans[parents[node] - 1].covers(spans[node - 1]))
  }
}

// No two siblings with width overlap.
pub spec fn are_apart(parents: [Size], spans: [Span]) -> Bool {
  parents.size == spans.size + 1 and every a in 1..parents.size {
    every b in 1..parents.size {
      if a != b
          and parents[a] == parents[b]
          and spans[a - 1].has_width()
          and spans[b - 1].has_width() {
        spans[a - 1].is_apart_from(spans[b - 1])
      }
    }
  }
}

// The edge's subject starts or ends there too.
spec fn is_subjects_edge(edge: Edge, spans: [Span]) -> Bool {
  is_edge(Edge { ..edge, node: edge.subject }, spans)
}

// Whether the node is one with width, and a child of the other.
pub spec fn Outline.is_child(self, node: Int, parent: Int) -> Bool {
  1 <= node <= @spans.size and @spans[node - 1].has_width() and @parents[node] == parent
}

// Of the parent's children that start after the position, with width or not, it's the first.
pub spec fn Outline.is_next_child(self, child: Int, parent: Int, position: Position) -> Bool {
  if not (1 <= child <= @spans.size and @parents[child] == parent) { return false }
  span = @spans[child - 1]
  position < span.start and every other in 1..@parents.size {
    if @parents[other] == parent and position < @spans[other - 1].start {
      (span.start, span.end, child) <= (@spans[other - 1].start, @spans[other - 1].end, other)
    }
  }
}

// Whether the node starts or ends here, and none of its children does.
pub spec fn Outline.has_code_at(self, node: Int, position: Position) -> Bool {
  1 <= node <= @spans.size
    and @spans[node - 1].has_edge_at(position)
    and every child in 1..@parents.size {
      not (@parents[child] == node and @spans[child - 1].has_edge_at(position))
    }
}

// Whether no node with width starts or ends between an end and a later position.
pub spec fn Outline.is_clear(self, end: Position, position: Position) -> Bool {
  end <= position and every span in @spans { not span.comes_between(end, position) }
}

// The gap's node holds the comment. Each of its children with width is on one side of the comment,
// and no nearer than the gap's edge on that side.
pub spec fn Outline.is_gap_of(self, gap: Gap, comment: Span) -> Bool {
  (gap.around == file or (gap.around <= @spans.size and @spans[gap.around - 1].covers(comment)))
    and (if gap.previous is some(edge) {
      not edge.is_start
        and is_edge(edge, @spans)
        and is_subjects_edge(edge, @spans)
        and @is_child(edge.node, gap.around)
        and @is_clear(edge.position, comment.start)
    })
    and (if gap.next is some(edge) {
      edge.is_start
        and is_edge(edge, @spans)
        and is_subjects_edge(edge, @spans)
        and @is_child(edge.node, gap.around)
        and comment.end <= edge.position
    })
    and every child in 1..@parents.size {
      if @is_child(child, gap.around) {
        (gap.previous is some(before) and @spans[child - 1].end <= before.position)
          or (gap.next is some(after) and after.position <= @spans[child - 1].start)
      }
    }
}

// The index says which node a gap is in, and on which sides it has a neighbor.
pub spec fn Outline.is_gap_at_its_index(self, gap: Gap) -> Bool {
  gap.index <= @edges.size
    and gap.around == innermost_at(@edges, gap.index, @parents)
    and (gap.previous is none) == (gap.index == 0 or @edges[gap.index - 1].is_start)
    and (gap.next is none) == (gap.index == @edges.size or not @edges[gap.index].is_start)
}

// These are just the starts and ends of the nodes that have width.
spec fn are_edges(edges: [Edge], spans: [Span]) -> Bool {
  (every edge in edges { is_edge(edge, spans) }) and every node in 1..spans.size + 1 {
    if spans[node - 1].has_width() {
      (any edge in edges { edge.node == node and edge.is_start })
        and any edge in edges { edge.node == node and not edge.is_start }
    }
  }
}

spec fn is_edge(edge: Edge, spans: [Span]) -> Bool {
  1 <= edge.node <= spans.size
    and spans[edge.node - 1].has_width()
    and edge.position
      == if edge.is_start { spans[edge.node - 1].start } else { spans[edge.node - 1].end }
}

spec fn are_distinct(edges: [Edge]) -> Bool {
  every later in 0..edges.size {
    every earlier in 0..later { edges[earlier].rank() != edges[later].rank() }
  }
}

spec fn Edge.rank(self) -> Int {
  if @is_start { @node } else { -@node }
}

spec fn is_in_edge_order(edges: [Edge]) -> Bool {
  every later in 0..edges.size {
    every earlier in 0..later {
      edges[earlier].position < edges[later].position
        or (edges[earlier].position == edges[later].position
          and edges[earlier].rank() < edges[later].rank())
    }
  }
}

// Whether a walk that's done `count` edges has come to an edge with this position and rank.
spec fn has_passed(edges: [Edge], count: Int, position: Position, rank: Int) -> Bool {
  0 < count <= edges.size
    and (position < edges[count - 1].position
      or (position == edges[count - 1].position and rank <= edges[count - 1].rank()))
}

spec fn has_started(edges: [Edge], count: Int, node: Int, spans: [Span]) -> Bool {
  1 <= node <= spans.size
    and spans[node - 1].has_width()
    and has_passed(edges, count, spans[node - 1].start, node)
}

spec fn is_open(edges: [Edge], count: Int, node: Int, spans: [Span]) -> Bool {
  has_started(edges, count, node, spans)
    and not has_passed(edges, count, spans[node - 1].end, -node)
}

// The node that a walk is in after `count` edges.
spec fn innermost_at(edges: [Edge], count: Int, parents: [Size]) -> Int {
  if count <= 0 or count > edges.size { return file }
  edge = edges[count - 1]
  if edge.is_start {
    edge.node
  } else if edge.node < parents.size {
    parents[edge.node]
  } else {
    file
  }
}

// Each edge starts a child of the innermost node or ends that node.
spec fn is_walk(edges: [Edge], parents: [Size]) -> Bool {
  every at, edge in edges {
    edge.node < parents.size
      and innermost_at(edges, at, parents)
        == (if edge.is_start { parents[edge.node] } else { edge.node })
  }
}

// The open nodes are the innermost one and its ancestors.
spec fn is_open_path(edges: [Edge], count: Int, parents: [Size], spans: [Span]) -> Bool {
  innermost = innermost_at(edges, count, parents)
  (innermost == file or is_open(edges, count, innermost, spans)) and every a in 1..parents.size {
    if is_open(edges, count, a, spans) {
      a <= innermost and every b in a + 1..parents.size {
        if is_open(edges, count, b, spans) { a <= parents[b] }
      }
    }
  }
}

spec fn are_apart_so_far(edges: [Edge], count: Int, parents: [Size], spans: [Span]) -> Bool {
  every a in 1..parents.size {
    every b in 1..parents.size {
      if a != b
          and parents[a] == parents[b]
          and has_started(edges, count, a, spans)
          and has_started(edges, count, b, spans) {
        spans[a - 1].is_apart_from(spans[b - 1])
      }
    }
  }
}

// An edge starts or ends its own node, and no other.
proof fn changes_one_node(edges: [Edge], at: Int, spans: [Span]) {
  require are_edges(edges, spans), is_in_edge_order(edges), 0 <= at < edges.size
  claim every node in 1..spans.size + 1 {
    if node != edges[at].node {
      has_started(edges, at + 1, node, spans) == has_started(edges, at, node, spans)
        and is_open(edges, at + 1, node, spans) == is_open(edges, at, node, spans)
    }
  }

  claim has_started(edges, at, edges[at].node, spans) == not edges[at].is_start
  claim is_open(edges, at, edges[at].node, spans) == not edges[at].is_start
  claim is_open(edges, at + 1, edges[at].node, spans) == edges[at].is_start
}

// An open node that isn't the innermost has an open child.
proof fn has_open_child(
  edges: [Edge],
  count: Int,
  outer: Int,
  inner: Int,
  parents: [Size],
  spans: [Span],
) {
  require is_nested(parents, spans), is_open_path(edges, count, parents, spans)
  require outer == file or is_open(edges, count, outer, spans)
  require outer < inner, is_open(edges, count, inner, spans)
  claim any child in 1..parents.size {
    parents[child] == outer and is_open(edges, count, child, spans)
  }

  decreases inner

  if parents[inner] != outer {
    has_open_child(edges, count, outer, parents[inner], parents, spans)
  }
}

// An edge is out of turn only where siblings overlap, and otherwise the walk goes on.
proof fn next_edge(edges: [Edge], at: Int, parents: [Size], spans: [Span]) {
  require is_nested(parents, spans),
    are_edges(edges, spans),
    is_in_edge_order(edges),
    0 <= at < edges.size
  require is_open_path(edges, at, parents, spans), are_apart_so_far(edges, at, parents, spans)

  spec edge = edges[at]
  spec innermost = innermost_at(edges, at, parents)
  spec expected = if edge.is_start { parents[edge.node] } else { edge.node }
  claim if expected != innermost { edge.is_start and not are_apart(parents, spans) }
  claim if expected == innermost { is_open_path(edges, at + 1, parents, spans) }
  claim if expected == innermost { are_apart_so_far(edges, at + 1, parents, spans) }

  changes_one_node(edges, at, spans)
  if expected != innermost {
    has_open_child(edges, at, expected, innermost, parents, spans)
  }
}

spec fn only_subjects_differ(before: [Edge], after: [Edge]) -> Bool {
  after.size == before.size
    and every at, edge in after { edge == Edge { ..before[at], subject: edge.subject } }
}

// Where a marked node starts, so does the node of the next edge.
spec fn share_their_starts(edges: [Edge], is_marked: [Bool]) -> Bool {
  every at, edge in edges {
    if edge.is_start and edge.node < is_marked.size and is_marked[edge.node] {
      at + 1 < edges.size and edges[at + 1].position == edge.position
    }
  }
}

// These are just the nodes of no width.
spec fn are_points(points: [(Size, Position, Size)], parents: [Size], spans: [Span]) -> Bool {
  parents.size == spans.size + 1
    and (every point in points {
      1 <= point.2 <= spans.size
        and parents[point.2] == point.0
        and spans[point.2 - 1] == Span { start: point.1, end: point.1 }
    })
    and every node in 1..parents.size {
      if spans[node - 1].start == spans[node - 1].end {
        any point in points { point.2 == node }
      }
    }
}

spec fn is_in_point_order(points: [(Size, Position, Size)]) -> Bool {
  every later in 0..points.size {
    every earlier in 0..later { points[earlier] <= points[later] }
  }
}

// A node only leaves its end to another if the edge before it is at the same place.
spec fn only_shared_ends_are_left(edges: [Edge]) -> Bool {
  every at, edge in edges {
    edge.is_start
      or edge.subject == edge.node
      or (at > 0 and edges[at - 1].position == edge.position)
  }
}
