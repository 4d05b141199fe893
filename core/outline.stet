// A tree laid flat, as the starts and ends of its nodes in source order. Every comment stands in
// the gap between two of these edges, which say what's around it without any walk of the tree.

part proofs/outline

import ./problem { Problem }
import ./span { Position, Span }
import ./tree { Link, file, list_index, parents_come_first }

// `subject` is the node that a comment right beside the edge would be about. That's the edge's own
// node, unless the code there is better seen as a descendant's.
pub data Edge { position: Position, node: Size, is_start: Bool, subject: Size }

// The place of a comment: the innermost node around it, and the edges of that node's children on
// either side. `index` counts the edges that come before it.
pub data Gap { index: Size, around: Size, previous: Edge?, next: Edge? }

// The file has no edges, since it takes in everything. Nor has a node of no width, such as one that
// a parser makes up for a missing token, since it has no code that a comment could be about.
pub type Outline {
  pub readonly edges: List<Edge>,
  pub readonly parents: List<Size>,
  pub readonly spans: List<Span>,

  // The nodes of no width, as their parent, position and number, in that order.
  points: List<(Size, Position, Size)>,
}
  claim is_nested(@parents, @spans) and are_apart(@parents, @spans)
  claim are_edges(@edges, @spans) and is_in_edge_order(@edges)
  claim is_walk(@edges, @parents)
  claim every count in 0..=@edges.size { is_open_path(@edges, count, @parents, @spans) }
  claim every edge in @edges { is_subjects_edge(edge, @spans) }
  claim only_shared_ends_are_left(@edges)
  claim are_points(@points, @parents, @spans) and is_in_point_order(@points)

// `spans` has an item for each node but the file.
pub fn Outline.new(links: [Link], take spans: List<Span>) -> Outline fails Problem {
  require links.size == spans.size + 1
  proved require parents_come_first(links)
  claim succeeds
    == (is_nested(links.map(link => link.parent), old spans)
      and are_apart(links.map(link => link.parent), old spans))
  claim if succeeds {
    result.spans == old spans and result.parents == links.map(link => link.parent)
  }

  parents = links.map(link => link.parent)
  var edges = edges_of(parents, spans)
  sort_edges(edit edges, proof_only(spans))
  refuse_overlaps(edges, parents, proof_only(spans))
  find_subjects(edit edges, links, spans)
  Outline { edges, points: points_of(parents, spans), parents, spans }
}

fn points_of(parents: [Size], spans: [Span]) -> List<(Size, Position, Size)> {
  proved require parents.size == spans.size + 1
  claim are_points(result, parents, spans) and is_in_point_order(result)

  var points = List<(Size, Position, Size)>()
  for node in 1..parents.size {
    invariant are_points(points, parents[..node], spans[..node - 1])

    span = spans[list_index(node)]
    if span.start == span.end { points.push((parents[node], span.start, node)) }
  }

  points.sort()
  points
}

fn edges_of(parents: [Size], spans: [Span]) -> List<Edge> fails Problem {
  require parents.size == spans.size + 1
  proved require every node in 1..parents.size { parents[node] < node }
  claim succeeds == is_nested(parents, spans)
  claim if succeeds { are_edges(result, spans) and are_distinct(result) }
  claim if succeeds {
    every edge in result { edge.subject == edge.node }
  }

  var edges = List<Edge>()
  for node in 1..parents.size {
    span = spans[list_index(node)]
    if span.end < span.start { fail :backward_span(list_index(node)) }

    parent = parents[node]
    if parent != file and not spans[list_index(parent)].covers(span) {
      fail :outside_parent(list_index(node))
    }

    if span.start < span.end {
      edges.push(Edge { position: span.start, node, is_start: true, subject: node })
      edges.push(Edge { position: span.end, node, is_start: false, subject: node })
    }
  }

  edges
}

// Where edges meet, ends come first, from the inside out, and then starts, from the outside in.
fn sort_edges(edit edges: List<Edge>, spans: ProofOnly<List<Span>>) {
  proved require are_edges(edges, spans) and are_distinct(edges)
  claim is_permutation(edges, old edges) and are_edges(edges, spans) and is_in_edge_order(edges)

  edges.sort_by(edge => (edge.position, if edge.is_start { edge.node } else { -edge.node }))
}

// If two nodes overlapped, a comment that's in both would have no one place in the tree.
fn refuse_overlaps(edges: [Edge], parents: [Size], spans: ProofOnly<List<Span>>) fails Problem {
  proved require is_nested(parents, spans) and are_edges(edges, spans) and is_in_edge_order(edges)
  claim succeeds == are_apart(parents, spans)
  claim if succeeds { is_walk(edges, parents) }
  claim if succeeds {
    every count in 0..=edges.size { is_open_path(edges, count, parents, spans) }
  }

  var innermost: Size = file
  for at, edge in edges {
    invariant innermost == innermost_at(edges, at, parents)

    // A node only starts when its parent is innermost, so no sibling of it is still open.
    invariant are_apart_so_far(edges, at, parents, spans)

    proof next_edge(edges, at, parents, spans)
    if edge.is_start and parents[edge.node] != innermost {
      fail :nodes_overlap(list_index(innermost), list_index(edge.node))
    }

    innermost = innermost_after(edge, parents)
  }
}

fn innermost_after(edge: Edge, parents: [Size]) -> Size {
  if edge.is_start { edge.node } else { parents[edge.node] }
}

// In Python, a function and its body both end where the last statement does, but a comment at the
// end of that line is about the statement. So a node leaves its end to a last child that starts on
// a later line, and a container without brackets leaves both of its edges to its children.
fn find_subjects(edit edges: List<Edge>, links: [Link], spans: [Span]) {
  proved require are_edges(edges, spans) and is_in_edge_order(edges)
  proved require every edge in edges { edge.subject == edge.node }
  claim every edge in edges { is_subjects_edge(edge, spans) }
  claim only_subjects_differ(old edges, edges) and only_shared_ends_are_left(edges)

  var starts_with_child = List.filled(links.size, false)
  var lacks_brackets = List.filled(links.size, false)
  for at in 1..edges.size {
    invariant share_their_starts(old edges, starts_with_child)
      and share_their_starts(old edges, lacks_brackets)

    before = edges[at - 1]
    edge = edges[at]
    if before.position != edge.position { continue }
    if before.is_start { starts_with_child[before.node] = true }
    if before.is_start or edge.is_start { continue }

    // Both are ends, so `before` is the end of this node's last child.
    lacks_brackets[edge.node] = links[edge.node].is_container and starts_with_child[edge.node]
    starts_later =
      spans[list_index(before.node)].start.line > spans[list_index(edge.node)].start.line
    if lacks_brackets[edge.node] or starts_later or before.subject != before.node {
      edges[at].subject = before.subject
    }
  }

  for at in reverse 0..edges.size {
    if edges[at].is_start and lacks_brackets[edges[at].node] {
      edges[at].subject = edges[at + 1].subject
    }
  }
}

// Whether the code at an edge is its own node's, and not just that of a child which shares the
// edge.
pub fn Outline.has_own_code(self, index: Size) -> Bool {
  proved require index < @edges.size
  claim if @has_code_at(@edges[index].node, @edges[index].position) { result }

  edge = @edges[index]
  if edge.is_start {
    @edges[index + 1].position != edge.position
  } else {
    edge.subject == edge.node
  }
}

// Counts the edges before a comment that starts here.
pub fn Outline.edges_before(self, start: Position) -> Size {
  claim result <= @edges.size
    and every at, edge in @edges { (at < result) == (edge.position <= start) }

  @edges.partition_point(edge => edge.position <= start)
}

// These two count children of no width, such as an empty body, since a keyword may lead up to one.
// This one says whether any child of the gap's node ends above the line, given that none with
// width ends on it.
pub fn Outline.has_child_above(self, gap: Gap, line: Size) -> Bool {
  first = @points.get(@points.partition_point(point => point.0 < gap.around))
  gap.previous is not none
    or (first is some((parent, position, _)) and parent == gap.around and position.line < line)
}

// Returns the first child of the gap's node that starts after a position in the gap.
pub fn Outline.child_after(self, gap: Gap, start: Position) -> Size? {
  proved require @is_gap_of(gap, Span { start, end: start })
    and (if gap.next is some(edge) { start < edge.position })
  claim if result is some(child) { @is_next_child(child, gap.around, start) }
  claim if result is none { gap.next is none }

  next = @points.get(@points.partition_point(point => (point.0, point.1) <= (gap.around, start)))
  if next is some((parent, position, node))
      and parent == gap.around
      and position <= (gap.next?.position else position) {
    return node
  }

  gap.next?.node
}

// Finds the gap that holds a comment.
pub fn Outline.gap_around(self, comment: Span) -> Gap fails Problem {
  claim fails == any span in @spans { span.cuts(comment) }
  claim if succeeds { @is_gap_at_its_index(result) }
  claim if succeeds and comment.has_width() { @is_gap_of(result, comment) }

  index = @edges_before(comment.start)
  var gap = Gap { index, around: file, previous: none, next: none }
  if @edges.get(index - 1) is some(before) {
    gap.around = innermost_after(before, @parents)
    if not before.is_start { gap.previous = before }
  }

  if @edges.get(index) is some(after) {
    if after.position < comment.end {
      fail :comment_crosses_node(comment.start, list_index(after.node))
    }

    if after.is_start { gap.next = after }
  }

  gap
}
