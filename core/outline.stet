// A tree laid flat, as the starts and ends of its nodes in source order. Every comment stands in
// the gap between two of these edges, which say what's around it without any walk of the tree.

import ./problem { Problem }
import ./span { Position, Span }
import ./tree { Link, file, list_index }

pub data Edge { position: Position, node: Size, is_start: Bool }

// The place of a comment: the innermost node around it, and that node's children on either side.
// `index` counts the edges that come before it.
pub data Gap { index: Size, around: Size, previous: Size?, next: Size? }

// The file has no edges, since it takes in everything. Nor has a node of no width, such as one that
// a parser makes up for a missing token, since it has no code that a comment could be about.
pub type Outline { pub readonly edges: List<Edge>, parents: List<Size>, spans: List<Span> }

// `spans` has an item for each node but the file.
pub fn Outline.new(links: [Link], take spans: List<Span>) -> Outline fails Problem {
  require links.size == spans.size + 1

  var outline = Outline { edges: [], parents: links.map(link => link.parent), spans }
  for node in 1..links.size { outline.add_edges(node) }

  // Where edges meet, ends come first, from the inside out, and then starts, from the outside in.
  outline.edges.sort_by(edge => {
    (edge.position, if edge.is_start { edge.node } else { -edge.node })
  })

  outline.refuse_overlaps()
  outline
}

fn Outline.add_edges(edit self, node: Size) fails Problem {
  span = @span(node)
  if span.end < span.start { fail :backward_span(list_index(node)) }

  parent = @parents[node]
  if parent != file and (span.start < @span(parent).start or @span(parent).end < span.end) {
    fail :outside_parent(list_index(node))
  }

  if span.start < span.end {
    @edges.push(Edge { position: span.start, node, is_start: true })
    @edges.push(Edge { position: span.end, node, is_start: false })
  }
}

// If two nodes overlapped, a comment that's in both would have no one place in the tree.
fn Outline.refuse_overlaps(self) fails Problem {
  var innermost: Size = file
  for edge in @edges {
    if edge.is_start and @parents[edge.node] != innermost {
      fail :nodes_overlap(list_index(innermost), list_index(edge.node))
    }

    innermost = @innermost_after(edge)
  }
}

fn Outline.innermost_after(self, edge: Edge) -> Size {
  if edge.is_start { edge.node } else { @parents[edge.node] }
}

pub fn Outline.span(self, node: Size) -> Span {
  require node != file

  @spans[list_index(node)]
}

// Finds the gap that holds a comment.
pub fn Outline.gap_around(self, comment: Span) -> Gap fails Problem {
  index = @edges.partition_point(edge => edge.position <= comment.start)
  var gap = Gap { index, around: file, previous: none, next: none }
  if @edges.get(index - 1) is some(before) {
    gap.around = @innermost_after(before)
    if not before.is_start { gap.previous = before.node }
  }

  if @edges.get(index) is some(after) {
    if after.position < comment.end {
      fail :comment_crosses_node(comment.start, list_index(after.node))
    }

    if after.is_start { gap.next = after.node }
  }

  gap
}
