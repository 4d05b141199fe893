// Finds the blank lines beside each comment in the source.

import ../outline { Edge }
import ../span { Comment }
import ../tree { Link }

// Whether the line directly above a comment is blank, and whether the one below is.
pub data Margins { above: Bool, below: Bool }

// A line is blank if it's between two neighbors, and holds no node's edge and no comment. The
// comments have to be in source order.
pub fn find_margins(comments: [Comment], edges: [Edge], links: [Link]) -> List<Margins> {
  // These count the edges above a comment's first line, and those down to the end of its last.
  var margins = List<Margins>(), above = 0, through = 0
  for at, comment in comments {
    span = comment.span
    while above < edges.size and edges[above].position.line < span.start.line { above += 1 }
    while through < edges.size and edges[through].position.line <= span.end.line { through += 1 }

    // A line of a long string, say, that ends before the comment or starts after it isn't blank.
    is_token_above = edges.get(above) is some(edge)
      and not edge.is_start
      and links[edge.node].is_token()
      and edge.position <= span.start
    is_token_below = edges.get(through - 1) is some(edge)
      and edge.is_start
      and links[edge.node].is_token()
      and span.end <= edge.position

    to_previous = nearer(
      edges.get(above - 1).map(edge => span.start.line - edge.position.line),
      comments.get(at - 1).map(other => span.start.line - other.span.end.line),
    )
    to_next = nearer(
      edges.get(through).map(edge => edge.position.line - span.end.line),
      comments.get(at + 1).map(other => other.span.start.line - span.end.line),
    )

    margins.push(Margins {
      above: to_previous is some(lines) and lines > 1 and not is_token_above,
      below: to_next is some(lines) and lines > 1 and not is_token_below,
    })
  }

  margins
}

fn nearer(a: Int?, b: Int?) -> Int? {
  if a is some(first) and b is some(second) { min(first, second) } else { a else b }
}
