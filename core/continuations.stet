// Finds the comments that carry a line's comment on to the next line, lined up beneath it.

import ./outline { Outline }
import ./span { Comment, Position }

// Returns the index of each comment's first comment, which is its own if it's no continuation. The
// comments have to be in source order.
pub fn find_firsts(comments: [Comment], outline: Outline) -> List<Size> {
  var firsts = List<Size>()
  for at, comment in comments {
    is_continuation = at > 0
      and is_beneath(comment, comments[at - 1])
      and comments[firsts[at - 1]].ends_line()
      and comments.get(at + 1)?.span.start.line != comment.span.start.line
      and not is_above_next_node(comment.span.start, outline)
    firsts.push(if is_continuation { firsts[at - 1] } else { at })
  }

  firsts
}

fn is_beneath(comment: Comment, above: Comment) -> Bool {
  start = comment.span.start
  start.column == above.span.start.column
    and start.line - 1 == above.span.start.line
    and comment.stands_alone()
    and not comment.spans_lines()
    and not above.spans_lines()
}

// A comment that's lined up with the node that it would lead is taken to be about that node.
fn is_above_next_node(start: Position, outline: Outline) -> Bool {
  outline.edges.get(outline.edges_before(start)) is some(edge)
    and edge.is_start
    and edge.position.column == start.column
}
