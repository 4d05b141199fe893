// A continuation carries a line's comment on to the next line, lined up beneath it. It's marked
// once, by `attach`. Whatever is then chosen for its first comment goes for it too.

import ./numbers { Home }
import ./outline { Outline }
import ./places { Placed }
import ./span { Comment, Position, Span }

// Returns whether each comment is a continuation. They have to be in source order.
pub fn find_continuations(comments: [Comment], outline: Outline) -> List<Bool> {
  proved require every later in 0..comments.size {
    every earlier in 0..later { comments[earlier].span.start < comments[later].span.start }
  }

  claim result.size == comments.size and are_marks(result, comments, outline.spans)

  var marks = List<Bool>()
  for at, comment in comments {
    invariant marks.size == at and are_marks(marks, comments, outline.spans)

    is_continuation = at > 0
      and is_beneath(comment, comments[at - 1])
      and (comments[at - 1].ends_line() or marks[at - 1])
      and comments.get(at + 1)?.span.start.line != comment.span.start.line
      and not is_above_next_node(comment.span.start, outline)
    marks.push(is_continuation)
  }

  marks
}

// Takes the home that was chosen for each comment by itself, and gives each continuation its first
// comment's instead.
pub fn follow_first_comments(edit chosen: List<Home>, marks: [Bool]) {
  proved require marks.size == chosen.size
  claim are_followed(old chosen, chosen, marks)

  for at in 1..chosen.size {
    if marks[at] { chosen[at] = chosen[at - 1] }
  }
}

pub spec fn are_followed(chosen: [Home], followed: [Home], marks: [Bool]) -> Bool {
  followed.size == chosen.size and marks.size == chosen.size and every at, each in followed {
    each == if at > 0 and marks[at] { followed[at - 1] } else { chosen[at] }
  }
}

fn is_beneath(comment: Comment, above: Comment) -> Bool {
  start = comment.span.start
  start.column == above.span.start.column
    and start.line - 1 == above.span.start.line
    and comment.stands_alone()
    and not comment.spans_lines()
    and not above.spans_lines()
}

// A comment that's lined up with the node that it would lead is taken to be about that node.
fn is_above_next_node(start: Position, outline: Outline) -> Bool {
  claim result == is_in_next_column(start, outline.spans)

  outline.edges.get(outline.edges_before(start)) is some(edge)
    and edge.is_start
    and edge.position.column == start.column
}

// The comment is alone on the line below the one before it, and in its column. Neither spans lines,
// and the next node doesn't start in that column too.
pub spec fn is_lined_up(comments: [Comment], at: Int, spans: [Span]) -> Bool {
  comment = comments.get(at) else return false
  above = comments.get(at - 1) else return false
  start = comment.span.start
  is_on_one_line(above)
    and is_on_one_line(comment)
    and start.line == above.span.start.line + 1
    and start.column == above.span.start.column
    and not (comment.has_code_before or comment.has_code_after)
    and (every later in at + 1..comments.size { comments[later].span.start.line != start.line })
    and not is_in_next_column(start, spans)
}

spec fn is_on_one_line(comment: Comment) -> Bool {
  comment.span.start.line == comment.span.end.line and not comment.text.has('\n')
}

// A node with width starts later in this column, and no other starts or ends on the way there.
spec fn is_in_next_column(start: Position, spans: [Span]) -> Bool {
  any next in spans {
    next.has_width()
      and start < next.start
      and next.start.column == start.column
      and every other in spans {
        not (other.has_width()
          and (start < other.start < next.start or start < other.end <= next.start))
      }
  }
}

// A comment is marked just if it's lined up beneath one that ends a line of code, or is marked.
pub spec fn are_marks(marks: [Bool], comments: [Comment], spans: [Span]) -> Bool {
  marks.size <= comments.size and every at, mark in marks {
    mark
      == (at > 0
        and (comments[at - 1].ends_line() or marks[at - 1])
        and is_lined_up(comments, at, spans))
  }
}

// Returns the index of a continuation's first comment, and of any other comment, its own.
pub spec fn first_of<Id: Key + Copy + Owned>(all: [Placed<Id>], at: Int) -> Int {
  claim result <= at and (at < 0 or result >= 0)
  claim not (0 < result < all.size and all[result].is_continuation)
  claim every later in result + 1..at + 1 { 0 < later < all.size and all[later].is_continuation }
  decreases at

  if 0 < at < all.size and all[at].is_continuation { first_of(all, at - 1) } else { at }
}

// A continuation has the same place as the comment before it, and is an orphan just when that is.
// It had no code before it. Neither had code after it, or has a line break.
pub spec fn continuations_share_places<Id: Key + Copy + Owned>(all: [Placed<Id>]) -> Bool {
  every at, placed in all {
    if placed.is_continuation {
      at > 0
        and placed == Placed { ..all[at - 1], comment: placed.comment, is_continuation: true }
        and not placed.comment.has_code_before
        and not (placed.comment.has_code_after or all[at - 1].comment.has_code_after)
        and not (placed.comment.text.has('\n') or all[at - 1].comment.text.has('\n'))
    }
  }
}
