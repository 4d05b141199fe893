// A comment with its place, as a caller sees it.

import ./sides { Side }
import ./span { Comment }

// An orphan is a comment whose code was deleted. It's near its owner, but may not be about it.
pub data Placed<Id: Key + Copy + Owned> {
  comment: Comment,
  owner: Id,
  side: Side,
  next_child: Id? = none,  // the owner's child that it comes before, if the side is `between`
  is_orphan: Bool = false,
  is_continuation: Bool = false,  // whether it carries on the comment before it, in the same place
}

// Whether to print the comment at the start of a line. An orphan that ended a line gets one of its
// own, so that it doesn't seem to be about the code that now comes before it.
pub fn Placed.starts_line(self) -> Bool {
  // Only an orphan is taken off the end of its line.
  claim if @comment.ends_line() { result == @is_orphan }

  is_given_a_line(@comment, @is_orphan)
}

// The same, for a comment that hasn't been placed yet.
pub fn is_given_a_line(comment: Comment, is_orphan: Bool) -> Bool {
  not comment.has_code_before or (is_orphan and comment.ends_line())
}
