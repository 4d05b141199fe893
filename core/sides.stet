// The places around and within a node where a comment can be printed.

import ./tree { Link }

// Where a comment is printed, in printing order. Only a container has an inside, and only a node
// with children has the other three sides that are within it.
pub type Side =
  | leading   // before the node
  | opening   // after the node's opening bracket or keyword, before its first child
  | inside    // between the brackets of a container that has none
  | between   // after the keyword or punctuation that comes before one of the node's children
  | closing   // after its last child and any keyword or comma, before its closing bracket
  | trailing  // after the node

// Returns the side for a comment that's within a node, and doesn't go with any of its children.
// If there's no room, one that starts a line leads, since it would part the node from the comment
// that ends its line.
pub fn side_within(link: Link, starts_line: Bool) -> Side {
  if link.has_children { return :opening }
  if link.is_container { return :inside }
  if starts_line { :leading } else { :trailing }
}

// The side that a comment takes on the node that its own became. It isn't for `between`.
pub spec fn side_after(
  side: Side,
  is_container: Bool,
  has_children: Bool,
  starts_line: Bool,
) -> Side {
  if side is :leading | :trailing { return side }
  if not has_children {
    return if is_container { :inside } else if starts_line { :leading } else { :trailing }
  }

  if side == :closing { :closing } else { :opening }
}
