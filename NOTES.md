# Notes

## Open questions about the spec
None.

## Rules that must always hold
README.md explains the words.

1. Every comment comes out exactly once, unchanged, even when its node is copied or deleted. That
   goes for the homes, and for the text that `put_back` returns.
2. A comment that ends a line stays with the code before it on that line, while any of it is left.
3. Comments that share an owner keep their original order, in the homes and in that text.
4. When a node is moved or replaced, its comments go with it. One that's between two children may
   be left as an orphan within it.
5. No comment is given to a place that won't be printed: a node that isn't in the tree, or the
   inside of a node that has no room for one.
6. A tree, a comment, a mapping or a range that makes no sense is refused, and never guessed at. Any
   other is accepted.
7. Printed without a rewrite, a comment that ends a line never passes a child of the node that it's
   in, forward or backward. A child of no width is no code, and has its own rules below.
8. If a rewrite only deletes nodes, each with all that's below it, a comment that ends a line is
   never printed after code from a later line. A keyword or a bracket doesn't count as such code.
9. Printed without a rewrite, no comment changes places with a keyword's comment, if that comes
   after a child, with width or not, and is the only one before the next child or the node's end.
10. No comment that's put back hides or changes code. Without the comments and the white space that
    came with them, the result is the caller's code, byte for byte. A byte-order mark that starts
    the code starts the result.
11. A continuation has the same place as the comment that it continues, after any rewrite, and no
    other comment is printed between them.
12. An orphan never pushes a later comment of its owner from above a line to that line's end.

## Other rules

### Reading the source
- `Source` leaves a line break at the end of a comment's range out of the comment.
- When `Source` looks for an unclear line break between a comment and its code, it passes over other
  comments, and over characters of no width such as U+200B. It names the first break, and the
  comment just before that.
- A comment spans lines if its span does, or if its text has a line break.
- A line of the source is blank if it holds no node's edge and no comment, and has one of those
  somewhere above it and somewhere below. One in a node that has no children and isn't a container
  only counts for the comments in that node.

### Attaching
- A comment that's within a node, and doesn't go with a child or a later keyword, is at the node's
  `opening` if the node has children now, container or not. If it has none, README.md's rule 1 gives
  the side. Both hold after a rewrite too.
- If a keyword's line between two neighbors has a comment, whatever comes after the keyword goes
  with the second neighbor, unless it's above the first keyword's comment.
- A comment in the middle of a line that's as near to both neighbors leads the next one.
- A node leaves the comment that ends its last line to a last child that ends with it, if that child
  starts on a later line. A container that starts and ends with its children, like a body in Python,
  always does, and leaves the comment above it to its first child.
- The file's footer starts at the first blank line below its last node and its last keyword's
  comment.

### Nodes of no width
- One gets no comments from `attach`, though it keeps its parent from being empty. It isn't the next
  node whose column rules out a continuation.
- One may lie inside a sibling or a comment, and isn't refused. Siblings of no width that are at the
  same place are taken to be in the order that they're listed.
- A comment after a keyword stays on the same side of one, unless that node is before it on its
  line.
- A comment that would trail one shares the place of the keyword's comment above. If there's none,
  it trails the last child with width, or else goes to the node's opening or the file's header. A
  comment below a keyword's comment also shares its place if only children of no width follow.

### Rehoming
- The old file becomes the new one, unless the mapping has a pair for it.
- `rehome` only needs the order of its list of nodes to keep two `between` comments of one node in
  order.
- An orphan takes a neighbor's copy that isn't wrapped in new nodes over one that is, and otherwise
  the one that's listed first. It passes over a later copy that's merged with another node.
- If a node is merged with the container around it, its children are an orphan's neighbors. A node
  that's merged with any other parent, as when `a and b` becomes `a`, is a neighbor if no other is.

### Putting comments back
- A range for the file is refused as a repeat, and one that splits a character as not in the code.
  An inside is checked on any node, and only used on an empty container.
- The ranges say in which order siblings were printed, whatever order they were listed in.
- If the code starts with several byte-order marks, they all stay at the start.
- White space is Unicode's. The step of indentation is used as it's given.
- A point never splits a CR LF, or a node that has no children and isn't a container. It moves to
  before the CR, or to that node's end.
- A point after the code's last line break is on an empty line, which is only printed if a comment
  that had code after it goes there. One that ended a line of code goes on the line before.
- If the code is empty or one line break, the comments come in printing order and aren't indented,
  whatever nodes it has. Their lines end as the code does, or else with LF.
- Two comments at one point have one space between them.
- Below one line and above the next are the same spot.
- A comment that goes below because it spans lines is one step deeper if it's within a node that
  ends on a later line.
- A comment that the order puts below an earlier one is indented like the last of its owner's
  comments there. Another owner's comment may come between the two.
- Of the comments on one line of the source, the first keeps the blank line above, and the last keeps
  the one below. An orphan keeps one that was directly above the line of code that it ended. A
  continuation that joins its first comment's line keeps none.
- An orphan that had code after it, and gets its own line for a later comment's sake, goes where
  that one does. It doesn't get one if a comment that's no orphan would keep that one from going
  above.
- A continuation is lined up by Unicode code points, whatever their width. Any line break starts the
  printed line, even one in a string or a comment.
