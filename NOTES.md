# Notes

## Open questions about the spec
None.

## Rules that must always hold
1. Every comment comes out exactly once, unchanged, even when its node is copied or deleted.
2. A comment that ends a line stays with the code before it on that line, while any of it is left.
3. Comments that share an owner keep their original order.
4. When a node is moved or replaced, its comments go with it. One that's between two children may
   be left as an orphan within it.
5. No comment is given to a place that won't be printed: a node that isn't in the tree, or the
   inside of a node that has no room for one.
6. A tree, a comment, a mapping or a range that makes no sense is refused, and never guessed at. Any
   other is accepted.
7. Printed without a rewrite, a comment that ends a line never passes a child of the node that it's
   in, forward or backward. A child of no width is no code, and has its own rule below.
8. If a rewrite only deletes nodes, each with all that's below it, a comment that ends a line is
   never printed after code from a later line. A keyword or a bracket doesn't count as such code.
9. Printed without a rewrite, no comment changes places with a keyword's comment, if that comes
   after a child and is the only one before the next child or the node's end. A keyword's comment is
   one that ends a line after its node's own keyword, bracket or punctuation.
10. No comment that's put back hides or changes code. Without the comments and the white space that
    came with them, the result is the caller's code, byte for byte. A byte-order mark that starts
    the code starts the result.
11. Every comment is in that result exactly once, and those that share an owner keep their order.
12. A continuation has the same place as the comment that it continues, after any rewrite, and no
    other comment is printed between them.
13. An orphan never pushes a later comment of its owner from above a line to that line's end.

## Other rules
- A comment that shares its line with another isn't alone, so it's no continuation. One spans lines
  if its span does, or if its text has a line break.
- Of two comments that end one line, as in `a  /* x */ /* y */`, only the last can be continued.
- A comment isn't a continuation if the next node starts in its column. A node of no width doesn't
  count as the next, and nor does one that comes after the end of the node around the comment.
- A node that starts or ends between a comment and its continuation doesn't part them. The rules
  below place the first comment, and its continuations follow it.
- The package doesn't guess where a body starts. It takes the caller's span as it is.
- A span that takes in its line break is accepted, and ends on the next line. So a comment that ends
  that line, as in `else:  # why`, trails the node.
- A keyword between two children goes with the second, so its comment is an orphan if a rewrite
  deletes or moves that child. One before the first child or after the last is there as long as its
  node is.
- `rehome` knows that children were reordered by the order of its list of nodes. It needs that only
  to keep two `between` comments of one node in order.
- The comment in `{ // why`, when the block isn't empty, is at the block's `opening`, so that a
  printer can keep it on its line.
- If all the code before a comment on its line is deleted, the comment is kept where that code
  stood, on a line of its own, so that it doesn't seem to describe another line.
- Of a node's copies, the one that the mapping lists first gets its comments.
- An orphan takes a neighbor's copy that isn't wrapped in new nodes over one that is, and otherwise
  the one that's listed first. It passes over a later copy that's merged with another node.
- If a node is merged with the container around it, its children are an orphan's neighbors. A node
  that's merged with any other parent, as when `a and b` becomes `a`, is a neighbor if no other is.
- If merging two nodes would print a later comment before an earlier one, the order wins. The later
  comment keeps its owner, and moves to the earlier one's side. The next rule is the exception.
- If a rewrite would make a comment trail a node, the comment goes to the opening if a later one
  stays among that node's children, container or not. So it does if a later one that ends a line
  comes to the opening, from a deleted node or from inside an empty container.
- A line between two neighbors that holds no node's edge and no comment counts as blank, even if it
  has a keyword such as `else`. If that line has a comment, whatever comes after the keyword goes
  with the second neighbor, unless it's above the first keyword's comment.
- A comment in the middle of a line that's as near to both neighbors leads the next one.
- A container that starts and ends with its children, like a body in Python, leaves the comment
  above it to its first child, and the one that ends its last line to its last child.
- A node leaves the comment that ends its last line to a last child that ends with it, if that child
  starts on a later line.
- When a comment's node is deleted, `rehome` only knows of code on its line where a node starts or
  ends. If all that's left is a comma or a keyword from the middle of a node, it's an orphan.
- A node of no width gets no comments from `attach`, though it keeps its parent from being empty.
  A comment after a keyword stays on the same side of one, unless that node is before it on its
  line. Siblings of no width that are at the same place are taken to be in the order that they're
  listed.
- A child of no width counts as a child in rule 9. A comment that would trail it shares the place of
  the keyword's comment above. If there's none, it trails the last child with width, or else goes to
  the node's opening or the file's header. A comment below a keyword's comment also shares its place
  if only children of no width follow.
- A node of no width may lie inside a sibling or a comment, and isn't refused.
- The file's footer starts at the first blank line below its last node and its last keyword's
  comment.
- A comment that's within a node, and doesn't go with a child or a later keyword, is at the node's
  `opening` if the node has children now, container or not. If it has none, the comments within it
  stand inside it. If it isn't a container either, one that starts a line leads it, and any other
  trails it.
- The old file becomes the new one, unless the mapping has a pair for it.
- `Source` ends lines at LF or CR LF, counts columns in bytes, and leaves a line break at the end of
  a comment's range out of the comment.
- When `Source` looks for an unclear line break between a comment and its code, it passes over other
  comments, and over characters of no width such as U+200B. It names the first break, and the
  comment just before that.

### Putting comments back
- The file takes no range, and one for it is refused as a repeat. A range or an inside that splits a
  character isn't in the code. An inside is checked on any node, and only used on an empty container.
- Ranges are checked against the code with its byte-order mark. If it starts with several marks,
  they all stay at the start.
- The ranges say in which order siblings were printed, whatever order they were listed in.
- White space is Unicode's. The step of indentation is used as it's given.
- A point never splits a CR LF, or a node that has no children and isn't a container. It moves to
  before the CR, or to that node's end.
- A point after the code's last line break is on an empty line, which is only printed if a comment
  that had code after it goes there. One that ended a line of code goes on the line before.
- If the code doesn't end with a line break, none is added at the result's end, unless it's empty.
- If the code is empty or one line break, the comments come in printing order and aren't indented,
  whatever nodes it has. Their lines end as the code does, or else with LF.
- A comment within the file can't go above the first line if an earlier one of the file's is on that
  line. The order wins, as for any owner.
- Two comments at one point have one space between them.
- Below one line and above the next are the same spot.
- A comment that goes below because it spans lines is one step deeper if it's within a node that
  ends on a later line. One that the order puts below an earlier one is indented like the last of
  its owner's comments there.
- A blank line of the source has a node's edge or a comment somewhere above it and somewhere below.
  One in a node that has no children and isn't a container only counts for the comments in that node.
- Of the comments on one line of the source, the first keeps the blank line above, and the last keeps
  the one below.
- An orphan that had code after it, and gets its own line for a later comment's sake, goes where
  that one does. It doesn't get one if a comment that's no orphan would keep that one from going
  above.
- An orphan keeps a blank line that was directly above the line of code that it ended.
- When the order sends a comment to a line below an earlier one, another owner's comment may come
  between the two, unless they're a comment and its continuation.
- A continuation moves no other comment to another line. So if another comment follows its first at
  the end of the printed line, it joins that line, as in `f(a, b)  # one  # more  # noqa`. There it
  keeps no blank line.
- A continuation is lined up by Unicode code points, whatever their width. Any line break starts the
  printed line, even one in a string or a comment.
