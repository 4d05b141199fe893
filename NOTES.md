# Notes

## Open questions about the spec
- **Where does the comment in `{ // why` go, when the block isn't empty?** It ends a line, so it
  can't lead the first statement. It isn't in an empty node, and trailing the block would put it
  after the `}`. It trails the block's opening, and that kind of trailing comment has a side of its
  own, `opening`, so that a printer can keep it on its line.
- **What if all the code before a comment on its line is deleted?** The comment is kept, where that
  code stood, on a line of its own, so that it doesn't seem to describe another line.
- **Which copy of a node gets its comments?** The one that the mapping lists first.
- **What if merging two nodes would print a later comment before an earlier one?** The order wins.
  The later comment keeps its owner, and moves to the earlier one's side.

## Rules that must always hold
1. Every comment comes out exactly once, unchanged, even when its node is copied or deleted.
2. A comment that ends a line stays with the code before it on that line, while any of it is left.
3. Comments that share an owner keep their original order.
4. When a node is moved or replaced, its comments go with it.
5. No comment is given to a place that won't be printed: a node that isn't in the tree, or the
   inside of a node that has no room for one.
6. A tree, a comment or a mapping that makes no sense is refused, and never guessed at.
