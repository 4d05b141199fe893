# comments

A Stet package for formatters and refactoring tools. It attaches loose comments to the nodes of any
syntax tree by position, and finds them new homes when those nodes are moved, replaced, copied or
deleted. Add it to a project with `stet add PATH/TO/THIS/FOLDER tools/comments`.

```stet
import tools/comments { NewNode, Node, Source, attach }

fn main() {
  source = Source("// first\na\nb // why\n")
  nodes = [
    Node<Text> { id: "a", parent: "file", span: source.span(9, 10), is_container: false },
    Node<Text> { id: "b", parent: "file", span: source.span(11, 12), is_container: false },
  ]

  attached = attach<Text>("file", nodes, source.comments([(0, 8), (13, 19)]))

  // A rewrite deletes a, and replaces b with c.
  new_nodes = [NewNode<Text> { id: "c", parent: "file", is_container: false }]
  homes = attached.rehome("file", new_nodes, [("b", "c")])
  for placed in homes.all {
    Console.print("{placed.comment.text}: {placed.side} {placed.owner}")
  }
}
```

That prints `// first: leading c` and `// why: trailing c`. [demo/main.stet](demo/main.stet) is a
whole small formatter to start from, with a parser, a rewrite and a printer.

## Using it

| Call | What it does |
|-|-|
| `attach(file, nodes, comments)` | Gives each comment an owner and a side. A formatter that doesn't rewrite prints from the result's `homes`. |
| `attached.rehome(file, nodes, mapping)` | Returns the homes in a new tree. The mapping has an `(old, new)` pair for each node that was kept, moved or replaced. After several passes, map from the parsed tree to the last one. |
| `homes.at(id, side)`, `homes.all` | The comments on one side of a node, or all of them, in source order. |
| `homes.before_child(id)` | The comments that follow the keyword or punctuation before this child. Its parent owns them, on the side `:between`. |
| `placed.starts_line()` | Whether to begin a line with this comment. Ending the line after a `//` comment is up to your printer. |
| `Source(text)` | Makes spans and comments from byte offsets. If you have lines and columns, build each `Span` and `Comment` yourself. |

Ids are your own, of any type that can be a Map's key. `file` is the id of the whole file, which is
the parent of the top-level nodes and has no span. List each node after its parent, and for `rehome`,
list siblings in the order that you print them. Input that doesn't form a tree, such as siblings
that overlap, fails with a `Problem` that says where.

Print every node, and the file, in this order. A comment that you don't ask for is lost.

| Ask for | Of | Print it | As in |
|-|-|-|-|
| `at(id, :leading)` | any node | before the node | |
| `at(id, :opening)` | any node with children | after any opening bracket or keyword, before the first child | `{ // why`, `try: # why` |
| `at(id, :inside)` | an empty node that you mark `is_container`, or an empty file | between its brackets | `{ /* none */ }` |
| `before_child(child)` | each of its children, even the first | after any keyword or comma before that child, and then print the child | `else: # why` |
| `at(id, :closing)` | any node with children | after the last child and any keyword or comma, before the closing bracket | `, # more to come` |
| `at(id, :trailing)` | any node | after the node | `a # why` |

## Where a comment goes

1. In a node with no children, it stands inside that node, or trails it if it isn't a container,
   even if it followed a keyword.
2. If it ends a line of code, it trails the whole statement that ends before it on that line. If no
   child ends there, it follows a node's own keyword, bracket or punctuation, and stays within that
   node, between the same children, whether or not the node is a container. If two keywords have
   no child between them, their comments share that one place.
3. Otherwise it leads the next node, or trails the last if there's no next. But the comments that
   come straight after a node and before a blank line trail that node, and one in the middle of a
   line goes with the nearer neighbor.
4. A header or a footer that a blank line sets apart belongs to the file, and doesn't move.

After a rewrite, it goes with its node, or with the copy that the mapping lists first. If the node
was deleted, a comment that ended a line stays with the nearest node that's left of that line. Any
other is marked `is_orphan`, and stays where the node stood: before the next neighbor that's still
there, or else after the last, or else within the nearest ancestor.

A tree doesn't show keywords, so **a keyword between two children goes with the second.** Its
comment stays while that child, or its replacement, is still a child of the same node, whatever
happens within it. The comment is an orphan if the child is deleted, moved to another parent, or
moved ahead of a sibling that has an earlier such comment. A comment before the first child or
after the last stays at that end of its node, whichever children are there now.

## What's proved

For any input that's accepted, with Int ids:

- Every comment comes out exactly once, unchanged, whatever was copied or deleted. Its owner is in
  the tree and has that side, and `at` finds it there and nowhere else. One that's `:between` comes
  before one of its owner's children, and `before_child` finds it there and nowhere else.
- Comments that share an owner keep their original order, even across its sides. That two
  `:between` comments come before children that are in that order is only tested.
- If a comment's node is in the mapping, the comment goes to the new node of its first pair, unless
  it was `:between` and is now an orphan. When that happens is only tested.
- `attach` never makes a comment that ends a line a leading one, or gives it to a node that starts
  after it. Nor does `rehome` make it a leading one, if its node is in the mapping and it isn't an
  orphan.

## What's only tested

That a comment which ends a line gets code from that very line and is never printed past a child of
the node that it's in, the rest of "Where a comment goes", which input is accepted, other types of
id, and `Source`. Random trees and rewrites are printed, and checked against the rules and against a
slow, plain version. Most indexes are checked at run time.

Time grows as n log n, and nothing recurses. 300,000 nodes with as many comments, flat or nested,
are attached and rehomed in under half a second.
