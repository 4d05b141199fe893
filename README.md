# comments

A Stet package for formatters and refactoring tools. It attaches loose comments to the nodes of any
syntax tree by position, and finds them new homes when those nodes are moved, replaced, copied or
deleted. Add it to a project with `stet add PATH/TO/THIS/FOLDER tools/comments`.

```stet
import tools/comments { NewNode, Node, Source, attach }

fn main() {
  source = Source("// first\na\nb // why\n")
  nodes = [
    Node<Text> { id: "a", parent: "file", span: source.span(9, 10), is_container: false },
    Node<Text> { id: "b", parent: "file", span: source.span(11, 12), is_container: false },
  ]

  attached = attach<Text>("file", nodes, source.comments([(0, 8), (13, 19)]))

  // A rewrite deletes a, and replaces b with c.
  new_nodes = [NewNode<Text> { id: "c", parent: "file", is_container: false }]
  homes = attached.rehome("file", new_nodes, [("b", "c")])
  for placed in homes.all {
    Console.print("{placed.comment.text}: {placed.side} {placed.owner}")
  }
}
```

That prints `// first: leading c` and `// why: trailing c`. [demo/main.stet](demo/main.stet) is a
whole small formatter to start from, with a parser, a rewrite and a printer.

## Using it

| Call | What it does |
|-|-|
| `attach(file, nodes, comments)` | Gives each comment an owner and a side. A formatter that doesn't rewrite prints from the result's `homes`. |
| `attached.rehome(file, nodes, mapping)` | Returns the homes in a new tree. The mapping has an `(old, new)` pair for each node that was kept, moved or replaced. After several passes, map from the parsed tree to the last one. |
| `homes.at(id, side)`, `homes.all` | The comments on one side of a node, or all of them, in source order. |
| `placed.starts_line()` | Whether to begin a line with this comment. Ending the line after a `//` comment is up to your printer. |
| `Source(text)` | Makes spans and comments from byte offsets. If you have lines and columns, build each `Span` and `Comment` yourself. |

Ids are your own, of any type that can be a Map's key. `file` is the id of the whole file, which is
the parent of the top-level nodes and has no span. List each node after its parent. Input that
doesn't form a tree, such as siblings that overlap, fails with a `Problem` that says where.

Print `:leading` before every node and `:trailing` after it. For the file, and for each node that
you mark `is_container`, also print `:opening` and `:inside` just after its opening bracket.
`:inside` is for an empty container, and `:opening` for one with children, as in `{ // why`.

## Where a comment goes

1. In a node with no children, it stands inside that node, or trails it if it isn't a container.
2. If it ends a line of code, it trails the whole statement that ends before it on that line. After
   a bracket or a keyword, it stays with the node that this belongs to.
3. Otherwise it leads the next node, or trails the last if there's no next. But the comments that
   come straight after a node and before a blank line trail that node, and one in the middle of a
   line goes with the nearer neighbor.
4. A header or a footer that a blank line sets apart belongs to the file, and doesn't move.

After a rewrite, it goes with its node, or with the copy that the mapping lists first. If the node
was deleted, a comment that ended a line stays with the nearest node that's left of that line. Any
other is marked `is_orphan`, and stays where the node stood: before the next neighbor that's still
there, or else after the last, or else within the nearest ancestor.

## What's proved

For any input that's accepted, with Int ids:

- Every comment comes out exactly once, unchanged, whatever was copied or deleted. Its owner is in
  the tree and has that side, and `at` finds it there and nowhere else.
- Comments that share an owner keep their original order, even across its sides.
- If a comment's node is in the mapping, the comment goes to the new node of its first pair.
- `attach` never makes a comment that ends a line a leading one, or gives it to a node that starts
  after it. Nor does `rehome` make it a leading one, if its node is in the mapping.

## What's only tested

That a comment which ends a line gets code from that very line, the rest of "Where a comment goes",
which input is accepted, other types of id, and `Source`. Random trees and rewrites are checked
against the rules, and against a slow, plain version. Most indexes are checked at run time.

Time grows as n log n, and nothing recurses. 300,000 nodes with as many comments, flat or nested,
are attached and rehomed in under half a second.
