# comments

This is a Stet package for formatters and refactoring tools, which usually parse comments away and
then have to put them back. You give it your syntax tree and your comments, and it works out from
their positions which node each comment is about. If you then move, replace, copy or delete nodes,
the comments follow. You print your code without comments, and one call puts them back.

Every comment comes out exactly once. One that ends a line stays with the code before it, and the
comments of one node keep their order. Read [Limits](#limits) before you use it on a real language.

## An example

This program is [example/main.stet](example/main.stet). It makes the three calls that most users
need.

```stet
import comments { NewNode, Node, NodeRange, Source, attach }

fn main() {
  // The ids of the file, and of three nodes.
  (file, a, b, c) = (0, 1, 2, 3)

  // 1. Describe the parsed tree by byte offsets, and attach the comments to it.
  source = Source("// first\na\nb // why\n")
  nodes = [
    Node { id: a, parent: file, span: source.span(9, 10), is_container: false },
    Node { id: b, parent: file, span: source.span(11, 12), is_container: false },
  ]

  attached = attach(file, nodes, source.comments([(0, 8), (13, 19)]))

  // 2. Describe the new tree. This rewrite deletes a, and replaces b with c.
  new_nodes = [NewNode { id: c, parent: file, is_container: false }]
  homes = attached.rehome(file, new_nodes, [(b, c)])

  // 3. Print the code alone, note each node's bytes in it, and put the comments back.
  code = "c;"
  ranges = [NodeRange { id: c, start: 0, end: 1 }]
  Console.print(homes.put_back(code, ranges, "    "))
}
```

Run it from this folder:

```sh
stet run example/main.stet
```

It prints:

```
// first
c;  // why
```

To use the package in your own project, run `stet add PATH/TO/THIS/FOLDER tools/comments` there,
and write `import tools/comments` where the example has `import comments`.

## The words that this page uses

A comment's **owner** is the node that it's given to, or else the file. Its **side** says where it
stands on that owner, and the two together are its **home**. A **container** is a node that can
hold a comment even when it's empty, such as a block or an argument list. You say which nodes are
containers. These are the sides, in printing order:

| Side | Where the comment stands | As in |
|-|-|-|
| `:leading` | It's before the node. | `/* why */ a` |
| `:opening` | It's after any opening bracket or keyword, and before the first child. | `{ // why`, `try: # why` |
| `:inside` | It's in a container or a file that has no children. | `{ /* none */ }` |
| `:between` | It's after the keyword or comma that comes before a child. | `else: # why` |
| `:closing` | It's after the last child and any keyword or comma, and before the closing bracket. | `, # more to come` |
| `:trailing` | It's after the node. | `a # why` |

A comment **leads** a node if it's on the first of these sides, and **trails** it if it's on the
last. Three kinds of comment have names:

- A **keyword's comment** ends a line after a node's own keyword, bracket or punctuation, rather
  than after one of its children, as in `else:  # why`.
- An **orphan** is a comment whose code was deleted, or whose keyword is gone. It's kept near where
  that code stood, and has `is_orphan` set, since it may not be about its new owner.
- A **continuation** carries the comment that ends a line on to the next line, lined up beneath it.
  It has `is_continuation` set. The comment on the line of code is its **first comment**.

```python
a  # This comment
   # is continued, so both lines trail a.
b
```

## Using it

1. **Describe the source.** `Source(text)` makes spans and comments from byte offsets. If you have
   lines and columns, build each `Span` and `Comment` yourself. A `Comment` has two flags, which say
   whether code comes before it and after it on its line.
2. **Attach the comments.** `attach(file, nodes, comments)` gives each one a home. If you don't
   rewrite the tree, print from the result's `homes`.
3. **Describe the rewrite.** `attached.rehome(file, nodes, mapping)` returns the homes in the new
   tree. The mapping has an `(old, new)` pair for each node that was kept, moved or replaced. After
   several passes, map from the parsed tree to the last one.
4. **Print.** `homes.put_back(code, ranges, step)` returns your code with every comment put back.
   This is the usual way to print, but you can also
   [place the comments yourself](#placing-the-comments-yourself).

Ids are your own, of any type that can be a Map's key. `file` is the id of the whole file, which is
the parent of the top-level nodes and has no span. List each node after its parent, and for `rehome`,
list siblings in the order that you print them. Input that doesn't form a tree, such as siblings
that overlap, fails with a `Problem` that says where.

## Where a comment goes

`attach` follows these rules. [NOTES.md](NOTES.md) has the fine points of this section and the next.

1. In a node with no children, a comment stands inside that node, even if it followed a keyword. If
   the node isn't a container, there's no room. A comment that starts a line then leads the node,
   and any other trails it.
2. If it ends a line of code, it trails the whole statement that ends before it on that line. If no
   child ends there, it's a keyword's comment, and stays within its node, between the same children,
   whether or not the node is a container. If two keywords have no child between them, their
   comments share that one place.
3. Otherwise it leads the next node, or trails the last if there's no next. But the comments that
   come straight after a node and before a blank line trail that node, and one in the middle of a
   line goes with the nearer neighbor.
4. A header or a footer that a blank line sets apart belongs to the file, and doesn't move.
5. A keyword's comment that comes after a child overrides rule 3. The comments between that child
   and the first keyword's comment trail the child, whatever blank lines there are. If no child
   follows, those below a keyword's comment share its place and come after it, apart from the
   file's footer.

**A continuation goes wherever its first comment goes,** here and after a rewrite, even if a node
starts or ends between the two. It's an orphan just when that comment is. This overrides the other
rules.

A comment continues another if it's on the line directly below, with no code and no other comment,
and starts in the same column. The other must be the last comment that ends a line of code, or be a
continuation itself, and neither may span lines. It isn't a continuation if the next node starts in
that column too, unless the node around the comment ends first.

### After a rewrite

**A comment goes with its node,** or with the copy that the mapping lists first. Rule 1 still holds,
and also for an orphan that's given a line of its own.

**If the node was deleted,** a comment that ended a line stays with the nearest node that still
starts or ends before it on that line. If that's a node's start, the comment is at that node's
opening, container or not. So deleting `object` from `class A(object):  # noqa` leaves
`class A:  # noqa`. If the node has no children now, the comment stands inside it, or trails it if
it isn't a container.

**Any other comment of a deleted node is an orphan.** It stays where the node stood: before the next
neighbor that's still there, or else after the last, or else within the nearest ancestor. A neighbor
is still there if any copy of it is, even wrapped in new nodes, but not if it was moved into another
node of the old tree. An orphan that ended a line gets one of its own, so that it doesn't seem to
describe other code.

**A keyword between two children goes with the second,** since a tree doesn't show keywords. Its
comment stays while that child, or its replacement, is still a child of the same node, whatever
happens within it. The comment is an orphan if the child is deleted, moved to another parent, or
moved ahead of a sibling that has an earlier such comment. A comment before the first child or
after the last stays at that end of its node, whichever children are there now.

**An owner's comments keep their order,** even if nodes are merged. A comment that would be printed
before an earlier one of its owner moves on to that one's side. There's one exception, which keeps a
comment like the one in `{  # why` on its line. A comment that would trail a node goes to its
opening instead, container or not, if a later one stays among that node's children. So it does if a
later one that ends a line comes to the opening, from a deleted node or from inside an empty
container.

## Putting the comments back

Give `put_back` your code, a `NodeRange` of bytes for each node but the file, in any order, and one
step of indentation. For an empty container, a range may also give the offset of its `inside`, such
as just after its opening bracket. That's otherwise its end.

A `Problem` says where a node is missing, repeated or unknown, a range isn't in the code or is one
that `attach` would refuse, or an inside is outside its node. In it, `nodes` is the list that you
gave to `attach`, or to `rehome` if you called that.

**Your lines are never broken or joined,** other than by a line break in a comment's own text. A
line break in a node that has no children and isn't a container, such as a long string, doesn't end
a line here.

Each comment has a **point** in the code, which depends on its side. The file spans all the code.

| Side | Its point |
|-|-|
| `:leading` | It's the owner's start. |
| `:opening`, `:between` | It's the next child's start, moved back over white space, but not out of the owner. |
| `:inside` | It's the owner's `inside`. |
| `:closing` | It's the last child's end. |
| `:trailing` | It's the owner's end. |

- **A comment that had code after it goes at its point.** It gets a space on each side, except
  beside white space or the line's edge, after `(`, `[` or `{`, and before `)`, `]`, `}`, `,` or
  `;`. But an orphan gets its own line above, if a later comment of its owner would go above that
  line but for it.
- **One that ended a line of code goes at the end of its point's line,** after two spaces, unless
  it's an orphan. Several may share a line. One that spans lines goes below instead, if another is
  there before it.
- **Any other gets its own line,** indented like the line where its owner starts. A leading one goes
  above its point's line, and a trailing one below. One within a node goes below, one step deeper,
  if the node ends on a later line, and otherwise above. The file's own comments aren't indented.
  One within the file goes above the first line if only white space comes before its point, and
  otherwise below.

**A continuation comes straight after the comment that it continues,** normally on the next line.
Its indentation is what's before that comment on its printed line, with a space for each character
that isn't a tab. But if another comment follows at the end of that line, the continuation joins the
line after two spaces, so that the other stays with its code: `f(a, b)  # one  # more  # noqa`.

Comments in one spot come in printing order, in which a node's sides and children follow one another
as they do in its code. If a comment would come before an earlier one of its owner, even if that's
the file, the order wins over the rules above. The comment goes to the end of that one's line, or on
a line below it if that one has its own.

A comment on its own line keeps a blank line that was directly above or below it in the source.
Several become one, and none is added beside another, or at the text's start or end. New lines end
as the code's first line does, or else with LF. The result ends with a line break just if the code
does, unless the code is empty.

**If the code is empty or just one line break,** the result is the comments, each on its own line,
and it ends with one line break. With no comments, it's the code.

**If the code starts with a byte-order mark,** the result is the mark, and then just what the code
would give without it. Your ranges count the mark's three bytes, and a node's may take it in.

## Placing the comments yourself

[demo/main.stet](demo/main.stet) is a whole small formatter that does this, with a parser, a rewrite
and a printer. Run it with `stet run demo/main.stet`.

`homes.at(id, side)` returns the comments on one side of a node, in source order, and `homes.all`
has every comment. Print each node, and the file, in this order. A comment that you don't ask for is
lost.

1. Print `at(id, :leading)`, and then any opening bracket or keyword.
2. If the node has children, print `at(id, :opening)`. If it's an empty container or an empty file,
   print `at(id, :inside)`.
3. For each child, even the first, print any keyword or comma that comes before it, then
   `before_child(child)`, and then the child. That call returns the node's `:between` comments that
   come before this child.
4. If the node has children, print any last keyword or comma, and then `at(id, :closing)`.
5. Print any closing bracket, and then `at(id, :trailing)`.

Each of those comments is a `Placed`, whose `starts_line()` says whether to begin a line with it.
Ending the line after a `//` comment is up to your printer. Print a continuation straight after the
comment before it, lined up on the next line.

## Limits

The package only sees spans, and doesn't know your language. Each limit here comes with its way
round.

### In what comes back

- **A `#!` line moves with the first statement,** unless a blank line sets it apart. Leave it out of
  the comments, and write it yourself ahead of the result.
- **A deleted node's directive, such as `//go:nosplit`, passes to the next node,** and nothing in
  the text shows it. Look for `is_orphan` in `homes.all`, and attach again without those that you'd
  drop.
- **A comment on the first line of a heredoc or a YAML block becomes data,** as in `key: |  # why`,
  even if that's one node with no children. Make the opener one node, and the text below it another.
- **A comment may land at a line break that takes none,** such as one after a backslash, or in a
  string that has child nodes. Print such code without those breaks, or make it one node with no
  children.
- **A line break in a `/* */` comment can end a statement.** In JavaScript, one between `return`
  and its value does. Keep the brackets around a node that has such a comment.
- **A line's comment can leave its line beside code that isn't a node,** even with no rewrite. One
  after `def f(` passes a bare `*,` on the next line, and one after an empty `default:` goes to the
  case before. Make such code a node.
- **The comments that end lines within a node with no children all go to its last line,** as with
  adjacent strings in Python. Make each string a child.
- **A comment that joins a line after a `#` or `//` becomes part of that one,** as in
  `f(a, b)  # one  # type: ignore`, so a tool may miss it. Keep the two nodes on separate lines.
- **A deletion can take `# noqa` off its line, though a keyword is left there.** Deleting `object`
  from `class A(object):  # noqa` does so if the class starts at a decorator. Make the name a node.
- **A line with only a keyword such as `else:` counts as blank,** so a comment below it gains a
  blank line. Start the body at its keyword.
- **A comment at the end of a Python body leaves the body,** whatever its indentation, and leads the
  next statement. End the spans of the body and the nodes around it after that comment.
- **A statement that ends with a container without brackets doesn't get its line's comment.** In
  `x = a, b  # noqa`, `b` does. Don't mark such a tuple as a container.
- **A comment leaves empty brackets if their node has another child,** so `f(/* none */)` gives
  `f /* none */ ()`. Make the brackets a container of their own, and give its `inside`.
- **The comments of a body that holds nothing else can run into one line,** as in
  `{}  // TODO  // x();`. Print it on two lines, with its `inside` just after the opening bracket.
- **A comment can be pushed off its line if an earlier one trails the same node,** since the order
  wins. Once `x` is deleted here, all three comments trail the `return`, and `# noqa` is no longer
  on the code's line. Mark such a node as a container, and the first two stand inside it instead.

  ```python
  return (  # first
      # why
      x
  )  # noqa
  ```

### In what you give it

- **`Source` ends lines only at LF or CR LF.** So `source.comments` fails with an `UnclearBreak`,
  which says where, if a comment has code after it on its line, and the white space between them
  holds a lone CR, U+0085, U+2028 or U+2029. Anywhere else, those are accepted. Change such line
  ends to LF before you parse, or build each `Comment` yourself, in which case its flags are taken
  as given.
- **Columns are compared as the spans give them, and `Source` counts bytes.** So two comments that
  look lined up may not be, if a tab or a character that isn't ASCII comes before one of them. That
  includes what `put_back` prints after such a character. To compare them as they look, build your
  spans with columns that count that way.
- **A span that takes in its line break ends on the next line,** so a comment that ends that line,
  as in `else:  # why`, trails the node. End a span before the line break that follows its code.
- **The package doesn't guess where a body without brackets starts.** If an `else:` body starts
  after its colon, a comment from above the keyword may be printed below it. If a body starts at its
  first statement, a comment at its top with a blank line below trails the last node of the header,
  such as a parameter. Start a body that has a keyword of its own, such as `else:` or `finally:`, at
  that keyword, and any other just after its colon.

## What's proved

`stet prove` proves what this section says, for every input. It does so for Int ids, and takes each
comment's span and flags as given.

### Attaching and rehoming

**These say which node and side a comment gets, and not which line it's printed on.** After a
rewrite, a continuation is judged as its first comment is. The claims are in comments.stet and
proved.stet, and terms.stet defines their words.

- **Valid input is accepted, and nothing else.** For `attach`, each node has its own id and is
  listed after its parent, no span is backward or outside its parent's, no siblings or comments
  overlap, and no comment is empty or crosses a node's edge. A node of no width overlaps nothing.
  For `rehome`, the same goes for ids and parents, and each pair names a node of each tree. Neither
  call panics or runs forever.
- **Every comment comes out exactly once,** unchanged, whatever was copied or deleted. Its owner is
  in the tree and has that side, and `at` finds it there and nowhere else. One that's `:between`
  comes before one of its owner's children, and `before_child` finds it there and nowhere else.
- **Comments that share an owner keep their original order,** across its sides and between its
  children, before and after a rewrite.
- **Every continuation is marked, and no other comment is.** Before and after any rewrite, it has
  that mark and the same place as the comment that it continues. Either both are orphans, or
  neither is.
- **A comment that ends a line goes to the code before it.** `attach` has it trail the nearest node
  that ends on that line, unless another starts after that one. Otherwise it goes to the innermost
  node around it, and doesn't lead. Which of several nodes that end together gets it is only tested.
- **`attach` puts no comment on the wrong side of a child of its owner,** if that child has width.
  But a continuation stays with its first comment, even if a child starts between the two.
- **A rewrite that changes nothing moves no comment,** if both calls list the nodes in the same
  order, with siblings in source order.

If a comment's owner is kept, moved, replaced or merged:

- **The comment goes where its owner went,** to the new node of the owner's first pair, unless it
  stood between two children and becomes an orphan.
- **It keeps its side.** A leading comment still leads, a trailing one still trails, and one within
  the node takes the side that NOTES.md gives. There are two exceptions, which keep the new owner's
  comments in order. It may join an earlier comment on a later side. And a trailing one may move
  within the node, if a later comment stood among its children, or ends a line and has come among
  them from an empty container or a deleted node.
- **One that ended a line within a node isn't carried out to trail it,** even by a merge, while the
  node has children. That covers one that `attach` put among a node's children or inside a
  container, unless it becomes an orphan.
- **One between two children stays before the second,** unless it joins an earlier comment to keep
  their order. It's an orphan if that child has left the node, or is now ahead of a child that an
  earlier comment stayed before, and only then. Even so, its owner is that node or one below it.

If a comment's owner is deleted:

- **One that ended a line goes to the nearest surviving node that starts or ends before it on that
  line.** It's an orphan only if there's none, and only then is `starts_line()` true. A keyword from
  the middle of a node doesn't count, so a comment can be an orphan though some of its line is left.
  A node may be passed over where a child starts or ends with it, and when is only tested.
- **If what's nearest is the start of a node that has children,** the comment is at that node's
  opening, or joins an earlier comment that's between the children or after the last. Unless it's
  an orphan, it only trails a node with children if that node, or one merged with it, ended before
  it on its line.
- **Any other comment is an orphan.**

### Putting back

These hold for every call of `put_back` that returns. **They don't say that the result means what
your code did.** A comment can still land where your language allows none, such as after a
backslash, and a line break in one can end a statement. The claims are in core/put_back.stet.

- **Valid ranges are accepted, and no others.** Each node has just one, and the file has none. It's
  within the code and its parent's range, holds its `inside`, splits no character, and overlaps no
  sibling.
- **The result is your code, byte for byte, with each comment added once,** unchanged, and nothing
  else but white space, if your step is white space. Those that share an owner keep their order.
- **A byte-order mark that starts the code starts the result.**
- **No comment hides code.** Unless its flag says that it had code after it, the rest of its line
  holds no code, and no start of a comment that spans lines. Other comments may follow it there, and
  after a `//` or a `#` a parser reads them as part of it.
- **No other comment comes between a continuation and the one that it continues.**

## What's only tested

`stet test --scripts` checks the rest, and no proof covers it.

When comments are attached and rehomed, the tests check:

- which neighbor gets a comment that doesn't end a line (rules 3 to 5), and which side a comment
  takes beside a child of no width;
- that without a rewrite, no comment changes places with a keyword's comment, if that comes after a
  child and is the only one before the next child or the node's end;
- which neighbor gets an orphan, and that it stays within an ancestor that has room for it;
- that `attach` has a comment that starts a line lead a node with no room, and that an orphan does;
- that it takes a merge to keep a leading comment from leading, to keep a deleted node's comment
  from the opening, or to push a comment out of a node that has room for it;
- that a continuation moves no other comment in a rewrite; and
- that deleting nodes, each with all that's below it, never puts a comment that ends a line after
  code from a later line. It may come after a later keyword, after the closing bracket of a node
  that has no code left in it, or inside an emptied body that has no brackets.

When they're put back, the tests check:

- where each comment goes, and just what white space and blank lines come with it, which includes
  that none of your lines is broken, and no comment lands in the middle of a string;
- that an orphan never pushes a later comment of its owner from above a line to that line's end;
- that the result after a byte-order mark is what the code would give without it, and that with no
  code, it's the comments, a line each;
- that no code comes between a continuation and its comment, that it's lined up beneath it, and that
  it moves no other comment to another line; and
- that `put_back` doesn't panic, and that the tree it checks your ranges against is the one you gave.

Which `Problem` a refusal gives is only tested too, and so are ids of other types, the example and
the demo. So is `Source`, which works out the spans and the flags, and refuses an unclear line
break. Its indexes are checked at run time.

Random trees and rewrites are printed, and checked against the rules and against a slow, plain
version. Their siblings are listed in any order, their lines end with LF or CR LF, and their text
isn't all ASCII. `Source` has a plain version too. So has `put_back`, whose results on random code
are also read as a lexer would read them.

Time grows as n log n, and nothing recurses. 300,000 nodes with as many comments, flat or nested,
are attached and rehomed in about half a second, and put back in about a quarter of one, even on
one line. Rehoming is timed under some fifty mappings that delete, merge or copy many nodes.
