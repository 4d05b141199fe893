// A tiny language in which tests draw their trees. Use this for a test of which owner and side a
// comment gets. For a test of the text that `put_back` returns, use marked.tests.
//
// A node's id is its name.
//
//   a          a leaf
//   f[a b]     a container, whose own code is "f[" and "]"
//   f(a b)     the same, but not a container
//   f<a b>     a node with no code of its own, so the "f<" and ">" aren't in the source
//   f{a b}     the same, but a container, like a body in Python
//   , or →     code that belongs to the node around it
//   #x  /x/    a line comment and a block comment
import comments { Attachment, Comment, Homes, NewNode, Node, Placed, Source, attach }
import scan

pub data Sketch { nodes: List<Node<Text>>, comments: List<Comment> }

data Draft { id: Text, parent: Text, start: Int, end: Int, is_container: Bool }

const name_bytes = ascii_set_where(c => c is 'a'..='z' | '0'..='9')

pub fn parse(sketch: Str) -> Sketch {
  var input = scan.new(sketch), text = "", ranges = List<(Int, Int)>()
  var drafts = List<Draft>(), open = List<Int>()
  while input.peek_byte() is some(byte) {
    start = text.size
    if name_bytes.has(byte) {
      id = input.eat_while(name_bytes)
      parent = open.last().map(at => drafts[at].id) else "file"
      bracket = ["[", "(", "<", "\{"].first_where(each => input.eat(each)) else ""
      if bracket != "" { open.push(drafts.size) }
      if bracket is "" | "[" | "(" { text.add("{id}{bracket}") }
      is_container = bracket is "[" | "\{"
      drafts.push(Draft { id, parent, start, end: text.size, is_container })
    } else if byte is '#' | '/' {
      text.add(eat_comment(edit input))
      ranges.push((start, text.size))
    } else {
      char = input.next() else panic("a byte is left")
      if byte is not '>' | '}' { text.push_char(char) }
      if byte is ']' | ')' | '>' | '}' {
        drafts[open.pop() else panic("nothing is open")].end = text.size
      }
    }
  }

  source = Source(text)
  nodes = drafts.map(draft => Node<Text> {
    id: draft.id,
    parent: draft.parent,
    span: source.span(draft.start, draft.end),
    is_container: draft.is_container,
  })

  Sketch { nodes, comments: source.comments(ranges) }
}

fn eat_comment(edit input: scan.Scanner) -> Text {
  if not input.eat("/") { return input.eat_until('\n') }
  body = input.eat_until('/')
  _ = input.eat("/")
  "/{body}/"
}

pub fn Sketch.attached(self) -> Attachment<Text> { attach<Text>("file", @nodes, @comments) }

pub fn Sketch.new_nodes(self) -> List<NewNode<Text>> {
  @nodes.map(node => NewNode<Text> {
    id: node.id,
    parent: node.parent,
    is_container: node.is_container,
  })
}

// Rewrites one sketch as another. A node maps to those in `moves`, and then to the one of its name.
pub fn Sketch.rewritten_as(self, after: Sketch, moves: [(Str, Str)]) -> Homes<Text> {
  var mapping: List<(Text, Text)> = moves.map(((from, to)) => ("{from}", "{to}"))
  for node in @nodes {
    if after.nodes.any(each => each.id == node.id) { mapping.push((node.id, node.id)) }
  }

  @attached().rehome("file", after.new_nodes(), mapping)
}

pub fn has_width(node: Node<Text>) -> Bool { node.span.start < node.span.end }

// Returns the comment whose position decides a place: its own, or a continuation's first comment.
pub fn first_comment(found: Homes<Text>, placed: Placed<Text>) -> Comment {
  first = found.all.last_where(each => {
    not each.is_continuation and each.comment.span.start <= placed.comment.span.start
  })

  first?.comment else panic("a continuation has a first comment")
}

// Lists the homes as in "x leading a; y trailing b", with a "?" after each orphan, and a "+"
// before each continuation.
pub fn describe(found: Homes<Text>) -> Text {
  found.all
    .map(placed => {
      mark = if placed.is_continuation { "+" } else { "" }
      name = "{mark}{placed.comment.text.trim_chars(ascii_set("#/\n"))}"
      child = placed.next_child.map(id => " before {id}") else ""
      "{name} {placed.side.name} {placed.owner}{child}{if placed.is_orphan { "?" } else { "" }}"
    })
    .join("; ")
}

// Describes the homes that `attach` gives a sketch's comments.
pub fn homes(sketch: Str) -> Text { describe(parse(sketch).attached().homes) }

// The same, once it's rewritten as another sketch.
pub fn homes_after(before: Str, after: Str, moves: [(Str, Str)] = []) -> Text {
  describe(parse(before).rewritten_as(parse(after), moves))
}
