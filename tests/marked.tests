// Real code with its nodes marked in it. Use this for a test of the text that `put_back` returns.
// For a test of which owner and side a comment gets, use sketch.tests.
//
//   «a»          a node whose id and code are both "a"
//   «s|code»     a node with the id "s"
//   «f*|code»    the same, but a container
//   ^            the inside of the node around it
//
// A comment is between "/*" and "*/", or runs from "#" or "//" to the end of its line or its node.
import comments { Homes, NewNode, Node, NodeRange, Source, attach }
import scan

pub data Marked {
  text: Text = "",
  nodes: List<NewNode<Text>> = [],
  ranges: List<NodeRange<Text>> = [],
  comments: List<(Int, Int)> = [],
}

const name_bytes = ascii_set_where(c => c is 'a'..='z' | '0'..='9')

pub fn unmark(marked: Str) -> Marked {
  var input = scan.new(marked), found = Marked {}, open = List<Int>()
  while not input.is_at_end() {
    start = found.text.size
    if input.eat("«") {
      id = input.eat_while(name_bytes)
      parent = open.last().map(at => found.nodes[at].id) else "file"
      open.push(found.nodes.size)
      found.nodes.push(NewNode<Text> { id, parent, is_container: input.eat("*") })
      found.ranges.push(NodeRange<Text> { id, start, end: start })
      if not input.eat("|") { found.text.add(id) }
    } else if input.eat("»") {
      found.ranges[open.pop() else panic("nothing is open")].end = start
    } else if input.eat("^") {
      found.ranges[open[open.size - 1]].inside = start
    } else if eat_comment(edit input) is some(comment) {
      found.text.add(comment)
      found.comments.push((start, found.text.size))
    } else {
      found.text.push_char(input.next() else panic("a byte is left"))
    }
  }

  found
}

fn eat_comment(edit input: scan.Scanner) -> Text? {
  if ["/**", "/*"].first_where(each => input.eat(each)) is some(opener) {
    body = input.eat_until('*')
    _ = input.eat("*/")
    return "{opener}{body}*/"
  }

  opener = try ["#", "//"].first_where(each => input.eat(each))
  body = input.eat_chars_while(char => char is not '\n' | '»')
  "{opener}{body}"
}

// Returns the homes in the code's tree. A node maps to those in `moves`, and then to the one with
// its id, if there is one.
pub fn Marked.homes_in(self, code: Marked, moves: [(Text, Text)] = []) -> Homes<Text> {
  source = Source(@text)
  nodes = List.filled_by(@nodes.size, at => {
    NewNode { id, parent, is_container } = @nodes[at]
    Node<Text> { id, parent, span: source.span(@ranges[at].start, @ranges[at].end), is_container }
  })

  attached = attach<Text>("file", nodes, source.comments(@comments))
  if code.nodes == @nodes and moves.is_empty() { return attached.homes }
  kept = code.nodes.filter(node => @nodes.any(each => each.id == node.id))
  attached.rehome("file", code.nodes, moves + kept.map(node => (node.id, node.id)))
}

// Puts the source's comments into the code.
pub fn put_back(source: Str, code: Str, moves: [(Text, Text)] = [], step: Str = "    ") -> Text {
  printed = unmark(code)
  unmark(source).homes_in(printed, moves).put_back(printed.text, printed.ranges, step)
}
