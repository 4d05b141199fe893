// A printer that asks for comments as README.md says. It puts a "," between two children, which
// stands for any keyword or punctuation.
import comments { Homes, NewNode, Placed, Side }
import ./sketch { parse }

// One thing that the printer writes.
pub type Symbol = start(Text) | end(Text) | keyword | comment(Placed<Text>)

pub fn print(homes: Homes<Text>, nodes: [NewNode<Text>]) -> List<Symbol> {
  print_node(homes, nodes, NewNode<Text> { id: "file", parent: "", is_container: true })
}

// Returns just the comments, in the order that they're printed.
pub fn comments_in_print(homes: Homes<Text>, nodes: [NewNode<Text>]) -> List<Placed<Text>> {
  print(homes, nodes).filter_map(symbol => if symbol is :comment(placed) { placed } else { none })
}

fn print_node(homes: Homes<Text>, nodes: [NewNode<Text>], node: NewNode<Text>) -> List<Symbol> {
  children = nodes.filter(each => each.parent == node.id)
  var symbols = side(homes, node.id, :leading)
  symbols.push(:start(node.id))
  if node.is_container and children.is_empty() { symbols += side(homes, node.id, :inside) }
  for at, child in children {
    if at == 0 { symbols += side(homes, node.id, :opening) } else { symbols.push(:keyword) }
    symbols += homes.before_child(child.id).map(placed => Symbol.comment(placed))
    symbols += print_node(homes, nodes, child)
    if at == children.size - 1 { symbols += side(homes, node.id, :closing) }
  }

  symbols.push(:end(node.id))
  symbols + side(homes, node.id, :trailing)
}

fn side(homes: Homes<Text>, id: Text, which: Side) -> List<Symbol> {
  homes.at(id, which).map(placed => Symbol.comment(placed))
}

// Shows the symbols as in "f( a #x , b )". A comment that starts a line has a "^" before it, and an
// orphan has a "?" after it.
pub fn show(symbols: [Symbol]) -> Text {
  var text = ""
  for symbol in symbols {
    match symbol {
      :start("file") | :end("file") => {}
      :start(id) => text.add(" {id}(")
      :end(_) => if text.ends_with("(") { _ = text.pop() } else { text.add(" )") }
      :keyword => text.add(" ,")
      :comment(placed) => {
        text.add(if placed.starts_line() { " ^" } else { " " })
        text.add("{placed.comment.text}{if placed.is_orphan { "?" } else { "" }}")
      }
    }
  }

  text.trim()
}

// Shows a sketch as it's printed with its comments.
pub fn printed(source: Str) -> Text {
  sketch = parse(source)
  show(print(sketch.attached().homes, sketch.new_nodes()))
}

// The same, once it's rewritten as another sketch.
pub fn printed_after(before: Str, after: Str, moves: [(Str, Str)] = []) -> Text {
  new_tree = parse(after)
  show(print(parse(before).rewritten_as(new_tree, moves), new_tree.new_nodes()))
}
