// A formatter that sorts a packing list and drops its old items, without losing a comment.
import comments { Homes, NewNode, Node, Placed, Source, attach }
import ./syntax { Item, parse }

const packing_list = """
  # Packing list

  tools [ # heaviest bag
    # Borrowed from Ann.
    saw, old_axe, # both sharp
    old_saw, drill # charge it first,
                   # and pack the bits
    , # the rest are Bob's
    wrench
    , # more to come
  ]
  # Buy these on the way.
  food [
    old_bread # gone stale
  ]
  """

const file = 0

fn main() { Console.print(tidy(packing_list).trim_end()) }

fn tidy(text: Str) -> Text {
  // 1. Describe the parsed tree, and attach the comments to it.
  parsed = parse(text)
  source = Source(text)
  var nodes = List<Node<Int>>()
  walk(parsed.items, file, (item, parent) => {
    span = source.span(item.start, item.end)
    nodes.push(Node { id: item.id, parent, span, is_container: item.items is not none })
  })

  attached = attach(file, nodes, source.comments(parsed.comment_ranges))

  // 2. Rewrite the tree, and say what became of each node. Here, those that are left keep their
  //    ids.
  items = rewritten(parsed.items)
  var new_nodes = List<NewNode<Int>>()
  walk(items, file, (item, parent) => {
    new_nodes.push(NewNode { id: item.id, parent, is_container: item.items is not none })
  })

  homes = attached.rehome(file, new_nodes, new_nodes.map(node => (node.id, node.id)))

  // 3. Print the comments before and after each node, and those within the file and each list.
  var printer = Printer { homes }
  printer.comments(homes.at(file, :leading))
  if not printer.output.is_empty() { printer.output.add("\n") }
  printer.contents(file, items)
  printer.comments(homes.at(file, :trailing))
  printer.output.trim_start() + "\n"
}

fn walk<E>(items: [Item], parent: Int, visit: fn(Item, Int) fails E) fails E {
  for item in items {
    visit(item, parent)
    if item.items is some(inner) { walk(inner, item.id, visit) }
  }
}

fn rewritten(items: [Item]) -> List<Item> {
  kept = items.filter(item => not item.name.starts_with("old_")).sorted_by(item => item.name[..])

  // allow(may-not-terminate): each call goes one level down a tree whose depth the parser limits.
  kept.map(item => Item { ..item, items: item.items.map(inner => rewritten(inner)) })
}

type Printer {
  homes: read Homes<Int>,
  output: Text = "",
  depth: Int = 0,
  is_in_comment: Bool = false,
  comment_column: Int = 0,  // where the last comment starts on its line
}

// Here only lists have children. Any other node that had some, such as an "if", would be printed
// the same way, with its keywords where the commas are.
fn Printer.contents(edit self, container: Int, items: [Item]) {
  @comments(@homes.at(container, :opening))
  @comments(@homes.at(container, :inside))
  for item in items {
    @after_comma(@homes.before_child(item.id))
    @comments(@homes.at(item.id, :leading))
    @line(item.name)
    if item.items is some(inner) {
      @output.add(" [")
      @depth += 1
      @contents(item.id, inner)
      @depth -= 1
      @line("]")
    }

    @comments(@homes.at(item.id, :trailing))
  }

  @after_comma(@homes.at(container, :closing))
}

// A comma is optional, so it's only printed where a comment follows it.
fn Printer.after_comma(edit self, list: [Placed<Int>]) {
  if not list.is_empty() { @line(",") }
  @comments(list)
}

// A "#" comment runs to the end of its line, so one that follows it needs a new line.
fn Printer.comments(edit self, list: [Placed<Int>]) {
  for placed in list {
    text = placed.comment.text
    if placed.is_continuation {
      @output.add("\n{" ".repeat(@comment_column)}")
    } else if placed.starts_line() or @is_in_comment {
      @line("")
    } else {
      @output.add(" ")
    }

    @comment_column = @output.size - (@output.find_last('\n') else -1) - 1
    @output.add(text)
    @is_in_comment = true
  }
}

fn Printer.line(edit self, text: Str) {
  @output.add("\n{"  ".repeat(@depth)}{text}")
  @is_in_comment = false
}
