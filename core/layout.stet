// Where a printer put each node in its code.

import ./outline { Outline }
import ./problem { Problem }
import ./span { Position, Span }
import ./tree { Link, Tree, file, list_index }

// The bytes of printed code that a node takes up, from start up to end. `inside` is where the
// comments of an empty container go, such as just after its opening bracket. It's otherwise the
// end.
pub data NodeRange<Id: Key + Copy + Owned> { id: Id, start: Int, end: Int, inside: Int? = none }

pub data Extent { start: Size, end: Size, inside: Size }

// The lists have an item for each node, by its number.
pub type Layout {
  pub readonly extents: List<Extent>,

  // Where a node's first child starts, and where its last child ends.
  pub readonly children_start: List<Size>,
  pub readonly children_end: List<Size>,

  // A walk of the tree in printing order takes three turns at each node: one just before it, one as
  // it goes in, and one as it comes out. This has the last two.
  pub readonly turns: List<(Int, Int)>,

  // The nodes that have no children and aren't containers, such as strings, in the code's order.
  // It leaves out any of no width.
  pub readonly tokens: List<Extent>,
}

pub fn Layout.new<Id: Key + Copy + Owned>(
  tree: Tree<Id>,
  code: Str,
  ranges: [NodeRange<Id>],
) -> Layout fails Problem {
  links = tree.links
  extents = extents_of(tree, code, ranges)

  // This refuses the ranges that `attach` would.
  outline = Outline(links, extents[1..].map(span_of))
  tokens = outline.edges
    .filter(edge => edge.is_start and links[edge.node].is_token())
    .map(edge => extents[edge.node])

  var children_start = extents.map(extent => extent.end)
  var children_end = extents.map(extent => extent.start)
  for node in 1..links.size {
    parent = links[node].parent
    children_start[parent] = min(children_start[parent], extents[node].start)
    children_end[parent] = max(children_end[parent], extents[node].end)
  }

  Layout { children_start, children_end, turns: turns_of(links, extents), tokens, extents }
}

fn extents_of<Id: Key + Copy + Owned>(
  tree: Tree<Id>,
  code: Str,
  ranges: [NodeRange<Id>],
) -> List<Extent> fails Problem {
  var found = List<Extent?>.filled(tree.ids.size, none)
  found[file] = Extent { start: 0, end: code.size, inside: code.size }
  for at, range in ranges {
    node = tree.number(range.id) else fail :unknown_range(at)
    if found[node] is not none { fail :repeated_range(at) }
    if not code.is_boundary(range.start) or not code.is_boundary(range.end) {
      fail :range_outside_code(at)
    }

    if range.end < range.start { fail :backward_span(list_index(node)) }
    inside = range.inside else range.end
    if not (range.start <= inside <= range.end and code.is_boundary(inside)) {
      fail :misplaced_inside(at)
    }

    found[node] = Extent { start: range.start, end: range.end, inside }
  }

  var extents = List<Extent>()
  for node, each in found {
    extents.push(each else fail :missing_range(list_index(node)))
  }

  extents
}

// Takes the code for one long line.
fn span_of(extent: Extent) -> Span {
  Span {
    start: Position { line: 0, column: extent.start },
    end: Position { line: 0, column: extent.end },
  }
}

fn turns_of(links: [Link], extents: [Extent]) -> List<(Int, Int)> {
  var lengths = List.filled(links.size, 3)
  for node in reverse 1..links.size { lengths[links[node].parent] += lengths[node] }

  // A parent has a lower number than its children, so it's given its own turns before they are.
  var in_order = List<Size>.filled_by(links.size - 1, at => at + 1)
  in_order.sort_by(node => (links[node].parent, extents[node].start, extents[node].end))

  var entries = List.filled(links.size, 1), used = List.filled(links.size, 0)
  for node in in_order {
    parent = links[node].parent
    entries[node] = entries[parent] + used[parent] + 2
    used[parent] += lengths[node]
  }

  List.filled_by(links.size, node => (entries[node], entries[node] + used[node] + 1))
}
