// Where a printer put each node in its code.

part proofs/layout

import ../outline { Outline, are_apart, is_nested }
import ../problem { Problem }
import ../span { Position, Span }
import ../tree { Link, Tree, file, list_index }

// The bytes of printed code that a node takes up, from start up to end. `inside` is where the
// comments of an empty container go, such as just after its opening bracket. It's otherwise the
// end.
pub data NodeRange<Id: Key + Copy + Owned> { id: Id, start: Int, end: Int, inside: Int? = none }

pub data Extent { start: Size, end: Size, inside: Size }

pub const byte_order_mark = "\u{feff}"

// The lists have an item for each node, by its number.
pub type Layout {
  // Where the code starts, after any byte-order mark. The other offsets count from here.
  pub readonly origin: Size,

  pub readonly extents: List<Extent>,

  // Where a node's first child starts, and where its last child ends.
  pub readonly children_start: List<Size>,
  pub readonly children_end: List<Size>,

  // A walk of the tree in printing order takes three turns at each node: one just before it, one as
  // it goes in, and one as it comes out. This has the last two.
  pub readonly turns: List<(Int, Int)>,

  // The nodes that have no children and aren't containers, such as strings, in the code's order.
  // It leaves out any of no width.
  pub readonly tokens: List<Extent>,
}

pub fn Layout.new<Id: Key + Copy + Owned>(
  tree: Tree<Id>,
  code: Str,
  ranges: [NodeRange<Id>],
) -> Layout fails Problem {
  claim succeeds == (are_ranges_of(ranges, tree, code) and are_tree_ranges(ranges, tree))

  claim if succeeds and code.starts_with(byte_order_mark) { result.origin >= byte_order_mark.size }

  links = tree.links
  var extents = extents_of(tree, code, ranges)

  // This refuses the ranges that `attach` would.
  proof ranges_by_numbers(
    ranges,
    tree,
    code,
    extents,
    extents[1..].map(span_of),
    links.map(link => link.parent),
  )
  outline = Outline(links, extents[1..].map(span_of))

  origin = after_marks(code)
  if origin > 0 { extents = extents.map(extent => extent.counted_from(origin)) }
  var tokens = outline.edges
    .filter(edge => edge.is_start and links[edge.node].is_token())
    .map(edge => extents[edge.node])
  tokens.retain(token => token.start < token.end)

  var children_start = extents.map(extent => extent.end)
  var children_end = extents.map(extent => extent.start)
  for node in 1..links.size {
    parent = links[node].parent
    children_start[parent] = min(children_start[parent], extents[node].start)
    children_end[parent] = max(children_end[parent], extents[node].end)
  }

  Layout { origin, children_start, children_end, turns: turns_of(links, extents), tokens, extents }
}

fn after_marks(code: Str) -> Size {
  var offset: Size = 0
  while code.bytes[offset..].starts_with(byte_order_mark) { offset += byte_order_mark.size }
  offset
}

// A range that takes in the mark loses that part.
fn Extent.counted_from(self, origin: Size) -> Extent {
  Extent {
    start: max(@start - origin, 0),
    end: max(@end - origin, 0),
    inside: max(@inside - origin, 0),
  }
}

fn extents_of<Id: Key + Copy + Owned>(
  tree: Tree<Id>,
  code: Str,
  ranges: [NodeRange<Id>],
) -> List<Extent> fails Problem {
  claim succeeds == are_ranges_of(ranges, tree, code)
  claim if succeeds { are_extents(result, ranges, tree) }

  var found = List<Extent?>.filled(tree.ids.size, none)
  found[file] = Extent { start: 0, end: code.size, inside: code.size }
  for at, range in ranges {
    invariant found.size == tree.ids.size and found[file] is not none
    invariant are_valid_ranges(ranges[..at], tree, code)
    invariant every node in 1..found.size {
      (found[node] is not none) == any done in ranges[..at] { done.id == tree.ids[node] }
    }

    invariant every node in 1..found.size {
      every done in ranges[..at] {
        if done.id == tree.ids[node] {
          found[node]?.start == done.start and found[node]?.end == done.end
        }
      }
    }

    node = tree.number(range.id) else fail :unknown_range(at)
    if found[node] is not none { fail :repeated_range(at) }
    if not code.is_boundary(range.start) or not code.is_boundary(range.end) {
      fail :range_outside_code(at)
    }

    if range.end < range.start { fail :backward_span(list_index(node)) }
    inside = range.inside else range.end
    if not (range.start <= inside <= range.end and code.is_boundary(inside)) {
      fail :misplaced_inside(at)
    }

    found[node] = Extent { start: range.start, end: range.end, inside }
  }

  var extents = List<Extent>()
  for node, each in found {
    invariant extents.size == node and every done, extent in extents { found[done] == extent }

    extents.push(each else fail :missing_range(list_index(node)))
  }

  extents
}

// Takes the code for one long line.
fn span_of(extent: Extent) -> Span {
  Span {
    start: Position { line: 0, column: extent.start },
    end: Position { line: 0, column: extent.end },
  }
}

fn turns_of(links: [Link], extents: [Extent]) -> List<(Int, Int)> {
  var lengths = List.filled(links.size, 3)
  for node in reverse 1..links.size { lengths[links[node].parent] += lengths[node] }

  // A parent has a lower number than its children, so it's given its own turns before they are.
  var in_order = List<Size>.filled_by(links.size - 1, at => at + 1)
  in_order.sort_by(node => (links[node].parent, extents[node].start, extents[node].end))

  var entries = List.filled(links.size, 1), used = List.filled(links.size, 0)
  for node in in_order {
    parent = links[node].parent
    entries[node] = entries[parent] + used[parent] + 2
    used[parent] += lengths[node]
  }

  List.filled_by(links.size, node => (entries[node], entries[node] + used[node] + 1))
}

// Each node but the file has just one range, which is in the code and holds its inside.
pub spec fn are_ranges_of<Id: Key + Copy + Owned>(
  ranges: [NodeRange<Id>],
  tree: Tree<Id>,
  code: Str,
) -> Bool {
  are_valid_ranges(ranges, tree, code) and every node in 1..tree.ids.size {
    any range in ranges { range.id == tree.ids[node] }
  }
}

// Each range has a node to itself, is in the code and holds its inside. A node may have none.
spec fn are_valid_ranges<Id: Key + Copy + Owned>(
  ranges: [NodeRange<Id>],
  tree: Tree<Id>,
  code: Str,
) -> Bool {
  every at, range in ranges {
    inside = range.inside else range.end
    tree.ids.has(range.id)
      and range.id != tree.ids[file]
      and (every earlier in ranges[..at] { earlier.id != range.id })
      and range.start <= inside <= range.end
      and code.is_boundary(range.start)
      and code.is_boundary(inside)
      and code.is_boundary(range.end)
  }
}

// Each range is within its parent's, and no two siblings with width overlap.
pub spec fn are_tree_ranges<Id: Key + Copy + Owned>(
  ranges: [NodeRange<Id>],
  tree: Tree<Id>,
) -> Bool {
  every range in ranges {
    every other in ranges {
      parent = parent_id(tree, range.id)
      (if parent == other.id { other.start <= range.start and range.end <= other.end })
        and if other.id != range.id
            and parent_id(tree, other.id) == parent
            and range.start < range.end
            and other.start < other.end {
              range.end <= other.start or other.end <= range.start
            }
    }
  }
}

spec fn parent_id<Id: Key + Copy + Owned>(tree: Tree<Id>, id: Id) -> Id? {
  tree.number(id).map(node => tree.ids[tree.links[node].parent])
}
