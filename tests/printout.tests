// Random printed code for a random tree.
import comments { Homes, NewNode, NodeRange }
import random { Rng }
import ./draw { draw_attached, draw_rewrite }
import ./sketch { Sketch }

// The nodes are in printing order. The code has no "#" or "/", and its strings are in "'".
pub data Printout {
  code: Text = "",
  nodes: List<NewNode<Text>> = [],
  ranges: List<NodeRange<Text>> = [],
}

// Returns a random source, its homes with or without a rewrite, and code to put them back into.
// If the printer `reorders`, it shuffles siblings without saying so.
pub fn draw_printed(edit rng: Rng, reorders: Bool) -> (Sketch, Homes<Text>, Printout) {
  (sketch, attached) = draw_attached(edit rng)
  rewrite = draw_rewrite(sketch, edit rng)
  (homes, nodes) = if rng.chance(0.5) {
    (attached.homes, sketch.new_nodes())
  } else {
    (attached.rehome("file", rewrite.nodes, rewrite.mapping), rewrite.nodes)
  }

  var printout = Printout {}
  printout.children(nodes, "file", reorders, edit rng)
  rng.shuffle(edit printout.ranges)
  (sketch, homes, printout)
}

fn Printout.children(
  edit self,
  nodes: [NewNode<Text>],
  parent: Str,
  reorders: Bool,
  edit rng: Rng,
) {
  var children = nodes.filter(node => node.parent == parent)
  if reorders { rng.shuffle(edit children) }
  @filler(edit rng)
  for node in children {
    // Only the list could order two siblings that start together, so they're kept apart.
    if @ranges.any(range => range.start == @code.size) { @code.add(",") }
    @node(nodes, node, reorders, edit rng)
    @filler(edit rng)
  }
}

fn Printout.node(
  edit self,
  nodes: [NewNode<Text>],
  node: NewNode<Text>,
  reorders: Bool,
  edit rng: Rng,
) {
  var range = NodeRange<Text> { id: node.id, start: @code.size, end: 0 }
  @nodes.push(node)
  if node.is_container or nodes.any(each => each.parent == node.id) {
    kind = rng.below(4)
    @code.add(["f(", "[", "\{", ""][kind])
    if rng.chance(0.7) { range.inside = @code.size }
    @children(nodes, node.id, reorders, edit rng)
    @code.add([")", "]", "}", ""][kind])
  } else {
    @code.add(["a", "b", "é", "", "t \n", "' '", "'p\n q'", "'\r\n\n'"][rng.below(8)])
  }

  range.end = @code.size
  @ranges.push(range)
}

fn Printout.filler(edit self, edit rng: Rng) {
  pieces = [" ", ", ", ";", "else:", "\u{3000}", "\n", "\n", "\r\n", "\n  ", "\n\t", "\n\n"]
  for _ in 0..rng.below(3) { @code.add(pieces[rng.below(pieces.size)]) }
}
