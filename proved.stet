// A rule that takes two calls.

import ./comments {
  Attachment, Comment, NewNode, Node, Placed, attach, follows_source_order, is_tree,
}

// A rewrite that changes nothing is accepted, moves no comment, and makes none an orphan.
pub proof fn no_change_moves_nothing(
  file: Int,
  nodes: [Node<Int>],
  given: [Comment],
  same_nodes: [NewNode<Int>],
  mapping: [(Int, Int)],
) {
  require is_unchanged(nodes, same_nodes, mapping)
  claim if attach(file, nodes, given) returns attached {
    attached.rehome(file, same_nodes, mapping).all == attached.homes.all
  }

  if attach(file, nodes, given) returns attached
      and attached.rehome(file, same_nodes, mapping) returns after {
    stays_put(attached, same_nodes, mapping, after.all, after.all.size)
  }
}

// Each node maps to itself, and siblings are listed in source order, since they're printed so.
spec fn is_unchanged(
  nodes: [Node<Int>],
  same_nodes: [NewNode<Int>],
  mapping: [(Int, Int)],
) -> Bool {
  same_nodes.size == nodes.size and mapping.size == nodes.size and every at, node in nodes {
    same_nodes[at]
        == NewNode<Int> { id: node.id, parent: node.parent, is_container: node.is_container }
      and mapping[at] == (node.id, node.id)
      and every earlier in nodes[..at] {
        earlier.parent != node.parent or earlier.span.start <= node.span.start
      }
  }
}

// If the earlier comments haven't moved, there's nothing to push the next one from its place.
proof fn stays_put(
  attached: Attachment<Int>,
  nodes: [NewNode<Int>],
  mapping: [(Int, Int)],
  after: [Placed<Int>],
  count: Int,
) {
  spec file = attached.file
  spec before = attached.homes.all

  require is_unchanged(attached.nodes, nodes, mapping), is_tree(file, nodes)
  require follows_source_order(attached.nodes, before)
  require 0 <= count <= after.size, after.size == before.size
  require every at, placed in after {
    placed.comment == before[at].comment
      and placed.is_continuation == before[at].is_continuation
      and not before[at].is_orphan
      and comments.is_printed(file, nodes, placed)
      and attached.keeps_side(at, file, nodes, mapping, after)
      and attached.stays_between(at, file, nodes, mapping, after)
  }

  claim every at in 0..count { after[at] == before[at] }

  decreases count

  if count == 0 { return }
  stays_put(attached, nodes, mapping, after, count - 1)
  spec last = count - 1
  prove every placed in before { comments.is_printed(file, nodes, placed) }
  prove every placed in before { attached.image(file, mapping, placed.owner) == placed.owner }
  prove every placed in before {
    attached.child_in_place(file, nodes, mapping, placed).map(at => nodes[at].id)
      == placed.next_child
  }

  // No empty container is filled, so no later comment comes to an opening from inside one.
  prove every at, placed in before {
    if placed.side == :inside { not attached.ends_line_within(at, after) }
  }

  unfold attached.keeps_side(last, file, nodes, mapping, after)
  unfold attached.stays_between(last, file, nodes, mapping, after)
  prove after[last].owner == before[last].owner and not after[last].is_orphan
}
