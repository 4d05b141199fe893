// The terms that the claims of `attach` and `rehome` are written in.

part of comments

pub spec fn has_id<Id: Key + Copy + Owned>(file: Id, nodes: [NewNode<Id>], id: Id) -> Bool {
  id == file or any node in nodes { node.id == id }
}

// Each node has an id of its own, and comes after its parent.
pub spec fn is_tree<Id: Key + Copy + Owned>(file: Id, nodes: [NewNode<Id>]) -> Bool {
  every at, node in nodes {
    not has_id(file, nodes[..at], node.id) and has_id(file, nodes[..at], node.parent)
  }
}

// Each node is within its parent, and no two siblings with width overlap.
pub spec fn have_tree_spans<Id: Key + Copy + Owned>(nodes: [Node<Id>]) -> Bool {
  every node in nodes {
    node.span.start <= node.span.end and every other in nodes {
      (if other.id == node.parent { other.span.covers(node.span) })
        and if other.id != node.id
            and other.parent == node.parent
            and node.span.has_width()
            and other.span.has_width() {
              node.span.is_apart_from(other.span)
            }
    }
  }
}

// No comment is empty, and no two overlap.
pub spec fn are_separate(comments: [Comment]) -> Bool {
  every later, comment in comments {
    comment.span.has_width()
      and every earlier in 0..later { comments[earlier].span.is_apart_from(comment.span) }
  }
}

pub spec fn is_in_source_order(comments: [Comment]) -> Bool {
  every later in 0..comments.size {
    every earlier in 0..later { comments[earlier].span.start < comments[later].span.start }
  }
}

// Whether a printer that walks this tree would come to the comment's place.
pub spec fn is_printed<Id: Key + Copy + Owned>(
  file: Id,
  nodes: [NewNode<Id>],
  placed: Placed<Id>,
) -> Bool {
  owner = placed.owner
  if placed.next_child is some(child) {
    return placed.side == :between
      and any node in nodes { node.id == child and node.parent == owner }
  }

  is_in_tree = has_id(file, nodes, owner)
  is_container = owner == file or any node in nodes { node.id == owner and node.is_container }
  has_children = any node in nodes { node.parent == owner }
  match placed.side {
    :leading | :trailing => is_in_tree
    :opening | :closing => is_in_tree and has_children
    :inside => is_container and not has_children
    :between => false
  }
}

// Of two comments between one node's children, the earlier is before the same child as the later,
// or before one that starts sooner.
pub spec fn follows_source_order<Id: Key + Copy + Owned>(
  nodes: [Node<Id>],
  all: [Placed<Id>],
) -> Bool {
  every later in 0..all.size {
    every earlier in 0..later {
      every first in nodes {
        every second in nodes {
          if all[earlier].owner == all[later].owner
              and all[earlier].next_child == first.id
              and all[later].next_child == second.id {
            first.id == second.id or first.span.start < second.span.start
          }
        }
      }
    }
  }
}

// The same, for a new tree, in which it's the list that gives the order of siblings.
pub spec fn follows_list_order<Id: Key + Copy + Owned>(
  nodes: [NewNode<Id>],
  all: [Placed<Id>],
) -> Bool {
  every later in 0..all.size {
    every earlier in 0..later {
      every first in 0..nodes.size {
        every second in 0..nodes.size {
          if all[earlier].owner == all[later].owner
              and all[earlier].next_child == nodes[first].id
              and all[later].next_child == nodes[second].id {
            first <= second
          }
        }
      }
    }
  }
}

// The comment trails a node that ends before it on its line, and no other node is nearer.
pub spec fn trails_nearest_node<Id: Key + Copy + Owned>(
  nodes: [Node<Id>],
  placed: Placed<Id>,
) -> Bool {
  start = placed.comment.span.start
  placed.side == :trailing and any node in nodes {
    node.id == placed.owner
      and node.span.has_width()
      and node.span.end <= start
      and node.span.end.line == start.line
      and every other in nodes { not other.span.comes_between(node.span.end, start) }
  }
}

// The owner is the innermost node around the comment, and none of its children ends on the
// comment's line before it. So the code there is the owner's own keyword, bracket or punctuation.
pub spec fn follows_own_code<Id: Key + Copy + Owned>(
  file: Id,
  nodes: [Node<Id>],
  placed: Placed<Id>,
) -> Bool {
  span = placed.comment.span
  placed.side != :leading
    and (placed.owner == file
      or any node in nodes { node.id == placed.owner and node.span.covers(span) })
    and every child in nodes {
      if child.parent == placed.owner and child.span.has_width() { child.span.is_off_line_of(span) }
    }
}
