// The terms that the claims of `attach` and `rehome` are written in.

part of comments

pub spec fn has_id<Id: Key + Copy + Owned>(file: Id, nodes: [NewNode<Id>], id: Id) -> Bool {
  id == file or any node in nodes { node.id == id }
}

pub spec fn is_container<Id: Key + Copy + Owned>(file: Id, nodes: [NewNode<Id>], id: Id) -> Bool {
  id == file or any node in nodes { node.id == id and node.is_container }
}

pub spec fn has_children<Id: Key + Copy + Owned>(nodes: [NewNode<Id>], id: Id) -> Bool {
  any node in nodes { node.parent == id }
}

pub spec fn has_child<Id: Key + Copy + Owned>(nodes: [NewNode<Id>], id: Id, child: Id) -> Bool {
  any node in nodes { node.id == child and node.parent == id }
}

// Whether a node is the other one, or below it. Each node is listed after its parent.
pub spec fn descends<Id: Key + Copy + Owned>(nodes: [NewNode<Id>], id: Id, ancestor: Id) -> Bool {
  if id == ancestor { return true }
  last = nodes.last() else return false
  descends(nodes[..nodes.size - 1], if last.id == id { last.parent } else { id }, ancestor)
}

// Each node has an id of its own, and comes after its parent.
pub spec fn is_tree<Id: Key + Copy + Owned>(file: Id, nodes: [NewNode<Id>]) -> Bool {
  every at, node in nodes {
    not has_id(file, nodes[..at], node.id) and has_id(file, nodes[..at], node.parent)
  }
}

// Each node is within its parent, and no two siblings with width overlap.
pub spec fn have_tree_spans<Id: Key + Copy + Owned>(nodes: [Node<Id>]) -> Bool {
  every node in nodes {
    node.span.start <= node.span.end and every other in nodes {
      (if other.id == node.parent { other.span.covers(node.span) })
        and if other.id != node.id
            and other.parent == node.parent
            and node.span.has_width()
            and other.span.has_width() {
              node.span.is_apart_from(other.span)
            }
    }
  }
}

// No comment is empty, and no two overlap.
pub spec fn are_separate(comments: [Comment]) -> Bool {
  every later, comment in comments {
    comment.span.has_width()
      and every earlier in 0..later { comments[earlier].span.is_apart_from(comment.span) }
  }
}

pub spec fn is_in_source_order(comments: [Comment]) -> Bool {
  every later in 0..comments.size {
    every earlier in 0..later { comments[earlier].span.start < comments[later].span.start }
  }
}

// Whether a printer that walks this tree would come to the comment's place.
pub spec fn is_printed<Id: Key + Copy + Owned>(
  file: Id,
  nodes: [NewNode<Id>],
  placed: Placed<Id>,
) -> Bool {
  owner = placed.owner
  if placed.next_child is some(child) {
    return placed.side == :between and has_child(nodes, owner, child)
  }

  is_in_tree = has_id(file, nodes, owner)
  match placed.side {
    :leading | :trailing => is_in_tree
    :opening | :closing => is_in_tree and has_children(nodes, owner)
    :inside => is_container(file, nodes, owner) and not has_children(nodes, owner)
    :between => false
  }
}

// Of two comments between one node's children, the earlier is before the same child as the later,
// or before one that starts sooner.
pub spec fn follows_source_order<Id: Key + Copy + Owned>(
  nodes: [Node<Id>],
  all: [Placed<Id>],
) -> Bool {
  every later in 0..all.size {
    every earlier in 0..later {
      every first in nodes {
        every second in nodes {
          if all[earlier].owner == all[later].owner
              and all[earlier].next_child == first.id
              and all[later].next_child == second.id {
            first.id == second.id or first.span.start < second.span.start
          }
        }
      }
    }
  }
}

// The same, for a new tree, in which it's the list that gives the order of siblings.
pub spec fn follows_list_order<Id: Key + Copy + Owned>(
  nodes: [NewNode<Id>],
  all: [Placed<Id>],
) -> Bool {
  every later in 0..all.size {
    every earlier in 0..later {
      every first in 0..nodes.size {
        every second in 0..nodes.size {
          if all[earlier].owner == all[later].owner
              and all[earlier].next_child == nodes[first].id
              and all[later].next_child == nodes[second].id {
            first <= second
          }
        }
      }
    }
  }
}

// The comment trails a node that ends before it on its line, and no other node is nearer.
pub spec fn trails_nearest_node<Id: Key + Copy + Owned>(
  nodes: [Node<Id>],
  placed: Placed<Id>,
) -> Bool {
  start = placed.comment.span.start
  placed.side == :trailing and any node in nodes {
    node.id == placed.owner
      and node.span.has_width()
      and node.span.end <= start
      and node.span.end.line == start.line
      and every other in nodes { not other.span.comes_between(node.span.end, start) }
  }
}

// The owner is the innermost node around the comment, and none of its children ends on the
// comment's line before it. So the code there is the owner's own keyword, bracket or punctuation.
pub spec fn follows_own_code<Id: Key + Copy + Owned>(
  file: Id,
  nodes: [Node<Id>],
  placed: Placed<Id>,
) -> Bool {
  span = placed.comment.span
  placed.side != :leading
    and (placed.owner == file
      or any node in nodes { node.id == placed.owner and node.span.covers(span) })
    and every child in nodes {
      if child.parent == placed.owner and child.span.has_width() { child.span.is_off_line_of(span) }
    }
}

// A comment is a continuation just if it's lined up beneath one that ends a line of code, or
// beneath another continuation.
pub spec fn marks_continuations<Id: Key + Copy + Owned>(
  nodes: [Node<Id>],
  all: [Placed<Id>],
) -> Bool {
  every at, placed in all {
    placed.is_continuation
      == (at > 0
        and (all[at - 1].comment.ends_line() or all[at - 1].is_continuation)
        and is_lined_up(all.map(each => each.comment), at, nodes.map(node => node.span)))
  }
}

// The comment is printed before just those of its owner's children that it came before, leaving
// aside any of no width. A continuation stays with its first, even if a child starts between them.
pub spec fn is_among_children<Id: Key + Copy + Owned>(
  nodes: [Node<Id>],
  placed: Placed<Id>,
) -> Bool {
  every child in nodes {
    is_printed_before = placed.side is :leading | :opening | :inside or any next in nodes {
      placed.next_child == next.id and next.span.start <= child.span.start
    }

    if child.parent == placed.owner and child.span.has_width() {
      is_printed_before == (placed.comment.span.start < child.span.start)
        or (placed.is_continuation and is_printed_before)
    }
  }
}

// The rules below judge a continuation by its first comment, and any other comment by itself.
pub spec fn Attachment.first_comment(self, at: Int) -> Comment {
  require 0 <= at < @homes.all.size

  @homes.all[first_of(@homes.all, at)].comment
}

// The new node that an old one's comments go to, or none if it was deleted.
pub spec fn Attachment.image<Id: Key + Copy + Owned, NewId: Key + Copy + Owned>(
  self,
  file: NewId,
  mapping: [(Id, NewId)],
  id: Id,
) -> NewId? {
  if mapping.find_where(pair => pair.0 == id) is some(first) { return mapping[first].1 }
  if id == @file { file } else { none }
}

// The comment is further on than this side, with an earlier comment of its owner.
pub spec fn is_pushed_on<Id: Key + Copy + Owned>(all: [Placed<Id>], at: Int, side: Side) -> Bool {
  0 <= at < all.size and Int(side) < Int(all[at].side) and any earlier in 0..at {
    all[earlier].owner == all[at].owner and all[earlier].side == all[at].side
  }
}

// A later comment stood among the children of a node that became this one.
pub spec fn Attachment.has_keyword_comment_after<Id: Key + Copy + Owned, NewId: Key + Copy + Owned>(
  self,
  at: Int,
  file: NewId,
  mapping: [(Id, NewId)],
  image: NewId,
) -> Bool {
  any later, placed in @homes.all {
    at < later
      and placed.side is :opening | :between | :closing
      and @image(file, mapping, placed.owner) == image
  }
}

// The comment ends a line, and it's now among its owner's children without being an orphan.
pub spec fn Attachment.ends_line_within<Id: Key + Copy + Owned, NewId: Key + Copy + Owned>(
  self,
  at: Int,
  all: [Placed<NewId>],
) -> Bool {
  if not (0 <= at < @homes.all.size) { return false }
  after = all.get(at) else return false
  @first_comment(at).ends_line()
    and not after.is_orphan
    and after.side is :opening | :between | :closing
}

// If the comment's node wasn't deleted, it's with that node's image, on the side that matches its
// old one. This leaves a comment between two children to `stays_between`.
pub spec fn Attachment.keeps_side<Id: Key + Copy + Owned, NewId: Key + Copy + Owned>(
  self,
  at: Int,
  file: NewId,
  nodes: [NewNode<NewId>],
  mapping: [(Id, NewId)],
  all: [Placed<NewId>],
) -> Bool {
  opaque

  before = @homes.all.get(at) else return false
  after = all.get(at) else return false
  if before.side == :between { return true }
  image = @image(file, mapping, before.owner) else return true
  side = side_after(
    before.side,
    is_container(file, nodes, image),
    has_children(nodes, image),
    starts_line: not @first_comment(at).has_code_before,
  )

  after.owner == image and not after.is_orphan and @is_on_side(at, file, mapping, all, side)
}

// The comment is on this side, unless that would put its owner's comments out of order. An earlier
// one may push it on, and a later one keeps it from trailing if that's at a keyword, or ends a line
// and has come among the children from an empty container or a deleted node.
pub spec fn Attachment.is_on_side<Id: Key + Copy + Owned, NewId: Key + Copy + Owned>(
  self,
  at: Int,
  file: NewId,
  mapping: [(Id, NewId)],
  all: [Placed<NewId>],
  side: Side,
) -> Bool {
  after = all.get(at) else return false
  after.side == side
    or is_pushed_on(all, at, side)
    or (side == :trailing
      and after.side != :leading
      and (@has_keyword_comment_after(at, file, mapping, after.owner) or any later, other in all {
        at < later
          and other.owner == after.owner
          and @ends_line_within(later, all)
          and (@homes.all[later].side == :inside
            or @image(file, mapping, @homes.all[later].owner) is none)
      }))
}

// If the comment ended a line within a node that has children now, it's still among them, unless
// it's an orphan.
pub spec fn Attachment.stays_within<Id: Key + Copy + Owned, NewId: Key + Copy + Owned>(
  self,
  at: Int,
  file: NewId,
  nodes: [NewNode<NewId>],
  mapping: [(Id, NewId)],
  all: [Placed<NewId>],
) -> Bool {
  before = @homes.all.get(at) else return false
  after = all.get(at) else return false
  if not @first_comment(at).ends_line() or before.side is :leading | :trailing { return true }
  image = @image(file, mapping, before.owner) else return true
  not has_children(nodes, image) or after.is_orphan or @ends_line_within(at, all)
}

// For a comment between two children: where in `nodes` the second child is now, if it's still a
// child of the owner. If it has several such copies, it's the one that the mapping lists first.
pub spec fn Attachment.child_in_place<Id: Key + Copy + Owned, NewId: Key + Copy + Owned>(
  self,
  file: NewId,
  nodes: [NewNode<NewId>],
  mapping: [(Id, NewId)],
  placed: Placed<Id>,
) -> Int? {
  child = try placed.next_child
  image = try @image(file, mapping, placed.owner)
  first = try mapping.find_where(pair => pair.0 == child and has_child(nodes, image, pair.1))
  nodes.find_where(node => node.id == mapping[first].1)
}

// If the comment was between two children of a node that wasn't deleted, it's before the second one
// still. It's an orphan just when that child has left, or is ahead of an earlier comment's.
pub spec fn Attachment.stays_between<Id: Key + Copy + Owned, NewId: Key + Copy + Owned>(
  self,
  at: Int,
  file: NewId,
  nodes: [NewNode<NewId>],
  mapping: [(Id, NewId)],
  all: [Placed<NewId>],
) -> Bool {
  opaque

  before = @homes.all.get(at) else return false
  after = all.get(at) else return false
  if before.side != :between { return true }
  image = @image(file, mapping, before.owner) else return true
  child = @child_in_place(file, nodes, mapping, before) else return after.is_orphan
  is_moved_ahead = any earlier in 0..at {
    not all[earlier].is_orphan
      and @child_in_place(file, nodes, mapping, @homes.all[earlier]) is some(other)
      and child < other
      and nodes[other].parent == image
  }

  if is_moved_ahead { return after.is_orphan }
  not after.is_orphan
    and after.owner == image
    and (after.next_child == nodes[child].id or is_pushed_on(all, at, :between))
}

// Whether a node that wasn't deleted starts or ends here, and none of its children does.
pub spec fn Attachment.is_code_left_at<Id: Key + Copy + Owned, NewId: Key + Copy + Owned>(
  self,
  mapping: [(Id, NewId)],
  position: Position,
) -> Bool {
  any node in @nodes {
    node.span.has_edge_at(position)
      and (any pair in mapping { pair.0 == node.id })
      and every child in @nodes {
        not (child.parent == node.id and child.span.has_edge_at(position))
      }
  }
}

// If the comment's node was deleted and it ends a line, it trails the nearest end that's left of
// that line, or is within the node of the nearest start. If that node has children, it's at the
// opening, and nothing pushes it to the end. Otherwise it's an orphan.
pub spec fn Attachment.stays_on_line<Id: Key + Copy + Owned, NewId: Key + Copy + Owned>(
  self,
  at: Int,
  file: NewId,
  nodes: [NewNode<NewId>],
  mapping: [(Id, NewId)],
  all: [Placed<NewId>],
) -> Bool {
  opaque

  before = @homes.all.get(at) else return false
  after = all.get(at) else return false
  start = @first_comment(at).span.start
  if @image(file, mapping, before.owner) is not none { return true }
  if not @first_comment(at).ends_line() { return after.is_orphan }
  if after.is_orphan {
    return every position: Position {
      not (position.is_on_line_before(start) and @is_code_left_at(mapping, position))
    }
  }

  is_within_owner = if has_children(nodes, after.owner) {
    after.side != :trailing and @is_on_side(at, file, mapping, all, :opening)
  } else {
    side: Side = if is_container(file, nodes, after.owner) { :inside } else { :trailing }
    @is_on_side(at, file, mapping, all, side)
  }

  any node in @nodes {
    @image(file, mapping, node.id) == after.owner
      and node.span.has_width()
      and ((@is_nearest(mapping, node.span.end, start)
          and @is_on_side(at, file, mapping, all, :trailing))
        or (@is_nearest(mapping, node.span.start, start) and is_within_owner))
  }
}

// The edge is before the comment on its line, and no code that's left is nearer.
pub spec fn Attachment.is_nearest<Id: Key + Copy + Owned, NewId: Key + Copy + Owned>(
  self,
  mapping: [(Id, NewId)],
  edge: Position,
  start: Position,
) -> Bool {
  edge.is_on_line_before(start) and every position: Position {
    not (edge < position <= start and @is_code_left_at(mapping, position))
  }
}
