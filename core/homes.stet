// What a printer asks for: the comments of each node.

import ./code { Code }
import ./layout { Layout, NodeRange, are_ranges_of, are_tree_ranges, byte_order_mark }
import ./margins { Margins }
import ./pieces { Piece, ends_its_line, is_woven, lines_still_end, moved_on, weave }
import ./problem { Problem }
import ./span { Comment }
import ./spacing { Insert, pad }
import ./spots { Page, may_precede }
import ./tree { Link, Tree, file }

// Where a comment is printed, in printing order. Only a container has an inside, and only a node
// with children has the other three sides that are within it.
pub type Side =
  | leading   // before the node
  | opening   // after the node's opening bracket or keyword, before its first child
  | inside    // between the brackets of a container that has none
  | between   // after the keyword or punctuation that comes before one of the node's children
  | closing   // after its last child and any keyword or comma, before its closing bracket
  | trailing  // after the node

// Returns the side for a comment that's within a node, and doesn't go with any of its children.
// If there's no room, one that starts a line leads, since it would part the node from the comment
// that ends its line.
pub fn side_within(link: Link, starts_line: Bool) -> Side {
  if link.has_children { return :opening }
  if link.is_container { return :inside }
  if starts_line { :leading } else { :trailing }
}

// The side that a comment takes on the node that its own became. It isn't for `between`.
pub spec fn side_after(
  side: Side,
  is_container: Bool,
  has_children: Bool,
  starts_line: Bool,
) -> Side {
  if side is :leading | :trailing { return side }
  if not has_children {
    return if is_container { :inside } else if starts_line { :leading } else { :trailing }
  }

  if side == :closing { :closing } else { :opening }
}

// A comment's place, as the package works it out, with the nodes as numbers.
pub data Home { node: Size, side: Side, next_child: Size? = none, is_orphan: Bool = false }

// Whether the node has this side. Any node has a leading and a trailing one.
pub spec fn Home.fits(self, links: [Link]) -> Bool {
  if @next_child is some(child) {
    return @side == :between and file < child < links.size and links[child].parent == @node
  }

  match @side {
    :leading | :trailing => @node < links.size
    :opening | :closing => @node < links.size and links[@node].has_children
    :inside => @node < links.size and links[@node].is_container and not links[@node].has_children
    :between => false
  }
}

// An orphan is a comment whose code was deleted. It's near its owner, but may not be about it.
pub data Placed<Id: Key + Copy + Owned> {
  comment: Comment,
  owner: Id,
  side: Side,
  next_child: Id? = none,  // the owner's child that it comes before, if the side is `between`
  is_orphan: Bool = false,
  is_continuation: Bool = false,  // whether it carries on the comment before it, in the same place
}

// Whether to print the comment at the start of a line. An orphan that ended a line gets one of its
// own, so that it doesn't seem to be about the code that now comes before it.
pub fn Placed.starts_line(self) -> Bool {
  // Only an orphan is taken off the end of its line.
  claim if @comment.ends_line() { result == @is_orphan }

  is_given_a_line(@comment, @is_orphan)
}

// The same, for a comment that hasn't been placed yet.
pub fn is_given_a_line(comment: Comment, is_orphan: Bool) -> Bool {
  not comment.has_code_before or (is_orphan and comment.ends_line())
}

// Returns each comment with its home, but a continuation is given as its first comment. So whatever
// is worked out for that one is worked out for both.
pub fn by_first_comments<Id: Key + Copy + Owned>(
  all: [Placed<Id>],
  tree: Tree<Id>,
) -> List<(read Comment, Home)> {
  from all
  proved require every placed in all { is_in_tree(placed, tree) }
  proved require continuations_share_places(all)
  claim result.size == all.size and are_by_first_comments(result, all, tree)
  claim every at, (comment, _) in result { comment == all[first_of(all, at)].comment }

  var homes = List<(read Comment, Home)>(), first = 0
  for at, placed in all {
    invariant homes.size == at and are_by_first_comments(homes, all, tree)
    invariant at == 0 or (first < at and homes[at - 1].0 == all[first].comment)

    if not placed.is_continuation { first = at }
    homes.push((all[first].comment, home_of(placed, tree)))
  }

  homes
}

pub spec fn are_by_first_comments<Id: Key + Copy + Owned>(
  homes: [(read Comment, Home)],
  all: [Placed<Id>],
  tree: Tree<Id>,
) -> Bool {
  homes.size <= all.size and every at, (comment, home) in homes {
    is_numbered(all[at], home, tree)
      and comment.has_code_after == all[at].comment.has_code_after
      and comment.text.has('\n') == all[at].comment.text.has('\n')
      and if all[at].is_continuation { is_repeat(homes, at) }
  }
}

// The comment and its home are the same as those before them in the list.
pub spec fn is_repeat(homes: [(read Comment, Home)], at: Int) -> Bool {
  0 < at < homes.size and homes[at].0 == homes[at - 1].0 and homes[at].1 == homes[at - 1].1
}

// Returns the index of a continuation's first comment, and of any other comment, its own.
pub spec fn first_of<Id: Key + Copy + Owned>(all: [Placed<Id>], at: Int) -> Int {
  claim result <= at and (at < 0 or result >= 0)
  decreases at

  if 0 < at < all.size and all[at].is_continuation { first_of(all, at - 1) } else { at }
}

// A continuation has the same place as the comment before it, and is an orphan just when that is.
// Neither had code after it, or has a line break.
pub spec fn continuations_share_places<Id: Key + Copy + Owned>(all: [Placed<Id>]) -> Bool {
  every at, placed in all {
    if placed.is_continuation {
      at > 0
        and placed == Placed { ..all[at - 1], comment: placed.comment, is_continuation: true }
        and not (placed.comment.has_code_after or all[at - 1].comment.has_code_after)
        and not (placed.comment.text.has('\n') or all[at - 1].comment.text.has('\n'))
    }
  }
}

fn home_of<Id: Key + Copy + Owned>(placed: Placed<Id>, tree: Tree<Id>) -> Home {
  proved require is_in_tree(placed, tree)
  claim is_numbered(placed, result, tree)

  node = tree.number(placed.owner) else panic("every owner is in the tree")
  next_child = placed.next_child.map(id => tree.number(id) else panic("every child is in the tree"))
  Home { node, side: placed.side, next_child, is_orphan: placed.is_orphan }
}

pub spec fn is_in_tree<Id: Key + Copy + Owned>(placed: Placed<Id>, tree: Tree<Id>) -> Bool {
  tree.ids.has(placed.owner) and if placed.next_child is some(id) { tree.ids.has(id) }
}

// The home is the same place, with numbers for the ids.
pub spec fn is_numbered<Id: Key + Copy + Owned>(
  placed: Placed<Id>,
  home: Home,
  tree: Tree<Id>,
) -> Bool {
  home.node < tree.ids.size
    and tree.ids[home.node] == placed.owner
    and home.side == placed.side
    and home.is_orphan == placed.is_orphan
    and if home.next_child is some(child) {
      child < tree.ids.size and placed.next_child == tree.ids[child]
    } else {
      placed.next_child is none
    }
}

// `all` has every comment once, in source order.
pub type Homes<Id: Key + Copy + Owned> {
  pub readonly all: List<Placed<Id>>,
  groups: Map<(Id, Side), List<Placed<Id>>>,
  by_next_child: Map<Id, List<Placed<Id>>>,
  tree: Frozen<Tree<Id>>,
  margins: List<Margins>,  // for each of `all`
}
  claim is_in_printing_order(@all)
  claim continuations_share_places(@all)
  claim every placed in @all { is_in_tree(placed, @tree) }
  claim every owner: Id {
    every side: Side {
      (@groups.get((owner, side)) else [])
        == @all.filter(each => (each.owner, each.side) == (owner, side))
    }
  }
  claim every child: Id {
    (@by_next_child.get(child) else []) == @all.filter(each => each.next_child == child)
  }

// No comment is on an earlier side of its owner than one that's before it in the list.
pub spec fn is_in_printing_order<Id: Key + Copy + Owned>(all: [Placed<Id>]) -> Bool {
  every later in 0..all.size {
    every earlier in 0..later {
      if all[earlier].owner == all[later].owner { Int(all[earlier].side) <= Int(all[later].side) }
    }
  }
}

// Nothing has changed but places. A comment keeps its own, unless an earlier one of its owner is on
// a later side, and then it joins the last of those that are furthest on.
pub spec fn only_moved_on<Id: Key + Copy + Owned>(
  before: [Placed<Id>],
  after: [Placed<Id>],
) -> Bool {
  after.size == before.size and every at, placed in after {
    placed == Placed { ..before[at], side: placed.side, next_child: placed.next_child }
      and any source in 0..at + 1 {
        is_furthest(before, at + 1, source, placed.owner)
          and placed.side == before[source].side
          and placed.next_child == before[source].next_child
      }
  }
}

// Of the first `count` comments, it's the owner's last one on the furthest side that it has used.
spec fn is_furthest<Id: Key + Copy + Owned>(
  all: [Placed<Id>],
  count: Int,
  source: Int,
  owner: Id,
) -> Bool {
  0 <= source < count <= all.size and all[source].owner == owner and every other in 0..count {
    if all[other].owner == owner {
      (Int(all[other].side), other) <= (Int(all[source].side), source)
    }
  }
}

// Takes the comments in source order. It isn't a method, so that the package's users don't see it.
pub fn gather<Id: Key + Copy + Owned>(
  take all: List<Placed<Id>>,
  take tree: Frozen<Tree<Id>>,
  take margins: List<Margins>,
) -> Homes<Id> {
  proved require every placed in all { is_in_tree(placed, tree) }
  proved require continuations_share_places(all)
  claim only_moved_on(old all, result.all)

  keep_printing_order(edit all)
  groups = all.group_by(placed => (placed.owner, placed.side))
  var by_next_child = Map<Id, List<Placed<Id>>>()
  for at, placed in all {
    invariant every child: Id {
      (by_next_child.get(child) else []) == all[..at].filter(each => each.next_child == child)
    }

    if placed.next_child is some(child) { by_next_child.get_or_insert(child, []).push(placed) }
  }

  Homes { all, groups, by_next_child, tree, margins }
}

// When two nodes are merged, the second one's leading comment would be printed before the first
// one's trailing comment. So a comment moves on to the furthest side that its owner has used.
fn keep_printing_order<Id: Key + Copy + Owned>(edit all: List<Placed<Id>>) {
  claim is_in_printing_order(all) and only_moved_on(old all, all)

  var furthest = Map<Id, (Side, Id?)>()
  for at, edit placed in all {
    invariant only_moved_on((old all)[..at], all[..at]) and all[at..] == (old all)[at..]
    invariant every done in (old all)[..at] { furthest.has(done.owner) }
    invariant every owner, place in furthest {
      any source in 0..at {
        is_furthest(old all, at, source, owner)
          and place == ((old all)[source].side, (old all)[source].next_child)
      }
    }

    if furthest.get(placed.owner) is some((side, next_child)) and Int(side) > Int(placed.side) {
      placed.side = side
      placed.next_child = next_child
    }

    furthest[placed.owner] = (placed.side, placed.next_child)
  }
}

// Returns the comments on one side of a node, in their original order.
pub fn Homes.at(self, owner: Id, side: Side) -> [Placed<Id>] {
  from self
  claim result == @all.filter(placed => placed.owner == owner and placed.side == side)

  @groups.get((owner, side)) else []
}

// Returns the `between` comments of the child's parent that come just before this child, as in
// "else: # why". Print them after the keyword or punctuation, and before the child's leading ones.
pub fn Homes.before_child(self, child: Id) -> [Placed<Id>] {
  from self
  claim result == @all.filter(placed => placed.next_child == child)

  @by_next_child.get(child) else []
}

// Returns code that was printed without comments, with all of them put back. Each node of the tree
// needs one range, in any order. `step` is one step of indentation.
pub fn Homes.put_back(self, code: Str, ranges: [NodeRange<Id>], step: Str) -> Text fails Problem {
  // Ranges are accepted if they make sense, and only then.
  claim succeeds == (are_ranges_of(ranges, @tree, code) and are_tree_ranges(ranges, @tree))

  // The result is the code, byte for byte, with each comment once and each owner's in order.
  claim if succeeds {
    any pieces: List<Piece> {
      is_woven(result, code, pieces)
        and are_pieces_of(pieces, @all, step)
        and keep_their_order(pieces, @all)
        and hide_no_code(pieces, @all, code)
        and part_no_continuation(pieces, @all)
    }
  }

  // A byte-order mark is only one at the start of a file.
  claim if succeeds and code.starts_with(byte_order_mark) { result.starts_with(byte_order_mark) }

  layout = Layout(@tree, code, ranges)
  printed = Code(code[layout.origin..], layout.tokens)
  comments = by_first_comments(@all, @tree)
  arranged = Page { code: printed, layout }.arrange(comments)
  inserts = arranged.map(((at, spot)) => Insert {
    index: at,
    text: @all[at].comment.text,
    spot,
    margins: @margins[at],
    is_continuation: @all[at].is_continuation,
  })

  prove every at, insert in inserts {
    insert.spot == arranged[at].1
      and insert.text.has('\n') == comments[arranged[at].0].0.text.has('\n')
  }

  prove every at in 1..arranged.size { may_precede(comments, arranged[at - 1], arranged[at]) }
  padded = pad(printed, inserts, step)
  spec unmoved = padded
  pieces = moved_on(padded, layout.origin)
  proof lines_still_end(code, layout.origin, unmoved, pieces, 0)

  // The pieces are those that the claim speaks of.
  prove pieces.map(piece => piece.index) == arranged.map(each => each.0)
  prove every at, piece in pieces { piece.index == arranged[at].0 }
  prove are_pieces_of(pieces, @all, step)
  prove keep_their_order(pieces, @all)
  prove hide_no_code(pieces, @all, code)
  prove part_no_continuation(pieces, @all)
  weave(code, pieces)
}

// Each comment is in just one piece, unchanged, and has only white space around it.
pub spec fn are_pieces_of<Id: Key + Copy + Owned>(
  pieces: [Piece],
  all: [Placed<Id>],
  step: Str,
) -> Bool {
  opaque

  is_permutation(pieces.map(piece => piece.index), range_list(0, all.size))
    and every piece in pieces {
      piece.index < all.size
        and piece.text == all[piece.index].comment.text
        and if step.is_blank() { piece.before.is_blank() and piece.after.is_blank() }
    }
}

pub spec fn keep_their_order<Id: Key + Copy + Owned>(pieces: [Piece], all: [Placed<Id>]) -> Bool {
  opaque

  every later, second in pieces {
    every first in pieces[..later] {
      if all.get(first.index)?.owner == all.get(second.index)?.owner { first.index < second.index }
    }
  }
}

// Only a comment that had code after it has any now, since any other may run to its line's end.
pub spec fn hide_no_code<Id: Key + Copy + Owned>(
  pieces: [Piece],
  all: [Placed<Id>],
  code: Str,
) -> Bool {
  opaque

  every at, piece in pieces {
    all.get(piece.index)?.comment.has_code_after == true or ends_its_line(code, pieces, at)
  }
}

// No other comment comes between a continuation and the one that it continues.
pub spec fn part_no_continuation<Id: Key + Copy + Owned>(
  pieces: [Piece],
  all: [Placed<Id>],
) -> Bool {
  opaque

  every at, piece in pieces {
    if all.get(piece.index)?.is_continuation == true {
      at > 0 and pieces[at - 1].index == piece.index - 1
    }
  }
}
