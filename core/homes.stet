// What a printer asks for: the comments of each node.

import ./code { Code }
import ./continuations { by_first_comments, continuations_share_places }
import ./layout { Layout, NodeRange, are_ranges_of, are_tree_ranges, byte_order_mark }
import ./margins { Margins }
import ./numbers { is_in_tree }
import ./order { is_in_printing_order, keep_printing_order, only_moved_on }
import ./pieces { Piece, ends_its_line, is_woven, lines_still_end, moved_on, weave }
import ./places { Placed }
import ./problem { Problem }
import ./sides { Side }
import ./spacing { Insert, pad }
import ./spots { Page, may_precede }
import ./tree { Tree }

// `all` has every comment once, in source order.
pub type Homes<Id: Key + Copy + Owned> {
  pub readonly all: List<Placed<Id>>,
  groups: Map<(Id, Side), List<Placed<Id>>>,
  by_next_child: Map<Id, List<Placed<Id>>>,
  tree: Frozen<Tree<Id>>,
  margins: List<Margins>,  // for each of `all`
}
  claim is_in_printing_order(@all)
  claim continuations_share_places(@all)
  claim every placed in @all { is_in_tree(placed, @tree) }
  claim every owner: Id {
    every side: Side {
      (@groups.get((owner, side)) else [])
        == @all.filter(each => (each.owner, each.side) == (owner, side))
    }
  }
  claim every child: Id {
    (@by_next_child.get(child) else []) == @all.filter(each => each.next_child == child)
  }

// Takes the comments in source order. It isn't a method, so that the package's users don't see it.
pub fn gather<Id: Key + Copy + Owned>(
  take all: List<Placed<Id>>,
  take tree: Frozen<Tree<Id>>,
  take margins: List<Margins>,
) -> Homes<Id> {
  proved require every placed in all { is_in_tree(placed, tree) }
  proved require continuations_share_places(all)
  claim only_moved_on(old all, result.all)

  keep_printing_order(edit all)
  groups = all.group_by(placed => (placed.owner, placed.side))
  var by_next_child = Map<Id, List<Placed<Id>>>()
  for at, placed in all {
    invariant every child: Id {
      (by_next_child.get(child) else []) == all[..at].filter(each => each.next_child == child)
    }

    if placed.next_child is some(child) { by_next_child.get_or_insert(child, []).push(placed) }
  }

  Homes { all, groups, by_next_child, tree, margins }
}

// Returns the comments on one side of a node, in their original order.
pub fn Homes.at(self, owner: Id, side: Side) -> [Placed<Id>] {
  from self
  claim result == @all.filter(placed => placed.owner == owner and placed.side == side)

  @groups.get((owner, side)) else []
}

// Returns the `between` comments of the child's parent that come just before this child, as in
// "else: # why". Print them after the keyword or punctuation, and before the child's leading ones.
pub fn Homes.before_child(self, child: Id) -> [Placed<Id>] {
  from self
  claim result == @all.filter(placed => placed.next_child == child)

  @by_next_child.get(child) else []
}

// Returns code that was printed without comments, with all of them put back. Each node of the tree
// needs one range, in any order. `step` is one step of indentation.
pub fn Homes.put_back(self, code: Str, ranges: [NodeRange<Id>], step: Str) -> Text fails Problem {
  // Ranges are accepted if they make sense, and only then.
  claim succeeds == (are_ranges_of(ranges, @tree, code) and are_tree_ranges(ranges, @tree))

  // The result is the code, byte for byte, with each comment once and each owner's in order.
  claim if succeeds {
    any pieces: List<Piece> {
      is_woven(result, code, pieces)
        and are_pieces_of(pieces, @all, step)
        and keep_their_order(pieces, @all)
        and hide_no_code(pieces, @all, code)
        and part_no_continuation(pieces, @all)
    }
  }

  // A byte-order mark is only one at the start of a file.
  claim if succeeds and code.starts_with(byte_order_mark) { result.starts_with(byte_order_mark) }

  layout = Layout(@tree, code, ranges)
  printed = Code(code[layout.origin..], layout.tokens)
  comments = by_first_comments(@all, @tree)
  arranged = Page { code: printed, layout }.arrange(comments)
  inserts = arranged.map(((at, spot)) => Insert {
    index: at,
    text: @all[at].comment.text,
    spot,
    margins: @margins[at],
    is_continuation: @all[at].is_continuation,
  })

  prove every at, insert in inserts {
    insert.spot == arranged[at].1
      and insert.text.has('\n') == comments[arranged[at].0].0.text.has('\n')
  }

  prove every at in 1..arranged.size { may_precede(comments, arranged[at - 1], arranged[at]) }
  padded = pad(printed, inserts, step)
  spec unmoved = padded
  pieces = moved_on(padded, layout.origin)
  proof lines_still_end(code, layout.origin, unmoved, pieces, 0)

  // The pieces are those that the claim speaks of.
  prove pieces.map(piece => piece.index) == arranged.map(each => each.0)
  prove every at, piece in pieces { piece.index == arranged[at].0 }
  prove are_pieces_of(pieces, @all, step)
  prove keep_their_order(pieces, @all)
  prove hide_no_code(pieces, @all, code)
  prove part_no_continuation(pieces, @all)
  weave(code, pieces)
}

// Each comment is in just one piece, unchanged, and has only white space around it.
pub spec fn are_pieces_of<Id: Key + Copy + Owned>(
  pieces: [Piece],
  all: [Placed<Id>],
  step: Str,
) -> Bool {
  opaque

  is_permutation(pieces.map(piece => piece.index), range_list(0, all.size))
    and every piece in pieces {
      piece.index < all.size
        and piece.text == all[piece.index].comment.text
        and if step.is_blank() { piece.before.is_blank() and piece.after.is_blank() }
    }
}

pub spec fn keep_their_order<Id: Key + Copy + Owned>(pieces: [Piece], all: [Placed<Id>]) -> Bool {
  opaque

  every later, second in pieces {
    every first in pieces[..later] {
      if all.get(first.index)?.owner == all.get(second.index)?.owner { first.index < second.index }
    }
  }
}

// Only a comment that had code after it has any now, since any other may run to its line's end.
pub spec fn hide_no_code<Id: Key + Copy + Owned>(
  pieces: [Piece],
  all: [Placed<Id>],
  code: Str,
) -> Bool {
  opaque

  every at, piece in pieces {
    all.get(piece.index)?.comment.has_code_after == true or ends_its_line(code, pieces, at)
  }
}

// No other comment comes between a continuation and the one that it continues.
pub spec fn part_no_continuation<Id: Key + Copy + Owned>(
  pieces: [Piece],
  all: [Placed<Id>],
) -> Bool {
  opaque

  every at, piece in pieces {
    if all.get(piece.index)?.is_continuation == true {
      at > 0 and pieces[at - 1].index == piece.index - 1
    }
  }
}
