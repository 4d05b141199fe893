// What a printer asks for: the comments of each node.

part put_back

import ./continuations { continuations_share_places }
import ./numbers { Numbered, is_in_tree, with_numbers }
import ./order { is_in_printing_order, keep_printing_order, only_moved_on }
import ./places { Placed }
import ./problem { Problem }
import ./put_back/code { Code }
import ./put_back/layout { Layout, NodeRange, are_ranges_of, are_tree_ranges, byte_order_mark }
import ./put_back/margins { Margins }
import ./put_back/no_code { a_line_each, has_no_code }
import ./put_back/pieces { Piece, is_woven, lines_still_end, moved_on, weave }
import ./put_back/spacing { Insert, pad }
import ./put_back/spots { Page, may_precede }
import ./put_back/terms {
  are_pieces_of, are_sound_pieces, hide_no_code, keep_their_order, part_no_continuation,
}
import ./put_back/turns { in_turn, may_be_printed, share_their_homes }
import ./sides { Side }
import ./tree { Tree }

// `all` has every comment once, in source order.
pub type Homes<Id: Key + Copy + Owned> {
  pub readonly all: List<Placed<Id>>,
  groups: Map<(Id, Side), List<Placed<Id>>>,
  by_next_child: Map<Id, List<Placed<Id>>>,
  tree: Frozen<Tree<Id>>,
  margins: List<Margins>,  // for each of `all`
}
  claim is_in_printing_order(@all)
  claim continuations_share_places(@all)
  claim every placed in @all { is_in_tree(placed, @tree) }
  claim every owner: Id {
    every side: Side {
      (@groups.get((owner, side)) else [])
        == @all.filter(each => (each.owner, each.side) == (owner, side))
    }
  }
  claim every child: Id {
    (@by_next_child.get(child) else []) == @all.filter(each => each.next_child == child)
  }

// Takes the comments in source order. It isn't a method, so that the package's users don't see it.
pub fn gather<Id: Key + Copy + Owned>(
  take all: List<Placed<Id>>,
  take tree: Frozen<Tree<Id>>,
  take margins: List<Margins>,
) -> Homes<Id> {
  proved require every placed in all { is_in_tree(placed, tree) }
  proved require continuations_share_places(all)
  claim only_moved_on(old all, result.all)

  keep_printing_order(edit all)
  groups = all.group_by(placed => (placed.owner, placed.side))
  var by_next_child = Map<Id, List<Placed<Id>>>()
  for at, placed in all {
    invariant every child: Id {
      (by_next_child.get(child) else []) == all[..at].filter(each => each.next_child == child)
    }

    if placed.next_child is some(child) { by_next_child.get_or_insert(child, []).push(placed) }
  }

  Homes { all, groups, by_next_child, tree, margins }
}

// Returns the comments on one side of a node, in their original order.
pub fn Homes.at(self, owner: Id, side: Side) -> [Placed<Id>] {
  from self
  claim result == @all.filter(placed => placed.owner == owner and placed.side == side)

  @groups.get((owner, side)) else []
}

// Returns the `between` comments of the child's parent that come just before this child, as in
// "else: # why". Print them after the keyword or punctuation, and before the child's leading ones.
pub fn Homes.before_child(self, child: Id) -> [Placed<Id>] {
  from self
  claim result == @all.filter(placed => placed.next_child == child)

  @by_next_child.get(child) else []
}
