// A comment's place as the package works it out, with the nodes as numbers.

import ./places { Placed }
import ./sides { Side }
import ./span { Comment }
import ./tree { Link, Tree, file }

pub data Home { node: Size, side: Side, next_child: Size? = none, is_orphan: Bool = false }

// Whether the node has this side. Any node has a leading and a trailing one.
pub spec fn Home.fits(self, links: [Link]) -> Bool {
  if @next_child is some(child) {
    return @side == :between and file < child < links.size and links[child].parent == @node
  }

  match @side {
    :leading | :trailing => @node < links.size
    :opening | :closing => @node < links.size and links[@node].has_children
    :inside => @node < links.size and links[@node].is_container and not links[@node].has_children
    :between => false
  }
}

// A Placed comment, with numbers for its ids.
pub data Numbered { comment: read Comment, home: Home, is_continuation: Bool }

pub fn with_numbers<Id: Key + Copy + Owned>(all: [Placed<Id>], tree: Tree<Id>) -> List<Numbered> {
  from all
  proved require every placed in all { is_in_tree(placed, tree) }
  claim result.size == all.size and every at, each in result {
    each.comment == all[at].comment
      and is_numbered(all[at], each.home, tree)
      and each.is_continuation == all[at].is_continuation
  }

  all.map(placed => Numbered {
    comment: placed.comment,
    home: home_of(placed, tree),
    is_continuation: placed.is_continuation,
  })
}

fn home_of<Id: Key + Copy + Owned>(placed: Placed<Id>, tree: Tree<Id>) -> Home {
  proved require is_in_tree(placed, tree)
  claim is_numbered(placed, result, tree)

  node = tree.number(placed.owner) else panic("every owner is in the tree")
  next_child = placed.next_child.map(id => tree.number(id) else panic("every child is in the tree"))
  Home { node, side: placed.side, next_child, is_orphan: placed.is_orphan }
}

pub spec fn is_in_tree<Id: Key + Copy + Owned>(placed: Placed<Id>, tree: Tree<Id>) -> Bool {
  tree.ids.has(placed.owner) and if placed.next_child is some(id) { tree.ids.has(id) }
}

// The home is the same place, with numbers for the ids.
pub spec fn is_numbered<Id: Key + Copy + Owned>(
  placed: Placed<Id>,
  home: Home,
  tree: Tree<Id>,
) -> Bool {
  home.node < tree.ids.size
    and tree.ids[home.node] == placed.owner
    and home.side == placed.side
    and home.is_orphan == placed.is_orphan
    and if home.next_child is some(child) {
      child < tree.ids.size and placed.next_child == tree.ids[child]
    } else {
      placed.next_child is none
    }
}
