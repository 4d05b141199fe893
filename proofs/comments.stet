// What ties a caller's ids to the numbers that the package works with.

part of comments

// The tree has just these nodes, and knows which of them have children.
spec fn describes<Id: Key + Copy + Owned>(tree: Tree<Id>, file: Id, nodes: [NewNode<Id>]) -> Bool {
  tree.ids.size == nodes.size + 1
    and tree.links.size == tree.ids.size
    and tree.ids[0] == file
    and tree.links[0].is_container
    and (every at, node in nodes {
      tree.ids[at + 1] == node.id
        and tree.links[at + 1].is_container == node.is_container
        and tree.links[at + 1].parent < tree.ids.size
        and tree.ids[tree.links[at + 1].parent] == node.parent
    })
    and every at, id in tree.ids {
      tree.links[at].has_children == any node in nodes { node.parent == id }
    }
}

// Each old node's image is the new node of its first pair, or none if it has no pair.
spec fn are_first_images<Id: Key + Copy + Owned, NewId: Key + Copy + Owned>(
  images: [Size?],
  old_ids: [Id],
  new_ids: [NewId],
  mapping: [(Id, NewId)],
) -> Bool {
  images.size == old_ids.size and every node, id in old_ids {
    if mapping.find_where(pair => pair.0 == id) is some(at) {
      images[node] is some(image) and image < new_ids.size and new_ids[image] == mapping[at].1
    } else {
      images[node] is none
    }
  }
}

spec fn is_numbered<Id: Key + Copy + Owned>(
  placed: Placed<Id>,
  home: Home,
  tree: Tree<Id>,
) -> Bool {
  home.node < tree.ids.size
    and tree.ids[home.node] == placed.owner
    and home.side == placed.side
    and home.is_orphan == placed.is_orphan
    and if home.next_child is some(child) {
      child < tree.ids.size and placed.next_child == tree.ids[child]
    } else {
      placed.next_child is none
    }
}

spec fn are_numbered<Id: Key + Copy + Owned>(
  all: [Placed<Id>],
  numbered: [Home],
  tree: Tree<Id>,
) -> Bool {
  all.size == numbered.size and every at, placed in all { is_numbered(placed, numbered[at], tree) }
}

proof fn printed_places_fit<Id: Key + Copy + Owned>(
  all: [Placed<Id>],
  numbered: [Home],
  tree: Tree<Id>,
  file: Id,
  nodes: [NewNode<Id>],
) {
  require describes(tree, file, nodes), are_numbered(all, numbered, tree)
  claim every at, placed in all {
    is_printed(file, nodes, placed) == numbered[at].fits(tree.links)
  }
}

spec fn outlines<Id: Key + Copy + Owned>(
  outline: Outline,
  tree: Tree<Id>,
  nodes: [Node<Id>],
) -> Bool {
  outline.spans == nodes.map(node => node.span)
    and outline.parents == tree.links.map(link => link.parent)
}

proof fn line_by_ids<Id: Key + Copy + Owned>(
  placed: Placed<Id>,
  home: Home,
  tree: Tree<Id>,
  outline: Outline,
  file: Id,
  nodes: [Node<Id>],
) {
  require describes(tree, file, nodes.map(without_span)), outlines(outline, tree, nodes)
  require is_numbered(placed, home, tree), is_with_its_line(home, placed.comment, outline)
  claim trails_nearest_node(nodes, placed) or follows_own_code(file, nodes, placed)

  if home.node > 0 {
    prove nodes[home.node - 1].id == placed.owner
      and nodes[home.node - 1].span == outline.spans[home.node - 1]
  }

  prove every at, child in nodes {
    child.span == outline.spans[at]
      and (child.parent == placed.owner) == (outline.parents[at + 1] == home.node)
  }
}

spec fn are_pairs<Id: Key + Copy + Owned, NewId: Key + Copy + Owned>(
  pairs: [(Size, Size)],
  old_ids: [Id],
  new_ids: [NewId],
  mapping: [(Id, NewId)],
) -> Bool {
  pairs.size == mapping.size and every at, pair in pairs {
    pair.0 < old_ids.size
      and pair.1 < new_ids.size
      and old_ids[pair.0] == mapping[at].0
      and new_ids[pair.1] == mapping[at].1
  }
}

// The rewrite is the one that the caller's nodes and mapping describe.
spec fn Attachment.is_rewritten<Id: Key + Copy + Owned, NewId: Key + Copy + Owned>(
  self,
  rewrite: Rewrite,
  tree: Tree<NewId>,
  file: NewId,
  nodes: [NewNode<NewId>],
  mapping: [(Id, NewId)],
) -> Bool {
  describes(tree, file, nodes)
    and rewrite.old_links == @tree.links
    and rewrite.new_links == tree.links
    and every node, id in @tree.ids {
      @image(file, mapping, id) == rewrite.images[node].map(image => tree.ids[image])
    }
}

proof fn in_place_by_ids<Id: Key + Copy + Owned, NewId: Key + Copy + Owned>(
  attached: Attachment<Id>,
  placed: Placed<Id>,
  home: Home,
  rewrite: Rewrite,
  tree: Tree<NewId>,
  pairs: [(Size, Size)],
  file: NewId,
  nodes: [NewNode<NewId>],
  mapping: [(Id, NewId)],
) {
  require attached.is_rewritten(rewrite, tree, file, nodes, mapping)
  require are_pairs(pairs, attached.tree.ids, tree.ids, mapping)
  require are_first_in_place(
    rewrite.in_place, rewrite.old_links, rewrite.new_links, rewrite.images, pairs,
  )
  require is_numbered(placed, home, attached.tree), home.fits(attached.tree.links)
  claim attached.child_in_place(file, nodes, mapping, placed)
    == rewrite.child_in_place(home).map(child => child - 1)

  if home.next_child is some(child) and rewrite.images[home.node] is some(image) {
    prove every at, pair in pairs {
      (pair.0 == child) == (mapping[at].0 == placed.next_child)
        and is_child_of(pair.1, image, tree.links)
          == has_child(nodes, tree.ids[image], mapping[at].1)
    }
  }
}

proof fn descends_by_ids<Id: Key + Copy + Owned>(
  tree: Tree<Id>,
  file: Id,
  nodes: [NewNode<Id>],
  count: Int,
  node: Int,
  ancestor: Int,
) {
  require describes(tree, file, nodes), 0 <= ancestor <= node <= count <= nodes.size
  require is_within(tree.links, node, ancestor)
  claim descends(nodes[..count], tree.ids[node], tree.ids[ancestor])
  decreases count

  if node != ancestor {
    descends_by_ids(
      tree,
      file,
      nodes,
      count - 1,
      if node == count { tree.links[node].parent } else { node },
      ancestor,
    )
  }
}

proof fn on_line_by_ids<Id: Key + Copy + Owned, NewId: Key + Copy + Owned>(
  attached: Attachment<Id>,
  at: Int,
  old_homes: [(read Comment, Home)],
  home: Home,
  all: [Placed<NewId>],
  rewrite: Rewrite,
  tree: Tree<NewId>,
  file: NewId,
  nodes: [NewNode<NewId>],
  mapping: [(Id, NewId)],
) {
  require attached.is_rewritten(rewrite, tree, file, nodes, mapping),
    identical(rewrite.outline, attached.outline)
  require are_numbered(attached.homes.all, old_homes.map(each => each.1), attached.tree)
  require 0 <= at < all.size, all.size == old_homes.size, is_numbered(all[at], home, tree)
  require old_homes[at].0 == attached.homes.all[at].comment
  require rewrite.stays_on_line(old_homes, at, home)
  claim attached.stays_on_line(at, file, nodes, mapping, all)

  spec outline = attached.outline
  prove every index, node in attached.nodes {
    node.span == outline.spans[index]
      and node.id == attached.tree.ids[index + 1]
      and is_left(index + 1, rewrite.images) == any pair in mapping { pair.0 == node.id }
  }

  prove every position: Position {
    if attached.is_code_left_at(mapping, position) {
      any node in 1..outline.parents.size {
        is_left(node, rewrite.images) and outline.has_code_at(node, position)
      }
    }
  }

  prove is_container(file, nodes, all[at].owner) == tree.links[home.node].is_container
  prove has_children(nodes, all[at].owner) == tree.links[home.node].has_children
  prove every side: Side {
    if rewrite.is_on_side(old_homes, at, home, side) {
      attached.is_on_side(at, file, mapping, all, side)
    }
  }
}
