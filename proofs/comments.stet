// What ties a caller's ids to the numbers that the package works with.

part of comments

// The tree has just these nodes, and knows which of them have children.
spec fn describes<Id: Key + Copy + Owned>(tree: Tree<Id>, file: Id, nodes: [NewNode<Id>]) -> Bool {
  tree.ids.size == nodes.size + 1
    and tree.links.size == tree.ids.size
    and tree.ids[0] == file
    and tree.links[0].is_container
    and (every at, node in nodes {
      tree.ids[at + 1] == node.id
        and tree.links[at + 1].is_container == node.is_container
        and tree.links[at + 1].parent < tree.ids.size
        and tree.ids[tree.links[at + 1].parent] == node.parent
    })
    and every at, id in tree.ids {
      tree.links[at].has_children == any node in nodes { node.parent == id }
    }
}

// Each old node's image is the new node of its first pair, or none if it has no pair.
spec fn are_first_images<Id: Key + Copy + Owned, NewId: Key + Copy + Owned>(
  images: [Size?],
  old_ids: [Id],
  new_ids: [NewId],
  mapping: [(Id, NewId)],
) -> Bool {
  images.size == old_ids.size and every node, id in old_ids {
    if mapping.find_where(pair => pair.0 == id) is some(at) {
      images[node] is some(image) and image < new_ids.size and new_ids[image] == mapping[at].1
    } else {
      images[node] is none
    }
  }
}

spec fn are_numbered<Id: Key + Copy + Owned>(
  all: [Placed<Id>],
  numbered: [Home],
  tree: Tree<Id>,
) -> Bool {
  all.size == numbered.size and every at, placed in all { is_numbered(placed, numbered[at], tree) }
}

proof fn printed_places_fit<Id: Key + Copy + Owned>(
  all: [Placed<Id>],
  numbered: [Home],
  tree: Tree<Id>,
  file: Id,
  nodes: [NewNode<Id>],
) {
  require describes(tree, file, nodes), are_numbered(all, numbered, tree)
  claim every at, placed in all {
    is_printed(file, nodes, placed) == numbered[at].fits(tree.links)
  }
}

spec fn outlines<Id: Key + Copy + Owned>(
  outline: Outline,
  tree: Tree<Id>,
  nodes: [Node<Id>],
) -> Bool {
  outline.spans == nodes.map(node => node.span)
    and outline.parents == tree.links.map(link => link.parent)
}

// The rules that `attach` claims of each comment.
spec fn are_placed<Id: Key + Copy + Owned>(all: [Placed<Id>], file: Id, nodes: [Node<Id>]) -> Bool {
  follows_source_order(nodes, all) and every placed in all {
    is_printed(file, nodes.map(without_span), placed)
      and is_among_children(nodes, placed)
      and if placed.comment.ends_line() {
        trails_nearest_node(nodes, placed) or follows_own_code(file, nodes, placed)
      }
  }
}

// Each comment is at the home that was chosen for its first.
spec fn are_with_firsts<Id: Key + Copy + Owned>(
  all: [Placed<Id>],
  chosen: [Home],
  tree: Tree<Id>,
) -> Bool {
  chosen.size == all.size
    and every at, placed in all { is_numbered(placed, chosen[first_of(all, at)], tree) }
}

// What `find_continuations` and `follow_first_comments` claim is true of the placed comments.
proof fn marks_by_ids<Id: Key + Copy + Owned>(
  all: [Placed<Id>],
  sorted: [Comment],
  chosen: [Home],
  followed: [Home],
  marks: [Bool],
  tree: Tree<Id>,
  nodes: [Node<Id>],
) {
  require all.map(placed => placed.comment) == sorted, are_numbered(all, followed, tree)
  require are_followed(chosen, followed, marks), marks == all.map(placed => placed.is_continuation)
  require are_marks(marks, sorted, nodes.map(node => node.span))
  claim marks_continuations(nodes, all) and continuations_share_places(all)
  claim are_with_firsts(all, chosen, tree)
}

// What `classify` claims of the numbers is true of the ids.
proof fn places_by_ids<Id: Key + Copy + Owned>(
  all: [Placed<Id>],
  chosen: [Home],
  tree: Tree<Id>,
  outline: Outline,
  file: Id,
  nodes: [Node<Id>],
) {
  require describes(tree, file, nodes.map(without_span)), outlines(outline, tree, nodes)
  require are_with_firsts(all, chosen, tree), follow_their_children(chosen, outline)
  require is_in_source_order(all.map(placed => placed.comment)), continuations_share_places(all)
  require every at, home in chosen {
    comment = all[at].comment
    home.fits(tree.links)
      and passes_no_child(home, comment, outline)
      and if comment.ends_line() { is_with_its_line(home, comment, outline) }
  }

  claim are_placed(all, file, nodes)

  prove every at, node in nodes {
    node.id == tree.ids[at + 1]
      and node.span == outline.spans[at]
      and node.parent == tree.ids[outline.parents[at + 1]]
  }

  prove follows_source_order(nodes, all)
  prove every at, placed in all {
    if placed.comment.ends_line() {
      trails_nearest_node(nodes, placed) or follows_own_code(file, nodes, placed)
    }
  } by {
    line_by_ids(placed, chosen[at], tree, outline, file, nodes)
  }
}

// The rules still hold once each owner's sides have been put in order.
proof fn gathering_keeps_places<Id: Key + Copy + Owned>(
  all: [Placed<Id>],
  gathered: [Placed<Id>],
  file: Id,
  nodes: [Node<Id>],
) {
  require are_placed(all, file, nodes),
    only_moved_on(all, gathered),
    is_in_source_order(all.map(placed => placed.comment))
  claim are_placed(gathered, file, nodes)
}

proof fn line_by_ids<Id: Key + Copy + Owned>(
  placed: Placed<Id>,
  home: Home,
  tree: Tree<Id>,
  outline: Outline,
  file: Id,
  nodes: [Node<Id>],
) {
  require describes(tree, file, nodes.map(without_span)), outlines(outline, tree, nodes)
  require is_numbered(placed, home, tree), is_with_its_line(home, placed.comment, outline)
  claim trails_nearest_node(nodes, placed) or follows_own_code(file, nodes, placed)

  if home.node > 0 {
    prove nodes[home.node - 1].id == placed.owner
      and nodes[home.node - 1].span == outline.spans[home.node - 1]
  }
}

spec fn are_pairs<Id: Key + Copy + Owned, NewId: Key + Copy + Owned>(
  pairs: [(Size, Size)],
  old_ids: [Id],
  new_ids: [NewId],
  mapping: [(Id, NewId)],
) -> Bool {
  pairs.size == mapping.size and every at, pair in pairs {
    pair.0 < old_ids.size
      and pair.1 < new_ids.size
      and old_ids[pair.0] == mapping[at].0
      and new_ids[pair.1] == mapping[at].1
  }
}

// The rewrite is the one that the caller's nodes and mapping describe.
spec fn Attachment.is_rewritten<Id: Key + Copy + Owned, NewId: Key + Copy + Owned>(
  self,
  rewrite: Rewrite,
  tree: Tree<NewId>,
  file: NewId,
  nodes: [NewNode<NewId>],
  mapping: [(Id, NewId)],
) -> Bool {
  describes(tree, file, nodes)
    and rewrite.old_links == @tree.links
    and rewrite.new_links == tree.links
    and every node, id in @tree.ids {
      @image(file, mapping, id) == rewrite.images[node].map(image => tree.ids[image])
    }
}

proof fn in_place_by_ids<Id: Key + Copy + Owned, NewId: Key + Copy + Owned>(
  attached: Attachment<Id>,
  placed: Placed<Id>,
  home: Home,
  rewrite: Rewrite,
  tree: Tree<NewId>,
  pairs: [(Size, Size)],
  file: NewId,
  nodes: [NewNode<NewId>],
  mapping: [(Id, NewId)],
) {
  require attached.is_rewritten(rewrite, tree, file, nodes, mapping)
  require are_pairs(pairs, attached.tree.ids, tree.ids, mapping)
  require are_first_in_place(
    rewrite.in_place, rewrite.old_links, rewrite.new_links, rewrite.images, pairs,
  )
  require is_numbered(placed, home, attached.tree), home.fits(attached.tree.links)
  claim attached.child_in_place(file, nodes, mapping, placed)
    == rewrite.child_in_place(home).map(child => child - 1)

  if home.next_child is some(child) and rewrite.images[home.node] is some(image) {
    prove every at, pair in pairs {
      (pair.0 == child) == (mapping[at].0 == placed.next_child)
        and is_child_of(pair.1, image, tree.links)
          == has_child(nodes, tree.ids[image], mapping[at].1)
    }
  }
}

proof fn descends_by_ids<Id: Key + Copy + Owned>(
  tree: Tree<Id>,
  file: Id,
  nodes: [NewNode<Id>],
  count: Int,
  node: Int,
  ancestor: Int,
) {
  require describes(tree, file, nodes), 0 <= ancestor <= node <= count <= nodes.size
  require is_within(tree.links, node, ancestor)
  claim descends(nodes[..count], tree.ids[node], tree.ids[ancestor])
  decreases count

  if node != ancestor {
    descends_by_ids(
      tree,
      file,
      nodes,
      count - 1,
      if node == count { tree.links[node].parent } else { node },
      ancestor,
    )
  }
}

proof fn code_left_by_numbers<Id: Key + Copy + Owned, NewId: Key + Copy + Owned>(
  attached: Attachment<Id>,
  position: Position,
  images: [Size?],
  mapping: [(Id, NewId)],
) {
  spec outline = attached.outline

  require attached.is_code_left_at(mapping, position)
  require every index, node in attached.nodes {
    is_left(index + 1, images) == any pair in mapping { pair.0 == node.id }
  }

  claim any node in 1..outline.parents.size {
    is_left(node, images) and outline.has_code_at(node, position)
  }

  prove every index, node in attached.nodes {
    node.span == outline.spans[index]
      and node.id == attached.tree.ids[index + 1]
      and node.parent == attached.tree.ids[outline.parents[index + 1]]
  }

  prove every index, node in attached.nodes {
    if node.span.has_edge_at(position) and every child in attached.nodes {
      not (child.parent == node.id and child.span.has_edge_at(position))
    } {
      outline.has_code_at(index + 1, position)
    }
  }
}

proof fn on_line_by_ids<Id: Key + Copy + Owned, NewId: Key + Copy + Owned>(
  attached: Attachment<Id>,
  at: Int,
  old_homes: [Numbered],
  chosen: [Home],
  all: [Placed<NewId>],
  rewrite: Rewrite,
  tree: Tree<NewId>,
  file: NewId,
  nodes: [NewNode<NewId>],
  mapping: [(Id, NewId)],
) {
  require attached.is_rewritten(rewrite, tree, file, nodes, mapping),
    identical(rewrite.outline, attached.outline)
  require are_numbered(attached.homes.all, old_homes.map(each => each.home), attached.tree)
  require 0 <= at < all.size, all.size == old_homes.size, are_numbered(all, chosen, tree)
  require every index, each in old_homes { each.comment == attached.first_comment(index) }
  require rewrite.stays_on_line(old_homes, chosen, at)
  claim attached.stays_on_line(at, file, nodes, mapping, all)

  unfold attached.stays_on_line(at, file, nodes, mapping, all)
  spec outline = attached.outline
  spec home = chosen[at]
  prove every index, node in attached.nodes {
    node.span == outline.spans[index]
      and node.id == attached.tree.ids[index + 1]
      and is_left(index + 1, rewrite.images) == any pair in mapping { pair.0 == node.id }
  }

  prove every position: Position {
    if attached.is_code_left_at(mapping, position) {
      any node in 1..outline.parents.size {
        is_left(node, rewrite.images) and outline.has_code_at(node, position)
      }
    }
  } by {
    code_left_by_numbers(attached, position, rewrite.images, mapping)
  }

  prove is_container(file, nodes, all[at].owner) == tree.links[home.node].is_container
  prove has_children(nodes, all[at].owner) == tree.links[home.node].has_children
  prove every side: Side {
    if rewrite.is_on_side(old_homes, chosen, at, side) {
      attached.is_on_side(at, file, mapping, all, side)
    }
  }
}

// The rules that `rehome` claims of each comment.
spec fn Attachment.are_moved<Id: Key + Copy + Owned, NewId: Key + Copy + Owned>(
  self,
  all: [Placed<NewId>],
  file: NewId,
  nodes: [NewNode<NewId>],
  mapping: [(Id, NewId)],
) -> Bool {
  all.size == @homes.all.size and follows_list_order(nodes, all) and every at, placed in all {
    is_printed(file, nodes, placed)
      and @keeps_side(at, file, nodes, mapping, all)
      and @stays_between(at, file, nodes, mapping, all)
      and @stays_on_line(at, file, nodes, mapping, all)
      and @stays_within(at, file, nodes, mapping, all)
      and if @image(file, mapping, @homes.all[at].owner) is some(image) {
        descends(nodes, placed.owner, image)
      }
  }
}

// No comment that ends a line among a node's children comes after one that trails that node.
spec fn Attachment.drags_none<Id: Key + Copy + Owned, NewId: Key + Copy + Owned>(
  self,
  all: [Placed<NewId>],
) -> Bool {
  every at, placed in all {
    if @ends_line_within(at, all) {
      every earlier in 0..at {
        all[earlier].owner != placed.owner or all[earlier].side != :trailing
      }
    }
  }
}

// What `new_homes` claims of a first comment is true of its continuations.
proof fn moves_by_firsts<Id: Key + Copy + Owned>(
  attached: Attachment<Id>,
  old_homes: [Numbered],
  chosen: [Home],
  followed: [Home],
  marks: [Bool],
  judged: [Numbered],
  rewrite: Rewrite,
) {
  spec before = attached.homes.all
  spec homes = old_homes.map(each => each.home)

  require are_numbered(before, homes, attached.tree), rewrite.are_new_homes(old_homes, chosen)
  require every at, each in old_homes { each.comment == before[at].comment }
  require are_followed(chosen, followed, marks), marks == before.map(each => each.is_continuation)
  require judged == range_list(0, before.size).map(at => old_homes[first_of(before, at)])

  claim rewrite.are_new_homes(judged, followed)
  claim every at, each in judged {
    each.comment == attached.first_comment(at) and each.home == old_homes[at].home
  }

  // The old homes were handed on in the same way as the new ones.
  prove are_followed(homes, homes, marks)
  prove every at in 0..before.size {
    followed[at] == chosen[first_of(before, at)] and homes[at] == homes[first_of(before, at)]
  }

  spec firsts = range_list(0, before.size).map(at => first_of(before, at))
  following_keeps_rules(rewrite, old_homes, chosen, firsts, judged, followed)
}

// What `new_homes` claims of the numbers is true of the ids.
proof fn moves_by_ids<Id: Key + Copy + Owned, NewId: Key + Copy + Owned>(
  attached: Attachment<Id>,
  old_homes: [Numbered],
  chosen: [Home],
  all: [Placed<NewId>],
  rewrite: Rewrite,
  tree: Tree<NewId>,
  pairs: [(Size, Size)],
  file: NewId,
  nodes: [NewNode<NewId>],
  mapping: [(Id, NewId)],
) {
  spec before = attached.homes.all

  require attached.is_rewritten(rewrite, tree, file, nodes, mapping),
    identical(rewrite.outline, attached.outline)
  require are_pairs(pairs, attached.tree.ids, tree.ids, mapping)
  require are_first_in_place(
    rewrite.in_place, rewrite.old_links, rewrite.new_links, rewrite.images, pairs,
  )
  require are_numbered(before, old_homes.map(each => each.home), attached.tree),
    are_numbered(all, chosen, tree)
  require every at, each in old_homes {
    each.comment == attached.first_comment(at) and each.home.fits(rewrite.old_links)
  }

  require rewrite.are_new_homes(old_homes, chosen)

  claim attached.are_moved(all, file, nodes, mapping) and attached.drags_none(all)

  printed_places_fit(all, chosen, tree, file, nodes)
  prove every node, id in tree.ids {
    is_container(file, nodes, id) == tree.links[node].is_container
      and has_children(nodes, id) == tree.links[node].has_children
  }

  prove every at in 0..all.size { attached.keeps_side(at, file, nodes, mapping, all) } by {
    unfold attached.keeps_side(at, file, nodes, mapping, all)
  }

  prove every at, placed in before {
    attached.child_in_place(file, nodes, mapping, placed)
      == rewrite.child_in_place(old_homes[at].home).map(child => child - 1)
  } by {
    in_place_by_ids(
      attached,
      placed,
      old_homes[at].home,
      rewrite,
      tree,
      pairs,
      file,
      nodes,
      mapping,
    )
  }

  prove every at in 0..all.size { attached.stays_between(at, file, nodes, mapping, all) } by {
    between_by_ids(attached, at, old_homes, chosen, all, rewrite, tree, file, nodes, mapping)
  }

  prove every at, placed in before {
    if attached.image(file, mapping, placed.owner) is some(image) {
      descends(nodes, all[at].owner, image)
    }
  } by {
    descends_by_ids(
      tree,
      file,
      nodes,
      nodes.size,
      chosen[at].node,
      rewrite.images[old_homes[at].home.node] else 0,
    )
  }

  prove every at in 0..all.size { attached.stays_on_line(at, file, nodes, mapping, all) } by {
    on_line_by_ids(attached, at, old_homes, chosen, all, rewrite, tree, file, nodes, mapping)
  }
}

// The rules still hold once each owner's sides have been put in order.
proof fn gathering_keeps_moves<Id: Key + Copy + Owned, NewId: Key + Copy + Owned>(
  attached: Attachment<Id>,
  all: [Placed<NewId>],
  gathered: [Placed<NewId>],
  file: NewId,
  nodes: [NewNode<NewId>],
  mapping: [(Id, NewId)],
) {
  require attached.are_moved(all, file, nodes, mapping), only_moved_on(all, gathered)
  require attached.drags_none(all)
  require every later in 0..nodes.size {
    every earlier in 0..later { nodes[earlier].id != nodes[later].id }
  }

  claim attached.are_moved(gathered, file, nodes, mapping)

  // A comment that moves on takes an earlier one's next child, so it crosses no other.
  gathering_keeps_list_order(all, gathered, nodes)

  // Each rule allows for a comment that's pushed on, and that's all that gathering does.
  prove every at in 0..all.size {
    gathered[at] == all[at] or is_pushed_on(gathered, at, all[at].side)
  }

  // No earlier comment trails its owner, so one that ends a line within it isn't pushed out.
  prove every at in 0..all.size {
    if attached.ends_line_within(at, all) { attached.ends_line_within(at, gathered) }
  }

  prove every at in 0..all.size {
    every side: Side {
      if attached.is_on_side(at, file, mapping, all, side) {
        attached.is_on_side(at, file, mapping, gathered, side)
      }
    }
  }

  // So each of the three rules carries over, from before gathering to after it.
  prove every at in 0..all.size { attached.keeps_side(at, file, nodes, mapping, gathered) } by {
    unfold attached.keeps_side(at, file, nodes, mapping, all)
    unfold attached.keeps_side(at, file, nodes, mapping, gathered)
  }

  prove every at in 0..all.size { attached.stays_between(at, file, nodes, mapping, gathered) } by {
    unfold attached.stays_between(at, file, nodes, mapping, all)
    unfold attached.stays_between(at, file, nodes, mapping, gathered)
  }

  prove every at in 0..all.size { attached.stays_on_line(at, file, nodes, mapping, gathered) } by {
    unfold attached.stays_on_line(at, file, nodes, mapping, all)
    unfold attached.stays_on_line(at, file, nodes, mapping, gathered)
  }
}

proof fn gathering_keeps_list_order<Id: Key + Copy + Owned>(
  all: [Placed<Id>],
  gathered: [Placed<Id>],
  nodes: [NewNode<Id>],
) {
  require only_moved_on(all, gathered), follows_list_order(nodes, all)
  require every placed in all { placed.next_child is none or placed.side == :between }
  require every later in 0..nodes.size {
    every earlier in 0..later { nodes[earlier].id != nodes[later].id }
  }

  claim follows_list_order(nodes, gathered)
}

proof fn between_by_ids<Id: Key + Copy + Owned, NewId: Key + Copy + Owned>(
  attached: Attachment<Id>,
  at: Int,
  old_homes: [Numbered],
  chosen: [Home],
  all: [Placed<NewId>],
  rewrite: Rewrite,
  tree: Tree<NewId>,
  file: NewId,
  nodes: [NewNode<NewId>],
  mapping: [(Id, NewId)],
) {
  spec before = attached.homes.all

  require attached.is_rewritten(rewrite, tree, file, nodes, mapping)
  require are_numbered(before, old_homes.map(each => each.home), attached.tree),
    are_numbered(all, chosen, tree)
  require 0 <= at < all.size, all.size == old_homes.size, old_homes[at].home.fits(rewrite.old_links)
  require every index, placed in before {
    attached.child_in_place(file, nodes, mapping, placed)
      == rewrite.child_in_place(old_homes[index].home).map(child => child - 1)
  }

  require rewrite.may_move(old_homes[at].home, chosen[at]),
    rewrite.stays_between(old_homes, chosen, at)

  claim attached.stays_between(at, file, nodes, mapping, all)

  if rewrite.child_in_place(old_homes[at].home) is some(child) {
    prove attached.image(file, mapping, before[at].owner) == nodes[child - 1].parent
    prove every earlier in 0..at {
      if rewrite.child_in_place(old_homes[earlier].home) is some(other) {
        attached.child_in_place(file, nodes, mapping, before[earlier]) == other - 1
          and all[earlier].is_orphan == chosen[earlier].is_orphan
          and are_swapped(other, child, tree.links)
            == (child < other and nodes[other - 1].parent == nodes[child - 1].parent)
      }
    }
  }
}
