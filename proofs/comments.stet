// What ties a caller's ids to the numbers that the package works with.

part of comments

spec fn is_child<Id: Key + Copy + Owned>(tree: Tree<Id>, child: Id, parent: Id) -> Bool {
  any node, link in tree.links {
    tree.ids[node] == child and link.parent < tree.ids.size and tree.ids[link.parent] == parent
  }
}

// The tree has just these nodes, and knows which of them have children.
spec fn describes<Id: Key + Copy + Owned>(tree: Tree<Id>, file: Id, nodes: [NewNode<Id>]) -> Bool {
  tree.ids.size == nodes.size + 1
    and tree.links.size == tree.ids.size
    and tree.ids[0] == file
    and (every at, node in nodes {
      tree.ids[at + 1] == node.id
        and tree.links[at + 1].is_container == node.is_container
        and tree.links[at + 1].parent < tree.ids.size
        and tree.ids[tree.links[at + 1].parent] == node.parent
    })
    and every at, id in tree.ids {
      tree.links[at].has_children == any node in nodes { node.parent == id }
    }
}

// Each old node's image is the new node of its first pair, or none if it has no pair.
spec fn are_first_images<Id: Key + Copy + Owned, NewId: Key + Copy + Owned>(
  images: [Size?],
  old_ids: [Id],
  new_ids: [NewId],
  mapping: [(Id, NewId)],
) -> Bool {
  images.size == old_ids.size and every node, id in old_ids {
    if mapping.find_where(pair => pair.0 == id) is some(at) {
      images[node] is some(image) and image < new_ids.size and new_ids[image] == mapping[at].1
    } else {
      images[node] is none
    }
  }
}
