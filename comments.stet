// Attaches loose comments to the nodes of any syntax tree, and finds them new homes after the tree
// is rewritten.

pub module

import ./core/classify { classify }
import ./core/homes { Home, gather }
import ./core/outline { Outline }
import ./core/problem
import ./core/rewrite { Rewrite }
import ./core/source
import ./core/span
import ./core/tree { Tree }

pub type Position = span.Position
pub type Span = span.Span
pub type Comment = span.Comment
pub type Source = source.Source
pub type BadRange = source.BadRange
pub type Problem = problem.Problem
pub type Side = homes.Side
pub type Placed<Id: Key + Copy + Owned> = homes.Placed<Id>
pub type Homes<Id: Key + Copy + Owned> = homes.Homes<Id>

// A node of the tree that was parsed. A container is one that your printer can put comments inside,
// such as a block or an argument list. Any other node only gets leading and trailing comments.
pub data Node<Id: Key + Copy + Owned> { id: Id, parent: Id, span: Span, is_container: Bool }

// A node of the tree that a rewrite made, which has no source yet.
pub data NewNode<Id: Key + Copy + Owned> { id: Id, parent: Id, is_container: Bool }

// The comments of a parsed tree, and what's needed to move them after it's rewritten.
pub type Attachment<Id: Key + Copy + Owned> {
  pub readonly homes: Homes<Id>,
  tree: Tree<Id>,
  outline: Outline,
}

// Gives each comment to a node, or to the file, which is the container that holds the top-level
// nodes. A node has to be listed after its parent. Siblings and comments may be in any order.
pub fn attach<Id: Key + Copy + Owned>(
  file: Id,
  nodes: [Node<Id>],
  comments: [Comment],
) -> Attachment<Id> fails Problem {
  var tree = Tree<Id>.new(file)
  for node in nodes { tree.add(node.id, node.parent, node.is_container) }
  outline = Outline(tree.links, nodes.map(node => node.span))

  sorted = in_source_order(comments)
  var all = List<Placed<Id>>()
  for at, home in classify(sorted, tree.links, outline) { all.push(place(sorted[at], home, tree)) }

  Attachment { homes: gather(all), tree, outline }
}

// Gives each comment to a node of a rewritten tree, in which a node is again listed after its
// parent. The mapping has an (old, new) pair for every node that was kept, moved or replaced.
// - A node that has no pair was deleted.
// - One that has several was copied, and the first pair says where its comments go.
// - The old file becomes the new one, unless it has a pair.
pub fn Attachment.rehome<Id: Key + Copy + Owned, NewId: Key + Copy + Owned>(
  self,
  file: NewId,
  nodes: [NewNode<NewId>],
  mapping: [(Id, NewId)],
) -> Homes<NewId> fails Problem {
  var tree = Tree<NewId>.new(file)
  for node in nodes { tree.add(node.id, node.parent, node.is_container) }
  rewrite = Rewrite(@outline, @tree.links, tree.links, first_images(@tree, tree, mapping))

  gather(@homes.all.map(placed => {
    node = @tree.number(placed.owner) else panic("every owner is in the tree")
    place(placed.comment, rewrite.new_home(placed.comment, Home { node, side: placed.side }), tree)
  }))
}

// Returns, for each old node, the new node that it's first mapped to.
fn first_images<Id: Key + Copy + Owned, NewId: Key + Copy + Owned>(
  old_tree: Tree<Id>,
  new_tree: Tree<NewId>,
  mapping: [(Id, NewId)],
) -> List<Size?> fails Problem {
  var images = List<Size?>.filled(old_tree.ids.size, none)
  for at, (old_id, new_id) in mapping {
    node = old_tree.number(old_id) else fail :unknown_old_node(at)
    image = new_tree.number(new_id) else fail :unknown_new_node(at)
    if images[node] is none { images[node] = image }
  }

  images
}

fn place<Id: Key + Copy + Owned>(comment: Comment, home: Home, tree: Tree<Id>) -> Placed<Id> {
  Placed<Id> { comment, owner: tree.ids[home.node], side: home.side, is_orphan: home.is_orphan }
}

// Comments that are empty or overlap have no one order.
fn in_source_order(comments: [Comment]) -> List<Comment> fails Problem {
  sorted = comments.sorted_by(comment => comment.span.start)
  for at, comment in sorted {
    start = comment.span.start
    if comment.span.end <= start { fail :empty_comment(start) }
    if at > 0 and start < sorted[at - 1].span.end { fail :comments_overlap(start) }
  }

  sorted
}
