// Attaches loose comments to the nodes of any syntax tree, and finds them new homes after the tree
// is rewritten.

pub module

import ./core/classify { classify }
import ./core/homes { gather }
import ./core/outline { Outline }
import ./core/problem
import ./core/source
import ./core/span
import ./core/tree { Tree }

pub type Position = span.Position
pub type Span = span.Span
pub type Comment = span.Comment
pub type Source = source.Source
pub type BadRange = source.BadRange
pub type Problem = problem.Problem
pub type Side = homes.Side
pub type Placed<Id: Key + Copy + Owned> = homes.Placed<Id>
pub type Homes<Id: Key + Copy + Owned> = homes.Homes<Id>

// A node of the tree that was parsed. A container is one that your printer can put comments inside,
// such as a block or an argument list. Any other node only gets leading and trailing comments.
pub data Node<Id: Key + Copy + Owned> { id: Id, parent: Id, span: Span, is_container: Bool }

// The comments of a parsed tree, and what's needed to move them after it's rewritten.
pub type Attachment<Id: Key + Copy + Owned> {
  pub readonly homes: Homes<Id>,
  tree: Tree<Id>,
  outline: Outline,
}

// Gives each comment to a node, or to the file, which is the container that holds the top-level
// nodes. A node has to be listed after its parent. Siblings and comments may be in any order.
pub fn attach<Id: Key + Copy + Owned>(
  file: Id,
  nodes: [Node<Id>],
  comments: [Comment],
) -> Attachment<Id> fails Problem {
  var tree = Tree<Id>.new(file)
  for node in nodes { tree.add(node.id, node.parent, node.is_container) }
  outline = Outline(tree.links, nodes.map(node => node.span))

  sorted = in_source_order(comments)
  var all = List<Placed<Id>>()
  for at, home in classify(sorted, tree.links, outline) {
    all.push(Placed<Id> { comment: sorted[at], owner: tree.ids[home.node], side: home.side })
  }

  Attachment { homes: gather(all), tree, outline }
}

// Comments that are empty or overlap have no one order.
fn in_source_order(comments: [Comment]) -> List<Comment> fails Problem {
  sorted = comments.sorted_by(comment => comment.span.start)
  for at, comment in sorted {
    start = comment.span.start
    if comment.span.end <= start { fail :empty_comment(start) }
    if at > 0 and start < sorted[at - 1].span.end { fail :comments_overlap(start) }
  }

  sorted
}
