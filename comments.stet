// Attaches loose comments to the nodes of any syntax tree, and finds them new homes after the tree
// is rewritten.

pub module

part terms, proofs/comments

import ./core/classify { classify, follow_their_children, is_with_its_line, passes_no_child }
import ./core/continuations {
  are_followed, are_marks, continuations_share_places, find_continuations, first_of,
  follow_first_comments, is_lined_up,
}
import ./core/homes { gather }
import ./core/numbers { Home, Numbered, is_numbered, with_numbers }
import ./core/order { only_moved_on }
import ./core/outline { Outline }
import ./core/places
import ./core/problem
import ./core/put_back/layout
import ./core/put_back/margins { Margins, find_margins }
import ./core/rewrite {
  Rewrite, are_first_in_place, are_swapped, following_keeps_rules, is_child_of, is_left,
}
import ./core/sides { side_after }
import ./core/source
import ./core/span
import ./core/tree { Tree, is_within }

pub type Position = span.Position
pub type Span = span.Span
pub type Comment = span.Comment
pub type Source = source.Source
pub type BadRange = source.BadRange
pub type UnclearBreak = source.UnclearBreak
pub type Problem = problem.Problem
pub type Side = sides.Side
pub type Placed<Id: Key + Copy + Owned> = places.Placed<Id>
pub type Homes<Id: Key + Copy + Owned> = homes.Homes<Id>
pub type NodeRange<Id: Key + Copy + Owned> = layout.NodeRange<Id>

// A node of the tree that was parsed. A container is one that your printer can put comments inside,
// even when it's empty, such as a block or an argument list. Any other node only has room for a
// comment if it has children.
pub data Node<Id: Key + Copy + Owned> { id: Id, parent: Id, span: Span, is_container: Bool }

// A node of the tree that a rewrite made, which has no source yet.
pub data NewNode<Id: Key + Copy + Owned> { id: Id, parent: Id, is_container: Bool }

// The comments of a parsed tree, and what's needed to move them after it's rewritten.
pub type Attachment<Id: Key + Copy + Owned> {
  pub readonly homes: Homes<Id>,
  tree: Frozen<Tree<Id>>,
  outline: Outline,
  margins: List<Margins>,

  // What `attach` was given, for the claims of `rehome` to refer to.
  pub readonly file: ProofOnly<Id>,
  pub readonly nodes: ProofOnly<List<Node<Id>>>,
}
  claim describes(@tree, @file, @nodes.map(without_span)) and outlines(@outline, @tree, @nodes)
  claim every placed in @homes.all { is_printed(@file, @nodes.map(without_span), placed) }

// Gives each comment to a node, or to the file, which is the container that holds the top-level
// nodes. A node has to be listed after its parent. Siblings and comments may be in any order.
pub fn attach<Id: Key + Copy + Owned>(
  file: Id,
  nodes: [Node<Id>],
  comments: [Comment],
) -> Attachment<Id> fails Problem {
  claim never panics
  claim terminates

  // Input is accepted if it makes sense, and only then.
  claim succeeds
    == (is_tree(file, nodes.map(without_span))
      and have_tree_spans(nodes)
      and are_separate(comments)
      and not any comment in comments {
        any node in nodes { node.span.cuts(comment.span) }
      })

  claim if succeeds { result.file == file and result.nodes == nodes }

  // Every comment comes out once, in source order, at a place that gets printed.
  claim if succeeds {
    is_permutation(result.homes.all.map(placed => placed.comment), comments)
  }

  claim if succeeds {
    is_in_source_order(result.homes.all.map(placed => placed.comment))
  }

  claim if succeeds {
    every placed in result.homes.all { is_printed(file, nodes.map(without_span), placed) }
  }

  // Homes keeps an owner's sides in order. Those between its children are in order too.
  claim if succeeds { follows_source_order(nodes, result.homes.all) }

  // A comment that ends a line stays with the code before it on that line.
  claim if succeeds {
    every placed in result.homes.all {
      if placed.comment.ends_line() {
        not placed.starts_line()
          and (trails_nearest_node(nodes, placed) or follows_own_code(file, nodes, placed))
      }
    }
  }

  // A comment is marked just if it continues another. Homes keeps the two in the same place.
  claim if succeeds { marks_continuations(nodes, result.homes.all) }

  // No comment is printed on the wrong side of one of its owner's children.
  claim if succeeds {
    every placed in result.homes.all { is_among_children(nodes, placed) }
  }

  claim if succeeds {
    every placed in result.homes.all { not placed.is_orphan }
  }

  tree = Frozen.of(tree_of(file, nodes.map(without_span)))
  outline = Outline(tree.links, nodes.map(node => node.span))

  sorted = in_source_order(comments)
  marks = find_continuations(sorted, outline)
  var chosen = classify(sorted, tree.links, outline)
  spec unfollowed = chosen
  follow_first_comments(edit chosen, marks)
  all = List.filled_by(sorted.size, at => place(sorted[at], chosen[at], tree, marks[at]))
  margins = find_margins(sorted, outline.edges, tree.links)

  proof marks_by_ids(all, sorted, unfollowed, chosen, marks, tree, nodes)
  proof places_by_ids(all, unfollowed, tree, outline, file, nodes)

  spec ungathered = all
  gathered = gather(all, tree, margins)
  proof gathering_keeps_places(ungathered, gathered.all, file, nodes)
  prove gathered.all.map(placed => placed.comment) == sorted
  Attachment {
    homes: gathered,
    tree,
    outline,
    margins,
    file: proof_only(file),
    nodes: proof_only(nodes),
  }
}

// Gives each comment to a node of a rewritten tree, in which a node is again listed after its
// parent, and siblings in the order that they're printed. The mapping has an (old, new) pair for
// every node that was kept, moved or replaced.
// - A node that has no pair was deleted.
// - One that has several was copied, and the first pair says where its comments go.
// - The old file becomes the new one, unless it has a pair.
pub fn Attachment.rehome<Id: Key + Copy + Owned, NewId: Key + Copy + Owned>(
  self,
  file: NewId,
  nodes: [NewNode<NewId>],
  mapping: [(Id, NewId)],
) -> Homes<NewId> fails Problem {
  claim never panics
  claim terminates

  // It's refused only if the nodes aren't a tree, or a pair names a node that isn't in its tree.
  claim succeeds
    == (is_tree(file, nodes) and every pair in mapping {
      has_id(@file, @nodes.map(without_span), pair.0) and has_id(file, nodes, pair.1)
    })

  // Whatever was copied or deleted, every comment comes out once, at a place that gets printed.
  claim if succeeds {
    result.all.map(placed => placed.comment) == @homes.all.map(placed => placed.comment)
  }

  // A continuation is still one, so Homes keeps it in the same place as the comment before it.
  claim if succeeds {
    every at, placed in result.all { placed.is_continuation == @homes.all[at].is_continuation }
  }

  claim if succeeds {
    every placed in result.all { is_printed(file, nodes, placed) }
  }

  // Homes keeps an owner's sides in order. Those between its children are in order too.
  claim if succeeds { follows_list_order(nodes, result.all) }

  // A comment goes where its node went, and doesn't jump from behind the node to before it. Only
  // one that stood between two children may be an orphan instead, if the second one has left.
  // This follows from `keeps_side` and `stays_between`. It stays because it uses none of their
  // terms, so it would catch a slip in `image`, `side_after` or `is_on_side` that the code shared.
  claim if succeeds {
    every at, placed in @homes.all {
      if mapping.find_where(pair => pair.0 == placed.owner) is some(first)
          and not (placed.side == :between and result.all[at].is_orphan) {
        result.all[at].owner == mapping[first].1
          and not result.all[at].is_orphan
          and (result.all[at].side != :leading
            or placed.side == :leading
            or (placed.side != :trailing and not has_children(nodes, mapping[first].1)))
      }
    }
  }

  // A leading comment still leads, and any other takes the side that matches its old one.
  // Only the order of the new owner's comments can move it from there.
  claim if succeeds {
    every at in 0..@homes.all.size { @keeps_side(at, file, nodes, mapping, result.all) }
  }

  // One between two children stays before the second, and is an orphan only if that child has left
  // or is now ahead of an earlier comment's.
  claim if succeeds {
    every at in 0..@homes.all.size { @stays_between(at, file, nodes, mapping, result.all) }
  }

  // Even as an orphan, it's given to the node that its own became, or to one below that.
  claim if succeeds {
    every at, placed in @homes.all {
      if @image(file, mapping, placed.owner) is some(image) {
        descends(nodes, result.all[at].owner, image)
      }
    }
  }

  // If its node was deleted, a comment that ends a line goes with the nearest code that's left of
  // that line, and so do its continuations. It's an orphan only if there's none, and any other
  // comment is one.
  claim if succeeds {
    every at in 0..@homes.all.size { @stays_on_line(at, file, nodes, mapping, result.all) }
  }

  // Unless it's marked as an orphan, it only lands behind a node's children if that node ended
  // before it on its line. So it's never carried off to the end of a long statement.
  // This follows from `stays_on_line`. It stays because it names the harm with no exception for
  // order, so it would catch one in `is_on_side` or `stays_on_line` that let too much through.
  claim if succeeds {
    every at, placed in result.all {
      if @image(file, mapping, @homes.all[at].owner) is none
          and not placed.is_orphan
          and placed.side == :trailing
          and has_children(nodes, placed.owner) {
        any node in @nodes {
          @image(file, mapping, node.id) == placed.owner
            and node.span.end.is_on_line_before(@first_comment(at).span.start)
        }
      }
    }
  }

  // Nor does any merge carry a comment that ended a line within a node off to that node's end,
  // while the node has children.
  claim if succeeds {
    every at in 0..@homes.all.size { @stays_within(at, file, nodes, mapping, result.all) }
  }

  tree = Frozen.of(tree_of(file, nodes))
  (images, pairs) = first_images(@tree, tree, mapping)
  rewrite = Rewrite(@outline, @tree.links, tree.links, images, pairs)

  numbered = with_numbers(@homes.all, @tree)
  spec old_homes = numbered.map(each => each.home)
  prove @is_rewritten(rewrite, tree, file, nodes, mapping)
  proof printed_places_fit(@homes.all, old_homes, @tree, @file, @nodes.map(without_span))

  marks = numbered.map(each => each.is_continuation)
  var chosen = rewrite.new_homes(numbered)
  spec unfollowed = chosen
  follow_first_comments(edit chosen, marks)
  all = List.filled_by(marks.size, at => place(numbered[at].comment, chosen[at], tree, marks[at]))

  // The claims judge a continuation by its first comment.
  spec judged = range_list(0, all.size).map(at => numbered[first_of(@homes.all, at)])
  proof moves_by_firsts(self, numbered, unfollowed, chosen, marks, judged, rewrite)
  proof moves_by_ids(self, judged, chosen, all, rewrite, tree, pairs, file, nodes, mapping)

  spec ungathered = all
  gathered = gather(all, tree, @margins)
  proof gathering_keeps_moves(self, ungathered, gathered.all, file, nodes, mapping)
  gathered
}

fn without_span<Id: Key + Copy + Owned>(node: Node<Id>) -> NewNode<Id> {
  // Other claims call this, so a slip here would change them too.
  claim result.id == node.id
    and result.parent == node.parent
    and result.is_container == node.is_container

  NewNode { id: node.id, parent: node.parent, is_container: node.is_container }
}

fn tree_of<Id: Key + Copy + Owned>(file: Id, nodes: [NewNode<Id>]) -> Tree<Id> fails Problem {
  claim succeeds == is_tree(file, nodes)
  claim if succeeds { describes(result, file, nodes) }

  var tree = Tree<Id>.new(file)
  for at, node in nodes {
    invariant describes(tree, file, nodes[..at]) and is_tree(file, nodes[..at])

    tree.add(node.id, node.parent, node.is_container)
  }

  tree
}

// Returns, for each old node, the new node that it's first mapped to, and then the whole mapping
// as numbers.
fn first_images<Id: Key + Copy + Owned, NewId: Key + Copy + Owned>(
  old_tree: Tree<Id>,
  new_tree: Tree<NewId>,
  mapping: [(Id, NewId)],
) -> (List<Size?>, List<(Size, Size)>) fails Problem {
  claim succeeds == every pair in mapping { old_tree.ids.has(pair.0) and new_tree.ids.has(pair.1) }
  claim if succeeds {
    are_first_images(result.0, old_tree.ids, new_tree.ids, mapping)
  }

  claim if succeeds { are_pairs(result.1, old_tree.ids, new_tree.ids, mapping) }

  var images = List<Size?>.filled(old_tree.ids.size, none), pairs = List<(Size, Size)>()
  for at, (old_id, new_id) in mapping {
    node = old_tree.number(old_id) else fail :unknown_old_node(at)
    image = new_tree.number(new_id) else fail :unknown_new_node(at)
    if images[node] is none { images[node] = image }
    pairs.push((node, image))
  }

  (images, pairs)
}

fn place<Id: Key + Copy + Owned>(
  comment: Comment,
  home: Home,
  tree: Tree<Id>,
  is_continuation: Bool,
) -> Placed<Id> {
  Placed<Id> {
    comment,
    owner: tree.ids[home.node],
    side: home.side,
    next_child: home.next_child.map(child => tree.ids[child]),
    is_orphan: home.is_orphan,
    is_continuation,
  }
}

// Comments that are empty or overlap have no one order.
fn in_source_order(comments: [Comment]) -> List<Comment> fails Problem {
  claim succeeds == are_separate(comments)
  claim if succeeds {
    is_permutation(result, comments) and is_in_source_order(result)
  }

  sorted = comments.sorted_by(comment => comment.span.start)
  for at, comment in sorted {
    start = comment.span.start
    if comment.span.end <= start { fail :empty_comment(start) }
    if at > 0 and start < sorted[at - 1].span.end { fail :comments_overlap(start) }
  }

  sorted
}
