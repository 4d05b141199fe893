// The rules of NOTES.md, tried on random trees and rewrites.
import comments { Comment, Homes, NewNode, Node, Placed, Position, Span, attach }
import random
import ./draw { draw_attached, draw_ordered_rewrite, draw_rewrite }
import ./print { Symbol, comments_in_print, print }
import ./sketch { Sketch, first_comment, has_width }

// Returns the comments as a printer would get them, owner by owner.
fn printed_by_owner(homes: Homes<Text>, nodes: [NewNode<Text>]) -> List<List<Comment>> {
  all = comments_in_print(homes, nodes)
  all.group_by(placed => placed.owner).values().map(owned => owned.map(placed => placed.comment))
}

fn expect_printed_once_in_order(homes: Homes<Text>, nodes: [NewNode<Text>], given: [Comment]) {
  by_owner = printed_by_owner(homes, nodes)
  expect by_owner.flat_map(each => each).sorted_by(comment => comment.span.start) == given
  for owned in by_owner { expect owned.map(comment => comment.span.start).is_sorted() }
}

// Whether the node starts before the comment, and reaches the comment's line.
fn is_on_line_before(node: Node<Text>, comment: Comment) -> Bool {
  node.span.start <= comment.span.start and node.span.end.line >= comment.span.start.line
}

test "every comment is printed once, and each owner's are in order" (seed: u32) {
  var rng = random.new(seed)
  for _ in 0..10 {
    (sketch, attached) = draw_attached(edit rng)
    expect_printed_once_in_order(attached.homes, sketch.new_nodes(), sketch.comments)

    rewrite = draw_rewrite(sketch, edit rng)
    homes = attached.rehome("file", rewrite.nodes, rewrite.mapping)
    expect_printed_once_in_order(homes, rewrite.nodes, sketch.comments)
  }
}

test "a comment that ends a line stays with code from that line, while any is left" (seed: u32) {
  var rng = random.new(seed)
  for _ in 0..10 {
    (sketch, attached) = draw_attached(edit rng)
    rewrite = draw_rewrite(sketch, edit rng)
    homes = attached.rehome("file", rewrite.nodes, rewrite.mapping)
    for at, comment in sketch.comments {
      if not comment.ends_line() { continue }
      on_line = sketch.nodes.filter(node => is_on_line_before(node, comment))
      leaves = on_line.filter(node => {
        node.span.start < node.span.end <= comment.span.start
          and not sketch.nodes.any(each => each.parent == node.id)
      })

      before = attached.homes.all[at]
      expect before.side != :leading and not before.starts_line()
      if before.owner == "file" {
        expect on_line.all(node => node.span.start == node.span.end)  // Its code is a stray comma.
        continue
      }

      expect on_line.any(node => node.id == before.owner)
      after = homes.all[at]
      if after.is_orphan {
        expect after.starts_line() and leaves.all(leaf => rewrite.image(leaf.id) is none)
      } else {
        expect after.side != :leading
        expect on_line.any(node => rewrite.image(node.id) == after.owner)
      }
    }
  }
}

// A node that has no code left below it may have no room for a comment, so its end is let off. Nor
// is its start any code, if that was a deleted child's, as in a body without brackets.
fn Sketch.is_from_later_line(self, symbol: Symbol, kept: [Node<Text>], comment: Comment) -> Bool {
  node =
    kept.first_where(each => symbol == :start(each.id) or symbol == :end(each.id)) else return false

  if not has_width(node) { return false }
  has_code_below = kept.any(each => each.parent == node.id and has_width(each))
  if symbol is :end(_) {
    return has_code_below and node.span.end.line > comment.span.start.line
  }

  starts_with_child = @nodes.any(each => {
    each.parent == node.id and has_width(each) and each.span.start == node.span.start
  })

  (has_code_below or not starts_with_child) and node.span.start.line > comment.span.start.line
}

test "deleting nodes never puts a line's comment after code from a later line" (seed: u32) {
  var rng = random.new(seed)
  for _ in 0..10 {
    (sketch, attached) = draw_attached(edit rng)
    keep_rate = rng.float()
    var kept = List<Node<Text>>()
    for node in sketch.nodes {
      has_parent = node.parent == "file" or kept.any(each => each.id == node.parent)
      if has_parent and rng.chance(keep_rate) { kept.push(node) }
    }

    nodes = Sketch { ..sketch, nodes: kept }.new_nodes()
    homes = attached.rehome("file", nodes, nodes.map(node => (node.id, node.id)))
    expect_printed_once_in_order(homes, nodes, sketch.comments)

    symbols = print(homes, nodes)
    for at, symbol in symbols {
      if symbol is :comment(placed) and placed.comment.ends_line() {
        passed = symbols[..at].filter(each => sketch.is_from_later_line(each, kept, placed.comment))
        expect passed == []
      }
    }
  }
}

test "an orphan is printed between the same leaves, of those that stayed in place" (seed: u32) {
  var rng = random.new(seed)
  for _ in 0..10 {
    (sketch, attached) = draw_attached(edit rng)
    (rewrite, in_place) = draw_ordered_rewrite(sketch, edit rng)
    homes = attached.rehome("file", rewrite.nodes, rewrite.mapping)
    symbols = print(homes, rewrite.nodes)
    for at, symbol in symbols {
      if symbol is :comment(placed) and placed.is_orphan {
        printed_before = in_place.filter(leaf => symbols[..at].has(:start(leaf.id)))
        start = first_comment(homes, placed).span.start
        stood_before = in_place.filter(leaf => leaf.span.start < start)
        expect printed_before.map(leaf => leaf.id) == stood_before.map(leaf => leaf.id)
      }
    }
  }
}

// A node that has children, or is a container, has room for a comment within it.
fn has_room(nodes: [NewNode<Text>], id: Str) -> Bool {
  nodes.any(node => node.parent == id or (node.id == id and node.is_container))
}

test "a comment from within a node only trails it if there's no room, or by a merge" (seed: u32) {
  var rng = random.new(seed)
  for _ in 0..10 {
    (sketch, attached) = draw_attached(edit rng)
    rewrite = draw_rewrite(sketch, edit rng)
    homes = attached.rehome("file", rewrite.nodes, rewrite.mapping)
    for node in sketch.nodes {
      if not has_room(sketch.new_nodes(), node.id) { continue }
      var trailing = copy attached.homes.at(node.id, :trailing)
      if rewrite.image(node.id) is some(image)
          and has_room(rewrite.nodes, image)
          and rewrite.has_one_source(sketch, image) {
        trailing.extend(homes.at(image, :trailing))
      }

      comments = trailing.map(placed => placed.comment)
      expect comments.filter(each => node.span.covers(each.span)).map(each => each.text) == []
    }
  }
}

// Returns the comments that end a line, but are parted from their node by one that starts a line.
// The order excuses that where the node's first trailing comment has to stay on a line of code.
fn pushed_off_their_lines(homes: Homes<Text>, id: Text, end: Position) -> List<Text> {
  trailing = homes.at(id, :trailing)
  first = trailing.first() else return []
  if not first.starts_line() { return [] }

  // If the node's span takes in its line break, what follows it on that line isn't beside its code.
  start = first.comment.span.start
  if not first.comment.has_code_before and end.line == start.line and end <= start { return [] }
  trailing
    .filter(placed => placed.comment.ends_line() and not placed.is_orphan)
    .map(placed => placed.comment.text)
}

test "a comment that starts a line doesn't part another from its code, but by a merge" (seed: u32) {
  var rng = random.new(seed)
  for _ in 0..10 {
    (sketch, attached) = draw_attached(edit rng)
    rewrite = draw_rewrite(sketch, edit rng)
    homes = attached.rehome("file", rewrite.nodes, rewrite.mapping)
    for node in sketch.nodes {
      expect pushed_off_their_lines(attached.homes, node.id, node.span.end) == []
      if rewrite.image(node.id) is some(image) and rewrite.has_one_source(sketch, image) {
        expect pushed_off_their_lines(homes, image, node.span.end) == []
      }
    }
  }
}

// The claims let an earlier comment of the new owner push it on, which should take a merge.
test "a leading comment still leads, unless its node is merged with another" (seed: u32) {
  var rng = random.new(seed)
  for _ in 0..10 {
    (sketch, attached) = draw_attached(edit rng)
    rewrite = draw_rewrite(sketch, edit rng)
    homes = attached.rehome("file", rewrite.nodes, rewrite.mapping)
    for at, before in attached.homes.all {
      image = rewrite.image(before.owner) else continue
      if before.side == :leading and rewrite.has_one_source(sketch, image) {
        expect homes.all[at] == Placed<Text> { ..before, owner: image }
      }
    }
  }
}

// Here too, the claims let an earlier comment of the new owner push it on.
test "only a merge keeps a deleted node's comment from the opening" (seed: u32) {
  var rng = random.new(seed)
  for _ in 0..10 {
    (sketch, attached) = draw_attached(edit rng)
    rewrite = draw_rewrite(sketch, edit rng)
    homes = attached.rehome("file", rewrite.nodes, rewrite.mapping)
    for at, after in homes.all {
      if after.is_orphan or rewrite.image(attached.homes.all[at].owner) is not none { continue }
      if rewrite.has_one_source(sketch, after.owner) {
        expect after.side is not :between | :closing
      }
    }
  }
}

test "a rewrite that changes nothing moves no comment" (seed: u32) {
  var rng = random.new(seed)
  for _ in 0..10 {
    (sketch, attached) = draw_attached(edit rng)
    mapping = sketch.nodes.map(node => (node.id, node.id))
    expect attached.rehome("file", sketch.new_nodes(), mapping).all == attached.homes.all
  }
}

type Small = Int where 0 <= it <= 3
data LooseSpan { start: (Small, Small), end: (Small, Small) }
type LooseNodes = List<(Small, LooseSpan, Bool)> where it.size <= 3
type LooseComments = List<(LooseSpan, Bool, Bool)> where it.size <= 3

fn LooseSpan.span(self) -> Span {
  Span {
    start: Position { line: @start.0, column: @start.1 },
    end: Position { line: @end.0, column: @end.1 },
  }
}

test "any spans at all are refused, or lose no comment" (loose: LooseNodes, notes: LooseComments) {
  var nodes = List<Node<Int>>()
  for (parent, span, is_container) in loose {
    nodes.push(Node<Int> { id: nodes.size + 1, parent, span: span.span(), is_container })
  }

  given = notes.map(((span, has_code_before, has_code_after)) => {
    Comment { text: "", span: span.span(), has_code_before, has_code_after }
  })

  attached = attach<Int>(0, nodes, given) catch _ { return }
  expect attached.homes.all.size == given.size
  expect attached.rehome<Int>(0, [], []).all.size == given.size
}
