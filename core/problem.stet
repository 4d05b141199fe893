// The reasons why input is refused.

import ./span { Position }

// A node is named by its index in the list that the caller gave, as is a pair of a mapping or a
// range of printed code. A comment is named by its start.
pub type Problem =
  | repeated_id(Int)
  | unknown_parent(Int)
  | backward_span(Int)
  | outside_parent(Int)
  | nodes_overlap(Int, Int)
  | empty_comment(Position)
  | comments_overlap(Position)
  | comment_crosses_node(Position, Int)
  | unknown_old_node(Int)
  | unknown_new_node(Int)
  | missing_range(Int)
  | repeated_range(Int)
  | unknown_range(Int)
  | range_outside_code(Int)
  | misplaced_inside(Int)

Problem is Shown {
  fn text(self) -> Text {
    match self {
      :repeated_id(node) => "nodes[{node}] has the id of the file or of an earlier node"
      :unknown_parent(node) => "the parent of nodes[{node}] isn't the file or an earlier node"
      :backward_span(node) => "nodes[{node}] ends before it starts"
      :outside_parent(node) => "nodes[{node}] reaches outside its parent"
      :nodes_overlap(a, b) =>
        "nodes[{a}] and nodes[{b}] overlap, but neither descends from the other"
      :empty_comment(at) => "the comment at {at} doesn't end after it starts"
      :comments_overlap(at) => "the comment at {at} starts inside another"
      :comment_crosses_node(at, node) => "the comment at {at} crosses an edge of nodes[{node}]"
      :unknown_old_node(pair) => "mapping[{pair}] starts from a node that isn't in the old tree"
      :unknown_new_node(pair) => "mapping[{pair}] leads to a node that isn't in the new tree"
      :missing_range(node) => "nodes[{node}] has no range"
      :repeated_range(range) => "ranges[{range}] has the id of the file or of an earlier range"
      :unknown_range(range) => "ranges[{range}] is for a node that isn't in the tree"
      :range_outside_code(range) =>
        "ranges[{range}] reaches outside the code, or splits a character"
      :misplaced_inside(range) =>
        "the inside of ranges[{range}] is outside it, or splits a character"
    }
  }
}
