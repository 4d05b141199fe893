const code = "f(a, é) []"

fn range(id: Str, start: Int, end: Int, inside: Int? = none) -> NodeRange<Text> {
  NodeRange<Text> { id, start, end, inside }
}

// The call's children are listed out of order, and so are the ranges.
fn sound() -> List<NodeRange<Text>> {
  [range("list", 9, 11, inside: 10), range("f", 0, 8), range("a", 2, 3), range("e", 5, 7)]
}

fn layout(ranges: [NodeRange<Text>]) -> Layout {
  var tree = Tree<Text>.new("file")
  tree.add("f", "file", true)
  tree.add("e", "f", false)
  tree.add("a", "f", false)
  tree.add("list", "file", true)
  Layout(tree, code, ranges)
}

fn refusal(ranges: [NodeRange<Text>]) -> Text {
  _ = layout(ranges) catch e { return "{e}" }
  "accepted"
}

fn refusal_with(last: NodeRange<Text>) -> Text { refusal(sound()[..3] + [last]) }

test "the file spans the code, and an inside is the end unless it's given" {
  expect layout(sound()).extents.map(each => (each.start, each.end, each.inside))
    == [(0, 11, 11), (0, 8, 8), (5, 7, 7), (2, 3, 3), (9, 11, 10)]
}

test "the ranges say in which order children were printed" {
  found = layout(sound())
  expect (found.children_start[1], found.children_end[1]) == (2, 7)
  expect found.turns == [(1, 14), (3, 10), (8, 9), (5, 6), (12, 13)]
  expect found.tokens.map(each => each.start) == [2, 5]
}

test "a missing, repeated or unknown node is refused" {
  expect refusal(sound()[..3]) == "nodes[1] has no range"
  expect refusal(sound() + [range(each("a", "file"), 2, 3)])
    == "ranges[4] has the id of the file or of an earlier range"
  expect refusal(sound() + [range("b", 4, 4)]) == "ranges[4] is for a node that isn't in the tree"
}

test "ranges that attaching would refuse are refused" {
  expect refusal_with(range("e", 7, 5)) == "nodes[1] ends before it starts"
  expect refusal_with(range("e", 5, 9)) == "nodes[1] reaches outside its parent"
  expect refusal_with(range("e", 1, 7))
    == "nodes[1] and nodes[2] overlap, but neither descends from the other"
}

test "a range that isn't in the code is refused" {
  (start, end) = each((-1, 7), (5, 12), (5, 6), (6, 7), (Int.min_value(), Int.max_value()))
  expect refusal_with(range("e", start, end))
    == "ranges[3] reaches outside the code, or splits a character"
}

test "an inside has to be in its node, and may be at either end" {
  expect refusal_with(range("e", 5, 7, inside: each(4, 6, 8)))
    == "the inside of ranges[3] is outside it, or splits a character"
  expect refusal_with(range("e", 5, 7, inside: each(5, 7))) == "accepted"
}
