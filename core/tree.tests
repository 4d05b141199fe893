test "nodes are numbered in the order that they're added" {
  var tree = Tree<Text>.new("file")
  tree.add("list", "file", true)
  tree.add("b", "list", false)
  tree.add("a", "list", false)
  expect tree.number("a") == 3 and tree.number("z") is none
  expect tree.links[1] == Link { parent: file, is_container: true, has_children: true }
}

test "an id can't be used twice, and a parent has to come first" {
  var tree = Tree<Text>.new("file")
  tree.add("a", "file", false)
  expect tree.add(each("a", "file"), "file", false) fails :repeated_id(1)
  expect tree.add("b", each("b", "c"), false) fails :unknown_parent(1)
}

type Picks = List<u8> where it.size <= 64

test "a node is below just the nodes that its parents lead to" (picks: Picks) {
  var tree = Tree<Int>.new(0)
  for at, pick in picks { tree.add(at + 1, Int(pick) % (at + 1), false) }

  ancestry = Ancestry(tree.links)
  for node in 0..tree.links.size {
    var above = List<Int>(), at = node
    while at != file {
      at = tree.links[at].parent
      above.push(at)
    }

    for other in 0..tree.links.size { expect ancestry.is_below(node, other) == above.has(other) }
  }
}
