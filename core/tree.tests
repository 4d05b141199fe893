test "nodes are numbered in the order that they're added" {
  var tree = Tree<Text>.new("file")
  tree.add("list", "file", true)
  tree.add("b", "list", false)
  tree.add("a", "list", false)
  expect tree.number("a") == 3 and tree.number("z") is none
  expect tree.links[1] == Link { parent: file, is_container: true, has_children: true }
}

test "an id can't be used twice, and a parent has to come first" {
  var tree = Tree<Text>.new("file")
  tree.add("a", "file", false)
  expect tree.add(each("a", "file"), "file", false) fails :repeated_id(1)
  expect tree.add("b", each("b", "c"), false) fails :unknown_parent(1)
}
