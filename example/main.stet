import comments { NewNode, Node, NodeRange, Source, attach }

fn main() {
  // The ids of the file, and of three nodes.
  (file, a, b, c) = (0, 1, 2, 3)

  // 1. Describe the parsed tree by byte offsets, and attach the comments to it.
  source = Source("// first\na\nb // why\n")
  nodes = [
    Node { id: a, parent: file, span: source.span(9, 10), is_container: false },
    Node { id: b, parent: file, span: source.span(11, 12), is_container: false },
  ]

  attached = attach(file, nodes, source.comments([(0, 8), (13, 19)]))

  // 2. Describe the new tree. This rewrite deletes a, and replaces b with c.
  new_nodes = [NewNode { id: c, parent: file, is_container: false }]
  homes = attached.rehome(file, new_nodes, [(b, c)])

  // 3. Print the code alone, note each node's bytes in it, and put the comments back.
  code = "c;"
  ranges = [NodeRange { id: c, start: 0, end: 1 }]
  Console.print(homes.put_back(code, ranges, "    "))
}
