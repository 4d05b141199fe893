import comments { NewNode }
import ./print { printed_after }
import ./sketch { homes_after, parse }

test "comments move with their nodes" {
  expect homes_after("#x\na #y\n#z\nb", "f[b] a") == "x leading a; y trailing a; z leading b"
}

test "a replacement takes over the comments" {
  expect homes_after("#x\na #y", "b", [("a", "b")]) == "x leading b; y trailing b"
}

test "only the copy that's listed first gets the comments" {
  expect homes_after("#x\na #y", "b c", [("a", "c"), ("a", "b"), ("a", "c")])
    == "x leading c; y trailing c"
}

test "merged nodes' comments keep their original order" {
  expect homes_after("#x\na\n#y\nb", "c", [("b", "c"), ("a", "c")]) == "x leading c; y leading c"
  expect homes_after("a #x\n#y\nb", "c", [("b", "c"), ("a", "c")]) == "x trailing c; y trailing c"
}

test "a container may be filled, emptied or replaced by a leaf" {
  expect homes_after("f[/x/]", "f[a]") == "x opening f"
  expect homes_after("f[ #x\na]", "f[] a") == "x inside f"
  expect homes_after("f[ #x\na] g[/y/]", "f g") == "x trailing f; y trailing g"
}

test "a container's comment stays at the opening of any replacement that has children" {
  expect homes_after(each("f[ #x\na\nb\n]", "f[ #x\n]"), "f(a b)") == "x opening f"
}

test "the file's comments stay with the file, unless it's mapped to a node" {
  expect homes_after("#x\n\na b\n\n#y", "b a") == "x leading file; y trailing file"
  expect homes_after("#x\n\na", "f[a]", [("file", "f")]) == "x leading f"
}

test "the comments of deleted nodes are left in what remains" {
  expect homes_after("f[g[\n#x\na #y\n]]", "f[]") == "x inside f?; y inside f?"
  expect homes_after("f[\n#x\na]", "f[b]") == "x opening f?"
  expect homes_after("sum<a /x/ b>", "three", [("sum", "three")]) == "x trailing three?"
  expect homes_after("#x\na #y", "") == "x inside file?; y inside file?"
}

test "an orphan stays within a node that has new children, clear of its last line's comment" {
  expect homes_after("return(\n#x\nold\n) #noqa", "return(new)")
    == "x opening return?; noqa trailing return"
}

test "an orphan that starts a line leads a node that has no room for it" {
  source = "return(\n#why\nx\n)"
  expect homes_after("{source} #noqa", "return") == "why leading return?; noqa trailing return"
  expect homes_after(source, "return") == "why leading return?"
  expect homes_after("return(\nx #why\n) #noqa", "return")
    == "why leading return?; noqa trailing return"
  expect homes_after("return[\n#why\nx\n] #noqa", "return[]")
    == "why inside return?; noqa trailing return"
}

test "so does a comment from inside a container that's replaced by a leaf" {
  expect homes_after("f[\n#why\n] #noqa", "f") == "why leading f; noqa trailing f"
}

test "one that's after the node still trails it, even if the node's span takes in a line break" {
  expect homes_after("f(a\n)\n#x\nold", "f") == "x trailing f?"
  expect homes_after("f<,\n> /x/old #y", "f") == "x trailing f?; y trailing f"
}

test "a comment trails a node that has no room for it if an earlier comment does" {
  expect homes_after("return( #first\n#why\nx\n) #noqa", "return")
    == "first trailing return; why trailing return?; noqa trailing return"
}

test "an orphan leads the next node that's left, or else trails the last" {
  expect homes_after("a\n#x\nb #y\nc\n#z\nd", "a d") == "x leading d?; y leading d?; z leading d"
  expect homes_after("f[a #x\n#y\nb #z\n] c", "f[a] c")
    == "x trailing a; y trailing a?; z trailing a?"
  expect homes_after("f[a /x/, b]", "f[b]") == "x leading b?"
}

test "when a node is unwrapped, its comments stay around its children" {
  expect homes_after("#x\nif[ #y\na\nb\n] #z", "a b") == "x leading a?; y leading a?; z trailing b?"
}

test "an orphan doesn't follow a neighbor that was moved away" {
  expect homes_after("f[\n#x\na b c] g[]", "f[c] g[b]") == "x leading c?"
  expect homes_after("f[\n#x\na b] g[]", "f[] g[b]") == "x inside f?"
  expect homes_after("f[\n#x\na b]", "f[try[b]]") == "x leading b?"
}

test "nor one that was moved into another of its neighbors" {
  expect homes_after("#x\na b c g[d]", "c g[d b]") == "x leading c?"
  expect homes_after("g[d] c b\n#x\na", "g[b d] c") == "x trailing c?"
  expect homes_after("#x\na b c g[d]", "c g[d b] g2[]", [("g", "g2")]) == "x leading c?"
}

test "an orphan stays with the copy of a neighbor that's still there" {
  expect homes_after("f[\n#x\na b c] g[]", "f[b c] g[b2]", [("b", "b2")]) == "x leading b?"
  expect homes_after("#x\na b g[]", each("b g[b2]", "new[b2] b g[]"), [("b", "b2")])
    == "x leading b?"
}

test "but not with one that's merged with another node, whose comments it would push on" {
  expect homes_after("f[a\n#x\nold]\n#y\nb", "f[b] a", [("a", "a"), ("a", "b")])
    == "x opening f?; y leading b"
}

test "an orphan stays in a block whose own comments go to a wrapper" {
  expect homes_after("f[a\n#x\nold b]", "try[f[a b]]", [("f", "try")]) == "x leading b?"
}

test "an orphan stays beside a neighbor that replaces the node around them" {
  expect homes_after("and<old #x\nb>", "b", [("and", "b")]) == "x leading b?"
  expect homes_after("and<f[p q]\nold> #x", each("f[p q]", "f(p q)"), [("and", "f")])
    == "x trailing f?"
  expect homes_after("sum<p\n#x\nold inner<q r>>", "sum<p q r>", [("inner", "sum")])
    == "x trailing p?"
}

test "an orphan keeps its place when a block is merged with the one around it" {
  expect homes_after("f[\n#x\nold g[a] b]", "f[a b]", [("g", "f")]) == "x leading a?"
  expect homes_after("f[a g[\n#x\nold] b]", "f[a b]", [("g", "f")]) == "x leading b?"
}

test "a comment that ends a line stays with whatever is left of that line" {
  expect homes_after("a b c #x\nd", "d b a") == "x trailing b"
  expect homes_after("wrap(a, b) #x\nc", "c a") == "x trailing a"
  expect homes_after("f[a, #x\nb]", "f[b]") == "x opening f"
  expect homes_after("if(a body[ #x\nb])", "if(a b)") == "x trailing a"
  expect homes_after("sum<a b> c #x", "sum<a b>") == "x trailing sum"
}

const class_parts = ",object, #noqa\nbody\{a\nb}"

test "if only a node's start is left of the line, it's at that node's opening, container or not" {
  (before, after) = each(
    ("class<{class_parts}>", "class<body\{a b}>"),
    ("class\{{class_parts}}", "class\{body\{a b}}"),
  )

  expect homes_after(before, after) == "noqa opening class"
  expect printed_after(before, after) == "class( #noqa body( a , b ) )"
  expect homes_after("if(old, #x\nb)", "if(b)") == "x opening if"
}

test "at the opening, it comes before a child that's new" {
  expect homes_after("if<,old, #why\nbody\{a\nb}> #last", "if<new body\{a b}>")
    == "why opening if; last trailing b"
}

test "it only goes to the opening when no child is left before it on its line" {
  source = "def<,p, q, #noqa\nbody\{a}>"
  expect homes_after(source, "def<p body\{a}>") == "noqa trailing p"
  expect homes_after(source, "def<body\{a}>") == "noqa opening def"
}

test "a node that has no children now has no opening for it" {
  expect homes_after("return(x #why\n)", "return") == "why trailing return"
  expect homes_after("list[x #why\n]", "list[]") == "why inside list"
}

test "an earlier comment doesn't drag it from the opening to the end" {
  expect homes_after("return(/old/ x, #why\ny)", "return(z)")
    == "old opening return?; why opening return"
  expect homes_after("a #x\nf[old #y\nb] #z", each("f(b)", "f[b]"), [("a", "f")])
    == "x opening f; y opening f; z trailing f"
}

test "a merge doesn't carry a comment from a container's opening to its end" {
  merged = each("new[a]", "new(a)")
  moves: List<(Str, Str)> = [("old", "new"), ("block", "new")]
  source = each(
    "old #first\nblock[ #why\na\n] #last",
    "old #first\nblock( #why\na\n) #last",
    "old #first\nblock[ #why\n] #last",
  )

  expect homes_after(source, merged, moves)
    == "first opening new; why opening new; last trailing new"
}

test "if the merged container is empty, the order wins, as it does in the middle of a line" {
  moves: List<(Str, Str)> = [("old", "new"), ("block", "new")]
  expect homes_after("old #first\nblock[ #why\na\n] #last", "new[]", moves)
    == "first trailing new; why trailing new; last trailing new"
  expect homes_after("old #first\nblock[/x/]", "new[a]", moves)
    == "first trailing new; x trailing new"
}

test "after a merge, it still follows an earlier comment that's at a later keyword" {
  second = each("f(old #y\nc)", "f( #y\nc)", "f[ #y\nc]")
  expect homes_after("g(a\n, #x\nb)\n{second}", "f(a b c)", [("g", "f")])
    == "x between f before b; y between f before b"
}

test "it's at the opening of the copy that's listed first" {
  copies = "class<body\{a b}> class2<body2\{a2 b2}>"
  moves: List<(Str, Str)> = [("class", "class2"), ("body", "body2"), ("a", "a2"), ("b", "b2")]
  expect homes_after("class<{class_parts}>", copies, moves) == "noqa opening class2"
}

test "it's an orphan if the node around it starts on an earlier line" {
  expect homes_after("def<,cached\n,q, #noqa\nbody\{a}>", "def<cached body\{a}>")
    == "noqa leading body?"
}

test "a node that only shares an edge with deleted code isn't left on that line" {
  expect homes_after("body\{a #x\nb}", "body[] b") == "x inside body?"
  expect homes_after("def<f\nbody\{a\nb}> #x", "def<body[]> a") == "x inside body?"
}

test "an orphan may follow an earlier one into an emptied body, which has no code to pass" {
  rest = "\n#x\n, #y\nmissing<>body\{b}"
  expect homes_after("a\n, #w{rest}", "a body\{}")
    == "w leading body?; x inside body?; y inside body?"
  expect homes_after("a\n{rest}", "a body\{}") == "x trailing a; y leading body?"
}

test "the new tree may have another type of id" {
  node = NewNode<Int> { id: 7, parent: 0, is_container: false }
  moved = parse("a #x").attached().rehome(0, [node], [("a", 7)])
  expect moved.at(7, :trailing).map(placed => placed.comment.text) == ["#x"]
}

test "a mapping may only name nodes of the two trees" {
  expect homes_after("a", "b", [("a", "b"), ("b", "b")]) fails :unknown_old_node(1)
  expect homes_after("a", "b", [("a", "b"), ("a", "a")]) fails :unknown_new_node(1)
  expect homes_after("a", "b b") fails :repeated_id(1)
}
