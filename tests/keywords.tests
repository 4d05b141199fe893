// Comments that end a line after a node's own keyword, bracket or punctuation. In a sketch, a ","
// stands for a keyword such as "else:".
import ./print { print, show }
import ./sketch { parse }

fn printed(source: Str) -> Text {
  sketch = parse(source)
  show(print(sketch.attached().homes, sketch.new_nodes()))
}

fn rewritten(before: Str, after: Str, moves: [(Str, Str)] = []) -> Text {
  new_tree = parse(after)
  show(print(parse(before).rewritten_as(new_tree, moves), new_tree.new_nodes()))
}

const branches = ", old, #traditional\nyes\{a}\n, #modular\nno\{b\nc}"
const if_else = "if<{branches}>"
const if_else_printed = "if( old #traditional , yes( a ) , #modular no( b , c ) )"

test "a comment after else stays there, whether or not the if is a container" {
  expect printed(each(if_else, "if\{{branches}}")) == if_else_printed
}

test "a comment after a node's first keyword comes before its first child" {
  expect printed("try<, #no cover\nbody\{a\nb}> #last") == "try( #no cover body( a , b #last ) )"
}

test "a comment after a comma stays between the same items" {
  expect printed("list[ a #first\n, #second\nb\n, #more to come\n]")
    == "list( a #first , #second b #more to come )"
}

test "it stays on its line when a statement below is moved or deleted" {
  expect rewritten(if_else, "if<old yes\{a} no\{c}> b")
    == "if( old #traditional , yes( a ) , #modular no( c ) ) , b"
  expect rewritten(if_else, "if<old yes\{a} no\{}>")
    == "if( old #traditional , yes( a ) , #modular no )"
}

test "it stays on its line when the child that follows is replaced" {
  expect rewritten("if<,x,\na\n, #why\nb>", "if<x a d>", [("b", "d")]) == "if( x , a , #why d )"
}

test "it's an orphan when its node is deleted" {
  expect rewritten("{if_else}\nz", "z") == "^#traditional? ^#modular? z"
}

test "it goes to the copy that's listed first" {
  copies = "if<old yes\{a} no\{b c}> if2<old2 yes2\{a2} no2\{b2 c2}>"
  moves: List<(Str, Str)> = [
    ("if", "if2"),
    ("old", "old2"),
    ("yes", "yes2"),
    ("a", "a2"),
    ("no", "no2"),
    ("b", "b2"),
    ("c", "c2"),
  ]

  expect rewritten(if_else, copies, moves)
    == "if( old , yes( a ) , no( b , c ) ) , "
      + "if2( old2 #traditional , yes2( a2 ) , #modular no2( b2 , c2 ) )"
}
