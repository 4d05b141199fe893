import comments { Position, attach }
import ./sketch { Sketch, describe, homes, parse }

test "a comment on its own line leads the next node, or else trails the last" {
  expect homes("a\n#x\n#y\nb") == "x leading b; y leading b"
  expect homes("f[\n#x\na\n#y\n]") == "x leading a; y trailing a"
  expect homes("f[\n#x\n\na\n\n#y\n]") == "x leading a; y trailing a"
  expect homes("#x\nsum<f[a] b>\n#y") == "x leading sum; y trailing sum"
}

test "a blank line parts the comments of two neighbors" {
  expect homes("a\n#x\n\n#y\nb") == "x trailing a; y leading b"
  expect homes("a\n#x\n#y\n\nb") == "x trailing a; y trailing a"
  expect homes("a\n\n#x\n\nb") == "x leading b"
  expect homes("a\n#x\n\n#y\n\n#z\nb") == "x trailing a; y leading b; z leading b"
}

test "the lines of a long comment aren't blank lines" {
  expect homes("a\n/x\n\n\n/\nb") == "x leading b"
}

test "a comment that ends a line stays with the code before it" {
  expect homes("a, #x\n#y\nb") == "x trailing a; y leading b"
  expect homes("a b /x/ #y\nc") == "x trailing b; y trailing b"
  expect homes("f[\na\n] #x\nb") == "x trailing f"
  expect homes("sum<a #x\nb> #y") == "x trailing a; y trailing b"
  expect homes("a      /x//y\n/b") == "x trailing a; y leading b"
}

test "of the nodes that end a line together, the whole statement gets its comment" {
  expect homes("set<a sum<b c>> #x") == "x trailing set"
  expect homes("set<a f[\nb\n]> #x") == "x trailing set"
  expect homes("set<a sum<b\nc>> #x") == "x trailing c"
}

test "a body without brackets leaves comments to its statements" {
  expect homes("def<f\n#x\nbody\{a\nb}> #y\n#z") == "x leading a; y trailing b; z trailing def"
  expect homes("#x\nouter\{inner\{a}} #y") == "x leading a; y trailing a"
  expect homes("#x\ncall\{f , a ,} #y") == "x leading call; y trailing call"
}

test "a body that starts at its colon keeps the comments at its top" {
  expect homes("def<,f,body\{ #w\n#x\n\na\nb}> #y") == "w opening body; x leading a; y trailing b"
}

test "a body that starts at its own keyword keeps the comments above and below that apart" {
  expect homes("if<,p,yes\{\na}\n\n#x\nno\{,\n#y\n\nb}>") == "x leading no; y leading b"
}

test "a span that takes in its line break ends on the next line" {
  expect homes("if<,yes<a\n>, #why\nb>") == "why trailing yes"
}

test "a comment after a node's own bracket or keyword stays with that node" {
  expect homes("f[ #x\n#y\na]") == "x opening f; y leading a"
  expect homes("f( #x\na)") == "x opening f"
  expect homes("f( #x\n)") == "x trailing f"
  expect homes("f[a\n, #x\nb\n, #y\n]") == "x between f before b; y closing f"
  expect homes("a\n, #x\nb\n, #y") == "x between file before b; y closing file"
  expect homes(", #x\n#y\n\na") == "x opening file; y opening file"
}

test "a comment in the middle of a line goes with the nearer neighbor" {
  expect homes("f[a /x/, b]") == "x trailing a"
  expect homes("f[a, /x/ b]") == "x leading b"
  expect homes("f[a /x/ b]") == "x leading b"
  expect homes("f[a /x/, /y/ /z/ b]") == "x trailing a; y leading b; z leading b"
  expect homes("f[/x/ a /y/]") == "x leading a; y trailing a"
  expect homes("f[a   /x/,\n/y/   b]") == "x trailing a; y leading b"
}

test "a comment stands inside an empty container" {
  expect homes("a f[/x/] g[ #y\n#z\n]") == "x inside f; y inside g; z inside g"
  expect homes("#x\n\n#y") == "x inside file; y inside file"
  expect homes("f(/x/)") == "x trailing f"
}

test "in a node that has no room, a comment that starts a line leads it" {
  expect homes("text(\n#why\n) #noqa") == "why leading text; noqa trailing text"
  expect homes("text(\n/x/)") == "x leading text"
  expect homes("text( #first\n#why\n)") == "first trailing text; why trailing text"
}

test "a child of no width gets no comments, but its container isn't empty" {
  expect homes("f[missing<> /x/]") == "x opening f"
  expect homes("a missing<> #x") == "x trailing a"
}

test "a header or a footer that's set apart belongs to the file" {
  expect homes("#x\n\n#y\n\n#z\na") == "x leading file; y leading file; z leading a"
  expect homes("a\n#x\n\n#y\n#z") == "x trailing a; y trailing file; z trailing file"
}

test "CR LF ends a line as LF does" {
  expect homes("a #w\r\n#x\r\n\r\n#y\r\nb\r\n, #z\r\nc")
    == "w trailing a; x trailing a; y leading b; z between file before c"
}

test "what isn't ASCII is code, unless it's a space" {
  expect homes("a\n→ #é\nb") == "é between file before b"
  expect homes("a\n\u{3000}#é\nb") == "é leading b"
}

test "there may be no comments, and no nodes" { expect homes(each("", "a f[b]")) == "" }

test "siblings and comments may be listed in any order" {
  var sketch = parse("#x\na #y\n#z\nb")
  sketch.nodes.reverse()
  sketch.comments.reverse()
  expect describe(sketch.attached().homes) == "x leading a; y trailing a; z leading b"
}

test "comments that have no one order are refused" {
  sketch = parse("a #x")
  var comment = copy sketch.comments[0]
  start = Position { line: 1, column: 3 }
  expect attach<Text>("file", sketch.nodes, [comment, comment]) fails :comments_overlap(_)

  comment.span.end = each(start, Position { line: 0, column: 9 })
  expect attach<Text>("file", sketch.nodes, [comment]) fails :empty_comment(_)
}

fn refusal(sketch: Sketch) -> Text {
  describe(sketch.attached().homes) catch e { "{e}" }
}

test "a refusal says which comment is at fault" {
  var sketch = parse("a /x/ /y/ b")
  sketch.comments[1].span.end.column = 12
  expect refusal(sketch) == "the comment at 1:7 crosses an edge of nodes[1]"

  sketch.comments[1].span.start.column = 5
  expect refusal(sketch) == "the comment at 1:5 starts inside another"

  sketch.comments[0].span.end.column = 2
  expect refusal(sketch) == "the comment at 1:3 doesn't end after it starts"
}

test "a refusal says which nodes are at fault" {
  var sketch = parse("a b")
  sketch.nodes[1].span = sketch.nodes[0].span
  expect refusal(sketch) == "nodes[0] and nodes[1] overlap, but neither descends from the other"
}
