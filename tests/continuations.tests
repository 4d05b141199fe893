// Comments that carry a line's comment on to the next line.
import comments { attach }
import ./sketch { parse }

fn continuations(source: Str) -> List<Text> {
  all = parse(source).attached().homes.all
  all.filter(placed => placed.is_continuation).map(placed => placed.comment.text)
}

test "a comment continues a line's comment, or a continuation, that's directly above it" {
  expect continuations("a  #one\n   #more\n   #still\nb") == ["#more", "#still"]
  expect continuations("a  /one/\r\n   /more/\r\n") == ["/more/"]
  expect continuations("f[ #why\n   #more\n]") == ["#more"]
}

test "it has to start in the same column, on the next line" {
  expect continuations(each("a  #x\n  #y\nb", "a  #x\n    #y\nb", "a  #x\n\n   #y\nb")) == []
  expect continuations("a  #x\n   #y\n  #off\n  #z\n   #w\nb") == ["#y"]
}

test "it has to be alone on its line" {
  expect continuations(each("a  #x\n,  #y\nb", "a  #x\n   /y/ ,\nb")) == []
  expect continuations(each("a  #x\n   /y/ #z\nb", "a   #x\n/y/ #z\nb")) == []
}

test "the first comment has to end a line of code" {
  expect continuations(each("a\n  #x\n  #y\nb", "a /x/ ,\n  #y\nb", "  /x/ a\n  #y\nb")) == []
}

test "of two comments at a line's end, only the last can be continued" {
  expect continuations("a /x/ #y\n      #z\nb") == ["#z"]
  expect continuations("a /x/ #y\n  #z\nb") == []
}

test "neither may span lines" {
  expect continuations(each("a /x\n/\n  #y\nb", "a /x\n/ #y\nb", "a #x\n  /y\n/\nb")) == []

  var sketch = parse("a #x\n  #y\nb")
  sketch.comments[each(0, 1)].text = "two\nlines"
  expect not attach<Text>("file", sketch.nodes, sketch.comments).homes.all[1].is_continuation
}

test "one that's lined up with the next node is no continuation" {
  expect continuations(each("f[ #x\n   #y\n   b]", "f[ #x\n   #y\n   #z\n\n   b]")) == []
}

test "a node of no width isn't the next node, and nor is one after the closing bracket" {
  expect continuations("f[ #x\n   #y\n   missing<>\n]") == ["#y"]
  expect continuations("f[ #x\n   #y\n]\n   b") == ["#y"]
}

test "columns are compared as the spans give them, which is in bytes for a Source" {
  expect continuations(each("a→ #x\n   #y", "\ta #x\n      #y")) == []
  expect continuations("a→ #x\n     #y") == ["#y"]
}
