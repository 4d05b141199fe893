// Comments that carry a line's comment on to the next line.
import comments { attach }
import random
import ./draw { draw_attached, draw_rewrite }
import ./print { print }
import ./sketch { homes, homes_after, parse }

fn continuations(source: Str) -> List<Text> {
  all = parse(source).attached().homes.all
  all.filter(placed => placed.is_continuation).map(placed => placed.comment.text)
}

test "a comment continues a line's comment, or a continuation, that's directly above it" {
  expect continuations("a  #one\n   #more\n   #still\nb") == ["#more", "#still"]
  expect continuations("a  /one/\r\n   /more/\r\n") == ["/more/"]
  expect continuations("f[ #why\n   #more\n]") == ["#more"]
}

test "it has to start in the same column, on the next line" {
  expect continuations(each("a  #x\n  #y\nb", "a  #x\n    #y\nb", "a  #x\n\n   #y\nb")) == []
  expect continuations("a  #x\n   #y\n  #off\n  #z\n   #w\nb") == ["#y"]
}

test "it has to be alone on its line" {
  expect continuations(each("a  #x\n,  #y\nb", "a  #x\n   /y/ ,\nb")) == []
  expect continuations(each("a  #x\n   /y/ #z\nb", "a   #x\n/y/ #z\nb")) == []
}

test "the first comment has to end a line of code" {
  expect continuations(each("a\n  #x\n  #y\nb", "a /x/ ,\n  #y\nb", "  /x/ a\n  #y\nb")) == []
}

test "of two comments at a line's end, only the last can be continued" {
  expect continuations("a /x/ #y\n      #z\nb") == ["#z"]
  expect continuations("a /x/ #y\n  #z\nb") == []
}

test "neither may span lines" {
  expect continuations(each("a /x\n/\n  #y\nb", "a /x\n/ #y\nb", "a #x\n  /y\n/\nb")) == []

  var sketch = parse("a #x\n  #y\nb")
  sketch.comments[each(0, 1)].text = "two\nlines"
  expect not attach<Text>("file", sketch.nodes, sketch.comments).homes.all[1].is_continuation
}

test "one that's lined up with the next node is no continuation" {
  expect continuations(each("f[ #x\n   #y\n   b]", "f[ #x\n   #y\n   #z\n\n   b]")) == []
}

test "a node of no width isn't the next node, and nor is one after the closing bracket" {
  expect continuations("f[ #x\n   #y\n   missing<>\n]") == ["#y"]
  expect continuations("f[ #x\n   #y\n]\n   b") == ["#y"]
}

test "columns are compared as the spans give them, which is in bytes for a Source" {
  expect continuations(each("a→ #x\n   #y", "\ta #x\n      #y")) == []
  expect continuations("a→ #x\n     #y") == ["#y"]
}

const three_lines = "a  #one\n   #more\n   #still\nb"

test "a continuation goes wherever its first comment goes" {
  expect homes(three_lines) == "one trailing a; +more trailing a; +still trailing a"
  expect homes("body\{a\nb} #x\n  #y\n\nc") == "x trailing b; +y trailing b"
  expect homes("f[ #x\n   #y\n a]") == "x opening f; +y opening f"
  expect homes("a #x\n  #y\n#z\n\n#end")
    == "x trailing a; +y trailing a; z trailing a; end trailing file"
  expect homes("if<,x,\n  a\n, #why\n  #more\n #about\n b>")
    == "why between if before b; +more between if before b; about leading b"
}

test "it does even if a node starts or ends between the two" {
  expect homes("if(x\n, #why\nbody\{  #more\n a})")
    == "why between if before body; +more between if before body"
  expect homes("body\{a #x\n}  #y\nb") == "x trailing a; +y trailing a"
}

test "a comment that isn't one still leads the next node" {
  expect homes(each("a  #x\n  #y\nb", "a  #x\n\n   #y\nb")) == "x trailing a; y leading b"
  expect homes("k[  #x\n    #y\n    b\n]") == "x opening k; y leading b"
}

test "it goes with its first comment when the node is moved or replaced" {
  expect homes_after(three_lines, "b a") == "one trailing a; +more trailing a; +still trailing a"
  expect homes_after(three_lines, "c", [("a", "c")])
    == "one trailing c; +more trailing c; +still trailing c"
}

test "it's an orphan just when its first comment is" {
  expect homes_after(three_lines, "b") == "one leading b?; +more leading b?; +still leading b?"
  expect homes_after("a b #x\n    #y\nc", "a c") == "x trailing a; +y trailing a"
  expect homes_after("class(object, #noqa\n              #more\n  pass)", "class(pass)")
    == "noqa opening class; +more opening class"
  expect homes_after("if<,a\n, #x\n  #y\nb>", "if<a>") == "x trailing a?; +y trailing a?"
}

test "it doesn't lead a node with no room, as another comment that starts a line would" {
  expect homes("f( #x\n   #y\n)") == "x trailing f; +y trailing f"
  expect homes_after("f[ #x\n   #y\n]", "f") == "x trailing f; +y trailing f"
}

test "a continuation is always printed straight after the comment before it" (seed: u32) {
  var rng = random.new(seed)
  for _ in 0..10 {
    (sketch, attached) = draw_attached(edit rng)
    rewrite = draw_rewrite(sketch, edit rng)
    (found, nodes) = if rng.chance(0.3) {
      (attached.homes, sketch.new_nodes())
    } else {
      (attached.rehome("file", rewrite.nodes, rewrite.mapping), rewrite.nodes)
    }

    symbols = print(found, nodes)
    for at, placed in found.all {
      if not placed.is_continuation { continue }
      expect symbols.find(:comment(placed))
        == symbols.find(:comment(found.all[at - 1])).map(n => n + 1)
      expect placed.is_orphan == found.all[at - 1].is_orphan and placed.starts_line()
    }
  }
}
