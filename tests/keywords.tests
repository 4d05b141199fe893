// Comments that end a line after a node's own keyword, bracket or punctuation. In a sketch, a ","
// stands for a keyword such as "else:".
import comments { Comment }
import random
import ./draw { draw_attached }
import ./print { Symbol, comments_in_print, print, printed, printed_after, show }
import ./sketch { Sketch, first_comment, has_width, homes, homes_after, parse }

const branches = ", old, #traditional\nyes\{a}\n, #modular\nno\{b\nc}"
const if_else = "if<{branches}>"
const if_else_printed = "if( old #traditional , yes( a ) , #modular no( b , c ) )"

test "a comment after else stays there, whether or not the if is a container" {
  expect printed(each(if_else, "if\{{branches}}")) == if_else_printed
}

test "a comment after a node's first keyword comes before its first child" {
  expect printed("try<, #no cover\nbody\{a\nb}> #last") == "try( #no cover body( a , b #last ) )"
}

test "a comment after a comma stays between the same items" {
  expect printed("list[ a #first\n, #second\nb\n, #more to come\n]")
    == "list( a #first , #second b #more to come )"
}

test "it stays on its line when a statement below is moved or deleted" {
  expect printed_after(if_else, "if<old yes\{a} no\{c}> b")
    == "if( old #traditional , yes( a ) , #modular no( c ) ) , b"
  expect printed_after(if_else, "if<old yes\{a} no\{}>")
    == "if( old #traditional , yes( a ) , #modular no )"
}

test "it stays on its line when the child that follows is replaced" {
  expect printed_after("if<,x,\na\n, #why\nb>", "if<x a d>", [("b", "d")]) == "if( x , a , #why d )"
}

test "it's an orphan when its node is deleted" {
  expect printed_after("{if_else}\nz", "z") == "^#traditional? ^#modular? z"
}

test "it goes to the copy that's listed first" {
  copies = "if<old yes\{a} no\{b c}> if2<old2 yes2\{a2} no2\{b2 c2}>"
  moves: List<(Str, Str)> = [
    ("if", "if2"),
    ("old", "old2"),
    ("yes", "yes2"),
    ("a", "a2"),
    ("no", "no2"),
    ("b", "b2"),
    ("c", "c2"),
  ]

  expect printed_after(if_else, copies, moves)
    == "if( old , yes( a ) , no( b , c ) ) , "
      + "if2( old2 #traditional , yes2( a2 ) , #modular no2( b2 , c2 ) )"
}

test "it doesn't follow a copy of the child to another parent" {
  expect printed_after("if<,a\n, #why\nb>", "if<a b> c", [("b", "c")]) == "if( a , #why b ) , c"
}

test "comments on their own lines don't push it off the keyword's" {
  expect printed("if<,a\n#x\n, #why\n#y\nb>") == "if( a ^#x , #why ^#y b )"
}

test "a comment above it trails the child before, whatever blank lines there are" {
  note = each("#x", "\n#x", "#x\n", "\n#x\n")
  expect homes("if<,old,\nyes\{a}\n{note}\n, #why\nno\{b}>")
    == "x trailing yes; why between if before no"
  expect homes("a\n{note}\n, #why") == "x trailing a; why closing file"
}

test "so does one on its line, but one that ends the child's own line trails the statement" {
  expect homes("if<,yes\{a} #w\n/x/ , /y/ , #why\nb>")
    == "w trailing a; x trailing yes; y trailing yes; why between if before b"
}

test "a body that starts at its keyword has the comment above that keyword lead it" {
  expect homes("if<,old,\nyes\{a}\n#x\nno\{, #why\nb}>") == "x leading no; why opening no"
}

test "a comment before the first child, or between two keywords' comments, leads the next child" {
  expect homes("f(\n#x\n, #why\na)") == "x leading a; why opening f"
  expect homes("if<,p\n#x\n, #one\n#y\n, #two\nb>")
    == "x trailing p; one between if before b; y leading b; two between if before b"
}

test "if no child follows, a comment below it shares its place" {
  source = "list[ a\n, #more\n#later\n]"
  expect homes(source) == "more closing list; later closing list"
  expect printed(source) == "list( a #more ^#later )"
  expect homes_after(source, "list[]") == "more inside list; later inside list"
  expect homes("f(a\n, #x\n\n#y\n, #z\n)") == "x closing f; y closing f; z closing f"
}

test "the file keeps a footer that a blank line sets apart from the last keyword" {
  expect homes("a\n; #more\n#later\n\n#end")
    == "more closing file; later closing file; end trailing file"
  expect homes("a\n\n; #more\n#later") == "more closing file; later closing file"
  expect homes("a\n; #x\n\n#y\n; #z") == "x closing file; y closing file; z closing file"
}

test "no comment changes places with it beside a body of no width" {
  expect printed("try<,a\n, #x\nempty\{}\n#y\n, #z\nb>") == "try( a , #x ^#y empty , #z b )"
  expect printed("try<,a\n, #x\n#y\nempty\{}>") == "try( a , #x ^#y empty )"
  expect printed("try<,\nempty\{}\n#x\n, #y\nb>") == "try( ^#x empty , #y b )"
}

test "a comment below it stays below it, even if a blank line follows" {
  expect printed("if<,a\n, #why\n#y\n\nb>") == "if( a , #why ^#y b )"
  expect printed("if<,a\n#x\n, #why\n#y\n\nb>") == "if( a ^#x , #why ^#y b )"
}

test "so does one below a keyword whose comment doesn't end the line" {
  expect printed("if<,a\n/x/ ,\n#y\n\nb>") == "if( a ^/x/ , ^#y b )"
  expect printed("if<,a\n, /x/ ,\n#y\n\nb>") == "if( a , /x/ ^#y b )"
}

test "a body of no width parts two keywords like any other" {
  expect printed("try<, #x\nempty\{}\n, #y\nb>") == "try( #x empty , #y b )"
  expect printed("try<,a\n, #x\nempty\{}\n, #y\nb>") == "try( a , #x empty , #y b )"
  expect printed_after("if(a\n, #x\nmissing<>)", "if(a b)", [("missing", "b")]) == "if( a , #x b )"
}

test "an earlier comment doesn't drag it past a child of no width" {
  expect printed("f(\n#x\n, #why\nmissing<>\n) #noqa") == "f( ^#x #why missing ) #noqa"
}

test "it comes before the same child, in whatever order the siblings are listed" {
  var sketch = parse("try<,a\n, #x\nempty\{}\n, #y\nb\{}\n, #z\nc\n, #w\nd>")
  in_source_order = sketch.new_nodes()
  sketch.nodes[1..].reverse()
  expect show(print(sketch.attached().homes, in_source_order))
    == "try( a , #x empty , #y b , #z c , #w d )"
}

test "a last child of no width doesn't take the comment from a body's last statement" {
  expect printed("body\{f()missing<>} #x") == "body( f #x , missing )"
}

test "it stays before the same child when others are added or deleted" {
  expect printed_after("if<,a\n, #why\nb>", "if<a new b>") == "if( a , new , #why b )"
  expect printed_after("if<,a\nb\n, #why\nc>", "if<a c>") == "if( a , #why c )"
  expect printed_after("f( #x\na\n, #y\n)", "f(new other)") == "f( #x new , other #y )"
}

test "between two children, it's an orphan if the second is deleted or moved" {
  source = "try<,a\n, #x\nb\n, #y\nc>"
  expect printed_after(source, "try<a c>") == "try( a , #y ^#x? c )"
  expect printed_after(source, "try<a b> c") == "try( a , #x b ^#y? ) , c"
  expect printed_after(source, "try<a c b>") == "try( a , ^#y? c , #x b )"
  expect printed_after(source, "try") == "^#x? ^#y? try"
}

test "a comment whose own node is deleted doesn't drag it out of the statement" {
  expect printed_after(if_else, "if<yes\{a} no\{b c}>")
    == "if( #traditional yes( a ) , #modular no( b , c ) )"
}

// Returns the innermost node that holds the comment.
fn Sketch.around(self, comment: Comment) -> Text {
  @nodes.last_where(node => node.span.covers(comment.span))?.id else "file"
}

fn place_of(symbols: [Symbol], wanted: Symbol) -> Int {
  symbols.find(wanted) else panic("{wanted} isn't printed")
}

test "a comment that ends a line never passes a child of the node that it's in" (seed: u32) {
  var rng = random.new(seed)
  for _ in 0..10 {
    (sketch, attached) = draw_attached(edit rng)
    symbols = print(attached.homes, sketch.new_nodes())
    for placed in attached.homes.all {
      if not placed.comment.ends_line() { continue }
      around = sketch.around(placed.comment)
      at = place_of(symbols, :comment(placed))
      for child in sketch.nodes {
        if child.parent != around { continue }

        // A child of no width isn't code, so it can't part a comment from the code on its line.
        is_on_line = child.span.start.line == placed.comment.span.start.line
        if not has_width(child) and is_on_line { continue }
        if child.span.start > placed.comment.span.start {
          expect at < place_of(symbols, :start(child.id))
        } else {
          // It may trail the child's last statement, so no node with code may start after it.
          expect at > place_of(symbols, :start(child.id))
          end = max(at, place_of(symbols, :end(child.id)))
          expect not sketch.nodes.any(
            node => has_width(node) and symbols[at..end].has(:start(node.id))
          )
        }
      }
    }
  }
}

test "a comment stays at its keyword, whatever else is deleted" (seed: u32) {
  var rng = random.new(seed)
  for _ in 0..10 {
    (sketch, attached) = draw_attached(edit rng)
    var kept = Set<Text>.of(["file"])
    for node in sketch.nodes {
      if kept.has(node.parent) and rng.chance(0.8) { kept.add(node.id) }
    }

    nodes = sketch.new_nodes().filter(node => kept.has(node.id))
    rehomed = attached.rehome("file", nodes, nodes.map(node => (node.id, node.id)))
    symbols = print(rehomed, nodes)
    for placed in rehomed.all {
      start = placed.comment.span.start
      around = sketch.around(placed.comment)
      children = sketch.nodes.filter(node => node.parent == around and has_width(node))
      is_after_keyword = placed.comment.ends_line()
        and not children.any(child => child.span.end <= start and child.span.end.line == start.line)
      next = sketch.nodes.first_where(node => node.parent == around and node.span.start > start)
      beside = (next else children.last()) else continue
      if not is_after_keyword or not kept.has(beside.id) { continue }

      // Only other comments stand between it and the code on either side.
      at = place_of(symbols, :comment(placed))
      code_before = symbols[..at].last_where(symbol => symbol is not :comment(_))
      code_after = symbols[at..].first_where(symbol => symbol is not :comment(_))
      expect not placed.starts_line()
      if next is none {
        expect code_after == Symbol.end(around) or (around == "file" and code_after is none)
      } else {
        expect code_before == Symbol.keyword or code_before == Symbol.start(around)
        expect at < place_of(symbols, :start(beside.id))
        for child in children {
          if child.span.end <= start and kept.has(child.id) {
            expect at > place_of(symbols, :end(child.id))
          }
        }
      }
    }
  }
}

test "no comment goes back over a keyword that's on a line of its own" (seed: u32) {
  var rng = random.new(seed)
  for _ in 0..50 {
    (sketch, attached) = draw_attached(edit rng)
    symbols = print(attached.homes, sketch.new_nodes())
    for placed in attached.homes.all {
      comment = first_comment(attached.homes, placed)
      start = comment.span.start
      around = sketch.around(comment)
      children = sketch.nodes.filter(node => node.parent == around and has_width(node))
      previous = children.last_where(node => node.span.end <= start) else continue
      next = children.first_where(node => node.span.start > start) else continue

      // One that's above the first keyword's comment has to stay above it instead.
      first = sketch.comments.first_where(each => {
        each.ends_line() and previous.span.end.line < each.span.start.line
      })

      if first is some(keyword) and start < keyword.span.start < next.span.start {
        expect placed.side == :trailing
        continue
      }

      // Code that shares a line with one of these isn't the previous child's, or the next one's.
      below = sketch.comments.filter(each => {
        previous.span.end.line < each.span.start.line and each.span.start <= start
      })

      is_after_keyword = below.any(each => {
        each.has_code_before or (each.has_code_after and each.span.end.line < start.line)
      })

      if is_after_keyword {
        at = place_of(symbols, :comment(placed))
        expect symbols[place_of(symbols, :end(previous.id))..at].has(:keyword)
      }
    }
  }
}

// If the comment ends a line after a keyword that comes after a child, returns the node that it's
// in and the next child. Here a child of no width counts too, if it's on an earlier line.
fn Sketch.keyword_slot(self, comment: Comment) -> (Text, Text?)? {
  start = comment.span.start
  around = @around(comment)
  children = @nodes.filter(node => node.parent == around)
  earlier = children.filter(node => node.span.end <= start)
  if not comment.ends_line()
      or not earlier.any(node => node.span.end.line < start.line)
      or earlier.any(node => has_width(node) and node.span.end.line == start.line) {
    return none
  }

  next: Text? = children.first_where(node => node.span.start > start)?.id
  (around, next)
}

test "no comment changes places with a lone keyword's comment that's after a child" (seed: u32) {
  var rng = random.new(seed)
  for _ in 0..50 {
    (sketch, attached) = draw_attached(edit rng)
    in_print = comments_in_print(attached.homes, sketch.new_nodes()).map(placed => placed.comment)
    slots = sketch.comments.map(comment => sketch.keyword_slot(comment))
    for at, slot in slots {
      if slot is none or slots.count(each => each == slot) > 1 { continue }
      expect in_print[at] == sketch.comments[at]
      expect in_print[..at].sorted_by(comment => comment.span.start) == sketch.comments[..at]
    }
  }
}
