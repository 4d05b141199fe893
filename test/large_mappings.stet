// Rehomes many lines of "{a} #c" under different mappings, and compares the times. Work that grew
// with the square of their number would take a hundred times as long.
import comments { Attachment, NewNode, Node, Source, attach }

const file = 0
const shared_block = 1

// These two are the ids of a line's block and of its `a`.
fn block(line: Int) -> Int { line * 2 + 10 }

fn child(line: Int) -> Int { line * 2 + 11 }

data Rewrite { nodes: List<NewNode<Int>>, mapping: List<(Int, Int)> = [] }

fn main() { check_braces_removed(300_000) }

fn attached_lines(count: Int) -> Attachment<Int> {
  text = "\{a} #c\n".repeat(count)
  source = Source(text)
  var nodes = List<Node<Int>>()
  for line in 0..count {
    outer = source.span(line * 7, line * 7 + 3)
    inner = source.span(line * 7 + 1, line * 7 + 2)
    nodes.push(Node { id: block(line), parent: file, span: outer, is_container: true })
    nodes.push(Node { id: child(line), parent: block(line), span: inner, is_container: false })
  }

  attach(file, nodes, source.comments(List.filled_by(count, at => (at * 7 + 4, at * 7 + 6))))
}

fn Rewrite.time(self, attached: Attachment<Int>) -> Duration {
  started = Clock.monotonic()
  homes = attached.rehome(file, @nodes, @mapping)
  if homes.all.size != attached.homes.all.size { panic("a comment was lost") }
  Clock.monotonic() - started
}

// A busy machine can slow any one call, so a slow one is tried again.
fn Rewrite.check_time(self, name: Str, attached: Attachment<Int>, usual: Duration) {
  for _ in 0..2 {
    time = @time(attached)
    Console.print("{name}: {time}")
    if time < usual * 15 { return }
  }

  panic("that took over 15 times as long as merging the blocks into a new one")
}

fn merged_into(target: Int, count: Int) -> Rewrite {
  var rewrite = Rewrite { nodes: [NewNode { id: shared_block, parent: file, is_container: true }] }
  for line in 0..count {
    rewrite.nodes.push(NewNode { id: child(line), parent: target, is_container: false })
    rewrite.mapping += [(block(line), target), (child(line), child(line))]
  }

  rewrite
}

fn check_braces_removed(count: Int) {
  attached = attached_lines(count)
  rewrite = merged_into(file, count)
  rewrite.check_time("into the file", attached, merged_into(shared_block, count).time(attached))

  trailing = attached.rehome(file, rewrite.nodes, rewrite.mapping)
    .at(file, :trailing)
    .map(placed => placed.comment)
  if trailing != attached.homes.all.map(placed => placed.comment) {
    panic("the comments don't trail the file in order")
  }
}
