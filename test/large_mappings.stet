// Rehomes many lines of "{a} #c" under different mappings, and compares the times. Work that grew
// with the square of their number would take a hundred times as long.
import comments { Attachment, NewNode, Node, Source, attach }
import ./offsets { ranges_of }

const file = 0
const shared_block = 1
const wrapper = 2

// These two are the ids of a line's block and of its `a`.
fn block(line: Int) -> Int { line * 2 + 10 }

fn child(line: Int) -> Int { line * 2 + 11 }

data Rewrite { nodes: List<NewNode<Int>>, mapping: List<(Int, Int)> = [] }

fn main() {
  check_every_mapping(100_000)
  check_braces_removed(300_000)
}

fn attached_lines(count: Int) -> Attachment<Int> {
  text = "\{a} #c\n".repeat(count)
  source = Source(text)
  (blocks, children) = (ranges_of("\{a}", text), ranges_of("a", text))
  var nodes = List<Node<Int>>()
  for line in 0..count {
    outer = source.span(blocks[line].0, blocks[line].1)
    inner = source.span(children[line].0, children[line].1)
    nodes.push(Node { id: block(line), parent: file, span: outer, is_container: true })
    nodes.push(Node { id: child(line), parent: block(line), span: inner, is_container: false })
  }

  attach(file, nodes, source.comments(ranges_of("#c", text)))
}

fn Rewrite.time(self, attached: Attachment<Int>) -> Duration {
  started = Clock.monotonic()
  homes = attached.rehome(file, @nodes, @mapping)
  if homes.all.size != attached.homes.all.size { panic("a comment was lost") }
  Clock.monotonic() - started
}

// A busy machine can slow any one call, so a slow one is tried again.
fn Rewrite.check_time(self, name: Str, attached: Attachment<Int>, usual: Duration) {
  for _ in 0..2 {
    time = @time(attached)
    Console.print("{name}: {time}")
    if time < usual * 15 { return }
  }

  panic("that took over 15 times as long as merging the blocks into a new one")
}

fn merged_into(target: Int, count: Int) -> Rewrite {
  var rewrite = Rewrite { nodes: [NewNode { id: shared_block, parent: file, is_container: true }] }
  for line in 0..count {
    rewrite.nodes.push(NewNode { id: child(line), parent: target, is_container: false })
    rewrite.mapping += [(block(line), target), (child(line), child(line))]
  }

  rewrite
}

fn check_braces_removed(count: Int) {
  attached = attached_lines(count)
  rewrite = merged_into(file, count)
  rewrite.check_time("into the file", attached, merged_into(shared_block, count).time(attached))

  trailing = attached.rehome(file, rewrite.nodes, rewrite.mapping)
    .at(file, :trailing)
    .map(placed => placed.comment)
  if trailing != attached.homes.all.map(placed => placed.comment) {
    panic("the comments don't trail the file in order")
  }
}

// The new nodes that an old one can map to. Each line has the last two to itself.
type Target = the_file | the_wrapper | the_shared_block | own_block | own_child

fn Target.id(self, line: Int) -> Int {
  match self {
    :the_file => file
    :the_wrapper => wrapper
    :the_shared_block => shared_block
    :own_block => block(line)
    :own_child => child(line)
  }
}

// Each block maps to the targets in turn, and each `a` maps to itself, as a child of `parent`.
fn mapped_to(targets: [Target], parent: Target, count: Int) -> Rewrite {
  var rewrite = Rewrite {
    nodes: [
      NewNode { id: wrapper, parent: file, is_container: true },
      NewNode { id: shared_block, parent: wrapper, is_container: true },
    ],
  }

  for line in 0..count {
    rewrite.nodes.push(NewNode { id: block(line), parent: shared_block, is_container: true })
    rewrite.nodes.push(NewNode { id: child(line), parent: parent.id(line), is_container: false })
    rewrite.mapping += targets.map(target => (block(line), target.id(line)))
    rewrite.mapping.push((child(line), child(line)))
  }

  rewrite
}

// The blocks are deleted, or mapped to any one target, or copied to any two.
fn check_every_mapping(count: Int) {
  attached = attached_lines(count)
  usual = merged_into(shared_block, count).time(attached)
  var choices: List<List<Target>> = [[]]
  for first in Target.all {
    for second in Target.all {
      choices.push(if first == second { [first] } else { [first, second] })
    }
  }

  for targets in choices {
    for parent in [Target.the_file, Target.the_shared_block] {
      mapped_to(targets, parent, count).check_time("{targets}, under {parent}", attached, usual)
    }
  }
}
