// Random sources and random rewrites of them.
import comments { Attachment, NewNode, Node, attach }
import random { Rng }
import ./sketch { Sketch, has_width, parse }

// Returns a random sketch, in source order, and what `attach` makes of it when its nodes and
// comments are listed in a random order.
pub fn draw_attached(edit rng: Rng) -> (Sketch, Attachment<Text>) {
  drawn = parse(draw_sketch(edit rng))
  nodes = shuffled(drawn.nodes, node => (node.id, node.parent), edit rng)
  var given = copy drawn.comments
  rng.shuffle(edit given)
  sketch = Sketch { nodes: in_source_order(nodes, "file"), comments: drawn.comments }
  (sketch, attach<Text>("file", nodes, given))
}

// Returns the nodes in any order in which each comes after its parent.
fn shuffled<T: Copy>(nodes: [T], link: fn(T) -> (Text, Text), edit rng: Rng) -> List<T> {
  var listed = List<T>(), ready = nodes.filter(node => link(node).1 == "file")
  while not ready.is_empty() {
    next = ready.swap_remove(rng.below(ready.size))
    ready += nodes.filter(node => link(node).1 == link(next).0)
    listed.push(next)
  }

  listed
}

// Siblings of no width that are at the same place stay in the order that they were listed.
fn in_source_order(nodes: [Node<Text>], parent: Str) -> List<Node<Text>> {
  var walked = List<Node<Text>>()
  children = nodes.filter(node => node.parent == parent)
  for child in children.sorted_by(node => (node.span.start, node.span.end)) {
    walked.push(child)
    walked += in_source_order(nodes, child.id)
  }

  walked
}

// Returns a sketch of up to 40 pieces. It includes nodes of no width, and ones that share edges.
// Its lines end with LF, CR LF or both, and its code, spaces and comments aren't all ASCII. Some
// comments are lined up beneath others.
fn draw_sketch(edit rng: Rng) -> Text {
  var text = "", closers = List<Str>()
  cr_rate = [0.0, 0.5, 1.0][rng.below(3)]
  for n in 0..rng.between(0, 40) {
    line_end = if rng.chance(cr_rate) { "\r\n" } else { "\n" }
    note = "c{n}{["", "", "é", "語🙂"][rng.below(4)]}"
    match rng.below(18) {
      0..=2 => text.add("n{n}{if rng.chance(0.5) { " " } else { "" }}")
      3..=5 => {
        kind = rng.below(4)
        text.add("n{n}{["[", "(", "<", "\{"][kind]}")
        closers.push(["]", ")", ">", "}"][kind])
      }
      6..=8 => if closers.pop() is some(closer) { text.add(closer) }
      9 => text.add([",", ", ", "   ", "→", "\u{3000}"][rng.below(5)])
      10..=11 => text.add(line_end)
      12..=13 => text.add("#{note}{line_end}")
      14 => text.add("/{note}/")
      15 => text.add(if rng.chance(0.5) { "/{note}{line_end}/" } else { " /{note}/ " })
      else => {
        text.add(if rng.chance(0.8) { "#{note}" } else { "/{note}/" })
        line_up_beneath(edit text, edit closers, n, line_end, edit rng)
      }
    }
  }

  for closer in reverse closers { text.add(closer) }
  text
}

// The text ends with a comment. Adds up to three more in its column, and maybe lines up the next
// piece too. A node without brackets may start or end on the way.
fn line_up_beneath(edit text: Text, edit closers: List<Str>, n: Int, line_end: Str, edit rng: Rng) {
  first = parse(text).comments.last() else panic("the text ends with a comment")
  space = " ".repeat(first.span.start.column - 1)
  for line in 0..rng.below(4) {
    text.add(line_end)
    if rng.chance(0.1) {
      text.add("n{n}x{line}\{")
      closers.push("}")
    } else if closers.last() is some(">" | "}") and rng.chance(0.3) {
      text.add(closers.pop() else panic("a node is open"))
    }

    text.add(space + if rng.chance(0.8) { "#d{n}x{line}" } else { "/d{n}x{line}/" })
  }

  text.add(line_end)
  if rng.chance(0.3) { text.add(space) }
}

pub data Rewrite { nodes: List<NewNode<Text>> = [], mapping: List<(Text, Text)> = [] }

// Deletes, keeps, moves, merges, copies and reorders nodes, and adds some that are new.
pub fn draw_rewrite(sketch: Sketch, edit rng: Rng) -> Rewrite {
  var rewrite = Rewrite {}, place_of_children = Map<Text, Text>.of_pairs([("file", "file")])
  delete_rate = rng.float()
  for node in sketch.nodes {
    parent = place_of_children[node.parent]
    place_of_children[node.id] = parent
    if rng.chance(delete_rate) { continue }

    anywhere = rng.choice(rewrite.nodes)?.id else "file"
    image = match rng.below(10) {
      0 => anywhere
      1 => rewrite.add(anywhere, node.is_container)
      2 => rewrite.add(rewrite.add(parent, true), not node.is_container)
      else => rewrite.add(parent, node.is_container)
    }

    place_of_children[node.id] = image
    rewrite.mapping.push((node.id, image))
    if rng.chance(0.2) { rewrite.mapping.push((node.id, rewrite.add(anywhere, true))) }
  }

  if rng.chance(0.05) and rng.choice(rewrite.nodes) is some(node) {
    rewrite.mapping.push(("file", node.id))
  }

  if rng.chance(0.5) {
    rewrite.nodes = shuffled(rewrite.nodes, node => (node.id, node.parent), edit rng)
  }

  rng.shuffle(edit rewrite.mapping)
  rewrite
}

// Deletes, unwraps, wraps and flattens nodes, none of which reorders the code that's left, and then
// moves or copies some leaves to other parents. Also returns the leaves that are still in place.
pub fn draw_ordered_rewrite(sketch: Sketch, edit rng: Rng) -> (Rewrite, List<Node<Text>>) {
  var rewrite = Rewrite {}, in_place = List<Node<Text>>(), sent_away = List<Node<Text>>()
  var place_of_children = Map<Text, Text>.of_pairs([("file", "file")])
  var containers = Set<Text>.of(["file"])
  for node in sketch.nodes {
    parent = place_of_children[node.parent]
    place_of_children[node.id] = parent
    is_leaf = has_width(node) and not sketch.nodes.any(each => each.parent == node.id)
    if is_leaf and rng.chance(0.4) { sent_away.push(node) }
    if rng.chance(0.4) { continue }
    if not is_leaf and containers.has(parent) and rng.chance(0.3) {
      rewrite.mapping.push((node.id, parent))
      continue
    }

    around = if rng.chance(0.2) { rewrite.add(parent, true) } else { parent }
    rewrite.nodes.push(NewNode<Text> {
      id: node.id,
      parent: around,
      is_container: node.is_container,
    })

    rewrite.mapping.push((node.id, node.id))
    place_of_children[node.id] = node.id
    if node.is_container { containers.add(node.id) }
    if is_leaf { in_place.push(node) }
  }

  kept = rewrite.mapping.map(pair => pair.1)
  for leaf in sent_away {
    others = kept.filter(id => id != place_of_children[leaf.parent])
    if rng.choice(others) is some(other) {
      rewrite.mapping.push((leaf.id, rewrite.add(other, false)))
    }
  }

  rng.shuffle(edit rewrite.mapping)
  (rewrite, in_place)
}

fn Rewrite.add(edit self, parent: Str, is_container: Bool) -> Text {
  id = "new{@nodes.size}"
  @nodes.push(NewNode<Text> { id, parent, is_container })
  id
}

// Returns the new node that gets an old one's comments, or none if it was deleted.
pub fn Rewrite.image(self, id: Str) -> Text? {
  pair = @mapping.first_where(each => each.0 == id) else {
    return if id == "file" { "file" } else { none }
  }

  pair.1
}

// Whether just one old node gives its comments to this new one, so that none is merged with it.
pub fn Rewrite.has_one_source(self, sketch: Sketch, image: Text) -> Bool {
  ids = sketch.nodes.map(node => node.id) + ["file"]
  ids.count(id => @image(id) == image) == 1
}
