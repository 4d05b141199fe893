// Random sources and random rewrites of them.
import comments { NewNode }
import random { Rng }
import ./sketch { Sketch }

// Returns a sketch of up to 40 pieces. It includes nodes of no width, and ones that share edges.
pub fn draw_sketch(edit rng: Rng) -> Text {
  var text = "", closers = List<Str>()
  for n in 0..rng.between(0, 40) {
    match rng.below(16) {
      0..=2 => text.add("n{n}{if rng.chance(0.5) { " " } else { "" }}")
      3..=5 => {
        kind = rng.below(4)
        text.add("n{n}{["[", "(", "<", "\{"][kind]}")
        closers.push(["]", ")", ">", "}"][kind])
      }
      6..=8 => if closers.pop() is some(closer) { text.add(closer) }
      9 => text.add([",", ", ", "   "][rng.below(3)])
      10..=11 => text.add("\n")
      12..=13 => text.add("#c{n}\n")
      14 => text.add("/c{n}/")
      else => text.add(if rng.chance(0.5) { "/c{n}\n/" } else { " /c{n}/ " })
    }
  }

  for closer in reverse closers { text.add(closer) }
  text
}

pub data Rewrite { nodes: List<NewNode<Text>> = [], mapping: List<(Text, Text)> = [] }

// Deletes, keeps, moves, merges and copies nodes, and adds some that are new.
pub fn draw_rewrite(sketch: Sketch, edit rng: Rng) -> Rewrite {
  var rewrite = Rewrite {}, place_of_children = Map<Text, Text>.of_pairs([("file", "file")])
  delete_rate = rng.float()
  for node in sketch.nodes {
    parent = place_of_children[node.parent]
    place_of_children[node.id] = parent
    if rng.chance(delete_rate) { continue }

    anywhere = rng.choice(rewrite.nodes)?.id else "file"
    image = match rng.below(10) {
      0 => anywhere
      1 => rewrite.add(anywhere, node.is_container)
      2 => rewrite.add(rewrite.add(parent, true), not node.is_container)
      else => rewrite.add(parent, node.is_container)
    }

    place_of_children[node.id] = image
    rewrite.mapping.push((node.id, image))
    if rng.chance(0.2) { rewrite.mapping.push((node.id, rewrite.add(anywhere, true))) }
  }

  if rng.chance(0.05) and rng.choice(rewrite.nodes) is some(node) {
    rewrite.mapping.push(("file", node.id))
  }

  rng.shuffle(edit rewrite.mapping)
  rewrite
}

fn Rewrite.add(edit self, parent: Str, is_container: Bool) -> Text {
  id = "new{@nodes.size}"
  @nodes.push(NewNode<Text> { id, parent, is_container })
  id
}

// Returns the new node that gets an old one's comments, or none if it was deleted.
pub fn Rewrite.image(self, id: Str) -> Text? {
  pair = @mapping.first_where(each => each.0 == id) else {
    return if id == "file" { "file" } else { none }
  }

  pair.1
}
